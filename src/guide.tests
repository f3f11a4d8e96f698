import ./geometry { Extent }
import ./layout { Job }
import ./trimming { Design, specks_per_pixel }

const gray = Format { color: :gray, max_value: 255 }
const expected_guide: [u8] = embed "../test/expected/guide.txt"

// At 254 dpi, there are ten pixels to a millimeter.
fn catalog() -> Job {
  Job {
    sheet: Extent { width: 4500, height: 3200 },
    folds: [:right, :bottom],
    page_count: 14,
    blanks_after: 13,
    design: Design {
      bitmap: Extent { width: 1540, height: 2160 },
      bleed: 30,
      margin: 50,
      boxes: [],
    },
    trim: 30,
    thickness: specks_per_pixel * 3 / 2,
  }
}

test "a whole guide" {
  names = List.filled_by(14, page => "p{page + 1}.pgm")
  expect text(Layout(catalog()), gray, 254, names) == expected_guide.utf8_lossy()
}

test "a book that's smaller than its pages gets a warning" {
  tight = Layout(Job { ..catalog(), sheet: Extent { width: 4500, height: 3000 } })
  expect summary(tight, 254).lines()[1..] == [
    "The book is 147.0 mm (1470 px) wide and 210.0 mm (2100 px) high.",
    "Warning: the sheet has no room for whole pages of 148.0 mm (1480 px) by 210.0 mm (2100 px), so their margins are cut.",
  ]
}

// Returns the lines of the guide that have these words.
fn lines_with(job: Job, words: Str) -> List<Text> {
  names = List.filled_by(job.page_count, page => "p{page + 1}.pgm")
  text(Layout(job), gray, 254, names)
    .lines()
    .filter(line => line.contains(words))
    .map(line => copy line)
}

test "each part sheet has its own size and folds, and each section its sheets and top page" {
  job = Job { ..catalog(), page_count: 18, blanks_after: 4, sections: [4, 12] }
  expect lines_with(job, "blanks") == ["18 pages and 2 blanks, on 4 sheets, in 3 sections."]
  expect lines_with(job, "Cut the paper") == [1, 2, 4].map(sheet => {
    "  Cut the paper for sheet {sheet} to 225.0 mm (2250 px) wide and 320.0 mm (3200 px) high."
  })

  expect lines_with(job, "skip")
    == [1, 2, 4].map(sheet => "  For sheet {sheet}, skip the first fold.")
  expect lines_with(job, "Section") == [
    "  Section 1 is sheet 1. On top: page 1",
    "  Section 2 is sheets 2 to 3. On top: blank",
    "  Section 3 is sheet 4. On top: page 15",
  ]
}

test "one section of whole sheets only changes the summary" {
  names = List.filled_by(14, page => "p{page + 1}.pgm")
  expect text(Layout(Job { ..catalog(), sections: [16] }), gray, 254, names)
    == expected_guide.utf8_lossy().replace("on 2 sheets.", "on 2 sheets, in 1 section.")
}

test "a lone part sheet has nothing to nest" {
  job = Job { ..catalog(), page_count: 4, blanks_after: none, sections: [16] }
  expect lines_with(job, "nest") == ["There's only one sheet, so there's nothing to nest."]
}

test "images' names sort in order" {
  thick = Layout(Job { ..catalog(), page_count: 80 })
  expect image_name(thick, gray, 8, :back) == "sheet-09-back.pgm"
}

test length_text {
  100, 100     => "25.4 mm (100 px)"
  35, 300      => "3.0 mm (35 px)"
  19_843, 2400 => "210.0 mm (19843 px)"
}
