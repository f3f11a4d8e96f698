import ./trimming { Protected }

fn extent(width: Pixels, height: Pixels) -> Extent { Extent { width, height } }

fn rect(left: Int, top: Int, right: Int, bottom: Int) -> Rect { Rect { left, top, right, bottom } }

// Two sheets of eight pages, which are 100 by 200 pixels with a bleed of 10. A leaf is 130 by 240.
fn quarto() -> Job {
  Job {
    sheet: extent(260, 480),
    folds: [:top, :left],
    page_count: 16,
    blanks_after: none,
    design: Design { bitmap: extent(120, 220), bleed: 10, margin: 6, boxes: [] },
    trim: 5,
    thickness: 2 * specks_per_pixel,
  }
}

fn placed(job: Job, sheet: Int, side: Side, column: Int, row: Int) -> (Int, Placement) {
  layout = Layout(job)
  panel = layout.panel(sheet, side, Cell { column, row })
  (panel.position + 1, layout.placement(panel))
}

// Returns the loss that a job is refused for, or none if it's accepted.
fn loss_of(job: Job) -> Loss? {
  _ = Layout(job) catch Refusal.loses_content(loss, _) { return loss }
  none
}

test "the cover keeps its bleed, except at the spine" {
  expect placed(quarto(), 0, :back, 1, 1)
    == (
      1,
      Placement { source: rect(10, 0, 120, 220), head: :top, target: rect(130, 250, 240, 470) },
    )
}

test "a middle page is upside down, and nudged by three thicknesses" {
  expect placed(quarto(), 1, :back, 1, 0)
    == (
      8,
      Placement { source: rect(0, 0, 104, 220), head: :bottom, target: rect(130, 10, 234, 230) },
    )
}

test "a tight sheet makes a smaller book, as long as only margins are lost" {
  expect Layout(quarto()).cut.finished == extent(100, 200)
  expect Layout(Job { ..quarto(), sheet: extent(198, 396) }).cut.finished == extent(94, 188)
  expect loss_of(Job { ..quarto(), sheet: extent(197, 396) })
    == Loss { page: 0, border: :fore_edge, pixels: 1, reach: 1 }
  expect loss_of(Job { ..quarto(), sheet: extent(198, 395) })
    == Loss { page: 0, border: :foot, pixels: 1, reach: 1 }
  expect Layout(Job { ..quarto(), sheet: extent(10, 396) }) fails Refusal.sheet_too_small
}

test "too many sheets push protected content into the spine" {
  expect loss_of(Job { ..quarto(), page_count: 24 })
    == Loss { page: 8, border: :spine, pixels: 2, reach: 2 }
}

test "thin sections keep protected content out of the spine" {
  thick = Job { ..quarto(), page_count: 100, sections: [16] }
  expect Layout(thick).book.binding.sections.size == 7
  expect loss_of(Job { ..thick, sections: [16, 24] })
    == Loss { page: 24, border: :spine, pixels: 2, reach: 2 }
}

test "a part sheet is halved where its first folds would be, and rounded down" {
  job = Job { ..quarto(), sheet: extent(523, 481), folds: [:right, :top, :left], thickness: 0 }
  layout = Layout(Job { ..job, page_count: 28, sections: [28] })
  expect List.filled_by(3, sheet => layout.size(sheet))
    == [extent(261, 240), extent(261, 481), extent(523, 481)]
  expect layout.folds(0) == [Edge.left] and layout.folds(1) == [Edge.top, :left]
}

test "a part sheet has the panels of a whole one of its size" (extra_width: u8, extra_height: u8) {
  sheet = extent(1040 + Int(extra_width), 480 + Int(extra_height))
  job = Job { ..quarto(), sheet, folds: [:left, :right, :top, :left], thickness: 0 }
  half = Layout(Job { ..job, sections: [16] })
  whole = Layout(Job {
    ..job,
    sheet: extent(sheet.width / 2, sheet.height),
    folds: [:right, :top, :left],
  })

  for side in Side.all {
    for at in 0..8 {
      cell = Cell { column: at % 4, row: at / 4 }
      expect half.panel(0, side, cell) == whole.panel(0, side, cell)
    }
  }
}

test "the knife opens closed folds even if no trim is asked for" {
  job = Job { ..quarto(), sheet: extent(200, 400), trim: 0 }
  expect Layout(job).cut.finished == extent(100, 194)
  expect Layout(Job { ..job, sheet: extent(400, 200), folds: [:left, :left] }).cut.finished
    == extent(97, 200)
}

test "a design that makes no sense is refused" {
  design = quarto().design
  expect Layout(Job {
    ..quarto(),
    design: Design { ..design, margin: 50 },
  }) fails Refusal.empty_design

  boxes: List<Protected> = [Protected { page: 16, area: rect(50, 50, 60, 60) }]
  expect Layout(Job {
    ..quarto(),
    design: Design { ..design, boxes },
  }) fails Refusal.no_page_to_protect(16)
}

test "panels tile an uneven sheet, and each is exactly behind its other side" (
  extra_width: u8,
  extra_height: u8,
) {
  sheet = extent(520 + Int(extra_width), 480 + Int(extra_height))
  layout = Layout(Job { ..quarto(), sheet, folds: [:right, :top, :left] })
  for row in 0..2 {
    var covered = 0
    for column in 0..4 {
      front = layout.panel(0, :front, Cell { column, row })
      back = layout.panel(0, :back, Cell { column: 3 - column, row })
      expect front.area.left == covered
      expect (4 * front.area.left - column * sheet.width).abs() < 4
      expect back.area == rect(
        sheet.width - front.area.right,
        front.area.top,
        sheet.width - covered,
        front.area.bottom,
      )
      expect front.position / 2 == back.position / 2 and front.position != back.position
      covered = front.area.right
    }

    expect covered == sheet.width
  }
}

// Exact paper has its creases inside pixels, so this measures in quarters of one.
test "on an uneven sheet, each page's head is less than a pixel from the knife" {
  sheet = extent(260, 960 + each(0..8))
  layout = Layout(Job { ..quarto(), sheet, folds: [:top, :bottom, :left] })
  for row in 0..4 {
    panel = layout.panel(0, :front, Cell { column: 0, row })
    page = layout.placement(panel).target.inset(10)
    miss = if panel.head is :top {
      4 * (page.top - layout.head_cut()) - row * sheet.height
    } else {
      4 * (page.bottom + layout.head_cut()) - (row + 1) * sheet.height
    }

    expect miss.abs() < 4
  }
}

// The crease is three quarters of the way through a pixel, and the paper is 0.4 of one thick. This
// measures in twentieths of one, as far as the near side of the page's last column.
test "on an uneven sheet, the knife doesn't take a whole column of what's protected" {
  layout = Layout(Job {
    ..quarto(),
    sheet: extent(523, 240),
    folds: [:left, :left],
    page_count: 8,
    design: Design { bitmap: extent(100, 200), bleed: 0, margin: 0, boxes: [] },
    thickness: specks_per_pixel * 2 / 5,
  })

  panel = layout.panel(0, each(Side.all), Cell { column: each(0..4), row: 0 })
  (page, crease) =
    (layout.placement(panel).target, if panel.area.left < 260 { 523 } else { 3 * 523 })
  reach = max(5 * crease - 20 * (page.left + 1), 20 * (page.right - 1) - 5 * crease)
  expect reach + 8 * layout.book.binding.depth_of(panel.position) < 20 * layout.cut.finished.width
}

// Four sections of one sheet each. The book is 100 by 200 pixels, and 20 come off its head.
fn marked(width: Pixels, height: Pixels) -> Job {
  Job { ..quarto(), page_count: 32, sections: [8], mark_size: extent(width, height) }
}

fn mark_tops(job: Job) -> List<Int> { Layout(job).marks.map(mark => mark.top) }

test "marks step down the spine, and start again before one would pass the foot" {
  expect mark_tops(marked(3, 50)) == [0, 50, 100, 150]
  expect mark_tops(marked(3, 51)) == [0, 51, 102, 0]
  expect mark_tops(marked(3, 100)) == [0, 100, 0, 100]
  expect mark_tops(marked(3, 200)) == [0, 0, 0, 0]
}

test "a mark is on both sides of the outside of its section's fold" {
  layout = Layout(marked(3, 50))
  expect layout.marks_on(1, :back) == [rect(127, 310, 130, 360), rect(130, 310, 133, 360)]
  expect layout.marks_on(1, :front) == []

  thick = Layout(Job { ..marked(3, 50), sections: [16] })
  expect thick.marks_on(2, :back) == layout.marks_on(1, :back)
  expect thick.marks_on(3, each(Side.all)) == []
}

test "a book of one section has no mark" {
  job = Job { ..marked(100, 200), page_count: 16 }
  expect Layout(Job { ..job, sections: [16] }).marks == []
  expect Layout(Job { ..job, sections: none }).marks == []
}

test "a mark's size is checked even for one section, or a book that's refused anyway" {
  job = each(marked(1, 1), quarto(), Job { ..quarto(), page_count: each(15, 24) })
  expect Layout(Job {
    ..job,
    mark_size: each(extent(0, 5), extent(5, 0)),
  }) fails Refusal.mark_too_small

  expect Layout(Job {
    ..job,
    mark_size: each(extent(101, 5), extent(5, 201)),
  }) fails Refusal.mark_too_large(_)
}

test "a mark has to fit the trimmed book, even if its pages are larger" {
  tight = extent(198, 396)
  expect mark_tops(Job { ..marked(3, 95), sheet: tight }) == [0, 0, 0, 0]
  expect Layout(Job { ..marked(3, 189), sheet: tight }) fails Refusal.mark_too_large(_)
  expect Layout(Job { ..marked(95, 1), sheet: tight }) fails Refusal.mark_too_large(_)
}

test "a mark may fill the margin, but not cover what's inside it" {
  expect mark_tops(marked(6, 200)).size == 4
  expect Layout(marked(7, 200)) fails Refusal.mark_covers_content(0, 1)

  // The first of these marks is in the margin at the head.
  expect Layout(marked(100, 6)) fails Refusal.mark_covers_content(8, 88)
  expect mark_tops(Job { ..marked(100, 3), page_count: 16 }) == [0, 3]
}

test "a mark covers nothing on a blank" {
  job = Job { ..marked(7, 200), page_count: 7, sections: [4] }
  expect Layout(Job { ..job, blanks_after: 1 }) fails Refusal.mark_covers_content(0, 1)

  // The blank is the front cover, so the first page that's on the outside is the third.
  expect Layout(Job { ..job, blanks_after: 0 }) fails Refusal.mark_covers_content(2, 1)
}

test "a box is refused just when it's under a mark" {
  (page, x, y) = (each(7, 8, 9, 15), each(12, 13, 106, 107), each(59, 60, 109, 110))
  job = Job { ..marked(3, 50), thickness: 0 }
  boxes: List<Protected> = [Protected { page, area: rect(x, y, x + 1, y + 1) }]
  boxed = Job { ..job, design: Design { ..job.design, boxes } }
  if (page, x, y) is (7, 107, 59) | (8, 12, 60 | 109) | (15, 107, 60 | 109) {
    expect Layout(boxed) fails Refusal.mark_covers_content(named, 1) and named == page
  } else {
    expect mark_tops(boxed).size == 4
  }
}
