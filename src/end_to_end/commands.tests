// Runs the real main on a simulated machine, for src/main.tests and the tests in this folder.
import server/scenarios { CommandResult, run_command, write_file }
import ../main
import ../pictures { Picture, bare_paper, noise }

pub const page_header = "P5\n24 34\n255\n"

// Returns the picture that's in the file p1, p2 and so on.
pub fn page(number: Int) -> Picture { noise(:gray8, 24, 34, u64(number)) }

// Runs a test's commands on a machine that has the pages of both catalogs below.
pub fn with_pages(scene: fn()) {
  scenarios.run(main.main, autostart: false, () => {
    for number in 1..=32 {
      write_file("p{number}", concat([page_header, page(number).bytes(:gray8)]))
    }

    for name in ["a.pgm", "b.pgm"] {
      write_file(name, concat(["P5\n24 30\n255\n", noise(:gray8, 24, 30, 0).bytes(:gray8)]))
    }

    scene()
  })
}

// The files of a job's pages, and the options that it has unless a test gives its own.
pub type Catalog { pages: List<Text>, defaults: Text }

// These pages all differ, so a test can tell where each has gone. They're 20 by 30 pixels inside
// their bleed.
pub fn numbered(page_count: Int) -> Catalog {
  Catalog {
    pages: List.filled_by(page_count, at => "p{at + 1}"),
    defaults: "--margin 0.3mm --sheet 6x8mm --folds top,left",
  }
}

// These are a.pgm and b.pgm in turn, as in the owner's cases, so there can be any number of them.
// They're 20 by 26 pixels inside their bleed.
pub fn alternating(page_count: Int) -> Catalog {
  Catalog {
    pages: List.filled_by(page_count, at => if at % 2 == 0 { "a.pgm" } else { "b.pgm" }),
    defaults: "--margin 0.5mm",
  }
}

// At 254 dpi, a pixel is 0.1 mm. The test's own options come last, so they always win.
pub fn command(catalog: Catalog, options: Str) -> Text {
  "--dpi 254 --bleed 0.2mm --trim 0.3mm {catalog.defaults} {options} {catalog.pages.join(" ")}"
}

pub fn impose(catalog: Catalog, options: Str = "") -> CommandResult {
  run_command(command(catalog, options))
}

// With 14 numbered pages, this is the job that most tests of the folder run.
pub const to_folder = "--blanks-after 13 --out out"

// Returns the book that numbered pages should make. The last page is the back cover, and any blanks
// are before it. `sections` has each one's size.
pub fn expected_book(page_count: Int = 14, sections: [Int] = [16]) -> List<Picture> {
  var pages = List.filled_by(page_count, at => page(at + 1))
  while pages.size < sections.sum() { pages.insert(page_count - 1, bare_paper(:gray8, 24, 34)) }
  hidden = sections.flat_map(size => List.filled_by(size, at => min(at, size - 1 - at) / 2))
  List.filled_by(pages.size, at => {
    pages[at].crop(if at % 2 == 0 { 2 + hidden[at] } else { 2 }, 2, 20 - hidden[at], 30)
  })
}
