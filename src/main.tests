// These tests run the real main on a simulated machine.
import server/scenarios { CommandResult, run_command, write_file }
import ./pictures { Picture, noise }

const page_header = "P5\n24 34\n255\n"

fn page(number: Int) -> Picture { noise(:gray8, 24, 34, u64(number)) }

// Runs a test's commands on a machine that has the pages p1 to p32.
fn with_pages(scene: fn()) {
  scenarios.run(main, autostart: false, () => {
    for number in 1..=32 {
      write_file("p{number}", concat([page_header, page(number).bytes(:gray8)]))
    }

    scene()
  })
}

// At 254 dpi, a pixel is 0.1 mm. The pages are 20 by 30 pixels, inside their bleed.
fn command(page_count: Int, options: Str) -> Text {
  names = List.filled_by(page_count, page => "p{page + 1}").join(" ")
  "--dpi 254 --bleed 0.2mm --margin 0.3mm --trim 0.3mm --sheet 6x8mm --folds top,left {options} {names}"
}

fn impose(page_count: Int, options: Str = "") -> CommandResult {
  run_command(command(page_count, options))
}

fn failure(exit_code: Int, message: Str) -> CommandResult {
  CommandResult { exit_code, stderr: "impose: {message}\n" }
}

test "the guide is printed" with scenarios {
  with_pages(() => {
    run = impose(14, "--blanks-after 13")
    expect run.exit_code == 0 and run.stderr == ""
    expect run.stdout.starts_with("FOLDING GUIDE\n\n14 pages and 2 blanks, on 2 sheets.\n")
    expect run.stdout.contains("  left   page 8   p8, nudged 3 px toward the spine\n")
  })
}

test "a layout that can't be made is refused, with the reason" with scenarios {
  with_pages(() => {
    size = "in a book of 2.0 mm (20 px) by 3.0 mm (30 px)"
    expect impose(14) == failure(
      1,
      "the book is 2 pages short of filling its sheets. Add to it, or allow blanks, as with --blanks-after 14",
    )
    expect impose(24)
      == failure(1, "page 9 would lose 0.1 mm (1 px) of protected content in the spine, {size}")
    expect impose(8, "--protect 2:5x5+9+0")
      == failure(1, "page 2 would lose 0.2 mm (2 px) of protected content at the head, {size}")
    expect impose(8, "--sheet 6x1mm")
      == failure(1, "the sheet is too small to leave anything once it's folded and trimmed")
  })
}

test "an option that makes no sense is named" with scenarios {
  with_pages(() => {
    expect impose(7, "--blanks-after 8") == failure(2, "--blanks-after: there's no page 8")
    expect impose(8, "--protect 0:1x1+9+9") == failure(2, "--protect: there's no page 0")
    expect impose(8, "--margin 1mm") == failure(2, "--bleed and --margin leave nothing of a page")
    expect impose(8, "--thickness 99999in") == failure(2, "--thickness is over 16,777,216 pixels")
    expect impose(8, "--folds up").exit_code == 2
    expect impose(0).exit_code == 2
  })
}

test "a bad page is named" with scenarios {
  with_pages(() => {
    expect impose(7, "lost") == failure(2, "lost: no such file or folder")
    write_file("p5", "P4 8 1\nx")
    expect impose(8)
      == failure(2, "p5: it's 8x1 black and white, but the first page is 24x34 gray up to 255")
    write_file("p5", page_header + "abc")
    expect impose(8) == failure(2, "p5: it's cut short")
    write_file("p5", "GIF89a")
    expect impose(8) == failure(2, "p5: it isn't a binary PBM, PGM, PPM or PAM file")
  })
}

test "a header may have a long comment" with scenarios {
  with_pages(() => {
    write_file("p1", concat(["P5\n#{"x".repeat(9000)}\n24 34\n255\n", page(1).bytes(:gray8)]))
    expect impose(8).exit_code == 0
  })
}
