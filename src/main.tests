// Tests the command's guides, messages and exit codes. The tests in end_to_end/ go on to the books
// that it makes, and to what can go wrong during a run.
import server/scenarios { CommandResult, read_file, read_file_bytes, run_command, write_file }
import ./end_to_end/commands {
  alternating, command, impose, numbered, page, page_header, to_folder, with_pages,
}
import ./end_to_end/folders { files_in }

// These have the default paper, which is a pixel thick.
const folio = "--sheet 50x36px --folds left"
const quarto = "--sheet 70x50px --folds right,bottom"
const octavo = "--sheet 103x71px --folds right,bottom,left"

const thick_folio = "{folio} --thickness 0.15mm"
const thick_quarto = "{quarto} --thickness 0.15mm"
const thin_octavo = "{octavo} --thickness 0.05mm"

fn printing(text: [u8]) -> CommandResult {
  CommandResult { exit_code: 0, stdout: text.utf8_lossy() }
}

fn failure(exit_code: Int, message: Str) -> CommandResult {
  CommandResult { exit_code, stderr: "impose: {message}\n" }
}

fn losing(loss: Str, width: Str = "2.0 mm (20 px)") -> CommandResult {
  failure(1, "{loss}, in a book of {width} by 2.6 mm (26 px)")
}

fn too_small() -> CommandResult {
  failure(1, "the sheet is too small to leave anything once it's folded and trimmed")
}

test "the guide is printed" with scenarios {
  with_pages(() => {
    run = impose(numbered(14), "--blanks-after 13")
    expect run.exit_code == 0 and run.stderr == ""
    expect run.stdout.starts_with("FOLDING GUIDE\n\n14 pages and 2 blanks, on 2 sheets.\n")
    expect run.stdout.contains("  left   page 8   p8, nudged 3 px toward the spine\n")
  })
}

test "a layout that can't be made is refused, with the reason" with scenarios {
  with_pages(() => {
    size = "in a book of 2.0 mm (20 px) by 3.0 mm (30 px)"
    expect impose(numbered(14)) == failure(
      1,
      "the book is 2 pages short of filling its sheets. Add to it, or allow blanks, as with --blanks-after 14",
    )
    expect impose(numbered(24))
      == failure(1, "page 9 would lose 0.1 mm (1 px) of protected content in the spine, {size}")
    expect impose(numbered(8), "--protect 2:5x5+9+0")
      == failure(1, "page 2 would lose 0.2 mm (2 px) of protected content at the head, {size}")
    expect impose(numbered(8), "--sheet 6x1mm") == too_small()
    expect impose(alternating(8), "{thick_quarto} --sheet 70x6px") == too_small()
  })
}

test "each box is protected, wherever it is among the others" with scenarios {
  with_pages(() => {
    (safe, lost) = ("--protect 1:5x5+2+2", "--protect 3:5x5+2+2")
    expect impose(numbered(8), "{safe} {safe}").exit_code == 0
    expect impose(numbered(8), each("{safe} {lost}", "{lost} {safe}")).stderr
      .contains("page 3 would lose 0.1 mm (1 px)")
  })
}

// At 300 dpi, the margin is 59 pixels, the trim 35, and a sheet's thickness 1.18.
test "the defaults are the README's" with scenarios {
  with_pages(() => {
    write_file("p", concat(["P4\n200 200\n", List.filled(25 * 200, u8(0))]))
    pages = "--folds left{" p".repeat(16)}"
    run = run_command("--sheet 352x270px {pages}")
    expect run.stdout.contains("The book is 11.9 mm (141 px) wide and 16.9 mm (200 px) high.")
    expect run.stdout.contains("Print at 300 dpi")
      and run.stdout.contains("page 8   p, nudged 4 px")
    expect run_command("--sheet 350x270px {pages}").stderr
      .contains("(1 px) of protected content at the fore-edge")
  })
}

test "an option that makes no sense is named" with scenarios {
  with_pages(() => {
    expect impose(numbered(7), "--blanks-after 8")
      == failure(2, "--blanks-after: there's no page 8")
    expect impose(numbered(8), "--protect 0:1x1+9+9") == failure(2, "--protect: there's no page 0")
    expect impose(numbered(8), "--protect 2:5x1+20+9")
      == failure(2, "--protect: 2:5x1+20+9 isn't wholly on the bitmap, which is 24x34 px")
    expect impose(numbered(8), "--margin 1mm")
      == failure(2, "--bleed and --margin leave nothing of a page")
    expect impose(numbered(8), "--thickness 99999in")
      == failure(2, "--thickness is over 16,777,216 pixels")
    expect impose(numbered(8), "--folds up").exit_code == 2
    expect impose(numbered(0)).exit_code == 2
  })
}

const two_sections: [u8] = embed "../test/expected/two_sections.txt"
const part_sheets: [u8] = embed "../test/expected/part_sheets.txt"
const one_fold: [u8] = embed "../test/expected/one_fold.txt"

test "the guides of books with sections" with scenarios {
  with_pages(() => {
    expect impose(alternating(18), "{thick_quarto} --sections 8,12 --blanks-after 17")
      == printing(two_sections)
    expect impose(alternating(28), "{thin_octavo} --sections 100") == printing(part_sheets)
    expect impose(alternating(28), "{thin_octavo} --sections 1{"0".repeat(30)}")
      == printing(part_sheets)
    expect impose(alternating(20), "{thick_folio} --sections 4,12") == printing(one_fold)
  })
}

const in_inches: [u8] = embed "../test/expected/in_inches.txt"
const defaults: [u8] = embed "../test/expected/defaults.txt"

test "the guide of a CMYK book that's measured in inches, and is smaller than its pages"
    with scenarios {
  with_pages(() => {
    header = "P7\nWIDTH 24\nHEIGHT 30\nDEPTH 4\nMAXVAL 255\nTUPLTYPE CMYK\nENDHDR\n"
    write_file("c.pam", header + "CMYK".repeat(24 * 30))
    sheets = "--folds left,top --sheet 0.63x0.45in --dpi 100 --thickness 0.005in"
    borders = "--bleed 0.02in --margin 0.05in --trim 0.03in"
    expect run_command("{sheets} {borders} --blanks-after 6{" c.pam".repeat(13)}")
      == printing(in_inches)
  })
}

test "the guide of a one-bit book that has short options and every default" with scenarios {
  with_pages(() => {
    write_file("p.pbm", "P4\n200 200\n" + "U".repeat(25 * 200))
    expect run_command("-s 40x23mm -f right{" p.pbm".repeat(12)}") == printing(defaults)
  })
}

test "a thick catalog is sewn" with scenarios {
  with_pages(() => {
    expect impose(alternating(200), "{thin_octavo} --sections 32 --out sheets") == printing(
      "200 pages and 0 blanks, on 13 sheets, in 7 sections.\nThe book is 2.0 mm (20 px) wide and 2.6 mm (26 px) high.\n"
    )
    expect files_in("sheets").size == 27
    expect read_file_bytes("sheets/sheet-13-back.pgm")?.starts_with("P5\n51 71\n") == true
  })
}

test "sections that can't be made are refused, with the reason" with scenarios {
  with_pages(() => {
    expect impose(alternating(32), "{thick_quarto} --sections 16 --protect 23:3x3+6+10") == failure(
      1,
      "page 23 would lose 0.1 mm (1 px) of protected content in the spine, in a book of 2.0 mm (20 px) by 2.6 mm (26 px)",
    )
    expect impose(alternating(18), "{thick_quarto} --sections 8") == failure(
      1,
      "the book is 2 pages short of filling its sheets. Add to it, or allow blanks, as with --blanks-after 18",
    )
    expect impose(alternating(16), "{thick_quarto} --sections 8,8,8")
      == failure(2, "--sections: the book ends in section 2, and more are listed")
    expect impose(
      alternating(16),
      "{thick_quarto} --sections {"9223372036854775804,".repeat(200)}4",
    ) == failure(2, "--sections: the book ends in section 1, and more are listed")

    run = impose(alternating(24), "{thick_quarto} --sections 8,6")
    expect run.exit_code == 2 and run.stdout == "" and run.stderr.contains("--sections")
  })
}

test "a refusal says how much that's protected is lost, and how far it reaches if that's more"
    with scenarios {
  with_pages(() => {
    expect impose(alternating(8), "{thick_quarto} --sheet 70x42px --protect 1:2x5+21+10") == losing(
      "page 1 would lose 0.2 mm (2 px) of protected content at the fore-edge, reaching 0.3 mm (3 px) too far",
      "1.8 mm (18 px)",
    )
    expect impose(alternating(16), "{thick_quarto} --protect 8:1x4+20+10") == losing(
      "page 8 would lose 0.1 mm (1 px) of protected content in the spine, reaching 0.4 mm (4 px) too far"
    )
    expect impose(alternating(8), "{thick_quarto} --protect 2:4x1+10+0") == losing(
      "page 2 would lose 0.1 mm (1 px) of protected content at the head, reaching 0.2 mm (2 px) too far"
    )
    expect impose(alternating(8), "{thick_quarto} --sheet 70x22px --margin 0.9mm") == losing(
      "page 1 would lose 0.2 mm (2 px) of protected content at the fore-edge, reaching 0.3 mm (3 px) too far",
      "0.8 mm (8 px)",
    )
    expect impose(alternating(8), "{thick_quarto} --protect 3:4x2+10+28")
      == losing("page 3 would lose 0.2 mm (2 px) of protected content at the foot")
  })
}

test "a box that isn't wholly on the bitmap is a bad option, whatever else is wrong"
    with scenarios {
  (page_count, options) = each(
    (8, "--protect 3:4x3+10+28"),
    (8, "--margin 0mm --protect 8:10x10+5000+10"),
    (8, "--protect 1:1x1+0+0 --protect 2:25x1+0+9"),
    (7, "--protect 3:4x3+10+28"),
    (8, "--sheet 7x5px --protect 3:4x3+10+28"),
  )
  with_pages(() => {
    run = impose(alternating(page_count), "{thick_quarto} {options}")
    expect run.exit_code == 2 and run.stdout == "" and run.stderr.starts_with("impose: --protect")
  })
}

test "a box on a page that doesn't exist is only named if nothing is refused before it"
    with scenarios {
  with_pages(() => {
    (stray, lost) = ("--protect 9:2x2+10+10", "--protect 3:4x2+10+28")
    no_page = failure(2, "--protect: there's no page 9")
    expect impose(alternating(8), "{thick_quarto} {stray}") == no_page
    expect impose(alternating(8), "{thick_quarto} {stray} {lost}") == no_page
    expect impose(alternating(8), "{thick_quarto} {stray} --sections 4 --spine-marks 6x26px")
      == no_page

    expect impose(alternating(7), "{thick_quarto} {stray}") == failure(
      1,
      "the book is 1 page short of filling its sheets. Add to it, or allow blanks, as with --blanks-after 7",
    )
    expect impose(alternating(8), "{thick_quarto} {stray} --sheet 70x6px") == too_small()
    expect impose(alternating(8), "{thick_quarto} {lost} {stray}")
      == losing("page 3 would lose 0.2 mm (2 px) of protected content at the foot")
    expect impose(alternating(8), "{thick_quarto} {stray} --margin 0mm")
      == losing("page 3 would lose 0.2 mm (2 px) of protected content in the spine")
  })
}

const one_sheet: [u8] = embed "../test/expected/one_sheet.txt"

test "a repeated option keeps its last value" with scenarios {
  with_pages(() => {
    expect impose(
      alternating(8),
      "--folds left {thick_quarto} --protect 1:20x26+2+2 --protect 4:18x26+2+2",
    ) == printing(one_sheet)
  })
}

const two_marks: [u8] = embed "../test/expected/two_marks.txt"
const repeated_marks: [u8] = embed "../test/expected/repeated_marks.txt"
const marks_on_blanks: [u8] = embed "../test/expected/marks_on_blanks.txt"
const no_mark: [u8] = embed "../test/expected/no_mark.txt"

test "the guides of books with spine marks" with scenarios {
  with_pages(() => {
    expect impose(
      alternating(18),
      "{quarto} --sections 8,12 --blanks-after 17 --spine-marks 0.2x0.8mm",
    ) == printing(two_marks)
    expect impose(alternating(20), "{folio} --sections 4 --spine-marks 1x10px")
      == printing(repeated_marks)
    expect impose(
      alternating(35),
      "{octavo} --sheet 103x61px --sections 12,8 --blanks-after 0 --spine-marks 0.14x1.16mm",
    ) == printing(marks_on_blanks)
    expect impose(alternating(12), "{quarto} --sections 16 --spine-marks 2x26px")
      == printing(no_mark)
  })
}

test "marks leave the summary as it was, and the folder has their guide" with scenarios {
  with_pages(() => {
    sewn = "{octavo} --sections 16,8"
    expect impose(alternating(28), "{sewn} --out sheets --spine-marks 2x26px") == printing(
      "28 pages and 0 blanks, on 3 sheets, in 3 sections.\nThe book is 2.0 mm (20 px) wide and 2.6 mm (26 px) high.\n"
    )
    expect read_file("sheets/guide.txt")
      == impose(alternating(28), "{sewn} --spine-marks 2x26px").stdout
  })
}

test "marks that can't be made are refused, with the reason" with scenarios {
  with_pages(() => {
    sewn = "{quarto} --sections 8"
    expect impose(alternating(16), "{sewn} --spine-marks 2x27px")
      == failure(2, "--spine-marks doesn't fit in a book of 2.0 mm (20 px) by 2.6 mm (26 px)")
    expect impose(alternating(8), "{quarto} --spine-marks 0.04x1mm")
      == failure(2, "--spine-marks has to be at least a pixel wide and high")
    expect impose(alternating(8), "{quarto} --spine-marks 0.05x1mm").exit_code == 0
    expect impose(alternating(16), "{sewn} --spine-marks 1x99999in")
      == failure(2, "--spine-marks is over 16,777,216 pixels")
    expect impose(alternating(16), "{sewn} --protect 16:3x3+18+12 --spine-marks 2x10px")
      == failure(1, "--spine-marks would cover 0.1 mm (1 px) of protected content on page 16")
    expect impose(
      alternating(16),
      "{thick_quarto} --sections 8 --spine-marks 3x8px --protect 9:4x2+3+17",
    ) == failure(1, "--spine-marks would cover 0.2 mm (2 px) of protected content on page 9")

    run = impose(alternating(16), "{sewn} --spine-marks 2mm")
    expect run.exit_code == 2 and run.stdout == "" and run.stderr.contains("--spine-marks")
  })
}

test "a bad page is named" with scenarios {
  with_pages(() => {
    expect impose(numbered(7), "lost") == failure(2, "lost: no such file or folder")
    write_file("p5", "P4 8 1\nx")
    expect impose(numbered(8))
      == failure(2, "p5: it's 8x1 black and white, but the first page is 24x34 gray up to 255")
    write_file("p5", concat(["P5\n24 34\n254\n", page(5).bytes(:gray8)]))
    expect impose(numbered(8))
      == failure(2, "p5: it's 24x34 gray up to 254, but the first page is 24x34 gray up to 255")
    write_file("p5", page_header + "abc")
    expect impose(numbered(8)) == failure(2, "p5: it's cut short")
    write_file("p5", "GIF89a")
    expect impose(numbered(8)) == failure(2, "p5: it isn't a binary PBM, PGM, PPM or PAM file")
  })
}

test "a page that's on its side isn't taken for one of the same size" with scenarios {
  with_pages(() => {
    write_file("c.pgm", "P5\n30 24\n255\n" + "c".repeat(30 * 24))
    expect run_command("{command(alternating(7), thick_quarto)} c.pgm")
      == failure(2, "c.pgm: it's 30x24 gray up to 255, but the first page is 24x30 gray up to 255")
  })
}

test "a header may have a long comment" with scenarios {
  with_pages(() => {
    write_file("p1", concat(["P5\n#{"x".repeat(9000)}\n24 34\n255\n", page(1).bytes(:gray8)]))
    expect impose(numbered(8)).exit_code == 0
  })
}

test "a folder that has anything in it is left alone" with scenarios {
  with_pages(() => {
    write_file("out/sheet-1-front.pgm", "mine")
    summary = "14 pages and 2 blanks, on 2 sheets.\nThe book is 2.0 mm (20 px) wide and 3.0 mm (30 px) high.\n"
    expect impose(numbered(14), to_folder)
      == CommandResult { ..failure(3, "out: the folder isn't empty"), stdout: summary }
    expect read_file("out/sheet-1-front.pgm") == "mine"
    expect read_file("out/sheet-1-back.pgm") is none
  })
}

test "a folder is left alone even if the run has no use for its file's name" with scenarios {
  with_pages(() => {
    write_file("sheets/notes.txt", "mine\n")
    summary = "8 pages and 0 blanks, on 1 sheet.\nThe book is 2.0 mm (20 px) wide and 2.6 mm (26 px) high.\n"
    expect impose(alternating(8), "{thick_quarto} --out sheets")
      == CommandResult { ..failure(3, "sheets: the folder isn't empty"), stdout: summary }
    expect files_in("sheets").keys() == ["notes.txt"] and read_file("sheets/notes.txt") == "mine\n"
  })
}

test "a job that's refused writes nothing" with scenarios {
  with_pages(() => {
    expect impose(numbered(24), "--out out").exit_code == 1
    expect read_file("out/sheet-1-front.pgm") is none and read_file("out/guide.txt") is none
  })
}
