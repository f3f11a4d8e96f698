// These tests run the real main on a simulated machine.
import file_details
import io
import sim
import tasks
import server/scenarios {
  CommandResult, check_concurrent, main_host, read_file, read_file_bytes, run_command, write_file,
}
import ./end_to_end/commands {
  alternating, command, expected_book, impose, numbered, page, page_header, to_folder, with_pages,
}
import ./end_to_end/folders { files_in, whole_output }
import ./end_to_end/guide_reader { follow_guide }
import ./pictures { noise }

fn failure(exit_code: Int, message: Str) -> CommandResult {
  CommandResult { exit_code, stderr: "impose: {message}\n" }
}

test "the guide is printed" with scenarios {
  with_pages(() => {
    run = impose(numbered(14), "--blanks-after 13")
    expect run.exit_code == 0 and run.stderr == ""
    expect run.stdout.starts_with("FOLDING GUIDE\n\n14 pages and 2 blanks, on 2 sheets.\n")
    expect run.stdout.contains("  left   page 8   p8, nudged 3 px toward the spine\n")
  })
}

test "a layout that can't be made is refused, with the reason" with scenarios {
  with_pages(() => {
    size = "in a book of 2.0 mm (20 px) by 3.0 mm (30 px)"
    expect impose(numbered(14)) == failure(
      1,
      "the book is 2 pages short of filling its sheets. Add to it, or allow blanks, as with --blanks-after 14",
    )
    expect impose(numbered(24))
      == failure(1, "page 9 would lose 0.1 mm (1 px) of protected content in the spine, {size}")
    expect impose(numbered(8), "--protect 2:5x5+9+0")
      == failure(1, "page 2 would lose 0.2 mm (2 px) of protected content at the head, {size}")
    expect impose(numbered(8), "--sheet 6x1mm")
      == failure(1, "the sheet is too small to leave anything once it's folded and trimmed")
  })
}

test "each box is protected, wherever it is among the others" with scenarios {
  with_pages(() => {
    (safe, lost) = ("--protect 1:5x5+2+2", "--protect 3:5x5+2+2")
    expect impose(numbered(8), "{safe} {safe}").exit_code == 0
    expect impose(numbered(8), each("{safe} {lost}", "{lost} {safe}")).stderr
      .contains("page 3 would lose 0.1 mm (1 px)")
  })
}

// At 300 dpi, the margin is 59 pixels, the trim 35, and a sheet's thickness 1.18.
test "the defaults are the README's" with scenarios {
  with_pages(() => {
    write_file("p", concat(["P4\n200 200\n", List.filled(25 * 200, u8(0))]))
    pages = "--folds left{" p".repeat(16)}"
    run = run_command("--sheet 352x270px {pages}")
    expect run.stdout.contains("The book is 11.9 mm (141 px) wide and 16.9 mm (200 px) high.")
    expect run.stdout.contains("Print at 300 dpi")
      and run.stdout.contains("page 8   p, nudged 4 px")
    expect run_command("--sheet 350x270px {pages}").stderr
      .contains("(1 px) of protected content at the fore-edge")
  })
}

test "an option that makes no sense is named" with scenarios {
  with_pages(() => {
    expect impose(numbered(7), "--blanks-after 8")
      == failure(2, "--blanks-after: there's no page 8")
    expect impose(numbered(8), "--protect 0:1x1+9+9") == failure(2, "--protect: there's no page 0")
    expect impose(numbered(8), "--protect 2:5x1+20+9")
      == failure(2, "--protect: 2:5x1+20+9 isn't wholly on the bitmap, which is 24x34 px")
    expect impose(numbered(8), "--margin 1mm")
      == failure(2, "--bleed and --margin leave nothing of a page")
    expect impose(numbered(8), "--thickness 99999in")
      == failure(2, "--thickness is over 16,777,216 pixels")
    expect impose(numbered(8), "--folds up").exit_code == 2
    expect impose(numbered(0)).exit_code == 2
  })
}

// These have the default paper, which is a pixel thick.
const folio = "--sheet 50x36px --folds left"
const quarto = "--sheet 70x50px --folds right,bottom"
const octavo = "--sheet 103x71px --folds right,bottom,left"

const thick_folio = "{folio} --thickness 0.15mm"
const thick_quarto = "{quarto} --thickness 0.15mm"
const thin_octavo = "{octavo} --thickness 0.05mm"

const two_sections: [u8] = embed "../test/expected/two_sections.txt"
const part_sheets: [u8] = embed "../test/expected/part_sheets.txt"
const one_fold: [u8] = embed "../test/expected/one_fold.txt"

fn printing(text: [u8]) -> CommandResult {
  CommandResult { exit_code: 0, stdout: text.utf8_lossy() }
}

test "the guides of books with sections" with scenarios {
  with_pages(() => {
    expect impose(alternating(18), "{thick_quarto} --sections 8,12 --blanks-after 17")
      == printing(two_sections)
    expect impose(alternating(28), "{thin_octavo} --sections 100") == printing(part_sheets)
    expect impose(alternating(28), "{thin_octavo} --sections 1{"0".repeat(30)}")
      == printing(part_sheets)
    expect impose(alternating(20), "{thick_folio} --sections 4,12") == printing(one_fold)
  })
}

test "a thick catalog is sewn" with scenarios {
  with_pages(() => {
    expect impose(alternating(200), "{thin_octavo} --sections 32 --out sheets") == printing(
      "200 pages and 0 blanks, on 13 sheets, in 7 sections.\nThe book is 2.0 mm (20 px) wide and 2.6 mm (26 px) high.\n"
    )
    expect files_in("sheets").size == 27
    expect read_file_bytes("sheets/sheet-13-back.pgm")?.starts_with("P5\n51 71\n") == true
  })
}

test "sections that can't be made are refused, with the reason" with scenarios {
  with_pages(() => {
    expect impose(alternating(32), "{thick_quarto} --sections 16 --protect 23:3x3+6+10") == failure(
      1,
      "page 23 would lose 0.1 mm (1 px) of protected content in the spine, in a book of 2.0 mm (20 px) by 2.6 mm (26 px)",
    )
    expect impose(alternating(18), "{thick_quarto} --sections 8") == failure(
      1,
      "the book is 2 pages short of filling its sheets. Add to it, or allow blanks, as with --blanks-after 18",
    )
    expect impose(alternating(16), "{thick_quarto} --sections 8,8,8")
      == failure(2, "--sections: the book ends in section 2, and more are listed")
    expect impose(
      alternating(16),
      "{thick_quarto} --sections {"9223372036854775804,".repeat(200)}4",
    ) == failure(2, "--sections: the book ends in section 1, and more are listed")

    run = impose(alternating(24), "{thick_quarto} --sections 8,6")
    expect run.exit_code == 2 and run.stdout == "" and run.stderr.contains("--sections")
  })
}

fn losing(loss: Str, width: Str = "2.0 mm (20 px)") -> CommandResult {
  failure(1, "{loss}, in a book of {width} by 2.6 mm (26 px)")
}

test "a refusal says how much that's protected is lost, and how far it reaches if that's more"
    with scenarios {
  with_pages(() => {
    expect impose(alternating(8), "{thick_quarto} --sheet 70x42px --protect 1:2x5+21+10") == losing(
      "page 1 would lose 0.2 mm (2 px) of protected content at the fore-edge, reaching 0.3 mm (3 px) too far",
      "1.8 mm (18 px)",
    )
    expect impose(alternating(16), "{thick_quarto} --protect 8:1x4+20+10") == losing(
      "page 8 would lose 0.1 mm (1 px) of protected content in the spine, reaching 0.4 mm (4 px) too far"
    )
    expect impose(alternating(8), "{thick_quarto} --protect 2:4x1+10+0") == losing(
      "page 2 would lose 0.1 mm (1 px) of protected content at the head, reaching 0.2 mm (2 px) too far"
    )
    expect impose(alternating(8), "{thick_quarto} --sheet 70x22px --margin 0.9mm") == losing(
      "page 1 would lose 0.2 mm (2 px) of protected content at the fore-edge, reaching 0.3 mm (3 px) too far",
      "0.8 mm (8 px)",
    )
    expect impose(alternating(8), "{thick_quarto} --protect 3:4x2+10+28")
      == losing("page 3 would lose 0.2 mm (2 px) of protected content at the foot")
  })
}

test "a box that isn't wholly on the bitmap is a bad option, whatever else is wrong"
    with scenarios {
  (page_count, options) = each(
    (8, "--protect 3:4x3+10+28"),
    (8, "--margin 0mm --protect 8:10x10+5000+10"),
    (8, "--protect 1:1x1+0+0 --protect 2:25x1+0+9"),
    (7, "--protect 3:4x3+10+28"),
    (8, "--sheet 7x5px --protect 3:4x3+10+28"),
  )
  with_pages(() => {
    run = impose(alternating(page_count), "{thick_quarto} {options}")
    expect run.exit_code == 2 and run.stdout == "" and run.stderr.starts_with("impose: --protect")
  })
}

const one_sheet: [u8] = embed "../test/expected/one_sheet.txt"

test "a repeated option keeps its last value" with scenarios {
  with_pages(() => {
    expect impose(
      alternating(8),
      "--folds left {thick_quarto} --protect 1:20x26+2+2 --protect 4:18x26+2+2",
    ) == printing(one_sheet)
  })
}

const two_marks: [u8] = embed "../test/expected/two_marks.txt"
const repeated_marks: [u8] = embed "../test/expected/repeated_marks.txt"
const marks_on_blanks: [u8] = embed "../test/expected/marks_on_blanks.txt"
const no_mark: [u8] = embed "../test/expected/no_mark.txt"

test "the guides of books with spine marks" with scenarios {
  with_pages(() => {
    expect impose(
      alternating(18),
      "{quarto} --sections 8,12 --blanks-after 17 --spine-marks 0.2x0.8mm",
    ) == printing(two_marks)
    expect impose(alternating(20), "{folio} --sections 4 --spine-marks 1x10px")
      == printing(repeated_marks)
    expect impose(
      alternating(35),
      "{octavo} --sheet 103x61px --sections 12,8 --blanks-after 0 --spine-marks 0.14x1.16mm",
    ) == printing(marks_on_blanks)
    expect impose(alternating(12), "{quarto} --sections 16 --spine-marks 2x26px")
      == printing(no_mark)
  })
}

test "marks leave the summary as it was, and the folder has their guide" with scenarios {
  with_pages(() => {
    sewn = "{octavo} --sections 16,8"
    expect impose(alternating(28), "{sewn} --out sheets --spine-marks 2x26px") == printing(
      "28 pages and 0 blanks, on 3 sheets, in 3 sections.\nThe book is 2.0 mm (20 px) wide and 2.6 mm (26 px) high.\n"
    )
    expect read_file("sheets/guide.txt")
      == impose(alternating(28), "{sewn} --spine-marks 2x26px").stdout
  })
}

test "marks that can't be made are refused, with the reason" with scenarios {
  with_pages(() => {
    sewn = "{quarto} --sections 8"
    expect impose(alternating(16), "{sewn} --spine-marks 2x27px")
      == failure(2, "--spine-marks doesn't fit in a book of 2.0 mm (20 px) by 2.6 mm (26 px)")
    expect impose(alternating(8), "{quarto} --spine-marks 0.04x1mm")
      == failure(2, "--spine-marks has to be at least a pixel wide and high")
    expect impose(alternating(8), "{quarto} --spine-marks 0.05x1mm").exit_code == 0
    expect impose(alternating(16), "{sewn} --spine-marks 1x99999in")
      == failure(2, "--spine-marks is over 16,777,216 pixels")
    expect impose(alternating(16), "{sewn} --protect 16:3x3+18+12 --spine-marks 2x10px")
      == failure(1, "--spine-marks would cover 0.1 mm (1 px) of protected content on page 16")

    run = impose(alternating(16), "{sewn} --spine-marks 2mm")
    expect run.exit_code == 2 and run.stdout == "" and run.stderr.contains("--spine-marks")
  })
}

test "a bad page is named" with scenarios {
  with_pages(() => {
    expect impose(numbered(7), "lost") == failure(2, "lost: no such file or folder")
    write_file("p5", "P4 8 1\nx")
    expect impose(numbered(8))
      == failure(2, "p5: it's 8x1 black and white, but the first page is 24x34 gray up to 255")
    write_file("p5", concat(["P5\n24 34\n254\n", page(5).bytes(:gray8)]))
    expect impose(numbered(8))
      == failure(2, "p5: it's 24x34 gray up to 254, but the first page is 24x34 gray up to 255")
    write_file("p5", page_header + "abc")
    expect impose(numbered(8)) == failure(2, "p5: it's cut short")
    write_file("p5", "GIF89a")
    expect impose(numbered(8)) == failure(2, "p5: it isn't a binary PBM, PGM, PPM or PAM file")
  })
}

test "a header may have a long comment" with scenarios {
  with_pages(() => {
    write_file("p1", concat(["P5\n#{"x".repeat(9000)}\n24 34\n255\n", page(1).bytes(:gray8)]))
    expect impose(numbered(8)).exit_code == 0
  })
}

test "a folder that has anything in it is left alone" with scenarios {
  with_pages(() => {
    write_file("out/sheet-1-front.pgm", "mine")
    summary = "14 pages and 2 blanks, on 2 sheets.\nThe book is 2.0 mm (20 px) wide and 3.0 mm (30 px) high.\n"
    expect impose(numbered(14), to_folder)
      == CommandResult { ..failure(3, "out: the folder isn't empty"), stdout: summary }
    expect read_file("out/sheet-1-front.pgm") == "mine"
    expect read_file("out/sheet-1-back.pgm") is none
  })
}

test "a job that's refused writes nothing" with scenarios {
  with_pages(() => {
    expect impose(numbered(24), "--out out").exit_code == 1
    expect read_file("out/sheet-1-front.pgm") is none and read_file("out/guide.txt") is none
  })
}

// A run makes fewer calls to the disk than this.
const max_operations = 330

test "a page that's cut short during a run fails it, unless all of it was read before"
    with scenarios {
  operation = each(1..=max_operations)
  with_pages(() => {
    whole = whole_output()
    (run, cut) = sim.pause_at_file_operation(
      operation,
      1m,
      () => impose(numbered(14), to_folder),
      _ => main_host().edit_disk(disk => disk.files["p6"].truncate(400)),
    )

    if operation == max_operations { expect cut is none }
    if run.exit_code == 0 {
      expect files_in("out") == whole
    } else {
      expect run.exit_code == 2 and run.stderr.starts_with("impose: p6: ")
      expect files_in("out").keys() == []
    }
  })
}

// Runs a job, and calls `meddle` just before one of its calls to the disk. Returns none if that
// returns false, or if the run has ended by then.
fn meddled_with(operation: Int, options: Str, meddle: concurrent fn() -> Bool) -> CommandResult? {
  (run, has_meddled) = sim.pause_at_file_operation(
    operation,
    1m,
    () => impose(numbered(14), options),
    _ => {
      _ = tasks.sleep(1s)  // So an edit has a later time.
      meddle()
    },
  )

  if operation == max_operations { expect has_meddled is none }
  if has_meddled == true { run } else { none }
}

// The pages have all been checked by then.
fn has_folder() -> Bool { main_host().edit_disk(disk => disk.is_folder("out")) }

fn has_begun(name: Str) -> Bool { files_in("out").keys().any(found => found.starts_with(name)) }

fn overwrite_start(path: Path) {
  io.open_to_write(path).write_at(0, concat([page_header, List.filled(400, u8(7))]))
}

fn swap_names(a: Path, b: Path) {
  io.rename(a, "aside")
  io.rename(b, a)
  io.rename("aside", b)
}

test "a page that's half overwritten when its turn comes isn't printed" with scenarios {
  operation = each(1..=max_operations)
  with_pages(() => {
    run = meddled_with(operation, to_folder, () => {
      if not has_folder() or has_begun("sheet") { return false }
      main_host().run_function(() => overwrite_start("p14"))
      true
    }) else return

    expect run.exit_code == 2 and run.stderr.starts_with("impose: p14: ")
    expect files_in("out").keys() == []
  })
}

test "a page isn't printed twice if its file is swapped with a later one" with scenarios {
  operation = each(1..=max_operations)
  with_pages(() => {
    run = meddled_with(operation, "{to_folder} --sections 4", () => {
      if not has_begun("sheet-3") or has_begun("sheet-4") { return false }
      main_host().run_function(() => swap_names("p1", "p14"))
      true
    }) else return

    expect run.exit_code == 2 and run.stderr.starts_with("impose: p14: ")
    expect files_in("out").keys() == []
  })
}

type Change = overwritten | saved_again | swapped | linked_to_another | removed

// `other` is another file of the same size. All the pages have the same time too.
fn change_file(path: Path, change: Change, other: Path) {
  match change {
    :overwritten => overwrite_start(path)
    :saved_again => io.save(path, io.read(other))
    :swapped => swap_names(path, other)
    :linked_to_another => {
      io.remove(path)
      file_details.make_symlink(other, path)
    }
    :removed => io.remove(path)
  }
}

test "however and whenever a page changes, it's printed as it was checked, or is named"
    with scenarios {
  (operation, change) = (each(1..=max_operations), each(Change.all))
  with_pages(() => {
    whole = whole_output()
    run = meddled_with(operation, to_folder, () => {
      if not has_folder() { return false }
      main_host().run_function(() => change_file("p6", change, "p20"))
      true
    }) else return

    if run.exit_code == 0 {
      expect files_in("out") == whole
    } else {
      expect run.exit_code == 2 and run.stderr.starts_with("impose: p6: ")
      expect files_in("out").keys() == []
    }
  })
}

test "a page that's only been moved and put back, linked to or made read-only is printed"
    with scenarios {
  operation = each(1..=max_operations)
  with_pages(() => {
    whole = whole_output()
    run = meddled_with(operation, to_folder, () => {
      main_host().run_function(() => {
        for _ in 0..2 { swap_names("p6", "p20") }
        file_details.make_hard_link("p6", "backup")
        file_details.chmod("p6", 0o444)
      })

      true
    }) else return

    expect run.exit_code == 0 and files_in("out") == whole
  })
}

test "a file that I put in the folder during a run is neither overwritten nor removed"
    with scenarios {
  operation = each(1..=max_operations)
  name = each("sheet-2-front.pgm", "sheet-2-front.pgm.part", "guide.txt")
  with_pages(() => {
    (run, was_put) = sim.pause_at_file_operation(
      operation,
      1m,
      () => impose(numbered(14), to_folder),
      _ => {
        is_free = not files_in("out").has(name)
        if is_free { write_file("out/{name}", "mine") }
        is_free
      },
    )

    if was_put != true { return }
    expect read_file("out/{name}") == "mine"
    if run.exit_code == 0 {
      expect name.ends_with(".part") and follow_guide() == expected_book()
    } else {
      expect run.exit_code == 3 and files_in("out").keys() == [name]
    }
  })
}

test "a sheet that's taken from the folder during a run is missed" with scenarios {
  operation = each(1..=max_operations)
  with_pages(() => {
    run = meddled_with(operation, to_folder, () => {
      if not files_in("out").has("sheet-1-back.pgm") or has_begun("guide") { return false }
      scenarios.remove_file("out/sheet-1-back.pgm")
      true
    }) else return

    expect run.exit_code == 3 and run.stderr.starts_with("impose: out/sheet-1-back.pgm: ")
    expect files_in("out").keys() == []
  })
}

test "however a sheet changes before the guide is begun, it's named, and only my file is left"
    with scenarios {
  set_time_limit(120s)
  (operation, change) = (each(1..=max_operations), each(Change.all))
  name = each("sheet-1-front.pgm", "sheet-2-back.pgm")
  with_pages(() => {
    run = meddled_with(operation, to_folder, () => {
      sheet = copy files_in("out").get(name) else return false
      if has_begun("guide") { return false }
      write_file("other", sheet.reversed())
      main_host().run_function(() => change_file("out/{name}", change, "other"))
      true
    }) else return

    expect run.exit_code == 3 and run.stderr.starts_with("impose: out/{name}: ")
    left = main_host().run_function(() => io.list_names("out"))
    expect left == if change is :removed { [] } else { [copy name] }
  })
}

test "a run that fails leaves a sheet that I've retouched meanwhile" with scenarios {
  operation = each(1..=max_operations)
  with_pages(() => {
    (run, was_saved) = sim.pause_at_file_operation(
      operation,
      1m,
      () => impose(numbered(14), to_folder),
      _ => {
        found = files_in("out")
        if not found.has("sheet-1-front.pgm") or found.has("guide.txt") { return false }
        main_host().run_function(() => io.save("out/sheet-1-front.pgm", "mine"))
        write_file("out/guide.txt", "in the way")
        true
      },
    )

    if was_saved != true { return }
    expect run.exit_code == 3 and read_file("out/sheet-1-front.pgm") == "mine"
  })
}

type Saving = by_rename | in_place | after_removing

fn save_mine(name: Str, how: Saving) {
  path: Path = "out/{name}"
  if how is :by_rename { return io.save(path, "mine") }
  if how is :after_removing { io.remove(path) }
  file = io.open_to_write(path)
  file.resize(0)
  file.add("mine")
}

// I take every name that the run has any use for, apart from the drafts that it's still writing.
test "whatever I save during a run, and however, a failure leaves just my files" with scenarios {
  (operation, how) = (each(1..=max_operations), each(Saving.all))
  with_pages(() => {
    names = whole_output().keys().flat_map(name => [copy name, "{name}.part"])
    (run, saved) = sim.pause_at_file_operation(
      operation,
      1m,
      () => impose(numbered(14), to_folder),
      _ => {
        found = files_in("out")
        mine = names.filter(name => not (name.ends_with(".part") and found.has(name)))
        main_host().run_function(() => {
          io.make_folders("out")
          for name in mine { save_mine(name, how) }
        })

        (mine, found.has("guide.txt"))
      },
    )

    (mine, was_complete) = saved else return
    expect run.exit_code == if was_complete { 0 } else { 3 }
    expect files_in("out") == Map.of(mine, name => (copy name, copy "mine".bytes))
  })
}

test "if I remove the folder and start again, the first run leaves the new sheets alone"
    with scenarios {
  operation = each(1..=max_operations)
  with_pages(() => {
    whole = whole_output()
    (_, second) = sim.pause_at_file_operation(
      operation,
      1m,
      () => impose(numbered(14), "{to_folder} --folds bottom,left"),
      _ => {
        main_host().run_function(() => io.remove_tree("out"))
        impose(numbered(14), to_folder)
      },
    )

    if second is some(run) { expect run.exit_code == 0 and files_in("out") == whole }
  })
}

test "two runs never mix their sheets in one folder" with scenarios {
  with_pages(
    () => check_concurrent(
      command(numbered(8), "--out out"),
      command(numbered(8), "--out out --folds top,right"),
    )
  )
}

// Only the lock keeps these apart, since no sheet of one has the name of a sheet of the other.
test "nor do two runs whose pages are of different kinds" with scenarios {
  operation = each(1..=max_operations)
  with_pages(() => {
    write_file("color", concat(["P6\n24 34\n255\n", noise(:rgb8, 24, 34, 0).bytes(:rgb8)]))
    (first, started) = sim.pause_at_file_operation(
      operation,
      1m,
      () => impose(numbered(8), "--out out"),
      _ => {
        process = scenarios.start_command(command(numbered(0), "--out out{" color".repeat(8)}"))
        _ = process.wait_for_exit(1s)
        process
      },
    )

    second = started else return
    expect second.wait_for_exit(1m) == if first.exit_code == 0 { 3 } else { 0 }
    expect (first.stderr + second.stderr()) == "impose: out: the folder isn't empty\n"
    expect files_in("out").size == 3
  })
}
