// Tests runs whose pages or folder are changed meanwhile, by the organizer or by another run.
import file_details
import io
import sim
import tasks
import server/scenarios { CommandResult, check_concurrent, main_host, read_file, write_file }
import ../pictures { noise }
import ./commands { command, expected_book, impose, numbered, page_header, to_folder, with_pages }
import ./folders { files_in, whole_output }
import ./guide_reader { follow_guide }

// A run makes fewer calls to the disk than this.
const max_operations = 330

test "a page that's cut short during a run fails it, unless all of it was read before"
    with scenarios {
  operation = each(1..=max_operations)
  with_pages(() => {
    whole = whole_output()
    (run, cut) = sim.pause_at_file_operation(
      operation,
      1m,
      () => impose(numbered(14), to_folder),
      _ => main_host().edit_disk(disk => disk.files["p6"].truncate(400)),
    )

    if operation == max_operations { expect cut is none }
    if run.exit_code == 0 {
      expect files_in("out") == whole
    } else {
      expect run.exit_code == 2 and run.stderr.starts_with("impose: p6: ")
      expect files_in("out").keys() == []
    }
  })
}

// Runs a job, and calls `meddle` just before one of its calls to the disk. Returns none if that
// returns false, or if the run has ended by then.
fn meddled_with(operation: Int, options: Str, meddle: concurrent fn() -> Bool) -> CommandResult? {
  (run, has_meddled) = sim.pause_at_file_operation(
    operation,
    1m,
    () => impose(numbered(14), options),
    _ => {
      _ = tasks.sleep(1s)  // So an edit has a later time.
      meddle()
    },
  )

  if operation == max_operations { expect has_meddled is none }
  if has_meddled == true { run } else { none }
}

// The pages have all been checked by then.
fn has_folder() -> Bool { main_host().edit_disk(disk => disk.is_folder("out")) }

fn has_begun(name: Str) -> Bool { files_in("out").keys().any(found => found.starts_with(name)) }

fn overwrite_start(path: Path) {
  io.open_to_write(path).write_at(0, concat([page_header, List.filled(400, u8(7))]))
}

fn swap_names(a: Path, b: Path) {
  io.rename(a, "aside")
  io.rename(b, a)
  io.rename("aside", b)
}

test "a page that's half overwritten when its turn comes isn't printed" with scenarios {
  operation = each(1..=max_operations)
  with_pages(() => {
    run = meddled_with(operation, to_folder, () => {
      if not has_folder() or has_begun("sheet") { return false }
      main_host().run_function(() => overwrite_start("p14"))
      true
    }) else return

    expect run.exit_code == 2 and run.stderr.starts_with("impose: p14: ")
    expect files_in("out").keys() == []
  })
}

test "a page isn't printed twice if its file is swapped with a later one" with scenarios {
  operation = each(1..=max_operations)
  with_pages(() => {
    run = meddled_with(operation, "{to_folder} --sections 4", () => {
      if not has_begun("sheet-3") or has_begun("sheet-4") { return false }
      main_host().run_function(() => swap_names("p1", "p14"))
      true
    }) else return

    expect run.exit_code == 2 and run.stderr.starts_with("impose: p14: ")
    expect files_in("out").keys() == []
  })
}

type Change = overwritten | saved_again | swapped | linked_to_another | removed

// `other` is another file of the same size. All the pages have the same time too.
fn change_file(path: Path, change: Change, other: Path) {
  match change {
    :overwritten => overwrite_start(path)
    :saved_again => io.save(path, io.read(other))
    :swapped => swap_names(path, other)
    :linked_to_another => {
      io.remove(path)
      file_details.make_symlink(other, path)
    }
    :removed => io.remove(path)
  }
}

test "however and whenever a page changes, it's printed as it was checked, or is named"
    with scenarios {
  (operation, change) = (each(1..=max_operations), each(Change.all))
  with_pages(() => {
    whole = whole_output()
    run = meddled_with(operation, to_folder, () => {
      if not has_folder() { return false }
      main_host().run_function(() => change_file("p6", change, "p20"))
      true
    }) else return

    if run.exit_code == 0 {
      expect files_in("out") == whole
    } else {
      expect run.exit_code == 2 and run.stderr.starts_with("impose: p6: ")
      expect files_in("out").keys() == []
    }
  })
}

test "a page that's only been moved and put back, linked to or made read-only is printed"
    with scenarios {
  operation = each(1..=max_operations)
  with_pages(() => {
    whole = whole_output()
    run = meddled_with(operation, to_folder, () => {
      main_host().run_function(() => {
        for _ in 0..2 { swap_names("p6", "p20") }
        file_details.make_hard_link("p6", "backup")
        file_details.chmod("p6", 0o444)
      })

      true
    }) else return

    expect run.exit_code == 0 and files_in("out") == whole
  })
}

test "a file that I put in the folder during a run is neither overwritten nor removed"
    with scenarios {
  operation = each(1..=max_operations)
  name = each("sheet-2-front.pgm", "sheet-2-front.pgm.part", "guide.txt")
  with_pages(() => {
    (run, was_put) = sim.pause_at_file_operation(
      operation,
      1m,
      () => impose(numbered(14), to_folder),
      _ => {
        is_free = not files_in("out").has(name)
        if is_free { write_file("out/{name}", "mine") }
        is_free
      },
    )

    if was_put != true { return }
    expect read_file("out/{name}") == "mine"
    if run.exit_code == 0 {
      expect name.ends_with(".part") and follow_guide() == expected_book()
    } else {
      expect run.exit_code == 3 and files_in("out").keys() == [name]
    }
  })
}

test "a sheet that's taken from the folder during a run is missed" with scenarios {
  operation = each(1..=max_operations)
  with_pages(() => {
    run = meddled_with(operation, to_folder, () => {
      if not files_in("out").has("sheet-1-back.pgm") or has_begun("guide") { return false }
      scenarios.remove_file("out/sheet-1-back.pgm")
      true
    }) else return

    expect run.exit_code == 3 and run.stderr.starts_with("impose: out/sheet-1-back.pgm: ")
    expect files_in("out").keys() == []
  })
}

test "however a sheet changes before the guide is begun, it's named, and only my file is left"
    with scenarios {
  set_time_limit(120s)
  (operation, change) = (each(1..=max_operations), each(Change.all))
  name = each("sheet-1-front.pgm", "sheet-2-back.pgm")
  with_pages(() => {
    run = meddled_with(operation, to_folder, () => {
      sheet = copy files_in("out").get(name) else return false
      if has_begun("guide") { return false }
      write_file("other", sheet.reversed())
      main_host().run_function(() => change_file("out/{name}", change, "other"))
      true
    }) else return

    expect run.exit_code == 3 and run.stderr.starts_with("impose: out/{name}: ")
    left = main_host().run_function(() => io.list_names("out"))
    expect left == if change is :removed { [] } else { [copy name] }
  })
}

test "a run that fails leaves a sheet that I've retouched meanwhile" with scenarios {
  operation = each(1..=max_operations)
  with_pages(() => {
    (run, was_saved) = sim.pause_at_file_operation(
      operation,
      1m,
      () => impose(numbered(14), to_folder),
      _ => {
        found = files_in("out")
        if not found.has("sheet-1-front.pgm") or found.has("guide.txt") { return false }
        main_host().run_function(() => io.save("out/sheet-1-front.pgm", "mine"))
        write_file("out/guide.txt", "in the way")
        true
      },
    )

    if was_saved != true { return }
    expect run.exit_code == 3 and read_file("out/sheet-1-front.pgm") == "mine"
  })
}

type Saving = by_rename | in_place | after_removing

fn save_mine(name: Str, how: Saving) {
  path: Path = "out/{name}"
  if how is :by_rename { return io.save(path, "mine") }
  if how is :after_removing { io.remove(path) }
  file = io.open_to_write(path)
  file.resize(0)
  file.add("mine")
}

// I take every name that the run has any use for, apart from the drafts that it's still writing.
test "whatever I save during a run, and however, a failure leaves just my files" with scenarios {
  (operation, how) = (each(1..=max_operations), each(Saving.all))
  with_pages(() => {
    names = whole_output().keys().flat_map(name => [copy name, "{name}.part"])
    (run, saved) = sim.pause_at_file_operation(
      operation,
      1m,
      () => impose(numbered(14), to_folder),
      _ => {
        found = files_in("out")
        mine = names.filter(name => not (name.ends_with(".part") and found.has(name)))
        main_host().run_function(() => {
          io.make_folders("out")
          for name in mine { save_mine(name, how) }
        })

        (mine, found.has("guide.txt"))
      },
    )

    (mine, was_complete) = saved else return
    expect run.exit_code == if was_complete { 0 } else { 3 }
    expect files_in("out") == Map.of(mine, name => (copy name, copy "mine".bytes))
  })
}

test "if I remove the folder and start again, the first run leaves the new sheets alone"
    with scenarios {
  operation = each(1..=max_operations)
  with_pages(() => {
    whole = whole_output()
    (_, second) = sim.pause_at_file_operation(
      operation,
      1m,
      () => impose(numbered(14), "{to_folder} --folds bottom,left"),
      _ => {
        main_host().run_function(() => io.remove_tree("out"))
        impose(numbered(14), to_folder)
      },
    )

    if second is some(run) { expect run.exit_code == 0 and files_in("out") == whole }
  })
}

test "two runs never mix their sheets in one folder" with scenarios {
  with_pages(
    () => check_concurrent(
      command(numbered(8), "--out out"),
      command(numbered(8), "--out out --folds top,right"),
    )
  )
}

// Only the lock keeps these apart, since no sheet of one has the name of a sheet of the other.
test "nor do two runs whose pages are of different kinds" with scenarios {
  operation = each(1..=max_operations)
  with_pages(() => {
    write_file("color", concat(["P6\n24 34\n255\n", noise(:rgb8, 24, 34, 0).bytes(:rgb8)]))
    (first, started) = sim.pause_at_file_operation(
      operation,
      1m,
      () => impose(numbered(8), "--out out"),
      _ => {
        process = scenarios.start_command(command(numbered(0), "--out out{" color".repeat(8)}"))
        _ = process.wait_for_exit(1s)
        process
      },
    )

    second = started else return
    expect second.wait_for_exit(1m) == if first.exit_code == 0 { 3 } else { 0 }
    expect (first.stderr + second.stderr()) == "impose: out: the folder isn't empty\n"
    expect files_in("out").size == 3
  })
}
