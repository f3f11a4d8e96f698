// Tests runs whose pages or folder are changed meanwhile, by the organizer or by another run.
import file_details
import io
import sim
import tasks
import server/scenarios {
  CommandResult, check_concurrent, main_host, read_file, run_command, start_command, write_file,
}
import ../pictures { noise }
import ./commands { command, expected_book, numbered, page_header, to_folder, with_pages }
import ./folders { files_in, whole_output }
import ./guide_reader { follow_guide }

// A run makes fewer calls to the disk than this.
const max_operations = 330

fn usual_job(options: Str = "") -> Text { command(numbered(14), "{to_folder} {options}") }

fn at_any_time() -> Bool { true }

// Runs a command, and calls `meddle` just before one of its calls to the disk. The test is repeated
// for each such call. Returns both results, or none if `when` is false there or the run has ended.
fn meddled_with<T>(
  job: Str,
  when: concurrent fn() -> Bool = at_any_time,
  meddle: concurrent fn() -> T,
) -> (CommandResult, T)? {
  operation = each(1..=max_operations)
  (run, paused) = sim.pause_at_file_operation(
    operation,
    1m,
    () => run_command(job),
    _ => if when() { some(meddle()) } else { none },
  )

  if operation == max_operations { expect paused is none }
  if take paused is some(some(outcome)) { return (run, outcome) }
  expect run.exit_code == 0
  none
}

// Expects that the run failed, named the file, and left nothing in the folder but `mine`.
fn check_failed(run: CommandResult, exit_code: Int, file: Str, mine: [Text] = []) {
  expect run.exit_code == exit_code and run.stderr.starts_with("impose: {file}: ")

  // Unlike `files_in`, a listing has links too.
  left = if has_folder() { main_host().run_function(() => io.list_names("out")) } else { [] }
  expect left == mine
}

// Expects that the run printed the page as it was before it changed, or else failed and named it.
fn check_printed_or_named(run: CommandResult, page: Str, whole: Map<Text, List<u8>>) {
  if run.exit_code == 0 { expect files_in("out") == whole } else { check_failed(run, 2, page) }
}

// The pages have all been checked by then.
fn has_folder() -> Bool { main_host().edit_disk(disk => disk.is_folder("out")) }

fn has_begun(name: Str) -> Bool { files_in("out").keys().any(found => found.starts_with(name)) }

fn has_file(name: Str) -> Bool { files_in("out").has(name) }

// Changes the machine's files after a wait, so that an edit has a later time than the file had.
fn a_second_later(change: concurrent fn()) {
  _ = tasks.sleep(1s)
  main_host().run_function(change)
}

fn overwrite_start(path: Path) {
  io.open_to_write(path).write_at(0, concat([page_header, List.filled(400, u8(7))]))
}

fn swap_names(a: Path, b: Path) {
  io.rename(a, "aside")
  io.rename(b, a)
  io.rename("aside", b)
}

type Change = overwritten | saved_again | swapped | linked_to_another | removed

// `other` is another file of the same size. All the pages have the same time too.
fn change_file(path: Path, change: Change, other: Path) {
  match change {
    :overwritten => overwrite_start(path)
    :saved_again => io.save(path, io.read(other))
    :swapped => swap_names(path, other)
    :linked_to_another => {
      io.remove(path)
      file_details.make_symlink(other, path)
    }
    :removed => io.remove(path)
  }
}

type Saving = by_rename | in_place | after_removing

fn save_mine(name: Str, how: Saving) {
  path: Path = "out/{name}"
  if how is :by_rename { return io.save(path, "mine") }
  if how is :after_removing { io.remove(path) }
  file = io.open_to_write(path)
  file.resize(0)
  file.add("mine")
}

test "a page that's cut short during a run fails it, unless all of it was read before"
    with scenarios {
  with_pages(() => {
    whole = whole_output()
    (run, _) = meddled_with(usual_job(), () => {
      main_host().edit_disk(disk => disk.files["p6"].truncate(400))
    }) else return

    check_printed_or_named(run, "p6", whole)
  })
}

test "a page that's half overwritten when its turn comes isn't printed" with scenarios {
  with_pages(() => {
    (run, _) = meddled_with(
      usual_job(),
      when: () => has_folder() and not has_begun("sheet"),
      () => a_second_later(() => overwrite_start("p14")),
    ) else return

    check_failed(run, 2, "p14")
  })
}

test "a page isn't printed twice if its file is swapped with a later one" with scenarios {
  with_pages(() => {
    (run, _) = meddled_with(
      usual_job("--sections 4"),
      when: () => has_begun("sheet-3") and not has_begun("sheet-4"),
      () => a_second_later(() => swap_names("p1", "p14")),
    ) else return

    check_failed(run, 2, "p14")
  })
}

test "however and whenever a page changes, it's printed as it was checked, or is named"
    with scenarios {
  change = each(Change.all)
  with_pages(() => {
    whole = whole_output()
    (run, _) = meddled_with(
      usual_job(),
      when: has_folder,
      () => a_second_later(() => change_file("p6", change, "p20")),
    ) else return

    check_printed_or_named(run, "p6", whole)
  })
}

test "a page that's only been moved and put back, linked to or made read-only is printed"
    with scenarios {
  with_pages(() => {
    whole = whole_output()
    (run, _) = meddled_with(usual_job(), () => a_second_later(() => {
      for _ in 0..2 { swap_names("p6", "p20") }
      file_details.make_hard_link("p6", "backup")
      file_details.chmod("p6", 0o444)
    })) else return

    expect run.exit_code == 0 and files_in("out") == whole
  })
}

test "a file that I put in the folder during a run is neither overwritten nor removed"
    with scenarios {
  name = each("sheet-2-front.pgm", "sheet-2-front.pgm.part", "guide.txt")
  with_pages(() => {
    (run, _) = meddled_with(
      usual_job(),
      when: () => not has_file(name),
      () => write_file("out/{name}", "mine"),
    ) else return

    expect read_file("out/{name}") == "mine"
    if run.exit_code == 0 {
      expect name.ends_with(".part") and follow_guide() == expected_book()
    } else {
      expect run.exit_code == 3 and files_in("out").keys() == [name]
    }
  })
}

test "a sheet that's taken from the folder during a run is missed" with scenarios {
  with_pages(() => {
    (run, _) = meddled_with(
      usual_job(),
      when: () => has_file("sheet-1-back.pgm") and not has_begun("guide"),
      () => scenarios.remove_file("out/sheet-1-back.pgm"),
    ) else return

    check_failed(run, 3, "out/sheet-1-back.pgm")
  })
}

test "however a sheet changes before the guide is begun, it's named, and only my file is left"
    with scenarios {
  set_time_limit(120s)
  (change, name) = (each(Change.all), each("sheet-1-front.pgm", "sheet-2-back.pgm"))
  with_pages(() => {
    (run, _) = meddled_with(
      usual_job(),
      when: () => has_file(name) and not has_begun("guide"),
      () => {
        write_file("other", files_in("out")[name].reversed())
        a_second_later(() => change_file("out/{name}", change, "other"))
      },
    ) else return

    check_failed(run, 3, "out/{name}", mine: if change is :removed { [] } else { [copy name] })
  })
}

test "a run that fails leaves a sheet that I've retouched meanwhile" with scenarios {
  with_pages(() => {
    (run, _) = meddled_with(
      usual_job(),
      when: () => has_file("sheet-1-front.pgm") and not has_file("guide.txt"),
      () => {
        main_host().run_function(() => io.save("out/sheet-1-front.pgm", "mine"))
        write_file("out/guide.txt", "in the way")
      },
    ) else return

    expect run.exit_code == 3 and read_file("out/sheet-1-front.pgm") == "mine"
  })
}

// I take every name that the run has any use for, apart from the drafts that it's still writing.
test "whatever I save during a run, and however, a failure leaves just my files" with scenarios {
  how = each(Saving.all)
  with_pages(() => {
    names = whole_output().keys().flat_map(name => [copy name, "{name}.part"])
    (run, (mine, was_complete)) = meddled_with(usual_job(), () => {
      found = files_in("out")
      free = names.filter(name => not (name.ends_with(".part") and found.has(name)))
      main_host().run_function(() => {
        io.make_folders("out")
        for name in free { save_mine(name, how) }
      })

      (free, found.has("guide.txt"))
    }) else return

    expect run.exit_code == if was_complete { 0 } else { 3 }
    expect files_in("out") == Map.of(mine, name => (copy name, copy "mine".bytes))
  })
}

test "if I remove the folder and start again, the first run leaves the new sheets alone"
    with scenarios {
  with_pages(() => {
    whole = whole_output()
    (_, second) = meddled_with(usual_job("--folds bottom,left"), () => {
      main_host().run_function(() => io.remove_tree("out"))
      run_command(usual_job())
    }) else return

    expect second.exit_code == 0 and files_in("out") == whole
  })
}

test "two runs never mix their sheets in one folder" with scenarios {
  with_pages(
    () => check_concurrent(
      command(numbered(8), "--out out"),
      command(numbered(8), "--out out --folds top,right"),
    )
  )
}

// Only the lock keeps these apart, since no sheet of one has the name of a sheet of the other.
test "two runs whose pages are of different kinds never share a folder" with scenarios {
  with_pages(() => {
    write_file("color", concat(["P6\n24 34\n255\n", noise(:rgb8, 24, 34, 0).bytes(:rgb8)]))
    (first, second) = meddled_with(command(numbered(8), "--out out"), () => {
      process = start_command(command(numbered(0), "--out out{" color".repeat(8)}"))
      _ = process.wait_for_exit(1s)
      process
    }) else return

    expect second.wait_for_exit(1m) == if first.exit_code == 0 { 3 } else { 0 }
    expect (first.stderr + second.stderr()) == "impose: out: the folder isn't empty\n"
    expect files_in("out").size == 3
  })
}
