// Tests what's in the folder after a power cut, a kill or a disk that fails.
import server/scenarios { CommandResult, main_host, power_loss, read_file, set_disk_fault }
import ./commands { expected_book, impose, numbered, to_folder, with_pages }
import ./folders { files_in, whole_output }
import ./guide_reader { follow_guide }

// A run makes fewer changes to the disk than this.
const max_changes = 26

// What has to be true of the folder, however its run ended.
fn check_folder(whole: Map<Text, List<u8>>, run: CommandResult) {
  found = files_in("out")
  if run.exit_code == 0 { expect found == whole }
  for name, contents in whole {
    if found.has(name) or found.has("guide.txt") { expect found.get(name) == contents }
  }
}

test "whenever the disk fails, a guide has all of its sheets" with scenarios {
  with_pages(() => {
    set_disk_fault(:error_after(each(0..32)), optional: true, checks_next_run: false)
    run = impose(numbered(14), to_folder)
    set_disk_fault(:ok)
    has_guide = read_file("out/guide.txt") is not none
    expect run.exit_code == 3 or (run.exit_code == 0 and has_guide)
    if has_guide { expect follow_guide() == expected_book() }
  })
}

test "whenever the power is cut, a guide has all of its sheets, and each sheet is whole"
    with scenarios {
  (changes, seed) = (each(0..=max_changes), each(0..8))
  with_pages(() => {
    whole = whole_output()
    main_host().edit_disk(disk => { disk.power_loss_after = changes })
    run = impose(numbered(14), to_folder)
    if changes == max_changes { expect run.exit_code == 0 }
    main_host().edit_disk(disk => disk.restart(seed))
    check_folder(whole, run)
  })
}

test "after a kill or any other fault, a guide has all of its sheets, and each sheet is whole"
    with scenarios {
  with_pages(() => {
    whole = whole_output()
    run = simulate(() => impose(numbered(14), to_folder))
    check_folder(whole, run)
    power_loss()
    check_folder(whole, run)
  })
}

test "after any fault, a sewn book's guide has all of its sheets, and each part sheet is whole"
    with scenarios {
  with_pages(() => {
    sewn = "--blanks-after 13 --sections 4,12"
    expect impose(numbered(14), "{sewn} --out whole").exit_code == 0
    whole = files_in("whole")
    run = simulate(() => impose(numbered(14), "{sewn} --out out"))
    check_folder(whole, run)
    power_loss()
    check_folder(whole, run)
  })
}

test "a run that fails removes all that it wrote, and can be repeated" with scenarios {
  changes = each(0..=max_changes)
  with_pages(() => {
    whole = whole_output()
    main_host().edit_disk(disk => { disk.failing_changes = [changes] })
    run = impose(numbered(14), to_folder)
    main_host().edit_disk(disk => { disk.failing_changes = [] })
    if changes == max_changes { expect run.exit_code == 0 }
    if run.exit_code != 0 {
      expect run.exit_code == 3 and files_in("out").keys() == []
      expect impose(numbered(14), to_folder).exit_code == 0
    }

    expect files_in("out") == whole
  })
}

// There a rename is a new link and then a removal, so a failure can leave a file with both names.
test "on a disk like NFS, two failures in a row never leave a guide without its sheets"
    with scenarios {
  (changes, last) = (each(0..=max_changes + 10), max_changes + 10)
  with_pages(() => {
    whole = whole_output()
    main_host().edit_disk(disk => {
      disk.supports_new_renames = false
      disk.failing_changes = [changes, 0]
    })

    run = impose(numbered(14), to_folder)
    if changes == last { expect run.exit_code == 0 }
    check_folder(whole, run)
  })
}

test "a run that fills the disk can be repeated" with scenarios {
  with_pages(() => {
    set_disk_fault(:full)
    expect impose(numbered(14), to_folder).exit_code == 3
    set_disk_fault(:ok)
    expect impose(numbered(14), to_folder).exit_code == 0
  })
}

test "a disk that can't sync folders can be written to" with scenarios {
  with_pages(() => {
    main_host().edit_disk(disk => { disk.can_sync_folders = false })
    expect impose(numbered(14), to_folder).exit_code == 0
    expect follow_guide() == expected_book()
  })
}
