// Looks at what runs have left on the simulated machine's disk.
import server/scenarios { main_host }
import ./commands { impose, numbered }

// Returns the name and contents of each file in a folder, even a hidden one.
pub fn files_in(folder: Str) -> Map<Text, List<u8>> {
  var found = Map<Text, List<u8>>()
  for path, contents in main_host().edit_disk(disk => copy disk.files) {
    if path.strip_prefix("{folder}/") is some(name) { found[name] = contents }
  }

  found
}

// Returns the files of a run in which nothing goes wrong.
pub fn whole_output() -> Map<Text, List<u8>> {
  expect impose(numbered(14), "--blanks-after 13 --out whole").exit_code == 0
  files_in("whole")
}
