import sim
import system { FakeDisk }

with Fs, Disk, FileInfo, FileControl = FakeDisk.new()

// Writes the files a and b, one behind the other, with the same contents.
fn write_two(pieces: [List<u8>], pace: Pace) {
  folder = io.Folder.open_to_edit(".")
  var previous: Draft? = none
  for name in ["a", "b"] {
    draft = Draft(folder, name)
    draft.fill(previous, pace: pace, add => for piece in pieces { add(piece) })
    previous = draft
  }

  if previous is some(draft) { draft.finish() }
  folder.sync()
}

type Few = Int where 1 <= it <= 9

// Each run is a piece, of zeros or of one other byte.
test "a file has its pieces, wherever the chunks and the zeros fall" (
  runs: List<(Few, u8?)>,
  chunk_bytes: Few,
  bytes_per_sync: Few,
) {
  pieces = runs.map(((size, byte)) => List.filled(size, byte else 0))
  write_two(pieces, Pace { chunk_bytes, bytes_per_sync })
  Disk.restart(0)
  expect io.list_names(".") == ["a", "b"]
  expect io.read("a") == pieces.flatten() and io.read("b") == pieces.flatten()
}

test "a file may end with zeros that are never written" {
  write_two([[1, 2, 0, 0, 0, 0]], Pace { chunk_bytes: 2 })
  expect io.read("a") == [1, 2, 0, 0, 0, 0]
  expect Disk.write_at.calls.size == 2
}

const sample: List<List<u8>> = [[1, 2, 3], [0, 0, 0, 0, 0], [4, 5, 6, 7], [8]]
const hasty = Pace { chunk_bytes: 2, bytes_per_sync: 4 }

test "a sync that fails while the file is being written isn't forgotten" {
  Disk.failing_syncs = 1
  expect write_two(sample, hasty) fails io.Error { .. }
  expect not io.exists("a")
}

test "whatever fails, a file that has its name is whole" {
  var is_done = false
  simulate(() => {
    write_two(sample, hasty) catch _ { return }
    is_done = true
  })

  Disk.restart(Sim.below(9))
  for name in ["a", "b"] {
    if is_done or Fs.files.has(name) { expect Fs.files.get(name) == sample.flatten() }
  }
}
