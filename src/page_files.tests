import system { FakeDisk }
import tasks
import ./geometry { Extent }
import ./netpbm { Format }

const page_count = 2 * max_open_pages

const header = Header {
  format: Format { color: :gray, max_value: 255 },
  extent: Extent { width: 1, height: 2 },
}

fn disk_with_pages() -> FakeDisk {
  var disk = FakeDisk.new()
  for page in 0..page_count {
    disk.files["p{page}"] = concat([header.text(), [u8(page), u8(100 + page)]])
  }

  disk
}

with Fs, Disk, FileInfo, FileControl = disk_with_pages()

fn paths() -> List<Path> { List.filled_by(page_count, page => "./p{page}") }

fn Reader.pixel(edit self, page: Int, row: Int) -> Int {
  var pixel = [u8(0)]
  @read_rows(page, row, edit pixel)
  pixel[0]
}

test "more pages than are kept open can be read in turn" {
  all = paths()
  var reader = Reader(all, header)
  for row in 0..2 {
    for page in 0..page_count { expect reader.pixel(page, row) == 100 * row + page }
  }
}

test "a page's rows never come from two versions of it" {
  all = paths()
  var reader = Reader(all, header)
  for page in 0..page_count { _ = reader.pixel(page, 0) }
  io.save("p0", concat([header.text(), "ab"]))
  expect reader.pixel(0, 1) fails Unreadable { .. }
}

test "nor do they if it's written again while it's open" {
  all = paths()
  var reader = Reader(all, header)
  _ = reader.pixel(0, 0)
  _ = tasks.sleep(1s)
  io.open_to_write("p0").write_at(0, concat([header.text(), "ab"]))
  expect reader.pixel(0, 1) fails Unreadable { .. }
}

test "a page whose header has changed is refused" {
  all = paths()
  var reader = Reader(all, header)
  io.save("p0", "P5 2 1 255\nab")
  expect reader.pixel(0, 0) fails Unreadable { .. }
}

test "a page that's cut short while it's open is refused, and not printed with stale rows" {
  all = paths()
  var reader = Reader(all, header), rows = [u8(0); 2]
  reader.read_rows(7, 0, edit rows)
  expect rows == [7, 107]

  io.open_to_write("p7").resize(header.text().size + each(0, 1))
  expect reader.read_rows(7, 0, edit rows) fails Unreadable { .. }
  expect reader.pixel(7, 1) fails Unreadable { .. }
}
