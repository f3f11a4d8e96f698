import system { FakeDisk }
import tasks
import ./geometry { Extent }
import ./netpbm { Format }
import ./open_files { max_open_pages }

const page_count = 2 * max_open_pages

const header = Header {
  format: Format { color: :gray, max_value: 255 },
  extent: Extent { width: 1, height: 2 },
}

fn disk_with_pages() -> FakeDisk {
  var disk = FakeDisk.new()
  for page in 0..page_count {
    disk.files["p{page}"] = concat([header.text(), [u8(page), u8(100 + page)]])
  }

  disk
}

with Fs, Disk, FileInfo, FileControl = disk_with_pages()

fn checked_pages() -> Pages {
  paths: List<Path> = List.filled_by(page_count, page => "./p{page}")
  check(paths)
}

fn Reader.pixel(edit self, page: Int, row: Int) -> Int {
  var pixel = [u8(0)]
  @read_rows(page, row, edit pixel)
  pixel[0]
}

test "more pages than are kept open can be read in turn" {
  all = checked_pages()
  var reader = Reader(all, max_open_pages)
  for row in 0..2 {
    for page in 0..page_count { expect reader.pixel(page, row) == 100 * row + page }
  }
}

test "a page's rows never come from two versions of it" {
  all = checked_pages()
  var reader = Reader(all, max_open_pages)
  for page in 0..page_count { _ = reader.pixel(page, 0) }
  io.save("p0", concat([header.text(), "ab"]))
  expect reader.pixel(0, 1) fails Unreadable { .. }
}

test "a page that's written again while it's open is refused" {
  all = checked_pages()
  var reader = Reader(all, max_open_pages)
  _ = reader.pixel(0, 0)
  _ = tasks.sleep(1s)
  io.open_to_write("p0").write_at(0, concat([header.text(), "ab"]))
  expect reader.pixel(0, 1) fails Unreadable { .. }
}

test "a page whose header has changed is refused" {
  all = checked_pages()
  var reader = Reader(all, max_open_pages)
  io.save("p0", "P5 2 1 255\nab")
  expect reader.pixel(0, 0) fails Unreadable { .. }
}

test "a page that's cut short while it's open is refused, and not printed with stale rows" {
  all = checked_pages()
  var reader = Reader(all, max_open_pages), rows = [u8(0); 2]
  reader.read_rows(7, 0, edit rows)
  expect rows == [7, 107]

  io.open_to_write("p7").resize(header.text().size + each(0, 1))
  expect reader.read_rows(7, 0, edit rows) fails Unreadable { .. }
  expect reader.pixel(7, 1) fails Unreadable { .. }
}

type Export = by_rename | in_place | with_a_comment
type Step = look(row: Row) | look_at_others | export(Export)
type Row = Int where 0 <= it <= 1

// Each pixel of page 0 is the number of its version.
fn export(version: u8, how: Export) {
  contents =
    concat([if how is :with_a_comment { "P5 #\n1 2 255\n" } else { header.text() }, [version; 2]])
  _ = tasks.sleep(1s)
  if how is :by_rename { return io.save("p0", contents) }
  file = io.open_to_write("p0")
  file.resize(0)
  file.add(contents)
}

test "however a page is changed, it's read as it was checked, and only refused if it has changed" (
  steps: List<Step>,
) {
  export(0, :by_rename)
  all = checked_pages()
  var reader = Reader(all, max_open_pages), has_changed = false
  for step in steps {
    match step {
      :look(row) => {
        pixel = reader.pixel(0, row) catch Unreadable(_) {
          expect has_changed
          return
        }

        expect pixel == 0
      }
      :look_at_others => for page in 1..page_count { _ = reader.pixel(page, 0) }
      :export(how) => {
        export(1, how)
        has_changed = true
      }
    }
  }
}
