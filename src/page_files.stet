// Reads the organizer's page bitmaps.
import io
import unix { FileInfo }
import ./netpbm { Header }

// The message names the file.
pub type Unreadable { pub readonly message: Text }

// The pages' files as they were when they were checked, and the header that they all share.
pub type Pages { pub readonly header: Header, files: List<CheckedFile> }

type CheckedFile { path: Path, fingerprint: Fingerprint }

// Tells a file from any other, and from what an edit makes of it. A new file may get a removed
// one's inode, and then only `created` differs. It's none if the disk doesn't keep that time.
type Fingerprint { stat: io.Stat, created: Int? }

fn fingerprint_of(file: io.File) -> Fingerprint {
  created = match FileInfo.id_of(file.handle) {
    :ok(identity) => identity.created
    :unsupported => none
    :failed(reason) => fail file.error(reason)
  }

  Fingerprint { stat: file.stat(), created }
}

// It reads no pixels, so a bad page is found before any sheet is drawn.
pub fn check(paths: [Path]) -> Pages {
  require not paths.is_empty()

  first = with_page(paths[0], file => header_of(file))
  files = paths.map(path => with_page(path, file => {
    fingerprint = fingerprint_of(file)
    header = header_of(file)
    if header != first {
      fail Unreadable {
        message: "{file.name}: it's {describe(header)}, but the first page is {describe(first)}",
      }
    }

    CheckedFile { path, fingerprint }
  }))

  Pages { header: first, files }
}

// Returns none if too many files are open already.
pub fn Pages.open_first(self) -> io.File? {
  io.open(@files[0].path) catch e {
    if e.reason is :too_many { return none }
    fail Unreadable { message: e.unquoted() }
  }
}

// Reads pages a few rows at a time, and keeps the latest `max_open` of them open.
pub type Reader { pages: read Pages, max_open: Int, open: List<OpenPage> = [] }

type OpenPage { page: Int, file: io.File }

pub fn Reader.new(pages: Pages, max_open: Int) -> Reader { Reader { pages, max_open } }

// Fills `rows` from the row `top` on. Fails if the file has changed since it was checked.
pub fn Reader.read_rows(edit self, page: Int, top: Int, edit rows: [u8]) {
  // The buffer has an earlier page's rows, so all of it has to be read again.
  claim if succeeds {
    last io.File.read_at(_, _, _) returned count and count == rows.size
  }

  // Once the rows have been read, their file is still as it was checked.
  spec checked = old @pages.files[page].fingerprint.stat
  claim if succeeds {
    after io.File.read_at(_, _, _) returned _ { io.File.stat returned checked }
  }

  {
    index = @open.find_where(open => open.page == page) else @open_page(page)
    (file, header, stat) = (@open[index].file, @pages.header, @pages.files[page].fingerprint.stat)
    filled = file.read_at(stat.size - header.pixel_bytes() + top * header.row_bytes(), edit rows)
    if filled < rows.size or file.stat() != stat { fail file.error(:changed) }
  } catch io.Error(e) {
    fail Unreadable { message: e.unquoted() }
  }
}

// Returns its place in `open`.
fn Reader.open_page(edit self, page: Int) -> Int {
  if @open.size == @max_open { _ = @open.pop() }
  checked = @pages.files[page]
  file = io.open(checked.path)
  if header_of(file) != @pages.header or fingerprint_of(file) != checked.fingerprint {
    fail file.error(:changed)
  }

  @open.insert(0, OpenPage { page, file })
  0
}

fn describe(header: Header) -> Text {
  format = header.format
  depth = if format.color is :bilevel { "" } else { " up to {format.max_value}" }
  "{header.extent.width}x{header.extent.height} {format.color.description}{depth}"
}

fn with_page<T: Owned>(path: Path, use: fn(io.File) -> T fails io.Error | Unreadable) -> T {
  use(io.open(path)) catch io.Error(e) { fail Unreadable { message: e.unquoted() } }
}

fn header_of(file: io.File) -> Header {
  size = file.size()

  // A header is short, unless it has long comments.
  var wanted = min(size, 4096)
  loop {
    start = file.read_exact(0, wanted) else fail file.error(:changed)
    return netpbm.read_header(start, size) catch problem {
      if problem is not :cut_short or wanted == size {
        fail Unreadable { message: "{file.name}: {problem.message}" }
      }

      wanted = min(size, 16 * wanted)
      continue
    }
  }
}
