// Reads the organizer's page bitmaps.
import io
import ./netpbm { Header }

// The message names the file.
pub type Unreadable { pub readonly message: Text }

// Returns the header that all of the pages share. It reads no pixels, so a bad page is found before
// any sheet is drawn.
pub fn common_header(paths: [Path]) -> Header {
  require not paths.is_empty()

  first = with_page(paths[0], (_, header) => header)
  for path in paths[1..] {
    with_page(path, (file, header) => {
      if header != first {
        fail Unreadable {
          message: "{file.name}: it's {describe(header)}, but the first page is {describe(first)}",
        }
      }
    })
  }

  first
}

// A row of panels can have more pages than a process may have files.
const max_open_pages = 16

// Reads pages a few rows at a time, and keeps the latest ones open.
pub type Reader {
  paths: [Path],
  header: Header,
  open: List<OpenPage> = [],
  versions: Map<Int, io.Stat> = Map(),
}

type OpenPage { page: Int, file: io.File, version: io.Stat }

// `header` is the one that the layout was made for.
pub fn Reader.new(paths: [Path], header: Header) -> Reader { Reader { paths, header } }

// Fills `rows` from the row `top` on. Fails if the file no longer has its header, or has changed
// since its first rows were read.
pub fn Reader.read_rows(edit self, page: Int, top: Int, edit rows: [u8]) {
  // The buffer has an earlier page's rows, so all of it has to be read again.
  claim if succeeds {
    last io.File.read_at(_, _, _) returned count and count == rows.size
  }

  {
    index = @open.find_where(open => open.page == page) else @open_page(page)
    open = @open[index]
    pixels_start = open.version.size - @header.pixel_bytes()
    filled = open.file.read_at(pixels_start + top * @header.row_bytes(), edit rows)
    if filled < rows.size or open.file.stat() != open.version { fail open.file.error(:changed) }
  } catch io.Error(e) {
    fail Unreadable { message: e.unquoted() }
  }
}

// Returns its place in `open`.
fn Reader.open_page(edit self, page: Int) -> Int {
  if @open.size == max_open_pages { _ = @open.pop() }
  file = io.open(@paths[page])
  version = file.stat()
  if header_of(file) != @header or @versions.get_or_insert(page, version) != version {
    fail file.error(:changed)
  }

  @open.insert(0, OpenPage { page, file, version })
  0
}

fn describe(header: Header) -> Text {
  format = header.format
  depth = if format.color is :bilevel { "" } else { " up to {format.max_value}" }
  "{header.extent.width}x{header.extent.height} {format.color.description}{depth}"
}

fn with_page<T: Owned>(path: Path, use: fn(io.File, Header) -> T fails io.Error | Unreadable) -> T {
  {
    file = io.open(path)
    use(file, header_of(file))
  } catch io.Error(e) {
    fail Unreadable { message: e.unquoted() }
  }
}

fn header_of(file: io.File) -> Header {
  size = file.size()

  // A header is short, unless it has long comments.
  var wanted = min(size, 4096)
  loop {
    start = file.read_exact(0, wanted) else fail file.error(:changed)
    return netpbm.read_header(start, size) catch problem {
      if problem is not :cut_short or wanted == size {
        fail Unreadable { message: "{file.name}: {problem.message}" }
      }

      wanted = min(size, 16 * wanted)
      continue
    }
  }
}
