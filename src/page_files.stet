// Reads the organizer's page bitmaps.
import io
import ./netpbm { Header }

// The message names the file.
pub type Unreadable { pub readonly message: Text }

// Returns the header that all of the pages share. It reads no pixels, so a bad page is found before
// any sheet is drawn.
pub fn common_header(paths: [Path]) -> Header {
  require not paths.is_empty()

  first = with_page(paths[0], (_, header) => header)
  for path in paths[1..] {
    with_page(path, (file, header) => {
      if header != first {
        fail Unreadable {
          message: "{file.name}: it's {describe(header)}, but the first page is {describe(first)}",
        }
      }
    })
  }

  first
}

// Fails if the file no longer has the header that the layout was made for.
pub fn read_pixels(path: Path, expected: Header, edit pixels: [u8]) {
  require pixels.size == expected.pixel_bytes()

  with_page(path, (file, header) => {
    if header != expected or file.read_at(file.size() - pixels.size, edit pixels) < pixels.size {
      fail file.error(:changed)
    }
  })
}

fn describe(header: Header) -> Text {
  format = header.format
  depth = if format.color is :bilevel { "" } else { " up to {format.max_value}" }
  "{header.extent.width}x{header.extent.height} {format.color.description}{depth}"
}

fn with_page<T: Owned>(path: Path, use: fn(io.File, Header) -> T fails io.Error | Unreadable) -> T {
  {
    file = io.open(path)
    use(file, header_of(file))
  } catch io.Error(e) {
    fail Unreadable { message: e.unquoted() }
  }
}

fn header_of(file: io.File) -> Header {
  size = file.size()

  // A header is short, unless it has long comments.
  var wanted = min(size, 4096)
  loop {
    start = file.read_exact(0, wanted) else fail file.error(:changed)
    return netpbm.read_header(start, size) catch problem {
      if problem is not :cut_short or wanted == size {
        fail Unreadable { message: "{file.name}: {problem.message}" }
      }

      wanted = min(size, 16 * wanted)
      continue
    }
  }
}
