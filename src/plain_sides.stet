// The plain version of a side, for claims. It asks of each pixel which page is there, and has no
// strips, slats or buffers.
part of render

// The bytes of each page's pixels.
type Bitmaps = List<List<u8>>

spec fn bitmap_of(bitmaps: Bitmaps, page: Int) -> [u8] { bitmaps.get(page) else [] }

// Whether each read so far has given the rows that were asked for.
spec fn reads_agree(bitmaps: Bitmaps, page_header: Header) -> Bool {
  every read_page(page, top, rows, _) returned _ {
    appears_at(bitmap_of(bitmaps, page), rows, top * page_header.row_bytes())
  }
}

// A pixel of one of the pages.
spec data Origin { page: Int, x: Int, y: Int }

spec fn PlacedPage.origin(self, x: Int, y: Int) -> Origin {
  shown = @placement.shown_at(x, y)
  Origin { page: @page, x: shown.x, y: shown.y }
}

// Returns what's shown at a pixel of the sheet, or none if no page is there.
spec fn origin(pages: [PlacedPage], x: Int, y: Int) -> Origin? {
  claim (result is none) == every placed in pages { not placed.placement.target.has(x, y) }

  last = pages.last() else return none
  if last.placement.target.has(x, y) {
    last.origin(x, y)
  } else {
    origin(pages[..pages.size - 1], x, y)
  }
}

spec fn ink(shown: Origin?, page_header: Header, bitmaps: Bitmaps) -> [u8] {
  match shown {
    some(from) => pixel(page_header, bitmap_of(bitmaps, from.page), from.x, from.y)
    none => bare(page_header.format)
  }
}

spec fn plain_page_header(layout: Layout, format: Format) -> Header {
  Header { format, extent: layout.job.design.bitmap }
}

// Whether `bytes` are the row at `y` of a sheet of that width, down to the bits that pad it.
spec fn is_row(
  bytes: [u8],
  y: Int,
  width: Pixels,
  pages: [PlacedPage],
  page_header: Header,
  bitmaps: Bitmaps,
) -> Bool {
  opaque

  row_header = Header { ..page_header, extent: Extent { width, height: 1 } }
  bytes.size == row_header.row_bytes() and every x in 0..padded_width(row_header) {
    pixel(row_header, bytes, x, 0) == ink(origin(pages, x, y), page_header, bitmaps)
  }
}

spec fn has_rows(
  rows: [List<u8>],
  top: Int,
  bottom: Int,
  width: Pixels,
  pages: [PlacedPage],
  page_header: Header,
  bitmaps: Bitmaps,
) -> Bool {
  0 <= top
    and bottom <= rows.size
    and every y in top..bottom { is_row(rows[y], y, width, pages, page_header, bitmaps) }
}

// Whether a side's `rows` have one row of its panels.
spec fn has_band(
  rows: [List<u8>],
  layout: Layout,
  format: Format,
  sheet: Int,
  side: Side,
  row: Int,
  bitmaps: Bitmaps,
) -> Bool {
  require 0 <= sheet < layout.book.sheet_count(), 0 <= row < layout.grid(sheet).rows

  (top, bottom) = (layout.crease_above(sheet, row), layout.crease_above(sheet, row + 1))
  if pages_in_row(layout, sheet, side, row) returns pages {
    has_rows(
      rows,
      top,
      bottom,
      layout.size(sheet).width,
      pages,
      plain_page_header(layout, format),
      bitmaps,
    )
  }
}

// Whether `sent` are the `plain` rows, but black wherever there's a mark.
spec fn have_marks(sent: [List<u8>], plain: [List<u8>], marks: [Rect], format: Format) -> Bool {
  opaque

  sent.size == plain.size and every y, row in plain { has_marks(sent[y], row, y, marks, format) }
}

spec fn has_marks(sent: [u8], plain: [u8], y: Int, marks: [Rect], format: Format) -> Bool {
  opaque

  sent.size == plain.size and every x in 0..8 * plain.size / format.pixel_bits() {
    in_row(format, sent, 0, x)
      == if is_in_a_mark(marks, x, y) { black(format) } else { in_row(format, plain, 0, x) }
  }
}

spec fn is_in_a_mark(marks: [Rect], x: Int, y: Int) -> Bool {
  any mark in marks { mark.has(x, y) }
}
