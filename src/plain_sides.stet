// The plain version of a side, for claims. It asks of each pixel which page is there, and has no
// strips, slats or buffers.
part of render

// The bytes of each page's pixels.
type Bitmaps = List<List<u8>>

spec fn bitmap_of(bitmaps: Bitmaps, page: Int) -> [u8] { bitmaps.get(page) else [] }

// Whether each read so far has given the rows that were asked for.
spec fn reads_agree(bitmaps: Bitmaps, header: Header) -> Bool {
  every read_page(page, top, rows, _) returned _ {
    appears_at(bitmap_of(bitmaps, page), rows, top * header.row_bytes())
  }
}

// A pixel of one of the pages.
spec data Origin { page: Int, x: Int, y: Int }

spec fn PlacedPage.origin(self, x: Int, y: Int) -> Origin {
  shown = @placement.shown_at(x, y)
  Origin { page: @page, x: shown.x, y: shown.y }
}

// Returns what's shown at a pixel of the sheet, or none if no page is there.
spec fn origin(pages: [PlacedPage], x: Int, y: Int) -> Origin? {
  claim (result is none) == every placed in pages { not placed.placement.target.has(x, y) }

  last = pages.last() else return none
  if last.placement.target.has(x, y) {
    last.origin(x, y)
  } else {
    origin(pages[..pages.size - 1], x, y)
  }
}

spec fn ink(shown: Origin?, page: Header, bitmaps: Bitmaps) -> [u8] {
  match shown {
    some(from) => pixel(page, bitmap_of(bitmaps, from.page), from.x, from.y)
    none => bare(page.format)
  }
}
