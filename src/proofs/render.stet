// What's true of the renderer's buffers on the way to a whole side.
part of render

spec fn is_area(area: Rect) -> Bool {
  0 <= area.left <= area.right <= geometry.max_pixels
    and 0 <= area.top <= area.bottom <= geometry.max_pixels
}

spec fn header_for(area: Rect, page: Header) -> Header {
  require is_area(area)

  Header {
    ..page,
    extent: Extent { width: area.right - area.left, height: area.bottom - area.top },
  }
}

spec fn PlacedPage.is_valid(self, page: Header) -> Bool {
  lies_in(@placement.source, page) and is_area(@placement.target) and @placement.is_to_scale()
}

spec fn are_in_a_row(pages: [PlacedPage], page: Header) -> Bool {
  every j, placed in pages {
    placed.is_valid(page) and every i in 0..j {
      pages[i].placement.target.right <= placed.placement.target.left
    }
  }
}

// Whether no page is where the area's rows are padded to whole bytes.
spec fn ends_cleanly(area: Rect, pages: [PlacedPage], page: Header) -> Bool {
  page.format.color is not :bilevel
    or (area.right - area.left) % 8 == 0
    or every placed in pages { placed.placement.target.right <= area.right }
}

// Whether `part` is all of `whole` that's in the area, measured from the area's corner.
spec fn is_part(part: Placement, whole: Placement, area: Rect) -> Bool {
  is_area(part.source)
    and is_area(part.target)
    and part.is_to_scale()
    and not part.source.is_empty()
    and whole.source.contains(part.source)
    and part.target.left + area.left == max(whole.target.left, area.left)
    and part.target.top + area.top == max(whole.target.top, area.top)
    and part.target.right + area.left == min(whole.target.right, area.right)
    and part.target.bottom + area.top == min(whole.target.bottom, area.bottom)
    and part.head == whole.head
    and part.shown_at(0, 0) == whole.shown_at(area.left, area.top)
}

spec fn is_drawn(
  canvas: [u8],
  area: Rect,
  pages: [PlacedPage],
  page: Header,
  bitmaps: Bitmaps,
) -> Bool {
  is_area(area) and every y in 0..area.bottom - area.top {
    every x in 0..padded_width(header_for(area, page)) {
      pixel(header_for(area, page), canvas, x, y)
        == ink(origin(pages, area.left + x, area.top + y), page, bitmaps)
    }
  }
}

spec fn has_parts(
  canvas: [u8],
  before: [u8],
  header: Header,
  parts: [PlacedPage],
  page: Header,
  bitmaps: Bitmaps,
) -> Bool {
  every y in 0..header.extent.height {
    every x in 0..padded_width(header) {
      shown = origin(parts, x, y)
      pixel(header, canvas, x, y)
        == if shown is none { pixel(header, before, x, y) } else { ink(shown, page, bitmaps) }
    }
  }
}

spec fn has_part(
  canvas: [u8],
  before: [u8],
  header: Header,
  part: PlacedPage,
  page: Header,
  bitmaps: Bitmaps,
) -> Bool {
  every y in 0..header.extent.height {
    every x in 0..padded_width(header) {
      pixel(header, canvas, x, y)
        == if part.placement.target.has(x, y) {
          ink(part.origin(x, y), page, bitmaps)
        } else {
          pixel(header, before, x, y)
        }
    }
  }
}

proof fn block_has_its_pixels(bitmap: [u8], page: Header, rows: [u8], block: Header, top: Int) {
  require block.format == page.format, block.extent.width == page.extent.width
  require rows.size == block.pixel_bytes(), appears_at(bitmap, rows, top * page.row_bytes())
  claim every y in 0..block.extent.height {
    every x in 0..page.extent.width { pixel(block, rows, x, y) == pixel(page, bitmap, x, top + y) }
  } by {
    size = page.row_bytes()
    prove 0 <= y * size <= rows.size - size
    pixels.same_row(page, rows, y * size, bitmap, (top + y) * size, x)
  }
}
