// What's true of the renderer's buffers on the way to a whole side.
part of render

spec fn is_area(area: Rect) -> Bool {
  0 <= area.left <= area.right <= geometry.max_pixels
    and 0 <= area.top <= area.bottom <= geometry.max_pixels
}

// The claims' own account of an area's header, so that they don't rely on the code's `header_of`.
spec fn plain_header(area: Rect, format: Format) -> Header {
  require is_area(area)

  Header {
    format,
    extent: Extent { width: area.right - area.left, height: area.bottom - area.top },
  }
}

spec fn PlacedPage.is_valid(self, bitmap: Extent) -> Bool {
  Placement { source, target, .. } = @placement
  is_area(source)
    and is_area(target)
    and not source.is_empty()
    and bitmap.rect().contains(source)
    and @placement.is_to_scale()
}

spec fn are_side_by_side(pages: [PlacedPage]) -> Bool {
  every j, placed in pages {
    0 <= placed.placement.target.left < placed.placement.target.right and every i in 0..j {
      pages[i].placement.target.right <= placed.placement.target.left
    }
  }
}

spec fn are_in_a_row(pages: [PlacedPage], bitmap: Extent) -> Bool {
  are_side_by_side(pages) and every placed in pages { placed.is_valid(bitmap) }
}

spec fn are_inside(pages: [PlacedPage], area: Rect) -> Bool {
  every placed in pages { area.contains(placed.placement.target) }
}

spec fn end_by(pages: [PlacedPage], right: Int) -> Bool {
  every placed in pages { placed.placement.target.right <= right }
}

proof fn last_crease_is_the_edge(length: Pixels, panels: Int) {
  require panels >= 1
  claim (panels * length + panels / 2) / panels == length
}

// Whether the area begins at the left of the next row to be sent.
spec fn is_next(area: Rect, unmarked: [List<u8>]) -> Bool {
  is_area(area) and area.left == 0 and area.top == unmarked.size
}

// Whether no page is where the area's rows are padded to whole bytes.
spec fn ends_cleanly(area: Rect, pages: [PlacedPage], page_header: Header) -> Bool {
  page_header.format.color is not :bilevel
    or (area.right - area.left) % 8 == 0
    or end_by(pages, area.right)
}

// Whether `part` is all of `whole` that's in the area, measured from the area's corner.
spec fn is_part(part: Placement, whole: Placement, area: Rect) -> Bool {
  is_area(part.source)
    and is_area(part.target)
    and part.is_to_scale()
    and not part.source.is_empty()
    and whole.source.contains(part.source)
    and part.target.left + area.left == max(whole.target.left, area.left)
    and part.target.top + area.top == max(whole.target.top, area.top)
    and part.target.right + area.left == min(whole.target.right, area.right)
    and part.target.bottom + area.top == min(whole.target.bottom, area.bottom)
    and part.head == whole.head
    and part.shown_at(0, 0) == whole.shown_at(area.left, area.top)
}

spec fn is_drawn(
  canvas: [u8],
  area: Rect,
  pages: [PlacedPage],
  page_header: Header,
  bitmaps: Bitmaps,
) -> Bool {
  is_area(area)
    and canvas.size == plain_header(area, page_header.format).pixel_bytes()
    and every y in 0..area.bottom - area.top {
      every x in 0..padded_width(plain_header(area, page_header.format)) {
        pixel(plain_header(area, page_header.format), canvas, x, y)
          == ink(origin(pages, area.left + x, area.top + y), page_header, bitmaps)
      }
    }
}

spec fn has_parts(
  canvas: [u8],
  before: [u8],
  canvas_header: Header,
  parts: [PlacedPage],
  page_header: Header,
  bitmaps: Bitmaps,
) -> Bool {
  every y in 0..canvas_header.extent.height {
    every x in 0..padded_width(canvas_header) {
      shown = origin(parts, x, y)
      pixel(canvas_header, canvas, x, y)
        == if shown is none {
          pixel(canvas_header, before, x, y)
        } else {
          ink(shown, page_header, bitmaps)
        }
    }
  }
}

spec fn has_part(
  canvas: [u8],
  before: [u8],
  canvas_header: Header,
  part: PlacedPage,
  page_header: Header,
  bitmaps: Bitmaps,
) -> Bool {
  every y in 0..canvas_header.extent.height {
    every x in 0..padded_width(canvas_header) {
      pixel(canvas_header, canvas, x, y)
        == if part.placement.target.has(x, y) {
          ink(part.origin(x, y), page_header, bitmaps)
        } else {
          pixel(canvas_header, before, x, y)
        }
    }
  }
}

proof fn block_has_its_pixels(
  bitmap: [u8],
  page_header: Header,
  rows: [u8],
  block_header: Header,
  top: Int,
) {
  require block_header.format == page_header.format,
    block_header.extent.width == page_header.extent.width
  require rows.size == block_header.pixel_bytes(),
    appears_at(bitmap, rows, top * page_header.row_bytes())
  claim every y in 0..block_header.extent.height {
    every x in 0..page_header.extent.width {
      pixel(block_header, rows, x, y) == pixel(page_header, bitmap, x, top + y)
    }
  }
}

spec fn rows_in(strip: [u8], strip_header: Header) -> [List<u8>] {
  size = strip_header.row_bytes()
  range_list(0, strip_header.extent.height)
    .map(y => range_list(0, size).map(at => byte_at(strip, y * size + at)))
}

proof fn strip_adds_its_rows(
  before: [List<u8>],
  unmarked: [List<u8>],
  canvas: [u8],
  strip: Rect,
  top: Int,
  pages: [PlacedPage],
  page_header: Header,
  bitmaps: Bitmaps,
) {
  require is_drawn(canvas, strip, pages, page_header, bitmaps),
    strip.left == 0,
    strip.top == before.size

  spec strip_header = plain_header(strip, page_header.format)

  require unmarked == before + rows_in(canvas, strip_header)
  require has_rows(before, top, before.size, strip.right, pages, page_header, bitmaps)

  claim has_rows(unmarked, top, unmarked.size, strip.right, pages, page_header, bitmaps)

  prove every y in strip.top..strip.bottom {
    is_row(unmarked[y], y, strip.right, pages, page_header, bitmaps)
  } by {
    row_of_strip(unmarked[y], canvas, strip, y - strip.top, pages, page_header, bitmaps)
  }
}

proof fn row_of_strip(
  row: [u8],
  canvas: [u8],
  strip: Rect,
  y: Int,
  pages: [PlacedPage],
  page_header: Header,
  bitmaps: Bitmaps,
) {
  require is_drawn(canvas, strip, pages, page_header, bitmaps),
    strip.left == 0,
    0 <= y < strip.bottom - strip.top

  spec strip_header = plain_header(strip, page_header.format)

  require row == rows_in(canvas, strip_header)[y]

  claim is_row(row, strip.top + y, strip.right, pages, page_header, bitmaps)

  prove every x in 0..padded_width(strip_header) {
    in_row(page_header.format, row, 0, x) == pixel(strip_header, canvas, x, y)
  } by {
    pixels.same_row(strip_header, row, 0, canvas, y * strip_header.row_bytes(), x)
  }
}

spec fn is_slat_width(slat_width: Int, format: Format) -> Bool {
  slat_width >= 32 and slat_width % (if format.color is :bilevel { 256 } else { 32 }) == 0
}

// Whether slats at the `lefts` begin on whole bytes, don't overlap, and stop by `end`.
spec fn are_apart(lefts: [Int], slat_width: Int, end: Int) -> Bool {
  end >= 0 and end % 8 == 0 and every j, left in lefts {
    left >= 0
      and left % 8 == 0
      and left + slat_width <= end
      and every i in 0..j { lefts[i] + slat_width <= left }
  }
}

spec fn cover(lefts: [Int], slat_width: Int, from: Int, to: Int) -> Bool {
  every x in from..to {
    any j in 0..lefts.size { lefts[j] <= x < lefts[j] + slat_width }
  }
}

spec fn are_under(lefts: [Int], slat_width: Int, pages: [PlacedPage]) -> Bool {
  (every j, left in lefts {
    left >= 0
      and left % 8 == 0
      and not end_by(pages, left)
      and every i in 0..j { lefts[i] + slat_width <= left }
  })
    and every placed in pages {
      cover(lefts, slat_width, placed.placement.target.left, placed.placement.target.right)
    }
}

// `lefts` and `slat_width` count pixels, where the slats count bytes.
spec fn are_slats_of(slats: Slats, lefts: [Int], slat_width: Int, area_header: Header) -> Bool {
  format = area_header.format
  slats.width == area_header.row_bytes()
    and slats.height == area_header.extent.height
    and slats.slat_width == first_byte(format, slat_width)
    and slats.lefts.size == lefts.size
    and every j, left in lefts { slats.lefts[j] == first_byte(format, left) }
}

proof fn slats_are_in_order(
  slats: Slats,
  lefts: [Int],
  slat_width: Int,
  pages: [PlacedPage],
  area_header: Header,
) {
  require are_slats_of(slats, lefts, slat_width, area_header),
    is_slat_width(slat_width, area_header.format)
  require are_under(lefts, slat_width, pages), end_by(pages, area_header.extent.width)
  claim slats.are_in_order() and every left in lefts { left < area_header.extent.width }
}

spec fn slat_is_drawn(
  canvas: [u8],
  area: Rect,
  left: Int,
  slat_width: Int,
  pages: [PlacedPage],
  page_header: Header,
  bitmaps: Bitmaps,
) -> Bool {
  0 <= left < area.right
    and slat_width >= 0
    and is_drawn(
      canvas,
      Rect { ..area, left, right: min(left + slat_width, area.right) },
      pages,
      page_header,
      bitmaps,
    )
}

// Returns a row of the wide bitmap, with bare paper between the slats.
spec fn row_of_slats(slats: Slats, format: Format, y: Int) -> [u8] {
  range_list(0, slats.width).map(column => if slats.index_at(column) >= 0 {
    slats.byte(column, y)
  } else {
    format.paper_byte(column)
  })
}

// Whether the slats have the area's row `y`, counting from its top.
spec fn slats_have_row(
  slats: Slats,
  y: Int,
  area: Rect,
  pages: [PlacedPage],
  page_header: Header,
  bitmaps: Bitmaps,
) -> Bool {
  require is_area(area)

  row = row_of_slats(slats, page_header.format, y)
  is_row(row, area.top + y, area.right, pages, page_header, bitmaps)
}

proof fn slats_make_rows(
  slats: Slats,
  lefts: [Int],
  slat_width: Int,
  area: Rect,
  pages: [PlacedPage],
  page_header: Header,
  bitmaps: Bitmaps,
  y: Int,
) {
  require is_area(area),
    area.left == 0,
    0 <= y < area.bottom - area.top,
    is_slat_width(slat_width, page_header.format)

  spec area_header = plain_header(area, page_header.format)

  require are_slats_of(slats, lefts, slat_width, area_header),
    slats.are_in_order(),
    are_under(lefts, slat_width, pages)
  require every j, left in lefts {
    slat_is_drawn(slats.contents(j), area, left, slat_width, pages, page_header, bitmaps)
  }

  spec row = row_of_slats(slats, page_header.format, y)
  claim is_row(row, area.top + y, area.right, pages, page_header, bitmaps)

  prove every x in 0..padded_width(area_header) {
    in_row(page_header.format, row, 0, x)
      == ink(origin(pages, x, area.top + y), page_header, bitmaps)
  } by {
    if lefts.find_where(left => left <= x < left + slat_width) is some(j) {
      pixel_in_slat(slats, lefts, slat_width, area, pages, page_header, bitmaps, j, x, y)
    } else {
      pixel_between_slats(slats, lefts, slat_width, area_header, x, y)
    }
  }
}

proof fn pixel_in_slat(
  slats: Slats,
  lefts: [Int],
  slat_width: Int,
  area: Rect,
  pages: [PlacedPage],
  page_header: Header,
  bitmaps: Bitmaps,
  j: Int,
  x: Int,
  y: Int,
) {
  require is_area(area),
    area.left == 0,
    0 <= y < area.bottom - area.top,
    is_slat_width(slat_width, page_header.format)

  spec area_header = plain_header(area, page_header.format)

  require are_slats_of(slats, lefts, slat_width, area_header),
    slats.are_in_order(),
    0 <= j < lefts.size
  require lefts[j] % 8 == 0, lefts[j] <= x < lefts[j] + slat_width, x < padded_width(area_header)
  require slat_is_drawn(slats.contents(j), area, lefts[j], slat_width, pages, page_header, bitmaps)

  spec row = row_of_slats(slats, page_header.format, y)
  claim in_row(page_header.format, row, 0, x)
    == ink(origin(pages, x, area.top + y), page_header, bitmaps)

  (format, left, width) = (page_header.format, lefts[j], slats.width_of(j))
  slat_header = plain_header(
    Rect { ..area, left, right: min(left + slat_width, area.right) },
    page_header.format,
  )
  prove slat_header.row_bytes() == width >= 1 and x - left < padded_width(slat_header)

  prove 0 <= y * width <= width * slats.height - width
    and slats.contents(j).size == width * slats.height

  pixels.same_row(slat_header, row, slats.lefts[j], slats.contents(j), y * width, x - left)
  pixels.same_pixel(format, row, 0, x, row, slats.lefts[j], x - left)
}

proof fn pixel_between_slats(
  slats: Slats,
  lefts: [Int],
  slat_width: Int,
  area_header: Header,
  x: Int,
  y: Int,
) {
  require are_slats_of(slats, lefts, slat_width, area_header),
    is_slat_width(slat_width, area_header.format),
    0 <= x < padded_width(area_header)
  require every left in lefts {
    left >= 0 and left % 8 == 0 and not (left <= x < left + slat_width)
  }

  spec row = row_of_slats(slats, area_header.format, y)
  claim in_row(area_header.format, row, 0, x) == bare(area_header.format)

  pixels.bare_pixel(area_header.format, row, 0, x)
}

spec fn is_bare_between(strip: [u8], height: Int, slats: Slats, format: Format) -> Bool {
  height * slats.width <= strip.size and every y in 0..height {
    every column in 0..slats.width {
      slats.index_at(column) >= 0
        or byte_at(strip, y * slats.width + column) == format.paper_byte(column)
    }
  }
}

proof fn strip_of_slats(
  strip: [u8],
  stale: [u8],
  height: Int,
  strip_header: Header,
  slats: Slats,
  top: Int,
) {
  spec size = strip_header.pixel_bytes()

  require is_bare_between(stale, height, slats, strip_header.format),
    slats.width == strip_header.row_bytes(),
    strip_header.extent.height <= height
  require strip.size == stale.size, size <= strip.size, strip[size..] == stale[size..]
  require every y in 0..strip_header.extent.height {
    every column in 0..slats.width {
      at = y * slats.width + column
      byte_at(strip[..size], at)
        == if slats.index_at(column) >= 0 {
          slats.byte(column, top + y)
        } else {
          byte_at(stale[..size], at)
        }
    }
  }

  claim is_bare_between(strip, height, slats, strip_header.format)
  claim every y in 0..strip_header.extent.height {
    rows_in(strip[..size], strip_header)[y] == row_of_slats(slats, strip_header.format, top + y)
  }
}

spec fn stop_by(marks: [Rect], right: Int) -> Bool {
  every mark in marks { mark.right <= right }
}

// Whether `marked` is a strip that begins at the row `top`, with the marks made black.
spec fn is_marked(
  marked: [u8],
  strip: [u8],
  strip_header: Header,
  top: Int,
  marks: [Rect],
) -> Bool {
  marked.size == strip.size and every y in 0..strip_header.extent.height {
    every x in 0..padded_width(strip_header) {
      pixel(strip_header, marked, x, y)
        == if is_in_a_mark(marks, x, top + y) {
          black(strip_header.format)
        } else {
          pixel(strip_header, strip, x, y)
        }
    }
  }
}

proof fn strip_adds_its_marks(
  sent: [List<u8>],
  unmarked: [List<u8>],
  marked: [u8],
  strip: [u8],
  strip_header: Header,
  marks: [Rect],
) {
  require have_marks(sent, unmarked, marks, strip_header.format)
  require is_marked(marked, strip, strip_header, unmarked.size, marks)
  claim have_marks(
    sent + rows_in(marked, strip_header),
    unmarked + rows_in(strip, strip_header),
    marks,
    strip_header.format,
  )

  prove every y in 0..strip_header.extent.height {
    has_marks(
      rows_in(marked, strip_header)[y],
      rows_in(strip, strip_header)[y],
      unmarked.size + y,
      marks,
      strip_header.format,
    )
  } by {
    row_of_marked_strip(marked, strip, strip_header, unmarked.size, marks, y)
  }
}

proof fn row_of_marked_strip(
  marked: [u8],
  strip: [u8],
  strip_header: Header,
  top: Int,
  marks: [Rect],
  y: Int,
) {
  require is_marked(marked, strip, strip_header, top, marks), 0 <= y < strip_header.extent.height

  spec sent = rows_in(marked, strip_header)[y]
  spec plain = rows_in(strip, strip_header)[y]
  claim has_marks(sent, plain, top + y, marks, strip_header.format)

  prove every x in 0..padded_width(strip_header) {
    in_row(strip_header.format, sent, 0, x) == pixel(strip_header, marked, x, y)
      and in_row(strip_header.format, plain, 0, x) == pixel(strip_header, strip, x, y)
  } by {
    pixels.same_row(strip_header, sent, 0, marked, y * strip_header.row_bytes(), x)
    pixels.same_row(strip_header, plain, 0, strip, y * strip_header.row_bytes(), x)
  }
}
