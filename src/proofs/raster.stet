// Why moving addresses as the vector code does puts each pixel where its placement says.
//
// An address counts *units*, which are bits if a pixel is one bit, and otherwise bytes. `size` is
// the number of units in a pixel.
part of raster

spec fn units_in_byte(format: Format) -> Int {
  if format.color is :bilevel { 8 } else { 1 }
}

spec fn are_rows_of(rows: Rows, area: Rect, step: Int, size: Int, is_bottom_up: Bool) -> Bool {
  rows.start == (if is_bottom_up { area.bottom - 1 } else { area.top }) * step + area.left * size
    and rows.step == (if is_bottom_up { -step } else { step })
}

spec fn have_room(
  to: Rows,
  canvas_size: Int,
  from: Rows,
  page_size: Int,
  placement: Placement,
  size: Int,
) -> Bool {
  Placement { source, head, .. } = placement
  (width, height) = (source.right - source.left, source.bottom - source.top)
  1 <= width <= 1 << 24
    and height >= 1
    and from.fit(height, width * size, page_size)
    and if head.is_side() {
      to.fit(width, height * size, canvas_size)
    } else {
      to.fit(height, width * size, canvas_size)
    }
}

spec fn is_written(at: Int, to: Rows, placement: Placement, size: Int) -> Bool {
  Placement { source, head, .. } = placement
  (width, height) = (source.right - source.left, source.bottom - source.top)
  if head.is_side() {
    to.covers(at, width, height * size)
  } else {
    to.covers(at, height, width * size)
  }
}

// Returns the address in the page that's copied to an address in the canvas.
spec fn comes_from(at: Int, to: Rows, from: Rows, placement: Placement, size: Int) -> Int {
  require size >= 1

  (row, along) = (to.row_of(at), to.along(at))
  width = placement.source.right - placement.source.left
  match placement.head {
    :top => from.address(row) + along
    :bottom => from.address(row) + byte_pixels.reversed_at(along, width * size, size)
    :left | :right => from.address(along / size) + row * size + along % size
  }
}

spec fn bits_are_placed(
  canvas: [u8],
  before: [u8],
  to: Rows,
  page: [u8],
  from: Rows,
  placement: Placement,
) -> Bool {
  every i in 0..8 * canvas.size {
    bit_at(canvas, i)
      == if is_written(i, to, placement, 1) {
        bit_at(page, comes_from(i, to, from, placement, 1))
      } else {
        bit_at(before, i)
      }
  }
}

spec fn bytes_are_placed(
  canvas: [u8],
  before: [u8],
  to: Rows,
  page: [u8],
  from: Rows,
  placement: Placement,
  size: Int,
) -> Bool {
  size >= 1 and every i in 0..canvas.size {
    canvas[i]
      == if is_written(i, to, placement, size) {
        byte_at(page, comes_from(i, to, from, placement, size))
      } else {
        byte_at(before, i)
      }
  }
}

spec fn is_to_scale(placement: Placement) -> Bool {
  Placement { source, head, target } = placement
  (across, down) = (target.right - target.left, target.bottom - target.top)
  (source.right - source.left, source.bottom - source.top)
    == if head.is_side() { (down, across) } else { (across, down) }
}

// Follows the unit `k` of the canvas's pixel at `x` and `y`.
proof fn addresses_follow_placement(
  placement: Placement,
  to: Rows,
  to_step: Int,
  from: Rows,
  from_step: Int,
  size: Int,
  x: Int,
  y: Int,
  k: Int,
) {
  require is_to_scale(placement), byte_pixels.is_pixel_size(size), 0 <= k < size
  require are_rows_of(to, placement.target, to_step, size, placement.head is :left)
  require are_rows_of(from, placement.source, from_step, size, placement.head is :right | :bottom)
  require 0 <= placement.target.left < placement.target.right,
    placement.target.right * size <= to_step
  require 0 <= x, (x + 1) * size <= to_step

  spec at = y * to_step + x * size + k
  spec shown = placement.shown_at(x, y)
  claim is_written(at, to, placement, size) == placement.target.has(x, y)
  claim if placement.target.has(x, y) {
    comes_from(at, to, from, placement, size) == shown.y * from_step + shown.x * size + k
  }

  Placement { head, target, .. } = placement
  row = if head is :left { target.bottom - 1 - y } else { y - target.top }
  byte_pixels.locate(to, at, row)
  byte_pixels.locate(to, at, if head is :left { row + 1 } else { row - 1 })
  if target.has(x, y) {
    column = x - target.left
    prove to.row_of(at) == row and to.along(at) == column * size + k
    prove to.along(at) / size == column and to.along(at) % size == k
  }
}

spec fn is_placed(
  header: Header,
  canvas: [u8],
  before: [u8],
  page_header: Header,
  page: [u8],
  placement: Placement,
  x: Int,
  y: Int,
) -> Bool {
  shown = placement.shown_at(x, y)
  pixel(header, canvas, x, y)
    == if placement.target.has(x, y) {
      pixel(page_header, page, shown.x, shown.y)
    } else {
      pixel(header, before, x, y)
    }
}

proof fn pixels_follow_addresses(
  header: Header,
  canvas: [u8],
  before: [u8],
  to: Rows,
  page_header: Header,
  page: [u8],
  from: Rows,
  placement: Placement,
  x: Int,
  y: Int,
) {
  spec format = header.format
  spec size = pixels.size_of(format)
  spec to_step = units_in_byte(format) * header.row_bytes()
  spec from_step = units_in_byte(format) * page_header.row_bytes()

  require page_header.format == format, canvas.size == header.pixel_bytes()
  require is_to_scale(placement), lies_in(placement.target, header)
  require are_rows_of(to, placement.target, to_step, size, placement.head is :left)
  require are_rows_of(from, placement.source, from_step, size, placement.head is :right | :bottom)
  require if format.color is :bilevel {
    bits_are_placed(canvas, before, to, page, from, placement)
  } else {
    bytes_are_placed(canvas, before, to, page, from, placement, size)
  }

  require 0 <= y < header.extent.height, 0 <= x < padded_width(header)

  claim is_placed(header, canvas, before, page_header, page, placement, x, y)

  shown = placement.shown_at(x, y)
  prove 0 <= y * to_step <= units_in_byte(format) * canvas.size - to_step
  prove every k in 0..size {
    at = y * to_step + x * size + k
    is_written(at, to, placement, size) == placement.target.has(x, y)
      and (not placement.target.has(x, y)
        or comes_from(at, to, from, placement, size) == shown.y * from_step + shown.x * size + k)
  } by {
    addresses_follow_placement(placement, to, to_step, from, from_step, size, x, y, k)
  }

  start = y * header.row_bytes()
  if placement.target.has(x, y) {
    pixels.same_pixel(format, canvas, start, x, page, shown.y * page_header.row_bytes(), shown.x)
  } else {
    pixels.same_pixel(format, canvas, start, x, before, start, x)
  }
}

// Whether all of a row's byte is inside one of the areas.
spec fn is_all_in(at: Int, y: Int, areas: [Rect], format: Format) -> Bool {
  bits = format.pixel_bits()
  any area in areas {
    area.top <= y < area.bottom and area.left * bits <= 8 * at and 8 * at + 8 <= area.right * bits
  }
}

spec fn row_is_clear(canvas: [u8], header: Header, areas: [Rect], y: Int) -> Bool {
  every at in 0..header.row_bytes() {
    byte_at(canvas, y * header.row_bytes() + at) == header.format.paper_byte(at)
      or is_all_in(at, y, areas, header.format)
  }
}

spec fn is_bare_or_in(canvas: [u8], header: Header, areas: [Rect], x: Int, y: Int) -> Bool {
  pixel(header, canvas, x, y) == bare(header.format) or any area in areas { area.has(x, y) }
}

proof fn clear_bytes_are_bare(canvas: [u8], header: Header, areas: [Rect], x: Int, y: Int) {
  require row_is_clear(canvas, header, areas, y), y >= 0, 0 <= x < padded_width(header)
  claim is_bare_or_in(canvas, header, areas, x, y)
}

proof fn repeats_are_black(header: Header, bytes: [u8], pattern: [u8], x: Int, y: Int) {
  require pattern == header.format.black(), bytes.size == header.pixel_bytes()
  require every at, byte in bytes { byte == pattern[at % pattern.size] }
  require 0 <= y < header.extent.height, 0 <= x < header.extent.width
  claim pixel(header, bytes, x, y) == black(header.format)

  unfold black(header.format)
}
