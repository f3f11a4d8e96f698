// Puts part of one bitmap on another, turned by any number of quarters.
part proofs/raster

import ./bit_pixels { bit_at }
import ./byte_pixels { Rows, byte_at }
import ./geometry { Placement, Rect }
import ./netpbm { Format, Header }
import ./pixels { bare, black, is_whole_samples, lies_in, padded_width, pixel }

// Returns a number of rows that's quick to turn on its side, as they then fill whole vectors.
pub fn tile_size(format: Format) -> Int {
  if format.color is :bilevel { bit_pixels.tile_height } else { 32 }
}

pub fn clear(edit canvas: [u8], format: Format) {
  proved require is_whole_samples(canvas.size, format)
  claim every i, byte in canvas { byte == format.paper_byte(i) }

  fill_with(edit canvas, format.paper())
}

// Leaves bare paper everywhere but in `areas`, which are side by side from left to right. What it
// leaves in those is unspecified.
pub fn clear_around(edit canvas: [u8], header: Header, areas: [Rect]) {
  require canvas.size == header.pixel_bytes()
  proved require are_side_by_side(areas, header)
  claim never panics

  // Nothing that the canvas had is left outside the areas.
  claim every y in 0..header.extent.height {
    every x in 0..padded_width(header) {
      pixel(header, canvas, x, y) == bare(header.format) or any area in areas { area.has(x, y) }
    }
  }

  (bits, row_bytes, paper) = (header.format.pixel_bits(), header.row_bytes(), header.format.paper())
  proof pixels.rows_are_whole_samples(header)

  // Most slats are like this, and they have many rows.
  if areas is [only] and only.width() * bits == 8 * row_bytes {
    fill_with(edit canvas[..only.top * row_bytes], paper)
    fill_with(edit canvas[only.bottom * row_bytes..], paper)
    prove every y in 0..header.extent.height { row_is_clear(canvas, header, areas, y) }
  } else {
    for y in 0..header.extent.height {
      clear_row(edit canvas[y * row_bytes..(y + 1) * row_bytes], header, areas, y, paper)
    }
  }

  prove every y in 0..header.extent.height {
    every x in 0..padded_width(header) { is_bare_or_in(canvas, header, areas, x, y) }
  } by {
    clear_bytes_are_bare(canvas, header, areas, x, y)
  }
}

inline fn clear_row(edit row: [u8], header: Header, areas: [Rect], y: Int, paper: [u8]) {
  proved require row.size == header.row_bytes() and are_side_by_side(areas, header)
  proved require header.format.is_paper(paper)
  claim never panics
  claim every at, byte in row {
    byte == header.format.paper_byte(at) or is_all_in(at, y, areas, header.format)
  }

  bits = header.format.pixel_bits()
  var from = 0
  for index, area in areas {
    invariant 0 <= from <= row.size and is_whole_samples(from, header.format)
    invariant index == areas.size or 8 * from <= areas[index].left * bits
    invariant every at in 0..from {
      row[at] == header.format.paper_byte(at) or is_all_in(at, y, areas, header.format)
    }

    if area.top <= y < area.bottom {
      fill_with(edit row[from..(area.left * bits).ceil_div(8)], paper)
      from = area.right * bits / 8
    }
  }

  fill_with(edit row[from..], paper)
}

// `sample` has one byte or two.
fn fill_with(edit bytes: [u8], sample: [u8]) {
  proved require sample.size == 1 or (sample.size == 2 and bytes.size % 2 == 0)
  claim never panics
  claim every i, byte in bytes {
    byte == sample[if i % 2 == 0 { 0 } else { sample.size - 1 }]
  }

  if sample.all(byte => byte == sample[0]) {
    bytes.fill(sample[0])
  } else {
    pair = sample.load_le16(0)
    for i in 0..bytes.size / 2 { bytes.store_le16(2 * i, pair) }
  }
}

pub spec fn are_side_by_side(areas: [Rect], header: Header) -> Bool {
  every j, area in areas {
    lies_in(area, header) and every i in 0..j { areas[i].right <= area.left }
  }
}

// Changes only the pixels in `placement.target`.
pub fn place(
  edit canvas: [u8],
  canvas_header: Header,
  page: [u8],
  page_header: Header,
  placement: Placement,
) {
  require canvas.size == canvas_header.pixel_bytes(), page.size == page_header.pixel_bytes()
  require canvas_header.format == page_header.format
  require placement.is_to_scale(), not placement.source.is_empty()
  require canvas_header.extent.rect().contains(placement.target)
  require page_header.extent.rect().contains(placement.source)
  claim never panics

  // Each pixel of the target is the page's pixel that belongs there, and no other is changed.
  claim every y in 0..canvas_header.extent.height {
    every x in 0..padded_width(canvas_header) {
      shown = placement.shown_at(x, y)
      pixel(canvas_header, canvas, x, y)
        == if placement.target.has(x, y) {
          pixel(page_header, page, shown.x, shown.y)
        } else {
          pixel(canvas_header, old canvas, x, y)
        }
    }
  }

  // A turn is a reversal or a transposition, with one of the bitmaps taken from the bottom up.
  Placement { source, head, target } = placement
  from = rows_of(page_header, source, is_bottom_up: head is :right | :bottom)
  to = rows_of(canvas_header, target, is_bottom_up: head is :left)
  bits = page_header.format.pixel_bits()
  if bits == 1 {
    place_bits(edit canvas, to, page, from, placement)
  } else {
    place_bytes(edit canvas, to, page, from, placement, bits / 8)
  }

  prove every y in 0..canvas_header.extent.height {
    every x in 0..padded_width(canvas_header) {
      is_placed(canvas_header, canvas, old canvas, page_header, page, placement, x, y)
    }
  } by {
    pixels_follow_addresses(
      canvas_header,
      canvas,
      old canvas,
      to,
      page_header,
      page,
      from,
      placement,
      x,
      y,
    )
  }
}

// Changes only the pixels in `area`.
pub fn blacken(edit canvas: [u8], header: Header, area: Rect) {
  claim every y in 0..header.extent.height {
    every x in 0..padded_width(header) {
      pixel(header, canvas, x, y)
        == if area.has(x, y) { black(header.format) } else { pixel(header, old canvas, x, y) }
    }
  }

  block = Header { ..header, extent: area.extent() }
  placement = Placement { source: block.extent.rect(), head: :top, target: area }
  place(edit canvas, header, black_bitmap(block), block, placement)
}

fn black_bitmap(header: Header) -> List<u8> {
  claim every y in 0..header.extent.height {
    every x in 0..header.extent.width { pixel(header, result, x, y) == black(header.format) }
  } by {
    repeats_are_black(header, result, header.format.black(), x, y)
  }

  pattern = header.format.black()
  List.filled_by(header.pixel_bytes(), at => pattern[at % pattern.size])
}

fn place_bits(edit canvas: [u8], to: Rows, page: [u8], from: Rows, placement: Placement) {
  proved require have_room(to, 8 * canvas.size, from, 8 * page.size, placement, 1)
  proved require to.step % 8 == 0 and from.step % 8 == 0
  claim never panics
  claim bits_are_placed(canvas, old canvas, to, page, from, placement)

  (width, height) = (placement.source.width(), placement.source.height())
  match placement.head {
    :top => for y in 0..height {
      invariant every i in 0..8 * canvas.size {
        bit_at(canvas, i)
          == if to.covers(i, y, width) {
            bit_at(page, from.address(to.row_of(i)) + to.along(i))
          } else {
            bit_at(old canvas, i)
          }
      }

      proof byte_pixels.locate_row(to, y)
      bit_pixels.copy_row(edit canvas, to.at(y), page, from.at(y), width)
    }
    :bottom => bit_pixels.reverse_rows(edit canvas, to, page, from, width, height)
    :left | :right => bit_pixels.transpose(edit canvas, to, page, from, width, height)
  }
}

fn place_bytes(
  edit canvas: [u8],
  to: Rows,
  page: [u8],
  from: Rows,
  placement: Placement,
  size: Int,
) {
  proved require byte_pixels.is_pixel_size(size)
  proved require have_room(to, canvas.size, from, page.size, placement, size)
  claim never panics
  claim bytes_are_placed(canvas, old canvas, to, page, from, placement, size)

  Placement { source, head, .. } = placement
  if head.is_side() {
    byte_pixels.transpose(edit canvas, to, page, from, source.width(), source.height(), size)
    return
  }

  row_bytes = source.width() * size
  for y in 0..source.height() {
    invariant every i in 0..canvas.size {
      canvas[i]
        == if to.covers(i, y, row_bytes) {
          byte_at(page, comes_from(i, to, from, placement, size))
        } else {
          (old canvas)[i]
        }
    }

    proof byte_pixels.locate_row(to, y)
    row = page[from.at(y)..from.at(y) + row_bytes]
    edit into = canvas[to.at(y)..to.at(y) + row_bytes]
    if head is :top { into.copy_from(row) } else { byte_pixels.reverse_row(edit into, row, size) }
  }
}

// Returns where the rows of an area are, in bits if a pixel is one bit, and otherwise in bytes.
fn rows_of(header: Header, area: Rect, is_bottom_up: Bool) -> Rows {
  proved require lies_in(area, header)
  spec units = units_in_byte(header.format)
  spec size = pixels.size_of(header.format)
  claim never panics
  claim are_rows_of(result, area, units * header.row_bytes(), size, is_bottom_up)
  claim result.fit(
    area.bottom - area.top,
    (area.right - area.left) * size,
    units * header.pixel_bytes(),
  )

  bits = header.format.pixel_bits()
  step = if bits == 1 { 8 * header.row_bytes() } else { header.row_bytes() }
  offset = area.left * bits.ceil_div(8)
  if is_bottom_up {
    Rows { start: (area.bottom - 1) * step + offset, step: -step }
  } else {
    Rows { start: area.top * step + offset, step }
  }
}
