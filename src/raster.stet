// Puts part of one bitmap on another, turned by any number of quarters.
import ./bit_pixels
import ./byte_pixels { Rows }
import ./geometry { Placement, Rect }
import ./netpbm { Format, Header }

// Returns a number of rows that's quick to turn on its side, as they then fill whole vectors.
pub fn tile_size(format: Format) -> Int {
  if format.color is :bilevel { bit_pixels.tile_height } else { 32 }
}

pub fn clear(edit canvas: [u8], format: Format) { fill_with(edit canvas, format.paper()) }

// Leaves bare paper everywhere but in `areas`, which are side by side from left to right. What it
// leaves in those is unspecified.
pub fn clear_around(edit canvas: [u8], header: Header, areas: [Rect]) {
  require canvas.size == header.pixel_bytes()

  (bits, row_bytes, paper) = (header.format.pixel_bits(), header.row_bytes(), header.format.paper())

  // Most slats are like this, and they have many rows.
  if areas is [only] and only.width() * bits == 8 * row_bytes {
    fill_with(edit canvas[..only.top * row_bytes], paper)
    fill_with(edit canvas[only.bottom * row_bytes..], paper)
    return
  }

  for y in 0..header.extent.height {
    edit row = canvas[y * row_bytes..(y + 1) * row_bytes]
    var from = 0
    for area in areas {
      if area.top <= y < area.bottom {
        fill_with(edit row[from..(area.left * bits).ceil_div(8)], paper)
        from = area.right * bits / 8
      }
    }

    fill_with(edit row[from..], paper)
  }
}

// `sample` has one byte or two.
fn fill_with(edit bytes: [u8], sample: [u8]) {
  if sample.all(byte => byte == sample[0]) {
    bytes.fill(sample[0])
  } else {
    pair = sample.load_le16(0)
    for i in 0..bytes.size / 2 { bytes.store_le16(2 * i, pair) }
  }
}

// Changes only the pixels in `placement.target`.
pub fn place(
  edit canvas: [u8],
  canvas_header: Header,
  page: [u8],
  page_header: Header,
  placement: Placement,
) {
  require canvas.size == canvas_header.pixel_bytes(), page.size == page_header.pixel_bytes()
  require canvas_header.format == page_header.format
  require placement.is_to_scale(), not placement.source.is_empty()
  require canvas_header.extent.rect().contains(placement.target)
  require page_header.extent.rect().contains(placement.source)

  // A turn is a reversal or a transposition, with one of the bitmaps taken from the bottom up.
  Placement { source, head, target } = placement
  from = rows_of(page_header, source, is_bottom_up: head is :right | :bottom)
  to = rows_of(canvas_header, target, is_bottom_up: head is :left)
  (width, height) = (source.width(), source.height())
  bits = page_header.format.pixel_bits()

  if bits == 1 {
    match head {
      :top => for y in 0..height {
        bit_pixels.copy_row(edit canvas, to.at(y), page, from.at(y), width)
      }
      :bottom => bit_pixels.reverse_rows(edit canvas, to, page, from, width, height)
      :left | :right => bit_pixels.transpose(edit canvas, to, page, from, width, height)
    }
  } else {
    place_bytes(edit canvas, to.in_bytes(), page, from.in_bytes(), placement, bits / 8)
  }
}

fn place_bytes(
  edit canvas: [u8],
  to: Rows,
  page: [u8],
  from: Rows,
  placement: Placement,
  size: Int,
) {
  Placement { source, head, .. } = placement
  if head.is_side() {
    byte_pixels.transpose(edit canvas, to, page, from, source.width(), source.height(), size)
    return
  }

  row_bytes = source.width() * size
  for y in 0..source.height() {
    row = page[from.at(y)..from.at(y) + row_bytes]
    edit into = canvas[to.at(y)..to.at(y) + row_bytes]
    if head is :top { into.copy_from(row) } else { byte_pixels.reverse_row(edit into, row, size) }
  }
}

// Returns where the rows of an area are, in bits.
fn rows_of(header: Header, area: Rect, is_bottom_up: Bool) -> Rows {
  step = 8 * header.row_bytes()
  offset = area.left * header.format.pixel_bits()
  if is_bottom_up {
    Rows { start: (area.bottom - 1) * step + offset, step: -step }
  } else {
    Rows { start: area.top * step + offset, step }
  }
}
