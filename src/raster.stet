// Puts part of one bitmap on another, turned by any number of quarters.
import ./byte_pixels { Rows }
import ./geometry { Placement }
import ./netpbm { Header }

// Changes only the pixels in `placement.target`.
pub fn place(
  edit canvas: [u8],
  canvas_header: Header,
  page: [u8],
  page_header: Header,
  placement: Placement,
) {
  require canvas.size == canvas_header.pixel_bytes(), page.size == page_header.pixel_bytes()
  require canvas_header.format == page_header.format
  require placement.is_to_scale(), not placement.source.is_empty()
  require canvas_header.extent.rect().contains(placement.target)
  require page_header.extent.rect().contains(placement.source)

  Placement { source, head, target } = placement
  size = page_header.format.pixel_bits() / 8

  // A turn is a reversal or a transposition, with one of the bitmaps taken from the bottom up.
  from =
    rows_of(page_header, source.left * size, source.top, source.bottom, head is :right | :bottom)
  to = rows_of(canvas_header, target.left * size, target.top, target.bottom, head is :left)
  if head.is_side() {
    byte_pixels.transpose(edit canvas, to, page, from, source.width(), source.height(), size)
    return
  }

  row_bytes = source.width() * size
  for y in 0..source.height() {
    row = page[from.at(y)..from.at(y) + row_bytes]
    edit into = canvas[to.at(y)..to.at(y) + row_bytes]
    if head is :top { into.copy_from(row) } else { byte_pixels.reverse_row(edit into, row, size) }
  }
}

fn rows_of(header: Header, offset: Int, top: Int, bottom: Int, is_bottom_up: Bool) -> Rows {
  step = header.row_bytes()
  if is_bottom_up {
    Rows { start: (bottom - 1) * step + offset, step: -step }
  } else {
    Rows { start: top * step + offset, step }
  }
}
