// What a bitmap's bytes mean. It's only used in claims, and is their plain version of a pixel.
import ./bit_pixels { bit_at }
import ./byte_pixels { byte_at }
import ./netpbm { Format, Header }

// A pixel of one bit counts as one byte here, which is 0 or 1.
pub spec fn size_of(format: Format) -> Int {
  claim byte_pixels.is_pixel_size(result)
  claim format.pixel_bits() == if format.color is :bilevel { 1 } else { 8 * result }

  if format.color is :bilevel { 1 } else { format.pixel_bits() / 8 }
}

// Returns the bytes of a pixel, in a row that begins at the byte `start`.
pub spec fn in_row(format: Format, bytes: [u8], start: Int, x: Int) -> [u8] {
  opaque

  if format.color is :bilevel { return [u8(bit_at(bytes, 8 * start + x))] }
  range_list(0, size_of(format)).map(k => byte_at(bytes, start + x * size_of(format) + k))
}

pub spec fn pixel(header: Header, bytes: [u8], x: Int, y: Int) -> [u8] {
  in_row(header.format, bytes, y * header.row_bytes(), x)
}

// Counts the bits that pad a row to a whole byte, so that claims about pixels cover every byte.
pub spec fn padded_width(header: Header) -> Int {
  if header.format.color is :bilevel { 8 * header.row_bytes() } else { header.extent.width }
}

// Whether two pixels have the same bytes, which is how a proof shows that they're equal.
pub spec fn same_bytes(
  format: Format,
  a: [u8],
  a_start: Int,
  a_x: Int,
  b: [u8],
  b_start: Int,
  b_x: Int,
) -> Bool {
  size = size_of(format)
  if format.color is :bilevel {
    return bit_at(a, 8 * a_start + a_x) == bit_at(b, 8 * b_start + b_x)
  }

  every k in 0..size {
    byte_at(a, a_start + a_x * size + k) == byte_at(b, b_start + b_x * size + k)
  }
}

pub proof fn same_pixel(
  format: Format,
  a: [u8],
  a_start: Int,
  a_x: Int,
  b: [u8],
  b_start: Int,
  b_x: Int,
) {
  require same_bytes(format, a, a_start, a_x, b, b_start, b_x)
  claim in_row(format, a, a_start, a_x) == in_row(format, b, b_start, b_x)

  unfold in_row(format, a, a_start, a_x)
  unfold in_row(format, b, b_start, b_x)
}
