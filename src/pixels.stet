// What a bitmap's bytes mean. It's only used in claims, and is their plain version of a pixel.
import ./bit_pixels { bit_at }
import ./byte_pixels { byte_at }
import ./geometry { Rect }
import ./netpbm { Format, Header }

// A pixel of one bit counts as one byte here, which is 0 or 1.
pub spec fn size_of(format: Format) -> Int {
  claim byte_pixels.is_pixel_size(result)
  claim format.pixel_bits() == if format.color is :bilevel { 1 } else { 8 * result }

  if format.color is :bilevel { 1 } else { format.pixel_bits() / 8 }
}

// Returns the bytes of a pixel, in a row that begins at the byte `start`.
pub spec fn in_row(format: Format, bytes: [u8], start: Int, x: Int) -> [u8] {
  opaque

  if format.color is :bilevel { return [u8(bit_at(bytes, 8 * start + x))] }
  range_list(0, size_of(format)).map(k => byte_at(bytes, start + x * size_of(format) + k))
}

pub spec fn pixel(header: Header, bytes: [u8], x: Int, y: Int) -> [u8] {
  in_row(header.format, bytes, y * header.row_bytes(), x)
}

// Counts the bits that pad a row to a whole byte, so that claims about pixels cover every byte.
pub spec fn padded_width(header: Header) -> Int {
  if header.format.color is :bilevel { 8 * header.row_bytes() } else { header.extent.width }
}

// Whether two pixels have the same bytes, which is how a proof shows that they're equal.
pub spec fn same_bytes(
  format: Format,
  a: [u8],
  a_start: Int,
  a_x: Int,
  b: [u8],
  b_start: Int,
  b_x: Int,
) -> Bool {
  size = size_of(format)
  if format.color is :bilevel {
    return bit_at(a, 8 * a_start + a_x) == bit_at(b, 8 * b_start + b_x)
  }

  every k in 0..size {
    byte_at(a, a_start + a_x * size + k) == byte_at(b, b_start + b_x * size + k)
  }
}

pub proof fn same_pixel(
  format: Format,
  a: [u8],
  a_start: Int,
  a_x: Int,
  b: [u8],
  b_start: Int,
  b_x: Int,
) {
  require same_bytes(format, a, a_start, a_x, b, b_start, b_x)
  claim in_row(format, a, a_start, a_x) == in_row(format, b, b_start, b_x)
}

pub spec fn bare(format: Format) -> [u8] {
  opaque

  range_list(0, size_of(format)).map(k => format.paper_byte(k))
}

// Gray and RGB count light, and CMYK's last channel is its black ink.
pub spec fn black(format: Format) -> [u8] {
  opaque

  match format.color {
    :bilevel => [1]
    :gray | :rgb => range_list(0, size_of(format)).map(_ => u8(0))
    :cmyk if format.max_value <= 255 => [0, 0, 0, u8(format.max_value)]
    :cmyk => [0, 0, 0, 0, 0, 0, u8(format.max_value / 256), u8(format.max_value % 256)]
  }
}

// The bytes of a row that have part of the pixel at `x` are from this one on, for its size.
pub spec fn first_byte(format: Format, x: Int) -> Int {
  if format.color is :bilevel { x / 8 } else { x * size_of(format) }
}

pub proof fn bare_pixel(format: Format, bytes: [u8], start: Int, x: Int) {
  spec first = first_byte(format, x)

  require start >= 0, x >= 0
  require every at in first..first + size_of(format) {
    byte_at(bytes, start + at) == format.paper_byte(at)
  }

  claim in_row(format, bytes, start, x) == bare(format)
}

pub spec fn lies_in(area: Rect, header: Header) -> Bool {
  0 <= area.left < area.right <= header.extent.width
    and 0 <= area.top < area.bottom <= header.extent.height
}

// Whether this many bytes leave no sample of two bytes cut in half.
pub spec fn is_whole_samples(size: Int, format: Format) -> Bool {
  size % 2 == 0 or format.color is :bilevel or format.max_value <= 255
}

pub proof fn rows_are_whole_samples(header: Header) {
  claim is_whole_samples(header.row_bytes(), header.format)
  claim every y in 0..=header.extent.height {
    is_whole_samples(y * header.row_bytes(), header.format)
  }
}

// Two rows that have the same bytes have the same pixels.
pub proof fn same_row(header: Header, a: [u8], a_start: Int, b: [u8], b_start: Int, x: Int) {
  require a_start >= 0, b_start >= 0, 0 <= x < padded_width(header)
  require every at in 0..header.row_bytes() { byte_at(a, a_start + at) == byte_at(b, b_start + at) }
  claim in_row(header.format, a, a_start, x) == in_row(header.format, b, b_start, x)
}
