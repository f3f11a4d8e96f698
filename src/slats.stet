// Holds a wide bitmap as slats, which are narrow bitmaps that stand side by side.
//
// It's written a slat at a time and read a strip of rows at a time, and both use main memory in
// long runs. Stored as one bitmap, it would be written a cache line here and a cache line there.

// A slat's rows are a whole number of these, unless the bitmap's right edge cuts them short.
pub const vector_bytes = 32

// All widths are in bytes. There are slats only at the `lefts`, and `bytes` has them in that order.
pub type Slats {
  bytes: List<u8> = [],
  lefts: List<Size> = [],
  width: Size = 0,
  slat_width: Size = 0,
  height: Size = 0,
}

pub fn Slats.new() -> Slats { Slats {} }

// Starts another bitmap in the same memory. What its slats hold is unspecified.
pub fn Slats.reset(edit self, width: Size, height: Size, slat_width: Size, take lefts: List<Size>) {
  require slat_width % vector_bytes == 0

  (@width, @height, @slat_width) = (width, height, slat_width)
  @lefts = lefts
  make_room(edit @bytes, @lefts.sum(left => min(slat_width, width - left)) * height)
}

// What's in the buffer isn't needed, so the old one goes before a larger one comes.
pub fn make_room(edit buffer: List<u8>, size: Size) {
  if buffer.size >= size { return }
  buffer = []
  buffer = List.filled(size, 0)
}

pub fn Slats.slat(self, index: Int) -> edit [u8] {
  start = index * @slat_width * @height
  @bytes[start..start + min(@slat_width, @width - @lefts[index]) * @height]
}

// Memory is quickest when a few runs are read together.
const slats_at_once = 8

// Copies whole rows, from `top` on. Where there's no slat, the strip is left as it is.
pub simd fn Slats.copy_rows(self, edit strip: [u8], top: Size) {
  (bytes, width, slat_width) = (@bytes[..], @width, @slat_width)
  (row_count, slat_bytes) = (strip.size / width, slat_width * @height)
  ahead = slats_at_once * slat_bytes
  whole = @lefts.partition_point(left => left + slat_width <= width)
  for first in 0..whole by slats_at_once {
    lefts = @lefts[first..min(first + slats_at_once, whole)]
    for y in 0..row_count {
      edit row = strip[y * width..(y + 1) * width]
      for x in 0..slat_width by vector_bytes {
        var from = first * slat_bytes + (top + y) * slat_width + x
        for left in lefts {
          bytes.prefetch(from + ahead)
          row[left + x..left + x + vector_bytes].copy_from(bytes[from..from + vector_bytes])
          from += slat_bytes
        }
      }
    }
  }

  if @lefts.get(whole) is some(left) {
    (last, rest) = (@slat(whole), width - left)
    for y in 0..row_count {
      strip[y * width + left..][..rest].copy_from(last[(top + y) * rest..][..rest])
    }
  }
}
