// Holds a wide bitmap as slats, which are narrow bitmaps that stand side by side.
//
// It's written a slat at a time and read a strip of rows at a time, and both use main memory in
// long runs. Stored as one bitmap, it would be written a cache line here and a cache line there.
import ./buffers
import ./byte_pixels { Rows, byte_at }

// A slat's rows are a whole number of these, unless the bitmap's right edge cuts them short.
pub const vector_bytes = 32

// All widths are in bytes. There are slats only at the `lefts`, and `bytes` has them in that order.
pub type Slats {
  pub readonly bytes: List<u8> = [],
  pub readonly lefts: List<Size> = [],
  pub readonly width: Size = 0,
  pub readonly slat_width: Size = 0,
  pub readonly height: Size = 0,
}

pub fn Slats.new() -> Slats { Slats {} }

// Starts another bitmap in the same memory. What its slats hold is unspecified.
pub fn Slats.reset(edit self, width: Size, height: Size, slat_width: Size, take lefts: List<Size>) {
  require slat_width % vector_bytes == 0
  claim @width == width and @height == height and @slat_width == slat_width and @lefts == old lefts

  (@width, @height, @slat_width) = (width, height, slat_width)
  @lefts = lefts
  buffers.make_room(edit @bytes, @lefts.sum(left => min(slat_width, width - left)) * height)
}

pub spec fn Slats.are_in_order(self) -> Bool {
  @slat_width >= 1 and @slat_width % vector_bytes == 0 and every j, left in @lefts {
    left < @width and every i in 0..j { @lefts[i] + @slat_width <= left }
  }
}

pub spec fn Slats.left_of(self, index: Int) -> Int { @lefts.get(index) else 0 }

pub spec fn Slats.width_of(self, index: Int) -> Int { min(@slat_width, @width - @left_of(index)) }

pub spec fn Slats.start_of(self, index: Int) -> Int { index * @slat_width * @height }

pub spec fn Slats.contents(self, index: Int) -> [u8] {
  @bytes.slice(@start_of(index), @start_of(index) + @width_of(index) * @height) else []
}

// Returns the index of the slat that has a column of bytes, or -1 if none does.
pub spec fn Slats.index_at(self, column: Int) -> Int {
  opaque

  claim -1 <= result < @lefts.size
  claim if result >= 0 { @lefts[result] <= column < @lefts[result] + @slat_width }
  claim if result < 0 {
    every left in @lefts { not (left <= column < left + @slat_width) }
  }

  @lefts.find_where(left => left <= column < left + @slat_width) else -1
}

// Returns a byte of the wide bitmap, where there's a slat.
pub spec fn Slats.byte(self, column: Int, y: Int) -> u8 {
  index = @index_at(column)
  byte_at(@bytes, @start_of(index) + y * @width_of(index) + column - @left_of(index))
}

pub fn Slats.slat(self, index: Int) -> edit [u8] {
  start = index * @slat_width * @height
  @bytes[start..start + min(@slat_width, @width - @lefts[index]) * @height]
}

// Memory is quickest when a few runs are read together.
const slats_at_once = 8

// Copies whole rows, from `top` on. Where there's no slat, the strip is left as it is.
pub simd fn Slats.copy_rows(self, edit strip: [u8], top: Size) {
  spec rows = Rows { start: 0, step: @width }
  proved require @are_in_order() and @width >= 1 and strip.size % @width == 0
  claim every y in 0..strip.size / @width {
    every column in 0..@width {
      at = y * @width + column
      byte_at(strip, at)
        == if @index_at(column) >= 0 { @byte(column, top + y) } else { byte_at(old strip, at) }
    }
  } by {
    byte_pixels.locate(rows, y * @width + column, y)
  }

  (width, slat_width) = (@width, @slat_width)
  row_count = strip.size / width
  whole = @lefts.partition_point(left => left + slat_width <= width)
  prove every i in 0..strip.size { 0 <= rows.row_of(i) < row_count }
  for first in 0..whole by slats_at_once {
    end = min(first + slats_at_once, whole)
    for y in 0..row_count {
      invariant every i in 0..strip.size {
        (at_y, column) = (rows.row_of(i), rows.along(i))
        index = @index_at(column)
        strip[i]
          == if index >= 0 and (index < first or (index < end and at_y < y)) {
            @byte(column, top + at_y)
          } else {
            (old strip)[i]
          }
      }

      proof byte_pixels.locate_row(rows, y)
      @copy_row(edit strip[y * width..(y + 1) * width], top + y, first, end)
    }
  }

  if @lefts.get(whole) is some(left) {
    (last, rest) = (@slat(whole), width - left)
    for y in 0..row_count {
      invariant every i in 0..strip.size {
        (at_y, column) = (rows.row_of(i), rows.along(i))
        index = @index_at(column)
        strip[i]
          == if index >= 0 and (index < whole or at_y < y) {
            @byte(column, top + at_y)
          } else {
            (old strip)[i]
          }
      }

      strip[y * width + left..][..rest].copy_from(last[(top + y) * rest..][..rest])
    }
  }
}

// Copies one row of the slats from `first` up to `end`, which are all of the full width.
inline fn Slats.copy_row(self, edit row: [u8], y: Int, first: Int, end: Int) {
  proved require @are_in_order() and row.size == @width and 0 <= first < end <= @lefts.size
  proved require every j in first..end { @width_of(j) == @slat_width }
  claim every column, byte in row {
    byte == if first <= @index_at(column) < end { @byte(column, y) } else { (old row)[column] }
  }

  (bytes, lefts, slat_width) = (@bytes[..], @lefts[first..end], @slat_width)
  slat_bytes = slat_width * @height
  ahead = slats_at_once * slat_bytes
  for x in 0..slat_width by vector_bytes {
    prove x % vector_bytes == 0
      and slat_width % vector_bytes == 0
      and x + vector_bytes <= slat_width
    var from = first * slat_bytes + y * slat_width + x
    for count, left in lefts {
      invariant from == @start_of(first + count) + y * slat_width + x
      invariant every column, byte in row {
        index = @index_at(column)
        reach = if index < first + count { x + vector_bytes } else { x }
        is_done = first <= index < end and column < @left_of(index) + reach
        byte == if is_done { @byte(column, y) } else { (old row)[column] }
      }

      bytes.prefetch(from + ahead)
      row[left + x..left + x + vector_bytes].copy_from(bytes[from..from + vector_bytes])
      from += slat_bytes
    }
  }
}
