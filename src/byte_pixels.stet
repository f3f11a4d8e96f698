// Vector code that moves pixels of one or more whole bytes.
//
// `size` is a pixel's size in bytes, and `count` is how many pixels a 16-byte vector takes. No
// byte outside the target is ever written, even where the work isn't a whole number of vectors.
part addresses

// Rows of pixels in a buffer: the byte where the first begins, and how far it is to the next. A
// negative step goes up the bitmap.
pub data Rows { start: Int, step: Int }

pub fn Rows.at(self, row: Int) -> Int { @start + row * @step }

pub fn Rows.moved(self, along: Int, rows: Int) -> Rows { Rows { ..self, start: @at(rows) + along } }

// For rows that were measured in bits.
pub fn Rows.in_bytes(self) -> Rows { Rows { start: @start / 8, step: @step / 8 } }

pub spec fn is_pixel_size(size: Int) -> Bool { size is 1 | 2 | 3 | 4 | 6 | 8 }

// Returns where a byte of a row is, once the row's pixels are in reverse order.
pub spec fn reversed_at(at: Int, row_size: Int, size: Int) -> Int {
  require size >= 1

  row_size - (at / size + 1) * size + at % size
}

// Copies `source` to `target`, last pixel first.
pub fn reverse_row(edit target: [u8], source: [u8], size: Int) {
  require target.size == source.size
  proved require is_pixel_size(size) and source.size % size == 0
  claim never panics
  claim every i in 0..target.size { target[i] == source[reversed_at(i, source.size, size)] }

  match size {
    1 => reverse_pixels<1>(edit target, source)
    2 => reverse_pixels<2>(edit target, source)
    3 => reverse_pixels<3>(edit target, source)
    4 => reverse_pixels<4>(edit target, source)
    6 => reverse_pixels<6>(edit target, source)
    8 => reverse_pixels<8>(edit target, source)
    else => panic("no format has pixels of that size")
  }
}

simd fn reverse_pixels<size>(edit target: [u8], source: [u8]) {
  require target.size == source.size
  proved require source.size % size == 0
  claim never panics
  claim every i in 0..target.size { target[i] == source[reversed_at(i, source.size, size)] }

  // If a vector ends with part of a pixel, the next one overwrites that.
  block = 16 / size * size
  var at: Size = 0
  while at + 16 <= source.size {
    invariant at % size == 0 and at <= source.size
    invariant every i in 0..at { target[i] == source[reversed_at(i, source.size, size)] }

    vector = load<1, 16>(source, source.size - at - 16)
    store<1, 16>(edit target, at, reverse_vector<size>(vector))
    at += block
  }

  for rest in at..source.size by size {
    invariant every i in 0..rest { target[i] == source[reversed_at(i, source.size, size)] }

    target[rest..rest + size].copy_from(source[source.size - rest - size..source.size - rest])
  }
}

inline fn reverse_vector<size>(vector: [u8; 16]) -> [u8; 16] {
  claim every k in 0..16 / size * size { result[k] == vector[reversed_at(k, 16, size)] }

  var reversed = [u8(0); 16]
  for k in 0..16 {
    reversed[k] =
      vector[if k < 16 / size * size { 16 - (k / size + 1) * size + k % size } else { k }]
  }

  reversed
}

// Returns the byte of the source that a transpose puts at an address.
pub spec fn transposed(source: [u8], from: Rows, to: Rows, at: Int, size: Int) -> u8 {
  require size >= 1

  (x, y, byte) = (to.row_of(at), to.along(at) / size, to.along(at) % size)
  byte_at(source, from.address(y) + x * size + byte)
}

// Copies each of the source's `width` columns of `height` pixels to a row of the target. It's
// quickest when the source is in the cache, and the target's rows are close together.
pub fn transpose(
  edit target: [u8],
  to: Rows,
  source: [u8],
  from: Rows,
  width: Size,
  height: Size,
  size: Int,
) {
  proved require is_pixel_size(size)
  proved require from.fit(height, width * size, source.size)
    and to.fit(width, height * size, target.size)
  claim never panics
  claim every i in 0..target.size {
    target[i]
      == if to.covers(i, width, height * size) {
        transposed(source, from, to, i, size)
      } else {
        (old target)[i]
      }
  }

  match size {
    1 => transpose_pixels<1, 16>(edit target, to, source, from, width, height)
    2 => transpose_pixels<2, 8>(edit target, to, source, from, width, height)
    3 => transpose_pixels<3, 4>(edit target, to, source, from, width, height)
    4 => transpose_pixels<4, 4>(edit target, to, source, from, width, height)
    6 => transpose_pixels<6, 2>(edit target, to, source, from, width, height)
    8 => transpose_pixels<8, 2>(edit target, to, source, from, width, height)
    else => panic("no format has pixels of that size")
  }
}

// A transpose reads too many rows at once for the processor to see what's coming.
pub const prefetch_bytes = 128

simd fn transpose_pixels<size, count>(
  edit target: [u8],
  to: Rows,
  source: [u8],
  from: Rows,
  width: Size,
  height: Size,
) {
  proved require from.fit(height, width * size, source.size)
    and to.fit(width, height * size, target.size)
  claim never panics
  claim every i in 0..target.size {
    target[i]
      == if to.covers(i, width, height * size) {
        transposed(source, from, to, i, size)
      } else {
        (old target)[i]
      }
  }

  if width < count or height < count {
    transpose_singly<size>(edit target, to, source, from, width, height)
    return
  }

  for next_x in 0..width by count {
    // The last tile in each direction overlaps the one before it, and writes the same bytes again.
    invariant every i in 0..target.size {
      is_done = to.covers(i, next_x, height * size)
      target[i] == if is_done { transposed(source, from, to, i, size) } else { (old target)[i] }
    }

    x = min(next_x, width - count)
    for next_y in 0..height by count {
      invariant every i in 0..target.size {
        is_done = to.covers(i, next_x, height * size)
          or (x <= to.row_of(i) < x + count and to.along(i) < next_y * size)
        target[i] == if is_done { transposed(source, from, to, i, size) } else { (old target)[i] }
      }

      move_tile<size, count>(edit target, to, source, from, x, min(next_y, height - count))
    }
  }
}

inline fn transpose_singly<size>(
  edit target: [u8],
  to: Rows,
  source: [u8],
  from: Rows,
  width: Size,
  height: Size,
) {
  proved require from.fit(height, width * size, source.size)
    and to.fit(width, height * size, target.size)
  claim never panics
  claim every i in 0..target.size {
    target[i]
      == if to.covers(i, width, height * size) {
        transposed(source, from, to, i, size)
      } else {
        (old target)[i]
      }
  }

  for y in 0..height {
    for x in 0..width {
      invariant every i in 0..target.size {
        is_done = to.covers(i, width, y * size) or to.covers(i, x, (y + 1) * size)
        target[i] == if is_done { transposed(source, from, to, i, size) } else { (old target)[i] }
      }

      proof locate_row(to, x)
      (here, there) = (from.at(y) + x * size, to.at(x) + y * size)
      target[there..there + size].copy_from(source[here..here + size])
    }
  }
}

// Moves the square of pixels whose top left is at `x` and `y` in the source.
inline fn move_tile<size, count>(
  edit target: [u8],
  to: Rows,
  source: [u8],
  from: Rows,
  x: Int,
  y: Int,
) {
  proved require x >= 0 and from.fit(y + count, (x + count) * size, source.size)
  proved require y >= 0 and to.fit(x + count, (y + count) * size, target.size)
  claim never panics
  claim every i in 0..target.size {
    is_in_tile = x <= to.row_of(i) < x + count and y * size <= to.along(i) < (y + count) * size
    target[i] == if is_in_tile { transposed(source, from, to, i, size) } else { (old target)[i] }
  }

  var tile = [[u8(0); 16]; count]
  var here = from.at(y) + x * size
  for row in 0..count {
    invariant here == from.address(y + row) + x * size
    invariant every r in 0..row {
      every k in 0..size * count {
        tile[r][k / size * (16 / count) + k % size]
          == byte_at(source, from.address(y + r) + x * size + k)
      }
    }

    tile[row] = spread<size, count>(load<size, count>(source, here))
    if size > 1 { source.prefetch(here + prefetch_bytes) }
    here += from.step
  }

  transpose_tile<count>(edit tile)
  prove every r in 0..count {
    every k in 0..size * count {
      tile[r][k / size * (16 / count) + k % size]
        == byte_at(source, from.address(y + k / size) + (x + r) * size + k % size)
    }
  }

  var there = to.at(x) + y * size
  for row in 0..count {
    invariant there == to.address(x + row) + y * size
    invariant every i in 0..target.size {
      is_done = x <= to.row_of(i) < x + row and y * size <= to.along(i) < (y + count) * size
      target[i] == if is_done { transposed(source, from, to, i, size) } else { (old target)[i] }
    }

    proof locate_row(to, x + row)
    store<size, count>(edit target, there, pack<size, count>(tile[row]))
    there += to.step
  }
}

// Interleaving the top half's rows with the bottom half's rotates the bits of each pixel's
// (row, column) by one. Doing so once for each bit of the row swaps the two.
inline fn transpose_tile<count>(edit tile: [[u8; 16]; count]) {
  spec lane = 16 / count
  claim every row in 0..count {
    every k in 0..16 { tile[row][k] == (old tile)[k / lane][row * lane + k % lane] }
  }

  interleave<count>(edit tile)
  if count >= 4 { interleave<count>(edit tile) }
  if count >= 8 { interleave<count>(edit tile) }
  if count >= 16 { interleave<count>(edit tile) }
}

inline fn interleave<count>(edit tile: [[u8; 16]; count]) {
  (lane, half) = (16 / count, count / 2)
  var mixed = [[u8(0); 16]; count]
  for row in 0..count {
    for k in 0..16 {
      column = k / lane
      mixed[row][k] =
        tile[row / 2 + column % 2 * half][(row % 2 * half + column / 2) * lane + k % lane]
    }
  }

  tile = mixed
}

// Gives each pixel an equal share of the vector, which pads those of 3 or 6 bytes to 4 or 8.
inline fn spread<size, count>(packed: [u8; 16]) -> [u8; 16] {
  claim every k in 0..size * count { result[k / size * (16 / count) + k % size] == packed[k] }

  lane = 16 / count
  var padded = [u8(0); 16]
  for k in 0..16 { padded[k] = packed[k / lane * size + k % lane] }
  padded
}

inline fn pack<size, count>(padded: [u8; 16]) -> [u8; 16] {
  claim every k in 0..size * count { result[k] == padded[k / size * (16 / count) + k % size] }

  lane = 16 / count
  var packed = [u8(0); 16]
  for k in 0..16 {
    packed[k] = padded[if k < size * count { k / size * lane + k % size } else { k }]
  }

  packed
}

inline fn load<size, count>(source: [u8], at: Int) -> [u8; 16] {
  claim every k in 0..size * count { result[k] == source[at + k] }

  bytes = source[at..at + size * count]
  var vector = [u8(0); 16]
  for k in 0..size * count { vector[k] = bytes[k] }
  vector
}

inline fn store<size, count>(edit target: [u8], at: Int, vector: [u8; 16]) {
  claim every i in 0..target.size {
    target[i] == if at <= i < at + size * count { vector[i - at] } else { (old target)[i] }
  }

  edit bytes = target[at..at + size * count]
  for k in 0..size * count { bytes[k] = vector[k] }
}
