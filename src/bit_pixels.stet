// Vector code that moves pixels of one bit. Every address here counts bits, and a byte's first
// pixel is its highest bit.
part proofs/bit_pixels

import ./byte_pixels { Rows, byte_at }

// Returns one of a byte's eight pixels.
pub spec fn bit_of(byte: u8, index: Int) -> Bool {
  opaque

  0 <= index < 8 and (byte >> (7 - index)) & 1 == 1
}

pub spec fn bit_at(bytes: [u8], at: Int) -> Bool { bit_of(byte_at(bytes, at / 8), at % 8) }

// Copies `count` pixels, and leaves the target's others alone, even in the same byte.
pub simd fn copy_row(edit target: [u8], to: Size, source: [u8], from: Size, count: Size) {
  proved require to + count <= 8 * target.size and from + count <= 8 * source.size
  claim never panics
  claim every i in 0..8 * target.size {
    bit_at(target, i)
      == if to <= i < to + count { bit_at(source, from + i - to) } else { bit_at(old target, i) }
  }

  leading = min((8 - to % 8) % 8, count)
  if leading > 0 { copy_within_byte(edit target, to, source, from, leading) }

  whole = (count - leading) / 8
  (first_to, first_from) = ((to + leading) / 8, (from + leading) / 8)
  shift = (from + leading) % 8
  spec before = target
  copy_shifted(edit target[first_to..first_to + whole], source[first_from..], shift)

  done = leading + 8 * whole
  prove every i in 0..8 * target.size {
    bit_at(target, i)
      == if to + leading <= i < to + done {
        bit_at(source, from + i - to)
      } else {
        bit_at(before, i)
      }
  } by {
    if to + leading <= i < to + done {
      prove bit_at(source, from + i - to) == bit_at(source[first_from..], shift + i - 8 * first_to)
    }
  }

  if done < count {
    copy_within_byte(edit target, to + done, source, from + done, count - done)
  }
}

// Fills the target with the source's pixels, from the one at `shift` on.
inline fn copy_shifted(edit target: [u8], source: [u8], shift: Int) {
  require 0 <= shift < 8
  proved require shift + 8 * target.size <= 8 * source.size
  claim never panics
  claim every i in 0..8 * target.size { bit_at(target, i) == bit_at(source, shift + i) }

  if shift == 0 {
    target.copy_from(source[..target.size])
  } else {
    bytes = source[..target.size + 1]
    for i in 0..target.size { target[i] = shifted(bytes[i], bytes[i + 1], shift) }
  }
}

inline fn shifted(first: u8, second: u8, shift: Int) -> u8 {
  require 1 <= shift < 8
  claim every k in 0..8 { bit_of(result, k) == pair_bit(first, second, shift + k) }

  (first <<% shift) | (second >> (8 - shift))
}

spec fn pair_bit(first: u8, second: u8, index: Int) -> Bool {
  if index < 8 { bit_of(first, index) } else { bit_of(second, index - 8) }
}

// The pixels go in one byte of the target, but may come from two of the source.
inline fn copy_within_byte(edit target: [u8], to: Size, source: [u8], from: Size, count: Size) {
  require 1 <= count <= 8 - to % 8
  proved require to + count <= 8 * target.size and from + count <= 8 * source.size
  claim never panics
  claim every i in 0..8 * target.size {
    bit_at(target, i)
      == if to <= i < to + count { bit_at(source, from + i - to) } else { bit_at(old target, i) }
  }

  (first, second) = (source[from / 8], source[(from + count - 1) / 8])
  target[to / 8] = merged(target[to / 8], to % 8, first, second, from % 8, count)
}

inline fn merged(byte: u8, to: Int, first: u8, second: u8, from: Int, count: Int) -> u8 {
  require 0 <= to < 8, 0 <= from < 8, 1 <= count <= 8 - to
  claim every k in 0..8 {
    bit_of(result, k)
      == if to <= k < to + count { pair_bit(first, second, from + k - to) } else { bit_of(byte, k) }
  }

  pair = (u16(first) << 8) | u16(second)
  pixels = u8((pair <<% from) >> 8) >> to
  mask = (u8(0xff) <<% (8 - count)) >> to
  (byte & ~mask) | (pixels & mask)
}

// Copies rows of `width` pixels, each with its last pixel first.
pub fn reverse_rows(
  edit target: [u8],
  to: Rows,
  source: [u8],
  from: Rows,
  width: Size,
  height: Size,
) {
  proved require from.fit(height, width, 8 * source.size) and to.fit(height, width, 8 * target.size)
  claim never panics
  claim every i in 0..8 * target.size {
    bit_at(target, i)
      == if to.covers(i, height, width) {
        bit_at(source, from.address(to.row_of(i)) + width - 1 - to.along(i))
      } else {
        bit_at(old target, i)
      }
  }

  var reversed = List<u8>()
  for y in 0..height {
    proof byte_pixels.locate_row(to, y)
    end = from.at(y) + width
    bytes = source[from.at(y) / 8..end.ceil_div(8)]
    reversed.grow_to(bytes.size, 0)
    reverse_bytes_and_bits(edit reversed[..bytes.size], bytes)
    prove every i in 0..width {
      bit_at(reversed, end.round_up(8) - end + i) == bit_at(source, end - 1 - i)
    }

    copy_row(edit target, to.at(y), reversed, end.round_up(8) - end, width)
  }
}

simd fn reverse_bytes_and_bits(edit target: [u8], source: [u8]) {
  require target.size == source.size
  claim every i in 0..8 * source.size {
    bit_at(target, i) == bit_at(source, 8 * source.size - 1 - i)
  }

  for i in 0..source.size { target[i] = reverse_bits(source[source.size - 1 - i]) }
}

inline fn reverse_bits(byte: u8) -> u8 {
  claim every bit in 0..8 { (result >> bit) & 1 == (byte >> (7 - bit)) & 1 }
  claim every k in 0..8 { bit_of(result, k) == bit_of(byte, 7 - k) }

  nibbles = (byte >> 4) | (byte <<% 4)
  pairs = ((nibbles >> 2) & 0x33) | ((nibbles & 0x33) << 2)
  ((pairs >> 1) & 0x55) | ((pairs & 0x55) << 1)
}

// A tile fits in the fastest cache, and each of its columns becomes a vector.
pub const tile_height = 256
const tile_bytes = 32
const plane_bytes = tile_bytes * tile_height / 8

// Returns the pixel of the source that a transpose puts at an address.
pub spec fn transposed(source: [u8], from: Rows, to: Rows, at: Int) -> Bool {
  bit_at(source, from.address(to.along(at)) + to.row_of(at))
}

// Copies each of the source's `width` columns of `height` pixels to a row of the target. Both
// bitmaps' rows are a whole number of bytes apart.
pub fn transpose(edit target: [u8], to: Rows, source: [u8], from: Rows, width: Size, height: Size) {
  require to.step % 8 == 0, from.step % 8 == 0
  proved require from.fit(height, width, 8 * source.size) and to.fit(width, height, 8 * target.size)
  proved require width >= 1 and height >= 1
  claim never panics
  claim every i in 0..8 * target.size {
    bit_at(target, i)
      == if to.covers(i, width, height) {
        transposed(source, from, to, i)
      } else {
        bit_at(old target, i)
      }
  }

  // Between a few rows at each end, every eight rows make whole bytes, so nothing has to be
  // shifted.
  leading = min((8 - to.start % 8) % 8, height)
  end = height - (height - leading) % 8
  if end > leading {
    transpose_whole_bytes(edit target, to, source, from, width, leading, end)
  }

  transpose_within_byte(edit target, to, source, from, width, 0, leading)
  transpose_within_byte(edit target, to, source, from, width, end, height)
}

// Moves the source's rows from `top` up to `bottom`. Each column goes in one byte of the target.
fn transpose_within_byte(
  edit target: [u8],
  to: Rows,
  source: [u8],
  from: Rows,
  width: Size,
  top: Size,
  bottom: Size,
) {
  proved require from.fit(bottom, width, 8 * source.size) and to.fit(width, bottom, 8 * target.size)
  proved require to.step % 8 == 0
    and top <= bottom
    and (top == bottom or (to.start + top) % 8 + bottom - top <= 8)
  claim never panics
  claim every i in 0..8 * target.size {
    is_done = to.covers(i, width, bottom) and to.along(i) >= top
    bit_at(target, i)
      == if is_done { transposed(source, from, to, i) } else { bit_at(old target, i) }
  }

  if top == bottom { return }
  for x in 0..width {
    var column = [u8(0)]
    for y in top..bottom {
      invariant every k in 0..8 {
        bit_of(column[0], k) == (top + k < y and bit_at(source, from.address(top + k) + x))
      }

      at = from.at(y) + x
      column[0] = with_bit(column[0], y - top, source[at / 8], at % 8)
    }

    proof byte_pixels.locate_row(to, x)
    copy_within_byte(edit target, to.at(x) + top, column, 0, bottom - top)
  }
}

inline fn with_bit(byte: u8, to: Int, source: u8, from: Int) -> u8 {
  require 0 <= to < 8, 0 <= from < 8
  claim every k in 0..8 {
    bit_of(result, k) == (bit_of(byte, k) or (k == to and bit_of(source, from)))
  }

  byte | (((source <<% from) & 0x80) >> to)
}

// Moves the source's rows from `start` up to `end`, which make whole bytes of the target.
//
// A tile is split into eight planes. Plane k has every eighth column from column k on, with eight
// rows to a byte. What's left is to transpose each plane's bytes.
fn transpose_whole_bytes(
  edit target: [u8],
  to: Rows,
  source: [u8],
  from: Rows,
  width: Size,
  start: Size,
  end: Size,
) {
  proved require from.fit(end, width, 8 * source.size) and to.fit(width, end, 8 * target.size)
  proved require to.step % 8 == 0 and from.step % 8 == 0 and width >= 1
  proved require start < end and (to.start + start) % 8 == 0 and (end - start) % 8 == 0
  claim never panics
  claim every i in 0..8 * target.size {
    is_done = to.covers(i, width, end) and to.along(i) >= start
    bit_at(target, i)
      == if is_done { transposed(source, from, to, i) } else { bit_at(old target, i) }
  }

  var planes = [u8(0); 8 * plane_bytes]
  for left in -(from.start % 8)..width by 8 * tile_bytes {
    invariant every i in 0..8 * target.size {
      is_done = to.covers(i, left, end) and to.along(i) >= start
      bit_at(target, i)
        == if is_done { transposed(source, from, to, i) } else { bit_at(old target, i) }
    }

    right = min(left + 8 * tile_bytes, width)
    for top in start..end by tile_height {
      invariant every i in 0..8 * target.size {
        is_done = (to.covers(i, left, end) or to.covers(i, right, top)) and to.along(i) >= start
        bit_at(target, i)
          == if is_done { transposed(source, from, to, i) } else { bit_at(old target, i) }
      }

      tile = Tile { left, right, top, groups: min(tile_height, end - top) / 8 }
      split_tile(edit planes, source, from, tile)
      copy_planes(edit target, to, planes, tile)
    }
  }
}

// The source's columns from `left` up to `right`, in `groups` of eight rows from `top` on. `left`
// is at the start of a byte, so it may be before the first column.
data Tile { left: Int, right: Int, top: Int, groups: Int }

spec fn Tile.is_valid(self) -> Bool {
  -8 < @left < @right <= @left + 8 * tile_bytes
    and @right >= 1
    and @top >= 0
    and 1 <= @groups <= tile_height / 8
}

spec fn Tile.bottom(self) -> Int { @top + 8 * @groups }

// Whether the address is where one of the tile's pixels goes.
spec fn Tile.goes_to(self, to: Rows, at: Int) -> Bool {
  max(@left, 0) <= to.row_of(at) < @right and @top <= to.along(at) < @bottom()
}

// Returns the pixel that the planes have for a column and a row of their tile.
spec fn in_planes(planes: [u8], x: Int, y: Int) -> Bool {
  bit_of(byte_at(planes, x % 8 * plane_bytes + y / 8 * tile_bytes + x / 8), y % 8)
}

spec fn Tile.is_in(self, planes: [u8], source: [u8], from: Rows) -> Bool {
  every x in @left..@right {
    every y in @top..@bottom() {
      in_planes(planes, x - @left, y - @top) == bit_at(source, from.address(y) + x)
    }
  }
}

inline fn split_tile(edit planes: [u8; 8 * plane_bytes], source: [u8], from: Rows, tile: Tile) {
  proved require tile.is_valid() and from.fit(tile.bottom(), tile.right, 8 * source.size)
  proved require from.step % 8 == 0 and (from.start + tile.left) % 8 == 0
  claim never panics
  claim tile.is_in(planes, source, from)

  Tile { left, right, top, groups } = tile
  bytes = from.moved(left, top).in_bytes()
  split_into_planes(edit planes, source, bytes, (right - left).ceil_div(8), groups)
}

inline fn copy_planes(edit target: [u8], to: Rows, planes: [u8; 8 * plane_bytes], tile: Tile) {
  proved require tile.is_valid() and to.fit(tile.right, tile.bottom(), 8 * target.size)
  proved require to.step % 8 == 0 and (to.start + tile.top) % 8 == 0
  claim never panics
  claim every i in 0..8 * target.size {
    bit_at(target, i)
      == if tile.goes_to(to, i) {
        in_planes(planes, to.row_of(i) - tile.left, to.along(i) - tile.top)
      } else {
        bit_at(old target, i)
      }
  }

  for plane in 0..8 {
    invariant every i in 0..8 * target.size {
      is_done = tile.goes_to(to, i) and (to.row_of(i) - tile.left) % 8 < plane
      bit_at(target, i)
        == if is_done {
          in_planes(planes, to.row_of(i) - tile.left, to.along(i) - tile.top)
        } else {
          bit_at(old target, i)
        }
    }

    copy_plane(edit target, to, planes, tile, plane)
  }
}

inline fn copy_plane(
  edit target: [u8],
  to: Rows,
  planes: [u8; 8 * plane_bytes],
  tile: Tile,
  plane: Int,
) {
  proved require tile.is_valid() and to.fit(tile.right, tile.bottom(), 8 * target.size)
  proved require to.step % 8 == 0 and (to.start + tile.top) % 8 == 0 and 0 <= plane < 8
  claim never panics
  claim every i in 0..8 * target.size {
    is_done = tile.goes_to(to, i) and (to.row_of(i) - tile.left) % 8 == plane
    bit_at(target, i)
      == if is_done {
        in_planes(planes, to.row_of(i) - tile.left, to.along(i) - tile.top)
      } else {
        bit_at(old target, i)
      }
  }

  // The first byte may begin before the first column.
  skipped = Int(tile.left + plane < 0)
  first = tile.left + plane + 8 * skipped
  if first >= tile.right { return }

  count = (tile.right - first).ceil_div(8)
  eighths = Rows { start: (to.at(first) + tile.top) / 8, step: to.step }
  in_plane = Rows { start: plane * plane_bytes + skipped, step: tile_bytes }
  prove every row in 0..count {
    8 * eighths.address(row) == to.address(first + 8 * row) + tile.top
  }

  byte_pixels.transpose(edit target, eighths, planes, in_plane, count, tile.groups, 1)
  prove every i in 0..8 * target.size {
    is_done = tile.goes_to(to, i) and (to.row_of(i) - tile.left) % 8 == plane
    eighths.covers(i / 8, count, tile.groups) == is_done
      and (not is_done
        or (to.row_of(i) == first + 8 * eighths.row_of(i / 8)
          and to.along(i) == tile.top + 8 * eighths.along(i / 8) + i % 8))
  } by {
    every_eighth_row(to, eighths, first, tile.top, tile.groups, i)
  }
}

const lanes = tile_bytes / 8

// Transposes each square of 8 by 8 pixels, in `groups` of eight rows of `count` bytes. `from`
// counts bytes.
simd fn split_into_planes(
  edit planes: [u8; 8 * plane_bytes],
  source: [u8],
  from: Rows,
  count: Size,
  groups: Size,
) {
  require count <= tile_bytes, groups <= tile_height / 8
  proved require from.step.abs() <= 1 << 34
    and every y in 0..8 * groups { 0 <= from.address(y) <= source.size - count }
  claim never panics
  claim every x in 0..8 * count {
    every y in 0..8 * groups {
      in_planes(planes, x, y) == bit_of(byte_at(source, from.address(y) + x / 8), x % 8)
    }
  }

  var here = from.start
  for group in 0..groups {
    invariant every x in 0..8 * count {
      every y in 0..8 * group {
        in_planes(planes, x, y) == bit_of(byte_at(source, from.address(y) + x / 8), x % 8)
      }
    }

    var rows = [[u64(0); lanes]; 8]
    for row in 0..8 {
      invariant here == from.address(8 * group + row)
      invariant every r in 0..row {
        every k in 0..count {
          byte_of(rows[r], k) == byte_at(source, from.address(8 * group + r) + k)
        }
      }

      rows[row] = load_up_to(source, here, count)
      source.prefetch(here + byte_pixels.prefetch_bytes)
      here += from.step
    }

    transpose_squares(edit rows)
    store_group(edit planes, group, rows)
  }
}

spec fn byte_of(words: [u64; lanes], index: Int) -> u8 {
  if 0 <= index < tile_bytes { byte_of_word(words[index / 8], index % 8) } else { 0 }
}

spec fn byte_of_word(word: u64, index: Int) -> u8 {
  opaque

  if 0 <= index < 8 { u8.wrap(word >> (8 * index)) } else { 0 }
}

inline fn transpose_squares(edit rows: [[u64; lanes]; 8]) {
  claim every row in 0..8 {
    every k in 0..tile_bytes {
      every bit in 0..8 {
        bit_of(byte_of(rows[row], k), bit) == bit_of(byte_of((old rows)[bit], k), row)
      }
    }
  }

  swap_corners<4>(edit rows, 0x0f0f_0f0f_0f0f_0f0f)
  swap_corners<2>(edit rows, 0x3333_3333_3333_3333)
  swap_corners<1>(edit rows, 0x5555_5555_5555_5555)
}

inline fn store_group(edit planes: [u8; 8 * plane_bytes], group: Int, rows: [[u64; lanes]; 8]) {
  require 0 <= group < tile_height / 8
  claim every i in 0..8 * plane_bytes {
    planes[i]
      == if i % plane_bytes / tile_bytes == group {
        byte_of(rows[i / plane_bytes], i % tile_bytes)
      } else {
        (old planes)[i]
      }
  }

  for plane in 0..8 {
    invariant every i in 0..8 * plane_bytes {
      is_done = i % plane_bytes / tile_bytes == group and i < plane * plane_bytes
      planes[i]
        == if is_done { byte_of(rows[i / plane_bytes], i % tile_bytes) } else { (old planes)[i] }
    }

    store_words(edit planes, plane * plane_bytes + group * tile_bytes, rows[plane])
  }
}

inline fn store_words(edit bytes: [u8; 8 * plane_bytes], at: Int, words: [u64; lanes]) {
  require 0 <= at <= bytes.size - tile_bytes
  claim every i in 0..bytes.size {
    bytes[i] == if at <= i < at + tile_bytes { byte_of(words, i - at) } else { (old bytes)[i] }
  }

  for lane in 0..lanes { bytes.store_le64(at + 8 * lane, words[lane]) }
}

// What it returns after the first `count` bytes is never copied out.
inline fn load_up_to(source: [u8], at: Int, count: Size) -> [u64; lanes] {
  proved require count <= tile_bytes and 0 <= at <= source.size - count
  claim every k in 0..count { byte_of(result, k) == source[at + k] }

  if at > source.size - tile_bytes { return load_padded(source[at..at + count]) }
  load_words(source[at..at + tile_bytes])
}

fn load_padded(bytes: [u8]) -> [u64; lanes] {
  claim every k, byte in bytes { byte_of(result, k) == byte }

  var padded = [u8(0); tile_bytes]
  padded[..bytes.size].copy_from(bytes)
  load_words(padded)
}

inline fn load_words(bytes: [u8]) -> [u64; lanes] {
  require bytes.size == tile_bytes
  claim every k, byte in bytes { byte_of(result, k) == byte }

  var words = [u64(0); lanes]
  for lane in 0..lanes {
    invariant every k in 0..8 * lane { byte_of(words, k) == bytes[k] }

    words[lane] = bytes.load_le64(8 * lane)
  }

  words
}

// Swaps the top right and bottom left quarters of every square whose quarters are `half` wide.
inline fn swap_corners<half>(edit rows: [[u64; lanes]; 8], right_halves: u64) {
  proved require right_halves
    == if half == 4 {
      0x0f0f_0f0f_0f0f_0f0f
    } else if half == 2 {
      0x3333_3333_3333_3333
    } else {
      0x5555_5555_5555_5555
    }

  claim every row in 0..8 {
    every k in 0..tile_bytes {
      every bit in 0..8 {
        moved = (bit / half % 2 - row / half % 2) * half
        bit_of(byte_of(rows[row], k), bit)
          == bit_of(byte_of((old rows)[row + moved], k), bit - moved)
      }
    }
  }

  for pair in 0..4 {
    row = pair / half * 2 * half + pair % half
    for lane in 0..lanes {
      difference = (rows[row][lane] ^ (rows[row + half][lane] >> half)) & right_halves
      rows[row][lane] ^= difference
      rows[row + half][lane] ^= difference <<% half
    }
  }
}
