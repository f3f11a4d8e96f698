// Vector code that moves pixels of one bit. Every address here counts bits, and a byte's first
// pixel is its highest bit.
import ./byte_pixels { Rows, byte_at }

// Returns one of a byte's eight pixels.
pub spec fn bit_of(byte: u8, index: Int) -> Bool {
  opaque

  0 <= index < 8 and (byte >> (7 - index)) & 1 == 1
}

pub spec fn bit_at(bytes: [u8], at: Int) -> Bool { bit_of(byte_at(bytes, at / 8), at % 8) }

// Copies `count` pixels, and leaves the target's others alone, even in the same byte.
pub simd fn copy_row(edit target: [u8], to: Size, source: [u8], from: Size, count: Size) {
  proved require to + count <= 8 * target.size and from + count <= 8 * source.size
  claim never panics
  claim every i in 0..8 * target.size {
    bit_at(target, i)
      == if to <= i < to + count { bit_at(source, from + i - to) } else { bit_at(old target, i) }
  }

  leading = min((8 - to % 8) % 8, count)
  if leading > 0 { copy_within_byte(edit target, to, source, from, leading) }

  whole = (count - leading) / 8
  (first_to, first_from) = ((to + leading) / 8, (from + leading) / 8)
  shift = (from + leading) % 8
  spec before = target
  copy_shifted(edit target[first_to..first_to + whole], source[first_from..], shift)

  done = leading + 8 * whole
  prove every i in 0..8 * target.size {
    bit_at(target, i)
      == if to + leading <= i < to + done {
        bit_at(source, from + i - to)
      } else {
        bit_at(before, i)
      }
  } by {
    if to + leading <= i < to + done {
      prove bit_at(target, i) == bit_at(target[first_to..first_to + whole], i - 8 * first_to)
      prove bit_at(source, from + i - to) == bit_at(source[first_from..], shift + i - 8 * first_to)
    }
  }

  if done < count {
    copy_within_byte(edit target, to + done, source, from + done, count - done)
  }
}

// Fills the target with the source's pixels, from the one at `shift` on.
inline fn copy_shifted(edit target: [u8], source: [u8], shift: Int) {
  require 0 <= shift < 8
  proved require shift + 8 * target.size <= 8 * source.size
  claim never panics
  claim every i in 0..8 * target.size { bit_at(target, i) == bit_at(source, shift + i) }

  if shift == 0 {
    target.copy_from(source[..target.size])
  } else {
    bytes = source[..target.size + 1]
    for i in 0..target.size {
      invariant every at in 0..8 * i { bit_at(target, at) == bit_at(source, shift + at) }

      target[i] = shifted(bytes[i], bytes[i + 1], shift)
    }
  }
}

inline fn shifted(first: u8, second: u8, shift: Int) -> u8 {
  require 1 <= shift < 8
  claim every k in 0..8 { bit_of(result, k) == pair_bit(first, second, shift + k) }

  (first <<% shift) | (second >> (8 - shift))
}

spec fn pair_bit(first: u8, second: u8, index: Int) -> Bool {
  if index < 8 { bit_of(first, index) } else { bit_of(second, index - 8) }
}

// The pixels go in one byte of the target, but may come from two of the source.
inline fn copy_within_byte(edit target: [u8], to: Size, source: [u8], from: Size, count: Size) {
  require 1 <= count <= 8 - to % 8
  proved require to + count <= 8 * target.size and from + count <= 8 * source.size
  claim never panics
  claim every i in 0..8 * target.size {
    bit_at(target, i)
      == if to <= i < to + count { bit_at(source, from + i - to) } else { bit_at(old target, i) }
  }

  (first, second) = (source[from / 8], source[(from + count - 1) / 8])
  target[to / 8] = merged(target[to / 8], to % 8, first, second, from % 8, count)
}

inline fn merged(byte: u8, to: Int, first: u8, second: u8, from: Int, count: Int) -> u8 {
  require 0 <= to < 8, 0 <= from < 8, 1 <= count <= 8 - to
  claim every k in 0..8 {
    bit_of(result, k)
      == if to <= k < to + count { pair_bit(first, second, from + k - to) } else { bit_of(byte, k) }
  }

  pair = (u16(first) << 8) | u16(second)
  pixels = u8((pair <<% from) >> 8) >> to
  mask = (u8(0xff) <<% (8 - count)) >> to
  (byte & ~mask) | (pixels & mask)
}

// Copies rows of `width` pixels, each with its last pixel first.
pub fn reverse_rows(
  edit target: [u8],
  to: Rows,
  source: [u8],
  from: Rows,
  width: Size,
  height: Size,
) {
  proved require from.fit(height, width, 8 * source.size) and to.fit(height, width, 8 * target.size)
  claim never panics
  claim every i in 0..8 * target.size {
    bit_at(target, i)
      == if to.covers(i, height, width) {
        bit_at(source, from.address(to.row_of(i)) + width - 1 - to.along(i))
      } else {
        bit_at(old target, i)
      }
  }

  var reversed = List<u8>()
  for y in 0..height {
    invariant every i in 0..8 * target.size {
      bit_at(target, i)
        == if to.covers(i, y, width) {
          bit_at(source, from.address(to.row_of(i)) + width - 1 - to.along(i))
        } else {
          bit_at(old target, i)
        }
    }

    proof byte_pixels.locate_row(to, y)
    end = from.at(y) + width
    bytes = source[from.at(y) / 8..end.ceil_div(8)]
    reversed.grow_to(bytes.size, 0)
    reverse_bytes_and_bits(edit reversed[..bytes.size], bytes)
    prove every i in 0..width {
      bit_at(reversed, end.round_up(8) - end + i) == bit_at(source, end - 1 - i)
    }

    copy_row(edit target, to.at(y), reversed, end.round_up(8) - end, width)
  }
}

simd fn reverse_bytes_and_bits(edit target: [u8], source: [u8]) {
  require target.size == source.size
  claim every i in 0..8 * source.size {
    bit_at(target, i) == bit_at(source, 8 * source.size - 1 - i)
  }

  for i in 0..source.size {
    invariant every at in 0..8 * i {
      bit_at(target, at) == bit_at(source, 8 * source.size - 1 - at)
    }

    target[i] = reverse_bits(source[source.size - 1 - i])
  }
}

inline fn reverse_bits(byte: u8) -> u8 {
  claim every bit in 0..8 { (result >> bit) & 1 == (byte >> (7 - bit)) & 1 }
  claim every k in 0..8 { bit_of(result, k) == bit_of(byte, 7 - k) }

  nibbles = (byte >> 4) | (byte <<% 4)
  pairs = ((nibbles >> 2) & 0x33) | ((nibbles & 0x33) << 2)
  ((pairs >> 1) & 0x55) | ((pairs & 0x55) << 1)
}

// A tile fits in the fastest cache, and each of its columns becomes a vector.
pub const tile_height = 256
const tile_bytes = 32
const plane_bytes = tile_bytes * tile_height / 8

// Copies each of the source's `width` columns of `height` pixels to a row of the target. Both
// bitmaps' rows are a whole number of bytes apart.
pub fn transpose(edit target: [u8], to: Rows, source: [u8], from: Rows, width: Size, height: Size) {
  require to.step % 8 == 0, from.step % 8 == 0

  // Between a few rows at each end, every eight rows make whole bytes, so nothing has to be
  // shifted.
  leading = min((8 - to.start % 8) % 8, height)
  end = height - (height - leading) % 8
  transpose_whole_bytes(
    edit target,
    to.moved(leading, 0),
    source,
    from.moved(0, leading),
    width,
    end - leading,
  )
  transpose_within_byte(edit target, to, source, from, width, leading)
  transpose_within_byte(
    edit target,
    to.moved(end, 0),
    source,
    from.moved(0, end),
    width,
    height - end,
  )
}

// Each column goes in one byte of the target.
fn transpose_within_byte(
  edit target: [u8],
  to: Rows,
  source: [u8],
  from: Rows,
  width: Size,
  height: Size,
) {
  if height == 0 { return }
  for x in 0..width {
    var column = [u8(0)]
    for y in 0..height {
      at = from.at(y) + x
      column[0] |= ((source[at / 8] <<% (at % 8)) & 0x80) >> y
    }

    copy_within_byte(edit target, to.at(x), column, 0, height)
  }
}

// A tile is split into eight planes. Plane k has every eighth column from column k on, with eight
// rows to a byte. What's left is to transpose each plane's bytes.
fn transpose_whole_bytes(
  edit target: [u8],
  to: Rows,
  source: [u8],
  from: Rows,
  width: Size,
  height: Size,
) {
  var planes = [u8(0); 8 * plane_bytes]
  for left in -(from.start % 8)..width by 8 * tile_bytes {
    right = min(left + 8 * tile_bytes, width)
    for top in 0..height by tile_height {
      groups = min(tile_height, height - top) / 8
      split_into_planes(
        edit planes,
        source,
        from.moved(left, top).in_bytes(),
        (right - left).ceil_div(8),
        groups,
      )
      for plane in 0..8 {
        // The first byte may begin before the first column.
        skipped = Int(left + plane < 0)
        first = left + plane + 8 * skipped
        if first >= right { continue }
        byte_pixels.transpose(
          edit target,
          Rows { start: (to.at(first) + top) / 8, step: to.step },
          planes,
          Rows { start: plane * plane_bytes + skipped, step: tile_bytes },
          (right - first).ceil_div(8),
          groups,
          1,
        )
      }
    }
  }
}

const lanes = tile_bytes / 8

// Transposes each square of 8 by 8 pixels, in `groups` of eight rows of `count` bytes. `from`
// counts bytes.
simd fn split_into_planes(
  edit planes: [u8; 8 * plane_bytes],
  source: [u8],
  from: Rows,
  count: Size,
  groups: Size,
) {
  require count <= tile_bytes, groups <= tile_height / 8

  var here = from.start
  for group in 0..groups {
    var rows = [[u64(0); lanes]; 8]
    for row in 0..8 {
      rows[row] = load_up_to(source, here, count)
      source.prefetch(here + byte_pixels.prefetch_bytes)
      here += from.step
    }

    swap_corners<4>(edit rows, 0x0f0f_0f0f_0f0f_0f0f)
    swap_corners<2>(edit rows, 0x3333_3333_3333_3333)
    swap_corners<1>(edit rows, 0x5555_5555_5555_5555)
    for plane in 0..8 {
      for lane in 0..lanes {
        planes.store_le64(plane * plane_bytes + group * tile_bytes + 8 * lane, rows[plane][lane])
      }
    }
  }
}

// What it returns after the first `count` bytes is never copied out.
inline fn load_up_to(source: [u8], at: Int, count: Size) -> [u64; lanes] {
  if at > source.size - tile_bytes { return load_padded(source[at..at + count]) }
  load_words(source[at..at + tile_bytes])
}

fn load_padded(bytes: [u8]) -> [u64; lanes] {
  var padded = [u8(0); tile_bytes]
  padded[..bytes.size].copy_from(bytes)
  load_words(padded)
}

inline fn load_words(bytes: [u8]) -> [u64; lanes] {
  require bytes.size == tile_bytes

  var words = [u64(0); lanes]
  for lane in 0..lanes { words[lane] = bytes.load_le64(8 * lane) }
  words
}

// Swaps the top right and bottom left quarters of every square whose quarters are `half` wide.
inline fn swap_corners<half>(edit rows: [[u64; lanes]; 8], right_halves: u64) {
  for pair in 0..4 {
    row = pair / half * 2 * half + pair % half
    for lane in 0..lanes {
      difference = (rows[row][lane] ^ (rows[row + half][lane] >> half)) & right_halves
      rows[row][lane] ^= difference
      rows[row + half][lane] ^= difference <<% half
    }
  }
}
