// Vector code that moves pixels of one bit. Every address here counts bits, and a byte's first
// pixel is its highest bit.
import ./byte_pixels { Rows }

// Copies `count` pixels, and leaves the target's others alone, even in the same byte.
pub simd fn copy_row(edit target: [u8], to: Size, source: [u8], from: Size, count: Size) {
  leading = min((8 - to % 8) % 8, count)
  if leading > 0 { copy_within_byte(edit target, to, source, from, leading) }

  whole = (count - leading) / 8
  (first_to, first_from) = ((to + leading) / 8, (from + leading) / 8)
  shift = (from + leading) % 8
  edit middle = target[first_to..first_to + whole]
  if shift == 0 {
    middle.copy_from(source[first_from..first_from + whole])
  } else {
    bytes = source[first_from..first_from + whole + 1]
    for i in 0..whole {
      middle[i] = (bytes[i] <<% shift) | (bytes[i + 1] >> (8 - shift))
    }
  }

  done = leading + 8 * whole
  if done < count {
    copy_within_byte(edit target, to + done, source, from + done, count - done)
  }
}

// The pixels go in one byte of the target, but may come from two of the source.
inline fn copy_within_byte(edit target: [u8], to: Size, source: [u8], from: Size, count: Size) {
  require 1 <= count <= 8 - to % 8

  pair = (u16(source[from / 8]) << 8) | u16(source[(from + count - 1) / 8])
  pixels = u8((pair <<% (from % 8)) >> 8) >> (to % 8)
  mask = (u8(0xff) <<% (8 - count)) >> (to % 8)
  target[to / 8] = (target[to / 8] & ~mask) | (pixels & mask)
}

// Copies rows of `width` pixels, each with its last pixel first.
pub fn reverse_rows(
  edit target: [u8],
  to: Rows,
  source: [u8],
  from: Rows,
  width: Size,
  height: Size,
) {
  var reversed = List<u8>()
  for y in 0..height {
    end = from.at(y) + width
    bytes = source[from.at(y) / 8..end.ceil_div(8)]
    reversed.grow_to(bytes.size, 0)
    reverse_bytes_and_bits(edit reversed[..bytes.size], bytes)
    copy_row(edit target, to.at(y), reversed, end.round_up(8) - end, width)
  }
}

simd fn reverse_bytes_and_bits(edit target: [u8], source: [u8]) {
  require target.size == source.size

  for i in 0..source.size { target[i] = reverse_bits(source[source.size - 1 - i]) }
}

inline fn reverse_bits(byte: u8) -> u8 {
  claim every bit in 0..8 { (result >> bit) & 1 == (byte >> (7 - bit)) & 1 }

  nibbles = (byte >> 4) | (byte <<% 4)
  pairs = ((nibbles >> 2) & 0x33) | ((nibbles & 0x33) << 2)
  ((pairs >> 1) & 0x55) | ((pairs & 0x55) << 1)
}

// A tile fits in the fastest cache, and each of its columns becomes a vector.
pub const tile_height = 256
const tile_bytes = 32
const plane_bytes = tile_bytes * tile_height / 8

// Copies each of the source's `width` columns of `height` pixels to a row of the target. Both
// bitmaps' rows are a whole number of bytes apart.
pub fn transpose(edit target: [u8], to: Rows, source: [u8], from: Rows, width: Size, height: Size) {
  require to.step % 8 == 0, from.step % 8 == 0

  // Between a few rows at each end, every eight rows make whole bytes, so nothing has to be
  // shifted.
  leading = min((8 - to.start % 8) % 8, height)
  end = height - (height - leading) % 8
  transpose_whole_bytes(
    edit target,
    to.moved(leading, 0),
    source,
    from.moved(0, leading),
    width,
    end - leading,
  )
  transpose_within_byte(edit target, to, source, from, width, leading)
  transpose_within_byte(
    edit target,
    to.moved(end, 0),
    source,
    from.moved(0, end),
    width,
    height - end,
  )
}

// Each column goes in one byte of the target.
fn transpose_within_byte(
  edit target: [u8],
  to: Rows,
  source: [u8],
  from: Rows,
  width: Size,
  height: Size,
) {
  if height == 0 { return }
  for x in 0..width {
    var column = [u8(0)]
    for y in 0..height {
      at = from.at(y) + x
      column[0] |= ((source[at / 8] <<% (at % 8)) & 0x80) >> y
    }

    copy_within_byte(edit target, to.at(x), column, 0, height)
  }
}

// A tile is split into eight planes. Plane k has every eighth column from column k on, with eight
// rows to a byte. What's left is to transpose each plane's bytes.
fn transpose_whole_bytes(
  edit target: [u8],
  to: Rows,
  source: [u8],
  from: Rows,
  width: Size,
  height: Size,
) {
  var planes = [u8(0); 8 * plane_bytes]
  for left in -(from.start % 8)..width by 8 * tile_bytes {
    right = min(left + 8 * tile_bytes, width)
    for top in 0..height by tile_height {
      groups = min(tile_height, height - top) / 8
      split_into_planes(
        edit planes,
        source,
        from.moved(left, top).in_bytes(),
        (right - left).ceil_div(8),
        groups,
      )
      for plane in 0..8 {
        // The first byte may begin before the first column.
        skipped = Int(left + plane < 0)
        first = left + plane + 8 * skipped
        if first >= right { continue }
        byte_pixels.transpose(
          edit target,
          Rows { start: (to.at(first) + top) / 8, step: to.step },
          planes,
          Rows { start: plane * plane_bytes + skipped, step: tile_bytes },
          (right - first).ceil_div(8),
          groups,
          1,
        )
      }
    }
  }
}

const lanes = tile_bytes / 8

// Transposes each square of 8 by 8 pixels, in `groups` of eight rows of `count` bytes. `from`
// counts bytes.
simd fn split_into_planes(
  edit planes: [u8; 8 * plane_bytes],
  source: [u8],
  from: Rows,
  count: Size,
  groups: Size,
) {
  require count <= tile_bytes, groups <= tile_height / 8

  var here = from.start
  for group in 0..groups {
    var rows = [[u64(0); lanes]; 8]
    for row in 0..8 {
      rows[row] = load_up_to(source, here, count)
      source.prefetch(here + byte_pixels.prefetch_bytes)
      here += from.step
    }

    swap_corners<4>(edit rows, 0x0f0f_0f0f_0f0f_0f0f)
    swap_corners<2>(edit rows, 0x3333_3333_3333_3333)
    swap_corners<1>(edit rows, 0x5555_5555_5555_5555)
    for plane in 0..8 {
      for lane in 0..lanes {
        planes.store_le64(plane * plane_bytes + group * tile_bytes + 8 * lane, rows[plane][lane])
      }
    }
  }
}

// What it returns after the first `count` bytes is never copied out.
inline fn load_up_to(source: [u8], at: Int, count: Size) -> [u64; lanes] {
  if at > source.size - tile_bytes { return load_padded(source[at..at + count]) }
  load_words(source[at..at + tile_bytes])
}

fn load_padded(bytes: [u8]) -> [u64; lanes] {
  var padded = [u8(0); tile_bytes]
  padded[..bytes.size].copy_from(bytes)
  load_words(padded)
}

inline fn load_words(bytes: [u8]) -> [u64; lanes] {
  require bytes.size == tile_bytes

  var words = [u64(0); lanes]
  for lane in 0..lanes { words[lane] = bytes.load_le64(8 * lane) }
  words
}

// Swaps the top right and bottom left quarters of every square whose quarters are `half` wide.
inline fn swap_corners<half>(edit rows: [[u64; lanes]; 8], right_halves: u64) {
  for pair in 0..4 {
    row = pair / half * 2 * half + pair % half
    for lane in 0..lanes {
      difference = (rows[row][lane] ^ (rows[row + half][lane] >> half)) & right_halves
      rows[row][lane] ^= difference
      rows[row + half][lane] ^= difference <<% half
    }
  }
}
