// Vector code that moves pixels of one bit. Every address here counts bits, and a byte's first
// pixel is its highest bit.
import ./byte_pixels { Rows }

// Copies `count` pixels, and leaves the target's others alone, even in the same byte.
pub simd fn copy_row(edit target: [u8], to: Size, source: [u8], from: Size, count: Size) {
  leading = min((8 - to % 8) % 8, count)
  if leading > 0 { copy_within_byte(edit target, to, source, from, leading) }

  whole = (count - leading) / 8
  (first_to, first_from) = ((to + leading) / 8, (from + leading) / 8)
  shift = (from + leading) % 8
  edit middle = target[first_to..first_to + whole]
  if shift == 0 {
    middle.copy_from(source[first_from..first_from + whole])
  } else {
    bytes = source[first_from..first_from + whole + 1]
    for i in 0..whole {
      middle[i] = (bytes[i] <<% shift) | (bytes[i + 1] >> (8 - shift))
    }
  }

  done = leading + 8 * whole
  if done < count {
    copy_within_byte(edit target, to + done, source, from + done, count - done)
  }
}

// The pixels go in one byte of the target, but may come from two of the source.
inline fn copy_within_byte(edit target: [u8], to: Size, source: [u8], from: Size, count: Size) {
  require 1 <= count <= 8 - to % 8

  pair = (u16(source[from / 8]) << 8) | u16(source[(from + count - 1) / 8])
  pixels = u8((pair <<% (from % 8)) >> 8) >> (to % 8)
  mask = (u8(0xff) <<% (8 - count)) >> (to % 8)
  target[to / 8] = (target[to / 8] & ~mask) | (pixels & mask)
}

// Copies rows of `width` pixels, each with its last pixel first.
pub fn reverse_rows(
  edit target: [u8],
  to: Rows,
  source: [u8],
  from: Rows,
  width: Size,
  height: Size,
) {
  var reversed = List<u8>()
  for y in 0..height {
    end = from.at(y) + width
    bytes = source[from.at(y) / 8..end.ceil_div(8)]
    reversed.grow_to(bytes.size, 0)
    reverse_bytes_and_bits(edit reversed[..bytes.size], bytes)
    copy_row(edit target, to.at(y), reversed, end.round_up(8) - end, width)
  }
}

simd fn reverse_bytes_and_bits(edit target: [u8], source: [u8]) {
  require target.size == source.size

  for i in 0..source.size { target[i] = reverse_bits(source[source.size - 1 - i]) }
}

inline fn reverse_bits(byte: u8) -> u8 {
  claim every bit in 0..8 { (result >> bit) & 1 == (byte >> (7 - bit)) & 1 }

  nibbles = (byte >> 4) | (byte <<% 4)
  pairs = ((nibbles >> 2) & 0x33) | ((nibbles & 0x33) << 2)
  ((pairs >> 1) & 0x55) | ((pairs & 0x55) << 1)
}

// A tile is eight squares of 64 by 64 pixels, side by side, with one in each lane of a vector. Its
// rows are then as long as a cache line.
const lanes = 8
pub const tile_width = 64 * lanes
const prefetch_rows = 24

// Copies each of the source's `width` columns of `height` pixels to a row of the target.
pub fn transpose(edit target: [u8], to: Rows, source: [u8], from: Rows, width: Size, height: Size) {
  // The columns are collected here, and then shifted into place. Where a tile hangs over the
  // source's edge, what it has left from before is never copied out.
  column_bytes = height.round_up(64) / 8
  var columns = List.filled(tile_width * column_bytes, u8(0)), tile = [u8(0); 8 * tile_width]

  for left in 0..width by tile_width {
    count = min(tile_width, width - left)
    for top in 0..height by 64 {
      for row in 0..min(64, height - top) {
        // The rows are too far apart for the processor to see them coming.
        ahead = (from.at(top + row + prefetch_rows) + left) / 8
        source.prefetch(ahead)
        source.prefetch(ahead + tile_width / 8)
        copy_row(edit tile, row * tile_width, source, from.at(top + row) + left, count)
      }

      transpose_tile(edit columns, Rows { start: top / 8, step: column_bytes }, tile)
    }

    for x in 0..count {
      copy_row(edit target, to.at(left + x), columns, 8 * x * column_bytes, height)
    }
  }
}

// Writes each of the tile's columns as eight bytes. `to` counts bytes.
//
// In a little-endian word, pixel i is bit i ^ 7. Numbering the rows in the same way saves swapping
// any bytes.
simd fn transpose_tile(edit target: [u8], to: Rows, tile: [u8; 8 * tile_width]) {
  var words = [[u64(0); lanes]; 64]
  for row in 0..64 {
    for lane in 0..lanes {
      words[row ^ 7][lane] = tile.load_le64(8 * (row * lanes + lane))
    }
  }

  swap_corners<32>(edit words, 0x0000_0000_ffff_ffff)
  swap_corners<16>(edit words, 0x0000_ffff_0000_ffff)
  swap_corners<8>(edit words, 0x00ff_00ff_00ff_00ff)
  swap_corners<4>(edit words, 0x0f0f_0f0f_0f0f_0f0f)
  swap_corners<2>(edit words, 0x3333_3333_3333_3333)
  swap_corners<1>(edit words, 0x5555_5555_5555_5555)

  for column in 0..tile_width {
    target.store_le64(to.at(column), words[(column % 64) ^ 7][column / 64])
  }
}

// Swaps the two off-diagonal quarters of every square whose quarters are `half` wide.
inline fn swap_corners<half>(edit words: [[u64; lanes]; 64], low_halves: u64) {
  for pair in 0..32 {
    row = pair / half * 2 * half + pair % half
    for lane in 0..lanes {
      difference = ((words[row][lane] >> half) ^ words[row + half][lane]) & low_halves
      words[row][lane] ^= difference <<% half
      words[row + half][lane] ^= difference
    }
  }
}
