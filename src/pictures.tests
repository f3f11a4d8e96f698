// The plain version of a bitmap, for tests. It has a number for each pixel, and shares none of the
// program's code for moving them.
import random
import ./netpbm { Format }

pub data Picture { rows: List<List<u64>> }

pub fn Picture.width(self) -> Int { @rows[0].size }

pub fn Picture.height(self) -> Int { @rows.size }

// Each size of pixel.
pub table Kind | bits: Int | format: Format {
  bilevel      | 1         | Format { color: :bilevel, max_value: 1 }
  gray8        | 8         | Format { color: :gray, max_value: 255 }
  gray16       | 16        | Format { color: :gray, max_value: 65_535 }
  rgb8         | 24        | Format { color: :rgb, max_value: 255 }
  rgb16        | 48        | Format { color: :rgb, max_value: 65_535 }
  cmyk8        | 32        | Format { color: :cmyk, max_value: 255 }
  cmyk16       | 64        | Format { color: :cmyk, max_value: 65_535 }
}

pub fn noise(kind: Kind, width: Int, height: Int, seed: u64) -> Picture {
  var rng = random.new(seed), rows = List<List<u64>>()
  for _ in 0..height {
    var row = List<u64>()
    for _ in 0..width {
      word = (u64(rng.below(1 << 32)) << 32) | u64(rng.below(1 << 32))
      row.push(word >> (64 - kind.bits))
    }

    rows.push(row)
  }

  Picture { rows }
}

// Returns the pixels as a Netpbm file has them.
pub fn Picture.bytes(self, kind: Kind) -> List<u8> {
  var bytes = List<u8>()
  for row in @rows {
    for x, pixel in row {
      if kind is :bilevel {
        if x % 8 == 0 { bytes.push(0) }
        bytes[bytes.size - 1] |= u8(pixel) << (7 - x % 8)
      } else {
        bytes.extend(pixel.be_bytes()[8 - kind.bits / 8..])
      }
    }
  }

  bytes
}

pub fn Picture.crop(self, left: Int, top: Int, width: Int, height: Int) -> Picture {
  Picture { rows: @rows[top..top + height].map(row => copy row[left..left + width]) }
}

pub fn Picture.paste(edit self, other: Picture, left: Int, top: Int) {
  for y, row in other.rows {
    for x, pixel in row { @rows[top + y][left + x] = pixel }
  }
}

// Each column, read from the bottom up, becomes a row.
pub fn Picture.turned_clockwise(self, quarters: Int) -> Picture {
  if quarters == 0 { return self }
  rows = List.filled_by(@width(), x => @rows.map(row => row[x]).reversed())
  Picture { rows }.turned_clockwise(quarters - 1)
}

pub fn Picture.mirrored(self) -> Picture { Picture { rows: @rows.map(row => row.reversed()) } }

pub fn bare_paper(kind: Kind, width: Int, height: Int) -> Picture {
  white: u64 = if kind is :bilevel | :cmyk8 | :cmyk16 { 0 } else { (u64(1) << kind.bits) - 1 }
  Picture { rows: List.filled(height, List.filled(width, white)) }
}

// The last of CMYK's four channels is black.
pub fn solid_black(kind: Kind, width: Int, height: Int) -> Picture {
  black: u64 = match kind {
    :bilevel => 1
    :cmyk8 => 0xff
    :cmyk16 => 0xffff
    else => 0
  }

  Picture { rows: List.filled(height, List.filled(width, black)) }
}

// Reads a Netpbm file that's known to have this kind and size. Its pixels are its last bytes.
pub fn from_file(file: [u8], kind: Kind, width: Int, height: Int) -> Picture {
  row_bytes = (width * kind.bits).ceil_div(8)
  rows = file.last_items(row_bytes * height)
    .chunks(row_bytes)
    .map(row => { List.filled_by(width, x => pixel_in(row, kind, x)) })
  Picture { rows }
}

fn pixel_in(row: [u8], kind: Kind, x: Int) -> u64 {
  if kind is :bilevel { return u64((row[x / 8] >> (7 - x % 8)) & 1) }
  var pixel: u64 = 0
  for byte in row[x * kind.bits / 8..(x + 1) * kind.bits / 8] { pixel = (pixel << 8) | u64(byte) }
  pixel
}
