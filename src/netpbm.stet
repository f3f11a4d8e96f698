// The headers of binary Netpbm files: PBM, PGM, PPM and PAM. Rows of pixels follow a header, from
// the top down, and each is padded to a whole byte.

import ./geometry { Extent, Pixels }

// `tuple_type` is what a PAM file calls it. PAM's own black and white has a byte for each pixel,
// and isn't supported.
pub table Color | channels: Channels | extension: Str | tuple_type: Str? | description: Str {
  bilevel       | 1                  | "pbm"          | none             | "black and white"
  gray          | 1                  | "pgm"          | "GRAYSCALE"      | "gray"
  rgb           | 3                  | "ppm"          | "RGB"            | "RGB"
  cmyk          | 4                  | "pam"          | "CMYK"           | "CMYK"
}

type Channels = Int where 1 <= it <= 4
pub type MaxValue = Int where 1 <= it <= 65_535

pub data Format { color: Color, max_value: MaxValue }

pub fn Format.pixel_bits(self) -> Int {
  claim 1 <= result <= 64
  claim if @color is :bilevel { result == 1 } else { result is 8 | 16 | 24 | 32 | 48 | 64 }

  if @color is :bilevel {
    1
  } else {
    @color.channels * if @max_value > 255 { 16 } else { 8 }
  }
}

// Returns a byte of a row of bare paper.
pub spec fn Format.paper_byte(self, at: Int) -> u8 {
  if @color is :bilevel | :cmyk { return 0 }
  u8(if @max_value > 255 and at % 2 == 0 { @max_value / 256 } else { @max_value % 256 })
}

pub spec fn Format.is_paper(self, sample: [u8]) -> Bool {
  sample.size == (if @color is :gray | :rgb and @max_value > 255 { 2 } else { 1 })
    and sample[0] == @paper_byte(0)
    and sample[sample.size - 1] == @paper_byte(1)
}

// Returns the bytes that, repeated, leave the paper bare. PBM and CMYK count ink, and the others
// count light.
pub fn Format.paper(self) -> List<u8> {
  claim @is_paper(result)

  if @color is :bilevel | :cmyk { return [0] }
  if @max_value > 255 { copy u16(@max_value).be_bytes()[..] } else { [u8(@max_value)] }
}

// Returns the bytes that, repeated, make a row solid black. In CMYK that's black ink alone.
pub fn Format.black(self) -> List<u8> {
  match @color {
    :bilevel => [0xff]
    :gray | :rgb => [0]
    :cmyk if @max_value > 255 => [0, 0, 0, 0, 0, 0, u8(@max_value / 256), u8(@max_value % 256)]
    :cmyk => [0, 0, 0, u8(@max_value)]
  }
}

pub data Header { format: Format, extent: Extent }

pub fn Header.row_bytes(self) -> Size { (@extent.width * @format.pixel_bits() + 7) / 8 }

pub fn Header.pixel_bytes(self) -> Size { @row_bytes() * @extent.height }

pub fn Header.text(self) -> Text {
  Extent { width, height } = @extent
  max_value = @format.max_value
  match @format.color {
    :bilevel => "P4\n{width} {height}\n"
    :gray => "P5\n{width} {height}\n{max_value}\n"
    :rgb => "P6\n{width} {height}\n{max_value}\n"
    :cmyk => {
      "P7\nWIDTH {width}\nHEIGHT {height}\nDEPTH 4\nMAXVAL {max_value}\nTUPLTYPE CMYK\nENDHDR\n"
    }
  }
}

pub table Problem | message: Str {
  not_netpbm      | "it isn't a binary PBM, PGM, PPM or PAM file"
  bad_header      | "its header is damaged"
  bad_size        | "its width and height have to be from 1 to 16,777,216"
  bad_color       | "a PAM file has to be GRAYSCALE, RGB or CMYK, with no alpha"
  cut_short       | "it's cut short"
  extra_bytes     | "it has more than one image's worth of bytes"
}

// Reads the header of a file of `file_size` bytes that begins with `start`, and checks that exactly
// its pixels follow. Fails with `cut_short` if `start` doesn't have all of the header.
pub fn read_header(start: [u8], file_size: Size) -> Header {
  claim never panics

  magic = start.slice(0, 2) else fail Problem.not_netpbm
  var fields = Fields { rest: start[2..] }
  header = match magic {
    ['P', '4'] => fields.classic_header(:bilevel)
    ['P', '5'] => fields.classic_header(:gray)
    ['P', '6'] => fields.classic_header(:rgb)
    ['P', '7'] => fields.pam_header()
    else => fail Problem.not_netpbm
  }

  after_header = file_size - (start.size - fields.rest.size)
  if after_header < header.pixel_bytes() { fail Problem.cut_short }
  if after_header > header.pixel_bytes() { fail Problem.extra_bytes }
  header
}

type Fields { rest: [u8] }

const word_ends = ascii_set(" \t\r\n\u{b}\u{c}#")
const line_ends = ascii_set("\r\n")

// Skips one space, or a comment with its line's end. Nothing more comes before the pixels, whose
// first byte may look like a space too.
fn Fields.skip_separator(edit self) {
  first = @rest.first() else fail Problem.cut_short
  last = if first == '#' { @rest.find_in(line_ends) else fail Problem.cut_short } else { 0 }
  @rest = @rest[last + 1..]
}

fn Fields.word(edit self) -> List<u8> {
  while @rest.first() is some(byte) and word_ends.has(byte) { @skip_separator() }
  size = @rest.find_in(word_ends) else fail Problem.cut_short
  word = copy @rest[..size]
  @rest = @rest[size..]
  @skip_separator()
  word
}

fn Fields.number(edit self) -> Int { @word().parse_digits(10) else fail Problem.bad_header }

fn header_of(color: Color, width: Int, height: Int, max_value: Int) -> Header {
  if width == 0 or height == 0 { fail Problem.bad_size }
  Header {
    format: Format { color, max_value: MaxValue.of(max_value) else fail Problem.bad_header },
    extent: Extent {
      width: Pixels.of(width) else fail Problem.bad_size,
      height: Pixels.of(height) else fail Problem.bad_size,
    },
  }
}

fn Fields.classic_header(edit self, color: Color) -> Header {
  width = @number()
  height = @number()
  header_of(color, width, height, if color is :bilevel { 1 } else { @number() })
}

fn Fields.pam_header(edit self) -> Header {
  var width = 0, height = 0, depth = 0, max_value = 0, tuple_type = List<u8>()
  loop {
    match @word().utf8_lossy() {
      "WIDTH" => width = @number()
      "HEIGHT" => height = @number()
      "DEPTH" => depth = @number()
      "MAXVAL" => max_value = @number()
      "TUPLTYPE" => tuple_type = @word()
      "ENDHDR" => break
      else => fail Problem.bad_header
    }
  }

  for color in Color.all {
    if color.tuple_type is some(name) and name.bytes == tuple_type and color.channels == depth {
      return header_of(color, width, height, max_value)
    }
  }

  fail Problem.bad_color
}
