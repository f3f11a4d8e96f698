fn read(file: [u8]) -> Header { read_header(file, file.size) }

fn header(color: Color, max_value: MaxValue, width: Pixels, height: Pixels) -> Header {
  Header { format: Format { color, max_value }, extent: Extent { width, height } }
}

test "each kind of file is read" {
  expect read("P4 9 2\nabcd") == header(:bilevel, 1, 9, 2)
  expect read("P5\n2 1\n256\nabcd") == header(:gray, 256, 2, 1)
  expect read("P6\n1 1\n255\nabc") == header(:rgb, 255, 1, 1)
  expect read("P7\nHEIGHT 1\nWIDTH 2\nDEPTH 1\nMAXVAL 255\nTUPLTYPE GRAYSCALE\nENDHDR\nab")
    == header(:gray, 255, 2, 1)
}

test "comments are skipped, but pixels that look like spaces or comments aren't" {
  expect read("P5 # made by\n# someone\n3#wide\n 1\n255\n #\n") == header(:gray, 255, 3, 1)
}

test "a damaged file is refused" {
  expect read("") fails Problem.not_netpbm
  expect read("P2 1 1 255\n7") fails Problem.not_netpbm
  expect read("P5 1 -1 255\na") fails Problem.bad_header
  expect read("P5 1 1 65536\naa") fails Problem.bad_header
  expect read("P5 0 1 255\n") fails Problem.bad_size
  expect read("P5 16777217 1 255\n") fails Problem.bad_size
  expect read("P5 2 1 25") fails Problem.cut_short
  expect read("P5 2 1 255\na") fails Problem.cut_short
  expect read("P5 2 1 255\nabc") fails Problem.extra_bytes
  expect read(
    "P7\nWIDTH 1\nHEIGHT 1\nDEPTH 4\nMAXVAL 255\nTUPLTYPE RGB_ALPHA\nENDHDR\nabcd"
  ) fails Problem.bad_color
}

test "a header that's written reads back" (color: Color, max_value: MaxValue, extent: Extent) {
  if extent.width == 0 or extent.height == 0 { return }
  written =
    header(color, if color is :bilevel { 1 } else { max_value }, extent.width, extent.height)
  text = written.text()
  expect read_header(text, text.size + written.pixel_bytes()) == written
}

test "bare paper is white" {
  expect Format { color: :bilevel, max_value: 1 }.paper() == [0]
  expect Format { color: :cmyk, max_value: 255 }.paper() == [0]
  expect Format { color: :rgb, max_value: 255 }.paper() == [255]
  expect Format { color: :gray, max_value: 1023 }.paper() == [3, 255]
}
