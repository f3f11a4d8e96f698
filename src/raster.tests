import ./geometry { Edge, Extent }
import ./pictures { Kind, Picture, noise }

// How much of a bitmap is on each side of the part that's used.
type Gap = Int where 0 <= it <= 17
data Gaps { left: Gap, top: Bool, right: Gap, bottom: Bool }

// Returns a bitmap that has a part of the given size, and where that is.
fn around(kind: Kind, width: Int, height: Int, gaps: Gaps, seed: u64) -> (Picture, Rect) {
  top = Int(gaps.top)
  part = Rect { left: gaps.left, top, right: gaps.left + width, bottom: top + height }
  (noise(kind, part.right + gaps.right, part.bottom + Int(gaps.bottom), seed), part)
}

fn header_of(picture: Picture, kind: Kind) -> Header {
  Header {
    format: kind.format,
    extent: Extent { width: picture.width(), height: picture.height() },
  }
}

// Compares all of the canvas, so a stray write shows too.
fn matches_plain(kind: Kind, head: Edge, width: Int, height: Int, from: Gaps, to: Gaps) -> Bool {
  (page, source) = around(kind, width, height, from, 1)
  quarters = match head {
    :top => 0
    :right => 1
    :bottom => 2
    :left => 3
  }

  turned = page.crop(source.left, source.top, width, height).turned_clockwise(quarters)
  (canvas, target) = around(kind, turned.width(), turned.height(), to, 2)
  var expected = copy canvas
  expected.paste(turned, target.left, target.top)

  var actual = canvas.bytes(kind)
  placement = Placement { source, head, target }
  place(edit actual, header_of(canvas, kind), page.bytes(kind), header_of(page, kind), placement)
  actual == expected.bytes(kind)
}

type Span = Int where 1 <= it <= 40

test "any part lands as in the plain version" (
  kind: Kind,
  head: Edge,
  width: Span,
  height: Span,
  from: Gaps,
  to: Gaps,
) {
  expect matches_plain(kind, head, width, height, from, to)
}

test "sizes around a vector's are right, at the very ends of the buffers" {
  no_gaps = Gaps { left: 0, top: false, right: 0, bottom: false }
  (kind, head) = (each(Kind.all), each(Edge.all))
  for width in [1, 2, 3, 4, 5, 8, 15, 16, 17, 33] {
    for height in [1, 3, 4, 16, 19] {
      expect matches_plain(kind, head, width, height, no_gaps, no_gaps)
    }
  }
}

test "single bits are right at every pair of offsets" {
  (head, from_left, to_left) = (each(Edge.all), each(0..8), each(0..8))
  from = Gaps { left: from_left, top: false, right: 0, bottom: false }
  to = Gaps { left: to_left, top: false, right: 3, bottom: false }
  for size in [1, 5, 8, 9, 23] { expect matches_plain(:bilevel, head, size, size, from, to) }
}

test "single bits are right across tiles" {
  gaps = Gaps { left: 3, top: true, right: 0, bottom: false }
  (width, height) =
    each((512, 64), (513, 65), (1100, 3), (70, 300), (256, 7), (300, 530), (9, 1100))
  expect matches_plain(:bilevel, each(Edge.all), width, height, gaps, Gaps { ..gaps, left: 6 })
}

test "bare paper is white at an unusual depth too" {
  var canvas = [u8(7); 4]
  format = Format { color: :gray, max_value: 1023 }
  clear_around(edit canvas, Header { format, extent: Extent { width: 2, height: 1 } }, [])
  expect canvas == [3, 255, 3, 255]
}

test "long rows of single bits are right at every pair of offsets" {
  (head, from_left, to_left) = (each(Edge.top, Edge.bottom), each(0..8), each(0..8))
  from = Gaps { left: from_left, top: false, right: 0, bottom: false }
  to = Gaps { ..from, left: to_left }
  for width in [256, 263, 600] { expect matches_plain(:bilevel, head, width, 1, from, to) }
}

test "just the area is made black" (kind: Kind, width: Span, height: Span, gaps: Gaps) {
  (canvas, area) = around(kind, width, height, gaps, 1)
  var expected = copy canvas, actual = canvas.bytes(kind)
  expected.paste(pictures.solid_black(kind, width, height), area.left, area.top)
  blacken(edit actual, header_of(canvas, kind), area)
  expect actual == expected.bytes(kind)
}

fn black_pixel(format: Format) -> List<u8> {
  header = Header { format, extent: Extent { width: 1, height: 1 } }
  var canvas = List.filled(header.pixel_bytes(), u8(7))
  blacken(edit canvas, header, header.extent.rect())
  canvas
}

test "black ink is full at an unusual depth too" {
  expect black_pixel(Format { color: :cmyk, max_value: 100 }) == [0, 0, 0, 100]
  expect black_pixel(Format { color: :cmyk, max_value: 256 }) == [0, 0, 0, 0, 0, 0, 1, 0]
  expect black_pixel(Format { color: :gray, max_value: 1 }) == [0]
}
