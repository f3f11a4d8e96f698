// A model of real paper, for tests. It folds, nests and cuts the printed pixels themselves, and
// shares none of the program's arithmetic.
import ./geometry { Edge }
import ./pictures { Picture }

// Both faces are as seen from above the table, so `down` is seen through the paper.
data Layer { up: Picture, down: Picture }

// The top layer is first.
pub type Packet { layers: List<Layer> }

// Lays a sheet front up. Its back is as seen after turning it over from left to right.
pub fn printed(front: Picture, back: Picture) -> Packet {
  Packet { layers: [Layer { up: front, down: back.mirrored() }] }
}

pub fn Packet.width(self) -> Int { @layers[0].up.width() }

pub fn Packet.height(self) -> Int { @layers[0].up.height() }

pub fn Packet.turned_clockwise(self, quarters: Int) -> Packet {
  layers = @layers.map(layer => {
    Layer { up: layer.up.turned_clockwise(quarters), down: layer.down.turned_clockwise(quarters) }
  })

  Packet { layers }
}

pub table quarters_to_the_left(edge: Edge) -> Int {
  :left   => 0
  :bottom => 1
  :right  => 2
  :top    => 3
}

// Lifts an edge, and lays it on the opposite one.
pub fn Packet.folded(self, edge: Edge) -> Packet {
  quarters = quarters_to_the_left(edge)
  @turned_clockwise(quarters).folded_from_the_left().turned_clockwise((4 - quarters) % 4)
}

fn Packet.folded_from_the_left(self) -> Packet {
  require @width() % 2 == 0

  (half, height) = (@width() / 2, @height())
  lifted = @layers.reversed().map(layer => {
    left = layer.crop(0, 0, half, height)
    Layer { up: left.down.mirrored(), down: left.up.mirrored() }
  })

  Packet { layers: lifted + @layers.map(layer => layer.crop(half, 0, half, height)) }
}

fn Layer.crop(self, left: Int, top: Int, width: Int, height: Int) -> Layer {
  Layer { up: @up.crop(left, top, width, height), down: @down.crop(left, top, width, height) }
}

// Opens the packet at its middle, and lays another in it.
pub fn Packet.around(self, inner: Packet) -> Packet {
  middle = @layers.size / 2
  Packet { layers: @layers[..middle] + inner.layers + @layers[middle..] }
}

// Cuts a section whose spine is on the left, and returns its pages as a reader sees them. Each leaf
// starts further out than the one around it, by `thickness` pixels.
pub fn Packet.trimmed(self, width: Int, head: Int, height: Int, thickness: F64) -> List<Picture> {
  var pages = List<Picture>()
  for index, layer in @layers {
    around = min(index, @layers.size - 1 - index)
    pushed_out = (F64(around) * thickness).round().to_int() else panic("it's a small number")
    leaf = layer.crop(0, head, width - pushed_out, height)
    pages.push(leaf.up)
    pages.push(leaf.down.mirrored())
  }

  pages
}

// Stacks the sections, and gives them all the same cuts.
pub fn sewn(
  sections: [Packet],
  width: Int,
  head: Int,
  height: Int,
  thickness: F64,
) -> List<Picture> {
  sections.flat_map(section => section.trimmed(width, head, height, thickness))
}
