// Works out where a sequence of folds takes each part of a sheet.
//
// The sheet starts front up on a table. A fold is named by an edge: that edge is lifted, and laid
// on the opposite one. The creases divide the sheet into a grid of panels, and the folded packet is
// a stack of them. Its last crease is the spine, and each panel is one leaf of the book.
part proofs/folding

import ./bindery { Dot, Packet }
import ./geometry { Edge, Extent, clockwise_from, opposite }

// Nobody has folded a sheet of paper in half more often than this.
pub const max_folds = 12

pub type Folds = List<Edge> where 1 <= it.size <= max_folds, "has to have from 1 to 12 folds"

// A place in a grid, counted from its top left.
pub data Cell { column: Int, row: Int }

pub data Grid { columns: Int, rows: Int }

pub fn Grid.has(self, cell: Cell) -> Bool { 0 <= cell.column < @columns and 0 <= cell.row < @rows }

// Returns the grid of panels that the folds make of the flat sheet.
pub fn grid_of(folds: [Edge]) -> Grid {
  require folds.size <= max_folds
  claim 1 <= result.columns <= 1 << folds.size and 1 <= result.rows <= 1 << folds.size
  claim result.columns == 1 << folds.count(edge => edge.is_side())
  claim result.rows == 1 << folds.count(edge => not edge.is_side())

  if folds.is_empty() { return Grid { columns: 1, rows: 1 } }
  half = grid_of(folds[1..])
  if folds[0].is_side() {
    Grid { ..half, columns: 2 * half.columns }
  } else {
    Grid { ..half, rows: 2 * half.rows }
  }
}

// Cutting a sheet in two in place of its first folds leaves pieces with panels of the same size.
pub proof fn cutting_keeps_the_panels(sheet: Extent, folds: [Edge], skipped: Int) {
  require 0 <= skipped <= folds.size <= max_folds
  decreases skipped

  spec piece = bindery.cut_down(sheet, folds[..skipped])
  spec pieces = grid_of(folds[..skipped])
  claim piece.width == sheet.width / pieces.columns and piece.height == sheet.height / pieces.rows
  claim piece.width / grid_of(folds[skipped..]).columns == sheet.width / grid_of(folds).columns
  claim piece.height / grid_of(folds[skipped..]).rows == sheet.height / grid_of(folds).rows

  if skipped > 0 {
    cutting_keeps_the_panels(bindery.cut_down(sheet, folds[..1]), folds[1..], skipped - 1)
    halve_first(sheet.width, grid_of(folds[1..]).columns)
    halve_first(sheet.height, grid_of(folds[1..]).rows)
    halve_first(sheet.width, grid_of(folds[1..][..skipped - 1]).columns)
    halve_first(sheet.height, grid_of(folds[1..][..skipped - 1]).rows)
  }
}

// Where one panel is in a packet, and how it lies.
data Spot {
  cell: Cell,
  layer: Int,                 // 0 is the top
  is_mirrored: Bool = false,  // turned over from left to right
  is_flipped: Bool = false,   // turned over from top to bottom
}

// Makes one fold in a packet that is `layers` thick. `half` is the packet's grid afterward.
fn Spot.folded(self, edge: Edge, half: Grid, layers: Int) -> Spot {
  Cell { column, row } = @cell
  (is_lifted, cell) = match edge {
    :right if column >= half.columns => (true, Cell { column: 2 * half.columns - 1 - column, row })
    :left if column < half.columns => (true, Cell { column: half.columns - 1 - column, row })
    :left => (false, Cell { column: column - half.columns, row })
    :bottom if row >= half.rows => (true, Cell { column, row: 2 * half.rows - 1 - row })
    :top if row < half.rows => (true, Cell { column, row: half.rows - 1 - row })
    :top => (false, Cell { column, row: row - half.rows })
    :right | :bottom => (false, @cell)
  }

  if not is_lifted { return Spot { ..self, cell, layer: layers + @layer } }
  Spot {
    cell,
    layer: layers - 1 - @layer,
    is_mirrored: @is_mirrored != edge.is_side(),
    is_flipped: @is_flipped == edge.is_side(),
  }
}

spec fn Spot.is_in(self, grid: Grid, layers: Int) -> Bool {
  grid.has(@cell) and 0 <= @layer < layers
}

// Makes all the folds in a packet that is `layers` thick.
fn follow(spot: Spot, folds: [Edge], layers: Int) -> Spot {
  require layers >= 1, folds.size <= max_folds
  claim if spot.is_in(grid_of(folds), layers) { 0 <= result.layer < layers * leaf_count(folds) }

  if folds.is_empty() { return spot }
  follow(spot.folded(folds[0], grid_of(folds[1..]), layers), folds[1..], 2 * layers)
}

// Returns how many leaves one sheet makes.
pub fn leaf_count(folds: [Edge]) -> Int {
  require folds.size <= max_folds
  claim 1 <= result <= 1 << max_folds

  1 << folds.size
}

// What a panel becomes in the folded sheet.
pub data Leaf {
  index: Int,            // 0 is the sheet's first leaf
  front_is_recto: Bool,  // whether the sheet's front is the leaf's right-hand page
  head: Edge,            // where the top of its pages is, seen from the sheet's front
}

// The edge of the packet that has the last crease, while the packet still lies as it was folded.
pub fn spine_of(folds: [Edge]) -> Edge {
  require not folds.is_empty()

  folds[folds.size - 1]
}

pub fn leaf_at(folds: [Edge], panel: Cell) -> Leaf {
  require 1 <= folds.size <= max_folds
  claim if grid_of(folds).has(panel) { 0 <= result.index < leaf_count(folds) }

  spot = follow(Spot { cell: panel, layer: 0 }, folds, 1)

  // A reader has the spine on the left, and so the head is the next edge clockwise.
  var head = clockwise_from(spine_of(folds))
  if spot.is_mirrored { head = head.mirrored() }
  if spot.is_flipped { head = head.flipped() }
  Leaf { index: spot.layer, front_is_recto: spot.is_mirrored == spot.is_flipped, head }
}

pub proof fn each_panel_is_a_different_leaf(folds: [Edge], a: Cell, b: Cell) {
  require 1 <= folds.size <= max_folds
  require grid_of(folds).has(a), grid_of(folds).has(b), a != b
  claim leaf_at(folds, a).index != leaf_at(folds, b).index

  spots_stay_apart(Spot { cell: a, layer: 0 }, Spot { cell: b, layer: 0 }, folds, 1)
}

proof fn spots_stay_apart(a: Spot, b: Spot, folds: [Edge], layers: Int) {
  require folds.size <= max_folds, layers * leaf_count(folds) <= 1 << max_folds
  require a.is_in(grid_of(folds), layers), b.is_in(grid_of(folds), layers)
  require a.cell != b.cell or a.layer != b.layer
  claim follow(a, folds, layers).layer != follow(b, folds, layers).layer

  if not folds.is_empty() {
    half = grid_of(folds[1..])
    spots_stay_apart(
      a.folded(folds[0], half, layers),
      b.folded(folds[0], half, layers),
      folds[1..],
      2 * layers,
    )
  }
}

// Returns how far a dot is from an edge of the cell, where each is as large as the folded packet.
pub spec fn Cell.distance_to(self, edge: Edge, packet: Packet, x: Int, y: Int) -> Int {
  match edge {
    :top => y - @row * packet.height
    :right => (@column + 1) * packet.width - 1 - x
    :bottom => (@row + 1) * packet.height - 1 - y
    :left => x - @column * packet.width
  }
}

// Real folding makes each panel the leaf that `leaf_at` says, and leaves it upright.
pub proof fn leaves_are_as_paper_folds(
  folds: [Edge],
  packet: Packet,
  layer: Int,
  is_recto: Bool,
  from_spine: Int,
  from_head: Int,
) {
  require 1 <= folds.size <= max_folds

  spec dot = packet.dot_at(spine_of(folds), layer, is_recto, from_spine, from_head)

  require packet.layers == leaf_count(folds), packet.has(dot)

  spec flat = dot.opened(packet, folds)
  spec panel = Cell { column: flat.x / packet.width, row: flat.y / packet.height }
  spec leaf = leaf_at(folds, panel)
  spec spine = if leaf.front_is_recto {
    opposite(clockwise_from(leaf.head))
  } else {
    clockwise_from(leaf.head)
  }

  claim packet.opened(folds).width == grid_of(folds).columns * packet.width
  claim packet.opened(folds).has(flat) and grid_of(folds).has(panel)
  claim leaf.index == layer and flat.is_face_up == (leaf.front_is_recto == is_recto)
  claim panel.distance_to(leaf.head, packet, flat.x, flat.y) == from_head
  claim panel.distance_to(spine, packet, flat.x, flat.y) == from_spine

  opening_makes_the_grid(packet, folds, 1)
  opening_stays_inside(dot, packet, folds, 1)
  part_of(flat.x, packet.width, grid_of(folds).columns)
  part_of(flat.y, packet.height, grid_of(folds).rows)
  folding_undoes_opening(dot, packet, folds, 1, Spot { cell: panel, layer: 0 })
}

// A length is made of equal parts, and `at` is in one of them.
pub proof fn part_of(at: Int, size: Int, count: Int) {
  require size >= 1, 0 <= at < count * size

  spec index = at / size
  claim 0 <= index < count and index * size <= at < (index + 1) * size
  claim (count * size - 1 - at) / size == count - 1 - index
}
