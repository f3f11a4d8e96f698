// What real paper does when the guide is followed. It's only used in proofs, and shares none of the
// program's arithmetic.
//
// The program works forward from a sheet's panels. This works backward from what a reader sees: it
// takes the book apart, and unfolds a sheet, to find where a dot of ink was printed.
import ./geometry { Edge, Extent }

// Returns what's left of a sheet once it's been cut in two in place of each of these folds. Part of
// a pixel is wasted.
pub spec fn cut_down(sheet: Extent, skipped: [Edge]) -> Extent {
  first = skipped.first() else return sheet
  half = match first {
    :left | :right => Extent { ..sheet, width: sheet.width / 2 }
    :top | :bottom => Extent { ..sheet, height: sheet.height / 2 }
  }

  cut_down(half, skipped[1..])
}

// A packet of paper on the table, in any units.
pub spec data Packet { width: Int, height: Int, layers: Int }

// A dot of ink in a packet, measured from its top left as it's seen from above. Layer 0 is on top.
pub spec data Dot { x: Int, y: Int, layer: Int, is_face_up: Bool }

pub spec fn Packet.has(self, dot: Dot) -> Bool {
  0 <= dot.x < @width and 0 <= dot.y < @height and 0 <= dot.layer < @layers
}

// Returns the packet as it was before a fold.
pub spec fn Packet.unfolded(self, edge: Edge) -> Packet {
  match edge {
    :left | :right => Packet { ..self, width: 2 * @width, layers: @layers / 2 }
    :top | :bottom => Packet { ..self, height: 2 * @height, layers: @layers / 2 }
  }
}

// Returns where a dot of the packet was before a fold. The upper half of the layers were lifted
// from that edge and swung over the crease, so they're face down and in reverse order.
pub spec fn Dot.unfolded(self, packet: Packet, edge: Edge) -> Dot {
  half = packet.layers / 2
  if @layer >= half {
    lay_still = Dot { ..self, layer: @layer - half }
    return match edge {
      :left => Dot { ..lay_still, x: packet.width + @x }
      :top => Dot { ..lay_still, y: packet.height + @y }
      :right | :bottom => lay_still
    }
  }

  lifted = Dot { ..self, layer: half - 1 - @layer, is_face_up: not @is_face_up }
  match edge {
    :left => Dot { ..lifted, x: packet.width - 1 - @x }
    :right => Dot { ..lifted, x: 2 * packet.width - 1 - @x }
    :top => Dot { ..lifted, y: packet.height - 1 - @y }
    :bottom => Dot { ..lifted, y: 2 * packet.height - 1 - @y }
  }
}

// Undoes all of the folds, from the last to the first.
pub spec fn Packet.opened(self, folds: [Edge]) -> Packet {
  if folds.is_empty() { self } else { @opened(folds[1..]).unfolded(folds[0]) }
}

pub spec fn Dot.opened(self, packet: Packet, folds: [Edge]) -> Dot {
  if folds.is_empty() { return self }
  @opened(packet, folds[1..]).unfolded(packet.opened(folds[1..]), folds[0])
}

// Returns the dot that's this far from the spine and the head, once the packet has been turned to
// bring its last crease to the left.
pub spec fn Packet.dot_at(
  self,
  crease: Edge,
  layer: Int,
  is_face_up: Bool,
  from_spine: Int,
  from_head: Int,
) -> Dot {
  (x, y) = match crease {
    :left => (from_spine, from_head)
    :bottom => (from_head, @height - 1 - from_spine)
    :right => (@width - 1 - from_spine, @height - 1 - from_head)
    :top => (@width - 1 - from_head, from_spine)
  }

  Dot { x, y, layer, is_face_up }
}

// One layer of one folded sheet.
pub spec data Source { sheet: Int, layer: Int }

// Returns where a section's leaf comes from, given how many layers each of its sheets has. The
// first sheet is opened at its middle, and the others are nested there in the same way.
pub spec fn unnested(leaf: Int, layers: [Int]) -> Source {
  if layers.size <= 1 or leaf < layers[0] / 2 { return Source { sheet: 0, layer: leaf } }
  (half, nested) = (layers[0] / 2, layers[1..].sum())
  if leaf >= half + nested { return Source { sheet: 0, layer: leaf - nested } }
  inner = unnested(leaf - half, layers[1..])
  Source { ..inner, sheet: inner.sheet + 1 }
}

// Returns where a book's leaf comes from. Each section takes the next few sheets, and lies on top
// of the later ones.
pub spec fn unstacked(leaf: Int, sheet_counts: [Int], layers: [Int]) -> Source {
  if sheet_counts.is_empty() or not (0 <= sheet_counts[0] <= layers.size) {
    return Source { sheet: -1, layer: leaf }
  }

  (top, rest) = (layers[..sheet_counts[0]], layers[sheet_counts[0]..])
  if leaf < top.sum() { return unnested(leaf, top) }
  lower = unstacked(leaf - top.sum(), sheet_counts[1..], rest)
  Source { ..lower, sheet: lower.sheet + top.size }
}

// A dot of one side's image.
pub spec data Ink { is_on_front: Bool, x: Int, y: Int }

// Returns the ink that a reader sees on one layer of a sheet, this far from its spine and its head.
// The sheet was printed, turned over from left to right, printed again, and laid front up to be
// folded into `packet`.
pub spec fn seen_at(
  folds: [Edge],
  packet: Packet,
  layer: Int,
  is_recto: Bool,
  from_spine: Int,
  from_head: Int,
) -> Ink {
  require not folds.is_empty()

  in_packet = packet.dot_at(folds[folds.size - 1], layer, is_recto, from_spine, from_head)
  Dot { x, y, is_face_up, .. } = in_packet.opened(packet, folds)
  flat = packet.opened(folds)
  Ink { is_on_front: is_face_up, x: if is_face_up { x } else { flat.width - 1 - x }, y }
}
