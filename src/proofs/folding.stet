// Why following a panel through the folds agrees with opening real paper.
part of folding

// Whether `before`, which is a dot of a partly opened packet, is in that cell of its grid, and is
// the dot `after` of a panel that's been turned over in these ways.
spec fn is_same_dot(
  before: Dot,
  cell: Cell,
  after: Dot,
  packet: Packet,
  is_mirrored: Bool,
  is_flipped: Bool,
) -> Bool {
  before.x
      == cell.column * packet.width
        + (if is_mirrored { packet.width - 1 - after.x } else { after.x })
    and before.y
      == cell.row * packet.height + (if is_flipped { packet.height - 1 - after.y } else { after.y })
    and (before.is_face_up == after.is_face_up) == (is_mirrored == is_flipped)
}

proof fn opening_makes_the_grid(packet: Packet, folds: [Edge], layers: Int) {
  require folds.size <= max_folds, packet.layers == layers * leaf_count(folds)

  spec grid = grid_of(folds)
  claim packet.opened(folds)
    == Packet { width: grid.columns * packet.width, height: grid.rows * packet.height, layers }

  if not folds.is_empty() { opening_makes_the_grid(packet, folds[1..], 2 * layers) }
}

proof fn opening_stays_inside(dot: Dot, packet: Packet, folds: [Edge], layers: Int) {
  require folds.size <= max_folds, packet.layers == layers * leaf_count(folds), packet.has(dot)
  claim packet.opened(folds).has(dot.opened(packet, folds))

  if not folds.is_empty() {
    opening_makes_the_grid(packet, folds[1..], 2 * layers)
    opening_stays_inside(dot, packet, folds[1..], 2 * layers)
  }
}

proof fn folding_undoes_opening(dot: Dot, packet: Packet, folds: [Edge], layers: Int, spot: Spot) {
  require folds.size <= max_folds, packet.layers == layers * leaf_count(folds), packet.has(dot)
  require packet.layers <= 1 << max_folds

  spec opened = dot.opened(packet, folds)

  require spot.is_in(grid_of(folds), layers), spot.layer == opened.layer
  require spot.cell.column * packet.width <= opened.x < (spot.cell.column + 1) * packet.width
  require spot.cell.row * packet.height <= opened.y < (spot.cell.row + 1) * packet.height

  spec end = follow(spot, folds, layers)
  claim end.layer == dot.layer
  claim is_same_dot(
    opened,
    spot.cell,
    dot,
    packet,
    end.is_mirrored != spot.is_mirrored,
    end.is_flipped != spot.is_flipped,
  )

  if not folds.is_empty() {
    opening_makes_the_grid(packet, folds[1..], 2 * layers)
    opening_stays_inside(dot, packet, folds[1..], 2 * layers)
    folding_undoes_opening(
      dot,
      packet,
      folds[1..],
      2 * layers,
      spot.folded(folds[0], grid_of(folds[1..]), layers),
    )
  }
}

proof fn halve_first(length: Int, parts: Int) {
  require length >= 0, parts >= 1
  claim length / 2 / parts == length / (2 * parts)
}
