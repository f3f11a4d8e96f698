// Directions and rectangles. x grows to the right and y grows down, as in a bitmap.

// An edge of a sheet, or the direction toward it.
pub type Edge = top | right | bottom | left

// Whether the edge runs up and down.
pub fn Edge.is_side(self) -> Bool { self is :left | :right }

pub table opposite(edge: Edge) -> Edge {
  :top    => :bottom
  :right  => :left
  :bottom => :top
  :left   => :right
}

pub table clockwise_from(edge: Edge) -> Edge {
  :top    => :right
  :right  => :bottom
  :bottom => :left
  :left   => :top
}

// Where the edge is once its paper is turned over from left to right.
pub fn Edge.mirrored(self) -> Edge {
  if @is_side() { opposite(self) } else { self }
}

// Where the edge is once its paper is turned over from top to bottom.
pub fn Edge.flipped(self) -> Edge {
  if @is_side() { self } else { opposite(self) }
}
