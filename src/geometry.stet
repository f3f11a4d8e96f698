// Directions and rectangles. x grows to the right and y grows down, as in a bitmap.

// An edge of a sheet, or the direction toward it.
pub type Edge = top | right | bottom | left

// Whether the edge runs up and down.
pub fn Edge.is_side(self) -> Bool { self is :left | :right }

pub table opposite(edge: Edge) -> Edge {
  :top    => :bottom
  :right  => :left
  :bottom => :top
  :left   => :right
}

pub table clockwise_from(edge: Edge) -> Edge {
  :top    => :right
  :right  => :bottom
  :bottom => :left
  :left   => :top
}

// Where the edge is once its paper is turned over from left to right.
pub fn Edge.mirrored(self) -> Edge {
  if @is_side() { opposite(self) } else { self }
}

// Where the edge is once its paper is turned over from top to bottom.
pub fn Edge.flipped(self) -> Edge {
  if @is_side() { self } else { opposite(self) }
}

// A length in pixels. The limit is over 100 m at 2,400 dpi, and keeps areas from overflowing.
pub const max_pixels = 1 << 24
pub type Pixels = Int where 0 <= it <= max_pixels

pub data Extent { width: Pixels, height: Pixels }

// The pixels from `left` and `top`, up to but not including `right` and `bottom`.
pub data Rect { left: Int, top: Int, right: Int, bottom: Int }

pub fn Extent.rect(self) -> Rect { Rect { left: 0, top: 0, right: @width, bottom: @height } }

pub fn Rect.width(self) -> Int { @right - @left }

pub fn Rect.height(self) -> Int { @bottom - @top }

pub fn Rect.is_empty(self) -> Bool { @right <= @left or @bottom <= @top }

pub spec fn Rect.has(self, x: Int, y: Int) -> Bool { @left <= x < @right and @top <= y < @bottom }

pub fn Rect.contains(self, inner: Rect) -> Bool {
  claim if result {
    every x: Int, y: Int { @has(x, y) or not inner.has(x, y) }
  }

  @left <= inner.left and inner.right <= @right and @top <= inner.top and inner.bottom <= @bottom
}

pub fn Rect.inset(self, by: Int) -> Rect {
  Rect { left: @left + by, top: @top + by, right: @right - by, bottom: @bottom - by }
}

pub fn Rect.overlap(self, other: Rect) -> Rect {
  claim every x: Int, y: Int { result.has(x, y) == (@has(x, y) and other.has(x, y)) }

  Rect {
    left: max(@left, other.left),
    top: max(@top, other.top),
    right: min(@right, other.right),
    bottom: min(@bottom, other.bottom),
  }
}
