// Directions and rectangles. x grows to the right and y grows down, as in a bitmap.

// An edge of a sheet, or the direction toward it.
pub type Edge = top | right | bottom | left

// Whether the edge runs up and down.
pub fn Edge.is_side(self) -> Bool { self is :left | :right }

pub table opposite(edge: Edge) -> Edge {
  :top    => :bottom
  :right  => :left
  :bottom => :top
  :left   => :right
}

pub table clockwise_from(edge: Edge) -> Edge {
  :top    => :right
  :right  => :bottom
  :bottom => :left
  :left   => :top
}

// Where the edge is once its paper is turned over from left to right.
pub fn Edge.mirrored(self) -> Edge {
  if @is_side() { opposite(self) } else { self }
}

// Where the edge is once its paper is turned over from top to bottom.
pub fn Edge.flipped(self) -> Edge {
  if @is_side() { self } else { opposite(self) }
}

// A length in pixels. The limit is over 100 m at 2,400 dpi, and keeps areas from overflowing.
pub const max_pixels = 1 << 24
pub type Pixels = Int where 0 <= it <= max_pixels

pub data Extent { width: Pixels, height: Pixels }

// The pixels from `left` and `top`, up to but not including `right` and `bottom`.
pub data Rect { left: Int, top: Int, right: Int, bottom: Int }

pub fn Extent.rect(self) -> Rect { Rect { left: 0, top: 0, right: @width, bottom: @height } }

pub fn Rect.width(self) -> Int { @right - @left }

pub fn Rect.height(self) -> Int { @bottom - @top }

pub fn Rect.extent(self) -> Extent { Extent { width: @width(), height: @height() } }

pub fn Rect.is_empty(self) -> Bool { @right <= @left or @bottom <= @top }

pub spec fn Rect.has(self, x: Int, y: Int) -> Bool { @left <= x < @right and @top <= y < @bottom }

pub spec data Point { x: Int, y: Int }

pub spec fn Rect.has_point(self, point: Point) -> Bool { @has(point.x, point.y) }

// Returns how many pixels are between a pixel and an edge.
pub spec fn Rect.distance_to(self, edge: Edge, x: Int, y: Int) -> Int {
  match edge {
    :top => y - @top
    :right => @right - 1 - x
    :bottom => @bottom - 1 - y
    :left => x - @left
  }
}

pub fn Rect.contains(self, inner: Rect) -> Bool {
  claim if result {
    every x: Int, y: Int { @has(x, y) or not inner.has(x, y) }
  }

  claim if inner.has(inner.left, inner.top) {
    result == (@has(inner.left, inner.top) and @has(inner.right - 1, inner.bottom - 1))
  }

  @left <= inner.left and inner.right <= @right and @top <= inner.top and inner.bottom <= @bottom
}

pub fn Rect.inset(self, by: Int) -> Rect {
  Rect { left: @left + by, top: @top + by, right: @right - by, bottom: @bottom - by }
}

pub fn Rect.overlap(self, other: Rect) -> Rect {
  claim every x: Int, y: Int { result.has(x, y) == (@has(x, y) and other.has(x, y)) }

  Rect {
    left: max(@left, other.left),
    top: max(@top, other.top),
    right: min(@right, other.right),
    bottom: min(@bottom, other.bottom),
  }
}

pub fn Rect.moved(self, x: Int, y: Int) -> Rect {
  Rect { left: @left + x, top: @top + y, right: @right + x, bottom: @bottom + y }
}

// Divides it from the top down. The last strip may be shorter.
pub fn Rect.in_strips(self, height: Int) -> List<Rect> {
  require height >= 1
  claim result.is_empty() == (@bottom <= @top)
  claim every i, strip in result {
    strip.left == @left
      and strip.right == @right
      and @top <= strip.top < strip.bottom <= min(strip.top + height, @bottom)
      and strip.top == (if i == 0 { @top } else { result[i - 1].bottom })
  }

  claim if result.last() is some(last) { last.bottom == @bottom }

  var strips = List<Rect>()
  for top in @top..@bottom by height {
    strips.push(Rect { ..self, top, bottom: min(top + height, @bottom) })
  }

  strips
}

// Returns where the rectangle is once the plane is turned about its origin, so that what was up
// points toward `head`.
pub fn Rect.turned(self, head: Edge) -> Rect {
  match head {
    :top => self
    :right => Rect { left: -@bottom, top: @left, right: -@top, bottom: @right }
    :bottom => Rect { left: -@right, top: -@bottom, right: -@left, bottom: -@top }
    :left => Rect { left: @top, top: -@right, right: @bottom, bottom: -@left }
  }
}

pub fn Extent.turned(self, head: Edge) -> Extent {
  if head.is_side() { Extent { width: @height, height: @width } } else { self }
}

// A part of a bitmap that's turned so that its top is toward `head`, and then put at `target`.
pub data Placement { source: Rect, head: Edge, target: Rect }

pub fn Placement.is_to_scale(self) -> Bool {
  turned = @source.turned(@head)
  turned.width() == @target.width() and turned.height() == @target.height()
}

// Returns the pixel of the source that's shown at a pixel of the target. This is what a placement
// means, so it's written out for each turn, and shares nothing with the code.
pub spec fn Placement.shown_at(self, x: Int, y: Int) -> Point {
  (across, down) = (x - @target.left, y - @target.top)
  match @head {
    :top => Point { x: @source.left + across, y: @source.top + down }
    :right => Point { x: @source.left + down, y: @source.bottom - 1 - across }
    :bottom => Point { x: @source.right - 1 - across, y: @source.bottom - 1 - down }
    :left => Point { x: @source.right - 1 - down, y: @source.top + across }
  }
}

// A placement that's to scale shows each pixel of its source once, and nothing else.
pub proof fn each_pixel_is_shown_once(placement: Placement, a: Point, b: Point) {
  require placement.is_to_scale()
  claim placement.target.has(a.x, a.y) == placement.source.has_point(placement.shown_at(a.x, a.y))
  claim if a != b { placement.shown_at(a.x, a.y) != placement.shown_at(b.x, b.y) }
}

// Whether each pixel lands where it does in `whole`.
pub spec fn Placement.lines_up_with(self, whole: Placement) -> Bool {
  every x: Int, y: Int { @shown_at(x, y) == whole.shown_at(x, y) }
}

// Returns the part of the placement that comes from inside `bounds`.
pub fn Placement.source_within(self, bounds: Rect) -> Placement {
  claim result.is_to_scale()
  claim if @is_to_scale() { @target.contains(result.target) }
  claim result.source == @source.overlap(bounds) and result.head == @head
  claim if @is_to_scale() { result.lines_up_with(self) }

  source = @source.overlap(bounds)
  whole = @source.turned(@head)
  target = source.turned(@head).moved(@target.left - whole.left, @target.top - whole.top)
  Placement { source, head: @head, target }
}

// Returns the part of the placement that lands inside `bounds`.
pub fn Placement.target_within(self, bounds: Rect) -> Placement {
  claim result.is_to_scale()
  claim if @is_to_scale() { result.target == @target.overlap(bounds) }
  claim if @is_to_scale() { @source.contains(result.source) and result.head == @head }
  claim if @is_to_scale() { result.lines_up_with(self) }

  @undone().source_within(bounds).undone()
}

fn Placement.undone(self) -> Placement {
  Placement { source: @target, head: @head.mirrored(), target: @source }
}
