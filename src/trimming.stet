// What the knife and the spine leave of each page. Rectangles here are in a page's own bitmap.
//
// Each thickness of paper that's wrapped around a leaf pushes it out from the spine, so the knife
// takes more from it. Its pages are nudged toward the spine by as much. Every page is then cut at
// the same column, and an inner one loses a strip at the spine instead.
import ./book { Book }
import ./geometry { Extent, Pixels, Rect, max_pixels }

// Paper is about a pixel thick, so it's measured in small parts of one. With this many, any length
// with four decimals in millimeters or inches is exact.
pub const specks_per_pixel = 2_540_000
pub type Specks = Int where 0 <= it <= max_pixels * specks_per_pixel

// Returns how many pixels the paper around a leaf pushes it out from the spine.
pub spec fn creep(layers_around: Int, thickness: Int) -> Int {
  (2 * layers_around * thickness + specks_per_pixel) / (2 * specks_per_pixel)
}

// Returns the nearest whole number of pixels.
pub fn nearest_pixels(specks: Int) -> Int {
  require specks >= 0
  claim 2 * (result * specks_per_pixel - specks).abs() <= specks_per_pixel

  (specks + specks_per_pixel / 2) / specks_per_pixel
}

// A part of a page that has to be in the finished book.
pub data Protected { page: Int, area: Rect }

// How the pages were drawn. `bleed` is a border that's meant to be cut off, and `margin` is a
// further one that may be. All that's inside those is protected, and so are the `boxes`.
pub data Design { bitmap: Extent, bleed: Pixels, margin: Pixels, boxes: List<Protected> }

pub fn Design.page_area(self) -> Rect { @bitmap.rect().inset(@bleed) }

pub fn Design.safe_area(self) -> Rect { @page_area().inset(@margin) }

// How the book is cut. `finished` is its size, which is at most that of the design's `page_area`.
pub data Cut { page_area: Rect, finished: Extent, thickness: Specks }

// Returns how far the page at a position moves toward the spine.
pub fn Cut.nudge(self, book: Book, position: Int) -> Int {
  require 0 <= position < book.position_count()
  claim result >= 0
  claim result == creep(book.binding.layers_at(position), @thickness)

  nearest_pixels(book.binding.depth_of(position) * @thickness)
}

// Returns the part of the page at a position that a reader gets. It's empty if the nudge is wider
// than the book.
pub fn Cut.kept(self, book: Book, position: Int) -> Rect {
  require 0 <= position < book.position_count()

  nudge = @nudge(book, position)
  Rect { left, right, .. } = @page_area
  top = @page_area.top + (@page_area.height() - @finished.height) / 2
  bottom = top + @finished.height
  if position % 2 == 0 {
    Rect { left: left + nudge, top, right: left + @finished.width, bottom }
  } else {
    Rect { left: right - @finished.width, top, right: right - nudge, bottom }
  }
}

// Returns how far an untrimmed leaf reaches, where the page at a position is laid on it. It starts
// at the spine, and has `head_cut` to spare at the head.
pub fn Cut.on_leaf(self, book: Book, position: Int, leaf: Extent, head_cut: Int) -> Rect {
  require 0 <= position < book.position_count()
  claim result.width() == leaf.width and result.height() == leaf.height
  claim if leaf.width >= @finished.width and 0 <= head_cut <= leaf.height - @finished.height {
    result.contains(@kept(book, position))
  }

  kept = @kept(book, position)
  left = if position % 2 == 0 { kept.left } else { kept.right - leaf.width }
  top = kept.top - head_cut
  Rect { left, top, right: left + leaf.width, bottom: top + leaf.height }
}

// Whether an area is between the spine and the knife.
pub spec fn Cut.spares(self, book: Book, page: Int, area: Rect) -> Bool {
  position = if page < book.blanks_after { page } else { page + book.blank_count }
  (near, far) = if position % 2 == 0 {
    (area.left - @page_area.left, area.right - @page_area.left)
  } else {
    (@page_area.right - area.right, @page_area.right - area.left)
  }

  top = @page_area.top + (@page_area.bottom - @page_area.top - @finished.height) / 2
  0 <= page < book.page_count
    and creep(book.binding.layers_at(position), @thickness) <= near
    and far <= @finished.width
    and top <= area.top
    and area.bottom <= top + @finished.height
}

pub spec fn Cut.keeps_all(self, book: Book, design: Design) -> Bool {
  (every page in 0..book.page_count { @spares(book, page, design.safe_area()) })
    and (every box in design.boxes { @spares(book, box.page, box.area) })
}

pub table Border | description: Str {
  spine          | "in the spine"
  fore_edge      | "at the fore-edge"
  head           | "at the head"
  foot           | "at the foot"
}

// `pixels` counts an area's own columns or rows that are past the border. `reach` is how far past
// it the last of them is, which is more if there's a gap before the first.
pub data Loss { page: Int, border: Border, pixels: Int, reach: Int }

// Returns the loss at the border that a protected area reaches furthest past, or none if all of the
// area is kept.
pub fn Cut.loss_from(self, book: Book, protected: Protected) -> Loss? {
  require 0 <= protected.page < book.page_count
  claim (result is none) == @spares(book, protected.page, protected.area)
  claim if result is some(loss) { loss.page == protected.page }

  Protected { page, area } = protected
  position = book.position_of(page)
  kept = @kept(book, position)
  if kept.contains(area) { return none }

  (left, right): (Border, Border) = if position % 2 == 0 {
    (:spine, :fore_edge)
  } else {
    (:fore_edge, :spine)
  }

  reaches = [
    (left, kept.left - area.left),
    (right, area.right - kept.right),
    (Border.head, kept.top - area.top),
    (Border.foot, area.bottom - kept.bottom),
  ]
  (border, reach) = reaches.max_by(pair => pair.1) else panic("there are four borders")
  across = if border is :head | :foot { area.height() } else { area.width() }
  Loss { page, border, pixels: min(reach, across), reach }
}
