// Which jobs have to be accepted, in terms of what the organizer asks for. It's only used in
// claims, and works out positions and cuts for itself, so that it doesn't share a slip in the code.
part of layout

// A book fills whole sheets, unless it has sections. The smallest part sheet has 4 pages.
spec fn Job.page_multiple(self) -> Int {
  if @sections is none { 2 << @folds.size } else { 4 }
}

spec fn Job.blank_count(self) -> Int {
  @page_count.ceil_div(@page_multiple()) * @page_multiple() - @page_count
}

spec fn Job.layers_at(self, position: Int) -> Int {
  count = @page_count + @blank_count()
  match @sections {
    some(sizes) => binding.layers_around(position, count, sizes)
    none => min(position, count - 1 - position) / 2
  }
}

spec fn Job.leaf_width(self) -> Int {
  if folding.spine_of(@folds).is_side() { @panel_width() } else { @panel_height() }
}

spec fn Job.leaf_height(self) -> Int {
  if folding.spine_of(@folds).is_side() { @panel_height() } else { @panel_width() }
}

spec fn Job.panel_width(self) -> Int { @sheet.width / (1 << @folds.count(edge => edge.is_side())) }

spec fn Job.panel_height(self) -> Int {
  @sheet.height / (1 << @folds.count(edge => not edge.is_side()))
}

// A fold before the last closes the fore-edge if it runs the same way as the spine, and otherwise
// the head or the foot. The knife has to get past half of the layers that the spine folds together.
spec fn Job.cut_off(self, is_fore_edge: Bool) -> Int {
  last = @folds.size - 1
  is_closed = any i in 0..last {
    (@folds[i].is_side() == @folds[last].is_side()) == is_fore_edge
  }

  specks = (1 << @folds.size) / 4 * @thickness
  if is_closed and @trim * specks_per_pixel <= specks {
    specks / specks_per_pixel + 1
  } else {
    @trim
  }
}

// The book is as large as its pages, or else as large as its leaves allow.
spec fn Job.book_width(self) -> Int {
  min(@design.bitmap.width - 2 * @design.bleed, @leaf_width() - @cut_off(is_fore_edge: true))
}

spec fn Job.book_height(self) -> Int {
  min(@design.bitmap.height - 2 * @design.bleed, @leaf_height() - 2 * @cut_off(is_fore_edge: false))
}

// Whether the job makes a book at all, whatever is lost from it.
spec fn Job.can_be_bound(self) -> Bool {
  blanks_fit = match @blanks_after {
    some(count) => 0 <= count <= @page_count
    none => @blank_count() == 0
  }

  border = @design.bleed + @design.margin
  blanks_fit
    and book.reaches_all(@page_count, @sections)
    and min(@design.bitmap.width, @design.bitmap.height) > 2 * border
    and min(@book_width(), @book_height()) >= 1
    and @mark_fits()
    and @boxes_fit()
    and @boxes_have_pages()
}

spec fn Job.position_of(self, page: Int) -> Int {
  if page < (@blanks_after else @page_count) { page } else { page + @blank_count() }
}

// Returns how many of a page's columns its nudge hides in the spine.
spec fn Job.hidden_columns(self, page: Int) -> Int {
  trimming.creep(@layers_at(@position_of(page)), @thickness)
}

// Where an area's edges are on the finished page. `near` and `far` are measured from the page's own
// edge at the spine, inside its bleed, and `top` and `bottom` from the trimmed head.
spec data Distances { near: Int, far: Int, top: Int, bottom: Int }

spec fn Job.distances(self, page: Int, area: Rect) -> Distances {
  Design { bitmap, bleed, .. } = @design
  (near, far) = if @position_of(page) % 2 == 0 {
    (area.left, area.right)
  } else {
    (bitmap.width - area.right, bitmap.width - area.left)
  }

  head = bleed + (bitmap.height - 2 * bleed - @book_height()) / 2
  Distances {
    near: near - bleed,
    far: far - bleed,
    top: area.top - head,
    bottom: area.bottom - head,
  }
}

// Whether an area of a page's bitmap is clear of both the spine and the knife.
spec fn Job.keeps(self, page: Int, area: Rect) -> Bool {
  Distances { near, far, top, bottom } = @distances(page, area)
  @hidden_columns(page) <= near and far <= @book_width() and 0 <= top and bottom <= @book_height()
}

spec fn Job.inside_margins(self) -> Rect {
  border = @design.bleed + @design.margin
  Extent { width, height } = @design.bitmap
  Rect { left: border, top: border, right: width - border, bottom: height - border }
}

spec fn Job.protects(self, page: Int, pixel: Point) -> Bool {
  @inside_margins().has_point(pixel)
    or any box in @design.boxes { box.page == page and box.area.has_point(pixel) }
}

spec fn Job.loses_part_of(self, page: Int) -> Bool {
  not @keeps(page, @inside_margins())
    or any box in @design.boxes { box.page == page and not @keeps(page, box.area) }
}

// Returns how many of an area's own columns, or rows, are past a border of the finished page.
spec fn Job.lines_past(self, page: Int, area: Rect, border: Border) -> Int {
  Distances { near, far, top, bottom } = @distances(page, area)
  match border {
    :spine => min(far, @hidden_columns(page)) - near
    :fore_edge => far - max(near, @book_width())
    :head => min(bottom, 0) - top
    :foot => bottom - max(top, @book_height())
  }
}

spec fn Job.loses_lines(self, page: Int, border: Border, count: Int) -> Bool {
  @lines_past(page, @inside_margins(), border) == count or any box in @design.boxes {
    box.page == page and @lines_past(page, box.area, border) == count
  }
}

// Whether one of a page's protected areas has at least this many columns, or rows.
spec fn Job.protects_lines(self, page: Int, count: Int, are_columns: Bool) -> Bool {
  lines_in(@inside_margins(), are_columns) >= count or any box in @design.boxes {
    box.page == page and lines_in(box.area, are_columns) >= count
  }
}

spec fn lines_in(area: Rect, are_columns: Bool) -> Int {
  if are_columns { area.right - area.left } else { area.bottom - area.top }
}

spec fn Job.boxes_fit(self) -> Bool {
  Extent { width, height } = @design.bitmap
  every box in @design.boxes {
    0 <= box.area.left
      and box.area.right <= width
      and 0 <= box.area.top
      and box.area.bottom <= height
  }
}

spec fn Job.boxes_have_pages(self) -> Bool {
  every box in @design.boxes { 0 <= box.page < @page_count }
}

spec fn Job.loses_nothing(self) -> Bool {
  (every page in 0..@page_count { @keeps(page, @inside_margins()) })
    and (every box in @design.boxes { @keeps(box.page, box.area) })
}

spec fn Job.mark_fits(self) -> Bool {
  size = @mark_size else return true
  1 <= size.width <= @book_width() and 1 <= size.height <= @book_height()
}

spec fn Job.has_marks(self) -> Bool {
  @mark_size is not none and @sections is some(sizes) and sizes[0] < @page_count + @blank_count()
}

// Returns the mark on the page or blank at a position, measured from the spine and the trimmed
// head.
spec fn Job.mark_at(self, position: Int) -> Rect? {
  if not @has_marks() { return none }
  size = try @mark_size
  section = try binding.faced_by(position, @page_count + @blank_count(), try @sections)
  top = spine_marks.drop_of(section, size.height, @book_height())
  Rect { left: 0, top, right: size.width, bottom: top + size.height }
}

spec fn Job.has_these_marks(self, marks: [Rect], section_count: Int) -> Bool {
  marks.size == (if @has_marks() { section_count } else { 0 }) and every section, mark in marks {
    @mark_size is some(size)
      and mark.left == 0
      and mark.top == spine_marks.drop_of(section, size.height, @book_height())
      and mark.right == size.width
      and mark.bottom == mark.top + size.height
  }
}

// Whether a book and its cut are the job's own.
spec fn Job.is_made_as(self, book: Book, cut: Cut) -> Bool {
  book.page_count == @page_count
    and book.blank_count == @blank_count()
    and (book.blank_count == 0 or @blanks_after == book.blanks_after)
    and book.binding.sizes == (@sections else [book.position_count()])
    and cut.page_area == @design.page_area()
    and cut.thickness == @thickness
    and cut.finished.width == @book_width()
    and cut.finished.height == @book_height()
}

// Whether a mark is over any of an area of a page's bitmap.
spec fn Job.marks_over(self, page: Int, area: Rect) -> Bool {
  mark = @mark_at(@position_of(page)) else return false
  Distances { near, far, top, bottom } = @distances(page, area)
  max(near, 0) < min(far, mark.right) and max(top, mark.top) < min(bottom, mark.bottom)
}

spec fn Job.marks_part_of(self, page: Int) -> Bool {
  @marks_over(page, @inside_margins())
    or any box in @design.boxes { box.page == page and @marks_over(page, box.area) }
}

spec fn Job.marks_cover_nothing(self) -> Bool {
  every page in 0..@page_count { not @marks_part_of(page) }
}
