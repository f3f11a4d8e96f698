// Why a layout's panels and marks make the book that the rules promise. The theorems come first,
// and then the lemmas that they and src/layout.stet use.
part of layout

// Rule 1. Take any dot of any page of the book that real paper makes, measured in any units. It was
// printed in a panel that has that page's position, and as far from that panel's spine and head.
pub proof fn real_paper_reads_upright_and_in_order(
  layout: Layout,
  packet: Packet,
  position: Int,
  from_spine: Int,
  from_head: Int,
) {
  require 0 <= position < layout.book.position_count()

  spec source = layout.book.binding.source_of(position / 2)
  spec folds = layout.folds(source.sheet)

  require packet.layers == folding.leaf_count(folds)
  require packet.has(packet.dot_at(folding.spine_of(folds), 0, true, from_spine, from_head))

  spec is_recto = position % 2 == 0
  spec ink = bindery.seen_at(folds, packet, source.layer, is_recto, from_spine, from_head)
  spec cell = Cell { column: ink.x / packet.width, row: ink.y / packet.height }
  spec side = if ink.is_on_front { Side.front } else { Side.back }
  spec panel = layout.panel(source.sheet, side, cell)
  claim 0 <= source.sheet < layout.book.sheet_count() and layout.grid(source.sheet).has(cell)
  claim panel.position == position
  claim cell.distance_to(panel.spine(), packet, ink.x, ink.y) == from_spine
  claim cell.distance_to(panel.head, packet, ink.x, ink.y) == from_head

  binding.nesting_gives_each_leaf(layout.book.binding, position / 2)
  layer = source.layer
  folding.leaves_are_as_paper_folds(folds, packet, layer, is_recto, from_spine, from_head)
  flat = packet.dot_at(folding.spine_of(folds), layer, is_recto, from_spine, from_head)
    .opened(packet, folds)
  folding.part_of(flat.x, packet.width, layout.grid(source.sheet).columns)
  prove layout.on_front(source.sheet, side, cell)
    == Cell { column: flat.x / packet.width, row: flat.y / packet.height }
}

// No page spills onto its neighbor, since each stays in its panel.
pub proof fn panels_never_overlap(layout: Layout, sheet: Int, side: Side, a: Cell, b: Cell) {
  require 0 <= sheet < layout.book.sheet_count(),
    layout.grid(sheet).has(a),
    layout.grid(sheet).has(b)
  claim if a.column < b.column {
    layout.panel(sheet, side, a).area.right <= layout.panel(sheet, side, b).area.left
  }

  claim if a.row < b.row {
    layout.panel(sheet, side, a).area.bottom <= layout.panel(sheet, side, b).area.top
  }

  (Grid { columns, rows }, Extent { width, height }) = (layout.grid(sheet), layout.size(sheet))
  creases_are_in_order(width, columns, a.column + 1, b.column)
  creases_are_in_order(height, rows, a.row + 1, b.row)

  // The back has the front's creases in reverse.
  creases_are_in_order(width, columns, columns - b.column, columns - (a.column + 1))
}

pub proof fn no_position_is_printed_twice(
  layout: Layout,
  a: (Int, Side, Cell),
  b: (Int, Side, Cell),
) {
  require 0 <= a.0 < layout.book.sheet_count(), layout.grid(a.0).has(a.2)
  require 0 <= b.0 < layout.book.sheet_count(), layout.grid(b.0).has(b.2), a != b
  claim layout.panel(a.0, a.1, a.2).position != layout.panel(b.0, b.1, b.2).position

  first = layout.on_front(a.0, a.1, a.2)
  second = layout.on_front(b.0, b.1, b.2)
  if a.0 == b.0 and first != second {
    folding.each_panel_is_a_different_leaf(layout.folds(a.0), first, second)
  }

  leaf_a = (a.0, folding.leaf_at(layout.folds(a.0), first).index)
  leaf_b = (b.0, folding.leaf_at(layout.folds(b.0), second).index)
  if leaf_a != leaf_b {
    binding.nested_leaves_stay_apart(layout.book.binding, leaf_a, leaf_b)
  }
}

// Rule 4. Each protected pixel of a page is printed on its panel, where the knife leaves it and the
// spine doesn't hide it.
pub proof fn protected_pixels_are_in_the_book(
  layout: Layout,
  panel: Panel,
  page: Int,
  x: Int,
  y: Int,
) {
  spec job = layout.job

  require 0 <= panel.position < layout.book.position_count(),
    layout.book.page_at(panel.position) == page
  require panel.has_room_for(job.smallest_leaf()), x.abs() < 1 << 62, y.abs() < 1 << 62

  spec pixel = layout.placement(panel).shown_at(x, y)

  require job.protects(page, pixel)

  spec pushed_out = trimming.creep(layout.book.binding.layers_at(panel.position), job.thickness)
  claim layout.placement(panel).target.has(x, y)
  claim 0 <= panel.from_spine(x, y) < layout.cut.finished.width - pushed_out
  claim 0 <= panel.from_head(x, y) - layout.head_cut() < layout.cut.finished.height

  // The job's own account of the nudge is the book's.
  prove job.layers_at(panel.position) == layout.book.binding.layers_at(panel.position)
  prove job.keeps(page, job.inside_margins())
  prove pixel == layout.wanted_at(panel.position, panel.from_spine(x, y), panel.from_head(x, y))
  prove job.keeps(page, Rect {
    left: pixel.x,
    top: pixel.y,
    right: pixel.x + 1,
    bottom: pixel.y + 1,
  })
}

// Returns how many specks are between a pixel of a side's image and a real crease or edge of its
// cell. It's negative if the pixel reaches over that.
spec fn Layout.specks_to(self, sheet: Int, edge: Edge, cell: Cell, x: Int, y: Int) -> Int {
  (grid, size) = (@grid(sheet), @size(sheet))
  match edge {
    :top => y * specks_per_pixel - real_crease(size.height, grid.rows, cell.row)
    :right => real_crease(size.width, grid.columns, cell.column + 1) - (x + 1) * specks_per_pixel
    :bottom => real_crease(size.height, grid.rows, cell.row + 1) - (y + 1) * specks_per_pixel
    :left => x * specks_per_pixel - real_crease(size.width, grid.columns, cell.column)
  }
}

spec fn real_crease(length: Int, panels: Int, index: Int) -> Int {
  index * length * specks_per_pixel / panels
}

// Real paper has no rounding in its creases, or in how far a leaf is pushed out. Even so, neither
// the spine nor the knife takes all of a protected pixel.
pub proof fn exact_paper_loses_no_protected_pixel(
  layout: Layout,
  sheet: Int,
  side: Side,
  cell: Cell,
  page: Int,
  x: Int,
  y: Int,
) {
  require 0 <= sheet < layout.book.sheet_count(), layout.grid(sheet).has(cell)
  require x.abs() < 1 << 62, y.abs() < 1 << 62

  spec panel = layout.panel(sheet, side, cell)

  require layout.book.page_at(panel.position) == page
  require layout.job.protects(page, layout.placement(panel).shown_at(x, y))

  spec pushed_out = layout.book.binding.layers_at(panel.position) * layout.job.thickness
  spec from_spine = layout.specks_to(sheet, panel.spine(), cell, x, y)
  spec from_head =
    layout.specks_to(sheet, panel.head, cell, x, y) - layout.head_cut() * specks_per_pixel
  claim -specks_per_pixel < from_spine < layout.cut.finished.width * specks_per_pixel - pushed_out
  claim -specks_per_pixel < from_head < layout.cut.finished.height * specks_per_pixel

  protected_pixels_are_in_the_book(layout, panel, page, x, y)
  (grid, size) = (layout.grid(sheet), layout.size(sheet))
  near_in_specks(panel.area.left, size.width, grid.columns, cell.column)
  near_in_specks(panel.area.right, size.width, grid.columns, cell.column + 1)
  near_in_specks(panel.area.top, size.height, grid.rows, cell.row)
  near_in_specks(panel.area.bottom, size.height, grid.rows, cell.row + 1)

  // The crease is out by at most half a pixel, and the nudge is short by less than half.
  miss = from_spine - panel.from_spine(x, y) * specks_per_pixel
  prove 2 * miss.abs() <= specks_per_pixel
}

// However deep its leaf is, the last column that the knife leaves is as far from the page's own
// spine edge as the book is wide.
pub proof fn all_pages_are_cut_at_the_same_place(layout: Layout, position: Int) {
  require 0 <= position < layout.book.position_count()

  spec width = layout.cut.finished.width
  spec pushed_out = trimming.creep(layout.book.binding.layers_at(position), layout.job.thickness)
  spec corner = layout.wanted_at(position, width - 1 - pushed_out, layout.head_cut())
  spec page = layout.job.design.page_area()
  claim page.distance_to(if position % 2 == 0 { :left } else { :right }, corner.x, corner.y)
    == width - 1
  claim corner.y == page.top + (page.height() - layout.cut.finished.height) / 2
}

// Rule 4. No protected pixel is printed where a mark goes.
pub proof fn no_mark_covers_a_protected_pixel(
  layout: Layout,
  panel: Panel,
  page: Int,
  x: Int,
  y: Int,
) {
  require 0 <= panel.position < layout.book.position_count(),
    layout.book.page_at(panel.position) == page
  require panel.has_room_for(layout.job.smallest_leaf()), x.abs() < 1 << 62, y.abs() < 1 << 62
  require layout.job.protects(page, layout.placement(panel).shown_at(x, y))
  claim if layout.mark_on(panel) is some(area) { not area.has(x, y) }

  (job, pixel) = (layout.job, layout.placement(panel).shown_at(x, y))
  (from_spine, from_head) = (panel.from_spine(x, y), panel.from_head(x, y))
  prove pixel == layout.wanted_at(panel.position, from_spine, from_head)
  prove not job.marks_part_of(page)
  prove not job.marks_over(page, Rect {
    left: pixel.x,
    top: pixel.y,
    right: pixel.x + 1,
    bottom: pixel.y + 1,
  })

  if job.mark_at(panel.position) is some(mark) {
    prove layout.book.binding.section_faced_by(panel.position) is not none
    prove layout.book.binding.layers_at(panel.position) == 0
    prove not mark.has(from_spine, from_head - layout.head_cut())
  }
}

proof fn creases_leave_room(length: Pixels, panels: Int, index: Int) {
  require panels >= 1, index >= 0
  claim ((index + 1) * length + panels / 2) / panels - (index * length + panels / 2) / panels
    >= length / panels
}

proof fn creases_are_in_order(length: Pixels, panels: Int, first: Int, second: Int) {
  require panels >= 1, first >= 0, second >= 0
  claim if first <= second {
    (first * length + panels / 2) / panels <= (second * length + panels / 2) / panels
  }
}

proof fn near_in_specks(whole: Int, length: Pixels, panels: Int, index: Int) {
  require panels >= 1, index >= 0, is_near(whole, index * length, panels)
  claim 2 * (whole * specks_per_pixel - real_crease(length, panels, index)).abs()
    <= specks_per_pixel
}

proof fn covers_as_the_job_says(
  job: Job,
  marks: [Rect],
  cut: Cut,
  book: Book,
  page: Int,
  area: Rect,
) {
  require job.is_made_as(book, cut), job.has_these_marks(marks, book.binding.sections.size)
  require job.has_marks(), 0 <= page < job.page_count
  claim spine_marks.covers(marks, cut, book, page, area) == job.marks_over(page, area)

  position = book.position_of(page)
  prove book.binding.section_faced_by(position)
    == binding.faced_by(position, book.binding.position_count, book.binding.sizes)
}
