// Lays a whole book out: which part of which page goes where on each side of each sheet.
// What follows from that for the finished book is proved in proofs/layout.stet.
part job_rules, proofs/layout

import ./bindery { Packet }
import ./binding { SectionSizes }
import ./book { Book }
import ./folding { Cell, Folds, Grid }
import ./geometry { Edge, Extent, Pixels, Placement, Point, Rect, clockwise_from, opposite }
import ./spine_marks
import ./trimming { Border, Cut, Design, Loss, Protected, Specks, specks_per_pixel }

// What the organizer asks for.
pub data Job {
  sheet: Extent,
  folds: Folds,
  page_count: Int,
  blanks_after: Int?,
  sections: SectionSizes? = none,
  design: Design,
  trim: Pixels,  // the least that the knife takes off an edge
  thickness: Specks,
  mark_size: Extent? = none,
}

pub type Refusal =
  | empty_design
  | sheet_too_small
  | no_page_to_protect(page: Int)
  | box_off_bitmap(box: Protected, bitmap: Extent)
  | mark_too_small
  | mark_too_large(finished: Extent)
  | loses_content(loss: Loss, finished: Extent)
  | mark_covers_content(page: Int, pixels: Int)

// Only `Layout.new` makes one, so what that claims is true of every layout too.
pub type Layout {
  pub readonly job: Job,
  pub readonly book: Book,
  pub readonly cut: Cut,
  pub readonly marks: List<Rect>,  // one for each section, or none at all
}
  claim @book.binding.fold_count == @job.folds.size
  claim @job.smallest_leaf().rect().contains(@cut.finished.rect())
  claim @cut.page_area == @job.design.page_area() and @cut.thickness == @job.thickness
  claim @cut.finished.width == @job.book_width() and @cut.finished.height == @job.book_height()
  claim @book.page_count == @job.page_count and @book.blank_count == @job.blank_count()
  claim if @book.blank_count > 0 { @job.blanks_after == @book.blanks_after }
  claim @book.binding.sizes == (@job.sections else [@book.position_count()])
  claim if @job.sections is none {
    every sheet in @book.binding.sheets { sheet.fold_count == @job.folds.size }
  }

  claim @job.has_these_marks(@marks, @book.binding.sections.size)
  claim @job.can_be_bound() and @job.loses_nothing() and @job.marks_cover_nothing()

pub fn Layout.new(take job: Job) -> Layout {
  require job.page_count >= 1

  // A job is refused just when it has to be, and is only said to lose content if it does.
  claim succeeds
    == ((old job).can_be_bound() and (old job).loses_nothing() and (old job).marks_cover_nothing())
  claim if fails Refusal.loses_content(loss, _) { (old job).loses_part_of(loss.page) }
  claim if fails Refusal.mark_covers_content(page, _) { (old job).marks_part_of(page) }

  // The amount is the part of one protected area that's past the border.
  claim if fails Refusal.loses_content(loss, _) {
    (old job).loses_lines(loss.page, loss.border, loss.pixels)
  }

  // Rule 4. No refusal says that more is lost than was protected, or than a page has.
  claim if fails Refusal.loses_content(loss, _) {
    (old job).protects_lines(
      loss.page,
      loss.pixels,
      are_columns: loss.border is :spine | :fore_edge,
    ) and (old job).boxes_fit()
  }

  claim if fails Refusal.mark_covers_content(page, pixels) {
    (old job).protects_lines(page, pixels, are_columns: true)
  }

  claim if succeeds { result.job == old job }
  claim if succeeds { result.cut.keeps_all(result.book, result.job.design) }

  if job.design.safe_area().is_empty() { fail Refusal.empty_design }
  job.check_mark_size()
  job.check_boxes_are_on_bitmap()
  book = Book(job.page_count, job.folds.size, job.blanks_after, job.sections)
  finished = job.finished_size() else fail Refusal.sheet_too_small
  cut = Cut { page_area: job.design.page_area(), finished, thickness: job.thickness }
  job.check_protected_areas(book, cut)
  marks = job.marks(book, cut)
  Layout { job, book, cut, marks }
}

fn Job.check_mark_size(self) {
  size = @mark_size else return
  if size.rect().is_empty() { fail Refusal.mark_too_small }
  if @finished_size() is some(finished) and not finished.rect().contains(size.rect()) {
    fail Refusal.mark_too_large(finished)
  }
}

fn Job.check_boxes_are_on_bitmap(self) {
  claim if @boxes_fit() { succeeds } else { fails Refusal.box_off_bitmap(_, _) }

  bitmap = @design.bitmap
  for box in @design.boxes {
    if not bitmap.rect().contains(box.area) { fail Refusal.box_off_bitmap(box, bitmap) }
  }
}

// Refuses the job for the first thing that's wrong, going through what's inside each page's margins
// and then the boxes. So a box on a page that doesn't exist is only named when its turn comes.
fn Job.check_protected_areas(self, book: Book, cut: Cut) {
  proved require @is_made_as(book, cut)
  claim succeeds == (@boxes_have_pages() and @loses_nothing())
  claim if succeeds { cut.keeps_all(book, @design) }
  claim if fails {
    fails Refusal.no_page_to_protect(_) or fails Refusal.loses_content(_, _)
  }

  claim if fails Refusal.loses_content(loss, _) {
    @loses_part_of(loss.page)
      and @loses_lines(loss.page, loss.border, loss.pixels)
      and @protects_lines(loss.page, loss.pixels, are_columns: loss.border is :spine | :fore_edge)
  }

  prove @design.safe_area() == @inside_margins()
  prove every page in 0..@page_count {
    every area: Rect { cut.spares(book, page, area) == @keeps(page, area) }
  }

  for page in 0..@page_count {
    check_is_kept(Protected { page, area: @design.safe_area() }, book, cut)
  }

  for box in @design.boxes {
    if not (0 <= box.page < @page_count) { fail Refusal.no_page_to_protect(box.page) }
    check_is_kept(box, book, cut)
  }
}

fn check_is_kept(protected: Protected, book: Book, cut: Cut) {
  require 0 <= protected.page < book.page_count

  if cut.loss_from(book, protected) is some(loss) { fail Refusal.loses_content(loss, cut.finished) }
}

// Returns each section's mark, unless the book has none.
fn Job.marks(self, book: Book, cut: Cut) -> List<Rect> {
  proved require @is_made_as(book, cut) and @can_be_bound()
  claim succeeds == @marks_cover_nothing()
  claim if fails {
    fails Refusal.mark_covers_content(page, pixels)
      and @marks_part_of(page)
      and @protects_lines(page, pixels, are_columns: true)
  }

  claim if succeeds { @has_these_marks(result, book.binding.sections.size) }

  section_count = book.binding.sections.size
  if section_count == 1 { return [] }
  size = @mark_size else return []
  marks = spine_marks.stepped(size, section_count, cut.finished)
  prove every page in 0..@page_count {
    every area: Rect {
      spine_marks.covers(marks, cut, book, page, area) == @marks_over(page, area)
    }
  } by {
    covers_as_the_job_says(self, marks, cut, book, page, area)
  }

  if spine_marks.find_covered(marks, cut, book, @design) is some(covered) {
    fail Refusal.mark_covers_content(covered.page, covered.area.width())
  }

  marks
}

fn Job.smallest_leaf(self) -> Extent {
  claim result.width == @leaf_width() and result.height == @leaf_height()

  grid = folding.grid_of(@folds)
  panel = Extent { width: @sheet.width / grid.columns, height: @sheet.height / grid.rows }
  panel.turned(clockwise_from(folding.spine_of(@folds)))
}

// Returns the pages' own size if the leaves have room for it, and else as much of it as they have.
// Returns none if the knife would leave nothing.
fn Job.finished_size(self) -> Extent? {
  claim match result {
    some(size) => size.width == @book_width() >= 1 and size.height == @book_height() >= 1
    none => @book_width() < 1 or @book_height() < 1
  }

  leaf = @smallest_leaf()
  page = @design.page_area()
  width = min(page.width(), leaf.width - @least_cut(is_along_spine: true))
  height = min(page.height(), leaf.height - 2 * @least_cut(is_along_spine: false))
  if width < 1 or height < 1 { none } else { Extent { width, height } }
}

// Returns the least that has to come off the fore-edge, or else off the head and the foot. Where
// an earlier fold closes that edge, the knife has to get past all the paper that's inside the fold.
fn Job.least_cut(self, is_along_spine: Bool) -> Int {
  claim result == @cut_off(is_along_spine)

  spine = folding.spine_of(@folds)
  earlier = @folds[..@folds.size - 1]
  is_closed = earlier.any(fold => (fold.is_side() == spine.is_side()) == is_along_spine)
  if not is_closed { return @trim }

  folded_layers = folding.leaf_count(@folds) / 4
  max(@trim, folded_layers * @thickness / specks_per_pixel + 1)
}

// The back is drawn as it looks once the sheet is turned over from left to right.
pub type Side = front | back

// One panel of one side of a sheet.
pub data Panel {
  area: Rect,     // where it is in that side's image
  position: Int,  // what it becomes in the book
  head: Edge,
}

spec fn Panel.has_room_for(self, page: Extent) -> Bool {
  @area.width() >= page.turned(@head).width and @area.height() >= page.turned(@head).height
}

// A right-hand page has the spine on its left, and a left-hand one has it on its right.
spec fn Panel.spine(self) -> Edge {
  if @position % 2 == 0 { opposite(clockwise_from(@head)) } else { clockwise_from(@head) }
}

spec fn Panel.from_spine(self, x: Int, y: Int) -> Int { @area.distance_to(@spine(), x, y) }

spec fn Panel.from_head(self, x: Int, y: Int) -> Int { @area.distance_to(@head, x, y) }

// Returns how many of the first folds a sheet skips, since it's been cut in two there instead.
pub fn Layout.skipped_folds(self, sheet: Int) -> Int {
  require 0 <= sheet < @book.sheet_count()
  claim 0 <= result < @job.folds.size
  claim if @job.sections is none { result == 0 }

  @job.folds.size - @book.binding.sheets[sheet].fold_count
}

pub fn Layout.folds(self, sheet: Int) -> [Edge] {
  require 0 <= sheet < @book.sheet_count()
  claim result.size == @book.binding.sheets[sheet].fold_count

  @job.folds[@skipped_folds(sheet)..]
}

pub fn Layout.grid(self, sheet: Int) -> Grid {
  require 0 <= sheet < @book.sheet_count()

  folding.grid_of(@folds(sheet))
}

pub fn Layout.size(self, sheet: Int) -> Extent {
  require 0 <= sheet < @book.sheet_count()
  claim result == bindery.cut_down(@job.sheet, @job.folds[..@skipped_folds(sheet)])

  // So one set of cuts suits every sheet.
  claim result.width / @grid(sheet).columns == @job.panel_width() >= 1
  claim result.height / @grid(sheet).rows == @job.panel_height() >= 1

  proof folding.cutting_keeps_the_panels(@job.sheet, @job.folds, @skipped_folds(sheet))
  pieces = folding.grid_of(@job.folds[..@skipped_folds(sheet)])
  Extent { width: @job.sheet.width / pieces.columns, height: @job.sheet.height / pieces.rows }
}

// Returns how much the knife takes off the head. It's the same for a panel that's a pixel taller.
pub fn Layout.head_cut(self) -> Int { (@job.smallest_leaf().height - @cut.finished.height) / 2 }

// Creases are rounded to the nearest pixel, so panels may differ in size by one.
fn crease(length: Pixels, panels: Int, index: Int) -> Int {
  require panels >= 1, 0 <= index <= panels
  claim 0 <= result <= length

  (index * length + panels / 2) / panels
}

// Returns the front's cell that is the same piece of paper as a side's cell.
fn Layout.on_front(self, sheet: Int, side: Side, cell: Cell) -> Cell {
  require 0 <= sheet < @book.sheet_count()

  if side is :front {
    cell
  } else {
    Cell { ..cell, column: @grid(sheet).columns - 1 - cell.column }
  }
}

// Where a row of panels begins in either side's image.
pub spec fn Layout.crease_above(self, sheet: Int, row: Int) -> Int {
  (row * @size(sheet).height + @grid(sheet).rows / 2) / @grid(sheet).rows
}

// Where a column of panels begins in a side's image.
pub spec fn Layout.crease_before(self, sheet: Int, side: Side, column: Int) -> Int {
  (width, columns) = (@size(sheet).width, @grid(sheet).columns)
  if side is :front {
    (column * width + columns / 2) / columns
  } else {
    width - ((columns - column) * width + columns / 2) / columns
  }
}

// Whether each edge of the area is within half a pixel of the real crease on that side of the cell.
spec fn Layout.is_creased_around(self, sheet: Int, cell: Cell, area: Rect) -> Bool {
  (grid, size) = (@grid(sheet), @size(sheet))
  is_near(area.left, cell.column * size.width, grid.columns)
    and is_near(area.right, (cell.column + 1) * size.width, grid.columns)
    and is_near(area.top, cell.row * size.height, grid.rows)
    and is_near(area.bottom, (cell.row + 1) * size.height, grid.rows)
}

spec fn is_near(whole: Int, numerator: Int, denominator: Int) -> Bool {
  -denominator <= 2 * (whole * denominator - numerator) <= denominator
}

// `cell` counts from the top left of the side's own image.
pub fn Layout.panel(self, sheet: Int, side: Side, cell: Cell) -> Panel {
  require 0 <= sheet < @book.sheet_count(), @grid(sheet).has(cell)
  claim 0 <= result.position < @book.position_count()
  claim result.has_room_for(@job.smallest_leaf())
  claim @size(sheet).rect().contains(result.area) and @is_creased_around(sheet, cell, result.area)

  // So the panels tile the side.
  claim result.area.top == @crease_above(sheet, cell.row)
    and result.area.bottom == @crease_above(sheet, cell.row + 1)
  claim result.area.left == @crease_before(sheet, side, cell.column)
    and result.area.right == @crease_before(sheet, side, cell.column + 1)

  // It's one face of the leaf that the sheet's own folds make of it.
  spec folded = folding.leaf_at(@folds(sheet), @on_front(sheet, side, cell))
  claim result.position / 2 == @book.binding.sheets[sheet].in_book(folded.index)
  claim (result.position % 2 == 0) == (folded.front_is_recto == (side is :front))
  claim result.head == if side is :front { folded.head } else { folded.head.mirrored() }

  grid = @grid(sheet)
  Extent { width, height } = @size(sheet)
  Cell { column, row } = @on_front(sheet, side, cell)
  leaf = folding.leaf_at(@folds(sheet), Cell { column, row })
  recto = 2 * @book.binding.sheets[sheet].in_book(leaf.index)
  position = if leaf.front_is_recto == (side is :front) { recto } else { recto + 1 }

  area = Rect {
    left: crease(width, grid.columns, column),
    top: crease(height, grid.rows, row),
    right: crease(width, grid.columns, column + 1),
    bottom: crease(height, grid.rows, row + 1),
  }

  // No panel is smaller than the smallest of a whole sheet.
  prove area.width() >= @job.panel_width() and area.height() >= @job.panel_height() by {
    creases_leave_room(width, grid.columns, column)
    creases_leave_room(height, grid.rows, row)
  }

  if side is :front { return Panel { area, position, head: leaf.head } }

  // The back mirrors the front's creases, so that the two sides of a leaf line up exactly.
  behind = Rect { ..area, left: width - area.right, right: width - area.left }
  Panel { area: behind, position, head: leaf.head.mirrored() }
}

// Returns the pixel of a page's bitmap that belongs this far from its leaf's spine and head. The
// page is moved toward the spine by as much as the leaf is pushed out. Its head is at the guide's
// cut, unless the book is too short for it, and then half of the difference is above that.
spec fn Layout.wanted_at(self, position: Int, from_spine: Int, from_head: Int) -> Point {
  Design { bitmap, bleed, .. } = @job.design
  inward = bleed + trimming.creep(@book.binding.layers_at(position), @job.thickness) + from_spine
  Point {
    x: if position % 2 == 0 { inward } else { bitmap.width - 1 - inward },
    y: bleed + (bitmap.height - 2 * bleed - @cut.finished.height) / 2 + from_head - @head_cut(),
  }
}

// Returns the part of its page that a panel shows, which is all that fits, and where that goes.
pub fn Layout.placement(self, panel: Panel) -> Placement {
  require 0 <= panel.position < @book.position_count()

  // A page is never stretched, and never spills onto its neighbor.
  claim result.is_to_scale() and panel.area.contains(result.target)
  claim @job.design.bitmap.rect().contains(result.source)

  // Each pixel of the panel shows the one that belongs there, if the bitmap has it.
  claim result.head == panel.head
  claim every x: Int, y: Int {
    wanted = @wanted_at(panel.position, panel.from_spine(x, y), panel.from_head(x, y))
    result.shown_at(x, y) == wanted
      and result.target.has(x, y)
        == (panel.area.has(x, y) and @job.design.bitmap.rect().has_point(wanted))
  }

  // All that the knife will leave is printed.
  claim if panel.has_room_for(@job.smallest_leaf()) {
    result.source.contains(@cut.kept(@book, panel.position).overlap(@job.design.bitmap.rect()))
  }

  @whole_leaf(panel).source_within(@job.design.bitmap.rect())
}

// Returns the placement that would fill the panel, if its page's bitmap had no edges.
fn Layout.whole_leaf(self, panel: Panel) -> Placement {
  require 0 <= panel.position < @book.position_count()

  leaf = Extent { width: panel.area.width(), height: panel.area.height() }.turned(panel.head)
  source = @cut.on_leaf(@book, panel.position, leaf, @head_cut())
  Placement { source, head: panel.head, target: panel.area }
}

// Returns where a panel's half of a mark is in its side's image, if it has one.
fn Layout.mark_on(self, panel: Panel) -> Rect? {
  require 0 <= panel.position < @book.position_count()
  proved require panel.has_room_for(@job.smallest_leaf())

  claim (result is none) == (@job.mark_at(panel.position) is none)

  // Rule 7. It starts at the fold, and as far below the guide's cut as its section's mark does.
  claim if result is some(area) and @job.mark_at(panel.position) is some(mark) {
    every x: Int, y: Int {
      area.has(x, y) == mark.has(panel.from_spine(x, y), panel.from_head(x, y) - @head_cut())
    }
  }

  claim if result is some(area) { panel.area.contains(area) }

  covered = try spine_marks.covered_at(@marks, @cut, @book, panel.position)
  @whole_leaf(panel).source_within(covered).target
}

// Returns the areas of a side's image that are black.
pub fn Layout.marks_on(self, sheet: Int, side: Side) -> List<Rect> {
  require 0 <= sheet < @book.sheet_count()

  claim every area in result { @size(sheet).rect().contains(area) }

  // They're just the panels' own marks.
  claim every row in 0..@grid(sheet).rows {
    every column in 0..@grid(sheet).columns {
      if @mark_on(@panel(sheet, side, Cell { column, row })) is some(area) { result.has(area) }
    }
  }

  claim every area in result {
    any cell: Cell {
      @grid(sheet).has(cell) and @mark_on(@panel(sheet, side, cell)) == area
    }
  }

  var areas = List<Rect>()
  for row in 0..@grid(sheet).rows {
    invariant every area in areas {
      any cell: Cell {
        @grid(sheet).has(cell) and @mark_on(@panel(sheet, side, cell)) == area
      }
    }

    for column in 0..@grid(sheet).columns {
      invariant every area in areas {
        any cell: Cell {
          @grid(sheet).has(cell) and @mark_on(@panel(sheet, side, cell)) == area
        }
      }

      if @mark_on(@panel(sheet, side, Cell { column, row })) is some(area) { areas.push(area) }
    }
  }

  areas
}
