import ./binding { SectionSize, SectionSizes }
import ./book { Refusal }
import ./folding { Folds }
import ./geometry { Edge, opposite }
import ./layout { Job }
import ./paper { Packet }
import ./pictures { Kind, Picture, bare_paper, noise, solid_black }
import ./trimming { Design, Protected, specks_per_pixel }

fn file_of(edit renderer: Renderer, pages: [List<u8>], sheet: Int, side: Side) -> List<u8> {
  row_bytes = pages[0].size / renderer.layout.job.design.bitmap.height
  var file = List<u8>()
  renderer.draw_side(
    sheet,
    side,
    (page, top, edit rows) => rows.copy_from(pages[page][top * row_bytes..][..rows.size]),
    piece => file.extend(piece),
  )

  file
}

fn drawn(layout: Layout, kind: Kind, pages: [Picture], sheet: Int, side: Side) -> Picture {
  var renderer = Renderer(layout, kind.format)
  file = file_of(edit renderer, pages.map(page => page.bytes(kind)), sheet, side)
  header = Header { format: kind.format, extent: layout.size(sheet) }
  expect netpbm.read_header(file, file.size) == header
  pictures.from_file(file, kind, header.extent.width, header.extent.height)
}

// Prints, folds and nests the sheets of each section. The spine ends up on the left.
fn bound(layout: Layout, kind: Kind, pages: [Picture]) -> List<Packet> {
  layout.book.binding.sections.map(section => {
    var nest: Packet? = none
    for sheet in reverse section.first_sheet..section.end_sheet {
      var packet = paper.printed(
        drawn(layout, kind, pages, sheet, :front),
        drawn(layout, kind, pages, sheet, :back),
      )
      for edge in layout.job.folds[layout.skipped_folds(sheet)..] { packet = packet.folded(edge) }
      packet = packet.turned_clockwise(
        paper.quarters_to_the_left(layout.job.folds[layout.job.folds.size - 1])
      )
      nest = if nest is some(inner) { packet.around(inner) } else { packet }
    }

    nest else panic("a section has a sheet")
  })
}

// Returns the size of sheet that folds down to leaves of this size.
fn sheet_for(folds: Folds, leaf_width: Int, leaf_height: Int) -> Extent {
  var (width, height) = (leaf_width, leaf_height)
  if folds[folds.size - 1] is :top | :bottom { swap(edit width, edit height) }
  for edge in folds {
    if edge is :left | :right { width *= 2 } else { height *= 2 }
  }

  Extent { width, height }
}

// Two sheets' worth of small pages, with nothing to nudge.
fn check_order(folds: Folds, sections: SectionSizes? = none) {
  pages = List.filled_by(4 << folds.size, page => noise(:rgb8, 2, 2, u64(page)))
  layout = Layout(Job {
    sheet: sheet_for(folds, 3, 4),
    folds,
    page_count: pages.size,
    blanks_after: none,
    sections,
    design: Design { bitmap: Extent { width: 2, height: 2 }, bleed: 0, margin: 0, boxes: [] },
    trim: 1,
    thickness: 0,
  })

  expect paper.sewn(bound(layout, :rgb8, pages), 2, 1, 2, 0.0) == pages
}

test "every sequence of up to four folds gives the pages upright and in order" {
  check_order(List.filled_by(each(1..5), _ => each(Edge.all)))
}

test "sequences of six and seven folds give the pages upright and in order" {
  check_order([:right, :top, :left, :bottom, :right, :top])
  check_order([:top, :top, :right, :bottom, :left, :left, :right])
}

test "a section that has a sheet of every size gives the pages upright and in order" {
  folds: Folds = List.filled_by(each(1..5), _ => each(Edge.all))
  check_order(folds, [(4 << folds.size) - 4])
}

type Few = Int where 0 <= it <= 7
type ShortFolds = List<Edge> where 1 <= it.size <= 3
type PageCount = Int where 1 <= it <= 20

data Trial {
  kind: Kind,
  folds: ShortFolds,
  page_count: PageCount,
  blanks_from_end: Few,
  bleed: Few,
  margin: Few,
  extra_width: Few,  // The leaf is from a little too small to roomy.
  extra_height: Few,
  half_pixels_thick: Few,
  less_trim: Shortfall,
  boxes: Boxes,
}

// How much less than 8 pixels the trim is. That much is more than any closed fold needs.
type Shortfall = Int where 0 <= it <= 8

// A box on one of the pages, as how far inside each of its edges it is, plus one.
data Inset { page: u8, left: Few, top: Few, right: Few, bottom: Few }
type Boxes = List<Inset> where it.size <= 2

// Returns the edges of the folded sheet that the folds close, apart from the spine.
fn closed_edges(folds: Folds) -> Set<Edge> {
  var closed = Set<Edge>()
  for edge in folds {
    if closed.has(edge) { closed.add(opposite(edge)) }
    closed.add(edge)
  }

  closed.filter(edge => edge != folds[folds.size - 1])
}

// Returns the least that the knife takes off the fore-edge, and off the head and the foot.
fn Trial.cuts(self) -> (Int, Int) {
  (trim, closed, spine) = (8 - @less_trim, closed_edges(@folds), @folds[@folds.size - 1])
  var opening = trim
  while 2 * opening <= (1 << @folds.size) / 4 * @half_pixels_thick { opening += 1 }
  (
    if closed.has(opposite(spine)) { opening } else { trim },
    if closed.any(edge => edge != opposite(spine)) { opening } else { trim },
  )
}

// Returns how many pages each section has.
fn section_lengths(page_count: Int, sizes: SectionSizes) -> List<Int> {
  var lengths = List<Int>()
  while lengths.sum() < page_count {
    size = sizes.get(lengths.size) else sizes[sizes.size - 1]
    lengths.push(min(size, page_count - lengths.sum()))
  }

  lengths
}

// Pages are 17 by 18 pixels, inside their bleed.
fn Trial.bitmap(self) -> Extent { Extent { width: 17 + 2 * @bleed, height: 18 + 2 * @bleed } }

fn Trial.pages(self) -> List<Picture> {
  List.filled_by(@page_count, page => noise(@kind, @bitmap().width, @bitmap().height, u64(page)))
}

fn Trial.blanks_after(self) -> Int { max(@page_count - @blanks_from_end, 0) }

fn Trial.leaf(self) -> Extent {
  (fore_cut, head_cut) = @cuts()
  Extent { width: 14 + fore_cut + @extra_width, height: 14 + 2 * head_cut + @extra_height }
}

fn Trial.finished(self) -> Extent {
  Extent { width: min(17, 14 + @extra_width), height: min(18, 14 + @extra_height) }
}

fn Trial.page_of(self, box: Inset) -> Int { box.page % @page_count }

fn Trial.job(self, sections: SectionSizes?) -> Job {
  boxes = @boxes.map(box => {
    area = Rect {
      left: box.left - 1,
      top: box.top - 1,
      right: 18 - box.right,
      bottom: 19 - box.bottom,
    }

    Protected { page: @page_of(box), area: area.moved(@bleed, @bleed) }
  })

  Job {
    sheet: sheet_for(@folds, @leaf().width, @leaf().height),
    folds: @folds,
    page_count: @page_count,
    blanks_after: @blanks_after(),
    sections,
    design: Design { bitmap: @bitmap(), bleed: @bleed, margin: @margin, boxes },
    trim: 8 - @less_trim,
    thickness: @half_pixels_thick * specks_per_pixel / 2,
  }
}

// Returns the page at each position of the book, or none for a blank.
fn Trial.order(self, multiple: Int) -> List<Int?> {
  var order: List<Int?> = List.filled_by(@page_count, page => some(page))
  while order.size % multiple != 0 { order.insert(@blanks_after(), none) }
  order
}

// `hidden` has the number of columns that are in the spine at each position.
fn Trial.loses_content(self, order: [Int?], hidden: [Int]) -> Bool {
  (lost_columns, lost_rows) = (17 - @finished().width, 18 - @finished().height)
  if lost_columns > @margin or lost_rows > 2 * @margin { return true }
  for at, page in order {
    if page is not none and hidden[at] > @margin { return true }
  }

  @boxes.any(box => {
    at = order.find(@page_of(box)) else panic("each page is in the book")
    (inner, outer) = if at % 2 == 0 { (box.left, box.right) } else { (box.right, box.left) }
    lost_above = lost_rows / 2
    inner <= hidden[at]
      or outer <= lost_columns
      or box.top <= lost_above
      or box.bottom <= lost_rows - lost_above
  })
}

// Returns what a reader should see at each position.
fn Trial.designed_book(self, order: [Int?], hidden: [Int]) -> List<Picture> {
  (pages, blank) = (@pages(), bare_paper(@kind, @bitmap().width, @bitmap().height))
  Extent { width, height } = @finished()
  List.filled_by(order.size, at => {
    picture = if order[at] is some(page) { pages[page] } else { blank }
    left = if at % 2 == 0 { hidden[at] } else { 17 - width }
    picture.crop(@bleed + left, @bleed + (18 - height) / 2, width - hidden[at], height)
  })
}

type Outcome = box_off_bitmap | too_many_sections | loses_content | book(List<Picture>)

// Works out what should come of the job, with none of the program's code.
fn Trial.predict(self, sections: SectionSizes?) -> Outcome {
  // An inset of 0 reaches a pixel into the bleed.
  if @bleed == 0 and @boxes.any(box => [box.left, box.top, box.right, box.bottom].has(0)) {
    return :box_off_bitmap
  }

  order = @order(if sections is none { 2 << @folds.size } else { 4 })
  lengths = section_lengths(order.size, sections else [order.size])
  if sections is some(listed) and listed.size > lengths.size { return :too_many_sections }

  hidden = lengths.flat_map(length => {
    List.filled_by(length, at => (min(at, length - 1 - at) / 2 * @half_pixels_thick + 1) / 2)
  })

  if @loses_content(order, hidden) { :loses_content } else { :book(@designed_book(order, hidden)) }
}

// Prints, binds and trims the book.
fn Trial.made_book(self, layout: Layout) -> List<Picture> {
  Extent { width, height } = @finished()
  (head_cut, thickness) = ((@leaf().height - height) / 2, F64(@half_pixels_thick) / 2.0)
  paper.sewn(bound(layout, @kind, @pages()), width, head_cut, height, thickness)
}

fn check_trial(trial: Trial, sections: SectionSizes? = none) {
  job = trial.job(sections)
  match trial.predict(sections) {
    :box_off_bitmap => { expect Layout(job) fails layout.Refusal.box_off_bitmap(_, _) }
    :too_many_sections => { expect Layout(job) fails Refusal.too_many_sections(_) }
    :loses_content => { expect Layout(job) fails layout.Refusal.loses_content(_, _) }
    :book(wanted) => {
      book = trial.made_book(Layout(job))
      expect book.size == wanted.size
      for at, page in wanted { expect book[at] == page }
    }
  }
}

test "a job is refused just when it would lose content, and otherwise reads as designed" (
  trial: Trial,
) {
  check_trial(trial)
}

type Third = Int where 1 <= it <= 3
type Quads = List<Third> where 1 <= it.size <= 3

test "a sewn job is refused just when it would lose content, and otherwise reads as designed" (
  trial: Trial,
  quads: Quads,
) {
  check_trial(trial, quads.map(count => SectionSize(4 * count)))
}

// Most generated boxes are far from the limit, or well over it.
fn tight_trial() -> Trial {
  Trial {
    kind: :gray8,
    folds: [:top, :left],
    page_count: 7,
    blanks_from_end: 2,
    bleed: 1,
    margin: 7,
    extra_width: 1,
    extra_height: 1,
    half_pixels_thick: 3,
    less_trim: 8,
    boxes: [],
  }
}

test "a box is refused just when one of its edges is lost" {
  (by, roomy) = (each(0..6), Inset { page: u8(each(0..7)), left: 7, top: 7, right: 7, bottom: 7 })
  box = each(
    Inset { ..roomy, left: by },
    Inset { ..roomy, top: by },
    Inset { ..roomy, right: by },
    Inset { ..roomy, bottom: by },
  )
  check_trial(Trial { ..tight_trial(), boxes: [roomy, box] })
}

test "a box by the spine is judged by the nudge in its own section" {
  roomy = Inset { page: u8(each(0..18)), left: 7, top: 7, right: 7, bottom: 7 }
  by = each(1..6)
  trial = Trial { ..tight_trial(), page_count: 18, boxes: [Inset { ..roomy, left: by, right: by }] }
  check_trial(trial, [4, 12])
}

test "with no trim, a job is refused just when opening its folds would lose content" {
  folds = List.filled_by(each(1..4), _ => each(Edge.all))
  trial = Trial { ..tight_trial(), folds, page_count: 2, margin: each(1, 2) }
  check_trial(trial)
}

test "the cuts are those of whole sheets, even if none is used" {
  folds = List.filled_by(each(2..4), _ => each(Edge.all))
  check_trial(Trial { ..tight_trial(), folds, page_count: 2, margin: each(1, 2) }, [4])
}

test "a page that's taller than a tile is whole" {
  (kind, height) = each((Kind.rgb8, 150), (Kind.bilevel, 600))
  folds: Folds = [each(Edge.all)]
  (page_width, page_height) = if folds[0].is_side() { (9, height) } else { (height, 9) }
  pages = List.filled_by(4, page => noise(kind, page_width, page_height, u64(page)))
  bitmap = Extent { width: page_width, height: page_height }
  layout = Layout(Job {
    sheet: sheet_for(folds, page_width + 3, page_height + 2),
    folds,
    page_count: 4,
    blanks_after: none,
    design: Design { bitmap, bleed: 0, margin: 0, boxes: [] },
    trim: 1,
    thickness: 0,
  })

  expect paper.sewn(bound(layout, kind, pages), page_width, 1, page_height, 0.0) == pages
}

// The plain version of a side, which pastes whole pages on a whole sheet.
fn plain_side(layout: Layout, kind: Kind, pages: [Picture], sheet: Int, side: Side) -> Picture {
  var picture = bare_paper(kind, layout.size(sheet).width, layout.size(sheet).height)
  for row in 0..layout.grid(sheet).rows {
    for column in 0..layout.grid(sheet).columns {
      panel = layout.panel(sheet, side, Cell { column, row })
      page = layout.book.page_at(panel.position) else continue
      Placement { source, head, target } = layout.placement(panel)
      part = pages[page].crop(source.left, source.top, source.width(), source.height())
      picture.paste(part.turned_clockwise(Int(head)), target.left, target.top)
    }
  }

  for mark in layout.marks_on(sheet, side) {
    picture.paste(solid_black(kind, mark.width(), mark.height()), mark.left, mark.top)
  }

  picture
}

// One renderer draws both sides of the sheets, so anything that's left in its buffers shows too.
fn check_against_plain(job: Job, kind: Kind, sizes: Sizes, sheets: [Int] = [0]) {
  layout = Layout(job)
  Extent { width, height } = job.design.bitmap
  pages = List.filled_by(job.page_count, page => noise(kind, width, height, u64(page)))
  files = pages.map(page => page.bytes(kind))
  var renderer = Renderer(layout, kind.format, sizes)
  for sheet in sheets {
    extent = if job.sections is none { job.sheet } else { layout.size(sheet) }
    header = Header { format: kind.format, extent }.text()
    for side in Side.all {
      plain = plain_side(layout, kind, pages, sheet, side)
      expect file_of(edit renderer, files, sheet, side) == concat([header, plain.bytes(kind)])
    }
  }
}

// The sheet has `spare` pixels more than its leaves need, in each direction.
fn roomy_job(folds: Folds, page_count: Int, bitmap: Extent, spare: Int) -> Job {
  least = sheet_for(folds, bitmap.width + 2, bitmap.height + 4)
  Job {
    sheet: Extent { width: least.width + spare, height: least.height + spare },
    folds,
    page_count,
    blanks_after: page_count / 2,
    design: Design { bitmap, bleed: 1, margin: 3, boxes: [] },
    trim: 1,
    thickness: specks_per_pixel / 4,
  }
}

test "a side is as in the plain version, however the work is divided" (
  kind: Kind,
  folds: ShortFolds,
  page_count: PageCount,
  spare: u8,
  strip: u8,
  slat: u8,
) {
  job = roomy_job(folds, page_count, Extent { width: 11, height: 13 }, spare / 4)
  check_against_plain(job, kind, Sizes {
    strip_bytes: 1 + Int(strip),
    slat_bytes: 1 + 16 * Int(slat),
  })
}

test "part sheets are as in the plain version, before and after larger ones" (
  kind: Kind,
  folds: [Edge; 3],
  spare: u8,
  strip: u8,
) {
  job = roomy_job(copy folds[..], 27, Extent { width: 11, height: 13 }, spare / 4)
  sizes = Sizes { strip_bytes: 1 + Int(strip), slat_bytes: 1 }
  check_against_plain(Job { ..job, sections: [28] }, kind, sizes, [0, 2, 1, 0])
}

test "a page that takes many slats is as in the plain version" {
  (kind, height) =
    each((Kind.gray16, 70), (Kind.rgb8, 150), (Kind.cmyk8, 150), (Kind.bilevel, 1100))
  job = roomy_job([each(Edge.all)], 3, Extent { width: 19, height }, 5)
  check_against_plain(job, kind, Sizes { strip_bytes: 100, slat_bytes: 1 })
}

test "pages that have bare paper or a shared slat between them are as in the plain version" {
  (kind, height, spare) =
    each((Kind.rgb8, 150, 0), (Kind.gray8, 40, 200), (Kind.bilevel, 300, 1200))
  job = roomy_job([:right, :bottom], each(7, 8), Extent { width: 9, height }, 0)
  sheet = Extent { ..job.sheet, width: job.sheet.width + spare }
  check_against_plain(Job { ..job, sheet }, kind, Sizes { strip_bytes: 500, slat_bytes: 1 })
}

type Tall = Int where 1 <= it <= 11

test "sheets that have marks are as in the plain version, before and after those that don't" (
  kind: Kind,
  folds: ShortFolds,
  spare: u8,
  strip: u8,
  width: Third,
  height: Tall,
) {
  job = roomy_job(folds, 29, Extent { width: 11, height: 13 }, spare / 4)
  marked = Job { ..job, sections: [20, 4], mark_size: Extent { width, height } }
  sizes = Sizes { strip_bytes: 1 + Int(strip), slat_bytes: 1 }
  check_against_plain(marked, kind, sizes, [0, 1, Layout(marked).book.sheet_count() - 1, 0])
}

// A blank has no slats, and the paper between slats isn't cleared for each strip.
test "a mark on a blank leaves no ink in the later strips" {
  job = roomy_job(
    each([:right, :bottom], [:bottom, :left]),
    13,
    Extent { width: 11, height: 70 },
    0,
  )
  marked = Job {
    ..job,
    blanks_after: each(0, 13),
    sections: [8],
    mark_size: Extent { width: 2, height: 5 },
  }

  check_against_plain(marked, each(Kind.all), Sizes { strip_bytes: 1, slat_bytes: 1 }, [0, 1])
}

// Binds a book with marks and without, and compares all of each leaf, before it's trimmed.
fn check_marks(job: Job, kind: Kind, size: Extent) {
  bitmap = job.design.bitmap
  pages =
    List.filled_by(job.page_count, page => noise(kind, bitmap.width, bitmap.height, u64(page)))
  plain = bound(Layout(job), kind, pages)
  marked = bound(Layout(Job { ..job, mark_size: size }), kind, pages)
  (head, bar) = (Layout(job).head_cut(), solid_black(kind, size.width, size.height))
  var top = head
  for index, section in plain {
    if top + size.height > head + bitmap.height - 2 * job.design.bleed { top = head }
    var wanted = section.trimmed(section.width(), 0, section.height(), 0.0)
    wanted[0].paste(bar, 0, top)
    wanted[wanted.size - 1].paste(bar, section.width() - size.width, top)
    expect marked[index].trimmed(section.width(), 0, section.height(), 0.0) == wanted
    top += size.height
  }
}

test "each section has its mark on the outside of its spine, and nothing else changes" (
  kind: Kind,
  folds: ShortFolds,
  quads: Quads,
  blanks: Third,
  is_cover_blank: Bool,
  width: Third,
  height: Tall,
) {
  job = roomy_job(folds, 40 - blanks, Extent { width: 11, height: 13 }, 0)
  sewn = Job {
    ..job,
    blanks_after: if is_cover_blank { 0 } else { job.page_count },
    sections: quads.map(count => SectionSize(4 * count)),
  }

  check_marks(sewn, kind, Extent { width, height })
}

test "marks are on the spine for every sequence of up to four folds, on whole and part sheets" {
  folds: Folds = List.filled_by(each(1..5), _ => each(Edge.all))
  whole = 2 << folds.size
  job = roomy_job(folds, 3 * whole + 4, Extent { width: 9, height: 9 }, 0)
  sewn = Job { ..job, sections: [whole, whole + 4], thickness: 0 }
  check_marks(sewn, :gray8, Extent { width: 2, height: 3 })
}
