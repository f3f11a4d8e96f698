// Draws the image of one side of a sheet.
//
// A sheet can take gigabytes, so it's never held whole. It's made in strips that fit in the
// processor's cache, and a strip of upright pages needs only a few rows of each.
//
// But every row of a page that's on its side is in every strip. So a row of such pages is first
// drawn on upright slats, each of which needs only a few rows of a page, and the strips are copied
// from those.
//
// Spine marks go on last, as each strip is sent.
part plain_sides, proofs/render

import ./buffers
import ./byte_pixels { byte_at }
import ./folding { Cell }
import ./geometry { Extent, Pixels, Placement, Rect }
import ./layout { Layout, Side }
import ./netpbm { Format, Header }
import ./pixels { bare, black, first_byte, in_row, padded_width, pixel }
import ./raster
import ./slats { Slats }

// How the work is divided, which never changes the image.
pub data Sizes {
  strip_bytes: Positive = 128 << 10,  // for each column of panels
  slat_bytes: Positive = 256 << 10,   // unless one tile's width takes more
}

pub type Positive = Int where 1 <= it <= 1 << 30

// Its buffers are reused from one side to the next.
pub type Renderer {
  layout: read Layout,
  format: Format,
  sizes: Sizes,
  strip: List<u8> = [],
  slats: Slats = Slats(),
  page_rows: List<u8> = [],
  marks: List<Rect> = [],  // on this side

  // The claims follow this side's rows, both before any marks and as `add` has had them.
  unmarked: ProofOnly<List<List<u8>>> = proof_only([]),
  sent: ProofOnly<List<List<u8>>> = proof_only([]),
}
  claim have_marks(@sent, @unmarked, @marks, @format)

pub fn Renderer.new(layout: Layout, format: Format, sizes: Sizes = Sizes {}) -> Renderer {
  Renderer { layout, format, sizes }
}

data PlacedPage { page: Int, placement: Placement }

// Passes a Netpbm file to `add`, a piece at a time. `read_rows` is given a page and a row's number,
// and fills a buffer with the rows from there on.
pub fn Renderer.draw_side<E>(
  edit self,
  sheet: Int,
  side: Side,
  read_rows: fn(Int, Int, edit [u8]) fails E,
  add: fn([u8]) fails E,
) {
  spec layout = old @layout
  spec format = old @format
  require 0 <= sheet < @layout.book.sheet_count()
  claim if succeeds { @unmarked.size == layout.size(sheet).height }

  // Before any marks, each row is the plain version's, for whatever bitmaps the rows were read
  // from.
  claim every bitmaps: Bitmaps {
    if succeeds and reads_agree(bitmaps, plain_page_header(layout, format)) {
      every row in 0..layout.grid(sheet).rows {
        has_band(@unmarked, layout, format, sheet, side, row, bitmaps)
      }
    }
  }

  // Rule 3. All that's done to those rows afterward is to make this side's marks black.
  claim if succeeds {
    @marks == layout.marks_on(sheet, side) and have_marks(@sent, @unmarked, @marks, format)
  }

  proof last_crease_is_the_edge(layout.size(sheet).height, layout.grid(sheet).rows)

  // So the last row of panels ends at the foot of the sheet. That's slow to find after the loop.
  prove layout.crease_above(sheet, layout.grid(sheet).rows) == layout.size(sheet).height

  sheet_header = header_of(@layout.size(sheet).rect(), @format)
  page_header = header_of(@layout.job.design.bitmap.rect(), @format)
  strip_height =
    (@sizes.strip_bytes * @layout.grid(sheet).columns).ceil_div(sheet_header.row_bytes())
  add(sheet_header.text())
  @marks = @layout.marks_on(sheet, side)
  @unmarked = proof_only([])
  @sent = proof_only([])
  for row in 0..@layout.grid(sheet).rows {
    invariant @unmarked.size == layout.crease_above(sheet, row)
    invariant every bitmaps: Bitmaps {
      if reads_agree(bitmaps, plain_page_header(layout, format)) {
        every done in 0..row {
          has_band(@unmarked, layout, format, sheet, side, done, bitmaps)
        }
      }
    }

    pages = pages_in_row(@layout, sheet, side, row)
    panel = @layout.panel(sheet, side, Cell { column: 0, row })
    band = Rect { ..panel.area, left: 0, right: sheet_header.extent.width }
    if pages.is_empty() or not panel.head.is_side() {
      @draw_in_strips(band, strip_height, pages, page_header, read_rows, add)
    } else {
      @draw_sideways(band, strip_height, pages, page_header, read_rows, add)
    }
  }
}

// Returns them from left to right, without the blanks.
fn pages_in_row(layout: Layout, sheet: Int, side: Side, row: Int) -> List<PlacedPage> {
  require 0 <= sheet < layout.book.sheet_count(), 0 <= row < layout.grid(sheet).rows

  spec band = Rect {
    left: 0,
    top: layout.crease_above(sheet, row),
    right: layout.size(sheet).width,
    bottom: layout.crease_above(sheet, row + 1),
  }

  claim are_in_a_row(result, layout.job.design.bitmap) and are_inside(result, band)

  // They're just the panels' own pages, each with its panel's placement.
  claim every column in 0..layout.grid(sheet).columns {
    panel = layout.panel(sheet, side, Cell { column, row })
    if layout.book.page_at(panel.position) is some(page)
        and not layout.placement(panel).target.is_empty() {
      result.has(PlacedPage { page, placement: layout.placement(panel) })
    }
  }

  claim every placed in result {
    any column in 0..layout.grid(sheet).columns {
      panel = layout.panel(sheet, side, Cell { column, row })
      layout.book.page_at(panel.position) == placed.page
        and layout.placement(panel) == placed.placement
    }
  }

  var pages = List<PlacedPage>()
  for column in 0..layout.grid(sheet).columns {
    invariant end_by(pages, layout.crease_before(sheet, side, column))

    // The prover doesn't always find this one for itself.
    invariant every done in 0..column {
      earlier = layout.panel(sheet, side, Cell { column: done, row })
      if layout.book.page_at(earlier.position) is some(shown)
          and not layout.placement(earlier).target.is_empty() {
        pages.has(PlacedPage { page: shown, placement: layout.placement(earlier) })
      }
    }

    panel = layout.panel(sheet, side, Cell { column, row })
    page = layout.book.page_at(panel.position) else continue
    placement = layout.placement(panel)
    if not placement.target.is_empty() { pages.push(PlacedPage { page, placement }) }
  }

  pages
}

// Returns the part of the page that's in an area, measured from that area's corner.
fn PlacedPage.seen_in(self, area: Rect) -> PlacedPage? {
  proved require is_area(area) and is_area(@placement.source) and is_area(@placement.target)
  proved require @placement.is_to_scale()
  claim match result {
    some(part) => part.page == @page and is_part(part.placement, @placement, area)
    none => every x: Int, y: Int { not (area.has(x, y) and @placement.target.has(x, y)) }
  }

  part = @placement.target_within(area)
  if part.target.is_empty() { return none }
  PlacedPage {
    page: @page,
    placement: Placement { ..part, target: part.target.moved(-area.left, -area.top) },
  }
}

// Returns the header that an area would have as a bitmap of its own.
fn header_of(area: Rect, format: Format) -> Header { Header { format, extent: area.extent() } }

fn Renderer.draw_in_strips<E>(
  edit self,
  area: Rect,
  strip_height: Int,
  pages: [PlacedPage],
  page_header: Header,
  read_rows: fn(Int, Int, edit [u8]) fails E,
  add: fn([u8]) fails E,
) {
  proved require page_header == plain_page_header(@layout, @format) and stop_by(@marks, area.right)
  proved require is_next(area, @unmarked)
    and are_in_a_row(pages, @layout.job.design.bitmap)
    and end_by(pages, area.right)
  claim if succeeds {
    @unmarked.size == area.bottom and (old @unmarked).is_prefix_of(@unmarked)
  }

  claim every bitmaps: Bitmaps {
    if succeeds and reads_agree(bitmaps, page_header) {
      has_rows(@unmarked, area.top, area.bottom, area.right, pages, page_header, bitmaps)
    }
  }

  strips = area.in_strips(strip_height)
  for done, strip in strips {
    invariant (old @unmarked).is_prefix_of(@unmarked)
      and @unmarked.size == if done == 0 { area.top } else { strips[done - 1].bottom }
    invariant every bitmaps: Bitmaps {
      if reads_agree(bitmaps, page_header) {
        has_rows(@unmarked, area.top, @unmarked.size, area.right, pages, page_header, bitmaps)
      }
    }

    size = header_of(strip, @format).pixel_bytes()
    buffers.make_room(edit @strip, size)
    edit canvas = @strip[..size]
    draw(edit canvas, strip, pages, page_header, edit @page_rows, read_rows)
    spec before = @unmarked
    send(canvas, strip, @format, @marks, edit @unmarked, edit @sent, add)
    prove every bitmaps: Bitmaps {
      if reads_agree(bitmaps, page_header) {
        has_rows(@unmarked, area.top, @unmarked.size, area.right, pages, page_header, bitmaps)
      }
    } by {
      if reads_agree(bitmaps, page_header) {
        strip_adds_its_rows(before, @unmarked, canvas, strip, area.top, pages, page_header, bitmaps)
      }
    }
  }
}

// All pixels go out through this, which notes them for the claims.
fn send<E>(
  strip: [u8],
  area: Rect,
  format: Format,
  marks: [Rect],
  edit unmarked: ProofOnly<List<List<u8>>>,
  edit sent: ProofOnly<List<List<u8>>>,
  add: fn([u8]) fails E,
) {
  spec strip_header = plain_header(area, format)
  proved require is_next(area, unmarked) and strip.size == strip_header.pixel_bytes()
  proved require have_marks(sent, unmarked, marks, format) and stop_by(marks, area.right)
  claim if succeeds { unmarked == old unmarked + rows_in(strip, strip_header) }
  claim have_marks(sent, unmarked, marks, format)

  if marks.all(mark => mark.overlap(area).is_empty()) {
    add(strip)

    // A strip that no mark touches is its own marked version.
    proof strip_adds_its_marks(sent, unmarked, strip, strip, strip_header, marks)
    sent = proof_only(sent + rows_in(strip, strip_header))
  } else {
    marked = with_marks(strip, area, format, marks)
    add(marked)
    proof strip_adds_its_marks(sent, unmarked, marked, strip, strip_header, marks)
    sent = proof_only(sent + rows_in(marked, strip_header))
  }

  unmarked = proof_only(unmarked + rows_in(strip, strip_header))
}

// It's a copy, since the bare paper in a strip may be used again for the next.
fn with_marks(strip: [u8], area: Rect, format: Format, marks: [Rect]) -> List<u8> {
  proved require is_area(area) and area.left == 0 and stop_by(marks, area.right)
  claim is_marked(result, strip, plain_header(area, format), area.top, marks)

  strip_header = header_of(area, format)
  var marked = copy strip
  for done, mark in marks {
    // It has the marks so far, and is otherwise the strip.
    invariant is_marked(marked, strip, strip_header, area.top, marks[..done])

    part = mark.overlap(area).moved(-area.left, -area.top)
    if not part.is_empty() { raster.blacken(edit marked, strip_header, part) }
  }

  marked
}

// Only the rows that have part of a page need slats.
fn Renderer.draw_sideways<E>(
  edit self,
  area: Rect,
  strip_height: Int,
  pages: [PlacedPage],
  page_header: Header,
  read_rows: fn(Int, Int, edit [u8]) fails E,
  add: fn([u8]) fails E,
) {
  proved require page_header == plain_page_header(@layout, @format) and stop_by(@marks, area.right)
  proved require is_next(area, @unmarked)
    and are_in_a_row(pages, @layout.job.design.bitmap)
    and end_by(pages, area.right)
  proved require not pages.is_empty() and are_inside(pages, area)
  claim if succeeds {
    @unmarked.size == area.bottom and (old @unmarked).is_prefix_of(@unmarked)
  }

  claim every bitmaps: Bitmaps {
    if succeeds and reads_agree(bitmaps, page_header) {
      has_rows(@unmarked, area.top, area.bottom, area.right, pages, page_header, bitmaps)
    }
  }

  var top = area.bottom, bottom = area.top
  for done, placed in pages {
    invariant area.top <= top <= area.bottom
      and area.top <= bottom <= area.bottom
      and (done == 0 or top < bottom)

    top = min(top, placed.placement.target.top)
    bottom = max(bottom, placed.placement.target.bottom)
  }

  @draw_in_strips(Rect { ..area, bottom: top }, strip_height, pages, page_header, read_rows, add)
  @draw_by_slats(Rect { ..area, top, bottom }, strip_height, pages, page_header, read_rows, add)
  @draw_in_strips(Rect { ..area, top: bottom }, strip_height, pages, page_header, read_rows, add)
}

fn Renderer.draw_by_slats<E>(
  edit self,
  area: Rect,
  strip_height: Int,
  pages: [PlacedPage],
  page_header: Header,
  read_rows: fn(Int, Int, edit [u8]) fails E,
  add: fn([u8]) fails E,
) {
  proved require page_header == plain_page_header(@layout, @format) and stop_by(@marks, area.right)
  proved require is_next(area, @unmarked)
    and are_in_a_row(pages, @layout.job.design.bitmap)
    and end_by(pages, area.right)
  proved require not area.is_empty()
  claim if succeeds {
    @unmarked.size == area.bottom and (old @unmarked).is_prefix_of(@unmarked)
  }

  claim every bitmaps: Bitmaps {
    if succeeds and reads_agree(bitmaps, page_header) {
      has_rows(@unmarked, area.top, area.bottom, area.right, pages, page_header, bitmaps)
    }
  }

  tile = raster.tile_size(@format)
  slat_width = max(@sizes.slat_bytes / page_header.row_bytes() / tile, 1) * tile
  draw_slats(edit @slats, area, slat_width, pages, page_header, edit @page_rows, read_rows)
  @send_slats(area, strip_height, add)
}

// Draws an area on slats that are `slat_width` pixels wide, wherever it has part of a page.
fn draw_slats<E>(
  edit slats: Slats,
  area: Rect,
  slat_width: Int,
  pages: [PlacedPage],
  page_header: Header,
  edit page_rows: List<u8>,
  read_rows: fn(Int, Int, edit [u8]) fails E,
) {
  proved require is_area(area)
    and area.left == 0
    and are_in_a_row(pages, page_header.extent)
    and end_by(pages, area.right)
  proved require is_slat_width(slat_width, page_header.format)
  spec area_header = plain_header(area, page_header.format)
  claim if succeeds {
    slats.are_in_order() and slats.width == area_header.row_bytes()
  }

  claim every bitmaps: Bitmaps {
    if succeeds and reads_agree(bitmaps, page_header) {
      every y in 0..area.bottom - area.top {
        slats_have_row(slats, y, area, pages, page_header, bitmaps)
      }
    }
  }

  bits = page_header.format.pixel_bits()
  lefts = slats_under(pages, slat_width)
  slats.reset(
    header_of(area, page_header.format).row_bytes(),
    area.height(),
    slat_width * bits / 8,
    lefts.map(left => Size(left * bits / 8)),
  )
  proof slats_are_in_order(slats, lefts, slat_width, pages, area_header)
  for index, left in lefts {
    invariant every bitmaps: Bitmaps {
      if reads_agree(bitmaps, page_header) {
        every done in 0..index {
          slat_is_drawn(
            slats.contents(done),
            area,
            lefts[done],
            slat_width,
            pages,
            page_header,
            bitmaps,
          )
        }
      }
    }

    draw_slat(
      edit slats,
      index,
      Rect { ..area, left, right: min(left + slat_width, area.right) },
      pages,
      page_header,
      edit page_rows,
      read_rows,
    )
  }

  prove every bitmaps: Bitmaps {
    if reads_agree(bitmaps, page_header) {
      every y in 0..area.bottom - area.top {
        slats_have_row(slats, y, area, pages, page_header, bitmaps)
      }
    }
  } by {
    if reads_agree(bitmaps, page_header) {
      prove every y in 0..area.bottom - area.top {
        slats_have_row(slats, y, area, pages, page_header, bitmaps)
      } by {
        slats_make_rows(slats, lefts, slat_width, area, pages, page_header, bitmaps, y)
      }
    }
  }
}

fn draw_slat<E>(
  edit slats: Slats,
  index: Int,
  area: Rect,
  pages: [PlacedPage],
  page_header: Header,
  edit page_rows: List<u8>,
  read_rows: fn(Int, Int, edit [u8]) fails E,
) {
  proved require is_area(area)
    and are_in_a_row(pages, page_header.extent)
    and ends_cleanly(area, pages, page_header)
  claim if succeeds {
    every other in 0..index { slats.contents(other) == (old slats).contents(other) }
  }

  claim every bitmaps: Bitmaps {
    if succeeds and reads_agree(bitmaps, page_header) {
      is_drawn(slats.contents(index), area, pages, page_header, bitmaps)
    }
  }

  draw(edit slats.slat(index), area, pages, page_header, edit page_rows, read_rows)
}

// Sends the area that the slats have, a strip at a time.
fn Renderer.send_slats<E>(edit self, area: Rect, strip_height: Int, add: fn([u8]) fails E) {
  spec area_header = plain_header(area, old @format)
  proved require is_next(area, @unmarked) and not area.is_empty() and stop_by(@marks, area.right)
  proved require @slats.are_in_order() and @slats.width == plain_header(area, @format).row_bytes()
  claim if succeeds {
    @unmarked.size == area.bottom and (old @unmarked).is_prefix_of(@unmarked)
  }

  claim if succeeds {
    every y in area.top..area.bottom { @unmarked[y] == row_of_slats(@slats, @format, y - area.top) }
  }

  // The paper between the slats is the same in every strip.
  (row_bytes, height) = (header_of(area, @format).row_bytes(), min(strip_height, area.height()))
  buffers.make_room(edit @strip, height * row_bytes)
  proof pixels.rows_are_whole_samples(area_header)
  raster.clear(edit @strip[..height * row_bytes], @format)
  strips = area.in_strips(height)
  for done, strip in strips {
    invariant (old @unmarked).is_prefix_of(@unmarked)
      and @unmarked.size == if done == 0 { area.top } else { strips[done - 1].bottom }
    invariant every y in area.top..@unmarked.size {
      @unmarked[y] == row_of_slats(@slats, @format, y - area.top)
    }

    invariant is_bare_between(@strip, height, @slats, @format)

    spec stale = @strip
    edit canvas = @strip[..strip.height() * row_bytes]
    @slats.copy_rows(edit canvas, strip.top - area.top)
    send(canvas, strip, @format, @marks, edit @unmarked, edit @sent, add)
    proof strip_of_slats(
      @strip,
      stale,
      height,
      plain_header(strip, @format),
      @slats,
      strip.top - area.top,
    )
  }
}

// Returns the left edge of each slat that has part of a page.
fn slats_under(pages: [PlacedPage], slat_width: Int) -> List<Int> {
  proved require slat_width >= 8 and slat_width % 8 == 0 and are_side_by_side(pages)
  claim are_under(result, slat_width, pages)

  var lefts = List<Int>(), covered = 0
  for placed in pages {
    target = placed.placement.target
    covered = max(covered, target.left / slat_width * slat_width)
    spec earlier = lefts
    while covered < target.right {
      invariant are_apart(lefts, slat_width, covered)
        and every left in lefts { left < target.right }
      invariant earlier.is_prefix_of(lefts) and cover(lefts, slat_width, target.left, covered)

      lefts.push(covered)
      covered += slat_width
    }
  }

  lefts
}

// Returns the parts of the pages that are in an area, measured from that area's corner.
fn parts_in(area: Rect, pages: [PlacedPage], page_header: Header) -> List<PlacedPage> {
  proved require is_area(area) and are_in_a_row(pages, page_header.extent)
  claim are_in_a_row(result, page_header.extent)
  claim every part in result {
    part.placement.target.right <= area.right - area.left
      and part.placement.target.bottom <= area.bottom - area.top
  }

  claim every y in 0..area.bottom - area.top {
    every x in 0..area.right - area.left {
      origin(result, x, y) == origin(pages, area.left + x, area.top + y)
    }
  }

  var parts = List<PlacedPage>()
  for done, placed in pages {
    invariant every part in parts {
      part.placement.target.right <= area.right - area.left
        and part.placement.target.bottom <= area.bottom - area.top
        and (done == pages.size
          or area.left + part.placement.target.right <= pages[done].placement.target.left)
    }

    invariant every y in 0..area.bottom - area.top {
      every x in 0..area.right - area.left {
        origin(parts, x, y) == origin(pages[..done], area.left + x, area.top + y)
      }
    }

    if placed.seen_in(area) is some(part) { parts.push(part) }
  }

  parts
}

// Draws an area of the sheet. `page_rows` is scratch space.
fn draw<E>(
  edit canvas: [u8],
  area: Rect,
  pages: [PlacedPage],
  page_header: Header,
  edit page_rows: List<u8>,
  read_rows: fn(Int, Int, edit [u8]) fails E,
) {
  proved require is_area(area)
    and are_in_a_row(pages, page_header.extent)
    and ends_cleanly(area, pages, page_header)
  claim if succeeds {
    canvas.size == plain_header(area, page_header.format).pixel_bytes()
  }

  claim every bitmaps: Bitmaps {
    if succeeds and reads_agree(bitmaps, page_header) {
      is_drawn(canvas, area, pages, page_header, bitmaps)
    }
  }

  canvas_header = header_of(area, page_header.format)
  parts = parts_in(area, pages, page_header)
  raster.clear_around(edit canvas, canvas_header, parts.map(part => part.placement.target))
  spec cleared = canvas
  for done, part in parts {
    invariant every bitmaps: Bitmaps {
      if reads_agree(bitmaps, page_header) {
        has_parts(canvas, cleared, canvas_header, parts[..done], page_header, bitmaps)
      }
    }

    draw_part(edit canvas, canvas_header, part, page_header, edit page_rows, read_rows)
    prove every bitmaps: Bitmaps {
      if reads_agree(bitmaps, page_header) {
        has_parts(canvas, cleared, canvas_header, parts[..done + 1], page_header, bitmaps)
      }
    }
  }
}

// Reads just the rows that the part needs, and puts it on the canvas.
fn draw_part<E>(
  edit canvas: [u8],
  canvas_header: Header,
  part: PlacedPage,
  page_header: Header,
  edit page_rows: List<u8>,
  read_rows: fn(Int, Int, edit [u8]) fails E,
) {
  proved require part.is_valid(page_header.extent)
  claim every bitmaps: Bitmaps {
    if succeeds and reads_agree(bitmaps, page_header) {
      has_part(canvas, old canvas, canvas_header, part, page_header, bitmaps)
    }
  }

  source = part.placement.source
  block_header =
    header_of(Rect { ..source, left: 0, right: page_header.extent.width }, page_header.format)
  buffers.make_room(edit page_rows, block_header.pixel_bytes())
  edit rows = page_rows[..block_header.pixel_bytes()]
  read_page(part.page, source.top, edit rows, read_rows)
  placement = Placement { ..part.placement, source: source.moved(0, -source.top) }
  raster.place(edit canvas, canvas_header, rows, block_header, placement)
  prove every bitmaps: Bitmaps {
    if reads_agree(bitmaps, page_header) {
      has_part(canvas, old canvas, canvas_header, part, page_header, bitmaps)
    }
  } by {
    if reads_agree(bitmaps, page_header) {
      block_has_its_pixels(
        bitmap_of(bitmaps, part.page),
        page_header,
        rows,
        block_header,
        source.top,
      )
    }
  }
}

// All reads go through this, since a claim can't name the calls of a parameter.
fn read_page<E>(page: Int, top: Int, edit rows: [u8], read_rows: fn(Int, Int, edit [u8]) fails E) {
  read_rows(page, top, edit rows)
}
