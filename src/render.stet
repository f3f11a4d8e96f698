// Draws the image of one side of a sheet.
//
// A sheet can take gigabytes, so it's never held whole. It's made in strips that fit in the
// processor's cache, and a strip of upright pages needs only a few rows of each.
//
// But every row of a page that's on its side is in every strip. So a row of such pages is first
// drawn on upright slats, each of which needs only a few rows of a page, and the strips are copied
// from those.
part plain_sides, proofs/render

import ./byte_pixels { byte_at }
import ./folding { Cell }
import ./geometry { Extent, Placement, Rect }
import ./layout { Layout, Side }
import ./netpbm { Format, Header }
import ./pixels { bare, in_row, lies_in, padded_width, pixel }
import ./raster
import ./slats { Slats, make_room }

// How the work is divided, which never changes the image.
pub data Sizes {
  strip_bytes: Positive = 128 << 10,  // for each column of panels
  slat_bytes: Positive = 256 << 10,   // unless one tile's width takes more
}

pub type Positive = Int where 1 <= it <= 1 << 30

// Its buffers are reused from one side to the next.
pub type Renderer {
  layout: read Layout,
  format: Format,
  sizes: Sizes,
  strip: List<u8> = [],
  slats: Slats = Slats(),
  page_rows: List<u8> = [],
}

pub fn Renderer.new(layout: Layout, format: Format, sizes: Sizes = Sizes {}) -> Renderer {
  Renderer { layout, format, sizes }
}

data PlacedPage { page: Int, placement: Placement }

// Passes a Netpbm file to `add`, a piece at a time. `read_rows` is given a page and a row's number,
// and fills a buffer with the rows from there on.
pub fn Renderer.draw_side<E>(
  edit self,
  sheet: Int,
  side: Side,
  read_rows: fn(Int, Int, edit [u8]) fails E,
  add: fn([u8]) fails E,
) {
  add(Header { format: @format, extent: @layout.job.sheet }.text())
  for row in 0..@layout.grid().rows {
    pages = @pages_in_row(sheet, side, row)
    panel = @layout.panel(sheet, side, Cell { column: 0, row })
    band = Rect { ..panel.area, left: 0, right: @layout.job.sheet.width }
    if pages.is_empty() or not panel.head.is_side() {
      @draw_in_strips(band, pages, read_rows, add)
      continue
    }

    var top = band.bottom, bottom = band.top
    for placed in pages {
      top = min(top, placed.placement.target.top)
      bottom = max(bottom, placed.placement.target.bottom)
    }

    @draw_in_strips(Rect { ..band, bottom: top }, [], read_rows, add)
    @draw_by_slats(Rect { ..band, top, bottom }, pages, read_rows, add)
    @draw_in_strips(Rect { ..band, top: bottom }, [], read_rows, add)
  }
}

// Returns them from left to right, without the blanks.
fn Renderer.pages_in_row(self, sheet: Int, side: Side, row: Int) -> List<PlacedPage> {
  var pages = List<PlacedPage>()
  for column in 0..@layout.grid().columns {
    panel = @layout.panel(sheet, side, Cell { column, row })
    page = @layout.book.page_at(panel.position) else continue
    placement = @layout.placement(panel)
    if not placement.target.is_empty() { pages.push(PlacedPage { page, placement }) }
  }

  pages
}

// Returns the part of the page that's in an area, measured from that area's corner.
fn PlacedPage.seen_in(self, area: Rect) -> PlacedPage? {
  proved require is_area(area) and is_area(@placement.source) and is_area(@placement.target)
  proved require @placement.is_to_scale()
  claim match result {
    some(part) => part.page == @page and is_part(part.placement, @placement, area)
    none => every x: Int, y: Int { not (area.has(x, y) and @placement.target.has(x, y)) }
  }

  part = @placement.target_within(area)
  if part.target.is_empty() { return none }
  PlacedPage {
    page: @page,
    placement: Placement { ..part, target: part.target.moved(-area.left, -area.top) },
  }
}

fn Renderer.header_of(self, area: Rect) -> Header {
  Header { format: @format, extent: area.extent() }
}

fn Renderer.strip_height(self) -> Int {
  (@sizes.strip_bytes * @layout.grid().columns).ceil_div(
    @header_of(@layout.job.sheet.rect()).row_bytes()
  )
}

fn Renderer.draw_in_strips<E>(
  edit self,
  area: Rect,
  pages: [PlacedPage],
  read_rows: fn(Int, Int, edit [u8]) fails E,
  add: fn([u8]) fails E,
) {
  page = @header_of(@layout.job.design.bitmap.rect())
  for strip in area.in_strips(@strip_height()) {
    size = @header_of(strip).pixel_bytes()
    make_room(edit @strip, size)
    draw(edit @strip[..size], strip, pages, page, edit @page_rows, read_rows)
    add(@strip[..size])
  }
}

fn Renderer.draw_by_slats<E>(
  edit self,
  area: Rect,
  pages: [PlacedPage],
  read_rows: fn(Int, Int, edit [u8]) fails E,
  add: fn([u8]) fails E,
) {
  page = @header_of(@layout.job.design.bitmap.rect())
  (bits, tile) = (@format.pixel_bits(), raster.tile_size(@format))
  slat_width = max(@sizes.slat_bytes / page.row_bytes() / tile, 1) * tile
  lefts = slats_under(pages, slat_width)
  row_bytes = @header_of(area).row_bytes()
  @slats.reset(
    row_bytes,
    area.height(),
    slat_width * bits / 8,
    lefts.map(left => Size(left * bits / 8)),
  )
  for index, left in lefts {
    slat = Rect { ..area, left, right: min(left + slat_width, area.right) }
    draw(edit @slats.slat(index), slat, pages, page, edit @page_rows, read_rows)
  }

  // The paper between the slats is the same in every strip.
  height = min(@strip_height(), area.height())
  make_room(edit @strip, height * row_bytes)
  raster.clear(edit @strip[..height * row_bytes], @format)
  for strip in area.in_strips(height) {
    edit canvas = @strip[..strip.height() * row_bytes]
    @slats.copy_rows(edit canvas, strip.top - area.top)
    add(canvas)
  }
}

// Returns the left edge of each slat that has part of a page.
fn slats_under(pages: [PlacedPage], slat_width: Int) -> List<Int> {
  var lefts = List<Int>()
  for placed in pages {
    target = placed.placement.target
    for left in target.left / slat_width * slat_width..target.right by slat_width {
      lefts.push(left)
    }
  }

  lefts.dedup()
  lefts
}

// Returns the parts of the pages that are in an area, measured from that area's corner.
fn parts_in(area: Rect, pages: [PlacedPage], page: Header) -> List<PlacedPage> {
  proved require is_area(area) and are_in_a_row(pages, page)
  claim are_in_a_row(result, page)
  claim every part in result {
    part.placement.target.right <= area.right - area.left
      and part.placement.target.bottom <= area.bottom - area.top
  }

  claim every y in 0..area.bottom - area.top {
    every x in 0..area.right - area.left {
      origin(result, x, y) == origin(pages, area.left + x, area.top + y)
    }
  }

  var parts = List<PlacedPage>()
  for done, placed in pages {
    invariant are_in_a_row(parts, page)
    invariant every part in parts {
      part.placement.target.right <= area.right - area.left
        and part.placement.target.bottom <= area.bottom - area.top
        and (done == pages.size
          or area.left + part.placement.target.right <= pages[done].placement.target.left)
    }

    invariant every y in 0..area.bottom - area.top {
      every x in 0..area.right - area.left {
        origin(parts, x, y) == origin(pages[..done], area.left + x, area.top + y)
      }
    }

    if placed.seen_in(area) is some(part) { parts.push(part) }
  }

  parts
}

// Draws an area of the sheet. `page_rows` is scratch space.
fn draw<E>(
  edit canvas: [u8],
  area: Rect,
  pages: [PlacedPage],
  page: Header,
  edit page_rows: List<u8>,
  read_rows: fn(Int, Int, edit [u8]) fails E,
) {
  proved require is_area(area) and are_in_a_row(pages, page) and ends_cleanly(area, pages, page)
  claim if succeeds { canvas.size == header_for(area, page).pixel_bytes() }
  claim every bitmaps: Bitmaps {
    if succeeds and reads_agree(bitmaps, page) { is_drawn(canvas, area, pages, page, bitmaps) }
  }

  header = Header { ..page, extent: area.extent() }
  parts = parts_in(area, pages, page)
  raster.clear_around(edit canvas, header, parts.map(part => part.placement.target))
  spec cleared = canvas
  for done, part in parts {
    invariant every bitmaps: Bitmaps {
      if reads_agree(bitmaps, page) {
        has_parts(canvas, cleared, header, parts[..done], page, bitmaps)
      }
    }

    spec before = canvas
    draw_part(edit canvas, header, part, page, edit page_rows, read_rows)
    prove every bitmaps: Bitmaps {
      if reads_agree(bitmaps, page) {
        has_parts(canvas, cleared, header, parts[..done + 1], page, bitmaps)
      }
    }
  }
}

fn draw_part<E>(
  edit canvas: [u8],
  header: Header,
  part: PlacedPage,
  page: Header,
  edit page_rows: List<u8>,
  read_rows: fn(Int, Int, edit [u8]) fails E,
) {
  proved require part.is_valid(page)
  claim every bitmaps: Bitmaps {
    if succeeds and reads_agree(bitmaps, page) {
      has_part(canvas, old canvas, header, part, page, bitmaps)
    }
  }

  source = part.placement.source
  block = Header { ..page, extent: Extent { ..page.extent, height: source.height() } }
  make_room(edit page_rows, block.pixel_bytes())
  edit rows = page_rows[..block.pixel_bytes()]
  read_page(part.page, source.top, edit rows, read_rows)
  placement = Placement { ..part.placement, source: source.moved(0, -source.top) }
  raster.place(edit canvas, header, rows, block, placement)
  prove every bitmaps: Bitmaps {
    if reads_agree(bitmaps, page) { has_part(canvas, old canvas, header, part, page, bitmaps) }
  } by {
    if reads_agree(bitmaps, page) {
      prove appears_at(bitmap_of(bitmaps, part.page), rows, source.top * page.row_bytes())
      block_has_its_pixels(bitmap_of(bitmaps, part.page), page, rows, block, source.top)
    }
  }
}

// All reads go through this, since a claim can't name the calls of a parameter.
fn read_page<E>(page: Int, top: Int, edit rows: [u8], read_rows: fn(Int, Int, edit [u8]) fails E) {
  read_rows(page, top, edit rows)
}
