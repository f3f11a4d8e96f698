// Draws the image of one side of a sheet.
//
// A sheet can take gigabytes, so it's never held whole. It's made in strips that fit in the
// processor's cache, and a strip of upright pages needs only a few rows of each.
//
// But every row of a page that's on its side is in every strip. So a row of such pages is first
// drawn on upright slats, each of which needs only a few rows of a page, and the strips are copied
// from those.
import ./folding { Cell }
import ./geometry { Extent, Placement, Rect }
import ./layout { Layout, Side }
import ./netpbm { Format, Header }
import ./raster
import ./slats { Slats, make_room }

// How the work is divided, which never changes the image.
pub data Sizes {
  strip_bytes: Positive = 128 << 10,  // for each column of panels
  slat_bytes: Positive = 256 << 10,   // unless one tile's width takes more
}

pub type Positive = Int where 1 <= it <= 1 << 30

// Its buffers are reused from one side to the next.
pub type Renderer {
  layout: read Layout,
  format: Format,
  sizes: Sizes,
  strip: List<u8> = [],
  slats: Slats = Slats(),
  page_rows: List<u8> = [],
}

pub fn Renderer.new(layout: Layout, format: Format, sizes: Sizes = Sizes {}) -> Renderer {
  Renderer { layout, format, sizes }
}

data PlacedPage { page: Int, placement: Placement }

// Passes a Netpbm file to `add`, a piece at a time. `read_rows` is given a page and a row's number,
// and fills a buffer with the rows from there on.
pub fn Renderer.draw_side<E>(
  edit self,
  sheet: Int,
  side: Side,
  read_rows: fn(Int, Int, edit [u8]) fails E,
  add: fn([u8]) fails E,
) {
  add(Header { format: @format, extent: @layout.job.sheet }.text())
  for row in 0..@layout.grid().rows {
    pages = @pages_in_row(sheet, side, row)
    panel = @layout.panel(sheet, side, Cell { column: 0, row })
    band = Rect { ..panel.area, left: 0, right: @layout.job.sheet.width }
    if pages.is_empty() or not panel.head.is_side() {
      @draw_in_strips(band, pages, read_rows, add)
      continue
    }

    var top = band.bottom, bottom = band.top
    for placed in pages {
      top = min(top, placed.placement.target.top)
      bottom = max(bottom, placed.placement.target.bottom)
    }

    @draw_in_strips(Rect { ..band, bottom: top }, [], read_rows, add)
    @draw_by_slats(Rect { ..band, top, bottom }, pages, read_rows, add)
    @draw_in_strips(Rect { ..band, top: bottom }, [], read_rows, add)
  }
}

// Returns them from left to right, without the blanks.
fn Renderer.pages_in_row(self, sheet: Int, side: Side, row: Int) -> List<PlacedPage> {
  var pages = List<PlacedPage>()
  for column in 0..@layout.grid().columns {
    panel = @layout.panel(sheet, side, Cell { column, row })
    page = @layout.book.page_at(panel.position) else continue
    placement = @layout.placement(panel)
    if not placement.target.is_empty() { pages.push(PlacedPage { page, placement }) }
  }

  pages
}

// Returns the part of the page that's in an area, measured from that area's corner.
fn PlacedPage.seen_in(self, area: Rect) -> PlacedPage? {
  part = @placement.target_within(area)
  if part.target.is_empty() { return none }
  PlacedPage {
    page: @page,
    placement: Placement { ..part, target: part.target.moved(-area.left, -area.top) },
  }
}

fn Renderer.header_of(self, area: Rect) -> Header {
  Header { format: @format, extent: area.extent() }
}

fn Renderer.strip_height(self) -> Int {
  (@sizes.strip_bytes * @layout.grid().columns).ceil_div(
    @header_of(@layout.job.sheet.rect()).row_bytes()
  )
}

fn Renderer.draw_in_strips<E>(
  edit self,
  area: Rect,
  pages: [PlacedPage],
  read_rows: fn(Int, Int, edit [u8]) fails E,
  add: fn([u8]) fails E,
) {
  page = @header_of(@layout.job.design.bitmap.rect())
  for strip in area.in_strips(@strip_height()) {
    size = @header_of(strip).pixel_bytes()
    make_room(edit @strip, size)
    draw(edit @strip[..size], strip, pages, page, edit @page_rows, read_rows)
    add(@strip[..size])
  }
}

fn Renderer.draw_by_slats<E>(
  edit self,
  area: Rect,
  pages: [PlacedPage],
  read_rows: fn(Int, Int, edit [u8]) fails E,
  add: fn([u8]) fails E,
) {
  page = @header_of(@layout.job.design.bitmap.rect())
  (bits, tile) = (@format.pixel_bits(), raster.tile_size(@format))
  slat_width = max(@sizes.slat_bytes / page.row_bytes() / tile, 1) * tile
  lefts = slats_under(pages, slat_width)
  row_bytes = @header_of(area).row_bytes()
  @slats.reset(
    row_bytes,
    area.height(),
    slat_width * bits / 8,
    lefts.map(left => Size(left * bits / 8)),
  )
  for index, left in lefts {
    slat = Rect { ..area, left, right: min(left + slat_width, area.right) }
    draw(edit @slats.slat(index), slat, pages, page, edit @page_rows, read_rows)
  }

  // The paper between the slats is the same in every strip.
  height = min(@strip_height(), area.height())
  make_room(edit @strip, height * row_bytes)
  raster.clear(edit @strip[..height * row_bytes], @format)
  for strip in area.in_strips(height) {
    edit canvas = @strip[..strip.height() * row_bytes]
    @slats.copy_rows(edit canvas, strip.top - area.top)
    add(canvas)
  }
}

// Returns the left edge of each slat that has part of a page.
fn slats_under(pages: [PlacedPage], slat_width: Int) -> List<Int> {
  var lefts = List<Int>()
  for placed in pages {
    target = placed.placement.target
    for left in target.left / slat_width * slat_width..target.right by slat_width {
      lefts.push(left)
    }
  }

  lefts.dedup()
  lefts
}

// Draws an area of the sheet. `page_rows` is scratch space.
fn draw<E>(
  edit canvas: [u8],
  area: Rect,
  pages: [PlacedPage],
  page: Header,
  edit page_rows: List<u8>,
  read_rows: fn(Int, Int, edit [u8]) fails E,
) {
  header = Header { ..page, extent: area.extent() }
  parts = pages.filter_map(placed => placed.seen_in(area))
  raster.clear_around(edit canvas, header, parts.map(part => part.placement.target))
  for part in parts {
    source = part.placement.source
    block = Header { ..page, extent: Extent { ..page.extent, height: source.height() } }
    make_room(edit page_rows, block.pixel_bytes())
    edit rows = page_rows[..block.pixel_bytes()]
    read_rows(part.page, source.top, edit rows)
    placement = Placement { ..part.placement, source: source.moved(0, -source.top) }
    raster.place(edit canvas, header, rows, block, placement)
  }
}
