// Draws the image of one side of a sheet.
//
// A sheet can take gigabytes, so it's never held whole. It's drawn in strips, from blocks of a
// page's rows that fit in the processor's cache. A strip of upright pages fits there too. But any
// row of a page that's on its side has a pixel for every row of its panel, so those strips are
// tall.
import ./folding { Cell }
import ./geometry { Extent, Placement, Rect }
import ./layout { Layout, Side }
import ./netpbm { Format, Header }
import ./raster

// How the work is divided, which never changes the image.
pub data Sizes {
  strip_bytes: Positive = 128 << 10,  // for each column of panels
  block_bytes: Positive = 512 << 10,  // read at once from a page that's on its side
  passes: Positive = 1,               // over such a page, if one strip would be tall
}

pub type Positive = Int where 1 <= it <= 1 << 30

// Its buffers are reused from one side to the next.
pub type Renderer {
  layout: read Layout,
  format: Format,
  sizes: Sizes,
  strip: List<u8> = [],
  block: List<u8> = [],
}

pub fn Renderer.new(layout: Layout, format: Format, sizes: Sizes = Sizes {}) -> Renderer {
  Renderer { layout, format, sizes }
}

data PlacedPage { page: Int, placement: Placement }

// Passes a Netpbm file to `add`, a piece at a time. `read_rows` is given a page and a row's number,
// and fills a buffer with the rows from there on.
pub fn Renderer.draw_side<E>(
  edit self,
  sheet: Int,
  side: Side,
  read_rows: fn(Int, Int, edit [u8]) fails E,
  add: fn([u8]) fails E,
) {
  add(Header { format: @format, extent: @layout.job.sheet }.text())
  for row in 0..@layout.grid().rows {
    pages = @pages_in_row(sheet, side, row)
    band = @layout.panel(sheet, side, Cell { column: 0, row }).area
    for area in @strips(band, pages) {
      header = Header { format: @format, extent: area.extent() }
      @strip.grow_to(header.pixel_bytes(), 0)
      parts = pages.filter_map(placed => placed.seen_in(area))
      raster.clear_around(
        edit @strip[..header.pixel_bytes()],
        header,
        parts.map(p => p.placement.target),
      )
      for part in parts { @draw_page(header, part, read_rows) }
      add(@strip[..header.pixel_bytes()])
    }
  }
}

// Returns them from left to right, without the blanks.
fn Renderer.pages_in_row(self, sheet: Int, side: Side, row: Int) -> List<PlacedPage> {
  var pages = List<PlacedPage>()
  for column in 0..@layout.grid().columns {
    panel = @layout.panel(sheet, side, Cell { column, row })
    page = @layout.book.page_at(panel.position) else continue
    placement = @layout.placement(panel)
    if not placement.target.is_empty() { pages.push(PlacedPage { page, placement }) }
  }

  pages
}

// Returns the part of the page that's in an area, measured from that area's corner.
fn PlacedPage.seen_in(self, area: Rect) -> PlacedPage? {
  part = @placement.target_within(area)
  if part.target.is_empty() { return none }
  PlacedPage {
    page: @page,
    placement: Placement { ..part, target: part.target.moved(-area.left, -area.top) },
  }
}

// Divides a row of panels, whose height is `band`'s, into strips.
fn Renderer.strips(self, band: Rect, pages: [PlacedPage]) -> List<Rect> {
  extent = @layout.job.sheet
  row_bytes = Header { format: @format, extent }.row_bytes()
  short = (@sizes.strip_bytes * @layout.grid().columns).ceil_div(row_bytes)
  whole = Rect { ..band, left: 0, right: extent.width }
  sideways = pages.map(placed => placed.placement).filter(placement => placement.head.is_side())
  top = sideways.map(placement => placement.target.top).min() else return whole.in_strips(short)
  bottom = sideways.map(placement => placement.target.bottom).max() else panic("it has a top")

  // A sheet that's much wider than its pages takes more passes, and not more memory.
  covered = sideways.sum(placement => placement.target.width())
  passes = @sizes.passes * (extent.width / covered)
  tall = max(short, (bottom - top).ceil_div(passes))
  Rect { ..whole, bottom: top }.in_strips(short)
    + Rect { ..whole, top, bottom }.in_strips(tall)
    + Rect { ..whole, top: bottom }.in_strips(short)
}

fn Renderer.draw_page<E>(
  edit self,
  strip: Header,
  placed: PlacedPage,
  read_rows: fn(Int, Int, edit [u8]) fails E,
) {
  page = Header { format: @format, extent: @layout.job.design.bitmap }
  Placement { target, head, .. } = placed.placement

  // The rows of a page that's on its side are the strip's columns.
  width = if head.is_side() {
    (@sizes.block_bytes / page.row_bytes() + 1).round_up(raster.tile_size(@format))
  } else {
    target.right
  }

  for left in target.left / width * width..target.right by width {
    part = placed.placement.target_within(Rect { ..target, left, right: left + width })
    block = Header { ..page, extent: Extent { ..page.extent, height: part.source.height() } }
    @block.grow_to(block.pixel_bytes(), 0)
    edit rows = @block[..block.pixel_bytes()]
    read_rows(placed.page, part.source.top, edit rows)
    placement = Placement { ..part, source: part.source.moved(0, -part.source.top) }
    raster.place(edit @strip[..strip.pixel_bytes()], strip, rows, block, placement)
  }
}
