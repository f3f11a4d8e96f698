// Draws the image of one side of a sheet.
//
// A sheet can take gigabytes, so it's never held whole. It's drawn in strips that fit in the
// processor's cache, from just the pages in one row of panels.
import ./bit_pixels
import ./folding { Cell }
import ./geometry { Extent, Placement, Rect }
import ./layout { Layout, Side }
import ./netpbm { Format, Header }
import ./raster

// Passes a Netpbm file to `add`, a piece at a time. `read_page` fills a buffer with the pixels of a
// page.
pub fn draw_side<E>(
  layout: Layout,
  format: Format,
  sheet: Int,
  side: Side,
  read_page: fn(Int, edit [u8]) fails E,
  add: fn([u8]) fails E,
) {
  sheet_header = Header { format, extent: layout.job.sheet }
  page_header = Header { format, extent: layout.job.design.bitmap }
  add(sheet_header.text())

  // A strip's rows are the columns of a page that's on its side, so it's a whole number of tiles.
  strip_height = if format.color is :bilevel { bit_pixels.tile_width } else { 64 }
  var strip = List.filled(strip_height * sheet_header.row_bytes(), u8(0))
  var pages = List.filled(layout.grid().columns, List<u8>())

  for row in 0..layout.grid().rows {
    var placements = List<Placement>()
    for column in 0..layout.grid().columns {
      panel = layout.panel(sheet, side, Cell { column, row })
      page = layout.book.page_at(panel.position) else continue
      edit pixels = pages[placements.size]
      pixels.grow_to(page_header.pixel_bytes(), 0)
      read_page(page, edit pixels)
      placements.push(layout.placement(panel))
    }

    band = layout.panel(sheet, side, Cell { column: 0, row }).area
    for top in band.top..band.bottom by strip_height {
      height = min(strip_height, band.bottom - top)
      header = Header { format, extent: Extent { ..layout.job.sheet, height } }
      edit canvas = strip[..header.pixel_bytes()]
      fill_with_paper(edit canvas, format)
      for index, whole in placements {
        part = Placement { ..whole, target: whole.target.moved(0, -top) }.target_within(
          header.extent.rect()
        )
        if not part.target.is_empty() {
          raster.place(edit canvas, header, pages[index], page_header, part)
        }
      }

      add(canvas)
    }
  }
}

fn fill_with_paper(edit canvas: [u8], format: Format) {
  paper = format.paper()
  if paper.all(byte => byte == paper[0]) {
    canvas.fill(paper[0])
  } else {
    sample = paper.load_le16(0)
    for i in 0..canvas.size / 2 { canvas.store_le16(2 * i, sample) }
  }
}
