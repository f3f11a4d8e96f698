// Writes the sheets and their guide to a folder.
import cores
import io
import ./guide
import ./layout { Layout, Side }
import ./netpbm { Format, Header }
import ./page_files
import ./render { Renderer }

// The folder has to be new or empty. That way nothing is overwritten, and no sheet of an earlier
// layout is printed by mistake. The guide is saved last, so it's only there if all the sheets are.
pub fn write(folder: Path, layout: Layout, format: Format, pages: [Path], guide_text: Str) {
  io.make_folders(folder)
  _lock = io.lock("{folder}/")
  if not io.list_names(folder).is_empty() { fail io.error(folder, :not_empty) }

  sides = List.filled_by(2 * layout.book.sheet_count, index => (index / 2, Side.all[index % 2]))
  {
    _ = cores.map(sides, ((sheet, side)) => write_side(folder, layout, format, pages, sheet, side))
    io.save("{folder}/{guide.file_name}", guide_text)
  } catch failure {
    // Leave the folder empty, so that the command can be run again.
    remove_output(
      folder,
      sides.map(((sheet, side)) => guide.image_name(layout, format, sheet, side)),
    ) catch e {
      Log.line("impose: some output is left: {e}")
    }

    fail failure
  }
}

fn write_side(folder: Path, layout: Layout, format: Format, pages: [Path], sheet: Int, side: Side) {
  var reader = page_files.Reader(pages, Header { format, extent: layout.job.design.bitmap })
  var renderer = Renderer(layout, format)
  io.save_with("{folder}/{guide.image_name(layout, format, sheet, side)}", add => {
    renderer.draw_side(
      sheet,
      side,
      (page, top, edit rows) => reader.read_rows(page, top, edit rows),
      piece => add(piece),
    )
  })
}

// The guide goes first, so that it's never there without its sheets.
fn remove_output(folder: Path, images: [Text]) {
  io.remove("{folder}/{guide.file_name}")
  for name in images { io.remove("{folder}/{name}") }
}
