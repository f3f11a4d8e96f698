// Writes the sheets and their guide to a folder.
import cores
import io
import ./drafts { Draft }
import ./guide
import ./layout { Layout, Side }
import ./netpbm { Format, Header }
import ./page_files
import ./render { Renderer }

data Image { sheet: Int, side: Side, name: Text }

// Deals out the images to the cores, each once.
locked port Images = Dealer { next }

type Dealer { left: List<Image> }

fn Dealer.next(edit self) -> Image? { @left.pop() }

// The folder has to be new or empty. That way nothing is overwritten, and no sheet of an earlier
// layout is printed by mistake. The guide is saved last, so it's only there if all the sheets are.
pub fn write(folder: Path, layout: Layout, format: Format, pages: [Path], guide_text: Str) {
  io.make_folders(folder)
  _lock = io.lock("{folder}/")
  if not io.list_names(folder).is_empty() { fail io.error(folder, :not_empty) }

  images = List.filled_by(2 * layout.book.sheet_count, index => {
    (sheet, side) = (index / 2, Side.all[index % 2])
    Image { sheet, side, name: guide.image_name(layout, format, sheet, side) }
  })

  {
    with Images = Dealer { left: images.reversed() } {
      cores.each(
        min(cores.count(), min(images.size, 256)),
        _ => write_images(folder, layout, format, pages),
      )
    }

    io.sync(folder)
    io.save("{folder}/{guide.file_name}", guide_text)
  } catch failure {
    // Leave the folder empty, so that the command can be run again.
    remove_output(folder, images) catch e { Log.line("impose: some output is left: {e}") }

    fail failure
  }
}

// One core's share. Writes to one file would wait for each other, so it takes whole images.
fn write_images(folder: Path, layout: Layout, format: Format, pages: [Path]) {
  var renderer = Renderer(layout, format), previous: Draft? = none
  while Images.next() is some(image) {
    var reader = page_files.Reader(pages, Header { format, extent: layout.job.design.bitmap })
    draft = Draft(folder, image.name)
    draft.fill(
      previous,
      add => renderer.draw_side(
        image.sheet,
        image.side,
        (page, top, edit rows) => reader.read_rows(page, top, edit rows),
        piece => add(piece),
      ),
    )

    previous = draft
  }

  if previous is some(draft) { draft.finish() }
}

// The guide goes first, so that it's never there without its sheets.
fn remove_output(folder: Path, images: [Image]) {
  io.remove("{folder}/{guide.file_name}")
  for image in images {
    io.remove("{folder}/{image.name}")
    io.remove("{folder}/{drafts.draft_name(image.name)}")
  }
}
