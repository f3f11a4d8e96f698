// Writes the sheets and their guide to a folder.
import cores
import io
import ./drafts { Draft, WrittenFile }
import ./guide
import ./layout { Layout, Side }
import ./open_files
import ./page_files { Pages }
import ./render { Renderer }

data Image { sheet: Int, side: Side, name: Text }

// Deals out the images to the cores, each once, and remembers which files are this run's own.
locked port Work = Progress { next_image, note_written, written_files }

type Progress { left: List<Image>, written: List<WrittenFile> = [] }

fn Progress.next_image(edit self) -> Image? { @left.pop() }

fn Progress.note_written(edit self, take file: WrittenFile) { @written.push(file) }

// They're in the order that they were noted, so the guide comes after all the sheets.
fn Progress.written_files(self) -> List<WrittenFile> { @written }

// The folder has to be new or empty. That way no sheet of an earlier layout is printed by mistake.
// The guide is saved last, so it's only there if all the sheets are.
pub fn write(path: Path, layout: Layout, pages: Pages, guide_text: Str) {
  // There's only one folder for the claims below to be about.
  claim io.Folder.open_or_create.calls.size <= 1
  claim io.Folder.open_to_read never called and io.Folder.subfolder never called

  // Nothing is written until this run has had its turn, and has seen that the folder is empty.
  claim before io.Folder.list_names(_) { io.Folder.lock returned _ }
  claim before io.Folder.create_new(_) {
    last io.Folder.list_names(path: "") returned names and names.is_empty()
  }

  // The guide isn't begun until all the sheets are written, and their names are durable.
  claim before save_guide(_, _, _) {
    write_sheets returned _
      and after write_sheets(_, _, _) returned _ { io.Folder.sync(path: "") returned _ }
  }

  claim if succeeds { save_guide returned _ }

  folder = io.Folder.open_or_create(path)
  _lock = folder.lock()
  if not folder.list_names().is_empty() { fail io.error(path, :not_empty) }

  images = List.filled_by(2 * layout.book.sheet_count(), index => {
    (sheet, side) = (index / 2, Side.all[index % 2])
    Image { sheet, side, name: guide.image_name(layout, pages.header.format, sheet, side) }
  })

  with Work = Progress { left: images.reversed() } {
    {
      write_sheets(folder, layout, pages)
      folder.sync()
      save_guide(folder, Work.written_files(), guide_text)
    } catch failure {
      // Take back all that this run wrote, so that the command can be run again.
      remove_output(folder) catch e { Log.line("impose: some output is left: {e}") }

      fail failure
    }
  }
}

fn write_sheets(folder: io.Folder, layout: Layout, pages: Pages) {
  core_count = open_files.start_cores(layout, pages)
  cores.each(core_count, _ => write_images(folder, layout, pages))
}

// `written_before` is a copy of the run's list from before the guide joins it, so it has just the
// sheets.
fn save_guide(folder: io.Folder, written_before: [WrittenFile], text: Str) {
  // The guide only gets its name if each sheet is still as it was written once the guide is begun.
  claim before io.Folder.stat(_) { io.Folder.create_new returned _ }
  claim before io.Folder.rename_new(_) {
    every file in written_before {
      any io.Folder.stat(_, name) returned found { name == file.name and found == file.stat }
    }
  }

  draft = Draft(folder, guide.file_name)
  fill_and_note(draft, none, add => add(text))
  for file in written_before { file.confirm_in(folder) }
  draft.finish()
  folder.sync()
}

// Notes the file once it won't be written any more, whether or not it's whole.
fn fill_and_note<E>(
  draft: Draft,
  previous: Draft?,
  produce: fn(fn([u8]) fails io.Error) fails E | io.Error,
) {
  draft.fill(previous, produce) catch failure {
    Work.note_written(draft.as_written())
    fail failure
  }

  Work.note_written(draft.as_written())
}

// One core's share. Writes to one file would wait for each other, so it takes whole images.
fn write_images(folder: io.Folder, layout: Layout, pages: Pages) {
  var renderer = Renderer(layout, pages.header.format), previous: Draft? = none
  while Work.next_image() is some(image) {
    var reader = page_files.Reader(pages, open_files.max_open_pages)
    draft = Draft(folder, image.name)
    fill_and_note(
      draft,
      previous,
      add => renderer.draw_side(
        image.sheet,
        image.side,
        (page, top, edit rows) => reader.read_rows(page, top, edit rows),
        piece => add(piece),
      ),
    )

    previous = draft
  }

  if previous is some(draft) { draft.finish() }
}

// The guide is the latest, and goes first, so that it's never there without its sheets.
fn remove_output(folder: io.Folder) {
  for file in reverse Work.written_files() { file.remove_from(folder) }
}
