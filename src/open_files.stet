// Shares out the files that a run may have open among its cores.
import cores
import io
import tasks
import ./folding
import ./layout { Layout }
import ./page_files { Pages }

// A row of panels can have more pages than a process may have files, so a core keeps at most this
// many of them open.
pub const max_open_pages = 16

// A core writes one draft while it finishes the one before.
const open_drafts = 2

// The runtime opens up to this many files of its own for each core.
const runtime_files = 3

// Starts as many cores as can be used, and returns their number. It has to come before any writing.
pub fn start_cores(layout: Layout, pages: Pages) -> Int {
  core_count = usable_cores(layout, pages)

  // If a core can't open its own files after all, the runtime stops the program at that core's
  // first wait. So each one waits before there's anything to clear up.
  cores.each(core_count, _ => { _ = tasks.sleep(1us) })
  core_count
}

// Returns how many cores have an image to draw, and room for all the files that they'd open.
fn usable_cores(layout: Layout, pages: Pages) -> Int {
  wanted = min(cores.count(), 2 * layout.book.sheet_count())
  if wanted == 1 { return 1 }

  pages_on_a_side = folding.leaf_count(layout.job.folds)
  per_core = runtime_files + open_drafts + min(pages_on_a_side, max_open_pages)
  max(spare_files(pages, wanted * per_core) / per_core, 1)
}

// Returns how many more files can be opened, up to `wanted`, by trying it with the first page. The
// system's limit alone wouldn't say, since the program may have been started with some open.
fn spare_files(pages: Pages, wanted: Int) -> Int {
  var opened = List<io.File>()
  while opened.size < wanted {
    file = pages.open_first() else break
    opened.push(file)
  }

  opened.size
}
