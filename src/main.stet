// impose --sheet WxH --folds EDGE,... [--out FOLDER] PAGE...
import cli
import io
import printf
import system
import ./book
import ./drafts
import ./geometry { Extent, max_pixels }
import ./guide { length_text }
import ./layout { Layout }
import ./measures { PageBox }
import ./options { Options, TooLong }
import ./output
import ./page_files
import ./trimming { Loss }

// No call that could replace a file is made, and the only files that are open for writing are new.
// None is changed by its path, which may lead to another folder by then.
claim never uses files except [
  files.read,
  io.Folder.open_or_create,
  io.Folder.lock,
  io.Folder.create_new,
  io.File.write_at,
  io.File.resize,
  io.File.sync,
  io.Folder.sync,
  io.Folder.rename_new,
  io.Folder.remove,
]

// So the rules for making, naming and removing a file hold throughout the program.
claim never uses io.Folder.create_new except [output.write]
claim never uses io.Folder.rename_new except [drafts.Draft.finish]
claim never uses io.Folder.remove except [drafts.WrittenFile.remove_from]

const refused: u8 = 1
const bad_input: u8 = 2
const output_failed: u8 = 3

fn run(options: Options) {
  // Nothing can fail the run once it's too late to take the sheets back.
  claim if output.write returned _ { succeeds }

  pages = page_files.check(options.pages.map(file => file.path()))
  layout = Layout(options.job(pages.header.extent))

  names = options.pages.map(file => printf.replace_control_chars(file.text()))
  guide_text = guide.text(layout, pages.header.format, options.dpi, names)
  if options.out is some(folder) {
    io.write_stdout(guide.summary(layout, options.dpi))
    output.write(folder.path(), layout, pages, guide_text)
  } else {
    io.write_stdout(guide_text)
  }
}

fn explain_book(refusal: book.Refusal) -> (u8, Text) {
  match refusal {
    :needs_blanks(page_count, blank_count) => {
      shortfall = blank_count.with_noun("page", "pages")
      (
        refused,
        "the book is {shortfall} short of filling its sheets. Add to it, or allow blanks, as with --blanks-after {page_count}",
      )
    }
    :no_such_page(number) => (bad_input, "--blanks-after: there's no page {number}")
    :too_many_sections(reached) =>
      (bad_input, "--sections: the book ends in section {reached}, and more are listed")
  }
}

fn explain_layout(refusal: layout.Refusal, dpi: Int) -> (u8, Text) {
  match refusal {
    :empty_design => (bad_input, "--bleed and --margin leave nothing of a page")
    :no_page_to_protect(page) => (bad_input, "--protect: there's no page {page + 1}")
    :box_off_bitmap(protected, bitmap) => (
      bad_input,
      "--protect: {PageBox { protected }} isn't wholly on the bitmap, which is {bitmap.width}x{bitmap.height} px",
    )
    :mark_too_small => (bad_input, "--spine-marks has to be at least a pixel wide and high")
    :mark_too_large(finished) =>
      (bad_input, "--spine-marks doesn't fit in a book of {book_size(finished, dpi)}")
    :sheet_too_small =>
      (refused, "the sheet is too small to leave anything once it's folded and trimmed")
    :loses_content(Loss { page, border, pixels, reach }, finished) => {
      loss = "page {page + 1} would lose {length_text(pixels, dpi)} of protected content {border.description}"
      further = if reach > pixels { ", reaching {length_text(reach, dpi)} too far" } else { "" }
      (refused, "{loss}{further}, in a book of {book_size(finished, dpi)}")
    }
    :mark_covers_content(page, pixels) => (
      refused,
      "--spine-marks would cover {length_text(pixels, dpi)} of protected content on page {page + 1}",
    )
  }
}

fn book_size(finished: Extent, dpi: Int) -> Text {
  "{length_text(finished.width, dpi)} by {length_text(finished.height, dpi)}"
}

fn main() -> u8 {
  options = cli.read<Options>("impose") catch e { return cli.report(e) }
  run(options) catch failure {
    (code, message) = match failure {
      page_files.Unreadable(page) => (bad_input, copy page.message)
      TooLong(length) => (bad_input, "{length.option} is over {max_pixels.with_commas()} pixels")
      book.Refusal(refusal) => explain_book(refusal)
      layout.Refusal(refusal) => explain_layout(refusal, options.dpi)
      drafts.Altered(sheet) =>
        (output_failed, "{sheet.path}: it has been edited or replaced since it was written")
      io.Error(e) => (output_failed, e.unquoted())
    }

    return io.report(code, "impose: {system.unquoted_line(message)}")
  }

  0
}
