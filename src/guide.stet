// The folding guide, which is plain text. It counts pages and sheets from 1.
import ./folding { Cell }
import ./geometry { Edge, Extent, opposite }
import ./layout { Layout, Panel, Side }
import ./netpbm { Format }

pub const file_name = "guide.txt"

// The names sort in the order of the sheets.
pub fn image_name(layout: Layout, format: Format, sheet: Int, side: Side) -> Text {
  digits = "{layout.book.sheet_count()}".size
  "sheet-{(sheet + 1).zero_pad(digits)}-{side.name}.{format.color.extension}"
}

pub fn length_text(pixels: Int, dpi: Int) -> Text {
  "{(F64(pixels) * 25.4 / F64(dpi)).to_fixed(1)} mm ({pixels} px)"
}

fn size_text(size: Extent, dpi: Int) -> Text {
  "{length_text(size.width, dpi)} wide and {length_text(size.height, dpi)} high"
}

// Says how large the book is, and warns if that's less than its pages were designed for.
pub fn summary(layout: Layout, dpi: Int) -> Text {
  book = layout.book
  finished = layout.cut.finished
  designed = layout.cut.page_area
  var text = "{book.page_count.with_noun("page", "pages")} and "
  text += "{book.blank_count.with_noun("blank", "blanks")}, on "
  text += book.sheet_count().with_noun("sheet", "sheets")
  if layout.job.sections is not none {
    text += ", in {book.binding.sections.size.with_noun("section", "sections")}"
  }

  text += ".\nThe book is {size_text(finished, dpi)}.\n"
  if finished.width < designed.width() or finished.height < designed.height() {
    text += "Warning: the sheet has no room for whole pages of {length_text(designed.width(), dpi)} "
    text += "by {length_text(designed.height(), dpi)}, so their margins are cut.\n"
  }

  text
}

// `page_names` has the name of each page's file.
pub fn text(layout: Layout, format: Format, dpi: Int, page_names: [Text]) -> Text {
  var guide = "FOLDING GUIDE\n\n{summary(layout, dpi)}\n{steps(layout, dpi)}"
  guide += "\nTHE SHEETS\nEach arrow points to the top of its page.\n"
  for sheet in 0..layout.book.sheet_count() {
    on_top = label(layout, layout.book.binding.sheets[sheet].start)
    guide += "\nSheet {sheet + 1}. On top when it's folded: {on_top}\n"
    for side in Side.all {
      guide += "  {image_name(layout, format, sheet, side)}\n{diagram(layout, sheet, side)}"
    }
  }

  guide + "\nTHE BOOK\n" + contents(layout, page_names)
}

table turn_for(spine: Edge) -> Str {
  :left   => "Leave it as it lies."
  :bottom => "Give it a quarter turn clockwise."
  :right  => "Give it a half turn."
  :top    => "Give it a quarter turn counterclockwise."
}

fn steps(layout: Layout, dpi: Int) -> Text {
  job = layout.job
  var sizes: List<Text> = ["The sheets are {size_text(job.sheet, dpi)}."], folds = List<Text>()
  for sheet in 0..layout.book.sheet_count() {
    skipped = layout.skipped_folds(sheet)
    if skipped == 0 { continue }
    sizes.push("  Cut the paper for sheet {sheet + 1} to {size_text(layout.size(sheet), dpi)}.")
    first = if skipped == 1 { "fold" } else { "{skipped} folds" }
    folds.push("  For sheet {sheet + 1}, skip the first {first}.")
  }

  for edge in job.folds {
    folds.push("  Lift the {edge.name} edge, and lay it on the {opposite(edge).name} edge.")
  }

  """
    1. PRINT
    {sizes.join("\n")}
    Print at {dpi} dpi, with no scaling. Turn each sheet over from left to right, and print its back.

    2. FOLD
    Lay a sheet front up, as it's drawn below, with its top edge away from you. Don't turn it between folds.
    {folds.join("\n")}
      {turn_for(folding.spine_of(job.folds))}
    The last fold is the spine, and is now on your left. Do the same with each sheet.

    3. NEST
    {nesting(layout, dpi)}

    4. TRIM
    Keep the spine on your left.
      Cut {length_text(layout.head_cut(), dpi)} off the top.
      Cut the bottom, to leave a height of {length_text(layout.cut.finished.height, dpi)}.
      Cut the right, to leave a width of {length_text(layout.cut.finished.width, dpi)}.

    """
}

fn nesting(layout: Layout, dpi: Int) -> Text {
  sections = layout.book.binding.sections
  if sections.size == 1 {
    how = if layout.book.sheet_count() == 1 {
      "There's only one sheet, so there's nothing to nest."
    } else {
      "Open sheet 1 at its middle and put sheet 2 in it, spine to spine and top to top. Go on until the last sheet is innermost."
    }

    return "{how}\nStitch through the spine."
  }

  var list = List<Text>()
  for index, section in sections {
    (first, last) = (section.first_sheet + 1, section.end_sheet)
    sheets = if first == last { "sheet {first}" } else { "sheets {first} to {last}" }
    list.push("  Section {index + 1} is {sheets}. On top: {label(layout, section.start)}")
  }

  """
    In each section, open the first sheet at its middle and put the next in it, spine to spine and top to top. Go on until its last sheet is innermost.
    {list.join("\n")}
    Stack the sections in order, with section 1 on top, every spine on your left and every top away from you.
    {mark_check(layout, dpi)}Sew each section through its spine, and to the one before it.
    """
}

fn mark_check(layout: Layout, dpi: Int) -> Text {
  if layout.marks.is_empty() { return "" }

  var lines =
    "Check the black marks on the spine. Each starts this far from the top edge, before trimming.\n"
  for index, mark in layout.marks {
    lines += "  Section {index + 1}: {length_text(layout.head_cut() + mark.top, dpi)}\n"
  }

  lines
}

fn label(layout: Layout, position: Int) -> Text {
  if layout.book.page_at(position) is some(page) { "page {page + 1}" } else { "blank" }
}

table arrow(head: Edge) -> Str {
  :top    => "^"
  :right  => ">"
  :bottom => "v"
  :left   => "<"
}

fn diagram(layout: Layout, sheet: Int, side: Side) -> Text {
  grid = layout.grid(sheet)
  width = "page {layout.book.page_count}".size
  rule = "  +" + ("-".repeat(width + 4) + "+").repeat(grid.columns) + "\n"
  var drawing = copy rule
  for row in 0..grid.rows {
    drawing += "  |"
    for column in 0..grid.columns {
      Panel { position, head, .. } = layout.panel(sheet, side, Cell { column, row })
      drawing += " {label(layout, position).pad_end(width)} {arrow(head)} |"
    }

    drawing += "\n" + rule
  }

  drawing
}

// Lists the pages in reading order, so that a file that's out of order is noticed before printing.
fn contents(layout: Layout, page_names: [Text]) -> Text {
  width = "page {layout.book.page_count}".size
  var list = ""
  for position in 0..layout.book.position_count() {
    hand = if position % 2 == 0 { "right" } else { "left " }
    var line = "  {hand}  {label(layout, position).pad_end(width)}"
    if layout.book.page_at(position) is some(page) {
      line += "  {page_names[page]}"
      nudge = layout.cut.nudge(layout.book, position)
      if nudge > 0 { line += ", nudged {nudge} px toward the spine" }
    }

    list += "{line.trim_end()}\n"
  }

  list
}
