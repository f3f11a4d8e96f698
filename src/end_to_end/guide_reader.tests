// A reader who follows the guide in the folder `out`, with the tests' own model of paper.
import server/scenarios { read_file, read_file_bytes }
import ../geometry { Edge }
import ../paper { Packet }
import ../pictures { Picture }

fn between(text: Str, before: Str, after: Str) -> Text {
  rest = text.cut_text(before).1 else panic("the guide doesn't say {before}")
  copy rest.cut_text(after).0
}

// Returns the pixels in a sentence such as "Cut 0.5 mm (5 px) off the top."
fn measure(text: Str, before: Str) -> Int {
  between(between(text, before, "\n"), "(", " px").to_int() else panic("a number")
}

// Sheets count from 1 here, as they do in the guide.
fn image(text: Str, sheet: Int, name: Str) -> Picture {
  file = read_file_bytes("out/{name}") else panic("{name} is missing")
  own_size = text.cut_text("Cut the paper for sheet {sheet} to").1
  size = own_size else (text.cut_text("The sheets are").1 else panic("the sheets have no size"))
  (width, height) = (measure(size, " "), measure(size, "wide and"))
  header = "P5\n{width} {height}\n255\n"
  expect file.starts_with(header) and file.size == header.size + width * height
  pictures.from_file(file, :gray8, width, height)
}

fn folds_to_skip(text: Str, sheet: Int) -> Int {
  rest = text.cut_text("For sheet {sheet}, skip the first ").1 else return 0
  if rest.starts_with("fold.") { 1 } else { rest.cut(' ').0.to_int() else panic("a number") }
}

fn fold_as_told(text: Str, sheet: Int, take flat: Packet) -> Packet {
  var packet = flat
  lifts = text.lines().filter(line => line.contains("Lift the"))
  for line in lifts[folds_to_skip(text, sheet)..] {
    packet = packet.folded(Edge.from_name(between(line, "Lift the ", " ")) else panic("an edge"))
  }

  for line in text.lines() {
    if line.contains("quarter turn clockwise") { packet = packet.turned_clockwise(1) }
    if line.contains("half turn") { packet = packet.turned_clockwise(2) }
    if line.contains("quarter turn counterclockwise") { packet = packet.turned_clockwise(3) }
  }

  packet
}

// Returns the first and last sheet of each section.
fn sections_as_told(text: Str, sheet_count: Int) -> List<(Int, Int)> {
  lines = text.lines().filter(line => line.starts_with("  Section ") and line.contains(" is "))
  if lines.is_empty() { return [(1, sheet_count)] }
  lines.map(line => {
    numbers = between(line, " is ", ".").words().filter_map(word => word.to_int())
    (numbers[0], numbers[numbers.size - 1])
  })
}

// Returns how many pixels the guide says to cut off the top.
fn head_cut(text: Str) -> Int { measure(text, "on your left.\n  Cut ") }

fn guide_text() -> Text { read_file("out/guide.txt") else panic("there's no guide") }

// Returns how far below the trimmed head the guide puts a section's mark. Sections count from 1.
pub fn mark_top_as_told(section: Int) -> Int {
  text = guide_text()
  measure(text, "Section {section}:") - head_cut(text)
}

// Makes a book out of the folder, knowing only what its guide says and how thick the paper is.
pub fn follow_guide() -> List<Picture> {
  text = guide_text()
  names = text.lines().filter(line => line.ends_with(".pgm")).map(line => copy line.trim())
  sections = sections_as_told(text, names.size / 2).map(((first, last)) => {
    var nest: Packet? = none
    for sheet in reverse first..=last {
      (front, back) = (names[2 * sheet - 2], names[2 * sheet - 1])
      flat = paper.printed(image(text, sheet, front), image(text, sheet, back))
      packet = fold_as_told(text, sheet, flat)
      nest = if nest is some(inner) { packet.around(inner) } else { packet }
    }

    nest else panic("no sheets")
  })

  (width, height) = (measure(text, "leave a width"), measure(text, "leave a height"))
  paper.sewn(sections, width, head_cut(text), height, 1.0)
}
