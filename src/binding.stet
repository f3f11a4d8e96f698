// How a book is made up: its sections, and the sheets that are nested in each.
//
// A *position* is a place in the finished book, and counts from 0. A leaf has two.
import ./bindery
import ./folding { max_folds }

// The sections' sizes in pages, from the front of the book. The last one repeats as needed.
pub type SectionSizes = List<SectionSize> where it.size > 0
pub type SectionSize = Int where it >= 4 and it % 4 == 0

// It has the positions from `start` up to `end`, and the sheets from `first_sheet` up to
// `end_sheet`, outermost first.
pub data Section { start: Int, end: Int, first_sheet: Int, end_sheet: Int }

// The positions from `start` up to `end` are on this sheet, or on those that are nested in it. A
// part sheet has fewer folds than a whole one.
pub data Sheet { start: Int, end: Int, fold_count: Int }

pub type Binding {
  pub readonly position_count: Int,
  pub readonly fold_count: Int,  // of a whole sheet
  pub readonly sizes: SectionSizes,
  pub readonly sections: List<Section>,
  pub readonly sheets: List<Sheet>,
}

pub fn Binding.new(position_count: Int, fold_count: Int, take sizes: SectionSizes) -> Binding {
  require position_count >= 4, position_count % 4 == 0, 1 <= fold_count <= max_folds

  var sections = List<Section>(), sheets = List<Sheet>(), start = 0
  while start < position_count {
    end = start + min(sizes[min(sections.size, sizes.size - 1)], position_count - start)
    first_sheet = sheets.size
    sheets.append(nest(start, end, fold_count))
    sections.push(Section { start, end, first_sheet, end_sheet: sheets.size })
    start = end
  }

  Binding { position_count, fold_count, sizes, sections, sheets }
}

// Returns a section's sheets, outermost first.
fn nest(start: Int, end: Int, whole_folds: Int) -> List<Sheet> {
  var sheets = List<Sheet>(), from = start, to = end
  while from < to {
    sheet = Sheet { start: from, end: to, fold_count: outer_folds(to - from, whole_folds) }
    sheets.push(sheet)
    from += sheet.leaf_count()
    to -= sheet.leaf_count()
  }

  sheets
}

// Returns the folds of the outermost sheet, which is the largest that divides the pages evenly. If
// that's a part sheet, a larger one divides what's left, so no size of part sheet is used twice.
fn outer_folds(page_count: Int, whole_folds: Int) -> Int {
  var folds = whole_folds
  while page_count % (2 << folds) != 0 { folds -= 1 }
  folds
}

// That's also how many pages come before the sheet's middle, and how many after it.
pub fn Sheet.leaf_count(self) -> Int { 1 << @fold_count }

// Returns which of the book's leaves the sheet's leaf is. The sheets that are nested in it come
// between its two halves.
pub fn Sheet.in_book(self, leaf: Int) -> Int {
  if 2 * leaf < @leaf_count() { @start / 2 + leaf } else { @end / 2 - @leaf_count() + leaf }
}

pub spec fn Binding.has_leaf(self, sheet: Int, leaf: Int) -> Bool {
  0 <= sheet < @sheets.size and 0 <= leaf < @sheets[sheet].leaf_count()
}

pub proof fn nested_leaves_stay_apart(binding: Binding, a: (Int, Int), b: (Int, Int)) {
  require binding.has_leaf(a.0, a.1), binding.has_leaf(b.0, b.1), a != b
  claim binding.sheets[a.0].in_book(a.1) != binding.sheets[b.0].in_book(b.1)
}

// Returns the layer of a sheet that real paper has at a leaf of the book.
pub spec fn Binding.source_of(self, leaf: Int) -> bindery.Source {
  sheet_counts = @sections.map(section => section.end_sheet - section.first_sheet)
  bindery.unstacked(leaf, sheet_counts, @sheets.map(sheet => sheet.leaf_count()))
}

pub proof fn nesting_gives_each_leaf(binding: Binding, leaf: Int) {
  require 0 <= 2 * leaf < binding.position_count

  spec source = binding.source_of(leaf)
  claim binding.has_leaf(source.sheet, source.layer)
  claim binding.sheets[source.sheet].in_book(source.layer) == leaf
}

// Each layer around a leaf has a whole leaf before it in its own section, and another after it.
pub spec fn layers_around(position: Int, position_count: Int, sizes: [SectionSize]) -> Int {
  decreases position

  size = min(sizes.first() else position_count, position_count)
  if position < size or size < 1 { return min(position, size - 1 - position) / 2 }
  layers_around(
    position - size,
    position_count - size,
    if sizes.size > 1 { sizes[1..] } else { sizes },
  )
}

pub spec fn Binding.layers_at(self, position: Int) -> Int {
  layers_around(position, @position_count, @sizes)
}

// Returns how many thicknesses of paper are wrapped around a position's leaf at the spine.
pub fn Binding.depth_of(self, position: Int) -> Int {
  require 0 <= position < @position_count
  claim 0 <= 4 * result < @position_count and result == @layers_at(position)

  section = @sections[@sections.partition_point(each => each.end <= position)]
  leaf = position / 2
  min(leaf - section.start / 2, section.end / 2 - 1 - leaf)
}
