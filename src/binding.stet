// How a book is made up: its sections, and the sheets that are nested in each.
//
// A *position* is a place in the finished book, and counts from 0. A leaf has two.
part proofs/binding

import ./bindery
import ./folding { max_folds }

// The sections' sizes in pages, from the front of the book. The last one repeats as needed.
pub type SectionSizes = List<SectionSize> where it.size > 0
pub type SectionSize = Int where it >= 4 and it % 4 == 0

// It has the positions from `start` up to `end`, and the sheets from `first_sheet` up to
// `end_sheet`, outermost first.
pub data Section { start: Int, end: Int, first_sheet: Int, end_sheet: Int }

// The positions from `start` up to `end` are on this sheet, or on those that are nested in it. A
// part sheet has fewer folds than a whole one.
pub data Sheet { start: Int, end: Int, fold_count: FoldCount }

pub type FoldCount = Int where 1 <= it <= max_folds

pub type Binding {
  pub readonly position_count: Int,
  pub readonly fold_count: FoldCount,  // of a whole sheet
  pub readonly sizes: SectionSizes,
  pub readonly sections: List<Section>,
  pub readonly sheets: List<Sheet>,
}
  // The sections share out all of the positions and all of the sheets, in order.
  claim are_runs(@sections, @position_count, @sheets.size) and not @sections.is_empty()
  claim are_as_asked(@sections, @sizes, @position_count)
  claim every section in @sections { is_nest(@sheets, section, @fold_count) }
  claim are_apart(@sheets, 0, @position_count, @fold_count)

// Whether each section begins where the last one ended, both in the book and among the sheets.
spec fn are_runs(sections: [Section], end: Int, end_sheet: Int) -> Bool {
  (every index, section in sections {
    section.start == (if index == 0 { 0 } else { sections[index - 1].end })
      and section.first_sheet == (if index == 0 { 0 } else { sections[index - 1].end_sheet })
      and 0 <= section.start < section.end <= end
      and section.start % 4 == 0
      and section.end % 4 == 0
      and 0 <= section.first_sheet < section.end_sheet <= end_sheet
  })
    and match sections.last() {
      some(last) => last.end == end and last.end_sheet == end_sheet
      none => end == 0 and end_sheet == 0
    }
}

// Whether each section has its own size, or else the last one's, unless the book ends first.
spec fn are_as_asked(sections: [Section], sizes: SectionSizes, position_count: Int) -> Bool {
  every index, section in sections {
    asked = if index < sizes.size { sizes[index] } else { sizes[sizes.size - 1] }
    section.end == min(section.start + asked, position_count)
  }
}

// Whether a section's sheets fill it, each inside the last. Each is larger than the last or else
// whole, so there's at most one part sheet of each size, and they don't add up to a whole one.
spec fn is_nest(sheets: [Sheet], section: Section, whole_folds: Int) -> Bool {
  0 <= section.first_sheet < section.end_sheet <= sheets.size
    and sheets[section.first_sheet].start == section.start
    and sheets[section.first_sheet].end == section.end
    and sheets[section.end_sheet - 1].room() == 0
    and every index in section.first_sheet + 1..section.end_sheet {
      sheets[index].is_next_inside(sheets[index - 1], whole_folds)
    }
}

// Returns how many pages are nested in the sheet.
spec fn Sheet.room(self) -> Int { @end - @start - 2 * @leaf_count() }

spec fn Sheet.is_next_inside(self, outer: Sheet, whole_folds: Int) -> Bool {
  @start == outer.start + outer.leaf_count()
    and @end == outer.end - outer.leaf_count()
    and (outer.fold_count < @fold_count or @fold_count == whole_folds)
}

pub fn Binding.new(position_count: Int, fold_count: Int, take sizes: SectionSizes) -> Binding {
  require position_count >= 4, position_count % 4 == 0, 1 <= fold_count <= max_folds
  claim result.position_count == position_count and result.fold_count == fold_count
  claim result.sizes == old sizes
  claim (result.sections.size >= result.sizes.size) == reaches_last(position_count, old sizes)

  // No sheet is cut unless it has to be.
  claim if (old sizes)[0] >= position_count and position_count % (2 << fold_count) == 0 {
    every sheet in result.sheets { sheet.fold_count == fold_count }
  }

  var sections = List<Section>(), sheets = List<Sheet>(), start = 0
  while start < position_count {
    invariant are_runs(sections, start, sheets.size)
      and are_as_asked(sections, sizes, position_count)
    invariant are_apart(sheets, 0, start, fold_count)

    // Adding a section's sheets leaves the earlier nests as they were.
    invariant every section in sections { is_nest(sheets, section, fold_count) }
    invariant if sections.size < sizes.size {
      start == min(sizes[..sections.size].sum(), position_count)
    } else {
      reaches_last(position_count, sizes)
    }

    end = start + min(sizes[min(sections.size, sizes.size - 1)], position_count - start)
    first_sheet = sheets.size
    sheets.append(nest(start, end, fold_count))
    sections.push(Section { start, end, first_sheet, end_sheet: sheets.size })
    start = end
  }

  Binding { position_count, fold_count, sizes, sections, sheets }
}

// Whether a book has pages left for the last section that's listed.
pub spec fn reaches_last(page_count: Int, sizes: SectionSizes) -> Bool {
  sizes[..sizes.size - 1].sum() < page_count
}

// Returns a section's sheets, outermost first.
fn nest(start: Int, end: Int, whole_folds: FoldCount) -> List<Sheet> {
  require 0 <= start < end, start % 4 == 0, end % 4 == 0
  claim is_nest(result, Section { start, end, first_sheet: 0, end_sheet: result.size }, whole_folds)
  claim are_apart(result, start, end, whole_folds)
  claim if (end - start) % (2 << whole_folds) == 0 {
    every sheet in result { sheet.fold_count == whole_folds }
  }

  var sheets = List<Sheet>(), from = start, to = end
  while from < to {
    // What's left is inside the last sheet, and is a multiple of the next size up.
    invariant match sheets.last() {
      some(last) => sheets[0].start == start
        and sheets[0].end == end
        and from == last.start + last.leaf_count()
        and to == last.end - last.leaf_count()
        and (to - from) % (2 << min(last.fold_count + 1, whole_folds)) == 0
      none => from == start and to == end
    }

    sheet = Sheet { start: from, end: to, fold_count: outer_folds(to - from, whole_folds) }
    sheets.push(sheet)
    from += sheet.leaf_count()
    to -= sheet.leaf_count()
  }

  sheets
}

// Returns the folds of the outermost sheet, which is the largest that divides the pages evenly. If
// that's a part sheet, a larger one divides what's left, so no size of part sheet is used twice.
fn outer_folds(page_count: Int, whole_folds: FoldCount) -> FoldCount {
  require page_count >= 4, page_count % 4 == 0
  claim result <= whole_folds and 2 << result <= page_count
  claim (page_count - (2 << result)) % (2 << min(result + 1, whole_folds)) == 0
  claim every folds in 1..=whole_folds {
    if page_count % (2 << folds) == 0 { folds <= result }
  }

  var folds = whole_folds
  while page_count % (2 << folds) != 0 { folds -= 1 }
  folds
}

// That's also how many pages come before the sheet's middle, and how many after it.
pub fn Sheet.leaf_count(self) -> Int { 1 << @fold_count }

// Returns which of the book's leaves the sheet's leaf is. The sheets that are nested in it come
// between its two halves.
pub fn Sheet.in_book(self, leaf: Int) -> Int {
  if 2 * leaf < @leaf_count() { @start / 2 + leaf } else { @end / 2 - @leaf_count() + leaf }
}

pub spec fn Binding.has_leaf(self, sheet: Int, leaf: Int) -> Bool {
  0 <= sheet < @sheets.size and 0 <= leaf < @sheets[sheet].leaf_count()
}

pub proof fn nested_leaves_stay_apart(binding: Binding, a: (Int, Int), b: (Int, Int)) {
  require binding.has_leaf(a.0, a.1), binding.has_leaf(b.0, b.1), a != b
  claim binding.sheets[a.0].in_book(a.1) != binding.sheets[b.0].in_book(b.1)
}

// No page is sewn into another section than its own.
pub proof fn a_sheet_keeps_to_its_section(
  binding: Binding,
  section: Section,
  sheet: Int,
  leaf: Int,
) {
  require binding.sections.has(section), section.first_sheet <= sheet < section.end_sheet
  require binding.has_leaf(sheet, leaf)
  claim section.start <= 2 * binding.sheets[sheet].in_book(leaf) < section.end

  stays_inside(binding, section, sheet)
}

spec fn Binding.layer_counts(self) -> [Int] { @sheets.map(sheet => sheet.leaf_count()) }

spec fn Binding.sheet_counts(self) -> [Int] {
  @sections.map(section => section.end_sheet - section.first_sheet)
}

// Returns the layer of a sheet that real paper has at a leaf of the book.
pub spec fn Binding.source_of(self, leaf: Int) -> bindery.Source {
  bindery.unstacked(leaf, @sheet_counts(), @layer_counts())
}

pub proof fn nesting_gives_each_leaf(binding: Binding, leaf: Int) {
  require 0 <= 2 * leaf < binding.position_count

  spec source = binding.source_of(leaf)
  claim binding.has_leaf(source.sheet, source.layer)
  claim binding.sheets[source.sheet].in_book(source.layer) == leaf

  unstack(binding, 0, leaf)
}

// Each layer around a leaf has a whole leaf before it in its own section, and another after it.
pub spec fn layers_around(position: Int, position_count: Int, sizes: [SectionSize]) -> Int {
  decreases position

  size = min(sizes.first() else position_count, position_count)
  if position < size or size < 1 { return min(position, size - 1 - position) / 2 }
  layers_around(
    position - size,
    position_count - size,
    if sizes.size > 1 { sizes[1..] } else { sizes },
  )
}

pub spec fn Binding.layers_at(self, position: Int) -> Int {
  layers_around(position, @position_count, @sizes)
}

// Returns how many thicknesses of paper are wrapped around a position's leaf at the spine.
pub fn Binding.depth_of(self, position: Int) -> Int {
  require 0 <= position < @position_count
  claim 0 <= 4 * result < @position_count and result == @layers_at(position)

  index = @sections.partition_point(each => each.end <= position)
  proof layers_from_section(self, index, position)
  section = @sections[index]
  leaf = position / 2
  min(leaf - section.start / 2, section.end / 2 - 1 - leaf)
}

// Returns the section whose first or last page is at a position, if there is one.
pub spec fn faced_by(position: Int, position_count: Int, sizes: [SectionSize]) -> Int? {
  decreases position

  size = min(sizes.first() else position_count, position_count)
  if position < size or size < 1 {
    return if position == 0 or position == size - 1 { 0 } else { none }
  }

  later = if sizes.size > 1 { sizes[1..] } else { sizes }
  1 + try faced_by(position - size, position_count - size, later)
}

pub fn Binding.section_faced_by(self, position: Int) -> Int? {
  require 0 <= position < @position_count
  claim result == faced_by(position, @position_count, @sizes)
  claim if result is some(index) { 0 <= index < @sections.size and @layers_at(position) == 0 }

  index = @sections.partition_point(each => each.end <= position)
  proof layers_from_section(self, index, position)
  proof faces_from_section(self, index, position)
  section = @sections[index]
  if position == section.start or position == section.end - 1 { index } else { none }
}
