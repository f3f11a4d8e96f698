// Why a book's sections and sheets are what stacking and nesting real paper gives.
part of binding

// Whether the sheets are between these positions, and each is inside or after every earlier one.
spec fn are_apart(sheets: [Sheet], start: Int, end: Int, whole_folds: Int) -> Bool {
  every index, sheet in sheets {
    start <= sheet.start
      and sheet.end <= end
      and sheet.start % 2 == 0
      and sheet.end % 2 == 0
      and sheet.room() >= 0
      and sheet.fold_count <= whole_folds
      and every earlier in 0..index { sheet.is_clear_of(sheets[earlier]) }
  }
}

spec fn Sheet.is_clear_of(self, earlier: Sheet) -> Bool {
  earlier.end <= @start
    or (earlier.start + earlier.leaf_count() <= @start
      and @end <= earlier.end - earlier.leaf_count())
}

proof fn stays_inside(binding: Binding, section: Section, sheet: Int) {
  require is_nest(binding.sheets, section, binding.fold_count)
  require section.first_sheet <= sheet < section.end_sheet
  decreases sheet
  claim section.start <= binding.sheets[sheet].start and binding.sheets[sheet].end <= section.end

  if sheet > section.first_sheet { stays_inside(binding, section, sheet - 1) }
}

// Takes apart a section's sheets, from this one inward.
proof fn unnest(binding: Binding, section: Section, sheet: Int, leaf: Int) {
  require is_nest(binding.sheets, section, binding.fold_count)
  require section.first_sheet <= sheet < section.end_sheet
  decreases section.end_sheet - sheet

  spec outer = binding.sheets[sheet]
  spec layers = binding.layer_counts()[sheet..section.end_sheet]
  spec source = bindery.unnested(leaf - outer.start / 2, layers)
  claim 2 * layers.sum() == outer.end - outer.start
  claim if outer.start <= 2 * leaf < outer.end {
    binding.has_leaf(sheet + source.sheet, source.layer)
      and binding.sheets[sheet + source.sheet].in_book(source.layer) == leaf
  }

  if sheet + 1 < section.end_sheet { unnest(binding, section, sheet + 1, leaf) }
}

// Takes apart the sections, from this one down.
proof fn unstack(binding: Binding, index: Int, leaf: Int) {
  require 0 <= index < binding.sections.size
  require binding.sections[index].start <= 2 * leaf < binding.position_count
  decreases binding.sections.size - index

  spec section = binding.sections[index]
  spec layers = binding.layer_counts()[section.first_sheet..]
  spec counts = binding.sheet_counts()[index..]
  spec source = bindery.unstacked(leaf - section.start / 2, counts, layers)
  claim binding.has_leaf(section.first_sheet + source.sheet, source.layer)
  claim binding.sheets[section.first_sheet + source.sheet].in_book(source.layer) == leaf

  unnest(binding, section, section.first_sheet, leaf)
  if 2 * leaf >= section.end { unstack(binding, index + 1, leaf) }
}

// Counting from any section's start gives the same layers as counting from the book's.
proof fn layers_from_section(binding: Binding, index: Int, position: Int) {
  require 0 <= index < binding.sections.size
  require binding.sections[index].start <= position < binding.position_count
  decreases index

  spec start = binding.sections[index].start
  spec sizes = binding.sizes[min(index, binding.sizes.size - 1)..]
  claim binding.layers_at(position)
    == layers_around(position - start, binding.position_count - start, sizes)

  if index > 0 { layers_from_section(binding, index - 1, position) }
}

// It gives the same outside pages too.
proof fn faces_from_section(binding: Binding, index: Int, position: Int) {
  require 0 <= index < binding.sections.size
  require binding.sections[index].start <= position < binding.position_count
  decreases index

  spec start = binding.sections[index].start
  spec sizes = binding.sizes[min(index, binding.sizes.size - 1)..]
  spec whole = faced_by(position, binding.position_count, binding.sizes)
  claim match faced_by(position - start, binding.position_count - start, sizes) {
    some(later) => whole is some(section) and section == index + later
    none => whole is none
  }

  if index > 0 { faces_from_section(binding, index - 1, position) }
}
