// Returns the number of pages on each sheet of each section.
fn sheet_sizes(binding: Binding) -> List<List<Int>> {
  binding.sections.map(section => {
    binding.sheets[section.first_sheet..section.end_sheet].map(sheet => 2 * sheet.leaf_count())
  })
}

fn make_up(position_count: Int, fold_count: Int, sizes: SectionSizes) -> Text {
  "{sheet_sizes(Binding(position_count, fold_count, sizes))}"
}

test make_up {
  28, 3, [100]                         => "[[4, 8, 16]]"
  100, 3, [32]                         => "[[16, 16], [16, 16], [16, 16], [4]]"
  20, 2, [8, 12]                       => "[[8], [4, 8]]"
  20, 1, [4, 12]                       => "[[4], [4, 4, 4], [4]]"
  24, 12, [12]                         => "[[4, 8], [4, 8]]"
  8, 2, [4, 9_223_372_036_854_775_804] => "[[4], [4]]"
}

test "an inner sheet goes between the halves of an outer one, in its own section" {
  binding = Binding(32, 2, [4, 20, 8])
  leaves = binding.sheets.map(sheet => List.filled_by(sheet.leaf_count(), at => sheet.in_book(at)))
  expect leaves == [[0, 1], [2, 11], [3, 4, 9, 10], [5, 6, 7, 8], [12, 13, 14, 15]]
}

test "the middle of each section is deepest" {
  binding = Binding(24, 2, [12, 8])
  hand = each(0, 1)
  expect List.filled_by(12, leaf => binding.depth_of(2 * leaf + hand))
    == [0, 1, 2, 2, 1, 0, 0, 1, 1, 0, 0, 0]
}

// The plain version, which fills each section with the largest sheets first.
fn plain_sheet_sizes(position_count: Int, per_sheet: Int, sizes: [Int]) -> List<List<Int>> {
  if position_count == 0 { return [] }
  size = min(sizes[0], position_count)
  var sheets = List.filled(size / per_sheet, per_sheet), part = per_sheet / 2
  while sheets.sum() < size {
    if sheets.sum() + part <= size { sheets.insert(0, part) }
    part /= 2
  }

  later = if sizes.size > 1 { sizes[1..] } else { sizes }
  [sheets] + plain_sheet_sizes(position_count - size, per_sheet, later)
}

type Some<T> = List<T> where it.size > 0

test "a book is made up as in the plain version" (quads: u8, folds: FoldCount, sizes: Some<u8>) {
  position_count = 4 + 4 * Int(quads)
  pages = sizes.map(size => SectionSize(4 + 4 * Int(size)))
  expect sheet_sizes(Binding(position_count, folds, pages))
    == plain_sheet_sizes(position_count, 2 << folds, pages.map(size => Int(size)))
}
