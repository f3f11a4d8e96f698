// Returns the number of the page on each panel of the sheet's front, with a ^, >, v or < for where
// its head is.
fn front_of(folds: Folds) -> Text {
  grid = grid_of(folds)
  rows = List.filled_by(grid.rows, row => {
    panels = List.filled_by(grid.columns, column => {
      leaf = leaf_at(folds, Cell { column, row })
      number = 2 * leaf.index + if leaf.front_is_recto { 1 } else { 2 }
      "{number}{["^", ">", "v", "<"][Int(leaf.head)]}"
    })

    panels.join(" ")
  })

  rows.join(" / ")
}

// These are the inner forms of the folio, quarto and octavo, as printers lay them out.
expect front_of([:left]) == "2^ 3^"
expect front_of([:top, :left]) == "3v 6v / 2^ 7^"
expect front_of([:right, :top, :left]) == "7v 10v 11v 6v / 2^ 15^ 14^ 3^"

test "a last fold across the sheet lays the pages on their sides" {
  expect front_of([:top]) == "2> / 3>"
  expect front_of([:bottom]) == "3< / 2<"
}

test "a sheet has a panel for each leaf" (folds: Folds) {
  grid = grid_of(folds)
  expect grid.columns * grid.rows == leaf_count(folds)
}
