fn contents(book: Book) -> Text {
  pages = List.filled_by(book.position_count(), position => {
    book.page_at(position).map(page => "{page + 1}") else "-"
  })

  pages.join(" ")
}

test "blanks go where they're allowed" {
  expect contents(Book(5, 2, 5)) == "1 2 3 4 5 - - -"
  expect contents(Book(5, 2, 4)) == "1 2 3 4 - - - 5"
  expect contents(Book(5, 1, 0)) == "- - - 1 2 3 4 5"
}

test "a book that fills its sheets has no blanks" {
  expect contents(Book(4, 1, none)) == "1 2 3 4"
  expect contents(Book(4, 1, 2)) == "1 2 3 4"
}

expect Book(5, 2, none) fails :needs_blanks(5, 3)
expect Book(5, 2, 6) fails :no_such_page(6)

test "an inner sheet goes between the halves of an outer one" {
  book = Book(24, 2, none)
  leaves = List.filled_by(3, sheet => List.filled_by(4, leaf => book.leaf_of(sheet, leaf)))
  expect leaves == [[0, 1, 10, 11], [2, 3, 8, 9], [4, 5, 6, 7]]
}

test "the middle of the book is deepest" {
  book = Book(12, 1, none)
  depths = List.filled_by(12, position => book.depth_of(position))
  expect depths == [0, 0, 1, 1, 2, 2, 2, 2, 1, 1, 0, 0]
}
