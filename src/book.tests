fn contents(book: Book) -> Text {
  pages = List.filled_by(book.position_count(), position => {
    book.page_at(position).map(page => "{page + 1}") else "-"
  })

  pages.join(" ")
}

test "blanks go where they're allowed" {
  expect contents(Book(5, 2, 5)) == "1 2 3 4 5 - - -"
  expect contents(Book(5, 2, 4)) == "1 2 3 4 - - - 5"
  expect contents(Book(5, 1, 0)) == "- - - 1 2 3 4 5"
}

test "a book that fills its sheets has no blanks" {
  expect contents(Book(4, 1, none)) == "1 2 3 4"
  expect contents(Book(4, 1, 2)) == "1 2 3 4"
}

expect Book(5, 2, none) fails :needs_blanks(5, 3)
expect Book(5, 2, 6) fails :no_such_page(6)

test "a book with sections is only filled to a multiple of 4" {
  expect contents(Book(9, 3, 8, [8])) == "1 2 3 4 5 6 7 8 - - - 9"
  expect contents(Book(4, 3, none, [8])) == "1 2 3 4"
  expect Book(9, 3, none, [8]) fails :needs_blanks(9, 3)
}

test "a book has to reach each section that's listed, whether or not it has its blanks" {
  expect Book(17, 2, 0, [8, 8, 8]).binding.sections.size == 3
  expect Book(each(13..=16), 2, each(none, 0), [8, 8, 8]) fails :too_many_sections(2)
}

test "an inner sheet goes between the halves of an outer one" {
  book = Book(24, 2, none)
  leaves =
    List.filled_by(3, sheet => List.filled_by(4, leaf => book.binding.sheets[sheet].in_book(leaf)))
  expect leaves == [[0, 1, 10, 11], [2, 3, 8, 9], [4, 5, 6, 7]]
}

test "the middle of the book is deepest" {
  book = Book(12, 1, none)
  depths = List.filled_by(12, position => book.binding.depth_of(position))
  expect depths == [0, 0, 1, 1, 2, 2, 2, 2, 1, 1, 0, 0]
}
