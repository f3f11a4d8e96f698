// The order of a book's pages, and where the blanks go.
//
// A *page* is one of the organizer's bitmaps, and a *position* is a place in the finished book,
// which has a page or a blank. Both count from 0, so even positions are on the right.
import ./binding { Binding, SectionSizes }
import ./folding { max_folds }

// The blanks are together, after `blanks_after` pages.
pub type Book {
  pub readonly page_count: Int,
  pub readonly blank_count: Int,
  pub readonly blanks_after: Int,
  pub readonly binding: Binding,
}
  claim @page_count >= 1 and @blank_count >= 0 and 0 <= @blanks_after <= @page_count
  // The pages and blanks fill the sheets.
  claim @page_count + @blank_count == @binding.position_count

pub type Refusal =
  | needs_blanks(page_count: Int, blank_count: Int)
  | no_such_page(number: Int)
  | too_many_sections(reached: Int)

// `blanks_after` is the number of pages before the blanks, or none if blanks aren't allowed. With
// no `sections`, the book is one section of whole sheets.
pub fn Book.new(
  page_count: Int,
  fold_count: Int,
  blanks_after: Int?,
  sections: SectionSizes? = none,
) -> Book {
  require page_count >= 1, 1 <= fold_count <= max_folds

  spec multiple = if sections is none { 2 << fold_count } else { 4 }
  spec blanks_fit = match blanks_after {
    some(count) => 0 <= count <= page_count
    none => page_count % multiple == 0
  }

  claim succeeds == (blanks_fit and reaches_all(page_count, sections))
  claim if not reaches_all(page_count, sections) { fails Refusal.too_many_sections(_) }
  claim if succeeds {
    result.page_count == page_count and result.binding.fold_count == fold_count
  }

  claim if succeeds {
    result.binding.sizes == (sections else [result.position_count()])
  }

  claim if succeeds and sections is none {
    every sheet in result.binding.sheets { sheet.fold_count == fold_count }
  }

  // There are no more blanks than it takes.
  claim if succeeds {
    result.position_count() % multiple == 0 and result.blank_count < multiple
  }

  claim if succeeds and result.blank_count > 0 { blanks_after == result.blanks_after }

  position_count = page_count.round_up(if sections is none { 2 << fold_count } else { 4 })
  made_up = Binding(position_count, fold_count, sections else [position_count])
  reached = made_up.sections.size
  if reached < made_up.sizes.size { fail Refusal.too_many_sections(reached) }

  blank_count = position_count - page_count
  if blanks_after is none and blank_count > 0 { fail Refusal.needs_blanks(page_count, blank_count) }

  after = blanks_after else page_count
  if not (0 <= after <= page_count) { fail Refusal.no_such_page(after) }
  Book { page_count, blank_count, blanks_after: after, binding: made_up }
}

pub spec fn reaches_all(page_count: Int, sections: SectionSizes?) -> Bool {
  if sections is some(sizes) { binding.reaches_last(page_count, sizes) } else { true }
}

pub fn Book.position_count(self) -> Int { @page_count + @blank_count }

pub fn Book.sheet_count(self) -> Int { @binding.sheets.size }

pub fn Book.position_of(self, page: Int) -> Int {
  if page < @blanks_after { page } else { page + @blank_count }
}

// Returns none for a blank.
pub fn Book.page_at(self, position: Int) -> Int? {
  claim (result is none) == (@blanks_after <= position < @blanks_after + @blank_count)
  claim if 0 <= position < @position_count() and result is some(page) {
    0 <= page < @page_count and @position_of(page) == position
  }

  if position < @blanks_after { return position }
  if position < @blanks_after + @blank_count { return none }
  position - @blank_count
}

pub proof fn pages_come_once_and_in_order(book: Book, page: Int) {
  require 0 <= page < book.page_count
  claim 0 <= book.position_of(page) < book.position_count()
  claim book.page_at(book.position_of(page)) == page
  claim book.position_of(page) < book.position_of(page + 1)
}
