// The order of a book's pages: where the blanks go, and which nested sheet has each leaf.
//
// A *page* is one of the organizer's bitmaps, and a *position* is a place in the finished book,
// which has a page or a blank. Both count from 0, so even positions are on the right.
import ./bindery

// The sheets are nested, with sheet 0 outermost. The blanks are together, after `blanks_after`
// pages.
pub type Book {
  pub readonly page_count: Int,
  pub readonly blank_count: Int,
  pub readonly blanks_after: Int,
  pub readonly sheet_count: Int,
  pub readonly folios_per_sheet: Int,  // A folio is two leaves that are joined at the spine.
}
  claim @page_count >= 1 and @sheet_count >= 1 and @folios_per_sheet >= 1
  claim 0 <= @blanks_after <= @page_count
  // The pages and blanks fill the sheets, and the blanks don't waste a whole one.
  claim @page_count + @blank_count == 4 * @folios_per_sheet * @sheet_count
  claim 0 <= @blank_count < 4 * @folios_per_sheet

pub type Refusal = needs_blanks(page_count: Int, blank_count: Int) | no_such_page(number: Int)

// `blanks_after` is the number of pages before the blanks, or none if blanks aren't allowed.
pub fn Book.new(page_count: Int, folios_per_sheet: Int, blanks_after: Int?) -> Book {
  require page_count >= 1, folios_per_sheet >= 1
  claim succeeds == match blanks_after {
    some(count) => 0 <= count <= page_count
    none => page_count % (4 * folios_per_sheet) == 0
  }

  claim if succeeds {
    result.page_count == page_count and result.folios_per_sheet == folios_per_sheet
  }

  claim if succeeds and result.blank_count > 0 { blanks_after == result.blanks_after }

  pages_per_sheet = 4 * folios_per_sheet
  sheet_count = page_count.ceil_div(pages_per_sheet)
  blank_count = sheet_count * pages_per_sheet - page_count
  if blanks_after is none and blank_count > 0 { fail Refusal.needs_blanks(page_count, blank_count) }

  after = blanks_after else page_count
  if not (0 <= after <= page_count) { fail Refusal.no_such_page(after) }
  Book { page_count, blank_count, blanks_after: after, sheet_count, folios_per_sheet }
}

pub fn Book.position_count(self) -> Int { @page_count + @blank_count }

pub fn Book.leaf_count(self) -> Int { 2 * @folios_per_sheet * @sheet_count }

pub fn Book.position_of(self, page: Int) -> Int {
  if page < @blanks_after { page } else { page + @blank_count }
}

// Returns none for a blank.
pub fn Book.page_at(self, position: Int) -> Int? {
  claim (result is none) == (@blanks_after <= position < @blanks_after + @blank_count)
  claim if 0 <= position < @position_count() and result is some(page) {
    0 <= page < @page_count and @position_of(page) == position
  }

  if position < @blanks_after { return position }
  if position < @blanks_after + @blank_count { return none }
  position - @blank_count
}

pub proof fn pages_come_once_and_in_order(book: Book, page: Int) {
  require 0 <= page < book.page_count
  claim 0 <= book.position_of(page) < book.position_count()
  claim book.page_at(book.position_of(page)) == page
  claim book.position_of(page) < book.position_of(page + 1)
}

pub spec fn Book.has_leaf(self, sheet: Int, leaf: Int) -> Bool {
  0 <= sheet < @sheet_count and 0 <= leaf < 2 * @folios_per_sheet
}

// Returns which of the book's leaves a sheet's leaf is. The sheets that are nested in it come
// between its two halves.
pub fn Book.leaf_of(self, sheet: Int, leaf: Int) -> Int {
  claim if @has_leaf(sheet, leaf) { 0 <= result < @leaf_count() }

  outside = sheet * @folios_per_sheet
  if leaf < @folios_per_sheet {
    outside + leaf
  } else {
    @leaf_count() - outside - (2 * @folios_per_sheet - leaf)
  }
}

pub proof fn nested_leaves_stay_apart(book: Book, a: (Int, Int), b: (Int, Int)) {
  require book.has_leaf(a.0, a.1), book.has_leaf(b.0, b.1), a != b
  claim book.leaf_of(a.0, a.1) != book.leaf_of(b.0, b.1)
}

pub proof fn nesting_gives_each_leaf(book: Book, leaf: Int) {
  require 0 <= leaf < book.leaf_count()

  spec source = bindery.unnested(leaf, book.sheet_count, 2 * book.folios_per_sheet)
  claim book.has_leaf(source.sheet, source.layer)
  claim book.leaf_of(source.sheet, source.layer) == leaf

  unnest(leaf, book.sheet_count, book.folios_per_sheet)
}

proof fn unnest(leaf: Int, sheet_count: Int, folios: Int) {
  require folios >= 1, sheet_count >= 1, 0 <= leaf < 2 * folios * sheet_count
  decreases sheet_count

  spec source = bindery.unnested(leaf, sheet_count, 2 * folios)
  spec sheets_before = if source.layer < folios {
    source.sheet
  } else {
    2 * sheet_count - 2 - source.sheet
  }

  claim 0 <= source.sheet < sheet_count and 0 <= source.layer < 2 * folios
  claim leaf == sheets_before * folios + source.layer

  if folios <= leaf < folios + (sheet_count - 1) * 2 * folios {
    unnest(leaf - folios, sheet_count - 1, folios)
  }
}

// Each layer around a leaf has a whole leaf before it, and another after it.
pub spec fn layers_around(position: Int, position_count: Int) -> Int {
  min(position, position_count - 1 - position) / 2
}

// Returns how many thicknesses of paper are wrapped around a position's leaf at the spine.
pub fn Book.depth_of(self, position: Int) -> Int {
  claim if 0 <= position < @position_count() { 0 <= 2 * result < @leaf_count() }
  claim if 0 <= position < @position_count() {
    result == layers_around(position, @position_count())
  }

  leaf = position / 2
  min(leaf, @leaf_count() - 1 - leaf)
}
