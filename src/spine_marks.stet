// The black bars that step down the spines of a book's sections.
//
// A *mark* is a rectangle that's measured from the spine and the trimmed head, so it's the same on
// its section's first page and its last.
import ./book { Book }
import ./geometry { Extent, Rect }
import ./trimming { Cut }

// Returns how far below the trimmed head a section's mark starts.
pub spec fn drop_of(section: Int, mark_height: Int, book_height: Int) -> Int {
  decreases section

  if section <= 0 { return 0 }
  last_end = drop_of(section - 1, mark_height, book_height) + mark_height
  if last_end + mark_height > book_height { 0 } else { last_end }
}

// Returns each section's mark.
pub fn stepped(size: Extent, section_count: Int, finished: Extent) -> List<Rect> {
  require section_count >= 0, finished.rect().contains(size.rect())
  claim result.size == section_count
  claim every section, mark in result {
    mark == size.rect().moved(0, drop_of(section, size.height, finished.height))
  }

  // The knife takes no part of one.
  claim every mark in result { finished.rect().contains(mark) }

  var marks = List<Rect>(), top = 0
  for _ in 0..section_count {
    if top + size.height > finished.height { top = 0 }
    marks.push(size.rect().moved(0, top))
    top += size.height
  }

  marks
}

// Returns the part of the page at a position that's under a mark, in the page's own bitmap. `marks`
// has one for each section, or none at all.
pub fn covered_at(marks: [Rect], cut: Cut, book: Book, position: Int) -> Rect? {
  require 0 <= position < book.position_count()

  if marks.is_empty() { return none }
  mark = marks[try book.binding.section_faced_by(position)]
  kept = cut.kept(book, position)
  mark.moved(if position % 2 == 0 { kept.left } else { kept.right - mark.right }, kept.top)
}
