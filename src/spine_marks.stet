// The black bars that step down the spines of a book's sections.
//
// A *mark* is a rectangle that's measured from the spine and the trimmed head, so it's the same on
// its section's first page and its last.
import ./book { Book }
import ./geometry { Extent, Rect }
import ./trimming { Cut, Design, Protected }

// Returns how far below the trimmed head a section's mark starts.
pub spec fn drop_of(section: Int, mark_height: Int, book_height: Int) -> Int {
  decreases section

  if section <= 0 { return 0 }
  last_end = drop_of(section - 1, mark_height, book_height) + mark_height
  if last_end + mark_height > book_height { 0 } else { last_end }
}

// Returns each section's mark.
pub fn stepped(size: Extent, section_count: Int, finished: Extent) -> List<Rect> {
  require section_count >= 0, finished.rect().contains(size.rect())
  claim result.size == section_count
  claim every section, mark in result {
    mark == size.rect().moved(0, drop_of(section, size.height, finished.height))
  }

  // The knife takes no part of one.
  claim every mark in result { finished.rect().contains(mark) }

  var marks = List<Rect>(), top = 0
  for _ in 0..section_count {
    if top + size.height > finished.height { top = 0 }
    marks.push(size.rect().moved(0, top))
    top += size.height
  }

  marks
}

// Returns the part of the page at a position that's under a mark, in the page's own bitmap. `marks`
// has one for each section, or none at all.
pub fn covered_at(marks: [Rect], cut: Cut, book: Book, position: Int) -> Rect? {
  require 0 <= position < book.position_count()

  if marks.is_empty() { return none }
  mark = marks[try book.binding.section_faced_by(position)]
  kept = cut.kept(book, position)
  mark.moved(if position % 2 == 0 { kept.left } else { kept.right - mark.right }, kept.top)
}

// Returns the part of something protected that's under a mark, if any of it is.
fn covered_part(marks: [Rect], cut: Cut, book: Book, protected: Protected) -> Protected? {
  require 0 <= protected.page < book.page_count

  covered = try covered_at(marks, cut, book, book.position_of(protected.page))
  area = covered.overlap(protected.area)
  if area.is_empty() { none } else { Protected { ..protected, area } }
}

// Returns something that's protected and under a mark, if there is anything.
pub fn find_covered(marks: [Rect], cut: Cut, book: Book, design: Design) -> Protected? {
  for page in 0..book.page_count {
    inside_margins = Protected { page, area: design.safe_area() }
    if covered_part(marks, cut, book, inside_margins) is some(part) { return part }
  }

  for box in design.boxes {
    if covered_part(marks, cut, book, box) is some(part) { return part }
  }

  none
}
