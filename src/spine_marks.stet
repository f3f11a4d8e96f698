// The black bars that step down the spines of a book's sections.
//
// A *mark* is a rectangle that's measured from the spine and the trimmed head, so it's the same on
// its section's first page and its last.
import ./binding
import ./book { Book }
import ./geometry { Extent, Rect }
import ./trimming { Cut, Design, Protected }

// Returns how far below the trimmed head a section's mark starts.
pub spec fn drop_of(section: Int, mark_height: Int, book_height: Int) -> Int {
  decreases section

  claim 0 <= result <= max(book_height - mark_height, 0) or mark_height < 0

  if section <= 0 { return 0 }
  last_end = drop_of(section - 1, mark_height, book_height) + mark_height
  if last_end + mark_height > book_height { 0 } else { last_end }
}

// Returns each section's mark.
pub fn stepped(size: Extent, section_count: Int, finished: Extent) -> List<Rect> {
  require section_count >= 0, finished.rect().contains(size.rect())
  claim result.size == section_count
  claim every section, mark in result {
    mark == size.rect().moved(0, drop_of(section, size.height, finished.height))
  }

  // The knife takes no part of one.
  claim every mark in result { finished.rect().contains(mark) }

  // Where there's room for two, neighbors have no row in common, so a doubled section shows.
  claim if 2 * size.height <= finished.height {
    every later in 1..section_count {
      result[later - 1].bottom <= result[later].top or result[later].bottom <= result[later - 1].top
    }
  }

  var marks = List<Rect>(), top = 0
  for _ in 0..section_count {
    if top + size.height > finished.height { top = 0 }
    marks.push(size.rect().moved(0, top))
    top += size.height
  }

  marks
}

// Returns the part of the page at a position that's under a mark, in the page's own bitmap. `marks`
// has one for each section, or none at all.
pub fn covered_at(marks: [Rect], cut: Cut, book: Book, position: Int) -> Rect? {
  require 0 <= position < book.position_count()

  if marks.is_empty() { return none }
  mark = marks[try book.binding.section_faced_by(position)]
  kept = cut.kept(book, position)
  mark.moved(if position % 2 == 0 { kept.left } else { kept.right - mark.right }, kept.top)
}

// Whether a mark is over any of an area of a page's bitmap.
pub spec fn covers(marks: [Rect], cut: Cut, book: Book, page: Int, area: Rect) -> Bool {
  position = if page < book.blanks_after { page } else { page + book.blank_count }
  section =
    binding.faced_by(position, book.binding.position_count, book.binding.sizes) else return false
  mark = marks.get(section) else return false
  (near, far) = if position % 2 == 0 {
    (area.left - cut.page_area.left, area.right - cut.page_area.left)
  } else {
    (cut.page_area.right - area.right, cut.page_area.right - area.left)
  }

  head = cut.page_area.top + (cut.page_area.bottom - cut.page_area.top - cut.finished.height) / 2
  max(near, 0) < min(far, mark.right)
    and max(area.top, head + mark.top) < min(area.bottom, head + mark.bottom)
}

// Returns the part of something protected that's under a mark, if any of it is.
fn covered_part(marks: [Rect], cut: Cut, book: Book, protected: Protected) -> Protected? {
  require 0 <= protected.page < book.page_count
  proved require every mark in marks { mark.left == 0 }

  claim (result is not none) == covers(marks, cut, book, protected.page, protected.area)
  claim if result is some(part) { part.page == protected.page }

  covered = try covered_at(marks, cut, book, book.position_of(protected.page))
  area = covered.overlap(protected.area)
  if area.is_empty() { none } else { Protected { ..protected, area } }
}

// Returns something that's protected and under a mark, if there is anything.
pub fn find_covered(marks: [Rect], cut: Cut, book: Book, design: Design) -> Protected? {
  proved require every mark in marks { mark.left == 0 }
  claim if result is none {
    (every page in 0..book.page_count { not covers(marks, cut, book, page, design.safe_area()) })
      and every box in design.boxes { not covers(marks, cut, book, box.page, box.area) }
  }

  claim if result is some(part) {
    0 <= part.page < book.page_count
      and (covers(marks, cut, book, part.page, design.safe_area()) or any box in design.boxes {
        box.page == part.page and covers(marks, cut, book, box.page, box.area)
      })
  }

  for page in 0..book.page_count {
    inside_margins = Protected { page, area: design.safe_area() }
    if covered_part(marks, cut, book, inside_margins) is some(part) { return part }
  }

  for box in design.boxes {
    if covered_part(marks, cut, book, box) is some(part) { return part }
  }

  none
}
