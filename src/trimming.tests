fn rect(left: Int, top: Int, right: Int, bottom: Int) -> Rect { Rect { left, top, right, bottom } }

// Four sheets with one fold each, so pages 7 to 10 have three thicknesses around them.
fn four_sheets() -> Book {
  Book(16, 1, none) catch _ { panic("16 pages fill four sheets") }
}

// Pages of 100 by 200 pixels, and a bleed of 10.
fn design_with(margin: Pixels, boxes: List<Protected> = []) -> Design {
  Design { bitmap: Extent { width: 120, height: 220 }, bleed: 10, margin, boxes }
}

// The paper is 1.4 pixels thick.
fn cut_to(width: Pixels, height: Pixels) -> Cut {
  Cut {
    page_area: design_with(0).page_area(),
    finished: Extent { width, height },
    thickness: specks_per_pixel * 14 / 10,
  }
}

// Returns the first loss from inside a page's margins, or else from a box.
fn loss(cut: Cut, design: Design) -> (Int, Border, Int)? {
  areas = List.filled_by(16, page => Protected { page, area: design.safe_area() }) + design.boxes
  losses = areas.filter_map(protected => cut.loss_from(four_sheets(), protected))
  Loss { page, border, pixels, .. } = try losses.first()
  (page, border, pixels)
}

test "the nudge is rounded once, and not for each sheet" {
  nudges = List.filled_by(8, leaf => cut_to(100, 200).nudge(four_sheets(), 2 * leaf))
  expect nudges == [0, 1, 3, 4, 4, 3, 1, 0]
}

test "an inner page loses a strip at the spine, and nothing at the fore-edge" {
  cut = cut_to(100, 200)
  expect cut.kept(four_sheets(), 0) == rect(10, 10, 110, 210)
  expect cut.kept(four_sheets(), 6) == rect(14, 10, 110, 210)
  expect cut.kept(four_sheets(), 7) == rect(10, 10, 106, 210)
}

test "a smaller book loses its fore-edge, head and foot" {
  cut = cut_to(94, 195)
  expect cut.kept(four_sheets(), 0) == rect(10, 12, 104, 207)
  expect cut.kept(four_sheets(), 15) == rect(16, 12, 110, 207)
}

test "a page starts at the spine of its leaf" {
  leaf = Extent { width: 130, height: 240 }
  expect cut_to(100, 200).on_leaf(four_sheets(), 6, leaf, 20) == rect(14, -10, 144, 230)
  expect cut_to(100, 200).on_leaf(four_sheets(), 7, leaf, 20) == rect(-24, -10, 106, 230)
}

test "all of the margin may be lost, and not a pixel more" {
  expect loss(cut_to(96, 192), design_with(4)) is none
  expect loss(cut_to(100, 200), design_with(3)) == (6, Border.spine, 1)
  expect loss(cut_to(95, 200), design_with(4)) == (0, Border.fore_edge, 1)
  expect loss(cut_to(100, 191), design_with(4)) == (0, Border.foot, 1)
}

test "a box protects part of one page's margin" {
  by_the_spine = rect(10, 50, 30, 60)
  cut = cut_to(100, 200)
  expect loss(cut, design_with(4, [Protected { page: 0, area: by_the_spine }])) is none
  expect loss(cut, design_with(4, [Protected { page: 4, area: by_the_spine }]))
    == (4, Border.spine, 3)
  expect loss(cut, design_with(4, [Protected { page: 1, area: rect(50, 8, 60, 20) }]))
    == (1, Border.head, 2)
}
