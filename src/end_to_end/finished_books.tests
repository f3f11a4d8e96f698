// Tests the book that a reader gets by following the guide.
import server/scenarios { power_loss }
import ../pictures { solid_black }
import ./commands { expected_book, impose, numbered, to_folder, with_pages }
import ./guide_reader { follow_guide, mark_top_as_told }

test "following the guide gives the book" with scenarios {
  (folds, sheet) = each(
    ("top,left", "6x8mm"),
    ("bottom,right", "6x8mm"),
    ("left,top", "8x8mm"),
    ("right,bottom", "8x8mm"),
    ("right,top,left", "12x8mm"),
    ("right", "6x8mm"),
  )
  with_pages(() => {
    run = impose(numbered(14), "{to_folder} --folds {folds} --sheet {sheet}")
    expect run.exit_code == 0 and run.stdout.starts_with("14 pages and 2 blanks")
    power_loss()
    expect follow_guide() == expected_book()
  })
}

test "following the guide gives a sewn book, whatever its sheets' sizes" with scenarios {
  (folds, sheet) = each(
    ("right", "6x8mm"),
    ("bottom,right", "6x8mm"),
    ("left,top", "8x8mm"),
    ("right,top,left", "12x8mm"),
    ("top,top,right,bottom", "8x24mm"),
  )
  (listed, sizes): (Str, List<Int>) =
    each(("28", [28]), ("12", [12, 12, 4]), ("4,16", [4, 16, 8]), ("8,400", [8, 20]))
  with_pages(() => {
    options = "--margin 0.6mm --blanks-after 24 --out out --folds {folds} --sheet {sheet}"
    expect impose(numbered(25), "{options} --sections {listed}").exit_code == 0
    power_loss()
    expect follow_guide() == expected_book(25, sizes)
  })
}

test "following the guide shows each mark where it says, and changes nothing else" with scenarios {
  (folds, sheet) = each(
    ("right", "6x8mm"),
    ("bottom,right", "6x8mm"),
    ("left,top", "8x8mm"),
    ("right,top,left", "12x8mm"),
    ("top,top,right,bottom", "8x24mm"),
  )
  (listed, sizes): (Str, List<Int>) = each(("12", [12, 12, 4]), ("4,16,4", [4, 16, 4, 4]))
  with_pages(() => {
    options = "--margin 0.6mm --blanks-after 24 --out out --folds {folds} --sheet {sheet}"
    expect impose(numbered(25), "{options} --sections {listed} --spine-marks 0.3x1.1mm").exit_code
      == 0

    var wanted = expected_book(25, sizes), first = 0
    for index, size in sizes {
      top = mark_top_as_told(index + 1)
      wanted[first].paste(solid_black(:gray8, 3, 11), 0, top)
      wanted[first + size - 1].paste(solid_black(:gray8, 3, 11), 17, top)
      first += size
    }

    expect follow_guide() == wanted
  })
}
