fn pixels(text: Str, dpi: Dpi) -> Pixels? { (try Length.read(text)).pixels(dpi) }

test pixels {
  "25.4mm", 300                    => 300
  "3mm", 300                       => 35
  "0.125in", 300                   => 38
  "36px", 1200                     => 36
  "0mm", 300                       => 0
  "3", 300                         => none
  "mm", 300                        => none
  "-1mm", 300                      => none
  "0.00001mm", 300                 => none
  "16777216px", 300                => 16_777_216
  "16777217px", 300                => none
  "1in", 9_000_000_000_000_000_000 => none
}

test "a thickness isn't rounded" {
  expect Length.read("0.127mm")?.specks(300) == specks_per_pixel * 3 / 2
  expect Length.read("0.005in")?.specks(300) == specks_per_pixel * 3 / 2
}

test "what's read prints as it was written" {
  expect Dimensions.read("450x320.5mm").map(size => "{size}") == "450x320.5mm"
  expect Dimensions.read("5400x3600px").map(size => "{size}") == "5400x3600px"
  expect FoldList.read("right,top,left").map(list => "{list}") == "right,top,left"
  expect SectionList.read("8,32,4").map(list => "{list}") == "8,32,4"
  expect PageBox.read("7:600x400+40+90").map(box => "{box}") == "7:600x400+40+90"
}

expect PageBox.read("7:6x4+40+90")?.protected
  == Protected { page: 6, area: Rect { left: 40, top: 90, right: 46, bottom: 94 } }

test "a section's size can have any number of digits" {
  ending = each(0..100)
  expect (SectionList.read("{"9".repeat(30)}{ending.zero_pad(2)}") is none) == (ending % 4 != 0)
}

test "a malformed size, list of folds, list of sections or box isn't read" {
  for text in ["450mm", "450x320", "450mmx320mm", "1x2x3mm"] {
    expect Dimensions.read(text) is none
  }

  for text in ["", "left,", "up", "left,".repeat(12) + "left"] {
    expect FoldList.read(text) is none
  }

  for text in ["", "0", "6", "8,6", "-4", "+4", "8,", ",8", "8,,8", "8 ", "8.0", "x16", "1é"] {
    expect SectionList.read(text) is none
  }

  for text in ["7", "7:0x4+0+0", "7:6x4+1", "7:6x4+-1+0", "x:6x4+0+0"] {
    expect PageBox.read(text) is none
  }
}
