// How addresses in bits relate to addresses in bytes.
part of bit_pixels

// `eighths` has every eighth row of `rows`, from `first` on, and counts bytes from the pixel `top`.
proof fn every_eighth_row(rows: Rows, eighths: Rows, first: Int, top: Int, groups: Int, at: Int) {
  require rows.step != 0, eighths.step == rows.step, 8 * eighths.start == rows.address(first) + top
  require at >= 0, top >= 0, top + 8 * groups <= rows.step.abs()

  spec is_covered = (rows.row_of(at) - first) % 8 == 0 and top <= rows.along(at) < top + 8 * groups
  claim (eighths.along(at / 8) < groups) == is_covered
  claim if is_covered {
    rows.row_of(at) == first + 8 * eighths.row_of(at / 8)
      and rows.along(at) == top + 8 * eighths.along(at / 8) + at % 8
  }

  if eighths.along(at / 8) < groups {
    byte_pixels.locate(rows, at, first + 8 * eighths.row_of(at / 8))
  } else if is_covered {
    prove 8 * eighths.address((rows.row_of(at) - first) / 8) == rows.address(rows.row_of(at)) + top
  }
}
