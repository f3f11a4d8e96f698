// How addresses in bits relate to addresses in bytes.
part of bit_pixels

proof fn whole_bytes_apart(rows: Rows, row: Int) {
  require rows.step % 8 == 0
  claim rows.address(row) == rows.start + 8 * (row * (rows.step / 8))
}

proof fn bytes_of_rows(rows: Rows, left: Int, top: Int, row: Int) {
  require rows.step % 8 == 0, (rows.start + left) % 8 == 0
  claim 8 * ((rows.address(top) + left) / 8 + row * (rows.step / 8))
    == rows.address(top + row) + left

  whole_bytes_apart(rows, top)
  whole_bytes_apart(rows, top + row)
}

// `eighths` has every eighth row of `rows`, from `first` on, and counts bytes from the pixel `top`.
proof fn every_eighth_row(rows: Rows, eighths: Rows, first: Int, top: Int, groups: Int, at: Int) {
  require rows.step != 0, eighths.step == rows.step, 8 * eighths.start == rows.address(first) + top
  require at >= 0, top >= 0, top + 8 * groups <= rows.step.abs()

  spec is_covered = (rows.row_of(at) - first) % 8 == 0 and top <= rows.along(at) < top + 8 * groups
  claim (eighths.along(at / 8) < groups) == is_covered
  claim if is_covered {
    rows.row_of(at) == first + 8 * eighths.row_of(at / 8)
      and rows.along(at) == top + 8 * eighths.along(at / 8) + at % 8
  }

  if eighths.along(at / 8) < groups {
    byte_pixels.locate(rows, at, first + 8 * eighths.row_of(at / 8))
  } else if is_covered {
    prove 8 * eighths.address((rows.row_of(at) - first) / 8) == rows.address(rows.row_of(at)) + top
    byte_pixels.locate(eighths, at / 8, (rows.row_of(at) - first) / 8)
  }
}

proof fn word_has_its_bytes(bytes: [u8], at: Int) {
  require 0 <= at <= bytes.size - 8
  claim every i in at..at + 8 { bytes[i] == byte_of_word(bytes.load_le64(at), i - at) }
}
