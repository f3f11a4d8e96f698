// Words for claims about where rows are in a buffer.
//
// A claim about a transpose goes through every address of the target, and asks which row it's in
// and how far along. So one claim says both what's written, and that nothing else is.
part of byte_pixels

pub spec fn Rows.address(self, row: Int) -> Int { @start + row * @step }

pub spec fn Rows.row_of(self, at: Int) -> Int {
  opaque

  if @step == 0 { return 0 }
  (at - @start).floor_div(@step.abs()) * @step.sign()
}

pub spec fn Rows.along(self, at: Int) -> Int {
  opaque

  claim if @step != 0 {
    0 <= result < @step.abs() and @address(@row_of(at)) + result == at
  }

  if @step == 0 { 0 } else { (at - @start).floor_mod(@step.abs()) }
}

// Whether the address is in the first `length` of one of the first `count` rows.
pub spec fn Rows.covers(self, at: Int, count: Int, length: Int) -> Bool {
  0 <= @row_of(at) < count and @along(at) < length
}

// Whether `count` rows of that length are inside a buffer, and apart. The limits are far above any
// bitmap's, and keep addresses from overflowing.
pub spec fn Rows.fit(self, count: Int, length: Int, buffer_size: Int) -> Bool {
  1 <= @step.abs() <= 1 << 34
    and @start.abs() <= 1 << 58
    and 0 <= count <= 1 << 24
    and 0 <= length <= @step.abs()
    and every row in 0..count { 0 <= @address(row) <= buffer_size - length }
}

// Returns the byte at an address. Claims only use it inside the buffer.
pub spec fn byte_at(bytes: [u8], at: Int) -> u8 { bytes.get(at) else 0 }

pub proof fn locate(rows: Rows, at: Int, row: Int) {
  require rows.step != 0
  claim (rows.row_of(at) == row) == (0 <= at - rows.address(row) < rows.step.abs())
  claim if rows.row_of(at) == row { rows.along(at) == at - rows.address(row) }
}

// The addresses in a row are those that are less than a step past its start.
pub proof fn locate_row(rows: Rows, row: Int) {
  require rows.step != 0
  claim every at: Int {
    (rows.row_of(at) == row) == (0 <= at - rows.address(row) < rows.step.abs())
      and (rows.row_of(at) != row or rows.along(at) == at - rows.address(row))
  }
}
