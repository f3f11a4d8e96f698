part of slats

pub proof fn columns_of_slat(slats: Slats, index: Int) {
  require slats.are_in_order(), 0 <= index < slats.lefts.size
  claim every column in 0..slats.width {
    (slats.index_at(column) == index) == (0 <= column - slats.lefts[index] < slats.slat_width)
  }
}
