// Grows the scratch buffers that drawing reuses: the strip, the slats and the rows of a page.

// What's in the buffer isn't needed, so the old one goes before a larger one comes.
pub fn make_room(edit buffer: List<u8>, size: Size) {
  claim buffer.size >= size

  if buffer.size >= size { return }
  buffer = []
  buffer = List.filled(size, 0)
}
