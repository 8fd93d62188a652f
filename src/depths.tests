test "a 16-bit checksum takes each low byte first, however many pieces it needs" {
  size = each(0, 1, piece_size - 1, piece_size, piece_size + 1, 2 * piece_size + 7)
  pixels = List.filled_by(size, at => u16.wrap(at * 7919))
  bytes = pixels.flat_map(pixel => [u8(pixel % 256), u8(pixel / 256)])
  expect u16.crc32(5, pixels) == crc.crc32(5, bytes)
}
