const sample = "PN2\u{4}\u{2}\u{1}\0\0\0\0\0\0dcba"

test "the layout is fixed, in both formats" {
  (format, signature) = each((Format.without_shape, "PN1"), (Format.with_shape, "PN2"))
  header = Header { format, threshold: 4, note_size: 258, checksum: 0x6162_6364 }
  expect header.encode() == concat([signature, sample[3..]])
}

test "a header reads back, and changes only the lowest bits" (header: Header, gray: u8) {
  var pixels = List.filled(pixel_count, gray)
  write_low_bits(edit pixels, header.encode())
  expect decode(read_low_bits(pixels)) == header
  expect pixels.all(pixel => pixel / 2 == gray / 2)
}

test "a wrong signature, or an impossible threshold or size, isn't a header" {
  (at, value) = each((2, u8('3')), (3, u8(0)), (3, u8(33)), (11, u8(0x80)))
  var bytes = copy sample.bytes
  bytes[at] = value
  expect decode(bytes) is none
}
