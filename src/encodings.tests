test "samples are brightnesses, whatever their byte order and whichever end is black" {
  (order, zero_is_white, shallow, deep) = each(
    (Order.little_endian, false, [u8(0x12), 0x34], u16(0x3412)),
    (Order.big_endian, false, [u8(0x12), 0x34], u16(0x1234)),
    (Order.little_endian, true, [u8(0xed), 0xcb], u16(0xcbed)),
    (Order.big_endian, true, [u8(0xed), 0xcb], u16(0xedcb)),
  )
  encoding = Encoding { order, zero_is_white }
  expect encoding.decode<u8>([0x12, 0x34]) == shallow
  expect encoding.decode<u16>([0x12, 0x34]) == [deep]
  expect encoding.encode(shallow) == [0x12, 0x34]
  expect encoding.encode([deep]) == [0x12, 0x34]
}
