test "each pair is visited once, and an odd last pixel is left alone" {
  size = each(0, 1, 2, 63, 64, 65, 66, 127, 128, 131)
  var pixels = List.filled_by(size, at => u8(at + 1))
  for index in 0..block_count(pixels) {
    swapped =
      Block.load(pixels, index).map(0, (pair, _) => { Pair { left: pair.right, right: pair.left } })

    swapped.store(edit pixels, index)
  }

  expect pixels == List.filled_by(size, at => u8(1 + if (at ^ 1) < size { at ^ 1 } else { at }))
}

test "a short block is filled up with black pairs" {
  block = Block.load([u8(9), 9, 9, 9, 9], 0)
  expect block.mask(pair => pair == Pair { left: 0, right: 0 }) == 0xffff_fffc
}

test "a mask has one bit for each pair, in order" (bits: u32) {
  block = Block.load([u8(7); 64], 0).map(bits, (pair, bit) => Pair { ..pair, left: u8(bit) })
  expect block.mask(pair => pair.left == 1) == bits
  expect block.left[0] == (bits & 1)
}
