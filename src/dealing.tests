fn is_set(word: u32, place: Int) -> Bool { ((word >> place) & 1) == 1 }

fn stream_bit(bytes: [u8], at: Int) -> Bool {
  at / 8 < bytes.size and is_set(bytes[at / 8], at % 8)
}

test "bits go to the mask's places, in order" {
  stream = [u8(0b0000_1101)]
  var dealer = Dealer.new(stream)
  expect dealer.deal(0b1010_0100) == 0b1000_0100
  expect dealer.deal(0) == 0
  expect dealer.deal(0xffff_0000) == 0x0001_0000
}

test "every mask of a group of 8 lanes works, in every group" {
  for group in 0..4 {
    for selected in 0..256 {
      mask = u32(selected) << (8 * group)
      low_bits = (u32(1) << mask.count_ones()) - 1
      expect expand(0xffff_ffff, mask) == mask
      expect compress(0xffff_ffff, mask) == low_bits
      expect compress(expand(0xb4, mask), mask) == (0xb4 & low_bits)
    }
  }
}

test "dealing is the same as taking a bit at a time" (stream: List<u8>, masks: List<u32>) {
  var dealer = Dealer.new(stream), at = 0
  for mask in masks {
    dealt = dealer.deal(mask)
    for place in 0..32 {
      expect is_set(dealt, place) == (is_set(mask, place) and stream_bit(stream, at))
      at += Int(is_set(mask, place))
    }
  }
}

test "collecting is the same as adding a bit at a time" (words: List<(u32, u32)>) {
  var collector = Collector.new(), expected = List<Bool>()
  for (bits, mask) in words {
    collector.collect(bits, mask)
    for place in 0..32 {
      if is_set(mask, place) { expected.push(is_set(bits, place)) }
    }
  }

  stream = collector.finish()
  expected.grow_to(expected.size.round_up(8), false)
  expect List.filled_by(8 * stream.size, at => stream_bit(stream, at)) == expected
}
