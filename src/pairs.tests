import crc

fn pair(left: u8, right: u8) -> Pair<u8> { Pair { left, right } }

test "a small difference is doubled, and takes the bit" {
  expect pair(206, 201).marked(8, true) == pair(209, 198)
  expect pair(100, 100).marked(1, false) == pair(100, 100)
  expect pair(100, 100).marked(1, true) == pair(101, 100)
  expect pair(100, 101).marked(1, false) == pair(99, 101)
  expect pair(209, 198).bit()
  expect pair(209, 198).restored(8, false) == pair(206, 201)
}

test "a large difference moves out of the carriers' way" {
  expect not pair(104, 100).can_carry(4)
  expect pair(104, 100).marked(4, true) == pair(106, 98)
  expect not pair(106, 98).is_carrier(4)
}

test "only its flag tells a stuck pair from one that moved to the edge" {
  expect pair(255, 200).marked(2, false) == pair(255, 200)
  expect pair(254, 201).marked(2, false) == pair(255, 200)
  expect pair(255, 200).restored(2, true) == pair(255, 200)
  expect pair(255, 200).restored(2, false) == pair(254, 201)
}

test "black and white pairs are left alone, and need no flag" {
  flat = each(pair(0, 0), pair(255, 255))
  threshold = Threshold(each(1..=32))
  expect flat.marked(threshold, true) == flat
  expect not flat.can_carry(threshold) and not flat.needs_flag(threshold)
}

fn deep(left: u16, right: u16) -> Pair<u16> { Pair { left, right } }

test "a 16-bit pair is marked on its whole values, across a carry between its bytes" {
  expect deep(257, 252).marked(8, true) == deep(260, 249)
  expect deep(260, 249).restored(8, false) == deep(257, 252)
  expect deep(255, 255).marked(1, true) == deep(256, 255)
  expect not deep(0x1200, 0x1100).can_carry(32)
  expect deep(0x1200, 0x1100).marked(32, false) == deep(0x1210, 0x10f0)
}

test "in 16 bits, white is 65535" {
  expect deep(255, 200).marked(2, false) == deep(256, 199)
  expect deep(65_535, 200).marked(2, false) == deep(65_535, 200)
  expect deep(65_534, 201).marked(2, false) == deep(65_535, 200)
  expect deep(65_535, 200).has_flag(2)
  expect not deep(65_535, 65_535).can_carry(1) and not deep(65_535, 65_535).needs_flag(1)
}

// The CRC-32 of what marking does with every possible pair.
fn fingerprint(threshold: Threshold) -> u32 {
  var outcomes = List<u8>()
  for both in 0..65_536 {
    before = pair(u8(both / 256), u8(both % 256))
    (zero, one) = (before.marked(threshold, false), before.marked(threshold, true))
    is_flagged = before.needs_flag(threshold)
    outcomes.extend([zero.left, zero.right, one.left, one.right, u8(before.can_carry(threshold))])
    outcomes.extend([u8(is_flagged), u8(is_flagged and before.is_stuck(threshold))])
  }

  crc.crc32(0, outcomes)
}

// A change to marking and restoring alike could keep every claim true, and make old pictures
// unreadable. These numbers came from a separate implementation. Don't regenerate them.
test fingerprint {
  1  => 0xdf8e_922a
  2  => 0xc882_8994
  3  => 0x90bd_4077
  4  => 0xf2d6_b9a8
  6  => 0xb324_f70e
  8  => 0xb3c9_209d
  12 => 0x0b56_b182
  16 => 0x1de2_4090
  24 => 0xf750_d00e
  32 => 0x531d_6a62
}
