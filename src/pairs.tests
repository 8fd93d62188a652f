fn pair(left: u8, right: u8) -> Pair { Pair { left, right } }

test "a small difference is doubled, and takes the bit" {
  expect pair(206, 201).marked(8, true) == pair(209, 198)
  expect pair(100, 100).marked(1, false) == pair(100, 100)
  expect pair(100, 100).marked(1, true) == pair(101, 100)
  expect pair(100, 101).marked(1, false) == pair(99, 101)
  expect pair(209, 198).bit()
  expect pair(209, 198).restored(8, false) == pair(206, 201)
}

test "a large difference moves out of the carriers' way" {
  expect not pair(104, 100).can_carry(4)
  expect pair(104, 100).marked(4, true) == pair(106, 98)
  expect not pair(106, 98).is_carrier(4)
}

test "only its flag tells a stuck pair from one that moved to the edge" {
  expect pair(255, 200).marked(2, false) == pair(255, 200)
  expect pair(254, 201).marked(2, false) == pair(255, 200)
  expect pair(255, 200).restored(2, true) == pair(255, 200)
  expect pair(255, 200).restored(2, false) == pair(254, 201)
}

test "black and white pairs are left alone, and need no flag" {
  flat = each(pair(0, 0), pair(255, 255))
  threshold = Threshold(each(1..=32))
  expect flat.marked(threshold, true) == flat
  expect not flat.can_carry(threshold) and not flat.needs_flag(threshold)
}
