// Words for claims about a stream of bits, in which each byte is used lowest bit first.

// A stream goes on with zeros after its last byte.
pub spec fn bit_at(bytes: [u8], at: Int) -> Bool {
  0 <= at < 8 * bytes.size and has_bit(bytes[at / 8], at % 8)
}

pub proof fn same_bits_are_same_bytes(a: [u8], b: [u8], size: Int) {
  require 0 <= size <= a.size, size <= b.size
  require every at in 0..8 * size { bit_at(a, at) == bit_at(b, at) }
  claim a[..size] == b[..size]

  prove every at in 0..size { a[at] == b[at] } by {
    prove every k in 0..8 { has_bit(a[at], k) == has_bit(b[at], k) }
  }
}

// How many of the places below this one the mask selects.
pub spec fn ones_below(mask: u32, place: Int) -> Int {
  claim 0 <= result <= max(place, 0)

  if place <= 0 {
    0
  } else {
    ones_below(mask, place - 1) + Int(has_bit32(mask, place - 1))
  }
}

// A group of 8 places can be treated as a mask of its own.
pub proof fn group_is_a_mask(mask: u32, start: Int, group: u32) {
  require 0 <= start <= 24, group == (mask >> start) & 255
  claim ones_below(mask, start + 8) == ones_below(mask, start) + group.count_ones()
  claim ones_below(group, 32) == group.count_ones() <= 8
  claim every k in start..start + 8 {
    has_bit32(mask, k) == has_bit32(group, k - start)
      and ones_below(mask, k) == ones_below(mask, start) + ones_below(group, k - start)
  }

  prove every k in start..=start + 8 {
    ones_below(mask, k) == ones_below(mask, start) + ones_below(group, k - start)
  } by {
    ones_in_group(mask, start, k - start)
  }

  prove ones_below(group, 8) == group.count_ones() by bits
}

proof fn ones_in_group(mask: u32, start: Int, size: Int) {
  require 0 <= start <= 24, 0 <= size <= 8
  claim ones_below(mask, start + size)
    == ones_below(mask, start) + ones_below((mask >> start) & 255, size)

  if size > 0 {
    ones_in_group(mask, start, size - 1)
    prove has_bit32(mask, start + size - 1) == has_bit32((mask >> start) & 255, size - 1) by bits
  }
}

pub proof fn ones_only_grow(mask: u32, end: Int) {
  claim every k in 0..end {
    ones_below(mask, k) + Int(has_bit32(mask, k)) <= ones_below(mask, end)
  }

  if end > 0 { ones_only_grow(mask, end - 1) }
}

pub proof fn bits_are_joined(high: u32, shift: Int, low: u32) {
  require 0 <= shift < 32
  claim every k in 0..32 {
    has_bit32((high <<% shift) | low, k) == (has_bit32(high, k - shift) or has_bit32(low, k))
  }
}

pub proof fn bits_move_down(word: u32, shift: Int) {
  require 0 <= shift < 32
  claim every k in 0..32 { has_bit32(word >> shift, k) == has_bit32(word, k + shift) }
}
