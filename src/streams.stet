// Words for claims about a stream of bits, in which each byte is used lowest bit first.

// A stream goes on with zeros after its last byte.
pub spec fn bit_at(bytes: [u8], at: Int) -> Bool {
  0 <= at < 8 * bytes.size and has_bit(bytes[at / 8], at % 8)
}

pub proof fn same_bits_are_same_bytes(a: [u8], b: [u8], size: Int) {
  require 0 <= size <= a.size, size <= b.size
  require every at in 0..8 * size { bit_at(a, at) == bit_at(b, at) }
  claim a[..size] == b[..size]

  prove every at in 0..size { a[at] == b[at] } by {
    prove every k in 0..8 { has_bit(a[at], k) == has_bit(b[at], k) } by {
      prove bit_at(a, 8 * at + k) == bit_at(b, 8 * at + k)
    }

    same_bits_are_same_byte(a[at], b[at])
  }
}

proof fn same_bits_are_same_byte(a: u8, b: u8) {
  require every k in 0..8 { has_bit(a, k) == has_bit(b, k) }
  claim a == b by bits
}
