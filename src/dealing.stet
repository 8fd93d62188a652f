// Deals a stream of bits out to the lanes that a mask selects, and collects them again. Each byte
// of a stream is used lowest bit first, and so is each mask.
import cpu/filters
import ./streams { bit_at, ones_below }

pub type Dealer { pub readonly bytes: [u8], pub readonly dealt: Size }

pub fn Dealer.new(bytes: [u8]) -> Dealer { Dealer { bytes, dealt: 0 } }

// Returns the next bits of the stream, one in each place where `mask` has a 1. Once the stream has
// run out, they're zeros.
pub inline fn Dealer.deal(edit self, mask: u32) -> u32 {
  claim @bytes == old @bytes and @dealt == old @dealt + mask.count_ones()
  claim every k in 0..32 {
    has_bit32(result, k)
      == (has_bit32(mask, k) and bit_at(@bytes, old @dealt + ones_below(mask, k)))
  }

  bits = bits_from(@bytes, @dealt)
  @dealt += mask.count_ones()
  expand(bits, mask)
}

inline fn bits_from(bytes: [u8], first: Size) -> u32 {
  claim every k in 0..32 { has_bit32(result, k) == bit_at(bytes, first + k) }

  at = first >> 3
  word = bytes.le64(at) else padded_word(bytes, at)
  prove every k in 0..64 { has_bit(word, k) == bit_at(bytes, 8 * at + k) }
  u32.wrap(word >> (first & 7))
}

fn padded_word(bytes: [u8], at: Size) -> u64 {
  claim every k in 0..64 { has_bit(result, k) == bit_at(bytes, 8 * at + k) }

  var word = u64(0)
  for k in 0..8 {
    if bytes.get(at + k) is some(byte) { word |= u64(byte) << (8 * k) }
  }

  word
}

pub type Collector { bytes: List<u8>, pending: u64, pending_count: Int where 0 <= it < 32 }
  claim every k in 0..64 { k < @pending_count or not has_bit(@pending, k) }

// How many bits have been collected.
pub spec fn Collector.size(self) -> Int { 8 * @bytes.size + @pending_count }

pub spec fn Collector.bit(self, at: Int) -> Bool {
  if at < 8 * @bytes.size { bit_at(@bytes, at) } else { has_bit(@pending, at - 8 * @bytes.size) }
}

pub fn Collector.new() -> Collector { Collector { bytes: [], pending: 0, pending_count: 0 } }

// Appends those of `bits` that are in the places where `mask` has a 1.
pub inline fn Collector.collect(edit self, bits: u32, mask: u32) {
  claim @size() == (old self).size() + mask.count_ones()
  claim every at in 0..(old self).size() { @bit(at) == (old self).bit(at) }
  claim every k in 0..32 {
    if has_bit32(mask, k) {
      @bit((old self).size() + ones_below(mask, k)) == has_bit32(bits, k)
    }
  }

  @append(compress(bits, mask), mask.count_ones())
}

inline fn Collector.append(edit self, bits: u32, size: Int) {
  proved require 0 <= size <= 32 and every k in 0..32 { k < size or not has_bit32(bits, k) }
  claim @size() == (old self).size() + size
  claim every at in 0..(old self).size() { @bit(at) == (old self).bit(at) }
  claim every k in 0..32 { @bit((old self).size() + k) == has_bit32(bits, k) }

  @pending |= u64(bits) << @pending_count
  count = @pending_count + size
  if count >= 32 {
    @bytes.put_le32(u32.wrap(@pending))
    @pending >>= 32
  }

  @pending_count = count % 32
}

// Returns the stream, padded with zeros to a whole byte.
pub fn Collector.finish(take self) -> List<u8> {
  claim result.size == @size().ceil_div(8)
  claim every at in 0..8 * result.size { bit_at(result, at) == (at < @size() and @bit(at)) }

  var bytes = take @bytes
  bytes.extend(@pending.le_bytes()[..@pending_count.ceil_div(8)])
  bytes
}

spec fn is_expansion(spread: u32, packed: u32, mask: u32) -> Bool {
  every k in 0..32 {
    has_bit32(spread, k) == (has_bit32(mask, k) and has_bit32(packed, ones_below(mask, k)))
  }
}

spec fn is_compression(packed: u32, spread: u32, mask: u32) -> Bool {
  (every k in ones_below(mask, 32)..32 { not has_bit32(packed, k) }) and every k in 0..32 {
    if has_bit32(mask, k) {
      has_bit32(packed, ones_below(mask, k)) == has_bit32(spread, k)
    }
  }
}

// Spreads the lowest of `bits` over the places where `mask` has a 1.
inline fn expand(bits: u32, mask: u32) -> u32 {
  claim is_expansion(result, bits, mask)

  var expanded = u32(0), rest = bits
  for group in 0..4 {
    invariant every k in 0..32 {
      has_bit32(rest, k) == has_bit32(bits, ones_below(mask, 8 * group) + k)
    }

    invariant every k in 0..32 {
      has_bit32(expanded, k)
        == (k < 8 * group and has_bit32(mask, k) and has_bit32(bits, ones_below(mask, k)))
    }

    selected = (mask >> (8 * group)) & 255
    spread = expand_group(rest, selected)
    proof streams.group_is_a_mask(mask, 8 * group, selected)
    proof streams.bits_are_joined(spread, 8 * group, expanded)
    expanded |= spread <<% (8 * group)
    rest >>= selected.count_ones()
  }

  expanded
}

// Undoes `expand`.
inline fn compress(bits: u32, mask: u32) -> u32 {
  claim is_compression(result, bits, mask)

  var compressed = u32(0)
  for group in reverse 0..4 {
    spec lower = ones_below(mask, 8 * group)

    invariant every k in 0..32 {
      if has_bit32(compressed, k) { lower + k < ones_below(mask, 32) }
    }

    invariant every k in 8 * group..32 {
      if has_bit32(mask, k) {
        has_bit32(compressed, ones_below(mask, k) - lower) == has_bit32(bits, k)
      }
    }

    selected = (mask >> (8 * group)) & 255
    packed = compress_group(bits >> (8 * group), selected)
    proof streams.group_is_a_mask(mask, 8 * group, selected)
    proof streams.ones_only_grow(selected, 32)
    proof streams.bits_are_joined(compressed, selected.count_ones(), packed)
    proof streams.bits_move_down(bits, 8 * group)
    prove every k in 8 * group + 8..=32 { ones_below(mask, 8 * group + 8) <= ones_below(mask, k) }
    compressed = (compressed <<% selected.count_ones()) | packed
  }

  compressed
}

inline fn expand_group(bits: u32, mask: u32) -> u32 {
  require mask < 256
  claim is_expansion(result, bits, mask)

  from_lanes(filters.expand_u32(to_lanes(bits), mask, [u32(0); 8]))
}

inline fn compress_group(bits: u32, mask: u32) -> u32 {
  require mask < 256
  claim is_compression(result, bits, mask)

  row = filters.compress_u32(to_lanes(bits), mask)
  from_lanes(row) & ((u32(1) << mask.count_ones()) - 1)  // The other lanes hold leftovers.
}

// Puts each of the lowest 8 bits at the top of a lane, where one instruction can read them back.
inline fn to_lanes(bits: u32) -> [u32; 8] {
  claim every k in 0..8 { (result[k] >= 0x8000_0000) == has_bit32(bits, k) }

  var row = [u32(0); 8]
  for k in 0..8 { row[k] = bits <<% (31 - k) }
  row
}

inline fn from_lanes(row: [u32; 8]) -> u32 {
  claim every k in 0..32 { has_bit32(result, k) == (k < 8 and row[k] >= 0x8000_0000) }

  var bits = u32(0)
  for k in 0..8 {
    bits |= if row[k] >= 0x8000_0000 { u32(1) << k } else { 0 }
  }

  bits
}
