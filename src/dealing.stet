// Deals a stream of bits out to the lanes that a mask selects, and collects them again. Each byte
// of a stream is used lowest bit first, and so is each mask.
import cpu/filters

pub type Dealer { bytes: [u8], dealt: Size }

pub fn Dealer.new(bytes: [u8]) -> Dealer { Dealer { bytes, dealt: 0 } }

// Returns the next bits of the stream, one in each place where `mask` has a 1. Once the stream has
// run out, they're zeros.
pub inline fn Dealer.deal(edit self, mask: u32) -> u32 {
  at = @dealt >> 3
  word = @bytes.le64(at) else padded_word(@bytes, at)
  bits = u32.wrap(word >> (@dealt & 7))
  @dealt += mask.count_ones()
  expand(bits, mask)
}

fn padded_word(bytes: [u8], at: Size) -> u64 {
  var word = u64(0)
  for k in 0..8 {
    if bytes.get(at + k) is some(byte) { word |= u64(byte) << (8 * k) }
  }

  word
}

pub type Collector { bytes: List<u8>, pending: u64, pending_count: Int where 0 <= it < 32 }

pub fn Collector.new() -> Collector { Collector { bytes: [], pending: 0, pending_count: 0 } }

// Appends those of `bits` that are in the places where `mask` has a 1.
pub inline fn Collector.collect(edit self, bits: u32, mask: u32) {
  @pending |= u64(compress(bits, mask)) << @pending_count
  count = @pending_count + mask.count_ones()
  if count >= 32 {
    @bytes.put_le32(u32.wrap(@pending))
    @pending >>= 32
  }

  @pending_count = count % 32
}

// Returns the stream, padded with zeros to a whole byte.
pub fn Collector.finish(take self) -> List<u8> {
  var bytes = take @bytes
  bytes.extend(@pending.le_bytes()[..@pending_count.ceil_div(8)])
  bytes
}

// Spreads the lowest of `bits` over the places where `mask` has a 1.
inline fn expand(bits: u32, mask: u32) -> u32 {
  var expanded = u32(0), rest = bits
  for group in 0..4 {
    selected = (mask >> (8 * group)) & 255
    row = filters.expand_u32(to_lanes(rest), selected, [u32(0); 8])
    expanded |= from_lanes(row) <<% (8 * group)
    rest >>= selected.count_ones()
  }

  expanded
}

// Undoes `expand`.
inline fn compress(bits: u32, mask: u32) -> u32 {
  var compressed = u32(0)
  for group in reverse 0..4 {
    selected = (mask >> (8 * group)) & 255
    row = filters.compress_u32(to_lanes(bits >> (8 * group)), selected)
    count = selected.count_ones()
    packed = from_lanes(row) & ((u32(1) << count) - 1)  // The other lanes hold leftovers.
    compressed = (compressed <<% count) | packed
  }

  compressed
}

// Puts each of the lowest 8 bits at the top of a lane, where one instruction can read them back.
inline fn to_lanes(bits: u32) -> [u32; 8] {
  var row = [u32(0); 8]
  for k in 0..8 { row[k] = bits <<% (31 - k) }
  row
}

inline fn from_lanes(row: [u32; 8]) -> u32 {
  var bits = u32(0)
  for k in 0..8 {
    bits |= if row[k] >= 0x8000_0000 { u32(1) << k } else { 0 }
  }

  bits
}
