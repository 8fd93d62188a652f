// Difference expansion on one pair of neighboring pixels.
//
// Marking keeps a pair's mean, rounded down, and changes its difference d = left - right. With a
// threshold t:
//
//   small      -t <= d < t        d becomes 2d + bit, so the pair carries one bit
//   large      any other d        d moves t further from 0, out of the carriers' way
//   stuck      large, but moving it would take a pixel past black or white, so it stays
//   unusable   the mean is so near black or white that the pair is left alone
//
// A stuck pair looks just like one that has moved up to the edge. So each pair that ends up there
// has a flag, which says which it is, and the flags travel with the note. Unusable pairs need none,
// because their mean gives them away. That's why a blown-out sky or a black border costs no room.
//
// The code uses only bytes and choices between values, so that a vector can do 32 pairs at once.
// Its wrapping operators save the vector code from overflow checks, and the claims show that no
// pixel really wraps.
must not panic

pub type Threshold = u8 where 1 <= it <= 32

pub data Pair { left: u8, right: u8 }

// Before marking

pub inline fn Pair.can_carry(self, threshold: Threshold) -> Bool {
  @is_usable(threshold) & @is_within(threshold)
}

pub inline fn Pair.needs_flag(self, threshold: Threshold) -> Bool {
  @is_usable(threshold) & (@headroom() < 2 *% threshold)
}

// The value of the pair's flag.
pub inline fn Pair.is_stuck(self, threshold: Threshold) -> Bool { @headroom() < threshold }

// Only a pair that can carry a bit looks at `bit`.
pub inline fn Pair.marked(self, threshold: Threshold, bit: Bool) -> Pair {
  // A small difference is doubled, and takes the bit.
  claim if @can_carry(threshold) { difference(result) == 2 * difference(self) + Int(bit) }
  claim (result.left + result.right) / 2 == (@left + @right) / 2

  // No pixel moves by more than half the threshold, rounded up, so none can have wrapped around.
  claim (Int(result.left) - @left).abs() <= (threshold + 1) / 2
  claim (Int(result.right) - @right).abs() <= (threshold + 1) / 2

  gap = @gap()
  doubled = if @left < @right { gap +% gap -% u8(bit) } else { gap +% gap +% u8(bit) }
  widened = if @is_within(threshold) { doubled } else { gap +% threshold }
  @with_gap(if @is_usable(threshold) & (not @is_stuck(threshold)) { widened } else { gap })
}

// After marking

pub inline fn Pair.is_carrier(self, threshold: Threshold) -> Bool {
  @is_usable(threshold) & @is_within(2 *% threshold)
}

pub inline fn Pair.has_flag(self, threshold: Threshold) -> Bool {
  @is_usable(threshold) & (@headroom() < threshold)
}

// The bit that a carrier holds, which is the lowest bit of its difference.
pub inline fn Pair.bit(self) -> Bool { ((@left ^ @right) & 1) == 1 }

// `was_stuck` is the pair's flag, or false if it has none.
pub inline fn Pair.restored(self, threshold: Threshold, was_stuck: Bool) -> Pair {
  gap = @gap()
  halved = (gap +% u8(@left < @right)) >> 1
  narrowed = if @is_within(2 *% threshold) { halved } else { gap -% threshold }
  @with_gap(if @is_usable(threshold) & (not was_stuck) { narrowed } else { gap })
}

// Someone who sees only the marked pair can tell what it holds, and can undo the marking.
pub proof fn marking_is_reversible(pair: Pair, threshold: Threshold, bit: Bool) {
  spec marked = pair.marked(threshold, bit)
  claim marked.is_carrier(threshold) == pair.can_carry(threshold)
  claim marked.has_flag(threshold) == pair.needs_flag(threshold)
  claim if marked.is_carrier(threshold) { marked.bit() == bit }
  claim marked.restored(threshold, marked.has_flag(threshold) and pair.is_stuck(threshold)) == pair
}

// Every small difference is put to use, unless it's close to black or white.
pub proof fn small_differences_carry(pair: Pair, threshold: Threshold) {
  require 2 * threshold <= pair.left <= 255 - 2 * threshold
  require 2 * threshold <= pair.right <= 255 - 2 * threshold

  claim pair.can_carry(threshold) == (-threshold <= difference(pair) < threshold)
}

// The claims about room count carriers and flags, so this says which pairs those are, at any
// brightness, and without the code's tricks on bytes.
pub proof fn carriers_and_flags(pair: Pair, threshold: Threshold) {
  spec is_usable = could_differ_by(pair, 3 * threshold)
  spec could_move_twice = could_differ_by(pair, difference(pair).abs() + 2 * threshold)

  claim pair.can_carry(threshold) == (is_usable and -threshold <= difference(pair) < threshold)
  claim pair.needs_flag(threshold) == (is_usable and not could_move_twice)
}

// Whether two pixels with this pair's mean could be this far apart, without passing black or white.
spec fn could_differ_by(pair: Pair, gap: Int) -> Bool {
  darker = (pair.left + pair.right) / 2 - gap / 2
  0 <= darker and darker + gap <= 255
}

spec fn difference(pair: Pair) -> Int { Int(pair.left) - pair.right }

// The size of the difference.
inline fn Pair.gap(self) -> u8 { max(@left, @right) -% min(@left, @right) }

inline fn Pair.mean(self) -> u8 { min(@left, @right) +% (@gap() >> 1) }

// The widest gap that two pixels with this mean can have.
inline fn Pair.widest_gap(self) -> u8 {
  mean = @mean()
  if mean < 128 { mean +% mean +% 1 } else { ~mean +% ~mean }
}

// How much wider the gap could get.
inline fn Pair.headroom(self) -> u8 { @widest_gap() -% @gap() }

// Carriers take the gaps up to 2t and flagged pairs take the widest t, and the two mustn't overlap.
inline fn Pair.is_usable(self, threshold: Threshold) -> Bool { @widest_gap() >= 3 *% threshold }

// Whether -limit <= left - right < limit.
inline fn Pair.is_within(self, limit: u8) -> Bool { @gap() -% u8(@left < @right) < limit }

// The pair with the same mean and the same darker side, and another gap.
inline fn Pair.with_gap(self, gap: u8) -> Pair {
  dark = @mean() -% (gap >> 1)
  light = dark +% gap
  is_rising = @left < @right
  Pair { left: if is_rising { dark } else { light }, right: if is_rising { light } else { dark } }
}
