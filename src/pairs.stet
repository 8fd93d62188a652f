// Difference expansion on one pair of neighboring pixels.
//
// Marking keeps a pair's mean, rounded down, and changes its difference d = left - right. With a
// threshold t:
//
//   small      -t <= d < t        d becomes 2d + bit, so the pair carries one bit
//   large      any other d        d moves t further from 0, out of the carriers' way
//   stuck      large, but moving it would take a pixel past black or white, so it stays
//   unusable   the mean is so near black or white that the pair is left alone
//
// A stuck pair looks just like one that has moved up to the edge. So each pair that ends up there
// has a flag, which says which it is, and the flags travel with the note. Unusable pairs need none,
// because their mean gives them away. That's why a blown-out sky or a black border costs no room.
//
// The code uses only numbers of a pixel's width and choices between values, so that vectors can do
// 32 pairs at once. Its wrapping arithmetic saves the vector code from overflow checks, and the
// claims show that no pixel really wraps.
must not panic

import ./depths { Pixel }

pub type Threshold = u8 where 1 <= it <= 32

pub data Pair<P: Pixel> { left: P, right: P }

// Before marking

pub inline fn Pair.can_carry(self, threshold: Threshold) -> Bool {
  @is_usable(threshold) & @is_within(threshold)
}

pub inline fn Pair.needs_flag(self, threshold: Threshold) -> Bool {
  @is_usable(threshold) & (@headroom() < P.from_byte(2 *% threshold))
}

// The value of the pair's flag.
pub inline fn Pair.is_stuck(self, threshold: Threshold) -> Bool {
  @headroom() < P.from_byte(threshold)
}

// Only a pair that can carry a bit looks at `bit`.
pub inline fn Pair.marked(self, threshold: Threshold, bit: Bool) -> Pair<P> {
  // A small difference is doubled, and takes the bit.
  claim if @can_carry(threshold) { difference(result) == 2 * difference(self) + Int(bit) }
  claim midpoint(result) == midpoint(self)

  // No pixel moves by more than half the threshold, rounded up, so none can have wrapped around.
  claim (result.left.level() - @left.level()).abs() <= (threshold + 1) / 2
  claim (result.right.level() - @right.level()).abs() <= (threshold + 1) / 2

  gap = @gap()
  (twice, carried) = (gap.plus(gap), P.from_byte(u8(bit)))
  doubled = if @left < @right { twice.minus(carried) } else { twice.plus(carried) }
  widened = if @is_within(threshold) { doubled } else { gap.plus(P.from_byte(threshold)) }
  @with_gap(if @is_usable(threshold) & (not @is_stuck(threshold)) { widened } else { gap })
}

// After marking

pub inline fn Pair.is_carrier(self, threshold: Threshold) -> Bool {
  @is_usable(threshold) & @is_within(2 *% threshold)
}

pub inline fn Pair.has_flag(self, threshold: Threshold) -> Bool {
  @is_usable(threshold) & (@headroom() < P.from_byte(threshold))
}

// The bit that a carrier holds, which is the lowest bit of its difference.
pub inline fn Pair.bit(self) -> Bool { @left.minus(@right).is_odd() }

// `was_stuck` is the pair's flag, or false if it has none.
pub inline fn Pair.restored(self, threshold: Threshold, was_stuck: Bool) -> Pair<P> {
  gap = @gap()
  halved = gap.plus(P.from_byte(u8(@left < @right))).halved()
  narrowed = if @is_within(2 *% threshold) { halved } else { gap.minus(P.from_byte(threshold)) }
  @with_gap(if @is_usable(threshold) & (not was_stuck) { narrowed } else { gap })
}

// Someone who sees only the marked pair can tell what it holds, and can undo the marking.
pub proof fn marking_is_reversible<P: Pixel>(pair: Pair<P>, threshold: Threshold, bit: Bool) {
  spec marked = pair.marked(threshold, bit)
  claim marked.is_carrier(threshold) == pair.can_carry(threshold)
  claim marked.has_flag(threshold) == pair.needs_flag(threshold)
  claim if marked.is_carrier(threshold) { marked.bit() == bit }
  claim marked.restored(threshold, marked.has_flag(threshold) and pair.is_stuck(threshold)) == pair
}

// The claims about room count carriers and flags, so this says which pairs those are, at any
// brightness, and without the code's tricks. Nothing calls it, so it has to name the depths itself.
pub proof fn carriers_and_flags(shallow: Pair<u8>, deep: Pair<u16>, threshold: Threshold) {
  claim has_right_role(shallow, threshold) and has_right_role(deep, threshold)
}

spec fn has_right_role<P: Pixel>(pair: Pair<P>, threshold: Threshold) -> Bool {
  is_usable = could_differ_by(pair, 3 * threshold)
  could_move_twice = could_differ_by(pair, difference(pair).abs() + 2 * threshold)
  pair.can_carry(threshold) == (is_usable and is_small(pair, threshold))
    and pair.needs_flag(threshold) == (is_usable and not could_move_twice)
}

spec fn is_small<P: Pixel>(pair: Pair<P>, threshold: Threshold) -> Bool {
  -threshold <= difference(pair) < threshold
}

// Whether two pixels with this pair's mean could be this far apart, without passing black or white.
spec fn could_differ_by<P: Pixel>(pair: Pair<P>, gap: Int) -> Bool {
  darker = midpoint(pair) - gap / 2
  0 <= darker and darker + gap <= P.white().level()
}

spec fn difference<P: Pixel>(pair: Pair<P>) -> Int { pair.left.level() - pair.right.level() }
spec fn midpoint<P: Pixel>(pair: Pair<P>) -> Int { (pair.left.level() + pair.right.level()) / 2 }

// The size of the difference.
inline fn Pair.gap(self) -> P { max(@left, @right).minus(min(@left, @right)) }

inline fn Pair.mean(self) -> P { min(@left, @right).plus(@gap().halved()) }

// The widest gap that two pixels with this mean can have.
inline fn Pair.widest_gap(self) -> P {
  mean = @mean()
  to_white = P.white().minus(mean)
  if mean <= P.white().halved() {
    mean.plus(mean).plus(P.from_byte(1))
  } else {
    to_white.plus(to_white)
  }
}

// How much wider the gap could get.
inline fn Pair.headroom(self) -> P { @widest_gap().minus(@gap()) }

// Carriers take the gaps up to 2t and flagged pairs take the widest t, and the two mustn't overlap.
inline fn Pair.is_usable(self, threshold: Threshold) -> Bool {
  @widest_gap() >= P.from_byte(3 *% threshold)
}

// Whether -limit <= left - right < limit.
inline fn Pair.is_within(self, limit: u8) -> Bool {
  @gap().minus(P.from_byte(u8(@left < @right))) < P.from_byte(limit)
}

// The pair with the same mean and the same darker side, and another gap.
inline fn Pair.with_gap(self, gap: P) -> Pair<P> {
  dark = @mean().minus(gap.halved())
  light = dark.plus(gap)
  is_rising = @left < @right
  Pair { left: if is_rising { dark } else { light }, right: if is_rising { light } else { dark } }
}
