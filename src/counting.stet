// What it means for a payload to fit, counted one pair at a time. Only claims use these words.
import ./blocks { lanes, pair_at }
import ./depths { Pixel }
import ./pairs { Pair, Threshold }
import ./streams { ones_below }

// Whether marking could stop after some block, with a carrier for every flag and payload bit.
pub spec fn has_room<P: Pixel>(pixels: [P], threshold: Threshold, payload_size: Int) -> Bool {
  any blocks in 1..=blocks_in(pixels) { spare_bits(pixels, threshold, blocks) >= 8 * payload_size }
}

// Whether this is the fewest blocks that have room.
pub spec fn stops_after<P: Pixel>(
  pixels: [P],
  threshold: Threshold,
  payload_size: Int,
  blocks: Int,
) -> Bool {
  1 <= blocks <= blocks_in(pixels)
    and spare_bits(pixels, threshold, blocks) >= 8 * payload_size
    and every fewer in 1..blocks { spare_bits(pixels, threshold, fewer) < 8 * payload_size }
}

pub spec fn blocks_in<P: Pixel>(pixels: [P]) -> Int { (pixels.size / 2 + lanes - 1) / lanes }

// The carriers in the first blocks that their flags don't use up.
pub spec fn spare_bits<P: Pixel>(pixels: [P], threshold: Threshold, blocks: Int) -> Int {
  count(pixels, threshold, :can_carry, lanes * blocks)
    - count(pixels, threshold, :needs_flag, lanes * blocks)
}

// The same, as counted in marked pixels.
pub spec fn marked_spare_bits<P: Pixel>(marked: [P], threshold: Threshold, blocks: Int) -> Int {
  count(marked, threshold, :is_carrier, lanes * blocks)
    - count(marked, threshold, :has_flag, lanes * blocks)
}

// The tests of pairs.stet, by name, so that one definition or lemma serves them all.
pub spec type Test = can_carry | needs_flag | is_stuck | is_carrier | has_flag | bit

pub spec fn passes<P: Pixel>(pair: Pair<P>, threshold: Threshold, test: Test) -> Bool {
  opaque
  match test {
    :can_carry => pair.can_carry(threshold)
    :needs_flag => pair.needs_flag(threshold)
    :is_stuck => pair.is_stuck(threshold)
    :is_carrier => pair.is_carrier(threshold)
    :has_flag => pair.has_flag(threshold)
    :bit => pair.bit()
  }
}

// How many of the pairs before `end` pass the test.
pub spec fn count<P: Pixel>(pixels: [P], threshold: Threshold, test: Test, end: Int) -> Int {
  claim 0 <= result <= max(end, 0)

  if end <= 0 { return 0 }
  count(pixels, threshold, test, end - 1) + Int(passes(pair_at(pixels, end - 1), threshold, test))
}

// Whether a mask has the test's answers for the block with this index.
pub spec fn is_mask<P: Pixel>(
  mask: u32,
  pixels: [P],
  threshold: Threshold,
  test: Test,
  index: Int,
) -> Bool {
  every k in 0..lanes {
    has_bit32(mask, k) == passes(pair_at(pixels, lanes * index + k), threshold, test)
  }
}

// Counting a mask's ones is counting its block's pairs.
pub proof fn mask_counts<P: Pixel>(
  mask: u32,
  pixels: [P],
  threshold: Threshold,
  test: Test,
  index: Int,
) {
  spec first = lanes * index
  spec before = count(pixels, threshold, test, first)

  require index >= 0, is_mask(mask, pixels, threshold, test, index)

  claim count(pixels, threshold, test, lanes * (index + 1)) == before + mask.count_ones()
  claim every at in first..first + lanes {
    count(pixels, threshold, test, at) == before + ones_below(mask, at - first)
  }

  prove every at in first..first + lanes + 1 {
    count(pixels, threshold, test, at) == before + ones_below(mask, at - first)
  }
}

pub proof fn counts_only_grow<P: Pixel>(pixels: [P], threshold: Threshold, test: Test, end: Int) {
  claim every at in 0..end {
    if passes(pair_at(pixels, at), threshold, test) {
      count(pixels, threshold, test, at) < count(pixels, threshold, test, end)
    }
  }

  if end > 0 { counts_only_grow(pixels, threshold, test, end - 1) }
}
