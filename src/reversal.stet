// Why the marked pixels alone give back the payload and the original ones. Nothing here is built.
import ./blocks { lanes, pair_at }
import ./counting { count, marked_spare_bits, passes, spare_bits, stops_after }
import ./depths { Pixel }
import ./marking { dealt_bit, is_collection, is_marking, is_restoring, restored_pair }
import ./pairs { Threshold }
import ./streams { bit_at }

// All that went into one call of `hide`, and what came out.
pub spec data Hiding<P: Pixel> {
  original: List<P>,
  payload: List<u8>,
  threshold: Threshold,
  blocks: Int,
  flags: List<u8>,
  marked: List<P>,
}

pub spec fn Hiding.is_valid(self) -> Bool {
  stops_after(@original, @threshold, @payload.size, @blocks)
    and @has_flags(@flags)
    and is_marking(@marked, @original, @threshold, @stream(), @end())
}

// Whether it agrees with all that `recover` is told.
pub spec fn Hiding.led_to(self, marked: [P], threshold: Threshold, payload_size: Int) -> Bool {
  @is_valid() and @marked == marked and @threshold == threshold and @payload.size == payload_size
}

spec fn Hiding.stream(self) -> [u8] { @payload + @flags }
spec fn Hiding.end(self) -> Int { lanes * @blocks }

spec fn Hiding.has_flags(self, flags: [u8]) -> Bool {
  is_collection(flags, @original, @threshold, :needs_flag, :is_stuck, @end())
}

spec fn Hiding.reads_as(self, found: [u8]) -> Bool {
  is_collection(found, @marked, @threshold, :is_carrier, :bit, @end())
}

// Both sides count the same spare bits, so they stop at the same block.
pub proof fn spare_bits_agree<P: Pixel>(hiding: Hiding<P>) {
  require hiding.is_valid()
  claim every blocks in 1..=hiding.blocks {
    marked_spare_bits(hiding.marked, hiding.threshold, blocks)
      == spare_bits(hiding.original, hiding.threshold, blocks)
  } by {
    counts_agree(hiding, lanes * blocks)
  }
}

// The carriers' bits start with the payload, and the rest of them restore the original.
pub proof fn both_come_back<P: Pixel>(hiding: Hiding<P>, found: [u8], restored: [P]) {
  spec size = hiding.payload.size

  require hiding.is_valid(), hiding.reads_as(found), size <= found.size
  require is_restoring(restored, hiding.marked, hiding.threshold, found[size..], hiding.end())

  claim found[..size] == hiding.payload and restored == hiding.original

  Hiding { original, payload, threshold, flags, .. } = hiding
  counts_agree(hiding, hiding.end())
  stream_comes_back(hiding, found, hiding.end())
  streams.same_bits_are_same_bytes(found, hiding.stream(), size)

  // The plan had a carrier for every flag, so all of them follow the payload.
  prove every at in 0..count(original, threshold, :needs_flag, hiding.end()) {
    bit_at(found[size..], at) == bit_at(flags, at)
  }

  counting.counts_only_grow(original, threshold, :needs_flag, hiding.end())
  pixels_come_back(hiding, found[size..], restored)
}

proof fn pair_shows_its_role<P: Pixel>(hiding: Hiding<P>, at: Int) {
  spec threshold = hiding.threshold
  spec before = pair_at(hiding.original, at)
  spec after = pair_at(hiding.marked, at)
  spec bit = dealt_bit(hiding.original, threshold, :can_carry, hiding.stream(), at)

  require hiding.is_valid(), 0 <= at < hiding.end()

  claim passes(after, threshold, :is_carrier) == passes(before, threshold, :can_carry)
  claim passes(after, threshold, :has_flag) == passes(before, threshold, :needs_flag)
  claim if passes(after, threshold, :is_carrier) { passes(after, threshold, :bit) == bit }

  // This holds for the black pairs past the end too, since marking leaves those alone.
  prove after == before.marked(threshold, bit)
  pairs.marking_is_reversible(before, threshold, bit)
}

proof fn counts_agree<P: Pixel>(hiding: Hiding<P>, end: Int) {
  spec threshold = hiding.threshold

  require hiding.is_valid(), end <= hiding.end()

  claim count(hiding.marked, threshold, :is_carrier, end)
    == count(hiding.original, threshold, :can_carry, end)
  claim count(hiding.marked, threshold, :has_flag, end)
    == count(hiding.original, threshold, :needs_flag, end)

  if end > 0 {
    counts_agree(hiding, end - 1)
    pair_shows_its_role(hiding, end - 1)
  }
}

proof fn stream_comes_back<P: Pixel>(hiding: Hiding<P>, found: [u8], end: Int) {
  require hiding.is_valid(), hiding.reads_as(found), end <= hiding.end()
  claim every at in 0..count(hiding.original, hiding.threshold, :can_carry, end) {
    bit_at(found, at) == bit_at(hiding.stream(), at)
  }

  if end > 0 {
    stream_comes_back(hiding, found, end - 1)
    counts_agree(hiding, end - 1)
    pair_shows_its_role(hiding, end - 1)
  }
}

proof fn pair_comes_back<P: Pixel>(hiding: Hiding<P>, flags: [u8], at: Int) {
  require hiding.is_valid(),
    hiding.has_flags(flags),
    0 <= at < min(hiding.end(), hiding.original.size / 2)
  claim restored_pair(hiding.marked, hiding.threshold, flags, at) == pair_at(hiding.original, at)

  Hiding { original, threshold, marked, .. } = hiding
  counts_agree(hiding, at)
  pair_shows_its_role(hiding, at)
  before = pair_at(original, at)
  bit = dealt_bit(original, threshold, :can_carry, hiding.stream(), at)
  prove pair_at(marked, at) == before.marked(threshold, bit)
  pairs.marking_is_reversible(before, threshold, bit)
}

proof fn pixels_come_back<P: Pixel>(hiding: Hiding<P>, flags: [u8], restored: [P]) {
  require hiding.is_valid(), hiding.has_flags(flags)
  require is_restoring(restored, hiding.marked, hiding.threshold, flags, hiding.end())
  claim restored == hiding.original

  prove every at in 0..restored.size / 2 {
    pair_at(restored, at) == pair_at(hiding.original, at)
  } by {
    if at < hiding.end() { pair_comes_back(hiding, flags, at) }
  }
}
