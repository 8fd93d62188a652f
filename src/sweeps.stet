// Hides a payload in a run of pixels at one threshold, and recovers both.
//
// The carriers hold the payload, then the flags (see pairs.stet), and then zeros. Marking stops
// after the first block at which the carriers outnumber the flags by the payload's bits. Both can
// be counted in the marked pixels too, so recovery stops at the same block without being told.
import ./blocks { Block, block_count, lanes, pair_at }
import ./counting { has_room, stops_after }
import ./dealing { Collector, Dealer }
import ./depths { Pixel }
import ./marking { has_collected, is_close, is_collection, is_marking, is_restoring }
import ./pairs { Threshold }
import ./reversal { Hiding }

// How a payload of some size will be hidden: in how many blocks, and with which flags.
pub type Plan { pub readonly threshold: Threshold, pub readonly blocks: Size, flags: List<u8> }

// The plan's blocks have a carrier for every flag and every bit of the payload, and no fewer do.
// Its flags are those of these pixels.
pub spec fn Plan.is_for<P: Pixel>(self, pixels: [P], payload_size: Int) -> Bool {
  stops_after(pixels, @threshold, payload_size, @blocks)
    and is_collection(@flags, pixels, @threshold, :needs_flag, :is_stuck, lanes * @blocks)
}

// `room` is the size of the largest payload that would have fit, in bytes.
pub type Survey = fits(Plan) | too_small(room: Int)

pub simd fn survey<P: Pixel>(pixels: [P], threshold: Threshold, payload_size: Size) -> Survey {
  claim (result is :fits(_)) == has_room(pixels, threshold, payload_size)
  claim if result is :fits(plan) {
    plan.threshold == threshold and plan.is_for(pixels, payload_size)
  }

  claim if result is :too_small(room) {
    room >= 0 and every size: Int {
      if size > 0 { has_room(pixels, threshold, size) == (size <= room) }
    }
  }

  var flags = Collector.new(), spare_bits = 0, most_bits = 0
  for index in 0..block_count(pixels) {
    invariant has_collected(flags, pixels, threshold, :needs_flag, :is_stuck, lanes * index)
    invariant spare_bits == counting.spare_bits(pixels, threshold, index)
    invariant any blocks in 0..=index {
      counting.spare_bits(pixels, threshold, blocks) == most_bits
    }

    invariant every blocks in 0..=index {
      counting.spare_bits(pixels, threshold, blocks) <= most_bits
    }

    block = Block.load(pixels, index)
    carriers = block.mask(pair => pair.can_carry(threshold))
    flagged = block.mask(pair => pair.needs_flag(threshold))
    proof counting.mask_counts(carriers, pixels, threshold, :can_carry, index)
    proof counting.mask_counts(flagged, pixels, threshold, :needs_flag, index)
    proof counting.counts_only_grow(pixels, threshold, :needs_flag, lanes * index)
    if flagged != 0 {
      flags.collect(block.mask(pair => pair.is_stuck(threshold)), flagged)
    }

    spare_bits += carriers.count_ones() - flagged.count_ones()
    if spare_bits >= 8 * payload_size {
      return :fits(Plan { threshold, blocks: index + 1, flags: flags.finish() })
    }

    most_bits = max(most_bits, spare_bits)
  }

  :too_small(most_bits / 8)
}

pub spec fn Plan.hiding<P: Pixel>(self, original: [P], payload: [u8], marked: [P]) -> Hiding<P> {
  Hiding { original, payload, threshold: @threshold, blocks: @blocks, flags: @flags, marked }
}

pub simd fn hide<P: Pixel>(edit pixels: [P], plan: Plan, take payload: List<u8>) {
  require plan.blocks <= block_count(pixels)
  proved require plan.is_for(pixels, payload.size)
  claim plan.hiding(old pixels, payload, pixels).is_valid()
  claim is_close(pixels, old pixels, plan.threshold)

  threshold = plan.threshold
  payload.extend(plan.flags)
  var dealer = Dealer.new(payload)
  for index in 0..plan.blocks {
    invariant dealer.dealt == counting.count(old pixels, threshold, :can_carry, lanes * index)
    invariant is_marking(pixels, old pixels, threshold, payload, lanes * index)

    block = Block.load(pixels, index)
    prove every k in 0..lanes { block.pair(k) == pair_at(old pixels, lanes * index + k) }
    carriers = block.mask(pair => pair.can_carry(threshold))
    proof counting.mask_counts(carriers, old pixels, threshold, :can_carry, index)
    marked = block.map(dealer.deal(carriers), (pair, bit) => pair.marked(threshold, bit))
    prove every k in 0..lanes {
      marked.pair(k) == marking.marked_pair(old pixels, threshold, payload, lanes * index + k)
    }

    marked.store(edit pixels, index)
  }

  proof marking.marking_stays_close(pixels, old pixels, threshold, payload, lanes * plan.blocks)
}

// Returns the payload and restores the pixels. If they have no room for a payload of this size, it
// returns none and leaves them alone. It can't tell whether they were really marked.
pub fn recover<P: Pixel>(edit pixels: [P], threshold: Threshold, payload_size: Size) -> List<u8>? {
  claim if result is some(payload) { payload.size == payload_size } else { pixels == old pixels }

  // It undoes any hiding that leaves these pixels.
  claim every hiding: Hiding<P> {
    if hiding.led_to(old pixels, threshold, payload_size) {
      result is some(payload) and payload == hiding.payload and pixels == hiding.original
    }
  }

  found = read_stream(pixels, threshold, payload_size)
  prove every hiding: Hiding<P> {
    if hiding.led_to(pixels, threshold, payload_size) {
      found is some((_, end)) and end == hiding.blocks
    }
  } by {
    reversal.spare_bits_agree(hiding)
  }

  (stream, blocks) = try found
  restore(edit pixels, threshold, blocks, stream[payload_size..])
  prove every hiding: Hiding<P> {
    if hiding.led_to(old pixels, threshold, payload_size) {
      stream[..payload_size] == hiding.payload and pixels == hiding.original
    }
  } by {
    reversal.both_come_back(hiding, stream, pixels)
  }

  var payload = stream
  payload.truncate(payload_size)
  payload
}

// Returns all that the carriers hold, and the number of blocks that were marked.
simd fn read_stream<P: Pixel>(
  pixels: [P],
  threshold: Threshold,
  payload_size: Size,
) -> (List<u8>, Size)? {
  claim if result is some((stream, blocks)) {
    1 <= blocks <= block_count(pixels)
      and counting.marked_spare_bits(pixels, threshold, blocks) >= 8 * payload_size
      and is_collection(stream, pixels, threshold, :is_carrier, :bit, lanes * blocks)
  }

  claim every enough in 1..=block_count(pixels) {
    if counting.marked_spare_bits(pixels, threshold, enough) >= 8 * payload_size {
      result is some((_, blocks)) and blocks <= enough
    }
  }

  var stream = Collector.new(), spare_bits = 0
  for index in 0..block_count(pixels) {
    invariant has_collected(stream, pixels, threshold, :is_carrier, :bit, lanes * index)
    invariant spare_bits == counting.marked_spare_bits(pixels, threshold, index)

    // No earlier block completed the payload.
    invariant every blocks in 1..=index {
      counting.marked_spare_bits(pixels, threshold, blocks) < 8 * payload_size
    }

    block = Block.load(pixels, index)
    carriers = block.mask(pair => pair.is_carrier(threshold))
    flagged = block.mask(pair => pair.has_flag(threshold))
    proof counting.mask_counts(carriers, pixels, threshold, :is_carrier, index)
    proof counting.mask_counts(flagged, pixels, threshold, :has_flag, index)
    proof counting.counts_only_grow(pixels, threshold, :is_carrier, lanes * index)
    stream.collect(block.mask(pair => pair.bit()), carriers)

    spare_bits += carriers.count_ones() - flagged.count_ones()
    if spare_bits >= 8 * payload_size { return (stream.finish(), index + 1) }
  }

  none
}

simd fn restore<P: Pixel>(edit pixels: [P], threshold: Threshold, blocks: Size, flags: [u8]) {
  require blocks <= block_count(pixels)
  claim is_restoring(pixels, old pixels, threshold, flags, lanes * blocks)

  var dealer = Dealer.new(flags)
  for index in 0..blocks {
    invariant dealer.dealt == counting.count(old pixels, threshold, :has_flag, lanes * index)
    invariant is_restoring(pixels, old pixels, threshold, flags, lanes * index)

    block = Block.load(pixels, index)
    flagged = block.mask(pair => pair.has_flag(threshold))
    proof counting.mask_counts(flagged, old pixels, threshold, :has_flag, index)
    stuck = if flagged == 0 { 0 } else { dealer.deal(flagged) }
    restored = block.map(stuck, (pair, was_stuck) => pair.restored(threshold, was_stuck))
    prove every k in 0..lanes {
      restored.pair(k) == marking.restored_pair(old pixels, threshold, flags, lanes * index + k)
    }

    restored.store(edit pixels, index)
  }
}
