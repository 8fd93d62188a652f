// What marking and restoring do to a run of pixels, one pair at a time. Only claims use these
// words, and reversal.stet uses them to say why restoring undoes marking.
import ./blocks { differ_only_in_pairs, lanes, pair_at }
import ./counting { Test, count, passes }
import ./dealing { Collector }
import ./depths { Pixel }
import ./pairs { Pair, Threshold }
import ./streams { bit_at }

// The pairs before `end` are marked, each carrier with the stream's next bit, and no others are.
pub spec fn is_marking<P: Pixel>(
  marked: [P],
  original: [P],
  threshold: Threshold,
  stream: [u8],
  end: Int,
) -> Bool {
  differ_only_in_pairs(marked, original) and every at in 0..original.size / 2 {
    pair_at(marked, at)
      == if at < end { marked_pair(original, threshold, stream, at) } else { pair_at(original, at) }
  }
}

pub spec fn marked_pair<P: Pixel>(
  original: [P],
  threshold: Threshold,
  stream: [u8],
  at: Int,
) -> Pair<P> {
  opaque
  pair_at(original, at).marked(threshold, dealt_bit(original, threshold, :can_carry, stream, at))
}

// The pairs before `end` are restored, each flagged one with the next flag, and no others are.
pub spec fn is_restoring<P: Pixel>(
  restored: [P],
  marked: [P],
  threshold: Threshold,
  flags: [u8],
  end: Int,
) -> Bool {
  differ_only_in_pairs(restored, marked) and every at in 0..marked.size / 2 {
    pair_at(restored, at)
      == if at < end { restored_pair(marked, threshold, flags, at) } else { pair_at(marked, at) }
  }
}

pub spec fn restored_pair<P: Pixel>(
  marked: [P],
  threshold: Threshold,
  flags: [u8],
  at: Int,
) -> Pair<P> {
  opaque
  pair_at(marked, at).restored(threshold, dealt_bit(marked, threshold, :has_flag, flags, at))
}

// Whether the stream starts with a bit for each `selected` pair before `end`, which is its `value`.
pub spec fn is_collection<P: Pixel>(
  stream: [u8],
  pixels: [P],
  threshold: Threshold,
  selected: Test,
  value: Test,
  end: Int,
) -> Bool {
  count(pixels, threshold, selected, end) <= 8 * stream.size and every at in 0..end {
    if passes(pair_at(pixels, at), threshold, selected) {
      bit_at(stream, count(pixels, threshold, selected, at))
        == passes(pair_at(pixels, at), threshold, value)
    }
  }
}

// The same, of a collector that holds nothing else.
pub spec fn has_collected<P: Pixel>(
  collector: Collector,
  pixels: [P],
  threshold: Threshold,
  selected: Test,
  value: Test,
  end: Int,
) -> Bool {
  count(pixels, threshold, selected, end) == collector.size() and every at in 0..end {
    if passes(pair_at(pixels, at), threshold, selected) {
      collector.bit(count(pixels, threshold, selected, at))
        == passes(pair_at(pixels, at), threshold, value)
    }
  }
}

// The bit that a pair gets, when a stream is dealt to those that pass the test.
pub spec fn dealt_bit<P: Pixel>(
  pixels: [P],
  threshold: Threshold,
  test: Test,
  stream: [u8],
  at: Int,
) -> Bool {
  passes(pair_at(pixels, at), threshold, test)
    and bit_at(stream, count(pixels, threshold, test, at))
}

// No pixel has moved by more than half the threshold, rounded up, so none has wrapped around.
pub spec fn is_close<P: Pixel>(marked: [P], original: [P], threshold: Threshold) -> Bool {
  marked.size == original.size and every at in 0..original.size {
    (marked[at].level() - original[at].level()).abs() <= (threshold + 1) / 2
  }
}

pub proof fn marking_stays_close<P: Pixel>(
  marked: [P],
  original: [P],
  threshold: Threshold,
  stream: [u8],
  end: Int,
) {
  require is_marking(marked, original, threshold, stream, end)
  claim is_close(marked, original, threshold)
}
