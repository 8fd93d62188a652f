// What marking and restoring do to a run of pixels, one pair at a time, and why one undoes the
// other. Only claims use these words.
import ./blocks { differ_only_in_pairs, lanes, pair_at }
import ./counting { Test, count, passes }
import ./pairs { Pair, Threshold }
import ./streams { bit_at }

// The pairs before `end` are marked, each carrier with the stream's next bit, and no others are.
pub spec fn is_marking(
  marked: [u8],
  original: [u8],
  threshold: Threshold,
  stream: [u8],
  end: Int,
) -> Bool {
  differ_only_in_pairs(marked, original) and every at in 0..original.size / 2 {
    pair_at(marked, at)
      == if at < end { marked_pair(original, threshold, stream, at) } else { pair_at(original, at) }
  }
}

pub spec fn marked_pair(original: [u8], threshold: Threshold, stream: [u8], at: Int) -> Pair {
  opaque
  pair_at(original, at).marked(threshold, dealt_bit(original, threshold, :can_carry, stream, at))
}

// The bit that a pair gets, when a stream is dealt to those that pass the test.
pub spec fn dealt_bit(
  pixels: [u8],
  threshold: Threshold,
  test: Test,
  stream: [u8],
  at: Int,
) -> Bool {
  passes(pair_at(pixels, at), threshold, test)
    and bit_at(stream, count(pixels, threshold, test, at))
}

// No pixel has moved by more than half the threshold, rounded up, so none has wrapped around.
pub spec fn is_close(marked: [u8], original: [u8], threshold: Threshold) -> Bool {
  marked.size == original.size and every at in 0..original.size {
    (Int(marked[at]) - original[at]).abs() <= (threshold + 1) / 2
  }
}

pub proof fn marking_stays_close(
  marked: [u8],
  original: [u8],
  threshold: Threshold,
  stream: [u8],
  end: Int,
) {
  require is_marking(marked, original, threshold, stream, end)
  claim is_close(marked, original, threshold)

  prove every at in 0..original.size {
    (Int(marked[at]) - original[at]).abs() <= (threshold + 1) / 2
  } by {
    if at / 2 < original.size / 2 {
      unfold marked_pair(original, threshold, stream, at / 2)
      prove (Int(pair_at(marked, at / 2).left) - pair_at(original, at / 2).left).abs()
        <= (threshold + 1) / 2
      prove (Int(pair_at(marked, at / 2).right) - pair_at(original, at / 2).right).abs()
        <= (threshold + 1) / 2
      cases at % 2 == 0
    }
  }
}
