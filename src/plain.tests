// A slow and obvious version of marking, which works on one pair at a time with whole numbers. It
// calls none of the program's code, so that the two can't share a slip.

pub fn to_bits(bytes: [u8]) -> List<Int> {
  List.filled_by(8 * bytes.size, at => (Int(bytes[at / 8]) >> (at % 8)) & 1)
}

fn pixels_of(mean: Int, difference: Int) -> (Int, Int) {
  (mean + (difference + 1).floor_div(2), mean - difference.floor_div(2))
}

fn is_in_range(mean: Int, difference: Int) -> Bool {
  (left, right) = pixels_of(mean, difference)
  0 <= left <= 255 and 0 <= right <= 255
}

type Role = unusable | carrier | moves | moves_to_edge | stuck

fn role(mean: Int, difference: Int, threshold: Int) -> Role {
  if not is_in_range(mean, 3 * threshold) { return :unusable }
  if -threshold <= difference < threshold { return :carrier }
  step = difference.sign() * threshold
  if not is_in_range(mean, difference + step) { return :stuck }
  if is_in_range(mean, difference + 2 * step) { :moves } else { :moves_to_edge }
}

fn mean_and_difference(pixels: [u8], pair: Int) -> (Int, Int) {
  (left, right) = (Int(pixels[2 * pair]), Int(pixels[2 * pair + 1]))
  ((left + right) / 2, left - right)
}

// Returns the marked pixels, or none if the payload doesn't fit.
pub fn hidden(pixels: [u8], threshold: Int, payload: [u8]) -> List<u8>? {
  var stream = to_bits(payload), carriers = 0
  for pair in 0..pixels.size / 2 {
    (mean, difference) = mean_and_difference(pixels, pair)
    match role(mean, difference, threshold) {
      :carrier => carriers += 1
      :stuck => stream.push(1)
      :moves_to_edge => stream.push(0)
      :unusable | :moves => {}
    }

    ends_block = (pair + 1) % 32 == 0 or pair + 1 == pixels.size / 2
    if ends_block and carriers >= stream.size { return marked(pixels, threshold, pair + 1, stream) }
  }

  none
}

fn marked(pixels: [u8], threshold: Int, pairs: Int, stream: [Int]) -> List<u8> {
  var out = copy pixels, used = 0
  for pair in 0..pairs {
    (mean, difference) = mean_and_difference(pixels, pair)
    changed = match role(mean, difference, threshold) {
      :carrier => {
        used += 1
        2 * difference + (stream.get(used - 1) else 0)
      }
      :moves | :moves_to_edge => difference + difference.sign() * threshold
      :unusable | :stuck => difference
    }

    // These conversions panic if a pixel would wrap around.
    (left, right) = pixels_of(mean, changed)
    out[2 * pair] = u8(left)
    out[2 * pair + 1] = u8(right)
  }

  out
}

// Returns the first threshold at which a note fits beside the 16 bytes of bookkeeping.
pub fn gentlest_threshold(pixels: [u8], note_size: Size) -> Int? {
  if pixels.size < 128 { return none }
  payload = List.filled(16 + note_size, u8(0))
  for threshold in [1, 2, 3, 4, 6, 8, 12, 16, 24, 32] {
    if hidden(pixels[128..], threshold, payload) is not none { return threshold }
  }

  none
}
