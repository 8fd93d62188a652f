// A slow and obvious version of marking, which works on one pair at a time with whole numbers. It
// calls none of the program's code, so that the two can't share a slip. `white` is 255 or 65535.

pub fn to_bits(bytes: [u8]) -> List<Int> {
  List.filled_by(8 * bytes.size, at => (Int(bytes[at / 8]) >> (at % 8)) & 1)
}

fn pixels_of(mean: Int, difference: Int) -> (Int, Int) {
  (mean + (difference + 1).floor_div(2), mean - difference.floor_div(2))
}

fn is_in_range(mean: Int, difference: Int, white: Int) -> Bool {
  (left, right) = pixels_of(mean, difference)
  0 <= left <= white and 0 <= right <= white
}

type Role = unusable | carrier | moves | moves_to_edge | stuck

fn role(mean: Int, difference: Int, threshold: Int, white: Int) -> Role {
  if not is_in_range(mean, 3 * threshold, white) { return :unusable }
  if -threshold <= difference < threshold { return :carrier }
  step = difference.sign() * threshold
  if not is_in_range(mean, difference + step, white) { return :stuck }
  if is_in_range(mean, difference + 2 * step, white) { :moves } else { :moves_to_edge }
}

fn mean_and_difference(pixels: [Int], pair: Int) -> (Int, Int) {
  (left, right) = (pixels[2 * pair], pixels[2 * pair + 1])
  ((left + right) / 2, left - right)
}

// Returns the marked pixels, or none if the payload doesn't fit.
pub fn hidden(pixels: [Int], white: Int, threshold: Int, payload: [u8]) -> List<Int>? {
  var stream = to_bits(payload), carriers = 0
  for pair in 0..pixels.size / 2 {
    (mean, difference) = mean_and_difference(pixels, pair)
    match role(mean, difference, threshold, white) {
      :carrier => carriers += 1
      :stuck => stream.push(1)
      :moves_to_edge => stream.push(0)
      :unusable | :moves => {}
    }

    ends_block = (pair + 1) % 32 == 0 or pair + 1 == pixels.size / 2
    if ends_block and carriers >= stream.size {
      return marked(pixels, white, threshold, pair + 1, stream)
    }
  }

  none
}

fn marked(pixels: [Int], white: Int, threshold: Int, pairs: Int, stream: [Int]) -> List<Int> {
  var out = copy pixels, used = 0
  for pair in 0..pairs {
    (mean, difference) = mean_and_difference(pixels, pair)
    changed = match role(mean, difference, threshold, white) {
      :carrier => {
        used += 1
        2 * difference + (stream.get(used - 1) else 0)
      }
      :moves | :moves_to_edge => difference + difference.sign() * threshold
      :unusable | :stuck => difference
    }

    if not is_in_range(mean, changed, white) { panic("a pixel would wrap around") }
    (left, right) = pixels_of(mean, changed)
    out[2 * pair] = left
    out[2 * pair + 1] = right
  }

  out
}

// Returns the first threshold at which a note fits beside the 16 bytes of bookkeeping.
pub fn gentlest_threshold(pixels: [Int], white: Int, note_size: Size) -> Int? {
  if pixels.size < 128 { return none }
  payload = List.filled(16 + note_size, u8(0))
  for threshold in [1, 2, 3, 4, 6, 8, 12, 16, 24, 32] {
    if hidden(pixels[128..], white, threshold, payload) is not none { return threshold }
  }

  none
}
