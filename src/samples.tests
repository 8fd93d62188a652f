// Generated pictures for the tests. Random bytes have no room for a note, so these are made of
// patches: some flat, some grainy, and some clipped at black or white.
import random

pub data Scene { seed: u16, patches: Int where 0 <= it <= 24, grain: Int where 0 <= it <= 40 }

pub fn Scene.pixels(self) -> List<u8> {
  var rng = random.new(@seed), pixels = List<u8>()
  for _ in 0..@patches {
    level = rng.below(296) - 20
    for _ in 0..rng.below(400) {
      is_speck = rng.below(40) == 0
      value = if is_speck { 255 * rng.below(2) } else { level + rng.below(@grain + 1) - @grain / 2 }
      pixels.push(u8(value.clamp(0, 255)))
    }
  }

  pixels
}

pub fn noise(seed: u16, size: Size) -> List<u8> {
  var rng = random.new(seed), bytes = List<u8>()
  for _ in 0..size { bytes.push(u8(rng.below(256))) }
  bytes
}
