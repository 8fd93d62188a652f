// Generated pictures for the tests. Random bytes have no room for a note, so these are made of
// patches: some flat, some grainy, and some clipped at black or white.
import random
import ./depths { Pixel }

pub data Scene { seed: u16, patches: Int where 0 <= it <= 24, grain: Int where 0 <= it <= 40 }

pub fn Scene.pixels(self) -> List<u8> {
  var rng = random.new(@seed), pixels = List<u8>()
  for _ in 0..@patches {
    level = rng.below(296) - 20
    for _ in 0..rng.below(400) {
      is_speck = rng.below(40) == 0
      value = if is_speck { 255 * rng.below(2) } else { level + rng.below(@grain + 1) - @grain / 2 }
      pixels.push(u8(value.clamp(0, 255)))
    }
  }

  pixels
}

// The same in 16 bits. A third of its patches are near each of black and white.
pub fn Scene.deep_pixels(self) -> List<u16> {
  var rng = random.new(@seed), pixels = List<u16>()
  for _ in 0..@patches {
    choices = [rng.below(100) - 20, rng.below(65_536), 65_555 - rng.below(100)]
    level = choices[rng.below(3)]
    for _ in 0..rng.below(400) {
      is_speck = rng.below(40) == 0
      grainy = level + rng.below(@grain + 1) - @grain / 2
      value = if is_speck { 65_535 * rng.below(2) } else { grainy }
      pixels.push(u16(value.clamp(0, 65_535)))
    }
  }

  pixels
}

pub fn levels<P: Pixel>(pixels: [P]) -> List<Int> { pixels.map(pixel => pixel.level()) }

pub fn noise(seed: u16, size: Size) -> List<u8> {
  var rng = random.new(seed), bytes = List<u8>()
  for _ in 0..size { bytes.push(u8(rng.below(256))) }
  bytes
}
