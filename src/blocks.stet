// Walks over pixels in blocks of 32 pairs, which are split into a vector of left pixels and a
// vector of right ones. An odd pixel at the end has no partner, and is left out.
import masks
import ./depths { Pixel }
import ./pairs { Pair }

pub const lanes = 32
pub const block_size = 2 * lanes

pub type Block<P: Pixel> { left: [P; lanes], right: [P; lanes] }

pub fn block_count<P: Pixel>(pixels: [P]) -> Size { (pixels.size / 2).ceil_div(lanes) }

// The pair with this number. Those past the end are black.
pub spec fn pair_at<P: Pixel>(pixels: [P], at: Int) -> Pair<P> {
  if at < 0 or at >= pixels.size / 2 { return Pair { left: P.black(), right: P.black() } }
  Pair { left: pixels[2 * at], right: pixels[2 * at + 1] }
}

// They have the same size, and the same odd pixel at the end if there is one.
pub spec fn differ_only_in_pairs<P: Pixel>(a: [P], b: [P]) -> Bool {
  a.size == b.size and (a.size % 2 == 0 or a[a.size - 1] == b[a.size - 1])
}

pub spec fn Block.pair(self, lane: Int) -> Pair<P> {
  require 0 <= lane < lanes

  Pair { left: @left[lane], right: @right[lane] }
}

// A short last block is filled up with black pairs, which no threshold uses.
pub inline fn Block.load(pixels: [P], index: Size) -> Block<P> {
  claim every k in 0..lanes { result.pair(k) == pair_at(pixels, lanes * index + k) }

  at = index * block_size
  if at + block_size <= pixels.size { return split(pixels[at..at + block_size]) }

  tail = pixels[at..pixels.size.round_down(2)]
  var padded = [P.black(); block_size]
  padded[..tail.size].copy_from(tail)
  split(padded)
}

pub inline fn Block.store(self, edit pixels: [P], index: Size) {
  claim differ_only_in_pairs(pixels, old pixels)
  claim every at in 0..pixels.size / 2 {
    lane = at - lanes * index
    pair_at(pixels, at) == if 0 <= lane < lanes { @pair(lane) } else { pair_at(old pixels, at) }
  }

  at = index * block_size
  if at + block_size <= pixels.size { return @interleave(edit pixels[at..at + block_size]) }

  var padded = [P.black(); block_size]
  @interleave(edit padded)
  end = pixels.size.round_down(2)
  pixels[at..end].copy_from(padded[..end - at])
}

// Returns a mask with a 1 for each pair that passes the test.
pub inline fn Block.mask(self, test: fn(Pair<P>) -> Bool) -> u32 {
  claim every k in 0..lanes { has_bit32(result, k) == test(@pair(k)) }

  masks.bitmask_x32(k => test(Pair { left: @left[k], right: @right[k] }))
}

// Changes every pair. `change` also gets that pair's bit of `bits`.
pub inline fn Block.map(self, bits: u32, change: fn(Pair<P>, Bool) -> Pair<P>) -> Block<P> {
  claim every k in 0..lanes { result.pair(k) == change(@pair(k), has_bit32(bits, k)) }

  var left = [P.black(); lanes], right = [P.black(); lanes]
  for k in 0..lanes {
    changed = change(Pair { left: @left[k], right: @right[k] }, ((bits >> k) & 1) == 1)
    left[k] = changed.left
    right[k] = changed.right
  }

  Block { left, right }
}

inline fn split<P: Pixel>(pixels: [P]) -> Block<P> {
  require pixels.size == block_size
  claim every k in 0..lanes { result.pair(k) == pair_at(pixels, k) }

  var left = [P.black(); lanes], right = [P.black(); lanes]
  for k in 0..lanes {
    left[k] = pixels[2 * k]
    right[k] = pixels[2 * k + 1]
  }

  Block { left, right }
}

inline fn Block.interleave(self, edit pixels: [P]) {
  require pixels.size == block_size
  claim every k in 0..lanes { pair_at(pixels, k) == @pair(k) }

  for k in 0..lanes {
    pixels[2 * k] = @left[k]
    pixels[2 * k + 1] = @right[k]
  }
}
