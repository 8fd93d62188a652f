// Walks over pixels in blocks of 32 pairs, which are split into a vector of left pixels and a
// vector of right ones. An odd pixel at the end has no partner, and is left out.
import masks
import ./pairs { Pair }

pub const lanes = 32
pub const block_size = 2 * lanes

pub type Block { left: [u8; lanes], right: [u8; lanes] }

pub fn block_count(pixels: [u8]) -> Size { (pixels.size / 2).ceil_div(lanes) }

// The pair with this number. Those past the end are black.
pub spec fn pair_at(pixels: [u8], at: Int) -> Pair<u8> {
  if at < 0 or at >= pixels.size / 2 { return Pair { left: 0, right: 0 } }
  Pair { left: pixels[2 * at], right: pixels[2 * at + 1] }
}

// They have the same size, and the same odd pixel at the end if there is one.
pub spec fn differ_only_in_pairs(a: [u8], b: [u8]) -> Bool {
  a.size == b.size and (a.size % 2 == 0 or a[a.size - 1] == b[a.size - 1])
}

pub spec fn Block.pair(self, lane: Int) -> Pair<u8> {
  require 0 <= lane < lanes

  Pair { left: @left[lane], right: @right[lane] }
}

// A short last block is filled up with black pairs, which no threshold uses.
pub inline fn Block.load(pixels: [u8], index: Size) -> Block {
  claim every k in 0..lanes { result.pair(k) == pair_at(pixels, lanes * index + k) }

  at = index * block_size
  if at + block_size <= pixels.size { return split(pixels[at..at + block_size]) }

  tail = pixels[at..pixels.size.round_down(2)]
  var padded = [u8(0); block_size]
  padded[..tail.size].copy_from(tail)
  split(padded)
}

pub inline fn Block.store(self, edit pixels: [u8], index: Size) {
  claim differ_only_in_pairs(pixels, old pixels)
  claim every at in 0..pixels.size / 2 {
    lane = at - lanes * index
    pair_at(pixels, at) == if 0 <= lane < lanes { @pair(lane) } else { pair_at(old pixels, at) }
  }

  at = index * block_size
  if at + block_size <= pixels.size { return @interleave(edit pixels[at..at + block_size]) }

  var padded = [u8(0); block_size]
  @interleave(edit padded)
  end = pixels.size.round_down(2)
  pixels[at..end].copy_from(padded[..end - at])
}

// Returns a mask with a 1 for each pair that passes the test.
pub inline fn Block.mask(self, test: fn(Pair<u8>) -> Bool) -> u32 {
  claim every k in 0..lanes { has_bit32(result, k) == test(@pair(k)) }

  masks.bitmask_x32(k => test(Pair { left: @left[k], right: @right[k] }))
}

// Changes every pair. `change` also gets that pair's bit of `bits`.
pub inline fn Block.map(self, bits: u32, change: fn(Pair<u8>, Bool) -> Pair<u8>) -> Block {
  claim every k in 0..lanes { result.pair(k) == change(@pair(k), has_bit32(bits, k)) }

  var left = [u8(0); lanes], right = [u8(0); lanes]
  for k in 0..lanes {
    changed = change(Pair { left: @left[k], right: @right[k] }, ((bits >> k) & 1) == 1)
    left[k] = changed.left
    right[k] = changed.right
  }

  Block { left, right }
}

inline fn split(pixels: [u8]) -> Block {
  require pixels.size == block_size
  claim every k in 0..lanes { result.pair(k) == pair_at(pixels, k) }

  var left = [u8(0); lanes], right = [u8(0); lanes]
  for k in 0..lanes {
    left[k] = pixels[2 * k]
    right[k] = pixels[2 * k + 1]
  }

  Block { left, right }
}

inline fn Block.interleave(self, edit pixels: [u8]) {
  require pixels.size == block_size
  claim every k in 0..lanes { pair_at(pixels, k) == @pair(k) }

  for k in 0..lanes {
    pixels[2 * k] = @left[k]
    pixels[2 * k + 1] = @right[k]
  }
}
