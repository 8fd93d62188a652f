// Turns a TIFF's samples into pixels with zero as black, and back again.
must not panic

import ./depths { Pixel }
import ./directories { Order }

pub trait Sample: Pixel {
  const size: Size

  // These take the sample's number, and not where it starts.
  load(bytes: [u8], index: Size, order: Order) -> Self
    require Self.size * (index + 1) <= bytes.size

  store(self, edit bytes: [u8], index: Size, order: Order)
    require Self.size * (index + 1) <= bytes.size
}

u8 is Sample {
  size = 1
  inline fn load(bytes: [u8], index: Size, _order: Order) -> u8 { bytes[index] }
  inline fn store(self, edit bytes: [u8], index: Size, _order: Order) { bytes[index] = self }
}

u16 is Sample {
  size = 2
  inline fn load(bytes: [u8], index: Size, order: Order) -> u16 { order.load_u16(bytes, 2 * index) }

  inline fn store(self, edit bytes: [u8], index: Size, order: Order) {
    bytes.store_le16(2 * index, if order is :little_endian { self } else { @swap_bytes() })
  }
}

pub data Encoding { order: Order, zero_is_white: Bool }

pub fn Encoding.decode<P: Sample>(self, bytes: [u8]) -> List<P> {
  claim result == @pixels_in<P>(bytes)

  List.filled_by(bytes.size / P.size, index => @flipped(P.load(bytes, index, @order)))
}

pub fn Encoding.encode<P: Sample>(self, pixels: [P]) -> List<u8> {
  claim result.size == P.size * pixels.size and @pixels_in<P>(result) == pixels

  var bytes = List.filled(P.size * pixels.size, u8(0))
  for index, pixel in pixels {
    invariant every k in 0..index { P.load(bytes, k, @order) == @flipped(pixels[k]) }

    @flipped(pixel).store(edit bytes, index, @order)
  }

  bytes
}

// Turns a sample into a brightness, or a brightness into a sample.
inline fn Encoding.flipped<P: Pixel>(self, value: P) -> P {
  if @zero_is_white { P.white().minus(value) } else { value }
}

pub spec fn Encoding.pixels_in<P: Sample>(self, bytes: [u8]) -> [P] {
  require bytes.size <= Size.max_items()

  range_list(0, bytes.size / P.size).map(index => @flipped(P.load(bytes, index, @order)))
}

// There's only one way to write any pixels.
pub proof fn same_pixels_are_same_bytes<P: Sample>(encoding: Encoding, a: [u8], b: [u8]) {
  require a.size == b.size <= Size.max_items(), a.size % P.size == 0
  require encoding.pixels_in<P>(a) == encoding.pixels_in<P>(b)
  claim a == b

  prove every at in 0..a.size { a[at] == b[at] } by {
    prove encoding.pixels_in<P>(a)[at / P.size] == encoding.pixels_in<P>(b)[at / P.size]
  }
}
