// Turns a TIFF's samples into pixels with zero as black, and back again.
must not panic

import ./depths { Pixel }
import ./directories { Order }

pub trait Sample: Pixel {
  const size: Size

  // These take the sample's number, and not where it starts.
  load(bytes: [u8], index: Size, order: Order) -> Self
    require Self.size * (index + 1) <= bytes.size

  store(self, edit bytes: [u8], index: Size, order: Order)
    require Self.size * (index + 1) <= bytes.size
}

u8 is Sample {
  size = 1
  inline fn load(bytes: [u8], index: Size, _order: Order) -> u8 { bytes[index] }
  inline fn store(self, edit bytes: [u8], index: Size, _order: Order) { bytes[index] = self }
}

u16 is Sample {
  size = 2
  inline fn load(bytes: [u8], index: Size, order: Order) -> u16 { order.load_u16(bytes, 2 * index) }

  inline fn store(self, edit bytes: [u8], index: Size, order: Order) {
    bytes.store_le16(2 * index, if order is :little_endian { self } else { @swap_bytes() })
  }
}

pub data Encoding { order: Order, zero_is_white: Bool }

pub fn Encoding.decode<P: Sample>(self, bytes: [u8]) -> List<P> {
  List.filled_by(bytes.size / P.size, index => @flipped(P.load(bytes, index, @order)))
}

pub fn Encoding.encode<P: Sample>(self, pixels: [P]) -> List<u8> {
  var bytes = List.filled(P.size * pixels.size, u8(0))
  for index, pixel in pixels { @flipped(pixel).store(edit bytes, index, @order) }
  bytes
}

// Turns a sample into a brightness, or a brightness into a sample.
inline fn Encoding.flipped<P: Pixel>(self, value: P) -> P {
  if @zero_is_white { P.white().minus(value) } else { value }
}
