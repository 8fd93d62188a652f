// A pixel is a brightness of 8 or 16 bits, with zero as black. Marking is written once for both, in
// terms of these operations, and each depth keeps vector lanes of its own width.
import crc

const piece_size = 4096

pub trait Pixel: Plain + Ordered {
  black() -> Self
  white() -> Self
  from_byte(byte: u8) -> Self
  level(self) -> Int

  // These two wrap around.
  plus(self, other: Self) -> Self
  minus(self, other: Self) -> Self

  halved(self) -> Self
  is_odd(self) -> Bool

  // The bytes that stand for these pixels in a checksum, whatever file they came from.
  spec bytes_of(pixels: [Self]) -> [u8]

  // Continues a CRC-32 over those bytes.
  crc32(sum: u32, pixels: [Self]) -> u32
    claim result == crc.crc32_of(sum, Self.bytes_of(pixels))
}

u8 is Pixel {
  inline fn black() -> u8 { 0 }
  inline fn white() -> u8 { 255 }
  inline fn from_byte(byte: u8) -> u8 { byte }
  inline fn level(self) -> Int { self }
  inline fn plus(self, other: u8) -> u8 { self +% other }
  inline fn minus(self, other: u8) -> u8 { self -% other }
  inline fn halved(self) -> u8 { self >> 1 }
  inline fn is_odd(self) -> Bool { (self & 1) == 1 }
  spec fn bytes_of(pixels: [u8]) -> [u8] { pixels }
  fn crc32(sum: u32, pixels: [u8]) -> u32 { crc.crc32(sum, pixels) }
}

u16 is Pixel {
  inline fn black() -> u16 { 0 }
  inline fn white() -> u16 { 65_535 }
  inline fn from_byte(byte: u8) -> u16 { byte }
  inline fn level(self) -> Int { self }
  inline fn plus(self, other: u16) -> u16 { self +% other }
  inline fn minus(self, other: u16) -> u16 { self -% other }
  inline fn halved(self) -> u16 { self >> 1 }
  inline fn is_odd(self) -> Bool { (self & 1) == 1 }

  // The low byte comes first.
  spec fn bytes_of(pixels: [u16]) -> [u8] {
    range_list(0, 2 * pixels.size).map(at => pixels[at / 2].le_bytes()[at % 2])
  }

  // It goes a piece at a time, so that it needs no copy of the picture.
  fn crc32(sum: u32, pixels: [u16]) -> u32 {
    claim result == crc.crc32_of(sum, u16.bytes_of(pixels))

    spec all = u16.bytes_of(pixels)
    var so_far = sum, done: Size = 0, bytes = [u8(0); 2 * piece_size]
    while done < pixels.size {
      invariant done <= pixels.size and so_far == crc.crc32_of(sum, all[..2 * done])

      count = min(piece_size, pixels.size - done)
      for at in 0..count {
        invariant every k in 0..2 * at { bytes[k] == all[2 * done + k] }

        bytes.store_le16(2 * at, pixels[done + at])
      }

      // A CRC that's continued over the next piece is the CRC of all so far.
      proof crc.crc32_of_concatenation(sum, all[..2 * done], bytes[..2 * count])
      so_far = crc.crc32(so_far, bytes[..2 * count])
      done += count
    }

    so_far
  }
}

// Other claims speak of black and white by these names.
claim u8.black() == 0 and u8.white() == 255 and u16.black() == 0 and u16.white() == 65_535
