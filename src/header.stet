// The header says how a picture was marked. It has to be readable before the threshold is known, so
// it simply replaces the lowest bits of the first 128 pixels, lowest bit of each byte first.
//
//   3 bytes  "PN2"
//   1 byte   the threshold
//   8 bytes  the note's size in bytes, little-endian
//   4 bytes  the checksum, little-endian
//
// The checksum is the CRC-32 of the threshold, the original pixels and the note, XORed with the
// code of the picture's shape (see shapes.stet). Earlier versions wrote "PN1", and no such code.
// In the checksum, a pixel is its brightness, and one of 16 bits has its low byte first.
import ./depths { Pixel }
import ./pairs { Threshold }
import ./shapes { Shape }
import ./streams { bit_at }

pub table Format | signature: Str {
  without_shape  | "PN1"
  with_shape     | "PN2"
}

pub const byte_count = 16
pub const pixel_count = 8 * byte_count

pub data Header { format: Format, threshold: Threshold, note_size: Size, checksum: u32 }

// The picture's shape, if the checksum covers it.
pub fn Header.covered(self, shape: Shape) -> Shape? {
  match @format {
    :without_shape => none
    :with_shape => shape
  }
}

pub fn Header.encode(self) -> List<u8> {
  claim result.size == byte_count and decode(result) == self

  var bytes = copy @format.signature.bytes
  bytes.push(@threshold)
  bytes.put_le64(u64(@note_size))
  bytes.put_le32(@checksum)
  bytes
}

// Returns none if the bytes aren't a header.
fn decode(bytes: [u8]) -> Header? {
  if bytes.size != byte_count { return none }
  Header {
    format: try Format.all.first_where(format => bytes.starts_with(format.signature)),
    threshold: try Threshold.of(bytes[3]),
    note_size: try Size.of(bytes.load_le64(4)),
    checksum: bytes.load_le32(12),
  }
}

// Returns the header that a picture's pixels hold, if they have one.
pub fn find<P: Pixel>(pixels: [P]) -> Header? {
  if pixels.size < pixel_count { none } else { decode(read_low_bits(pixels)) }
}

// Returns the lowest bits of the header's pixels.
pub fn read_low_bits<P: Pixel>(pixels: [P]) -> List<u8> {
  require pixels.size >= pixel_count
  claim has_low_bits(pixels, result)

  var bytes = List.filled(byte_count, u8(0))
  for at in 0..pixel_count {
    invariant every k in 0..pixel_count {
      bit_at(bytes, k) == (k < at and pixels[k].level() % 2 == 1)
    }

    bytes[at / 8] |= u8(pixels[at].is_odd()) << (at % 8)
  }

  bytes
}

pub fn write_low_bits<P: Pixel>(edit pixels: [P], bytes: [u8]) {
  require pixels.size >= pixel_count, bytes.size == byte_count
  claim has_low_bits(pixels, bytes)
  claim differ_only_in_low_bits(pixels, old pixels)
  claim pixels[pixel_count..] == (old pixels)[pixel_count..]

  for at in 0..pixel_count {
    half = pixels[at].halved()
    pixels[at] = half.plus(half).plus(P.from_byte((bytes[at / 8] >> (at % 8)) & 1))
  }
}

// Whether the lowest bits of the header's pixels spell these bytes.
pub spec fn has_low_bits<P: Pixel>(pixels: [P], bytes: [u8]) -> Bool {
  pixels.size >= pixel_count
    and bytes.size == byte_count
    and every at in 0..pixel_count { bit_at(bytes, at) == (pixels[at].level() % 2 == 1) }
}

// Whether the header's pixels are the same in both, apart from their lowest bits.
pub spec fn differ_only_in_low_bits<P: Pixel>(a: [P], b: [P]) -> Bool {
  a.size == b.size
    and a.size >= pixel_count
    and every at in 0..pixel_count { a[at].level() / 2 == b[at].level() / 2 }
}

// What was written is what's read.
pub proof fn low_bits_read_back<P: Pixel>(pixels: [P], bytes: [u8]) {
  require has_low_bits(pixels, bytes)
  claim read_low_bits(pixels) == bytes

  streams.same_bits_are_same_bytes(read_low_bits(pixels), bytes, byte_count)
}
