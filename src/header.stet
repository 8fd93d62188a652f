// The header says how a picture was marked. It has to be readable before the threshold is known, so
// it simply replaces the lowest bits of the first 128 pixels, lowest bit of each byte first.
//
//   3 bytes  "PN1"
//   1 byte   the threshold
//   8 bytes  the note's size in bytes, little-endian
//   4 bytes  the CRC-32 of the threshold, the original pixels and the note, little-endian
import ./pairs { Threshold }

const signature = "PN1"
pub const byte_count = 16
pub const pixel_count = 8 * byte_count

pub data Header { threshold: Threshold, note_size: Size, checksum: u32 }

pub fn Header.encode(self) -> List<u8> {
  var bytes = copy signature.bytes
  bytes.push(@threshold)
  bytes.put_le64(u64(@note_size))
  bytes.put_le32(@checksum)
  bytes
}

// Returns none if the bytes aren't a header.
pub fn decode(bytes: [u8]) -> Header? {
  if bytes.size != byte_count or not bytes.starts_with(signature) { return none }
  Header {
    threshold: try Threshold.of(bytes[3]),
    note_size: try Size.of(bytes.load_le64(4)),
    checksum: bytes.load_le32(12),
  }
}

// Returns the lowest bits of the header's pixels.
pub fn read_low_bits(pixels: [u8]) -> List<u8> {
  require pixels.size >= pixel_count

  var bytes = List.filled(byte_count, u8(0))
  for at in 0..pixel_count { bytes[at / 8] |= (pixels[at] & 1) << (at % 8) }
  bytes
}

pub fn write_low_bits(edit pixels: [u8], bytes: [u8]) {
  require pixels.size >= pixel_count, bytes.size == byte_count

  for at in 0..pixel_count {
    pixels[at] = (pixels[at] & 0xfe) | ((bytes[at / 8] >> (at % 8)) & 1)
  }
}
