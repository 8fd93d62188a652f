import ./pgm
import ./plain
import ./samples { Scene, levels, noise }

fn row<P>(pixels: [P]) -> Shape { Shape { width: pixels.size, height: 1 } }

// Returns the threshold that was used, or none if the note was refused.
fn check_embedding<P: Pixel>(original: [P], note: [u8]) -> Int? {
  expected = plain.gentlest_threshold(levels(original), P.white().level(), note.size)
  var pixels = copy original
  threshold = embed(edit pixels, row(pixels), note) catch _ {
    expect expected is none
    return none
  }

  expect expected == Int(threshold)
  for at, pixel in pixels {
    expect (pixel.level() - original[at].level()).abs() <= (Int(threshold) + 1) / 2
  }

  expect extract(edit pixels, row(pixels)) == note
  expect pixels == original
  Int(threshold)
}

fn room_in<P: Pixel>(original: [P]) -> Size? {
  var pixels = copy original
  _ = embed(edit pixels, row(pixels), List.filled(pixels.size, u8(0))) catch refusal {
    return refusal.room
  }

  panic("no picture holds a byte in each pixel")
}

test "a note takes the gentlest threshold, and comes back with every pixel" (
  scene: Scene,
  note: List<u8>,
) {
  _ = check_embedding(scene.pixels(), note)
  _ = check_embedding(scene.deep_pixels(), note)
}

fn check_room<P: Pixel>(pixels: [P], seed: u16) {
  if room_in(pixels) is some(room) {
    expect check_embedding(pixels, noise(seed, room)) is not none
    expect check_embedding(pixels, noise(seed, room + 1)) is none
  } else {
    expect check_embedding(pixels, "") is none
  }
}

test "a refusal names the largest note that fits" (scene: Scene) {
  check_room(scene.pixels(), scene.seed)
  check_room(scene.deep_pixels(), scene.seed)
}

test "each threshold is used when the one before it is too gentle" {
  (difference, threshold) = each(
    (0, 1),
    (1, 2),
    (2, 3),
    (3, 4),
    (4, 6),
    (6, 8),
    (8, 12),
    (12, 16),
    (16, 24),
    (24, 32),
    (31, 32),
  )
  pixels = List.filled_by(600, at => u8(if at % 2 == 0 { 110 + difference } else { 110 }))
  expect check_embedding(pixels, "SF 1042") == threshold

  // In 16 bits it counts steps of 1 in 65535. These pairs straddle 256.
  expect check_embedding(pixels.map(pixel => u16(pixel) + 145), "SF 1042") == threshold
}

test "a flat picture holds a bit in each pair, less the bookkeeping" {
  expect room_in(List.filled(128 + 16 * (16 + 5), u8(90))) == 5
  expect room_in(List.filled(384, u8(90))) == 0
  expect room_in(List.filled(each(0, 1, 127, 128, 129, 383), u8(90))) is none
}

test "black, white and pure noise have no room" {
  expect room_in(List.filled(4000, u8(each(0, 255)))) is none
  expect room_in(noise(1, 4000)) is none
  expect room_in(List.filled(4000, u16(each(0, 65_535)))) is none
}

test "a blown-out sky costs no room" {
  ground = List.filled(1000, u8(90))
  picture = List.filled(128 + 4000, u8(255)) + ground
  expect room_in(picture) == room_in(List.filled(128, u8(90)) + ground)
  expect check_embedding(picture, "SF 1042") == 1
}

test "a marked picture can be marked again, and the last note comes off first" {
  original = List.filled(2000, u8(90))
  var pixels = copy original
  _ = embed(edit pixels, row(pixels), "first")
  _ = embed(edit pixels, row(pixels), "second")
  expect extract(edit pixels, row(pixels)) == "second".bytes
  expect extract(edit pixels, row(pixels)) == "first".bytes
  expect pixels == original
}

test "an unmarked picture has no note" (scene: Scene) {
  var pixels = scene.pixels()
  expect extract(edit pixels, row(pixels)) fails :no_note
}

test "an edit to any pixel is refused, unless it only hits the padding after the note" {
  original = List.filled_by(601, at => u8(100 + (at / 2) % 7))
  var marked = copy original
  _ = embed(edit marked, row(marked), "SF 1042")
  flip = u8(each(1, 2, 128))
  for at in 0..marked.size {
    var pixels = copy marked
    pixels[at] ^= flip

    // The payload fills 184 of the 192 pairs in 6 blocks. Raising a left pixel in one of the other
    // 8 just sets a spare bit.
    if 128 + 2 * 184 <= at < 128 + 6 * 64 and at % 2 == 0 and pixels[at] == marked[at] + 1 {
      expect extract(edit pixels, row(pixels)) == "SF 1042".bytes
      expect pixels == original
    } else {
      expect extract(edit pixels, row(pixels)) fails _
    }
  }
}

test "an edit to either byte of a 16-bit pixel is refused, far past the note too" {
  var pixels = List.filled(9000, u16(30_000))
  _ = embed(edit pixels, row(pixels), "SF 1042")
  pixels[each(0, 130, 4095, 4096, 8999)] ^= u16(each(2, 0x100, 0x8000))
  expect extract(edit pixels, row(pixels)) fails :damaged
}

test "the same values at the other depth give no note" {
  var shallow = List.filled(600, u8(90)), deep = List.filled(600, u16(90))
  _ = embed(edit shallow, row(shallow), "x")
  _ = embed(edit deep, row(deep), "x")
  var widened = shallow.map(pixel => u16(pixel)), narrowed = deep.map(pixel => u8(pixel))
  expect extract(edit widened, row(widened)) fails :damaged
  expect extract(edit narrowed, row(narrowed)) fails :damaged
}

test "a forged header is refused, whatever it says" (scene: Scene, fields: Header) {
  var pixels = List.filled(128, u8(90)) + scene.pixels()
  header.write_low_bits(edit pixels, fields.encode())
  expect extract(edit pixels, row(pixels)) fails :damaged
}

type Side = Int where 20 <= it <= 60

test "a picture is only read in the shape that it was marked in" (width: Side, height: Side) {
  shape = Shape { width, height }
  var marked = List.filled(width * height, u8(90))
  _ = embed(edit marked, shape, "x")
  for tried in [shape, Shape { width: height, height: width }, row(marked)] {
    var pixels = copy marked
    if tried == shape {
      expect extract(edit pixels, tried) == "x".bytes
    } else {
      expect extract(edit pixels, tried) fails :damaged
    }
  }
}

test "changing the signature to the old one doesn't turn off the check" {
  var pixels = List.filled(600, u8(90))
  _ = embed(edit pixels, row(pixels), "x")
  fields = header.find(pixels) else panic("it was just marked")
  header.write_low_bits(edit pixels, Header { ..fields, format: :without_shape }.encode())
  expect extract(edit pixels, row(pixels)) fails :damaged
}

// The first version of the program marked these, one at each threshold. Each has every kind of
// pair and an odd last pixel, and half of them use a short last block. Don't regenerate them.
const old_pictures = embed "../test/samples/thresholds/"

fn old_pixels(wanted: Str) -> List<u8> {
  (_, file) = old_pictures.first_where(((name, _)) => name == wanted) else panic("no such sample")
  raster = pgm.find_raster(file)
  file[raster.start..raster.end]
}

test "old pictures stay readable at every threshold, in any shape" (shape: Shape) {
  name = each(1, 2, 3, 4, 6, 8, 12, 16, 24, 32).zero_pad(2)
  var pixels = old_pixels("{name}-marked.pgm")
  expect extract(edit pixels, shape) == "SF 1042, trench 4".bytes
  expect pixels == old_pixels("{name}.pgm")
}

test "new pictures are marked as the old ones were, but for the signature and the shape's code" {
  threshold = each(1, 2, 3, 4, 6, 8, 12, 16, 24, 32)
  (width, height, code) = each((33, 31, 63), (31, 33, 62))
  var expected = old_pixels("{threshold.zero_pad(2)}-marked.pgm")
  var bytes = header.read_low_bits(expected)
  bytes[2] = '2'
  bytes[12] ^= u8(code)
  header.write_low_bits(edit expected, bytes)

  var pixels = old_pixels("{threshold.zero_pad(2)}.pgm")
  expect embed(edit pixels, Shape { width, height }, "SF 1042, trench 4") == threshold
  expect pixels == expected
}
