import ./plain
import ./samples { Scene, levels, noise }

// Compares the vector code with the plain version, and undoes the marking. Returns whether it fit.
fn check_round_trip<P: Pixel>(original: [P], threshold: Threshold, payload: [u8]) -> Bool {
  expected = plain.hidden(levels(original), P.white().level(), threshold, payload)
  :fits(plan) = survey(original, threshold, payload.size) else {
    expect expected is none
    return false
  }

  var pixels = copy original
  hide(edit pixels, plan, payload)
  expect expected == levels(pixels)
  expect recover(edit pixels, threshold, payload.size) == copy payload
  expect pixels == original
  true
}

test "any scene is marked as the plain version does, and comes back" (
  scene: Scene,
  threshold: Threshold,
  size: u8,
) {
  _ = check_round_trip(scene.pixels(), threshold, noise(scene.seed, size / 4))
  _ = check_round_trip(scene.deep_pixels(), threshold, noise(scene.seed, size / 4))
}

fn check_room<P: Pixel>(pixels: [P], threshold: Threshold, seed: u16) {
  :too_small(room) = survey(pixels, threshold, pixels.size + 1) else panic("no picture holds that")
  if room > 0 {
    expect check_round_trip(pixels, threshold, noise(seed, room))
  }

  expect not check_round_trip(pixels, threshold, noise(seed, room + 1))
}

test "the room that's reported is exactly what fits" (scene: Scene, threshold: Threshold) {
  check_room(scene.pixels(), threshold, scene.seed)
  check_room(scene.deep_pixels(), threshold, scene.seed)
}

test "every possible pair comes back" {
  set_time_limit(120s)
  threshold = Threshold(each(1, 3, 32))
  var pixels = List<u8>()
  for pair in 0..65_536 { pixels.extend(u16(pair).le_bytes()) }

  // Gray pixels at the end pay for the flags, and the payload is too large to fit before them.
  pixels.grow_by(80_000, 128)
  expect check_round_trip(pixels, threshold, noise(1, 2000))
}

test "every 16-bit pair near black, white or the middle comes back" {
  set_time_limit(120s)
  threshold = Threshold(each(1, 32))
  var values = List<u16>()
  for level in 0..100 { values.extend([u16(level), u16(65_535 - level)]) }
  for level in 32_760..32_776 { values.push(u16(level)) }

  var pixels = List<u16>()
  for left in values {
    for right in values { pixels.extend([left, right]) }
  }

  pixels.grow_by(80_000, 128)
  expect check_round_trip(pixels, threshold, noise(1, 2000))
}

test "a short last block carries bits too" {
  expect check_round_trip(List.filled(each(80, 81), u8(90)), 1, "hello")
  expect not check_round_trip(List.filled(79, u8(90)), 1, "hello")
}

test "pixels that can't hold the payload are left alone" {
  var pixels = List.filled(100, u8(90))
  expect recover(edit pixels, 1, 7) is none
  expect pixels == List.filled(100, u8(90))
}
