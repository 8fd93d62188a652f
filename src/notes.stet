// Embeds a note in a picture's pixels, and extracts it again.
//
// The first pixels hold the header, and the rest are paired up to hide a payload: the bits that the
// header replaced, followed by the note.
must not panic

import crc
import ./counting
import ./depths { Pixel }
import ./header { Header }
import ./marking
import ./pairs { Threshold }
import ./reversal { Hiding }
import ./shapes { Shape }
import ./sweeps { Plan }

// Above 32, the flags soon cost more bits than the extra carriers bring.
const thresholds: [Threshold; 10] = [1, 2, 3, 4, 6, 8, 12, 16, 24, 32]

// `room` is the size of the largest note that would fit, or none if even an empty one wouldn't.
pub data WontFit { room: Size? }

pub type Unreadable = no_note | damaged

// Marks the pixels, and returns the threshold that it took.
pub fn embed<P: Pixel>(edit pixels: [P], shape: Shape, note: [u8]) -> Threshold fails WontFit {
  // A note goes in if it fits at any threshold, and takes the gentlest of those.
  claim succeeds == fits_at_all(old pixels, note.size)
  claim if succeeds { is_gentlest(result, old pixels, note.size) }

  claim if succeeds { is_marked(pixels, old pixels, shape, note) }

  // No pixel moves by more than half the threshold, rounded up, so none wraps around.
  claim if succeeds { marking.is_close(pixels, old pixels, result) }

  // A refusal leaves the picture as it was, and names the most that would fit.
  claim if fails { pixels == old pixels }
  claim if fails refusal { is_room(refusal.room, old pixels) }
  claim terminates

  plan = gentlest_plan(pixels, note.size)
  fields = Header {
    format: :with_shape,
    threshold: plan.threshold,
    note_size: note.size,
    checksum: checksum(plan.threshold, pixels, shape, note),
  }

  payload = concat([header.read_low_bits(pixels), note])
  spec hidden = payload
  sweeps.hide(edit pixels[header.pixel_count..], plan, payload)
  spec hiding =
    plan.hiding((old pixels)[header.pixel_count..], hidden, pixels[header.pixel_count..])
  header.write_low_bits(edit pixels, fields.encode())
  proof header.low_bits_read_back(pixels, fields.encode())
  prove is_marked_by(hiding, pixels, old pixels, shape, note)
  plan.threshold
}

// A higher threshold doesn't always have more room, so each is tried in turn.
fn gentlest_plan<P: Pixel>(pixels: [P], note_size: Size) -> Plan fails WontFit {
  proved require note_size <= Size.max_items()
  claim succeeds == fits_at_all(pixels, note_size)
  claim if succeeds { is_gentlest(result.threshold, pixels, note_size) }
  claim if succeeds {
    result.is_for(pixels[header.pixel_count..], header.byte_count + note_size)
  }

  claim if fails refusal { is_room(refusal.room, pixels) }

  if pixels.size < header.pixel_count { fail WontFit { room: none } }
  var most_room = 0
  for tried, threshold in thresholds {
    invariant most_room < header.byte_count + note_size
    invariant every size: Size {
      (any at in 0..tried { fits(pixels, thresholds[at], size) })
        == (header.byte_count + size <= most_room)
    }

    match sweeps.survey(pixels[header.pixel_count..], threshold, header.byte_count + note_size) {
      :fits(plan) => return plan
      :too_small(room) => most_room = max(most_room, room)
    }
  }

  fail WontFit { room: Size.of(most_room - header.byte_count) }
}

// Whether the pixels after the header have room for the note and its bookkeeping.
spec fn fits<P: Pixel>(pixels: [P], threshold: Threshold, note_size: Int) -> Bool {
  pixels.size >= header.pixel_count
    and counting.has_room(pixels[header.pixel_count..], threshold, header.byte_count + note_size)
}

pub spec fn fits_at_all<P: Pixel>(pixels: [P], note_size: Int) -> Bool {
  any threshold in thresholds { fits(pixels, threshold, note_size) }
}

pub spec fn is_gentlest<P: Pixel>(chosen: Threshold, pixels: [P], note_size: Int) -> Bool {
  thresholds.has(chosen) and fits(pixels, chosen, note_size) and every threshold in thresholds {
    if threshold < chosen { not fits(pixels, threshold, note_size) }
  }
}

// Whether every note up to this size fits, and no larger one does.
pub spec fn is_room<P: Pixel>(room: Size?, pixels: [P]) -> Bool {
  every size: Size {
    fits_at_all(pixels, size) == (room is some(most) and size <= most)
  }
}

// Returns the note, and restores the original pixels. After `:damaged`, they're of no use.
pub fn extract<P: Pixel>(edit pixels: [P], shape: Shape) -> List<u8> fails Unreadable {
  // Whatever picture and note these pixels were made from, in either format, those are what come
  // back.
  claim every original: List<P> {
    every note: List<u8> {
      if is_marked(old pixels, original, shape, note)
          or is_marked(old pixels, original, none, note) {
        succeeds and result == note and pixels == original
      }
    }
  }

  // The same pixels in other rows are always refused, with no chance that the checksum matches.
  claim every other: Shape {
    every original: List<P> {
      every note: List<u8> {
        if is_marked(old pixels, original, other, note)
            and other.is_rearranged_as(shape, pixels.size) {
          fails :damaged
        }
      }
    }
  }

  // Nothing is given out unless it has the size and the checksum that the picture's header names.
  claim if succeeds {
    header.find(old pixels) is some(fields)
      and result.size == fields.note_size
      and checksum_of(fields.threshold, pixels, fields.covered(shape), result) == fields.checksum
  }

  claim (fails :no_note) == (header.find(old pixels) is none)
  claim if fails :no_note { pixels == old pixels }
  claim terminates

  fields = header.find(pixels) else fail :no_note
  if fields.note_size > pixels.size { fail :damaged }

  payload_size = header.byte_count + fields.note_size
  payload = sweeps.recover(edit pixels[header.pixel_count..], fields.threshold, payload_size)
    else fail :damaged
  header.write_low_bits(edit pixels, payload[..header.byte_count])
  prove every hiding: Hiding<P> {
    every original: List<P> {
      every note: List<u8> {
        every recorded: Shape? {
          if is_marked_by(hiding, old pixels, original, recorded, note) {
            payload == hiding.payload and pixels == original
          }
        }
      }
    }
  }

  note = payload[header.byte_count..]
  prove every other: Shape {
    if other.is_rearranged_as(shape, pixels.size) {
      checksum_of(fields.threshold, pixels, other, note)
        != checksum_of(fields.threshold, pixels, shape, note)
    }
  } by {
    checksums_differ(fields.threshold, pixels, other, shape, note)
  }

  if checksum(fields.threshold, pixels, fields.covered(shape), note) != fields.checksum {
    fail :damaged
  }

  note
}

// The main promise, in terms of the code alone. It's here to be proved, and nothing calls it.
pub fn both_depths_come_back(shallow: [u8], deep: [u16], shape: Shape, note: [u8]) -> Bool {
  claim result

  (comes_back(shallow, shape, note) catch _ { true })
    and (comes_back(deep, shape, note) catch _ { true })
}

fn comes_back<P: Pixel>(original: [P], shape: Shape, note: [u8]) -> Bool fails WontFit {
  claim if succeeds { result }

  var pixels = copy original
  _ = embed(edit pixels, shape, note)
  found = extract(edit pixels, shape) catch _ { return false }
  found == note and pixels == original
}

// Whether the marked pixels are the original ones, with this note in them. The shape is the
// one that was recorded, which is none if an earlier version marked them.
pub spec fn is_marked<P: Pixel>(marked: [P], original: [P], shape: Shape?, note: [u8]) -> Bool {
  any hiding: Hiding<P> { is_marked_by(hiding, marked, original, shape, note) }
}

// The format, as it's described at the top of this file.
spec fn is_marked_by<P: Pixel>(
  hiding: Hiding<P>,
  marked: [P],
  original: [P],
  shape: Shape?,
  note: [u8],
) -> Bool {
  header.find(marked) is some(fields)
    and header.differ_only_in_low_bits(marked, original)
    and fields.note_size == note.size
    and (fields.format is :without_shape) == (shape is none)
    and fields.checksum == checksum_of(fields.threshold, original, shape, note)
    and hiding.led_to(marked[header.pixel_count..], fields.threshold, header.byte_count + note.size)
    and hiding.original == original[header.pixel_count..]
    and header.has_low_bits(original, hiding.payload[..header.byte_count])
    and hiding.payload[header.byte_count..] == note
}

// A flat picture reads the same at several thresholds, so an edit there shows only in the checksum.
fn checksum<P: Pixel>(threshold: u8, pixels: [P], shape: Shape?, note: [u8]) -> u32 {
  claim result == checksum_of(threshold, pixels, shape, note)

  // A CRC that's continued over three pieces is the CRC of the whole.
  proof {
    crc.crc32_of_concatenation(0, [threshold], P.bytes_of(pixels))
    crc.crc32_of_concatenation(0, [threshold] + P.bytes_of(pixels), note)
  }

  sum = crc.crc32(P.crc32(crc.crc32(0, [threshold]), pixels), note)
  if shape is some(covered) { sum ^ covered.code() } else { sum }
}

spec fn checksum_of<P: Pixel>(threshold: u8, pixels: [P], shape: Shape?, note: [u8]) -> u32 {
  opaque
  crc.crc32_of(0, [threshold] + P.bytes_of(pixels) + note) ^ (shape?.code() else 0)
}

proof fn checksums_differ<P: Pixel>(threshold: u8, pixels: [P], a: Shape, b: Shape, note: [u8]) {
  require 0 < pixels.size <= Size.max_items(), a.is_rearranged_as(b, pixels.size)
  claim checksum_of(threshold, pixels, a, note) != checksum_of(threshold, pixels, b, note)

  shapes.codes_differ(a, b, pixels.size)
}
