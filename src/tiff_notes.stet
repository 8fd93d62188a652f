// Embeds a note in a TIFF's first picture, and extracts it again. The pixels are gathered from the
// strips and marked as any others are, so the note doesn't depend on how the file lays them out.
must not panic

import ./encodings { Sample }
import ./marking
import ./notes { Unreadable, WontFit }
import ./pairs { Threshold }
import ./spans
import ./tiff { Layout }

// Marks the file, and returns the threshold that it took.
pub fn embed(edit file: [u8], layout: Layout, note: [u8]) -> Threshold fails WontFit {
  proved require layout.is_sound(file.size)
  claim if succeeds { is_marked(file, old file, layout, note) }

  // What `notes.embed` promises of pixels holds of those in the file, at either depth.
  claim if succeeds {
    match layout.depth {
      :eight_bits => is_gentle<u8>(result, file, old file, layout, note)
      :sixteen_bits => is_gentle<u16>(result, file, old file, layout, note)
    }
  }

  claim if fails refusal {
    file == old file and match layout.depth {
      :eight_bits => is_too_small<u8>(refusal.room, file, layout, note)
      :sixteen_bits => is_too_small<u16>(refusal.room, file, layout, note)
    }
  }

  claim terminates

  match layout.depth {
    :eight_bits => embed_as<u8>(edit file, layout, note)
    :sixteen_bits => embed_as<u16>(edit file, layout, note)
  }
}

// Returns the note, and restores the file.
pub fn extract(edit file: [u8], layout: Layout) -> List<u8> fails Unreadable {
  proved require layout.is_sound(file.size)
  claim spans.are_all_that_differs(layout.strips, file, old file)
  claim if fails { file == old file }

  // Whatever file and note this one was made from, those are what come back.
  claim every original: List<u8> {
    every note: List<u8> {
      if is_marked(old file, original, layout, note) {
        succeeds and result == note and file == original
      }
    }
  }

  claim terminates

  match layout.depth {
    :eight_bits => extract_as<u8>(edit file, layout)
    :sixteen_bits => extract_as<u16>(edit file, layout)
  }
}

fn embed_as<P: Sample>(edit file: [u8], layout: Layout, note: [u8]) -> Threshold fails WontFit {
  proved require layout.is_sound(file.size) and layout.depth.pixel_size == P.size
  claim if succeeds { is_marked_as<P>(file, old file, layout, note) }
  claim if succeeds { is_gentle<P>(result, file, old file, layout, note) }
  claim if fails refusal {
    file == old file and is_too_small<P>(refusal.room, file, layout, note)
  }

  var pixels = read_pixels<P>(file, layout)
  threshold = notes.embed(edit pixels, layout.shape, note)
  write_pixels(edit file, layout, pixels)
  threshold
}

fn extract_as<P: Sample>(edit file: [u8], layout: Layout) -> List<u8> fails Unreadable {
  spec marked = pixels_in<P>(old file, layout)

  proved require layout.is_sound(file.size) and layout.depth.pixel_size == P.size
  claim spans.are_all_that_differs(layout.strips, file, old file)
  claim if fails { file == old file }

  // The note and the restored pixels are what `notes.extract` makes of the file's pixels and shape.
  claim before notes.extract<P>(pixels, shape) { pixels == marked and shape == layout.shape }
  claim if succeeds {
    any notes.extract<P>(restored, _) returned note {
      result == note and pixels_in<P>(file, layout) == restored
    }
  }

  // It doesn't matter what kind of file the pixels were marked in, or by which version.
  claim every original: List<P> {
    every note: List<u8> {
      if notes.is_marked(marked, original, layout.shape, note)
          or notes.is_marked(marked, original, none, note) {
        succeeds and result == note and pixels_in<P>(file, layout) == original
      }
    }
  }

  claim every original: List<u8> {
    every note: List<u8> {
      if is_marked_as<P>(old file, original, layout, note) {
        succeeds and result == note and file == original
      }
    }
  }

  var pixels = read_pixels<P>(file, layout)
  note = notes.extract(edit pixels, layout.shape)
  write_pixels(edit file, layout, pixels)
  prove every original: List<u8> {
    if spans.are_all_that_differs(layout.strips, old file, original) {
      if pixels_in<P>(original, layout) == pixels { file == original }
    }
  } by {
    if pixels_in<P>(original, layout) == pixels {
      same_pixels_are_same_file<P>(file, original, layout)
    }
  }

  note
}

fn read_pixels<P: Sample>(file: [u8], layout: Layout) -> List<P> {
  proved require layout.is_sound(file.size)
  claim result == pixels_in<P>(file, layout)

  layout.encoding.decode<P>(spans.gather(file, layout.strips, layout.byte_count))
}

fn write_pixels<P: Sample>(edit file: [u8], layout: Layout, pixels: [P]) {
  proved require layout.is_sound(file.size) and P.size * pixels.size == layout.byte_count
  claim pixels_in<P>(file, layout) == pixels
  claim spans.are_all_that_differs(layout.strips, file, old file)

  spans.scatter(edit file, layout.strips, layout.encoding.encode(pixels))
}

// The main promise, in terms of the code alone. It's here to be proved, and nothing calls it.
pub fn comes_back(original: [u8], note: [u8]) -> Bool {
  claim if succeeds { result }

  var file = copy original
  _ = embed(edit file, tiff.find_layout(original), note)
  proof tiff.pixels_decide_nothing(original, file)
  layout = tiff.find_layout(file) catch _ { return false }
  found = extract(edit file, layout) catch _ { return false }
  found == note and file == original
}

// Whether the marked file is the original, with this note in its pixels and no other change.
pub spec fn is_marked(marked: [u8], original: [u8], layout: Layout, note: [u8]) -> Bool {
  match layout.depth {
    :eight_bits => is_marked_as<u8>(marked, original, layout, note)
    :sixteen_bits => is_marked_as<u16>(marked, original, layout, note)
  }
}

spec fn is_marked_as<P: Sample>(marked: [u8], original: [u8], layout: Layout, note: [u8]) -> Bool {
  layout.is_sound(marked.size)
    and marked.size <= Size.max_items()
    and spans.are_all_that_differs(layout.strips, marked, original)
    and notes.is_marked(
      pixels_in<P>(marked, layout),
      pixels_in<P>(original, layout),
      layout.shape,
      note,
    )
}

// Whether this is the gentlest threshold that fits, and no pixel has moved further than it allows.
spec fn is_gentle<P: Sample>(
  threshold: Threshold,
  marked: [u8],
  original: [u8],
  layout: Layout,
  note: [u8],
) -> Bool {
  require layout.is_sound(original.size), marked.size == original.size <= Size.max_items()

  before = pixels_in<P>(original, layout)
  notes.is_gentlest(threshold, before, note.size)
    and marking.is_close(pixels_in<P>(marked, layout), before, threshold)
}

// Whether the note fits at no threshold, and `room` is exactly what would.
spec fn is_too_small<P: Sample>(room: Size?, file: [u8], layout: Layout, note: [u8]) -> Bool {
  require layout.is_sound(file.size), file.size <= Size.max_items()

  pixels = pixels_in<P>(file, layout)
  not notes.fits_at_all(pixels, note.size) and notes.is_room(room, pixels)
}

// The picture's brightnesses, row after row.
spec fn pixels_in<P: Sample>(file: [u8], layout: Layout) -> [P] {
  require layout.is_sound(file.size), file.size <= Size.max_items()

  layout.encoding.pixels_in<P>(spans.gathered(file, layout.strips))
}

proof fn same_pixels_are_same_file<P: Sample>(a: [u8], b: [u8], layout: Layout) {
  require layout.is_sound(a.size), a.size <= Size.max_items(), layout.depth.pixel_size == P.size
  require spans.are_all_that_differs(layout.strips, a, b)
  require pixels_in<P>(a, layout) == pixels_in<P>(b, layout)
  claim a == b

  encodings.same_pixels_are_same_bytes<P>(
    layout.encoding,
    spans.gathered(a, layout.strips),
    spans.gathered(b, layout.strips),
  )
  spans.files_are_equal(a, b, layout.strips)
}
