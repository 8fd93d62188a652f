// Marks and restores a picture's file, whichever kind it is. This is the only module that chooses
// between PGM and TIFF.
must not panic

import ./header
import ./notes { Unreadable }
import ./pairs { Threshold }
import ./pgm
import ./pgm_notes
import ./tiff
import ./tiff_notes

type Kind = pgm | tiff

pub data UnknownKind {}

UnknownKind is Shown {
  fn text(self) -> Text { "it isn't a binary PGM picture (P5) or a TIFF" }
}

fn kind_of(file: [u8]) -> Kind fails UnknownKind {
  if pgm.has_signature(file) { return :pgm }
  if tiff.has_signature(file) { return :tiff }
  fail UnknownKind {}
}

// Where a file's pixels are, as the reader for its kind found them.
pub type Place = pgm(pgm.Raster) | tiff(tiff.Layout)

pub fn find_pixels(file: [u8]) -> Place {
  match kind_of(file) {
    :pgm => :pgm(pgm.find_raster(file))
    :tiff => :tiff(tiff.find_layout(file))
  }
}

// Refuses a file by its first bytes, if it would be refused in the same way whatever follows them.
pub fn refuse_by_start(start: [u8]) {
  // No picture that its reader accepts is refused here, wherever its start ends.
  claim every file: List<u8> {
    if file.starts_with(start) and find_pixels(file) returns _ { succeeds }
  } by {
    if tiff.signature_size <= start.size and file.starts_with(start) {
      pgm.good_start_passes(file, start.size)
      tiff.good_start_passes(file, start.size)
    }
  }

  // A TIFF's signature is the longer one, so fewer bytes may not show the kind.
  if start.size < tiff.signature_size { return }
  match kind_of(start) {
    :pgm => pgm_notes.refuse_unless_altered(start)
    :tiff => tiff.refuse_bad_directory(start)
  }
}

// Puts the note in the file's pixels, and returns the threshold that it took.
pub fn mark(edit file: [u8], note: [u8]) -> Threshold {
  claim if succeeds { notes.embed returned _ }
  claim if succeeds { is_marked(file, old file, note) }

  // Whatever marking did to the pixels, they'll be found in the same place and shape.
  claim if succeeds { is_read_alike(file, old file) }

  threshold = match find_pixels(file) {
    :pgm(raster) => pgm_notes.embed(edit file, raster, note)
    :tiff(layout) => tiff_notes.embed(edit file, layout, note)
  }

  proof marking_is_read_alike(file, old file, note)
  threshold
}

// Returns the file's latest note, and restores the pixels to what they were before it.
pub fn unmark(edit file: [u8]) -> List<u8> {
  // Whatever file and note this one was made from, those are what come back.
  claim every original: List<u8> {
    every note: List<u8> {
      if is_marked(old file, original, note) { succeeds and result == note and file == original }
    }
  }

  // Marked or not, the file is handed to its kind's module with the pixels that its reader found.
  claim before pgm_notes.extract(bytes, raster) {
    bytes == old file and find_pixels(old file) returns :pgm(found) and raster == found
  }

  claim before tiff_notes.extract(bytes, layout) {
    bytes == old file and find_pixels(old file) returns :tiff(found) and layout == found
  }

  // If its reader accepts it, it gets that far, unless it's a PGM with too few pixels for a note.
  claim if find_pixels(old file) returns place {
    match place {
      :pgm(raster) => pgm_notes.extract called or raster.end - raster.start < header.pixel_count
      :tiff(_) => tiff_notes.extract called
    }
  }

  // The note and the file are what that module gave, which takes a matching checksum.
  claim if succeeds {
    notes.extract returned _
      and (any pgm_notes.extract(left, _) returned note { result == note and file == left }
        or any tiff_notes.extract(left, _) returned note { result == note and file == left })
  }

  // The pixels stay in the same place and shape, and a file with no note isn't touched.
  claim if succeeds { is_read_alike(file, old file) }
  claim if fails Unreadable.no_note { file == old file }

  // A marked file's pixels are found where its original's were.
  prove every original: List<u8> {
    every note: List<u8> {
      if is_marked(file, original, note) { is_read_alike(file, original) }
    }
  } by {
    marking_is_read_alike(file, original, note)
  }

  // This comes first, since such a file's pixels may not be found at all.
  if pgm_notes.has_impossible_shape(file) { fail Unreadable.damaged }
  note = match find_pixels(file) {
    :pgm(raster) => pgm_notes.extract(edit file, raster)
    :tiff(layout) => tiff_notes.extract(edit file, layout)
  }

  proof {
    pgm.pixels_decide_nothing(old file, file)
    tiff.pixels_decide_nothing(old file, file)
  }

  note
}

// Restores the file if it holds a note, and returns that note's size.
pub fn remove_note(edit file: [u8]) -> Size? {
  // It restores the file once, just as `unmark` does, except that having no note isn't a failure.
  claim before unmark(bytes) { bytes == old file }
  claim unmark.calls.size <= 1
  claim succeeds == (unmark returned _ or unmark failed Unreadable.no_note)
  claim if succeeds {
    match result {
      some(size) => any unmark(restored) returned note { size == note.size and file == restored }
      none => unmark failed Unreadable.no_note and file == old file
    }
  }

  // A note that failed its check is never passed over.
  claim if succeeds { notes.extract never failed Unreadable.damaged }

  // A note leaves no trace: what's left is the file from before it went in.
  claim every original: List<u8> {
    every note: List<u8> {
      if is_marked(old file, original, note) {
        succeeds and result == note.size and file == original
      }
    }
  }

  note = unmark(edit file) catch Unreadable.no_note { return none }
  note.size
}

// Whether the marked file is the original, with this note in its pixels and no other change.
pub spec fn is_marked(marked: [u8], original: [u8], note: [u8]) -> Bool {
  find_pixels(original) returns place and match place {
    :pgm(raster) => pgm_notes.is_marked(marked, original, raster, note)
    :tiff(layout) => tiff_notes.is_marked(marked, original, layout, note)
  }
}

// Whether two files are of one kind, and have their pixels in the same place and shape.
pub spec fn is_read_alike(a: [u8], b: [u8]) -> Bool {
  require a.size <= Size.max_items(), b.size <= Size.max_items()

  find_pixels(a) returns found and find_pixels(b) returns place and found == place
}

proof fn marking_is_read_alike(marked: [u8], original: [u8], note: [u8]) {
  require marked.size <= Size.max_items(), original.size <= Size.max_items()
  claim if is_marked(marked, original, note) { is_read_alike(marked, original) }

  pgm.pixels_decide_nothing(original, marked)
  tiff.pixels_decide_nothing(original, marked)
}
