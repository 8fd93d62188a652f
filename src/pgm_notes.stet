// Embeds a note in a PGM, and extracts it again. Its pixels are in one run, so they're marked where
// they lie.
must not panic

import ./header
import ./notes { Unreadable, WontFit }
import ./pairs { Threshold }
import ./pgm { Raster }

// Marks the file, and returns the threshold that it took.
pub fn embed(edit file: [u8], raster: Raster, note: [u8]) -> Threshold fails WontFit {
  proved require raster.start <= raster.end <= file.size
  claim if succeeds { is_marked(file, old file, raster, note) }

  notes.embed(edit file[raster.start..raster.end], raster.shape, note)
}

// Returns the note, and restores the file.
pub fn extract(edit file: [u8], raster: Raster) -> List<u8> fails Unreadable {
  proved require raster.start <= raster.end <= file.size
  claim raster.is_all_that_differs(file, old file)
  claim if fails :no_note { file == old file }

  // In any file, the note and the restored pixels are what `notes.extract` makes of its pixels and
  // shape, and nothing else decides whether it's refused.
  claim before notes.extract<u8>(pixels, shape) {
    (old file).slice(raster.start, raster.end) == pixels and shape == raster.shape
  }

  claim notes.extract called
  claim if succeeds {
    any notes.extract<u8>(restored, _) returned note {
      result == note and file[raster.start..raster.end] == restored
    }
  }

  // Whatever file and note this one was made from, those are what come back.
  claim every original: List<u8> {
    every note: List<u8> {
      if is_marked(old file, original, raster, note) {
        succeeds and result == note and file == original
      }
    }
  }

  notes.extract(edit file[raster.start..raster.end], raster.shape)
}

// Whether a marked PGM has been given a shape that it can't have been marked in.
//
// A new width or height is usually caught by the checksum. But that can't be tested if the shape
// has more pixels than the file does, or too few to hold a note's header. The file would then pass
// for bad input or for an unmarked picture, so this looks for that header whatever the shape says.
// An earlier version's header doesn't count, since it didn't record a shape.
pub fn has_impossible_shape(file: [u8]) -> Bool {
  start = pgm.find_start(file) else return false
  if header.find(file[start..])?.format != header.Format.with_shape { return false }
  raster = pgm.find_raster(file) catch _ { return true }
  raster.end - raster.start < header.pixel_count
}

// Refuses a file by its first bytes, as `pgm.refuse_bad_header` does. But a marked picture with an
// impossible shape may have to be reported as altered, so this lets it through, and waits until
// enough pixels have come to tell.
pub fn refuse_unless_altered(start: [u8]) fails pgm.Problem {
  may_be_altered = pgm.find_start(start) is some(at)
    and (start.size - at < header.pixel_count or has_impossible_shape(start))
  if not may_be_altered { pgm.refuse_bad_header(start) }
}

// Whether the marked file is the original, with this note in its pixels and no other change.
pub spec fn is_marked(marked: [u8], original: [u8], raster: Raster, note: [u8]) -> Bool {
  raster.is_all_that_differs(marked, original)
    and notes.is_marked(
      marked[raster.start..raster.end],
      original[raster.start..raster.end],
      raster.shape,
      note,
    )
}
