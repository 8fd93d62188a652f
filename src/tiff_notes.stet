// Embeds a note in a TIFF's first picture, and extracts it again. The pixels are gathered from the
// strips and marked as any others are, so the note doesn't depend on how the file lays them out.
must not panic

import ./encodings { Sample }
import ./notes { Unreadable, WontFit }
import ./pairs { Threshold }
import ./spans
import ./tiff { Layout }

// Marks the file, and returns the threshold that it took.
pub fn embed(edit file: [u8], layout: Layout, note: [u8]) -> Threshold fails WontFit {
  match layout.depth {
    :eight_bits => embed_as<u8>(edit file, layout, note)
    :sixteen_bits => embed_as<u16>(edit file, layout, note)
  }
}

// Returns the note, and restores the file.
pub fn extract(edit file: [u8], layout: Layout) -> List<u8> fails Unreadable {
  match layout.depth {
    :eight_bits => extract_as<u8>(edit file, layout)
    :sixteen_bits => extract_as<u16>(edit file, layout)
  }
}

fn embed_as<P: Sample>(edit file: [u8], layout: Layout, note: [u8]) -> Threshold fails WontFit {
  var pixels = read_pixels<P>(file, layout)
  threshold = notes.embed(edit pixels, layout.shape, note)
  write_pixels(edit file, layout, pixels)
  threshold
}

fn extract_as<P: Sample>(edit file: [u8], layout: Layout) -> List<u8> fails Unreadable {
  var pixels = read_pixels<P>(file, layout)
  note = notes.extract(edit pixels, layout.shape)
  write_pixels(edit file, layout, pixels)
  note
}

fn read_pixels<P: Sample>(file: [u8], layout: Layout) -> List<P> {
  layout.encoding.decode<P>(spans.gather(file, layout.strips, layout.byte_count))
}

fn write_pixels<P: Sample>(edit file: [u8], layout: Layout, pixels: [P]) {
  spans.scatter(edit file, layout.strips, layout.encoding.encode(pixels))
}
