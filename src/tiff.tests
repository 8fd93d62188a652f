import ./drafts { Draft, Field, Picture, Saving }
import ./thumbnails

// It's 4 by 5, in strips of 16, 16 and 8 bytes that follow the header in order.
fn sound() -> Draft {
  picture = Picture { width: 4, bits: 16, levels: List.filled(20, 700) }
  picture.saved(Saving { rows: 2 }).setting(273, [8, 24, 40])
}

fn strips_of(draft: Draft) -> List<(Int, Int)> {
  find_layout(draft.bytes()).strips.map(strip => (Int(strip.start), Int(strip.end)))
}

fn features_of(draft: Draft) -> List<Feature> {
  _ = find_layout(draft.bytes()) catch Unsupported { features } { return features }
  []
}

test "the strips hold just the rows, however the picture was saved" (saving: Saving) {
  (bits, depth) = each((8, Depth.eight_bits), (16, Depth.sixteen_bits))
  picture = Picture { width: 3, bits, levels: List.filled_by(3 * 23, at => at) }
  file = picture.saved(saving).bytes()
  layout = find_layout(file)
  expect layout.shape == Shape { width: 3, height: 23 } and layout.depth == depth
  expect (layout.encoding.order is :big_endian) == saving.is_big_endian
  expect layout.encoding.zero_is_white == saving.zero_is_white
  expect spans.gather(file, layout.strips, layout.byte_count)
    == picture.saved(Saving { ..saving, rows: 30, padding: 0 }).body
}

test "without RowsPerStrip, there's one strip" {
  expect strips_of(sound().without(278).setting(273, [8]).setting(279, [40])) == [(8, 48)]
}

test "bytes past a strip's rows may overlap anything, or the file's end" {
  expect strips_of(sound().setting(279, [17, 99, 0xffff_ffff])) == [(8, 24), (24, 40), (40, 48)]
}

test "other tags aren't checked" {
  field = each(
    Field { tag: 274, values: [6] },
    Field { tag: 266, values: [1] },
    Field { tag: 284, values: [2] },
    Field { tag: 65_000, values: [1, 2, 3], kind: 99 },
  )
  expect strips_of(sound().plus(field).plus(field)) == strips_of(sound())
}

test "another tag's value may be cut off" {
  file = sound().setting(305, [1, 2, 3]).bytes()
  expect find_layout(file[..file.size - 1]).byte_count == 40
}

test "an unsupported TIFF is refused for every reason that applies" {
  expect features_of(sound().setting(259, [each(5, 7, 32_773)]).setting(279, [1, 1, 1]))
    == [:compressed]
  expect features_of(sound().setting(262, [2]).setting(277, [3]).setting(258, [8, 8, 8]))
    == [:color]
  expect features_of(sound().setting(262, [3])) == [:color]
  expect features_of(sound().setting(277, [2]).setting(258, [8, 8])) == [:color]
  expect features_of(sound().without(273).without(279).setting(324, [8])) == [:tiled]
  expect features_of(sound().setting(258, [each(1, 4, 12, 32)])) == [:other_depth]
  expect features_of(sound().without(258)) == [:other_depth]
  expect features_of(sound().setting(339, [each(2, 3)])) == [:other_depth]
  expect features_of(sound().setting(266, [2])) == [:reversed_bits]
  expect features_of(sound().setting(259, [8]).setting(262, [6]).setting(322, [16]).without(258))
    == [:compressed, :color, :tiled, :other_depth]
  expect find_layout(each("II+\0", "MM\0+")) fails Unsupported { features: [:big_tiff] }
}

test "a needed tag can't be missing" {
  tag = each(Tag.width, Tag.height, Tag.photometric, Tag.strip_offsets, Tag.strip_sizes)
  expect strips_of(sound().without(tag.code)) fails Damage.missing(tag)
}

test "a needed tag can't be given twice, be empty or be text" {
  tag = each(
    Tag.width, Tag.height, Tag.bits, Tag.compression, Tag.photometric, Tag.strip_offsets,
    Tag.samples, Tag.rows_per_strip, Tag.strip_sizes, Tag.sample_format,
  )
  field = Field { tag: tag.code, values: [1] }
  expect strips_of(sound().plus(field).plus(field)) fails Damage.repeated(tag)
  expect strips_of(sound().setting(tag.code, [])) fails Damage.bad_value(tag)
  expect strips_of(sound()
    .without(tag.code)
    .plus(Field { ..field, kind: 2, size: 1 })) fails Damage.bad_value(tag)
}

// A field of one of TIFF's types, or of the unknown ones 0, 14, 15 and 19.
fn typed(tag: Int, kind: Int, values: [Int]) -> Field {
  sizes = [1, 1, 1, 2, 4, 8, 1, 1, 2, 4, 8, 4, 8, 4, 1, 1, 8, 8, 8, 1]
  Field { tag, values, kind, size: sizes[kind] }
}

test "a needed tag can only be a BYTE, a SHORT or a LONG" {
  kind = each(0..=19)
  draft = sound().without(256).plus(typed(256, kind, [4]))
  if kind is 1 | 3 | 4 {
    expect strips_of(draft) == strips_of(sound())
  } else {
    expect strips_of(draft) fails Damage.bad_value(:width)
  }
}

test "FillOrder only counts as one BYTE, SHORT or LONG" {
  (kind, count) = (each(0..=19), each(0, 1, 2, 5))
  expect features_of(sound().plus(typed(266, kind, List.filled(count, 2))))
    == if count == 1 and kind is 1 | 3 | 4 { [:reversed_bits] } else { [] }
}

test "each of the four tile tags counts, whatever it holds" {
  (tag, kind, count) = (each(321..=326), each(0..=19), each(0, 1))
  expect features_of(sound().plus(typed(tag, kind, List.filled(count, 0))))
    == if 322 <= tag <= 325 { [:tiled] } else { [] }
}

test "a thumbnail's label is the first value of any type of whole number" {
  (tag, label) = each((254, 1), (255, 2))
  kind = each(0..=19)
  values: List<Int> = each([label], [label, 0], [0, label], [])
  draft = Draft { ..sound(), is_big_endian: each(false, true) }.plus(typed(tag, kind, values))
  expect thumbnails.is_thumbnail(draft.bytes())
    == (values.first() == label and kind is 1 | 3 | 4 | 6 | 8 | 9 | 16 | 17)
}

test "a side or a count is one number, above 0" {
  tag = each(Tag.width, Tag.height, Tag.rows_per_strip, Tag.samples)
  expect strips_of(sound().setting(tag.code, [0])) fails Damage.bad_value(tag)
  expect strips_of(sound().setting(tag.code, [1, 1])) fails Damage.bad_value(tag)
}

test "the strips have to match the rows, and be in the file" {
  expect strips_of(sound().setting(273, [8, 24])) fails Damage.wrong_strip_count
  expect strips_of(sound().setting(279, [16, 16, 8, 8])) fails Damage.wrong_strip_count
  expect strips_of(sound().setting(257, [each(4, 7)])) fails Damage.wrong_strip_count
  expect strips_of(sound().setting(279, [16, 15, 8])) fails Damage.short_strip
  expect strips_of(sound().setting(279, [16, 16, 7])) fails Damage.short_strip
  expect strips_of(sound().setting(273, [8, 24, sound().bytes().size - 7])) fails Damage.truncated
  expect strips_of(sound().setting(273, [8, 24, 0xffff_ffff])) fails Damage.truncated
  expect strips_of(sound()
    .setting(256, [0xffff_ffff])
    .setting(257, [0xffff_ffff])) fails Damage.truncated
}

test "a strip can only be where nothing else is" {
  size = sound().bytes().size
  for start in 0..=size {
    moved = sound().setting(273, [8, 24, start]).bytes() + List.filled(8, u8(0))
    if start == 40 or start == size {
      expect find_layout(moved).strips[2] == Span { start, end: start + 8 }
    } else {
      expect find_layout(moved) fails Damage.overlap
    }
  }
}

test "a file that's cut short anywhere is damaged" {
  file = sound().bytes()
  for size in 4..file.size { expect find_layout(file[..size]) fails Damage }
}

// What a command would say against the file, if anything.
fn objection(file: [u8], is_for_marking: Bool) -> Text? {
  if is_for_marking {
    thumbnails.refuse(file) catch problem { return "{problem}" }
  }

  _ = find_layout(file) catch problem { return "{problem}" }
  none
}

test "a start is only refused as its whole file is" (
  position: u8,
  value: u8,
  is_for_marking: Bool,
) {
  // The strips come before the directory, or after all the tags' values.
  draft = each(sound(), sound().setting(273, [300, 316, 332]))
    .setting(254, [each(0, 1)])
    .setting(258, each([16], [12, 12]))
  var file = draft.bytes() + List.filled(200, u8(0))
  file[signature_size + Int(position)] = value
  for size in signature_size..=file.size {
    {
      if is_for_marking { thumbnails.refuse_by_start(file[..size]) }
      refuse_bad_directory(file[..size])
    } catch problem {
      expect objection(file, is_for_marking) == "{problem}"
    }
  }
}
