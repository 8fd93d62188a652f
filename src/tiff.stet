// Finds the pixels of a TIFF's first picture, and refuses any file that isn't safe to mark.
must not panic

import ./directories { Directory, Order }
import ./encodings { Encoding }
import ./shapes { Shape }
import ./spans { Span }

pub table Depth | pixel_size: u8 {
  eight_bits    | 1
  sixteen_bits  | 2
}

// Where the pixels are, and how they're written. The strips are in the order of their rows, and
// leave out any bytes past those. Together they have `byte_count` bytes.
pub data Layout {
  shape: Shape,
  depth: Depth,
  encoding: Encoding,
  strips: List<Span>,
  byte_count: Size,
}

// Whether the strips are in a file of this size, don't overlap, and hold just the shape's pixels.
pub spec fn Layout.is_sound(self, file_size: Int) -> Bool {
  spans.are_within(@strips, file_size)
    and spans.are_disjoint(@strips)
    and spans.total_size(@strips) == @byte_count
    and 0 < @byte_count <= file_size
    and @byte_count == @shape.width * @shape.height * @depth.pixel_size
}

// Every tag that's looked at. Those down to SampleFormat are needed to find the pixels, so one that
// can't be read is damage, and `if_missing` is its default in TIFF 6.0. The rest can only rule a
// picture out, so they have no default, and are never damage.
pub table Tag      | code: u16 | title: Str                  | if_missing: u32? {
  width            | 256       | "ImageWidth"                | none
  height           | 257       | "ImageLength"               | none
  bits             | 258       | "BitsPerSample"             | 1
  compression      | 259       | "Compression"               | 1
  photometric      | 262       | "PhotometricInterpretation" | none
  strip_offsets    | 273       | "StripOffsets"              | none
  samples          | 277       | "SamplesPerPixel"           | 1
  rows_per_strip   | 278       | "RowsPerStrip"              | 0xffff_ffff
  strip_sizes      | 279       | "StripByteCounts"           | none
  sample_format    | 339       | "SampleFormat"              | 1
  new_subfile_type | 254       | "NewSubfileType"            | none
  subfile_type     | 255       | "SubfileType"               | none
  fill_order       | 266       | "FillOrder"                 | none
  tile_width       | 322       | "TileWidth"                 | none
  tile_height      | 323       | "TileLength"                | none
  tile_offsets     | 324       | "TileOffsets"               | none
  tile_sizes       | 325       | "TileByteCounts"            | none
}

const tile_tags = [Tag.tile_width, Tag.tile_height, Tag.tile_offsets, Tag.tile_sizes]

pub table Feature | message: Str {
  big_tiff        | "it's a BigTIFF"
  thumbnail       | "its first picture is a thumbnail"
  compressed      | "it's compressed"
  color           | "it's in color, or otherwise isn't plain grayscale"
  tiled           | "it's tiled"
  other_depth     | "its samples aren't unsigned whole numbers of 8 or 16 bits"
  reversed_bits   | "the bits in its bytes are reversed (FillOrder 2)"
}

// It lists all that's wrong, so that the picture only has to be saved again once.
pub data Unsupported { features: List<Feature> }

Unsupported is Shown {
  fn text(self) -> Text {
    "this TIFF isn't supported: {@features.map(feature => feature.message).join("; ")}"
  }
}

pub type Damage =
  | bad_directory
  | missing(Tag)
  | repeated(Tag)
  | bad_value(Tag)
  | wrong_strip_count
  | short_strip
  | truncated
  | overlap

Damage is Shown {
  fn text(self) -> Text {
    reason: Text = match self {
      :bad_directory => "its first directory is missing or cut off"
      :missing(tag) => "its {tag.title} tag is missing"
      :repeated(tag) => "its {tag.title} tag is given twice"
      :bad_value(tag) => "its {tag.title} tag has no valid value"
      :wrong_strip_count => "it has the wrong number of strips"
      :short_strip => "a strip is too short for its rows"
      :truncated => "its pixels run past the end of the file"
      :overlap => "its pixels overlap each other, its header, its directory or a tag's value"
    }

    "this TIFF is damaged: {reason}"
  }
}

pub const signature_size = 4

// Whether the file starts as any kind of TIFF does.
pub fn has_signature(file: [u8]) -> Bool { is_classic(file) or is_big(file) }

pub fn is_classic(file: [u8]) -> Bool { file.starts_with("II*\0") or file.starts_with("MM\0*") }
fn is_big(file: [u8]) -> Bool { file.starts_with("II+\0") or file.starts_with("MM\0+") }

// The file has a TIFF's signature.
pub fn find_layout(file: [u8]) -> Layout fails Unsupported | Damage {
  claim if succeeds { result.is_sound(file.size) }

  // No pixel shares a byte with the header, the first directory or the value of one of its tags.
  claim if succeeds {
    directories.read(file) is some(directory)
      and spans.are_clear_of(result.strips, directory.spans())
  }

  claim terminates

  if is_big(file) { fail Unsupported { features: [:big_tiff] } }
  layout_of(directories.read(file) else fail Damage.bad_directory)
}

// Refuses a file by its first bytes, if it would be refused in the same way whatever follows them.
// That takes a BigTIFF's signature or a whole directory. Missing pixels may be still to come.
pub fn refuse_bad_directory(start: [u8]) fails Unsupported | Damage {
  if is_big(start) or directories.is_settled_by(start) {
    _ = find_layout(start) catch Damage.truncated { return }
  }
}

// This isn't given the file, so it can't depend on the pixels.
fn layout_of(directory: Directory) -> Layout fails Unsupported | Damage {
  claim if succeeds { result.is_sound(directory.file_size) }
  claim if succeeds { spans.are_clear_of(result.strips, directory.spans()) }

  features = unsupported_features(directory)
  if not features.is_empty() { fail Unsupported { features } }

  shape = Shape { width: positive(directory, :width), height: positive(directory, :height) }
  depth: Depth = if number(directory, :bits) == 8 { :eight_bits } else { :sixteen_bits }
  encoding = Encoding {
    order: directory.order,
    zero_is_white: number(directory, :photometric) == 0,
  }

  row_size = shape.width * depth.pixel_size
  byte_count = row_size.checked_mul(shape.height) else fail Damage.truncated
  if byte_count > directory.file_size { fail Damage.truncated }

  rows = min(positive(directory, :rows_per_strip), shape.height)
  strips = find_strips(directory, row_size * rows, byte_count)
  if not spans.are_apart(strips, directory.spans()) { fail Damage.overlap }
  Layout { shape, depth, encoding, strips, byte_count }
}

pub fn unsupported_features(directory: Directory) -> List<Feature> fails Damage {
  var features = List<Feature>()
  if number(directory, :compression) != 1 { features.push(:compressed) }
  if positive(directory, :samples) > 1 or numbers(directory, :photometric).any(kind => kind > 1) {
    features.push(:color)
  }

  if directory.entries.any(entry => tile_tags.any(tag => entry.tag == tag.code)) {
    features.push(:tiled)
  }

  // These two tags have a value for each sample.
  if numbers(directory, :bits).any(bits => bits != 8 and bits != 16)
      or numbers(directory, :sample_format).any(format => format != 1) {
    features.push(:other_depth)
  }

  if directory.entries.any(entry => reverses_bits(entry, directory.order)) {
    features.push(:reversed_bits)
  }

  features
}

// With FillOrder 2, a viewer would show a change to a byte's lowest bit as one to its highest.
// The size is tested first, so that a long value is never decoded.
fn reverses_bits(entry: directories.Entry, order: Order) -> Bool {
  entry.tag == Tag.fill_order.code and entry.span.size() <= 4 and entry.numbers(order) is some([2])
}

// Each strip has `full_size` bytes of pixels, except that the last has whatever is left.
fn find_strips(directory: Directory, full_size: Size, byte_count: Size) -> List<Span> fails Damage {
  require full_size > 0
  claim if succeeds { spans.total_size(result) == byte_count }
  claim if succeeds {
    every strip in result { strip.start < strip.end <= directory.file_size }
  }

  // These say that the file's size only decides whether it's truncated, for `only_pixels_are_cut`.
  claim fails Damage.truncated or succeeds == has_strip_tags(directory, full_size, byte_count)
  claim if succeeds {
    needed(directory, :strip_offsets) returns starts
      and result.size == starts.size
      and every at, strip in result {
        strip.start == starts[at] and strip.size() == min(full_size, byte_count - at * full_size)
      }
  }

  (offsets, sizes) = (needed(directory, :strip_offsets), needed(directory, :strip_sizes))
  count = byte_count.ceil_div(full_size)
  if offsets.size != count or sizes.size != count { fail :wrong_strip_count }

  var strips = List<Span>()
  for index, offset in offsets {
    invariant spans.total_size(strips) == min(index * full_size, byte_count)

    size = min(full_size, byte_count - index * full_size)
    if sizes[index] < size { fail :short_strip }
    if offset + size > directory.file_size { fail :truncated }
    strips.push(Span { start: offset, end: offset + size })
  }

  strips
}

// Whether the tags give each strip a place, and enough bytes for its rows.
spec fn has_strip_tags(directory: Directory, full_size: Size, byte_count: Size) -> Bool {
  require full_size > 0

  needed(directory, :strip_offsets) returns offsets
    and needed(directory, :strip_sizes) returns sizes
    and offsets.size == sizes.size == byte_count.ceil_div(full_size)
    and every at, size in sizes { size >= min(full_size, byte_count - at * full_size) }
}

// A needed tag's values, or else its default. It's empty if the tag is missing and has no default.
fn numbers(directory: Directory, tag: Tag) -> List<u32> fails Damage {
  if directory.entries.count(entry => entry.tag == tag.code) > 1 { fail :repeated(tag) }
  entry = directory.entries.first_where(entry => entry.tag == tag.code) else {
    return if tag.if_missing is some(value) { [value] } else { [] }
  }

  values = entry.numbers(directory.order) else fail :bad_value(tag)
  if values.is_empty() { fail :bad_value(tag) }
  values
}

fn needed(directory: Directory, tag: Tag) -> List<u32> fails Damage {
  values = numbers(directory, tag)
  if values.is_empty() { fail :missing(tag) }
  values
}

fn number(directory: Directory, tag: Tag) -> u32 fails Damage {
  [value] = needed(directory, tag) else fail :bad_value(tag)
  value
}

fn positive(directory: Directory, tag: Tag) -> u32 fails Damage {
  claim if succeeds { result > 0 }

  value = number(directory, tag)
  if value == 0 { fail :bad_value(tag) }
  value
}

// No picture is refused by its first bytes, wherever they end.
pub proof fn good_start_passes(file: [u8], size: Size) {
  require signature_size <= size <= file.size
  claim if find_layout(file) returns _ { refuse_bad_directory(file[..size]) returns _ }

  if directories.is_settled_by(file[..size]) {
    directories.settled_start_decides(file, size)
    if directories.read(file) is some(directory) { only_pixels_are_cut(directory, size) }
  }
}

// In a file of another size, a good directory can only be refused for its missing pixels.
proof fn only_pixels_are_cut(directory: Directory, size: Size) {
  spec cut = Directory { ..directory, file_size: size }

  claim if layout_of(directory) returns _ {
    layout_of(cut) returns _ or layout_of(cut) fails Damage.truncated
  }
}

// Marking changes the pixels, and extraction has to find them in the same place and shape.
pub proof fn pixels_decide_nothing(file: [u8], changed: [u8]) {
  claim if find_layout(file) returns layout {
    if spans.are_all_that_differs(layout.strips, changed, file) {
      find_layout(changed) == layout and has_signature(changed) == has_signature(file)
    }
  }

  directories.other_bytes_decide_nothing(file, changed)
}
