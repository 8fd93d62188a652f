// Reads a TIFF's header and its first directory, which lists the first picture's tags.
//
//   header     "II" or "MM" for the byte order, 42 in 2 bytes, and where the directory is in 4
//   directory  a count in 2 bytes, that many entries, and where the next directory is in 4
//   entry      a tag and a type in 2 bytes each, a count in 4, and in 4 more the value, or where
//              it is if it's longer than that
must not panic

import ./spans { Span }

const header_size = 8
const entry_size = 12

pub type Order = little_endian | big_endian

pub inline fn Order.load_u16(self, bytes: [u8], at: Size) -> u16 {
  require at + 2 <= bytes.size

  if self is :little_endian { bytes.load_le16(at) } else { bytes.load_be16(at) }
}

inline fn Order.load_u32(self, bytes: [u8], at: Size) -> u32 {
  require at + 4 <= bytes.size

  if self is :little_endian { bytes.load_le32(at) } else { bytes.load_be32(at) }
}

// Reads an unsigned number of 1, 2, 4 or 8 bytes.
inline fn Order.load(self, bytes: [u8], at: Size, size: u8) -> u64 {
  require size is 1 | 2 | 4 | 8, at + size <= bytes.size

  match size {
    1 => bytes[at]
    2 => @load_u16(bytes, at)
    4 => @load_u32(bytes, at)
    else => if self is :little_endian { bytes.load_le64(at) } else { bytes.load_be64(at) }
  }
}

// There may be millions. It's inline so that each size gets a loop of its own.
inline fn Order.load_all(self, bytes: [u8], size: u8) -> List<u32> {
  require size is 1 | 2 | 4

  List.filled_by(bytes.size / size, index => u32(@load(bytes, size * index, size)))
}

// `value` is none if it runs past the file's end.
pub data Entry { tag: u16, kind: u16, span: Span, value: [u8]? }

// All that's read of a file, apart from its pixels. `span` is where the directory itself is.
pub data Directory { order: Order, span: Span, entries: List<Entry>, file_size: Size }

// Returns none if the directory isn't between the header and the file's end.
pub fn read(file: [u8]) -> Directory? {
  claim if result is some(directory) { directory.file_size == file.size }

  if file.size < header_size { return none }
  order = order_of(file)
  start: Size = order.load_u32(file, 4)
  if start < header_size or start + 2 > file.size { return none }
  count: Size = order.load_u16(file, start)
  end = start + 2 + entry_size * count + 4
  if end > file.size { return none }

  entries = List.filled_by(count, index => read_entry(file, order, start + 2 + entry_size * index))
  Directory { order, span: Span { start, end }, entries, file_size: file.size }
}

// Whether a file's first bytes hold its directory and all its tags' values, or show it to have
// none.
pub fn is_settled_by(start: [u8]) -> Bool {
  if read(start) is some(directory) {
    return directory.entries.all(entry => entry.value is not none)
  }

  start.size >= header_size and order_of(start).load_u32(start, 4) < header_size
}

fn order_of(file: [u8]) -> Order {
  if file.get(0) == 'M' { :big_endian } else { :little_endian }
}

fn read_entry(file: [u8], order: Order, at: Size) -> Entry {
  require at + entry_size <= file.size

  kind = order.load_u16(file, at + 2)
  size = item_size(kind) * Int(order.load_u32(file, at + 4))
  start = if size <= 4 { at + 8 } else { Int(order.load_u32(file, at + 8)) }
  span = Span { start, end: start + size }
  Entry { tag: order.load_u16(file, at), kind, span, value: file.slice(span.start, span.end) }
}

// TIFF 6.0 has the types 1 to 12, and tells readers to skip any others. The rest came later.
table item_size(kind: u16) -> u8 {
  1 or 2 or 6 or 7         => 1
  3 or 8                   => 2
  4 or 9 or 11 or 13       => 4
  5 or 10 or 12 or 16..=18 => 8
  else                     => 0
}

// Returns none unless the value is in the file, and made of BYTEs, SHORTs or LONGs. It's strict,
// since these numbers say which bytes get changed, and TIFF 6.0 allows them no other type.
pub fn Entry.numbers(self, order: Order) -> List<u32>? {
  bytes = try @value
  match @kind {
    1 => order.load_all(bytes, 1)
    3 => order.load_all(bytes, 2)
    4 => order.load_all(bytes, 4)
    else => none
  }
}

// The first value, if it's any type of whole number. A signed one is read as if it weren't. It's
// lenient, since it reads a thumbnail's label, and a missed label would let the thumbnail be
// marked.
pub fn Entry.first_number(self, order: Order) -> u64? {
  bytes = try @value
  size = item_size(@kind)
  if is_whole(@kind) and size <= bytes.size { order.load(bytes, 0, size) } else { none }
}

// BYTE, SHORT and LONG, their signed forms, and LONG8 and SLONG8.
fn is_whole(kind: u16) -> Bool { kind is 1 | 3 | 4 | 6 | 8 | 9 | 16 | 17 }

// Where the header, the directory and its tags' values are.
pub fn Directory.spans(self) -> List<Span> {
  claim result.has(Span { start: 0, end: header_size }) and result.has(@span)
  claim every entry in @entries { result.has(entry.span) }

  var all = @entries.map(entry => entry.span)
  all.extend([Span { start: 0, end: header_size }, @span])
  all
}

// Those spans are all that's read.
pub proof fn other_bytes_decide_nothing(a: [u8], b: [u8]) {
  claim if read(a) is some(directory) {
    if spans.agree_on(directory.spans(), a, b) { identical(read(b), read(a)) and a[..4] == b[..4] }
  }
}

// Such a start has the whole file's directory.
pub proof fn settled_start_decides(file: [u8], size: Size) {
  require size <= file.size, is_settled_by(file[..size])
  claim if read(file) is some(directory) {
    identical(read(file[..size]), some(Directory { ..directory, file_size: size }))
  }
}
