import ./drafts { Draft, Field }

fn file_with(field: Field, is_big_endian: Bool = false) -> List<u8> {
  Draft { is_big_endian, body: [1, 2, 3], fields: [field] }.bytes()
}

fn directory_of(file: [u8]) -> Directory { read(file) else panic("it has a directory") }

test "numbers are read in either byte order, from the entry or from elsewhere" {
  (kind, size, largest) = each((1, 1, 0xfe), (3, 2, 0xfedc), (4, 4, 0xfedc_ba98))
  values = List.filled_by(each(0..6), at => largest - at)
  file = file_with(Field { tag: 273, values, kind, size }, each(false, true))
  directory = directory_of(file)
  expect directory.entries.map(entry => entry.tag) == [273]
  expect directory.entries[0].numbers(directory.order) == values.map(value => u32(value))
}

test "text, signed numbers, fractions and values that are cut off aren't numbers" {
  (kind, size, cut) = each((2, 1, 0), (9, 4, 0), (5, 8, 0), (4, 4, 1))
  file = file_with(Field { tag: 273, values: [1, 2], kind, size })
  directory = directory_of(file[..file.size - cut])
  expect directory.entries[0].numbers(directory.order) is none
}

test "the spans cover a value of each type, the header and the whole directory" {
  sizes = [1, 1, 2, 4, 8, 1, 1, 2, 4, 8, 4, 8, 4]
  kind = each(1..=13)
  file = file_with(Field { tag: 40_000, values: [0, 0, 0, 0, 0], kind, size: sizes[kind - 1] })
  expect directory_of(file).spans().map(span => (span.start, span.end))
    == [(29, file.size), (0, 8), (11, 29)]
}

test "a value of an unknown type takes no room" {
  file = file_with(Field { tag: 40_000, values: [0, 0], kind: each(0, 14, 99) })
  expect directory_of(file).entries[0].span.size() == 0
}

test "a directory that's cut off, in the header or past the end can't be read" {
  var file = file_with(Field { tag: 256, values: [1] })
  for size in 0..file.size { expect read(file[..size]) is none }

  file.store_le32(4, u32(each(0, 6, 28, 0xffff_ffff)))
  expect read(file) is none
}
