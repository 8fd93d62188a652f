// Writes TIFF files for the tests. It calls none of the program's code, so that the writer and the
// reader can't share a slip.

// `size` is the bytes in each value.
pub data Field { tag: Int, values: List<Int>, kind: Int = 4, size: Int = 4 }

// The body follows the header. Then comes the directory, and then the values that don't fit in it.
pub data Draft { is_big_endian: Bool, body: List<u8>, fields: List<Field> }

fn number(value: Int, size: Int, is_big_endian: Bool) -> List<u8> {
  List.filled_by(size, at => u8.wrap(value >> (8 * if is_big_endian { size - 1 - at } else { at })))
}

pub fn Draft.directory_start(self) -> Int { 8 + @body.size }
pub fn Draft.directory_end(self) -> Int { @directory_start() + 2 + 12 * @fields.size + 4 }

pub fn Draft.bytes(self) -> List<u8> {
  big = @is_big_endian
  var file = copy (if big { "MM\0*" } else { "II*\0" }).bytes, long_values = List<u8>()
  file.extend(number(@directory_start(), 4, big) + @body + number(@fields.size, 2, big))
  for field in @fields {
    file.extend(number(field.tag, 2, big) + number(field.kind, 2, big))
    file.extend(number(field.values.size, 4, big))
    value = field.values.flat_map(item => number(item, field.size, big))
    if value.size <= 4 {
      file.extend(value + List.filled(4 - value.size, u8(0)))
    } else {
      file.extend(number(@directory_end() + long_values.size, 4, big))
      long_values.extend(value)
    }
  }

  file + number(0, 4, big) + long_values
}
