// Writes TIFF files for the tests. It calls none of the program's code, so that the writer and the
// reader can't share a slip.
import random

// `size` is the bytes in each value.
pub data Field { tag: Int, values: List<Int>, kind: Int = 4, size: Int = 4 }

// The body follows the header. Then comes the directory, and then the values that don't fit in it.
pub data Draft { is_big_endian: Bool, body: List<u8>, fields: List<Field> }

fn number(value: Int, size: Int, is_big_endian: Bool) -> List<u8> {
  List.filled_by(size, at => u8.wrap(value >> (8 * if is_big_endian { size - 1 - at } else { at })))
}

pub fn Draft.directory_start(self) -> Int { 8 + @body.size }
pub fn Draft.directory_end(self) -> Int { @directory_start() + 2 + 12 * @fields.size + 4 }

pub fn Draft.bytes(self) -> List<u8> {
  big = @is_big_endian
  var file = copy (if big { "MM\0*" } else { "II*\0" }).bytes, long_values = List<u8>()
  file.extend(number(@directory_start(), 4, big) + @body + number(@fields.size, 2, big))
  for field in @fields {
    file.extend(number(field.tag, 2, big) + number(field.kind, 2, big))
    file.extend(number(field.values.size, 4, big))
    value = field.values.flat_map(item => number(item, field.size, big))
    if value.size <= 4 {
      file.extend(value + List.filled(4 - value.size, u8(0)))
    } else {
      file.extend(number(@directory_end() + long_values.size, 4, big))
      long_values.extend(value)
    }
  }

  file + number(0, 4, big) + long_values
}

pub fn Draft.without(self, tag: Int) -> Draft {
  Draft { ..self, fields: @fields.filter(field => field.tag != tag) }
}

pub fn Draft.plus(self, field: Field) -> Draft { Draft { ..self, fields: @fields + [field] } }

pub fn Draft.setting(self, tag: Int, values: [Int]) -> Draft {
  @without(tag).plus(Field { tag, values })
}

// Each level is a brightness.
pub data Picture { width: Int, bits: Int, levels: List<Int> }

// The choices that a program makes when it saves a picture. The seed puts the strips in order.
pub data Saving {
  is_big_endian: Bool = false,
  zero_is_white: Bool = false,
  rows: Int where 1 <= it <= 30 = 30,
  padding: Int where 0 <= it <= 3 = 0,
  seed: u8 = 0,
}

pub fn Picture.saved(self, saving: Saving = Saving {}) -> Draft {
  white = (1 << @bits) - 1
  strips = @levels.chunks(saving.rows * @width).map(levels => {
    values = levels.map(level => if saving.zero_is_white { white - level } else { level })
    values.flat_map(value => number(value, @bits / 8, saving.is_big_endian))
      + List.filled(saving.padding, u8(0xa5))
  })

  var order = List.filled_by(strips.size, index => index), rng = random.new(saving.seed)
  rng.shuffle(edit order)
  var body = List<u8>(), offsets = List.filled(strips.size, 0)
  for index in order {
    offsets[index] = 8 + body.size
    body.extend(strips[index])
  }

  fields: List<Field> = [
    Field { tag: 256, values: [@width] },
    Field { tag: 257, values: [@levels.size / @width] },
    Field { tag: 258, values: [@bits], kind: 3, size: 2 },
    Field { tag: 262, values: [Int(not saving.zero_is_white)], kind: 3, size: 2 },
    Field { tag: 270, values: "trench 4\0".bytes.map(byte => Int(byte)), kind: 2, size: 1 },
    Field { tag: 273, values: offsets },
    Field { tag: 278, values: [saving.rows], kind: 3, size: 2 },
    Field { tag: 279, values: strips.map(strip => strip.size) },
  ]
  Draft { is_big_endian: saving.is_big_endian, body, fields }
}
