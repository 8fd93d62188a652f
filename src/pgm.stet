// Finds the pixels in a binary PGM file: "P5", the width, the height and the value of white, then
// one whitespace byte and the pixels. A comment runs from # to the end of its line.
must not panic

import ./separators { after_all, after_one, agree, is_stray, next_digit }
import ./shapes { Shape }

// Where the pixels are, and how they form rows. The bytes around them are kept as they are.
pub data Raster { start: Size, end: Size, shape: Shape }

// Whether two files have the same bytes around these pixels.
pub spec fn Raster.is_all_that_differs(self, a: [u8], b: [u8]) -> Bool {
  @start <= @end <= a.size
    and a.size == b.size
    and a[..@start] == b[..@start]
    and a[@end..] == b[@end..]
}

// A header that's cut off is just a damaged one to the user. It's a case of its own for
// `refuse_bad_header`, which may only have been given a part of a good one.
pub table Problem | message: Str {
  not_pgm         | "it isn't a binary PGM picture (P5)"
  bad_header      | "its PGM header is damaged"
  cut_header      | "its PGM header is damaged"
  not_8_bit       | "only 8-bit pictures, with 255 as white, are supported"
  truncated       | "it has fewer pixels than its header says"
}

Problem is Shown {
  fn text(self) -> Text { @message }
}

const whitespace = ascii_set(" \t\n\r\u{b}\u{c}")
const digits = ascii_set("0123456789")

pub fn has_signature(file: [u8]) -> Bool { file.starts_with("P5") }

pub fn find_raster(file: [u8]) -> Raster fails Problem {
  claim if succeeds { result.start < result.end <= file.size }
  claim if succeeds { result.shape.has_area(result.end - result.start) }
  claim terminates

  head = read_head(file)
  (some(width), some(height), some(white)) =
    (head.width, head.height, head.white) else fail :bad_header
  start = head.size
  if width == 0 or height == 0 { fail :bad_header }
  if white != 255 { fail :not_8_bit }

  count = width.checked_mul(height) else fail :truncated
  if count > file.size - start { fail :truncated }
  Raster { start, end: start + count, shape: Shape { width, height } }
}

// Refuses a file by its first bytes, if it would be refused in the same way whatever follows them.
pub fn refuse_bad_header(start: [u8]) fails Problem {
  _ = find_raster(start) catch :cut_header | :truncated { return }
}

// Returns where the pixels of an 8-bit picture start, even if its width or height is impossible.
pub fn find_start(file: [u8]) -> Size? {
  head = read_head(file) catch _ { return none }
  if head.white == 255 { head.size } else { none }
}

// The header's numbers, each none if it's too large, and its size in bytes.
data Head { width: Size?, height: Size?, white: Size?, size: Size }

fn read_head(file: [u8]) -> Head fails Problem {
  if not has_signature(file) { fail :not_pgm }
  (width, after_width) = read_number(file, after_separator(file, 2))
  (height, after_height) = read_number(file, after_width)
  (white, size) = read_number(file, after_height)
  Head { width, height, white, size }
}

// Returns the next number, and the position after the one separator that ends it.
fn read_number(file: [u8], from: Size) -> (Size?, Size) fails Problem {
  require from <= file.size
  claim if succeeds { from < result.1 <= file.size }

  // These say which bytes the answer depends on, for `number_stays`.
  claim succeeds
    == (next_digit(file, from) is some(first)
      and after_one(file, file.skip(first, digits)) is not none)
  claim if succeeds {
    next_digit(file, from) is some(first)
      and after_one(file, file.skip(first, digits)) == result.1
      and result.0 == to_size(file[first..file.skip(first, digits)])
  }

  // Unless the file ends too soon, one of its bytes is at fault. That's for `good_start_passes`.
  claim if fails problem {
    problem is :cut_header or is_stray(file, file.skip(after_all(file, from), digits))
  }

  var start = from
  while start < file.size and not digits.has(file[start]) {
    invariant next_digit(file, start) == next_digit(file, from)
    invariant after_all(file, start) == after_all(file, from)

    start = after_separator(file, start)
  }

  end = file.skip(start, digits)
  (to_size(file[start..end]), after_separator(file, end))
}

fn to_size(number: [u8]) -> Size? { Size.of(try number.parse_digits(10)) }

// A separator is a whitespace byte, or a comment with the byte that ends its line.
fn after_separator(file: [u8], at: Size) -> Size fails Problem {
  claim if succeeds { at < result <= file.size }
  claim if succeeds { after_one(file, at) == result } else { after_one(file, at) is none }
  claim if fails problem { problem is :cut_header or is_stray(file, at) }

  var last = at
  if file.get(at) == '#' {
    while last < file.size and file[last] != '\n' and file[last] != '\r' { last += 1 }
  }

  if last >= file.size { fail :cut_header }
  if not whitespace.has(file[last]) { fail :bad_header }
  last + 1
}

// Marking changes the pixels, and extraction has to find them in the same place and shape.
pub proof fn pixels_decide_nothing(file: [u8], changed: [u8]) {
  claim if find_raster(file) returns raster {
    if raster.is_all_that_differs(changed, file) { find_raster(changed) == raster }
  }

  if find_raster(file) returns raster {
    if raster.is_all_that_differs(changed, file) { head_stays(file, changed, raster.start) }
  }
}

// No picture is refused by its first bytes, wherever they end.
pub proof fn good_start_passes(file: [u8], size: Size) {
  require 2 <= size <= file.size
  claim if find_raster(file) returns _ { refuse_bad_header(file[..size]) returns _ }

  // What's read from the start is what's read from the file.
  spec start = file[..size]
  head_stays(start, file, size)
  prove every from in 0..=size {
    if read_number(start, from) returns number { read_number(file, from) == number }
  } by {
    number_stays(start, file, size, from)
  }

  // A number can only be missing because it's cut off, since a stray byte would be in the file too.
  prove every from in 0..=size {
    if read_number(file, from) returns _ {
      read_number(start, from) returns _ or read_number(start, from) fails :cut_header
    }
  } by {
    if is_stray(start, after_all(start, from)) { separators.stray_stays(start, file, from) }
  }
}

proof fn head_stays(a: [u8], b: [u8], size: Int) {
  require agree(a, b, size)
  claim if read_head(a) returns head {
    if head.size <= size { read_head(b) == head }
  }

  separators.separator_stays(a, b, size, 2)
  prove every from in 0..=size {
    if read_number(a, from) returns number {
      if number.1 <= size { read_number(b, from) == number }
    }
  } by {
    number_stays(a, b, size, from)
  }
}

proof fn number_stays(a: [u8], b: [u8], size: Int, from: Size) {
  require agree(a, b, size), from <= size
  claim if read_number(a, from) returns number {
    if number.1 <= size { read_number(b, from) == number }
  }

  // Its digits start in the same place.
  separators.digit_stays(a, b, size, from)

  // The same separator ends them.
  if next_digit(a, from) is some(first) {
    separators.separator_stays(a, b, size, a.skip(first, digits))
  }
}
