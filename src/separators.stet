// Words for claims about the separators in a PGM header, and why later bytes can't affect them.

spec fn ends_line(byte: u8) -> Bool { byte == '\n' or byte == '\r' }

// Where the line that `at` is in ends, or else the file does.
spec fn line_end(file: [u8], at: Int) -> Int {
  decreases file.size - at
  claim result >= at
  claim if 0 <= at <= file.size {
    result <= file.size
      and (result == file.size or ends_line(file[result]))
      and every k in at..result { not ends_line(file[k]) }
  }

  if 0 <= at < file.size and not ends_line(file[at]) { line_end(file, at + 1) } else { at }
}

// The position after the separator that starts at `at`, or none if there isn't one.
pub spec fn after_one(file: [u8], at: Int) -> Int? {
  claim if result is some(end) { 0 <= at < end <= file.size }

  if at < 0 or at >= file.size { return none }
  last = if file[at] == '#' { line_end(file, at) } else { at }
  if last < file.size and file[last] is ' ' | 9..=13 { last + 1 } else { none }
}

// The position of the digit that follows any separators at `at`, or none if something else does.
pub spec fn next_digit(file: [u8], at: Int) -> Int? {
  decreases file.size - at
  claim if result is some(digit) { 0 <= at <= digit < file.size }

  if 0 <= at < file.size and file[at] is '0'..='9' { return at }
  next_digit(file, try after_one(file, at))
}

// The position after all the separators at `at`.
pub spec fn after_all(file: [u8], at: Int) -> Int {
  decreases file.size - at
  claim result >= at and if at <= file.size { result <= file.size }

  if after_one(file, at) is some(next) { after_all(file, next) } else { at }
}

// Whether there's a byte at `at`, and no separator starts with it.
pub spec fn is_stray(file: [u8], at: Int) -> Bool {
  0 <= at < file.size and file[at] is not ('#' | ' ' | 9..=13)
}

// Whether two files start with the same `size` bytes.
pub spec fn agree(a: [u8], b: [u8], size: Int) -> Bool {
  size <= a.size and size <= b.size and every at in 0..size { a[at] == b[at] }
}

pub proof fn separator_stays(a: [u8], b: [u8], size: Int, at: Int) {
  require agree(a, b, size)
  claim if after_one(a, at) is some(end) and end <= size { after_one(b, at) == end }
}

pub proof fn digit_stays(a: [u8], b: [u8], size: Int, at: Int) {
  require agree(a, b, size)
  decreases a.size - at
  claim if next_digit(a, at) is some(digit) and digit < size { next_digit(b, at) == digit }

  // The first separator ends in the same place, and the rest follow by induction.
  separator_stays(a, b, size, at)
  if after_one(a, at) is some(next) { digit_stays(a, b, size, next) }
}

// If a stray byte ends the separators, no later byte can change whether a digit follows them.
pub proof fn stray_stays(a: [u8], b: [u8], at: Int) {
  require agree(a, b, a.size), is_stray(a, after_all(a, at))
  decreases a.size - at
  claim next_digit(b, at)
    == if a[after_all(a, at)] is '0'..='9' { some(after_all(a, at)) } else { none }

  if after_one(a, at) is some(next) { stray_stays(a, b, next) }
}
