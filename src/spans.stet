// Runs of bytes in a file, such as a TIFF's strips, which may be anywhere and in any order.
must not panic

pub data Span { start: Size, end: Size } where start <= end

pub fn Span.size(self) -> Size { @end - @start }

pub fn Span.overlaps(self, other: Span) -> Bool { max(@start, other.start) < min(@end, other.end) }

// Whether no strip shares a byte with another, or with one of `others`, which may overlap each
// other. A file can have very many of both, so it doesn't try every two.
pub fn are_apart(strips: [Span], others: [Span]) -> Bool {
  proved require every strip in strips { strip.start < strip.end }
  claim result == (are_disjoint(strips) and are_clear_of(strips, others))

  var sorted = copy strips
  sorted.sort_by_int(strip => strip.start)

  // Once they're in order, only neighbors have to be compared.
  for at in 1..sorted.size {
    invariant every j in 0..min(at, sorted.size) {
      every i in 0..j { sorted[i].end <= sorted[j].start }
    }

    if sorted[at - 1].end > sorted[at].start { return false }
  }

  for other in others {
    next = sorted.partition_point(strip => strip.end <= other.start)
    if next < sorted.size and sorted[next].overlaps(other) { return false }
  }

  true
}

// Returns the strips' bytes, one strip after another. `size` is how many there are.
pub fn gather(file: [u8], strips: [Span], size: Size) -> List<u8> {
  proved require are_within(strips, file.size)
  claim result == gathered(file, strips)

  var bytes = List<u8>()
  bytes.reserve(size)
  for strip in strips { bytes.extend(file[strip.start..strip.end]) }
  bytes
}

// Undoes `gather`.
pub fn scatter(edit file: [u8], strips: [Span], bytes: [u8]) {
  proved require are_within(strips, file.size) and are_disjoint(strips)
  proved require bytes.size == total_size(strips)
  claim gathered(file, strips) == bytes
  claim are_all_that_differs(strips, file, old file)

  var done = 0
  for at, strip in strips {
    invariant gathered(file, strips[..at]) == bytes[..done]
    invariant are_all_that_differs(strips, file, old file)

    spec before = file
    prove done + strip.size() <= bytes.size
    file[strip.start..strip.end].copy_from(bytes[done..done + strip.size()])
    proof same_strips_gather_alike(before, file, strips[..at])
    done += strip.size()
  }
}

// Words for claims

pub spec fn total_size(strips: [Span]) -> Int { strips.sum(strip => strip.end - strip.start) }

pub spec fn are_within(strips: [Span], file_size: Int) -> Bool {
  every strip in strips { strip.end <= file_size }
}

spec fn Span.has(self, at: Int) -> Bool { @start <= at < @end }

pub spec fn are_disjoint(strips: [Span]) -> Bool {
  every j in 0..strips.size {
    every i in 0..j { not strips[i].overlaps(strips[j]) }
  }
}

pub spec fn are_clear_of(strips: [Span], others: [Span]) -> Bool {
  every strip in strips {
    every other in others { not strip.overlaps(other) }
  }
}

// Whether two files have the same bytes outside the strips.
pub spec fn are_all_that_differs(strips: [Span], a: [u8], b: [u8]) -> Bool {
  a.size == b.size and every at in 0..a.size {
    a[at] == b[at] or any strip in strips { strip.has(at) }
  }
}

// Whether two files have the same bytes inside the spans.
pub spec fn agree_on(spans: [Span], a: [u8], b: [u8]) -> Bool {
  a.size == b.size and every span in spans {
    every at in span.start..min(span.end, a.size) { a[at] == b[at] }
  }
}

pub spec fn gathered(file: [u8], strips: [Span]) -> [u8] {
  claim if are_within(strips, file.size) { result.size == total_size(strips) }

  last = strips.last() else return []
  gathered(file, strips[..strips.size - 1])
    + if last.end <= file.size { file[last.start..last.end] } else { [] }
}

proof fn same_strips_gather_alike(a: [u8], b: [u8], strips: [Span]) {
  require a.size == b.size, are_within(strips, a.size)
  claim (gathered(a, strips) == gathered(b, strips)) == agree_on(strips, a, b)

  if strips.size > 0 { same_strips_gather_alike(a, b, strips[..strips.size - 1]) }
}

// Putting the same bytes back in the strips gives the same file.
pub proof fn files_are_equal(a: [u8], b: [u8], strips: [Span]) {
  require are_within(strips, a.size), are_all_that_differs(strips, a, b)
  require gathered(a, strips) == gathered(b, strips)
  claim a == b

  // They agree inside the strips too.
  same_strips_gather_alike(a, b, strips)
}
