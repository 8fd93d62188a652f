// Runs of bytes in a file, such as a TIFF's strips, which may be anywhere and in any order.
must not panic

pub data Span { start: Size, end: Size } where start <= end

pub fn Span.size(self) -> Size { @end - @start }

pub fn Span.overlaps(self, other: Span) -> Bool { max(@start, other.start) < min(@end, other.end) }

// Whether no strip shares a byte with another, or with one of `others`, which may overlap each
// other. A file can have very many of both, so it doesn't try every two.
pub fn are_apart(strips: [Span], others: [Span]) -> Bool {
  var sorted = copy strips
  sorted.sort_by_int(strip => strip.start)
  for at in 1..sorted.size {
    if sorted[at - 1].end > sorted[at].start { return false }
  }

  for other in others {
    next = sorted.partition_point(strip => strip.end <= other.start)
    if next < sorted.size and sorted[next].overlaps(other) { return false }
  }

  true
}

// Returns the strips' bytes, one strip after another. `size` is how many there are.
pub fn gather(file: [u8], strips: [Span], size: Size) -> List<u8> {
  var bytes = List<u8>()
  bytes.reserve(size)
  for strip in strips { bytes.extend(file[strip.start..strip.end]) }
  bytes
}

// Undoes `gather`.
pub fn scatter(edit file: [u8], strips: [Span], bytes: [u8]) {
  var done = 0
  for strip in strips {
    file[strip.start..strip.end].copy_from(bytes[done..done + strip.size()])
    done += strip.size()
  }
}
