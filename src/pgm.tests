fn pixels_in(file: Str) -> Str {
  raster = find_raster(file)
  file[raster.start..raster.end]
}

test "the pixels follow the header" {
  expect pixels_in("P5\n3 2\n255\nabcdef") == "abcdef"
  expect pixels_in("P5 1\t\r\n 02 255 ab") == "ab"
}

test "comments may stand anywhere in the header" {
  expect pixels_in("P5\n# trench 4, 1:10\n2 # wide\r1#high\n255\nab") == "ab"
  expect pixels_in("P5#\n2 1 255# white\nab") == "ab"
}

test "pixels that look like whitespace or a comment are still pixels" {
  expect pixels_in("P5 3 1 255\n\n# ") == "\n# "
}

test "bytes after the pixels aren't part of them" { expect pixels_in("P5 2 1 255\nabcd") == "ab" }

test "other formats are refused" {
  expect pixels_in(each("", "P", "P2 1 1 255\n7", "P6 1 1 255\nabc", "II*\0")) fails :not_pgm
  expect pixels_in(each("P5 1 1 65535\nab", "P5 1 1 254\na", "P5 1 1 0\na")) fails :not_8_bit
}

test "a damaged header is refused" {
  expect pixels_in(each("P5", "P5 1 1 255", "P5 1 #1 255")) fails :cut_header
  expect pixels_in(each("P51 1 255\na", "P5 -1 1 255\na", "P5 1x1 255\na")) fails :bad_header
  expect pixels_in(each("P5 0 1 255\n", "P5 1 99999999999999999999 255\n")) fails :bad_header
}

test "missing pixels are refused, however many" {
  expect pixels_in("P5 3 2 255\nabcde") fails :truncated
  expect pixels_in("P5 4294967296 4294967296 255\na") fails :truncated
}

table Separator   | spelling: Str {
  space           | " "
  tab             | "\t"
  line_feed       | "\n"
  carriage_return | "\r"
  comment         | "# 1:10\n"
}

type Height = Int where 1 <= it <= 3

// Marking changes the pixels, and extraction has to find them in the same place.
test "where the pixels are depends only on the header" (
  separators: [Separator; 4],
  height: Height,
  rest: List<u8>,
) {
  width = rest.size / height + 1
  [a, b, c, d] = separators
  head = "P5{a.spelling}{width}{b.spelling}{height}{c.spelling}255{d.spelling}"
  for first in 0..256 {
    file = concat([head, [u8(first); 3], rest])
    expect find_raster(file) == Raster {
      start: head.size,
      end: head.size + width * height,
      shape: Shape { width, height },
    }
  }
}

test "no two first pixels can move the pixels or change their shape" {
  head = each("P5\n2 2\n255\n", "P5 2 2 255\r", "P5 2 2 255# white\n")
  expected = Raster { start: head.size, end: head.size + 4, shape: Shape { width: 2, height: 2 } }
  for first in 0..256 {
    for second in 0..256 {
      expect find_raster(concat([head, [u8(first), u8(second)], "cdef"])) == expected
    }
  }
}

test "a start is only refused as its whole file is, and a bad header always is" (
  separators: [Separator; 4],
  position: u8,
) {
  [a, b, c, d] = separators
  var file = concat(["P5{a.spelling}3{b.spelling}02{c.spelling}255{d.spelling}abcdef"])
  at = position % file.size
  file[at] = each(file[at], '0', '9', ' ', '#', 'x')
  for size in 2..=file.size {
    refuse_bad_header(file[..size]) catch problem { expect find_raster(file) fails problem }
  }

  _ = find_raster(file) catch problem {
    if problem is not (:cut_header | :truncated) { expect refuse_bad_header(file) fails problem }
    return
  }
}
