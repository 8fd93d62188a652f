fn pixels_in(file: Str) -> Str {
  raster = find_raster(file)
  file[raster.start..raster.end]
}

test "the pixels follow the header" {
  expect pixels_in("P5\n3 2\n255\nabcdef") == "abcdef"
  expect pixels_in("P5 1\t\r\n 02 255 ab") == "ab"
}

test "comments may stand anywhere in the header" {
  expect pixels_in("P5\n# trench 4, 1:10\n2 # wide\r1#high\n255\nab") == "ab"
  expect pixels_in("P5#\n2 1 255# white\nab") == "ab"
}

test "pixels that look like whitespace or a comment are still pixels" {
  expect pixels_in("P5 3 1 255\n\n# ") == "\n# "
}

test "bytes after the pixels aren't part of them" { expect pixels_in("P5 2 1 255\nabcd") == "ab" }

test "other formats are refused" {
  expect pixels_in(each("", "P", "P2 1 1 255\n7", "P6 1 1 255\nabc", "II*\0")) fails :not_pgm
  expect pixels_in(each("P5 1 1 65535\nab", "P5 1 1 254\na", "P5 1 1 0\na")) fails :not_8_bit
}

test "a damaged header is refused" {
  file = each("P5", "P51 1 255\na", "P5 1 1 255", "P5 1 #1 255", "P5 -1 1 255\na", "P5 1x1 255\na")
  expect pixels_in(file) fails :bad_header
  expect pixels_in(each("P5 0 1 255\n", "P5 1 99999999999999999999 255\n")) fails :bad_header
}

test "missing pixels are refused, however many" {
  expect pixels_in("P5 3 2 255\nabcde") fails :truncated
  expect pixels_in("P5 4294967296 4294967296 255\na") fails :truncated
}
