// A picture's width and height, and the number that stands for them in its checksum.

pub data Shape { width: Size, height: Size }

// Twice the shorter side, plus one if the picture is wider than it's high. Unlike a hash, this is
// never the same for two shapes of the same pixels. It only wraps for more than fit in memory.
pub fn Shape.code(self) -> u32 { u32.wrap(2 * min(@width, @height) + Int(@width > @height)) }

pub spec fn Shape.has_area(self, pixel_count: Int) -> Bool { @width * @height == pixel_count }

// Whether these are two different shapes of the same pixels.
pub spec fn Shape.is_rearranged_as(self, other: Shape, pixel_count: Int) -> Bool {
  self != other and @has_area(pixel_count) and other.has_area(pixel_count)
}

pub proof fn codes_differ(a: Shape, b: Shape, pixel_count: Int) {
  require 0 < pixel_count <= Size.max_items(), a.is_rearranged_as(b, pixel_count)
  claim a.code() != b.code()
}
