// A pixel is a brightness of 8 or 16 bits, with zero as black. Marking is written once for both, in
// terms of these operations, and each depth keeps vector lanes of its own width.

pub trait Pixel: Plain + Ordered {
  black() -> Self
  white() -> Self
  from_byte(byte: u8) -> Self
  level(self) -> Int

  // These two wrap around.
  plus(self, other: Self) -> Self
  minus(self, other: Self) -> Self

  halved(self) -> Self
  is_odd(self) -> Bool
}

u8 is Pixel {
  inline fn black() -> u8 { 0 }
  inline fn white() -> u8 { 255 }
  inline fn from_byte(byte: u8) -> u8 { byte }
  inline fn level(self) -> Int { self }
  inline fn plus(self, other: u8) -> u8 { self +% other }
  inline fn minus(self, other: u8) -> u8 { self -% other }
  inline fn halved(self) -> u8 { self >> 1 }
  inline fn is_odd(self) -> Bool { (self & 1) == 1 }
}

u16 is Pixel {
  inline fn black() -> u16 { 0 }
  inline fn white() -> u16 { 65_535 }
  inline fn from_byte(byte: u8) -> u16 { byte }
  inline fn level(self) -> Int { self }
  inline fn plus(self, other: u16) -> u16 { self +% other }
  inline fn minus(self, other: u16) -> u16 { self -% other }
  inline fn halved(self) -> u16 { self >> 1 }
  inline fn is_odd(self) -> Bool { (self & 1) == 1 }
}
