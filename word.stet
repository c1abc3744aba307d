// Lets one loop serve every width of unsigned integer.

// A word holds a number's low bits, so its arithmetic is modular.
pub trait Word: Plain + Ordered {
  low_bits_of(number: Int) -> Self
  to_int(self) -> Int
  plus(self, other: Self) -> Self
  minus(self, other: Self) -> Self
  masked(self, mask: Self) -> Self
  shifted_down(self, bits: Int) -> Self
}

u8 is Word {
  fn low_bits_of(number: Int) -> u8 { u8.wrap(number) }
  fn to_int(self) -> Int { Int(self) }
  fn plus(self, other: u8) -> u8 { self +% other }
  fn minus(self, other: u8) -> u8 { self -% other }
  fn masked(self, mask: u8) -> u8 { self & mask }
  fn shifted_down(self, bits: Int) -> u8 { self >> bits }
}

u16 is Word {
  fn low_bits_of(number: Int) -> u16 { u16.wrap(number) }
  fn to_int(self) -> Int { Int(self) }
  fn plus(self, other: u16) -> u16 { self +% other }
  fn minus(self, other: u16) -> u16 { self -% other }
  fn masked(self, mask: u16) -> u16 { self & mask }
  fn shifted_down(self, bits: Int) -> u16 { self >> bits }
}

u32 is Word {
  fn low_bits_of(number: Int) -> u32 { u32.wrap(number) }
  fn to_int(self) -> Int { Int(self) }
  fn plus(self, other: u32) -> u32 { self +% other }
  fn minus(self, other: u32) -> u32 { self -% other }
  fn masked(self, mask: u32) -> u32 { self & mask }
  fn shifted_down(self, bits: Int) -> u32 { self >> bits }
}

u64 is Word {
  fn low_bits_of(number: Int) -> u64 { u64.wrap(number) }
  fn to_int(self) -> Int { Int.wrap(self) }
  fn plus(self, other: u64) -> u64 { self +% other }
  fn minus(self, other: u64) -> u64 { self -% other }
  fn masked(self, mask: u64) -> u64 { self & mask }
  fn shifted_down(self, bits: Int) -> u64 { self >> bits }
}
