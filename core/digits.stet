// Reads and writes up to eight decimal digits at once, with a byte of one word for each. The first
// digit is in the lowest byte, as it would be in memory. Nothing here branches on their number,
// which can't be predicted.

// Turns digits into characters, and back.
pub const zeros: u64 = 0x3030_3030_3030_3030

// Each byte has to be from 0 to 9. The products are meant to wrap, as only one lane of each is
// kept.
pub inline fn value_of(digits: u64) -> u32 {
  pairs = ((digits *% (256 * 10 + 1)) >> 8) & 0x00ff_00ff_00ff_00ff
  fours = ((pairs *% (65_536 * 100 + 1)) >> 16) & 0x0000_ffff_0000_ffff
  u32((fours *% (4_294_967_296 * 10_000 + 1)) >> 32)
}

// Returns eight digits, with zeros in front.
pub inline fn of(number: u32) -> u64 {
  require number < 100_000_000

  fours = u64(number / 10_000) | u64(number % 10_000) << 32
  hundreds = ((fours *% 10_486) >> 20) & 0x0000_007f_0000_007f
  pairs = hundreds | (fours -% hundreds *% 100) <<% 16
  tens = ((pairs *% 103) >> 10) & 0x000f_000f_000f_000f
  tens | (pairs -% tens *% 10) <<% 8
}

// Counts the digits that aren't zeros in front. The number 0 has one.
pub inline fn count(digits: u64) -> Int { 8 - (digits | 1 << 56).trailing_zeros() / 8 }

// Returns the digits of the first `size` characters with zeros in front, if that's what they are.
pub inline fn aligned(characters: u64, size: Int) -> u64 {
  require 1 <= size <= 8

  (characters ^ zeros) <<% (8 * (8 - size))
}

pub inline fn are_all_digits(digits: u64) -> Bool {
  (digits | (digits +% 0x7676_7676_7676_7676)) & 0x8080_8080_8080_8080 == 0
}
