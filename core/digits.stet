// Reads and writes up to eight decimal digits at once, with a byte of one word for each. The first
// digit is in the lowest byte, as it would be in memory. Nothing here branches on their number,
// which can't be predicted.

import ./numerals

// Turns digits into characters, and back.
pub const zeros: u64 = 0x3030_3030_3030_3030

pub spec fn byte_at(word: u64, at: Int) -> u8 {
  if 0 <= at < 8 { u8.wrap(word >> (8 * at)) } else { 0 }
}

pub spec fn has_only_digits(word: u64) -> Bool {
  every at in 0..8 { byte_at(word, at) <= 9 }
}

// The number that the first bytes of a word make, if those that aren't digits are skipped.
pub spec fn number_in(word: u64, size: Int) -> Int {
  if size <= 0 { return 0 }
  last = byte_at(word, size - 1)
  if last <= 9 { number_in(word, size - 1) * 10 + last } else { number_in(word, size - 1) }
}

pub spec fn weighted(word: u64) -> Int {
  10_000 * (
    100 * (10 * Int(byte_at(word, 0)) + byte_at(word, 1))
      + (10 * Int(byte_at(word, 2)) + byte_at(word, 3))
  )
    + (
      100 * (10 * Int(byte_at(word, 4)) + byte_at(word, 5))
        + (10 * Int(byte_at(word, 6)) + byte_at(word, 7))
    )
}

pub proof fn number_is_weighted(word: u64) {
  require has_only_digits(word)
  claim number_in(word, 8) == weighted(word)
}

// The text is the end of the word, as digits, and all before it is zeros.
pub spec fn is_aligned(word: u64, text: [u8]) -> Bool {
  text.size <= 8 and every at in 0..8 {
    byte_at(word, at) == if at < 8 - text.size { 0 } else { text[at - (8 - text.size)] ^ '0' }
  }
}

pub proof fn aligned_text_has_its_number(word: u64, text: [u8], size: Int) {
  require is_aligned(word, text), text.size - 8 <= size <= text.size
  claim number_in(word, 8 - text.size + size) == numerals.digits_in(text[..max(size, 0)])
  decreases size + 8

  if 8 - text.size + size > 0 {
    aligned_text_has_its_number(word, text, size - 1)
    prove every byte: u8 {
      (byte ^ '0' <= 9) == numerals.is_digit(byte) and (byte ^ '0' > 9 or byte ^ '0' == byte - 48)
    }
  }
}

// Each byte has to be from 0 to 9. The products are meant to wrap, as only one lane of each is
// kept.
pub inline fn value_of(digits: u64) -> u32 {
  claim if has_only_digits(digits) { result == weighted(digits) }

  pairs = ((digits *% (256 * 10 + 1)) >> 8) & 0x00ff_00ff_00ff_00ff
  fours = ((pairs *% (65_536 * 100 + 1)) >> 16) & 0x0000_ffff_0000_ffff
  u32((fours *% (4_294_967_296 * 10_000 + 1)) >> 32)
}

// Returns eight digits, with zeros in front.
pub inline fn of(number: u32) -> u64 {
  require number < 100_000_000
  claim has_only_digits(result) and weighted(result) == number

  fours = u64(number / 10_000) | u64(number % 10_000) << 32
  prove u32.wrap(fours) == number / 10_000 and fours >> 32 == number % 10_000
  split_pairs(split_fours(fours))
}

spec fn pair_at(pairs: u64, at: Int) -> Int {
  if 0 <= at < 4 { Int(u16.wrap(pairs >> (16 * at))) } else { 0 }
}

inline fn split_fours(fours: u64) -> u64 {
  proved require u32.wrap(fours) < 10_000, fours >> 32 < 10_000
  claim every at in 0..4 { pair_at(result, at) < 100 }
  claim 100 * pair_at(result, 0) + pair_at(result, 1) == u32.wrap(fours)
  claim 100 * pair_at(result, 2) + pair_at(result, 3) == fours >> 32

  spec (low, high) = (Int(u32.wrap(fours)), Int(fours >> 32))
  prove fours == low + high * 4_294_967_296
  product = fours *% 10_486
  hundreds = (product >> 20) & 0x0000_007f_0000_007f
  prove hundreds == low / 100 + (high / 100) * 4_294_967_296
  rests = fours -% hundreds *% 100
  proof interleaving(hundreds, rests)
  hundreds | rests <<% 16
}

proof fn interleaving(a: u64, b: u64) {
  require u32.wrap(a) < 100, a >> 32 < 100, u32.wrap(b) < 100, b >> 32 < 100
  claim pair_at(a | b <<% 16, 0) == u32.wrap(a) and pair_at(a | b <<% 16, 1) == u32.wrap(b)
  claim pair_at(a | b <<% 16, 2) == a >> 32 and pair_at(a | b <<% 16, 3) == b >> 32
}

inline fn split_pairs(pairs: u64) -> u64 {
  proved require every at in 0..4 { pair_at(pairs, at) < 100 }
  claim has_only_digits(result) by bits
  claim every at in 0..4 {
    10 * Int(byte_at(result, 2 * at)) + byte_at(result, 2 * at + 1) == pair_at(pairs, at)
  } by bits

  tens = ((pairs *% 103) >> 10) & 0x000f_000f_000f_000f
  tens | (pairs -% tens *% 10) <<% 8
}

// Counts the digits that aren't zeros in front. The number 0 has one.
pub inline fn count(digits: u64) -> Int {
  claim 1 <= result <= 8 and every at in 0..8 { at >= 8 - result or byte_at(digits, at) == 0 }
  claim result == 1 or byte_at(digits, 8 - result) != 0

  8 - (digits | 1 << 56).trailing_zeros() / 8
}

// Returns the digits of the first `size` characters with zeros in front, if that's what they are.
pub inline fn aligned(characters: u64, size: Int) -> u64 {
  require 1 <= size <= 8
  claim every at in 0..8 {
    byte_at(result, at)
      == if at < 8 - size { 0 } else { byte_at(characters, at - (8 - size)) ^ '0' }
  }

  (characters ^ zeros) <<% (8 * (8 - size))
}

pub inline fn are_all_digits(digits: u64) -> Bool {
  claim result == has_only_digits(digits)

  (digits | (digits +% 0x7676_7676_7676_7676)) & 0x8080_8080_8080_8080 == 0
}
