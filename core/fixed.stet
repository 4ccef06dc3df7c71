// Decimal numbers that fit in a machine word, as nearly all do. They're as exact as those in
// numbers.stet, which takes over for the rest.

import ./digits { byte_at }
import ./numerals {
  digits_after, digits_in, is_digit, is_numeral, spells, spells_plainly, value_of,
}

pub const max_digits = 18

pub type Places = Int where 0 <= it < max_digits

// It stands for units / 10^places. So 2.5 and 2.50 differ by `==`, but not by `compare`.
pub data Fixed { units: Int, places: Places = 0 }

pub spec fn Fixed.value(self) -> Int { value_of(@units, @places) }

pub const powers_of_ten: List<Int> = List.filled_by(max_digits, n => 10.pow(n))

pub proof fn table_has_powers() {
  claim every n in 0..max_digits { powers_of_ten[n] == pow10(n) }
}

// Reads a valid JSON number. Returns none if `text` wouldn't give back the same spelling, or it has
// over max_digits digits.
pub inline fn read(source: [u8]) -> Fixed? {
  claim if is_numeral(source) and result is some(number) { spells(source, number.value()) }

  is_short = 1 <= source.size <= 8 and source[0] != '-'
  found = if is_short { read_word(source) } else { read_slowly(source) }
  proof if is_numeral(source) and found is some(number) {
    numerals.plain_spelling(source, number.units, number.places)
  }

  found
}

inline fn read_word(source: [u8]) -> Fixed? {
  require 1 <= source.size <= 8, source[0] != '-'
  claim if is_numeral(source) and result is some(number) {
    spells_plainly(source, number.units, number.places)
  }

  all = digits.aligned(source.load_le64_padded(), source.size)
  proof digits.aligned_text_has_its_number(all, source, source.size)

  // Of the other characters in a number, an e has the bit 0x40 here, and a point has 0x10.
  if all & 0x4040_4040_4040_4040 != 0 { return none }
  prove every at in 0..8 { byte_at(all, at) & 0x40 == 0 }

  prove numerals.mantissa(source) == source
  spec dot = if source.find('.') is some(at) { at + 8 - source.size } else { 8 }
  prove if is_numeral(source) { has_point_at(all, dot) } by {
    prove every at in 0..8 {
      if at == dot { byte_at(all, at) == 0x1e } else { byte_at(all, at) <= 9 }
    } by {
      if at >= 8 - source.size {
        prove byte_at(all, at) == source[at - (8 - source.size)] ^ '0'
      }
    }
  }

  without_point(all, proof_only(dot))
}

// All the bytes are digits, but for a point at `dot`. If that's 8, there's no point.
spec fn has_point_at(all: u64, dot: Int) -> Bool {
  0 <= dot <= 8 and every at in 0..8 {
    if at == dot { byte_at(all, at) == 0x1e } else { byte_at(all, at) <= 9 }
  }
}

inline fn without_point(all: u64, dot: ProofOnly<Int>) -> Fixed {
  claim if has_point_at(all, dot) {
    result.units == digits.number_in(all, 8) and result.places == max(7 - dot, 0)
  }

  point = all & 0x1010_1010_1010_1010
  prove if has_point_at(all, dot) {
    point == if dot == 8 { 0 } else { 0x10 << (8 * dot) }
  }

  if point == 0 {
    proof if has_point_at(all, dot) { digits.number_is_weighted(all) }
    return Fixed { units: digits.value_of(all) }
  }

  whole = all & ((point >> 4) - 1)
  fraction = all & (0 -% (point <<% 4))
  closed = whole <<% 8 | fraction
  prove if has_point_at(all, dot) {
    every at in 0..8 {
      byte_at(closed, at) == byte_at(all, if at <= dot { at - 1 } else { at })
    }
  }

  prove if has_point_at(all, dot) { digits.weighted(closed) == digits.number_in(all, 8) } by {
    unfold digits.number_in(all, 8) 9
  }

  prove if has_point_at(all, dot) { point.trailing_zeros() / 8 == dot }
  Fixed { units: digits.value_of(closed), places: 7 - point.trailing_zeros() / 8 }
}

fn read_slowly(source: [u8]) -> Fixed? {
  claim if is_numeral(source) and result is some(number) {
    spells_plainly(source, number.units, number.places)
  }

  start = Int(source.first() == '-')
  if source.size - start > max_digits + 1 { return none }

  // Nineteen digits fit in a u64, so this never wraps.
  var units: u64 = 0, places = 0
  for at in start..source.size {
    invariant units == digits_in(source[..at]) and units < pow10(at - start)
    invariant places
      == if source[..at].find_last('.') is some(point) { source.size - 1 - point } else { 0 }

    byte = source[at]
    if byte.is_digit() {
      units = units *% 10 +% u64(byte - '0')
    } else if byte == '.' {
      places = source.size - 1 - at
    } else {
      return none
    }
  }

  if places >= max_digits { return none }
  if source.size - start > max_digits and places == 0 or start == 1 and units == 0 { return none }
  Fixed { units: if start == 1 { -Int(units) } else { Int(units) }, places }
}

// Writes it with all of its places.
pub fn Fixed.text(self) -> Text {
  claim spells(result, @value())

  is_short = 0 <= @units < 10_000_000 and @places <= 6
  text = if is_short { @text_of_word() } else { @text_slowly() }
  proof numerals.plain_spelling(text, @units, @places)
  text
}

inline fn Fixed.text_of_word(self) -> Text {
  require 0 <= @units < 10_000_000, @places <= 6
  claim spells_plainly(result, @units, @places)

  all = digits.of(u32(@units))
  size = max(digits.count(all), @places + 1) + Int(@places > 0)
  characters = with_point(all, @places)

  spec word = characters ^ digits.zeros
  text = last_characters(characters, size)
  proof aligned_text_is_plain(word, text, @places)
  text
}

// The first of the eight digits is a zero, so the whole part can move up to make room for a point.
inline fn with_point(all: u64, places: Places) -> u64 {
  require places <= 6
  proved require digits.has_only_digits(all), byte_at(all, 0) == 0
  spec dot = if places == 0 { 8 } else { 7 - places }

  claim has_point_at(result ^ digits.zeros, dot)
  claim digits.number_in(result ^ digits.zeros, 8) == digits.weighted(all)
  claim every at in 0..dot {
    byte_at(result ^ digits.zeros, at) == byte_at(all, at + Int(places > 0))
  }

  characters = all | digits.zeros
  if places == 0 {
    prove characters ^ digits.zeros == all
    return characters
  }

  point = 8 * (7 - places)
  whole = (characters >> 8) & ((u64(1) << point) - 1)
  spaced = whole | u64('.') << point | characters >> (point + 8) << (point + 8)
  spec word = spaced ^ digits.zeros
  prove every at in 0..8 {
    if at == 7 - places {
      byte_at(word, at) == 0x1e
    } else if at < 7 - places {
      byte_at(word, at) == byte_at(all, at + 1)
    } else {
      byte_at(word, at) == byte_at(all, at)
    }
  } by bits

  prove digits.number_in(word, 8) == digits.weighted(all)

  spaced
}

inline fn last_characters(characters: u64, size: Int) -> Text {
  require 1 <= size <= 8
  claim result.size == size
  claim every at in 0..size {
    result[at] ^ '0' == byte_at(characters ^ digits.zeros, at + 8 - size)
  }

  moved = characters >> (8 * (8 - size))

  bytes = moved.le_bytes()
  (bytes.ascii() else panic("it's all ASCII"))[..size].as_str()
}

proof fn aligned_text_is_plain(word: u64, text: [u8], places: Int) {
  require 0 <= places < text.size <= 8, has_point_at(word, if places == 0 { 8 } else { 7 - places })
  require every at in 0..8 - text.size { byte_at(word, at) == 0 }
  require every at in 0..text.size { text[at] ^ '0' == byte_at(word, at + 8 - text.size) }
  claim spells_plainly(text, digits.number_in(word, 8), places)

  prove digits.is_aligned(word, text)

  digits.aligned_text_has_its_number(word, text, text.size)
  prove every byte: u8 {
    (byte ^ '0' <= 9) == is_digit(byte) and (byte ^ '0' == 0x1e) == (byte == '.')
  }

  prove every at in 0..text.size {
    if places > 0 and at == text.size - 1 - places { text[at] == '.' } else { is_digit(text[at]) }
  } by {
    prove text[at] ^ '0' == byte_at(word, at + 8 - text.size)
  }
}

fn Fixed.text_slowly(self) -> Text {
  claim spells_plainly(result, @units, @places)

  var buffer = [u8('0'); 24], at = 24
  var rest = if @units < 0 { 0 -% u64.wrap(@units) } else { u64(@units) }
  spec whole = rest
  for done in 0..@places {
    invariant at == 24 - done and digits_after(rest, buffer[at..]) == whole
    invariant every later in at..24 { is_digit(buffer[later]) }

    at -= 1
    buffer[at] = '0' + u8(rest % 10)
    rest /= 10
  }

  if @places > 0 {
    at -= 1
    buffer[at] = '.'
  }

  spec fraction = at
  loop {
    invariant 0 <= at <= fraction and digits_after(rest, buffer[at..]) == whole
    invariant every later in at..24 {
      if @places > 0 and later == fraction { buffer[later] == '.' } else { is_digit(buffer[later]) }
    }

    at -= 1
    buffer[at] = '0' + u8(rest % 10)
    rest /= 10
    if rest == 0 { break }
  }

  if @units < 0 {
    at -= 1
    buffer[at] = '-'
  }

  proof numerals.digits_go_on([], buffer[at..])
  (copy buffer[at..]).into_text() else panic("it's all ASCII")
}

// Drops the zeros at the end of the fraction, so that equal numbers are `==`.
pub fn Fixed.reduced(self) -> Fixed {
  claim result.value() == @value() and result.is_reduced()

  var units = @units, places = @places
  while places > 0 and units % 10 == 0 {
    invariant value_of(units, places) == @value()

    units /= 10
    places -= 1
  }

  Fixed { units, places }
}

pub spec fn Fixed.is_reduced(self) -> Bool { @places == 0 or @units % 10 != 0 }

pub proof fn reduced_numbers_are_unique(a: Fixed, b: Fixed) {
  require a.is_reduced(), b.is_reduced()
  claim (a == b) == (a.value() == b.value())

  places = max(a.places, b.places)
  numerals.more_places(a.units, a.places, places - a.places)
  numerals.more_places(b.units, b.places, places - b.places)
}

pub proof fn reduced_texts_are_unique(a: Fixed, b: Fixed) {
  claim if a.is_reduced() and b.is_reduced() and a != b {
    every text: List<u8> { not (spells(text, a.value()) and spells(text, b.value())) }
  } by {
    reduced_numbers_are_unique(a, b)
  }
}

// Returns -1, 0 or 1, as this number is below, at or above the other.
pub inline fn Fixed.compare(self, other: Fixed) -> Int {
  claim result == (@value() - other.value()).sign()

  proof {
    table_has_powers()
    numerals.more_places(@units, @places, other.places)
    numerals.more_places(other.units, other.places, @places)
  }

  if @places == other.places { return Int(@units > other.units) - Int(@units < other.units) }

  left = i128(@units) * i128(powers_of_ten[other.places])
  right = i128(other.units) * i128(powers_of_ten[@places])
  Int(left > right) - Int(left < right)
}

// Returns none if the sum doesn't fit.
pub inline fn Fixed.plus(self, other: Fixed) -> Fixed? {
  claim if result is some(sum) { sum.value() == @value() + other.value() }

  if @places == other.places {
    return Fixed { units: try @units.checked_add(other.units), places: @places }
  }

  places = max(@places, other.places)
  left = try @units.checked_mul(powers_of_ten[places - @places])
  right = try other.units.checked_mul(powers_of_ten[places - other.places])
  proof {
    table_has_powers()
    numerals.more_places(@units, @places, places - @places)
    numerals.more_places(other.units, other.places, places - other.places)
  }

  Fixed { units: try left.checked_add(right), places }
}

pub inline fn Fixed.minus(self, other: Fixed) -> Fixed? {
  claim if result is some(rest) { rest.value() == @value() - other.value() }

  @plus(Fixed { units: try 0.checked_sub(other.units), places: other.places })
}
