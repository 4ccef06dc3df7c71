// Decimal numbers that fit in a machine word, as nearly all do. They're as exact as those in
// numbers.stet, which takes over for the rest.

import ./digits

pub const max_digits = 18

pub type Places = Int where 0 <= it < max_digits

// It stands for units / 10^places. So 2.5 and 2.50 differ by `==`, but not by `compare`.
pub data Fixed { units: Int, places: Places = 0 }

pub const powers_of_ten: List<Int> = List.filled_by(max_digits, n => 10.pow(n))

// Reads a valid JSON number. Returns none if `text` wouldn't give back the same spelling, or it has
// over max_digits digits.
pub inline fn read(source: [u8]) -> Fixed? {
  if not 1 <= source.size <= 8 or source[0] == '-' { return read_slowly(source) }

  // Of the other characters in a number, an e has the bit 0x40 here, and a point has 0x10.
  all = digits.aligned(source.load_le64_padded(), source.size)
  if all & 0x4040_4040_4040_4040 != 0 { return none }
  point = all & 0x1010_1010_1010_1010
  if point == 0 { return Fixed { units: digits.value_of(all) } }

  whole = all & ((point >> 4) - 1)
  fraction = all & (0 -% (point <<% 4))
  Fixed { units: digits.value_of(whole <<% 8 | fraction), places: 7 - point.trailing_zeros() / 8 }
}

fn read_slowly(source: [u8]) -> Fixed? {
  start = Int(source.first() == '-')
  if source.size - start > max_digits + 1 { return none }

  // Nineteen digits fit in a u64, so this never wraps.
  var units: u64 = 0, places = 0
  for at in start..source.size {
    byte = source[at]
    if byte.is_digit() {
      units = units *% 10 +% u64(byte - '0')
    } else if byte == '.' {
      places = source.size - 1 - at
    } else {
      return none
    }
  }

  if source.size - start > max_digits and places == 0 or start == 1 and units == 0 { return none }
  Fixed { units: if start == 1 { -Int(units) } else { Int(units) }, places }
}

// Writes it with all of its places.
pub fn Fixed.text(self) -> Text {
  if not 0 <= @units < 10_000_000 or @places > 6 { return @text_slowly() }

  // The first of the eight digits is a zero, so the whole part can move up to make room for a
  // point.
  all = digits.of(u32(@units))
  var characters = all | digits.zeros, size = max(digits.count(all), @places + 1)
  if @places > 0 {
    point = 8 * (7 - @places)
    whole = (characters >> 8) & ((u64(1) << point) - 1)
    characters = whole | u64('.') << point | characters >> (point + 8) << (point + 8)
    size += 1
  }

  bytes = (characters >> (8 * (8 - size))).le_bytes()
  (bytes.ascii() else panic("it's all ASCII"))[..size].as_str()
}

fn Fixed.text_slowly(self) -> Text {
  var buffer = [u8('0'); 24], at = 24
  var rest = if @units < 0 { 0 -% u64.wrap(@units) } else { u64(@units) }
  for _ in 0..@places {
    at -= 1
    buffer[at] = '0' + u8(rest % 10)
    rest /= 10
  }

  if @places > 0 {
    at -= 1
    buffer[at] = '.'
  }

  loop {
    at -= 1
    buffer[at] = '0' + u8(rest % 10)
    rest /= 10
    if rest == 0 { break }
  }

  if @units < 0 {
    at -= 1
    buffer[at] = '-'
  }

  (copy buffer[at..]).into_text() else panic("it's all ASCII")
}

// Drops the zeros at the end of the fraction, so that equal numbers are `==`.
pub fn Fixed.reduced(self) -> Fixed {
  var units = @units, places = @places
  while places > 0 and units % 10 == 0 {
    units /= 10
    places -= 1
  }

  Fixed { units, places }
}

// Returns -1, 0 or 1, as this number is below, at or above the other.
pub inline fn Fixed.compare(self, other: Fixed) -> Int {
  if @places == other.places { return Int(@units > other.units) - Int(@units < other.units) }

  left = i128(@units) * i128(powers_of_ten[other.places])
  right = i128(other.units) * i128(powers_of_ten[@places])
  Int(left > right) - Int(left < right)
}

// Returns none if the sum doesn't fit.
pub inline fn Fixed.plus(self, other: Fixed) -> Fixed? {
  if @places == other.places {
    return Fixed { units: try @units.checked_add(other.units), places: @places }
  }

  places = max(@places, other.places)
  left = try @units.checked_mul(powers_of_ten[places - @places])
  right = try other.units.checked_mul(powers_of_ten[places - other.places])
  Fixed { units: try left.checked_add(right), places }
}

pub inline fn Fixed.minus(self, other: Fixed) -> Fixed? {
  @plus(Fixed { units: try 0.checked_sub(other.units), places: other.places })
}
