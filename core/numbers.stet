// Exact decimal numbers. Nothing is ever rounded to a float.

import big { Integer, Nat }
import decimal { Unbounded }
import ./numerals { digits_in, is_digit, is_numeral, max_added_digits, spells, value_of }

// Unbounded.read clamps an exponent at 2^56, which would make different numbers equal. So a number
// has to stay well short of that, on each side of its point.
const max_compared_digits = 1_000_000_000_000_000

// Returns none if the text isn't a number, or is one that can't be compared exactly.
pub fn read(text: Str) -> Unbounded? {
  number = try Unbounded.read(text)
  if has_digits_within(number, max_compared_digits) { number } else { none }
}

fn has_digits_within(number: Unbounded, limit: Int) -> Bool {
  (whole, fraction) = number.size()
  whole <= limit and fraction <= limit
}

// A number that can be added. It stands for units / 10^places.
pub type Amount { units: Integer, places: Places }

type Places = Int where 0 <= it <= max_added_digits

pub spec fn Amount.value(self) -> Int { value_of(@units.value(), @places) }

pub fn Amount.zero() -> Amount {
  claim result.value() == 0

  Amount { units: Integer.from_int(0), places: 0 }
}

pub fn Amount.of_units(units: Int, places: Int) -> Amount {
  require 0 <= places <= max_added_digits
  claim result.value() == value_of(units, places)

  Amount { units: Integer.from_int(units), places }
}

// Reads a valid JSON number. Returns none if it has too many digits to be added.
pub fn Amount.read(source: Str) -> Amount? {
  claim if is_numeral(source) and result is some(amount) { spells(source, amount.value()) }

  end = source.bytes.find_where(byte => byte == 'e' or byte == 'E') else source.size
  plain = source.bytes[..end]
  (digits, zeros) = significant(plain)
  if digits.is_empty() { return Amount.zero() }

  written = if end == source.size { 0 } else { try source[end + 1..].to_int() }
  places = if plain.find('.') is some(point) { end - 1 - point } else { 0 }
  exponent = try written.checked_add(zeros - places)
  if not -max_added_digits <= exponent <= max_added_digits - digits.size { return none }

  magnitude = Nat.parse_decimal(digits) else panic("the digits were counted")
  units = Integer.from_sign_and_magnitude(plain[0] == '-', magnitude)
  proof {
    numerals.only_digits(digits)
    numerals.zeros_scale(units.value(), zeros, exponent - zeros)
  }

  Amount { units: scaled(units, max(exponent, 0)), places: max(-exponent, 0) }
}

// Returns a text's digits without the zeros at either end, and how many of those came last.
fn significant(text: [u8]) -> (Text, Size) {
  claim every byte in result.0.bytes { is_digit(byte) }
  claim digits_in(result.0) * pow10(result.1) == digits_in(text)

  var digits = "", zeros: Size = 0
  for at, byte in text {
    invariant digits_in(digits) * pow10(zeros) == digits_in(text[..at])

    if byte == '0' {
      zeros += Int(not digits.is_empty())
    } else if byte is '1'..='9' {
      add_zeros(edit digits, zeros)
      digits.push(byte)
      zeros = 0
    }
  }

  (digits, zeros)
}

inline fn add_zeros(edit text: Text, count: Size) {
  claim text == old text + repeated_byte('0', count)
  claim digits_in(text) == digits_in(old text) * pow10(count)

  spec before = text
  for done in 0..count {
    invariant text == before + repeated_byte('0', done)

    text.push('0')
  }
}

// A longer run of zeros than this is written as an exponent, as an Unbounded's is.
const max_written_zeros = 20

// Equal numbers are written the same.
pub fn Amount.text(self) -> Text {
  claim spells(result, @value())

  all = @units.magnitude.decimal()
  (digits, zeros) = significant(all)
  proof {
    decimal_back(@units.magnitude.value())
    numerals.only_digits(all)
  }

  if digits.is_empty() { return "0" }

  exponent = zeros - @places
  spec units = if @units.negative { -digits_in(digits) } else { digits_in(digits) }
  proof numerals.zeros_move(units, zeros, @places)
  prove @value() == value_of(units, -exponent)
  var text = if @units.negative { "-" } else { "" }
  if exponent > max_written_zeros or -exponent - digits.size > max_written_zeros {
    proof numerals.whole_number(text, digits)
    text.add(digits)
    proof numerals.spelling_with_exponent(text, units, exponent)
    return "{text}e{exponent}"
  }

  if exponent >= 0 {
    var whole = digits
    add_zeros(edit whole, exponent)
    proof {
      numerals.whole_number(text, whole)
      numerals.plain_spelling(text + whole, units * pow10(exponent), 0)
    }

    return text + whole
  }

  var padded = ""
  add_zeros(edit padded, max(1 - exponent - digits.size, 0))
  proof numerals.digits_join(padded, digits)
  padded.add(digits)
  point = padded.size + exponent
  (whole, fraction) = (padded[..point], padded[point..])
  proof numerals.with_fraction(text, whole, fraction)

  "{text}{whole}.{fraction}"
}

pub fn Amount.plus(self, other: Amount) -> Amount {
  claim result.value() == @value() + other.value()

  places = max(@places, other.places)
  (left, right) = (@units_at(places), other.units_at(places))
  proof numerals.same_places(left.value(), right.value(), places)
  Amount { units: left.add(right), places }
}

pub fn Amount.minus(self, other: Amount) -> Amount {
  claim result.value() == @value() - other.value()

  places = max(@places, other.places)
  (left, right) = (@units_at(places), other.units_at(places))
  proof numerals.same_places(left.value(), right.value(), places)
  Amount { units: left.sub(right), places }
}

pub fn Amount.number(self) -> Unbounded {
  Unbounded.read(@text()) else panic("that's how a number is written")
}

fn Amount.units_at(self, places: Places) -> Integer {
  require places >= @places
  claim value_of(result.value(), places) == @value()

  proof numerals.more_places(@units.value(), @places, places - @places)
  scaled(@units, places - @places)
}

fn scaled(units: Integer, zeros: Size) -> Integer {
  claim result.value() == units.value() * pow10(zeros)

  prove every n in 0..=zeros { big.power(10, n) == pow10(n) }
  if zeros == 0 { units } else { units.mul(Integer.from_int(10).pow(zeros)) }
}
