// Exact decimal numbers. Nothing is ever rounded to a float.

import big { Integer }
import decimal { Unbounded }

// Unbounded.read clamps an exponent at 2^56, which would make different numbers equal. So a number
// has to stay well short of that, on each side of its point.
const max_compared_digits = 1_000_000_000_000_000

// Returns none if the text isn't a number, or is one that can't be compared exactly.
pub fn read(text: Str) -> Unbounded? {
  number = try Unbounded.read(text)
  if has_digits_within(number, max_compared_digits) { number } else { none }
}

fn has_digits_within(number: Unbounded, limit: Int) -> Bool {
  (whole, fraction) = number.size()
  whole <= limit and fraction <= limit
}

// Adding writes out every digit, so one term such as 1e999999999 would otherwise fill the memory.
// This many fit on each side of the point, which is more than any 64-bit float needs.
pub const max_added_digits = big.max_decimal_digits / 2

pub fn can_be_added(number: Unbounded) -> Bool { has_digits_within(number, max_added_digits) }

// A number that can be added. It stands for units / 10^places.
pub type Amount { units: Integer, places: Places }

type Places = Int where 0 <= it <= max_added_digits

// The number as a whole count of the smallest fraction that an Amount can hold.
pub spec fn Amount.value(self) -> Int { @units.value() * big.power(10, max_added_digits - @places) }

pub fn Amount.zero() -> Amount {
  claim result.value() == 0

  Amount { units: Integer.from_int(0), places: 0 }
}

pub fn Amount.of_units(units: Int, places: Int) -> Amount {
  require 0 <= places <= max_added_digits

  Amount { units: Integer.from_int(units), places }
}

// Returns none if the number has too many digits.
pub fn Amount.of(number: Unbounded) -> Amount? {
  if not can_be_added(number) { return none }

  text = "{number}"
  written = decimal.split(text) else panic("a number is shown as it's written")
  (digits, exponent) = written.significant()
  if digits.is_empty() { return Amount.zero() }

  units =
    scaled(Integer.parse_decimal(digits) else panic("the digits were counted"), max(exponent, 0))
  Amount { units: if written.is_negative { units.neg() } else { units }, places: max(-exponent, 0) }
}

pub fn Amount.plus(self, other: Amount) -> Amount {
  claim result.value() == @value() + other.value()

  places = max(@places, other.places)
  Amount { units: @units_at(places).add(other.units_at(places)), places }
}

pub fn Amount.minus(self, other: Amount) -> Amount {
  claim result.value() == @value() - other.value()

  places = max(@places, other.places)
  Amount { units: @units_at(places).sub(other.units_at(places)), places }
}

pub spec fn Amount.is_same(self, other: Amount) -> Bool { @minus(other).units.is_zero() }

pub fn Amount.number(self) -> Unbounded {
  Unbounded.read("{@units}e-{@places}") else panic("that's how a number is written")
}

fn Amount.units_at(self, places: Places) -> Integer {
  require places >= @places
  claim result.value() * big.power(10, max_added_digits - places) == @value()

  proof powers_multiply(places - @places, max_added_digits - places)
  scaled(@units, places - @places)
}

proof fn powers_multiply(a: Int, b: Int) {
  require a >= 0, b >= 0
  claim big.power(10, a + b) == big.power(10, a) * big.power(10, b)
  decreases a

  if a > 0 { powers_multiply(a - 1, b) }
}

fn scaled(units: Integer, zeros: Size) -> Integer {
  claim result.value() == units.value() * big.power(10, zeros)

  if zeros == 0 { units } else { units.mul(Integer.from_int(10).pow(zeros)) }
}
