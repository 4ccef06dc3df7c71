// What a number's text means. This is only for claims, which all measure a number by its *value*:
// a whole count of the smallest fraction that can be added.

// Adding writes out every digit, so one term such as 1e999999999 would otherwise fill the memory.
// This many fit on each side of the point, which is more than any 64-bit float needs.
pub const max_added_digits = 2500

// The value of units / 10^places.
pub spec fn value_of(units: Int, places: Int) -> Int {
  opaque
  units * pow10(max_added_digits - places)
}

// This lets a claim be about every value, where an Int would only cover 64 bits.
pub spec data Value { units: Int }

pub spec fn is_digit(byte: u8) -> Bool { '0' <= byte <= '9' }

// The whole number that a text's digits make, if all else is skipped.
pub spec fn digits_in(text: [u8]) -> Int {
  claim result >= 0

  if text.size == 0 { return 0 }
  last = text[text.size - 1]
  if is_digit(last) {
    digits_in(text[..text.size - 1]) * 10 + (last - '0')
  } else {
    digits_in(text[..text.size - 1])
  }
}

pub spec fn signed_digits_in(text: [u8]) -> Int {
  if text.size > 0 and text[0] == '-' { -digits_in(text) } else { digits_in(text) }
}

// The text is digits, except that it may start with a minus sign, and has a point before the last
// `places` if there are any.
pub spec fn is_plain(text: [u8], places: Int) -> Bool {
  0 <= places < text.size and every at in 0..text.size {
    if places > 0 and at == text.size - 1 - places {
      text[at] == '.'
    } else {
      is_digit(text[at]) or at == 0 and text[at] == '-'
    }
  }
}

// The part before any exponent.
pub spec fn mantissa(text: [u8]) -> [u8] {
  text[..text.find_where(byte => byte == 'e' or byte == 'E') else text.size]
}

pub spec fn places_in(plain: [u8]) -> Int {
  if plain.find('.') is some(point) { plain.size - 1 - point } else { 0 }
}

pub spec fn exponent_in(text: [u8]) -> Int? {
  if mantissa(text).size == text.size { 0 } else { parsed_int(text[mantissa(text).size + 1..]) }
}

// Every JSON number is one of these.
pub spec fn is_numeral(text: [u8]) -> Bool {
  is_plain(mantissa(text), places_in(mantissa(text))) and exponent_in(text) is not none
}

// Says whether digits × 10^exponent has exactly this value.
pub spec fn scales_to(digits: Int, exponent: Int, value: Int) -> Bool {
  opaque
  shift = max_added_digits + exponent
  if shift >= 0 { digits * pow10(shift) == value } else { digits == value * pow10(-shift) }
}

// The text is a number, and has exactly this value.
pub spec fn spells(text: [u8], value: Int) -> Bool {
  plain = mantissa(text)
  is_numeral(text)
    and scales_to(signed_digits_in(plain), (exponent_in(text) else 0) - places_in(plain), value)
}

// The text is `units`, with a point before the last `places` digits.
pub spec fn spells_plainly(text: [u8], units: Int, places: Int) -> Bool {
  is_plain(text, places) and signed_digits_in(text) == units
}

pub proof fn plain_numeral(text: [u8], places: Int) {
  require is_plain(text, places)
  claim mantissa(text) == text and places_in(text) == places and exponent_in(text) == 0
  claim is_numeral(text)
}

pub proof fn plain_spelling(text: [u8], units: Int, places: Int) {
  require spells_plainly(text, units, places), places <= max_added_digits
  claim spells(text, value_of(units, places))

  plain_numeral(text, places)
}

// A text has only one value.
pub proof fn one_value(text: [u8], a: Int, b: Int) {
  require spells(text, a), spells(text, b)
  claim a == b
}

pub proof fn digits_join(front: [u8], back: [u8]) {
  require every byte in back { is_digit(byte) }
  claim digits_in(front + back) == digits_in(front) * pow10(back.size) + digits_in(back)
  decreases back.size

  if back.size > 0 { digits_join(front, back[..back.size - 1]) }
}

// Does the same as `digits_in` from the other end, for code that writes backward.
pub spec fn digits_after(start: Int, text: [u8]) -> Int {
  decreases text.size

  if text.size == 0 { return start }
  digits_after(if is_digit(text[0]) { start * 10 + (text[0] - '0') } else { start }, text[1..])
}

pub proof fn digits_go_on(front: [u8], back: [u8]) {
  claim digits_in(front + back) == digits_after(digits_in(front), back)
  decreases back.size

  if back.size > 0 { digits_go_on(front + [back[0]], back[1..]) }
}

pub proof fn more_places(units: Int, places: Int, extra: Int) {
  require extra >= 0, places + extra <= max_added_digits
  claim value_of(units * pow10(extra), places + extra) == value_of(units, places)
}

// At the same places, values add and compare as their units do.
pub proof fn same_places(a: Int, b: Int, places: Int) {
  claim value_of(a + b, places) == value_of(a, places) + value_of(b, places)
  claim value_of(a - b, places) == value_of(a, places) - value_of(b, places)
  claim (value_of(a, places) < value_of(b, places)) == (a < b)
  claim (value_of(a, places) == value_of(b, places)) == (a == b)
  claim value_of(0, places) == 0
}

pub proof fn only_digits(text: [u8]) {
  require every byte in text { is_digit(byte) }
  claim digits_in(text) == value_of_digits(text, 10)
  decreases text.size

  if text.size > 0 { only_digits(text[..text.size - 1]) }
}

// Zeros at the end of the units can be taken from the places instead.
pub proof fn zeros_move(units: Int, zeros: Int, places: Int) {
  require zeros >= 0, places <= max_added_digits
  claim value_of(units * pow10(zeros), places) == value_of(units, places - zeros)
}

pub proof fn zeros_scale(units: Int, zeros: Int, exponent: Int) {
  spec net = exponent + zeros

  require zeros >= 0, net >= -max_added_digits

  claim scales_to(
    units * pow10(zeros),
    exponent,
    value_of(units * pow10(max(net, 0)), max(-net, 0)),
  )

  zeros_move(units, max(net, 0), max(-net, 0))
  shift = max_added_digits + exponent
  if shift >= 0 { pow10_of_sum(zeros, shift) } else { pow10_of_sum(shift + zeros, -shift) }
}

pub spec fn signed(sign: [u8], units: Int) -> Int {
  if sign.size == 0 { units } else { -units }
}

pub proof fn whole_number(sign: [u8], digits: [u8]) {
  require sign == "" or sign == "-", digits.size > 0, every byte in digits { is_digit(byte) }
  claim spells_plainly(sign + digits, signed(sign, digits_in(digits)), 0)
}

pub proof fn with_fraction(sign: [u8], whole: [u8], fraction: [u8]) {
  require sign == "" or sign == "-", whole.size > 0, fraction.size > 0
  require every byte in whole { is_digit(byte) }, every byte in fraction { is_digit(byte) }
  claim spells_plainly(
    sign + whole + "." + fraction,
    signed(sign, digits_in(whole + fraction)),
    fraction.size,
  )

  digits_join(sign, whole)
  prove digits_in(sign + whole + ".") == digits_in(whole)
}

pub proof fn spelling_with_exponent(whole: [u8], units: Int, exponent: Int) {
  require spells_plainly(whole, units, 0), exponent >= -max_added_digits
  claim spells(whole + "e" + signed_decimal(exponent), value_of(units, -exponent))

  plain_numeral(whole, 0)
}
