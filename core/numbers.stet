// Exact decimal numbers. Nothing is ever rounded to a float.

import decimal { Unbounded }

// Unbounded.read clamps an exponent at 2^56, which would make different numbers equal. So a number
// has to stay well short of that, on each side of its point.
const max_compared_digits = 1_000_000_000_000_000

// Returns none if the text isn't a number, or is one that can't be compared exactly.
pub fn read(text: Str) -> Unbounded? {
  number = try Unbounded.read(text)
  if has_digits_within(number, max_compared_digits) { number } else { none }
}

fn has_digits_within(number: Unbounded, limit: Int) -> Bool {
  (whole, fraction) = number.size()
  whole <= limit and fraction <= limit
}
