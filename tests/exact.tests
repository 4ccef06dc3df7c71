// The model's numbers. They're read, added and written a digit at a time, as on paper, so they
// share nothing with the package or with the libraries that it uses.

// It stands for `digits` times 10^exponent. They have no zero at either end, so equal numbers are
// `==`.
pub data Exact { is_negative: Bool = false, digits: Text = "", exponent: i128 = 0 }

fn tidied(is_negative: Bool, digits: Str, exponent: i128) -> Exact {
  kept = digits.trim_chars("0")
  if kept.is_empty() { return Exact {} }

  zeros = digits.size - 1 - (digits.bytes.find_last_where(digit => digit != '0') else 0)
  Exact { is_negative, digits: kept, exponent: exponent + zeros }
}

// Reads a valid JSON number.
pub fn Exact.read(source: Str) -> Exact {
  lowered = source.lower_ascii()
  (mantissa, power) = lowered.cut('e')
  (whole, fraction) = mantissa.trim_prefix("-").cut('.')
  var exponent: i128 = 0
  for digit in (power else "").trim_chars("+").trim_chars("-").bytes {
    exponent = exponent * 10 + (digit - '0')
  }

  if power?.starts_with("-") == true { exponent = -exponent }
  tidied(source.starts_with("-"), whole + (fraction else ""), exponent - (fraction else "").size)
}

pub fn Exact.of(count: Int) -> Exact { Exact.read("{count}") }

// The power of ten that's just above the first digit.
fn Exact.top(self) -> i128 { @exponent + @digits.size }

// Says whether neither side of the point has more digits than this.
pub fn Exact.has_digits_within(self, limit: Int) -> Bool { @top() <= limit and -@exponent <= limit }

fn Exact.is_nearer_zero(self, other: Exact) -> Bool {
  if @digits.is_empty() or other.digits.is_empty() { return not other.digits.is_empty() }
  (@top(), @digits[..]) < (other.top(), other.digits[..])
}

pub fn Exact.is_below(self, other: Exact) -> Bool {
  if @is_negative != other.is_negative { return @is_negative }
  if @is_negative { other.is_nearer_zero(self) } else { @is_nearer_zero(other) }
}

fn Exact.digit_at(self, power: i128) -> Int {
  if @exponent <= power < @top() { @digits[Int(@top() - 1 - power)] - '0' } else { 0 }
}

pub fn Exact.plus(self, other: Exact) -> Exact {
  if @is_nearer_zero(other) { return other.plus(self) }

  sign = if @is_negative == other.is_negative { 1 } else { -1 }
  lowest = min(@exponent, other.exponent)
  var backward = List<u8>(), carry = 0
  for power in Int(lowest)..=Int(@top()) {
    column = @digit_at(power) + sign * other.digit_at(power) + carry
    backward.push('0' + u8(column.floor_mod(10)))
    carry = column.floor_div(10)
  }

  tidied(@is_negative, backward.reversed().utf8_lossy(), lowest)
}

// A longer run of zeros than this is written as an exponent.
const max_zeros = 20

pub fn Exact.shown(self) -> Text {
  if @digits.is_empty() { return "0" }

  unsigned = if @exponent > max_zeros or -@top() > max_zeros {
    "{@digits}e{@exponent}"
  } else if @exponent >= 0 {
    @digits + "0".repeat(Int(@exponent))
  } else if @top() > 0 {
    "{@digits[..Int(@top())]}.{@digits[Int(@top())..]}"
  } else {
    "0.{"0".repeat(Int(-@top()))}{@digits}"
  }

  if @is_negative { "-{unsigned}" } else { unsigned }
}

test "the model's numbers agree with whole thousandths" (a: i32, b: i32) {
  (tenths, thousandths) = (Exact.read("{a}e-1"), Exact.read("{b}E-3"))
  expect tenths.plus(thousandths) == Exact.read("{Int(a) * 100 + b}e-3")
  expect tenths.is_below(thousandths) == (Int(a) * 100 < b)
  expect Exact.of(a).shown() == "{a}" and Exact.read(thousandths.shown()) == thousandths
}
