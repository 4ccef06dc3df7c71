test "a number is the same after it has been an amount" {
  text = each("0", "-0.0", "1200", "-12.50", "0.00120", "1.5e30", "-1e-30", "1e2499", "1e-2500")
  expect (try Amount.read(text)).number() == read(text)
}

test "any digits and exponent are kept" (digits: Int, exponent: i8) {
  text = "{digits}e{exponent}"
  expect (try Amount.read(text)).number() == read(text)
}

test "the longest number can be added, and a longer one can't" {
  longest = "9".repeat(2500) + "." + "9".repeat(2500)
  expect (try Amount.read(longest)).plus(try Amount.read("1e-2500")).number() == read("1e2500")
  expect Amount.read(each("1e2500", "1e-2501", "1e999999999", longest + "9")) is none
}

test "adding and subtracting agree with whole thousandths" (a: i32, b: i32) {
  tenths = try Amount.read("{a}e-1")
  thousandths = try Amount.read("{b}e-3")
  expect tenths.plus(thousandths).number() == read("{Int(a) * 100 + b}e-3")
  expect thousandths.minus(tenths).number() == read("{b - Int(a) * 100}e-3")
}

test "an amount is taken, and written, as an Unbounded would be" (digits: i32, exponent: i8) {
  zeros = "0".repeat(each(0, 30))
  power = Int(exponent) / 4 + each(0, -2500, 2490)
  for text in ["{digits}.{zeros}0e{power}", "0.{zeros}{Int(digits).abs()}E{power}"] {
    number = try read(text)
    expect Amount.read(text)?.text()
      == if has_digits_within(number, max_added_digits) { some("{number}") } else { none }
  }
}
