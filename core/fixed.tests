import decimal { Unbounded }
import json
import ./numbers { Amount }

fn exact(number: Fixed) -> Unbounded {
  Unbounded.read("{number.units}e-{number.places}") else panic("that's how a number is written")
}

fn amount(number: Fixed) -> Amount { Amount.of_units(number.units, number.places) }

test "a number that's read is written back the same" {
  text = each("0", "0.00", "7", "-12.50", "0.00000000000000001", "-999999999999999999")
  expect (try read(text)).text() == text and exact(try read(text)) == Unbounded.read(text)
}

test "one that wouldn't be, or is too long, is left to the slow path" {
  expect read(each("-0", "-0.00", "1e2", "1.5E-3", "1" + "0".repeat(18), "0." + "1".repeat(18)))
    is none
  expect read(each("9".repeat(19), "9".repeat(20), "-" + "9".repeat(19))) is none
  expect read("." + "9".repeat(18)) is none
}

test "it's written as an exact number is" (number: Fixed) {
  expect json.Number.of(number.text()) is not none
  expect Unbounded.read(number.text()) == exact(number)
  expect number.reduced().text() == "{exact(number)}"
  if read(number.text()) is some(again) { expect again == number }
}

test "comparing and adding agree with exact numbers" (a: Fixed, b: Fixed) {
  expect a.compare(b) == exact(a).compare(exact(b)).sign()
  expect (a.reduced() == b.reduced()) == (exact(a) == exact(b))
  if a.plus(b) is some(sum) { expect exact(sum) == amount(a).plus(amount(b)).number() }
  if a.minus(b) is some(rest) { expect exact(rest) == amount(a).minus(amount(b)).number() }
}

test "a sum fits unless it needs over 63 bits" {
  expect (try read("0.1")).plus(try read("-0.25")) == read("-0.15")
  expect Fixed { units: Int.max_value() }.plus(each(Fixed { units: 1 }, try read("-0.1"))) is none
}

test "the quick ways to read and write agree with the slow ones" (units: u32, size: u8) {
  for places in 0..9 {
    number = Fixed { units: units % 10.pow(size % 9), places }
    expect number.text() == number.text_slowly()
    for suffix in ["", "e1", "E-1", "e+1"] {
      expect read(number.text() + suffix) == read_slowly(number.text() + suffix)
    }
  }
}
