fn expect_round_trip(number: u32) {
  expect (of(number) | zeros).le_bytes() == number.zero_pad(8).bytes
  expect value_of(of(number)) == number and count(of(number)) == "{number}".size
}

test "any eight digits are written and read back" (number: u32) {
  expect_round_trip(number % 100_000_000)
}

test "so is every value of each half" {
  for half in 0..10_000 { expect_round_trip(u32(half * 10_000 + (9999 - half))) }
}

test "only digits count as digits" {
  for byte in 0..256 {
    for at in 0..8 {
      var characters = [u8('9'); 8]
      characters[at] = u8(byte)
      expect are_all_digits(aligned(characters.load_le64(0), 8)) == u8(byte).is_digit()
    }
  }
}
