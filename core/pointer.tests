test "a path is split at its slashes" {
  expect parse_path("") == List<Text>()
  expect parse_path("/") is some([""])
  expect parse_path("/orders/3/*") is some(["orders", "3", "*"])
  expect parse_path("/a~1b/~01") is some(["a/b", "~1"])
}

test "a malformed path is refused" {
  expect parse_path(each("orders", "/a~", "/a~2", "/~/0")) is none
}

test "any names read back from their path" (steps: List<Text>) {
  expect parse_path(format_path(steps)) == steps
}

test "names that look like escapes read back" {
  steps: List<Text> = [each("~", "/", "") + each("0", "1", "~", "/") + each("0", "1", "")]
  expect parse_path(format_path(steps)) == steps
}

test "a star is a wildcard only as a whole step" {
  expect parse_pattern("/a/*") is some([:named("a"), :wildcard])
  expect parse_pattern("/~2/~02") is some([:named("*"), :named("~2")])
  expect parse_pattern(each("/**", "/a*", "*", "/~3")) is none
}

test "a position is plain digits" {
  expect position("0") == 0 and position("120") == 120
  expect position(each("", "-", "-1", "+1", "01", "1.0", "99999999999999999999")) is none
}

test "a step ends at the next slash, or with the path" (letters: List<u8>) {
  path = letters.map(letter => "/.0a\u{0}\u{7f}bcdefghijk"[letter % 16] | letter & 0x80)
  for start in 0..=path.size { expect step_at(path, start) == step_at_slowly(path, start) }
}

test "a step's position is read as any other is" {
  step =
    each("", "0", "7", "00", "01", "10", "1a", "-", ":", "12345678", "02345678", "123456789", "é")
  path = each("/", "/a longer path/") + step
  expect step_at(path + each("", "/3"), path.size - step.size).position(path) == position(step)
}
