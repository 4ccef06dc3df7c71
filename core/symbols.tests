test "each name has a symbol of its own, and no other name has one" (
  names: List<Text>,
  other: Text,
) {
  var symbols = Symbols.new()
  added = names.map(name => symbols.add(name))
  for at, name in names {
    expect added[at] != unnamed
      and symbols.find(name) == added[at]
      and symbols.text(added[at]) == name
  }

  expect symbols.names.size == Set.of(names).size + 1
  expect (symbols.find(other) == unnamed) == not names.has(other)
}

test "names that differ only in the middle, or by a zero byte, are told apart" {
  names: List<Text> = [
    "",
    "\u{0}",
    "a",
    "a\u{0}",
    "the same 1 the same",
    "the same 2 the same",
    "12",
  ]
  var symbols = Symbols.new()
  for at, name in names {
    expect symbols.find(name) == unnamed and symbols.add(name) == at + 1
  }

  expect symbols.position(symbols.find("12")) == 12 and symbols.position(symbols.find("a")) is none
}

test "names that want the same slot keep their symbols as the table grows" {
  names = List.filled_by(300, number => "the same {number.zero_pad(3)} the same")
  var symbols = Symbols.new()
  for name in names[..200] { _ = symbols.add(name) }
  for at, name in names {
    expected = if at < 200 { at + 1 } else { unnamed }
    path = "/{name}/next"
    expect symbols.find(name) == expected
    expect symbols.find_step(path, pointer.step_at(path, 1)) == expected
  }
}
