fn term(text: Str) -> Amount? { Amount.read(text) }

fn Total.shown(self) -> Text? { "{(try @amount()).number()}" }

test "a huge term leaves no trace on the small ones" {
  var total = Total.new()
  total.put(1, term("0.1"))
  total.put(2, term("1e300"))
  total.put(3, term("0.2"))
  total.remove(2)
  expect total.shown() == "0.3"
  total.put(1, term("-0.2"))
  expect total.shown() == "0"
}

test "there's no total while a term can't be added" {
  var total = Total.new()
  total.put(1, none)
  total.put(2, none)
  total.put(1, term("4"))
  expect total.shown() is none
  total.remove(2)
  expect total.shown() == "4"
}
