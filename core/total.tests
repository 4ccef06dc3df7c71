import /tests/plain/total as plain

const sources: List<Text> = [
  "0.1", "-0.25", "7", "999999999999999999", "-999999999999999999", "0.00000000000000001",
  "0.30000000000000004", "1e2", "1e300", "-1e300", "1e-300", "1e999999999",
]

fn term(source: Str) -> Term {
  if fixed.read(source) is some(small) { return :small(small) }
  :large(Amount.read(source) else return :unusable)
}

fn Total.shown(self) -> Text? {
  match @sum() {
    :small(small) => small.reduced().text()
    :large(large) => large.text()
    :unusable => none
  }
}

// Each step names a place, and the term that's put there if it's empty.
test "a total agrees with the plain one, which is proved" (steps: List<(u8, u8)>) {
  var total = Total {}, model = plain.Total.new(), held = Map<u32, Text>()
  for (place, choice) in steps {
    node = u32(place % 16)
    if held.swap_remove(node) is some(source) {
      total.remove(term(source))
      model.remove(node)
    } else {
      held[node] = sources[choice % sources.size]
      total.add(term(held[node]))
      model.put(node, Amount.read(held[node]))
    }

    expect total.shown() == model.amount().map(sum => "{sum.number()}")
  }
}

test "a sum goes back to a machine word once its odd term has gone" {
  odd = term(each("1e300", "1e-300", "0.00000000000000001"))
  var total = Total {}
  total.add(odd)
  for _ in 0..3 { total.add(term("12345.50")) }
  total.remove(odd)
  expect total.large is none and total.shown() == "37036.5"
}

test "a sum outgrows a machine word without losing a digit" {
  var total = Total {}
  for _ in 0..20 { total.add(term("999999999999999999")) }
  expect total.shown() == "19999999999999999980"
}
