test "an error is reported when it appears, changes and clears, and not in between" {
  var ledger = Ledger<u8, Text>.new()
  expect ledger.record(7, none) == Outcome<Text> {}

  first = Entry<Text> { id: 1, finding: "too low" }
  expect ledger.record(7, "too low") == Outcome { appeared: first }
  expect ledger.record(7, "too low") == Outcome<Text> {}
  expect ledger.site_of(1) == 7

  second = Entry<Text> { id: 2, finding: "too high" }
  expect ledger.record(7, "too high") == Outcome { cleared: first, appeared: second }
  expect ledger.site_of(1) is none

  expect ledger.record(7, none) == Outcome { cleared: second }
  expect ledger.entries.is_empty() and ledger.sites.is_empty()
}
