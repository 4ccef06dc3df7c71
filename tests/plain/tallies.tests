test "a tally that's emptied leaves nothing behind" {
  scope = Site { rule: 0, role: :scope, node: 1 }
  var tallies = Tallies.new()
  tallies.count_in(scope)
  tallies.put_term(scope, 2, none)
  expect tallies.add_key(scope, 2, "a") is none

  tallies.count_out(scope)
  tallies.remove_term(scope, 2)
  expect tallies.remove_key(scope, 2) is none
  expect tallies.counts.is_empty() and tallies.totals.is_empty() and tallies.keys.is_empty()
}
