fn sum_finding(sum: Str, bound: Str) -> Finding? {
  Finding.of_breach(:sum, try fixed.read(sum), :at_most, try fixed.read(bound), at_the_site)
}

test "findings are the same when their problems are, however they're kept" {
  finding = try sum_finding("2.50", "1.0")
  expect finding.problem() == :wrong_sum("2.5", :at_most("1"))
  expect finding.is_same(try sum_finding("2.5", "1"))
    and finding.is_same(Finding.of(finding.problem()))
  expect not finding.is_same(try sum_finding("2.6", "1"))
    and not finding.is_same(Finding.of(finding.problem(), 1))
}

test "a number that goes from one bad value to another has the same finding" (a: Fixed, b: Fixed) {
  measure = each(Measure.number, Measure.length)
  expect Finding.of_breach(measure, a, :exactly, b, 1)
    .is_same(Finding.of_breach(measure, b, :exactly, b, 1))
}
