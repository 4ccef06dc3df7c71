test "rows are sorted as lists would be, however many bits they need" (
  triples: List<(u32, u32, u8)>,
) {
  rows = triples.map(
    ((a, b, c)) => List.filled_by(4, at => [(Int(a) % 3) << 31, Int(b), Int(a), Int(c)][at])
  )
  lineages = Lineages { width: 4, nodes: [], ranks: rows.flatten() }
  expect lineages.sorted_rows().map(row => copy rows[row]) == rows.sorted()
}
