import random

test "rows are sorted as lists would be, however many bits they need" (
  triples: List<(u32, u32, u8)>,
) {
  rows = triples.map(
    ((a, b, c)) => List.filled_by(4, at => [(Int(a) % 3) << 31, Int(b), Int(a), Int(c)][at])
  )
  lineages = Lineages { width: 4, nodes: [], ranks: rows.flatten() }
  expect lineages.sorted_rows().map(row => copy rows[row]) == rows.sorted()
}

test "so are many rows, with ties" (seed: u64) {
  var rng = random.new(seed)
  rows = List.filled_by(300, _ => List.filled_by(4, at => rng.below([3, 1 << 33, 2, 1 << 31][at])))
  lineages = Lineages { width: 4, nodes: [], ranks: (rows + rows).flatten() }
  expect lineages.sorted_rows().map(row => copy rows[row % 300]) == (rows + rows).sorted()
}
