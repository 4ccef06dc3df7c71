import random { Rng }
import ./rules { Rule }

fn any_scope(edit rng: Rng) -> List<Text> {
  List.filled_by(rng.below(4), _ => match rng.below(5) {
    0 => "*"
    1 | 2 => "{rng.below(9)}"
    else => "n{rng.below(3)}"
  })
}

fn can_match_together(a: [Text], b: [Text]) -> Bool {
  a.size == b.size and List
    .filled_by(a.size, at => at)
    .all(at => { a[at] == b[at] or a[at] == "*" or b[at] == "*" })
}

// The most cells that any scope's block takes, with a sum for each of these scopes.
fn largest_block(scopes: [List<Text>]) -> Size {
  plans = scopes.map(steps => {
    plan.compile(Rule { name: "", each: pointer.format_path(steps), check: :sum("/*", []) })
  })

  Rulebook.new(plans).checks.map(check => check.tally_cells).max() else 0
}

test "rules that never have the same scope at once take no room from each other" (seed: u64) {
  var rng = random.new(seed), scopes = List<List<Text>>()
  for _ in 0..100 {
    scope = any_scope(edit rng)
    if not scopes.any(other => can_match_together(scope, other)) { scopes.push(scope) }
  }

  expect largest_block(scopes) == largest_block(scopes[..1])
}

test "a cell needs room for its row's rule and its column's, in whatever order they come" (
  seed: u64,
) {
  var rng = random.new(seed), scopes = List<List<Text>>()
  prefix = each("", "n")
  for number in 0..20 {
    scopes += [["{prefix}{number}", "*"], ["*", "{prefix}{number}"]]
  }

  rng.shuffle(edit scopes)
  expect largest_block(scopes) == largest_block([["a"], ["a"]])
}

test "scopes that are far longer than any path can still be placed" {
  scope: List<Text> = List.filled(50_000, "a")
  expect largest_block([scope, scope]) == largest_block([["a"], ["a"]])
}
