import random
import /bench/session { Session }
import ./tests/awkward { any_edit, any_move, any_rules, any_scalar, any_value }
import ./tests/support/edits { Edit }

// Returns none if the edit is refused.
fn Validator.apply(edit self, change: Edit) -> Changes? {
  change.apply(edit self) catch _ { none }
}

// The arena is freed by hand, so nothing else would notice a block that's been forgotten.
fn Validator.expect_no_leak(edit self) {
  _ = @replace("", :null)
  expect @tracker.count_live() == 1
}

// The checked arena panics at an overrun or a use of a freed block, whether or not that would have
// changed an answer. The usual one uses its blocks again, which mustn't change an answer either.
fn run_checked_edits(seed: u64) {
  var rng = random.new(seed)
  scalars = List.filled_by(2 + rng.below(12), _ => any_scalar(edit rng))
  (declared, document) = (any_rules(edit rng, scalars), any_value(edit rng, scalars, 3))
  var usual = Validator.new(declared, document)
  var checked = Validator.within(Arena.checked(), declared, document)
  for step in 0..40 {
    now = usual.get("") else panic("there's a document")
    change = if step % 4 == 1 { any_move(edit rng, now) } else { any_edit(edit rng, scalars, now) }
    expect checked.apply(change) == usual.apply(change)
  }

  expect checked.errors() == usual.errors() and checked.get("") == usual.get("")
  usual.expect_no_leak()
  checked.expect_no_leak()
}

test "edits keep inside their blocks, and leave nothing behind" (seed: u64) {
  for run in 0..5 { run_checked_edits(seed +% u64(run)) }
}

test "so does a fixed run of seeds" {
  set_time_limit(120s)
  for seed in 0..400 { run_checked_edits(u64(seed)) }
}

test "so does a session over an order book" {
  var book = Session.new(300, 3)
  var checked = Validator.within(Arena.checked(), session.rules(), book.document())
  for _ in 0..3000 { expect checked.apply(book.next_edit()) is not none }
  expect checked.get("") == book.document()
  checked.expect_no_leak()
}

// Random rules seldom name two positions of one list, with tallies of different sizes.
test "an item's tallies stay inside its block wherever it shifts to" (seed: u64) {
  var rng = random.new(seed), declared = List<Rule>()
  for _ in 0..2 + rng.below(8) {
    check: Check = match rng.below(3) {
      0 => :sum("/*", [:at_most("2")])
      1 => :count("/*", [:at_most("2")])
      else => :unique("/*")
    }

    declared.push(Rule {
      name: "",
      each: ["/0", "/1", "/2", "/3", "/*", "/a"][rng.below(6)],
      check,
    })
  }

  var checked = Validator.within(Arena.checked(), declared, :list([]))
  for _ in 0..30 {
    item = Tree.list(List.filled_by(rng.below(4), _ => json.from_int(rng.below(3))))
    path = "/{rng.below(4)}"
    _ = checked.apply(if rng.below(3) == 0 { :remove(path) } else { :insert(path, item) })
    _ = checked.apply(:move("/{rng.below(4)}", rng.below(4)))
  }

  checked.expect_no_leak()
}
