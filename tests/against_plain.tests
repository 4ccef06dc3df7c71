// The package beside the plain validator. Every answer has to be the same, including the ids that
// errors get and the reasons for refusals. Unlike the model of a full validation, the plain
// validator can read any value.

import json { Tree }
import random { Rng }
import revalidate { Changes, Check, Refusal, Rule, Validator, path_of }
import /bench/session { Session }
import ./awkward { any_edit, any_move, any_rules, any_scalar, any_value }
import ./plain/plain
import ./support/edits { Edit }
import ./support/trees { parsed }

type Pair { fast: Validator, plain: plain.Validator }
type Answer = done(Changes) | refused(Refusal)

fn Pair.new(rules: [Rule], document: Tree) -> Pair {
  pair = Pair { fast: Validator.new(rules, document), plain: plain.Validator.new(rules, document) }
  pair.expect_same()
  pair
}

fn Pair.apply(edit self, change: Edit) {
  edited = change.path()
  expect (@fast.targets_of(edited) catch _ { none }) == (@plain.targets_of(edited) catch _ { none })
  expect (@fast.referrers_of(edited) catch _ { none })
    == (@plain.referrers_of(edited) catch _ { none })

  answer = Answer.done(change.apply(edit @fast)) catch refusal { Answer.refused(refusal) }
  expected = Answer.done(@plain.apply(change)) catch refusal { Answer.refused(refusal) }
  expect answer == expected
}

fn Pair.expect_same(self) {
  errors = @plain.errors()
  expect @fast.errors() == errors and @fast.error_count() == errors.size
  expect errors.all(error => @fast.error(error.id) == error)
  expect @fast.get("") == @plain.get("")
}

fn run_session(orders: Size, edits: Size, seed: u64) {
  var book = Session.new(orders, seed)
  var pair = Pair.new(session.rules(), book.document())
  for done in 1..=edits {
    pair.apply(book.next_edit())
    if done % (edits / 4) == 0 { pair.expect_same() }
  }
}

test "they agree on a session over a small order book" (seed: u64) { run_session(6, 200, seed) }

test "they agree on a longer one" {
  set_time_limit(120s)
  run_session(400, 4000, 1)
}

fn run_awkward_edits(seed: u64) {
  var rng = random.new(seed)
  scalars = List.filled_by(2 + rng.below(12), _ => any_scalar(edit rng))
  var pair = Pair.new(any_rules(edit rng, scalars), any_value(edit rng, scalars, 3))
  for step in 0..40 {
    document = pair.plain.get("") else panic("there's a document")
    pair.apply(
      if step % 4 == 1 {
        any_move(edit rng, document)
      } else {
        any_edit(edit rng, scalars, document)
      }
    )

    pair.expect_same()
  }
}

test "they agree on awkward values" (seed: u64) { run_awkward_edits(seed) }

// Generated seeds lean toward a few values, so these make sure of the variety.
test "they agree on a fixed run of seeds too" {
  set_time_limit(120s)
  for seed in 0..300 { run_awkward_edits(u64(seed)) }
}

fn any_rows(edit rng: Rng) -> Tree {
  // Some of these can't be added, or don't fit in a tally or in a cell.
  values = ["1", "2", "0.25", "1e30", "null", `"a text that's stored"`, "[1]"]
  size = if rng.below(8) == 0 { 20 } else { rng.below(4) }
  :list(List.filled_by(size, at => {
    if rng.below(4) < size / 8 { json.from_int(at) } else { parsed(values[rng.below(values.size)]) }
  }))
}

fn any_sheets(edit rng: Rng) -> Tree { :list(List.filled_by(3, _ => any_rows(edit rng))) }

// Rules at different positions keep their tallies in the same bytes of an item's block.
test "they agree as items shift between rules that tally them in different ways" (seed: u64) {
  var rng = random.new(seed)
  steps = ["0", "1", "2", "*"]
  checks: List<Check> = [:sum("/*", [:at_most("2")]), :count("/*", [:at_most("1")]), :unique("/*")]
  rules = List.filled_by(4 + rng.below(12), number => Rule {
    name: "{number}",
    each: "/{steps[rng.below(4)]}/{steps[rng.below(4)]}",
    check: checks[rng.below(3)],
  })

  var pair = Pair.new(rules, :list(List.filled_by(3, _ => any_sheets(edit rng))))
  for _ in 0..40 {
    book = "/{rng.below(3)}"
    sheet = "{book}/{rng.below(3)}"
    pair.apply(match rng.below(8) {
      0 => :insert(book, any_sheets(edit rng))
      1 => :insert(sheet, any_rows(edit rng))
      2 => :remove(book)
      3 => :remove(sheet)
      4 => :move(book, rng.below(3))
      5 | 6 => :move(sheet, rng.below(3))
      else => :replace(sheet, any_rows(edit rng))
    })

    pair.expect_same()
  }
}

fn any_keyed_items(edit rng: Rng) -> Tree {
  keys = ["1", "2", `"a text that's stored"`, "[]", "[1]", "[2, 1]", "[[1], 2]", `{"0": 1}`]
  :list(List.filled_by(3 + rng.below(3), _ => {
    var item = json.from_members([])
    for name in ["j", "k"] {
      if rng.below(3) > 0 { _ = item.put(name, parsed(keys[rng.below(keys.size)])) }
    }

    item
  }))
}

// An old key is matched to its item by their order, which the sites that leave mustn't disturb.
test "they agree when one edit changes and removes many items' keys" (seed: u64) {
  var rng = random.new(seed)
  paths = ["/j", "/k", "/k/0", "/k/1"]
  rules = List.filled_by(3 + rng.below(6), number => {
    (name, path) = ("{number}", paths[rng.below(paths.size)])
    match rng.below(4) {
      0 => Rule { name, each: "/*{path}", check: :sum("/*", [:at_most("1")]) }
      1 => Rule { name, check: :unique("/*{path}") }
      else => Rule { name, check: :unique_by("/*", [path]) }
    }
  })

  var pair = Pair.new(rules, any_keyed_items(edit rng))
  for _ in 0..20 {
    pair.apply(:replace("", any_keyed_items(edit rng)))
    pair.apply(:move("/{rng.below(3)}/k/0", 1))
    pair.expect_same()
  }
}
