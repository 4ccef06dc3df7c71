// Loads workbooks that have a sum, a count or a uniqueness rule for each sheet. It fails if that
// takes time for the square of the number of rules.

import json { Tree }
import revalidate { Check, Rule, Validator }

const sheets = 16_000

// A workbook takes about a tenth of this.
const allowed_time = 1s

data Wrong { what: Text }

fn insist(is_right: Bool, what: Str) fails Wrong {
  if not is_right { fail Wrong { what } }
}

fn sheet() -> Tree {
  Tree.read_json(`{"rows": [1, 2, 3]}`) else panic("it's valid JSON")
}

fn workbook(contents: Tree) -> Tree { json.from_members([("sheets", contents)]) }

fn rules_for(steps: [Text], check: Check) -> List<Rule> {
  steps.map(step => Rule { name: step, each: "/sheets/{step}", check })
}

// The best of three tries counts.
fn load_in_time(name: Str, rules: [Rule], document: Tree) {
  var best = 1h
  for _ in 0..3 {
    start = Clock.monotonic()
    insist(Validator.new(rules, document).error_count() == 0, "{name} has no errors")
    best = min(best, Clock.monotonic() - start)
  }

  Console.print("{name}: {best}")
  insist(best < allowed_time, "{name} was slow")
}

fn move_a_sheet(take rules: List<Rule>, document: Tree) {
  rules[1].check = :sum("/rows/*", [:at_most("6")])
  var validator = Validator.new(rules, document)
  raised = validator.replace("/sheets/0/rows/0", json.from_int(4))
  insist(raised.appeared.is_empty() and raised.cleared.is_empty(), "sheet 0 may add up to 9")

  moved = validator.move("/sheets/0", 1)
  insist(
    moved.cleared.is_empty()
      and moved.appeared is [error]
      and "{error}" == "/sheets/1 adds up to 9, but must add up to at most 6 (1)",
    "sheet 1 may not",
  )
  insist(validator.move("/sheets/1", 0).cleared == moved.appeared, "moving it back clears that")
  insist(validator.errors().is_empty(), "no error is left")
}

fn load_workbooks() {
  names = List.filled_by(sheets, number => "s{number}")
  positions = List.filled_by(sheets, number => "{number}")
  by_name = workbook(json.from_members(names.map(name => (name[..], sheet()))))
  by_position = workbook(:list(List.filled(sheets, sheet())))
  checks: List<(Text, Check)> = [
    ("sums", :sum("/rows/*", [:at_most("10")])),
    ("counts", :count("/rows/*", [:at_most("10")])),
    ("unique rows", :unique("/rows/*")),
  ]

  for (kind, check) in checks {
    load_in_time("{kind} by name", rules_for(names, check), by_name)
    load_in_time("{kind} by position", rules_for(positions, check), by_position)
  }

  move_a_sheet(rules_for(positions, checks[0].1), by_position)
}

fn main() { load_workbooks() }
