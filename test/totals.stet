// Loads workbooks that have a sum, a count or a uniqueness rule for each sheet. It fails if that
// takes time for the square of the number of rules.

import json { Tree }
import random { Rng }
import revalidate { Check, Rule, Validator }
import /tests/support/scripts { insist }
import /tests/support/trees { parsed }

const sheets = 16_000

// A workbook takes about a tenth of this.
const allowed_time = 1s

// Sums take under twice as long to prepare as limits. Comparing each pair takes 50 times or more.
const allowed_ratio = 10

fn sheet() -> Tree { parsed(`{"rows": [1, 2, 3]}`) }

fn workbook(contents: Tree) -> Tree { json.from_members([("sheets", contents)]) }

fn rules_for(steps: [Text], check: Check) -> List<Rule> {
  steps.map(step => Rule { name: step, each: "/sheets/{step}", check })
}

// Returns the best of three tries.
fn time_to_load(rules: [Rule], document: Tree) -> Duration {
  var best = 1h
  for _ in 0..3 {
    start = Clock.monotonic()
    insist(Validator.new(rules, document).error_count() == 0, "there are no errors")
    best = min(best, Clock.monotonic() - start)
  }

  best
}

fn load_in_time(name: Str, rules: [Rule], document: Tree) {
  taken = time_to_load(rules, document)
  Console.print("{name}: {taken}")
  insist(taken < allowed_time, "{name} was slow")
}

fn move_a_sheet(take rules: List<Rule>, document: Tree) {
  rules[1].check = :sum("/rows/*", [:at_most("6")])
  var validator = Validator.new(rules, document)
  raised = validator.replace("/sheets/0/rows/0", json.from_int(4))
  insist(raised.appeared.is_empty() and raised.cleared.is_empty(), "sheet 0 may add up to 9")

  moved = validator.move("/sheets/0", 1)
  insist(
    moved.cleared.is_empty()
      and moved.appeared is [error]
      and "{error}" == "/sheets/1 adds up to 9, but must add up to at most 6 (1)",
    "sheet 1 may not",
  )
  insist(validator.move("/sheets/1", 0).cleared == moved.appeared, "moving it back clears that")
  insist(validator.errors().is_empty(), "no error is left")
}

fn load_workbooks() {
  names = List.filled_by(sheets, number => "s{number}")
  positions = List.filled_by(sheets, number => "{number}")
  by_name = workbook(json.from_members(names.map(name => (name[..], sheet()))))
  by_position = workbook(:list(List.filled(sheets, sheet())))
  checks: List<(Text, Check)> = [
    ("sums", :sum("/rows/*", [:at_most("10")])),
    ("counts", :count("/rows/*", [:at_most("10")])),
    ("unique rows", :unique("/rows/*")),
  ]

  for (kind, check) in checks {
    load_in_time("{kind} by name", rules_for(names, check), by_name)
    load_in_time("{kind} by position", rules_for(positions, check), by_position)
  }

  move_a_sheet(rules_for(positions, checks[0].1), by_position)
}

// Each rule will have its own number in place of a #, which makes a name or a position.
fn any_template(edit rng: Rng, depth: Size) -> Text {
  steps: List<Text> = ["/*", "/a", "/b", "/0", "/s#", "/#"]
  var template = List.filled_by(depth, _ => steps[rng.below(steps.size)])
  template[rng.below(depth)] = if rng.below(2) == 0 { "/s#" } else { "/#" }
  template.join("")
}

// Each number has wildcards at different steps.
fn wildcards_for(number: Int) -> Text {
  number.to_radix(2, 12).replace("0", "/a").replace("1", "/*")
}

// The rules take turns among the templates.
fn prepare_in_time(templates: [Text]) {
  scopes = List.filled_by(sheets, at => templates[at % templates.size].replace("#", "{at}"))
  limits = scopes.map(each => Rule { name: "", each, check: :number("/a", [:at_most("1")]) })
  sums = scopes.map(each => Rule { name: "", each, check: :sum("/*", [:at_most("1")]) })
  (usual, taken) = (time_to_load(limits, :list([])), time_to_load(sums, :list([])))
  Console.print("{templates.first_items(4).join(" ")}: {usual} for limits, {taken} for sums")
  insist(taken < usual * allowed_ratio, "the sums were slow")
}

fn main() {
  var rng = random.new(1)
  for _ in 0..20 {
    depth = 1 + rng.below(5)
    prepare_in_time(List.filled_by(1 + rng.below(4), _ => any_template(edit rng, depth)))
  }

  prepare_in_time(["/s#/a", "/*/s#"])
  prepare_in_time(["/one/scope/for/all"])
  prepare_in_time(List.filled_by(4096, number => "{wildcards_for(number)}/s#"))
  prepare_in_time(List.filled_by(4096, number => "/#{wildcards_for(number)}"))
  load_workbooks()
}
