// Random edits under random rules. After each one, all that the validator says is compared with
// two full validations, from before the edit and after it.

import json { Tree }
import random { Rng }
import revalidate { Changes, Check, Error, Link, Refusal, Rule, Validator, max_nesting }
import ./awkward
import ./helpers { nested_lists }
import ./inventing { pick }
import ./model { Located, Resolved, Step, Verdict, spelled }
import ./support/edits { Edit }
import ./support/trees { parsed }

fn random_edit(edit rng: Rng, document: Tree) -> Resolved {
  target = pick(edit rng, model.everything(Located { path: [], value: document }))
  fresh = inventing.value(edit rng, 3 - target.path.size)
  child = inventing.value(edit rng, 2 - target.path.size)
  name = pick(edit rng, inventing.names)
  match (rng.below(4), target.value) {
    (0 | 1, :list(items)) => Resolved {
      path: target.path + [Step.item(rng.below(items.size + 1))],
      action: :insert(child),
    }
    (0 | 1, :object(_)) if target.value.get(name) is none => Resolved {
      path: target.path + [Step.member(name)],
      action: :insert(child),
    }
    (2, _) if not target.path.is_empty() => Resolved { path: target.path, action: :remove }
    (3, :list(_) | :object(_)) => Resolved {
      path: target.path,
      action: :replace(inventing.variation(edit rng, target.value)),
    }
    else => Resolved { path: target.path, action: :replace(fresh) }
  }
}

fn Resolved.apply_to_tree(self, edit document: Tree) {
  steps = @path.map(step => step.spelling())
  path = steps.map(step => step[..])
  match (@action, @path.last()) {
    (:move(position), _) => {
      item = document.remove_at(path) else panic("the item is there")
      Resolved { path: @destination(position), action: :insert(item) }.apply_to_tree(edit document)
    }
    (:remove, _) => expect document.remove_at(path) is not none
    (:insert(value), some(:item(position))) => _ = document.edit_at(path[..path.size - 1], list => {
      if edit list is :list(items) { items.insert(position, value) }
    })
    (:replace(value), none) => document = value
    (:insert(value) | :replace(value), _) => expect document.put_at(path, value)
  }
}

fn Resolved.destination(self, position: Int) -> List<Step> {
  @path[..@path.size - 1] + [Step.item(position)]
}

fn Resolved.call(self) -> Edit {
  match @action {
    :insert(value) => :insert(spelled(@path), value)
    :remove => :remove(spelled(@path))
    :replace(value) => :replace(spelled(@path), value)
    :move(position) => :move(spelled(@path), position)
  }
}

// Returns where the edit moves a value. One that's removed goes to a path that nothing has.
fn Resolved.moved(self, path: [Step]) -> List<Step> {
  if @action is :move(position) {
    if path.first_items(@path.size) == @path { return @destination(position) + path[@path.size..] }
    closed_up = Resolved { path: @path, action: :remove }.moved(path)
    return Resolved { path: @destination(position), action: :insert(:null) }.moved(closed_up)
  }

  if @action is :remove and path.first_items(@path.size) == @path { return [:item(-1)] }

  var moved = copy path
  depth = @path.size - 1
  if @path.last() is some(:item(edited)) and path.get(depth) is some(:item(position)) {
    if path[..depth] == @path[..depth] and position >= edited {
      if @action is :insert(_) { moved[depth] = :item(position + 1) }
      if @action is :remove { moved[depth] = :item(position - 1) }
    }
  }

  moved
}

// A validator, beside a plain copy of its document and the full validation of that.
type Trial {
  rules: List<Rule>,
  validator: Validator,
  document: Tree,
  verdicts: List<Verdict> = [],
  // The validator's errors, each beside the verdict that it agrees with.
  errors: List<(Error, Verdict)> = [],
  used_ids: Set<Int> = Set(),
}

fn Trial.new(rules: List<Rule>, document: Tree) -> Trial {
  var trial = Trial { validator: Validator.new(rules, document), rules, document }
  trial.validate()
  for (error, _) in trial.errors { expect trial.used_ids.add(error.id) }
  trial
}

fn Trial.validate(edit self) {
  expect @validator.get("") == @document
  @verdicts = model.validate(@rules, @document)
  errors = @validator.errors()
  expected = @verdicts.filter(verdict => verdict.failure is not none)
  expect errors.size == expected.size and @validator.error_count() == expected.size
  for at, error in errors {
    (path, problem) = expected[at].failure else panic("it has failed")
    expect error.rule == @rules[expected[at].rule].name and error.problem == problem
    expect error.path == spelled(expected[at].site) + path and @validator.error(error.id) == error
  }

  @errors = List.filled_by(errors.size, at => (errors[at], expected[at]))
  @ask_about_references()
}

// The verdicts are in the document's order and then the rules', which is that of an answer.
fn Trial.ask_about_references(self) {
  var targets = Map<List<Step>, List<Link>>(), referrers = Map<List<Step>, List<Link>>()
  var users = Map<(Size, List<Step>), List<List<Step>>>()
  for verdict in @verdicts {
    for target in verdict.targets {
      referrers.get_or_insert(target, []).push(@link_to(verdict))
      users.get_or_insert((verdict.rule, target), []).push(verdict.site)
    }
  }

  for verdict in @verdicts.filter(verdict => verdict.role == :target) {
    for user in users.get((verdict.rule, verdict.site)) else continue {
      targets.get_or_insert(user, []).push(@link_to(verdict))
    }
  }

  for site in Set.of(@verdicts.map(verdict => verdict.site)) {
    expect @validator.targets_of(spelled(site)) == (targets.get(site) else [])
    expect @validator.referrers_of(spelled(site)) == (referrers.get(site) else [])
  }
}

fn Trial.link_to(self, verdict: Verdict) -> Link {
  Link { rule: @rules[verdict.rule].name, path: spelled(verdict.site) }
}

fn Trial.apply(edit self, call: Edit) {
  path = call.path()
  expect (@validator.get(path) catch _ { none })
    == (model.find(@document, path) catch _ { none })?.value
  _ = model.resolve(@document, :replace(path, :null)) catch reason {
    expect @validator.targets_of(path) fails Refusal { path, reason }
    expect @validator.referrers_of(path) fails Refusal { path, reason }
  }

  change = model.resolve(@document, call) catch reason {
    expect call.apply(edit @validator) fails Refusal { path, reason }
    expect @validator.get("") == @document
    expect @validator.errors() == @errors.map(((error, _)) => error)
    return
  }

  old_verdicts = replace(edit @verdicts, [])
  old_errors = replace(edit @errors, [])
  change.apply_to_tree(edit @document)
  changes = call.apply(edit @validator)
  @validate()

  // What's left here, once the errors that stayed have been taken out, is what appeared.
  var fresh = Map.of(@errors, ((error, after)) => ((after.rule, after.site, after.failure), error))
  var cleared = List<Error>()
  for (error, before) in old_errors {
    match fresh.swap_remove((before.rule, change.moved(before.site), before.failure)) {
      some(survivor) => expect survivor.id == error.id
      none => cleared.push(error)
    }
  }

  expect changes.cleared == cleared.sorted_by(error => error.id)
  expect changes.appeared == fresh.values().sorted_by(error => error.id)
  for error in changes.cleared { expect @validator.error(error.id) is none }
  for error in changes.appeared { expect @used_ids.add(error.id) }

  old_inputs = Map.of(
    old_verdicts,
    before => (
      (before.rule, before.role, change.moved(before.site)),
      Set.of(before.inputs.map(((input, seen)) => (change.moved(input), seen))),
    ),
  )

  expect changes.evaluations == @verdicts.count(
    after => old_inputs.get((after.rule, after.role, after.site)) != after.inputs
  )
}

fn Trial.make_random_edits(edit self, edit rng: Rng) {
  for step in 0..25 {
    if step % 3 == 0 { @apply(awkward.any_move(edit rng, @document)) }
    @apply(random_edit(edit rng, @document).call())
  }
}

fn run_edits(seed: u64) {
  var rng = random.new(seed)
  var trial = Trial.new(inventing.rules(edit rng), inventing.value(edit rng, 3))
  trial.make_random_edits(edit rng)
}

test "errors, reports and evaluations agree with a full validation" (seed: u64) { run_edits(seed) }

// Generated seeds lean toward a few values, so these make sure of the variety.
test "they agree on a fixed run of seeds too" {
  set_time_limit(120s)
  for seed in 0..400 { run_edits(u64(seed)) }
}

fn run_reference_edits(seed: u64) {
  var rng = random.new(seed)
  var trial = Trial.new(inventing.reference_rules(edit rng), inventing.value(edit rng, 3))
  trial.make_random_edits(edit rng)
}

test "they agree on references" (seed: u64) { run_reference_edits(seed) }

test "they agree on a fixed run of references" {
  set_time_limit(120s)
  for seed in 0..400 { run_reference_edits(u64(seed)) }
}

fn run_awkward_edits(seed: u64) {
  var rng = random.new(seed)
  scalars = List.filled_by(2 + rng.below(12), _ => awkward.any_scalar(edit rng))
  var trial =
    Trial.new(awkward.any_rules(edit rng, scalars), awkward.any_value(edit rng, scalars, 3))
  for step in 0..30 {
    if step % 3 == 0 { trial.apply(awkward.any_move(edit rng, trial.document)) }
    trial.apply(awkward.any_edit(edit rng, scalars, trial.document))
  }
}

test "they agree on awkward values, names and refusals" (seed: u64) { run_awkward_edits(seed) }

test "they agree on a fixed run of awkward seeds" {
  set_time_limit(120s)
  for seed in 0..100 { run_awkward_edits(u64(seed)) }
}

// Random rules seldom name a position, and then only one of the first three.
fn run_moves(seed: u64) {
  var rng = random.new(seed), rules = inventing.rules(edit rng)
  for edit rule in rules { awkward.rename(edit rule, "/a", "/{rng.below(5)}") }
  for _ in 0..3 {
    (here, there) = ("/{rng.below(5)}", "/{rng.below(5)}")
    check: Check = match rng.below(5) {
      0 => :refers("/*/*", "{there}/*")
      1 => :refers(here, there)
      2 => :unique("{here}/*")
      3 => :sum("{here}/*", [:at_most(there)])
      else => :unique_by("/*", [here])
    }

    rules.push(Rule { name: "{rules.size}", check })
  }

  choices = List.filled_by(4, _ => inventing.value(edit rng, 2))
  var trial = Trial.new(rules, :list(List.filled_by(5, _ => pick(edit rng, choices))))
  for _ in 0..10 {
    trial.apply(:move("/{rng.below(5)}", rng.below(5)))
    trial.apply(awkward.any_move(edit rng, trial.document))
  }
}

test "they agree on moves among equal items and named positions" (seed: u64) { run_moves(seed) }

test "they agree on a fixed run of moves" {
  set_time_limit(120s)
  for seed in 0..200 { run_moves(u64(seed)) }
}

// Each way of spelling a path or a pattern, whether it's right or not, is made of these.
fn spellings() -> List<Text> {
  pieces: List<Text> = ["", "/", "/", "~", "0", "1", "2", "-", "+", "*", "a"]
  Set.of(pieces.flat_map(a => pieces.flat_map(b => pieces.map(c => a + b + c)))).keys()
}

test "they agree on what every short path means" {
  (start, kind) = (each("", "/", "/a/"), each(0..4))
  document = parsed(`{"a": [0, [1]], "": {"0": 2}, "~": 3, "/": 4, "~1": 5, "*": 6, "01": 7}`)
  rules: List<Rule> = [Rule { name: "", each: "/*", check: :count("/*", [:exactly("0")]) }]
  fresh = Trial.new(rules, document)
  for path in spellings().map(rest => start + rest) {
    var trial = copy fresh
    trial.apply(match kind {
      0 => :insert(path, :null)
      1 => :remove(path)
      2 => :move(path, 1)
      else => :replace(path, :null)
    })
  }
}

test "they agree on which rules are malformed, and on what the others match" {
  document = parsed(`{"a": [0, 0], "": {"0": 2}, "~": 3, "/": 3, "~1": 5, "~2": 6, "*": 6, "0": 7}`)
  (start, kind) = (each("", "/"), each(0..8))
  for text in spellings().map(rest => start + rest) {
    rule = match kind {
      0 => Rule { name: "", each: text, check: :kind("", :null) }
      1 => Rule { name: "", check: :kind(text, :null) }
      2 => Rule { name: "", check: :unique(text) }
      3 => Rule { name: "", check: :unique_by("/*", [text]) }
      4 => Rule { name: "", check: :refers(text, "/a/*") }
      5 => Rule { name: "", check: :refers_by("/*", [text], text, [""]) }
      6 => Rule { name: "", check: :refers_by(text, [""], "/*", [text]) }
      else => Rule { name: "", check: :sum(text, [:exactly("/" + text)]) }
    }

    if model.is_acceptable(rule) {
      _ = Trial.new([rule], document)
    } else {
      expect Validator.new([rule], document) fails revalidate.BadRule { .. }
    }
  }
}

test "they agree on how deeply a value can be nested" {
  value = nested_lists(max_nesting - each(0..4))
  path = each("", "/0", "/0/0", "/0/1", "/0/0/0")
  var trial = Trial.new([], parsed("[[1]]"))
  trial.apply(each(Edit.insert(path, value), Edit.replace(path, value)))
}
