// Random edits under random rules. After each one, all that the validator says is compared with
// two full validations, from before the edit and after it.

import json { Tree }
import random { Rng }
import revalidate { Changes, Error, Validator }
import ./inventing { pick }
import ./model { Located, Step, Verdict, spelled }

type Action = insert(Tree) | remove | replace(Tree)
data Edit { path: List<Step>, action: Action }

fn random_edit(edit rng: Rng, document: Tree) -> Edit {
  target = pick(edit rng, model.everything(Located { path: [], value: document }))
  fresh = inventing.value(edit rng, 3 - target.path.size)
  child = inventing.value(edit rng, 2 - target.path.size)
  name = pick(edit rng, inventing.names)
  match (rng.below(4), target.value) {
    (0 | 1, :list(items)) => Edit {
      path: target.path + [Step.item(rng.below(items.size + 1))],
      action: :insert(child),
    }
    (0 | 1, :object(_)) if target.value.get(name) is none => Edit {
      path: target.path + [Step.member(name)],
      action: :insert(child),
    }
    (2, _) if not target.path.is_empty() => Edit { path: target.path, action: :remove }
    (3, :list(_) | :object(_)) => Edit {
      path: target.path,
      action: :replace(inventing.variation(edit rng, target.value)),
    }
    else => Edit { path: target.path, action: :replace(fresh) }
  }
}

fn Edit.apply_to_tree(self, edit document: Tree) {
  steps = @path.map(step => step.spelling())
  path = steps.map(step => step[..])
  match (@action, @path.last()) {
    (:remove, _) => expect document.remove_at(path) is not none
    (:insert(value), some(:item(position))) => _ = document.edit_at(path[..path.size - 1], list => {
      if edit list is :list(items) { items.insert(position, value) }
    })
    (:replace(value), none) => document = value
    (:insert(value) | :replace(value), _) => expect document.put_at(path, value)
  }
}

fn Edit.apply_to_validator(self, edit validator: Validator) -> Changes {
  match @action {
    :insert(value) => validator.insert(spelled(@path), value)
    :remove => validator.remove(spelled(@path))
    :replace(value) => validator.replace(spelled(@path), value)
  }
}

// Returns where the edit moves a value. One that's removed goes to a path that nothing has.
fn Edit.moved(self, path: [Step]) -> List<Step> {
  if @action is :remove and path.first_items(@path.size) == @path { return [:item(-1)] }

  var moved = copy path
  depth = @path.size - 1
  if @path.last() is some(:item(edited)) and path.get(depth) is some(:item(position)) {
    if path[..depth] == @path[..depth] and position >= edited {
      if @action is :insert(_) { moved[depth] = :item(position + 1) }
      if @action is :remove { moved[depth] = :item(position - 1) }
    }
  }

  moved
}

fn errors_in(verdicts: [Verdict]) -> List<Verdict> {
  verdicts.filter(verdict => verdict.failure is not none)
}

fn is_as_found(error: Error, verdict: Verdict) -> Bool {
  (path, problem) = verdict.failure else return false
  error.rule == verdict.rule
    and error.path == spelled(verdict.site) + path
    and error.problem == problem
}

// Returns the validator's errors, each beside the verdict that it agrees with.
fn checked_errors(validator: Validator, verdicts: [Verdict]) -> List<(Error, Verdict)> {
  errors = validator.errors()
  expected = errors_in(verdicts)
  expect errors.size == expected.size and validator.error_count() == expected.size
  for at, error in errors {
    expect is_as_found(error, expected[at]) and validator.error(error.id) == error
  }

  List.filled_by(errors.size, at => (errors[at], expected[at]))
}

fn Edit.is_same_site(self, before: Verdict, after: Verdict) -> Bool {
  before.rule == after.rule and @moved(before.site) == after.site
}

fn Edit.is_same_error(self, before: Verdict, after: Verdict) -> Bool {
  before.failure == after.failure and @is_same_site(before, after)
}

fn Edit.has_same_inputs(self, before: Verdict, after: Verdict) -> Bool {
  @is_same_site(before, after)
    and Set.of(before.inputs.map(((path, seen)) => (@moved(path), seen))) == after.inputs
}

fn run_edits(seed: u64) {
  var rng = random.new(seed)
  rules = inventing.rules(edit rng)
  var document = inventing.value(edit rng, 3)
  var validator = Validator.new(rules, document), verdicts = model.validate(rules, document)
  var errors = checked_errors(validator, verdicts)
  var used_ids = Set.of(errors.map(((error, _)) => error.id))
  for _ in 0..25 {
    change = random_edit(edit rng, document)
    change.apply_to_tree(edit document)
    changes = change.apply_to_validator(edit validator)
    expect validator.get("") == document

    new_verdicts = model.validate(rules, document)
    new_errors = checked_errors(validator, new_verdicts)

    var cleared = List<Error>(), appeared = List<Error>()
    for (error, before) in errors {
      match new_errors.first_where(((_, after)) => change.is_same_error(before, after)) {
        some((survivor, _)) => expect survivor.id == error.id
        none => cleared.push(error)
      }
    }

    for (error, after) in new_errors {
      if not errors.any(((_, before)) => change.is_same_error(before, after)) {
        appeared.push(error)
      }
    }

    expect changes.cleared == cleared.sorted_by(error => error.id)
    expect changes.appeared == appeared.sorted_by(error => error.id)
    for error in cleared { expect validator.error(error.id) is none }
    for error in appeared { expect used_ids.add(error.id) }
    expect changes.evaluations == new_verdicts.count(
      after => not verdicts.any(before => change.has_same_inputs(before, after))
    )

    verdicts = new_verdicts
    errors = new_errors
  }
}

test "errors, reports and evaluations agree with a full validation" (seed: u64) { run_edits(seed) }

// Generated seeds lean toward a few values, so these make sure of the variety.
test "they agree on a fixed run of seeds too" {
  set_time_limit(120s)
  for seed in 0..400 { run_edits(u64(seed)) }
}
