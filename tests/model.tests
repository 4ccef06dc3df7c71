// A full validation of a plain tree, written from the README's words. It shares only the package's
// types, and has its own reading of paths, patterns and numbers.

import json { Tree }
import revalidate { Check, Limit, Problem, Reason, Rule, max_nesting }
import ./exact { Exact }
import ./support/edits { Edit }

// These are from NOTES.md.
const max_added_digits = 2500
const max_compared_digits = 1_000_000_000_000_000

pub type Step = member(Text) | item(Int)
pub data Located { path: List<Step>, value: Tree }

// A rule has two verdicts at a sum's scope that's its only term, and at a referrer that's a target.
pub type Role = term | referrer | target | other

// What a rule says at one place, and what it read there. Each input is a path, and a description of
// what the rule calls it and of as much of the value as matters.
pub data Verdict {
  // Its position among the rules, whose names may repeat.
  rule: Size,
  site: List<Step>,
  role: Role = :other,
  inputs: Set<(List<Step>, Text)> = Set(),
  // The path goes on from the site's.
  failure: (Text, Problem)? = none,
  // A referrer's targets.
  targets: List<List<Step>> = [],
}

pub fn Step.spelling(self) -> Text {
  match self {
    :member(name) => name
    :item(position) => "{position}"
  }
}

pub fn spelled(path: [Step]) -> Text { path.map(step => "/{escaped(step.spelling())}").join("") }

// A step of a path matches the child whose name or position is written that way.
fn escaped(name: Str) -> Text {
  var step = ""
  for letter in name.chars {
    match letter {
      '~' => step.add("~0")
      '/' => step.add("~1")
      else => step.push_char(letter)
    }
  }

  step
}

fn Located.step(self) -> Text { escaped(@path[@path.size - 1].spelling()) }

// Returns a value and all that's inside it, as they'd be written out.
pub fn everything(top: Located) -> List<Located> {
  var all: List<Located> = [top]
  for child in children(top) { all.append(everything(child)) }
  all
}

pub fn children(parent: Located) -> List<Located> {
  match parent.value {
    :list(items) => List.filled_by(items.size, at => Located {
      path: parent.path + [Step.item(at)],
      value: items[at],
    })
    :object(fields) => List.filled_by(fields.names.size, at => Located {
      path: parent.path + [Step.member(fields.names[at])],
      value: fields.values[at],
    })
    else => []
  }
}

fn matching(start: Located, pattern: Str) -> List<Located> {
  var found: List<Located> = [start]
  for wanted in pattern.split('/').list()[1..] {
    found = found.flat_map(
      parent => children(parent)
        .filter(child => wanted == "*" or wanted == child.step().replace("*", "~2"))
    )
  }

  found
}

// Paths and edits

pub type Action = insert(Tree) | remove | replace(Tree) | move(Int)

// An Edit that's been accepted, with its path as the steps that it takes in the document.
pub data Resolved { path: List<Step>, action: Action }

// `escapes` has the digits that may follow a ~.
fn is_well_formed(path: Str, escapes: Str) -> Bool {
  (path.is_empty() or path.starts_with("/"))
    and path.split('~').list()[1..].all(rest => rest.get(0) is some(next) and escapes.has(next))
}

// Returns none if there's nothing at the path.
pub fn find(document: Tree, path: Str) -> Located? fails Reason {
  if not is_well_formed(path, "01") { fail :malformed_path }

  var found = Located { path: [], value: document }
  for step in path.split('/').list()[1..] {
    found = try children(found).first_where(child => child.step() == step)
  }

  found
}

// Works out what a call asks for, or why it has to be refused.
pub fn resolve(document: Tree, call: Edit) -> Resolved fails Reason {
  match call {
    :insert(path, value) => Resolved {
      path: place_for(document, path, value),
      action: :insert(value),
    }
    :remove(path) => {
      target = find(document, path) else fail :not_found
      if path.is_empty() { fail :whole_document }
      Resolved { path: target.path, action: :remove }
    }
    :replace(path, value) => {
      target = find(document, path) else fail :not_found
      if target.path.size + nesting(value) > max_nesting { fail :too_deep }
      Resolved { path: target.path, action: :replace(value) }
    }
    :move(path, position) => {
      target = find(document, path) else fail :not_found
      (above, some(_)) = path.cut_last('/') else fail :whole_document
      some(:list(items)) = find(document, above)?.value else fail :object_member
      if position < 0 or position >= items.size { fail :outside_list }
      Resolved { path: target.path, action: :move(position) }
    }
  }
}

fn place_for(document: Tree, path: Str, value: Tree) -> List<Step> fails Reason {
  is_taken = find(document, path) is not none
  (above, some(last)) = path.cut_last('/') else fail :whole_document
  parent = find(document, above) else fail :no_parent
  if parent.path.size + 1 + nesting(value) > max_nesting { fail :too_deep }

  match parent.value {
    :list(items) => {
      positions = List.filled_by(items.size + 1, position => "{position}")
      position = if last == "-" { items.size } else { positions.find(last) else fail :bad_position }
      parent.path + [Step.item(position)]
    }
    :object(_) if is_taken => fail :already_there
    :object(_) => parent.path + [Step.member(unescaped(last))]
    else => fail :no_parent
  }
}

fn unescaped(step: Str) -> Text {
  parts = step.split('~').list()
  parts[0] + parts[1..].map(rest => (if rest[0] == '0' { "~" } else { "/" }) + rest[1..]).join("")
}

fn nesting(value: Tree) -> Int {
  match value {
    :list(items) => 1 + (items.map(item => nesting(item)).max() else 0)
    :object(fields) => 1 + (fields.values.map(member => nesting(member)).max() else 0)
    else => 0
  }
}

// Rules

pub fn is_acceptable(rule: Rule) -> Bool {
  is_pattern(rule.each) and match rule.check {
    :required(path) | :kind(path, _) | :one_of(path, _) => is_field(path)
    :number(path, limits) | :length(path, limits) => is_field(path) and limits.all(is_limit)
    :sum(pattern, limits) | :count(pattern, limits) => is_pattern(pattern) and limits.all(is_limit)
    :unique(pattern) => is_pattern(pattern) and pattern.has('*')
    :unique_by(pattern, key) =>
      is_pattern(pattern) and pattern.has('*') and key.size > 0 and key.all(path => is_field(path))
    :refers(pattern, targets) => is_pattern(pattern) and is_pattern(targets)
    :refers_by(pattern, key, targets, target_key) => is_pattern(pattern)
      and is_pattern(targets)
      and key.size > 0
      and key.size == target_key.size
      and (key + target_key).all(path => is_field(path))
    :custom(paths, _) => paths.all(path => is_field(path))
  }
}

fn is_pattern(text: Str) -> Bool {
  is_well_formed(text, "012") and text.split('/').all(step => step == "*" or not step.has('*'))
}

fn is_field(text: Str) -> Bool { is_pattern(text) and not text.has('*') }

fn is_limit(limit: Limit) -> Bool {
  if limit.bound().starts_with("/") { return is_field(limit.bound()) }
  json.Number.of(limit.bound()) is not none
    and Exact.read(limit.bound()).has_digits_within(max_compared_digits)
}

pub fn validate(rules: [Rule], document: Tree) -> List<Verdict> {
  top = Located { path: [], value: document }
  var verdicts = List<Verdict>()
  for at, rule in rules {
    for scope in matching(top, rule.each) { verdicts.append(verdicts_in(at, rule.check, scope)) }
  }

  var ranks = Map<List<Step>, Size>()
  for rank, located in everything(top) { ranks[located.path] = rank }
  verdicts.sorted_by(verdict => ranks[verdict.site])
}

fn verdicts_in(rule: Size, check: Check, scope: Located) -> List<Verdict> {
  var verdict = Verdict { rule, site: scope.path }, of_items = List<Verdict>()
  match check {
    :required(path) => if verdict.read(scope, path, _ => "").is_empty() {
      verdict.reject(path, :missing)
    }
    :kind(path, expected) => for value in verdict.read(scope, path, kind_name) {
      if kind_name(value) != expected.name { verdict.reject(path, :wrong_kind(expected)) }
    }
    :one_of(path, allowed) => for value in verdict.read(scope, path, value => value.json()) {
      if not allowed.any(other => meaning(other) == meaning(value)) {
        verdict.reject(path, :not_allowed)
      }
    }
    :number(path, limits) => {
      verdict.read_bounds(scope, limits)
      for value in verdict.read(scope, path, surface) {
        if verdict.number(value, path, max_compared_digits) is some(number) {
          verdict.compare(scope, number, limits, path, limit => :wrong_number(limit))
        }
      }
    }
    :length(path, limits) => {
      verdict.read_bounds(scope, limits)
      for value in verdict.read(scope, path, surface) {
        match length(value) {
          some(size) =>
            verdict.compare(scope, Exact.of(size), limits, path, limit => :wrong_length(limit))
          none => verdict.reject(path, :has_no_length)
        }
      }
    }
    :custom(paths, judge) => {
      inputs = paths.map(path => copy verdict.read(scope, path, value => value.json()).first())
      if judge(inputs) is some(message) { verdict.reject("", :custom(message)) }
    }
    :sum(pattern, limits) => {
      verdict.read_bounds(scope, limits)
      terms = verdict.read(scope, pattern, surface)
      of_items = matching(scope, pattern).map(term => term_verdict(rule, term))
      if of_items.all(term => term.failure is none) {
        var sum = Exact {}
        for term in terms.filter_map(exact_value) { sum = sum.plus(term) }
        verdict.compare(scope, sum, limits, "", limit => :wrong_sum(sum.shown(), limit))
      }
    }
    :count(pattern, limits) => {
      verdict.read_bounds(scope, limits)
      count = verdict.read(scope, pattern, _ => "").size
      verdict.compare(scope, Exact.of(count), limits, "", limit => :wrong_count(count, limit))
    }
    :unique(pattern) => return key_verdicts(rule, matching(scope, pattern), [""])
    :unique_by(pattern, key) => return key_verdicts(rule, matching(scope, pattern), key)
    :refers(pattern, targets) =>
      return reference_verdicts(rule, scope, pattern, [""], targets, [""])
    :refers_by(pattern, key, targets, target_key) =>
      return reference_verdicts(rule, scope, pattern, key, targets, target_key)
  }

  of_items + [verdict]
}

fn term_verdict(rule: Size, term: Located) -> Verdict {
  var verdict = Verdict { rule, site: term.path, role: :term }
  _ = verdict.read(term, "", surface)
  _ = verdict.number(term.value, "", max_added_digits)
  verdict
}

fn key_verdicts(rule: Size, items: [Located], paths: [Text]) -> List<Verdict> {
  keys =
    items.map(item => paths.flat_map(path => matching(item, path)).map(it => meaning(it.value)))
  List.filled_by(items.size, at => {
    var verdict = Verdict { rule, site: items[at].path }
    for path in paths { _ = verdict.read(items[at], path, value => value.json()) }
    if keys[at].size == paths.size and keys.count(other => other == keys[at]) > 1 {
      verdict.inputs.add((items[at].path, "has a twin"))
      verdict.reject("", :duplicate)
    }

    verdict
  })
}

fn reference_verdicts(
  rule: Size,
  scope: Located,
  pattern: Str,
  key: [Text],
  targets: Str,
  target_key: [Text],
) -> List<Verdict> {
  var verdicts = List<Verdict>(), offered = List<(List<Text>, List<Step>)>()
  for target in matching(scope, targets) {
    var verdict = Verdict { rule, site: target.path, role: :target }
    if verdict.read_key(target, target_key) is some(parts) { offered.push((parts, target.path)) }
    verdicts.push(verdict)
  }

  for referrer in matching(scope, pattern) {
    var verdict = Verdict { rule, site: referrer.path, role: :referrer }
    if verdict.read_key(referrer, key) is some(parts) {
      verdict.targets = offered.filter(((its, _)) => its == parts).map(((_, path)) => path)
      if verdict.targets.is_empty() {
        verdict.inputs.add((referrer.path, "has no target"))
        verdict.reject("", :no_target)
      }
    }

    verdicts.push(verdict)
  }

  verdicts
}

// Returns none if a part is null or missing.
fn Verdict.read_key(edit self, item: Located, paths: [Text]) -> List<Text>? {
  parts = paths.flat_map(path => @read(item, path, value => value.json()))
  if parts.size < paths.size or parts.any(part => part is :null) { return none }
  parts.map(part => meaning(part))
}

fn Verdict.read(edit self, start: Located, pattern: Str, part: fn(Tree) -> Text) -> List<Tree> {
  found = matching(start, pattern)
  for input in found { @inputs.add((input.path, "{pattern}: {part(input.value)}")) }
  found.map(input => input.value)
}

fn Verdict.read_bounds(edit self, scope: Located, limits: [Limit]) {
  for limit in limits {
    if limit.bound().starts_with("/") { _ = @read(scope, limit.bound(), surface) }
  }
}

// Only the first failure counts.
fn Verdict.reject(edit self, path: Str, problem: Problem) {
  if @failure is none { @failure = (path.replace("~2", "*"), problem) }
}

// Rejects a value unless it's a number with at most this many digits on each side of its point.
fn Verdict.number(edit self, value: Tree, path: Str, max_digits: Int) -> Exact? {
  match exact_value(value) {
    some(number) if number.has_digits_within(max_digits) => return number
    some(_) => @reject(path, :too_many_digits)
    none => @reject(path, :wrong_kind(:number))
  }

  none
}

fn Verdict.compare(
  edit self,
  scope: Located,
  number: Exact,
  limits: [Limit],
  path: Str,
  problem: fn(Limit) -> Problem,
) {
  for limit in limits {
    value = Tree.read_json(limit.bound())
      else (matching(scope, limit.bound()).first()?.value else continue)
    bound = @number(value, limit.bound(), max_compared_digits) else return
    (shown, is_below, is_above) = (bound.shown(), number.is_below(bound), bound.is_below(number))
    match limit {
      :at_least(_) => if is_below { @reject(path, problem(:at_least(shown))) }
      :at_most(_) => if is_above { @reject(path, problem(:at_most(shown))) }
      :more_than(_) => if not is_above { @reject(path, problem(:more_than(shown))) }
      :less_than(_) => if not is_below { @reject(path, problem(:less_than(shown))) }
      :exactly(_) => if number != bound { @reject(path, problem(:exactly(shown))) }
    }
  }
}

fn kind_name(value: Tree) -> Text {
  match value {
    :null => "null"
    :bool(_) => "bool"
    :number(_) => "number"
    :text(_) => "text"
    :list(_) => "list"
    :object(_) => "object"
  }
}

fn surface(value: Tree) -> Text {
  if value is :list(_) | :object(_) {
    "{kind_name(value)} of {length(value) else 0}"
  } else {
    value.json()
  }
}

fn length(value: Tree) -> Int? {
  match value {
    :text(text) => text.char_count()
    :list(items) => items.size
    :object(fields) => fields.names.size
    else => none
  }
}

fn exact_value(value: Tree) -> Exact? {
  if value is :number(number) { Exact.read(number.source) } else { none }
}

// Returns the same text for two values exactly when they're equal.
fn meaning(value: Tree) -> Text {
  match value {
    :number(number) => Exact.read(number.source).shown()
    :list(items) => "[{items.map(item => meaning(item)).join(",")}]"
    :object(fields) => {
      members = List.filled_by(
        fields.names.size,
        at => "{json.from_text(fields.names[at]).json()}:{meaning(fields.values[at])}",
      )
      "<{members.sorted().join(",")}>"
    }
    :null | :bool(_) | :text(_) => value.json()
  }
}
