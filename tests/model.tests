// A full validation of a plain tree, written from the README's words. It shares only the package's
// types. Names must need no escapes, and numbers must be small, with at most one decimal place.

import json { Tree }
import revalidate { Limit, Problem, Rule }

pub type Step = member(Text) | item(Int)
pub data Located { path: List<Step>, value: Tree }

// What a rule says at one place, and what it read there. Each input is a path and a description of
// as much of the value as matters to the rule.
pub data Verdict {
  rule: Text,
  site: List<Step>,
  inputs: Set<(List<Step>, Text)> = Set(),
  // The path goes on from the site's.
  failure: (Text, Problem)? = none,
}

pub fn Step.spelling(self) -> Text {
  match self {
    :member(name) => name
    :item(position) => "{position}"
  }
}

pub fn spelled(path: [Step]) -> Text { path.map(step => "/{step.spelling()}").join("") }

// Returns a value and all that's inside it, as they'd be written out.
pub fn everything(top: Located) -> List<Located> {
  var all: List<Located> = [top]
  for child in children(top) { all.append(everything(child)) }
  all
}

pub fn children(parent: Located) -> List<Located> {
  match parent.value {
    :list(items) => List.filled_by(items.size, at => Located {
      path: parent.path + [Step.item(at)],
      value: items[at],
    })
    :object(fields) => List.filled_by(fields.names.size, at => Located {
      path: parent.path + [Step.member(fields.names[at])],
      value: fields.values[at],
    })
    else => []
  }
}

fn matching(start: Located, pattern: Str) -> List<Located> {
  var found: List<Located> = [start]
  for wanted in pattern.split('/').list()[1..] {
    found = found.flat_map(
      parent => children(parent)
        .filter(child => wanted == "*" or wanted == child.path[child.path.size - 1].spelling())
    )
  }

  found
}

pub fn validate(rules: [Rule], document: Tree) -> List<Verdict> {
  top = Located { path: [], value: document }
  var verdicts = List<Verdict>()
  for rule in rules {
    for scope in matching(top, rule.each) { verdicts.append(verdicts_in(rule, scope)) }
  }

  paths = everything(top).map(located => located.path)
  verdicts.sorted_by(verdict => paths.find(verdict.site) else panic("a site is in the document"))
}

fn verdicts_in(rule: Rule, scope: Located) -> List<Verdict> {
  var verdict = Verdict { rule: rule.name, site: scope.path }, of_items = List<Verdict>()
  match rule.check {
    :required(path) => if verdict.read(scope, path, _ => "").is_empty() {
      verdict.reject(path, :missing)
    }
    :kind(path, expected) => for value in verdict.read(scope, path, kind_name) {
      if kind_name(value) != expected.name { verdict.reject(path, :wrong_kind(expected)) }
    }
    :one_of(path, allowed) => for value in verdict.read(scope, path, value => value.json()) {
      if not allowed.any(other => is_same(value, other)) { verdict.reject(path, :not_allowed) }
    }
    :number(path, limits) => {
      verdict.read_bounds(scope, limits)
      for value in verdict.read(scope, path, surface) {
        match tenths(value) {
          some(number) =>
            verdict.compare(scope, number, limits, path, limit => :wrong_number(limit))
          none => verdict.reject(path, :wrong_kind(:number))
        }
      }
    }
    :length(path, limits) => {
      verdict.read_bounds(scope, limits)
      for value in verdict.read(scope, path, surface) {
        match length(value) {
          some(size) =>
            verdict.compare(scope, size * 10, limits, path, limit => :wrong_length(limit))
          none => verdict.reject(path, :has_no_length)
        }
      }
    }
    :custom(paths, judge) => {
      inputs = paths.map(path => copy verdict.read(scope, path, value => value.json()).first())
      if judge(inputs) is some(message) { verdict.reject("", :custom(message)) }
    }
    :sum(pattern, limits) => {
      verdict.read_bounds(scope, limits)
      terms = verdict.read(scope, pattern, surface).map(tenths)
      of_items = matching(scope, pattern).map(term => term_verdict(rule, term))
      if not terms.has(none) {
        sum = terms.filter_map(term => term).sum()
        verdict.compare(scope, sum, limits, "", limit => :wrong_sum(decimal_text(sum), limit))
      }
    }
    :count(pattern, limits) => {
      verdict.read_bounds(scope, limits)
      count = verdict.read(scope, pattern, _ => "").size
      verdict.compare(scope, count * 10, limits, "", limit => :wrong_count(count, limit))
    }
    :unique(pattern) => return key_verdicts(rule, matching(scope, pattern), [""])
    :unique_by(pattern, key) => return key_verdicts(rule, matching(scope, pattern), key)
  }

  of_items + [verdict]
}

fn term_verdict(rule: Rule, term: Located) -> Verdict {
  var verdict = Verdict { rule: rule.name, site: term.path }
  _ = verdict.read(term, "", surface)
  if term.value is not :number(_) { verdict.reject("", :wrong_kind(:number)) }
  verdict
}

fn key_verdicts(rule: Rule, items: [Located], key: [Text]) -> List<Verdict> {
  items.map(item => {
    var verdict = Verdict { rule: rule.name, site: item.path }
    for path in key { _ = verdict.read(item, path, value => value.json()) }
    if items.any(
      other => other.path != item.path and key.all(path => agree_at(item, other, path))
    ) {
      verdict.inputs.add((item.path, "has a twin"))
      verdict.reject("", :duplicate)
    }

    verdict
  })
}

fn agree_at(a: Located, b: Located, path: Str) -> Bool {
  matching(a, path) is [x] and matching(b, path) is [y] and is_same(x.value, y.value)
}

fn Verdict.read(edit self, start: Located, pattern: Str, part: fn(Tree) -> Text) -> List<Tree> {
  found = matching(start, pattern)
  for input in found { @inputs.add((input.path, part(input.value))) }
  found.map(input => input.value)
}

fn Verdict.read_bounds(edit self, scope: Located, limits: [Limit]) {
  for limit in limits {
    if limit.bound().starts_with("/") { _ = @read(scope, limit.bound(), surface) }
  }
}

// Only the first failure counts.
fn Verdict.reject(edit self, path: Str, problem: Problem) {
  if @failure is none { @failure = (path, problem) }
}

fn Verdict.compare(
  edit self,
  scope: Located,
  number: Int,
  limits: [Limit],
  path: Str,
  problem: fn(Limit) -> Problem,
) {
  for limit in limits {
    value = Tree.read_json(limit.bound())
      else (matching(scope, limit.bound()).first()?.value else continue)
    bound = tenths(value) else return @reject(limit.bound(), :wrong_kind(:number))
    shown = decimal_text(bound)
    match limit {
      :at_least(_) => if number < bound { @reject(path, problem(:at_least(shown))) }
      :at_most(_) => if number > bound { @reject(path, problem(:at_most(shown))) }
      :more_than(_) => if number <= bound { @reject(path, problem(:more_than(shown))) }
      :less_than(_) => if number >= bound { @reject(path, problem(:less_than(shown))) }
      :exactly(_) => if number != bound { @reject(path, problem(:exactly(shown))) }
    }
  }
}

fn kind_name(value: Tree) -> Text {
  match value {
    :null => "null"
    :bool(_) => "bool"
    :number(_) => "number"
    :text(_) => "text"
    :list(_) => "list"
    :object(_) => "object"
  }
}

fn surface(value: Tree) -> Text {
  if value is :list(_) | :object(_) {
    "{kind_name(value)} of {length(value) else 0}"
  } else {
    value.json()
  }
}

fn length(value: Tree) -> Int? {
  match value {
    :text(text) => text.char_count()
    :list(items) => items.size
    :object(fields) => fields.names.size
    else => none
  }
}

fn tenths(value: Tree) -> Int? { ((try value.as_float()) * 10.0).round().to_int() }

fn decimal_text(number: Int) -> Text { "{F64(number) / 10.0}" }

fn is_same(a: Tree, b: Tree) -> Bool {
  if kind_name(a) != kind_name(b) or length(a) != length(b) { return false }
  match (a, b) {
    (:number(_), _) => tenths(a) == tenths(b)
    (:list(xs), :list(ys)) => List.filled_by(xs.size, at => is_same(xs[at], ys[at])).all(it => it)
    (:object(fields), _) =>
      fields.names.all(name => a.get(name) is some(x) and b.get(name) is some(y) and is_same(x, y))
    else => a == b
  }
}
