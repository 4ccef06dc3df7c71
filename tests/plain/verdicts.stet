// Evaluates one rule at one place. Whatever is read here has to be watched in index.stet, or an
// edit to it would leave a stale verdict.

import decimal { Unbounded }
import json { Tree }
import ./document { Document, NodeId }
import ./index { Site }
import /core/numbers { Amount }
import /core/plan { Bound, Field, Test, canonical }
import /core/pointer
import /core/rules { Limit, Problem }
import ./tallies { Tallies }

// The path starts at the node where the rule was evaluated, since a missing value has no node.
pub data Finding { path: Text = "", problem: Problem }

pub fn judge_scope(document: Document, tallies: Tallies, site: Site, test: Test) -> Finding? {
  check_scope(document, tallies, site, test) catch finding { return finding }
  none
}

// Fails with the first thing that's wrong.
fn check_scope(document: Document, tallies: Tallies, site: Site, test: Test) fails Finding {
  scope = site.node
  match test {
    :required(field) => if document.find(scope, field.steps) is none { fail at(field, :missing) }
    :kind(field, expected) => {
      node = document.find(scope, field.steps) else return
      if document.kind(node) != expected { fail at(field, :wrong_kind(expected)) }
    }
    :one_of(field, allowed) => {
      node = document.find(scope, field.steps) else return
      if not allowed.has(canonical(document.tree(node))) { fail at(field, :not_allowed) }
    }
    :number(field, bounds) => {
      number = number_in(document, scope, field) else return
      limit = broken_limit(document, scope, number, bounds) else return
      fail at(field, :wrong_number(limit))
    }
    :length(field, bounds) => {
      node = document.find(scope, field.steps) else return
      length = length_of(document, node) else fail at(field, :has_no_length)
      limit = broken_limit(document, scope, Unbounded.of_int(length), bounds) else return
      fail at(field, :wrong_length(limit))
    }
    :custom(fields, judge) => {
      inputs =
        fields.map(field => document.find(scope, field.steps).map(node => document.tree(node)))
      if judge(inputs) is some(message) { fail Finding { problem: :custom(message) } }
    }
    :sum(bounds) => {
      sum = tallies.sum(site) else return  // A term can't be added, and has an error of its own.
      limit = broken_limit(document, scope, sum, bounds) else return
      fail Finding { problem: :wrong_sum("{sum}", limit) }
    }
    :count(bounds) => {
      count = tallies.count(site)
      limit = broken_limit(document, scope, Unbounded.of_int(count), bounds) else return
      fail Finding { problem: :wrong_count(count, limit) }
    }
    :unique(_) => panic("a uniqueness rule is evaluated at its items")
    :reference(_, _, _) => panic("a reference rule is evaluated at its referrers and targets")
  }
}

// Returns what a value adds to a sum, or none if it can't be added.
pub fn term_at(document: Document, node: NodeId) -> Amount? {
  Amount.read("{number_at(document, node) catch _ { return none }}")
}

// Returns none if the item lacks a part of its key.
pub fn key_at(document: Document, item: NodeId, key: [Field]) -> Text? {
  var parts = List<Tree>()
  for field in key {
    parts.push(document.tree(try document.find(item, field.steps)))
  }

  canonical(:list(parts))
}

// Does the same for a referrer or a target, whose key can't have a part that's null.
pub fn reference_key_at(document: Document, item: NodeId, key: [Field]) -> Text? {
  for field in key {
    if document.kind(try document.find(item, field.steps)) == :null { return none }
  }

  key_at(document, item, key)
}

// An item is judged by what its scope's tally has for it.
pub fn judge_item(
  document: Document,
  tallies: Tallies,
  scope: Site,
  item: NodeId,
  test: Test,
) -> Finding? {
  if test is :unique(_) {
    return if tallies.is_duplicate(scope, item) { Finding { problem: :duplicate } } else { none }
  }

  if tallies.is_added(scope, item) { return none }
  is_number = document.kind(item) == :number
  Finding { problem: if is_number { :too_many_digits } else { :wrong_kind(:number) } }
}

fn at(field: Field, take problem: Problem) -> Finding {
  Finding { path: pointer.format_path(field.steps), problem }
}

fn length_of(document: Document, node: NodeId) -> Size? {
  if document.kind(node) is :list | :object { return document.size(node) }
  (try document.scalar(node)?.as_text()).char_count()
}

fn number_at(document: Document, node: NodeId) -> Unbounded fails Problem {
  some(:number(number)) = document.scalar(node) else fail :wrong_kind(:number)
  numbers.read(number.source) else fail :too_many_digits
}

// Returns none if the field is missing.
fn number_in(document: Document, scope: NodeId, field: Field) -> Unbounded? fails Finding {
  node = try document.find(scope, field.steps)
  number_at(document, node) catch problem { fail at(field, problem) }
}

// Returns the first limit that a number breaks. One whose bound is missing doesn't apply.
fn broken_limit(document: Document, scope: NodeId, number: Unbounded, bounds: [Bound]) -> Limit?
    fails Finding {
  for bound in bounds {
    threshold = match bound.source {
      :constant(constant) => constant
      :field(field) => number_in(document, scope, field) else continue
    }

    if not allows(bound.limit, number.compare(threshold)) {
      return bound.limit.with_bound("{threshold}")
    }
  }

  none
}

// `comparison` is negative, zero or positive, as the number is below, at or above the bound.
table allows(limit: Limit, comparison: Int) -> Bool {
  :at_least(_)  | _ => comparison >= 0
  :at_most(_)   | _ => comparison <= 0
  :more_than(_) | _ => comparison > 0
  :less_than(_) | _ => comparison < 0
  :exactly(_)   | _ => comparison == 0
}
