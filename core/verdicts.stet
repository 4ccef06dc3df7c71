// Evaluates one rule at one place. Whatever is read here has to be watched in index.stet, or an
// edit to it would leave a stale verdict.

import hint
import json { Tree }
import ./checks { Bound, Check, Choices, Number, Route, Suffix, at_the_site }
import ./document { Document }
import ./fixed { Fixed }
import ./index { Site }
import ./nodes { NodeId, Value }
import ./numbers
import ./plan { canonical }
import ./rules { Limit, Problem }
import ./tallies as tallying { Tallies }

// The suffix starts at the node where the rule was evaluated, since a missing value has no node.
pub data Finding { suffix: Suffix = at_the_site, problem: Problem }

// Fails with the first thing that's wrong. `inputs` is room for a custom check's.
pub inline fn check_scope(
  document: Document,
  tallies: Tallies,
  site: Site,
  check: Check,
  edit inputs: List<Tree?>,
) fails Finding {
  scope = site.node
  match check.test {
    :required(route) => if route.follow(document, scope) is none { fail at(route, :missing) }
    :kind(route, expected) => {
      node = route.follow(document, scope) else return
      if document.kind(node) != expected { fail at(route, :wrong_kind(expected)) }
    }
    :one_of(route, choices) => {
      node = route.follow(document, scope) else return
      if not is_among(document, node, choices) { fail at(route, :not_allowed) }
    }
    :number(route, bounds) => {
      node = route.follow(document, scope) else return
      limit = broken_limit(document, scope, number_at(document, node, route), bounds) else return
      fail at(route, :wrong_number(limit))
    }
    :length(route, bounds) => {
      node = route.follow(document, scope) else return
      length = length_of(document, node) else fail at(route, :has_no_length)
      limit = broken_limit(document, scope, :small(Fixed { units: length }), bounds) else return
      fail at(route, :wrong_length(limit))
    }
    :custom(routes, judge) => {
      gather(document, scope, routes, edit inputs)
      message = judge(inputs[..routes.size])
      drop_large(edit inputs[..routes.size])
      if take message is some(text) { fail Finding { problem: :custom(text) } }
    }
    :sum(bounds) => {
      // If a term can't be added, it has an error of its own.
      sum = tallies.sum(document, scope, check) else return
      limit = broken_limit(document, scope, sum, bounds) else return
      fail Finding { problem: :wrong_sum(sum.text(), limit) }
    }
    :count(bounds) => {
      count = tallying.count(document, scope, check)
      limit = broken_limit(document, scope, :small(Fixed { units: count }), bounds) else return
      fail Finding { problem: :wrong_count(count, limit) }
    }
    :unique(_) => panic("a uniqueness rule is evaluated at its items")
  }
}

// Fails if a value can't be added to a sum.
pub inline fn check_term(document: Document, node: NodeId) fails Finding {
  if document.value(node).fixed() is not none { return }
  if document.kind(node) != :number { fail Finding { problem: :wrong_kind(:number) } }
  if tallying.term_at(document, node) is :unusable { fail Finding { problem: :too_many_digits } }
}

inline fn at(route: Route, take problem: Problem) -> Finding {
  Finding { suffix: route.suffix, problem }
}

fn is_among(document: Document, node: NodeId, choices: Choices) -> Bool {
  value = document.value(node)
  if value.form() == nodes.stored_text { return choices.long_texts.has(document.spelling(node)) }
  if value.is_stored() or value.is_container() {
    return choices.canonical.has(canonical(document.tree(node)))
  }

  choices.small.has(value.reduced())
}

fn length_of(document: Document, node: NodeId) -> Size? {
  match document.kind(node) {
    :list | :object => document.size(node)
    // Each character has one byte that isn't of the form 10xxxxxx.
    :text => document.spelling(node).count(byte => byte & 0xc0 != 0x80)
    :null | :bool | :number => none
  }
}

// Puts a custom check's inputs at the start of `inputs`. A text reuses the memory of the last one.
fn gather(document: Document, scope: NodeId, routes: [Route], edit inputs: List<Tree?>) {
  if inputs.size < routes.size { inputs.grow_to(routes.size, none) }
  for at, route in routes {
    node = route.follow(document, scope) else {
      inputs[at] = none
      continue
    }

    if document.kind(node) == :text and edit inputs[at] is some(:text(text)) {
      text.clear()
      text.add(nodes.spelled_text(document.memory, node))
    } else {
      inputs[at] = document.tree(node)
    }
  }
}

const max_kept_input = 1024

inline fn drop_large(edit inputs: [Tree?]) {
  for edit input in inputs {
    is_kept = input is some(:text(text)) and text.size <= max_kept_input
    if not is_kept { input = none }
  }
}

inline fn number_at(document: Document, node: NodeId, route: Route) -> Number fails Finding {
  if document.value(node).fixed() is some(small) {
    :small(small)
  } else {
    large_number_at(document, node, route)
  }
}

fn large_number_at(document: Document, node: NodeId, route: Route) -> Number fails Finding {
  hint.no_inline()
  if document.kind(node) != :number { fail at(route, :wrong_kind(:number)) }
  :large(
    numbers.read(nodes.spelled_text(document.memory, node)) else fail at(route, :too_many_digits)
  )
}

// Returns the first limit that a number breaks. One whose bound is missing doesn't apply.
inline fn broken_limit(document: Document, scope: NodeId, number: Number, bounds: [Bound]) -> Limit?
    fails Finding {
  for bound in bounds {
    match bound.source {
      :constant(threshold) => if not bound.allows(number.compare(threshold)) {
        return bound.limit.with_bound(threshold.text())
      }
      :field(route) => {
        threshold = number_at(document, route.follow(document, scope) else continue, route)
        if not bound.allows(number.compare(threshold)) {
          return bound.limit.with_bound(threshold.text())
        }
      }
    }
  }

  none
}
