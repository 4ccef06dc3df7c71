// Evaluates one rule at one place. Whatever is read here has to be watched in index.stet, or an
// edit to it would leave a stale verdict.

import decimal { Unbounded }
import json { Tree }
import ./checks { Bound, Check, Choices, Number, Route, Suffix, at_the_site }
import ./document { Document }
import ./findings { Finding, Measure }
import ./fixed { Fixed }
import ./index { Site }
import ./nodes { NodeId, Value }
import ./numbers
import ./plan { canonical }
import ./references { References }
import ./rules { Limit, Problem }
import ./shortcuts
import ./tallies as tallying { Tallies }

// Fails with the first thing that's wrong. `inputs` is room for a custom check's.
pub fn check_scope(
  document: Document,
  tallies: Tallies,
  site: Site,
  check: Check,
  edit inputs: List<Tree?>,
) fails Finding {
  // A shortcut passes only what the full rule would.
  claim if shortcuts.surely_passes(document, site.node, check) returns true { succeeds }

  // A sum isn't judged while one of its terms can't be added.
  claim if check.test is :sum(_) and tallies.sum(document, site.node, check) returns :unusable {
    succeeds
  }

  // The sum that's shown is the tally's.
  claim if check.test is :sum(_) and fails finding {
    finding.is_unusable_number()
      or finding.shows_sum(tallies.sum(document, site.node, check).value())
  }

  scope = site.node
  match check.test {
    :required(route) => if route.follow(document, scope) is none { fail at(route, :missing) }
    :kind(route, expected) => {
      node = route.follow(document, scope) else return
      if document.kind(node) != expected { fail at(route, :wrong_kind(expected)) }
    }
    :one_of(route, choices) => {
      node = route.follow(document, scope) else return
      if not is_among(document, node, choices) { fail at(route, :not_allowed) }
    }
    :number(route, bounds) => {
      node = route.follow(document, scope) else return
      if document.value(node).fixed() is some(number) {
        check_limits(document, scope, :number, number, bounds, route.suffix)
      } else {
        limit = broken_limit(document, scope, exact_at(document, node, route), bounds) else return
        fail at(route, :wrong_number(limit))
      }
    }
    :length(route, bounds) => {
      node = route.follow(document, scope) else return
      length = length_of(document, node) else fail at(route, :has_no_length)
      check_limits(document, scope, :length, Fixed { units: length }, bounds, route.suffix)
    }
    :custom(routes, judge) => {
      gather(document, scope, routes, edit inputs)
      message = judge(inputs[..routes.size])
      drop_large(edit inputs[..routes.size])
      if take message is some(text) { fail Finding.of(:custom(text)) }
    }
    :sum(bounds) => {
      if tallying.small_sum(document, scope, check) is some(sum) {
        check_limits(document, scope, :sum, sum, bounds, at_the_site)
      } else {
        check_other_sum(document, tallies, scope, check, bounds)
      }
    }
    :count(bounds) => {
      count = Fixed { units: tallying.count(document, scope, check) }
      check_limits(document, scope, :count, count, bounds, at_the_site)
    }
    :unique(_) => panic("a uniqueness rule is evaluated at its items")
    :reference(_, _) => panic("a reference rule is evaluated at its referrers and targets")
  }
}

pub fn check_referrer(references: References, referrer: Site) fails Finding {
  claim fails == references.dangles(referrer)

  if references.is_dangling(referrer) { fail Finding.of(:no_target) }
}

// Fails if a value can't be added to a sum.
pub fn check_term(document: Document, node: NodeId) fails Finding {
  // A term has an error of its own exactly when it keeps its sum from being judged.
  claim fails == (tallying.term_at(document, node) is :unusable)

  // That's the shortcut for a term.
  claim if document.value(node).fixed() is not none { succeeds }

  if document.kind(node) != :number { fail Finding.of(:wrong_kind(:number)) }
  if tallying.term_at(document, node) is :unusable { fail Finding.of(:too_many_digits) }
}

inline fn at(route: Route, take problem: Problem) -> Finding { Finding.of(problem, route.suffix) }

fn is_among(document: Document, node: NodeId, choices: Choices) -> Bool {
  value = document.value(node)
  if value.form() == nodes.stored_text { return choices.long_texts.has(document.spelling(node)) }
  if value.is_stored() or value.is_container() {
    return choices.canonical.has(canonical(document.tree(node)))
  }

  choices.small.has(value.reduced())
}

inline fn length_of(document: Document, node: NodeId) -> Size? {
  match document.kind(node) {
    :list | :object => document.size(node)
    // Each character has one byte that isn't of the form 10xxxxxx.
    :text => document.spelling(node).count(byte => byte & 0xc0 != 0x80)
    :null | :bool | :number => none
  }
}

// Puts a custom check's inputs at the start of `inputs`. A text reuses the memory of the last one.
fn gather(document: Document, scope: NodeId, routes: [Route], edit inputs: List<Tree?>) {
  if inputs.size < routes.size { inputs.grow_to(routes.size, none) }
  for at, route in routes {
    node = route.follow(document, scope) else {
      inputs[at] = none
      continue
    }

    if document.kind(node) == :text and edit inputs[at] is some(:text(text)) {
      text.clear()
      text.add(nodes.spelled_text(document.memory, node))
    } else {
      inputs[at] = document.tree(node)
    }
  }
}

const max_kept_input = 1024

inline fn drop_large(edit inputs: [Tree?]) {
  for edit input in inputs {
    is_kept = input is some(:text(text)) and text.size <= max_kept_input
    if not is_kept { input = none }
  }
}

fn check_other_sum(
  document: Document,
  tallies: Tallies,
  scope: NodeId,
  check: Check,
  bounds: [Bound],
) fails Finding {
  claim if fails finding {
    finding.is_unusable_number() or finding.shows_sum(tallies.sum(document, scope, check).value())
  }

  match tallies.sum(document, scope, check) {
    :small(sum) => check_limits(document, scope, :sum, sum, bounds, at_the_site)
    :large(sum) => if broken_limit(document, scope, sum.number(), bounds) is some(limit) {
      fail Finding.of(:wrong_sum(sum.text(), limit))
    }
    // A term that can't be added has an error of its own.
    :unusable => {}
  }
}

// Fails with the first limit that a number breaks. One whose bound is missing doesn't apply.
inline fn check_limits(
  document: Document,
  scope: NodeId,
  measure: Measure,
  amount: Fixed,
  bounds: [Bound],
  suffix: Suffix,
) fails Finding {
  claim if every bound in bounds { is_met(bound, small_bound(document, scope, bound), amount) } {
    succeeds
  }

  claim if succeeds
      and every bound in bounds { small_bound(document, scope, bound) is not :other } {
    every bound in bounds { is_met(bound, small_bound(document, scope, bound), amount) }
  }

  claim if fails finding and measure == :sum {
    finding.is_unusable_number() or finding.shows_sum(amount.value())
  }

  for bound in bounds {
    threshold = match small_bound(document, scope, bound) {
      :small(small) => small
      :missing => continue
      :other => return check_small_exactly(document, scope, measure, amount, bounds, suffix)
    }

    if not bound.relation.is_met(amount, threshold) {
      fail Finding.of_breach(measure, amount, bound.relation, threshold, suffix)
    }
  }
}

// `other` is a number that isn't in a machine word, or a value that isn't a number.
type SmallBound = small(Fixed) | other | missing

inline fn small_bound(document: Document, scope: NodeId, bound: Bound) -> SmallBound {
  match bound.source {
    :constant(:small(constant)) => :small(constant)
    :constant(:large(_)) => :other
    :field(route) => {
      node = route.follow(document, scope) else return :missing
      :small(document.value(node).fixed() else return :other)
    }
  }
}

spec fn is_met(bound: Bound, found: SmallBound, amount: Fixed) -> Bool {
  found is :missing
    or found is :small(small) and bound.relation.holds(amount.value(), small.value())
}

fn check_small_exactly(
  document: Document,
  scope: NodeId,
  measure: Measure,
  amount: Fixed,
  bounds: [Bound],
  suffix: Suffix,
) fails Finding {
  limit = broken_limit(document, scope, Number.small(amount).exact(), bounds) else return
  fail Finding.of(findings.breach_problem(measure, amount.reduced(), limit), suffix)
}

// Returns the first limit that a number of any size breaks. Fails if its bound isn't a number.
fn broken_limit(document: Document, scope: NodeId, amount: Unbounded, bounds: [Bound]) -> Limit?
    fails Finding {
  for bound in bounds {
    threshold = match bound.source {
      :constant(constant) => constant.exact()
      :field(route) => exact_at(document, route.follow(document, scope) else continue, route)
    }

    if not bound.relation.allows(amount.compare(threshold).sign()) {
      return bound.relation.limit("{threshold}")
    }
  }

  none
}

fn exact_at(document: Document, node: NodeId, route: Route) -> Unbounded fails Finding {
  if document.value(node).fixed() is some(small) { return Number.small(small).exact() }
  if document.kind(node) != :number { fail at(route, :wrong_kind(:number)) }
  numbers.read(nodes.spelled_text(document.memory, node)) else fail at(route, :too_many_digits)
}
