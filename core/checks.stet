// The rules in the form that's quickest to evaluate: with their names as symbols, and their bounds
// as machine numbers where those can hold them.

import decimal { Unbounded }
import json { Tree }
import ./arena
import ./document { Document }
import ./findings { Relation }
import ./fixed { Fixed }
import ./index { Index, RuleId, Site }
import ./nodes { Kind, NodeId, Value }
import ./numbers
import ./placing
import ./plan { Field, Plan }
import ./pointer
import ./shortcuts { Shortcut }
import ./symbols { Symbol, Symbols }
import ./tally_layout

// What stays the same from one edit to the next.
pub data Rulebook {
  checks: List<Check>,
  index: Index,
  suffixes: List<Text>,
  has_uniqueness_rules: Bool,
  reference_rules: List<RuleId>,
}

pub type Check {
  pub readonly name: Text,
  // How many steps lead to its scopes, to its items or referrers, and to its targets.
  pub readonly scope_depth: Size,
  pub readonly item_depth: Size,
  target_depth: Size,
  // `Index.name_ranks` of the steps to its items.
  pub readonly name_ranks: List<Size?>,
  pub readonly test: Test,
  pub readonly shortcut: Shortcut,
  // How many bytes its tally has, where they are in a scope's block, and how large a block that
  // scope might need.
  tally_size: Size,
  pub readonly tally_offset: Size = 0,
  pub readonly tally_cells: Size = 0,
}
  claim @shortcut.stands_for(@test)

pub type Test =
  | required(Route)
  | kind(Route, Kind)
  | one_of(Route, Choices)
  | number(Route, List<Bound>)
  | length(Route, List<Bound>)
  | sum(List<Bound>)
  | count(List<Bound>)
  | unique(List<Route>)
  | reference(key: List<Route>, target_key: List<Route>)
  | custom(List<Route>, fn([Tree?]) -> Text?)

// The number of a path in `suffixes`. It leads from a site to the value that an error is about.
pub type Suffix = u32

pub const at_the_site: Suffix = 0

pub data Route { steps: List<Symbol>, suffix: Suffix }

pub inline fn Route.follow(self, document: Document, start: NodeId) -> NodeId? {
  var node = start
  for symbol in @steps { node = try document.member(node, symbol) }
  node
}

// `canonical` has all of the choices. The others have those that needn't be spelled out to be
// found.
pub data Choices { small: Set<Value>, long_texts: Set<List<u8>>, canonical: Set<Text> }

pub type Number = small(Fixed) | large(Unbounded)

pub data Bound { relation: Relation, source: BoundSource }
pub type BoundSource = constant(Number) | field(Route)

pub fn Rulebook.new(plans: [Plan]) -> Rulebook {
  watching = Index.new(plans)
  var preparer = Preparer { symbols: watching.symbols, suffixes: Map.of_pairs([("", at_the_site)]) }
  var checks = plans.map(plan => {
    test = preparer.test(plan.test)
    Check {
      name: plan.name,
      scope_depth: plan.scope.size,
      item_depth: plan.scope.size + plan.items.size,
      target_depth: plan.scope.size
        + if plan.test is :reference(_, steps, _) { steps.size } else { 0 },
      name_ranks: watching.name_ranks(plan.scope + plan.items),
      tally_size: tally_size_for(plan),
      shortcut: shortcuts.shortcut_for(test),
      test,
    }
  })

  place_tallies(plans, edit checks)
  var reference_rules = List<RuleId>()
  for rule, plan in plans {
    if plan.test is :reference(_, _, _) { reference_rules.push(u32(rule)) }
  }

  Rulebook {
    checks,
    suffixes: preparer.suffixes.keys(),
    index: watching,
    has_uniqueness_rules: plans.any(plan => plan.test is :unique(_)),
    reference_rules,
  }
}

pub inline fn Check.has_tally(self) -> Bool { @tally_size > 0 }

fn tally_size_for(planned: Plan) -> Size {
  // A scope that's its own only item has nothing to keep running.
  if planned.items.is_empty() { return 0 }

  match planned.test {
    :sum(_) => tally_layout.sum_size
    :count(_) => tally_layout.count_size
    :unique(_) => tally_layout.keys_size
    :reference(_, _, _) => 0
    :required(_) | :kind(_, _) | :one_of(_, _) | :number(_, _) | :length(_, _) | :custom(_, _) => 0
  }
}

fn place_tallies(plans: [Plan], edit checks: [Check]) {
  require plans.size == checks.size
  claim every rule, check in checks {
    every other, neighbor in checks {
      if check.has_tally() and neighbor.has_tally() {
        // Whichever of the rules makes a value's block, it has room for the other's tally.
        (if placing.may_share(plans, rule, other, :ever) {
          tally_layout.header_size <= neighbor.tally_offset
            and tally_end(neighbor) <= check.tally_cells * arena.cell_size
        })
          and if rule != other and placing.may_share(plans, rule, other, :now) {
            tally_end(neighbor) <= check.tally_offset or tally_end(check) <= neighbor.tally_offset
          }
      }
    }
  }

  sizes = checks.map(check => check.tally_size)
  tallying = List.filled_by(checks.size, rule => rule).filter(rule => sizes[rule] > 0)
  places = placing.place(plans, sizes, tallying)
  for rule in tallying {
    checks[rule].tally_offset = places.ends[rule] - sizes[rule]
    checks[rule].tally_cells = arena.cells_for(places.block_sizes[rule])
  }
}

spec fn tally_end(check: Check) -> Int { check.tally_offset + check.tally_size }

pub inline fn Rulebook.depth_of(self, site: Site) -> Size {
  match site.role {
    :scope => @checks[site.rule].scope_depth
    :term | :key | :referrer => @checks[site.rule].item_depth
    :target => @checks[site.rule].target_depth
  }
}

// An error's path is its site's, and then the steps to the value that it's about.
pub inline fn Rulebook.error_path(self, site_path: Str, suffix: Suffix) -> Text {
  steps = @suffixes[suffix]
  if steps.is_empty() { copy site_path } else { site_path + steps }
}

type Preparer { symbols: Symbols, suffixes: Map<Text, Suffix> }

fn Preparer.test(edit self, planned: plan.Test) -> Test {
  match planned {
    :required(field) => :required(@route(field))
    :kind(field, expected) => :kind(@route(field), expected)
    :one_of(field, allowed) => :one_of(@route(field), choices(allowed))
    :number(field, bounds) => :number(@route(field), @bounds(bounds))
    :length(field, bounds) => :length(@route(field), @bounds(bounds))
    :sum(bounds) => :sum(@bounds(bounds))
    :count(bounds) => :count(@bounds(bounds))
    :unique(key) => :unique(key.map(field => @route(field)))
    :reference(key, _, target_key) =>
      :reference(key.map(field => @route(field)), target_key.map(field => @route(field)))
    :custom(fields, judge) => :custom(fields.map(field => @route(field)), judge)
  }
}

fn Preparer.route(edit self, field: Field) -> Route {
  fresh = u32(@suffixes.size)
  suffix = @suffixes.get_or_insert(pointer.format_path(field.steps), fresh)
  Route { steps: field.steps.map(step => @symbols.find(step)), suffix }
}

fn Preparer.bounds(edit self, planned: [plan.Bound]) -> List<Bound> {
  planned.map(bound => Bound {
    relation: findings.relation_of(bound.limit),
    source: match bound.source {
      :constant(number) => :constant(Number.of(number))
      :field(field) => :field(@route(field))
    },
  })
}

fn choices(canonical: Set<Text>) -> Choices {
  var small = Set<Value>(), long_texts = Set<List<u8>>()
  for source in canonical {
    if source.starts_with("\"") {
      text = json.unquote(source) else panic("it's canonical JSON")
      if Value.of_small(:text(text)) is some(value) {
        small.add(value)
      } else {
        long_texts.add(copy text.bytes)
      }
    } else if small_key(source) is some(value) {
      small.add(value)
    }
  }

  Choices { small, long_texts, canonical }
}

// Given canonical JSON, returns the one Value that stands for all that equal it, unless it's a text
// or doesn't fit in a cell.
pub fn small_key(canonical: Str) -> Value? {
  match canonical {
    "null" => Value.null()
    "true" | "false" => Value.of_small(:bool(canonical == "true"))
    else => Value.of_fixed(try fixed.read("{try numbers.read(canonical)}"))
  }
}

pub fn Number.of(exact: Unbounded) -> Number {
  if fixed.read("{exact}") is some(small) { :small(small) } else { :large(exact) }
}

pub fn Number.exact(self) -> Unbounded {
  match self {
    :small(small) => Unbounded.read(small.text()) else panic("that's how a number is written")
    :large(large) => large
  }
}
