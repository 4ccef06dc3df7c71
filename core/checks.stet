// The rules in the form that's quickest to evaluate: with their names as symbols, and their bounds
// as machine numbers where those can hold them.

import decimal { Unbounded }
import json { Tree }
import ./arena
import ./document { Document }
import ./findings { Relation }
import ./fixed { Fixed }
import ./index { Index, Site }
import ./nodes { Kind, NodeId, Value }
import ./numbers
import ./plan { Field, Plan }
import ./pointer { PatternStep }
import ./shortcuts { Shortcut }
import ./symbols { Symbol, Symbols }

// What stays the same from one edit to the next.
pub data Rulebook { checks: List<Check>, index: Index, suffixes: List<Text> }

pub type Check {
  pub readonly name: Text,
  // How many steps lead to its scopes, and to the items that it tallies.
  pub readonly scope_depth: Size,
  pub readonly item_depth: Size,
  // `Index.name_ranks` of the steps to its items.
  pub readonly name_ranks: List<Size?>,
  pub readonly test: Test,
  pub readonly shortcut: Shortcut,
  // Where its tally is in a scope's block, and how large a block that scope might need.
  pub readonly tally_offset: Size = 0,
  pub readonly tally_cells: Size = 0,
}
  claim @shortcut.stands_for(@test)

pub type Test =
  | required(Route)
  | kind(Route, Kind)
  | one_of(Route, Choices)
  | number(Route, List<Bound>)
  | length(Route, List<Bound>)
  | sum(List<Bound>)
  | count(List<Bound>)
  | unique(List<Route>)
  | custom(List<Route>, fn([Tree?]) -> Text?)

// The number of a path in `suffixes`. It leads from a site to the value that an error is about.
pub type Suffix = u32

pub const at_the_site: Suffix = 0

pub data Route { steps: List<Symbol>, suffix: Suffix }

pub inline fn Route.follow(self, document: Document, start: NodeId) -> NodeId? {
  var node = start
  for symbol in @steps { node = try document.member(node, symbol) }
  node
}

// `canonical` has all of the choices. The others have those that needn't be spelled out to be
// found.
pub data Choices { small: Set<Value>, long_texts: Set<List<u8>>, canonical: Set<Text> }

pub type Number = small(Fixed) | large(Unbounded)

pub data Bound { relation: Relation, source: BoundSource }
pub type BoundSource = constant(Number) | field(Route)

pub fn Rulebook.new(plans: [Plan]) -> Rulebook {
  watching = Index.new(plans)
  var preparer = Preparer { symbols: watching.symbols, suffixes: Map.of_pairs([("", at_the_site)]) }
  var checks = plans.map(plan => {
    test = preparer.test(plan.test)
    Check {
      name: plan.name,
      scope_depth: plan.scope.size,
      item_depth: plan.scope.size + plan.items.size,
      name_ranks: watching.name_ranks(plan.scope + plan.items),
      shortcut: shortcuts.shortcut_for(test),
      test,
    }
  })

  place_tallies(plans, edit checks)
  Rulebook { checks, suffixes: preparer.suffixes.keys(), index: watching }
}

// A block starts with its own size.
const first_tally_offset = 4

// The layouts are in tallies.stet.
fn tally_size(check: Check) -> Size {
  match check.test {
    :sum(_) => 14
    :count(_) => 4
    :unique(_) => 8
    :required(_) | :kind(_, _) | :one_of(_, _) | :number(_, _) | :length(_, _) | :custom(_, _) => 0
  }
}

// Two rules get different places in the block only if one value could ever be the scope of both.
fn place_tallies(plans: [Plan], edit checks: [Check]) {
  tallying = List.filled_by(checks.size, rule => rule).filter(rule => tally_size(checks[rule]) > 0)
  for rule in tallying {
    checks[rule].tally_offset =
      end_of_neighbors(plans, checks, rule, tallying.filter(other => other < rule))
  }

  for rule in tallying {
    checks[rule].tally_cells = arena.cells_for(end_of_neighbors(plans, checks, rule, tallying))
  }
}

fn end_of_neighbors(plans: [Plan], checks: [Check], rule: Int, others: [Int]) -> Size {
  var end: Size = first_tally_offset
  for other in others {
    if may_overlap(plans[rule].scope, plans[other].scope) {
      end = max(end, checks[other].tally_offset + tally_size(checks[other]))
    }
  }

  end
}

fn may_overlap(a: [PatternStep], b: [PatternStep]) -> Bool {
  if a.size != b.size { return false }
  for at, step in a {
    if step is :named(name) and b[at] is :named(other) and name != other {
      // An item keeps its block when it shifts from one position to another.
      if pointer.position(name) is none or pointer.position(other) is none { return false }
    }
  }

  true
}

pub inline fn Rulebook.depth_of(self, site: Site) -> Size {
  if site.role == :scope { @checks[site.rule].scope_depth } else { @checks[site.rule].item_depth }
}

type Preparer { symbols: Symbols, suffixes: Map<Text, Suffix> }

fn Preparer.test(edit self, planned: plan.Test) -> Test {
  match planned {
    :required(field) => :required(@route(field))
    :kind(field, expected) => :kind(@route(field), expected)
    :one_of(field, allowed) => :one_of(@route(field), choices(allowed))
    :number(field, bounds) => :number(@route(field), @bounds(bounds))
    :length(field, bounds) => :length(@route(field), @bounds(bounds))
    :sum(bounds) => :sum(@bounds(bounds))
    :count(bounds) => :count(@bounds(bounds))
    :unique(key) => :unique(key.map(field => @route(field)))
    :custom(fields, judge) => :custom(fields.map(field => @route(field)), judge)
  }
}

fn Preparer.route(edit self, field: Field) -> Route {
  fresh = u32(@suffixes.size)
  suffix = @suffixes.get_or_insert(pointer.format_path(field.steps), fresh)
  Route { steps: field.steps.map(step => @symbols.find(step)), suffix }
}

fn Preparer.bounds(edit self, planned: [plan.Bound]) -> List<Bound> {
  planned.map(bound => Bound {
    relation: findings.relation_of(bound.limit),
    source: match bound.source {
      :constant(number) => :constant(Number.of(number))
      :field(field) => :field(@route(field))
    },
  })
}

fn choices(canonical: Set<Text>) -> Choices {
  var small = Set<Value>(), long_texts = Set<List<u8>>()
  for source in canonical {
    if source.starts_with("\"") {
      text = json.unquote(source) else panic("it's canonical JSON")
      if Value.of_small(:text(text)) is some(value) {
        small.add(value)
      } else {
        long_texts.add(copy text.bytes)
      }
    } else if small_key(source) is some(value) {
      small.add(value)
    }
  }

  Choices { small, long_texts, canonical }
}

// Given canonical JSON, returns the one Value that stands for all that equal it, unless it's a text
// or doesn't fit in a cell.
pub fn small_key(canonical: Str) -> Value? {
  match canonical {
    "null" => Value.null()
    "true" | "false" => Value.of_small(:bool(canonical == "true"))
    else => Value.of_fixed(try fixed.read("{try numbers.read(canonical)}"))
  }
}

pub fn Number.of(exact: Unbounded) -> Number {
  if fixed.read("{exact}") is some(small) { :small(small) } else { :large(exact) }
}

pub fn Number.exact(self) -> Unbounded {
  match self {
    :small(small) => Unbounded.read(small.text()) else panic("that's how a number is written")
    :large(large) => large
  }
}
