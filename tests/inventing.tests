// Random documents and rules. They're drawn from very few names and values, so that rules match,
// keys collide, and a step such as "0" is sometimes a name and sometimes a position.

import json { Tree }
import random { Rng }
import revalidate { Check, Kind, Limit, Rule }
import ./support/trees { parsed }

pub const names: List<Text> = ["a", "b", "0", "1"]
const scalars: List<Text> = ["1", "1.0", "2", "0.1", "0.2", "-0.3", "1", "2", `"é"`, "null", "true"]

pub fn pick<T: Copy>(edit rng: Rng, choices: [T]) -> T { choices[rng.below(choices.size)] }

pub fn value(edit rng: Rng, levels: Int) -> Tree {
  if levels <= 0 or rng.below(2 * levels + 1) == 0 { return parsed(pick(edit rng, scalars)) }

  size = rng.below(5)
  if rng.below(2) == 0 {
    return :list(List.filled_by(size, _ => value(edit rng, levels - 1)))
  }

  var object = json.from_members([])
  for _ in 0..size {
    _ = object.put(pick(edit rng, names), value(edit rng, levels - 1))
  }

  object
}

// Returns a value that's mostly like this one.
pub fn variation(edit rng: Rng, original: Tree) -> Tree {
  if rng.below(8) == 0 { return value(edit rng, rng.below(2)) }

  match original {
    :list(items) => :list(rearranged(edit rng, items.map(item => variation(edit rng, item))))
    :object(fields) => {
      members = List.filled_by(
        fields.names.size,
        at => (fields.names[at][..], variation(edit rng, fields.values[at])),
      )
      json.from_members(rearranged(edit rng, members))
    }
    else => original
  }
}

fn rearranged<T>(edit rng: Rng, take items: List<T>) -> List<T> {
  if rng.below(4) == 0 { rng.shuffle(edit items) }
  if rng.below(6) == 0 { _ = items.pop() }
  items
}

pub fn rules(edit rng: Rng) -> List<Rule> {
  List.filled_by(1 + rng.below(5), at => {
    scope = pattern(edit rng, rng.below(3))
    Rule { name: "rule {at}", each: scope, check: check(edit rng) }
  })
}

pub fn reference_rules(edit rng: Rng) -> List<Rule> {
  List.filled_by(1 + rng.below(4), at => {
    scope = pattern(edit rng, pick(edit rng, [0, 0, 1, 2]))
    Rule { name: "rule {at}", each: scope, check: reference(edit rng) }
  })
}

fn check(edit rng: Rng) -> Check {
  field = path(edit rng, pick(edit rng, [0, 1, 1, 2]))
  items = pattern(edit rng, 1 + rng.below(2))
  match rng.below(14) {
    0 => :required(field)
    1 => :kind(field, pick(edit rng, Kind.all))
    2 => :one_of(field, List.filled_by(4, _ => value(edit rng, 1)))
    3 => :number(field, limits(edit rng))
    4 => :length(field, limits(edit rng))
    5 => :count(items, limits(edit rng))
    6 | 7 => :unique(pattern_for_many(edit rng))
    8 => :unique_by(pattern_for_many(edit rng), [field, path(edit rng, rng.below(2))])
    9 => :custom([field, path(edit rng, 1)], quote_inputs)
    10 | 11 => :sum(items, limits(edit rng))
    else => reference(edit rng)
  }
}

fn reference(edit rng: Rng) -> Check {
  if rng.below(2) == 0 {
    return :refers(pattern(edit rng, rng.below(4)), pattern(edit rng, rng.below(4)))
  }

  parts = 1 + rng.below(2)
  :refers_by(
    pattern(edit rng, rng.below(3)),
    key(edit rng, parts),
    pattern(edit rng, rng.below(3)),
    key(edit rng, parts),
  )
}

fn key(edit rng: Rng, parts: Int) -> List<Text> {
  List.filled_by(parts, _ => path(edit rng, pick(edit rng, [0, 1, 1, 1, 2])))
}

// Any change to an input changes this message, so none can go unnoticed.
fn quote_inputs(inputs: [Tree?]) -> Text? {
  if inputs[0] is none { return none }
  inputs.map(input => input?.json() else "missing").join(" and ")
}

fn limits(edit rng: Rng) -> List<Limit> {
  List.filled_by(1 + rng.below(2), _ => {
    bound = if rng.below(2) == 0 { path(edit rng, 1) } else { pick(edit rng, ["0.3", "1", "2.0"]) }
    match rng.below(5) {
      0 => Limit.at_least(bound)
      1 => Limit.at_most(bound)
      2 => Limit.more_than(bound)
      3 => Limit.less_than(bound)
      else => Limit.exactly(bound)
    }
  })
}

fn path(edit rng: Rng, size: Int) -> Text {
  List.filled_by(size, _ => "/{pick(edit rng, names)}").join("")
}

fn pattern(edit rng: Rng, size: Int) -> Text {
  List.filled_by(size, _ => if rng.below(4) == 0 { path(edit rng, 1) } else { "/*" }).join("")
}

fn pattern_for_many(edit rng: Rng) -> Text {
  pattern(edit rng, rng.below(2)) + "/*" + pattern(edit rng, rng.below(2))
}
