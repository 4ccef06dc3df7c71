// Random rules, values and edits, on both sides of each size at which the package stores something
// another way.

import json { Tree }
import random { Rng }
import revalidate { Rule, path_of }
import ./inventing { pick }
import ./model { Located }
import ./support/edits { Edit }
import ./support/trees { parsed }

const numbers: List<Text> = [
  "0", "-0", "0.00", "-0.0", "1", "1.0", "10e-1", "1.0000000000000000000000", "2", "2.50", "-2.5",
  "0.1", "0.2", "0.3", "100", "1e2", "1E+2", "0.000000000000000001", "0.0000000000000000001",
  "0.30000000000000004", "999999999999999999", "-999999999999999999", "99999999.9999999999",
  "1000000000000000000", "9223372036854775807", "-9223372036854775808", "1e18", "1e30", "-1e30",
  "1e2500", "1e-999999", "1e99999999999999999999",
]

// Their sizes are in bytes. A text of é has half as many characters.
const text_sizes: List<Int> = [0, 1, 2, 7, 8, 9, 10, 11, 12, 16, 17, 32, 33, 255, 256, 257, 1100]

const odd_names: List<Text> = [
  "",
  "a/b",
  "~",
  "~1",
  "*",
  "-",
  "01",
  "2",
  "é",
  "eight ch",
  "eight cha",
  "eight chb",
  "a\u{0}",
]

fn any_name(edit rng: Rng) -> Text {
  pick(edit rng, if rng.below(6) == 0 { odd_names } else { inventing.names })
}

// A run draws its scalars from a few, so that keys collide.
pub fn any_scalar(edit rng: Rng) -> Tree {
  size = pick(edit rng, text_sizes)
  match rng.below(8) {
    0 => parsed(pick(edit rng, ["null", "true", "false", `"1"`, `"\u0000"`, `"[1]"`]))
    1 => json.from_text("x".repeat(size))
    2 => json.from_text("é".repeat(size / 2) + pick(edit rng, ["", "y", "z"]))
    else => parsed(pick(edit rng, numbers))
  }
}

pub fn any_value(edit rng: Rng, scalars: [Tree], levels: Int) -> Tree {
  if levels <= 0 or rng.below(3 * levels + 1) == 0 { return pick(edit rng, scalars) }

  is_large = rng.below(12) == 0
  size = if is_large { pick(edit rng, [8, 9, 16, 17, 32, 33, 64, 65]) } else { rng.below(5) }
  values =
    List.filled_by(size, _ => any_value(edit rng, scalars, levels - if is_large { 2 } else { 1 }))
  if rng.below(2) == 0 { return :list(values) }

  var object = json.from_members([])
  for at, value in values {
    _ = object.put(if at < 4 { any_name(edit rng) } else { "member {at}" }, value)
  }

  object
}

pub fn any_rules(edit rng: Rng, scalars: [Tree]) -> List<Rule> {
  // With many rules, tallies share blocks and one edit makes several errors.
  var rules = List.filled_by(pick(edit rng, [2, 2, 12]), _ => inventing.rules(edit rng)).flatten()
  for edit rule in rules {
    if rng.below(8) == 0 {
      rename(edit rule, "/a", path_of([pick(edit rng, odd_names)]).replace("*", "~2"))
    }

    if rng.below(2) == 0 { continue }
    match edit rule.check {
      :one_of(_, allowed) => for _ in 0..rng.below(30) {
        allowed.push(any_value(edit rng, scalars, 1))
      }
      :number(_, limits) | :length(_, limits) | :sum(_, limits) | :count(_, limits) =>
        limits[0] = limits[0].with_bound(pick(edit rng, numbers[..numbers.size - 1]))
      :unique_by(_, key) => key.truncate(1)
      :required(path) => if rng.below(2) == 0 { rule.check = :sum(copy path, [:at_most("1")]) }
      :kind(path, _) => if rng.below(2) == 0 { rule.check = :count(copy path, [:exactly("0")]) }
      :unique(_) | :refers(_, _) | :refers_by(_, _, _, _) | :custom(_, _) => {}
    }
  }

  // These use up the symbols that have a column in the tables.
  padding = List.filled_by(pick(edit rng, [0, 0, 29, 40]), n => Rule {
    name: "",
    check: :kind("/member {n}", :text),
  })

  padding + rules
}

// Changes a step wherever the rule has it.
pub fn rename(edit rule: Rule, step: Str, other: Str) {
  rule.each = rule.each.replace(step, other)
  match edit rule.check {
    :required(path) | :kind(path, _) | :one_of(path, _) | :unique(path) =>
      path = path.replace(step, other)
    :number(path, limits) | :length(path, limits) | :sum(path, limits) | :count(path, limits) => {
      path = path.replace(step, other)
      for edit limit in limits { limit = limit.with_bound(limit.bound().replace(step, other)) }
    }
    :refers(pattern, targets) => {
      pattern = pattern.replace(step, other)
      targets = targets.replace(step, other)
    }
    :refers_by(_, key, _, target_key) => {
      for edit path in key { path = path.replace(step, other) }
      for edit path in target_key { path = path.replace(step, other) }
    }
    :unique_by(_, paths) | :custom(paths, _) => for edit path in paths {
      path = path.replace(step, other)
    }
  }
}

// Some of these are refused.
pub fn any_edit(edit rng: Rng, scalars: [Tree], document: Tree) -> Edit {
  var steps = List<Text>(), target = copy document
  while rng.below(5) != 0 {
    (step, child) = match target {
      :list(items) if items.size > 0 => {
        at = rng.below(items.size)
        ("{at}", copy items[at])
      }
      :object(fields) if fields.names.size > 0 => {
        at = rng.below(fields.names.size)
        (copy fields.names[at], copy fields.values[at])
      }
      else => break
    }

    steps.push(step)
    target = child
  }

  path = path_of(steps)
    + if rng.below(12) == 0 { pick(edit rng, ["/a", "/9/~", "~2", "/"]) } else { "" }
  value = any_value(edit rng, scalars, rng.below(4) - steps.size / 2)
  match (rng.below(6), target) {
    (0..=2, :list(_) | :object(_)) => :insert(path + path_of([any_name(edit rng)]), value)
    (0, _) => :insert(path, value)
    (3, _) => :remove(path)
    (4, :list(_) | :object(_)) => :replace(path, inventing.variation(edit rng, target))
    else => :replace(path, value)
  }
}

// Most of these move an item of a list that has several. The rest may be refused.
pub fn any_move(edit rng: Rng, document: Tree) -> Edit {
  values = model.everything(Located { path: [], value: document })
  lists = values.filter(it => it.value is :list(items) and items.size > 1)
  if lists.is_empty() or rng.below(8) == 0 {
    return :move(model.spelled(pick(edit rng, values).path), rng.below(7) - 1)
  }

  items = model.children(pick(edit rng, lists))
  :move(model.spelled(pick(edit rng, items).path), rng.below(items.size))
}
