// Decides where each rule's tally goes in its scope's block.
//
// Two rules need separate bytes only if one value can be the scope of both at once. An item keeps
// its block when it shifts, so the block also needs room for the rules at any other position. But
// those can use the same bytes, since a rule's tally is back to zeros once the item has left it.
//
// There may be many thousands of rules, so they're split into groups by one step of their scopes at
// a time. A level is a step's place in a scope.

import ./plan { Plan }
import ./pointer { PatternStep }
import ./tally_layout { header_size }

// Each step that's compared takes a level of the stack. No document is nested more deeply than
// this, so nothing is lost by taking the later steps to overlap.
const max_compared_steps = 1000

// Whether a value is taken where it is now, or wherever its lists may shift it to.
pub type When = now | ever

spec fn matches(path: [Text], pattern: [PatternStep], when: When) -> Bool {
  path.size == pattern.size and every at, step in pattern {
    match step {
      :wildcard => true
      :named(name) =>
        name == path[at] or when == :ever and is_position(name) and is_position(path[at])
    }
  }
}

// One value could be the scope of both rules.
pub spec fn may_share(plans: [Plan], a: Int, b: Int, when: When) -> Bool {
  claim every path: List<Text> {
    if 0 <= a < plans.size and 0 <= b < plans.size {
      if matches(path, plans[a].scope, when) and matches(path, plans[b].scope, when) { result }
    }
  }

  are_peers(plans, a, b) and every level in 0..plans[a].scope.size {
    overlap_at(plans[a].scope, plans[b].scope, level, when)
  }
}

// Both are rules, and their scopes are equally long.
spec fn are_peers(plans: [Plan], a: Int, b: Int) -> Bool {
  0 <= a < plans.size and 0 <= b < plans.size and plans[a].scope.size == plans[b].scope.size
}

spec fn overlap_at(a: [PatternStep], b: [PatternStep], level: Int, when: When) -> Bool {
  if 0 <= level < min(a.size, b.size) {
    a[level] == :wildcard or b[level] == :wildcard or label(a[level], when) == label(b[level], when)
  }
}

// Their scopes' steps at these levels don't keep two rules apart.
spec fn overlap(plans: [Plan], a: Int, b: Int, levels: [Int], when: When) -> Bool {
  are_peers(plans, a, b)
    and every level in levels { overlap_at(plans[a].scope, plans[b].scope, level, when) }
}

// If two rules overlap at these levels, their tallies have no byte in common.
spec fn are_apart(
  plans: [Plan],
  sizes: [Size],
  ends: [Int],
  a: Int,
  b: Int,
  levels: [Int],
) -> Bool {
  if a != b and overlap(plans, a, b, levels, :now) and plans.size == sizes.size == ends.size {
    ends[a] <= ends[b] - sizes[b] or ends[b] <= ends[a] - sizes[a]
  }
}

spec fn are_rules(plans: [Plan], rules: [Int]) -> Bool {
  every rule in rules { 0 <= rule < plans.size }
}

type Label = wildcard | position | named(Text)

fn label(step: PatternStep, when: When) -> Label {
  match step {
    :wildcard => :wildcard
    :named(name) => if when == :ever and is_position(name) { :position } else { :named(name) }
  }
}

fn is_position(name: Str) -> Bool { pointer.position(name) is not none }

// For each rule, where its tally ends, and how many bytes a block that it makes has to have.
pub data Places { ends: List<Int>, block_sizes: List<Int> }

// `sizes` has the size of each rule's tally, and `rules` are those that have one.
pub fn place(plans: [Plan], sizes: [Size], rules: [Int]) -> Places {
  proved require sizes.size == plans.size, are_rules(plans, rules)
  claim result.ends.size == plans.size and result.block_sizes.size == plans.size
  claim every rule in rules { result.ends[rule] - sizes[rule] >= header_size }
  claim every a in rules {
    every b in rules {
      if a != b and may_share(plans, a, b, :now) {
        result.ends[a] <= result.ends[b] - sizes[b] or result.ends[b] <= result.ends[a] - sizes[a]
      }
    }
  }

  claim every a in rules {
    every b in rules {
      not may_share(plans, a, b, :ever) or result.ends[b] <= result.block_sizes[a]
    }
  }

  var floors = List.filled(plans.size, header_size), ends = List.filled(plans.size, 0)
  var block_sizes = List.filled(plans.size, 0)
  by_depth = rules.group_by(rule => plans[rule].scope.size)
  for depth, group in by_depth {
    invariant floors.size == plans.size
      and ends.size == plans.size
      and block_sizes.size == plans.size
    invariant every floor in floors { floor >= header_size }
    invariant every a in rules {
      if not _rest.has(plans[a].scope.size) {
        ends[a] - sizes[a] >= header_size and every b in rules {
          (not may_share(plans, a, b, :now) or are_apart(plans, sizes, ends, a, b, []))
            and (not may_share(plans, a, b, :ever) or ends[b] <= block_sizes[a])
        }
      }
    }

    levels = levels_to_compare(plans, group, min(depth, max_compared_steps))
    stack(plans, sizes, group, levels, edit floors, edit ends)
    raise(plans, :ever, group, group, levels, ends, edit block_sizes)
  }

  Places { ends, block_sizes }
}

// Those where the fewest scopes have a wildcard go first, since they split the rules up soonest.
fn levels_to_compare(plans: [Plan], rules: [Int], depth: Size) -> List<Int> {
  wildcards =
    List.filled_by(depth, level => { rules.count(rule => plans[rule].scope[level] == :wildcard) })

  List.filled_by(depth, level => level).sorted_by(level => wildcards[level])
}

// Places some rules' tallies, each at its floor or above. Only their scopes' steps at `levels` are
// compared. Rules with a wildcard go lowest, so that the many with names can lie side by side above
// them.
// allow(may-not-terminate): each call takes one more step of the scopes.
fn stack(
  plans: [Plan],
  sizes: [Size],
  rules: [Int],
  levels: [Int],
  edit floors: [Int],
  edit ends: [Int],
) {
  proved require plans.size == sizes.size == floors.size == ends.size, are_rules(plans, rules)
  claim every rule, floor in floors { floor >= (old floors)[rule] }
  claim every rule, end in ends { rules.has(rule) or end == (old ends)[rule] }
  claim every rule in rules { ends[rule] - sizes[rule] >= (old floors)[rule] }
  claim every a in rules {
    every b in rules { are_apart(plans, sizes, ends, a, b, levels) }
  }

  if levels.is_empty() or rules.size <= 1 {
    var top = 0
    for at, rule in rules {
      invariant every other, end in ends { rules.has(other) or end == (old ends)[other] }
      invariant every a in rules[..at] {
        floors[a] + sizes[a] <= ends[a] <= top
          and every b in rules[..at] { are_apart(plans, sizes, ends, a, b, levels) }
      }

      top = max(top, floors[rule]) + sizes[rule]
      ends[rule] = top
    }

    return
  }

  level = levels[0]
  wild = rules.filter(rule => plans[rule].scope[level] == :wildcard)
  named = rules.filter(rule => plans[rule].scope[level] != :wildcard)
  stack(plans, sizes, wild, levels[1..], edit floors, edit ends)
  raise(plans, :now, named, wild, levels[1..], ends, edit floors)

  spec (raised, below) = (floors, ends)
  groups = named.group_by(rule => label(plans[rule].scope[level], :now))
  for key, group in groups {
    invariant every rule, floor in floors { floor >= raised[rule] }
    invariant every rule, end in ends { named.has(rule) or end == below[rule] }
    invariant every a in named {
      if not _rest.has(label(plans[a].scope[level], :now)) {
        ends[a] - sizes[a] >= raised[a]
          and every b in named { are_apart(plans, sizes, ends, a, b, levels) }
      }
    }

    spec earlier = ends
    stack(plans, sizes, group, levels[1..], edit floors, edit ends)
    prove every a in named { group.has(a) == (label(plans[a].scope[level], :now) == key) }
    prove every a in group {
      every b in named { are_apart(plans, sizes, ends, a, b, levels) }
    }

    prove every a in named {
      every b in named {
        if not group.has(a) and are_apart(plans, sizes, earlier, a, b, levels) {
          are_apart(plans, sizes, ends, a, b, levels)
        }
      }
    }
  }
}

// Raises each rule's floor to the ends of those `others` that it overlaps at `levels`.
// allow(may-not-terminate): each call takes one more step of the scopes.
fn raise(
  plans: [Plan],
  when: When,
  rules: [Int],
  others: [Int],
  levels: [Int],
  ends: [Int],
  edit floors: [Int],
) {
  proved require plans.size == floors.size == ends.size
  proved require are_rules(plans, rules), are_rules(plans, others)
  claim every rule, floor in floors { floor >= (old floors)[rule] }
  claim every rule in rules {
    every other in others {
      if overlap(plans, rule, other, levels, when) { ends[other] <= floors[rule] }
    }
  }

  var top = 0
  for at, other in others {
    invariant every done in others[..at] { ends[done] <= top }

    top = max(top, ends[other])
  }

  if rules.all(rule => floors[rule] >= top) { return }
  if levels.is_empty() {
    for at, rule in rules {
      invariant every other, floor in floors { floor >= (old floors)[other] }
      invariant every done in rules[..at] { floors[done] >= top }

      floors[rule] = max(floors[rule], top)
    }

    return
  }

  level = levels[0]
  wild = rules.filter(rule => plans[rule].scope[level] == :wildcard)
  named = rules.filter(rule => plans[rule].scope[level] != :wildcard)
  wild_others = others.filter(other => plans[other].scope[level] == :wildcard)
  raise(plans, when, wild, others, levels[1..], ends, edit floors)
  raise(plans, when, named, wild_others, levels[1..], ends, edit floors)

  spec raised = floors
  other_groups = others.group_by(other => label(plans[other].scope[level], when))
  groups = named.group_by(rule => label(plans[rule].scope[level], when))
  for key, group in groups {
    invariant every rule, floor in floors { floor >= raised[rule] }
    invariant every rule in named {
      if not _rest.has(label(plans[rule].scope[level], when)) {
        every other in others {
          if overlap(plans, rule, other, levels, when) { ends[other] <= floors[rule] }
        }
      }
    }

    if other_groups.get(key) is some(alike) {
      raise(plans, when, group, alike, levels[1..], ends, edit floors)
    }
  }
}
