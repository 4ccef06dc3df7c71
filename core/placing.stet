// Decides where each rule's tally goes in its scope's block.
//
// Two rules need separate bytes only if one value can be the scope of both at once. An item keeps
// its block when it shifts, so the block also needs room for the rules at any other position. But
// those can use the same bytes, since a rule's tally is back to zeros once the item has left it.
//
// There may be many thousands of rules, so they're sorted into groups a step at a time, and never
// compared pair by pair.

import ./plan { Plan }
import ./pointer { PatternStep }

// A block starts with its own size.
pub const first_offset = 4

// Each step that's compared takes a level of the stack. No document is nested more deeply than
// this, so nothing is lost by taking the later steps to overlap.
const max_compared_steps = 1000

// Whether a value is taken where it is now, or wherever its lists may shift it to.
pub type When = now | ever

spec fn matches(path: [Text], pattern: [PatternStep], when: When) -> Bool {
  path.size == pattern.size and every at, step in pattern {
    match step {
      :wildcard => true
      :named(name) =>
        name == path[at] or when == :ever and is_position(name) and is_position(path[at])
    }
  }
}

// One value could be the scope of both rules.
pub spec fn may_share(plans: [Plan], a: Int, b: Int, when: When) -> Bool {
  claim every path: List<Text> {
    if 0 <= a < plans.size and 0 <= b < plans.size {
      if matches(path, plans[a].scope, when) and matches(path, plans[b].scope, when) { result }
    }
  }

  overlap_from(plans, a, b, 0, when)
}

// The scopes are equally long, and no step from `level` on keeps them apart.
spec fn overlap_from(plans: [Plan], a: Int, b: Int, level: Size, when: When) -> Bool {
  0 <= a < plans.size
    and 0 <= b < plans.size
    and plans[a].scope.size == plans[b].scope.size
    and every at in level..plans[a].scope.size {
      (step, other) = (plans[a].scope[at], plans[b].scope[at])
      step == :wildcard or other == :wildcard or label(step, when) == label(other, when)
    }
}

// No two of the rules that overlap from `level` on have a byte in common.
pub spec fn are_apart(
  plans: [Plan],
  sizes: [Size],
  ends: [Int],
  a: Int,
  b: Int,
  level: Size,
) -> Bool {
  if a != b and overlap_from(plans, a, b, level, :now) and plans.size == sizes.size == ends.size {
    ends[a] <= ends[b] - sizes[b] or ends[b] <= ends[a] - sizes[a]
  }
}

spec fn are_rules(plans: [Plan], rules: [Int]) -> Bool {
  every rule in rules { 0 <= rule < plans.size }
}

type Label = wildcard | position | named(Text)

fn label(step: PatternStep, when: When) -> Label {
  match step {
    :wildcard => :wildcard
    :named(name) => if when == :ever and is_position(name) { :position } else { :named(name) }
  }
}

fn is_position(name: Str) -> Bool { pointer.position(name) is not none }

// For each rule, where its tally ends, and how many bytes a block that it makes has to have.
pub data Places { ends: List<Int>, block_sizes: List<Int> }

// `sizes` has the size of each rule's tally, and `rules` are those that have one.
pub fn place(plans: [Plan], sizes: [Size], rules: [Int]) -> Places {
  proved require sizes.size == plans.size, are_rules(plans, rules)
  claim result.ends.size == plans.size and result.block_sizes.size == plans.size
  claim every rule in rules { result.ends[rule] - sizes[rule] >= first_offset }
  claim every a in rules {
    every b in rules { are_apart(plans, sizes, result.ends, a, b, 0) }
  }

  claim every a in rules {
    every b in rules {
      not may_share(plans, a, b, :ever) or result.ends[b] <= result.block_sizes[a]
    }
  }

  var floors = List.filled(plans.size, first_offset), ends = List.filled(plans.size, 0)
  var block_sizes = List.filled(plans.size, 0)
  by_depth = rules.group_by(rule => plans[rule].scope.size)
  for depth, group in by_depth {
    invariant floors.size == plans.size
      and ends.size == plans.size
      and block_sizes.size == plans.size
    invariant every floor in floors { floor >= first_offset }
    invariant every a in rules {
      if not _rest.has(plans[a].scope.size) {
        ends[a] - sizes[a] >= first_offset and every b in rules {
          are_apart(plans, sizes, ends, a, b, 0)
            and (not may_share(plans, a, b, :ever) or ends[b] <= block_sizes[a])
        }
      }
    }

    compared = min(depth, max_compared_steps)
    stack(plans, sizes, group, 0, compared, edit floors, edit ends)
    raise(plans, :ever, group, group, 0, compared, ends, edit block_sizes)
  }

  Places { ends, block_sizes }
}

// Places some rules' tallies, each at its floor or above. Only their scopes' steps from `level` to
// `depth` are compared. Those with a wildcard go lowest, so that the many with names can lie side
// by side above them.
// allow(may-not-terminate): each call takes one more step of the scopes.
fn stack(
  plans: [Plan],
  sizes: [Size],
  rules: [Int],
  level: Size,
  depth: Size,
  edit floors: [Int],
  edit ends: [Int],
) {
  proved require plans.size == sizes.size == floors.size == ends.size, are_rules(plans, rules)
  claim every rule, floor in floors { floor >= (old floors)[rule] }
  claim every rule, end in ends { rules.has(rule) or end == (old ends)[rule] }
  claim every rule in rules { ends[rule] - sizes[rule] >= (old floors)[rule] }
  claim every a in rules {
    every b in rules { are_apart(plans, sizes, ends, a, b, level) }
  }

  if level == depth or rules.size <= 1 {
    var top = 0
    for at, rule in rules {
      invariant every other, end in ends { rules.has(other) or end == (old ends)[other] }
      invariant every a in rules[..at] {
        floors[a] + sizes[a] <= ends[a] <= top
          and every b in rules[..at] { are_apart(plans, sizes, ends, a, b, level) }
      }

      top = max(top, floors[rule]) + sizes[rule]
      ends[rule] = top
    }

    return
  }

  wild = rules.filter(rule => plans[rule].scope[level] == :wildcard)
  named = rules.filter(rule => plans[rule].scope[level] != :wildcard)
  stack(plans, sizes, wild, level + 1, depth, edit floors, edit ends)
  raise(plans, :now, named, wild, level + 1, depth, ends, edit floors)

  spec (raised, below) = (floors, ends)
  groups = named.group_by(rule => label(plans[rule].scope[level], :now))
  for key, group in groups {
    invariant every rule, floor in floors { floor >= raised[rule] }
    invariant every rule, end in ends { named.has(rule) or end == below[rule] }
    invariant every a in named {
      if not _rest.has(label(plans[a].scope[level], :now)) {
        ends[a] - sizes[a] >= raised[a]
          and every b in named { are_apart(plans, sizes, ends, a, b, level) }
      }
    }

    spec earlier = ends
    stack(plans, sizes, group, level + 1, depth, edit floors, edit ends)
    prove every a in named { group.has(a) == (label(plans[a].scope[level], :now) == key) }
    prove every a in group {
      every b in named { are_apart(plans, sizes, ends, a, b, level) }
    }

    prove every a in named {
      every b in named {
        if not group.has(a) and are_apart(plans, sizes, earlier, a, b, level) {
          are_apart(plans, sizes, ends, a, b, level)
        }
      }
    }
  }
}

// Raises each rule's floor to the ends of those `others` that it overlaps, from `level` to `depth`.
// allow(may-not-terminate): each call takes one more step of the scopes.
fn raise(
  plans: [Plan],
  when: When,
  rules: [Int],
  others: [Int],
  level: Size,
  depth: Size,
  ends: [Int],
  edit floors: [Int],
) {
  proved require plans.size == floors.size == ends.size
  proved require are_rules(plans, rules), are_rules(plans, others)
  claim every rule, floor in floors { floor >= (old floors)[rule] }
  claim every rule in rules {
    every other in others {
      if overlap_from(plans, rule, other, level, when) { ends[other] <= floors[rule] }
    }
  }

  if rules.is_empty() or others.is_empty() { return }
  if level == depth {
    var top = 0
    for at, other in others {
      invariant every done in others[..at] { ends[done] <= top }

      top = max(top, ends[other])
    }

    for at, rule in rules {
      invariant every other, floor in floors { floor >= (old floors)[other] }
      invariant every done in rules[..at] { floors[done] >= top }

      floors[rule] = max(floors[rule], top)
    }

    return
  }

  wild = rules.filter(rule => plans[rule].scope[level] == :wildcard)
  named = rules.filter(rule => plans[rule].scope[level] != :wildcard)
  wild_others = others.filter(other => plans[other].scope[level] == :wildcard)
  raise(plans, when, wild, others, level + 1, depth, ends, edit floors)
  raise(plans, when, named, wild_others, level + 1, depth, ends, edit floors)

  spec raised = floors
  other_groups = others.group_by(other => label(plans[other].scope[level], when))
  groups = named.group_by(rule => label(plans[rule].scope[level], when))
  for key, group in groups {
    invariant every rule, floor in floors { floor >= raised[rule] }
    invariant every rule in named {
      if not _rest.has(label(plans[rule].scope[level], when)) {
        every other in others {
          if overlap_from(plans, rule, other, level, when) { ends[other] <= floors[rule] }
        }
      }
    }

    if other_groups.get(key) is some(alike) {
      raise(plans, when, group, alike, level + 1, depth, ends, edit floors)
    }
  }
}
