// The index of what each rule depends on. All the patterns are merged into one tree of branches, so
// that following a path down it leads to just the rules that read the value there.

import ./nodes { NodeId }
import ./plan { Bound, Field, Plan }
import ./pointer { PatternStep }
import ./symbols { Symbol, Symbols }

pub type RuleId = u32

// One place where a rule is evaluated, which has at most one error. Each term of a sum, each item
// with a unique key, each referrer and each target is a site of its own, so that an edit to one
// doesn't read the others.
pub data Site { rule: RuleId, role: Role, node: NodeId }

pub type Role = scope | term | key | referrer | target

// How much of a value a rule reads, or how much of it an edit changed. Each aspect includes those
// before it, so an edit to something deep inside a list only matters to rules that read `contents`.
pub type Aspect =
  | presence
  | kind
  // A scalar's value, or how many items or members there are.
  | surface
  | contents

pub spec fn Aspect.includes(self, other: Aspect) -> Bool {
  match self {
    :presence => other is :presence
    :kind => other is :presence | :kind
    :surface => other is not :contents
    :contents => true
  }
}

// Whether a value is coming to match a branch, or ceasing to.
pub table Direction | sign: Int {
  entering          | 1
  leaving           | -1
}

// What a matching value means to a rule.
pub type Watch =
  // The rule is evaluated here.
  | site(RuleId, Role)
  // The value adds one to the rule's count.
  | counted(RuleId)
  | input(Input)

// The value is read by the site above it that's `depth` steps from the top of the document.
pub data Input {
  rule: RuleId,
  role: Role,
  depth: u32,
  aspect: Aspect,
  // The value is all of that site's key, under a uniqueness rule.
  is_whole_key: Bool = false,
}

pub type BranchId = index of Index.branches

// A site's watch comes before those of its inputs.
pub type Branch {
  pub readonly depth: u32 = 0,
  pub readonly watches: List<Watch> = [],
  pub readonly named: List<(Symbol, BranchId)> = [],
  pub readonly wildcard: BranchId? = none,
  // A value that's entered as part of one at a smaller depth than this needn't be visited, since
  // only the sites that are entered with it read it.
  pub readonly needed_from: u32 = 0,
}

pub type Index {
  branches: List<Branch>,
  by_name: Map<(BranchId, Symbol), BranchId> = Map(),
  pub readonly symbols: Symbols,
}

pub fn trunk() -> BranchId { BranchId(0) }

pub inline fn Input.is_affected_by(self, change: Aspect) -> Bool { Int(change) <= Int(@aspect) }

pub fn Index.new(plans: [Plan]) -> Index {
  var index = Index { branches: [Branch {}], symbols: Symbols.new() }
  for rule, plan in plans { index.add_rule(u32(rule), plan) }
  for id in reverse 0..index.branches.size {
    index.branches[id].needed_from = index.find_needed_from(BranchId(id))
  }

  index
}

pub inline fn Index.branch(self, id: BranchId) -> read Branch { @branches[id] }

pub fn Index.branch_for(self, parent: BranchId, symbol: Symbol) -> BranchId? {
  @by_name.get((parent, symbol))
}

// For each step of a pattern that's in the index, returns a number that sorts it among the names
// that its branch has, or none if it's a wildcard.
pub fn Index.name_ranks(self, pattern: [PatternStep]) -> List<Size?> {
  var id = trunk(), ranks = List<Size?>()
  for step in pattern {
    next = match step {
      :named(name) => @branch_for(id, @symbols.find(name))
      :wildcard => @branches[id].wildcard
    }

    id = next else panic("the pattern is in the index")
    ranks.push(if step == :wildcard { none } else { Int(id) })
  }

  ranks
}

// A branch's own branches come after it, and have been done already.
fn Index.find_needed_from(self, id: BranchId) -> u32 {
  branch = @branches[id]
  var depth = if branch.wildcard is some(next) {
    @branches[next].needed_from
  } else {
    u32.max_value()
  }

  for (_, next) in branch.named { depth = min(depth, @branches[next].needed_from) }
  for watch in branch.watches {
    depth = min(depth, if watch is :input(input) { input.depth + 1 } else { 0 })
  }

  depth
}

fn Index.add_rule(edit self, rule: RuleId, plan: Plan) {
  scope = @grow(trunk(), plan.scope)
  if plan.test is not :unique(_) | :reference(_, _, _) {
    @branches[scope].watches.push(:site(rule, :scope))
  }

  match plan.test {
    :required(field) => @watch_field(rule, scope, field, :presence)
    :kind(field, _) => @watch_field(rule, scope, field, :kind)
    :one_of(field, _) => @watch_field(rule, scope, field, :contents)
    :number(field, bounds) | :length(field, bounds) => {
      @watch_field(rule, scope, field, :surface)
      @watch_bounds(rule, scope, bounds)
    }
    :custom(fields, _) => for field in fields { @watch_field(rule, scope, field, :contents) }
    :sum(bounds) => {
      term = @grow(scope, plan.items)
      @branches[term].watches.push(:site(rule, :term))
      @watch(term, rule, :term, term, :surface)
      @watch(term, rule, :scope, scope, :surface)
      @watch_bounds(rule, scope, bounds)
    }
    :count(bounds) => {
      item = @grow(scope, plan.items)
      @branches[item].watches.push(:counted(rule))
      @watch(item, rule, :scope, scope, :presence)
      @watch_bounds(rule, scope, bounds)
    }
    :unique(key) => @watch_key(rule, :key, @grow(scope, plan.items), key)
    :reference(key, targets, target_key) => {
      @watch_key(rule, :referrer, @grow(scope, plan.items), key)
      @watch_key(rule, :target, @grow(scope, targets), target_key)
    }
  }
}

fn Index.watch_key(edit self, rule: RuleId, role: Role, item: BranchId, key: [Field]) {
  @branches[item].watches.push(:site(rule, role))
  is_whole_key = role == :key and key.size == 1
  input = Input { rule, role, depth: @branches[item].depth, aspect: :contents, is_whole_key }
  for field in key {
    part = @grow(item, field.pattern())
    @branches[part].watches.push(:input(input))
  }
}

fn Index.watch_bounds(edit self, rule: RuleId, scope: BranchId, bounds: [Bound]) {
  for bound in bounds {
    if bound.source is :field(field) { @watch_field(rule, scope, field, :surface) }
  }
}

fn Index.watch_field(edit self, rule: RuleId, scope: BranchId, field: Field, aspect: Aspect) {
  branch = @grow(scope, field.pattern())
  @watch(branch, rule, :scope, scope, aspect)
}

// Says that the site at `reader` reads the value at `branch`.
fn Index.watch(
  edit self,
  branch: BranchId,
  rule: RuleId,
  role: Role,
  reader: BranchId,
  aspect: Aspect,
) {
  input = Input { rule, role, depth: @branches[reader].depth, aspect }
  @branches[branch].watches.push(:input(input))
}

// Returns the branch that a pattern leads to, and adds any that are missing on the way.
fn Index.grow(edit self, start: BranchId, pattern: [PatternStep]) -> BranchId {
  var branch = start
  for step in pattern {
    fresh = BranchId(@branches.size)
    edit parent = @branches[branch]
    depth = parent.depth + 1
    match step {
      :named(name) => {
        symbol = @symbols.add(name)
        branch = @by_name.get_or_insert((branch, symbol), fresh)
        if branch == fresh { parent.named.push((symbol, fresh)) }
      }
      :wildcard => {
        branch = parent.wildcard else fresh
        parent.wildcard = branch
      }
    }

    if branch == fresh { @branches.push(Branch { depth }) }
  }

  branch
}
