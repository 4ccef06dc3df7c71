// The index of what each rule depends on. All the patterns are merged into one tree of branches, so
// that following a path down it leads to just the rules that read the value there.

import ./document { NodeId }
import /core/plan { Bound, Field, Plan }
import /core/pointer { PatternStep }

pub type RuleId = u32

// One place where a rule is evaluated, which has at most one error. Each term of a sum, and each
// item with a unique key, is a site of its own, so that an edit to one doesn't read the others.
pub data Site { rule: RuleId, role: Role, node: NodeId }

pub type Role = scope | item | referrer | target

// How much of a value a rule reads, or how much of it an edit changed. Each aspect includes those
// before it, so an edit to something deep inside a list only matters to rules that read `contents`.
pub table Aspect | depth: Int {
  presence       | 0
  kind           | 1
  // A scalar's value, or how many items or members there are.
  surface        | 2
  contents       | 3
}

// What a matching value means to a rule.
pub type Watch =
  // The rule is evaluated here.
  | site(RuleId, Role)
  // The value adds one to the rule's count.
  | counted(RuleId)
  | input(Input)

// The value is read by the site that's `levels` above it.
pub data Input { rule: RuleId, role: Role, levels: Size, aspect: Aspect }

pub type BranchId = index of Index.branches

// A site's watch comes before those of its inputs.
pub type Branch {
  pub readonly watches: List<Watch> = [],
  pub readonly named: Map<Text, BranchId> = Map(),
  pub readonly wildcard: BranchId? = none,
}

pub type Index { branches: List<Branch> }

pub fn trunk() -> BranchId { BranchId(0) }

pub fn Input.is_affected_by(self, change: Aspect) -> Bool { change.depth <= @aspect.depth }

pub fn Index.new(plans: [Plan]) -> Index {
  var index = Index { branches: [Branch {}] }
  for rule, plan in plans { index.add_rule(u32(rule), plan) }
  index
}

pub fn Index.branch(self, id: BranchId) -> read Branch { @branches[id] }

// Given the branches that match a value, returns those that match one of its members or items.
pub fn Index.step(self, branches: [BranchId], step: Str) -> List<BranchId> {
  var next = List<BranchId>()
  for id in branches {
    if @branches[id].wildcard is some(branch) { next.push(branch) }
    if @branches[id].named.get(step) is some(branch) { next.push(branch) }
  }

  next
}

// Given the branches that match a list, returns those that name a position from `first` on, such as
// the last step of /points/*/0. Another item matches each of those when the list is shifted.
pub fn Index.positions_from(self, branches: [BranchId], first: Size) -> List<(Size, BranchId)> {
  var found = List<(Size, BranchId)>()
  for id in branches {
    for name, branch in @branches[id].named {
      if pointer.position(name) is some(position) and position >= first {
        found.push((position, branch))
      }
    }
  }

  found
}

pub fn Index.wildcards(self, branches: [BranchId]) -> List<BranchId> {
  branches.filter_map(id => @branches[id].wildcard)
}

fn Index.add_rule(edit self, rule: RuleId, plan: Plan) {
  scope = @grow(trunk(), plan.scope)
  if plan.test is not :unique(_) | :reference(_, _, _) {
    @branches[scope].watches.push(:site(rule, :scope))
  }

  match plan.test {
    :required(field) => @watch_field(rule, scope, field, :presence)
    :kind(field, _) => @watch_field(rule, scope, field, :kind)
    :one_of(field, _) => @watch_field(rule, scope, field, :contents)
    :number(field, bounds) | :length(field, bounds) => {
      @watch_field(rule, scope, field, :surface)
      @watch_bounds(rule, scope, bounds)
    }
    :custom(fields, _) => for field in fields { @watch_field(rule, scope, field, :contents) }
    :sum(bounds) => {
      term = @grow(scope, plan.items)
      @branches[term].watches.push(:site(rule, :item))
      @watch(term, Input { rule, role: :item, levels: 0, aspect: :surface })
      @watch(term, Input { rule, role: :scope, levels: plan.items.size, aspect: :surface })
      @watch_bounds(rule, scope, bounds)
    }
    :count(bounds) => {
      item = @grow(scope, plan.items)
      @branches[item].watches.push(:counted(rule))
      @watch(item, Input { rule, role: :scope, levels: plan.items.size, aspect: :presence })
      @watch_bounds(rule, scope, bounds)
    }
    :unique(key) => @watch_key(rule, :item, @grow(scope, plan.items), key)
    :reference(key, targets, target_key) => {
      @watch_key(rule, :referrer, @grow(scope, plan.items), key)
      @watch_key(rule, :target, @grow(scope, targets), target_key)
    }
  }
}

fn Index.watch_key(edit self, rule: RuleId, role: Role, item: BranchId, key: [Field]) {
  @branches[item].watches.push(:site(rule, role))
  for field in key {
    part = @grow(item, field.pattern())
    @watch(part, Input { rule, role, levels: field.steps.size, aspect: :contents })
  }
}

fn Index.watch_bounds(edit self, rule: RuleId, scope: BranchId, bounds: [Bound]) {
  for bound in bounds {
    if bound.source is :field(field) { @watch_field(rule, scope, field, :surface) }
  }
}

fn Index.watch_field(edit self, rule: RuleId, scope: BranchId, field: Field, aspect: Aspect) {
  branch = @grow(scope, field.pattern())
  @watch(branch, Input { rule, role: :scope, levels: field.steps.size, aspect })
}

fn Index.watch(edit self, branch: BranchId, input: Input) {
  @branches[branch].watches.push(:input(input))
}

// Returns the branch that a pattern leads to, and adds any that are missing on the way.
fn Index.grow(edit self, start: BranchId, pattern: [PatternStep]) -> BranchId {
  var branch = start
  for step in pattern {
    fresh = BranchId(@branches.size)
    edit parent = @branches[branch]
    match step {
      :named(name) => branch = parent.named.get_or_insert(name, fresh)
      :wildcard => {
        branch = parent.wildcard else fresh
        parent.wildcard = branch
      }
    }

    if branch == fresh { @branches.push(Branch {}) }
  }

  branch
}
