// Follows the values that enter the document, leave it or change. It keeps their tallies current,
// and marks the sites that read them as stale.

part of tracker

// Call this once a value and all that's inside it have come to match a branch. The trail has to
// lead to its parent.
pub inline fn Tracker.enter(edit self, book: Rulebook, node: NodeId, id: BranchId) {
  @enter_within(book, node, id, book.index.branch(id).depth)
}

// `top` is the depth of the value that's being entered as a whole. The sites from there down are
// all new, so one that's plainly right has nothing to report, and needn't wait for the edit to end.
fn Tracker.enter_within(edit self, book: Rulebook, node: NodeId, id: BranchId, top: u32) {
  branch = book.index.branch(id)
  @trail.visit(branch.depth, node)
  for watch in branch.watches {
    match watch {
      :site(rule, role) => {
        site = Site { rule, role, node }
        if role == :term { @change_sum(book, rule, node, :entering) }

        // A tally isn't ready until its items have been entered.
        is_ready = role == :term or not book.checks[rule].has_tally()
        if not (is_ready and @passes_on_entering(book, site)) { @mark(book, site) }
      }
      :counted(rule) => @recount(book, rule, :entering)
      :input(input) => if input.depth < top { @mark(book, @reader(input)) }
    }
  }

  @enter_children(book, node, branch, top)
}

inline fn Tracker.passes_on_entering(edit self, book: Rulebook, site: Site) -> Bool {
  claim @journal.changes.evaluations == old @journal.changes.evaluations + Int(result)

  if not @surely_passes(book, site) { return false }
  @journal.count_evaluation()
  true
}

// allow(may-not-terminate): each call takes one more step of a pattern.
inline fn Tracker.enter_children(
  edit self,
  book: Rulebook,
  node: NodeId,
  branch: Branch,
  top: u32,
) {
  if branch.wildcard is some(next) and book.index.branch(next).needed_from <= top {
    for position in 0..@document.size(node) {
      @enter_within(book, @document.nth_child(node, position), next, top)
    }
  }

  for (symbol, next) in branch.named {
    if book.index.branch(next).needed_from <= top
        and @document.member(node, symbol) is some(child) {
      @enter_within(book, child, next, top)
    }
  }
}

// Call this before a value stops matching a branch, while it still has its path.
pub fn Tracker.leave(edit self, book: Rulebook, node: NodeId, id: BranchId) {
  branch = book.index.branch(id)
  @trail.visit(branch.depth, node)

  // This goes in the opposite order to `enter`, so that a site is forgotten only after its inputs
  // have made it stale for the last time.
  @leave_children(book, node, branch)

  for watch in reverse branch.watches {
    match watch {
      :site(rule, role) => @forget(book, Site { rule, role, node })
      :counted(rule) => @recount(book, rule, :leaving)
      :input(input) => {
        if input.is_whole_key {
          @uniqueness.keep_old_key(edit @document, @reader(input), node)
        }

        @mark(book, @reader(input))
      }
    }
  }
}

// allow(may-not-terminate): each call takes one more step of a pattern.
inline fn Tracker.leave_children(edit self, book: Rulebook, node: NodeId, branch: Branch) {
  if branch.wildcard is some(next) {
    for position in 0..@document.size(node) {
      @leave(book, @document.nth_child(node, position), next)
    }
  }

  for (symbol, next) in branch.named {
    if @document.member(node, symbol) is some(child) { @leave(book, child, next) }
  }
}

// Does the same as `overwrite`, where both values are scalars and the new one has been packed.
pub inline fn Tracker.overwrite_scalar(
  edit self,
  book: Rulebook,
  state: State,
  node: NodeId,
  scalar: Value,
) {
  @before_overwriting(book, state, node)
  @document.overwrite_scalar(node, scalar)
  @after_overwriting(book, state, node)
}

inline fn Tracker.before_overwriting(edit self, book: Rulebook, state: State, node: NodeId) {
  for input in state.keys {
    @uniqueness.keep_old_key(edit @document, @reader(input), node)
  }

  for rule in state.sums { @change_sum(book, rule, node, :leaving) }
}

inline fn Tracker.after_overwriting(edit self, book: Rulebook, state: State, node: NodeId) {
  for rule in state.sums { @change_sum(book, rule, node, :entering) }
}

// Gives a node on the trail a value that has nothing in common with its old one.
pub fn Tracker.overwrite(edit self, book: Rulebook, state: State, node: NodeId, value: Tree) {
  if @document.value(node).is_container() {
    for id in state.branches { @leave_children(book, node, book.index.branch(id)) }
  }

  @before_overwriting(book, state, node)
  @document.overwrite(node, value)
  @after_overwriting(book, state, node)

  if value is :list(_) | :object(_) {
    for id in state.branches {
      branch = book.index.branch(id)
      @enter_children(book, node, branch, branch.depth + 1)
    }
  }
}

inline fn Tracker.change_sum(
  edit self,
  book: Rulebook,
  rule: RuleId,
  node: NodeId,
  direction: Direction,
) {
  check = book.checks[rule]
  @tallies.change_sum(edit @document, @trail.node(check.scope_depth), check, node, direction)
}

inline fn Tracker.recount(edit self, book: Rulebook, rule: RuleId, direction: Direction) {
  check = book.checks[rule]
  tallying.recount(edit @document, @trail.node(check.scope_depth), check, direction)
}

// Call this when a value on the trail has changed in place.
pub inline fn Tracker.touch(edit self, book: Rulebook, state: State, change: Aspect) {
  // The sites that become stale are just those that read the part of the value that changed.
  claim every site: Site {
    @stale.includes(site)
      == ((old @stale).includes(site) or @is_read_by(state.inputs, change, site))
  }

  for input in state.inputs {
    if input.is_affected_by(change) { @mark(book, @reader(input)) }
  }
}

spec fn Tracker.is_read_by(self, inputs: [Input], change: Aspect, site: Site) -> Bool {
  any input in inputs {
    input.aspect.includes(change)
      and (site.rule, site.role) == (input.rule, input.role)
      and @trail.has(input.depth, site.node)
  }
}

inline fn Tracker.mark(edit self, book: Rulebook, site: Site) {
  claim every other: Site {
    @stale.includes(other) == ((old @stale).includes(other) or other == site)
  }

  if @stale.has(site) { return }
  if site.role is :scope | :term { return @stale.add(Pending { site }) }

  scope = @trail.node(book.checks[site.rule].scope_depth)
  @stale.add(Pending { site, stage: :edited(scope) })
}

// Nothing may refer to the site afterward, since its node's id will be used again.
inline fn Tracker.forget(edit self, book: Rulebook, site: Site) {
  @stale.remove(site)
  match site.role {
    :scope => {}
    :term => @change_sum(book, site.rule, site.node, :leaving)
    :key => {
      check = book.checks[site.rule]
      @uniqueness.remove(edit @document, check, @trail.node(check.scope_depth), site)
    }
    :referrer | :target => @references.remove(site)
  }

  if @error_at(site) is some(slot) { @clear_error(book, slot) }
}

// Returns the site on the trail that reads a value.
inline fn Tracker.reader(self, input: Input) -> Site {
  Site { rule: input.rule, role: input.role, node: @trail.node(input.depth) }
}
