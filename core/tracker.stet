// Keeps the errors current. It's told of each value that enters the document, leaves it or changes,
// and notes which verdicts that makes stale. When the edit is over, it evaluates each of those
// once.

part loading, referring

import json { Tree }
import ./arena { Arena }
import ./checks { Rulebook, Suffix }
import ./document as documents { Document, Shift, root }
import ./findings { Finding }
import ./index { Aspect, Branch, BranchId, Direction, Index, Input, Role, RuleId, Site }
import ./journal as reporting { Changes, Error, Journal }
import ./keys
import ./ledger { Entry, ErrorId, Ledger, Slot }
import ./lineages { Lineages }
import ./nodes { NodeId, Value }
import ./references { Name, References }
import ./shapes
import ./shortcuts
import ./stale { Pending, Stage, Stale }
import ./states { State, States }
import ./tallies as tallying { Tallies }
import ./trail { Place, Trail }
import ./uniqueness { Uniqueness }
import ./verdicts

pub type Tracker {
  pub document: Document,
  pub trail: Trail = Trail.new(),
  pub readonly journal: Journal = Journal.new(Ledger.new()),
  tallies: Tallies = Tallies.new(),
  uniqueness: Uniqueness,
  references: References = References.new(),
  // Room for the inputs of a custom check, and for the path of a site.
  inputs: List<Tree?> = [],
  site_path: Text = "",
  // This is empty between edits.
  stale: Stale,
}

// Only the trail differs, which each edit lays anew.
pub spec fn Tracker.holds_the_same_as(self, other: Tracker) -> Bool {
  identical(Tracker { ..self, trail: other.trail }, other)
}

pub fn Tracker.new(book: Rulebook, take memory: Arena) -> Tracker {
  Tracker {
    document: Document.new(book.index.symbols, memory),
    uniqueness: Uniqueness.new(book.checks.size),
    stale: Stale.new(book.checks.size),
  }
}

// Call this once a value and all that's inside it have come to match a branch. The trail has to
// lead to its parent.
pub inline fn Tracker.enter(edit self, book: Rulebook, node: NodeId, id: BranchId) {
  @enter_within(book, node, id, book.index.branch(id).depth)
}

// `top` is the depth of the value that's being entered as a whole. The sites from there down are
// all new, so one that's plainly right has nothing to report, and needn't wait for the edit to end.
fn Tracker.enter_within(edit self, book: Rulebook, node: NodeId, id: BranchId, top: u32) {
  branch = book.index.branch(id)
  @trail.visit(branch.depth, node)
  for watch in branch.watches {
    match watch {
      :site(rule, role) => {
        site = Site { rule, role, node }
        if role == :term { @change_sum(book, rule, node, :entering) }

        // A tally isn't ready until its items have been entered.
        is_ready = role == :term or not book.checks[rule].has_tally()
        if not (is_ready and @passes_on_entering(book, site)) { @mark(book, site) }
      }
      :counted(rule) => @recount(book, rule, :entering)
      :input(input) => if input.depth < top { @mark(book, @reader(input)) }
    }
  }

  @enter_children(book, node, branch, top)
}

inline fn Tracker.passes_on_entering(edit self, book: Rulebook, site: Site) -> Bool {
  claim @journal.changes.evaluations == old @journal.changes.evaluations + Int(result)

  if not @surely_passes(book, site) { return false }
  @journal.count_evaluation()
  true
}

// allow(may-not-terminate): each call takes one more step of a pattern.
inline fn Tracker.enter_children(
  edit self,
  book: Rulebook,
  node: NodeId,
  branch: Branch,
  top: u32,
) {
  if branch.wildcard is some(next) and book.index.branch(next).needed_from <= top {
    for position in 0..@document.size(node) {
      @enter_within(book, @document.nth_child(node, position), next, top)
    }
  }

  for (symbol, next) in branch.named {
    if book.index.branch(next).needed_from <= top
        and @document.member(node, symbol) is some(child) {
      @enter_within(book, child, next, top)
    }
  }
}

// Call this before a value stops matching a branch, while it still has its path.
pub fn Tracker.leave(edit self, book: Rulebook, node: NodeId, id: BranchId) {
  branch = book.index.branch(id)
  @trail.visit(branch.depth, node)

  // This goes in the opposite order to `enter`, so that a site is forgotten only after its inputs
  // have made it stale for the last time.
  @leave_children(book, node, branch)

  for watch in reverse branch.watches {
    match watch {
      :site(rule, role) => @forget(book, Site { rule, role, node })
      :counted(rule) => @recount(book, rule, :leaving)
      :input(input) => {
        if input.is_whole_key {
          @uniqueness.keep_old_key(edit @document, @reader(input), node)
        }

        @mark(book, @reader(input))
      }
    }
  }
}

// allow(may-not-terminate): each call takes one more step of a pattern.
inline fn Tracker.leave_children(edit self, book: Rulebook, node: NodeId, branch: Branch) {
  if branch.wildcard is some(next) {
    for position in 0..@document.size(node) {
      @leave(book, @document.nth_child(node, position), next)
    }
  }

  for (symbol, next) in branch.named {
    if @document.member(node, symbol) is some(child) { @leave(book, child, next) }
  }
}

// Does the same as `overwrite`, where both values are scalars and the new one has been packed.
pub inline fn Tracker.overwrite_scalar(
  edit self,
  book: Rulebook,
  state: State,
  node: NodeId,
  scalar: Value,
) {
  @before_overwriting(book, state, node)
  @document.overwrite_scalar(node, scalar)
  @after_overwriting(book, state, node)
}

inline fn Tracker.before_overwriting(edit self, book: Rulebook, state: State, node: NodeId) {
  for input in state.keys {
    @uniqueness.keep_old_key(edit @document, @reader(input), node)
  }

  for rule in state.sums { @change_sum(book, rule, node, :leaving) }
}

inline fn Tracker.after_overwriting(edit self, book: Rulebook, state: State, node: NodeId) {
  for rule in state.sums { @change_sum(book, rule, node, :entering) }
}

// Gives a node on the trail a value that has nothing in common with its old one.
pub fn Tracker.overwrite(edit self, book: Rulebook, state: State, node: NodeId, value: Tree) {
  if @document.value(node).is_container() {
    for id in state.branches { @leave_children(book, node, book.index.branch(id)) }
  }

  @before_overwriting(book, state, node)
  @document.overwrite(node, value)
  @after_overwriting(book, state, node)

  if value is :list(_) | :object(_) {
    for id in state.branches {
      branch = book.index.branch(id)
      @enter_children(book, node, branch, branch.depth + 1)
    }
  }
}

inline fn Tracker.change_sum(
  edit self,
  book: Rulebook,
  rule: RuleId,
  node: NodeId,
  direction: Direction,
) {
  check = book.checks[rule]
  @tallies.change_sum(edit @document, @trail.node(check.scope_depth), check, node, direction)
}

inline fn Tracker.recount(edit self, book: Rulebook, rule: RuleId, direction: Direction) {
  check = book.checks[rule]
  tallying.recount(edit @document, @trail.node(check.scope_depth), check, direction)
}

// Call this when a value on the trail has changed in place.
pub inline fn Tracker.touch(edit self, book: Rulebook, state: State, change: Aspect) {
  // The sites that become stale are just those that read the part of the value that changed.
  claim every site: Site {
    @stale.includes(site)
      == ((old @stale).includes(site) or @is_read_by(state.inputs, change, site))
  }

  for input in state.inputs {
    if input.is_affected_by(change) { @mark(book, @reader(input)) }
  }
}

spec fn Tracker.is_read_by(self, inputs: [Input], change: Aspect, site: Site) -> Bool {
  any input in inputs {
    input.aspect.includes(change)
      and (site.rule, site.role) == (input.rule, input.role)
      and @trail.has(input.depth, site.node)
  }
}

inline fn Tracker.mark(edit self, book: Rulebook, site: Site) {
  claim every other: Site {
    @stale.includes(other) == ((old @stale).includes(other) or other == site)
  }

  if @stale.has(site) { return }

  stage: Stage = match site.role {
    :scope | :term => :ready
    :key | :referrer | :target => :edited(@trail.node(book.checks[site.rule].scope_depth))
  }

  @stale.add(Pending { site, stage })
}

// Nothing may refer to the site afterward, since its node's id will be used again.
inline fn Tracker.forget(edit self, book: Rulebook, site: Site) {
  @stale.remove(site)
  match site.role {
    :scope => {}
    :term => @change_sum(book, site.rule, site.node, :leaving)
    :key => {
      check = book.checks[site.rule]
      @uniqueness.remove(edit @document, check, @trail.node(check.scope_depth), site)
    }
    :referrer | :target => @references.remove(site)
  }

  if @error_at(site) is some(slot) { @clear_error(book, slot) }
}

// Returns the site on the trail that reads a value.
inline fn Tracker.reader(self, input: Input) -> Site {
  Site { rule: input.rule, role: input.role, node: @trail.node(input.depth) }
}

// Ends the edit that the trail leads to.
pub fn Tracker.settle(edit self, book: Rulebook) -> Changes {
  claim full_evaluations() <= result.evaluations

  // Every key has to be recorded before any is judged.
  @uniqueness.update(book, edit @document, edit @stale)
  if not book.reference_rules.is_empty() { @update_references(book) }

  @evaluate_stale(book)
  @stale.clear()
  @journal.report()
}

inline fn Tracker.evaluate_stale(edit self, book: Rulebook) {
  spec pending = old @stale.pending

  // Only what's stale is evaluated, and each of those is counted.
  claim before Tracker.judge(_, _, site, _) { (old @stale).includes(site) }
  claim full_evaluations() <= pending.size and Tracker.surely_passes.calls.size <= pending.size
  claim @journal.changes.evaluations == old @journal.changes.evaluations + pending.size

  // Every other error stays as it is, however far the edit has shifted it.
  claim every id, record in old @journal.ledger.records {
    (old @stale).includes(record.site) or @journal.ledger.records.get(id) == record
  }

  claim every id, record in @journal.ledger.records {
    (old @stale).includes(record.site) or (old @journal.ledger.records).get(id) == record
  }

  for at in 0..@stale.pending.size {
    invariant full_evaluations() <= at and Tracker.surely_passes.calls.size <= at

    Pending { site, stage } = @stale.pending[at]
    @journal.count_evaluation()
    if not @surely_passes(book, site, stage) and take @judge(book, site, stage) is some(finding) {
      @record_finding(book, site, finding)
    } else {
      @record_passing(book, site)
    }
  }
}

// How many times a rule has really been run, whatever the journal has counted.
pub spec fn full_evaluations() -> Int {
  verdicts.check_scope.calls.size
    + verdicts.check_term.calls.size
    + verdicts.check_referrer.calls.size
}

inline fn Tracker.surely_passes(self, book: Rulebook, site: Site, stage: Stage = :ready) -> Bool {
  match site.role {
    :scope => shortcuts.surely_passes(@document, site.node, book.checks[site.rule])
    :term => @document.value(site.node).fixed() is not none
    :key => stage is :decided(false)
    :referrer | :target => false
  }
}

// Evaluates a site in full. A target has nothing left to check, once it's been recorded.
fn Tracker.judge(edit self, book: Rulebook, site: Site, stage: Stage = :ready) -> Finding? {
  {
    match site.role {
      :scope =>
        verdicts.check_scope(@document, @tallies, site, book.checks[site.rule], edit @inputs)
      :term => verdicts.check_term(@document, site.node)
      :referrer => verdicts.check_referrer(@references, site)
      :target => {}
      :key => uniqueness.check_item(stage)
    }
  } catch finding {
    return finding
  }

  none
}

inline fn Tracker.error_at(self, site: Site) -> Slot? {
  if nodes.may_have_errors(@document.memory, site.node) { @journal.ledger.find(site) } else { none }
}

// An error that stays keeps its id, and isn't reported.
fn Tracker.record_finding(edit self, book: Rulebook, site: Site, take finding: Finding) {
  claim @differs_only_at(site, old self)
  claim any _, record in @journal.ledger.records {
    record.site == site and (record.finding == finding or record.finding.is_same(finding))
  }

  claim every _, record in old @journal.ledger.records {
    if record.site == site and record.finding.is_same(finding) { identical(@journal, old @journal) }
  }

  if @error_at(site) is some(slot) {
    if @journal.ledger.entry(slot).finding.is_same(finding) { return }
    @clear_error(book, slot)
  }

  path = @error_path(book, site, finding.suffix)
  nodes.count_error_in(edit @document.memory, site.node)
  @journal.add(site, finding, book.checks[site.rule].name, path)
}

inline fn Tracker.record_passing(edit self, book: Rulebook, site: Site) {
  claim @differs_only_at(site, old self)
  claim if nodes.may_have_errors(old @document.memory, site.node) {
    every _, record in @journal.ledger.records { record.site != site }
  }

  if @error_at(site) is some(slot) { @clear_error(book, slot) }
}

spec fn Tracker.differs_only_at(self, site: Site, before: Tracker) -> Bool {
  (now, then) = (@journal.ledger.records, before.journal.ledger.records)
  (every id, record in then { record.site == site or now.get(id) == record })
    and every id, record in now { record.site == site or then.get(id) == record }
}

// It's reported with the path that it had before the edit.
fn Tracker.clear_error(edit self, book: Rulebook, slot: Slot) {
  entry = @journal.ledger.entry(slot)
  site = entry.site
  path = @error_path(book, site, entry.finding.suffix, before: @trail.shift)
  nodes.count_error_out(edit @document.memory, site.node)
  @journal.clear(slot, book.checks[site.rule].name, path)
}

inline fn Tracker.error_path(
  edit self,
  book: Rulebook,
  site: Site,
  suffix: Suffix,
  before: Shift? = none,
) -> Text {
  @site_path.clear()
  @trail.write_path(edit @site_path, @document, site.node, book.depth_of(site), before)
  book.error_path(@site_path, suffix)
}

inline fn describe(book: Rulebook, site_path: Str, entry: Entry) -> Error {
  path = book.error_path(site_path, entry.finding.suffix)
  reporting.describe(entry, book.checks[entry.site.rule].name, path)
}

pub fn Tracker.error_count(self) -> Size { @journal.ledger.size }

pub fn Tracker.error(self, book: Rulebook, id: ErrorId) -> Error? {
  entry = @journal.ledger.entry(try @journal.ledger.find_id(id))
  describe(book, @document.path(entry.site.node), entry)
}

pub fn Tracker.errors(self, book: Rulebook) -> List<Error> {
  slots = @journal.ledger.slots()
  routes = Lineages.of(book, @document, slots.map(slot => @journal.ledger.entry(slot).site))
  var path = ""
  routes.sorted_rows().map(row => {
    path.clear()
    routes.write_path(edit path, @document, row)
    describe(book, path, @journal.ledger.entry(slots[row]))
  })
}

// Counts all that's kept for the document's values, so that a test can see a leak.
pub fn Tracker.count_live(self) -> Int {
  @document.count_live()
    + @tallies.count_live()
    + @uniqueness.count_live()
    + @references.count_live()
}
