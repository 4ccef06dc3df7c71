// Keeps the errors current. It's told of each value that enters the document, leaves it or changes,
// and notes which verdicts that makes stale. When the edit is over, it evaluates each of those
// once.

import revalidate { Changes, Error, Link }
import ./document { Document, NodeId, Shift }
import ./index { Aspect, BranchId, Index, Input, Role, RuleId, Site }
import ./ledger { Entry, ErrorId, Ledger }
import /core/plan { Plan }
import ./tallies { Tallies }
import ./verdicts { Finding }

// A reference's key, under one rule in one scope.
data Name { rule: RuleId, scope: NodeId, key: Text }

pub type Tracker {
  plans: List<Plan>,
  pub readonly index: Index,
  ledger: Ledger<Site, Finding> = Ledger.new(),
  tallies: Tallies = Tallies.new(),
  // The referrers and targets that have keys.
  names: Map<Site, Name> = Map(),
  // The names that targets had at the end of the latest edit.
  served: Set<Name> = Set(),
  // These are empty between edits.
  stale: Set<Site> = Set(),
  // Items that have started or stopped being duplicates, because of a change to another item.
  flipped: Set<Site> = Set(),
  changes: Changes = Changes {},
}

pub fn Tracker.new(take plans: List<Plan>) -> Tracker { Tracker { index: Index.new(plans), plans } }

// Call this once a value and all that's inside it have come to match a branch.
pub fn Tracker.enter(edit self, document: Document, node: NodeId, branch: BranchId) {
  for at in 0..@index.branch(branch).watches.size {
    match @index.branch(branch).watches[at] {
      :site(rule, role) => @stale.add(Site { rule, role, node })
      :counted(rule) => @tallies.count_in(@scope_of(document, rule, node))
      :input(input) => @stale.add(reader(document, node, input))
    }
  }

  @enter_children(document, node, branch)
}

// allow(may-not-terminate): each call takes one more step of a pattern.
pub fn Tracker.enter_children(edit self, document: Document, node: NodeId, branch: BranchId) {
  for (child, next) in @watched_children(document, node, branch) { @enter(document, child, next) }
}

// Call this before a value stops matching a branch, while it still has its path.
pub fn Tracker.leave(edit self, document: Document, node: NodeId, branch: BranchId) {
  // This goes in the opposite order to `enter`, so that a site is forgotten only after its inputs
  // have made it stale for the last time.
  @leave_children(document, node, branch)

  for at in reverse 0..@index.branch(branch).watches.size {
    match @index.branch(branch).watches[at] {
      :site(rule, role) => @forget(document, Site { rule, role, node })
      :counted(rule) => @tallies.count_out(@scope_of(document, rule, node))
      :input(input) => @stale.add(reader(document, node, input))
    }
  }
}

// allow(may-not-terminate): each call takes one more step of a pattern.
pub fn Tracker.leave_children(edit self, document: Document, node: NodeId, branch: BranchId) {
  for (child, next) in @watched_children(document, node, branch) { @leave(document, child, next) }
}

// Call this when a value that matches these branches has changed in place.
pub fn Tracker.touch(
  edit self,
  document: Document,
  node: NodeId,
  branches: [BranchId],
  change: Aspect,
) {
  for branch in branches {
    for watch in @index.branch(branch).watches {
      if watch is :input(input) and input.is_affected_by(change) {
        @stale.add(reader(document, node, input))
      }
    }
  }
}

// Drops all that's kept for a site that its rule no longer matches, and clears its error.
fn Tracker.forget(edit self, document: Document, site: Site) {
  @stale.swap_remove(site)
  @flipped.swap_remove(site)
  @names.swap_remove(site)
  if site.role == :item { @remove_from_tally(document, site) }
  @record(document, site, none, none)
}

fn Tracker.watched_children(
  self,
  document: Document,
  node: NodeId,
  branch: BranchId,
) -> List<(NodeId, BranchId)> {
  var children = List<(NodeId, BranchId)>()
  if @index.branch(branch).wildcard is some(next) {
    for child in document.children(node) { children.push((child, next)) }
  }

  for name, next in @index.branch(branch).named {
    if document.child(node, name) is some(child) { children.push((child, next)) }
  }

  children
}

// Returns the site that reads a value.
fn reader(document: Document, node: NodeId, input: Input) -> Site {
  Site { rule: input.rule, role: input.role, node: document.ancestor(node, input.levels) }
}

// Returns the site that has the tally that an item belongs to.
fn Tracker.scope_of(self, document: Document, rule: RuleId, item: NodeId) -> Site {
  Site { rule, role: :scope, node: document.ancestor(item, @plans[rule].items.size) }
}

// Ends an edit. If it moved a list's items, `shift` says how.
pub fn Tracker.settle(edit self, document: Document, shift: Shift? = none) -> Changes {
  var stale = replace(edit @stale, Set())

  // Every tally has to be right before any verdict reads one.
  for site in stale {
    if site.role == :item { @tally(document, site) }
    if site.role is :referrer | :target { @rename(document, site) }
  }

  stale.add_all(replace(edit @flipped, Set()))
  before = replace(edit @served, Set.of(@sites_in(:target).map(site => copy @names[site])))
  flipped =
    @sites_in(:referrer).filter(site => before.has(@names[site]) != @served.has(@names[site]))
  stale.extend(in_order(document, flipped))
  for site in stale { @record(document, site, @judge(document, site), shift) }
  @changes.evaluations = stale.size
  @changes.cleared.sort_by(error => error.id)
  replace(edit @changes, Changes {})
}

// Reads the key of a new or changed referrer or target.
fn Tracker.rename(edit self, document: Document, site: Site) {
  plan = @plans[site.rule]
  :reference(key, targets, target_key) = plan.test else panic("it's a reference rule")
  (fields, levels) = if site.role == :target {
    (target_key, targets.size)
  } else {
    (key, plan.items.size)
  }

  @names.swap_remove(site)
  @names[site] = Name {
    rule: site.rule,
    scope: document.ancestor(site.node, levels),
    key: verdicts.reference_key_at(document, site.node, fields) else return,
  }
}

fn Tracker.sites_in(self, role: Role) -> List<Site> {
  @names.keys().filter(site => site.role == role)
}

// Reads a new or changed item into its scope's tally.
fn Tracker.tally(edit self, document: Document, item: Site) {
  scope = @scope_of(document, item.rule, item.node)
  if @plans[item.rule].test is :unique(fields) {
    key = verdicts.key_at(document, item.node, fields)
    @flip(item.rule, @tallies.remove_key(scope, item.node))
    if key is some(text) { @flip(item.rule, @tallies.add_key(scope, item.node, text)) }
  } else {
    @tallies.put_term(scope, item.node, verdicts.term_at(document, item.node))
  }
}

fn Tracker.remove_from_tally(edit self, document: Document, item: Site) {
  scope = @scope_of(document, item.rule, item.node)
  if @plans[item.rule].test is :unique(_) {
    @flip(item.rule, @tallies.remove_key(scope, item.node))
  } else {
    @tallies.remove_term(scope, item.node)
  }
}

// Two flips in one edit cancel out, as when an item loses one twin and gains another.
fn Tracker.flip(edit self, rule: RuleId, item: NodeId?) {
  site = Site { rule, role: :item, node: item else return }
  if not @flipped.swap_remove(site) { @flipped.add(site) }
}

fn Tracker.judge(self, document: Document, site: Site) -> Finding? {
  test = @plans[site.rule].test
  match site.role {
    :scope => verdicts.judge_scope(document, @tallies, site, test)
    :item => {
      scope = @scope_of(document, site.rule, site.node)
      verdicts.judge_item(document, @tallies, scope, site.node, test)
    }
    :referrer if @names.get(site) is some(name) and not @served.has(name) => Finding {
      problem: :no_target,
    }
    :referrer | :target => none
  }
}

fn Tracker.record(edit self, document: Document, site: Site, verdict: Finding?, shift: Shift?) {
  outcome = @ledger.record(site, verdict)
  if outcome.cleared is some(entry) {
    @changes.cleared.push(@describe(document.path(site.node, before: shift), site, entry))
  }

  if outcome.appeared is some(entry) {
    @changes.appeared.push(@describe(document.path(site.node), site, entry))
  }
}

fn Tracker.describe(self, site_path: Str, site: Site, entry: Entry<Finding>) -> Error {
  Finding { path, problem } = entry.finding
  Error { id: entry.id, rule: @plans[site.rule].name, path: site_path + path, problem }
}

pub fn Tracker.error_count(self) -> Size { @ledger.entries.size }

pub fn Tracker.error(self, document: Document, id: ErrorId) -> Error? {
  site = try @ledger.site_of(id)
  @describe(document.path(site.node), site, @ledger.entries[site])
}

pub fn Tracker.errors(self, document: Document) -> List<Error> {
  in_order(document, @ledger.entries.keys())
    .map(site => @describe(document.path(site.node), site, @ledger.entries[site]))
}

// Returns the sites in the other role that have any of the names that a value has in this one.
pub fn Tracker.links(self, document: Document, node: NodeId, role: Role) -> List<Link> {
  own = @sites_in(role).filter(site => site.node == node).map(site => copy @names[site])
  others = @names.keys().filter(site => site.role != role and own.has(@names[site]))
  in_order(document, others)
    .map(site => Link { rule: @plans[site.rule].name, path: document.path(site.node) })
}

// Sorts sites by the document's order, and then by the rules'.
fn in_order(document: Document, sites: [Site]) -> List<Site> {
  var ranked = sites.map(site => (document.reading_order(site.node), site))
  ranked.sort_with((a, b) => (a.0[..], a.1.rule) < (b.0[..], b.1.rule))
  ranked.map(((_, site)) => site)
}
