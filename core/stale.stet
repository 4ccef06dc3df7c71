// The sites that an edit has made stale, each of them once, in the order that they'll be evaluated.
//
// An edit goes through the document depth first, and a site only reads what's inside it. So once a
// rule has moved on to another site it never comes back, and only its latest can be a repeat.

import ./index { Role, Site }
import ./nodes { NodeId }

pub data Pending { site: Site, stage: Stage = :ready }

// How far a site is from its verdict.
pub type Stage =
  // It only has to be judged.
  | ready
  // It's new or its key was edited, so it first has to be recorded under that key in this scope.
  | edited(scope: NodeId)
  // uniqueness.stet takes its items on through these two. The first says how one stood just after
  // it was recorded.
  | recorded(was_duplicate: Bool, had_flipped: Bool)
  | decided(is_duplicate: Bool)

pub type Stale {
  pub pending: List<Pending> = [],
  // For each rule and role, where its latest site is in `pending`. That may be left over from
  // another edit, so it only counts if the site is there.
  latest: List<Size>,
}

// A large edit's room isn't kept.
pub const max_kept = 1024

pub fn Stale.new(rules: Size) -> Stale { Stale { latest: List.filled(Role.all.size * rules, 0) } }

inline fn slot_of(site: Site) -> Size { Role.all.size * Int(site.rule) + Int(site.role) }

pub spec fn Stale.includes(self, site: Site) -> Bool {
  any entry in @pending { entry.site == site }
}

pub inline fn Stale.has(self, site: Site) -> Bool {
  @pending.get(@latest[slot_of(site)])?.site == site
}

// Adds a site that isn't stale yet.
pub inline fn Stale.add(edit self, entry: Pending) {
  @latest[slot_of(entry.site)] = @pending.size
  @pending.push(entry)
}

// This is for a site that's leaving the document. The last one takes its place. Each rule's sites
// keep their order, since those after this one are all on the way up from it, and so have different
// rules or roles.
pub inline fn Stale.remove(edit self, site: Site) {
  claim every other: Site {
    other == site or @includes(other) == (old self).includes(other)
  }

  if not @has(site) { return }

  at = @latest[slot_of(site)]
  _ = @pending.swap_remove(at)
  if @pending.get(at) is some(moved) and @latest[slot_of(moved.site)] == @pending.size {
    @latest[slot_of(moved.site)] = at
  }
}

pub inline fn Stale.clear(edit self) {
  if @pending.size > max_kept { @pending = [] } else { @pending.clear() }
}
