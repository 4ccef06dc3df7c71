// The sites that an edit has made stale, each of them once, in the order that they'll be evaluated.
//
// An edit goes through the document depth first, and a site only reads what's inside it. So once a
// rule has moved on to another site it never comes back, and only its latest can be a repeat.

import ./index { Role, Site }
import ./keys { Key }
import ./nodes { NodeId }

// `scope` is only for a site that can have a key, and the rest only for a uniqueness rule's.
pub data Pending {
  site: Site,
  scope: NodeId = 0,
  // The key that it's recorded under, if that was a scalar.
  old_key: Key? = none,
  is_duplicate: Bool = false,
}

pub type Stale {
  pub pending: List<Pending> = [],
  // For each rule and role, where its latest site is in `pending`. That may be left over from
  // another edit, so it only counts if the site is there.
  latest: List<Size>,
}

// A large edit's room isn't kept.
pub const max_kept = 1024

pub fn Stale.new(rules: Size) -> Stale { Stale { latest: List.filled(Role.all.size * rules, 0) } }

inline fn slot_of(site: Site) -> Size { Role.all.size * Int(site.rule) + Int(site.role) }

pub spec fn Stale.includes(self, site: Site) -> Bool {
  any entry in @pending { entry.site == site }
}

pub inline fn Stale.has(self, site: Site) -> Bool {
  @pending.get(@latest[slot_of(site)])?.site == site
}

// Adds a site that isn't stale yet.
pub inline fn Stale.add(edit self, entry: Pending) {
  @latest[slot_of(entry.site)] = @pending.size
  @pending.push(entry)
}

// The last site takes its place.
pub inline fn Stale.remove(edit self, site: Site) -> Pending? {
  claim every other: Site {
    other == site or @includes(other) == (old self).includes(other)
  }

  if not @has(site) { return none }

  at = @latest[slot_of(site)]
  removed = @pending.swap_remove(at)
  if @pending.get(at) is some(moved) and @latest[slot_of(moved.site)] == @pending.size {
    @latest[slot_of(moved.site)] = at
  }

  removed
}

pub inline fn Stale.clear(edit self) {
  if @pending.size > max_kept { @pending = [] } else { @pending.clear() }
}
