// Which referrers and targets have which key, for all the reference rules in all their scopes. One
// comes or goes in the same time however many others share its key.

import ./index { Role, RuleId, Site }
import ./nodes { NodeId }

// A key under one rule in one scope. A referrer refers to the targets that have its name.
pub data Name { rule: RuleId, scope: NodeId, spelling: List<u8> }

type GroupId = Int

// All that have one name. It's dropped with the last of them.
type Group { name: Name, referrers: List<Site> = [], targets: List<Site> = [] }

// Where a site is in its group's list.
data Seat { group: GroupId, at: Size }

pub type References {
  seats: Map<Site, Seat> = Map(),
  groups: Map<GroupId, Group> = Map(),
  by_name: Map<Name, GroupId> = Map(),
  next_id: GroupId = 0,
  // The groups that have lost their last target or gained their first, since `take_flipped`.
  flipped: Set<GroupId> = Set(),
}

inline fn Group.side(self, role: Role) -> edit List<Site> {
  if role == :target { @targets } else { @referrers }
}

pub fn References.new() -> References { References {} }

// Gives a name to a referrer or a target that has none.
pub fn References.add(edit self, site: Site, take name: Name) {
  require not @seats.has(site)

  id = @by_name.get_or_insert(name, @next_id)
  if id == @next_id {
    @groups[id] = Group { name }
    @next_id += 1
  }

  edit group = @groups[id]
  @seats[site] = Seat { group: id, at: group.side(site.role).size }
  group.side(site.role).push(site)
  if site.role == :target and group.targets.size == 1 { flip(edit @flipped, id) }
}

// Takes away a site's name, if it has one.
pub fn References.remove(edit self, site: Site) {
  seat = @seats.swap_remove(site) else return
  edit group = @groups[seat.group]
  edit side = group.side(site.role)
  _ = side.swap_remove(seat.at)
  if side.get(seat.at) is some(moved) { @seats[moved] = seat }
  if not group.targets.is_empty() { return }

  if group.referrers.is_empty() {
    @by_name.swap_remove(group.name)
    @groups.swap_remove(seat.group)
    @flipped.swap_remove(seat.group)
  } else if site.role == :target {
    flip(edit @flipped, seat.group)
  }
}

// Two flips in one edit cancel out, as when a key goes from one target to another.
inline fn flip(edit flipped: Set<GroupId>, id: GroupId) {
  if not flipped.swap_remove(id) { flipped.add(id) }
}

// Returns the referrers whose names have lost their last target or gained their first, since the
// last call. One that got its name since then may or may not be among them.
pub fn References.take_flipped(edit self) -> List<Site> {
  var found = List<Site>()
  for id in replace(edit @flipped, Set()) { found.extend(@groups[id].referrers) }
  found
}

// Says whether a referrer has a name that no target has.
pub fn References.is_dangling(self, referrer: Site) -> Bool {
  @seats.get(referrer) is some(seat) and @groups[seat.group].targets.is_empty()
}

// Returns a referrer's targets, or a target's referrers, in no particular order.
pub fn References.counterparts(self, site: Site) -> [Site] {
  seat = @seats.get(site) else return []
  if site.role == :target { @groups[seat.group].referrers } else { @groups[seat.group].targets }
}

// This is for a test to see a leak.
pub fn References.count_live(self) -> Int {
  @seats.size + @groups.size + @by_name.size + @flipped.size
}
