// Which referrers and targets have which key, for all the reference rules in all their scopes. One
// comes or goes in the same time however many others share its key.

import ./index { Role, RuleId, Site }
import ./nodes { NodeId }

// A key under one rule in one scope. A referrer refers to the targets that have its name.
pub data Name { rule: RuleId, scope: NodeId, spelling: List<u8> }

type GroupId = Int

// All that have one name. It's dropped with the last of them.
type Group { name: Name, referrers: List<Site> = [], targets: List<Site> = [] }

// Where a site is in its group's list.
data Seat { group: GroupId, at: Size }

pub type References {
  seats: Map<Site, Seat> = Map(),
  groups: Map<GroupId, Group> = Map(),
  by_name: Map<Name, GroupId> = Map(),
  next_id: GroupId = 0,
  // The groups that have lost their last target or gained their first, since `take_flipped`.
  flipped: Set<GroupId> = Set(),
}
  claim every name, id in @by_name { @groups.get(id) is some(group) and group.name == name }
  claim every id, group in @groups { id < @next_id and @by_name.get(group.name) == id }
  claim every site, seat in @seats {
    @groups.get(seat.group) is some(group) and group.side(site.role).get(seat.at) == site
  }
  claim every id, group in @groups {
    (every at, site in group.targets {
      site.role == :target and @seats.get(site) == Seat { group: id, at }
    })
      and every at, site in group.referrers {
        site.role != :target and @seats.get(site) == Seat { group: id, at }
      }
  }
  claim every id in @flipped { @groups.has(id) }

// Claims speak of each site's name, and not of groups.
pub spec fn References.name_of(self, site: Site) -> Name? {
  @groups.get((try @seats.get(site)).group)?.name
}

// The two have one name, and just one of them is a target.
pub spec fn References.are_linked(self, a: Site, b: Site) -> Bool {
  (a.role == :target) != (b.role == :target)
    and @name_of(a) is not none
    and @name_of(a) == @name_of(b)
}

// The site has a name, and no target has it.
pub spec fn References.dangles(self, site: Site) -> Bool {
  @name_of(site) is not none
    and every target: Site { target.role != :target or @name_of(target) != @name_of(site) }
}

// The site is a referrer that `take_flipped` would return.
pub spec fn References.has_flipped(self, site: Site) -> Bool {
  site.role != :target and @seats.get(site) is some(seat) and @flipped.has(seat.group)
}

// Every other site keeps its name, and a referrer is flipped just when its verdict changes.
spec fn References.differs_only_at(self, site: Site, before: References) -> Bool {
  (every other: Site { other == site or @name_of(other) == before.name_of(other) })
    and every other: Site {
      if other != site and other.role != :target {
        (@has_flipped(other) != before.has_flipped(other))
          == (@dangles(other) != before.dangles(other))
      }
    }
}

spec fn References.has_other_target(self, site: Site, name: Name?) -> Bool {
  any other: Site {
    other != site and other.role == :target and name is not none and @name_of(other) == name
  }
}

inline fn Group.side(self, role: Role) -> edit List<Site> {
  if role == :target { @targets } else { @referrers }
}

pub fn References.new() -> References {
  claim every site: Site { result.name_of(site) is none }

  References {}
}

// Gives a name to a referrer or a target that has none.
pub fn References.add(edit self, site: Site, take name: Name) {
  require not @seats.has(site)
  claim @name_of(site) == old name and @differs_only_at(site, old self)

  // A spare target disturbs nobody.
  claim if (old self).has_other_target(site, old name) { @flipped == old @flipped }

  id = @by_name.get_or_insert(name, @next_id)
  if id == @next_id {
    @groups[id] = Group { name }
    @next_id += 1
  }

  edit group = @groups[id]
  @seats[site] = Seat { group: id, at: group.side(site.role).size }
  group.side(site.role).push(site)
  if site.role == :target and group.targets.size == 1 { flip(edit @flipped, id) }
}

// Takes away a site's name, if it has one.
pub fn References.remove(edit self, site: Site) {
  claim @name_of(site) is none and @differs_only_at(site, old self)
  claim if (old self).has_other_target(site, (old self).name_of(site)) { @flipped == old @flipped }

  seat = @seats.swap_remove(site) else return
  edit group = @groups[seat.group]
  edit side = group.side(site.role)
  _ = side.swap_remove(seat.at)
  if side.get(seat.at) is some(moved) { @seats[moved] = seat }
  if not group.targets.is_empty() { return }

  if group.referrers.is_empty() {
    @by_name.swap_remove(group.name)
    @groups.swap_remove(seat.group)
    @flipped.swap_remove(seat.group)
  } else if site.role == :target {
    flip(edit @flipped, seat.group)
  }
}

// Two flips in one edit cancel out, as when a key goes from one target to another.
inline fn flip(edit flipped: Set<GroupId>, id: GroupId) {
  if not flipped.swap_remove(id) { flipped.add(id) }
}

// Returns the referrers whose names have lost their last target or gained their first, since the
// last call. One that got its name since then may or may not be among them.
pub fn References.take_flipped(edit self) -> List<Site> {
  claim every site: Site { result.has(site) == (old self).has_flipped(site) }
  claim every site: Site {
    not @has_flipped(site) and @name_of(site) == (old self).name_of(site)
  }

  var found = List<Site>()
  for id in @flipped {
    invariant every site in found { @has_flipped(site) }
    invariant every site, seat in @seats {
      if @has_flipped(site) and not _rest.has(seat.group) { found.has(site) }
    }

    found.extend(@groups[id].referrers)
  }

  @flipped = Set()
  found
}

// Says whether a referrer has a name that no target has.
pub fn References.is_dangling(self, referrer: Site) -> Bool {
  claim result == @dangles(referrer)

  @seats.get(referrer) is some(seat) and @groups[seat.group].targets.is_empty()
}

// Returns a referrer's targets, or a target's referrers, in no particular order.
pub fn References.counterparts(self, site: Site) -> [Site] {
  claim every other: Site { result.has(other) == @are_linked(site, other) }
  claim every later in 0..result.size {
    every earlier in 0..later { result[earlier] != result[later] }
  }

  seat = @seats.get(site) else return []
  if site.role == :target { @groups[seat.group].referrers } else { @groups[seat.group].targets }
}

// "Go to" and "where is this used?" never contradict each other, or the referrer's verdict.
pub proof fn answers_agree(table: References, referrer: Site, target: Site) {
  require referrer.role == :referrer, target.role == :target
  claim table.counterparts(referrer).has(target) == table.counterparts(target).has(referrer)
  claim table.is_dangling(referrer)
    == (table.name_of(referrer) is not none and table.counterparts(referrer).is_empty())
}

// This is for a test to see a leak.
pub fn References.count_live(self) -> Int {
  @seats.size + @groups.size + @by_name.size + @flipped.size
}
