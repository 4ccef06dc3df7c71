// Which items have which key, for one uniqueness rule in one scope. When an item comes or goes, at
// most one other starts or stops being a duplicate, however many share its key.

part holders/lemmas

import ./arena { Arena, nowhere }
import ./keys { Key, Meaning }
import ./keysets { KeySets }
import ./keytables { Entry, have_gained }
import ./nodes { NodeId, Value }
import ./tally_layout { is_zeroed, keys_size }

// In place of an entry's holder, this says that it has a Group. No node has this id.
const several = u32.max_value()

// The items that share a key. The sum of their ids is enough to name the last one that's left.
data Group { size: Size, sum: u64 }

// A Group is under its tally's place in the arena, and its entry's key.
pub type Holders { sets: KeySets = KeySets.new(), groups: Map<(Size, Key), Group> = Map() }

// `twin` is the other item that this made a duplicate, if any.
pub data Addition { is_duplicate: Bool, twin: NodeId? = none }

// `twin` is the other item that's no longer a duplicate. `unheld` is an entry's key that has gone.
data Removal { twin: NodeId? = none, unheld: Key? = none }

// What claims say that a tally stands for: a plain list of the items, each with its key.
spec data Held { item: NodeId, key: Meaning }
spec data Items { all: [Held] }

spec fn Items.count(self, key: Meaning) -> Int { @all.count(held => held.key == key) }

spec fn Items.sum(self, key: Meaning) -> Int {
  @all.sum(held => if held.key == key { Int(held.item) } else { 0 })
}

// The item that has a key, if just one does.
spec fn Items.is_only_holder(self, key: Meaning, holder: NodeId?) -> Bool {
  match holder {
    some(item) => @count(key) == 1 and @all.has(Held { item, key })
    none => @count(key) != 1
  }
}

// The tally has just these items. Stored keys are read from `blobs`, which is the arena as it was
// before the call that's being described.
spec fn Holders.has(self, memory: Arena, tally: Size, blobs: Arena, items: Items) -> Bool {
  @sets.is_sound(memory, tally, blobs)
    and stand_for(@sets.entries(memory, tally), @groups, tally, blobs, items)
}

spec fn stand_for(
  entries: [Entry],
  groups: Map<(Size, Key), Group>,
  tally: Size,
  blobs: Arena,
  items: Items,
) -> Bool {
  opaque
  (every held in items.all {
    nowhere < held.item < several and any entry in entries { entry.meaning(blobs) == held.key }
  })
    and are_distinct(entries, blobs)
    and every entry in entries {
      is_counted(entry, groups.get((tally, key_of(entry))), entry.meaning(blobs), items)
    }
}

spec fn are_distinct(entries: [Entry], blobs: Arena) -> Bool {
  every entry in entries {
    entries.count_of(entry) == 1 and every other in entries {
      other == entry or other.meaning(blobs) != entry.meaning(blobs)
    }
  }
}

spec fn is_counted(entry: Entry, group: Group?, key: Meaning, items: Items) -> Bool {
  if entry.holder != several {
    return items.count(key) == 1 and items.sum(key) == entry.holder
  }

  group is some(found)
    and found.size >= 2
    and items.count(key) == found.size
    and items.sum(key) == found.sum
}

spec fn key_of(entry: Entry) -> Key { Value { low: entry.low, high: entry.high } }

pub fn Holders.new() -> Holders { Holders {} }

// Gives a key to an item that has none. `tally` is where the scope's is in the arena.
pub inline fn Holders.add(
  edit self,
  edit memory: Arena,
  tally: Size,
  item: NodeId,
  key: Key,
) -> Addition {
  addition = @record(edit memory, tally, item, key)
  if addition.is_duplicate { keys.discard(edit memory, key) }
  addition
}

// Takes away the key that an item has. Returns the other item that's no longer a duplicate, if any.
pub inline fn Holders.remove(
  edit self,
  edit memory: Arena,
  tally: Size,
  item: NodeId,
  key: Key,
) -> NodeId? {
  removal = @erase(edit memory, tally, item, key)
  keys.discard(edit memory, key)
  if removal.unheld is some(unheld) { keys.discard(edit memory, unheld) }
  removal.twin
}

inline fn Holders.record(
  edit self,
  edit memory: Arena,
  tally: Size,
  item: NodeId,
  key: Key,
) -> Addition {
  require nowhere < item < several
  spec meant = keys.meaning(old memory, key)

  // An item is a duplicate exactly when another has its key, and only a lone holder becomes one.
  claim every items: Items {
    if (old self).has(old memory, tally, old memory, items) {
      @has(memory, tally, old memory, Items { all: items.all + [Held { item, key: meant }] })
        and result.is_duplicate == items.all.any(other => other.key == meant)
        and items.is_only_holder(meant, result.twin)
    }
  }

  spec (start, blobs) = (self, memory)
  spec before = @sets.entries(memory, tally)
  at = @sets.find(memory, tally, key) else {
    entry = Entry { low: key.low, high: key.high, holder: item }
    @sets.insert(edit memory, tally, entry)
    prove every items: Items {
      if start.has(blobs, tally, blobs, items) {
        @has(memory, tally, blobs, Items { all: items.all + [Held { item, key: meant }] })
          and items.count(meant) == 0
      }
    } by {
      first_holder(before, @sets.entries(memory, tally), @groups, tally, blobs, items, entry)
    }

    return Addition { is_duplicate: false }
  }

  entry = @sets.get(memory, tally, at)
  twin = @join(edit memory, tally, at, entry, item)
  prove every items: Items {
    if start.has(blobs, tally, blobs, items) {
      @has(memory, tally, blobs, Items { all: items.all + [Held { item, key: meant }] })
        and items.count(meant) > 0
        and items.is_only_holder(meant, twin)
    }
  } by {
    grown = Items { all: items.all + [Held { item, key: meant }] }
    found_entry(before, start.groups, tally, blobs, items, at)
    only_holder(items, meant)
    other_holders(before, start.groups, @groups, tally, blobs, items, grown, at, several)
  }

  Addition { is_duplicate: true, twin }
}

fn Holders.join(
  edit self,
  edit memory: Arena,
  tally: Size,
  at: Size,
  entry: Entry,
  item: NodeId,
) -> NodeId? {
  if entry.holder == several {
    edit group = @groups[(tally, entry.key())]
    group = Group { size: group.size + 1, sum: group.sum + item }
    return none
  }

  @groups[(tally, entry.key())] = Group { size: 2, sum: u64(entry.holder) + item }
  @sets.set_holder(edit memory, tally, at, several)
  entry.holder
}

inline fn Holders.erase(
  edit self,
  edit memory: Arena,
  tally: Size,
  item: NodeId,
  key: Key,
) -> Removal {
  spec meant = keys.meaning(old memory, key)
  spec alone = Items { all: [Held { item, key: meant }] }

  // Only an item that's left alone with the key stops being a duplicate.
  claim every items: Items {
    every gone, held in items.all {
      if held == Held { item, key: meant }
          and (old self).has(old memory, tally, old memory, items) {
        rest = Items { all: items.all.without(gone) }
        @has(memory, tally, old memory, rest) and rest.is_only_holder(meant, result.twin)
      }
    }
  }

  // The last item leaves nothing behind for the next rule that's given these bytes.
  claim if (old self).has(old memory, tally, old memory, alone) {
    is_zeroed(memory.contents(), tally, keys_size)
  }

  spec (start, blobs) = (self, memory)
  spec before = @sets.entries(memory, tally)
  at = @sets.find(memory, tally, key) else panic("an item's key was added")
  entry = @sets.get(memory, tally, at)
  if entry.holder != several {
    if entry.holder != item { panic("an item's key was added") }
    @sets.remove(edit memory, tally, at)
    prove every items: Items {
      every gone, held in items.all {
        if held == Held { item, key: meant } and start.has(blobs, tally, blobs, items) {
          rest = Items { all: items.all.without(gone) }
          @has(memory, tally, blobs, rest) and rest.count(meant) == 0
        }
      }
    } by {
      last_holder(before, @sets.entries(memory, tally), @groups, tally, blobs, items, at, gone)
    }

    proof no_entries(@sets.entries(memory, tally), @groups, tally, blobs, Items {
      all: alone.all.without(0),
    })

    return Removal { unheld: entry.key() }
  }

  // The last item can't get this far, since it shares its key with nobody.
  prove if start.has(blobs, tally, blobs, alone) { entry.holder != several }

  twin = @leave(edit memory, tally, at, entry, item)
  prove every items: Items {
    every gone, held in items.all {
      if held == Held { item, key: meant } and start.has(blobs, tally, blobs, items) {
        rest = Items { all: items.all.without(gone) }
        @has(memory, tally, blobs, rest) and rest.is_only_holder(meant, twin)
      }
    }
  } by {
    rest = Items { all: items.all.without(gone) }
    found_entry(before, start.groups, tally, blobs, items, at)
    one_fewer(items, gone)
    only_holder(rest, meant)
    other_holders(before, start.groups, @groups, tally, blobs, items, rest, at, twin else several)
  }

  Removal { twin }
}

fn Holders.leave(
  edit self,
  edit memory: Arena,
  tally: Size,
  at: Size,
  entry: Entry,
  item: NodeId,
) -> NodeId? {
  edit group = @groups[(tally, entry.key())]
  group = Group { size: group.size - 1, sum: group.sum - item }
  if group.size > 1 { return none }

  last = u32(group.sum)
  @groups.swap_remove((tally, entry.key()))
  @sets.set_holder(edit memory, tally, at, last)
  last
}

// This is for a test to see a leak.
pub fn Holders.count_live(self) -> Int { @sets.count_live() + @groups.size }

pub proof fn new_tally_has_no_items(holders: Holders, memory: Arena, tally: Size) {
  require is_zeroed(memory.contents(), tally, keys_size)
  claim holders.has(memory, tally, memory, Items { all: [] })
}
