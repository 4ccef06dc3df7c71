// Which items have which key, for one uniqueness rule in one scope. When an item comes or goes, at
// most one other starts or stops being a duplicate, however many share its key.

import ./document { NodeId }

// Nearly every key has one holder, which doesn't need a Set.
type Holders = one(NodeId) | several(Set<NodeId>)

pub type Keys { pub readonly key_of: Map<NodeId, Text>, holders: Map<Text, Holders> }
  claim every item, key in @key_of { @holders.get(key) is some(holders) and holders.has(item) }
  claim every key, holders in @holders {
    match holders {
      :one(only) => @key_of.get(only) == some(key)
      :several(items) => items.size >= 2 and every item in items { @key_of.get(item) == some(key) }
    }
  }

spec fn Holders.has(self, item: NodeId) -> Bool {
  match self {
    :one(only) => only == item
    :several(items) => items.has(item)
  }
}

// What it means to be a duplicate, with no table of holders.
spec fn Keys.has_twin(self, item: NodeId) -> Bool {
  any other, key in @key_of { other != item and @key_of.get(item) == some(key) }
}

// The item that's named is the only one, apart from the edited one, whose verdict has changed.
spec fn only_flips(before: Keys, after: Keys, edited: NodeId, flipped: NodeId?) -> Bool {
  flipped != some(edited) and every other: NodeId {
    other == edited
      or after.key_of.get(other) == before.key_of.get(other)
        and (after.is_duplicate(other) != before.is_duplicate(other)) == (flipped == some(other))
  }
}

pub fn Keys.new() -> Keys { Keys { key_of: Map(), holders: Map() } }

pub fn Keys.is_duplicate(self, item: NodeId) -> Bool {
  claim result == @has_twin(item)

  @key_of.get(item) is some(key) and @holders[key] is :several(_)
}

// Gives a key to an item that has none. Returns the other item that this makes a duplicate, if any.
pub fn Keys.add(edit self, item: NodeId, key: Str) -> NodeId? {
  require not @key_of.has(item)
  claim @key_of.get(item) == key
  claim only_flips(old self, self, item, result)

  @key_of[item] = key
  edit holders = @holders.get(key) else {
    @holders[key] = :one(item)
    return none
  }

  match edit holders {
    :one(only) => {
      other = only
      holders = :several(Set.of([other, item]))
      other
    }
    :several(items) => {
      items.add(item)
      none
    }
  }
}

// Takes an item's key away. Returns the other item that's no longer a duplicate, if any.
pub fn Keys.remove(edit self, item: NodeId) -> NodeId? {
  claim not @key_of.has(item)
  claim only_flips(old self, self, item, result)

  key = try @key_of.swap_remove(item)
  :several(items) = edit @holders[key] else {
    @holders.swap_remove(key)
    return none
  }

  items.swap_remove(item)
  if items.size > 1 { return none }

  other = items.key_at(0)
  @holders[key] = :one(other)
  other
}
