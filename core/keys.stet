// Which items have which key, for one uniqueness rule in one scope. When an item comes or goes, at
// most one other starts or stops being a duplicate, however many share its key.

import ./document { NodeId }

// Nearly every key has one holder, which doesn't need a Set.
type Holders = one(NodeId) | several(Set<NodeId>)

pub type Keys { pub readonly key_of: Map<NodeId, Text>, holders: Map<Text, Holders> }

pub fn Keys.new() -> Keys { Keys { key_of: Map(), holders: Map() } }

pub fn Keys.is_duplicate(self, item: NodeId) -> Bool {
  @key_of.get(item) is some(key) and @holders[key] is :several(_)
}

// Gives a key to an item that has none. Returns the other item that this makes a duplicate, if any.
pub fn Keys.add(edit self, item: NodeId, key: Str) -> NodeId? {
  require not @key_of.has(item)

  @key_of[item] = key
  edit holders = @holders.get(key) else {
    @holders[key] = :one(item)
    return none
  }

  match edit holders {
    :one(only) => {
      other = only
      holders = :several(Set.of([other, item]))
      other
    }
    :several(items) => {
      items.add(item)
      none
    }
  }
}

// Takes an item's key away. Returns the other item that's no longer a duplicate, if any.
pub fn Keys.remove(edit self, item: NodeId) -> NodeId? {
  key = try @key_of.swap_remove(item)
  :several(items) = edit @holders[key] else {
    @holders.swap_remove(key)
    return none
  }

  items.swap_remove(item)
  if items.size > 1 { return none }

  other = items.key_at(0)
  @holders[key] = :one(other)
  other
}
