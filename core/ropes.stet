// Keeps the children of long lists and large objects in order, so that one can be inserted,
// removed, found by its position or asked for its position, all in logarithmic time.
//
// A rope is a B-tree whose forks count the ids below them. A leaf or a fork is dropped when it's
// empty, and never merged, so a rope's height depends on how many insertions it has ever had. An
// edit is made on the way down, so only the fork that it has got to is ever out of step.

part ropes/forest, ropes/inserting, ropes/removing, ropes/lemmas

import ./arena { Arena }
import ./nodes { NodeId }

// The top fork, which stays the same as the rope grows.
pub type Rope = u32

pub type Ropes { forest: Forest = Forest {} }
  claim @forest.is_sound() and @forest.is_settled_except(no_fork)

// A rope's ids in order, or none if it has been destroyed.
pub spec fn Ropes.items(self, rope: Rope) -> [NodeId]? { @forest.items(rope) }

pub fn Ropes.new() -> Ropes { Ropes {} }

pub fn Ropes.create(edit self, owner: NodeId) -> Rope {
  claim (old self).items(result) is none and @items(result) is some([])
  claim @forest.keeps_ropes_of(old @forest, no_fork)

  @forest.add_fork(Fork { owner, has_leaves: true })
}

pub inline fn Ropes.size(self, rope: Rope) -> Size {
  claim @items(rope)?.size == result

  if @forest.forks[rope].link.fork != no_fork { panic("a rope was used after it was destroyed") }
  @forest.forks[rope].total()
}

pub inline fn Ropes.get(self, rope: Rope, position: Size) -> NodeId? {
  claim @items(rope) is some(items) and result == items.get(position)

  if position >= @size(rope) { return none }

  var below = rope, rest = u32(position)
  loop {
    invariant @forest.has_fork(below)
    invariant @forest.forks[below].items.get(rest) == @forest.forks[rope].items[position]

    fork = @forest.forks[below]
    slot = fork.slot_of(rest)
    rest -= fork.start_of(slot)
    below = fork.children[slot]
    if fork.has_leaves { return @forest.leaves[below].ids[rest] }
  }
}

// Returns the list or the object that a leaf belongs to.
pub inline fn Ropes.owner(self, leaf: u32) -> NodeId {
  @forest.forks[@forest.leaves[leaf].link.fork].owner
}

pub inline fn Ropes.prefetch(self, leaf: u32) { @forest.leaves.prefetch(leaf) }

pub fn Ropes.position(self, leaf: u32, id: NodeId) -> Size {
  // The id is at that position in one of its owner's ropes.
  claim any rope: Rope {
    @items(rope) is some(items)
      and items.get(result) == id
      and @forest.forks[rope].owner == @owner(leaf)
  }

  start = @forest.leaves[leaf]
  if start.link.fork == freed { panic("a leaf was used after it was freed") }

  var position = start.ids[..start.size].find(id) else panic("a node knows its leaf")
  var link = start.link
  loop {
    invariant @forest.has_fork(link.fork) and link.slot < @forest.forks[link.fork].size

    // The position is within the child that the climb has come from.
    invariant @forest.child_items(@forest.forks[link.fork], link.slot).get(position) == id
    invariant @forest.forks[link.fork].owner == @forest.forks[start.link.fork].owner

    fork = @forest.forks[link.fork]
    position += fork.start_of(link.slot)
    prove fork.items.get(position) == id
    if fork.link.fork == no_fork { return position }

    link = fork.link
  }
}

pub fn Ropes.collect(self, rope: Rope, edit ids: List<NodeId>) {
  claim @items(rope) is some(items) and ids == old ids + items

  ids.reserve(@size(rope))
  @forest.collect(rope, edit ids)
}

pub fn Ropes.destroy(edit self, rope: Rope) {
  claim @items(rope) is none and @forest.keeps_ropes_of(old @forest, rope)

  _ = @size(rope)
  @forest.destroy(rope)
}

pub fn Ropes.insert(edit self, edit memory: Arena, rope: Rope, position: Size, id: NodeId) {
  claim (old self).items(rope) is some(before)
    and position <= before.size
    and @items(rope) == inserted(before, position, id)
  claim @forest.keeps_ropes_of(old @forest, rope)

  size = @size(rope)
  if position > size or size + 1 == unused_end { panic("there's room at that position") }
  @forest.insert(edit memory, rope, u32(position), id)
}

pub fn Ropes.remove(edit self, rope: Rope, position: Size) {
  claim (old self).items(rope) is some(before)
    and position < before.size
    and @items(rope) == before.without(position)
  claim @forest.keeps_ropes_of(old @forest, rope)

  if position >= @size(rope) { panic("there's an id at that position") }
  @forest.remove(rope, u32(position))
}

pub fn Ropes.move(edit self, edit memory: Arena, rope: Rope, start: Size, end: Size) {
  claim (old self).items(rope) is some(before)
    and max(start, end) < before.size
    and @items(rope) == moved(before, start, end)
  claim @forest.keeps_ropes_of(old @forest, rope)

  id = @get(rope, start) else panic("there's an id at that position")
  @remove(rope, start)
  @insert(edit memory, rope, end, id)
}

pub spec fn inserted(items: [NodeId], position: Int, id: NodeId) -> [NodeId] {
  if 0 <= position <= items.size { items[..position] + [id] + items[position..] } else { items }
}

// A move is a removal and then an insertion.
pub spec fn moved(items: [NodeId], start: Int, end: Int) -> [NodeId] {
  if 0 <= start < items.size { inserted(items.without(start), end, items[start]) } else { items }
}

// Dragging an item loses none, doubles none, and doesn't disturb the others' order.
pub proof fn a_move_is_harmless(items: [NodeId], start: Size, end: Size) {
  spec after = moved(items, start, end)

  require start < items.size, end < items.size

  claim after.size == items.size and after[end] == items[start]
  claim after.without(end) == items.without(start)
  claim moved(after, end, start) == items
}

// Counts the leaves and forks that are in use, so that a test can see a leak.
pub fn Ropes.count_live(self) -> Int {
  @forest.leaves.size - @forest.free_leaves.size + @forest.forks.size - @forest.free_forks.size
}
