// Keeps the children of long lists and large objects in order, so that one can be inserted,
// removed, found by its position or asked for its position, all in logarithmic time.
//
// A rope is a B-tree whose forks count the ids below them. A leaf or a fork is dropped when it's
// empty, and never merged, so a rope's height depends on how many insertions it has ever had.

import ./arena { Arena }
import ./nodes { NodeId }

// The top fork, which stays the same as the rope grows.
pub type Rope = u32

const leaf_capacity = 125
const fork_capacity = 64

// A rope that's built by appending leaves room, so that the first insertions don't split it all.
const leaf_fill = 112
const fork_fill = 60

const no_fork = u32.max_value()
const unused_end = u32.max_value()

// Where a leaf or a fork is in the fork above it.
data Link { fork: u32 = no_fork, slot: u16 = 0 }

type Leaf { link: Link = Link {}, size: u32 = 0, ids: [NodeId; leaf_capacity] = [0; leaf_capacity] }

type Fork {
  link: Link = Link {},
  owner: NodeId,
  size: u16 = 0,
  has_leaves: Bool,
  // How many ids are in each child and those before it.
  ends: [u32; fork_capacity] = [unused_end; fork_capacity],
  children: [u32; fork_capacity] = [0; fork_capacity],
}

pub type Ropes {
  leaves: List<Leaf> = [],
  forks: List<Fork> = [],
  free_leaves: List<u32> = [],
  free_forks: List<u32> = [],
}

pub fn Ropes.new() -> Ropes { Ropes {} }

inline fn Fork.start_of(self, slot: Int) -> u32 {
  if slot == 0 { 0 } else { @ends[slot - 1] }
}

inline fn Fork.total(self) -> u32 { @start_of(@size) }

// Returns the child that has a position. This has no branches, as positions can't be predicted.
inline fn Fork.slot_of(self, position: u32) -> Int {
  var group = 0
  for k in 0..7 { group += Int(@ends[8 * k + 7] <= position) }
  var slot = 8 * group
  for k in 0..7 { slot += Int(@ends[8 * group + k] <= position) }
  slot
}

pub fn Ropes.create(edit self, owner: NodeId) -> Rope {
  @add_fork(Fork { owner, has_leaves: true })
}

pub inline fn Ropes.size(self, rope: Rope) -> Size { @forks[rope].total() }

pub inline fn Ropes.get(self, rope: Rope, position: Size) -> NodeId? {
  if position >= @size(rope) { return none }
  (leaf, at) = @locate(rope, u32(position))
  @leaves[leaf].ids[at]
}

// Returns the leaf that has a position, and the position within it.
inline fn Ropes.locate(self, rope: Rope, position: u32) -> (u32, u32) {
  var below = rope, rest = position
  loop {
    fork = @forks[below]
    slot = fork.slot_of(rest)
    rest -= fork.start_of(slot)
    below = fork.children[slot]
    if fork.has_leaves { return (below, rest) }
  }
}

// Returns the list or the object that a leaf belongs to.
pub inline fn Ropes.owner(self, leaf: u32) -> NodeId { @forks[@leaves[leaf].link.fork].owner }

pub inline fn Ropes.prefetch(self, leaf: u32) { @leaves.prefetch(leaf) }

pub fn Ropes.position(self, leaf: u32, id: NodeId) -> Size {
  var position = @leaves[leaf].ids.find(id) else panic("a node knows its leaf")
  var link = @leaves[leaf].link
  while link.fork != no_fork {
    position += @forks[link.fork].start_of(link.slot)
    link = @forks[link.fork].link
  }

  position
}

// allow(may-not-terminate): each call goes one level down.
pub fn Ropes.collect(self, rope: Rope, edit ids: List<NodeId>) {
  fork = @forks[rope]
  for child in fork.children[..fork.size] {
    if fork.has_leaves {
      ids.extend(@leaves[child].ids[..@leaves[child].size])
    } else {
      @collect(child, edit ids)
    }
  }
}

// allow(may-not-terminate): each call goes one level down.
pub fn Ropes.destroy(edit self, rope: Rope) {
  for slot in 0..@forks[rope].size {
    child = @forks[rope].children[slot]
    if @forks[rope].has_leaves { @free_leaves.push(child) } else { @destroy(child) }
  }

  @free_forks.push(rope)
}

pub fn Ropes.insert(edit self, edit memory: Arena, rope: Rope, position: Size, id: NodeId) {
  require position <= @size(rope)

  if @forks[rope].size == 0 {
    first = @add_leaf()
    @forks[rope].has_leaves = true
    @adopt(rope, 0, first, 0)
  }

  is_appended = position == @size(rope)
  var (leaf, at) = if is_appended { @locate_end(rope) } else { @locate(rope, u32(position)) }
  if @leaves[leaf].size == leaf_capacity {
    kept: u32 = if is_appended { leaf_fill } else { leaf_capacity / 2 }
    sibling = @split_leaf(edit memory, leaf, kept, is_appended)
    if at > kept { (leaf, at) = (sibling, at - kept) }
  }

  edit target = @leaves[leaf]
  target.ids.copy_items(at, at + 1, target.size - at)
  target.ids[at] = id
  target.size += 1
  nodes.set_leaf(edit memory, id, leaf)
  @recount(@leaves[leaf].link, 1)
}

fn Ropes.locate_end(self, rope: Rope) -> (u32, u32) {
  var below = rope
  loop {
    fork = @forks[below]
    below = fork.children[fork.size - 1]
    if fork.has_leaves { return (below, @leaves[below].size) }
  }
}

pub fn Ropes.remove(edit self, rope: Rope, position: Size) {
  require position < @size(rope)

  (leaf, at) = @locate(rope, u32(position))
  edit target = @leaves[leaf]
  target.size -= 1
  target.ids.copy_items(at + 1, at, target.size - at)
  @recount(@leaves[leaf].link, -1)
  if @leaves[leaf].size > 0 { return }

  @free_leaves.push(leaf)
  var link = @leaves[leaf].link
  loop {
    @disown(link)
    if @forks[link.fork].size > 0 or link.fork == rope { return }
    @free_forks.push(link.fork)
    link = @forks[link.fork].link
  }
}

inline fn Ropes.recount(edit self, start: Link, change: i32) {
  var link = start
  while link.fork != no_fork {
    edit fork = @forks[link.fork]

    // Adding a wrapped -1 subtracts one.
    for edit end in fork.ends[link.slot..fork.size] { end = end +% u32.wrap(change) }
    link = fork.link
  }
}

// Moves all but the first `kept` ids to a new leaf, and returns that.
fn Ropes.split_leaf(edit self, edit memory: Arena, leaf: u32, kept: u32, is_appended: Bool) -> u32 {
  sibling = @add_leaf()
  for at in kept..leaf_capacity {
    id = @leaves[leaf].ids[at]
    @leaves[sibling].ids[at - kept] = id
    nodes.set_leaf(edit memory, id, sibling)
  }

  @leaves[leaf].size = kept
  @leaves[sibling].size = leaf_capacity - kept
  @make_room(@leaves[leaf].link.fork, is_appended)
  @add_sibling(@leaves[leaf].link, sibling, leaf_capacity - kept)
  sibling
}

// Splits a fork if it's full. That may move any of its children to another.
// allow(may-not-terminate): each call goes one level up.
fn Ropes.make_room(edit self, full: u32, is_appended: Bool) {
  if @forks[full].size < fork_capacity { return }

  fork = if @forks[full].link.fork == no_fork { @push_down(full) } else { full }
  @make_room(@forks[fork].link.fork, is_appended)
  kept = if is_appended { fork_fill } else { fork_capacity / 2 }
  before = @forks[fork]
  sibling = @add_fork(Fork { owner: before.owner, has_leaves: before.has_leaves })
  for slot in kept..fork_capacity {
    @adopt(sibling, slot - kept, before.children[slot], before.ends[slot] - before.start_of(kept))
  }

  @forks[fork].size = u16(kept)
  @forks[fork].ends[kept..].fill(unused_end)
  @add_sibling(@forks[fork].link, sibling, @forks[sibling].total())
}

// Moves the top fork's children to a new fork below it, and returns that.
fn Ropes.push_down(edit self, top: u32) -> u32 {
  lowered = @add_fork(copy @forks[top])
  @relink(lowered, 0)
  @forks[top] = Fork { owner: @forks[top].owner, has_leaves: false }
  @adopt(top, 0, lowered, @forks[lowered].total())
  lowered
}

// Adds a child after the one at `link`, from which it has taken `moved` ids.
fn Ropes.add_sibling(edit self, link: Link, sibling: u32, moved: u32) {
  end = @forks[link.fork].ends[link.slot]
  @forks[link.fork].ends[link.slot] -= moved
  @adopt(link.fork, link.slot + 1, sibling, end)
}

fn Ropes.adopt(edit self, parent: u32, slot: Int, child: u32, end: u32) {
  edit fork = @forks[parent]
  fork.ends.copy_items(slot, slot + 1, fork.size - slot)
  fork.children.copy_items(slot, slot + 1, fork.size - slot)
  fork.ends[slot] = end
  fork.children[slot] = child
  fork.size += 1
  @relink(parent, slot)
}

// Takes an empty child out of its fork.
fn Ropes.disown(edit self, link: Link) {
  edit fork = @forks[link.fork]
  fork.size -= 1
  fork.ends.copy_items(link.slot + 1, link.slot, fork.size - link.slot)
  fork.children.copy_items(link.slot + 1, link.slot, fork.size - link.slot)
  fork.ends[fork.size] = unused_end
  @relink(link.fork, link.slot)
}

fn Ropes.relink(edit self, fork: u32, first: Int) {
  for slot in first..@forks[fork].size {
    child = @forks[fork].children[slot]
    link = Link { fork, slot: u16(slot) }
    if @forks[fork].has_leaves { @leaves[child].link = link } else { @forks[child].link = link }
  }
}

fn Ropes.add_leaf(edit self) -> u32 {
  leaf = @free_leaves.pop() else u32(@leaves.size)
  if leaf == @leaves.size { @leaves.push(Leaf {}) } else { @leaves[leaf].size = 0 }
  leaf
}

fn Ropes.add_fork(edit self, take fork: Fork) -> u32 {
  id = @free_forks.pop() else u32(@forks.size)
  if id == @forks.size { @forks.push(fork) } else { @forks[id] = fork }
  id
}

// Counts the leaves and forks that are in use, so that a test can see a leak.
pub fn Ropes.count_live(self) -> Int {
  @leaves.size - @free_leaves.size + @forks.size - @free_forks.size
}
