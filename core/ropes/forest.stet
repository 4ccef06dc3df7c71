// The leaves and forks of all the ropes, and what has to be true of them.

part of ropes

const leaf_capacity = 125
const fork_capacity = 64

// A rope that's built by appending leaves room, so that the first insertions don't split it all.
const leaf_fill = 112
const fork_fill = 60

const no_fork = u32.max_value()
const freed = u32.max_value() - 1
const unused_end = u32.max_value()

// Where a leaf or a fork is in the fork above it. That's `no_fork` for a top, or else `freed`.
data Link { fork: u32 = no_fork, slot: u16 = 0 }

type Leaf { link: Link = Link {}, size: u32 = 0, ids: [NodeId; leaf_capacity] = [0; leaf_capacity] }

type Fork {
  link: Link = Link {},
  owner: NodeId,
  size: u16 = 0,
  has_leaves: Bool,
  // How many ids are in each child and those before it.
  ends: [u32; fork_capacity] = [unused_end; fork_capacity],
  children: [u32; fork_capacity] = [0; fork_capacity],
  // The ids that the fork above takes it to have, and those that its children do have.
  items: ProofOnly<List<NodeId>> = proof_only([]),
  below: ProofOnly<List<NodeId>> = proof_only([]),
}

type Forest {
  leaves: List<Leaf> = [],
  forks: List<Fork> = [],
  free_leaves: List<u32> = [],
  free_forks: List<u32> = [],
}

spec fn Forest.has_fork(self, fork: Int) -> Bool {
  0 <= fork < @forks.size and @forks[fork].link.fork != freed
}

spec fn Forest.items(self, rope: Rope) -> [NodeId]? {
  if rope < @forks.size and @forks[rope].link.fork == no_fork { @forks[rope].items } else { none }
}

// Each rope that was there has the same ids and owner.
spec fn Forest.keeps_ropes_of(self, before: Forest, edited: Rope) -> Bool {
  every rope, fork in before.forks {
    if fork.link.fork == no_fork and rope != edited {
      rope < @forks.size
        and @forks[rope].link.fork == no_fork
        and @forks[rope].items == fork.items
        and @forks[rope].owner == fork.owner
    }
  }
}

spec fn Forest.is_settled_except(self, busy: u32) -> Bool {
  every at, fork in @forks {
    at == busy or fork.link.fork == freed or fork.items == fork.below
  }
}

spec fn Forest.is_sound(self) -> Bool {
  @has_free_lists()
    and (every at, fork in @forks { fork.link.fork == freed or @is_whole(at) })
    and (every at, fork in @forks { fork.link.fork >= freed or @is_child(fork.link, false, at) })
    and every at, leaf in @leaves {
      leaf.link.fork == freed or leaf.size <= leaf_capacity and @is_child(leaf.link, true, at)
    }
}

spec fn Forest.has_free_lists(self) -> Bool {
  @forks.size <= freed
    and @leaves.size <= freed
    and (every leaf in @free_leaves { leaf < @leaves.size and @leaves[leaf].link.fork == freed })
    and (every fork in @free_forks { fork < @forks.size and @forks[fork].link.fork == freed })
    and has_no_repeats(@free_leaves)
    and has_no_repeats(@free_forks)
}

spec fn has_no_repeats(numbers: [u32]) -> Bool {
  every later in 0..numbers.size {
    every earlier in 0..later { numbers[earlier] != numbers[later] }
  }
}

spec fn Forest.is_child(self, link: Link, is_leaf: Bool, child: Int) -> Bool {
  @has_fork(link.fork)
    and @forks[link.fork].has_leaves == is_leaf
    and link.slot < min(@forks[link.fork].size, fork_capacity)
    and @forks[link.fork].children[link.slot] == child
}

// A fork's children are linked to it, and have its ids between them.
spec fn Forest.is_whole(self, at: Int) -> Bool {
  0 <= at < @forks.size
    and @forks[at].is_counted()
    and every slot in 0..fork_capacity { slot >= @forks[at].size or @is_in_place(at, slot) }
}

spec fn Forest.is_in_place(self, at: Int, slot: Int) -> Bool {
  require 0 <= at < @forks.size, 0 <= slot < fork_capacity

  fork = @forks[at]
  child = fork.children[slot]
  @link_of(fork.has_leaves, child) is some(link)
    and link.fork == at
    and link.slot == slot
    and (fork.has_leaves or @forks[child].owner == fork.owner)
    and @child_items(fork, slot) == fork.part(slot)
}

spec fn Forest.link_of(self, is_leaf: Bool, child: u32) -> Link? {
  if is_leaf { @leaves.get(child)?.link } else { @forks.get(child)?.link }
}

spec fn Forest.child_items(self, fork: Fork, slot: Int) -> [NodeId] {
  child = fork.children.get(slot) else return []
  if not fork.has_leaves {
    return if child < @forks.size { @forks[child].items } else { [] }
  }

  if child < @leaves.size { @leaves[child].items() } else { [] }
}

spec fn Leaf.items(self) -> [NodeId] { @ids[..min(@size, leaf_capacity)] }

spec fn Fork.is_counted(self) -> Bool {
  @size <= fork_capacity
    and @below.size == @start(@size)
    and @below.size < unused_end
    and (every slot in 0..fork_capacity { slot < @size or @ends[slot] == unused_end })
    and every later in 0..fork_capacity {
      every earlier in 0..later { @ends[earlier] <= @ends[later] }
    }
}

spec fn Fork.start(self, slot: Int) -> Int {
  if 0 < slot <= fork_capacity { Int(@ends[slot - 1]) } else { 0 }
}

spec fn Fork.part(self, slot: Int) -> [NodeId] {
  (start, end) = (@start(slot), @start(slot + 1))
  if start <= end <= @below.size { @below[start..end] } else { [] }
}

inline fn Fork.start_of(self, slot: Int) -> u32 {
  if slot == 0 { 0 } else { @ends[slot - 1] }
}

inline fn Fork.total(self) -> u32 { @start_of(@size) }

// Returns the child that has a position. This has no branches, as positions can't be predicted.
inline fn Fork.slot_of(self, position: u32) -> Int {
  claim if @is_counted() and position < @below.size {
    0 <= result < @size and @start(result) <= position < @ends[result]
  }

  var group = 0
  for k in 0..7 {
    invariant if @is_counted() {
      @start(8 * group) <= position and (group == k or position < @ends[8 * group + 7])
    }

    group += Int(@ends[8 * k + 7] <= position)
  }

  var slot = 8 * group
  for k in 0..7 {
    invariant if @is_counted() {
      @start(slot) <= position and (slot == 8 * group + k or position < @ends[slot])
    }

    slot += Int(@ends[8 * group + k] <= position)
  }

  slot
}

// allow(may-not-terminate): each call goes one level down.
fn Forest.collect(self, at: u32, edit ids: List<NodeId>) {
  proved require @is_sound(), @is_settled_except(no_fork), @has_fork(at)
  claim ids == old ids + @forks[at].items

  fork = @forks[at]
  for slot in 0..Int(fork.size) {
    invariant ids == old ids + fork.below[..fork.start(slot)]

    child = fork.children[slot]
    if fork.has_leaves {
      ids.extend(@leaves[child].ids[..@leaves[child].size])
    } else {
      @collect(child, edit ids)
    }
  }
}

// Steps that insertions and removals share

// The link is as it was, or else it's right, and is to one of these slots.
spec fn is_relinked(
  link: Link,
  before: Link,
  child: Int,
  fork: Fork,
  at: u32,
  first: Int,
  end: Int,
) -> Bool {
  link == before
    or link.fork == at and first <= link.slot < end and fork.children.get(link.slot) == child
}

spec fn Forest.is_relinked(self, before: Forest, at: u32, first: Int, end: Int) -> Bool {
  require at < before.forks.size

  fork = before.forks[at]
  @forks.size == before.forks.size
    and @leaves.size == before.leaves.size
    and (every i, leaf in @leaves {
      leaf == Leaf { ..before.leaves[i], link: leaf.link }
        and is_relinked(
          leaf.link,
          before.leaves[i].link,
          i,
          fork,
          at,
          first,
          if fork.has_leaves { end } else { 0 },
        )
    })
    and (every i, other in @forks {
      other == Fork { ..before.forks[i], link: other.link }
        and is_relinked(
          other.link,
          before.forks[i].link,
          i,
          fork,
          at,
          first,
          if fork.has_leaves { 0 } else { end },
        )
    })
    and every slot in 0..fork_capacity {
      if first <= slot < end {
        @link_of(fork.has_leaves, fork.children[slot]) is some(link)
          and link.fork == at
          and link.slot == slot
      }
    }
}

// Tells each child from `first` on where it is.
fn Forest.relink(edit self, at: u32, first: Size) {
  proved require at < @forks.size, @forks[at].size <= fork_capacity
  proved require every later in first..@forks[at].size {
    every earlier in first..later { @forks[at].children[earlier] != @forks[at].children[later] }
  }

  claim @is_relinked(old self, at, first, (old @forks)[at].size)

  for slot in first..Int(@forks[at].size) {
    invariant @is_relinked(old self, at, first, slot)

    child = @forks[at].children[slot]
    link = Link { fork: at, slot: u16(slot) }
    if @forks[at].has_leaves { @leaves[child].link = link } else { @forks[child].link = link }
  }
}

// Says what a top is about to have.
inline fn Forest.promise(edit self, rope: Rope, items: ProofOnly<List<NodeId>>) {
  proved require @is_sound(), @is_settled_except(no_fork), @items(rope) is not none
  claim @is_sound() and @is_settled_except(rope) and @keeps_ropes_of(old self, rope)
  claim @forks[rope] == Fork { ..(old @forks)[rope], items }

  @forks[rope].items = items
}

spec fn Forest.is_busy_at(self, at: u32) -> Bool {
  @is_sound() and @is_settled_except(at) and @has_fork(at) and @forks[at].link.fork != at
}

// Counts an id into or out of a child. Adding a wrapped -1 subtracts one.
inline fn Fork.recount(edit self, slot: Int, change: i32) {
  require 0 <= slot <= @size <= fork_capacity
  claim self == Fork { ..old self, ends: @ends }
  claim every at in 0..fork_capacity {
    @ends[at]
      == if slot <= at < @size { (old @ends)[at] +% u32.wrap(change) } else { (old @ends)[at] }
  }

  for edit end in @ends[slot..@size] { end = end +% u32.wrap(change) }
}

// One child's part is different, and the others' are as they were.
spec fn Fork.differs_only_at(self, before: Fork, slot: Int, part: [NodeId]) -> Bool {
  @is_counted()
    and self == Fork { ..before, ends: @ends, below: before.items }
    and every at in 0..fork_capacity {
      at >= @size or @part(at) == if at == slot { part } else { before.part(at) }
    }
}

fn Forest.add_leaf(edit self, leaf: Leaf) -> u32 {
  proved require @has_free_lists()
  claim @has_free_lists() and @leaves.get(result) == leaf
  claim result == (old @leaves).size or (old @leaves)[result].link.fork == freed
  claim @leaves.size == max((old @leaves).size, Int(result) + 1)
  claim every at, other in old @leaves { at == result or @leaves[at] == other }

  id = @free_leaves.pop() else u32(@leaves.size)
  if id == freed { panic("there are fewer leaves than cells") }
  if id == @leaves.size { @leaves.push(leaf) } else { @leaves[id] = leaf }
  id
}

fn Forest.add_fork(edit self, take fork: Fork) -> u32 {
  proved require @has_free_lists()
  claim @has_free_lists() and not (old self).has_fork(result) and @forks.get(result) == fork
  claim @forks.size == max((old @forks).size, Int(result) + 1) and result <= (old @forks).size
  claim every at, other in old @forks { at == result or @forks[at] == other }

  id = @free_forks.pop() else u32(@forks.size)
  if id == freed { panic("there are fewer forks than cells") }
  if id == @forks.size { @forks.push(fork) } else { @forks[id] = fork }
  id
}
