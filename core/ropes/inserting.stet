// Inserts an id into a rope, splitting whatever is full on the way down.

part of ropes

fn Forest.insert(edit self, edit memory: Arena, rope: Rope, position: u32, id: NodeId) {
  proved require @is_sound(), @is_settled_except(no_fork)
  proved require @items(rope) is some(before)
    and position <= before.size
    and before.size + 1 < unused_end
  claim @is_sound() and @is_settled_except(no_fork) and @keeps_ropes_of(old self, rope)
  claim @items(rope) == inserted((old self).forks[rope].items, position, id)

  if @forks[rope].size == 0 { @add_first_leaf(rope) }
  if @forks[rope].size == fork_capacity { @push_down(rope) }

  is_appended = position == @forks[rope].total()
  @promise(rope, proof_only(inserted(@forks[rope].items, position, id)))
  var fork = rope, rest = position
  loop {
    // Only this fork is out of step: the one above has counted the id, and its children haven't.
    invariant @is_busy_at(fork)
    invariant @forks[fork].size < fork_capacity and @forks[fork].below.size + 1 < unused_end
    invariant @forks[fork].items == inserted(@forks[fork].below, rest, id)
    invariant @keeps_ropes_of(old self, rope)
      and @items(rope) == inserted((old self).forks[rope].items, position, id)

    slot = @slot_with_room(edit memory, fork, rest, is_appended)
    rest -= @forks[fork].start_of(slot)
    child = @forks[fork].children[slot]
    if @forks[fork].has_leaves {
      @insert_in_leaf(fork, slot, rest, id)
      return nodes.set_leaf(edit memory, id, child)
    }

    @insert_in_fork(fork, slot, proof_only(rest), proof_only(id))
    fork = child
  }
}

// The fork is being edited, and nothing that's above it or in another rope has changed.
spec fn Forest.is_rearranged(self, before: Forest, at: u32) -> Bool {
  @is_sound()
    and @is_settled_except(at)
    and @keeps_ropes_of(before, no_fork)
    and @has_fork(at)
    and at < before.forks.size
    and @forks[at].link.fork != at
    and @forks[at].items == before.forks[at].items
    and @forks[at].below == before.forks[at].below
}

spec fn Forest.has_room(self, at: u32, slot: Int) -> Bool {
  at < @forks.size
    and @forks[at].children.get(slot) is some(child)
    and if @forks[at].has_leaves {
      child < @leaves.size and @leaves[child].size < leaf_capacity
    } else {
      child < @forks.size and @forks[child].size < fork_capacity
    }
}

// Returns the child that an id goes into, having split it if it was full.
inline fn Forest.slot_with_room(
  edit self,
  edit memory: Arena,
  at: u32,
  position: u32,
  is_appended: Bool,
) -> Int {
  proved require @is_busy_at(at), @forks[at].size < fork_capacity
  proved require position <= @forks[at].below.size,
    is_appended == (position == @forks[at].below.size)
  claim @is_rearranged(old self, at) and 0 <= result < @forks[at].size and @has_room(at, result)
  claim @forks[at].start(result) <= position <= @forks[at].start(result + 1)
  claim is_appended == (position == @forks[at].start(result + 1))

  slot = if is_appended { Int(@forks[at].size) - 1 } else { @forks[at].slot_of(position) }
  child = @forks[at].children[slot]
  if @forks[at].has_leaves {
    if @leaves[child].size < leaf_capacity { return slot }
    @split_leaf(edit memory, at, slot, if is_appended { leaf_fill } else { leaf_capacity / 2 })
  } else {
    if @forks[child].size < fork_capacity { return slot }
    @split_fork(at, slot, if is_appended { fork_fill } else { fork_capacity / 2 })
  }

  slot + Int(position >= @forks[at].ends[slot])
}

inline fn Fork.count_in(edit self, slot: Int, position: ProofOnly<u32>, id: ProofOnly<NodeId>) {
  proved require @is_counted(), 0 <= slot < @size, @start(slot) + position <= @start(slot + 1)
  proved require @items == inserted(@below, @start(slot) + position, id),
    @below.size + 1 < unused_end
  claim @differs_only_at(old self, slot, inserted((old self).part(slot), position, id))

  @recount(slot, 1)
  @below = @items
}

inline fn Forest.insert_in_leaf(edit self, at: u32, slot: Int, position: u32, id: NodeId) {
  proved require @is_busy_at(at),
    @forks[at].has_leaves,
    0 <= slot < @forks[at].size,
    @has_room(at, slot)
  proved require @forks[at].start(slot) + position <= @forks[at].start(slot + 1),
    @forks[at].below.size + 1 < unused_end
  proved require @forks[at].items
    == inserted(@forks[at].below, @forks[at].start(slot) + position, id)
  claim @is_sound() and @is_settled_except(no_fork) and @keeps_ropes_of(old self, no_fork)

  child = @forks[at].children[slot]
  @forks[at].count_in(slot, proof_only(position), proof_only(id))
  @leaves[child].insert(position, id)
}

inline fn Leaf.insert(edit self, position: u32, id: NodeId) {
  require position <= @size < leaf_capacity
  claim @items() == inserted((old self).items(), position, id)
    and @link == old @link
    and @size == old @size + 1

  @ids.copy_items(position, position + 1, @size - position)
  @ids[position] = id
  @size += 1
}

inline fn Forest.insert_in_fork(
  edit self,
  at: u32,
  slot: Int,
  position: ProofOnly<u32>,
  id: ProofOnly<NodeId>,
) {
  spec child = (old @forks)[at].children[slot]

  proved require @is_busy_at(at), not @forks[at].has_leaves, 0 <= slot < @forks[at].size
  proved require @forks[at].start(slot) + position <= @forks[at].start(slot + 1),
    @forks[at].below.size + 1 < unused_end
  proved require @forks[at].items
    == inserted(@forks[at].below, @forks[at].start(slot) + position, id)
  claim @is_busy_at(child) and @keeps_ropes_of(old self, no_fork)
  claim @forks[child].size == (old @forks)[child].size
    and @forks[child].below == (old @forks)[at].part(slot)
  claim @forks[child].items == inserted(@forks[child].below, position, id)

  spec before = self
  prove @is_in_place(at, slot)
  next = @forks[at].children[slot]
  @forks[at].count_in(slot, position, id)
  @forks[next].items = proof_only(inserted(@forks[next].items, position, id))
  proof one_child_changed(before, self, at, slot)
}

// Splitting

fn Forest.add_first_leaf(edit self, rope: Rope) {
  proved require @is_sound(),
    @is_settled_except(no_fork),
    @items(rope) is not none,
    @forks[rope].size == 0
  claim @is_sound()
    and @is_settled_except(no_fork)
    and @keeps_ropes_of(old self, no_fork)
    and @forks[rope].size == 1

  leaf = @add_leaf(Leaf { link: Link { fork: rope } })
  @forks[rope].adopt_only_child(leaf, true)
}

inline fn Fork.adopt_only_child(edit self, child: u32, is_leaf: Bool) {
  proved require @is_counted()
  claim @is_counted() and @part(0) == @below and @children[0] == child
  claim self == Fork { ..old self, size: 1, has_leaves: is_leaf, ends: @ends, children: @children }

  total = @total()
  @ends.fill(unused_end)
  (@ends[0], @children[0], @size, @has_leaves) = (total, child, 1, is_leaf)
}

// Moves the top fork's children to a new fork below it.
fn Forest.push_down(edit self, rope: Rope) {
  proved require @is_sound(), @is_settled_except(no_fork), @items(rope) is not none
  claim @is_sound()
    and @is_settled_except(no_fork)
    and @keeps_ropes_of(old self, no_fork)
    and @forks[rope].size == 1

  spec before = self
  prove before.is_whole(rope)
  lowered = @add_fork(Fork { ..@forks[rope], link: Link { fork: rope } })
  @forks[rope].adopt_only_child(lowered, false)
  prove every s in 0..@forks[lowered].size { before.is_in_place(rope, s) }
  @relink(lowered, 0)
  prove @is_whole(rope) by { prove @is_in_place(rope, 0) }
  prove @is_whole(lowered) by {
    prove every s in 0..fork_capacity { s >= @forks[lowered].size or @is_in_place(lowered, s) } by {
      prove before.is_in_place(rope, s)
    }
  }

  prove every i, fork in @forks {
    fork.link.fork == freed or i == rope or i == lowered or @is_whole(i)
  } by {
    prove before.is_whole(i)
    prove every s in 0..fork_capacity { s >= fork.size or @is_in_place(i, s) } by {
      prove before.is_in_place(i, s)
    }
  }
}

spec fn Forest.is_split(self, before: Forest, at: u32, slot: Int) -> Bool {
  @is_rearranged(before, at)
    and slot + 1 < @forks[at].size
    and @has_room(at, slot)
    and @has_room(at, slot + 1)
    and @forks[at].start(slot) == before.forks[at].start(slot)
    and @forks[at].start(slot + 2) == before.forks[at].start(slot + 1)
}

// It has a new child after the one in a slot, which has kept only its first `kept` ids.
spec fn Fork.is_divided(self, before: Fork, slot: Int, sibling: u32, kept: Int) -> Bool {
  0 <= slot < before.size < fork_capacity
    and 0 <= kept <= before.part(slot).size
    and @is_counted()
    and self
      == Fork { ..before, link: @link, size: before.size + 1, ends: @ends, children: @children }
    and @start(slot) == before.start(slot)
    and @start(slot + 2) == before.start(slot + 1)
    and @part(slot) == before.part(slot)[..kept]
    and @part(slot + 1) == before.part(slot)[kept..]
    and @children[slot] == before.children[slot]
    and @children[slot + 1] == sibling
    and (every at in 0..slot {
      @children[at] == before.children[at] and @part(at) == before.part(at)
    })
    and every at in slot + 2..@size {
      @children[at] == before.children[at - 1] and @part(at) == before.part(at - 1)
    }
}

inline fn Fork.divide(edit self, slot: Int, sibling: u32, kept: u32) {
  proved require @is_counted(),
    0 <= slot < @size < fork_capacity,
    @start(slot) + kept <= @start(slot + 1)
  claim @is_divided(old self, slot, sibling, kept) and @link == old @link

  @ends.copy_items(slot, slot + 1, @size - slot)
  @children.copy_items(slot, slot + 1, @size - slot)
  @ends[slot] = @start_of(slot) + kept
  @children[slot + 1] = sibling
  @size += 1
}

// Moves all but the first `kept` ids of a full leaf to a new one.
fn Forest.split_leaf(edit self, edit memory: Arena, at: u32, slot: Int, kept: u32) {
  proved require @is_busy_at(at), @forks[at].has_leaves, 0 <= slot < @forks[at].size < fork_capacity
  proved require 0 < kept < leaf_capacity, not @has_room(at, slot)
  claim @is_split(old self, at, slot)

  spec before = self
  prove before.is_whole(at) and before.is_in_place(at, slot)
  leaf = @forks[at].children[slot]
  var half = Leaf { size: leaf_capacity - kept }
  half.ids[..half.size].copy_from(@leaves[leaf].ids[kept..])
  sibling = @add_leaf(half)
  for id in @leaves[leaf].ids[kept..] { nodes.set_leaf(edit memory, id, sibling) }
  @leaves[leaf].size = kept

  @forks[at].divide(slot, sibling, kept)
  prove every s in slot + 2..@forks[at].size {
    before.is_in_place(at, s - 1) and @leaves[@forks[at].children[s]].link.slot == s - 1
  }

  @relink(at, slot + 1)
  prove @is_whole(at) by {
    prove every s in 0..slot { @is_in_place(at, s) } by { prove before.is_in_place(at, s) }
    prove @is_in_place(at, slot)
    prove @is_in_place(at, slot + 1)
    prove every s in slot + 2..@forks[at].size { @is_in_place(at, s) } by {
      prove before.is_in_place(at, s - 1)
    }
  }

  prove every i, fork in @forks { fork.link.fork == freed or i == at or @is_whole(i) } by {
    prove before.is_whole(i)
    prove every s in 0..fork_capacity { s >= fork.size or @is_in_place(i, s) } by {
      prove before.is_in_place(i, s)
    }
  }

  prove every i, other in @leaves {
    other.link.fork == freed or @is_child(other.link, true, i)
  } by {
    if i != sibling and before.leaves[i].link.fork == at and before.leaves[i].link.slot > slot {
      prove @forks[at].children[before.leaves[i].link.slot + 1] == i
    }
  }
}

// It has kept only its first `kept` children, and `half` has the rest.
spec fn Fork.is_split_off(self, half: Fork, before: Fork, kept: Int) -> Bool {
  middle = before.start(kept)
  0 < kept < before.size <= fork_capacity
    and middle <= before.below.size
    and @is_counted()
    and half.is_counted()
    and half.size == before.size - kept
    and self == Fork {
      ..before,
      link: @link,
      size: u16(kept),
      ends: @ends,
      items: @below,
      below: before.below[..middle],
    }
    and half.below == before.below[middle..]
    and half.items == half.below
    and half.owner == @owner
    and half.has_leaves == @has_leaves
    and (every at in 0..kept { @part(at) == before.part(at) })
    and every at in 0..half.size {
      half.children[at] == before.children[at + kept] and half.part(at) == before.part(at + kept)
    }
}

inline fn Fork.split_off(edit self, kept: Int) -> Fork {
  proved require @is_counted(), 0 < kept < @size
  claim @is_split_off(result, old self, kept) and @link == old @link

  spec (before, middle) = (self, @start(kept))
  moved: ProofOnly<List<NodeId>> = proof_only(@below[middle..])
  var half = Fork {
    owner: @owner,
    has_leaves: @has_leaves,
    size: u16(@size - kept),
    items: moved,
    below: moved,
  }

  for at in 0..Int(half.size) {
    invariant every s in 0..fork_capacity {
      if s < at {
        half.ends[s] == @ends[s + kept] - middle and half.children[s] == @children[s + kept]
      } else {
        half.ends[s] == unused_end
      }
    }

    half.ends[at] = @ends[at + kept] - @start_of(kept)
    half.children[at] = @children[at + kept]
  }

  @ends[kept..].fill(unused_end)
  @size = u16(kept)
  @below = proof_only(@below[..middle])
  @items = @below
  half
}

// Moves all but the first `kept` children of a full fork to a new one.
fn Forest.split_fork(edit self, at: u32, slot: Int, kept: Int) {
  proved require @is_busy_at(at),
    not @forks[at].has_leaves,
    0 <= slot < @forks[at].size < fork_capacity
  proved require 0 < kept < fork_capacity, not @has_room(at, slot)
  claim @is_split(old self, at, slot)

  spec before = self
  prove before.is_whole(at) and before.is_in_place(at, slot)
  full = @forks[at].children[slot]
  prove before.is_whole(full)
  half = @forks[full].split_off(kept)
  sibling = @add_fork(half)
  count = @forks[full].total()
  @forks[at].divide(slot, sibling, count)
  spec divided = self
  prove every s in slot + 2..@forks[at].size {
    before.is_in_place(at, s - 1) and @forks[@forks[at].children[s]].link.slot == s - 1
  }

  @relink(at, slot + 1)
  spec relinked = self
  prove every s in 0..@forks[sibling].size { before.is_in_place(full, s + kept) }
  @relink(sibling, 0)

  prove every i, leaf in before.leaves {
    leaf.link.fork == freed
      or @leaves[i].link == link_after_split(leaf.link, at, slot, full, kept, sibling)
  } by {
    link = leaf.link
    prove before.is_child(link, true, i) and before.is_in_place(link.fork, link.slot)
    if link.fork == full and link.slot >= kept {
      prove @forks[sibling].children[link.slot - kept] == i
    }
  }

  prove every i, fork in before.forks {
    i == sibling
      or relinked.forks[i].link
        == link_after_split(fork.link, at, slot, full, fork_capacity, sibling)
  } by {
    link = fork.link
    if link.fork == at and link.slot > slot { prove @forks[at].children[link.slot + 1] == i }
  }

  prove every i, fork in before.forks {
    i == sibling or @forks[i].link == link_after_split(fork.link, at, slot, full, kept, sibling)
  } by {
    link = fork.link
    if link.fork == full and link.slot >= kept {
      prove @forks[sibling].children[link.slot - kept] == i
    }
  }

  prove @forks[sibling].link == Link { fork: at, slot: u16(slot + 1) }
  prove every i, leaf in before.leaves { leaf.link.fork != freed or @leaves[i].link.fork == freed }
  prove every i, fork in @forks { fork == Fork { ..divided.forks[i], link: fork.link } }
  prove @has_free_lists()
  proof fork_was_split(before, self, at, slot, kept, sibling)
}
