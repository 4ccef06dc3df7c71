// Removes an id from a rope, and frees whatever that leaves empty.

part of ropes

fn Forest.remove(edit self, rope: Rope, position: u32) {
  proved require @is_sound(),
    @is_settled_except(no_fork),
    @items(rope) is some(before) and position < before.size
  claim @is_sound() and @is_settled_except(no_fork) and @keeps_ropes_of(old self, rope)
  claim @items(rope) == (old self).forks[rope].items.without(position)

  @promise(rope, proof_only(@forks[rope].items.without(position)))
  var fork = rope, rest = position
  loop {
    invariant @is_busy_at(fork) and rest < @forks[fork].below.size
    invariant @forks[fork].items == @forks[fork].below.without(rest)
    invariant @keeps_ropes_of(old self, rope)
      and @items(rope) == (old self).forks[rope].items.without(position)

    slot = @forks[fork].slot_of(rest)
    start = @forks[fork].start_of(slot)
    if @forks[fork].ends[slot] - start == 1 { return @drop_child(fork, slot) }

    rest -= start
    child = @forks[fork].children[slot]
    if @forks[fork].has_leaves { return @remove_from_leaf(fork, slot, rest) }
    @remove_from_fork(fork, slot, proof_only(rest))
    fork = child
  }
}

inline fn Fork.count_out(edit self, slot: Int, position: ProofOnly<u32>) {
  proved require @is_counted(),
    0 <= slot < @size,
    @start(slot) + position < @start(slot + 1) <= @below.size
  proved require @items == @below.without(@start(slot) + position)
  claim @differs_only_at(old self, slot, (old self).part(slot).without(position))

  @recount(slot, -1)
  @below = @items
}

inline fn Forest.remove_from_leaf(edit self, at: u32, slot: Int, position: u32) {
  proved require @is_busy_at(at), @forks[at].has_leaves, 0 <= slot < @forks[at].size
  proved require @forks[at].start(slot) + position
    < @forks[at].start(slot + 1)
    <= @forks[at].below.size
  proved require @forks[at].items == @forks[at].below.without(@forks[at].start(slot) + position)
  claim @is_sound() and @is_settled_except(no_fork) and @keeps_ropes_of(old self, no_fork)

  child = @forks[at].children[slot]
  @forks[at].count_out(slot, proof_only(position))
  @leaves[child].remove(position)
}

inline fn Leaf.remove(edit self, position: u32) {
  require position < @size <= leaf_capacity
  claim @items() == (old self).items().without(position)
    and @link == old @link
    and @size == old @size - 1

  @size -= 1
  @ids.copy_items(position + 1, position, @size - position)
}

inline fn Forest.remove_from_fork(edit self, at: u32, slot: Int, position: ProofOnly<u32>) {
  spec child = (old @forks)[at].children[slot]

  proved require @is_busy_at(at), not @forks[at].has_leaves, 0 <= slot < @forks[at].size
  proved require @forks[at].start(slot) + position
    < @forks[at].start(slot + 1)
    <= @forks[at].below.size
  proved require @forks[at].items == @forks[at].below.without(@forks[at].start(slot) + position)
  claim @is_busy_at(child) and @keeps_ropes_of(old self, no_fork)
  claim @forks[child].below == (old @forks)[at].part(slot)
  claim @forks[child].items == @forks[child].below.without(position)

  spec before = self
  prove @is_in_place(at, slot)
  next = @forks[at].children[slot]
  @forks[at].count_out(slot, position)
  @forks[next].items = proof_only(@forks[next].items.without(position))
  proof one_child_changed(before, self, at, slot)
}

spec fn Fork.all_but(self, slot: Int) -> [NodeId] {
  (start, end) = (@start(slot), @start(slot + 1))
  if start <= end <= @below.size { @below[..start] + @below[end..] } else { [] }
}

inline fn Fork.disown(edit self, slot: Int) {
  spec before = old self

  proved require @is_counted(), 0 <= slot < @size, @items == @all_but(slot)
  claim @is_counted()
    and self == Fork {
      ..before,
      size: before.size - 1,
      ends: @ends,
      children: @children,
      below: before.items,
    }

  claim every at in 0..slot {
    @children[at] == before.children[at] and @part(at) == before.part(at)
  }

  claim every at in slot..@size {
    @children[at] == before.children[at + 1] and @part(at) == before.part(at + 1)
  }

  count = @ends[slot] - @start_of(slot)
  @size -= 1
  @children.copy_items(slot + 1, slot, @size - slot)
  for at in slot..Int(@size) { @ends[at] = @ends[at + 1] - count }

  @ends[@size] = unused_end
  @below = @items
}

// Frees a child, and all that's below it.
// allow(may-not-terminate): each call goes one level down.
fn Forest.drop_child(edit self, at: u32, slot: Int) {
  proved require @is_busy_at(at),
    0 <= slot < @forks[at].size,
    @forks[at].items == @forks[at].all_but(slot)
  claim @is_sound() and @is_settled_except(no_fork) and @keeps_ropes_of(old self, no_fork)

  (child, is_leaf) = (@forks[at].children[slot], @forks[at].has_leaves)
  @detach(at, slot)
  if not is_leaf { @destroy(child) }
}

// A leaf is freed, and a fork becomes the top of a rope of its own.
fn Forest.detach(edit self, at: u32, slot: Int) {
  spec before = old self
  spec fork = (old @forks)[at]

  proved require @is_busy_at(at),
    0 <= slot < @forks[at].size,
    @forks[at].items == @forks[at].all_but(slot)
  claim @is_sound() and @is_settled_except(no_fork) and @keeps_ropes_of(before, no_fork)
  claim fork.has_leaves
    or @items(fork.children[slot]) is not none and before.items(fork.children[slot]) is none

  prove before.is_whole(at) and before.is_in_place(at, slot)
  child = @forks[at].children[slot]
  @forks[at].disown(slot)
  if @forks[at].has_leaves {
    @leaves[child].link = Link { fork: freed }
    @free_leaves.push(child)
  } else {
    @forks[child].link = Link {}
  }

  prove every s in slot..@forks[at].size { before.is_in_place(at, s + 1) }
  @relink(at, slot)
  prove @has_free_lists()
  prove @is_whole(at) by {
    prove every s in 0..slot { @is_in_place(at, s) } by { prove before.is_in_place(at, s) }
    prove every s in slot..@forks[at].size { @is_in_place(at, s) } by {
      prove before.is_in_place(at, s + 1)
    }
  }

  prove every i, other in @forks { other.link.fork == freed or i == at or @is_whole(i) } by {
    prove before.is_whole(i)
    prove every s in 0..fork_capacity { s >= other.size or @is_in_place(i, s) } by {
      prove before.is_in_place(i, s)
    }
  }

  prove every i, other in @leaves {
    other.link.fork == freed or @is_child(other.link, true, i)
  } by {
    link = before.leaves[i].link
    if link.fork == at and link.slot > slot { prove @forks[at].children[link.slot - 1] == i }
  }

  prove every i, other in @forks {
    other.link.fork >= freed or @is_child(other.link, false, i)
  } by {
    link = before.forks[i].link
    if link.fork == at and link.slot > slot { prove @forks[at].children[link.slot - 1] == i }
  }
}

// allow(may-not-terminate): each call goes one level down.
fn Forest.destroy(edit self, rope: Rope) {
  proved require @is_sound(), @is_settled_except(no_fork), @items(rope) is not none
  claim @is_sound()
    and @is_settled_except(no_fork)
    and @keeps_ropes_of(old self, rope)
    and @items(rope) is none

  while @forks[rope].size > 0 {
    invariant @is_sound()
      and @is_settled_except(no_fork)
      and @keeps_ropes_of(old self, rope)
      and @items(rope) is not none

    last = Int(@forks[rope].size) - 1
    @promise(rope, proof_only(@forks[rope].all_but(last)))
    @drop_child(rope, last)
  }

  @forks[rope].link = Link { fork: freed }
  @free_forks.push(rope)
  prove every i, fork in @forks { fork.link.fork == freed or @is_whole(i) }
}
