// Why an edit to a few forks and leaves keeps the whole forest sound.

part of ropes

// A fork and one of its children have changed their ids together.
proof fn one_child_changed(before: Forest, after: Forest, at: u32, slot: Int) {
  spec fork = before.forks[at]
  spec child = fork.children[slot]

  require before.is_busy_at(at), 0 <= slot < fork.size
  require after.free_leaves == before.free_leaves, after.free_forks == before.free_forks
  require after.forks.size == before.forks.size, after.leaves.size == before.leaves.size
  require after.forks[at].differs_only_at(fork, slot, after.child_items(fork, slot))
  require every i, other in after.forks {
    i == at
      or other
        == if not fork.has_leaves and i == child {
          Fork { ..before.forks[i], items: other.items }
        } else {
          before.forks[i]
        }
  }

  require every i, leaf in after.leaves {
    if fork.has_leaves and i == child {
      leaf.link == before.leaves[i].link and leaf.size <= leaf_capacity
    } else {
      leaf == before.leaves[i]
    }
  }

  claim after.is_sound() and after.keeps_ropes_of(before, no_fork)

  prove every i, other in after.forks { other.link.fork == freed or after.is_whole(i) } by {
    prove before.is_whole(i)
  }
}

spec fn link_after_split(
  link: Link,
  at: u32,
  slot: Int,
  full: u32,
  kept: Int,
  sibling: u32,
) -> Link {
  if link.fork == at and slot < link.slot < fork_capacity {
    return Link { fork: at, slot: link.slot + 1 }
  }

  if link.fork == full and 0 <= kept <= link.slot {
    return Link { fork: sibling, slot: u16(link.slot - kept) }
  }

  link
}

proof fn fork_was_split(
  before: Forest,
  after: Forest,
  at: u32,
  slot: Int,
  kept: Int,
  sibling: u32,
) {
  spec parent = before.forks[at]
  spec full = parent.children[slot]

  require before.is_busy_at(at), not parent.has_leaves, 0 <= slot < parent.size < fork_capacity
  require full < before.forks.size, 0 < kept < before.forks[full].size, not before.has_fork(sibling)
  require after.has_free_lists(),
    after.leaves.size == before.leaves.size,
    sibling <= before.forks.size
  require after.forks.size == max(before.forks.size, Int(sibling) + 1)
  require after.forks[at].is_divided(parent, slot, sibling, after.forks[full].below.size)
  require after.forks[full].is_split_off(after.forks[sibling], before.forks[full], kept)
  require after.forks[sibling].link.fork == at and after.forks[sibling].link.slot == slot + 1
  require every i, leaf in before.leaves {
    after.leaves[i] == Leaf { ..leaf, link: after.leaves[i].link }
      and if leaf.link.fork == freed {
        after.leaves[i].link.fork == freed
      } else {
        after.leaves[i].link == link_after_split(leaf.link, at, slot, full, kept, sibling)
      }
  }

  require every i, fork in before.forks {
    i == sibling
      or after.forks[i].link == link_after_split(fork.link, at, slot, full, kept, sibling)
        and (i == at or i == full or after.forks[i] == Fork { ..fork, link: after.forks[i].link })
  }

  claim after.is_rearranged(before, at)

  prove before.is_whole(at) and before.is_in_place(at, slot) and before.is_whole(full)
  prove after.is_whole(at) by {
    prove every s in 0..slot { after.is_in_place(at, s) } by { prove before.is_in_place(at, s) }
    prove after.is_in_place(at, slot)
    prove after.is_in_place(at, slot + 1)
    prove every s in slot + 2..after.forks[at].size { after.is_in_place(at, s) } by {
      prove before.is_in_place(at, s - 1)
    }
  }

  prove after.is_whole(full) by {
    prove every s in 0..kept { after.is_in_place(full, s) } by { prove before.is_in_place(full, s) }
  }

  prove after.is_whole(sibling) by {
    prove every s in 0..after.forks[sibling].size { after.is_in_place(sibling, s) } by {
      prove before.is_in_place(full, s + kept)
    }
  }

  prove every i, fork in after.forks {
    fork.link.fork == freed or i == at or i == full or i == sibling or after.is_whole(i)
  } by {
    prove before.is_whole(i)
    prove every s in 0..fork_capacity { s >= fork.size or after.is_in_place(i, s) } by {
      prove before.is_in_place(i, s)
    }
  }

  prove every i, leaf in after.leaves {
    leaf.link.fork == freed or after.is_child(leaf.link, true, i)
  } by {
    prove before.is_child(before.leaves[i].link, true, i)
  }

  prove every i, fork in after.forks {
    fork.link.fork >= freed or i == sibling or after.is_child(fork.link, false, i)
  } by {
    prove before.is_child(before.forks[i].link, false, i)
  }

  prove after.is_sound()
  prove after.is_settled_except(at)
  prove after.keeps_ropes_of(before, no_fork)
}
