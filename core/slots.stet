// A hash table of keys, each with its holder. An entry is in the first free slot from the one that
// its hash picks.

import ./arena { Arena, nowhere }
import ./keys { Key }
import ./nodes { Value }

// It takes 16 bytes, as a cell does. A slot whose holder is `nowhere` is free.
pub data Entry { low: u64 = 0, high: u32 = 0, holder: u32 = nowhere }

pub inline fn Entry.key(self) -> Key { Value { low: @low, high: @high } }

pub spec fn Entry.is_used(self) -> Bool { @holder != nowhere }

// The entries are those from before, in any order, with one more.
pub spec fn have_gained(after: [Entry], before: [Entry], gained: Entry) -> Bool {
  every entry: Entry {
    not entry.is_used() or after.count_of(entry) == before.count_of(entry) + Int(entry == gained)
  }
}

pub spec fn are_the_same(after: [Entry], before: [Entry]) -> Bool {
  every entry: Entry {
    not entry.is_used() or after.count_of(entry) == before.count_of(entry)
  }
}

// A search ended at an entry that has the key, or else none has it.
pub spec fn is_found(memory: Arena, entries: [Entry], key: Key, found: Size?) -> Bool {
  match found {
    some(at) => at < entries.size and entries[at].is_used() and has_key(memory, entries[at], key)
    none => every entry in entries { not (entry.is_used() and has_key(memory, entry, key)) }
  }
}

spec fn has_key(memory: Arena, entry: Entry, key: Key) -> Bool {
  keys.meaning(memory, Value { low: entry.low, high: entry.high }) == keys.meaning(memory, key)
}

pub type Table { pub readonly slots: List<Entry>, pub readonly size: Size = 0 }
  claim @slots.size > 0 and @size == @slots.count(entry => entry.is_used())
  // A search from an entry's home comes to it before any free slot.
  claim every at, entry in @slots {
    every passed, other in @slots {
      if entry.is_used() and is_between(home(entry.key(), @slots.size), passed, at) {
        other.is_used()
      }
    }
  }

// Going round from `start`, `at` comes before `end`.
spec fn is_between(start: Int, at: Int, end: Int) -> Bool {
  if start <= end { start <= at < end } else { start <= at or at < end }
}

// There should be a power of two of slots.
inline fn home(key: Key, slots: Size) -> Int {
  claim slots == 0 or 0 <= result < slots

  Int(keys.hash(key)) & (slots - 1)
}

inline fn after(at: Size, slots: Size) -> Size {
  if at + 1 == slots { 0 } else { at + 1 }
}

pub fn Table.new(slots: Size) -> Table {
  require slots > 0
  claim every entry in result.slots { not entry.is_used() }

  Table { slots: List.filled(slots, Entry {}) }
}

pub inline fn Table.prefetch(self, key: Key) { @slots.prefetch(home(key, @slots.size)) }

pub inline fn Table.find(self, memory: Arena, key: Key) -> Size? {
  claim is_found(memory, @slots, key, result)

  spec start = home(key, @slots.size)
  var at: Size = home(key, @slots.size)
  while @slots[at].holder != nowhere {
    invariant at < @slots.size and every passed, entry in @slots {
      if is_between(start, passed, at) { not has_key(memory, entry, key) }
    }

    if keys.are_same(memory, @slots[at].key(), key) { return at }
    at = after(at, @slots.size)
  }

  none
}

pub inline fn Table.set_holder(edit self, at: Size, holder: u32) {
  require holder != nowhere, @slots[at].holder != nowhere
  claim @slots == (old @slots).with_item_at(at, Entry { ..(old @slots)[at], holder })

  @slots[at].holder = holder
}

pub inline fn Table.insert(edit self, entry: Entry) {
  require entry.holder != nowhere
  claim have_gained(@slots, old @slots, entry)

  @place(entry)
  if @size * 3 > @slots.size * 2 { @grow() }
}

inline fn Table.place(edit self, entry: Entry) {
  require entry.holder != nowhere
  claim have_gained(@slots, old @slots, entry)

  var at: Size = home(entry.key(), @slots.size)
  while @slots[at].holder != nowhere { at = after(at, @slots.size) }

  @slots[at] = entry
  @size += 1
}

fn Table.grow(edit self) {
  claim are_the_same(@slots, old @slots)

  self = Table.of(@slots, 2 * @slots.size)
}

pub fn Table.of(entries: [Entry], slots: Size) -> Table {
  require slots > entries.size
  claim are_the_same(result.slots, entries)

  var table = Table.new(slots)
  for entry in entries {
    if entry.holder != nowhere { table.place(entry) }
  }

  table
}

// Moves back each later entry that couldn't be found across the gap.
pub fn Table.remove(edit self, slot: Size) {
  require @slots[slot].holder != nowhere
  claim have_gained(old @slots, @slots, (old @slots)[slot])

  count = @slots.size
  var gap = slot, at = after(slot, count)
  @slots[gap] = Entry {}
  @size -= 1
  while @slots[at].holder != nowhere {
    // Only the gap can stop a search, and only for an entry that hasn't been looked at yet.
    invariant every place, entry in @slots {
      every passed, other in @slots {
        if entry.is_used() and is_between(home(entry.key(), count), passed, place) {
          other.is_used() or passed == gap and at != gap and not is_between(gap, place, at)
        }
      }
    }

    start = home(@slots[at].key(), count)
    is_cut_off = if start <= at { start <= gap < at } else { start <= gap or gap < at }
    if is_cut_off {
      @slots.swap(gap, at)
      gap = at
    }

    at = after(at, count)
  }
}
