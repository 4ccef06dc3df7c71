// A table of many keys, each with its holder. A document's author picks the keys, and could pick
// ones that collide under any hash of ours. So they're kept in a Map, whose hash has a secret seed.

import ./arena { Arena }
import ./keys { Key, Meaning }
import ./nodes { Value }

// It takes 16 bytes, as a cell does.
pub data Entry { low: u64, high: u32, holder: u32 }

pub inline fn Entry.key(self) -> Key { Value { low: @low, high: @high } }

pub spec fn Entry.meaning(self, blobs: Arena) -> Meaning {
  keys.meaning(blobs, Value { low: @low, high: @high })
}

// The entries are those from before, in any order, with one more.
pub spec fn have_gained(after: [Entry], before: [Entry], gained: Entry) -> Bool {
  every entry: Entry {
    after.count_of(entry) == before.count_of(entry) + Int(entry == gained)
  }
}

// A search ended at an entry that has the key, or else none has it.
pub spec fn is_found(memory: Arena, entries: [Entry], key: Key, found: Size?) -> Bool {
  match found {
    some(at) => at < entries.size and entries[at].meaning(memory) == keys.meaning(memory, key)
    none => every entry in entries { entry.meaning(memory) != keys.meaning(memory, key) }
  }
}

// A key with its own copy of any bytes that it has in the arena, so that the Map can hash them.
data Label { high: u32, word: u64, content: List<u8> = [] }

spec fn Label.meaning(self) -> Meaning { Meaning { high: @high, word: @word, content: @content } }

inline fn label_of(memory: Arena, key: Key) -> Label {
  claim result.meaning() == keys.meaning(memory, key)

  if not key.is_stored() { return Label { high: key.high, word: key.low } }
  Label { high: key.high, word: keys.stored_hash(key), content: memory.content(key.blob()) }
}

pub type Table { by_label: Map<Label, Entry> = Map() }

pub spec fn Table.entries(self) -> [Entry] { @by_label.values() }

// Each entry is under its own key, if stored keys are read from `blobs`.
pub spec fn Table.is_sound(self, blobs: Arena) -> Bool {
  every label, entry in @by_label { label.meaning() == entry.meaning(blobs) }
}

pub fn Table.of(memory: Arena, entries: [Entry]) -> Table {
  claim result.is_sound(memory) and result.entries() == entries

  var table = Table {}
  for entry in entries { table.insert(memory, entry) }
  table
}

pub inline fn Table.is_empty(self) -> Bool { @by_label.is_empty() }

pub inline fn Table.get(self, at: Size) -> Entry { @by_label.value_at(at) }

pub fn Table.find(self, memory: Arena, key: Key) -> Size? {
  claim if @is_sound(memory) { is_found(memory, @entries(), key, result) }

  try @by_label.position(label_of(memory, key))
}

pub fn Table.set_holder(edit self, at: Size, holder: u32) {
  spec before = (old self).entries()

  claim @entries() == before.with_item_at(at, Entry { ..before[at], holder })
  claim every blobs: Arena { not (old self).is_sound(blobs) or @is_sound(blobs) }

  @by_label.value_at(at).holder = holder
}

pub fn Table.insert(edit self, memory: Arena, entry: Entry) {
  claim @entries() == (old self).entries() + [entry]
  claim not (old self).is_sound(memory) or @is_sound(memory)

  if @by_label.put(label_of(memory, entry.key()), entry) is not none {
    panic("a key has only one entry")
  }
}

pub fn Table.remove(edit self, at: Size) {
  claim have_gained((old self).entries(), @entries(), (old self).entries()[at])
  claim every blobs: Arena { not (old self).is_sound(blobs) or @is_sound(blobs) }

  @by_label.swap_remove(copy @by_label.key_at(at))
}
