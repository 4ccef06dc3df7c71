// Which items have which key, for one uniqueness rule in one scope. When an item comes or goes, at
// most one other starts or stops being a duplicate, however many share its key.
//
// The scope's tally is 8 bytes: where its entries are, how many, and how many there's room for. A
// few are in a block of the arena, which is searched from the start. More are in a hash table.

import ./arena { Arena, nowhere, offset }
import ./keys { Key }
import ./nodes { NodeId, Value }

const size_offset = 4
const room_offset = 6

const max_searched = 16
const room_step = 4

// In place of a size, this says that the entries are in a table.
const in_table = u16.max_value()

// A key and the item that has it. If several do, `high` has `shared_bit`, and `holder` is a cell
// with their number and the exclusive or of their ids. That's enough to name the last one that's
// left.
data Entry { low: u64 = 0, high: u32 = 0, holder: u32 = nowhere }

const shared_bit: u32 = 1 << 31

inline fn Entry.key(self) -> Key { Value { low: @low, high: @high & ~shared_bit } }
inline fn Entry.is_shared(self) -> Bool { @high & shared_bit != 0 }

// An entry is in the first free slot from the one that its hash picks.
type Table { slots: List<Entry> = [], size: Size = 0 }

pub type Holders { tables: List<Table> = [], free_tables: List<u32> = [] }

// `twin` is the other item that this made a duplicate, if any.
pub data Addition { is_duplicate: Bool, twin: NodeId? = none }

pub fn Holders.new() -> Holders { Holders {} }

// Gives a key to an item that has none. `tally` is where the scope's is in the arena.
pub inline fn Holders.add(
  edit self,
  edit memory: Arena,
  tally: Size,
  item: NodeId,
  key: Key,
) -> Addition {
  size = memory.span(tally, 8).load_le16(size_offset)
  if size >= max_searched { return @add_to_table(edit memory, tally, item, key) }

  var block = memory.load32(tally)
  for cell in block..block + size {
    var entry = load(memory, cell)
    if keys.are_same(memory, entry.key(), key) {
      addition = entry.join(edit memory, item, key)
      store(edit memory, cell, entry)
      return addition
    }
  }

  if size == memory.span(tally, 8).load_le16(room_offset) {
    block = memory.resize(block, size, size + room_step)
    memory.store32(tally, block)
    memory.span(tally, 8).store_le16(room_offset, size + room_step)
  }

  store(edit memory, block + size, Entry { low: key.low, high: key.high, holder: item })
  memory.span(tally, 8).store_le16(size_offset, size + 1)
  Addition { is_duplicate: false }
}

// Takes away the key that an item has. Returns the other item that's no longer a duplicate, if any.
pub fn Holders.remove(
  edit self,
  edit memory: Arena,
  tally: Size,
  item: NodeId,
  key: Key,
) -> NodeId? {
  size = memory.span(tally, 8).load_le16(size_offset)
  if size == in_table { return @remove_from_table(edit memory, tally, item, key) }

  block = memory.load32(tally)
  var cell = block
  while not load(memory, cell).is_held(memory, item, key) {
    cell += 1
    if cell == block + size { panic("an item's key was added") }
  }

  var entry = load(memory, cell)
  keys.discard(edit memory, key)
  if entry.is_shared() {
    twin = entry.leave(edit memory, item)
    store(edit memory, cell, entry)
    return twin
  }

  keys.discard(edit memory, entry.key())
  last = load(memory, block + size - 1)
  store(edit memory, cell, last)
  memory.span(tally, 8).store_le16(size_offset, size - 1)
  if size == 1 {
    memory.free(block, memory.span(tally, 8).load_le16(room_offset))
    memory.span(tally, 8).store_le64(0, 0)
  }

  none
}

// Starts to fetch the entries that a key will be looked for in.
pub inline fn Holders.prefetch(self, memory: Arena, tally: Size, key: Key) {
  if memory.span(tally, 8).load_le16(size_offset) != in_table { return }

  table = @tables[memory.load32(tally)]
  table.slots.prefetch(table.home(key))
}

inline fn Entry.is_held(self, memory: Arena, item: NodeId, key: Key) -> Bool {
  if @is_shared() { keys.are_same(memory, @key(), key) } else { @holder == item }
}

fn Entry.join(edit self, edit memory: Arena, item: NodeId, key: Key) -> Addition {
  keys.discard(edit memory, key)
  if @is_shared() {
    _ = change_group(edit memory, @holder, item, 1)
    return Addition { is_duplicate: true }
  }

  twin = @holder
  @holder = memory.allocate(1)
  @high |= shared_bit
  memory.store32(offset(@holder), 2)
  memory.store32(offset(@holder) + 4, twin ^ item)
  Addition { is_duplicate: true, twin }
}

fn Entry.leave(edit self, edit memory: Arena, item: NodeId) -> NodeId? {
  (count, others) = change_group(edit memory, @holder, item, -1)
  if count > 1 { return none }

  memory.free(@holder, 1)
  @holder = others
  @high &= ~shared_bit
  others
}

fn change_group(edit memory: Arena, group: u32, item: NodeId, change: Int) -> (u32, u32) {
  count = u32(memory.load32(offset(group)) + change)
  ids = memory.load32(offset(group) + 4) ^ item
  memory.store32(offset(group), count)
  memory.store32(offset(group) + 4, ids)
  (count, ids)
}

inline fn load(memory: Arena, cell: u32) -> Entry {
  bytes = memory.cell(cell)
  Entry { low: bytes.load_le64(0), high: bytes.load_le32(8), holder: bytes.load_le32(12) }
}

inline fn store(edit memory: Arena, cell: u32, entry: Entry) {
  edit bytes = memory.cell(cell)
  bytes.store_le64(0, entry.low)
  bytes.store_le32(8, entry.high)
  bytes.store_le32(12, entry.holder)
}

// Tables

fn Holders.add_to_table(
  edit self,
  edit memory: Arena,
  tally: Size,
  item: NodeId,
  key: Key,
) -> Addition {
  if memory.span(tally, 8).load_le16(size_offset) != in_table { @move_to_table(edit memory, tally) }

  edit table = @tables[memory.load32(tally)]
  var at = table.home(key)
  while table.slots[at].holder != nowhere {
    if keys.are_same(memory, table.slots[at].key(), key) {
      return table.slots[at].join(edit memory, item, key)
    }

    at = table.after(at)
  }

  table.slots[at] = Entry { low: key.low, high: key.high, holder: item }
  table.size += 1
  if table.size * 3 > table.slots.size * 2 { table.grow() }
  Addition { is_duplicate: false }
}

fn Holders.remove_from_table(
  edit self,
  edit memory: Arena,
  tally: Size,
  item: NodeId,
  key: Key,
) -> NodeId? {
  number = memory.load32(tally)
  edit table = @tables[number]
  var at = table.home(key)
  while not table.slots[at].is_held(memory, item, key) {
    if table.slots[at].holder == nowhere { panic("an item's key was added") }
    at = table.after(at)
  }

  keys.discard(edit memory, key)
  if table.slots[at].is_shared() { return table.slots[at].leave(edit memory, item) }

  keys.discard(edit memory, table.slots[at].key())
  table.vacate(at)
  if table.size == 0 {
    table.slots = []
    @free_tables.push(number)
    memory.span(tally, 8).store_le64(0, 0)
  }

  none
}

fn Holders.move_to_table(edit self, edit memory: Arena, tally: Size) {
  block = memory.load32(tally)
  var table = Table { slots: List.filled(2 * max_searched, Entry {}), size: max_searched }
  for cell in block..block + max_searched { table.place(load(memory, cell)) }
  memory.free(block, max_searched)

  number = @free_tables.pop() else u32(@tables.size)
  if number == @tables.size { @tables.push(table) } else { @tables[number] = table }
  memory.store32(tally, number)
  memory.span(tally, 8).store_le16(size_offset, in_table)
}

// There are a power of two of slots.
inline fn Table.home(self, key: Key) -> Size { Int(keys.hash(key)) & (@slots.size - 1) }
inline fn Table.after(self, at: Size) -> Size { (at + 1) & (@slots.size - 1) }

inline fn Table.place(edit self, entry: Entry) {
  var at = @home(entry.key())
  while @slots[at].holder != nowhere { at = @after(at) }
  @slots[at] = entry
}

fn Table.grow(edit self) {
  doubled = List.filled(2 * @slots.size, Entry {})
  for entry in replace(edit @slots, doubled) {
    if entry.holder != nowhere { @place(entry) }
  }
}

// Moves back each later entry that couldn't be found across the gap.
fn Table.vacate(edit self, slot: Size) {
  mask = @slots.size - 1
  var gap = slot, at = @after(slot)
  while @slots[at].holder != nowhere {
    if (at - @home(@slots[at].key())) & mask >= (at - gap) & mask {
      @slots[gap] = @slots[at]
      gap = at
    }

    at = @after(at)
  }

  @slots[gap] = Entry {}
  @size -= 1
}

// This is for a test to see a leak.
pub fn Holders.count_live(self) -> Int { @tables.size - @free_tables.size }
