// The keys of one uniqueness rule in one scope, each with its holder.
//
// The scope's tally is a Header, whose bytes tally_layout.stet describes. A few entries are in a
// block of the arena, which is searched from the start. More are in a hash table. Each method is
// told where the tally is in the arena.

import ./arena { Address, Arena, nowhere, offset }
import ./keys { Key }
import ./keytables { Entry, Table, have_gained, is_found }
import ./tally_layout { is_zeroed, keys_count_at, keys_room_at, keys_size, keys_start_at }

const max_searched = 16
const room_step = 4

// In place of a size, this says that the entries are in a table.
const in_table = u16.max_value()

// `start` is the block, or the number of the table.
data Header { start: u32 = nowhere, size: u16 = 0, room: u16 = 0 }

pub type KeySets { tables: List<Table?> = [], free_tables: List<u32> = [] }

pub fn KeySets.new() -> KeySets { KeySets {} }

spec fn header_in(bytes: [u8], tally: Size) -> Header {
  if tally + keys_size > bytes.size { return Header {} }
  Header {
    start: bytes.load_le32(tally + keys_start_at),
    size: bytes.load_le16(tally + keys_count_at),
    room: bytes.load_le16(tally + keys_room_at),
  }
}

spec fn entry_in(bytes: [u8], cell: Int) -> Entry {
  if not 0 <= 16 * cell <= bytes.size - 16 { return Entry { low: 0, high: 0, holder: nowhere } }
  Entry {
    low: bytes.load_le64(16 * cell),
    high: bytes.load_le32(16 * cell + 8),
    holder: bytes.load_le32(16 * cell + 12),
  }
}

spec fn block_in(bytes: [u8], header: Header) -> [Entry] {
  claim result.size == header.size
  claim every at in 0..header.size { result[at] == entry_in(bytes, header.start + at) }

  range_list(0, header.size).map(at => entry_in(bytes, header.start + at))
}

pub spec fn KeySets.entries(self, memory: Arena, tally: Size) -> [Entry] {
  header = header_in(memory.contents(), tally)
  if header.size != in_table { return block_in(memory.contents(), header) }
  if @tables.get(header.start) is some(some(table)) { table.entries() } else { [] }
}

// A tally of zeros is sound, and each method keeps it so, as long as nothing else writes to it or
// to its block. Stored keys are read from `blobs`.
pub spec fn KeySets.is_sound(self, memory: Arena, tally: Size, blobs: Arena) -> Bool {
  bytes = memory.contents()
  header = header_in(bytes, tally)
  tally + keys_size <= bytes.size
    and if header.size == in_table {
      @tables.get(header.start) is some(some(table)) and table.is_sound(blobs)
    } else {
      header.size <= header.room
        and header.size <= max_searched
        and 16 * (Int(header.start) + header.room) <= bytes.size
        and (header.room == 0
          or tally + keys_size <= 16 * Int(header.start)
          or 16 * (Int(header.start) + header.room) <= tally)
    }
}

pub proof fn new_tally_is_empty(sets: KeySets, memory: Arena, tally: Size) {
  require is_zeroed(memory.contents(), tally, keys_size)
  claim sets.is_sound(memory, tally, memory) and sets.entries(memory, tally).size == 0
}

// Returns where the entry that has a key is.
pub inline fn KeySets.find(self, memory: Arena, tally: Size, key: Key) -> Size? {
  claim if @is_sound(memory, tally, memory) {
    is_found(memory, @entries(memory, tally), key, result)
  }

  header = load_header(memory, tally)
  if header.size == in_table { return @table(header).find(memory, key) }

  block = memory.span(offset(header.start), 16 * Int(header.size))
  for at in 0..Int(header.size) {
    invariant is_found(memory, block_in(memory.contents(), header)[..at], key, none)

    held = Key { low: block.load_le64(16 * at), high: block.load_le32(16 * at + 8) }
    if keys.are_same(memory, held, key) { return at }
  }

  none
}

pub inline fn KeySets.get(self, memory: Arena, tally: Size, at: Size) -> Entry {
  claim if @entries(memory, tally).get(at) is some(entry) { result == entry }

  header = load_header(memory, tally)
  if header.size == in_table { @table(header).get(at) } else { load(memory, header.start, at) }
}

pub fn KeySets.set_holder(edit self, edit memory: Arena, tally: Size, at: Size, holder: u32) {
  spec before = (old self).entries(old memory, tally)

  claim if (old self).is_sound(old memory, tally, old memory) and at < before.size {
    @is_sound(memory, tally, old memory)
      and @entries(memory, tally) == before.with_item_at(at, Entry { ..before[at], holder })
  }

  header = load_header(memory, tally)
  if header.size == in_table { return @table(header).set_holder(at, holder) }
  entry = load(memory, header.start, at)
  store(edit memory, header.start, at, Entry { ..entry, holder })
}

pub inline fn KeySets.insert(edit self, edit memory: Arena, tally: Size, entry: Entry) {
  claim if (old self).is_sound(old memory, tally, old memory) {
    @is_sound(memory, tally, old memory)
      and have_gained(@entries(memory, tally), (old self).entries(old memory, tally), entry)
  }

  var header = load_header(memory, tally)
  if header.size == in_table { return @table(header).insert(memory, entry) }
  if header.size >= max_searched { return @insert_in_new_table(edit memory, tally, entry) }

  spec (before, was_sound) = (block_in(memory.contents(), header), @is_sound(memory, tally, memory))
  if header.size == header.room { header = enlarged(edit memory, tally, header) }
  store(edit memory, header.start, header.size, entry)
  header.size += 1
  store_header(edit memory, tally, header)
  prove if was_sound { block_in(memory.contents(), header) == before + [entry] }
}

// Moves a full block's entries to a larger one.
fn enlarged(edit memory: Arena, tally: Size, full: Header) -> Header {
  claim result.size == full.size and result.room > full.size
  claim tally + keys_size <= 16 * Int(result.start)
    or 16 * (Int(result.start) + result.room) <= tally
  claim 16 * (Int(result.start) + result.room) <= memory.contents().size
  claim memory.contents().size >= (old memory).contents().size
  claim if 16 * (Int(full.start) + full.size) <= (old memory).contents().size {
    every at in 0..full.size {
      entry_in(memory.contents(), result.start + at)
        == entry_in((old memory).contents(), full.start + at)
    }
  }

  room = full.size + room_step
  start = memory.resize(full.start, full.size, room)
  if offset(start) < tally + keys_size and tally < offset(start) + 16 * Int(room) {
    panic("a new block is apart from the live ones")
  }

  memory.check(offset(start), 16 * Int(room))
  Header { start, size: full.size, room }
}

// This is for a block that's full, whose entries move to the table too.
fn KeySets.insert_in_new_table(edit self, edit memory: Arena, tally: Size, entry: Entry) {
  proved require header_in(memory.contents(), tally).size != in_table
  claim if (old self).is_sound(old memory, tally, old memory) {
    @is_sound(memory, tally, old memory)
      and have_gained(@entries(memory, tally), (old self).entries(old memory, tally), entry)
  }

  header = load_header(memory, tally)
  entries = List.filled_by(header.size, at => load(memory, header.start, at))
  prove entries == block_in(memory.contents(), header)
  table = Table.of(memory, entries + [entry])
  memory.free(header.start, header.room)

  number = @free_tables.pop() else u32(@tables.size)
  if number == @tables.size { @tables.push(table) } else { @tables[number] = table }
  store_header(edit memory, tally, Header { start: number, size: in_table })
}

// The last entry to go takes its block or its table with it.
pub inline fn KeySets.remove(edit self, edit memory: Arena, tally: Size, at: Size) {
  spec before = (old self).entries(old memory, tally)

  claim if (old self).is_sound(old memory, tally, old memory) and at < before.size {
    @is_sound(memory, tally, old memory)
      and have_gained(before, @entries(memory, tally), before[at])
  }

  claim if (old self).is_sound(old memory, tally, old memory) and at < before.size {
    @entries(memory, tally).size > 0 or is_zeroed(memory.contents(), tally, keys_size)
  }

  spec was_sound = @is_sound(memory, tally, memory) and at < before.size
  var header = load_header(memory, tally)
  if header.size == in_table {
    @table(header).remove(at)
    if not @table(header).is_empty() { return }
    @tables[header.start] = none
    @free_tables.push(header.start)
    header = Header {}
  } else if header.size == 1 {
    memory.free(header.start, header.room)
    header = Header {}
  } else {
    header.size -= 1
    last = load(memory, header.start, header.size)
    store(edit memory, header.start, at, last)
  }

  store_header(edit memory, tally, header)
  prove if was_sound and header.size > 0 {
    block_in(memory.contents(), header) == before.swap_removed(at)
  }
}

inline fn KeySets.table(self, header: Header) -> edit Table {
  @tables[header.start] else panic("a table was used after it was dropped")
}

inline fn load_header(memory: Arena, tally: Size) -> Header {
  claim result == header_in(memory.contents(), tally)

  bytes = memory.span(tally, keys_size)
  Header {
    start: bytes.load_le32(keys_start_at),
    size: bytes.load_le16(keys_count_at),
    room: bytes.load_le16(keys_room_at),
  }
}

inline fn store_header(edit memory: Arena, tally: Size, header: Header) {
  claim header_in(memory.contents(), tally) == header
    and tally + keys_size <= memory.contents().size
  claim memory.contents().size == (old memory).contents().size
  claim every cell: Int {
    if 16 * cell + 16 <= tally or tally + keys_size <= 16 * cell {
      entry_in(memory.contents(), cell) == entry_in((old memory).contents(), cell)
    }
  }

  edit bytes = memory.span(tally, keys_size)
  bytes.store_le32(keys_start_at, header.start)
  bytes.store_le16(keys_count_at, header.size)
  bytes.store_le16(keys_room_at, header.room)
}

inline fn load(memory: Arena, block: Address, at: Size) -> Entry {
  claim result == entry_in(memory.contents(), block + at)

  bytes = memory.span(offset(block) + 16 * at, 16)
  Entry { low: bytes.load_le64(0), high: bytes.load_le32(8), holder: bytes.load_le32(12) }
}

inline fn store(edit memory: Arena, block: Address, at: Size, entry: Entry) {
  claim memory.contents().size == (old memory).contents().size
  claim every cell: Int {
    entry_in(memory.contents(), cell)
      == if cell == block + at { entry } else { entry_in((old memory).contents(), cell) }
  }

  claim every tally: Size {
    if tally + keys_size <= 16 * (block + at) or 16 * (block + at + 1) <= tally {
      header_in(memory.contents(), tally) == header_in((old memory).contents(), tally)
    }
  }

  edit bytes = memory.span(offset(block) + 16 * at, 16)
  bytes.store_le64(0, entry.low)
  bytes.store_le32(8, entry.high)
  bytes.store_le32(12, entry.holder)
}

// This is for a test to see a leak.
pub fn KeySets.count_live(self) -> Int { @tables.size - @free_tables.size }
