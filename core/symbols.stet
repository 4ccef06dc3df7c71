// Numbers the names that the rules use, so that a step of a path is compared with them only once.

import ./pointer

pub type Symbol = u32

// This stands for every name that no rule uses.
pub const unnamed: Symbol = 0

// Tables that are indexed by symbol have this many columns, so that they stay small however many
// names the rules use. Later symbols are looked up another way.
pub const table_width = 32

// A name's size, and its first and last eight bytes. That's all of most names.
pub data Fingerprint { head: u64, tail: u64, size: Size }

pub const max_printed_size = 16

pub inline fn fingerprint(name: [u8]) -> Fingerprint {
  if name.size < 8 {
    return Fingerprint { head: name.load_le64_padded(), tail: 0, size: name.size }
  }

  Fingerprint { head: name.load_le64(0), tail: name.load_le64(name.size - 8), size: name.size }
}

pub inline fn Fingerprint.hash(self) -> u32 {
  u32(((@head +% @tail.rotate_left(29) +% u64(@size)) *% 0x9e37_79b9_7f4a_7c15) >> 32)
}

// `position` is the list position that it spells, if any.
type Name { text: Text, position: Size? }

data Slot { print: Fingerprint = fingerprint(""), symbol: Symbol = unnamed }

// Each name has one slot that it can be in, and most slots are empty, so a search nearly always
// ends there. Any number of names may want the same slot, as long ones do that differ only in the
// middle, so all but the first of them are in a Map.
pub type Symbols { names: List<Name>, slots: List<Slot>, displaced: Map<List<u8>, Symbol> = Map() }

pub fn Symbols.new() -> Symbols {
  Symbols { names: [Name { text: "", position: none }], slots: List.filled(16, Slot {}) }
}

pub fn Symbols.text(self, symbol: Symbol) -> Str { @names[symbol].text }

pub inline fn Symbols.position(self, symbol: Symbol) -> Size? { @names[symbol].position }

pub inline fn Symbols.find(self, name: [u8]) -> Symbol { @find_printed(name, fingerprint(name)) }

pub inline fn Symbols.find_step(self, path: [u8], step: pointer.Step) -> Symbol {
  tail = if step.size < 8 { 0 } else { path.load_le64(step.end() - 8) }
  @find_printed(path[step.start..step.end()], Fingerprint {
    head: step.head,
    tail,
    size: step.size,
  })
}

// Returns the name's symbol, which is new unless it has one already.
pub fn Symbols.add(edit self, name: Str) -> Symbol {
  known = @find(name)
  if known != unnamed { return known }

  @names.push(Name { text: name, position: pointer.position(name) })
  if @names.size * 8 > @slots.size {
    @slots = List.filled(@slots.size * 2, Slot {})
    @displaced.clear()
    for symbol in 1..@names.size - 1 { @file(u32(symbol)) }
  }

  @file(u32(@names.size - 1))
  u32(@names.size - 1)
}

fn Symbols.file(edit self, symbol: Symbol) {
  name = @names[symbol].text.bytes
  print = fingerprint(name)
  at = @slot_for(print)
  if @slots[at].symbol == unnamed {
    @slots[at] = Slot { print, symbol }
  } else {
    @displaced[name] = symbol
  }
}

inline fn Symbols.slot_for(self, print: Fingerprint) -> Size {
  (Int(print.hash()) * @slots.size) >> 32
}

inline fn Symbols.find_printed(self, name: [u8], print: Fingerprint) -> Symbol {
  slot = @slots[@slot_for(print)]
  if slot.print == print and (name.size <= max_printed_size or @text(slot.symbol).bytes == name) {
    return slot.symbol
  }

  if slot.symbol == unnamed { unnamed } else { @find_displaced(name) }
}

fn Symbols.find_displaced(self, name: [u8]) -> Symbol { @displaced.get(name) else unnamed }
