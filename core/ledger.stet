// The current errors. Each is kept under the site that it was found at and not under its path, so
// an error that moves is still the same error.

import ./findings { Finding }
import ./index { Site }

pub type ErrorId = Int

// Where an error is kept. It's only good until the next one is added.
pub type Slot = u32

const no_slot: Slot = u32.max_value()
const cleared_id: ErrorId = 0
const min_chains = 16

// `next` is the next entry in its chain, or the next vacant one.
pub type Entry {
  pub readonly id: ErrorId,
  pub readonly site: Site,
  pub readonly finding: Finding,
  next: Slot,
}

pub type Ledger {
  entries: List<Entry> = [],
  first_vacant: Slot = no_slot,
  pub readonly size: Size = 0,
  // A hash table of sites. It has a power of two of chains, and these are their first entries.
  chains: List<Slot> = List.filled(min_chains, no_slot),
  // Each id and its slot, in order of id. Those that have cleared are weeded out now and then.
  log: List<(ErrorId, Slot)> = [],
  next_id: ErrorId = 1,
}

pub fn Ledger.new() -> Ledger { Ledger {} }

pub inline fn Ledger.entry(self, slot: Slot) -> read Entry { @entries[slot] }

inline fn Ledger.chain_of(self, site: Site) -> Size {
  hash = ((u64(site.rule) << 32 | site.node) *% 0x9e37_79b9_7f4a_7c15) >> 32
  (Int(hash) * @chains.size) >> 32
}

pub inline fn Ledger.find(self, site: Site) -> Slot? {
  var slot = @chains[@chain_of(site)]
  while slot != no_slot {
    if @entries[slot].site == site { return slot }
    slot = @entries[slot].next
  }

  none
}

// Returns none once the error has cleared.
pub fn Ledger.find_id(self, id: ErrorId) -> Slot? {
  (_, slot) = try @log.get(@log.partition_point(((logged, _)) => logged < id))
  if id != cleared_id and @entries[slot].id == id { slot } else { none }
}

pub fn Ledger.slots(self) -> List<Slot> {
  var slots = List<Slot>()
  slots.reserve(@size)
  for slot, entry in @entries {
    if entry.id != cleared_id { slots.push(u32(slot)) }
  }

  slots
}

// Records an error at a site that has none, with an id that's never been used.
pub fn Ledger.add(edit self, site: Site, take finding: Finding) -> Slot {
  claim @entry(result).id == old @next_id and @next_id == old @next_id + 1

  if @log.size > 2 * @size + min_chains { @weed() }
  if 2 * @size >= @chains.size { @rechain(2 * @chains.size) }

  chain = @chain_of(site)
  entry = Entry { id: @next_id, site, finding, next: @chains[chain] }
  var slot = @first_vacant
  if slot == no_slot {
    slot = u32(@entries.size)
    @entries.push(entry)
  } else {
    @first_vacant = @entries[slot].next
    @entries[slot] = entry
  }

  @chains[chain] = slot
  @log.push((@next_id, slot))
  @next_id += 1
  @size += 1
  slot
}

pub fn Ledger.remove(edit self, slot: Slot) {
  chain = @chain_of(@entries[slot].site)
  if @chains[chain] == slot {
    @chains[chain] = @entries[slot].next
  } else {
    var before = @chains[chain]
    while @entries[before].next != slot { before = @entries[before].next }
    @entries[before].next = @entries[slot].next
  }

  edit entry = @entries[slot]
  entry.id = cleared_id
  entry.finding = Finding.of(:missing)
  entry.next = @first_vacant
  @first_vacant = slot
  @size -= 1
}

// Drops the cleared ids from the log, and closes the entries up if most of them are vacant.
fn Ledger.weed(edit self) {
  @log.retain(((id, slot)) => @entries[slot].id == id)
  if @entries.size <= 4 * @size + min_chains { return }

  @entries = @log.map(((_, slot)) => @entries[slot])
  @log = List.filled_by(@size, slot => (@entries[slot].id, u32(slot)))
  @first_vacant = no_slot
  @rechain(max(min_chains, 4 << u64(@size).bit_width()))
}

fn Ledger.rechain(edit self, chains: Size) {
  @chains = List.filled(chains, no_slot)
  for slot in @slots() {
    chain = @chain_of(@entries[slot].site)
    @entries[slot].next = @chains[chain]
    @chains[chain] = slot
  }
}
