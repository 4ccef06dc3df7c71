// The current errors. Each is kept under the site that it was found at and not under its path, so
// an error that moves is still the same error.

import ./findings { Finding }
import ./index { Site }

pub type ErrorId = Int

// Where an error is kept. It's only good until the next one is added or removed.
pub type Slot = u32

const no_slot: Slot = u32.max_value()
const cleared_id: ErrorId = 0
const min_chains = 16

// `next` is the next entry in its chain, which is an older one.
pub type Entry {
  pub readonly id: ErrorId,
  pub readonly site: Site,
  pub readonly finding: Finding,
  next: Slot,
}

// What claims know of an error, apart from its id.
pub data Record { site: Site, finding: Finding }

pub type Ledger {
  entries: List<Entry> = [],
  vacant: List<Slot> = [],
  pub readonly size: Size = 0,
  // A hash table of sites. These are the first entries of its chains.
  chains: List<Slot> = List.filled(min_chains, no_slot),
  // Each id and its slot, in order of id. Those that have cleared are weeded out now and then.
  log: List<(ErrorId, Slot)> = [],
  pub readonly next_id: ErrorId = 1,
  // What all of that stands for. The methods that read the ledger are proved to agree with it.
  pub readonly records: ProofOnly<SpecMap<ErrorId, Record>> =
    proof_only(SpecMap<ErrorId, Record>()),
}
  // A new id is one that nothing has had, and a site has at most one error.
  claim @next_id > 0 and every id, _ in @records { 0 < id < @next_id }
  claim every id, record in @records {
    every other, its in @records { id == other or record.site != its.site }
  }
  claim @size == @records.size()
  claim are_stored(@entries, @log, @records) and every (id, _) in @log { id < @next_id }
  claim are_chained(@entries, @chains, @next_id)
  claim are_vacant(@entries, @vacant)
  // Errors that have cleared don't pile up, for each listing to go through.
  claim @entries.size <= max_entries(@size)

// A ledger with this many errors has no more entries than this, counting the vacant ones.
inline fn max_entries(errors: Size) -> Int { 4 * errors + min_chains }

// The entries and the log have just these records.
spec fn are_stored(
  entries: [Entry],
  log: [(ErrorId, Slot)],
  records: SpecMap<ErrorId, Record>,
) -> Bool {
  entries.size <= no_slot
    and (every later in 0..log.size {
      every earlier in 0..later { log[earlier].0 < log[later].0 }
    })
    and (every (id, slot) in log { id > 0 and slot < entries.size })
    and (every slot, entry in entries {
      entry.id == cleared_id
        or records.get(entry.id) == entry.record() and log.has((entry.id, u32(slot)))
    })
    and (every id, _ in records {
      any entry in entries { entry.id == id }
    })
}

spec fn is_live(entries: [Entry], slot: Int) -> Bool {
  0 <= slot < entries.size and entries[slot].id != cleared_id
}

// Each chain has all of its entries with ids below `end`, from the newest to the oldest.
spec fn are_chained(entries: [Entry], chains: [Slot], end: ErrorId) -> Bool {
  0 < chains.size
    and (every chain, first in chains { is_newest(entries, chains.size, chain, end, first) })
    and every entry in entries {
      if entry.id != cleared_id and entry.id < end {
        is_newest(entries, chains.size, chain_of(entry.site, chains.size), entry.id, entry.next)
      }
    }
}

// The slot has the newest entry of a chain whose id is below `end`, or is no_slot if there's none.
spec fn is_newest(entries: [Entry], chains: Size, chain: Int, end: ErrorId, slot: Slot) -> Bool {
  (slot == no_slot or slot < entries.size and is_in_chain(entries[slot], chains, chain, end))
    and every entry in entries {
      if is_in_chain(entry, chains, chain, end) { slot != no_slot and entry.id <= entries[slot].id }
    }
}

spec fn is_in_chain(entry: Entry, chains: Size, chain: Int, end: ErrorId) -> Bool {
  entry.id != cleared_id and entry.id < end and chain_of(entry.site, chains) == chain
}

spec fn are_vacant(entries: [Entry], vacant: [Slot]) -> Bool {
  (every slot in vacant { slot < entries.size and entries[slot].id == cleared_id })
    and every later in 0..vacant.size {
      every earlier in 0..later { vacant[earlier] != vacant[later] }
    }
}

pub spec fn Entry.record(self) -> Record { Record { site: @site, finding: @finding } }

// The slot has a current error.
pub spec fn Ledger.has_slot(self, slot: Slot) -> Bool { is_live(@entries, slot) }

pub fn Ledger.new() -> Ledger {
  claim result.records.is_empty()

  Ledger {}
}

pub inline fn Ledger.entry(self, slot: Slot) -> read Entry {
  claim if @has_slot(slot) { @records.get(result.id) == result.record() }

  @entries[slot]
}

inline fn chain_of(site: Site, chains: Size) -> Int {
  hash = ((u64(site.rule) << 32 | site.node) *% 0x9e37_79b9_7f4a_7c15) >> 32
  Int((hash *% u64(chains)) >> 32)
}

pub inline fn Ledger.find(self, site: Site) -> Slot? {
  claim match result {
    some(slot) => @has_slot(slot) and @entry(slot).site == site
    none => every _, record in @records { record.site != site }
  }

  var slot = @chains[chain_of(site, @chains.size)]
  while slot != no_slot {
    invariant slot == no_slot
      or is_live(@entries, slot)
        and chain_of(@entries[slot].site, @chains.size) == chain_of(site, @chains.size)
    invariant every entry in @entries {
      if entry.id != cleared_id and entry.site == site {
        slot != no_slot and entry.id <= @entries[slot].id
      }
    }

    if @entries[slot].site == site { return slot }
    slot = @entries[slot].next
  }

  none
}

// Returns none once the error has cleared.
pub fn Ledger.find_id(self, id: ErrorId) -> Slot? {
  claim (result is not none) == @records.has(id)
  claim if result is some(slot) { @has_slot(slot) and @entry(slot).id == id }

  (_, slot) = try @log.get(@log.partition_point(((logged, _)) => logged < id))
  if id != cleared_id and @entries[slot].id == id { slot } else { none }
}

pub fn Ledger.slots(self) -> List<Slot> {
  // Each error is listed once.
  claim every slot in result { @has_slot(slot) }
  claim every id, _ in @records {
    any slot in result { @entry(slot).id == id }
  }

  claim every later in 0..result.size {
    every earlier in 0..later { result[earlier] < result[later] }
  }

  var slots = List<Slot>()
  slots.reserve(@size)
  for slot, entry in @entries {
    invariant every earlier in 0..slot { not is_live(@entries, earlier) or slots.has(u32(earlier)) }

    if entry.id != cleared_id { slots.push(u32(slot)) }
  }

  slots
}

// Records an error at a site that has none, with an id that's never been used.
pub fn Ledger.add(edit self, site: Site, take finding: Finding) -> Slot {
  claim @has_slot(result) and @entry(result).id == old @next_id and @next_id == old @next_id + 1
  claim @records == (old @records).with_entry(old @next_id, Record { site, finding })
  claim every _, record in old @records { record.site != site }

  if @log.size > 2 * @size + min_chains { weed(edit @log, @entries) }
  if 2 * @size >= @chains.size {
    @chains = chained(edit @entries, @log, 2 * @chains.size, proof_only(@next_id))
  }

  if @find(site) is not none { panic("a site has at most one error") }

  chain = chain_of(site, @chains.size)
  entry = Entry { id: @next_id, site, finding, next: @chains[chain] }
  @records = proof_only(@records.with_entry(@next_id, entry.record()))
  slot = @vacant.pop() else u32(@entries.size)
  if slot == no_slot { panic("there are fewer errors than cells") }
  if slot == @entries.size { @entries.push(entry) } else { @entries[slot] = entry }

  @chains[chain] = slot
  @log.push((@next_id, slot))
  @next_id += 1
  @size += 1
  slot
}

pub fn Ledger.remove(edit self, slot: Slot) {
  claim (old self).has_slot(slot)
  claim @records == (old @records).without((old self).entry(slot).id) and @next_id == old @next_id

  if @entries[slot].id == cleared_id { panic("an error clears only once") }

  spec was = @entries
  prove every other, its in was { its.id != was[slot].id or other == slot }
  @records = proof_only(@records.without(@entries[slot].id))
  chain = chain_of(@entries[slot].site, @chains.size)
  if @chains[chain] == slot {
    @chains[chain] = @entries[slot].next
  } else {
    var before = @chains[chain]
    while @entries[before].next != slot {
      invariant is_live(@entries, before) and @entries[before].id > @entries[slot].id
      invariant chain_of(@entries[before].site, @chains.size) == chain

      before = @entries[before].next
    }

    @entries[before].next = @entries[slot].next
  }

  prove every its in @entries { its.id == cleared_id or its.next != slot }

  edit entry = @entries[slot]
  entry.id = cleared_id
  entry.finding = Finding.of(:missing)
  @vacant.push(slot)
  @size -= 1
  prove every at, head in @chains { is_newest(@entries, @chains.size, at, @next_id, head) }

  prove every at, its in @entries {
    if its.id != cleared_id {
      is_newest(@entries, @chains.size, chain_of(its.site, @chains.size), its.id, its.next)
    }
  } by {
    prove is_newest(was, @chains.size, chain_of(its.site, @chains.size), its.id, was[at].next)
    prove is_newest(was, @chains.size, chain, was[slot].id, was[slot].next)
  }

  if @entries.size > max_entries(@size) {
    close_up(edit @entries, edit @log, @records)
    @vacant = []
    count = max(min_chains, 4 << u64(@size).bit_width())
    @chains = chained(edit @entries, @log, count, proof_only(@next_id))
  }
}

// Drops the cleared ids from the log.
inline fn weed(edit log: List<(ErrorId, Slot)>, entries: [Entry]) {
  log.retain(((id, slot)) => entries[slot].id == id)
}

// Drops the vacant entries, which gives the others new slots.
fn close_up(
  edit entries: List<Entry>,
  edit log: List<(ErrorId, Slot)>,
  records: ProofOnly<SpecMap<ErrorId, Record>>,
) {
  proved require are_stored(entries, log, records), not records.has(cleared_id)
  claim are_stored(entries, log, records) and entries.size <= records.size()
  claim every (id, _) in log { records.has(id) }

  weed(edit log, entries)
  proof pigeonhole(log, logged => logged.0, records.keys())
  proof pigeonhole_in_range(log, logged => Int(logged.1), 0, entries.size)
  entries = log.map(((_, slot)) => entries[slot])
  for slot in 0..log.size { log[slot].1 = u32(slot) }

  prove every id, _ in records {
    any entry in entries { entry.id == id }
  }
}

// Links the entries into this many chains, and returns the first of each.
fn chained(
  edit entries: [Entry],
  log: [(ErrorId, Slot)],
  count: Size,
  end: ProofOnly<ErrorId>,
) -> List<Slot> {
  proved require count > 0, entries.size <= no_slot
  proved require every later in 0..log.size {
    every earlier in 0..later { log[earlier].0 < log[later].0 }
  }

  proved require every (id, slot) in log { 0 < id < end and slot < entries.size }
  proved require every slot, entry in entries {
    entry.id == cleared_id or log.has((entry.id, u32(slot)))
  }

  claim are_chained(entries, result, end)
  claim every slot, entry in entries {
    entry.id == (old entries)[slot].id and entry.record() == (old entries)[slot].record()
  }

  var chains = List.filled(count, no_slot)
  for at, (id, slot) in log {
    invariant chains.size == count
      and are_chained(entries, chains, if at < log.size { log[at].0 } else { end })

    if entries[slot].id != id { continue }
    chain = chain_of(entries[slot].site, count)
    entries[slot].next = chains[chain]
    chains[chain] = slot
  }

  chains
}
