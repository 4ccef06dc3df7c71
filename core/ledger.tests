import random
import /tests/plain/ledger as plain

test "a ledger agrees with the plain one, which is proved, as it grows and shrinks" (seed: u64) {
  var rng = random.new(seed), ledger = Ledger.new(), model = plain.Ledger<Site, Int>.new()
  for step in 0..900 {
    // For a while errors pile up, and then nearly all are cleared.
    site = Site {
      rule: u32(rng.below(3)),
      role: if rng.below(2) == 0 { :scope } else { :term },
      node: u32(rng.below(20)),
    }

    is_wrong = rng.below(20) < (if step < 250 { 16 } else { 1 })
    expect ledger.find(site).map(slot => ledger.entry(slot).id) == model.entries.get(site)?.id
    if ledger.find(site) is some(slot) { ledger.remove(slot) }
    outcome = model.record(site, if is_wrong { step } else { none })
    if outcome.appeared is some(entry) {
      slot = ledger.add(site, Finding.of(:duplicate))
      expect ledger.entry(slot).id == entry.id
    }

    if step % 50 != 49 { continue }
    expect ledger.size == model.entries.size and ledger.slots().size == ledger.size
    for id in -1..=ledger.next_id {
      expect ledger.find_id(id).map(slot => ledger.entry(slot).site) == model.site_of(id)
    }
  }
}
