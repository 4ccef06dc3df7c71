import random

fn dangles(names: Map<Site, Name>, referrer: Site) -> Bool {
  names.get(referrer) is some(name)
    and not names.any((site, its) => site.role == :target and its == name)
}

fn are_same_sites(found: [Site], expected: List<Site>) -> Bool {
  found.size == expected.size and Set.of(found) == Set.of(expected)
}

test "references agree with a search of every site" (seed: u64) {
  var rng = random.new(seed), table = References.new(), names = Map<Site, Name>()
  for _ in 0..40 {
    before = copy names
    var edited = Set<Site>()
    for _ in 0..rng.below(6) {
      role: Role = if rng.below(2) == 0 { :referrer } else { :target }
      site = Site { rule: 0, role, node: u32(rng.below(6)) }
      edited.add(site)
      table.remove(site)
      names.swap_remove(site)
      if rng.below(4) == 0 { continue }

      names[site] = Name { rule: 0, scope: u32(rng.below(2)), spelling: [u8(rng.below(2))] }
      table.add(site, names[site])
    }

    referrers = names.keys().filter(site => site.role == :referrer)
    expect referrers.all(site => table.is_dangling(site) == dangles(names, site))
    expect are_same_sites(
      table.take_flipped().filter(site => not edited.has(site)),
      referrers.filter(
        site => not edited.has(site) and dangles(before, site) != dangles(names, site)
      ),
    )

    for site, name in names {
      others = names.keys().filter(other => other.role != site.role and names[other] == name)
      expect are_same_sites(table.counterparts(site), others)
    }
  }

  for site, _ in names { table.remove(site) }
  expect table.count_live() == 0
}
