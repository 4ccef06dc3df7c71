// The current errors. Each is kept under the site that it was found at and not under its path, so
// an error that moves is still the same error.

pub type ErrorId = Int

pub data Entry<Finding: Owned> { id: ErrorId, finding: Finding }

// What one verdict changed. If the finding at a site changes, there's one of each.
pub data Outcome<Finding: Owned> {
  cleared: Entry<Finding>? = none,
  appeared: Entry<Finding>? = none,
}

pub type Ledger<Site: Key + Owned, Finding: Owned> {
  pub readonly entries: Map<Site, Entry<Finding>>,
  sites: Map<ErrorId, Site>,
  next_id: ErrorId,
}
  // An id leads to the site of its error and no other, and a new id is one that nothing has had.
  claim every site, entry in @entries { entry.id < @next_id and @sites.get(entry.id) == some(site) }
  claim every id, site in @sites { @entries.get(site) is some(entry) and entry.id == id }

pub fn Ledger.new() -> Ledger<Site, Finding> { Ledger { entries: Map(), sites: Map(), next_id: 1 } }

// Returns none once the error has cleared.
pub fn Ledger.site_of(self, id: ErrorId) -> read Site? { @sites.get(id) }

// Records what's wrong at a site now, if anything.
pub fn Ledger.record<Site: Key + Copy + Owned, Finding: Equal + Copy + Owned>(
  edit self,
  site: Site,
  verdict: Finding?,
) -> Outcome<Finding> {
  spec before = (old @entries).get(site)

  claim @entries.get(site)?.finding == verdict
  claim every other: Site {
    other == site or @entries.get(other) == (old @entries).get(other)
  }

  // An error that stays isn't reported, and keeps its id. Any other difference is reported.
  claim if before?.finding == verdict {
    @entries.get(site) == before and result.cleared is none and result.appeared is none
  } else {
    result.cleared == before and result.appeared == @entries.get(site)
  }

  claim @next_id >= old @next_id
  claim if result.appeared is some(entry) { entry.id >= old @next_id }

  if @entries.get(site) is some(entry) and verdict == some(entry.finding) { return Outcome {} }

  cleared = @entries.swap_remove(site)
  if cleared is some(entry) { @sites.swap_remove(entry.id) }

  finding = verdict else return Outcome { cleared }
  appeared = Entry { id: @next_id, finding }
  @next_id += 1
  @entries[site] = appeared
  @sites[appeared.id] = site
  Outcome { cleared, appeared }
}
