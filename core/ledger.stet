// The current errors. Each is kept under the site that it was found at and not under its path, so
// an error that moves is still the same error.

pub type ErrorId = Int

pub data Entry<Finding: Owned> { id: ErrorId, finding: Finding }

// What one verdict changed. If the finding at a site changes, there's one of each.
pub data Outcome<Finding: Owned> {
  cleared: Entry<Finding>? = none,
  appeared: Entry<Finding>? = none,
}

pub type Ledger<Site: Key + Owned, Finding: Owned> {
  pub readonly entries: Map<Site, Entry<Finding>>,
  sites: Map<ErrorId, Site>,
  next_id: ErrorId,
}

pub fn Ledger.new() -> Ledger<Site, Finding> { Ledger { entries: Map(), sites: Map(), next_id: 1 } }

// Returns none once the error has cleared.
pub fn Ledger.site_of(self, id: ErrorId) -> read Site? { @sites.get(id) }

// Records what's wrong at a site now, if anything.
pub fn Ledger.record<Site: Key + Copy + Owned, Finding: Equal + Copy + Owned>(
  edit self,
  site: Site,
  verdict: Finding?,
) -> Outcome<Finding> {
  if @entries.get(site) is some(entry) and verdict == some(entry.finding) { return Outcome {} }

  cleared = @entries.swap_remove(site)
  if cleared is some(entry) { @sites.swap_remove(entry.id) }

  finding = verdict else return Outcome { cleared }
  appeared = Entry { id: @next_id, finding }
  @next_id += 1
  @entries[site] = appeared
  @sites[appeared.id] = site
  Outcome { cleared, appeared }
}
