// Makes a site's error agree with its verdict.

part of tracker

inline fn Tracker.error_at(self, site: Site) -> Slot? {
  if nodes.may_have_errors(@document.memory, site.node) { @journal.ledger.find(site) } else { none }
}

// An error that stays keeps its id, and isn't reported.
inline fn Tracker.record_finding(edit self, book: Rulebook, site: Site, take finding: Finding) {
  claim @differs_only_at(site, old self)
  claim any _, record in @journal.ledger.records {
    record.site == site and (record.finding == finding or record.finding.is_same(finding))
  }

  claim every _, record in old @journal.ledger.records {
    if record.site == site and record.finding.is_same(finding) { identical(@journal, old @journal) }
  }

  if @error_at(site) is some(slot) {
    if @journal.ledger.entry(slot).finding.is_same(finding) { return }
    @clear_error(book, slot)
  }

  path = @error_path(book, site, finding.suffix)
  nodes.count_error_in(edit @document.memory, site.node)
  @journal.add(site, finding, book.checks[site.rule].name, path)
}

inline fn Tracker.record_passing(edit self, book: Rulebook, site: Site) {
  claim @differs_only_at(site, old self)
  claim if nodes.may_have_errors(old @document.memory, site.node) {
    every _, record in @journal.ledger.records { record.site != site }
  }

  if @error_at(site) is some(slot) { @clear_error(book, slot) }
}

spec fn Tracker.differs_only_at(self, site: Site, before: Tracker) -> Bool {
  (now, then) = (@journal.ledger.records, before.journal.ledger.records)
  (every id, record in then { record.site == site or now.get(id) == record })
    and every id, record in now { record.site == site or then.get(id) == record }
}

// It's reported with the path that it had before the edit.
fn Tracker.clear_error(edit self, book: Rulebook, slot: Slot) {
  entry = @journal.ledger.entry(slot)
  site = entry.site
  path = @error_path(book, site, entry.finding.suffix, before: @trail.shift)
  nodes.count_error_out(edit @document.memory, site.node)
  @journal.clear(slot, book.checks[site.rule].name, path)
}

inline fn Tracker.error_path(
  edit self,
  book: Rulebook,
  site: Site,
  suffix: Suffix,
  before: Shift? = none,
) -> Text {
  @site_path.clear()
  @trail.write_path(edit @site_path, @document, site.node, book.depth_of(site), before)
  book.error_path(@site_path, suffix)
}
