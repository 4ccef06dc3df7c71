// Evaluates the sites that an edit made stale.

part of tracker

inline fn Tracker.evaluate_stale(edit self, book: Rulebook) {
  spec pending = old @stale.pending

  // Only what's stale is evaluated, and each of those is counted.
  claim before Tracker.judge(_, _, site, _) { (old @stale).includes(site) }
  claim full_evaluations() <= pending.size and Tracker.surely_passes.calls.size <= pending.size
  claim @journal.changes.evaluations == old @journal.changes.evaluations + pending.size

  // Every other error stays as it is, however far the edit has shifted it.
  claim every id, record in old @journal.ledger.records {
    (old @stale).includes(record.site) or @journal.ledger.records.get(id) == record
  }

  claim every id, record in @journal.ledger.records {
    (old @stale).includes(record.site) or (old @journal.ledger.records).get(id) == record
  }

  for at in 0..@stale.pending.size {
    Pending { site, stage } = @stale.pending[at]
    @journal.count_evaluation()
    if not @surely_passes(book, site, stage) and take @judge(book, site, stage) is some(finding) {
      @record_finding(book, site, finding)
    } else {
      @record_passing(book, site)
    }
  }
}

// How many times a rule has really been run, whatever the journal has counted.
pub spec fn full_evaluations() -> Int {
  verdicts.check_scope.calls.size
    + verdicts.check_term.calls.size
    + verdicts.check_referrer.calls.size
}

inline fn Tracker.surely_passes(self, book: Rulebook, site: Site, stage: Stage = :ready) -> Bool {
  match site.role {
    :scope => shortcuts.surely_passes(@document, site.node, book.checks[site.rule])
    :term => @document.value(site.node).fixed() is not none
    :key => stage is :decided(false)
    :referrer | :target => false
  }
}

// Evaluates a site in full. A target has nothing left to check, once it's been recorded.
fn Tracker.judge(edit self, book: Rulebook, site: Site, stage: Stage = :ready) -> Finding? {
  {
    match site.role {
      :scope =>
        verdicts.check_scope(@document, @tallies, site, book.checks[site.rule], edit @inputs)
      :term => verdicts.check_term(@document, site.node)
      :referrer => verdicts.check_referrer(@references, site)
      :target => {}
      :key => uniqueness.check_item(stage)
    }
  } catch finding {
    return finding
  }

  none
}
