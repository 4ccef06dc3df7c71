// Keeps each referrer and each target recorded under its current key. One that's new or edited is
// only recorded when the edit is over, so that nothing is evaluated for a state in the middle of
// it.

part of tracker

// A referrer or a target, with the name of the rule that makes it one.
pub data Link { rule: Text, path: Text }

// Records a site that isn't recorded yet, unless it has no key.
fn Tracker.record_reference(edit self, book: Rulebook, site: Site, scope: NodeId) {
  :reference(referrer_key, target_key) =
    book.checks[site.rule].test else panic("only a reference rule has referrers and targets")
  routes = if site.role == :target { target_key } else { referrer_key }
  for route in routes {
    part = route.follow(@document, site.node) else return
    if @document.kind(part) == :null { return }
  }

  spelling = keys.spelling_at(edit @document, site.node, routes) else panic("it has all its parts")
  @references.add(site, Name { rule: site.rule, scope, spelling })
}

// Records the referrers and targets that are stale. Then makes stale each other referrer whose key
// has lost its last target or gained its first.
fn Tracker.update_references(edit self, book: Rulebook) {
  for at in 0..@stale.pending.size {
    Pending { site, stage: :edited(scope) } = @stale.pending[at] else continue
    if site.role is :referrer | :target { @references.remove(site) }
    if site.role == :target { @record_reference(book, site, scope) }
  }

  // The referrers that are stale already aren't recorded just now, so none is made stale twice.
  flipped = @references.take_flipped()
  for at in 0..@stale.pending.size {
    Pending { site, stage: :edited(scope) } = @stale.pending[at] else continue
    if site.role == :referrer { @record_reference(book, site, scope) }
  }

  if flipped.is_empty() { return }
  for row in Lineages.of(book, @document, flipped).sorted_rows() {
    @stale.add(Pending { site: flipped[row] })
  }
}

// Returns a value's targets if `role` is :referrer, and its referrers if that's :target.
pub fn Tracker.links(self, book: Rulebook, node: NodeId, role: Role) -> List<Link> {
  var sites = List<Site>()
  for rule in book.reference_rules {
    sites.extend(@references.counterparts(Site { rule, role, node }))
  }

  lineages = Lineages.of(book, @document, sites)
  lineages.sorted_rows().map(row => {
    var path = ""
    lineages.write_path(edit path, @document, row)
    Link { rule: book.checks[sites[row].rule].name, path }
  })
}
