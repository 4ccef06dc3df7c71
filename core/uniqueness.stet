// Keeps each item recorded under its current key.
//
// A key that's one scalar isn't remembered, but read from the document just before it changes. The
// change is only recorded when the edit is over, so that an item isn't evaluated for a twin that it
// had only in the middle of one.

part of tracker

// Call this before a value that's a whole key changes or leaves, and then mark its item as stale.
inline fn Tracker.withdraw_key(edit self, rule: RuleId, node: NodeId) {
  if not @document.value(node).is_container() {
    @withdrawn[rule] = keys.of_scalar(edit @document, node)
  }
}

inline fn Tracker.take_old_key(edit self, item: Site, withdrawn: Key?) -> Key? {
  if withdrawn is not none or @spellings.is_empty() { return withdrawn }
  spelling = try @spellings.swap_remove(item)
  keys.of_spelling(edit @document.memory, spelling)
}

// Returns none if the item lacks a part of its key.
inline fn Tracker.make_key(edit self, item: Site, check: Check) -> Key? {
  :unique(routes) = check.test else panic("only a uniqueness rule has keys")
  if routes is [route] {
    node = try route.follow(@document, item.node)
    if not @document.value(node).is_container() { return keys.of_scalar(edit @document, node) }
  }

  @make_spelled_key(item, routes)
}

fn Tracker.make_spelled_key(edit self, item: Site, routes: [Route]) -> Key? {
  spelling = try keys.spelling_at(edit @document, item.node, routes)
  key = keys.of_spelling(edit @document.memory, spelling)
  @spellings[item] = spelling
  key
}

// Records a new or changed item under its key.
fn Tracker.rekey(edit self, book: Rulebook, at: Size) {
  Pending { site: item, scope, old_key: withdrawn, .. } = @stale.pending[at]
  check = book.checks[item.rule]
  tally = tallying.find_or_make(edit @document, scope, check)
  old_key = @take_old_key(item, withdrawn)
  new_key = @make_key(item, check)
  if old_key is some(key) {
    @flip(item.rule, @holders.remove(edit @document.memory, tally, item.node, key))
  }

  var is_duplicate = false
  if new_key is some(key) {
    addition = @holders.add(edit @document.memory, tally, item.node, key)
    @flip(item.rule, addition.twin)
    is_duplicate = addition.is_duplicate
  }

  // `apply_flips` will undo this for any flip so far, which leaves the effect of the later ones.
  @stale.pending[at].is_duplicate = is_duplicate != (not @flipped.is_empty() and @flipped.has(item))
}

fn Tracker.forget_key(edit self, book: Rulebook, item: Site, withdrawn: Key?) {
  if not @flipped.is_empty() { @flipped.swap_remove(item) }
  key = @take_old_key(item, withdrawn) else return
  check = book.checks[item.rule]
  tally = tallying.find_or_make(edit @document, @trail.node(check.scope_depth), check)
  @flip(item.rule, @holders.remove(edit @document.memory, tally, item.node, key))
}

// Two flips in one edit cancel out, as when an item loses one twin and gains another.
inline fn Tracker.flip(edit self, rule: RuleId, item: NodeId?) {
  site = Site { rule, role: :key, node: item else return }
  if @flipped.swap_remove(site) is none { @flipped[site] = false }
}

// Makes each item that has flipped stale, with its new verdict.
fn Tracker.apply_flips(edit self) {
  for edit entry in @stale.pending {
    if entry.site.role == :key and edit @flipped.get(entry.site) is some(is_stale) {
      entry.is_duplicate = not entry.is_duplicate
      is_stale = true
    }
  }

  for site, is_stale in @flipped {
    if not is_stale {
      @stale.add(Pending { site, is_duplicate: @error_at(site) is none })
    }
  }

  if @flipped.size > stale.max_kept { @flipped = Map() } else { @flipped.clear() }
}
