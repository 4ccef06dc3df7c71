// Finds the duplicates under all the uniqueness rules. An edit comes through here in three steps:
//
// 1. As the document changes, `keep_old_key` reads each key that's about to go, and `remove` takes
//    out each item that leaves.
// 2. Then `update` records the new and edited items under their keys, and makes stale each other
//    item that has started or stopped being a duplicate. That waits for the end of the edit, so
//    that an item isn't evaluated for a twin that it had only in the middle.
// 3. `check_item` gives each stale item's verdict, which the tracker records like any other.

import ./checks { Check, Route, Rulebook }
import ./document { Document }
import ./findings { Finding }
import ./holders { Addition, Holders }
import ./index { Site }
import ./keys { Key }
import ./nodes { NodeId }
import ./stale { Pending, Stage, Stale, max_kept }
import ./tallies

pub type Uniqueness {
  holders: Holders = Holders.new(),
  // The key of each item whose key isn't one scalar. The other keys are read from the document.
  spellings: Map<Site, List<u8>> = Map(),
  // These two are empty between edits. The first has each rule's scalar keys that are gone from the
  // document, in the order that their items became stale.
  old_keys: List<Deque<OldKey>>,
  flipped: Map<Site, Flip> = Map(),
}

data OldKey { item: NodeId, key: Key }

// An item flips when it starts or stops being a duplicate because of a change to another item.
data Flip { became_duplicate: Bool, is_stale: Bool = false }

pub fn Uniqueness.new(rules: Size) -> Uniqueness {
  Uniqueness { old_keys: List.filled_by(rules, _ => Deque<OldKey>()) }
}

// Records an item under the key that it has in the document. Loading needs only this.
pub inline fn Uniqueness.add(
  edit self,
  edit document: Document,
  check: Check,
  tally: Size,
  item: Site,
) -> Addition {
  key = @make_key(edit document, check, item) else return Addition { is_duplicate: false }
  @holders.add(edit document.memory, tally, item.node, key)
}

// Call this before a value that's an item's whole key changes or leaves.
pub inline fn Uniqueness.keep_old_key(
  edit self,
  edit document: Document,
  item: Site,
  node: NodeId,
) {
  if document.value(node).is_container() { return }
  @old_keys[item.rule].push_back(OldKey {
    item: item.node,
    key: keys.of_scalar(edit document, node),
  })
}

// Takes out an item that's leaving, just after its key has left.
pub inline fn Uniqueness.remove(
  edit self,
  edit document: Document,
  check: Check,
  scope: NodeId,
  item: Site,
) {
  if not @flipped.is_empty() { @flipped.swap_remove(item) }

  edit kept = @old_keys[item.rule]
  scalar = if kept.last()?.item == item.node { kept.pop_back()?.key } else { none }
  key = scalar else (@take_spelled_key(edit document, item) else return)
  tally = tallies.find_or_make(edit document, scope, check)
  @release(edit document, tally, item, key)
}

// Leaves each stale item with its verdict decided.
pub inline fn Uniqueness.update(
  edit self,
  book: Rulebook,
  edit document: Document,
  edit sites: Stale,
) {
  var has_items = false
  for edit entry in sites.pending {
    if entry.site.role == :key and entry.stage is :edited(scope) {
      entry.stage = @rekey(edit document, book.checks[entry.site.rule], scope, entry.site)
      has_items = true
    }
  }

  if has_items { @decide(edit sites) }
  if not @flipped.is_empty() { @add_flipped(edit sites) }
}

inline fn Uniqueness.rekey(
  edit self,
  edit document: Document,
  check: Check,
  scope: NodeId,
  item: Site,
) -> Stage {
  tally = tallies.find_or_make(edit document, scope, check)
  edit kept = @old_keys[item.rule]
  scalar = if kept.first()?.item == item.node { kept.pop_front()?.key } else { none }
  if (scalar else @take_spelled_key(edit document, item)) is some(key) {
    @release(edit document, tally, item, key)
  }

  addition = @add(edit document, check, tally, item)
  if addition.twin is some(node) { @flip(Site { ..item, node }, became_duplicate: true) }
  :recorded(addition.is_duplicate, not @flipped.is_empty() and @flipped.has(item))
}

inline fn Uniqueness.release(
  edit self,
  edit document: Document,
  tally: Size,
  item: Site,
  key: Key,
) {
  node = @holders.remove(edit document.memory, tally, item.node, key) else return
  @flip(Site { ..item, node }, became_duplicate: false)
}

// Two flips in one edit cancel out, as when an item loses one twin and gains another.
inline fn Uniqueness.flip(edit self, item: Site, became_duplicate: Bool) {
  if @flipped.swap_remove(item) is none { @flipped[item] = Flip { became_duplicate } }
}

// An item stands as it did when it was recorded, unless a later one has flipped it since.
inline fn Uniqueness.decide(edit self, edit sites: Stale) {
  for edit entry in sites.pending {
    :recorded(was_duplicate, had_flipped) = entry.stage else continue
    var has_flipped = false
    if not @flipped.is_empty() and edit @flipped.get(entry.site) is some(flip) {
      has_flipped = true
      flip.is_stale = true
    }

    entry.stage =
      :decided(if has_flipped == had_flipped { was_duplicate } else { not was_duplicate })
  }

  // A large edit's room isn't kept.
  if sites.pending.size > max_kept {
    for entry in sites.pending { @old_keys[entry.site.rule] = Deque() }
  }
}

// Makes stale the items that have flipped without being edited.
fn Uniqueness.add_flipped(edit self, edit sites: Stale) {
  for site, flip in @flipped {
    if not flip.is_stale {
      sites.add(Pending { site, stage: :decided(flip.became_duplicate) })
    }
  }

  if @flipped.size > max_kept { @flipped = Map() } else { @flipped.clear() }
}

pub inline fn check_item(stage: Stage) fails Finding {
  require stage is :decided(_)

  if stage is :decided(true) { fail Finding.of(:duplicate) }
}

inline fn Uniqueness.take_spelled_key(edit self, edit document: Document, item: Site) -> Key? {
  if @spellings.is_empty() { return none }
  spelling = try @spellings.swap_remove(item)
  keys.of_spelling(edit document.memory, spelling)
}

// Returns none if the item lacks a part of its key.
inline fn Uniqueness.make_key(
  edit self,
  edit document: Document,
  check: Check,
  item: Site,
) -> Key? {
  :unique(routes) = check.test else panic("only a uniqueness rule has keys")
  if routes is [route] {
    node = try route.follow(document, item.node)
    if not document.value(node).is_container() { return keys.of_scalar(edit document, node) }
  }

  @make_spelled_key(edit document, item, routes)
}

fn Uniqueness.make_spelled_key(
  edit self,
  edit document: Document,
  item: Site,
  routes: [Route],
) -> Key? {
  spelling = try keys.spelling_at(edit document, item.node, routes)
  key = keys.of_spelling(edit document.memory, spelling)
  @spellings[item] = spelling
  key
}

// This is for a test to see a leak.
pub fn Uniqueness.count_live(self) -> Int {
  @holders.count_live() + @spellings.size + @old_keys.sum(kept => kept.size)
}
