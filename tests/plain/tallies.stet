// The running counts, totals and keys, one for each rule in each scope. A tally exists only while
// it has something in it, so none is left behind when its scope leaves the document.

import decimal { Unbounded }
import ./document { NodeId }
import ./index { Site }
import ./keys { Keys }
import /core/numbers { Amount }
import ./total { Total }

pub type Tallies { counts: Map<Site, Size>, totals: Map<Site, Total>, keys: Map<Site, Keys> }

pub fn Tallies.new() -> Tallies { Tallies { counts: Map(), totals: Map(), keys: Map() } }

pub fn Tallies.count(self, scope: Site) -> Size { @counts.get(scope) else 0 }

pub fn Tallies.count_in(edit self, scope: Site) { @counts.get_or_insert(scope, 0) += 1 }

pub fn Tallies.count_out(edit self, scope: Site) {
  @counts[scope] -= 1
  if @counts[scope] == 0 { @counts.swap_remove(scope) }
}

// Returns none while there's a term that can't be added.
pub fn Tallies.sum(self, scope: Site) -> Unbounded? {
  total = @totals.get(scope) else return Unbounded.of_int(0)
  (try total.amount()).number()
}

pub fn Tallies.is_added(self, scope: Site, term: NodeId) -> Bool {
  @totals[scope].terms[term] is not none
}

pub fn Tallies.put_term(edit self, scope: Site, node: NodeId, take term: Amount?) {
  @totals.get_or_insert_by(scope, () => Total.new()).put(node, term)
}

pub fn Tallies.remove_term(edit self, scope: Site, node: NodeId) {
  @totals[scope].remove(node)
  if @totals[scope].terms.is_empty() { @totals.swap_remove(scope) }
}

pub fn Tallies.is_duplicate(self, scope: Site, item: NodeId) -> Bool {
  @keys.get(scope) is some(keys) and keys.is_duplicate(item)
}

// This and `remove_key` return the other item that started or stopped being a duplicate, if any.
pub fn Tallies.add_key(edit self, scope: Site, item: NodeId, key: Str) -> NodeId? {
  @keys.get_or_insert_by(scope, () => Keys.new()).add(item, key)
}

pub fn Tallies.remove_key(edit self, scope: Site, item: NodeId) -> NodeId? {
  edit keys = try @keys.get(scope)
  other = keys.remove(item)
  if keys.key_of.is_empty() { @keys.swap_remove(scope) }
  other
}
