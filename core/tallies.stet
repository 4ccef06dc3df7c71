// The running counts and totals, one for each rule in each scope. A tally exists only while it has
// something in it, so none is left behind when its scope leaves the document.

import decimal { Unbounded }
import ./document { NodeId }
import ./index { Site }
import ./numbers { Amount }
import ./total { Total }

pub type Tallies { counts: Map<Site, Size>, totals: Map<Site, Total> }

pub fn Tallies.new() -> Tallies { Tallies { counts: Map(), totals: Map() } }

pub fn Tallies.count(self, scope: Site) -> Size { @counts.get(scope) else 0 }

pub fn Tallies.count_in(edit self, scope: Site) { @counts.get_or_insert(scope, 0) += 1 }

pub fn Tallies.count_out(edit self, scope: Site) {
  @counts[scope] -= 1
  if @counts[scope] == 0 { @counts.swap_remove(scope) }
}

// Returns none while there's a term that can't be added.
pub fn Tallies.sum(self, scope: Site) -> Unbounded? {
  total = @totals.get(scope) else return Unbounded.of_int(0)
  (try total.amount()).number()
}

pub fn Tallies.is_added(self, scope: Site, term: NodeId) -> Bool {
  @totals[scope].terms[term] is not none
}

pub fn Tallies.put_term(edit self, scope: Site, node: NodeId, take term: Amount?) {
  @totals.get_or_insert_by(scope, () => Total.new()).put(node, term)
}

pub fn Tallies.remove_term(edit self, scope: Site, node: NodeId) {
  @totals[scope].remove(node)
  if @totals[scope].terms.is_empty() { @totals.swap_remove(scope) }
}
