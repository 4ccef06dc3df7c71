// The running total of one sum in one scope.

import ./document { NodeId }
import ./numbers { Amount }

// Each term is remembered, so that it can be taken out after its value has gone from the document.
// A term is none if its value can't be added.
pub type Total { pub readonly terms: Map<NodeId, Amount?>, sum: Amount, unusable: Size }

pub fn Total.new() -> Total { Total { terms: Map(), sum: Amount.zero(), unusable: 0 } }

// Returns none while there's a term that can't be added.
pub fn Total.amount(self) -> Amount? {
  if @unusable == 0 { @sum } else { none }
}

pub fn Total.put(edit self, node: NodeId, take term: Amount?) {
  @remove(node)
  if term is some(amount) { @sum = @sum.plus(amount) } else { @unusable += 1 }
  @terms[node] = term
}

pub fn Total.remove(edit self, node: NodeId) {
  term = @terms.swap_remove(node) else return
  if term is some(amount) { @sum = @sum.minus(amount) } else { @unusable -= 1 }
}
