// The running total of one sum in one scope.

import ./document { NodeId }
import /core/numbers { Amount }

// Each term is remembered, so that it can be taken out after its value has gone from the document.
// A term is none if its value can't be added.
pub type Total { pub readonly terms: Map<NodeId, Amount?>, sum: Amount, unusable: Size }
  claim @sum.value() == @terms.values().sum(term => value_of(term))
  claim @unusable == @terms.values().count(term => term is none)

spec fn value_of(term: Amount?) -> Int {
  if term is some(amount) { amount.value() } else { 0 }
}

pub fn Total.new() -> Total { Total { terms: Map(), sum: Amount.zero(), unusable: 0 } }

// Returns none while there's a term that can't be added.
pub fn Total.amount(self) -> Amount? {
  claim (result is none) == @terms.values().any(term => term is none)
  claim if result is some(sum) { sum.value() == @terms.values().sum(term => value_of(term)) }

  if @unusable == 0 { @sum } else { none }
}

pub fn Total.put(edit self, node: NodeId, take term: Amount?) {
  claim @terms.has(node) and @terms[node] == old term
  claim every other: NodeId {
    other == node or @terms.get(other) == (old @terms).get(other)
  }

  @remove(node)
  if term is some(amount) { @sum = @sum.plus(amount) } else { @unusable += 1 }
  @terms[node] = term
}

pub fn Total.remove(edit self, node: NodeId) {
  claim not @terms.has(node)
  claim every other: NodeId {
    other == node or @terms.get(other) == (old @terms).get(other)
  }

  term = @terms.swap_remove(node) else return
  if term is some(amount) { @sum = @sum.minus(amount) } else { @unusable -= 1 }
}
