// The running counts and totals, one for each rule in each scope. A scope's are in one block of the
// arena, which its node points to, and each check knows its offset there:
//
//     a count   4 bytes
//     a sum     8 bytes of units, 4 that count the terms, 1 of places, and 1 that says it has a Rest
//     keys      8 bytes, which holders.stet describes
//
// A rule whose only item is the scope itself has no tally.

import ./arena
import ./checks { Check, Number }
import ./document { Document }
import ./fixed { Fixed }
import ./nodes { NodeId }
import ./numbers { Amount }
import ./total { Term, Total }

const terms_offset = 8
const places_offset = 12
const has_rest_offset = 13
const sum_size = 14

// The part of a Total that most sums don't have.
type Rest { large: Amount?, unusable: Size }

// Each Rest is under its tally's place in the arena, and is dropped with the sum's last term.
pub type Tallies { rests: Map<Size, Rest> = Map() }

pub fn Tallies.new() -> Tallies { Tallies {} }

// Returns where a tally is in the arena, or none if its scope has never had an item.
pub inline fn find(document: Document, scope: NodeId, check: Check) -> Size? {
  value = document.value(scope)
  if not value.is_container() or value.tallies() == arena.nowhere { return none }
  place_in(document, value.tallies(), check)
}

pub inline fn find_or_make(edit document: Document, scope: NodeId, check: Check) -> Size {
  block = document.tally_block(scope, check.tally_cells)
  place_in(document, block, check)
}

inline fn place_in(document: Document, block: arena.Address, check: Check) -> Size {
  document.memory.check(arena.offset(block), check.tally_offset + 1)
  arena.offset(block) + check.tally_offset
}

pub inline fn count(document: Document, scope: NodeId, check: Check) -> Size {
  if check.item_depth == check.scope_depth { return 1 }
  document.memory.load32(find(document, scope, check) else return 0)
}

pub inline fn recount(edit document: Document, scope: NodeId, check: Check, change: Int) {
  if check.item_depth == check.scope_depth { return }

  at = find_or_make(edit document, scope, check)
  document.memory.store32(at, u32(document.memory.load32(at) + change))
}

// Returns what a value adds to a sum.
fn term_at(document: Document, node: NodeId) -> Term {
  value = document.value(node)
  if value.fixed() is some(small) { return :small(small) }
  if value.kind() != :number { return :unusable }

  :large(Amount.read(nodes.spelled_text(document.memory, node)) else return :unusable)
}

// Returns a sum at once, if it's all in its tally.
pub inline fn small_sum(document: Document, scope: NodeId, check: Check) -> Fixed? {
  at = try find(document, scope, check)
  if check.item_depth == check.scope_depth or has_rest(document, at) {
    none
  } else {
    small_part(document, at)
  }
}

// Returns none while there's a term that can't be added.
pub fn Tallies.sum(self, document: Document, scope: NodeId, check: Check) -> Number? {
  if check.item_depth == check.scope_depth { return sum_of_one(document, scope) }

  at = find(document, scope, check) else return :small(Fixed { units: 0 })
  if has_rest(document, at) {
    @total(document, at).number()
  } else {
    :small(small_part(document, at))
  }
}

fn sum_of_one(document: Document, node: NodeId) -> Number? {
  var total = Total {}
  total.add(term_at(document, node))
  total.number()
}

// Adds a value to its scope's sum if `change` is 1, and takes it out if that's -1. Terms aren't
// remembered, so a value has to be taken out before it changes.
pub inline fn Tallies.change_sum(
  edit self,
  edit document: Document,
  scope: NodeId,
  check: Check,
  node: NodeId,
  change: Int,
) {
  if check.item_depth == check.scope_depth { return }

  at = find_or_make(edit document, scope, check)
  terms = u32(document.memory.load32(at + terms_offset) + change)
  document.memory.store32(at + terms_offset, terms)
  if terms == 0 { return @put_total(edit document, at, Total {}) }

  if document.value(node).fixed() is some(term) {
    before = small_part(document, at)
    after = if change > 0 { before.plus(term) } else { before.minus(term) }
    if after is some(sum) { return put_small_part(edit document, at, sum) }
  }

  @change_total(edit document, at, node, change)
}

fn Tallies.change_total(edit self, edit document: Document, at: Size, node: NodeId, change: Int) {
  var total = @total(document, at)
  if change > 0 {
    total.add(term_at(document, node))
  } else {
    total.remove(term_at(document, node))
  }

  @put_total(edit document, at, total)
}

fn Tallies.total(self, document: Document, at: Size) -> Total {
  small = small_part(document, at)
  if not has_rest(document, at) { return Total { small } }
  Total { small, large: @rests[at].large, unusable: @rests[at].unusable }
}

fn Tallies.put_total(edit self, edit document: Document, at: Size, take total: Total) {
  put_small_part(edit document, at, total.small)
  needs_rest = total.large is not none or total.unusable > 0
  if needs_rest {
    @rests[at] = Rest { large: total.large, unusable: total.unusable }
  } else if has_rest(document, at) {
    @rests.swap_remove(at)
  }

  document.memory.span(at, sum_size)[has_rest_offset] = u8(Int(needs_rest))
}

inline fn has_rest(document: Document, at: Size) -> Bool {
  document.memory.span(at, sum_size)[has_rest_offset] != 0
}

inline fn small_part(document: Document, at: Size) -> Fixed {
  bytes = document.memory.span(at, sum_size)
  Fixed { units: Int.wrap(bytes.load_le64(0)), places: bytes[places_offset] }
}

inline fn put_small_part(edit document: Document, at: Size, sum: Fixed) {
  edit bytes = document.memory.span(at, sum_size)
  bytes.store_le64(0, u64.wrap(sum.units))
  bytes[places_offset] = u8(sum.places)
}

// This is for a test to see a leak.
pub fn Tallies.count_live(self) -> Int { @rests.size }
