// The running counts and totals, one for each rule in each scope. A scope's are in one block of the
// arena, which its node points to, and each check knows its offset there:
//
//     a count   4 bytes
//     a sum     8 bytes of units, 4 that count the terms, 1 of places, and 1 that says it has a Rest
//     keys      8 bytes, which holders.stet describes
//
// A rule whose only item is the scope itself has no tally. One with no items has to be all zeros,
// since another rule may take its bytes over when the scope shifts.

import ./arena
import ./checks { Check }
import ./document { Document }
import ./fixed { Fixed }
import ./nodes { NodeId }
import ./numbers { Amount }
import ./numerals
import ./total { Term, Total }

const terms_offset = 8
const places_offset = 12
const has_rest_offset = 13
const sum_size = 14

// The part of a Total that most sums don't have.
type Rest { large: Amount?, unusable: Size }

// Each Rest is under its tally's place in the arena, and is dropped with the sum's last term.
pub type Tallies { rests: Map<Size, Rest> = Map() }

pub fn Tallies.new() -> Tallies { Tallies {} }

// Returns where a tally is in the arena, or none if its scope has never had an item.
pub inline fn find(document: Document, scope: NodeId, check: Check) -> Size? {
  value = document.value(scope)
  if not value.is_container() or value.tallies() == arena.nowhere { return none }
  place_in(document, value.tallies(), check)
}

pub inline fn find_or_make(edit document: Document, scope: NodeId, check: Check) -> Size {
  block = document.tally_block(scope, check.tally_cells)
  place_in(document, block, check)
}

inline fn place_in(document: Document, block: arena.Address, check: Check) -> Size {
  document.memory.check(arena.offset(block), check.tally_offset + 1)
  arena.offset(block) + check.tally_offset
}

pub inline fn count(document: Document, scope: NodeId, check: Check) -> Size {
  if check.item_depth == check.scope_depth { return 1 }
  document.memory.load32(find(document, scope, check) else return 0)
}

pub inline fn recount(edit document: Document, scope: NodeId, check: Check, change: Int) {
  if check.item_depth == check.scope_depth { return }

  at = find_or_make(edit document, scope, check)
  document.memory.store32(at, u32(document.memory.load32(at) + change))
}

// Returns what a value adds to a sum.
pub inline fn term_at(document: Document, node: NodeId) -> Term {
  if document.value(node).fixed() is some(small) {
    :small(small)
  } else {
    stored_term(document, node)
  }
}

fn stored_term(document: Document, node: NodeId) -> Term {
  claim if result is not :unusable and numerals.is_numeral(document.spelling(node)) {
    numerals.spells(document.spelling(node), result.value())
  }

  if document.kind(node) != :number { return :unusable }
  :large(Amount.read(nodes.spelled_text(document.memory, node)) else return :unusable)
}

// Returns a sum at once, if it's all in its tally.
pub inline fn small_sum(document: Document, scope: NodeId, check: Check) -> Fixed? {
  at = try find(document, scope, check)
  if check.item_depth == check.scope_depth { return none }

  tally = document.memory.span(at, sum_size)
  if has_rest(tally) { none } else { small_part(tally) }
}

// It's unusable while any of its terms is.
pub fn Tallies.sum(self, document: Document, scope: NodeId, check: Check) -> Term {
  if check.item_depth == check.scope_depth { return term_at(document, scope) }

  at = find(document, scope, check) else return :small(Fixed { units: 0 })
  @sum_in(document.memory.span(at, sum_size), at)
}

// Adds a value to its scope's sum if `change` is 1, and takes it out if that's -1. Terms aren't
// remembered, so a value has to be taken out before it changes.
pub inline fn Tallies.change_sum(
  edit self,
  edit document: Document,
  scope: NodeId,
  check: Check,
  node: NodeId,
  change: Int,
) {
  if check.item_depth == check.scope_depth { return }

  at = find_or_make(edit document, scope, check)
  term = term_at(document, node)
  @change_tally(edit document.memory.span(at, sum_size), at, term, change > 0)
}

// One sum. Each of these is given its tally's bytes, and where they are in the arena.

// The tally has just these terms in it.
pub spec fn Tallies.has_terms(self, tally: [u8], at: Size, terms: [Term]) -> Bool {
  @stored(tally, at) is some(total)
    and tally.load_le32(terms_offset) == terms.size
    and total.value() == terms.sum(term => term.value())
    and total.unusable == terms.count(term => term is :unusable)
}

spec fn Tallies.stored(self, tally: [u8], at: Size) -> Total? {
  if tally.size != sum_size or tally[places_offset] >= fixed.max_digits { return none }

  small = Fixed { units: Int.wrap(tally.load_le64(0)), places: tally[places_offset] }
  if tally[has_rest_offset] == 0 { return Total { small } }
  rest = try @rests.get(at)
  Total { small, large: rest.large, unusable: rest.unusable }
}

pub proof fn new_tally_has_no_terms(tallies: Tallies, tally: [u8], at: Size) {
  require tally.size == sum_size, every byte in tally { byte == 0 }
  claim tallies.has_terms(tally, at, [])
}

fn Tallies.sum_in(self, tally: [u8], at: Size) -> Term {
  claim every terms: List<Term> {
    if @has_terms(tally, at, terms) {
      (result is :unusable) == terms.any(term => term is :unusable)
        and (result is :unusable or result.value() == terms.sum(term => term.value()))
    }
  }

  @total(tally, at).sum()
}

inline fn Tallies.change_tally(edit self, edit tally: [u8], at: Size, term: Term, is_added: Bool) {
  // The total is the sum of its terms, whichever have come and gone.
  claim every terms: List<Term> {
    if is_added and (old self).has_terms(old tally, at, terms) {
      @has_terms(tally, at, terms + [term])
    }
  }

  claim every terms: List<Term> {
    every gone, leaving in terms {
      if not is_added and leaving == term and (old self).has_terms(old tally, at, terms) {
        @has_terms(tally, at, terms.without(gone))
      }
    }
  }

  claim every other: Size { other == at or @rests.get(other) == (old @rests).get(other) }

  count = u32(Int(tally.load_le32(terms_offset)) + if is_added { 1 } else { -1 })
  if count == 0 {
    proof numerals.same_places(0, 0, 0)
    @put_total(edit tally, at, Total {})
  } else {
    @change_total(edit tally, at, term, is_added)
  }

  tally.store_le32(terms_offset, count)
}

inline fn Tallies.change_total(edit self, edit tally: [u8], at: Size, term: Term, is_added: Bool) {
  spec change = if is_added { 1 } else { -1 }

  claim if (old self).stored(old tally, at) is some(before) {
    @stored(tally, at) is some(after)
      and after.value() == before.value() + change * term.value()
      and after.unusable == before.unusable + change * Int(term is :unusable)
  }

  claim every other: Size { other == at or @rests.get(other) == (old @rests).get(other) }

  if term is :small(small) {
    part = small_part(tally)
    if (if is_added { part.plus(small) } else { part.minus(small) }) is some(sum) {
      return put_small_part(edit tally, sum)
    }
  }

  @change_rest(edit tally, at, term, is_added)
}

fn Tallies.change_rest(edit self, edit tally: [u8], at: Size, term: Term, is_added: Bool) {
  var total = @total(tally, at)
  if is_added { total.add(term) } else { total.remove(term) }
  @put_total(edit tally, at, total)
}

fn Tallies.total(self, tally: [u8], at: Size) -> Total {
  claim if @stored(tally, at) is some(total) { result == total }

  small = small_part(tally)
  if not has_rest(tally) { return Total { small } }
  Total { small, large: @rests[at].large, unusable: @rests[at].unusable }
}

fn Tallies.put_total(edit self, edit tally: [u8], at: Size, take total: Total) {
  claim if tally.size == sum_size { @stored(tally, at) == total }
  claim every other: Size { other == at or @rests.get(other) == (old @rests).get(other) }

  put_small_part(edit tally, total.small)
  needs_rest = total.large is not none or total.unusable > 0
  if needs_rest {
    @rests[at] = Rest { large: total.large, unusable: total.unusable }
  } else if has_rest(tally) {
    @rests.swap_remove(at)
  }

  tally[has_rest_offset] = u8(Int(needs_rest))
}

inline fn has_rest(tally: [u8]) -> Bool { tally[has_rest_offset] != 0 }

inline fn small_part(tally: [u8]) -> Fixed {
  Fixed { units: Int.wrap(tally.load_le64(0)), places: tally[places_offset] }
}

inline fn put_small_part(edit tally: [u8], sum: Fixed) {
  tally.store_le64(0, u64.wrap(sum.units))
  tally[places_offset] = u8(sum.places)
}

// This is for a test to see a leak.
pub fn Tallies.count_live(self) -> Int { @rests.size }
