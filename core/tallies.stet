// The running counts and totals, one for each rule in each scope. A scope's node points to their
// block, whose bytes tally_layout.stet describes.
//
// A sum or a count whose only item is the scope itself has no tally, and is read from the document.

import ./arena
import ./checks { Check }
import ./document { Document }
import ./fixed { Fixed }
import ./index { Direction }
import ./nodes { NodeId }
import ./numbers { Amount }
import ./numerals
import ./tally_layout {
  is_zeroed, sum_has_rest_at, sum_places_at, sum_size, sum_terms_at, sum_units_at,
}
import ./total { Term, Total }

// The part of a Total that most sums don't have.
type Rest { large: Amount?, unusable: Size }

// Each Rest is under its tally's place in the arena, and is dropped with the sum's last term.
pub type Tallies { rests: Map<Size, Rest> = Map() }

pub fn Tallies.new() -> Tallies { Tallies {} }

// Returns where a tally is in the arena, or none if its scope has never had an item.
pub inline fn find(document: Document, scope: NodeId, check: Check) -> Size? {
  value = document.value(scope)
  if not value.is_container() or value.tallies() == arena.nowhere { return none }
  place_in(document, value.tallies(), check)
}

pub inline fn find_or_make(edit document: Document, scope: NodeId, check: Check) -> Size {
  block = document.tally_block(scope, check.tally_cells)
  place_in(document, block, check)
}

inline fn place_in(document: Document, block: arena.Address, check: Check) -> Size {
  document.memory.check(arena.offset(block), check.tally_offset + 1)
  arena.offset(block) + check.tally_offset
}

pub inline fn count(document: Document, scope: NodeId, check: Check) -> Size {
  if not check.has_tally() { return 1 }
  document.memory.load32(find(document, scope, check) else return 0)
}

pub inline fn recount(edit document: Document, scope: NodeId, check: Check, direction: Direction) {
  if not check.has_tally() { return }

  at = find_or_make(edit document, scope, check)
  document.memory.store32(at, u32(document.memory.load32(at) + direction.sign))
}

// Returns what a value adds to a sum.
pub inline fn term_at(document: Document, node: NodeId) -> Term {
  if document.value(node).fixed() is some(small) {
    :small(small)
  } else {
    stored_term(document, node)
  }
}

fn stored_term(document: Document, node: NodeId) -> Term {
  claim if result is not :unusable and numerals.is_numeral(document.spelling(node)) {
    numerals.spells(document.spelling(node), result.value())
  }

  if document.kind(node) != :number { return :unusable }
  :large(Amount.read(nodes.spelled_text(document.memory, node)) else return :unusable)
}

// Returns a sum at once, if it's all in its tally.
pub inline fn small_sum(document: Document, scope: NodeId, check: Check) -> Fixed? {
  if not check.has_tally() { return none }

  at = try find(document, scope, check)
  tally = document.memory.span(at, sum_size)
  if has_rest(tally) { none } else { small_part(tally) }
}

// It's unusable while any of its terms is.
pub fn Tallies.sum(self, document: Document, scope: NodeId, check: Check) -> Term {
  if not check.has_tally() { return term_at(document, scope) }

  at = find(document, scope, check) else return :small(Fixed { units: 0 })
  @sum_in(document.memory.span(at, sum_size), at)
}

// Adds a value to its scope's sum, or takes it out. Terms aren't remembered, so a value has to be
// taken out before it changes.
pub inline fn Tallies.change_sum(
  edit self,
  edit document: Document,
  scope: NodeId,
  check: Check,
  node: NodeId,
  direction: Direction,
) {
  if not check.has_tally() { return }

  at = find_or_make(edit document, scope, check)
  term = term_at(document, node)
  @change_tally(edit document.memory.span(at, sum_size), at, term, direction)
}

// One sum. Each of these is given its tally's bytes, and where they are in the arena.

// The tally has just these terms in it.
pub spec fn Tallies.has_terms(self, tally: [u8], at: Size, terms: [Term]) -> Bool {
  @stored(tally, at) is some(total)
    and tally.load_le32(sum_terms_at) == terms.size
    and total.value() == terms.sum(term => term.value())
    and total.unusable == terms.count(term => term is :unusable)
}

spec fn Tallies.stored(self, tally: [u8], at: Size) -> Total? {
  if tally.size != sum_size or tally[sum_places_at] >= fixed.max_digits { return none }

  small = Fixed { units: Int.wrap(tally.load_le64(sum_units_at)), places: tally[sum_places_at] }
  if tally[sum_has_rest_at] == 0 { return Total { small } }
  rest = try @rests.get(at)
  Total { small, large: rest.large, unusable: rest.unusable }
}

pub proof fn new_tally_has_no_terms(tallies: Tallies, tally: [u8], at: Size) {
  require tally.size == sum_size, is_zeroed(tally, 0, sum_size)
  claim tallies.has_terms(tally, at, [])
}

fn Tallies.sum_in(self, tally: [u8], at: Size) -> Term {
  claim every terms: List<Term> {
    if @has_terms(tally, at, terms) {
      (result is :unusable) == terms.any(term => term is :unusable)
        and (result is :unusable or result.value() == terms.sum(term => term.value()))
    }
  }

  @total(tally, at).sum()
}

inline fn Tallies.change_tally(
  edit self,
  edit tally: [u8],
  at: Size,
  term: Term,
  direction: Direction,
) {
  // The total is the sum of its terms, whichever have come and gone.
  claim every terms: List<Term> {
    if direction == :entering and (old self).has_terms(old tally, at, terms) {
      @has_terms(tally, at, terms + [term])
    }
  }

  claim every terms: List<Term> {
    every gone, leaving in terms {
      if direction == :leaving and leaving == term and (old self).has_terms(old tally, at, terms) {
        @has_terms(tally, at, terms.without(gone))
      }
    }
  }

  // The last term leaves nothing behind for the next rule that's given these bytes.
  claim if direction == :leaving and (old self).has_terms(old tally, at, [term]) {
    is_zeroed(tally, 0, sum_size)
  }

  claim every other: Size { other == at or @rests.get(other) == (old @rests).get(other) }

  count = u32(Int(tally.load_le32(sum_terms_at)) + direction.sign)
  if count == 0 {
    proof numerals.same_places(0, 0, 0)
    @put_total(edit tally, at, Total {})
  } else {
    @change_total(edit tally, at, term, direction)
  }

  tally.store_le32(sum_terms_at, count)
}

inline fn Tallies.change_total(
  edit self,
  edit tally: [u8],
  at: Size,
  term: Term,
  direction: Direction,
) {
  claim if (old self).stored(old tally, at) is some(before) {
    @stored(tally, at) is some(after)
      and after.value() == before.value() + direction.sign * term.value()
      and after.unusable == before.unusable + direction.sign * Int(term is :unusable)
  }

  claim every other: Size { other == at or @rests.get(other) == (old @rests).get(other) }

  if term is :small(small) {
    part = small_part(tally)
    if (if direction == :entering { part.plus(small) } else { part.minus(small) }) is some(sum) {
      return put_small_part(edit tally, sum)
    }
  }

  @change_rest(edit tally, at, term, direction)
}

fn Tallies.change_rest(edit self, edit tally: [u8], at: Size, term: Term, direction: Direction) {
  var total = @total(tally, at)
  if direction == :entering { total.add(term) } else { total.remove(term) }
  @put_total(edit tally, at, total)
}

fn Tallies.total(self, tally: [u8], at: Size) -> Total {
  claim if @stored(tally, at) is some(total) { result == total }

  small = small_part(tally)
  if not has_rest(tally) { return Total { small } }
  Total { small, large: @rests[at].large, unusable: @rests[at].unusable }
}

fn Tallies.put_total(edit self, edit tally: [u8], at: Size, take total: Total) {
  claim if tally.size == sum_size { @stored(tally, at) == total }
  claim every other: Size { other == at or @rests.get(other) == (old @rests).get(other) }

  put_small_part(edit tally, total.small)
  needs_rest = total.large is not none or total.unusable > 0
  if needs_rest {
    @rests[at] = Rest { large: total.large, unusable: total.unusable }
  } else if has_rest(tally) {
    @rests.swap_remove(at)
  }

  tally[sum_has_rest_at] = u8(Int(needs_rest))
}

inline fn has_rest(tally: [u8]) -> Bool { tally[sum_has_rest_at] != 0 }

inline fn small_part(tally: [u8]) -> Fixed {
  Fixed { units: Int.wrap(tally.load_le64(sum_units_at)), places: tally[sum_places_at] }
}

inline fn put_small_part(edit tally: [u8], sum: Fixed) {
  tally.store_le64(sum_units_at, u64.wrap(sum.units))
  tally[sum_places_at] = u8(sum.places)
}

// This is for a test to see a leak.
pub fn Tallies.count_live(self) -> Int { @rests.size }
