// Quick tests that a rule is met, for the usual rules on the usual values. A shortcut never finds
// an error: when it can't say that all is well, the rule is evaluated in full.

import ./checks { Bound, Check, Route, Test }
import ./document { Document }
import ./findings { Relation }
import ./fixed { Fixed, Places }
import ./nodes { NodeId }
import ./numerals { value_of }
import ./symbols { Symbol }
import ./tallies

// A Symbol names a member of the scope.
pub type Shortcut =
  | unavailable
  | has(Symbol)
  | number_within(Symbol, Ranges)
  | count_within(Ranges)
  | sum_within(Ranges)
  | sum_against(Symbol, Relation)

// For each number of places, the least and the most units that meet some constant limits.
pub type Ranges { by_places: [(Int, Int); fixed.max_digits] }

// Says that a shortcut was made from a test.
pub spec fn Shortcut.stands_for(self, test: Test) -> Bool {
  match self {
    :unavailable => true
    :has(symbol) => test is :required(route) and route.steps == [symbol]
    :number_within(symbol, ranges) =>
      test is :number(route, bounds) and route.steps == [symbol] and ranges.keeps_to(bounds)
    :count_within(ranges) => test is :count(bounds) and ranges.keeps_to(bounds)
    :sum_within(ranges) => test is :sum(bounds) and ranges.keeps_to(bounds)
    :sum_against(symbol, relation) => test is :sum([bound])
      and bound.relation == relation
      and bound.source is :field(route)
      and route.steps == [symbol]
  }
}

// Each number in the ranges meets all of the bounds.
spec fn Ranges.keeps_to(self, bounds: [Bound]) -> Bool {
  every bound in bounds {
    bound.source is :constant(:small(threshold)) and every number: Fixed {
      if is_within(@by_places[number.places], number.units) {
        bound.relation.holds(number.value(), threshold.value())
      }
    }
  }
}

spec fn is_within(range: (Int, Int), units: Int) -> Bool { range.0 <= units <= range.1 }

pub fn shortcut_for(test: Test) -> Shortcut {
  claim result.stands_for(test)

  found: Shortcut? = match test {
    :required(Route { steps: [symbol], .. }) => :has(symbol)
    :number(Route { steps: [symbol], .. }, bounds) =>
      Ranges.of(bounds).map(ranges => Shortcut.number_within(symbol, ranges))
    :count(bounds) => Ranges.of(bounds).map(ranges => Shortcut.count_within(ranges))
    :sum([Bound { relation, source: :field(Route { steps: [symbol], .. }) }]) =>
      :sum_against(symbol, relation)
    :sum(bounds) => Ranges.of(bounds).map(ranges => Shortcut.sum_within(ranges))
    else => none
  }

  found else :unavailable
}

pub inline fn surely_passes(document: Document, scope: NodeId, check: Check) -> Bool {
  match check.shortcut {
    :unavailable => false
    :has(symbol) => document.member(scope, symbol) is not none
    :number_within(symbol, ranges) => {
      node = document.member(scope, symbol) else return true
      document.value(node).fixed() is some(number) and ranges.has(number)
    }
    :count_within(ranges) => ranges.has(Fixed { units: tallies.count(document, scope, check) })
    :sum_within(ranges) =>
      tallies.small_sum(document, scope, check) is some(sum) and ranges.has(sum)
    :sum_against(symbol, relation) => {
      sum = tallies.small_sum(document, scope, check) else return false
      node = document.member(scope, symbol) else return true
      document.value(node).fixed() is some(bound) and relation.is_met(sum, bound)
    }
  }
}

inline fn Ranges.has(self, number: Fixed) -> Bool {
  (least, most) = @by_places[number.places]
  least <= number.units <= most
}

// Returns none unless every bound is a small constant.
fn Ranges.of(bounds: [Bound]) -> Ranges? {
  claim if result is some(ranges) { ranges.keeps_to(bounds) }

  var by_places = [(Int.min_value(), Int.max_value()); fixed.max_digits]
  for bound in bounds {
    :constant(:small(threshold)) = bound.source else return none
    spec before = by_places
    for places in 0..fixed.max_digits {
      invariant every number: Fixed {
        if number.places < places and is_within(by_places[number.places], number.units) {
          is_within(before[number.places], number.units)
            and bound.relation.holds(number.value(), threshold.value())
        }
      }

      by_places[places] = narrowed(by_places[places], bound.relation, threshold, places)
    }
  }

  Ranges { by_places }
}

fn narrowed(range: (Int, Int), relation: Relation, threshold: Fixed, places: Places) -> (Int, Int) {
  claim every units: Int {
    is_within(result, units)
      == (is_within(range, units) and relation.holds(value_of(units, places), threshold.value()))
  }

  (below, above) = units_around(threshold, places)
  var least = i128(range.0), most = i128(range.1)
  match relation {
    :less_than => most = min(most, above - 1)
    :at_most => most = min(most, below)
    :exactly => (least, most) = (max(least, above), min(most, below))
    :at_least => least = max(least, above)
    :more_than => least = max(least, below + 1)
  }

  if least > most { (1, 0) } else { (Int(least), Int(most)) }
}

// Returns a number's units at other places, rounded down and rounded up.
inline fn units_around(number: Fixed, places: Places) -> (i128, i128) {
  claim every units: Int {
    (value_of(units, places) <= number.value()) == (units <= result.0)
      and (value_of(units, places) >= number.value()) == (units >= result.1)
  }

  proof fixed.table_has_powers()
  if places >= number.places {
    scaled = i128(number.units) * i128(fixed.powers_of_ten[places - number.places])
    prove every units: Int {
      (value_of(units, places) <= number.value()) == (units <= scaled)
        and (value_of(units, places) >= number.value()) == (units >= scaled)
    } by {
      numerals.more_places(number.units, number.places, places - number.places)
      numerals.same_places(units, scaled, places)
    }

    return (scaled, scaled)
  }

  divisor = fixed.powers_of_ten[number.places - places]
  below = number.units.floor_div(divisor)
  above = below + Int(number.units % divisor != 0)
  prove every units: Int {
    (value_of(units, places) <= number.value()) == (units <= below)
      and (value_of(units, places) >= number.value()) == (units >= above)
  } by {
    numerals.more_places(units, places, number.places - places)
    numerals.same_places(units * divisor, number.units, number.places)
  }

  (below, above)
}
