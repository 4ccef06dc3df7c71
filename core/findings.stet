// What a rule found at a site. The usual kinds are kept as numbers, and only written out for a
// report.

import ./checks { Suffix, at_the_site }
import ./fixed { Fixed }
import ./numerals
import ./rules { Limit, Problem }

pub table Relation | allowed: u8 {
  // There's a bit each for a number that's below, at and above the bound.
  less_than        | 0b001
  at_most          | 0b011
  exactly          | 0b010
  at_least         | 0b110
  more_than        | 0b100
}

pub table relation_of(limit: Limit) -> Relation {
  :less_than(_) => :less_than
  :at_most(_)   => :at_most
  :exactly(_)   => :exactly
  :at_least(_)  => :at_least
  :more_than(_) => :more_than
}

// What a limit means.
pub spec fn Relation.holds(self, number: Int, bound: Int) -> Bool {
  match self {
    :less_than => number < bound
    :at_most => number <= bound
    :exactly => number == bound
    :at_least => number >= bound
    :more_than => number > bound
  }
}

pub inline fn Relation.is_met(self, number: Fixed, bound: Fixed) -> Bool {
  claim result == @holds(number.value(), bound.value())

  @allows(number.compare(bound))
}

// `comparison` is -1, 0 or 1, as the number is below, at or above the bound.
pub inline fn Relation.allows(self, comparison: Int) -> Bool {
  @allowed >> (comparison + 1) & 1 != 0
}

pub fn Relation.limit(self, take bound: Text) -> Limit {
  match self {
    :less_than => :less_than(bound)
    :at_most => :at_most(bound)
    :exactly => :exactly(bound)
    :at_least => :at_least(bound)
    :more_than => :more_than(bound)
  }
}

// What a limit was on.
pub type Measure = number | length | sum | count

// Both numbers are reduced. `amount` is 0 unless the problem says what it is.
data Breach { measure: Measure, relation: Relation, amount: Fixed, bound: Fixed }

type Fault = breach(Breach) | other(Problem)

// The suffix starts at the node where the rule was evaluated, since a missing value has no node.
pub type Finding { pub readonly suffix: Suffix, fault: Fault }
  claim @fault is not :breach(breach) or breach.is_reduced()

spec fn Breach.is_reduced(self) -> Bool {
  @bound.is_reduced() and match @measure {
    :number | :length => @amount == Fixed { units: 0 }
    :sum => @amount.is_reduced()
    :count => @amount.places == 0
  }
}

pub inline fn Finding.of(take problem: Problem, suffix: Suffix = at_the_site) -> Finding {
  Finding { suffix, fault: :other(problem) }
}

pub fn Finding.of_breach(
  measure: Measure,
  amount: Fixed,
  relation: Relation,
  bound: Fixed,
  suffix: Suffix,
) -> Finding {
  claim result.suffix == suffix
  claim if measure == :sum { result.shows_sum(amount.value()) }

  shown = match measure {
    :number | :length => Fixed { units: 0 }
    :sum => amount.reduced()
    :count => Fixed { units: amount.units }
  }

  Finding {
    suffix,
    fault: :breach(Breach { measure, relation, amount: shown, bound: bound.reduced() }),
  }
}

// Says that its problem is a wrong sum, and gives the sum as this.
pub spec fn Finding.shows_sum(self, value: Int) -> Bool {
  match @fault {
    :other(problem) => problem is :wrong_sum(sum, _) and numerals.spells(sum, value)
    :breach(breach) => breach.measure == :sum and breach.amount.value() == value
  }
}

pub spec fn Finding.is_unusable_number(self) -> Bool {
  @fault is :other(:wrong_kind(:number) | :too_many_digits)
}

pub inline fn Finding.problem(self) -> Problem {
  claim every value: numerals.Value {
    if @shows_sum(value.units) {
      result is :wrong_sum(sum, _) and numerals.spells(sum, value.units)
    }
  }

  match @fault {
    :other(problem) => problem
    :breach(breach) =>
      breach_problem(breach.measure, breach.amount, breach.relation.limit(breach.bound.text()))
  }
}

pub inline fn breach_problem(measure: Measure, amount: Fixed, take limit: Limit) -> Problem {
  match measure {
    :number => :wrong_number(limit)
    :length => :wrong_length(limit)
    :sum => :wrong_sum(amount.text(), limit)
    :count => :wrong_count(amount.units, limit)
  }
}

// The same problem can be kept either way, as when a bound goes from 100 to 1e2.
pub fn Finding.is_same(self, other: Finding) -> Bool {
  claim if @problem() returns mine and other.problem() returns theirs {
    result == (@suffix == other.suffix and mine == theirs)
  }

  if @suffix != other.suffix { return false }
  match (@fault, other.fault) {
    (:breach(a), :breach(b)) => {
      proof {
        fixed.reduced_texts_are_unique(a.bound, b.bound)
        fixed.reduced_texts_are_unique(a.amount, b.amount)
      }

      a == b
    }
    (:other(a), :other(b)) => a == b
    else => @problem() == other.problem()
  }
}
