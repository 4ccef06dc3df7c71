// The running total of one sum in one scope. It's kept in a machine word for as long as its terms
// allow, and whatever doesn't fit there is kept beside it. Nothing is ever rounded.

import ./checks { Number }
import ./fixed { Fixed }
import ./numbers { Amount }

pub type Term = small(Fixed) | large(Amount) | unusable

// The sum is `small` plus `large`. `unusable` counts the terms that can't be added.
pub data Total { small: Fixed = Fixed { units: 0 }, large: Amount? = none, unusable: Size = 0 }

spec fn Term.amount(self) -> Amount {
  match self {
    :small(small) => amount_of(small)
    :large(large) => large
    :unusable => Amount.zero()
  }
}

// Returns none while there's a term that can't be added.
pub fn Total.number(self) -> Number? {
  if @unusable > 0 { return none }
  if @large is none { :small(@small) } else { :large(@amount().number()) }
}

pub fn Total.add(edit self, term: Term) {
  tested claim @amount().minus(term.amount()).is_same((old self).amount())
  claim @unusable == old @unusable + Int(term is :unusable)

  match term {
    :small(small) => if @small.plus(small) is some(sum) {
      @small = sum
    } else {
      @set(@amount().plus(amount_of(small)))
    }
    :large(large) => @large = if @large is some(others) { others.plus(large) } else { large }
    :unusable => @unusable += 1
  }
}

pub fn Total.remove(edit self, term: Term) {
  require term is not :unusable or @unusable > 0
  tested claim @amount().plus(term.amount()).is_same((old self).amount())
  claim @unusable == old @unusable - Int(term is :unusable)

  match term {
    :small(small) => if @small.minus(small) is some(sum) {
      @small = sum
    } else {
      @set(@amount().minus(amount_of(small)))
    }
    :large(large) => @set(@amount().minus(large))
    :unusable => @unusable -= 1
  }
}

// Goes back to the machine word if it can, so that one odd term doesn't slow a sum for good.
fn Total.set(edit self, take sum: Amount) {
  if Number.of(sum.number()) is :small(small) {
    (@small, @large) = (small, none)
  } else {
    (@small, @large) = (Fixed { units: 0 }, sum)
  }
}

fn Total.amount(self) -> Amount {
  if @large is some(large) { large.plus(amount_of(@small)) } else { amount_of(@small) }
}

fn amount_of(small: Fixed) -> Amount { Amount.of_units(small.units, small.places) }
