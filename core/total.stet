// The running total of one sum in one scope. It's kept in a machine word for as long as its terms
// allow, and whatever doesn't fit there is kept beside it. Nothing is ever rounded.

import ./fixed { Fixed }
import ./numbers { Amount }
import ./numerals

pub type Term = small(Fixed) | large(Amount) | unusable

pub spec fn Term.value(self) -> Int {
  match self {
    :small(small) => small.value()
    :large(large) => large.value()
    :unusable => 0
  }
}

// The sum is `small` plus `large`. `unusable` counts the terms that can't be added.
pub data Total { small: Fixed = Fixed { units: 0 }, large: Amount? = none, unusable: Size = 0 }

pub spec fn Total.value(self) -> Int {
  @small.value() + if @large is some(large) { large.value() } else { 0 }
}

// It's unusable while any of its terms is.
pub fn Total.sum(self) -> Term {
  claim (result is :unusable) == (@unusable > 0)
  claim result is :unusable or result.value() == @value()

  if @unusable > 0 { return :unusable }
  if @large is none { :small(@small) } else { :large(@amount()) }
}

pub fn Total.add(edit self, term: Term) {
  claim @value() == (old self).value() + term.value()
  claim @unusable == old @unusable + Int(term is :unusable)

  match term {
    :small(small) => if @small.plus(small) is some(sum) {
      @small = sum
    } else {
      @set(@amount().plus(amount_of(small)))
    }
    :large(large) => @large = if @large is some(others) { others.plus(large) } else { large }
    :unusable => @unusable += 1
  }
}

pub fn Total.remove(edit self, term: Term) {
  require term is not :unusable or @unusable > 0
  claim @value() == (old self).value() - term.value()
  claim @unusable == old @unusable - Int(term is :unusable)

  match term {
    :small(small) => if @small.minus(small) is some(sum) {
      @small = sum
    } else {
      @set(@amount().minus(amount_of(small)))
    }
    :large(large) => @set(@amount().minus(large))
    :unusable => @unusable -= 1
  }
}

// Goes back to the machine word if it can, so that one odd term doesn't slow a sum for good.
fn Total.set(edit self, take sum: Amount) {
  claim @value() == sum.value() and @unusable == old @unusable

  text = sum.text()
  if fixed.read(text) is some(small) {
    // Both are what the text spells.
    proof numerals.one_value(text, small.value(), sum.value())
    (@small, @large) = (small, none)
  } else {
    (@small, @large) = (Fixed { units: 0 }, sum)
  }
}

fn Total.amount(self) -> Amount {
  claim result.value() == @value()

  if @large is some(large) { large.plus(amount_of(@small)) } else { amount_of(@small) }
}

fn amount_of(small: Fixed) -> Amount { Amount.of_units(small.units, small.places) }
