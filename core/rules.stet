// What a user declares, and what a rule can find.

import json { Tree }
import ./nodes { Kind }

// A check that's made on each value that matches the pattern `each`, which is called its scope. By
// default that's the whole document.
pub data Rule { name: Text, each: Text = "", check: Check }

// Paths start at the scope, and "" is the scope itself. Only `required` minds a value that's
// missing.
pub type Check =
  | required(path: Text)
  | kind(path: Text, expected: Kind)
  | one_of(path: Text, allowed: List<Tree>)
  | number(path: Text, limits: List<Limit>)
  // Counts a text's characters, a list's items or an object's members.
  | length(path: Text, limits: List<Limit>)
  // These take a pattern, which may reach across many lists.
  | sum(pattern: Text, limits: List<Limit>)
  | count(pattern: Text, limits: List<Limit>)
  // No two matches may be equal. If some are, each of them has an error.
  | unique(pattern: Text)
  // No two matches may be equal at all of these paths. One that lacks any of them is left out.
  | unique_by(pattern: Text, key: List<Text>)
  // Each match of `pattern` is a referrer, and has to equal a match of `targets`, unless it's null.
  | refers(pattern: Text, targets: Text)
  // The same, where a match's key is its values at some paths. One that has a null or nothing at
  // any of them is left out.
  | refers_by(pattern: Text, key: List<Text>, targets: Text, target_key: List<Text>)
  // The function is given the value at each path, or none if it's missing. It returns a message if
  // something is wrong.
  | custom(inputs: List<Text>, judge: fn([Tree?]) -> Text?)

// Each bound is a number, such as "99.95", or the path of one in the scope, such as "/total".
pub type Limit = at_least(Text) | at_most(Text) | more_than(Text) | less_than(Text) | exactly(Text)

// A problem's Limit is the one that was broken, with its bound as a number.
pub type Problem =
  | missing
  | wrong_kind(expected: Kind)
  | not_allowed
  | too_many_digits
  | wrong_number(Limit)
  | has_no_length
  | wrong_length(Limit)
  | wrong_sum(sum: Text, limit: Limit)
  | wrong_count(count: Size, limit: Limit)
  | duplicate
  | no_target
  | custom(message: Text)

pub fn Limit.bound(self) -> Str {
  match self {
    :at_least(bound) | :at_most(bound) | :more_than(bound) | :less_than(bound) | :exactly(bound) =>
      bound
  }
}

pub fn Limit.with_bound(self, take bound: Text) -> Limit {
  match self {
    :at_least(_) => :at_least(bound)
    :at_most(_) => :at_most(bound)
    :more_than(_) => :more_than(bound)
    :less_than(_) => :less_than(bound)
    :exactly(_) => :exactly(bound)
  }
}

pub Limit is Shown {
  fn text(self) -> Text {
    match self {
      :at_least(bound) => "at least {bound}"
      :at_most(bound) => "at most {bound}"
      :more_than(bound) => "more than {bound}"
      :less_than(bound) => "less than {bound}"
      :exactly(bound) => "exactly {bound}"
    }
  }
}

pub Problem is Shown {
  fn text(self) -> Text {
    match self {
      :missing => "is required"
      :wrong_kind(expected) => "must be {expected.description}"
      :not_allowed => "isn't one of the allowed values"
      :too_many_digits => "has too many digits"
      :wrong_number(limit) => "must be {limit}"
      :has_no_length => "must be text, a list or an object"
      :wrong_length(limit) => "must have a length of {limit}"
      :wrong_sum(sum, limit) => "adds up to {sum}, but must add up to {limit}"
      :wrong_count(count, limit) => "has {count}, but must have {limit}"
      :duplicate => "isn't unique"
      :no_target => "refers to nothing"
      :custom(message) => message
    }
  }
}
