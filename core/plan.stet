// Turns a rule into the form that's evaluated, and refuses one that's malformed.

import decimal { Unbounded }
import json { Tree }
import ./nodes { Kind }
import ./numbers
import ./pointer { PatternStep }
import ./rules { Check, Limit, Rule }

// `items` leads from the scope to the values that are tallied, or the referrers, if there are any.
pub data Plan { name: Text, scope: List<PatternStep>, items: List<PatternStep>, test: Test }

pub type Test =
  | required(Field)
  | kind(Field, Kind)
  | one_of(Field, Set<Text>)
  | number(Field, List<Bound>)
  | length(Field, List<Bound>)
  | sum(List<Bound>)
  | count(List<Bound>)
  | unique(List<Field>)
  | reference(key: List<Field>, targets: List<PatternStep>, target_key: List<Field>)
  | custom(List<Field>, fn([Tree?]) -> Text?)

// One value that a rule reads. Its path starts at the place where the rule is evaluated.
pub data Field { steps: List<Text> }

pub fn Field.pattern(self) -> List<PatternStep> { @steps.map(name => PatternStep.named(name)) }

pub data Bound { limit: Limit, source: BoundSource }
pub type BoundSource = constant(Unbounded) | field(Field)

pub data BadRule { rule: Text, mistake: Mistake }

pub type Mistake =
  | malformed_pattern(Text)
  | wildcard_in_path(Text)
  | malformed_bound(Text)
  | no_wildcard(Text)
  | empty_key
  | unequal_keys

pub BadRule is Shown {
  fn text(self) -> Text {
    reason = match @mistake {
      :malformed_pattern(text) => "\"{text}\" isn't a path or a pattern, such as /orders/*/id"
      :wildcard_in_path(text) => "\"{text}\" has to name one value, so move its * into `each`"
      :malformed_bound(text) => "the bound \"{text}\" is neither a number nor a path"
      :no_wildcard(text) => "\"{text}\" has no *, so it could never match a duplicate"
      :empty_key => "the key needs at least one path"
      :unequal_keys => "the referrers' key and the targets' need the same number of paths"
    }

    "rule \"{@rule}\": {reason}"
  }
}

pub fn compile(rule: Rule) -> Plan fails BadRule {
  plan_for(rule) catch mistake { fail BadRule { rule: rule.name, mistake } }
}

fn plan_for(rule: Rule) -> Plan fails Mistake {
  items = match rule.check {
    :sum(text, _) | :count(text, _) | :refers(text, _) | :refers_by(text, _, _, _) => pattern(text)
    :unique(text) | :unique_by(text, _) => pattern_for_many(text)
    :required(_) | :kind(_, _) | :one_of(_, _) | :number(_, _) | :length(_, _) | :custom(_, _) => []
  }

  Plan { name: rule.name, scope: pattern(rule.each), items, test: test_for(rule.check) }
}

fn test_for(check: Check) -> Test fails Mistake {
  match check {
    :required(path) => :required(field(path))
    :kind(path, expected) => :kind(field(path), expected)
    :one_of(path, allowed) => :one_of(field(path), Set.of(allowed.map(value => canonical(value))))
    :number(path, limits) => :number(field(path), limits.map(limit => bound(limit)))
    :length(path, limits) => :length(field(path), limits.map(limit => bound(limit)))
    :sum(_, limits) => :sum(limits.map(limit => bound(limit)))
    :count(_, limits) => :count(limits.map(limit => bound(limit)))
    :unique(_) => :unique([field("")])
    :unique_by(_, paths) => :unique(key(paths))
    :refers(_, targets) => :reference([field("")], pattern(targets), [field("")])
    :refers_by(_, paths, targets, target_paths) => {
      test = Test.reference(key(paths), pattern(targets), key(target_paths))
      if paths.size != target_paths.size { fail :unequal_keys }
      test
    }
    :custom(inputs, judge) => :custom(inputs.map(path => field(path)), judge)
  }
}

fn pattern(text: Str) -> List<PatternStep> fails Mistake {
  pointer.parse_pattern(text) else fail :malformed_pattern(text)
}

fn pattern_for_many(text: Str) -> List<PatternStep> fails Mistake {
  steps = pattern(text)
  if not steps.has(:wildcard) { fail :no_wildcard(text) }
  steps
}

fn field(path: Str) -> Field fails Mistake {
  var steps = List<Text>()
  for step in pattern(path) {
    :named(name) = step else fail :wildcard_in_path(path)
    steps.push(name)
  }

  Field { steps }
}

fn key(paths: [Text]) -> List<Field> fails Mistake {
  if paths.is_empty() { fail :empty_key }
  paths.map(path => field(path))
}

fn bound(limit: Limit) -> Bound fails Mistake {
  text = limit.bound()
  if text.starts_with("/") { return Bound { limit, source: :field(field(text)) } }

  Bound { limit, source: :constant(numbers.read(text) else fail :malformed_bound(text)) }
}

// Returns the same text for equal values, however their numbers are spelled and their members are
// ordered.
pub fn canonical(value: Tree) -> Text {
  json.normalize(value.json()) catch _ { panic("a value that's compared is under 1 GiB of JSON") }
}
