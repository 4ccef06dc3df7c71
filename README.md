# revalidate

This package keeps a large JSON document's errors current while it's being edited. It's for an editor
that can't check the whole document again after every keystroke. You declare rules over path patterns,
such as limits, unique keys, totals and references. After each insertion, removal, replacement or move,
only the rules whose inputs changed are evaluated again, and you're told which errors appeared and
which cleared.

## Getting started

Make a program, and add the package to it.

```sh
stet new orders tool empty
cd orders
stet add PATH/TO/THIS/FOLDER local/revalidate
```

Put this in src/main.stet.

```stet
import json
import local/revalidate { Rule, Validator }

fn main() {
  rules: List<Rule> = [
    Rule { name: "price", each: "/lines/*", check: :number("/price", [:at_least("0")]) },
    Rule { name: "sku", check: :unique("/lines/*/sku") },
    Rule { name: "total", check: :sum("/lines/*/price", [:exactly("/total")]) },
  ]

  document = json.parse(`{"total": 5, "lines": [{"sku": "tea", "price": -5}]}`).tree()
  var validator = Validator.new(rules, document)

  changes = validator.insert("/lines/0", json.parse(`{"sku": "jam", "price": 10}`).tree())
  for error in changes.cleared { Console.print("cleared: {error}") }
  for error in changes.appeared { Console.print("appeared: {error}") }
  for error in validator.errors() { Console.print("now: {error}") }
}
```

Then `stet run` prints this.

```text
cleared: the document adds up to -5, but must add up to exactly 5 (total)
now: /lines/1/price must be at least 0 (price)
```

The price's error moved from line 0 to line 1, and wasn't reported again.

In this package's own folder, `stet run demo/main.stet` runs a longer example. `stet test` runs the
tests, and `stet test --scripts` also runs the scripts in test/, which try large documents.
`stet prove` checks the proofs.

## Rules

A path is a JSON Pointer, such as `/orders/3/total`, and `""` is the whole document. In a pattern, a
step of `*` matches each item of a list or member of an object. Write `~0`, `~1` and, in a rule,
`~2` for a `~`, a `/` and a `*` in a name.

A rule's check is made on every value that matches `each`, which is called the scope. By default
that's the whole document. The paths and patterns in a check start at the scope.

| Check | What it asks | Where its error is |
|-|-|-|
| `:required(path)` | There's a value. No other check minds one that's missing. | The path |
| `:kind(path, kind)` | It's `:null`, `:bool`, `:number`, `:text`, `:list` or `:object`. | The path |
| `:one_of(path, values)` | It equals one of these. | The path |
| `:number(path, limits)` | It's a number within the limits. | The path |
| `:length(path, limits)` | Its characters, items or members are within the limits. | The path |
| `:sum(pattern, limits)` | The matches add up to within the limits. | The scope |
| `:count(pattern, limits)` | The number of matches is within the limits. | The scope |
| `:unique(pattern)` | No two matches are equal. | Each duplicate |
| `:unique_by(pattern, paths)` | No two matches are equal at all of these paths. | Each duplicate |
| `:refers(pattern, targets)` | Each match equals some match of `targets`. | Each that doesn't |
| `:refers_by(pattern, paths, targets, paths)` | The same, comparing each one's values at its paths, in order. | Each that doesn't |
| `:custom(paths, judge)` | Your `fn([json.Tree?]) -> Text?`, given those values, returns no message. | The scope |

A limit is `:at_least`, `:at_most`, `:more_than`, `:less_than` or `:exactly`. Its bound is a number,
as in `:at_most("99.95")`, or the path of one in the scope, as in `:at_most("/stock")`. Numbers are
exact decimals, so 0.1 and 0.2 add up to 0.3, and 1 equals 1.0.

A pattern may cross any number of lists. So `:unique("/orders/*/lines/*/sku")` looks across all the
orders, and `each: "/orders/*"` with `:unique("/lines/*/sku")` looks within each one.

In a reference rule, such as `:refers("/orders/*/lines/*/sku", "/products/*/sku")`, a match of the
first pattern is a *referrer*, and one of the second is a *target*. A referrer "refers to nothing" if
no target in its scope has its key. Errors appear on all of a key's referrers when it loses its last
target, and clear when it gains its first. A key that's null, or has a null or nothing at one of its
paths, is no key: that referrer has no error, and that target serves nobody.

## Calls

| Call | What it does |
|-|-|
| `Validator.new(rules, tree)` | Copies a document in and validates it. A malformed rule fails with `BadRule`. |
| `insert(path, tree)` | Inserts a list's item or adds an object's member. A last step of `-` appends to a list. |
| `remove(path)` | Removes an item or a member. |
| `replace(path, tree)` | Replaces a value. Only the parts that differ count as changed. |
| `move(path, position)` | Moves a list's item, so that it has that position afterward: from 0 to one less than the list's size. |
| `errors()`, `error_count()` | The current errors, or how many there are. |
| `error(id)` | One error with the path that it has now, or none if it has cleared. |
| `targets_of(path)` | The targets of the referrer that's there, for "go to". |
| `referrers_of(path)` | The referrers of the target that's there, for "where is this used?". |
| `get(path)` | A copy of a value. |
| `path_of(steps)`, `steps_of(path)` | Join and split a path. Use them for names that come from data. |

An edit returns `Changes { appeared, cleared, evaluations }`, or fails with a `Refusal` and changes
nothing. An `Error` has an `id`, its `rule`'s name, a `path` and a `problem`. One that cleared has
its path from before the edit. Paths shift without being reported, so keep errors by their ids, and
ask `error(id)` for the path when you show one.

A move is quiet. The errors of the item, and of those that it passes, go with their items and keep
their ids, and nothing is evaluated or reported. The exceptions are the rules that depend on the
order: one that names a position that the move shifts, and one that reads the whole list, as a
`:custom` rule on it does. A move is refused as a removal would be, and also for an `:object_member`
or a position that's `:outside_list`.

`errors()` goes through the scopes in the document's order, and through each one's rules in yours.
So a rule on the whole document has its error first, even if that's about the last member. A
duplicate, a referrer, or a term that can't be added, is listed where that item is.

`targets_of` and `referrers_of` return a `Link { rule, path }` for each one, over all reference rules,
in the document's order and then the rules'. There are none for a value that hasn't that role, or has
no key. A path that's malformed or isn't in the document fails with a `Refusal`.

Lists and objects can be nested 1,000 deep.

## What to watch for

**A wrong document can look valid,** so try each rule on a document that should fail it.
- A limit whose bound is missing or misspelled doesn't apply. Add a `:required` rule for the bound.
- A bound is looked for only inside the scope, so under `each: "/lines/*"`, `/stock` is the line's.
  Choose a scope that holds both values, or compare them in a `:custom` rule on one that does.
- A rule whose pattern matches nothing checks nothing. The whole document is `""`, and `/` is a
  member with an empty name. `/lines/*` matches nothing once that list has become a text, so add
  `:required` and `:kind` rules for the list.
- An item that lacks a part of its key isn't checked by that rule. Add a `:required` rule for each
  part, and under a reference rule a `:kind` rule too, since a null part counts as missing there.

**Duplicates.**
- Two nulls are duplicates. If a unique member is optional, leave it out and don't set it to null.
- Two Unicode spellings of "é", as one code point and as `e` with an accent, aren't duplicates.
  Normalize text, to NFC for example, before it goes in.

**Ids.**
- Replacing a whole list doesn't follow items that have shifted, so their errors get new ids. To keep
  the ids, use `insert`, `remove` and `move`.
- A copy of a validator gives out the same ids as its original. After an undo that goes back to a
  copy, an id that you've seen may name another error. Forget your ids then and call `errors()` again,
  or undo by making the opposite edit.

**Sizes.**
- Objects cost more from their 65th member on, even if all have the same names. 100,000 with 65
  members took four times as long to load as ones with 64, and 600 MB more. If you have many, group
  their members into smaller objects.
- A key of over 1 GiB as JSON ends the program, and so does such a value under `:one_of`. Use small
  values such as ids for keys, and limit the size of what you accept before it goes in.

## Speed

An edit takes time for the value that it adds, removes or replaces, and for the rules that read it.
The size of the list that it's in adds only a logarithm. But `:one_of`, `:custom`, and uniqueness and
reference rules read the whole of each value that they name, so point them at small ones. And a rule
that names a position, as in `/sheets/0/rows/*`, starts afresh whenever another item shifts into it.

Apart from such rules, a move takes no time for the size of its item, or for how far it goes. In
test/moves.stet, one across 100,000 orders takes about 0.25 µs.

A key's referrers are only visited when it loses its last target or gains its first, and a question
takes time for its answer. test/references.stet has 500,000 referrers and 5,000 targets. They load in
about 0.4 s, and adding or removing a spare target for a key with 100,000 referrers takes under 1 µs.
Allow about 60 bytes for each referrer or target, and 300 for each different key in a scope.

`errors()` takes time for the errors that there are now, however many have cleared. Names of the same
length are about equally quick, wherever they differ. When each rule has a scope of its own, making a
validator takes time and memory in proportion to the number of rules: in test/totals.stet, 16,000
sheets with a sum each load in about 0.04 s and under 100 MB.

bench/main.stet times a session over a book of 100,000 orders (2.6 million values) under 13 rules,
with about 3,000 errors standing. On one core of a busy machine:

| | In all | Each |
|-|-|-|
| Load and validate it | 0.28 s | 0.1 µs a value |
| 500,000 edits, and their reports | 0.65 s | 1.3 µs |
| 100 lists of all the errors | 0.16 s | 0.5 µs an error |

The validator takes about 70 MB for that book, and doesn't need the json.Tree once it's loaded.
Memory that an edit frees is used again, but most of it isn't given back until the validator goes.

Numbers are quickest when they have at most 18 digits and no exponent, and objects when many have the
same names. Others give the same answers more slowly, and bench/unusual.stet times some. Making a
validator takes about 6 µs however small the document is.

## What's proved, and what's only tested

**That the errors as a whole are right, and that an edit changes the document as you asked, are only
tested.** The proofs cover an edit's report, and many of the steps that find errors. They're about the
code that you run, but none says that a call doesn't panic.

### Proved of every edit
- An edit reports each error that it added or took out, once, and no other. An error that stays keeps
  its id and its problem, and a new one gets an id that nothing has had. `error(id)` and
  `error_count()` agree with that. The paths, the rule names, a report's problems and its order, and
  the list from `errors()` are only tested.
- A refused edit changes neither the document nor its errors. Which edits are refused is only tested.
- `evaluations` is never less than the number of checks that were run in full. That leaves out the
  work of comparing keys, under uniqueness and reference rules.

### Proved of single steps
**That an edit takes these steps, gives them the right values, uses their answers and leaves their
memory alone is only tested.** A *small* number here is one that fits in a machine word, as most do
that have up to 18 digits and no exponent.

- Of the rules that are found to read a changed value, just those that read the part that changed are
  picked to be evaluated. Evaluating them leaves every other error alone, and also one that's found
  again. Finding those rules, evaluating each only once, clearing a mended error and keeping quiet
  about a shifted one are only tested.
- A small number meets small bounds exactly when their values say so, and the quick way of checking a
  common rule passes only what the full rule would. Other comparisons, counts and the other checks
  are only tested.
- A total of any size is exactly the sum of the terms that were added and not removed. It isn't judged
  while a term can't be added, and a wrong sum's error shows it.
- An item is a duplicate exactly when another has been given the same key. Two texts, small numbers,
  booleans or nulls are the same key exactly when they're equal, and a key's parts can't run together.
  Other kinds of key, and keeping scopes apart, are only tested.
- Among the keys that were found, a referrer refers to nothing exactly when no target has its key, and
  a spare target disturbs no referrer. The lists of targets and of referrers agree with that and with
  each other. Finding the keys, and the paths that you're given, are only tested.
- In a list or an object of over 64, inserting or removing keeps the others in order. A move works out
  the order that a removal and an insertion would, and moving back restores it. Storing the order of a
  shorter one is only tested.
- Rules that share a scope get separate memory for their totals, counts and keys, and a scope has
  enough wherever it shifts to. Taking out a sum's last term, or a uniqueness rule's last item, leaves
  that memory blank for the next rule. That a count does so too, and that a rule stays inside its
  memory, are only tested.
- The table of errors never has more than four entries for each current error, plus 16, however many
  have cleared.

Some of those proofs rest on rules that are checked on every call, and panic if they're broken. For
example, a rule has at most one error in a place, and an edit doesn't clear an error that it made.

### Tested
- After each of many random edits under random rules, the document, the errors, the report, any
  refusal, the answers about references and the number of evaluations have to match a separate
  validation of the whole document (tests/model.tests).
- Every answer, down to the ids of errors, has to match a slow and simple validator's (tests/plain/).
- Random edits mustn't leak memory, overrun it or use it once it's freed (revalidate.tests).
- No speed is proved. The scripts in test/ check that edits, moves, questions and listings stay quick
  in large documents, and so do colliding keys, look-alike names and many thousands of totals.
