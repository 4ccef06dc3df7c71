# revalidate

Keeps a large JSON document's errors current while it's being edited. You declare rules over path
patterns. After each insertion, removal, replacement or move, only the rules whose inputs changed are
evaluated again, and you're told which errors appeared and which cleared.

Add it with `stet add PATH/TO/THIS/FOLDER local/revalidate`.

```stet
import json
import local/revalidate { Rule, Validator }

fn main() {
  rules: List<Rule> = [
    Rule { name: "price", each: "/lines/*", check: :number("/price", [:at_least("0")]) },
    Rule { name: "sku", check: :unique("/lines/*/sku") },
    Rule { name: "total", check: :sum("/lines/*/price", [:exactly("/total")]) },
  ]

  document = json.parse(`{"total": 5, "lines": [{"sku": "tea", "price": -5}]}`).tree()
  var validator = Validator.new(rules, document)

  changes = validator.insert("/lines/0", json.parse(`{"sku": "jam", "price": 10}`).tree())
  for error in changes.cleared { Console.print("cleared: {error}") }
  for error in changes.appeared { Console.print("appeared: {error}") }
  for error in validator.errors() { Console.print("now: {error}") }
}
```
```text
cleared: the document adds up to -5, but must add up to exactly 5 (total)
now: /lines/1/price must be at least 0 (price)
```

The price's error moved from line 0 to line 1, and wasn't reported again. demo/main.stet is a longer
example.

## Rules

A path is a JSON Pointer, such as `/orders/3/total`, and `""` is the whole document. In a pattern, a
step of `*` matches each item of a list or member of an object. Write `~0`, `~1` and, in a rule,
`~2` for a `~`, a `/` and a `*` in a name.

A rule's check is made on every value that matches `each`, which is called the scope. By default
that's the whole document. The paths and patterns in a check start at the scope.

| Check | What it asks | Where its error is |
|-|-|-|
| `:required(path)` | There's a value. No other check minds one that's missing. | The path |
| `:kind(path, kind)` | It's `:null`, `:bool`, `:number`, `:text`, `:list` or `:object`. | The path |
| `:one_of(path, values)` | It equals one of these. | The path |
| `:number(path, limits)` | It's a number within the limits. | The path |
| `:length(path, limits)` | Its characters, items or members are within the limits. | The path |
| `:sum(pattern, limits)` | The matches add up to within the limits. | The scope |
| `:count(pattern, limits)` | The number of matches is within the limits. | The scope |
| `:unique(pattern)` | No two matches are equal. | Each duplicate |
| `:unique_by(pattern, paths)` | No two matches are equal at all of these paths. | Each duplicate |
| `:refers(pattern, targets)` | Each match equals some match of `targets`. | Each that doesn't |
| `:refers_by(pattern, paths, targets, paths)` | The same, comparing each one's values at its paths, in order. | Each that doesn't |
| `:custom(paths, judge)` | Your `fn([json.Tree?]) -> Text?`, given those values, returns no message. | The scope |

A limit is `:at_least`, `:at_most`, `:more_than`, `:less_than` or `:exactly`. Its bound is a number,
as in `:at_most("99.95")`, or the path of one in the scope, as in `:at_most("/stock")`. Numbers are
exact decimals, so 0.1 and 0.2 add up to 0.3, and 1 equals 1.0.

A pattern may cross any number of lists. So `:unique("/orders/*/lines/*/sku")` looks across all the
orders, and `each: "/orders/*"` with `:unique("/lines/*/sku")` looks within each one.

In a reference rule, such as `:refers("/orders/*/lines/*/sku", "/products/*/sku")`, a match of the
first pattern is a *referrer*, and one of the second is a *target*. A referrer "refers to nothing" if
no target in its scope has its key. Errors appear on all of a key's referrers when it loses its last
target, and clear when it gains its first. A key that's null, or has a null or nothing at one of its
paths, is no key: that referrer has no error, and that target serves nobody.

## Calls

| Call | What it does |
|-|-|
| `Validator.new(rules, tree)` | Copies a document in and validates it. A malformed rule fails with `BadRule`. |
| `insert(path, tree)` | Inserts a list's item or adds an object's member. A last step of `-` appends to a list. |
| `remove(path)` | Removes an item or a member. |
| `replace(path, tree)` | Replaces a value. Only the parts that differ count as changed. |
| `move(path, position)` | Moves a list's item, so that it has that position afterward: from 0 to one less than the list's size. |
| `errors()`, `error_count()` | The current errors, or how many there are. |
| `error(id)` | One error with the path that it has now, or none if it has cleared. |
| `targets_of(path)` | The targets of the referrer that's there, for "go to". |
| `referrers_of(path)` | The referrers of the target that's there, for "where is this used?". |
| `get(path)` | A copy of a value. |
| `path_of(steps)`, `steps_of(path)` | Join and split a path. Use them for names that come from data. |

An edit returns `Changes { appeared, cleared, evaluations }`, or fails with a `Refusal` and changes
nothing. An `Error` has an `id`, its `rule`'s name, a `path` and a `problem`. One that cleared has
its path from before the edit. Paths shift without being reported, so keep errors by their ids, and
ask `error(id)` for the path when you show one.

A move is quiet. The errors of the item, and of those that it passes, go with their items and keep
their ids, and nothing is evaluated or reported. The exceptions are the rules that depend on the
order: one that names a position that the move shifts, and one that reads the whole list, as a
`:custom` rule on it does. A move is refused as a removal would be, and also for an `:object_member`
or a position that's `:outside_list`.

`errors()` goes through the scopes in the document's order, and through each one's rules in yours.
So a rule on the whole document has its error first, even if that's about the last member. A
duplicate, a referrer, or a term that can't be added, is listed where that item is.

`targets_of` and `referrers_of` return a `Link { rule, path }` for each one, over all reference rules,
in the document's order and then the rules'. There are none for a value that hasn't that role, or has
no key. A path that's malformed or isn't in the document fails with a `Refusal`.

Lists and objects can be nested 1,000 deep.

## What to watch for

**A wrong document can look valid,** so try each rule on a document that should fail it.
- A limit whose bound is missing or misspelled doesn't apply. Add a `:required` rule for the bound.
- A bound is looked for only inside the scope, so under `each: "/lines/*"`, `/stock` is the line's.
  Choose a scope that holds both values, or compare them in a `:custom` rule on one that does.
- A rule whose pattern matches nothing checks nothing. The whole document is `""`, and `/` is a
  member with an empty name. `/lines/*` matches nothing once that list has become a text, so add
  `:required` and `:kind` rules for the list.
- An item that lacks a part of its key isn't checked by that rule. Add a `:required` rule for each
  part, and under a reference rule a `:kind` rule too, since a null part counts as missing there.

**Duplicates.**
- Two nulls are duplicates. If a unique member is optional, leave it out and don't set it to null.
- Two Unicode spellings of "é", as one code point and as `e` with an accent, aren't duplicates.
  Normalize text, to NFC for example, before it goes in.

**Ids.**
- Replacing a whole list doesn't follow items that have shifted, so their errors get new ids. To keep
  the ids, use `insert`, `remove` and `move`.
- A copy of a validator gives out the same ids as its original. After an undo that goes back to a
  copy, an id that you've seen may name another error. Forget your ids then and call `errors()` again,
  or undo by making the opposite edit.

**Sizes.**
- Objects cost more from their 65th member on, even if all have the same names. 100,000 with 65
  members took four times as long to load as ones with 64, and 600 MB more. If you have many, group
  their members into smaller objects.
- A key of over 1 GiB as JSON ends the program, and so does such a value under `:one_of`. Use small
  values such as ids for keys, and limit the size of what you accept before it goes in.

## Speed

An edit takes time for the value that it adds, removes or replaces, and for the rules that read it.
The size of the list that it's in adds only a logarithm. But `:one_of`, `:custom`, and uniqueness and
reference rules read the whole of each value that they name, so point them at small ones. And a rule
that names a position, as in `/sheets/0/rows/*`, starts afresh whenever another item shifts into it.

Apart from such rules, a move takes no time for the size of its item, or for how far it goes. In
test/moves.stet, one across 100,000 orders takes about 0.25 µs.

A key's referrers are only visited when it loses its last target or gains its first, and a question
takes time for its answer. test/references.stet has 500,000 referrers and 5,000 targets. They load in
about 0.4 s, and adding or removing a spare target for a key with 100,000 referrers takes under 1 µs.
Allow about 60 bytes for each referrer or target, and 300 for each different key in a scope.

`errors()` takes time for the errors that there are now, however many have cleared. Names of the same
length are about equally quick, wherever they differ. When each rule has a scope of its own, making a
validator takes time and memory in proportion to the number of rules: in test/totals.stet, 16,000
sheets with a sum each load in about 0.04 s and under 100 MB.

bench/main.stet times a session over a book of 100,000 orders (2.6 million values) under 13 rules,
with about 3,000 errors standing. On one core of a busy machine:

| | In all | Each |
|-|-|-|
| Load and validate it | 0.28 s | 0.1 µs a value |
| 500,000 edits, and their reports | 0.65 s | 1.3 µs |
| 100 lists of all the errors | 0.16 s | 0.5 µs an error |

The validator takes about 70 MB for that book, and doesn't need the json.Tree once it's loaded.
Memory that an edit frees is used again, but most of it isn't given back until the validator goes.

Numbers are quickest when they have at most 18 digits and no exponent, and objects when many have the
same names. Others give the same answers more slowly, and bench/unusual.stet times some. Making a
validator takes about 6 µs however small the document is.

## What's proved, and what's only tested

The reports of edits are proved, and so are many of the parts that find errors. **That the errors as
a whole are right, and that an edit changes the document as you asked, are only tested.** The proofs
are about the code that callers run, but none says that a call doesn't panic.

### Proved of `insert`, `remove`, `replace` and `move`
- An edit reports each error that it added to the validator or took out, once, and no other. One that
  stays keeps its id and its problem, and a new one has an id that nothing has had. `error(id)` and
  `error_count()` agree with the errors that the validator holds. Paths, rule names, a report's
  problems and its order, and the list that `errors()` returns are only tested.
- A refused edit changes neither the document nor its errors. Which edits are refused is only tested.
- `evaluations` is never less than the number of checks that were run in full. That leaves out the
  work on keys, which is all that a uniqueness rule does, and most of what a reference rule does.

### The three promises
An edit drops the errors of the values that it removes, marks the places where a rule has to be
evaluated again, and then evaluates those. **That it drops and marks just the right ones is only
tested,** so each promise is proved only in part.

| Promise | Proved | Only tested |
|-|-|-|
| The errors are a full validation's | The quick check for a common rule passes only what the full rule would. Recording what a rule found makes it that place's error. Limits, totals, duplicates and references are below. | The other checks, loading, that all that's found gets recorded, and that a mended error clears. |
| A rule with unchanged inputs isn't evaluated | Given the rules that read a changed value, just those that read the part that changed are marked. The last step evaluates only marked places, with no more runs than marks. | Finding the rules that read a value, and that nothing is marked twice. |
| A shifted error isn't reported | The last step leaves alone an error that isn't at a marked place, and one that's found again. | That shifting an item neither drops nor marks its errors, and the paths that they then have. |

### Proved of the parts
Each of these is about one part alone. **That the rest of the package calls it, hands it the right
values, uses its answer and leaves its memory alone is only tested.** A *small* number is one that's
kept in a machine word, as most are that have up to 18 digits and no exponent.

| Part | Proved | Only tested |
|-|-|-|
| Numbers | A small number, or any term of a sum, is read and written with exactly its value. Adding and subtracting are exact. | Which numbers are small or can be added, and that a number comes back spelled as it was. |
| Limits | A small number meets small bounds exactly when their values say so. | Comparing other numbers, reading a rule's limits, and finding a bound in the document. |
| Totals | A total of any size is the sum of the terms that have been added and not removed. It isn't judged while a term can't be added, and a wrong sum's error shows that total. | Counts. |
| Keys | Two texts, small numbers, booleans or nulls have the same key exactly when they're equal. The parts of a key can't run together. | The keys of lists, objects and other numbers, and that a key with several paths has a part for each. |
| Duplicates | An item that's given a key is a duplicate exactly when another has that key. The only holder of a key becomes a duplicate when a second comes, and stops being one when it's alone again. | Turning that into errors, that one scope's keys stay apart from another's, and that a long key's bytes are kept while it's held. |
| References | Among the keys that have been recorded, a referrer fails exactly when no target has its key under that rule and scope. Adding or removing a target flags just the referrers whose answers change, so a spare one flags none. The lists of a referrer's targets and a target's referrers have each one once, and agree with each other and with which referrers fail. | That each value is recorded under its rule, its scope and its current key, and that null is no key. Turning the answers into errors and evaluations, and the lists into the sorted paths of `targets_of` and `referrers_of`. |
| Lists and objects of over 64 | Inserting and removing keep the others in order, and leave other lists alone. Finding an item by its position, or listing them all, agrees with that order. | Shorter ones, keeping the order as one grows past 64, finding a member by its name, and working out an item's path. |
| Moves | The step that reorders a list gives the order that a removal and then an insertion would. The item is at its new position, the others keep their order, and moving back restores the old order. Given where an item left or arrived, each other item's old position is worked out rightly. | That `move` gives that step the list and the positions that you asked for, and so that it leaves the right document. Also storing the order of a list of up to 64, and that a move is quiet. |
| Room for running counts, sums and keys | Two rules that could have the same scope at once are given separate bytes there. A scope has room for every rule that it could come under, even after a shift. | That a rule uses only the bytes that it's given, and leaves them empty for the next when its scope shifts. That this room is no larger than it needs to be, and that all other memory is large enough. |
| Listing the errors | The table that errors are kept in never has more than four entries for each current one, and 16 besides, however many have cleared. | That a listing takes time only for that table and for the errors that it returns. |

Some of those proofs rest on a rule that's checked on every call, and panics if it's broken: a place
has at most one error, an edit doesn't clear an error that it made, a table of keys has each key
once, a referrer or a target isn't recorded twice, a new block of memory doesn't overlap the ones
that it's made from or for, and a long list isn't used once it's freed.

### Tests
- tests/model.tests validates the whole document after each random edit under random rules. It has
  its own reading of rules, paths and numbers, and sees awkward values, odd names, malformed rules and
  refused edits. The document, the errors, the reports, the refusals, the answers about references
  and the exact number of evaluations have to match.
- tests/plain/ is the package as it was before it was tuned, with references found by a search. Every
  answer has to be the same, down to the ids of errors. Its own claims are only about itself.
- revalidate.tests makes random edits in a checked arena, which panics at any use of a freed block or
  of a cell beyond a block's end, whether or not an answer would change. It also looks for leaks.
- test/colliding.stet checks that keys which were picked to collide take about as long as others.
- test/references.stet checks that small edits and short answers stay quick in a large book, and
  test/moves.stet that moves do.
- test/listing.stet times lists of the errors after up to a million have cleared, test/names.stet
  compares names that differ in different places, and test/totals.stet times 16,000 totals under many
  kinds of scope.
