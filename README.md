# revalidate

Keeps a large JSON document's errors current while it's being edited. You declare rules over path
patterns. After each insertion, removal or replacement, only the rules whose inputs changed are
evaluated again, and you're told which errors appeared and which cleared.

Add it with `stet add PATH/TO/THIS/FOLDER local/revalidate`.

```stet
import json
import local/revalidate { Rule, Validator }

fn main() {
  rules: List<Rule> = [
    Rule { name: "price", each: "/lines/*", check: :number("/price", [:at_least("0")]) },
    Rule { name: "sku", check: :unique("/lines/*/sku") },
    Rule { name: "total", check: :sum("/lines/*/price", [:exactly("/total")]) },
  ]

  document = json.parse(`{"total": 5, "lines": [{"sku": "tea", "price": -5}]}`).tree()
  var validator = Validator.new(rules, document)

  changes = validator.insert("/lines/0", json.parse(`{"sku": "jam", "price": 10}`).tree())
  for error in changes.cleared { Console.print("cleared: {error}") }
  for error in changes.appeared { Console.print("appeared: {error}") }
  for error in validator.errors() { Console.print("now: {error}") }
}
```
```text
cleared: the document adds up to -5, but must add up to exactly 5 (total)
now: /lines/1/price must be at least 0 (price)
```

The price's error moved from line 0 to line 1, and wasn't reported again. demo/main.stet is a longer
example.

## Rules

A path is a JSON Pointer, such as `/orders/3/total`, and `""` is the whole document. In a pattern, a
step of `*` matches each item of a list or member of an object. Write `~0`, `~1` and, in a rule,
`~2` for a `~`, a `/` and a `*` in a name.

A rule's check is made on every value that matches `each`, which is called the scope. By default
that's the whole document. The paths and patterns in a check start at the scope.

| Check | What it asks | Where its error is |
|-|-|-|
| `:required(path)` | There's a value. No other check minds one that's missing. | The path |
| `:kind(path, kind)` | It's `:null`, `:bool`, `:number`, `:text`, `:list` or `:object`. | The path |
| `:one_of(path, values)` | It equals one of these. | The path |
| `:number(path, limits)` | It's a number within the limits. | The path |
| `:length(path, limits)` | Its characters, items or members are within the limits. | The path |
| `:sum(pattern, limits)` | The matches add up to within the limits. | The scope |
| `:count(pattern, limits)` | The number of matches is within the limits. | The scope |
| `:unique(pattern)` | No two matches are equal. | Each duplicate |
| `:unique_by(pattern, paths)` | No two matches are equal at all of these paths. | Each duplicate |
| `:custom(paths, judge)` | Your `fn([json.Tree?]) -> Text?`, given those values, returns no message. | The scope |

A limit is `:at_least`, `:at_most`, `:more_than`, `:less_than` or `:exactly`. Its bound is a number,
as in `:at_most("99.95")`, or the path of one in the scope, as in `:at_most("/stock")`. Numbers are
exact decimals, so 0.1 and 0.2 add up to 0.3, and 1 equals 1.0.

A pattern may cross any number of lists. So `:unique("/orders/*/lines/*/sku")` looks across all the
orders, and `each: "/orders/*"` with `:unique("/lines/*/sku")` looks within each one.

## Calls

| Call | What it does |
|-|-|
| `Validator.new(rules, tree)` | Copies a document in and validates it. A malformed rule fails with `BadRule`. |
| `insert(path, tree)` | Inserts a list's item or adds an object's member. A last step of `-` appends to a list. |
| `remove(path)` | Removes an item or a member. |
| `replace(path, tree)` | Replaces a value. Only the parts that differ count as changed. |
| `errors()`, `error_count()` | The current errors, in the document's order, or how many there are. |
| `error(id)` | One error with the path that it has now, or none if it has cleared. |
| `get(path)` | A copy of a value. |
| `path_of(steps)`, `steps_of(path)` | Join and split a path. Use them for names that come from data. |

An edit returns `Changes { appeared, cleared, evaluations }`, or fails with a `Refusal` and changes
nothing. An `Error` has an `id`, its `rule`'s name, a `path` and a `problem`. One that cleared has
its path from before the edit. Paths shift without being reported, so keep errors by their ids, and
ask `error(id)` for the path when you show one.

Lists and objects can be nested 1,000 deep.

## Speed

An edit takes time for the value that it adds, removes or replaces, and for the rules that read it.
The size of the list that it's in adds only a logarithm. But `:one_of`, `:unique`, `:unique_by` and
`:custom` read the whole of each value that they name, so point them at small ones.

bench/main.stet times a session over a book of 100,000 orders (2.6 million values) under 13 rules,
with about 3,000 errors standing. On one core of a busy machine:

| | In all | Each |
|-|-|-|
| Load and validate it | 0.28 s | 0.1 µs a value |
| 500,000 edits, and their reports | 0.58 s | 1.2 µs |
| 100 lists of all the errors | 0.14 s | 0.4 µs an error |

The validator takes about 70 MB for that book, and doesn't need the json.Tree once it's loaded.
Memory that an edit frees is used again, but most of it isn't given back until the validator goes.

Numbers are quickest when they have at most 18 digits and no exponent, and objects when many have the
same names. Others give the same answers more slowly, and bench/unusual.stet times some. Making a
validator takes about 6 µs however small the document is.

## What's proved, and what's only tested

Little of the package is proved:
- Adding and subtracting numbers that are too large for a machine word is exact.
- Recording an error gives it the next id, and moves that on by one.
- A total's count of the terms that can't be added goes up and down with those terms. Storing that
  count between edits is only tested.

The rest is only tested. That includes totals that fit in a machine word, finding duplicates, the
reports, finding the rules that an edit affects, limits and paths. So the three main promises are
tested, and not proved: that the errors equal a full validation's, that a rule with unchanged inputs
isn't evaluated, and that shifted errors aren't reported. Random edits under random rules are
compared with two other validators:
- tests/model.tests validates the whole document each time. After every edit, the document, the
  errors, the reports and the exact number of evaluations have to match.
- tests/plain/ is the package as it was before it was tuned. Every answer has to be the same, down
  to the ids of errors, on order books and on awkward numbers, texts and names.

The plain validator's ledger of errors, duplicate keys and running totals are proved. Those proofs
aren't about the package's own, which are each tested against them.
