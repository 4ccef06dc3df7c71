# Reviews

## 2027-01-07, at 51996b8

I found no wrong answer, lost data or panic, and one slowdown.

### Bug: `errors()` is slow once many errors have cleared

**Input.** The ticket's book, with no errors: 5,000 products and 100,000 orders of five lines, under
the one rule `:refers("/orders/*/lines/*/sku", "/products/*/sku")`. Each order's first line names
product 0. Remove `/products`, and insert it again, as a cut and an undo would. 500,000 errors appear
and then clear. Now, 20,000 times, move `/orders/0` to 99,999 and call `errors()`, which is empty.

**Right answer.** About as quick as before the cut, since the document and its errors are the same.
README.md gives 0.5 µs for each error that's listed, and there are none.

**What it did.** The answers were right, but took 7,000 times as long, in an optimized build:

| When | 20,000 moves, each followed by `errors()` |
|-|-|
| Just after loading | 0.014 s |
| After removing product 0 and putting it back (100,000 errors came and went) | 7.7 s |
| After removing `/products` and putting it back (500,000) | 101 s |
| After a further edit that makes one new error | 0.020 s |

It's the least serious kind of bug: each call takes 5 ms, and it stopped when a new error appeared.
It also happens under a uniqueness rule. Once a list of a million duplicates was removed, each empty
`errors()` took 11 ms.

### For the owner to decide

Each of these is as README.md or NOTES.md describes, but could hurt a user.

1. **Should a bound that's missing be an error?** With `{"total": 5, "lines": [{"qty": 1}]}`,
   `:sum("/lines/*/qty", [:exactly("/totl")])` is accepted and finds nothing. With the right spelling,
   removing `/total` clears the error. And under `each: "/lines/*"`, the bound `/stock` is looked for
   in the line, so a `qty` of 9 passes a top-level `stock` of 5. Each time, a wrong document looks
   valid. README.md's only hint is "No other check minds one that's missing".
2. **Should a move be quiet under a rule that names a position?** This is NOTES.md's open question.
   With `{"r": [-1, -1]}` and a limit of at least 0 on `each: "/r/0"`, moving `/r/0` to 1 leaves the
   same document, but clears the error and reports it again with a new id. With two rules inside
   `/sheets/0`, swapping two sheets of a million numbers takes 0.2 s.
3. **Should replacing a whole list notice that its items have shifted?** Replacing
   `[{"qty": -1}, {"qty": 2}]` by the same list with a new first item reports the `-1` as cleared and
   as new. An editor that sends whole lists loses its errors' ids.
4. **Should text that looks the same be equal?** `"é"` as one code point, and as `e` with an accent,
   both pass `:unique`.

Not listed anywhere: `Validator.new` takes time for the square of the number of `:sum` rules. With
one for each sheet, 1,000 take 0.03 s and 16,000 take 7 s. If they name the sheets by position, that's
16 s and 3.5 GB. I don't count it as a bug, since one rule with a `*` does that job.

### What I tried

- 360,000 random edits on 6,000 documents, through the built package, against a model that I wrote
  from README.md and NOTES.md. It compared the document, the errors and their order, ids, reports and
  the answers about references, but not `evaluations`. It had all twelve checks and all four edits,
  lists and objects on each side of 8, 16, 64 and 125, texts on each side of 11 and 254 bytes, odd
  names, numbers from 1e-2501 to 1e2500, and over 32 names in the rules. Nothing differed. It did fail
  a build with slips planted in it.
- By hand: exponents at the ends of 64 bits and beyond, oddly spelled bounds, each refusal of a move,
  and nesting 1,000 deep.
- For speed: a million equal keys, an object with a million members, 12 million numbers in 3,000
  lists, a sum of a million floats from 1e-300 to 1e300, a number with 3 million digits, 300,000
  referrers and targets with one key, and a million random moves. None took over a few seconds.
- In a copy, I planted six slips at once, and all 382 claims were still proved. A long list's move
  went the wrong way. A list was reversed as it grew past 64. An insertion reported the next item's
  errors again. A key used only its first path. A large bound in the document was ignored. Every edit
  worked out every compound uniqueness key again, uncounted. The tests fail for each one alone, though
  for the last it's only the checked arena's that do. README.md now says that these aren't proved.

## 2027-01-07, a second review, at e07aa37

The code is the same as above, so that review's bug and questions still stand. I found no wrong answer
or lost data, no panic but the one that NOTES.md names, and one more slowdown.

### Bug: loading takes minutes when many rules name members that differ only in the middle

**Input.** A form with 20,000 fields, named `question_00000_response` to `question_19999_response`.
Each has a rule such as `Rule { each: "/*", check: :required("/question_00000_response") }`. The
document is a list of 200 objects, each with every field set to 1. Call `Validator.new`.

**Right answer.** No errors, in a second or two. That's what it takes when the same fields are named
`question_response_00000` and so on, and nothing says that a name's spelling matters. A `*` can't
stand in for these rules, since it doesn't match a member that's missing.

**What it did.** It found no errors, but took this long, in an optimized build:

| Fields | Objects | `question_response_00000` | `question_00000_response` |
|-|-|-|-|
| 1,000 | 5,000 | 1.8 s | 6.6 s |
| 5,000 | 2,000 | 4.0 s | 55 s |
| 20,000 | 200 | 1.5 s | 86 s |
| 100,000 | 10 | 0.5 s | 151 s |

Few users will meet it, since it takes thousands of rules, as a generated schema might have.

### For the owner to decide

Each of these is as README.md or NOTES.md describes, but could hurt a user.

1. **Should a user be able to tell that a rule matches nothing?** Take
   `{"orders": [{"lines": [{"sku": "a", "qty": -1}, {"sku": "a"}]}]}`. These rules are all accepted,
   and find no error:
   - `:unique("/orders/*/lines/*/sku")` with `each: "/orders/*"`, or with `each: "/"` for the whole
     document.
   - `:number("/qty", [:at_least("1")])` with `each: "/orders/*/lines"` or `"/orders/*/lines/*/"`.

   Data can switch a rule off too: `{"lines": "oops"}` passes `:required("/qty")` on `/lines/*`.
2. **Should an item that lacks one part of its key still be checked by the others?** Under
   `:refers_by` on `/sku` and `/size`, the lines `{"sku": "oil"}` and `{"sku": "oil", "size": null}`
   pass though no product is oil. The second would pass `:required` too. Under `:unique_by`,
   `{"sku": "tea"}` may be there twice. So an optional part of a key leaves such items unchecked.
3. **Should two nulls be duplicates?** `[{"email": null}, {"email": null}]` has two errors under
   `:unique("/*/email")`, though a reference takes null for no key. An editor that fills new rows with
   nulls can't have an optional unique field.
4. **Should an edit that makes a key of over 1 GiB be refused?** Under `:unique("/*")`, inserting a
   list that holds a text of 180 million control characters panics. Few users will come near that.

Not listed anywhere:
- Objects cost far more from their 65th member on, even if they all have the same names. 100,000 with
  64 required members load in 0.35 s. With 65 they take 2.0 s, and 1.4 GB more.
- A copy of a validator gives out the same ids as its original. So after an undo that goes back to a
  copy, an id that the editor has already seen can name a different error.

### What I tried

The first review's sessions were short, and it didn't compare `evaluations`. So I tried:

- Sessions of 20,000 to 200,000 edits under 20 rules, with cuts and undos of whole tables, member
  names drawn from 100,000, and going on from a copy of the validator. Twenty times in each, the
  document had to equal a tree that I edited myself, and the errors a fresh validator's. For 660,000
  edits, each report also had to equal tests/plain/'s, with its `evaluations`. That's too slow for
  large tables, so 640,000 more, on up to 600,000 rows, went without it. Nothing differed.
- Whether a past state slows later edits: half a million pairs of duplicates that came and went, terms
  of 1e-2500 and 1e2499 that came and went, and 13 million edits to 10,000 rows. None did, and the
  last stayed under 100 MB.
- Rules that name positions, on tables of 50 and of 1,000 columns, dragging rows and columns. Also
  reversing an object of a million members, and one error 300 deep among 500,000 others. None took
  over 3 s. With a rule for each of 50,000 positions, filling the list by `replace` takes 5 s.
- Adding the package to a new program, and README.md's example there. Empty lists of limits, choices
  and inputs, odd characters in `:one_of`, and numbers made from floats.
- 39 of the project's tests as JavaScript and as Wasm, and nesting 1,000 deep in both. All passed.
