# Reviews

## 2027-01-07, at 51996b8

I found no wrong answer, lost data or panic, and one slowdown.

### Bug: `errors()` is slow once many errors have cleared

**Input.** The ticket's book, with no errors: 5,000 products and 100,000 orders of five lines, under
the one rule `:refers("/orders/*/lines/*/sku", "/products/*/sku")`. Each order's first line names
product 0. Remove `/products`, and insert it again, as a cut and an undo would. 500,000 errors appear
and then clear. Now, 20,000 times, move `/orders/0` to 99,999 and call `errors()`, which is empty.

**Right answer.** About as quick as before the cut, since the document and its errors are the same.
README.md gives 0.5 µs for each error that's listed, and there are none.

**What it did.** The answers were right, but took 7,000 times as long, in an optimized build:

| When | 20,000 moves, each followed by `errors()` |
|-|-|
| Just after loading | 0.014 s |
| After removing product 0 and putting it back (100,000 errors came and went) | 7.7 s |
| After removing `/products` and putting it back (500,000) | 101 s |
| After a further edit that makes one new error | 0.020 s |

It's the least serious kind of bug: each call takes 5 ms, and it stopped when a new error appeared.
It also happens under a uniqueness rule. Once a list of a million duplicates was removed, each empty
`errors()` took 11 ms.

### For the owner to decide

Each of these is as README.md or NOTES.md describes, but could hurt a user.

1. **Should a bound that's missing be an error?** With `{"total": 5, "lines": [{"qty": 1}]}`,
   `:sum("/lines/*/qty", [:exactly("/totl")])` is accepted and finds nothing. With the right spelling,
   removing `/total` clears the error. And under `each: "/lines/*"`, the bound `/stock` is looked for
   in the line, so a `qty` of 9 passes a top-level `stock` of 5. Each time, a wrong document looks
   valid. README.md's only hint is "No other check minds one that's missing".
2. **Should a move be quiet under a rule that names a position?** This is NOTES.md's open question.
   With `{"r": [-1, -1]}` and a limit of at least 0 on `each: "/r/0"`, moving `/r/0` to 1 leaves the
   same document, but clears the error and reports it again with a new id. With two rules inside
   `/sheets/0`, swapping two sheets of a million numbers takes 0.2 s.
3. **Should replacing a whole list notice that its items have shifted?** Replacing
   `[{"qty": -1}, {"qty": 2}]` by the same list with a new first item reports the `-1` as cleared and
   as new. An editor that sends whole lists loses its errors' ids.
4. **Should text that looks the same be equal?** `"é"` as one code point, and as `e` with an accent,
   both pass `:unique`.

Not listed anywhere: `Validator.new` takes time for the square of the number of `:sum` rules. With
one for each sheet, 1,000 take 0.03 s and 16,000 take 7 s. If they name the sheets by position, that's
16 s and 3.5 GB. I don't count it as a bug, since one rule with a `*` does that job.

### What I tried

- 360,000 random edits on 6,000 documents, through the built package, against a model that I wrote
  from README.md and NOTES.md. It compared the document, the errors and their order, ids, reports and
  the answers about references, but not `evaluations`. It had all twelve checks and all four edits,
  lists and objects on each side of 8, 16, 64 and 125, texts on each side of 11 and 254 bytes, odd
  names, numbers from 1e-2501 to 1e2500, and over 32 names in the rules. Nothing differed. It did fail
  a build with slips planted in it.
- By hand: exponents at the ends of 64 bits and beyond, oddly spelled bounds, each refusal of a move,
  and nesting 1,000 deep.
- For speed: a million equal keys, an object with a million members, 12 million numbers in 3,000
  lists, a sum of a million floats from 1e-300 to 1e300, a number with 3 million digits, 300,000
  referrers and targets with one key, and a million random moves. None took over a few seconds.
- In a copy, I planted six slips at once, and all 382 claims were still proved. A long list's move
  went the wrong way. A list was reversed as it grew past 64. An insertion reported the next item's
  errors again. A key used only its first path. A large bound in the document was ignored. Every edit
  worked out every compound uniqueness key again, uncounted. The tests fail for each one alone, though
  for the last it's only the checked arena's that do. README.md now says that these aren't proved.
