# Notes

## Open questions about the spec
- **Is an error still the same one when its numbers change?** A wrong sum or count says what it
  is, and a broken limit says its bound. When one of those changes and is still wrong, the old error
  clears and a new one appears, so that an editor never shows a stale number. A value that goes from
  one bad value to another, for the same reason, keeps its error.
- **Which of two equal keys is the error?** Both are, so the answer doesn't depend on their order.
- **Does replacing a whole list count as inserting into it?** No. A replacement is compared with the
  old value path by path. Only `insert` and `remove` shift errors.
- **Should a limit whose bound is missing be an error?** It isn't: the limit doesn't apply. So
  removing `/total` clears a wrong sum, and a misspelled bound checks nothing, unless there's a
  `:required` rule for it too.
- **Does a rule that names a position follow its item?** No. It stays at that position when the list
  shifts, and is evaluated again even if the item that arrives is equal. If that item is its scope,
  the old error clears and a new one appears, even with the same path and problem.

## What must always hold
1. The errors that I see are exactly those that checking the whole document would find.
2. After an edit I'm told of every error that appeared or cleared, and of no others.
3. A rule isn't evaluated again unless something that it reads has changed.
4. Inserting or removing a list item moves the later errors with their items. They aren't reported
   as new.
5. A total is exact, however many edits it has been through.
6. An edit does just what I asked, and one that's refused changes nothing.

## Other rules
- A rule has at most one error in each place. Of several broken limits, it reports the first.
- If a limit's bound isn't a number, the error is at the bound.
- Null is a value: it meets `:required`, isn't a number, and can be a duplicate.
- An item that lacks a part of its `:unique_by` key is never a duplicate.
- Values are equal whatever the order of their members. Text is compared exactly, and its length is
  in Unicode code points.
- A sum with no terms is 0. A term that isn't a number has an error of its own, and the sum isn't
  judged until that's mended.
- A term with over 2,500 digits on either side of its point can't be added, and is reported in the
  same way. A number that's only compared can have up to 10^15.
- A problem shows a number with no zeros at the end of its fraction, and with an exponent in place of
  a run of over 20 zeros at either end, as in `15e29` or `1e-22`.
- A step such as `0` in a rule names a list's position or an object's member.
- A rule is refused if it has a step such as `**` or `a*`, a `*` in a path that has to name one
  value, a uniqueness pattern with no `*`, or an empty key. No pattern matches at any depth.
- `insert` refuses a member that's already there, and `replace` refuses one that isn't.
- Members keep their order. A new one goes last, and a replacement brings its own order.
- Replacing a list by an object, or the reverse, clears the errors inside it, even if one appears at
  a path that's spelled the same.
- An edit's reports are in order of id. Each term of a sum, and each item with a unique key, counts
  as an evaluation of its own.
- A validator numbers its 16-byte cells in 32 bits, so it holds up to 64 GB, apart from texts of over
  254 bytes. Past that it panics. So does a `:one_of`, `:unique` or `:unique_by` rule on a list or an
  object that's over 1 GiB as JSON.
