# Notes

## Open questions about the spec
None.

## What must always hold
1. The errors that I see are exactly those that checking the whole document would find.
2. After an edit I'm told of every error that appeared or cleared, and of no others. Only the states
   before and after the edit count.
3. A rule isn't evaluated again unless something that it reads has changed.
4. Inserting or removing a list item moves the later errors with their items. They aren't reported
   as new.
5. A total is exact, however many edits it has been through.
6. An edit does just what I asked, and one that's refused changes nothing.
7. After any edits, a referrer with a key has an error exactly when no target in its scope has that
   key. That includes a scope with no targets at all, and a value may be its own target.
8. The questions agree with each other and with the errors. A is among B's referrers exactly when B
   is among A's targets, and a referrer with a key has no targets under a rule exactly when it has
   that rule's error.
9. A referrer or a target is evaluated only when it's new or its key was edited, and a referrer also
   when its key lost its last target or gained its first. So a spare target comes and goes without
   any referrer being evaluated for it.
10. A move leaves the document as removing the item and inserting it at that position would, and
    moving the item back gives the document that I began with.
11. Listing the errors takes time for those that there are now, not for those that have come and
    gone.
12. Names of the same length are about equally quick, wherever they differ.
13. When each rule has a scope of its own, making a validator takes time and memory in proportion to
    the number of rules.

## Other rules

### Rules and their errors
- A rule is refused if it has a step such as `**` or `a*`, a `*` in a path that has to name one
  value, a uniqueness pattern with no `*`, an empty key, or two keys with different numbers of paths.
  A reference's patterns need no `*`. No pattern matches at any depth.
- A step such as `0` in a rule names a list's position or an object's member.
- A rule has at most one error in each place. Of several broken limits, it reports the first.
- A wrong sum or count says what it is, and a broken limit says its bound. When one of those changes
  and is still wrong, the old error clears and a new one appears. A value that goes from one bad
  value to another, for the same reason, keeps its error. So does a referrer that goes from one
  unknown key to another.
- If a limit's bound isn't a number, the error is at the bound.
- A sum with no terms is 0. A term that isn't a number has an error of its own, and the sum isn't
  judged until that's mended.

### Values
- Null is a value: it meets `:required`, and isn't a number.
- A key's parts are its values at a keyed rule's paths. So a list or an object with a null inside,
  such as `[1, null]`, is a key. Keys are equal in the same way for references as for uniqueness.
- Values are equal whatever the order of their members. Text is compared exactly, and its length is
  in Unicode code points.
- A term with over 2,500 digits on either side of its point can't be added, and is reported as one
  that isn't a number is. A number that's only compared can have up to 10^15 digits.
- A problem shows a number with no zeros at the end of its fraction, and with an exponent in place of
  a run of over 20 zeros at either end, as in `15e29` or `1e-22`.
- A validator holds up to 64 GB, apart from texts of over 254 bytes. Past that it panics.

### Edits
- `insert` refuses a member that's already there, and `replace` refuses one that isn't.
- Members keep their order. A new one goes last, and a replacement brings its own order.
- Replacing a list by an object, or the reverse, clears the errors inside it, even if one appears at
  a path that's spelled the same.
- A rule that names a position stays there when the list shifts. It's evaluated again even if the
  item that arrives is equal, and what it finds is reported. If that item is its scope or its
  referrer, the old error clears and a new one appears, even with the same path and problem. A move
  shifts only the positions from the item's old one to its new one.
- A move changes a list for the rules that read all of it, unless the item passes only exact copies
  of itself, with the same spellings and the same order of members.
- A move's path is judged before its position, so an object's member is refused as one whatever the
  position.
- An edit's reports are in order of id. The errors that appear because keys lost their last targets
  get their ids in the document's order, after the edit's other new errors.
- Each term of a sum, each item with a unique key, each referrer and each target counts as an
  evaluation of its own.
