# Notes

## Open questions about the spec
- **Is an error still the same one when its numbers change?** A wrong sum says what the items add
  up to. When that changes and is still wrong, the old error clears and a new one appears, so that
  an editor never shows a stale total. A value that goes from one bad value to another, for the same
  reason, keeps its error.
- **Which of two equal keys is the error?** Both are, so the answer doesn't depend on their order.
- **Does replacing a whole list count as inserting into it?** No. A replacement is compared with the
  old value path by path. Only `insert` and `remove` shift errors.

## What must always hold
1. The errors that I see are exactly those that checking the whole document would find.
2. After an edit I'm told of every error that appeared or cleared, and of no others.
3. A rule isn't evaluated again unless something that it reads has changed.
4. Inserting or removing a list item moves the later errors with their items. They aren't reported
   as new.
5. A total is exact, however many edits it has been through.
6. An edit does just what I asked, and one that's refused changes nothing.
