// Describes the current errors, with the paths that they have now.

import ./checks { Rulebook }
import ./document { Document }
import ./journal { Error }
import ./ledger { Entry, ErrorId, Ledger }
import ./lineages { Lineages }

// Returns none if the error has cleared.
pub fn error(book: Rulebook, document: Document, ledger: Ledger, id: ErrorId) -> Error? {
  entry = ledger.entry(try ledger.find_id(id))
  describe(book, document.path(entry.site.node), entry)
}

// They're in the document's order, and then the rules'.
pub fn errors(book: Rulebook, document: Document, ledger: Ledger) -> List<Error> {
  slots = ledger.slots()
  lineages = Lineages.of(book, document, slots.map(slot => ledger.entry(slot).site))
  var path = ""
  lineages.sorted_rows().map(row => {
    path.clear()
    lineages.write_path(edit path, document, row)
    describe(book, path, ledger.entry(slots[row]))
  })
}

inline fn describe(book: Rulebook, site_path: Str, entry: Entry) -> Error {
  path = book.error_path(site_path, entry.finding.suffix)
  journal.describe(entry, book.checks[entry.site.rule].name, path)
}
