// Keeps the errors current. As an edit changes the document, marking.stet notes which sites that
// makes stale. When it's over, `settle` records their keys, evaluating.stet judges each of them
// once, and recording.stet turns the verdicts into errors.

part loading, marking, referring, evaluating, recording

import json { Tree }
import ./arena { Arena }
import ./checks { Rulebook, Suffix }
import ./document as documents { Document, Shift, root }
import ./findings { Finding }
import ./index { Aspect, Branch, BranchId, Direction, Input, Role, RuleId, Site }
import ./journal { Changes, Journal }
import ./keys
import ./ledger { Ledger, Slot }
import ./lineages { Lineages }
import ./nodes { NodeId, Value }
import ./references { Name, References }
import ./shapes
import ./shortcuts
import ./stale { Pending, Stage, Stale }
import ./states { State, States, root_state }
import ./tallies as tallying { Tallies }
import ./trail { Place, Trail }
import ./uniqueness { Uniqueness }
import ./verdicts

pub type Tracker {
  pub document: Document,
  pub trail: Trail = Trail.new(),
  pub readonly journal: Journal = Journal.new(Ledger.new()),
  tallies: Tallies = Tallies.new(),
  uniqueness: Uniqueness,
  references: References = References.new(),
  // Room for the inputs of a custom check, and for the path of a site.
  inputs: List<Tree?> = [],
  site_path: Text = "",
  // This is empty between edits.
  stale: Stale,
}

// Only the trail differs, which each edit lays anew.
pub spec fn Tracker.holds_the_same_as(self, other: Tracker) -> Bool {
  identical(Tracker { ..self, trail: other.trail }, other)
}

pub fn Tracker.new(book: Rulebook, take memory: Arena) -> Tracker {
  Tracker {
    document: Document.new(book.index.symbols, memory),
    uniqueness: Uniqueness.new(book.checks.size),
    stale: Stale.new(book.checks.size),
  }
}

// Ends the edit that the trail leads to.
pub fn Tracker.settle(edit self, book: Rulebook) -> Changes {
  claim full_evaluations() <= result.evaluations

  // Every key has to be recorded before any is judged.
  if book.has_uniqueness_rules { @uniqueness.update(book, edit @document, edit @stale) }
  if not book.reference_rules.is_empty() { @update_references(book) }

  @evaluate_stale(book)
  @stale.clear()
  @journal.report()
}

// Counts all that's kept for the document's values, so that a test can see a leak.
pub fn Tracker.count_live(self) -> Int {
  @document.count_live()
    + @tallies.count_live()
    + @uniqueness.count_live()
    + @references.count_live()
}
