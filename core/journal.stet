// The ledger, and the report of what the current edit has done to it. Nothing else can change the
// ledger, so nothing can change it without being reported.

import ./findings { Finding }
import ./index { Site }
import ./ledger { Entry, ErrorId, Ledger, Record, Slot }
import ./rules { Problem }

// An error keeps its id until it clears, wherever it moves. No id is used twice.
pub data Error { id: ErrorId, rule: Text, path: Text, problem: Problem }

pub Error is Shown {
  fn text(self) -> Text {
    "{if @path.is_empty() { "the document" } else { @path }} {@problem} ({@rule})"
  }
}

// What one edit did to the errors. Both lists are in order of id.
pub data Changes {
  // These have their paths from after the edit.
  appeared: List<Error> = [],
  // These have their paths from before it.
  cleared: List<Error> = [],
  // How many times a rule was evaluated.
  evaluations: Size = 0,
}

// A ledger's errors at some moment. Each id from `next_id` on had yet to be used.
pub spec data Snapshot { records: SpecMap<ErrorId, Record>, next_id: ErrorId }

pub spec fn snapshot(source: Ledger) -> Snapshot {
  Snapshot { records: source.records, next_id: source.next_id }
}

spec fn mentions(errors: [Error], id: ErrorId) -> Bool {
  any error in errors { error.id == id }
}

// The changes name each error that appeared or cleared between two moments, once, and no other.
// One that stayed has the same id, site and finding, and one that appeared has a new id.
pub spec fn is_report(changes: Changes, before: Snapshot, after: Snapshot) -> Bool {
  before.next_id <= after.next_id
    and (every id, _ in before.records {
      id < before.next_id and (after.records.has(id) or mentions(changes.cleared, id))
    })
    and (every id, record in after.records {
      if id < before.next_id {
        before.records.get(id) == record
      } else {
        mentions(changes.appeared, id)
      }
    })
    and (every error in changes.appeared {
      error.id >= before.next_id and after.records.has(error.id)
    })
    and (every error in changes.cleared {
      before.records.has(error.id) and not after.records.has(error.id)
    })
    and has_no_repeats(changes.appeared)
    and has_no_repeats(changes.cleared)
}

spec fn has_no_repeats(errors: [Error]) -> Bool {
  every later in 0..errors.size {
    every earlier in 0..later { errors[earlier].id != errors[later].id }
  }
}

pub type Journal {
  pub readonly ledger: Ledger,
  pub readonly changes: Changes = Changes {},
  first_new_id: ErrorId,
  // The errors when the last report was made.
  pub readonly reported: ProofOnly<Snapshot>,
}
  claim is_report(@changes, @reported, snapshot(@ledger)) and @first_new_id == @reported.next_id

// There's nothing to report, as is so between edits.
pub spec fn Journal.is_settled(self) -> Bool {
  identical(@reported, snapshot(@ledger)) and @changes.evaluations == 0
}

// The ledger's errors aren't reported.
pub fn Journal.new(take start: Ledger) -> Journal {
  Journal { first_new_id: start.next_id, reported: proof_only(snapshot(start)), ledger: start }
}

pub inline fn describe(entry: Entry, rule: Str, take path: Text) -> Error {
  Error { id: entry.id, rule, path, problem: entry.finding.problem() }
}

pub inline fn Journal.add(
  edit self,
  site: Site,
  take finding: Finding,
  rule: Str,
  take path: Text,
) {
  spec id = old @ledger.next_id

  claim @ledger.records == (old @ledger.records).with_entry(id, Record { site, finding })
  claim every _, record in old @ledger.records { record.site != site }
  claim @changes.appeared
    == old @changes.appeared + [Error { id, rule, path, problem: finding.problem() }]

  slot = @ledger.add(site, finding)
  @changes.appeared.push(describe(@ledger.entry(slot), rule, path))
}

pub inline fn Journal.clear(edit self, slot: Slot, rule: Str, take path: Text) {
  spec gone = (old @ledger).entry(slot)

  claim @ledger.records == (old @ledger.records).without(gone.id)
  claim @changes.cleared
    == old @changes.cleared + [Error { id: gone.id, rule, path, problem: gone.finding.problem() }]

  if @ledger.entry(slot).id >= @first_new_id {
    panic("an edit doesn't clear an error that it made")
  }

  error = describe(@ledger.entry(slot), rule, path)
  @ledger.remove(slot)
  @changes.cleared.push(error)
}

pub inline fn Journal.count_evaluation(edit self) { @changes.evaluations += 1 }

// Ends an edit.
pub inline fn Journal.report(edit self) -> Changes {
  claim is_report(result, old @reported, snapshot(@ledger)) and @is_settled()
  claim identical(@ledger, old @ledger) and result.evaluations == old @changes.evaluations

  var changes = replace(edit @changes, Changes {})
  @first_new_id = @ledger.next_id
  @reported = proof_only(snapshot(@ledger))
  if changes.cleared.size > 1 { changes.cleared.sort_by(error => error.id) }
  changes
}
