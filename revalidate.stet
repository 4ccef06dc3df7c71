// Keeps a large JSON document's errors current, by rerunning only the rules that an edit can
// affect.
//
// Paths are JSON Pointers (RFC 6901), such as /orders/3/total. In a rule's patterns, a step of `*`
// matches each item of a list or member of an object.

pub module

part walking, editing, replacing

import json { Tree }
import ./core/arena { Arena }
import ./core/checks { Rulebook }
import ./core/document as documents { Shift }
import ./core/index { Aspect, Direction }
import ./core/journal
import ./core/listing
import ./core/nodes { NodeId }
import ./core/plan
import ./core/pointer
import ./core/rules
import ./core/shapes
import ./core/states { StateId, States, root_state }
import ./core/symbols
import ./core/tracker { Tracker }
import ./core/trail { Place }

pub type Rule = rules.Rule
pub type Check = rules.Check
pub type Limit = rules.Limit
pub type Kind = nodes.Kind
pub type BadRule = plan.BadRule
pub type Mistake = plan.Mistake

pub type Error = journal.Error
pub type Problem = rules.Problem
pub type Changes = journal.Changes
pub type Link = tracker.Link

// Values are walked by recursion, so the stack limits how deeply they can be nested.
pub const max_nesting = 1000

// Why a path or a value was refused. Nothing has changed.
pub data Refusal { path: Text, reason: Reason }

pub table Reason | description: Str {
  malformed_path | "isn't a path, such as /orders/3/total"
  not_found      | "isn't in the document"
  no_parent      | "isn't directly inside a list or an object of the document"
  bad_position   | "needs to end with a position from 0 to the list's size, or with -"
  already_there  | "is already in the document"
  whole_document | "is the whole document, which can only be replaced"
  too_deep       | "would nest lists and objects more deeply than max_nesting allows"
  object_member  | "is an object's member, and only a list's item can be moved"
  outside_list   | "can't be moved to a position that's outside its list"
}

pub Refusal is Shown {
  fn text(self) -> Text { "\"{@path}\" {@reason.description}" }
}

// A document, its rules and its current errors.
pub type Validator { book: Rulebook, states: States, tracker: Tracker }
  claim every pub method {
    // An edit that's refused changes nothing.
    if fails {
      @tracker.holds_the_same_as(old @tracker)
    } else {
      not (old self).is_settled() or @is_settled()
    }
  }

// A validator starts this way, and each edit leaves it so.
spec fn Validator.is_settled(self) -> Bool { @tracker.journal.is_settled() }

// The changes name each error that appeared or cleared since `before`, and no other.
spec fn Validator.has_reported(self, changes: Changes, before: Validator) -> Bool {
  if before.is_settled() {
    journal.is_report(
      changes,
      journal.snapshot(before.tracker.journal.ledger),
      journal.snapshot(@tracker.journal.ledger),
    )
  }
}

// Once a document is loaded, a shortcut is only tried by the two methods that count evaluations.
claim never uses Tracker.surely_passes except [
  Tracker.load,
  Tracker.evaluate_stale,
  Tracker.passes_on_entering,
]

// No rule was run without being counted.
spec fn has_counted(changes: Changes) -> Bool { tracker.full_evaluations() <= changes.evaluations }

// Copies a document in, and validates all of it.
pub fn Validator.new(declared: [Rule], value: Tree) -> Validator fails BadRule | Refusal {
  claim if succeeds { result.is_settled() }

  Validator.within(Arena.new(), declared, value)
}

fn Validator.within(take memory: Arena, declared: [Rule], value: Tree) -> Validator {
  book = Rulebook.new(declared.map(rule => plan.compile(rule)))
  var states = States.new(book.index), tracking = Tracker.new(book, memory)
  tracking.load(book, edit states, value, max_nesting) catch _ {
    fail Refusal { path: "", reason: :too_deep }
  }

  Validator { book, states, tracker: tracking }
}

// Returns every current error. They're in the order of the values that were checked, and then of
// the rules.
pub fn Validator.errors(self) -> List<Error> {
  listing.errors(@book, @tracker.document, @tracker.journal.ledger)
}

pub fn Validator.error_count(self) -> Size {
  claim result == @tracker.journal.ledger.records.size()

  @tracker.journal.ledger.size
}

// Returns an error with the path that it has now, or none if it has cleared.
pub fn Validator.error(self, id: Int) -> Error? {
  claim match @tracker.journal.ledger.records.get(id) {
    some(record) =>
      result is some(error) and error.id == id and error.problem == record.finding.problem()
    none => result is none
  }

  listing.error(@book, @tracker.document, @tracker.journal.ledger, id)
}

// Returns a copy of the value at a path. The path "" is the whole document.
pub fn Validator.get(self, path: Str) -> Tree? fails Refusal {
  @tracker.document.tree(try @tracker.document.find(documents.root, steps_of(path)))
}

// Returns the targets of the referrer at a path, under every reference rule. They're in the
// document's order, and then the rules'.
pub fn Validator.targets_of(self, path: Str) -> List<Link> fails Refusal {
  @tracker.links(@book, @node_at(path), :referrer)
}

// Returns the referrers of the target at a path, in the same order.
pub fn Validator.referrers_of(self, path: Str) -> List<Link> fails Refusal {
  @tracker.links(@book, @node_at(path), :target)
}

fn Validator.node_at(self, path: Str) -> NodeId fails Refusal {
  @tracker.document.find(documents.root, steps_of(path))
    else fail Refusal { path, reason: :not_found }
}

// Makes a path from names and positions. Use it for names from data, which may have a / or a ~.
pub fn path_of(steps: [Text]) -> Text { pointer.format_path(steps) }

pub fn steps_of(path: Str) -> List<Text> fails Refusal {
  pointer.parse_path(path) else fail Refusal { path, reason: :malformed_path }
}

fn is_nested_within(value: Tree, levels: Int) -> Bool {
  match value {
    :list(items) => levels > 0 and items.all(item => is_nested_within(item, levels - 1))
    :object(fields) => levels > 0 and fields.values.all(item => is_nested_within(item, levels - 1))
    :null | :bool(_) | :number(_) | :text(_) => true
  }
}
