// The validator as it was before it was tuned, over a simpler document. The package has to give
// exactly its answers, down to the ids of errors (tests/against_plain.tests).

part editing, replacing

import json { Tree }
import revalidate { BadRule, Changes, Error, Link, Refusal, Rule, max_nesting }
import /core/nodes { kind_of }
import /core/plan
import /core/pointer
import /tests/support/edits { Edit }
import ./document as documents { Document, NodeId, Shift }
import ./index { Aspect, BranchId }
import ./tracker { Tracker }

// A document, its rules and its current errors.
pub type Validator { document: Document, tracker: Tracker }

// Copies a document in, and validates all of it.
pub fn Validator.new(declared: [Rule], value: Tree) -> Validator fails BadRule | Refusal {
  var tracking = Tracker.new(declared.map(rule => plan.compile(rule)))
  if not is_nested_within(value, max_nesting) { fail Refusal { path: "", reason: :too_deep } }

  document = Document.new(value)
  tracking.enter(document, documents.root, index.trunk())
  _ = tracking.settle(document)
  Validator { document, tracker: tracking }
}

pub fn Validator.apply(edit self, change: Edit) -> Changes fails Refusal {
  match change {
    :insert(path, value) => @insert(path, value)
    :remove(path) => @remove(path)
    :replace(path, value) => @replace(path, value)
    :move(path, position) => @move(path, position)
  }
}

// Returns every current error. They're in the order of the values that were checked, and then of
// the rules.
pub fn Validator.errors(self) -> List<Error> { @tracker.errors(@document) }

pub fn Validator.error_count(self) -> Size { @tracker.error_count() }

// Returns an error with the path that it has now, or none if it has cleared.
pub fn Validator.error(self, id: Int) -> Error? { @tracker.error(@document, id) }

// Returns a copy of the value at a path. The path "" is the whole document.
pub fn Validator.get(self, path: Str) -> Tree? fails Refusal {
  @document.tree(try @document.find(documents.root, steps_of(path)))
}

pub fn Validator.targets_of(self, path: Str) -> List<Link> fails Refusal {
  @tracker.links(@document, @node_at(path), :referrer)
}

pub fn Validator.referrers_of(self, path: Str) -> List<Link> fails Refusal {
  @tracker.links(@document, @node_at(path), :target)
}

fn Validator.node_at(self, path: Str) -> NodeId fails Refusal {
  @document.find(documents.root, steps_of(path)) else fail Refusal { path, reason: :not_found }
}

fn steps_of(path: Str) -> List<Text> fails Refusal {
  pointer.parse_path(path) else fail Refusal { path, reason: :malformed_path }
}

fn is_nested_within(value: Tree, levels: Int) -> Bool {
  match value {
    :list(items) => levels > 0 and items.all(item => is_nested_within(item, levels - 1))
    :object(fields) => levels > 0 and fields.values.all(item => is_nested_within(item, levels - 1))
    :null | :bool(_) | :number(_) | :text(_) => true
  }
}
