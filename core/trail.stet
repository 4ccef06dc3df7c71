// The values from the top of the document down to the one that's being worked on.

import ./document { Document, Shift, root }
import ./nodes { NodeId }
import ./states { StateId, start }

// `path_size` is how much of the edit's path leads here.
pub data Place { node: NodeId, state: StateId, path_size: Size = 0 }

// There's a place for each depth. Those up to `end` are on the edit's path, and stay as they are
// until it's over. Those below are set by whatever goes down there.
pub type Trail { places: List<Place> = [Place { node: root, state: start }], pub end: Size = 0 }

pub fn Trail.new() -> Trail { Trail {} }

pub inline fn Trail.place(self, depth: Size) -> Place { @places[depth] }

pub inline fn Trail.node(self, depth: Size) -> NodeId { @places[depth].node }

pub spec fn Trail.has(self, depth: Size, node: NodeId) -> Bool { @places.get(depth)?.node == node }

pub inline fn Trail.set(edit self, depth: Size, place: Place) {
  if depth == @places.size { @places.push(place) } else { @places[depth] = place }
}

// Sets only the node, for a caller that follows branches and not states.
pub inline fn Trail.visit(edit self, depth: Size, node: NodeId) {
  if depth == @places.size {
    @places.push(Place { node, state: states.unwatched })
  } else {
    @places[depth].node = node
  }
}

// Returns the path of a node at this depth, or the path that it had before a shift, and then
// `suffix`. As much of it as possible is copied from the edit's.
pub inline fn Trail.path(
  self,
  document: Document,
  edited: Str,
  node: NodeId,
  depth: Size,
  before: Shift?,
  suffix: Str,
) -> Text {
  var shared = node, level = depth
  while level > @end or @node(level) != shared {
    shared = document.parent(shared)
    level -= 1
  }

  start_of_path = edited[..@places[level].path_size]
  if shared == node { return joined(start_of_path, suffix) }

  var path = ""
  path.reserve(start_of_path.size + usual_step_size * (depth - level) + suffix.size)
  path.add(start_of_path)
  document.write_path(edit path, shared, node, before)
  path.add(suffix)
  path
}

const usual_step_size = 8

pub inline fn joined(path: Str, suffix: Str) -> Text {
  if suffix.is_empty() { copy path } else { path + suffix }
}
