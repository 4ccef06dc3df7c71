// The values from the top of the document down to the one that's being worked on, and the paths
// that values have before and after the edit.

import ./document { Document, Shift, root }
import ./nodes { NodeId }
import ./states { StateId, root_state }

// `path_size` is how much of the edit's path leads here.
pub data Place { node: NodeId, state: StateId, path_size: Size = 0 }

// There's a place for each depth. Those up to `end` are on the edit's path, and stay as they are
// until it's over. Those below are set by whatever goes down there.
pub type Trail {
  places: List<Place> = [Place { node: root, state: root_state }],
  pub readonly end: Size = 0,
  edit_path: Text = "",
  // How the edit has shifted a list's items, once it has.
  pub shift: Shift? = none,
}

pub fn Trail.new() -> Trail { Trail {} }

pub inline fn Trail.place(self, depth: Size) -> Place { @places[depth] }

pub inline fn Trail.node(self, depth: Size) -> NodeId { @places[depth].node }

pub spec fn Trail.has(self, depth: Size, node: NodeId) -> Bool { @places.get(depth)?.node == node }

pub inline fn Trail.set(edit self, depth: Size, place: Place) {
  if depth == @places.size { @places.push(place) } else { @places[depth] = place }
}

// Sets only the node, for a caller that follows branches and not states.
pub inline fn Trail.visit(edit self, depth: Size, node: NodeId) {
  if depth == @places.size {
    @places.push(Place { node, state: states.unwatched })
  } else {
    @places[depth].node = node
  }
}

// Starts an edit, whose path leads through the places that have been set down to this depth.
pub inline fn Trail.start_edit(edit self, path: Str, depth: Size) {
  @edit_path.clear()
  @edit_path.add(path)
  (@end, @shift) = (depth, none)
}

// Makes the trail end one place sooner. Returns the node that it leaves, or none if it's at the
// top.
pub inline fn Trail.step_back(edit self) -> NodeId? {
  if @end == 0 { return none }

  @end -= 1
  @node(@end + 1)
}

// Adds the path of a node at this depth, or the one that it had before a shift. As much as possible
// is copied from the edit's, since finding a position in a long list is slow.
pub inline fn Trail.write_path(
  self,
  edit out: Text,
  document: Document,
  node: NodeId,
  depth: Size,
  before: Shift?,
) {
  var shared = node, level = depth
  while level > @end or @node(level) != shared {
    shared = document.parent(shared)
    level -= 1
  }

  out.add(@edit_path[..@places[level].path_size])
  if shared != node { document.write_path(edit out, shared, node, before) }
}
