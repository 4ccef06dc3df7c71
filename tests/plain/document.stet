// A JSON document in which every value has an id that it keeps. Ids are never used again.

import json { Tree }
import /core/nodes { Kind, kind_of }
import /core/pointer

pub type NodeId = u32

type Node {
  parent: NodeId? = none,
  name: Text = "",  // Only an object's members have names.
  kind: Kind = :null,
  scalar: Tree = :null,  // This stays null in a list or an object.
  children: List<NodeId> = [],
}

pub type Document { nodes: List<Node> = [] }

pub const root: NodeId = 0

// A list's items as they were before an edit.
pub data Shift { list: NodeId, items: List<NodeId> }

pub fn Document.new(value: Tree) -> Document {
  var document = Document {}
  _ = document.add_node(none, "", value)
  document
}

pub fn Document.kind(self, node: NodeId) -> Kind { @nodes[node].kind }

pub fn Document.scalar(self, node: NodeId) -> read Tree? {
  if @kind(node) is :list | :object { none } else { @nodes[node].scalar }
}

pub fn Document.name(self, member: NodeId) -> Str { @nodes[member].name }

pub fn Document.size(self, node: NodeId) -> Size { @nodes[node].children.size }

pub fn Document.children(self, node: NodeId) -> List<NodeId> { @nodes[node].children }

pub fn Document.child_at(self, node: NodeId, position: Size) -> NodeId? {
  @nodes[node].children.get(position)
}

pub fn Document.position(self, child: NodeId) -> Size {
  @nodes[@ancestor(child, 1)].children.find(child) else panic("a child is in its parent")
}

pub fn Document.child(self, node: NodeId, step: Str) -> NodeId? {
  if @kind(node) == :list { return @child_at(node, try pointer.position(step)) }
  @nodes[node].children.first_where(member => @name(member) == step)
}

pub fn Document.find(self, start: NodeId, steps: [Text]) -> NodeId? {
  var node = start
  for step in steps { node = try @child(node, step) }
  node
}

pub fn Document.ancestor(self, node: NodeId, levels: Size) -> NodeId {
  var ancestor = node
  for _ in 0..levels {
    ancestor = @nodes[ancestor].parent else panic("the node is that deep")
  }

  ancestor
}

// Returns a node's path, or the path that it had before a shift.
pub fn Document.path(self, node: NodeId, before: Shift? = none) -> Text {
  var steps = List<Text>(), child = node
  while @nodes[child].parent is some(parent) {
    if @kind(parent) == :object {
      steps.push(@name(child))
    } else {
      position = match before {
        some(shift) if shift.list == parent => shift.items.find(child) else panic("it was there")
        else => @position(child)
      }

      steps.push("{position}")
    }

    child = parent
  }

  steps.reverse()
  pointer.format_path(steps)
}

// Returns a key that sorts nodes as they'd be written out.
pub fn Document.reading_order(self, node: NodeId) -> List<Int> {
  var positions = List<Int>(), child = node
  while @nodes[child].parent is some(parent) {
    positions.push(@position(child))
    child = parent
  }

  positions.reverse()
  positions
}

// allow(may-not-terminate): each call goes one level down, and max_nesting limits the levels.
pub fn Document.tree(self, node: NodeId) -> Tree {
  match @kind(node) {
    :list => :list(@children(node).map(item => @tree(item)))
    :object => json.from_members(@children(node).map(member => (@name(member), @tree(member))))
    :null | :bool | :number | :text => @nodes[node].scalar
  }
}

pub fn Document.insert_item(edit self, list: NodeId, position: Size, value: Tree) -> NodeId {
  item = @add_node(list, "", value)
  @nodes[list].children.insert(position, item)
  item
}

pub fn Document.add_member(edit self, object: NodeId, name: Str, value: Tree) -> NodeId {
  member = @add_node(object, name, value)
  @nodes[object].children.push(member)
  member
}

pub fn Document.remove(edit self, child: NodeId) {
  parent = @ancestor(child, 1)
  @nodes[parent].children.retain(other => other != child)
}

pub fn Document.reorder(edit self, parent: NodeId, children: [NodeId]) {
  @nodes[parent].children = children
}

// allow(may-not-terminate): each call goes one level down, and max_nesting limits the levels.
pub fn Document.overwrite(edit self, node: NodeId, value: Tree) {
  @nodes[node].kind = kind_of(value)
  @nodes[node].scalar = :null
  @nodes[node].children.clear()
  match value {
    :list(items) => for at, item in items { _ = @insert_item(node, at, item) }
    :object(fields) => for at, name in fields.names {
      _ = @add_member(node, name, fields.values[at])
    }
    :null | :bool(_) | :number(_) | :text(_) => @nodes[node].scalar = value
  }
}

fn Document.add_node(edit self, parent: NodeId?, name: Str, value: Tree) -> NodeId {
  node = u32(@nodes.size)
  @nodes.push(Node { parent, name })
  @overwrite(node, value)
  node
}
