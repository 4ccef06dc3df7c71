// A JSON document in which every value has an id. A value keeps its id when its neighbors come and
// go, and its path is worked out when it's asked for.

import json { Tree }
import ./order { Order, Sequence }
import ./pointer

pub type NodeId = order.Id

pub table Kind | description: Str {
  null         | "null"
  bool         | "true or false"
  number       | "a number"
  text         | "text"
  list         | "a list"
  object       | "an object"
}

type Node {
  parent: NodeId? = none,
  name: Text = "",  // Only an object's members have names.
  kind: Kind = :null,
  scalar: Tree = :null,  // This stays null in a list or an object.
  children: Sequence = Sequence.empty(),
}

pub type Document {
  nodes: List<Node> = [],
  vacant: List<NodeId> = [],
  order: Order = Order.new(),
  // The members of each large object, by name.
  directories: Map<NodeId, Map<Text, NodeId>> = Map(),
}

pub const root: NodeId = 0

// Most objects are small, and searching one costs less than a table for it would.
const max_searched_members = 8

// How an insertion or a removal moved a list's items: those that are now at `first` or later were
// each moved by `distance`.
pub data Shift { list: NodeId, first: Size, distance: Int }

pub fn kind_of(value: Tree) -> Kind {
  match value {
    :null => :null
    :bool(_) => :bool
    :number(_) => :number
    :text(_) => :text
    :list(_) => :list
    :object(_) => :object
  }
}

pub fn Document.new(value: Tree) -> Document {
  var document = Document {}
  _ = document.add_node(none, "", value)
  document
}

pub fn Document.kind(self, node: NodeId) -> Kind { @nodes[node].kind }

// Returns none for a list or an object.
pub fn Document.scalar(self, node: NodeId) -> read Tree? {
  if @kind(node) is :list | :object { none } else { @nodes[node].scalar }
}

pub fn Document.name(self, member: NodeId) -> Str { @nodes[member].name }

pub fn Document.size(self, node: NodeId) -> Size { @order.size(@nodes[node].children) }

pub fn Document.children(self, node: NodeId) -> List<NodeId> { @order.ids(@nodes[node].children) }

pub fn Document.child_at(self, node: NodeId, position: Size) -> NodeId? {
  @order.get(@nodes[node].children, position)
}

pub fn Document.position(self, child: NodeId) -> Size { @order.position(child) }

// Returns the member or the item that one step of a path leads to.
pub fn Document.child(self, node: NodeId, step: Str) -> NodeId? {
  if @kind(node) == :list { return @child_at(node, try pointer.position(step)) }
  if @size(node) > max_searched_members { return try @directories[node].get(step) }

  for position in 0..@size(node) {
    if @child_at(node, position) is some(member) and @name(member) == step { return member }
  }

  none
}

pub fn Document.find(self, start: NodeId, steps: [Text]) -> NodeId? {
  var node = start
  for step in steps { node = try @child(node, step) }
  node
}

pub fn Document.ancestor(self, node: NodeId, levels: Size) -> NodeId {
  var ancestor = node
  for _ in 0..levels {
    ancestor = @nodes[ancestor].parent else panic("the node is that deep")
  }

  ancestor
}

// Returns a node's path, or the path that it had before a shift.
pub fn Document.path(self, node: NodeId, before: Shift? = none) -> Text {
  var steps = List<Text>(), child = node
  while @nodes[child].parent is some(parent) {
    if @kind(parent) == :object {
      steps.push(@name(child))
    } else {
      var position: Int = @position(child)
      if before is some(shift) and shift.list == parent and position >= shift.first {
        position -= shift.distance
      }

      steps.push("{position}")
    }

    child = parent
  }

  steps.reverse()
  pointer.format_path(steps)
}

// Returns a key that sorts nodes as they'd be written out.
pub fn Document.reading_order(self, node: NodeId) -> List<Int> {
  var positions = List<Int>(), child = node
  while @nodes[child].parent is some(parent) {
    positions.push(@position(child))
    child = parent
  }

  positions.reverse()
  positions
}

// allow(may-not-terminate): each call goes one level down, and max_nesting limits the levels.
pub fn Document.tree(self, node: NodeId) -> Tree {
  match @kind(node) {
    :list => :list(@children(node).map(item => @tree(item)))
    :object => json.from_members(@children(node).map(member => (@name(member), @tree(member))))
    :null | :bool | :number | :text => @nodes[node].scalar
  }
}

pub fn Document.insert_item(edit self, list: NodeId, position: Size, value: Tree) -> NodeId {
  require @kind(list) == :list

  item = @add_node(list, "", value)
  @order.insert(edit @nodes[list].children, position, item)
  item
}

// Adds a member at the end of an object that doesn't have one by that name.
pub fn Document.add_member(edit self, object: NodeId, name: Str, value: Tree) -> NodeId {
  require @kind(object) == :object

  member = @add_node(object, name, value)
  end = @size(object)
  @order.insert(edit @nodes[object].children, end, member)
  if edit @directories.get(object) is some(directory) {
    directory[name] = member
  } else {
    @list_members_if_large(object)
  }

  member
}

// Removes a member or an item. Its id, and those inside it, will be used again.
pub fn Document.remove(edit self, child: NodeId) {
  parent = @ancestor(child, 1)
  position = @position(child)
  @order.remove(edit @nodes[parent].children, position)
  if edit @directories.get(parent) is some(directory) { directory.swap_remove(@nodes[child].name) }
  @release(child)
}

// Gives a node a new value. It keeps its id, but nothing inside it does.
pub fn Document.overwrite(edit self, node: NodeId, value: Tree) {
  @release_children(node)
  @fill(node, value)
}

// Puts all of an object's members in this order.
pub fn Document.reorder(edit self, object: NodeId, members: [NodeId]) {
  require members.size == @size(object)

  children = @order.build(members)
  @nodes[object].children = children
}

fn Document.add_node(edit self, parent: NodeId?, name: Str, value: Tree) -> NodeId {
  node = @vacant.pop() else u32(@nodes.size)
  if node == @nodes.size { @nodes.push(Node {}) }
  @nodes[node] = Node { parent, name }
  @fill(node, value)
  node
}

fn Document.fill(edit self, node: NodeId, value: Tree) {
  var children = List<NodeId>(), scalar = Tree.null
  match value {
    :list(items) => for item in items { children.push(@add_node(node, "", item)) }
    :object(fields) => for at, name in fields.names {
      children.push(@add_node(node, name, fields.values[at]))
    }
    :null | :bool(_) | :number(_) | :text(_) => scalar = value
  }

  sequence = @order.build(children)
  @nodes[node].kind = kind_of(value)
  @nodes[node].scalar = scalar
  @nodes[node].children = sequence
  if value is :object(_) { @list_members_if_large(node) }
}

fn Document.list_members_if_large(edit self, object: NodeId) {
  if @size(object) <= max_searched_members { return }

  var directory = Map<Text, NodeId>()
  for member in @children(object) { directory[@name(member)] = member }
  @directories[object] = directory
}

// allow(may-not-terminate): each call goes one level down, and max_nesting limits the levels.
fn Document.release(edit self, node: NodeId) {
  @release_children(node)
  @nodes[node] = Node {}
  @vacant.push(node)
}

fn Document.release_children(edit self, node: NodeId) {
  for child in @children(node) { @release(child) }
  if @kind(node) == :object { @directories.swap_remove(node) }
}
