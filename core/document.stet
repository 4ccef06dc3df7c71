// A JSON document in which every value has an id. A value keeps its id when its neighbors come and
// go, and its path is worked out when it's asked for.

part changing

import json { Tree }
import ./arena { Arena, nowhere, offset }
import ./nodes { Kind, Layout, NodeId, Value }
import ./pointer
import ./ropes { Ropes }
import ./shapes { ShapeId, Shapes, unshaped }
import ./symbols { Symbol, Symbols }
import ./tally_layout

pub type Document {
  pub memory: Arena,
  pub readonly shapes: Shapes,
  ropes: Ropes = Ropes.new(),
  // The name of each member of an object that has no shape.
  names: Map<NodeId, Text> = Map(),
  // The members of each such object that's large, by name.
  directories: Map<NodeId, Map<Text, NodeId>> = Map(),
}

pub const root: NodeId = 1

// Most objects are small, and searching one costs less than a table for it would.
const max_searched_members = 8

// How an edit shifted a list's items: it took one out, or put one in, or did both to the same one.
pub data Shift { list: NodeId, removed_at: Size? = none, inserted_at: Size? = none }

// Returns where the item that's now at a position was before, unless that item is new.
inline fn Shift.old_position(self, position: Size) -> Int {
  claim every items: List<NodeId>, fresh: NodeId {
    if @applied(items, fresh)?.get(position) is some(item) {
      item == fresh or items.get(result) == item
    }
  }

  if position == @inserted_at { return @removed_at else position }

  between = position - Int(@inserted_at is some(at) and position > at)
  between + Int(@removed_at is some(at) and between >= at)
}

// A list's items once the edit is over, or none if they lack its positions. It may add `fresh`.
spec fn Shift.applied(self, items: [NodeId], fresh: NodeId) -> [NodeId]? {
  match (@removed_at, @inserted_at) {
    (some(start), some(end)) if max(start, end) < items.size => ropes.moved(items, start, end)
    (some(start), none) if start < items.size => items.without(start)
    (none, some(end)) if end <= items.size => ropes.inserted(items, end, fresh)
    else => none
  }
}

// The document starts as null. `known` has the names that `member` will be asked for.
pub fn Document.new(take known: Symbols, take empty: Arena = Arena.new()) -> Document {
  var memory = empty
  node = memory.allocate(1)
  nodes.create(edit memory, node, nowhere, Value.null())
  Document { memory, shapes: Shapes.new(known) }
}

pub inline fn Document.value(self, node: NodeId) -> Value { nodes.load(@memory, node) }

pub inline fn Document.kind(self, node: NodeId) -> Kind { @value(node).kind() }

// Returns the bytes of a text, or the source of a number that isn't a Fixed.
pub inline fn Document.spelling(self, node: NodeId) -> [u8] { nodes.spelling(@memory, node) }

// A scalar has no children.
pub inline fn Document.size(self, node: NodeId) -> Size {
  value = @value(node)
  if not value.is_container() { return 0 }
  if value.layout() == :rope { @ropes.size(value.children()) } else { value.short_size() }
}

pub fn Document.children(self, node: NodeId) -> List<NodeId> {
  value = @value(node)
  if not value.is_container() { return [] }
  if value.layout() != :rope {
    return List.filled_by(value.short_size(), at => @short_child(value, at))
  }

  var ids = List<NodeId>()
  @ropes.collect(value.children(), edit ids)
  ids
}

// Returns a child of a list or an object that isn't in a rope.
pub inline fn Document.short_child(self, parent: Value, position: Size) -> NodeId {
  if parent.layout() == :run { return u32(parent.children() + position) }
  @memory.load32(offset(parent.children()) + 4 * position)
}

pub inline fn Document.child_at(self, node: NodeId, position: Size) -> NodeId? {
  value = @value(node)
  if value.is_container() { @child_in(value, position) } else { none }
}

// Does the same, given the value of a list or an object.
pub inline fn Document.child_in(self, parent: Value, position: Size) -> NodeId? {
  if parent.layout() == :rope { return @ropes.get(parent.children(), position) }
  if position < parent.short_size() { @short_child(parent, position) } else { none }
}

pub inline fn Document.nth_child(self, node: NodeId, position: Size) -> NodeId {
  @child_at(node, position) else panic("the node has that many children")
}

pub inline fn Document.prefetch_node(self, node: NodeId) { @memory.prefetch(offset(node)) }

// Starts to fetch what `parent` and `position` will read, after the node itself.
pub inline fn Document.prefetch_holder(self, node: NodeId) {
  holder = nodes.holder(@memory, node)
  if nodes.is_in_rope(@memory, node) { @ropes.prefetch(holder) } else { @prefetch_node(holder) }
}

// A record of a few dozen values takes about this many cache lines.
const prefetched_lines = 14

// Starts to fetch the cells that follow a node's, which usually hold what's inside it.
pub inline fn Document.prefetch(self, node: NodeId) {
  for line in 0..prefetched_lines { @memory.prefetch(offset(node) + 64 * line) }
}

// Returns the member or the item that one step of a path leads to.
pub fn Document.child(self, node: NodeId, step: Str) -> NodeId? {
  value = @value(node)
  if value.is_list() { return @child_at(node, try pointer.position(step)) }
  if not value.is_object() { return none }
  if value.shape() != unshaped {
    position = try @shapes.members_of(value.shape()).find_where(member => member.name == step)
    return @short_child(value, position)
  }

  if @size(node) > max_searched_members { return try @directories[node].get(step) }
  for position in 0..@size(node) {
    if @child_at(node, position) is some(member) and @names[member] == step { return member }
  }

  none
}

// Does the same as `child`, for a step that has a symbol.
pub inline fn Document.member(self, node: NodeId, symbol: Symbol) -> NodeId? {
  value = @value(node)
  if not value.is_object() or value.shape() == unshaped {
    return @child(node, @shapes.symbols.text(symbol))
  }

  @short_child(value, try @shapes.position_of(value.shape(), symbol))
}

pub fn Document.find(self, start: NodeId, steps: [Text]) -> NodeId? {
  var node = start
  for step in steps { node = try @child(node, step) }
  node
}

pub inline fn Document.parent(self, child: NodeId) -> NodeId {
  holder = nodes.holder(@memory, child)
  if nodes.is_in_rope(@memory, child) { @ropes.owner(holder) } else { holder }
}

pub inline fn Document.position(self, child: NodeId) -> Size {
  holder = nodes.holder(@memory, child)
  if nodes.is_in_rope(@memory, child) { return @ropes.position(holder, child) }

  parent = @value(holder)
  if parent.layout() == :run { return child - parent.children() }
  var position: Size = 0
  while @short_child(parent, position) != child { position += 1 }
  position
}

pub fn Document.name(self, member: NodeId) -> Str {
  shape = @value(@parent(member)).shape()
  if shape == unshaped { @names[member] } else { @shapes.members_of(shape)[@position(member)].name }
}

// Returns a node's path, or the path that it had before a shift.
pub fn Document.path(self, node: NodeId, before: Shift? = none) -> Text {
  var path = ""
  @write_path(edit path, root, node, before)
  path
}

// Adds the steps that lead from a node down to one that's inside it.
// allow(may-not-terminate): each call goes one level up.
pub fn Document.write_path(self, edit path: Text, start: NodeId, node: NodeId, before: Shift?) {
  if node == start { return }

  parent = @parent(node)
  @write_path(edit path, start, parent, before)
  position = match before {
    some(shift) if shift.list == parent => shift.old_position(@position(node))
    else => @position(node)
  }

  @write_step(edit path, parent, node, position)
}

pub inline fn Document.write_step(
  self,
  edit path: Text,
  parent: NodeId,
  child: NodeId,
  position: Int,
) {
  value = @value(parent)
  if value.is_list() {
    path.push('/')
    path.add_int(position)
  } else if value.shape() != unshaped {
    path.add(@shapes.members_of(value.shape())[position].step)
  } else {
    pointer.add_step(edit path, @names[child])
  }
}

// allow(may-not-terminate): each call goes one level down, and max_nesting limits the levels.
pub fn Document.tree(self, node: NodeId) -> Tree {
  match @kind(node) {
    :list => :list(@children(node).map(item => @tree(item)))
    :object => json.from_members(@children(node).map(member => (@name(member), @tree(member))))
    :null | :bool | :number | :text => nodes.unpack(@memory, node)
  }
}

// Says whether a list's items from `first` to `last` are all the same, and spelled the same way.
pub fn Document.are_copies(self, list: NodeId, first: Size, last: Size) -> Bool {
  original = @tree(@nth_child(list, first))
  for position in first + 1..=last {
    if @tree(@nth_child(list, position)) != original { return false }
  }

  true
}

// Counts all that's allocated, so that a test can see a leak. A document that's null has 1.
pub fn Document.count_live(self) -> Int {
  @memory.count_live() + @ropes.count_live() + @names.size + @directories.size
}
