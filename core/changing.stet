// Adds values to a document, moves them and removes them.

part of document

// A list or an object with more children than this keeps them in a rope.
const max_short_size = 64

// Returns a list's items or an object's values.
pub inline fn children_of(value: Tree) -> [Tree] {
  match value {
    :list(items) => items
    :object(fields) => fields.values
    :null | :bool(_) | :number(_) | :text(_) => []
  }
}

// Gives a node a new value. It keeps its id, but nothing inside it does.
pub fn Document.overwrite(edit self, node: NodeId, value: Tree) {
  @release_contents(node)
  @fill(node, value)
}

// Does the same, where both values are scalars and the new one has been packed.
pub inline fn Document.overwrite_scalar(edit self, node: NodeId, scalar: Value) {
  if @value(node).is_stored() { @memory.discard(@value(node).blob()) }
  nodes.store(edit @memory, node, scalar)
}

pub fn Document.insert_item(edit self, list: NodeId, position: Size, value: Tree) -> NodeId {
  require @kind(list) == :list

  item = @insert_cell(list, position)
  @fill(item, value)
  item
}

// Adds a member at the end of an object that doesn't have one by that name.
pub fn Document.add_member(edit self, object: NodeId, name: Str, value: Tree) -> NodeId {
  require @kind(object) == :object

  names = @shaped_names(object)
  member = @insert_cell(object, @size(object))
  @fill(member, value)
  if names is some(others) {
    @rename(object, others + [name])
    return member
  }

  @names[member] = name
  if edit @directories.get(object) is some(directory) {
    directory[name] = member
  } else {
    @list_members_if_large(object)
  }

  member
}

// Removes a member or an item. Its id, and those inside it, will be used again.
pub fn Document.remove(edit self, parent: NodeId, position: Size) {
  child = @nth_child(parent, position)
  @remove_cell(parent, position)
  if @kind(parent) == :object {
    if take @shaped_names(parent) is some(names) {
      @rename(parent, names[..position] + names[position + 1..])
    } else {
      name = @names.swap_remove(child) else panic("a member has a name")
      if edit @directories.get(parent) is some(directory) { directory.swap_remove(name) }
    }
  }

  @release_contents(child)
  @memory.free(child, 1)
}

// Moves a list's item from one position to another. Every value keeps its id.
pub fn Document.move_item(edit self, list: NodeId, start: Size, end: Size) {
  require @kind(list) == :list

  value = @value(list)
  if value.layout() == :rope {
    return @ropes.move(edit @memory, value.children(), start, end)
  }

  @lay_out(list, with_item_moved(@children(list), start, end), is_long: false)
}

fn with_item_moved(take items: List<NodeId>, start: Size, end: Size) -> List<NodeId> {
  claim result == ropes.moved(old items, start, end)

  item = items.remove(start)
  items.insert(end, item)
  items
}

// Puts all of an object's members in this order.
pub fn Document.reorder(edit self, object: NodeId, members: [NodeId]) {
  require members.size == @size(object)

  names = if @value(object).shape() == unshaped {
    none
  } else {
    some(members.map(member => copy @name(member)))
  }

  @lay_out(object, members, is_long: @value(object).layout() == :rope)
  if names is some(reordered) { @rename(object, reordered) }
}

// Building a value takes `open`, then `add_child` for each child, and `close`.

// allow(may-not-terminate): each call goes one level down, and max_nesting limits the levels.
fn Document.fill(edit self, node: NodeId, value: Tree) {
  if value is not :list(_) | :object(_) { return @put_scalar(node, value) }

  run = @open(node, value)
  for position, child in children_of(value) {
    cell = @add_child(node, run, position, child)
    if child is :list(_) | :object(_) { @fill(cell, child) }
  }

  @close(node, value)
}

pub inline fn Document.put_scalar(edit self, node: NodeId, scalar: Tree) {
  value = nodes.pack(edit @memory, scalar)
  nodes.store(edit @memory, node, value)
}

// Makes a node a list or an object. Returns the run of cells for its children, or else `nowhere`.
pub inline fn Document.open(edit self, node: NodeId, value: Tree) -> NodeId {
  size = children_of(value).size
  kind: Kind = if value is :object(_) { :object } else { :list }
  shape = if value is :object(fields) { @shapes.shape_for(fields.names) } else { unshaped }
  if 0 < size <= max_short_size and not @memory.prefers_single_cells() {
    run = @memory.allocate(size)
    nodes.store(edit @memory, node, Value.container(kind, :run, run, u8(size), shape))
    return run
  }

  nodes.store(edit @memory, node, Value.container(kind, :array, nowhere, 0, shape))
  nowhere
}

// A list or an object is left as null, for the caller to open.
pub inline fn Document.add_child(
  edit self,
  parent: NodeId,
  run: NodeId,
  position: Size,
  child: Tree,
) -> NodeId {
  value = if child is :list(_) | :object(_) {
    Value.null()
  } else {
    nodes.pack(edit @memory, child)
  }

  if run == nowhere {
    cell = @insert_cell(parent, position)
    nodes.store(edit @memory, cell, value)
    return cell
  }

  cell = u32(run + position)
  nodes.create(edit @memory, cell, parent, value)
  cell
}

pub inline fn Document.close(edit self, node: NodeId, value: Tree) {
  if value is :object(fields) and @value(node).shape() == unshaped {
    @keep_names(node, fields.names)
  }
}

// Returns a list's or an object's block of tallies, which starts as zeros and lasts as long as the
// value does.
pub inline fn Document.tally_block(edit self, node: NodeId, cells: Size) -> arena.Address {
  value = @value(node)
  if value.tallies() != nowhere { return value.tallies() }

  block = @memory.allocate(cells)
  for cell in 0..cells { @memory.span(offset(block) + 16 * cell, 16).fill(0) }

  @tally_header(block).store_le32(0, u32(cells))
  nodes.store(edit @memory, node, value.with_tallies(block))
  block
}

inline fn Document.tally_header(self, block: arena.Address) -> edit [u8] {
  @memory.span(offset(block), tally_layout.header_size)
}

// Names

// Returns none if the object has no shape.
fn Document.shaped_names(self, object: NodeId) -> List<Text>? {
  shape = @value(object).shape()
  if shape == unshaped { none } else { @shapes.members_of(shape).map(member => member.name) }
}

// Names the members of an object that had a shape.
fn Document.rename(edit self, object: NodeId, names: List<Text>) {
  value = @value(object)
  shape = @shapes.shape_for(names)
  @set_children(object, value.layout(), value.children(), value.short_size(), shape)
  if shape == unshaped { @keep_names(object, names) }
}

fn Document.keep_names(edit self, object: NodeId, names: [Text]) {
  for position, member in @children(object) { @names[member] = names[position] }
  @list_members_if_large(object)
}

fn Document.list_members_if_large(edit self, object: NodeId) {
  if @size(object) <= max_searched_members { return }

  var directory = Map<Text, NodeId>()
  for member in @children(object) { directory[@names[member]] = member }
  @directories[object] = directory
}

// Layouts

inline fn cells_for_ids(count: Size) -> Size { (count + 3) / 4 }

inline fn Document.set_children(
  edit self,
  node: NodeId,
  layout: Layout,
  children: u32,
  size: u8,
  shape: ShapeId,
) {
  before = @value(node)
  value = Value.container(before.kind(), layout, children, size, shape)
  nodes.store(edit @memory, node, value.with_tallies(before.tallies()))
}

// Inserts a child that's null.
fn Document.insert_cell(edit self, parent: NodeId, position: Size) -> NodeId {
  cell = @memory.allocate(1)
  nodes.create(edit @memory, cell, parent, Value.null())
  if @value(parent).short_size() == max_short_size {
    @lay_out(parent, @children(parent), is_long: true)
  }

  value = @value(parent)
  if value.layout() == :rope {
    @ropes.insert(edit @memory, value.children(), position, cell)
    return cell
  }

  size = value.short_size()
  block = @as_array(value, size + 1)
  edit ids = @memory.span(offset(block), 4 * (size + 1))
  ids.copy_items(4 * position, 4 * position + 4, 4 * (size - position))
  ids.store_le32(4 * position, cell)
  @set_children(parent, :array, block, size + 1, value.shape())
  cell
}

fn Document.remove_cell(edit self, parent: NodeId, position: Size) {
  value = @value(parent)
  if value.layout() == :rope { return @ropes.remove(value.children(), position) }

  size = value.short_size()
  block = @as_array(value, size)
  edit ids = @memory.span(offset(block), 4 * size)
  ids.copy_items(4 * position + 4, 4 * position, 4 * (size - 1 - position))
  shrunk = @memory.resize(block, cells_for_ids(size), cells_for_ids(size - 1))
  @set_children(parent, :array, shrunk, size - 1, value.shape())
}

// Returns a block that has the ids of a short container's children, with room for this many.
inline fn Document.as_array(edit self, value: Value, room: Size) -> arena.Address {
  size = value.short_size()
  if value.layout() == :array {
    return @memory.resize(value.children(), cells_for_ids(size), cells_for_ids(room))
  }

  block = @memory.allocate(cells_for_ids(room))
  for at in 0..size {
    @memory.store32(offset(block) + 4 * at, value.children() + at)
  }

  block
}

// Puts a container's children in this order, in a rope or else in an array.
fn Document.lay_out(edit self, parent: NodeId, children: [NodeId], is_long: Bool) {
  value = @value(parent)
  if not is_long {
    block = @as_array(value, children.size)
    for at, child in children { @memory.store32(offset(block) + 4 * at, child) }
    return @set_children(parent, :array, block, u8(children.size), value.shape())
  }

  if value.layout() != :run { @release_layout(value) }
  rope = @ropes.create(parent)
  for position, child in children { @ropes.insert(edit @memory, rope, position, child) }
  @set_children(parent, :rope, rope, 0, value.shape())
}

// Freeing

// allow(may-not-terminate): each call goes one level down, and max_nesting limits the levels.
fn Document.release_contents(edit self, node: NodeId) {
  value = @value(node)
  if value.is_stored() { @memory.discard(value.blob()) }
  if not value.is_container() { return }

  if value.tallies() != nowhere {
    @memory.free(value.tallies(), @tally_header(value.tallies()).load_le32(0))
  }

  if value.is_object() and value.shape() == unshaped {
    for member in @children(node) { @names.swap_remove(member) }
    @directories.swap_remove(node)
  }

  if value.layout() == :rope {
    for child in @children(node) {
      @release_contents(child)
      @memory.free(child, 1)
    }
  } else {
    for position in 0..value.short_size() {
      child = @short_child(value, position)
      if @value(child).is_stored() or @value(child).is_container() { @release_contents(child) }
      if value.layout() == :array { @memory.free(child, 1) }
    }
  }

  @release_layout(value)
}

inline fn Document.release_layout(edit self, value: Value) {
  size = value.short_size()
  match value.layout() {
    :run => @memory.free(value.children(), size)
    :array => if size > 0 { @memory.free(value.children(), cells_for_ids(size)) }
    :rope => @ropes.destroy(value.children())
  }
}
