// Replacements. The new value is compared with the old one path by path, and only the differences
// are applied. So what's the same keeps its errors, and its rules aren't evaluated again.

part of revalidate

// Replaces the value at a path. The path "" is the whole document.
pub fn Validator.replace(edit self, path: Str, value: Tree) -> Changes fails Refusal {
  claim if succeeds { @has_reported(result, old self) and has_counted(result) }

  if not @walk(check_path(path)) { fail Refusal { path, reason: :not_found } }
  depth = @tracker.trail.end
  if value is :list(_) | :object(_) and not is_nested_within(value, max_nesting - depth) {
    fail Refusal { path, reason: :too_deep }
  }

  change = @merge(depth, value) else return Changes {}
  @finish(change)
}

spec fn Validator.has_same_errors(self, before: Validator) -> Bool {
  identical(@tracker.journal, before.tracker.journal)
}

// Makes the place at a depth of the trail hold a value. Returns how much of it changed, which the
// caller tells the tracker.
inline fn Validator.merge(edit self, depth: Size, value: Tree) -> Aspect? {
  place = @tracker.trail.place(depth)
  before = @tracker.document.value(place.node)
  if before.is_container() or value is :list(_) | :object(_) {
    return @merge_container(depth, value)
  }

  after = nodes.pack(edit @tracker.document.memory, value)
  if nodes.are_same(@tracker.document.memory, before, after) {
    if after.is_stored() { @tracker.document.memory.discard(after.blob()) }
    return none
  }

  @tracker.overwrite_scalar(@book, @states.get(place.state), place.node, after)
  if before.kind() == after.kind() { :surface } else { :kind }
}

// This is for where the old value or the new one is a list or an object.
// allow(may-not-terminate): each call goes one level down, and max_nesting limits the levels.
fn Validator.merge_container(edit self, depth: Size, value: Tree) -> Aspect? {
  claim result is not none or @has_same_errors(old self)

  place = @tracker.trail.place(depth)
  before = @tracker.document.value(place.node)
  old_size = @tracker.document.size(place.node)
  is_changed = match value {
    :list(items) if before.is_list() => @merge_items(depth, items)
    :object(fields) if before.is_object() => @merge_members(depth, fields)
    else => {
      @tracker.overwrite(@book, @states.get(place.state), place.node, value)
      return :kind
    }
  }

  if @tracker.document.size(place.node) != old_size {
    :surface
  } else if is_changed {
    :contents
  } else {
    none
  }
}

// This and the three below return whether anything changed.
inline fn Validator.merge_child(edit self, depth: Size, child: Place, value: Tree) -> Bool {
  @tracker.trail.set(depth, child)
  change = @merge(depth, value) else return false
  @tracker.touch(@book, @states.get(child.state), change)
  true
}

// Items are added and removed only at the end, so no other item's path changes.
fn Validator.merge_items(edit self, depth: Size, items: [Tree]) -> Bool {
  claim result or @has_same_errors(old self)

  list = @tracker.trail.place(depth)
  old_size = @tracker.document.size(list.node)
  for position in reverse items.size..old_size { @remove_item(list, position) }

  var is_changed = items.size != old_size
  for position, value in items {
    if position >= old_size {
      @insert_item(list, position, value)
      continue
    }

    node = @tracker.document.nth_child(list.node, position)
    state = @states.step_to_item(@book.index, list.state, position)
    if @merge_child(depth + 1, Place { node, state }, value) { is_changed = true }
  }

  is_changed
}

fn Validator.merge_members(edit self, depth: Size, fields: json.Fields) -> Bool {
  claim result or @has_same_errors(old self)

  object = @tracker.trail.place(depth)
  before = @tracker.document.value(object.node)
  if not @tracker.document.shapes.has_names(before.shape(), fields.names) {
    return @merge_other_members(depth, fields)
  }

  var is_changed = false
  for position, value in fields.values {
    node = @tracker.document.short_child(before, position)
    symbol = @tracker.document.shapes.members_of(before.shape())[position].symbol
    state = @states.step(@book.index, object.state, symbol)
    if @merge_child(depth + 1, Place { node, state }, value) { is_changed = true }
  }

  is_changed
}

// This is for an object that has no shape, or whose names are changing.
fn Validator.merge_other_members(edit self, depth: Size, fields: json.Fields) -> Bool {
  claim result or @has_same_errors(old self)

  object = @tracker.trail.place(depth)
  var is_changed = false, members = List<NodeId>()
  for at, name in fields.names {
    if @tracker.document.child(object.node, name) is some(node) {
      members.push(node)
      state = @state_of_member(object, name)
      if @merge_child(depth + 1, Place { node, state }, fields.values[at]) { is_changed = true }
    } else {
      members.push(@add_member(object, name, fields.values[at]))
      is_changed = true
    }
  }

  present = @tracker.document.children(object.node)
  if present == members { return is_changed }

  // Some members are gone, or they've come in another order.
  kept = Set.of(members)
  for member in present {
    if not kept.has(member) { @remove_member(object, member) }
  }

  @tracker.document.reorder(object.node, members)
  true
}
