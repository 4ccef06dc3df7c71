// Replacements. The new value is compared with the old one path by path, and only the differences
// are applied. So what's the same keeps its errors, and its rules aren't evaluated again.

part of revalidate

// Replaces the value at a path. The path "" is the whole document.
pub fn Validator.replace(edit self, path: Str, value: Tree) -> Changes fails Refusal {
  steps = steps_of(path)
  trail = @trail(steps) else fail Refusal { path, reason: :not_found }
  if not is_nested_within(value, max_nesting - steps.size) {
    fail Refusal { path, reason: :too_deep }
  }

  change = @merge(trail[trail.size - 1], value) else return Changes {}
  @finish(trail, change)
}

// Makes a place hold a value. Returns how much of it changed, which the caller tells the tracker.
fn Validator.merge(edit self, place: Place, value: Tree) -> Aspect? {
  if @document.kind(place.node) != nodes.kind_of(value) {
    for branch in place.branches { @tracker.leave_children(@document, place.node, branch) }
    @document.overwrite(place.node, value)
    for branch in place.branches { @tracker.enter_children(@document, place.node, branch) }
    return :kind
  }

  old_size = @document.size(place.node)
  is_changed = match value {
    :list(items) => @merge_items(place, items)
    :object(fields) => @merge_members(place, fields)
    :null | :bool(_) | :number(_) | :text(_) => {
      if @document.is_same_scalar(place.node, value) { return none }
      @document.overwrite(place.node, value)
      return :surface
    }
  }

  if @document.size(place.node) != old_size {
    :surface
  } else if is_changed {
    :contents
  } else {
    none
  }
}

// This and the two below return whether anything changed.
fn Validator.merge_child(edit self, parent: Place, step: Str, node: NodeId, value: Tree) -> Bool {
  place = Place { node, branches: @tracker.index.step(parent.branches, step) }
  change = @merge(place, value) else return false
  @tracker.touch(@document, node, place.branches, change)
  true
}

// Items are added and removed only at the end, so no other item's path changes.
fn Validator.merge_items(edit self, list: Place, items: [Tree]) -> Bool {
  old_items = @document.children(list.node)
  for position in reverse items.size..old_items.size { @remove_item(list, position) }

  var is_changed = items.size != old_items.size
  for position, value in items {
    if position >= old_items.size {
      @insert_item(list, position, value)
    } else if @merge_child(list, "{position}", old_items[position], value) {
      is_changed = true
    }
  }

  is_changed
}

fn Validator.merge_members(edit self, object: Place, fields: json.Fields) -> Bool {
  var is_changed = false, members = List<NodeId>()
  for at, name in fields.names {
    if @document.child(object.node, name) is some(member) {
      members.push(member)
      if @merge_child(object, name, member, fields.values[at]) { is_changed = true }
    } else {
      members.push(@add_member(object, name, fields.values[at]))
      is_changed = true
    }
  }

  present = @document.children(object.node)
  if present == members { return is_changed }

  // Some members are gone, or they've come in another order.
  kept = Set.of(members)
  for member in present {
    if not kept.has(member) { @remove_member(object, member) }
  }

  @document.reorder(object.node, members)
  true
}
