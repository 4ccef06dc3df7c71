// Insertions, removals and moves. Each checks all that could refuse it, and then changes the
// document and tells the tracker which values came, went or changed.

part of plain

// A value in the document, and the branches of the index that match its path.
data Place { node: NodeId, branches: List<BranchId> }

// Inserts an item into a list, or adds a member to an object. A last step of "-" is a list's end.
pub fn Validator.insert(edit self, path: Str, value: Tree) -> Changes fails Refusal {
  steps = steps_of(path)
  last = steps.last() else fail Refusal { path, reason: :whole_document }
  trail = @trail(steps[..steps.size - 1]) else fail Refusal { path, reason: :no_parent }
  if not is_nested_within(value, max_nesting - steps.size) {
    fail Refusal { path, reason: :too_deep }
  }

  parent = trail[trail.size - 1]
  match @document.kind(parent.node) {
    :list => {
      position = insertion_point(last, @document.size(parent.node))
        else fail Refusal { path, reason: :bad_position }
      shift = Shift { list: parent.node, items: @document.children(parent.node) }
      @insert_item(parent, position, value)
      @finish(trail, :surface, shift)
    }
    :object => {
      if @document.child(parent.node, last) is not none {
        fail Refusal { path, reason: :already_there }
      }

      _ = @add_member(parent, last, value)
      @finish(trail, :surface)
    }
    :null | :bool | :number | :text => fail Refusal { path, reason: :no_parent }
  }
}

// Removes a list's item or an object's member.
pub fn Validator.remove(edit self, path: Str) -> Changes fails Refusal {
  var trail = @trail(steps_of(path)) else fail Refusal { path, reason: :not_found }
  if trail.size == 1 { fail Refusal { path, reason: :whole_document } }

  child = trail.remove(trail.size - 1).node
  parent = trail[trail.size - 1]
  if @document.kind(parent.node) == :object {
    @remove_member(parent, child)
    return @finish(trail, :surface)
  }

  shift = Shift { list: parent.node, items: @document.children(parent.node) }
  @remove_item(parent, @document.position(child))
  @finish(trail, :surface, shift)
}

// Moves a list's item, so that it has this position afterward.
pub fn Validator.move(edit self, path: Str, position: Int) -> Changes fails Refusal {
  var trail = @trail(steps_of(path)) else fail Refusal { path, reason: :not_found }
  if trail.size == 1 { fail Refusal { path, reason: :whole_document } }

  item = trail.remove(trail.size - 1).node
  list = trail[trail.size - 1]
  if @document.kind(list.node) == :object { fail Refusal { path, reason: :object_member } }

  shift = Shift { list: list.node, items: @document.children(list.node) }
  if shift.items.get(position) is none { fail Refusal { path, reason: :outside_list } }

  var items = shift.items.filter(other => other != item)
  items.insert(position, item)
  named = @tracker.index.positions_from(list.branches, 0)
    .filter(((at, _)) => items.get(at) != shift.items.get(at))

  before = @document.tree(list.node)
  @leave_items(list.node, named)
  @document.reorder(list.node, items)
  @enter_items(list.node, named)
  if @document.tree(list.node) == before { return @tracker.settle(@document, shift) }
  @finish(trail, :contents, shift)
}

fn insertion_point(step: Str, size: Size) -> Size? {
  if step == "-" { return size }
  position = try pointer.position(step)
  if position <= size { position } else { none }
}

// Returns each place from the top of the document down to the end of a path.
fn Validator.trail(self, steps: [Text]) -> List<Place>? {
  var trail: List<Place> = [Place { node: documents.root, branches: [index.trunk()] }]
  for at, step in steps {
    node = try @document.child(trail[at].node, step)
    trail.push(Place { node, branches: @tracker.index.step(trail[at].branches, step) })
  }

  trail
}

// Ends an edit that changed the last place on a trail, and so the contents of all those above it.
fn Validator.finish(edit self, trail: [Place], change: Aspect, shift: Shift? = none) -> Changes {
  for at, place in trail {
    aspect: Aspect = if at == trail.size - 1 { change } else { :contents }
    @tracker.touch(@document, place.node, place.branches, aspect)
  }

  @tracker.settle(@document, shift)
}

fn Validator.insert_item(edit self, list: Place, position: Size, value: Tree) {
  named = @tracker.index.positions_from(list.branches, position)
  @leave_items(list.node, named)
  _ = @document.insert_item(list.node, position, value)
  @enter_items(list.node, named + @wildcards_at(list, position))
}

fn Validator.remove_item(edit self, list: Place, position: Size) {
  named = @tracker.index.positions_from(list.branches, position)
  @leave_items(list.node, named + @wildcards_at(list, position))
  @document.remove(@document.child_at(list.node, position) else panic("the item is in the list"))
  @enter_items(list.node, named)
}

fn Validator.wildcards_at(self, list: Place, position: Size) -> List<(Size, BranchId)> {
  @tracker.index.wildcards(list.branches).map(branch => (position, branch))
}

fn Validator.enter_items(edit self, list: NodeId, matches: [(Size, BranchId)]) {
  for (position, branch) in matches {
    if @document.child_at(list, position) is some(item) { @tracker.enter(@document, item, branch) }
  }
}

fn Validator.leave_items(edit self, list: NodeId, matches: [(Size, BranchId)]) {
  for (position, branch) in matches {
    if @document.child_at(list, position) is some(item) { @tracker.leave(@document, item, branch) }
  }
}

fn Validator.add_member(edit self, object: Place, name: Str, value: Tree) -> NodeId {
  member = @document.add_member(object.node, name, value)
  for branch in @tracker.index.step(object.branches, name) {
    @tracker.enter(@document, member, branch)
  }

  member
}

fn Validator.remove_member(edit self, object: Place, member: NodeId) {
  for branch in @tracker.index.step(object.branches, @document.name(member)) {
    @tracker.leave(@document, member, branch)
  }

  @document.remove(member)
}
