// Insertions, removals and moves. Each checks all that could refuse it, and then changes the
// document and tells the tracker which values came, went or changed.

part of revalidate

// Inserts an item into a list, or adds a member to an object. A last step of "-" is a list's end.
pub fn Validator.insert(edit self, path: Str, value: Tree) -> Changes fails Refusal {
  claim if succeeds { @has_reported(result, old self) and has_counted(result) }

  checked = check_path(path)
  (above, some(last)) = path.cut_last('/') else fail Refusal { path, reason: :whole_document }
  if not @walk(CheckedPath { ..checked, text: above }) { fail Refusal { path, reason: :no_parent } }
  if not is_nested_within(value, max_nesting - @tracker.trail.end - 1) {
    fail Refusal { path, reason: :too_deep }
  }

  parent = @last_place()
  match @tracker.document.kind(parent.node) {
    :list => {
      position = insertion_point(last, @tracker.document.size(parent.node))
        else fail Refusal { path, reason: :bad_position }
      @insert_item(parent, position, value)
      @tracker.trail.shift = Shift { list: parent.node, inserted_at: position }
      @finish(:surface)
    }
    :object => {
      name = pointer.unescape(last)
      if @tracker.document.child(parent.node, name) is not none {
        fail Refusal { path, reason: :already_there }
      }

      _ = @add_member(parent, name, value)
      @finish(:surface)
    }
    :null | :bool | :number | :text => fail Refusal { path, reason: :no_parent }
  }
}

// Removes a list's item or an object's member.
pub fn Validator.remove(edit self, path: Str) -> Changes fails Refusal {
  claim if succeeds { @has_reported(result, old self) and has_counted(result) }

  (parent, child) = @walk_to_parent(path)
  if @tracker.document.kind(parent.node) == :object {
    @remove_member(parent, child)
    return @finish(:surface)
  }

  position = position_in(parent, path)
  @remove_item(parent, position)
  @tracker.trail.shift = Shift { list: parent.node, removed_at: position }
  @finish(:surface)
}

// Moves a list's item, so that it has this position afterward. Errors go with their items.
pub fn Validator.move(edit self, path: Str, position: Int) -> Changes fails Refusal {
  claim if succeeds { @has_reported(result, old self) and has_counted(result) }

  (list, _) = @walk_to_parent(path)
  if @tracker.document.kind(list.node) == :object { fail Refusal { path, reason: :object_member } }
  if not 0 <= position < @tracker.document.size(list.node) {
    fail Refusal { path, reason: :outside_list }
  }

  start = position_in(list, path)
  if start == position { return Changes {} }

  // An item matches the same wildcards wherever it is, so those rules aren't told.
  (first, last) = (min(start, position), max(start, position))
  @track_named_items(:leaving, list, first, last)
  @tracker.document.move_item(list.node, start, position)
  @tracker.trail.shift = Shift { list: list.node, removed_at: start, inserted_at: position }
  @track_named_items(:entering, list, first, last)

  // Passing only copies of itself changes nothing for a rule that reads the whole list. Comparing
  // them takes time for their size, so it's only done if there's such a rule.
  if @is_last_place_read_whole() and @tracker.document.are_copies(list.node, first, last) {
    return @tracker.settle(@book)
  }

  @finish(:contents)
}

fn Validator.is_last_place_read_whole(self) -> Bool {
  for depth in 0..=@tracker.trail.end {
    if @states.get(@tracker.trail.place(depth).state).reads_contents { return true }
  }

  false
}

fn insertion_point(step: Str, size: Size) -> Size? {
  if step == "-" { return size }
  position = try pointer.position(step)
  if position <= size { position } else { none }
}

// Ends an edit that changed the last place on the trail, and so the contents of all those above it.
inline fn Validator.finish(edit self, change: Aspect) -> Changes {
  for depth in 0..@tracker.trail.end {
    state = @states.get(@tracker.trail.place(depth).state)
    if state.reads_contents { @tracker.touch(@book, state, :contents) }
  }

  @tracker.touch(@book, @states.get(@last_place().state), change)
  @tracker.settle(@book)
}

fn Validator.insert_item(edit self, list: Place, position: Size, value: Tree) {
  @track_named_items(:leaving, list, position)
  item = @tracker.document.insert_item(list.node, position, value)
  @track_named_items(:entering, list, position)
  for branch in @states.get(list.state).wildcards { @tracker.enter(@book, item, branch) }
}

fn Validator.remove_item(edit self, list: Place, position: Size) {
  @track_named_items(:leaving, list, position)
  item = @tracker.document.nth_child(list.node, position)
  for branch in @states.get(list.state).wildcards { @tracker.leave(@book, item, branch) }
  @tracker.document.remove(list.node, position)
  @track_named_items(:entering, list, position)
}

const to_the_end = Int.max_value()

// Rules that name the positions from `first` to `last` get other items when those shift. So the
// items there have to leave those rules before the shift, and enter them after it.
inline fn Validator.track_named_items(
  edit self,
  direction: Direction,
  list: Place,
  first: Size,
  last: Int = to_the_end,
) {
  for named in @states.get(list.state).positions {
    if first <= named.position <= last
        and @tracker.document.child_at(list.node, named.position) is some(item) {
      match direction {
        :entering => @tracker.enter(@book, item, named.branch)
        :leaving => @tracker.leave(@book, item, named.branch)
      }
    }
  }
}

fn Validator.add_member(edit self, object: Place, name: Str, value: Tree) -> NodeId {
  member = @tracker.document.add_member(object.node, name, value)
  state = @state_of_member(object, name)
  for branch in @states.get(state).branches { @tracker.enter(@book, member, branch) }
  member
}

fn Validator.remove_member(edit self, object: Place, member: NodeId) {
  state = @state_of_member(object, copy @tracker.document.name(member))
  for branch in @states.get(state).branches { @tracker.leave(@book, member, branch) }
  position = @tracker.document.position(member)
  @tracker.document.remove(object.node, position)
}
