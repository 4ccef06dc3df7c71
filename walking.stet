// Follows an edit's path down the document and the index together.

part of revalidate

// Fails if a path is malformed. Otherwise, says whether it has a ~.
inline fn has_escapes(path: Str) -> Bool fails Refusal {
  if not path.has('~') and (path.is_empty() or path[0] == '/') { return false }
  _ = steps_of(path)
  true
}

// Makes the trail lead to the end of a well-formed path. Returns false if there's nothing there.
fn Validator.walk(edit self, path: Str, is_escaped: Bool) -> Bool {
  var place = @tracker.trail.place(0), depth = 0
  while place.path_size < path.size {
    start = place.path_size + 1
    end = pointer.end_of_step(path, start)
    found = if is_escaped {
      @descend(place, pointer.unescape(path[start..end]))
    } else {
      @descend(place, path[start..end])
    }

    (node, state) = found else return false
    place = Place { node, state, path_size: end }
    depth += 1
    @tracker.trail.set(depth, place)
  }

  @tracker.trail.end = depth
  true
}

inline fn Validator.descend(edit self, parent: Place, step: Str) -> (NodeId, StateId)? {
  value = @tracker.document.value(parent.node)
  if value.is_list() {
    position = try pointer.position(step)
    item = try @tracker.document.child_at(parent.node, position)
    if value.layout() == :rope { @tracker.document.prefetch(item) }
    return (item, @states.step_to_item(@book.index, parent.state, position))
  }

  symbol = @book.index.symbols.find(step)
  member = if symbol == symbols.unnamed {
    try @tracker.document.child(parent.node, step)
  } else {
    try @tracker.document.member(parent.node, symbol)
  }

  (member, @states.step(@book.index, parent.state, symbol))
}

inline fn Validator.last_place(self) -> Place { @tracker.trail.place(@tracker.trail.end) }

fn Validator.state_of_member(edit self, object: Place, name: Str) -> StateId {
  @states.step(@book.index, object.state, @book.index.symbols.find(name))
}
