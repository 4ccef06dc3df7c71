// Follows an edit's path down the document and the index together.

part of revalidate

// Fails if a path is malformed. Otherwise, says whether it has a ~.
inline fn has_escapes(path: Str) -> Bool fails Refusal {
  if not path.has('~') and (path.is_empty() or path[0] == '/') { return false }
  _ = steps_of(path)
  true
}

// Makes the trail lead to the end of a well-formed path. Returns false if there's nothing there.
fn Validator.walk(edit self, path: Str, is_escaped: Bool) -> Bool {
  var node = documents.root, state = matching.start, path_size: Size = 0, depth: Size = 0
  while path_size < path.size {
    step = pointer.step_at(path, path_size + 1)
    parent = @tracker.document.value(node)
    if parent.is_list() {
      position = step.position(path) else return false
      node = @tracker.document.child_in(parent, position) else return false
      if parent.layout() == :rope { @tracker.document.prefetch(node) }
      state = @states.step_to_item(@book.index, state, position)
    } else {
      is_shaped = parent.is_object() and parent.shape() != shapes.unshaped
      symbol = if is_shaped and not is_escaped {
        @book.index.symbols.find_step(path, step)
      } else {
        symbols.unnamed
      }

      if symbol == symbols.unnamed {
        (node, state) = @find_member(
          Place { node, state },
          path[step.start..step.end()],
          is_escaped,
        ) else return false
      } else {
        position = @tracker.document.shapes.position_of(parent.shape(), symbol) else return false
        node = @tracker.document.short_child(parent, position)
        state = @states.step(@book.index, state, symbol)
      }
    }

    path_size = step.end()
    depth += 1
    @tracker.trail.set(depth, Place { node, state, path_size })
  }

  @tracker.trail.start_edit(path, depth)
  true
}

// allow(may-not-terminate): it calls itself only once.
fn Validator.find_member(
  edit self,
  object: Place,
  step: Str,
  is_escaped: Bool,
) -> (NodeId, StateId)? {
  if is_escaped { return @find_member(object, pointer.unescape(step), false) }
  (try @tracker.document.child(object.node, step), @state_of_member(object, step))
}

inline fn Validator.last_place(self) -> Place { @tracker.trail.place(@tracker.trail.end) }

fn Validator.state_of_member(edit self, object: Place, name: Str) -> StateId {
  @states.step(@book.index, object.state, @book.index.symbols.find(name))
}
