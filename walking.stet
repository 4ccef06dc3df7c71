// Follows an edit's path down the document and the index together.

part of revalidate

// A path that's well formed. It has escapes if it has a ~.
data CheckedPath { text: Str, has_escapes: Bool }

// Refuses a path that's malformed anywhere, even past a step that the document doesn't have.
inline fn check_path(path: Str) -> CheckedPath fails Refusal {
  is_plain = not path.has('~') and (path.is_empty() or path[0] == '/')
  if not is_plain and pointer.parse_path(path) is none {
    fail Refusal { path, reason: :malformed_path }
  }

  CheckedPath { text: path, has_escapes: not is_plain }
}

// Makes the trail lead to the list or the object that holds the value at a path. Returns that
// place, and the value.
inline fn Validator.walk_to_parent(edit self, path: Str) -> (Place, NodeId) fails Refusal {
  if not @walk(check_path(path)) { fail Refusal { path, reason: :not_found } }
  child = @tracker.trail.step_back() else fail Refusal { path, reason: :whole_document }
  (@last_place(), child)
}

// Reads an item's position from the end of its path, since the document would have to search for
// it.
inline fn position_in(list: Place, path: Str) -> Size {
  pointer.position(path[list.path_size + 1..]) else panic("the path led to an item")
}

// Makes the trail lead to the end of a path. Returns false if there's nothing there.
inline fn Validator.walk(edit self, checked: CheckedPath) -> Bool {
  CheckedPath { text: path, has_escapes } = checked
  var node = documents.root, state = root_state, path_size: Size = 0, depth: Size = 0
  while path_size < path.size {
    step = pointer.step_at(path, path_size + 1)
    parent = @tracker.document.value(node)
    if parent.is_list() {
      position = step.position(path) else return false
      node = @tracker.document.child_in(parent, position) else return false
      if parent.layout() == :rope { @tracker.document.prefetch(node) }
      state = @states.step_to_item(@book.index, state, position)
    } else {
      is_shaped = parent.is_object() and parent.shape() != shapes.unshaped
      symbol = if is_shaped and not has_escapes {
        @book.index.symbols.find_step(path, step)
      } else {
        symbols.unnamed
      }

      if symbol == symbols.unnamed {
        (object, spelled) = (Place { node, state }, path[step.start..step.end()])
        member = if has_escapes {
          @find_member(object, pointer.unescape(spelled))
        } else {
          @find_member(object, spelled)
        }

        (node, state) = member else return false
      } else {
        position = @tracker.document.shapes.position_of(parent.shape(), symbol) else return false
        node = @tracker.document.short_child(parent, position)
        state = @states.step(@book.index, state, symbol)
      }
    }

    path_size = step.end()
    depth += 1
    @tracker.trail.set(depth, Place { node, state, path_size })
  }

  @tracker.trail.start_edit(path, depth)
  true
}

fn Validator.find_member(edit self, object: Place, name: Str) -> (NodeId, StateId)? {
  (try @tracker.document.child(object.node, name), @state_of_member(object, name))
}

inline fn Validator.last_place(self) -> Place { @tracker.trail.place(@tracker.trail.end) }

fn Validator.state_of_member(edit self, object: Place, name: Str) -> StateId {
  @states.step(@book.index, object.state, @book.index.symbols.find(name))
}
