// An edit as a value, so that a test or a benchmark can make one up and then apply it.

import json { Tree }
import revalidate { Changes, Refusal, Validator }

pub type Edit = insert(Text, Tree) | remove(Text) | replace(Text, Tree) | move(Text, Int)

pub fn Edit.path(self) -> Str {
  (:insert(path, _) | :remove(path) | :replace(path, _) | :move(path, _)) = self
  path
}

pub fn Edit.apply(self, edit validator: Validator) -> Changes fails Refusal {
  match self {
    :insert(path, value) => validator.insert(path, value)
    :remove(path) => validator.remove(path)
    :replace(path, value) => validator.replace(path, value)
    :move(path, position) => validator.move(path, position)
  }
}
