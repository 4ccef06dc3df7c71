import json { Tree }
import revalidate { Changes, Error }

pub fn parsed(text: Str) -> Tree { Tree.read_json(text) else panic("a test's JSON is valid") }

pub fn listed(errors: [Error]) -> Text {
  errors.map(error => "{error.path} {error.problem}").join("; ")
}

// Puts a - before each error that cleared, and a + before each that appeared.
pub fn summary(changes: Changes) -> Text {
  cleared = changes.cleared.map(error => "-{listed([error])}")
  appeared = changes.appeared.map(error => "+{listed([error])}")
  (cleared + appeared).join("; ")
}

pub fn nested_lists(levels: Size) -> Tree {
  var value = Tree.null
  for _ in 0..levels {
    var items = List<Tree>()
    items.push(take value)
    value = :list(items)
  }

  value
}
