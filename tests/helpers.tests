import json { Tree }
import revalidate { Changes, Error, Link }

pub fn error_paths(errors: [Error]) -> List<Text> { errors.map(error => error.path) }

pub fn link_paths(links: [Link]) -> List<Text> { links.map(link => link.path) }

pub fn listed(errors: [Error]) -> Text {
  errors.map(error => "{error.path} {error.problem}").join("; ")
}

// Puts a - before each error that cleared, and a + before each that appeared.
pub fn summary(changes: Changes) -> Text {
  cleared = changes.cleared.map(error => "-{listed([error])}")
  appeared = changes.appeared.map(error => "+{listed([error])}")
  (cleared + appeared).join("; ")
}

pub fn nested_lists(levels: Size) -> Tree {
  var value = Tree.null
  for _ in 0..levels {
    var items = List<Tree>()
    items.push(take value)
    value = :list(items)
  }

  value
}
