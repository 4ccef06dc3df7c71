import json { Sample }

fn parsed(text: Str) -> Tree { Tree.read_json(text) else panic("a test's JSON is valid") }

fn Document.at(self, path: Str) -> NodeId? { @find(root, try pointer.parse_path(path)) }

test "a document gives back the value that it was made from" (sample: Sample) {
  expect Document.new(sample.tree()).tree(root) == sample.tree()
}

test "a path finds a node, and the node knows its path" {
  document = Document.new(parsed(`{"a/b": [10, {"0": true}], "": null}`))
  path = each("", "/", "/a~1b", "/a~1b/1", "/a~1b/1/0")
  expect document.path(try document.at(path)) == path
  expect document.at(each("/a", "/a~1b/2", "/a~1b/01", "/a~1b/0/0", "//")) is none
}

test "an item keeps its id when another is inserted or removed before it" {
  var document = Document.new(parsed(`["a", "b"]`))
  b = try document.at("/1")
  _ = document.insert_item(root, 1, parsed(`"new"`))
  expect document.path(b) == "/2"
  expect document.path(b, before: Shift { list: root, first: 2, distance: 1 }) == "/1"

  document.remove(try document.at("/0"))
  expect document.path(b) == "/1" and document.tree(root) == parsed(`["new", "b"]`)
  expect document.path(b, before: Shift { list: root, first: 0, distance: -1 }) == "/2"
}

test "members keep their order as an object grows large and shrinks" (toggles: List<u8>) {
  var model = json.from_members([])
  var document = Document.new(model)
  for toggle in List.filled_by(12, i => u8(i)) + toggles + List.filled_by(16, i => u8(i)) {
    name = "m{toggle % 16}"
    if document.child(root, name) is some(member) {
      expect model.remove(name) == document.tree(member)
      document.remove(member)
    } else {
      expect model.get(name) is none and model.put(name, json.from_int(toggle))
      _ = document.add_member(root, name, json.from_int(toggle))
    }

    expect document.tree(root) == model
  }
}

test "overwriting reuses the old value's memory" {
  large = json.from_members("a b c d e f g h i j".words().map(name => (name, parsed("[1]"))))
  var document = Document.new(large)
  for _ in 0..10 {
    document.overwrite(root, parsed("[1, 2]"))
    expect document.directories.is_empty()
    document.overwrite(root, large)
  }

  expect document.nodes.size == 21 and document.tree(root) == large
}
