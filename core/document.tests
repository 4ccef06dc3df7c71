import json { Sample }
import /tests/support/trees { parsed }

fn holding(value: Tree) -> Document {
  var document = Document.new(Symbols.new())
  document.overwrite(root, value)
  document
}

fn Document.at(self, path: Str) -> NodeId? { @find(root, try pointer.parse_path(path)) }

test "a document gives back the value that it was made from" (sample: Sample) {
  expect holding(sample.tree()).tree(root) == sample.tree()
}

test "a path finds a node, and the node knows its path" {
  document = holding(parsed(`{"a/b": [10, {"0": true}], "": null}`))
  path = each("", "/", "/a~1b", "/a~1b/1", "/a~1b/1/0")
  expect document.path(try document.at(path)) == path
  expect document.at(each("/a", "/a~1b/2", "/a~1b/01", "/a~1b/0/0", "//")) is none
}

test "an item keeps its id when another is inserted or removed before it" {
  var document = holding(parsed(`["a", "b"]`))
  b = try document.at("/1")
  _ = document.insert_item(root, 1, parsed(`"new"`))
  expect document.path(b) == "/2"
  expect document.path(b, before: Shift { list: root, inserted_at: 1 }) == "/1"

  document.remove(root, 0)
  expect document.path(b) == "/1" and document.tree(root) == parsed(`["new", "b"]`)
  expect document.path(b, before: Shift { list: root, removed_at: 0 }) == "/2"
}

test "a move keeps every item's id, and each knows its old path" (moves: List<(u8, u8)>) {
  size = each(1, 2, 5, 64, 65, 256)
  var document = Document.new(Symbols.new(), Arena.checked())
  document.overwrite(root, :list(List.filled_by(size, n => json.from_int(n))))
  for (first, second) in moves.first_items(10) {
    (start, end) = (Int(first) % size, Int(second) % size)
    before = document.children(root)
    document.move_item(root, start, end)
    after = document.children(root)
    expect after[end] == before[start]
    expect after[..end] + after[end + 1..] == before[..start] + before[start + 1..]

    shift = Shift { list: root, removed_at: start, inserted_at: end }
    for at, item in after { expect document.path(item) == "/{at}" }
    for at, item in before { expect document.path(item, before: shift) == "/{at}" }
  }

  document.overwrite(root, :null)
  expect document.count_live() == 1
}

test "members keep their order as an object grows large and shrinks" (toggles: List<u8>) {
  // Past 64 members it loses its shape, and once shapes have run out it never has one.
  (names, is_out_of_shapes) = each((16, false), (80, false), (16, true))
  var model = json.from_members([])
  var document = holding(model)
  if is_out_of_shapes { document.use_up_shapes() }
  for toggle in List.filled_by(names - 4, i => u8(i))
      + toggles
      + List.filled_by(names, i => u8(i)) {
    name = "m{toggle % names}"
    if document.child(root, name) is some(member) {
      expect model.remove(name) == document.tree(member)
      document.remove(root, document.position(member))
    } else {
      expect model.get(name) is none and model.put(name, json.from_int(toggle))
      _ = document.add_member(root, name, json.from_int(toggle))
    }

    expect document.tree(root) == model
  }

  reversed = document.children(root).reversed()
  document.reorder(root, reversed)
  expect document.children(root) == reversed
  expect reversed.all(member => document.at(document.path(member)) == member)
  document.overwrite(root, :null)
  expect document.count_live() == 1
}

fn Document.use_up_shapes(edit self) {
  var size = 1 << 20
  while size > 0 {
    @overwrite(root, json.from_members([("x".repeat(size), :null)]))
    size /= 2
  }

  for n in 0..20 { @overwrite(root, json.from_members([("{n}", :null)])) }
  @overwrite(root, json.from_members([]))
  expect @shapes.shape_for(["m0"]) == unshaped
}

test "overwriting reuses the old value's memory" {
  large = json.from_members(
    List
      .filled_by(each(10, 70), n => ("{n}", parsed("[1]")))
      .map(((name, value)) => (name[..], value))
  )
  var document = holding(large)
  var used = List<u32>()
  for _ in 0..10 {
    document.overwrite(root, parsed("[1, 2]"))
    expect document.directories.is_empty()
    document.overwrite(root, large)
    used.push(document.memory.used_cells)
  }

  expect used[9] == used[4] and document.tree(root) == large
}

test "runs that are broken up don't make the document keep growing" {
  var document = holding(parsed("[]"))
  for _ in 0..2000 {
    list = document.insert_item(root, 0, parsed("[1, 2, 3, 4, 5, 6, 7, 8]"))
    document.remove(list, 3)
    expect document.tree(root) == parsed("[[1, 2, 3, 5, 6, 7, 8]]")
    document.remove(root, 0)
  }

  expect document.memory.used_cells < 100 and document.count_live() == 1
}
