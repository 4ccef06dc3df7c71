fn shapes_knowing(names: [Text]) -> Shapes {
  var known = Symbols.new()
  for name in names { _ = known.add(name) }
  Shapes.new(known)
}

test "objects share a shape only if they have the same names in the same order" {
  var shapes = shapes_knowing([])
  lists: List<List<Text>> = [
    [],
    ["a", "b"],
    ["b", "a"],
    ["a", "c"],
    ["the same 1 the same"],
    ["the same 2 the same"],
  ]
  ids = lists.map(names => shapes.shape_for(names))
  expect Set.of(ids).size == lists.size and not ids.has(unshaped)
  for at, names in reverse lists {
    expect shapes.shape_for(names) == ids[at]
    expect shapes.members_of(ids[at]).map(member => member.name) == names
  }
}

test "a shape finds the members that rules name" {
  earlier = List.filled_by(each(0, table_width - 2, table_width), n => "{n}")
  var shapes = shapes_knowing(earlier + ["a/b", "c"])
  shape = shapes.shape_for(["other", "a/b"])
  expect shapes.position_of(shape, shapes.symbols.find("a/b")) == 1
  expect shapes.position_of(shape, shapes.symbols.find(each("c", "other"))) is none
  expect shapes.members_of(shape)[1].step == "/a~1b"
}

test "shapes stop being made, and the old ones are still found" {
  var shapes = shapes_knowing([])
  expect shapes.shape_for(List.filled_by(max_members + 1, n => "{n}")) == unshaped
  ids = List.filled_by(10_000, n => shapes.shape_for(["{n}"]))
  expect ids[0] != unshaped and ids[9999] == unshaped and shapes.shape_for(["0"]) == ids[0]
}
