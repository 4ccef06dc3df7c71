fn round_trip(scalar: Tree) -> Tree {
  var memory = Arena.new()
  node = memory.allocate(1)
  value = pack(edit memory, scalar)
  create(edit memory, node, 7, value)
  expect load(memory, node).kind() == kind_of(scalar) and holder(memory, node) == 7
  unpack(memory, node)
}

test "a text of any size comes back" (text: Text, size: u16) {
  for scalar in [
    json.from_text(text),
    json.from_text("abcdefg".repeat(50).first_bytes(size % 300)),
  ] {
    expect round_trip(scalar) == scalar
  }
}

test "any other scalar comes back as it was spelled" {
  scalar = try Tree.read_json(each("null", "true", "false", "-1.50", "-0", "1E2", "7".repeat(300)))
  expect round_trip(scalar) == scalar
}

test "a container's fields don't overlap" (
  layout: Layout,
  children: u32,
  size: u8,
  shape: u16,
  tallies: u32,
) {
  for kind in [Kind.list, Kind.object] {
    value = Value.container(kind, layout, children, size, shape).with_tallies(tallies)
    expect value.kind() == kind and value.is_container() and value.is_list() != value.is_object()
    expect value.layout() == layout and value.children() == children
    expect value.short_size() == size and value.shape() == shape and value.tallies() == tallies
  }
}

test "a node that has errors never seems to have none" {
  errors = each(1..6)
  var memory = Arena.new()
  node = memory.allocate(1)
  create(edit memory, node, 0, Value.null())
  for _ in 0..errors { count_error_in(edit memory, node) }
  set_leaf(edit memory, node, 9)
  store(edit memory, node, Value.of_fixed(Fixed { units: -1 }))
  for _ in 0..errors {
    expect may_have_errors(memory, node)
    count_error_out(edit memory, node)
  }

  expect may_have_errors(memory, node) == (errors >= many_errors)
  expect is_in_rope(memory, node) and load(memory, node).fixed() == Fixed { units: -1 }
}
