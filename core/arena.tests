type Step = store(size: u16, byte: u8) | duplicate(u8) | discard(u8)

test "blobs keep their bytes while others come and go" (steps: List<Step>) {
  var arena = each(Arena.new(), Arena.checked()), held = List<(Blob, List<u8>)>()
  for step in steps {
    match step {
      :store(size, byte) => {
        content = List.filled_by(size % 300, at => byte +% u8.wrap(at))
        held.push((arena.store(content), content))
      }
      :duplicate(at) => if held.get(at % 4) is some((blob, content)) {
        held.push((arena.duplicate(blob), copy content))
      }
      :discard(at) => if at % 4 < held.size { arena.discard(held.remove(at % 4).0) }
    }

    expect held.all(((blob, content)) => arena.content(blob) == content)
  }

  for (blob, _) in held { arena.discard(blob) }
  expect arena.count_live() == 0
}

test "a freed block is used again, whatever its size" {
  cells = each(1, 2, max_cells, max_cells + 1, 5000)
  var arena = Arena.new()
  block = arena.allocate(cells)
  expect block != nowhere and arena.count_live() == cells
  arena.free(block, cells)
  expect arena.count_live() == 0 and arena.allocate(cells) == block
  expect arena.allocate(cells) == Int(block) + cells
}

test "a resized block keeps its start" {
  var arena = Arena.new()
  var block = arena.resize(nowhere, 0, 2)
  arena.store32(offset(block) + 12, 77)
  block = arena.resize(block, 2, 3)
  block = arena.resize(block, 3, 1)
  expect arena.load32(offset(block) + 12) == 77
  expect arena.resize(block, 1, 0) == nowhere and arena.count_live() == 0
}

test "a checked arena notices an overrun, and a use of a freed block" {
  var arena = Arena.checked()
  (block, next) = (arena.allocate(2), arena.allocate(1))
  expect arena.is_in_one_block(offset(block), 32) and arena.is_in_one_block(offset(next), 16)
  expect not arena.is_in_one_block(offset(block) + each(1, 32), 32)
  expect not arena.is_in_one_block(offset(block), offset(next - block) + 1)

  arena.free(block + 1, 1)
  expect arena.allocate(1) != block + 1 and not arena.is_in_one_block(offset(block + 1), 1)
  expect arena.is_in_one_block(offset(block), 16) and arena.trusted_size == 0
}
