import random

fn Order.is_balanced(self, subtree: Id?) -> Bool {
  id = subtree else return true
  Link { left, right, .. } = @links[id]
  @weight(left) <= 3 * @weight(right)
    and @weight(right) <= 3 * @weight(left)
    and @is_balanced(left)
    and @is_balanced(right)
}

fn expect_same(order: Order, sequence: Sequence, model: [Id]) {
  expect order.ids(sequence) == model and order.size(sequence) == model.size
  expect order.get(sequence, model.size) is none
  expect order.is_balanced(sequence.root)
  for position, id in model {
    expect order.get(sequence, position) == id and order.position(id) == position
  }
}

test "a sequence agrees with a list, and stays balanced" (seed: u64, start: u8) {
  var order = Order.new(), rng = random.new(seed)
  var model = List.filled_by(start % 40, i => u32(i)), spare = List<Id>()
  var sequence = order.build(model)
  for step in 0..100 {
    if model.is_empty() or rng.below(2) == 0 {
      id = spare.pop() else u32(40 + step)
      position = rng.below(model.size + 1)
      order.insert(edit sequence, position, id)
      model.insert(position, id)
    } else {
      position = rng.below(model.size)
      order.remove(edit sequence, position)
      spare.push(model.remove(position))
    }

    expect_same(order, sequence, model)
  }
}

test "a long run of edits at one spot keeps the balance" {
  halves = each(0, 1, 2)  // The spot is the front, the middle or the end.
  var order = Order.new(), sequence = Sequence.empty(), model = List<Id>()
  for id in 0..2000 {
    order.insert(edit sequence, model.size * halves / 2, u32(id))
    model.insert(model.size * halves / 2, u32(id))
  }

  expect_same(order, sequence, model)

  for _ in 0..1500 {
    order.remove(edit sequence, (model.size - 1) * halves / 2)
    _ = model.remove((model.size - 1) * halves / 2)
  }

  expect_same(order, sequence, model)
}

test "sequences that share a table leave each other alone" {
  var order = Order.new()
  var even = order.build([0, 2, 4]), odd = order.build([1, 3, 5])
  order.remove(edit even, 1)
  order.insert(edit odd, 0, 2)
  expect_same(order, even, [0, 4])
  expect_same(order, odd, [2, 1, 3, 5])
}
