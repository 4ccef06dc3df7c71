import random
import ./nodes { Value }

const owner: NodeId = 77

// A rope beside a plain list.
type Trial { memory: Arena = Arena.new(), ropes: Ropes, rope: Rope, model: List<NodeId> = [] }

fn Trial.new() -> Trial {
  var ropes = Ropes.new()
  rope = ropes.create(owner)
  Trial { ropes, rope }
}

fn Trial.insert(edit self, position: Size) {
  id = @memory.allocate(1)
  nodes.create(edit @memory, id, owner, Value.null())
  @ropes.insert(edit @memory, @rope, position, id)
  @model.insert(position, id)
}

fn Trial.remove(edit self, position: Size) {
  @ropes.remove(@rope, position)
  @memory.free(@model.remove(position), 1)
}

fn Trial.move(edit self, start: Size, end: Size) {
  @ropes.move(edit @memory, @rope, start, end)
  id = @model.remove(start)
  @model.insert(end, id)
}

fn Trial.expect_same(self) {
  var ids = List<NodeId>()
  @ropes.collect(@rope, edit ids)
  expect ids == @model and @ropes.size(@rope) == @model.size
  expect @ropes.get(@rope, @model.size) is none
  for position, id in @model {
    leaf = nodes.holder(@memory, id)
    expect @ropes.get(@rope, position) == id and @ropes.position(leaf, id) == position
    expect @ropes.owner(leaf) == owner
  }
}

test "a rope agrees with a list" (seed: u64, start: u8) {
  var trial = Trial.new(), rng = random.new(seed)
  for at in 0..start { trial.insert(at) }
  for step in 0..400 {
    if trial.model.is_empty() or rng.below(3) < (if step < 200 { 2 } else { 1 }) {
      trial.insert(rng.below(trial.model.size + 1))
    } else {
      trial.remove(rng.below(trial.model.size))
    }

    if step % 40 == 0 { trial.expect_same() }
  }
}

test "a long run of edits at one spot splits forks, and then drops them" {
  halves = each(0, 1, 2)  // The spot is the front, the middle or the end.
  var trial = Trial.new()
  for _ in 0..16_000 { trial.insert(trial.model.size * halves / 2) }
  expect not trial.ropes.forest.forks[trial.rope].has_leaves
  trial.expect_same()

  while not trial.model.is_empty() {
    trial.remove((trial.model.size - 1) * halves / 2)
    if trial.model.size % 6000 == 0 { trial.expect_same() }
  }

  expect trial.ropes.count_live() == 1
  trial.insert(0)
  trial.expect_same()
}

test "moving ids from one end to the other doesn't make a rope keep growing" {
  size = 8000
  (start, end) = each((0, size - 1), (size - 1, 0))
  var trial = Trial.new(), live = List<Int>()
  for at in 0..size { trial.insert(at) }
  for _ in 0..4 {
    for _ in 0..size { trial.move(start, end) }
    trial.expect_same()
    live.push(trial.ropes.count_live())
  }

  // A leaf that's split keeps at least half of its ids.
  expect live.all(count => count < 2 * size / leaf_capacity + 10)
}

test "a rope can be three forks tall, and is all freed" {
  set_time_limit(120s)
  var trial = Trial.new(), rng = random.new(1)
  for at in 0..450_000 { trial.insert(at) }
  for _ in 0..300 { trial.insert(440_000 + rng.below(100)) }
  top = trial.ropes.forest.forks[trial.rope]
  expect not trial.ropes.forest.forks[top.children[0]].has_leaves
  trial.expect_same()
  trial.ropes.destroy(trial.rope)
  expect trial.ropes.count_live() == 0
}
