import random
import /tests/plain/keys as plain
import ./fixed { Fixed }

// The odd ones are stored. Those from 1 to 19 all have one hash, so only their bytes tell them
// apart.
fn key_for(edit memory: Arena, number: Int) -> Key {
  if number % 2 == 0 { return Value.of_fixed(Fixed { units: number }) }

  key = keys.of_spelling(edit memory, "key {number}")
  if number < 20 { Value { low: u32.wrap(key.low), high: key.high } } else { key }
}

test "holders agree with the plain ones, which are proved" (seed: u64) {
  var rng = random.new(seed), memory = Arena.new(), holders = Holders.new()
  var model = plain.Keys.new(), held = Map<NodeId, Int>()
  tally = arena.offset(memory.allocate(1))
  for variety in [3, 18, 200, 6] {
    for step in 0..300 {
      item = u32(1 + rng.below(100))
      if held.swap_remove(item) is some(number) {
        key = key_for(edit memory, number)
        expect holders.remove(edit memory, tally, item, key) == model.remove(item)
      } else if step < 250 {
        held[item] = rng.below(variety)
        key = key_for(edit memory, held[item])
        addition = holders.add(edit memory, tally, item, key)
        expect addition.twin == model.add(item, "{held[item]}")
        expect addition.is_duplicate == model.is_duplicate(item)
      }
    }

    for item, number in replace(edit held, Map()) {
      key = key_for(edit memory, number)
      expect holders.remove(edit memory, tally, item, key) == model.remove(item)
    }

    expect holders.count_live() == 0 and memory.count_live() == 1
  }
}
