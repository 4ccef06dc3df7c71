import random
import ./fixed { Fixed }
import ./nodes { Value }

// The claims don't say that a search ends, or that the memory is given back.
test "a set agrees with a Map as it grows into a table, and leaves nothing behind" (seed: u64) {
  var rng = random.new(seed)
  var memory = Arena.checked()
  var sets = KeySets.new()
  var model = Map<Int, u32>()
  tally = offset(memory.allocate(1))
  memory.span(tally, keys_size).fill(0)
  variety = 1 + rng.below(100)
  toggled = List.filled_by(200, _ => rng.below(variety))
  for step, number in toggled + toggled {
    key = Value.of_fixed(Fixed { units: number })
    found = sets.find(memory, tally, key)
    expect found.map(at => sets.get(memory, tally, at).holder) == model.swap_remove(number)
    if found is some(at) {
      sets.remove(edit memory, tally, at)
    } else {
      model[number] = u32(step + 1)
      sets.insert(edit memory, tally, Entry { low: key.low, high: key.high, holder: model[number] })
    }
  }

  expect sets.count_live() == 0 and memory.count_live() == 1
}
