import random
import ./tests/awkward { any_edit, any_rules, any_scalar, any_value }

// The arena is freed by hand, so nothing else would notice a block that's been forgotten.
test "a document that's been replaced by null leaves nothing behind" (seed: u64) {
  var rng = random.new(seed)
  for _ in 0..5 {
    scalars = List.filled_by(2 + rng.below(12), _ => any_scalar(edit rng))
    var validator = Validator.new(any_rules(edit rng, scalars), any_value(edit rng, scalars, 3))
    for _ in 0..30 {
      _ = match any_edit(edit rng, scalars, try validator.get("")) {
        :insert(path, value) => validator.insert(path, value)
        :remove(path) => validator.remove(path)
        :replace(path, value) => validator.replace(path, value)
      } catch _ {
        Changes {}
      }
    }

    _ = validator.replace("", :null)
    expect validator.tracker.count_live() == 1
  }
}
