// Fails if keys that were picked to collide take much longer than ordinary ones. Whoever writes a
// document can search for such keys if they know the hash. These are for the multiply-and-fold one
// in keys.stet, which is the sort that's tempting to use for a faster table.

import json { Tree }
import revalidate { Rule, Validator }
import /tests/support/scripts { Wrong }

const size = 30_000

// Each collision costs a comparison with every earlier key, which is over 100 times slower in all.
const allowed_ratio = 10

const seed: u64 = 0x2545_f491_4f6c_dd1d
const multiplier: u64 = 0x9e37_79b9_7f4a_7c15

fn mixed(word: u64) -> u64 { (word *% multiplier) ^ word.mul_high(multiplier) }

fn first_keys(key_for: fn(Int) -> Tree?) -> List<Tree> {
  var keys = List<Tree>(), candidate = 0
  while keys.size < size {
    if take key_for(candidate) is some(key) { keys.push(key) }
    candidate += 1
  }

  keys
}

// These would all start in the first 1,024 slots of a table of 65,536.
fn crowded_number(number: Int) -> Tree? {
  hash = mixed(mixed(u64(number) ^ seed) ^ (14 << 24))
  if hash & 0xffff < 1024 { json.from_int(number) } else { none }
}

// The second word cancels the first, so these all have the very same hash.
fn cancelling_text(number: Int) -> Tree? {
  start = number.zero_pad(8)
  state = mixed(24 ^ seed ^ start.bytes.load_le64(0)).le_bytes()
  json.from_text(start + (try state.utf8()) + " the end")
}

// Returns the best of three tries at loading the keys, and then removing each of them.
fn time_of(keys: List<Tree>) -> Duration {
  document = Tree.list(keys)
  var best = 1h
  for _ in 0..3 {
    start = Clock.monotonic()
    var validator = Validator.new([Rule { name: "unique", check: :unique("/*") }], document)
    if validator.error_count() > 0 { fail Wrong { what: "different keys were duplicates" } }
    if validator.insert("/-", keys[size / 2]).appeared.size != 2 {
      fail Wrong { what: "a duplicate was missed" }
    }

    for _ in 0..=size { _ = validator.remove("/0") }
    best = min(best, Clock.monotonic() - start)
  }

  best
}

fn keeps_pace(name: Str, ordinary: List<Tree>, picked: List<Tree>) -> Bool {
  (usual, taken) = (time_of(ordinary), time_of(picked))
  Console.print("{name}: {usual.ms()} ms for ordinary ones, {taken.ms()} ms for colliding ones")
  taken <= usual * allowed_ratio
}

fn main() {
  numbers = keeps_pace("numbers", first_keys(n => json.from_int(n)), first_keys(crowded_number))
  texts = keeps_pace(
    "texts",
    first_keys(n => json.from_text(n.zero_pad(24))),
    first_keys(cancelling_text),
  )
  if not (numbers and texts) { fail Wrong { what: "colliding keys were slow" } }
}
