// Loads and edits forms that have a rule for each field. It fails if that's much slower for some
// names than for others of the same length.

import json { Tree }
import random
import revalidate { Error, Rule, Validator }
import unix
import /tests/support/scripts { insist }

const allowed_ratio = 3
const tries = 4

data Times { loading: Duration, editing: Duration }

// Unlike the clock, this leaves out the time that's given to the scripts that run beside this one.
fn busy_time() -> Duration {
  :ok(user, kernel, _) = Process.resource_usage() else panic("a process can ask about itself")
  1us * (user + kernel)
}

fn numbered(before: Str, after: Str, count: Size) -> List<Text> {
  List.filled_by(count, number => "{before}{number.zero_pad(5)}{after}")
}

fn remove_and_restore(edit validator: Validator, name: Str) {
  path = "/7/{name}"
  removal = validator.remove(path)
  insist(
    removal.appeared is [error] and error == Error { ..error, rule: name, path, problem: :missing },
    "a missing field has its own rule's error",
  )
  insist(removal.cleared.is_empty() and removal.evaluations == 1, "only that rule is evaluated")
  insist(validator.insert(path, json.from_int(1)).cleared == removal.appeared, "the error clears")
}

// Loads the forms, and edits each field of one.
fn times_of(names: [Text], forms: Size) -> Times {
  rules = names.map(name => Rule { name, each: "/*", check: :required("/{name}") })
  form = json.from_members(names.map(name => (name[..], json.from_int(1))))
  document = Tree.list(List.filled(forms, form))
  start = busy_time()
  var validator = Validator.new(rules, document)
  loaded = busy_time()
  insist(validator.error_count() == 0, "every form is filled")
  for name in names { remove_and_restore(edit validator, name) }
  Times { loading: loaded - start, editing: busy_time() - loaded }
}

fn are_alike(times: [Duration]) -> Bool {
  times.all(taken => times.all(other => taken < other * allowed_ratio))
}

// Each set's best try counts. They take turns, so that a busy spell doesn't spoil all of one's
// tries.
fn compare(sets: [List<Text>], forms: Size) {
  var times = List.filled(sets.size, Times { loading: 1h, editing: 1h })
  for _ in 0..tries {
    for at, edit best in times {
      taken = times_of(sets[at], forms)
      best.loading = min(best.loading, taken.loading)
      best.editing = min(best.editing, taken.editing)
    }
  }

  for at, Times { loading, editing } in times {
    Console.print("{sets[at].last() else ""}: load {loading}, edits {editing}")
  }

  insist(are_alike(times.map(taken => taken.loading)), "loading was slow for some names")
  insist(are_alike(times.map(taken => taken.editing)), "editing was slow for some names")
}

fn compare_questions() {
  fields = 20_000
  compare(
    [
      numbered("question_response_", "", fields),
      numbered("question_", "_response", fields),
      numbered("", "_question_response", fields),
    ],
    50,
  )

  half = "abcdefghij".repeat(4)
  compare([numbered(half + half, "", fields), numbered(half, half, fields)], 50)
}

const drawn_fields = 2000
const drawn_forms = 10

// Makes names that are the same but for their letters at four places.
fn differing_at(places: [Int], size: Size) -> List<Text> {
  List.filled_by(drawn_fields, number => {
    var name = List.filled(size, u8('_'))
    for digit, place in places { name[place] = u8('a' + number / 7.pow(digit) % 7) }
    name.into_text() else panic("it's ASCII")
  })
}

// The names differ at four places in a row, or else at any four.
fn compare_drawn_names() {
  var rng = random.new(1)
  for size in [7, 8, 12, 16, 17, 24, 40, 100, 300] {
    var places = List.filled_by(size, place => place)
    var sets: List<List<Text>> = [differing_at(places.last_items(4), size)]
    for _ in 0..3 {
      start = rng.below(size - 3)
      sets.push(differing_at([start, start + 1, start + 2, start + 3], size))
      rng.shuffle(edit places)
      sets.push(differing_at(places[..4], size))
    }

    compare(sets, drawn_forms)
  }
}

// Whoever knows a hash can search for names that crowd one end of its table. These do so for the
// one in symbols.stet.
fn compare_picked_names() {
  ordinary = List.filled_by(100 * drawn_fields, number => number.zero_pad(7))
  picked = ordinary.filter(name => {
    ((name.bytes.load_le64_padded() +% 7) *% 0x9e37_79b9_7f4a_7c15) >> 58 == 0
  })

  compare([copy ordinary[..drawn_fields], copy picked[..drawn_fields]], drawn_forms)
}

fn main() {
  compare_picked_names()
  compare_drawn_names()
  compare_questions()
}
