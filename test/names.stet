// Loads and edits forms that have a rule for each field. It fails if that's much slower for some
// names than for others of the same length.

import json { Tree }
import revalidate { Error, Rule, Validator }
import unix

const allowed_ratio = 3

data Wrong { what: Text }

data Times { loading: Duration, editing: Duration }

fn insist(is_right: Bool, what: Str) fails Wrong {
  if not is_right { fail Wrong { what } }
}

// Unlike the clock, this leaves out the time that's given to the scripts that run beside this one.
fn busy_time() -> Duration {
  :ok(user, kernel, _) = Process.resource_usage() else panic("a process can ask about itself")
  1us * (user + kernel)
}

fn numbered(before: Str, after: Str, count: Size) -> List<Text> {
  List.filled_by(count, number => "{before}{number.zero_pad(5)}{after}")
}

fn remove_and_restore(edit validator: Validator, name: Str) {
  path = "/7/{name}"
  removal = validator.remove(path)
  insist(
    removal.appeared is [error] and error == Error { ..error, rule: name, path, problem: :missing },
    "a missing field has its own rule's error",
  )
  insist(removal.cleared.is_empty() and removal.evaluations == 1, "only that rule is evaluated")
  insist(validator.insert(path, json.from_int(1)).cleared == removal.appeared, "the error clears")
}

// Returns the best of three tries at loading the forms, and at editing each field of one.
fn times_of(names: [Text], forms: Size) -> Times {
  rules = names.map(name => Rule { name, each: "/*", check: :required("/{name}") })
  form = json.from_members(names.map(name => (name[..], json.from_int(1))))
  document = Tree.list(List.filled(forms, form))
  var loading = 1h, editing = 1h
  for _ in 0..3 {
    start = busy_time()
    var validator = Validator.new(rules, document)
    loaded = busy_time()
    insist(validator.error_count() == 0, "every form is filled")
    for name in names { remove_and_restore(edit validator, name) }
    editing = min(editing, busy_time() - loaded)
    loading = min(loading, loaded - start)
  }

  Times { loading, editing }
}

fn are_alike(times: [Duration]) -> Bool {
  times.all(taken => times.all(other => taken < other * allowed_ratio))
}

fn compare(sets: [List<Text>], forms: Size) {
  times = sets.map(names => times_of(names, forms))
  for at, Times { loading, editing } in times {
    Console.print("{sets[at].last() else ""}: load {loading}, edits {editing}")
  }

  insist(are_alike(times.map(taken => taken.loading)), "loading was slow for some names")
  insist(are_alike(times.map(taken => taken.editing)), "editing was slow for some names")
}

fn compare_questions() {
  fields = 20_000
  compare(
    [
      numbered("question_response_", "", fields),
      numbered("question_", "_response", fields),
      numbered("", "_question_response", fields),
    ],
    50,
  )

  half = "abcdefghij".repeat(4)
  compare([numbered(half + half, "", fields), numbered(half, half, fields)], 50)
}

fn main() { compare_questions() }
