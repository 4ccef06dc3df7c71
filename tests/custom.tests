import json { Tree }
import revalidate { Rule, Validator }
import ./helpers { summary }
import ./support/trees { parsed }

fn in_order(dates: [Tree?]) -> Text? {
  if (try dates[0]?.as_text()) <= (try dates[1]?.as_text()) {
    none
  } else {
    "ends before it starts"
  }
}

test "a custom rule runs when one of its inputs changes, and not otherwise" {
  var validator = Validator.new(
    [Rule { name: "stay", each: "/*", check: :custom(["/from", "/to"], in_order) }],
    parsed(`[{"from": "2027-03-02", "guest": "Al"}]`),
  )

  expect summary(validator.insert("/0/to", parsed(`"2027-03-01"`))) == "+/0 ends before it starts"
  expect validator.replace("/0/guest", parsed(`"Bo"`)).evaluations == 0
  expect summary(validator.replace("/0/from", parsed(`"2027-02-27"`)))
    == "-/0 ends before it starts"
}

fn lacks_word(inputs: [Tree?], word: Str) -> Text? {
  if (try inputs[0]).json().contains(word) { "mentions {word}" } else { none }
}

test "it sees a change deep inside an input" {
  rule = Rule { name: "polite", check: :custom(["/notes"], lacks_word(_, "darn")) }
  var validator = Validator.new([rule], parsed(`{"notes": [{"text": "fine"}]}`))
  expect summary(validator.replace("/notes/0/text", parsed(`"darn"`))) == "+ mentions darn"
}
