import json { Sample }
import revalidate { Changes, Refusal, Rule, Validator, max_nesting }
import ./helpers { listed, nested_lists, summary }
import ./support/trees { parsed }

fn scores(text: Str) -> Validator {
  rule = Rule { name: "score", each: "/*", check: :number("/score", [:at_most("10")]) }
  Validator.new([rule], parsed(text))
}

test "an error appears, stays while its reason does, and clears" {
  var validator = scores(`[{"score": 1}]`)
  expect summary(validator.replace("/0/score", parsed("11"))) == "+/0/score must be at most 10"
  expect summary(validator.replace("/0/score", parsed("12"))) == ""
  expect summary(validator.replace("/0/score", parsed("[]")))
    == "-/0/score must be at most 10; +/0/score must be a number"
  expect summary(validator.replace("/0/score", parsed("10"))) == "-/0/score must be a number"
}

test "replacing the whole document evaluates only the rules whose inputs differ" {
  text = `[{"score": 11}, {"score": 2, "note": "a"}, {"score": 3}]`
  var validator = scores(text)
  expect validator.replace("", parsed(text)) == Changes {}

  changes =
    validator.replace("", parsed(`[{"score": 11}, {"note": "b", "score": 2}, {"score": 30}]`))
  expect summary(changes) == "+/2/score must be at most 10" and changes.evaluations == 1
}

test "a replacement can shorten a list, lengthen it or change its kind" {
  var validator = scores(`[{"score": 11}, {"score": 12}]`)
  expect summary(validator.replace("", parsed(`[{"score": 11}]`))) == "-/1/score must be at most 10"
  expect summary(validator.replace("", parsed(`[{"score": 11}, 0, {"score": 13}]`)))
    == "+/2/score must be at most 10"
  expect summary(validator.replace("", parsed(`{"a": {"score": 11}}`)))
    == "-/0/score must be at most 10; -/2/score must be at most 10; +/a/score must be at most 10"
}

test "the document becomes exactly the new value" (before: Sample, after: Sample) {
  var validator = Validator.new([], before.tree())
  _ = validator.replace("", after.tree())
  expect validator.get("") == after.tree()
}

test "only a value that's there can be replaced, and not by one that's too deep" {
  var validator = Validator.new([], nested_lists(max_nesting))
  expect validator.replace("/1", :null) fails Refusal { reason: :not_found, .. }
  expect validator.replace("/0", nested_lists(max_nesting)) fails Refusal { reason: :too_deep, .. }
  expect validator.replace("", nested_lists(max_nesting)) == Changes {}
}

// The model's objects are all small, and a large one finds its members another way.
test "a large object can be replaced by any other" (before: List<u8>, after: List<u8>) {
  var validator = scores(keyed_scores(List.filled_by(20, at => u8(at)) + before).json())
  for keys in [after, before, after + List.filled_by(20, at => u8(at))] {
    document = keyed_scores(keys)
    _ = validator.replace("", document)
    expect validator.get("") == document
    expect keys.all(key => validator.get("/{key}/score") == json.from_int(key))
    expect listed(validator.errors()) == listed(scores(document.json()).errors())
  }
}

fn keyed_scores(keys: [u8]) -> json.Tree {
  var object = json.from_members([])
  for key in keys { _ = object.put_at(["{key}", "score"], json.from_int(key)) }
  object
}
