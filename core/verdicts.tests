import ./checks { Rulebook }
import ./document as documents
import ./plan { compile }
import ./rules { Limit, Rule }
import /tests/support/trees { parsed }

fn verdict(check: rules.Check, text: Str) -> Text {
  book = Rulebook.new([compile(Rule { name: "rule", check })])
  var document = Document.new(book.index.symbols), inputs = List<Tree?>()
  document.overwrite(documents.root, parsed(text))
  site = Site { rule: 0, role: :scope, node: documents.root }
  check_scope(document, Tallies.new(), site, book.checks[0], edit inputs) catch finding {
    return "{book.suffixes[finding.suffix]} {finding.problem()}"
  }

  "ok"
}

test "only `required` minds a missing value" {
  expect verdict(:required("/a/b"), each(`{}`, `{"a": {}}`, `{"a": 1}`)) == "/a/b is required"
  expect verdict(:required("/a"), `{"a": null}`) == "ok"

  check: rules.Check =
    each(:kind("/a", :text), :one_of("/a", []), :number("/a", []), :length("/a", []))
  expect verdict(check, `{}`) == "ok"
}

test "a kind or a choice of values" {
  expect verdict(:kind("/a", :list), `{"a": []}`) == "ok"
  expect verdict(:kind("/a", :list), `{"a": {}}`) == "/a must be a list"
  expect verdict(:one_of("/0", [json.from_int(1)]), `[1.0]`) == "ok"
  expect verdict(:one_of("/0", [json.from_int(1)]), `["1"]`) == "/0 isn't one of the allowed values"
}

test "each limit, just below, at and just above its bound" {
  cases: List<(Limit, List<Bool>)> = [
    (:at_least("0.3"), [false, true, true]),
    (:at_most("0.3"), [true, true, false]),
    (:more_than("0.3"), [false, false, true]),
    (:less_than("0.3"), [true, false, false]),
    (:exactly("0.3"), [false, true, false]),
  ]

  for (limit, passes) in cases {
    for at, number in ["0.29999999999999999999", "30e-2", "0.30000000000000000001"] {
      expect verdict(:number("", [limit]), number)
        == if passes[at] { "ok" } else { " must be {limit}" }
    }
  }
}

test "a bound can be another value in the scope" {
  check: rules.Check = :number("/sold", [:at_least("0"), :at_most("/stock")])
  expect verdict(check, `{"sold": 3, "stock": 2.50}`) == "/sold must be at most 2.5"
  expect verdict(check, `{"sold": -1, "stock": -2}`) == "/sold must be at least 0"
  expect verdict(check, `{"sold": 3}`) == "ok"
  expect verdict(check, `{"sold": 3, "stock": "2"}`) == "/stock must be a number"
  expect verdict(check, `{"sold": null, "stock": 2}`) == "/sold must be a number"
}

test "a number with a huge exponent is compared, or else reported" {
  check: rules.Check = :number("", [:at_most("5")])
  expect verdict(check, "1e999999") == " must be at most 5"
  expect verdict(check, "1e-999999") == "ok"
  expect verdict(check, each("1e", "1e-") + "9".repeat(30)) == " has too many digits"
}

test "a length counts characters, items or members" {
  check: rules.Check = :length("", [:exactly("2")])
  expect verdict(check, each(`"éé"`, `[[1, 2, 3], 4]`, `{"a": 1, "b": 2}`)) == "ok"
  expect verdict(check, each(`"é"`, `[]`, `{}`)) == " must have a length of exactly 2"
  expect verdict(check, each(`12`, `null`)) == " must be text, a list or an object"
}

test "a choice is found however either is spelled" {
  spellings: List<List<Text>> = [
    ["100", "100.00", "1e2", "100.0000000000000000000000"],
    ["0", "-0", "0.0", "0e99999999999999999999"],
    ["0.00000001", "1e-8"],
    ["1e30", "1000000000000000000000000000000"],
    [`"100"`],
    [`"a\"\n"`],
    [`"a text that's stored"`],
    ["true"],
    ["null"],
    ["[100]", "[1e2]"],
  ]

  for allowed_at, allowed in spellings {
    for choice in allowed {
      check: rules.Check = :one_of("", [try Tree.read_json(choice)])
      for given_at, given in spellings {
        expect given.all(text => (verdict(check, text) == "ok") == (given_at == allowed_at))
      }
    }
  }
}
