// Times tiny documents, and ones that miss the package's quick paths.

import json { Tree }
import revalidate { Rule, Validator }
import /tests/support/trees { parsed }

const size = 50_000

fn list_of(item: fn(Int) -> Text) -> Tree { :list(List.filled_by(size, n => parsed(item(n)))) }

// Each edit is given a scattered position, and a number that's never been used.
fn time<E>(
  name: Str,
  rules: [Rule],
  document: Tree,
  edit_once: fn(edit Validator, Int, Int) -> revalidate.Changes fails E,
) {
  start = Clock.monotonic()
  var validator = Validator.new(rules, document), evaluations = 0
  loaded = Clock.monotonic()
  for round in 0..size {
    evaluations += edit_once(edit validator, round * 7919 % size, size + round).evaluations
  }

  edited = Clock.monotonic()
  errors = validator.errors().size
  Console.print("{name}: {evaluations} evaluations, {errors} errors")
  Log.line(
    "  load {(loaded - start).ms()} ms, edits {(edited - loaded).ms()} ms, listing {(Clock.monotonic() - edited).ms()} ms"
  )
}

fn time_tiny() {
  rules: List<Rule> = [
    Rule { name: "price", each: "/lines/*", check: :number("/price", [:at_least("0")]) },
    Rule { name: "total", check: :sum("/lines/*/price", [:exactly("/total")]) },
  ]

  document = parsed(`{"total": 5, "lines": [{"sku": "tea", "price": -5}]}`)
  start = Clock.monotonic()
  var errors = 0
  for _ in 0..size { errors += Validator.new(rules, document).errors().size }
  Console.print("tiny documents: {errors} errors")
  Log.line("  {(Clock.monotonic() - start).ms()} ms")
}

fn main() {
  time_tiny()
  time(
    "numbers with exponents",
    [
      Rule { name: "", check: :sum("/*", [:at_least("1e-30")]) },
      Rule { name: "", each: "/*", check: :number("", [:at_most("1e30")]) },
    ],
    list_of(n => "{n}.0123456789012345e-7"),
    (edit validator, at, n) => validator.replace("/{at}", parsed("{n}e-9")),
  )
  time(
    "names that are data",
    [Rule { name: "", each: "/*/*", check: :kind("", :number) }],
    list_of(n => "\{\"a{n}\": 1, \"b{n}\": 2}"),
    (edit validator, at, n) => validator.insert("/{at}/c{n}", :null),
  )
  time(
    "members that come and go",
    [Rule { name: "", each: "/*", check: :required("/b") }],
    list_of(_ => `{"a": 1, "b": 2, "c": 3, "d": 4, "e": 5}`),
    (edit validator, at, _) => validator.remove("/{at}/b"),
  )
  time(
    "keys of several parts",
    [Rule { name: "", check: :unique_by("/*", ["/a", "/b"]) }],
    list_of(n => "\{\"a\": \"{"long ".repeat(8)}{n}\", \"b\": [{n % 7}]}"),
    (edit validator, at, n) => validator.replace("/{at}/b/0", json.from_int(n)),
  )
  time(
    "one wide object, with a rule for each of 5,000 members",
    List.filled_by(5000, n => Rule { name: "", check: :number("/m{n}", [:at_most("1000")]) }),
    json.from_members(List.filled_by(size, n => "m{n}").map(name => (name[..], json.from_int(1)))),
    (edit validator, at, n) => validator.replace("/m{at}", json.from_int(n)),
  )
}
