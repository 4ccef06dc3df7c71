fn compile_check(check: Check, scope: Str = "") -> Plan {
  compile(Rule { name: "r", each: scope, check })
}

test "a bound is a number or a path" {
  plan = compile_check(:number("/a/b", [:at_least("1.50"), :at_most("/stock")]), "/*")
  expect plan.scope == [:wildcard]
  expect plan.test is :number(Field { steps: ["a", "b"] }, [low, high])
    and low.source == :constant(try Unbounded.read("1.5"))
    and high.source == :field(Field { steps: ["stock"] })
}

test "a malformed rule is refused, with the text that's at fault" {
  expect compile_check(:required("/a"), "a") fails BadRule { mistake: :malformed_pattern("a"), .. }
  expect compile_check(:required("/**")) fails BadRule { mistake: :malformed_pattern("/**"), .. }
  expect compile_check(:required("/*")) fails BadRule { mistake: :wildcard_in_path("/*"), .. }
  expect compile_check(:length("", [:at_most("ten")])) fails BadRule {
    rule: "r",
    mistake: :malformed_bound("ten"),
  }
}

test "a uniqueness rule that could never pass or never fail is refused" {
  expect compile_check(:unique("/id"), "/*") fails BadRule { mistake: :no_wildcard("/id"), .. }
  expect compile_check(:unique_by("/*", [])) fails BadRule { mistake: :empty_key, .. }
}

test "equal values have one spelling" {
  spelling = canonical(try Tree.read_json(`{"a": 1, "b": 0}`))
  expect canonical(try Tree.read_json(`{"b": -0, "a": 10e-1}`)) == spelling
  expect canonical(try Tree.read_json(`{"a": "1", "b": 0}`)) != spelling
}
