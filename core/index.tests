import ./plan { compile }
import ./rules { Rule }
import ./states { States, root_state }

fn Index.watches_at(self, steps: [Str]) -> List<Watch> {
  var states = States.new(self), state = root_state
  for step in steps { state = states.step(self, state, @symbols.find(step)) }
  states.get(state).branches.flat_map(id => copy @branch(id).watches)
}

test "a path leads to the rules that read the value there, and to no others" {
  index = Index.new([
    compile(Rule {
      name: "a",
      each: "/lines/*",
      check: :number("/sold", [:at_most("/stock/now")]),
    }),
    compile(Rule { name: "b", check: :required("/lines/0/sold") }),
  ])

  sold = Watch.input(Input { rule: 0, role: :scope, depth: 2, aspect: :surface })
  expect index.watches_at([]) == [:site(1, :scope)]
  expect index.watches_at(["lines", "7"]) == [:site(0, :scope)]
  expect index.watches_at(["lines", "7", "sold"]) == [sold]
  expect index.watches_at(["lines", "0", "sold"])
    == [sold, :input(Input { rule: 1, role: :scope, depth: 0, aspect: :presence })]
  expect index.watches_at(["lines", "7", "stock", "now"])
    == [:input(Input { rule: 0, role: :scope, depth: 2, aspect: :surface })]
  expect index.watches_at(["lines", "7", "note"]).is_empty()
}

test "a rule is affected only by changes as shallow as what it reads" {
  input = Input { rule: 0, role: :scope, depth: 0, aspect: :kind }
  expect Aspect.all.filter(change => input.is_affected_by(change)) == [:presence, :kind]
}
