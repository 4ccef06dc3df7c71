// Edits a large book whose every order names product 0, and asks about it. It fails if an answer is
// wrong, or if a small edit or a short answer takes time for the size of the book.
//
// Its one argument is the number of orders.

import revalidate { Changes, Refusal, Rule, Validator }
import /tests/support/catalog { products, with_sku }
import /tests/support/scripts { insist, size_argument }

const rounds = 10_000

// The rounds take a few milliseconds. Going through product 0's lines in each would take minutes.
const allowed_time = 1s

fn load(orders: Size) -> Validator {
  book = catalog.book(orders, catalog.popular_first)
  start = Clock.monotonic()
  validator = Validator.new([catalog.known_skus()], book)
  Console.print("validate it all: {Clock.monotonic() - start}")
  validator
}

fn time_rounds(name: Str, is_right: fn(Int) -> Bool fails Refusal) {
  start = Clock.monotonic()
  for round in 0..rounds { insist(is_right(round), "{name} gave a wrong answer") }

  taken = Clock.monotonic() - start
  Console.print("{name}, {rounds} times: {taken}")
  insist(taken < allowed_time, "{name} was slow")
}

fn main() {
  orders = size_argument(100_000)
  var validator = load(orders)
  insist(validator.error_count() == 0, "every line has its product")

  (popular, quiet) = (with_sku(0), Changes { evaluations: 1 })
  time_rounds("add and remove a spare target", _ => {
    validator.insert("/products/-", popular) == quiet
      and validator.remove("/products/{products}") == Changes {}
  })

  time_rounds("remove and put back a line", round => {
    line = "/orders/{round % orders}/lines/0"
    validator.remove(line) == Changes {} and validator.insert(line, popular) == quiet
  })

  time_rounds("ask for a line's product", round => {
    validator.targets_of("/orders/{round % orders}/lines/0/sku") is [link]
      and link.path == "/products/0/sku"
  })

  first_lines = List.filled_by(orders, number => "/orders/{number}/lines/0/sku")
  start = Clock.monotonic()
  users = validator.referrers_of("/products/0/sku")
  insist(users.map(link => link.path) == first_lines, "product 0 is used by every first line")

  removal = validator.remove("/products/0")
  insist(removal.appeared.map(error => error.path) == first_lines, "each first line has an error")
  insist(removal.cleared.is_empty() and removal.evaluations == orders, "nothing else is evaluated")
  insist(
    validator.insert("/products/0", popular)
      == Changes { cleared: removal.appeared, evaluations: orders + 1 },
    "putting it back clears just those",
  )

  Console.print("list product 0's lines, remove it and put it back: {Clock.monotonic() - start}")
}
