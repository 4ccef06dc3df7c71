// Runs the benchmark's session on the built package and on the plain validator, at a size where the
// list of orders is a tall rope and the ids are in a large table. It fails if any answer differs.

import revalidate { Validator }
import /bench/session { Session }
import /tests/plain/plain

const orders = 20_000
const edits = 50_000

data Different { edit_number: Int }

fn main() {
  var book = Session.new(orders, 2)
  document = book.document()
  var fast = Validator.new(session.rules(), document)
  var slow = plain.Validator.new(session.rules(), document)
  for edit_number in 0..edits {
    if edit_number % 5000 == 0 and fast.errors() != slow.errors() { fail Different { edit_number } }

    change = book.next_edit()
    if change.apply(edit fast) != slow.apply(change) { fail Different { edit_number } }
  }

  if fast.errors() != slow.errors() or fast.get("") != book.document() {
    fail Different { edit_number: edits }
  }
}
