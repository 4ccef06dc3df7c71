// Times the editing session that session.stet makes up. Only the calls to the package are timed,
// and the reading of what they return. The checksum covers every error, so two builds should agree
// on it.
//
// Its arguments are the number of orders and the number of edits.

import revalidate { Error, Validator }
import ./session { Session }

const edits_between_listings = 5000

// Edits are made up a few at a time, so that they're still in the cache, as a user's would be.
const batch_size = 100

data BadArguments {}

type Checksum { value: u64 = 0 }

fn Checksum.add(edit self, n: Int) { @value = (@value ^ u64.wrap(n)) *% 0x9e37_79b9_7f4a_7c15 }

fn Checksum.add_errors(edit self, errors: [Error]) {
  for error in errors {
    @add(error.id)
    @add(error.rule.size)
    @add(Int.wrap(error.path.bytes.last_items(8).load_le64_padded()))
    @add(Int.wrap(error.path.bytes.first_items(16).last_items(8).load_le64_padded()))
    if error.problem is :wrong_sum(sum, _) { @add(Int.wrap(sum.bytes.load_le64_padded())) }
  }
}

fn load(book: Session) -> (Validator, Duration) {
  document = book.document()
  start = Clock.monotonic()
  validator = Validator.new(session.rules(), document)
  (validator, Clock.monotonic() - start)
}

fn size_in(argument: Int?) -> Size { Size.of(argument else -1) else fail BadArguments {} }

fn main() {
  (orders, edits) = match Env.args() {
    [] => (100_000, 500_000)
    [orders, edits] => (size_in(orders.to_int()), size_in(edits.to_int()))
    else => fail BadArguments {}
  }

  var book = Session.new(orders, 1)
  (loaded, loading) = load(book)
  var validator = take loaded
  var editing = 0s, listing = 0s, checksum = Checksum {}, reported = 0
  for done in 0..edits by batch_size {
    var batch = List.filled_by(batch_size, _ => book.next_edit())
    start = Clock.monotonic()
    for change in batch {
      changes = change.apply(edit validator)
      checksum.add_errors(changes.appeared)
      checksum.add_errors(changes.cleared)
      checksum.add(changes.evaluations)
      reported += changes.appeared.size + changes.cleared.size
    }

    edited = Clock.monotonic()
    batch.clear()  // Freeing the edits isn't the package's work.
    editing += edited - start
    if (done + batch_size) % edits_between_listings == 0 {
      before = Clock.monotonic()
      checksum.add_errors(validator.errors())
      listing += Clock.monotonic() - before
    }
  }

  Console.print("{reported} reports, {validator.error_count()} errors, checksum {checksum.value}")
  Log.line(
    "load {loading.ms()} ms, edits {editing.ms()} ms, listings {listing.ms()} ms, in all {(loading + editing + listing).ms()} ms"
  )
}
