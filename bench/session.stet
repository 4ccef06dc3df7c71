// Makes up an editing session over an order book: its rules, its first document and its edits.

import json { Tree }
import random { Rng }
import revalidate { Rule }
import /tests/support/edits { Edit }

data Line { sku: Int, quantity: Int, cents: Int }
data Order { id: Int, status: Text, note: Text, cents: Int, lines: List<Line> }

// An order stays in one slot, so that it can be found again after the list has shifted.
type Slot = u32

pub type Session {
  rng: Rng,
  slots: List<Order?> = [],
  // The slots that have orders, in ascending order, which is that of the document.
  filled: List<Slot> = [],
  // The orders that may have something to mend, oldest first.
  suspects: Deque<Slot> = Deque(),
  max_suspects: Size,
  // How many orders have each id.
  id_counts: Map<Int, Int> = Map(),
  next_id: Int = 0,
}

const statuses: List<Text> = ["open", "paid", "packed", "shipped", "canceled"]

const notes: List<Text> = [
  "gift",
  "call first",
  "leave at the door",
  "fragile, keep upright",
  "deliver to the café on the corner",
]

const max_note_length = 40
const max_lines = 9

pub fn rules() -> List<Rule> {
  each_order = "/orders/*"
  each_line = "/orders/*/lines/*"
  allowed = statuses.map(status => json.from_text(status))
  short: List<revalidate.Limit> = [:at_most("{max_note_length}")]
  [
    Rule { name: "has an id", each: each_order, check: :required("/id") },
    Rule { name: "has a sku", each: each_line, check: :required("/sku") },
    Rule { name: "id is text", each: each_order, check: :kind("/id", :text) },
    Rule { name: "status", each: each_order, check: :one_of("/status", allowed) },
    Rule { name: "short note", each: each_order, check: :length("/note", short) },
    Rule { name: "quantity", each: each_line, check: :number("/quantity", between("1", "999")) },
    Rule { name: "amount", each: each_line, check: :number("/amount", between("0", "9999.99")) },
    Rule { name: "unique id", check: :unique("/orders/*/id") },
    Rule { name: "unique sku", each: each_order, check: :unique("/lines/*/sku") },
    Rule { name: "lines", each: each_order, check: :count("/lines/*", between("1", "9")) },
    Rule { name: "total", each: each_order, check: :sum("/lines/*/amount", [:exactly("/total")]) },
    Rule { name: "budget", check: :sum("/orders/*/total", [:at_most("500000000")]) },
    Rule { name: "reason", each: each_order, check: :custom(["/status", "/note"], has_reason) },
  ]
}

fn between(low: Str, high: Str) -> List<revalidate.Limit> { [:at_least(low), :at_most(high)] }

fn has_reason(inputs: [Tree?]) -> Text? {
  if inputs[0]?.as_text() == "canceled" and inputs[1]?.as_text() == "" {
    "is canceled, and needs a note that says why"
  } else {
    none
  }
}

pub fn Session.new(orders: Size, seed: u64) -> Session {
  var session = Session { rng: random.new(seed), max_suspects: orders / 20 + 3 }
  session.slots.grow_to(orders * 2, none)
  for at in 0..orders {
    session.filled.push(u32(at * 2))
    session.put_new_order(u32(at * 2))
  }

  session
}

pub fn Session.document(self) -> Tree {
  json.from_members([("orders", :list(@filled.map(slot => @order(slot).tree())))])
}

pub fn Session.next_edit(edit self) -> Edit {
  position = @rng.below(@filled.size)
  match @rng.below(30) {
    0 if @filled.size < @slots.size => @insert_order()
    1 if @filled.size > 1 => @remove_order(position)
    2 => @replace_order(position)
    3..=8 => @insert_or_remove_line(position)
    else => @mend() else @replace_value(position)
  }
}

fn Session.order(self, slot: Slot) -> edit Order { @slots[slot] else panic("the slot is filled") }

fn Session.position(self, slot: Slot) -> Size { @filled.partition_point(other => other < slot) }

// Orders

fn Session.put_new_order(edit self, slot: Slot) {
  var order = Order {
    id: @new_id(),
    status: @pick(statuses),
    note: @pick(notes),
    cents: 0,
    lines: [],
  }

  for _ in 0..=@rng.below(max_lines) { order.lines.push(@new_line()) }
  order.cents = order.lines.sum(line => line.cents)
  if @rng.below(50) == 0 {
    match @rng.below(4) {
      0 => order.status = "lost"
      1 => order.note = "very ".repeat(9)
      2 => order.lines[0].quantity = 0
      else => order.cents += 1
    }

    @suspects.push_back(slot)
  }

  @id_counts.increment(order.id)
  @slots[slot] = order
}

fn Session.drop_order(edit self, slot: Slot) {
  @id_counts[@order(slot).id] -= 1
  @slots[slot] = none
}

fn Session.insert_order(edit self) -> Edit {
  var slot = u32(@rng.below(@slots.size))
  while @slots[slot] is not none { slot = u32(@rng.below(@slots.size)) }
  position = @position(slot)
  @filled.insert(position, slot)
  @put_new_order(slot)
  :insert("/orders/{position}", @order(slot).tree())
}

fn Session.remove_order(edit self, position: Size) -> Edit {
  @drop_order(@filled.remove(position))
  :remove("/orders/{position}")
}

fn Session.replace_order(edit self, position: Size) -> Edit {
  slot = @filled[position]
  @drop_order(slot)
  @put_new_order(slot)
  :replace("/orders/{position}", @order(slot).tree())
}

// Lines and values

fn Session.insert_or_remove_line(edit self, position: Size) -> Edit {
  slot = @filled[position]
  @suspects.push_back(slot)
  size = @order(slot).lines.size
  if size == max_lines or size > 1 and @rng.below(2) == 0 {
    at = @rng.below(size)
    @order(slot).lines.remove(at)
    return :remove("/orders/{position}/lines/{at}")
  }

  at = @rng.below(size + 1)
  line = @new_line()
  @order(slot).lines.insert(at, line)
  :insert("/orders/{position}/lines/{at}", line.tree())
}

fn Session.replace_value(edit self, position: Size) -> Edit {
  slot = @filled[position]
  @suspects.push_back(slot)
  is_wrong = @rng.below(5) == 0
  order = @order(slot)
  line = @rng.below(order.lines.size)
  match @rng.below(7) {
    0 if is_wrong => @set_id(slot, @order(@filled[@rng.below(@filled.size)]).id)
    0 => @set_id(slot, @new_id())
    1 => @set_status(slot, if is_wrong { "lost" } else { @pick(statuses) })
    2 => @set_note(slot, if is_wrong { "very ".repeat(@rng.below(2) * 9) } else { @pick(notes) })
    3 => @set_total(slot, order.cents + 1 + @rng.below(500))
    4 => @set_sku(slot, line, if is_wrong { order.lines[0].sku } else { @new_line().sku })
    5 => @set_quantity(slot, line, if is_wrong { 1000 } else { @new_line().quantity })
    else => @set_amount(slot, line, if is_wrong { -100 } else { @new_line().cents })
  }
}

// Mends one thing in the oldest order that's wrong, if too many are waiting.
fn Session.mend(edit self) -> Edit? {
  while @suspects.size > @max_suspects {
    if @mend_order(@suspects[0]) is some(mending) { return mending }
    _ = @suspects.pop_front()
  }

  none
}

fn Session.mend_order(edit self, slot: Slot) -> Edit? {
  order = try copy @slots[slot]
  if @id_counts[order.id] > 1 { return @set_id(slot, @new_id()) }
  if not statuses.has(order.status) { return @set_status(slot, @pick(statuses)) }
  if not notes.has(order.note) { return @set_note(slot, @pick(notes)) }
  for at, line in order.lines {
    if line.quantity is not 1..=999 { return @set_quantity(slot, at, @new_line().quantity) }
    if line.cents < 0 { return @set_amount(slot, at, -line.cents) }
    if order.lines[..at].any(other => other.sku == line.sku) {
      return @set_sku(slot, at, @new_line().sku)
    }
  }

  sum = order.lines.sum(line => line.cents)
  if order.cents == sum { none } else { @set_total(slot, sum) }
}

fn Session.set_id(edit self, slot: Slot, id: Int) -> Edit {
  @id_counts[@order(slot).id] -= 1
  @id_counts.increment(id)
  @order(slot).id = id
  :replace("/orders/{@position(slot)}/id", id_text(id))
}

fn Session.set_status(edit self, slot: Slot, status: Str) -> Edit {
  @order(slot).status = status
  :replace("/orders/{@position(slot)}/status", json.from_text(status))
}

fn Session.set_note(edit self, slot: Slot, note: Str) -> Edit {
  @order(slot).note = note
  :replace("/orders/{@position(slot)}/note", json.from_text(note))
}

fn Session.set_total(edit self, slot: Slot, cents: Int) -> Edit {
  @order(slot).cents = cents
  :replace("/orders/{@position(slot)}/total", money(cents))
}

fn Session.set_sku(edit self, slot: Slot, line: Size, sku: Int) -> Edit {
  @order(slot).lines[line].sku = sku
  :replace("/orders/{@position(slot)}/lines/{line}/sku", sku_text(sku))
}

fn Session.set_quantity(edit self, slot: Slot, line: Size, quantity: Int) -> Edit {
  @order(slot).lines[line].quantity = quantity
  :replace("/orders/{@position(slot)}/lines/{line}/quantity", json.from_int(quantity))
}

fn Session.set_amount(edit self, slot: Slot, line: Size, cents: Int) -> Edit {
  @order(slot).lines[line].cents = cents
  :replace("/orders/{@position(slot)}/lines/{line}/amount", money(cents))
}

fn Session.new_id(edit self) -> Int {
  @next_id += 1
  @next_id
}

fn Session.new_line(edit self) -> Line {
  Line { sku: @rng.below(50_000), quantity: 1 + @rng.below(20), cents: 1 + @rng.below(50_000) }
}

fn Session.pick(edit self, choices: [Text]) -> Text { choices[@rng.below(choices.size)] }

// As JSON

fn Order.tree(self) -> Tree {
  json.from_members([
    ("id", id_text(@id)),
    ("status", json.from_text(@status)),
    ("note", json.from_text(@note)),
    ("total", money(@cents)),
    ("lines", :list(@lines.map(line => line.tree()))),
  ])
}

fn Line.tree(self) -> Tree {
  json.from_members([
    ("sku", sku_text(@sku)),
    ("quantity", json.from_int(@quantity)),
    ("amount", money(@cents)),
  ])
}

fn id_text(id: Int) -> Tree { json.from_text("order-{id.zero_pad(6)}") }

fn sku_text(sku: Int) -> Tree { json.from_text("SKU-{sku.zero_pad(5)}") }

fn money(cents: Int) -> Tree {
  text = "{if cents < 0 { "-" } else { "" }}{cents.abs() / 100}.{(cents.abs() % 100).zero_pad(2)}"
  :number(json.Number.of(text) else panic("that's how a number is written"))
}
