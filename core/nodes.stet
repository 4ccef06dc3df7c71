// How one value of a document is packed into a cell of the arena:
//
//     bytes 0 to 10    the payload, which depends on the form
//     byte 11          the form in 5 bits, the error count in 2, and whether it's in a rope
//     bytes 12 to 15   the parent, or the leaf of the rope that it's in

import json { Tree }
import ./arena { Address, Arena, Blob, offset }
import ./digits
import ./fixed { Fixed }
import ./numerals

// A value keeps its cell for as long as it's in the document.
pub type NodeId = Address

pub table Kind | description: Str {
  null         | "null"
  bool         | "true or false"
  number       | "a number"
  text         | "text"
  list         | "a list"
  object       | "an object"
}

// A form up to max_inline_size is a text of that many bytes, which are in the payload.
pub const max_inline_size = 11
pub const stored_text = 12
pub const stored_number = 13
pub const fixed_number = 14
const null_form = 15
const false_form = 16
const true_form = 17

// Each of these is followed by its other layouts.
const first_list = 20
const first_object = 24

const kinds: List<Kind> = List.filled_by(32, form => kind_of_form(form))

fn kind_of_form(form: Int) -> Kind {
  if form <= stored_text { return :text }
  if form <= fixed_number { return :number }
  if form == null_form { return :null }
  if form <= true_form { return :bool }
  if form < first_object { :list } else { :object }
}

// Where the children of a list or an object are.
// - `run`: in consecutive cells, as they are until one is inserted or removed.
// - `array`: anywhere, with their ids in a block.
// - `rope`: anywhere, with their ids in a rope, because there are many.
pub type Layout = run | array | rope

// A node's payload and form. Two scalars that aren't stored are the same if their Values are.
pub data Value { low: u64, high: u32 }

const form_shift = 24
const value_mask: u32 = (1 << 29) - 1
const tag_offset = 11
const parent_offset = 12
const error_shift = 5
const in_rope_bit: u8 = 1 << 7

inline fn packed(form: Int, low: u64 = 0, extra: u32 = 0) -> Value {
  Value { low, high: u32(form) << form_shift | extra }
}

pub fn Value.null() -> Value { packed(null_form) }

pub inline fn Value.of_fixed(number: Fixed) -> Value {
  packed(fixed_number, u64.wrap(number.units), u32(number.places))
}

// The upper half of `low` is left free, for a hash.
pub inline fn Value.of_blob(form: Int, blob: Blob) -> Value {
  packed(form, blob.address, blob.size)
}

// `children` is the first child, the block of ids or the rope. A rope keeps its own size.
pub inline fn Value.container(
  kind: Kind,
  layout: Layout,
  children: u32,
  size: u8,
  shape: u16,
) -> Value {
  form = Int(layout) + if kind == :list { first_list } else { first_object }
  packed(form, children, u32(shape) << 8 | size)
}

// The cell has this scalar, and nothing else.
pub spec fn Value.holds(self, scalar: Tree) -> Bool {
  match scalar {
    :text(text) => @has_text(text)
    :number(number) => @has_number(number.source)
    :null => self == packed(null_form)
    :bool(is_true) => self == packed(if is_true { true_form } else { false_form })
    :list(_) | :object(_) => false
  }
}

spec fn Value.has_text(self, text: [u8]) -> Bool {
  text.size <= max_inline_size
    and @high >> form_shift == text.size
    and every at in 0..max_inline_size { @payload(at) == (text.get(at) else 0) }
}

spec fn Value.payload(self, at: Int) -> u8 {
  if at < 8 { digits.byte_at(@low, at) } else { digits.byte_at(@high, at - 8) }
}

spec fn Value.has_number(self, source: [u8]) -> Bool {
  @number() is some(number) and numerals.spells(source, number.value())
}

pub spec fn Value.number(self) -> Fixed? {
  places = @high - (fixed_number << form_shift)
  if 0 <= places < fixed.max_digits { Fixed { units: Int.wrap(@low), places } } else { none }
}

inline fn Value.of_text(text: [u8]) -> Value {
  require text.size <= max_inline_size
  claim result.has_text(text)

  rest = if text.size > 8 { text.load_le32(text.size - 4) >> (8 * (12 - text.size)) } else { 0 }

  packed(text.size, text.load_le64_padded(), rest)
}

// Returns none for a value that needs more than a cell.
pub inline fn Value.of_small(scalar: Tree) -> Value? {
  claim if result is some(value) and is_valid(scalar) { value.holds(scalar) }
  claim if scalar is :text(text) { (result is none) == (text.size > max_inline_size) }

  match scalar {
    :text(text) => if text.size > max_inline_size { none } else { Value.of_text(text) }
    :number(number) => Value.of_fixed(try fixed.read(number.source))
    :null => Value.null()
    :bool(is_true) => packed(if is_true { true_form } else { false_form })
    :list(_) | :object(_) => none
  }
}

pub inline fn Value.form(self) -> Int { Int(@high >> form_shift & 31) }
pub inline fn Value.kind(self) -> Kind { kinds[@form()] }
pub inline fn Value.is_stored(self) -> Bool { @form() is nodes.stored_text | nodes.stored_number }
pub inline fn Value.is_container(self) -> Bool { @form() >= first_list }
pub inline fn Value.is_list(self) -> Bool { first_list <= @form() < first_object }
pub inline fn Value.is_object(self) -> Bool { @form() >= first_object }

pub inline fn Value.fixed(self) -> Fixed? {
  claim @number() is none or result == @number()

  if @form() != fixed_number { return none }
  Fixed { units: Int.wrap(@low), places: u8.wrap(@high) }
}

// Respells a Fixed without the zeros at its end, so that equal scalars have equal Values.
pub inline fn Value.reduced(self) -> Value {
  claim every scalar: Tree {
    if @holds(scalar) { result.holds(scalar) and result.is_reduced() }
  }

  if @fixed() is some(number) { Value.of_fixed(number.reduced()) } else { self }
}

pub spec fn Value.is_reduced(self) -> Bool { @number() is not some(number) or number.is_reduced() }

// A json.Number can't be made from any other text, but no claim of its own says so.
pub spec fn is_valid(scalar: Tree) -> Bool {
  scalar is not :number(number) or numerals.is_numeral(number.source)
}

// What it means for two scalars to be equal.
pub spec fn are_equal(a: Tree, b: Tree) -> Bool {
  match (a, b) {
    (:number(x), :number(y)) => any value: numerals.Value {
      numerals.spells(x.source, value.units) and numerals.spells(y.source, value.units)
    }
    (:text(x), :text(y)) => x == y
    (:bool(x), :bool(y)) => x == y
    (:null, :null) => true
    else => false
  }
}

pub proof fn reduced_cells_are_unique(a: Tree, b: Tree, cell: Value, other: Value) {
  require cell.holds(a), cell.is_reduced(), other.holds(b), other.is_reduced()
  claim (cell == other) == are_equal(a, b)

  if a is :text(x) and b is :text(y) {
    if x == y {
      prove every at in 0..max_inline_size { cell.payload(at) == other.payload(at) }
    }
  }

  if a is :number(x)
      and b is :number(y)
      and cell.number() is some(m)
      and other.number() is some(n) {
    fixed.reduced_numbers_are_unique(m, n)
    prove every it: numerals.Value {
      if numerals.spells(x.source, it.units) and numerals.spells(y.source, it.units) { m == n }
    }
  }
}

pub inline fn Value.blob(self) -> Blob { Blob { address: u32.wrap(@low), size: u8.wrap(@high) } }

// These are for lists and objects.
pub inline fn Value.layout(self) -> Layout {
  match @form() & 3 {
    0 => :run
    1 => :array
    else => :rope
  }
}

pub inline fn Value.children(self) -> u32 { u32.wrap(@low) }
pub inline fn Value.short_size(self) -> u8 { u8.wrap(@high) }
pub inline fn Value.shape(self) -> u16 { u16.wrap(@high >> 8) }

// The block that has the tallies of the rules whose scope this is, if any.
pub inline fn Value.tallies(self) -> Address { u32(@low >> 32) }

pub inline fn Value.with_tallies(self, block: Address) -> Value {
  Value { low: u64(block) << 32 | @children(), high: @high }
}

pub inline fn kind_of(value: Tree) -> Kind {
  match value {
    :null => :null
    :bool(_) => :bool
    :number(_) => :number
    :text(_) => :text
    :list(_) => :list
    :object(_) => :object
  }
}

// The caller frees a Value that's stored.
pub inline fn pack(edit memory: Arena, scalar: Tree) -> Value {
  claim match scalar {
    :text(text) if result.is_stored() =>
      result.form() == stored_text and memory.bytes_of(result.blob()) == text
    :number(number) if result.is_stored() =>
      result.form() == stored_number and memory.bytes_of(result.blob()) == number.source
    else => not is_valid(scalar) or result.holds(scalar)
  }

  if Value.of_small(scalar) is some(small) { return small }
  match scalar {
    :text(text) => Value.of_blob(stored_text, memory.store(text))
    :number(number) => Value.of_blob(stored_number, memory.store(number.source))
    :null | :bool(_) | :list(_) | :object(_) => panic("only a text or a number is stored")
  }
}

// Says whether two scalars are the same, and spelled the same way.
pub inline fn are_same(memory: Arena, a: Value, b: Value) -> Bool {
  if not b.is_stored() { return a == b }
  a.high == b.high and memory.content(a.blob()) == memory.content(b.blob())
}

// Returns the bytes of a text, or the source of a stored number.
pub inline fn spelling(memory: Arena, node: NodeId) -> [u8] {
  value = load(memory, node)
  if value.is_stored() { return memory.content(value.blob()) }
  memory.span(offset(node), value.form())
}

pub inline fn spelled_text(memory: Arena, node: NodeId) -> Str {
  spelling(memory, node).utf8() else panic("it was stored from a text")
}

pub fn unpack(memory: Arena, node: NodeId) -> Tree {
  value = load(memory, node)
  match value.kind() {
    :text => :text(spelled_text(memory, node))
    :number => {
      source = value.fixed()?.text() else copy spelled_text(memory, node)
      :number(json.Number.of(source) else panic("it was stored from a number"))
    }
    :bool => :bool(value.form() == true_form)
    :null => :null
    :list | :object => panic("only a scalar is unpacked")
  }
}

pub inline fn load(memory: Arena, node: NodeId) -> Value {
  cell = memory.cell(node)
  Value { low: cell.load_le64(0), high: cell.load_le32(8) & value_mask }
}

// Writes all of a new node's cell.
pub inline fn create(edit memory: Arena, node: NodeId, parent: NodeId, value: Value) {
  edit cell = memory.cell(node)
  cell.store_le64(0, value.low)
  cell.store_le32(8, value.high)
  cell.store_le32(parent_offset, parent)
}

// Changes a node's value, and nothing else about it.
pub inline fn store(edit memory: Arena, node: NodeId, value: Value) {
  claim value.high > value_mask or load(memory, node) == value
  claim value.high > value_mask or error_count(memory, node) == error_count(old memory, node)

  edit cell = memory.cell(node)
  cell.store_le64(0, value.low)
  cell.store_le32(8, cell.load_le32(8) & ~value_mask | value.high)
}

pub inline fn is_in_rope(memory: Arena, node: NodeId) -> Bool {
  memory.cell(node)[tag_offset] & in_rope_bit != 0
}

// Returns a node's parent, or else the leaf that it's in.
pub inline fn holder(memory: Arena, node: NodeId) -> u32 {
  memory.cell(node).load_le32(parent_offset)
}

pub inline fn set_leaf(edit memory: Arena, node: NodeId, leaf: u32) {
  memory.cell(node)[tag_offset] |= in_rope_bit
  memory.cell(node).store_le32(parent_offset, leaf)
}

// A node counts its errors, so that one with none needn't be looked up. Once the count has reached
// this, it stays there.
const many_errors = 3

inline fn error_count(memory: Arena, node: NodeId) -> u8 {
  memory.cell(node)[tag_offset] >> error_shift & many_errors
}

pub inline fn may_have_errors(memory: Arena, node: NodeId) -> Bool {
  error_count(memory, node) != 0
}

pub inline fn count_error_in(edit memory: Arena, node: NodeId) {
  if error_count(memory, node) != many_errors { memory.cell(node)[tag_offset] += 1 << error_shift }
}

pub inline fn count_error_out(edit memory: Arena, node: NodeId) {
  require may_have_errors(memory, node)

  if error_count(memory, node) != many_errors { memory.cell(node)[tag_offset] -= 1 << error_shift }
}
