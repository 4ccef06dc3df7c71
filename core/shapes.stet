// A shape is the names of an object's members, in order. Objects that have the same names share
// one, which also says where each member that a rule reads is.

import ./pointer
import ./symbols { Fingerprint, Symbol, Symbols, fingerprint, table_width }

pub type ShapeId = u16

// An object that has no shape keeps its own names.
pub const unshaped: ShapeId = 0

pub const max_members = 64

// Shapes are never dropped. So that a document whose names are data doesn't pile them up, no more
// are made once they take about this many bytes.
const budget = 2 << 20

const absent: u8 = 255
const recent_size = 64

// `step` is how it's written in a path, with its slash.
pub data Member { print: Fingerprint, symbol: Symbol, name: Text, step: Text }

pub type Shapes {
  pub readonly symbols: Symbols,
  members: List<List<Member>> = [[]],
  // For each shape, the position of the member that each symbol names.
  positions: List<u8>,
  by_names: Map<List<Text>, ShapeId> = Map(),
  // The last shape that was found with each first name and size, which is nearly always the next.
  recent: [ShapeId; recent_size] = [unshaped; recent_size],
  spent: Int = 0,
}

pub fn Shapes.new(take known: Symbols) -> Shapes {
  Shapes { positions: List.filled(table_width, absent), symbols: known }
}

pub inline fn Shapes.members_of(self, shape: ShapeId) -> [Member] { @members[shape] }

pub inline fn Shapes.position_of(self, shape: ShapeId, symbol: Symbol) -> u8? {
  if symbol >= table_width {
    return u8(try @members[shape].find_where(member => member.symbol == symbol))
  }

  position = @positions[Int(shape) * table_width + symbol]
  if position == absent { none } else { position }
}

pub inline fn Shapes.has_names(self, shape: ShapeId, names: [Text]) -> Bool {
  members = @members[shape]
  if shape == unshaped or members.size != names.size { return false }
  for at, name in names {
    if members[at].print != fingerprint(name) { return false }
    if name.size > symbols.max_printed_size and members[at].name != name { return false }
  }

  true
}

// Returns `unshaped` if there are too many names, or too many shapes.
pub inline fn Shapes.shape_for(edit self, names: List<Text>) -> ShapeId {
  if names.size > max_members { return unshaped }

  first = if names.is_empty() { 0 } else { fingerprint(names[0]).hash() >> 26 }
  guess = (Int(first) + names.size) % recent_size
  if not @has_names(@recent[guess], names) { @recent[guess] = @find_or_add(names) }
  @recent[guess]
}

fn Shapes.find_or_add(edit self, names: List<Text>) -> ShapeId {
  if @by_names.get(names) is some(known) { return known }

  cost = 128 + table_width + names.sum(name => 128 + 3 * name.size)
  if @spent + cost > budget { return unshaped }
  @spent += cost

  shape = u16(@members.size)
  members = names.map(name => Member {
    print: fingerprint(name),
    symbol: @symbols.find(name),
    name,
    step: pointer.format_path([name]),
  })

  row = @positions.size
  @positions.grow_by(table_width, absent)
  for at, member in members {
    if symbols.unnamed < member.symbol < table_width { @positions[row + member.symbol] = u8(at) }
  }

  @members.push(members)
  @by_names[names] = shape
  shape
}
