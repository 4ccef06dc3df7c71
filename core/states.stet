// A state is all the branches of the index that match a path. Each step from one state to the next
// is worked out the first time that it's taken, and after that it's one read of a table.

import ./index { BranchId, Index, Input, RuleId, Watch }
import ./symbols { Symbol, table_width, unnamed }

pub type StateId = u32

// No rule reads the value, or anything inside it.
pub const unwatched: StateId = 0

// The state of the whole document.
pub const root_state: StateId = 1

const unknown: StateId = u32.max_value()

pub type State {
  pub readonly branches: List<BranchId>,
  // The branches' watches, apart from inputs.
  pub readonly duties: List<Watch>,
  pub readonly inputs: List<Input>,
  // Whether a change deep inside the value matters to any of those.
  pub readonly reads_contents: Bool,
  // The sums that the value is a term of.
  pub readonly sums: List<RuleId>,
  // The inputs for which the value is a whole key.
  pub readonly keys: List<Input>,
  // The branches that match any item or member.
  pub readonly wildcards: List<BranchId>,
  // The branches that match an item by its position, such as the last step of /points/*/0. Another
  // item matches each of those when the list is shifted.
  pub readonly positions: List<Position>,
  symbol_at: Map<Size, Symbol>,
}

pub data Position { position: Size, symbol: Symbol, branch: BranchId }

pub type States {
  all: List<State> = [],
  by_branches: Map<List<Int>, StateId> = Map(),
  // There's a row for each state, and a column for each symbol.
  next: List<StateId> = [],
  next_by_later_symbols: Map<(StateId, Symbol), StateId> = Map(),
}

pub fn States.new(watching: Index) -> States {
  var states = States {}
  _ = states.state_of(watching, [])
  _ = states.state_of(watching, [index.trunk()])
  states
}

pub inline fn States.get(self, state: StateId) -> read State { @all[state] }

// Returns the state of a member.
pub inline fn States.step(edit self, watching: Index, state: StateId, symbol: Symbol) -> StateId {
  if symbol >= table_width { return @step_by_later_symbol(watching, state, symbol) }

  next = @next[Int(state) * table_width + symbol]
  if next == unknown { @learn_step(watching, state, symbol) } else { next }
}

pub inline fn States.step_to_item(
  edit self,
  watching: Index,
  state: StateId,
  position: Size,
) -> StateId {
  symbol = if @all[state].positions.is_empty() {
    unnamed
  } else {
    @all[state].symbol_at.get(position) else unnamed
  }

  @step(watching, state, symbol)
}

fn States.step_by_later_symbol(
  edit self,
  watching: Index,
  state: StateId,
  symbol: Symbol,
) -> StateId {
  if @next_by_later_symbols.get((state, symbol)) is some(next) { return next }
  @learn_step(watching, state, symbol)
}

fn States.learn_step(edit self, watching: Index, state: StateId, symbol: Symbol) -> StateId {
  var branches = List<BranchId>()
  for id in @all[state].branches {
    if watching.branch(id).wildcard is some(branch) { branches.push(branch) }
    if watching.branch_for(id, symbol) is some(branch) { branches.push(branch) }
  }

  next = @state_of(watching, branches)
  if symbol < table_width {
    @next[Int(state) * table_width + symbol] = next
  } else {
    @next_by_later_symbols[(state, symbol)] = next
  }

  next
}

fn States.state_of(edit self, watching: Index, take branches: List<BranchId>) -> StateId {
  fresh = u32(@all.size)
  state = @by_branches.get_or_insert(branches.map(id => Int(id)), fresh)
  if state == fresh {
    @all.push(State.new(watching, branches))
    @next.grow_by(table_width, unknown)
  }

  state
}

fn State.new(watching: Index, take branches: List<BranchId>) -> State {
  var duties = List<Watch>(), inputs = List<Input>(), positions = List<Position>()
  for id in branches {
    for watch in watching.branch(id).watches {
      if watch is :input(input) { inputs.push(input) } else { duties.push(watch) }
    }

    for (symbol, branch) in watching.branch(id).named {
      if watching.symbols.position(symbol) is some(position) {
        positions.push(Position { position, symbol, branch })
      }
    }
  }

  State {
    reads_contents: inputs.any(input => input.is_affected_by(:contents)),
    sums: inputs.filter(input => input.role == :term).map(input => input.rule),
    keys: inputs.filter(input => input.is_whole_key),
    wildcards: branches.filter_map(id => watching.branch(id).wildcard),
    symbol_at: Map.of(positions, named => (named.position, named.symbol)),
    branches,
    duties,
    inputs,
    positions,
  }
}
