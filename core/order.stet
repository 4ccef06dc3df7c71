// Keeps ids in sequences, so that an id can be inserted, removed, found by its position or asked
// for its position, all in logarithmic time. No position is stored, so inserting an item at the
// front of a list doesn't touch the items after it.
//
// Each sequence is a weight-balanced tree with links to parents. They all share one table, since an
// id is in at most one of them.

// The caller hands out ids, and should keep them small, as they index the table.
pub type Id = u32

pub type Sequence { root: Id? = none }

type Link { left: Id? = none, right: Id? = none, parent: Id? = none, size: u32 = 1 }

pub type Order { links: List<Link> = [] }

// These are the only whole numbers for which one rotation always restores the balance (Hirai and
// Yamamoto, "Balancing weight-balanced trees").
const max_imbalance = 3
const double_rotation_ratio = 2

pub fn Sequence.empty() -> Sequence { Sequence {} }

pub fn Order.new() -> Order { Order {} }

// Makes a sequence of these ids, in linear time.
pub fn Order.build(edit self, ids: [Id]) -> Sequence {
  decreases ids.size

  if ids.is_empty() { return Sequence {} }

  middle = ids.size / 2
  left = @build(ids[..middle])
  right = @build(ids[middle + 1..])
  @make_room(ids[middle])
  Sequence { root: @join(left.root, ids[middle], right.root) }
}

pub fn Order.size(self, sequence: Sequence) -> Size { @count(sequence.root) }

pub fn Order.get(self, sequence: Sequence, position: Size) -> Id? {
  var subtree = sequence.root, rest: Int = position
  while subtree is some(id) {
    link = @links[id]
    before = @count(link.left)
    if rest == before { return id }
    if rest < before {
      subtree = link.left
    } else {
      subtree = link.right
      rest -= before + 1
    }
  }

  none
}

// Returns where an id is in the sequence that has it.
pub fn Order.position(self, id: Id) -> Size {
  var position = @count(@links[id].left), child = id
  while @links[child].parent is some(parent) {
    if @links[parent].right == child { position += @count(@links[parent].left) + 1 }
    child = parent
  }

  position
}

pub fn Order.ids(self, sequence: Sequence) -> List<Id> {
  var ids = List<Id>()
  @collect(sequence.root, edit ids)
  ids
}

// allow(may-not-terminate): each call goes one level down a balanced tree.
fn Order.collect(self, subtree: Id?, edit ids: List<Id>) {
  id = subtree else return
  @collect(@links[id].left, edit ids)
  ids.push(id)
  @collect(@links[id].right, edit ids)
}

pub fn Order.insert(edit self, edit sequence: Sequence, position: Size, id: Id) {
  require position <= @size(sequence)

  @make_room(id)
  sequence.root = @with_id(sequence.root, position, id)
}

pub fn Order.remove(edit self, edit sequence: Sequence, position: Size) {
  require position < @size(sequence)

  sequence.root = @split_out(sequence.root, position).0
}

fn Order.make_room(edit self, id: Id) {
  if id >= @links.size { @links.grow_to(Int(id) + 1, Link {}) }
}

fn Order.count(self, subtree: Id?) -> Size {
  if subtree is some(id) { @links[id].size } else { 0 }
}

fn Order.weight(self, subtree: Id?) -> Int { @count(subtree) + 1 }

// The functions below return the root of a subtree, which has no parent until it's joined to one.

// allow(may-not-terminate): each call goes one level down a balanced tree.
fn Order.with_id(edit self, subtree: Id?, position: Size, id: Id) -> Id {
  top = subtree else return @join(none, id, none)
  Link { left, right, .. } = @links[top]
  before = @count(left)
  if position <= before {
    grown = @with_id(left, position, id)
    @balance(grown, top, right)
  } else {
    grown = @with_id(right, position - before - 1, id)
    @balance(left, top, grown)
  }
}

// Returns what's left of the subtree, and the id that was at this position.
// allow(may-not-terminate): each call goes one level down a balanced tree.
fn Order.split_out(edit self, subtree: Id?, position: Size) -> (Id?, Id) {
  top = subtree else panic("a position is inside its subtree")
  Link { left, right, .. } = @links[top]
  before = @count(left)
  if position < before {
    (rest, id) = @split_out(left, position)
    (@balance(rest, top, right), id)
  } else if position > before {
    (rest, id) = @split_out(right, position - before - 1)
    (@balance(left, top, rest), id)
  } else if right is none {
    if left is some(child) { @links[child].parent = none }
    (left, top)
  } else {
    (rest, successor) = @split_out(right, 0)
    (@balance(left, successor, rest), top)
  }
}

// Joins two subtrees that were in balance before one of them gained or lost an id.
fn Order.balance(edit self, left: Id?, top: Id, right: Id?) -> Id {
  if right is some(heavy) and @weight(right) > max_imbalance * @weight(left) {
    @rotate_left(left, top, heavy)
  } else if left is some(heavy) and @weight(left) > max_imbalance * @weight(right) {
    @rotate_right(heavy, top, right)
  } else {
    @join(left, top, right)
  }
}

fn Order.rotate_left(edit self, left: Id?, top: Id, heavy: Id) -> Id {
  Link { left: inner, right: outer, .. } = @links[heavy]
  if inner is some(middle) and @weight(inner) >= double_rotation_ratio * @weight(outer) {
    halves = @links[middle]
    first = @join(left, top, halves.left)
    second = @join(halves.right, heavy, outer)
    return @join(first, middle, second)
  }

  lowered = @join(left, top, inner)
  @join(lowered, heavy, outer)
}

fn Order.rotate_right(edit self, heavy: Id, top: Id, right: Id?) -> Id {
  Link { left: outer, right: inner, .. } = @links[heavy]
  if inner is some(middle) and @weight(inner) >= double_rotation_ratio * @weight(outer) {
    halves = @links[middle]
    first = @join(outer, heavy, halves.left)
    second = @join(halves.right, top, right)
    return @join(first, middle, second)
  }

  lowered = @join(inner, top, right)
  @join(outer, heavy, lowered)
}

fn Order.join(edit self, left: Id?, top: Id, right: Id?) -> Id {
  @links[top] = Link { left, right, size: u32(@count(left) + 1 + @count(right)) }
  if left is some(child) { @links[child].parent = top }
  if right is some(child) { @links[child].parent = top }
  top
}
