// Copies a document in and validates it, in one pass. Each value is judged as soon as all that's
// inside it has arrived, while it's still in the cache, and its tallies are allocated beside it.

part of tracker

pub data TooDeep {}

// Call this on a new Tracker. Lists and objects may be nested `max_nesting` deep.
pub fn Tracker.load(edit self, book: Rulebook, edit states: States, value: Tree, max_nesting: Size)
    fails TooDeep {
  claim if succeeds { @journal.is_settled() }

  var loader = Loader { max_nesting }
  if value is :list(_) | :object(_) {
    @load_container(
      book,
      edit states,
      edit loader,
      Place { node: root, state: root_state },
      0,
      value,
    )
  } else {
    @document.put_scalar(root, value)
    @arrive(book, edit loader, states.get(root_state), root)
  }

  // A target may come after its referrers, so they're judged last.
  _ = @references.take_flipped()
  for site in replace(edit loader.referrers, []) {
    if take @judge(book, site) is some(finding) { loader.add(site, finding) }
  }

  var first = Ledger.new()
  for at in order_of_entering(book, @document, loader.sites) {
    nodes.count_error_in(edit @document.memory, loader.sites[at].node)
    _ = first.add(loader.sites[at], loader.findings[at])
  }

  @journal = Journal.new(first)
}

// The start of a long list shows how much room the rest will need.
const min_sampled_size = 4096
const sample_ratio = 64

// The errors that have been found so far, and the referrers that have yet to be judged.
type Loader {
  max_nesting: Size,
  sites: List<Site> = [],
  findings: List<Finding> = [],
  referrers: List<Site> = [],
}

fn Loader.add(edit self, site: Site, take finding: Finding) {
  @sites.push(site)
  @findings.push(finding)
}

// allow(may-not-terminate): each call goes one level down, and max_nesting limits the levels.
fn Tracker.load_container(
  edit self,
  book: Rulebook,
  edit states: States,
  edit loader: Loader,
  place: Place,
  depth: Size,
  value: Tree,
) fails TooDeep {
  if depth == loader.max_nesting { fail TooDeep {} }

  @trail.visit(depth, place.node)
  run = @document.open(place.node, value)
  shape = @document.value(place.node).shape()
  children = documents.children_of(value)
  sampled = if children.size >= min_sampled_size { children.size / sample_ratio } else { -1 }
  used_before = @document.memory.used_cells
  for position, child in children {
    if position == sampled {
      // The extra half is for the edits to come.
      @document.memory.expect_cells(
        Int(@document.memory.used_cells - used_before) * sample_ratio * 3 / 2
      )
    }

    node = @document.add_child(place.node, run, position, child)
    state = if shape != shapes.unshaped {
      states.step(book.index, place.state, @document.shapes.members_of(shape)[position].symbol)
    } else if value is :object(fields) {
      states.step(book.index, place.state, book.index.symbols.find(fields.names[position]))
    } else {
      states.step_to_item(book.index, place.state, position)
    }

    if child is :list(_) | :object(_) {
      @load_container(book, edit states, edit loader, Place { node, state }, depth + 1, child)
      continue
    }

    if not states.get(state).duties.is_empty() {
      @trail.visit(depth + 1, node)
      @arrive(book, edit loader, states.get(state), node)
    }
  }

  @document.close(place.node, value)
  @arrive(book, edit loader, states.get(place.state), place.node)
}

// Tallies and judges a value that's complete, and is at the end of the trail.
fn Tracker.arrive(edit self, book: Rulebook, edit loader: Loader, state: State, node: NodeId) {
  for duty in state.duties {
    match duty {
      :site(rule, :key) => @load_key(book, edit loader, Site { rule, role: :key, node })
      :site(rule, role) if role is :referrer | :target => {
        site = Site { rule, role, node }
        @record_reference(book, site, @trail.node(book.checks[rule].scope_depth))
        if role == :referrer { loader.referrers.push(site) }
      }
      :site(rule, role) => {
        if role == :term { @change_sum(book, rule, node, :entering) }
        site = Site { rule, role, node }
        if not @surely_passes(book, site) and take @judge(book, site) is some(finding) {
          loader.add(site, finding)
        }
      }
      :counted(rule) => @recount(book, rule, :entering)
      :input(_) => {}
    }
  }
}

inline fn Tracker.load_key(edit self, book: Rulebook, edit loader: Loader, item: Site) {
  check = book.checks[item.rule]
  tally = tallying.find_or_make(edit @document, @trail.node(check.scope_depth), check)
  addition = @uniqueness.add(edit @document, check, tally, item)
  if addition.is_duplicate { loader.add(item, Finding.of(:duplicate)) }
  if addition.twin is some(node) { loader.add(Site { ..item, node }, Finding.of(:duplicate)) }
}

// The first errors get their ids in the order that `enter` would come to their sites. That takes a
// branch's wildcard first, child by child, and then each of its names.
fn order_of_entering(book: Rulebook, document: Document, sites: [Site]) -> List<Size> {
  var lineages = Lineages.of(book, document, sites)
  for row, site in sites {
    for level, rank in book.checks[site.rule].name_ranks[..book.depth_of(site)] {
      if rank is some(named) { lineages.put_after_all_positions(row, level, named) }
    }
  }

  lineages.sorted_rows()
}
