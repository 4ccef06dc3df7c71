// Where many sites are in the document, found all at once, to sort them and write their paths.

import ./arena
import ./checks { Rulebook }
import ./document { Document }
import ./index { Site }
import ./nodes { NodeId }

// Both lists have a row for each site, and a column for each step from the top of the document.
pub type Lineages {
  width: Size,
  // The node that each step leads to.
  nodes: List<NodeId>,
  // One more than each step's position, and 0 past the site. The last column is the site's rule.
  ranks: List<Int>,
}

// The nodes are scattered in memory, so this many are being fetched at any time.
const lookahead = 8

pub fn Lineages.of(book: Rulebook, source: Document, sites: [Site]) -> Lineages {
  var width: Size = 1
  for site in sites { width = max(width, book.depth_of(site) + 1) }

  var ids = List.filled(sites.size * width, arena.nowhere)
  var ranks = List.filled(sites.size * width, 0)
  for row, site in sites {
    if book.depth_of(site) > 0 { ids[row * width + book.depth_of(site) - 1] = site.node }
    ranks[row * width + width - 1] = site.rule
  }

  // A level at a time, so that no fetch has to wait for another.
  for level in reverse 0..width - 1 {
    for row in 0..sites.size {
      at = row * width + level
      if ids.get(at + 2 * lookahead * width) is some(later) { source.prefetch_node(later) }
      if ids.get(at + lookahead * width) is some(later) and later != arena.nowhere {
        source.prefetch_holder(later)
      }

      if ids[at] == arena.nowhere { continue }

      ranks[at] = source.position(ids[at]) + 1
      if level > 0 { ids[at - 1] = source.parent(ids[at]) }
    }
  }

  Lineages { width, nodes: ids, ranks }
}

// Makes a step sort by `rank`, and after any that sorts by its position.
pub fn Lineages.put_after_all_positions(edit self, row: Size, level: Size, rank: Size) {
  @ranks[row * @width + level] = (1 << 32) + rank
}

// Returns the rows in the order that their sites would be written out, and then of their rules.
pub fn Lineages.sorted_rows(self) -> List<Size> {
  var rows = List<Size>.filled_by(@ranks.size / @width, row => row)
  var all_bits = List.filled(@width, 0)
  for ranks in @ranks.chunks(@width) {
    for column, rank in ranks { all_bits[column] |= rank }
  }

  // Each pass sorts by as many of the last columns as fit in one number, and keeps ties in order.
  sizes = all_bits.map(bits => u64(bits).bit_width())
  var end = @width
  while end > 0 {
    var start = end - 1
    while start > 0 and sizes[start - 1..end].sum() < 63 { start -= 1 }
    var keyed = rows.map(row => {
      var key = 0
      for column in start..end { key = key << sizes[column] | @ranks[row * @width + column] }
      (key, row)
    })

    sort_by_first(edit keyed, sizes[start..end].sum())
    rows = keyed.map(((_, row)) => row)
    end = start
  }

  rows
}

const min_radix_sorted = 64

// A stable radix sort, which is quicker than the library's because it knows how short the keys are.
fn sort_by_first(edit pairs: List<(Int, Size)>, bits: Int) {
  if pairs.size < min_radix_sorted { return pairs.sort_by_int(((key, _)) => key) }

  var sorted = copy pairs
  for shift in 0..bits by 8 {
    var starts = [0; 256], total = 0
    for (key, _) in pairs { starts[u8.wrap(key >> shift)] += 1 }
    for edit start in starts { (start, total) = (total, total + start) }
    for pair in pairs {
      edit start = starts[u8.wrap(pair.0 >> shift)]
      sorted[start] = pair
      start += 1
    }

    swap(edit pairs, edit sorted)
  }
}

pub fn Lineages.write_path(self, edit out: Text, source: Document, row: Size) {
  var parent = document.root
  for at in row * @width..(row + 1) * @width {
    if @nodes[at] == arena.nowhere { return }
    source.write_step(edit out, parent, @nodes[at], @ranks[at] - 1)
    parent = @nodes[at]
  }
}
