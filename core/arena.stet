// The memory that holds a document and its tallies, in cells of 16 bytes. Blocks that are allocated
// together lie together, so a record and all that's in it take a few neighboring cache lines.

// The number of a cell.
pub type Address = u32

// No block is ever at this address.
pub const nowhere: Address = 0

pub const cell_size = 16

// A freed block of up to this many cells is kept for the next one of its size.
pub const max_cells = 64

// Bytes that are kept in the arena. If `size` is max_blob_size + 1, they're longer than that, and
// `address` is their place in `long_blobs`.
pub data Blob { address: Address, size: u8 }

const max_blob_size = 254

// The `size` of the Blob that has these bytes.
pub spec fn size_tag(content: [u8]) -> u8 { u8(min(content.size, max_blob_size + 1)) }

// The arena grows by this much at a time, so that it never touches memory that it doesn't need.
const growth = 16 * 1024

pub type Arena {
  bytes: List<u8> = [],
  pub readonly used_cells: Address = 1,
  // The first free block of each size. Each begins with the address of the next.
  free_blocks: [Address; max_cells + 1] = [nowhere; max_cells + 1],
  free_single_cells: Int = 0,
  // The few blocks that are larger than max_cells, by size.
  free_large_blocks: Map<Size, List<Address>> = Map(),
  long_blobs: List<List<u8>> = [],
  free_long_blobs: List<u32> = [],
  is_checked: Bool = false,
  // If it's checked, this has the block that each cell is in, or `nowhere` if that isn't live.
  owners: List<Address> = [],
  // A span that ends by here needs no check. That's all of the bytes, or none if it's checked, so
  // the one test stands in for the guard that a span would have anyway.
  trusted_size: Size = 0,
} where trusted_size <= bytes.size

pub fn Arena.new() -> Arena { Arena {} }

// Makes an arena for tests, which panics at the first read or write outside a live block. Each
// block starts full of rubbish, has a gap after it, and is never used again once it's freed.
pub fn Arena.checked() -> Arena { Arena { is_checked: true } }

pub spec fn Arena.contents(self) -> [u8] { @bytes }

// No byte that was outside a block has changed.
pub spec fn Arena.differs_only_in(self, block: Address, cells: Size, before: Arena) -> Bool {
  @bytes.size >= before.bytes.size and every at, byte in before.bytes {
    block <= at / cell_size < block + cells or @bytes[at] == byte
  }
}

// No other module can read or write a block except through here.
pub inline fn Arena.span(self, at: Size, size: Size) -> edit [u8] {
  @check(at, size)
  @bytes[at..at + size]
}

// Call this first, with the block's start, if a span may be so far into it as to miss the gap.
pub inline fn Arena.check(self, at: Size, size: Size) {
  if at + size > @trusted_size and not (@is_in_one_block(at, size) and at + size <= @bytes.size) {
    panic("the arena was used outside a live block")
  }
}

pub inline fn Arena.cell(self, address: Address) -> edit [u8] { @span(offset(address), cell_size) }

pub inline fn Arena.load32(self, at: Size) -> u32 { @span(at, 4).load_le32(0) }
pub inline fn Arena.store32(edit self, at: Size, word: u32) { @span(at, 4).store_le32(0, word) }

pub inline fn Arena.prefetch(self, at: Size) { @bytes.prefetch(at) }

fn Arena.is_in_one_block(self, at: Size, size: Size) -> Bool {
  size == 0
    or @owners.get(at / cell_size) is some(owner)
      and owner != nowhere
      and @owners.get((at + size - 1) / cell_size) == owner
}

fn Arena.allocate_checked(edit self, cells: Size) -> Address {
  block = @extend(cells + 1)
  @owners.grow_to(@used_cells, nowhere)
  @owners[block..block + cells].fill(block)
  @span(offset(block), cells * cell_size).fill(0xa5)
  if cells == 1 and @free_single_cells > 0 { @free_single_cells -= 1 }
  block
}

fn Arena.free_checked(edit self, block: Address, cells: Size) {
  for cell in 0..cells { @check(offset(block) + cell * cell_size, cell_size) }
  @owners[block..block + cells].fill(nowhere)
  @free_single_cells += Int(cells == 1)
}

// Returns where a cell starts in `bytes`.
pub inline fn offset(address: Address) -> Size { Int(address) * cell_size }

// The block may hold anything.
pub inline fn Arena.allocate(edit self, cells: Size) -> Address {
  claim @differs_only_in(result, cells, old self)

  if @is_checked { return @allocate_checked(cells) }
  if cells > max_cells {
    return @free_large_blocks.get(cells)?.pop() else @extend(cells)
  }

  block = @free_blocks[cells]
  if block == nowhere { return @extend(cells) }

  @free_blocks[cells] = @bytes.load_le32(offset(block))
  @free_single_cells -= Int(cells == 1)
  block
}

inline fn Arena.extend(edit self, cells: Size) -> Address {
  block = @used_cells
  @used_cells = u32(Int(block) + cells)
  if offset(@used_cells) > @bytes.size { @grow() }
  block
}

fn Arena.grow(edit self) {
  needed = offset(@used_cells)
  @bytes.grow_to(needed + min(needed, growth), 0)
  if not @is_checked { @trusted_size = @bytes.size }
}

// Sets address space aside for this many more cells, so that the arena needn't be moved as it grows
// into it. It's only a guess, so it's kept modest.
pub fn Arena.expect_cells(edit self, cells: Size) {
  @bytes.reserve(min(cells * cell_size, 1 << 30))
}

// A block may also be freed a cell at a time.
pub inline fn Arena.free(edit self, block: Address, cells: Size) {
  claim cells == 0 or @differs_only_in(block, cells, old self)

  if @is_checked { return @free_checked(block, cells) }
  if cells > max_cells {
    return @free_large_blocks.get_or_insert(cells, []).push(block)
  }

  @bytes.store_le32(offset(block), @free_blocks[cells])
  @free_blocks[cells] = block
  @free_single_cells += Int(cells == 1)
}

// Single cells are never joined up again. So once many are free, a caller that can make do with
// them should, or a long session would keep growing.
pub inline fn Arena.prefers_single_cells(self) -> Bool { @free_single_cells > @used_cells / 8 }

// Moves the start of a block to a new one of another size.
pub fn Arena.resize(edit self, block: Address, cells: Size, new_cells: Size) -> Address {
  claim @contents().size >= (old self).contents().size
  claim every at in 0..min(cells, new_cells) * cell_size {
    if (old self).contents().get(offset(block) + at) is some(byte) {
      @contents().get(offset(result) + at) == byte
    }
  }

  if new_cells == cells { return block }

  moved = if new_cells == 0 { nowhere } else { @allocate(new_cells) }
  if cells > 0 {
    if new_cells > 0 { check_apart(moved, new_cells, block, cells) }
    @copy_block(block, moved, min(cells, new_cells) * cell_size)
    @free(block, cells)
  }

  moved
}

// The claims rest on this, since nothing proves that no block is freed twice.
inline fn check_apart(fresh: Address, fresh_cells: Size, live: Address, live_cells: Size) {
  if fresh < live + live_cells and live < fresh + fresh_cells {
    panic("a new block is apart from the live ones")
  }
}

inline fn Arena.copy_block(edit self, source: Address, target: Address, size: Size) {
  @check(offset(source), size)
  @check(offset(target), size)
  @bytes.copy_items(offset(source), offset(target), size)
}

pub fn Arena.store(edit self, content: [u8]) -> Blob {
  claim @bytes_of(result) == content and result.size == size_tag(content)

  if content.size > max_blob_size {
    address = (if @is_checked { none } else { @free_long_blobs.pop() }) else u32(@long_blobs.size)
    @long_blobs.grow_to(Int(address) + 1, [])
    @long_blobs[address] = content
    return Blob { address, size: max_blob_size + 1 }
  }

  address = @allocate(cells_for(content.size))
  @span(offset(address), content.size).copy_from(content)
  Blob { address, size: u8(content.size) }
}

pub fn Arena.duplicate(edit self, blob: Blob) -> Blob {
  claim if (old self).content(blob) returns content {
    @bytes_of(result) == content and result.size == size_tag(content)
  }

  if blob.size > max_blob_size { return @store(copy @content(blob)) }

  address = @allocate(cells_for(blob.size))
  check_apart(address, cells_for(blob.size), blob.address, cells_for(blob.size))
  @copy_block(blob.address, address, blob.size)
  Blob { address, size: blob.size }
}

pub spec fn Arena.bytes_of(self, blob: Blob) -> [u8] {
  if blob.size > max_blob_size { return @long_blobs.get(blob.address) else [] }
  start = Int(blob.address) * cell_size
  if start + blob.size <= @bytes.size { @bytes[start..start + blob.size] } else { [] }
}

pub inline fn Arena.content(self, blob: Blob) -> [u8] {
  claim result == @bytes_of(blob)

  if blob.size <= max_blob_size { return @span(offset(blob.address), blob.size) }

  @check_long(blob)
  @long_blobs[blob.address]
}

inline fn Arena.check_long(self, blob: Blob) {
  if @long_blobs[blob.address].is_empty() { panic("a blob was used after it was discarded") }
}

pub inline fn Arena.discard(edit self, blob: Blob) {
  if blob.size <= max_blob_size { return @free(blob.address, cells_for(blob.size)) }

  @check_long(blob)
  @long_blobs[blob.address] = []
  @free_long_blobs.push(blob.address)
}

pub inline fn cells_for(bytes: Size) -> Size { max(1, (bytes + cell_size - 1) / cell_size) }

// Counts the cells and the long blobs that haven't been freed, so that a test can see a leak.
pub fn Arena.count_live(self) -> Int {
  var live = @long_blobs.size - @free_long_blobs.size
  if @is_checked { return live + @owners.count(owner => owner != nowhere) }

  live += @used_cells - 1
  for cells, blocks in @free_large_blocks { live -= cells * blocks.size }
  for cells, first in @free_blocks {
    var block = first
    while block != nowhere {
      live -= cells
      block = @bytes.load_le32(offset(block))
    }
  }

  live
}
