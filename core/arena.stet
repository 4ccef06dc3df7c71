// The memory that holds a document and its tallies, in cells of 16 bytes. Blocks that are allocated
// together lie together, so a record and all that's in it take a few neighboring cache lines.

// The number of a cell.
pub type Address = u32

// No block is ever at this address.
pub const nowhere: Address = 0

pub const cell_size = 16

// A freed block of up to this many cells is kept for the next one of its size.
pub const max_cells = 64

// Bytes that are kept in the arena. If `size` is max_blob_size + 1, they're longer than that, and
// `address` is their place in `long_blobs`.
pub data Blob { address: Address, size: u8 }

const max_blob_size = 254

// The arena grows by this much at a time, so that it never touches memory that it doesn't need.
const growth = 16 * 1024

pub type Arena {
  pub bytes: List<u8> = [],
  pub readonly used_cells: Address = 1,
  // The first free block of each size. Each begins with the address of the next.
  free_blocks: [Address; max_cells + 1] = [nowhere; max_cells + 1],
  free_single_cells: Int = 0,
  // The few blocks that are larger than max_cells, by size.
  free_large_blocks: Map<Size, List<Address>> = Map(),
  long_blobs: List<List<u8>> = [],
  free_long_blobs: List<u32> = [],
}

pub fn Arena.new() -> Arena { Arena {} }

// Returns where a cell starts in `bytes`.
pub inline fn offset(address: Address) -> Size { Int(address) * cell_size }

// The block may hold anything.
pub inline fn Arena.allocate(edit self, cells: Size) -> Address {
  if cells > max_cells {
    return @free_large_blocks.get(cells)?.pop() else @extend(cells)
  }

  block = @free_blocks[cells]
  if block == nowhere { return @extend(cells) }

  @free_blocks[cells] = @bytes.load_le32(offset(block))
  @free_single_cells -= Int(cells == 1)
  block
}

inline fn Arena.extend(edit self, cells: Size) -> Address {
  block = @used_cells
  @used_cells = u32(Int(block) + cells)
  if offset(@used_cells) > @bytes.size { @grow() }
  block
}

fn Arena.grow(edit self) {
  needed = offset(@used_cells)
  @bytes.grow_to(needed + min(needed, growth), 0)
}

// Sets address space aside for this many more cells, so that the arena needn't be moved as it grows
// into it. It's only a guess, so it's kept modest.
pub fn Arena.expect_cells(edit self, cells: Size) {
  @bytes.reserve(min(cells * cell_size, 1 << 30))
}

// A block may also be freed a cell at a time.
pub inline fn Arena.free(edit self, block: Address, cells: Size) {
  if cells > max_cells {
    return @free_large_blocks.get_or_insert(cells, []).push(block)
  }

  @bytes.store_le32(offset(block), @free_blocks[cells])
  @free_blocks[cells] = block
  @free_single_cells += Int(cells == 1)
}

// Single cells are never joined up again. So once many are free, a caller that can make do with
// them should, or a long session would keep growing.
pub inline fn Arena.prefers_single_cells(self) -> Bool { @free_single_cells > @used_cells / 8 }

// Moves the start of a block to a new one of another size.
pub fn Arena.resize(edit self, block: Address, cells: Size, new_cells: Size) -> Address {
  if new_cells == cells { return block }

  moved = if new_cells == 0 { nowhere } else { @allocate(new_cells) }
  if cells > 0 {
    @bytes.copy_items(offset(block), offset(moved), min(cells, new_cells) * cell_size)
    @free(block, cells)
  }

  moved
}

pub fn Arena.store(edit self, content: [u8]) -> Blob {
  if content.size > max_blob_size {
    address = @free_long_blobs.pop() else u32(@long_blobs.size)
    @long_blobs.grow_to(Int(address) + 1, [])
    @long_blobs[address] = content
    return Blob { address, size: max_blob_size + 1 }
  }

  address = @allocate(cells_for(content.size))
  @bytes[offset(address)..offset(address) + content.size].copy_from(content)
  Blob { address, size: u8(content.size) }
}

pub fn Arena.duplicate(edit self, blob: Blob) -> Blob {
  if blob.size > max_blob_size { return @store(copy @long_blobs[blob.address]) }

  address = @allocate(cells_for(blob.size))
  @bytes.copy_items(offset(blob.address), offset(address), blob.size)
  Blob { address, size: blob.size }
}

pub inline fn Arena.content(self, blob: Blob) -> [u8] {
  if blob.size > max_blob_size { return @long_blobs[blob.address] }
  @bytes[offset(blob.address)..offset(blob.address) + blob.size]
}

pub fn Arena.discard(edit self, blob: Blob) {
  if blob.size <= max_blob_size { return @free(blob.address, cells_for(blob.size)) }

  @long_blobs[blob.address] = []
  @free_long_blobs.push(blob.address)
}

pub inline fn cells_for(bytes: Size) -> Size { max(1, (bytes + cell_size - 1) / cell_size) }

// Counts the cells and the long blobs that haven't been freed, so that a test can see a leak.
pub fn Arena.count_live(self) -> Int {
  var live = Int(@used_cells) - 1 + @long_blobs.size - @free_long_blobs.size
  for cells, blocks in @free_large_blocks { live -= cells * blocks.size }
  for cells, first in @free_blocks {
    var block = first
    while block != nowhere {
      live -= cells
      block = @bytes.load_le32(offset(block))
    }
  }

  live
}
