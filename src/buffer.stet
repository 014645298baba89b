// A queue of bytes. It's kept in blocks, so that a long one takes little more memory than its
// bytes do, and is never copied as it grows.

// Short writes are gathered into blocks of up to this size.
const block_bytes = 64 << 10

pub type Buffer {
  blocks: Deque<List<u8>> = Deque(),
  // How much of the first block has been removed already.
  start: Size = 0,
  pub readonly size: Size = 0,
}
  claim @start + @size == joined(@blocks.items()).size
  claim every block in @blocks.items() { block.size > 0 }
  claim if @blocks.size == 0 { @start == 0 } else { @start < @blocks[0].size }

spec fn joined(blocks: [List<u8>]) -> [u8] { blocks.flat_map(block => block) }

pub spec fn Buffer.contents(self) -> [u8] {
  claim result.size == @size

  joined(@blocks.items())[@start..]
}

pub fn Buffer.new() -> Buffer {
  claim result.size == 0

  Buffer {}
}

pub fn Buffer.push(edit self, bytes: [u8]) {
  claim @contents() == (old self).contents() + bytes
  claim @size == old @size + bytes.size

  if bytes.is_empty() { return }
  spec before = @blocks.items()
  if edit @blocks.last() is some(last) and last.size + bytes.size <= block_bytes {
    last.extend(bytes)
  } else {
    @blocks.push_back(copy bytes)
  }

  // Either way, only the last block is new, and the bytes are at its end.
  spec after = @blocks.items()
  prove after == after[..after.size - 1] + [after[after.size - 1]]
  prove if after.size == before.size {
    before == after[..after.size - 1] + [before[before.size - 1]]
  }

  @size += bytes.size
}

// Returns some of the oldest bytes. It's empty only if the buffer is.
pub fn Buffer.front(self) -> [u8] {
  claim @contents().starts_with(result)
  claim result.is_empty() == (@size == 0)

  if @blocks.is_empty() { return [] }

  // The contents begin with what's left of the first block.
  spec all = @blocks.items()
  prove all == [all[0]] + all[1..]
  @blocks[0][@start..]
}

pub fn Buffer.remove_front(edit self, count: Size) {
  require count <= @front().size
  claim @contents() == (old self).contents()[count..]
  claim @size == old @size - count

  if count == 0 { return }
  @size -= count
  @start += count
  if @start == @blocks[0].size {
    @blocks.pop_front()
    @start = 0
  }
}
