// Terms and lemmas for proofs about whole blocks. None of this is compiled.

// Whether `n` is a whole number of blocks.
pub spec fn is_aligned(n: Int, block_size: Int) -> Bool {
  opaque

  claim if result { block_size > 0 }
  claim if n == 0 and block_size > 0 { result }

  block_size > 0 and n % block_size == 0
}

// Where the block that has `offset` starts.
pub spec fn block_start(offset: Int, block_size: Int) -> Int {
  require block_size > 0, offset >= 0
  claim is_aligned(result, block_size) and 0 <= result <= offset < result + block_size

  offset - offset % block_size
}

// Where the block that has the byte before `end` ends.
pub spec fn block_end(end: Int, block_size: Int) -> Int {
  opaque

  require block_size > 0, end >= 0
  claim is_aligned(result, block_size) and end <= result < end + block_size

  block_start(end + block_size - 1, block_size)
}

pub proof fn aligned_are_a_block_apart(a: Int, b: Int, block_size: Int) {
  about is_aligned(a, block_size), is_aligned(b, block_size)
  claim if is_aligned(a, block_size) and is_aligned(b, block_size) and a < b { a + block_size <= b }
}

pub proof fn aligned_sum(a: Int, b: Int, block_size: Int) {
  claim if is_aligned(a, block_size) and is_aligned(b, block_size) {
    is_aligned(a + b, block_size) and is_aligned(a - b, block_size)
  }
}

pub proof fn aligned_multiple(count: Int, block_size: Int) {
  require block_size > 0
  claim is_aligned(count * block_size, block_size)
}

// If a distance leads from one block's start to another's, it does so from every block's start.
pub proof fn aligned_shift(a: Int, b: Int, distance: Int, block_size: Int) {
  claim if is_aligned(a, block_size)
      and is_aligned(a + distance, block_size)
      and is_aligned(b, block_size) {
    is_aligned(b + distance, block_size)
  }
}
