// What the worked examples have in common.
import runway { FileId, Usage, Volume }

// Makes a volume with blocks of 4 bytes, and three empty files.
pub fn three_files(block_count: Size) -> (Volume, FileId, FileId, FileId) {
  var volume = Volume(block_count, block_size: 4)
  (a, b, c) = (volume.create("a"), volume.create("b"), volume.create("c"))
  (volume, a, b, c)
}

pub fn usage(data_blocks: Size, runway_blocks: Size, free_blocks: Size) -> Usage {
  Usage { data_blocks, runway_blocks, free_blocks }
}
