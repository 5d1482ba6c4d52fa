# Notes

## Open questions
- **May a round be cut short, to keep rule 9?** The owner asked both for rule 9 and for runways to be
  sized as before, counting every file. Those clash: with rounds of their full length, 70,000
  one-byte files on 100,000 blocks leave a busy file in 156 pieces with a tenth spare. Rules 6 and 9
  are kept, so a round is cut short once four of its appends have had to reclaim a runway. Every
  other round is as long as it was.
- **Should rule 9 hold after small files are removed or dropped?** Each frees a single block, and if
  its neighbors stay, that block is scattered. Data is never moved, so here such blocks don't count
  toward the tenth that's spare.

## Rules that must always hold
1. Runways never overlap each other or anyone's data, so I read back exactly what I appended.
2. My append is refused for space only after every unused runway has been reclaimed, and only if it
   still doesn't fit. A refused append writes nothing.
3. Runways are reclaimed starting with the longest idle file, and no more of them than are needed.
4. Dropping the front of my file leaves every remaining byte at its original offset.
5. No block is lost: each is free, in one runway, or holds a byte that can still be read.
6. My runway doubles while I'm busy and shrinks while I'm quiet, so my file stays in few pieces.
   It shrinks too when there isn't space for everyone's.
7. A volume's memory doesn't grow with the amount of data that has passed through it.
8. A file to which less than a block has ever been appended has no runway.
9. However many such files I have, my busy files stay in few pieces while a tenth of the volume is
   spare.

## Other rules
- A file with no bytes left holds no blocks and no runway. Its next append goes on from its old end.
  If that's in mid-block, the start of the block goes unused, so an empty volume can refuse an
  append of its own size.
- Dropping to an offset at or before a file's start does nothing.
- A read fails if any of its range is outside the file, and is never cut short. An empty range has
  to be between the file's start and its end too.
- An empty append always succeeds. Neither it, a refused append, a read nor a drop makes a file less
  idle.
- A runway is smaller than its goal if its gap is, since no runway is reclaimed to make another.
- Bytes that have been dropped count toward a file's first block, and a refused append doesn't. A
  file that's removed and made again starts from nothing.
- Once a file has had its first block, a goal of none becomes one block when the file runs out after
  writing a block in the round, or when a round ends with two spare blocks for each file. The append
  that completes the first block can do either.
- Wherever files are counted, all of them are, even those that are empty or have no runway.
- A round lasts at least one block for every eight files, unless it's cut short. A refused append
  doesn't count toward cutting it short.
- A round that begins with under a tenth of the volume spare isn't cut short until its appends add
  up to half of the shortfall.
- Busy, quiet and idle are measured by the volume's own traffic, and not by a clock, so nothing
  shrinks while nobody writes.
- An append that can't fit reclaims every runway before it's refused, even when it's plain
  beforehand that they won't be enough.
- An id from another volume isn't refused. It reaches whichever file has the same number here.
- The blocks stay in memory, so a volume doesn't outlive its program.
- A name can be any text, and is compared exactly. There are no folders.
- A removed file's id stays invalid, even if its name is used again.
