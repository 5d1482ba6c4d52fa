# Notes

## Open questions
- **Should an append that can't fit cost everyone their runways?** SPEC.md says that an append is
  refused only after every unused runway has been reclaimed. That's taken literally, even when it's
  plain beforehand that they won't be enough. Refusing at once would keep files in fewer pieces:
  a caller that retries after each of the other files' appends can leave them in a piece for each
  block.
- **Should a file that has written less than a block get a runway?** It gets one block, which halves
  a slow file's pieces. But those blocks are scattered, and a busy file is shredded once they're all
  that's spare: with 40,000 quiet files on 100,000 blocks, that starts at 60% full. The alternative
  is no runway until a file has filled a block.
- **Should an id from another volume be refused?** It isn't, and it reads, changes or removes
  whichever file has the same number here. To refuse it, each volume would need an identity, from
  its caller or from a source of random numbers.
- **Are "busy", "quiet" and "idle" measured by the clock?** SPEC.md doesn't say. Here they're
  measured against the volume's own traffic, so nothing shrinks while nobody writes.
- **Should a volume outlive its program?** The blocks are "simulated", so they're kept in memory.

## Rules that must always hold
1. Runways never overlap each other or anyone's data, so I read back exactly what I appended.
2. My append is refused for space only after every unused runway has been reclaimed, and only if it
   still doesn't fit. A refused append writes nothing.
3. Runways are reclaimed starting with the longest idle file, and no more of them than are needed.
4. Dropping the front of my file leaves every remaining byte at its original offset.
5. No block is lost: each is free, in one runway, or holds a byte that can still be read.
6. My runway doubles while I'm busy and shrinks while I'm quiet, so my file stays in few pieces.
   It shrinks too when there isn't space for everyone's.
7. A volume's memory doesn't grow with the amount of data that has passed through it.

## Other rules
- A file with no bytes left holds no blocks and no runway. Its next append goes on from its old end.
  If that's in mid-block, the start of the block goes unused, so an empty volume can refuse an
  append of its own size.
- Dropping to an offset at or before a file's start does nothing.
- A read fails if any of its range is outside the file, and is never cut short. An empty range has
  to be between the file's start and its end too.
- An empty append always succeeds. Neither it, a refused append, a read nor a drop makes a file less
  idle.
- A runway is smaller than its goal if its gap is, since no runway is reclaimed to make another.
- A goal of none becomes one block when its file runs out after writing a block in the round, or
  when a round ends with two spare blocks for each file. Empty files count as files.
- A round lasts at least one block for every eight files.
- A name can be any text, and is compared exactly. There are no folders.
- A removed file's id stays invalid, even if its name is used again.
