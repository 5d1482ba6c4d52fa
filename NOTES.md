# Notes

## Rules that must always hold
1. Runways never overlap each other or anyone's data, so I read back exactly what I appended.
2. My append is refused for space only after every unused runway has been reclaimed, and only if it
   still doesn't fit. Runways are reclaimed starting with the longest idle file, and no more of them
   than are needed.
3. A refused call writes nothing and drops nothing. An ordinary append never drops anything.
4. Dropping the front of my file leaves every remaining byte at its original offset.
5. No block is lost: each is free, in one runway, or holds a byte that can still be read.
6. My runway doubles while I'm busy. It shrinks while I'm quiet, and when there isn't space for
   everyone's. So while a tenth of the volume is spare, my busy file stays in few pieces and its day
   takes few seeks, however many small files there are, and even if it turns busy among steady ones.
   That's within the limits under "How much space to leave spare" in README.md, whose table says how
   few seeks, and how often.
7. A volume's memory doesn't grow with the amount of data or the number of times that have passed,
   only with what it still holds.
8. A file to which less than a block has ever been appended has no runway.
9. Bytes that are accepted with a time have exactly that time. Giving a time never moves the
   volume's own, and giving the present time is just the same as giving none.
10. Bytes are refused if their time is earlier than a byte that their file still holds.
11. An accepted span is exactly the bytes that I appended to that file in those times. If any byte
    from its first time on has been dropped, it's refused.
12. Expiring and rolling appends never drop a protected byte, or any byte while an older one is
    kept, even one that the same call appends. So a late rolling append never drops a byte that's
    newer than its own, even if it then leaves under a tenth spare, or is refused for space.
13. A rolling append never drops a byte if it would leave as many blocks spare by keeping that
    byte's time and all later ones.
14. Setting the time doesn't cost in proportion to the number of files. Nor, on average, does a
    rolling append that drops nothing, whether it's accepted or refused. The cost of ending a round
    is shared among its appends, and a refused append may cost in proportion to its own size.

## Other rules
Files
- A name can be any text, and is compared exactly. There are no folders.
- A removed file's id stays invalid, even if its name is used again. The new file starts from
  nothing, so it has yet to write its first block, and no span of it is refused for lost bytes.
- A file with no bytes left holds no blocks and no runway. Its next append goes on from its old end.
  If that's in mid-block, the start of the block goes unused, so an empty volume can refuse an
  append of its own size.
- Dropping to an offset at or before a file's start does nothing.
- Even an empty range can only be read if it's between the file's start and its end.

Runways and rounds
- An empty append, a refused append, a read or a drop doesn't make a file less idle.
- Bytes that have been dropped count toward a file's first block, and a refused append doesn't.
- Once a file has had its first block, a goal of none becomes one block when a round ends with two
  spare blocks for each file. The append that completes the first block can end that round, or can
  earn a goal by running out of runway.
- Wherever files are counted, all of them are, even those that are empty or have no runway.
- A round lasts at least one block for every eight files, unless it's cut short. A refused append
  doesn't count toward the four reclaims that cut it short.
- A round that begins with under a tenth of the volume spare isn't cut short until its appends add
  up to half of the shortfall.

Times
- A span's times may be negative or in the future, and a cutoff may be negative.
- An append is checked for its file, any cutoff, a time in the future, a time that's too early and
  space, in that order.
- A file with no bytes left accepts any time up to the present, even one that's earlier than bytes
  which it has lost. Its spans are still refused if they start at or before the newest lost time.
- A tenth and a fifth of the blocks aren't rounded: of 25 blocks, 2 are less than a tenth.
- A rolling append that would leave under a tenth spare drops what it takes to free a block, even if
  it would fit without, and however many bytes that is.
