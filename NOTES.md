# Notes

## Open questions
1. **Are the seeks in README.md's table of storms few enough for rule 20?** Most storms take at most
   25 a day, but with 10 to 30 blocks for each file, one in ten has a day of 65 to 200. No choice of
   gaps that was tried cured those without shredding other loads. Shorter runways for slow devices
   might, but the ticket only allowed for different addresses. For now README.md gives the figures,
   and says to keep a third spare to be surer.

## Rules that must always hold
1. Runways never overlap each other or anyone's data, so I read back exactly what I appended.
2. My append is refused for space only after every unused runway has been reclaimed, and only if it
   still doesn't fit. A refused append writes nothing.
3. Runways are reclaimed starting with the longest idle file, and no more of them than are needed.
4. Dropping the front of my file leaves every remaining byte at its original offset.
5. No block is lost: each is free, in one runway, or holds a byte that can still be read.
6. My runway doubles while I'm busy and shrinks while I'm quiet. It shrinks too when there isn't
   space for everyone's. So my file stays in few pieces, if I leave spare what README.md advises.
7. A volume's memory doesn't grow with the amount of data or the number of times that have passed,
   only with what it still holds.
8. A file to which less than a block has ever been appended has no runway.
9. However many such files I have, my busy files stay in few pieces while a tenth of the volume is
   spare. Blocks that small or slow files free among their neighbors don't count toward that tenth,
   even if it's a rolling append that frees them. Nor do the runways of files that have fallen
   quiet.
10. Expiring and rolling appends never drop a protected byte, or any byte while an older one is
    kept, even one that the same call appends. A refused call drops nothing, and nor does an
    ordinary append.
11. An accepted span is exactly the bytes that I appended to that file in those times. If any byte
    from its first time on has been dropped, it's refused.
12. Setting the time doesn't cost in proportion to the number of files. Nor, on average, does a
    rolling append that drops nothing, whether it's accepted or refused.
13. If I never use time, I get the same answers as I would without it, about as fast.
14. Bytes that are accepted with a time have exactly that time.
15. Giving a time never moves the volume's own, and giving the present time is just the same as
    giving none.
16. If I give my appends no times, they need no change and get the same answers, about as fast.
17. Bytes are refused if their time is earlier than a byte that their file still holds.
18. A late rolling append never drops a byte that's newer than its own, even one from before its
    cutoff. So it can leave under a tenth spare, or be refused for space.
19. A rolling append never drops a byte if it would leave as many blocks spare by keeping that
    byte's time and all later ones.
20. A device that turns busy among steady ones takes few seeks a day while a tenth is spare, within
    the limits that README.md gives. Its table says how few, and how often.

## Other rules
- A file with no bytes left holds no blocks and no runway. Its next append goes on from its old end.
  If that's in mid-block, the start of the block goes unused, so an empty volume can refuse an
  append of its own size.
- Dropping to an offset at or before a file's start does nothing.
- A read fails if any of its range is outside the file, and is never cut short. An empty range has
  to be between the file's start and its end too.
- An empty append is never refused for space, or for a time that's too early. Neither it, a refused
  append, a read nor a drop makes a file less idle.
- A runway is smaller than its goal if its gap is, since no runway is reclaimed to make another.
- Bytes that have been dropped count toward a file's first block, and a refused append doesn't. A
  file that's removed and made again starts from nothing.
- Once a file has had its first block, a goal of none becomes one block when the file runs out after
  writing a block in the round, or when a round ends with two spare blocks for each file. The append
  that completes the first block can do either.
- Wherever files are counted, all of them are, even those that are empty or have no runway.
- A round lasts at least one block for every eight files, unless it's cut short because four of its
  appends have had to reclaim a runway. A refused append doesn't count toward those.
- A round that begins with under a tenth of the volume spare isn't cut short until its appends add
  up to half of the shortfall.
- Busy, quiet and idle are measured by the volume's own traffic, and not by its time, so nothing
  shrinks while nobody writes.
- An append that can't fit reclaims every runway before it's refused, even when it's plain
  beforehand that they won't be enough.
- An id from another volume isn't refused. It reaches whichever file has the same number here.
- The blocks stay in memory, so a volume doesn't outlive its program.
- A name can be any text, and is compared exactly. There are no folders.
- A removed file's id stays invalid, even if its name is used again.
- A span whose two times are equal is empty, at the first byte of that time or later. It's refused
  like any other if such a byte has been dropped.
- A span's times may be negative or in the future. An append's time and a cutoff may be negative,
  and are then like any others.
- An append is checked for its file, any cutoff, a time in the future, a time that's too early and
  space, in that order. Only a refusal for space reclaims runways.
- A file with no bytes left accepts any time up to the present, even one that's earlier than bytes
  which it has lost. Its spans are still refused if they start at or before the newest lost time.
- A late rolling append may drop bytes of its own time, if that's before its cutoff.
- A file that's removed and made again has lost nothing, so no span of it is refused for that.
- A tenth and a fifth of the blocks aren't rounded: of 25 blocks, 2 are less than a tenth.
- A rolling append that would leave under a tenth spare drops what it takes to free a block, even if
  it would fit without, and however many bytes that is.
- A rolling append can end a round, as any append can, and that one call may visit every file. Rule
  12 counts that cost as shared among the round's appends.
- A refused rolling append may look at one file for each block that it needs. Rule 12 counts that
  as a cost of its own size, like the copying that an accepted one does.
