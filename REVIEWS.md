# Reviews

## 2027-01-07, at df20eb5
I read the code and its claims, and called the package from a new program, added as README.md says.
I tried the late alarm in README.md, the least and greatest Int as times, cutoffs and offsets,
volumes of 0 to 20 blocks, odd names, and removed ids after 70,000 reuses of a name. I ran rolling
appends from up to 20,000 devices, some for a year or more, with outages of 1 to 12 days, alarm
storms, and volumes too small for the protected times. I saw no wrong byte, wrong span or panic.

Both bugs use 4,096-byte blocks, the time in minutes, and
`append_rolling(log, alarm, cutoff: minute - 1440)`, as README.md does. The times are from
`stet build`.

### Bug 1. An alarm storm takes hundreds of seeks a day, although a tenth is spare
**Input.** On `Volume(30_000)`, make 1,000 files, and one more for the storm. In each minute, append
100 alarms of 100 bytes, each to the file that `rng.below(1000)` draws, with `rng = random.new(1)`.
That's about 3.5 blocks a day each. From day 30 on (counting from 0), follow those with 150 such
alarms to the storm's file. At the end of each day, count the `pieces` of its span for that day.

**Right answer.** A few seeks, as SPEC.md and rules 6 and 9 of NOTES.md say. The project's tests take
"few" to be at most 25. At least 3,000 blocks were spare at the end of every minute. Neither of
README.md's two exceptions applies, since no file is small or falls quiet.

**What it did.** Days 30 to 33 took **216, 286, 386 and 153 seeks**, and day 69 still took 61. If the
same file is busy from day 0, as the busy files in test/rolling.stet are, the days that I sampled
take 2 to 11. With 10,000 devices, 100,000 blocks, 333 alarms a minute and a storm of 500, days 30 to
32 took 225, 1,006 and 1,512 seeks, against 2 to 12.

### Bug 2. Refused rolling appends on a full volume take minutes
**Input.** On `Volume(300_000)`, make 10,000 files. In each minute from 0 to 1,499, append one alarm
of `rng.between(60, 300)` bytes to each, with `rng = random.new(1)`, and go on after `no_space`. The
volume is too small for the protected day, so it fills and starts to refuse.

**Right answer.** The same refusals, in seconds. With `expire(minute - 1440)` and then `append` in
place of each rolling append, the run refuses as many alarms (7,807,244) and takes 2.5 s. Rule 12
sets no cost for a refusal, but a shared volume would keep its readers waiting for all of this time.

**What it did.** It took **388 s**. Minute 1,440's 10,000 calls took under a millisecond, and those of
each minute from 1,441 to 1,456 took 21 to 28 s. With alarms of exactly 100 bytes, I stopped it at
560 s.

For a quicker case, make n files on `Volume(2 * n)`, and append 100 bytes to each in every minute,
with `cutoff: minute - 70`. Minute 81 takes 0.06 s for 1,000 files, 1.2 s for 3,000, 12 s for 10,000
and 51 s for 20,000. Expiring and appending takes 3 ms for 10,000.

### For the owner to decide
README.md or NOTES.md gives each of these, so they aren't counted as bugs. I saw each, and it could
hurt a user. The files are a and b, on `Volume(20, 4)` unless it says otherwise.
1. **One new alarm shuts out a device's whole backlog.** After an append at time 2,880, every earlier
   time is refused with `out_of_order`. So if a device says "link up" first, its Tuesday is still
   empty, which is what the ticket set out to prevent. This is open question 1.
2. **A late rolling append can be refused while nothing is protected by its cutoff.** Append 72 bytes
   to b at time 5, and set the time to 100. A rolling append of 12 bytes to a, with time 4 and cutoff
   100, fails with `no_space`. One of 8 bytes leaves no block spare. This is open question 2.
3. **A late alarm can be accepted, and yet no span finds it.** Append 68 bytes to b at time 5, and set
   the time to 100. Make two rolling appends of 4 bytes to a, with time 4 and cutoff 50. The second
   drops the first, and a's span 4..5 then fails with `dropped`. The span also fails if an emptied
   file is given a time that's earlier than one which it has lost. `read` still has the bytes.
4. **An id from another volume reaches the wrong file.** Given the id of one volume's first file,
   `remove` on a second volume deleted that one's first file, with no error.
5. **An empty volume can refuse an append of its own size.** On `Volume(2, 4)`, append 1 byte and drop
   it. An append of 8 bytes then fails with `no_space`.

## 2027-01-07, a second review, at f46bca8
The code is the same as above, so those two bugs stand. I read it, and tried what that review
doesn't mention, from a new program:
- Over 150 mixes of busy and slow devices under rolling appends, most for half a year or a year,
  with up to 200,000 files. Some had quiet nights, replaced devices or a refused append each minute.
- Small files that keep arriving while busy ones drop old days, and backlogs sent in two orders.
- 9 million random calls that use no time, here and at the commits before times (9bb8191) and late
  alarms (d94a42c). The answers and disk addresses were the same. Appends took about as long, and
  up to about twice as long as at 9bb8191 when mixed with drops.
- Memory over 20 million removed and created files, which stayed level. Eight tasks sharing a volume
  on several cores, `scan` against `read` on every range of a small file, `stet release`, the demo,
  and README.md's table of seeks, which is still exact.

I saw no wrong byte, wrong span or panic. Both new bugs are about seeks. They use 4,096-byte blocks
and 100-byte alarms, and take "few" to be at most 25, as the project's tests do.

### Bug 3. A steadily busy file takes up to 180 seeks a day, although a tenth is spare
**Input.** On `Volume(30_000)`, make 10,000 files, and one more for a busy device. In each minute
from 0, set the time and append 50 alarms, each to the file that `rng.below(10_000)` draws, with
`rng = random.new(1)`. Follow those with 100 alarms to the busy file. Each is an
`append_rolling(log, alarm, cutoff: minute - 1440)`. At the end of each day, count the `pieces` of
the busy file's span for that day.

**Right answer.** A few seeks, as SPEC.md and rules 6 and 9 of NOTES.md say. At least 3,000 blocks
were spare at the end of every minute. Neither of README.md's two exceptions applies, since no
device falls quiet, and no file was emptied or removed.

**What it did.** Days 9, 10 and 15 (counting from 0) took **180, 57 and 71 seeks**. The other days
from 1 to 19 took 2 to 6. With `Volume(100_000)`, 50,000 files, and 167 alarms a minute of each
kind, days 13 and 14 took 636 and 688, though 121 files were emptied in that run.

This is like bug 1, but nobody's pace ever changes, so being busy from the start isn't a way around
it. Try a cure for either on both.

### Bug 4. After devices send their backlogs, README.md's advice doesn't keep busy files whole
**Input.** On `Volume(100_000)`, make 10,000 files. To one file after another, append 150 alarms by
`append_with_time`, with the times -150 to -1. Then make ten more files, and have them take turns
to `append` an alarm until 80,000 blocks hold data. Nothing is dropped.

**Right answer.** A few pieces each. README.md says to leave a tenth spare, and one more block for
each file that writes a block and then falls quiet. That's 20,000 blocks, and 20,000 are spare.

**What it did.** Six of the ten were in **142 to 417 pieces**. If the same backlogs are sent a minute
at a time across all of the files, none is in more than 15. With 3,000 files of 500 alarms, and
87,000 blocks of data, all ten were in 95 to 215 pieces, against at most 16.

### For the owner to decide
README.md or NOTES.md gives each of these, so they aren't counted as bugs. I saw each, and it could
hurt a user. They go on from the five above.

6. **One rolling append can drop nearly all of the history, and gain nothing by it.** On
   `Volume(10_000)`, 9,000 devices each log one 100-byte alarm a day for 30 days, with the last day
   protected. Then a new device logs its first. It would fit, with 999 blocks to spare. Yet that call
   drops 28 days from every file, which is 25.2 of the 27 MB, and frees no block. Should a rolling
   append drop bytes when that can't make any room?
7. **One wrong `set_time` can't be put right.** Set the time to 6,000 by mistake, where it was 100.
   Setting it to 101 is then refused, and `append` files each alarm under 6,000, so the span
   100..200 is empty, with no error. A file that has such an alarm also refuses its true times, with
   `out_of_order`.
8. **README.md's two exceptions are costly.** On `Volume(100_000)`, with 40,000 files that wrote one
   block each, the worst of ten busy files was in 1,721 pieces at 70% full. With 40,000 files of one
   byte, and every second one removed, it was in 1,290 at 90% full.
