# Reviews

## 2027-01-09, a second look at the same code (8f84d20)
Two bugs were found, both in reading a layout's text. The bug of the review below is still open.

Both use this start of a layout, and 12 subframes whose word 2 is 0xffd, with other data 0:

    word_bits 12
    subframe_words 8
    bits_per_second 96
    markers 0x247 0x5b8 0xa47 0xdb8

### Bug 1: a no-break space makes a signed measurement unsigned
**Input.** Add `measure pitch deg signed scale 0.5` and `sample 1 from 2`, where the space after `deg` is a no-break space (U+00A0, the bytes C2 A0), as in a line pasted from a document or a web page. Record the stream, and `READ` it.

**The right answer.** Either `4.125 pitch -1.5 deg`, as with an ordinary space, or `ERR layout line 5`. The line looks exactly like a right one. README.md says that `signed` is never a unit, and the ticket on forgotten units called this same wrong value a fault.

**What the program did.** The layout got `OK`, and `READ` gave `4.125 pitch 2046.5 deg signed`. Positive values are right, so it only shows once the measurement goes negative. U+202F, U+2003 and U+3000 do the same. With no-break spaces in `deg scale 0.5`, the scale is lost, and the value is 4093. And `measure pitch signed scale 0.5`, which has to be refused, gets `OK` if a no-break or zero-width space comes before the space after `signed`. A `REREAD` with a retyped layout gives the right values.

### Bug 2 (small): a layout that isn't UTF-8 is saved with its units spoiled
**Input.** Add `measure t µs` and `sample 1 from 2`, in a file saved as Windows-1252, so that `µ` is the byte B5. Save it as `u`. Then send the same layout with `°s` (the byte B0) as `u`.

**The right answer.** The first is refused, or its unit is read back as it was sent. The second never gets `OK`, since NOTES.md gives `ERR exists` to a different text under a name that's taken.

**What the program did.** Both got `OK`. The unit is read back as U+FFFD and then `s`, so nothing says that the values are in millionths. `°C` is spoiled in the same way, and the layout can't be replaced.

### For the owner to decide
All were seen.
1. **One short layout can hold up every bench for 17 seconds.** It has `word_bits 8`, `subframe_words 16`, `bits_per_second 128`, `markers 0x80 0x82` and `counter 1 from 3[3:0] 5[3:0] 7[3:0] 9[3:0]`, and gets `OK`. Meanwhile no feed is saved, and an `OPEN` waits. Three such layouts at once took 52 s. Reads went on, and three benches at 96 bytes a second lost nothing. The review below had found 3 s at most.
2. **An accepted counter can cost 95% of a flawless recording,** where item 6 below had 46%. With four 16-bit words, `markers 1 2` and `counter 1 from 3[4:0]`, let word 3 be 8 in subframe 2. Just 3 subframes in each 64 are framed, and the rest are mapped as `ambiguous`. Rule 8 holds, since it only asks for a lock. Should it ask for more?
3. **Benches that send a few bytes at a time cause heavy writing.** Fifty benches sent 5.7 MB in all, three bytes at a time, and the system counted 10 GB written to disk in those 400 s. The data folder stayed under 130 MB, so the cost is wear and not room.
4. **`END # done` doesn't end a layout,** though `#` begins a comment on its other lines. Later requests are taken as more of the layout, and get no reply. A last line with no newline, such as `END` or `CLOSE r`, gets no reply either.

### What was tried, with nothing else found
- About 270,000 random streams whose data resembles the markers: zeros, small numbers, ramps, flags and bursts of copied markers. They had 8- to 32-bit words, 2 to 64 markers, with and without a counter, and up to three dropouts, insertions, short repeats or damaged markers. The map was checked against what was really sent. No run had a data bit out of place, and times only shifted where a gap's slips added up to README.md's limit.
- Writes that fail partway through a feed, at six sizes. A limit on the size of files stood in for a full disk. The bench got `ERR full`, reads went on, and resuming gave every value, with or without a restart.
- Fifteen shutdowns by SIGTERM in the course of one recording, a full listener beside a feed, a bench that's silent for over five minutes, a reader that stalls, and a refused `FEED` of 1 GB.
- Bits that look like commands, HTTP or TLS, the server's own replies fed back to it, 3,000 measurements with tied times, and the demo.
- Speed on noise, on a dead line and on data full of markers. The slowest was about 1 MB a second, with the largest number of markers and words.

## 2027-01-09, after `REREAD` was added (a5f965c)
One bug was found, and it's older than `REREAD`. Nothing wrong was found in `REREAD` itself.

### Bug: a few subframes that are sent again make every later time a frame late
**Input.** This layout has no counter, and a frame of 16 seconds:

    word_bits 16
    subframe_words 4
    bits_per_second 64
    markers 0x8001 0x8002 0x8003 0x8004 0x8005 0x8006 0x8007 0x8008 0x8009 0x800a 0x800b 0x800c 0x800d 0x800e 0x800f 0x8010
    measure clock s
      sample * from 2

Subframe `i`, counted from 0, is the words `0x8001 + i % 16`, `i`, 0 and 0. Feed subframes 0 to 39 and then 36 to 79, as a bench that repeats its last buffer would, and close the recording. That's one gain of 256 bits, a quarter of a frame.

**The right answer.** The gap is `slip=256`, and later values keep their times, as in `40.25 clock 40 s`. Rule 4 of NOTES.md says that a slip doesn't shift later times. README.md's limits only let a gap shift them if it gains or loses half a frame or more, and it called the rest proved. It says that time across a gap is "never negative" only for a layout with a counter.

**What the program did.** `GAPS` maps the gain as a loss, `38 53 2432 2624 slip=-768`. `READ` gives `37.25 clock 37 s`, then the same sample again as `53.25 clock 37 s`, and every later value 16 seconds late, such as `56.25 clock 40 s`. Repeating 7 subframes does the same, and repeating 3 is right (`slip=192`). So it takes four subframes or more, and below half a frame it needs nine markers or more.

### For the owner to decide
README.md or NOTES.md names each of these, but each could hurt a user. All were seen. `counted` and the stream are those of the `REREAD` ticket.
1. **The markers that README.md recommends can cost a whole flawless recording.** It suggests numbering them in order, such as 1 to 64 in 16-bit words. With those, an hour in which one word holds the seconds of the minute (0 to 59, one a subframe) frames nothing, and the map is `0 3600 0 460800 start ambiguous`. Markers 1 to 16 lose 55% of that hour, and 1 to 8 lose 42%. A word that holds the subframe's number stops even `markers 1 2 3 4`. The layouts get `OK`, and `REREAD` can't get the data back. Should the advice change, or such markers be refused?
2. **With a counter, two frames that are sent again make later times a cycle late.** Send seconds 32 to 40 of the stream twice. The gap is `36 97 3456 3936 slip=-5376 miscounted`, and `34.125 clock 34 s` is followed by `98.125 clock 34 s`. The ticket on counters asked for this, but it's the bug's input too, so decide them together. A counter that restarts, or three that are damaged alike, also make later times late.
3. **A dropout beside one damaged counter can give wrong values from framed bits.** Lose 33.5 to 37.5 seconds, and flip the next counter from 10 to 9. `READ` gives `34.125 clock 38 s`, and a value that spans the dropout. The gap is only mapped from 36 seconds on. Rules 9 and 10 each leave this out, and README.md's proved rule didn't.
4. **Some damage gives wrong values with nothing in the map.** That's so for a lost frame with no counter (`34.125 clock 38 s`), a lost cycle with one (`38.125 clock 102 s`), and three bits dropped and three added in one subframe (`34.125 clock 272 s`). Losing 2.5 seconds with no counter is mapped as a gain, and makes later times four seconds early.
5. **`REREAD` can't correct or add a counter.** A recording that had its counter in the wrong word gives `OK 0` with the right layout. One that had none, and lost a frame, gives the same wrong times and values with a layout whose counter shows the loss. Neither reply warns of it. This bears on the open question in NOTES.md.
6. **An accepted counter can still cost much of a flawless recording.** With `markers 1 2` in 16-bit words, `counter 1 from 3[4:0]` and other data of all 4s, 46% is skipped.
7. **An imitation that outlasts 16 ruined markers gets the lock,** and other words are then read as the measurements. The gaps on each side do say `ambiguous`.
8. **Anyone who can connect can `CLOSE` a recording that's being fed.** The bench gets `ERR closed`, and the recording can't be opened again.

### What was tried, with nothing else found
- About 9,500 random layouts and streams, with and without a counter, were checked against what the bench really sent. They had dropped and added bits, short repeats, lost frames, and damage inside counters. `READ` and `REREAD` gave every value and time exactly, over ranges too. Polling only added values, and cutting up the feed changed nothing.
- Odd layout text, numbers at their limits and malformed requests.
- Four benches on one recording with a reader, 106 kills during a feed, a second server on the same data, and data reached through a link. With a store file cut short or a bit of it flipped, the server refused to start, answered `ERR down` or gave the right values.
- Open recordings from the builds before each of the last three tickets gave the same replies, and could be fed and reread.
- A 4.7 GB recording (86 s to feed, in under 100 MB of memory), layouts of 1 MB with 20 readers at once, 10,000 layouts and 100,000 recordings. The slowest of 1,500 awkward counters took 3 s to check.
