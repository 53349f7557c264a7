# Notes

## Rules that must always hold
Rules 1, 2 and 4 hold within the limits that README.md states.

1. A marker pattern that appears by chance in the data never gives me a lock.
2. No value that I read is put together from pieces on opposite sides of a slip.
3. Every bit that was received is counted once: as framed, skipped or still pending.
4. Each value has its own sampling time, and damage to the stream doesn't shift it, in a `READ` or a `REREAD`.
   - With no counter, that's so for any gap that gains or loses less than half a frame, even by a repeat, and no sample is listed twice.
   - With undamaged counters, it's so for a dropout of less than half the cycle of the layout that I read with, even one of whole frames. No value spans the dropout or comes from the wrong frame.
   - It's so for one damaged counter with no other damage, and no value then comes from the wrong frame either.
5. What I read depends only on the bits, and not on how the network cut them up or when I asked.
6. Bits that the server has confirmed survive a crash, and none is recorded twice.
7. Every layout and recording that I saved gives the same replies in a later build, even if such a layout would now be refused. A recording that is fed again goes on from the times that it has.
8. If a new layout is accepted, a long enough flawless stream of it locks, if its data is steady apart from any counter.
9. A `REREAD` changes nothing and never frames old bits again, so it refuses a counter that isn't the recording's, or its lowest bits. With the recording's own layout, it gives exactly what `READ` gives.
10. Checking a layout never holds up other connections' requests or feeds.

## Other rules

### Layouts
- Markers must all differ. A layout is refused if one repeats itself within half a word, as 0xaaa does, since it could hide a small slip.
- A measurement's samples all have the same width, and an ordinary one's pieces lie less than a frame on. They may use the same word in different frames, but never the same sent bit. A measurement may share bits with another, or with the counter.
- Four refusals are only for new layouts: markers that can be read out of step, a counter that can imitate them, `signed`, `scale` or `offset` as a unit, and a unit with an odd character or bad UTF-8. A saved layout like that can still be repeated, opened, fed, read and named in a `REREAD`, and its `measure pitch signed` is unsigned, with the unit `signed`. A different text under a name that's taken isn't a new layout, so it gets `ERR exists` in place of these refusals.
- Such markers and such a counter are reported after any other mistake on their line, and before any on a later line.
- A unit with an odd character or bad UTF-8 is reported after any other mistake in its `measure` line or its samples, and before any in a later measurement. So one that can't be printed, such as U+200E, gets that reason instead.
- A layout takes its name when its check ends, so of two different texts under one name, the later to finish gets `ERR exists`. A check goes on if its sender disconnects, but one that outlasts a shutdown's few seconds gets no reply, and nothing is saved.

### Locks, times and the map
- A flipped bit in a marker breaks the lock as a slip does, and is mapped as `slip=0`. A flipped bit in the data can't be seen, unless it's in a counter.
- While data imitates the markers, no new lock is made, however long that lasts, and even across a slip or 16 damaged markers in a row. Part of their cycle is enough, if it's as long as a second rhythm.
- A held lock is given up when data imitates the markers, so nothing is read until 16 subframes after the imitation ends. Otherwise one slip could move the lock onto the imitation unseen.
- Times come from the layout's bit rate, and never from when the bits arrived. Slips before the first framed subframe, and after the last run, count as time.
- While a repeat is being skipped, `STATUS` says `locked`, no value is held back, and the map calls the gap `end` until a subframe is framed.
- A counter is only read once the markers have put its subframe in a run. So one whose subframe is still waiting for markers vouches for nothing, and is never `miscounted`, even at `CLOSE`.
- With a counter, a gap is `ambiguous` if two rhythms fitted anywhere in it, even before a run of markers that no counters vouched for.

### Requests
- Values with the same time are listed in the layout's order. While a value waits for a piece, later ones are held back, so a reader who polls only ever sees values added at the end. A slip or a miscount ends that wait.
- A listing describes the recording as it was when the request arrived.
- Repeating a `LAYOUT`, `OPEN` or `CLOSE` exactly is harmless.
- A recording stays open when its bench disconnects. If two benches feed it at once, the one that falls behind gets `ERR offset`.
- The connection is closed after any `FEED`, after a line that isn't a command, and after five minutes of silence. It's also closed after `ERR long` (a line over 4,096 bytes or a layout over 1 MiB), `ERR busy` (too many connections), `ERR full` (no room) and `ERR down` (the disk failed, and a write may or may not have been saved).
- The server holds up to 10,000 layouts of 100,000 pieces a frame, and 100,000 recordings of 1 TiB. Toward the pieces, a slow sample's line counts once for each frame that it lists. A scale is at most 1,000,000,000, and numbers have up to 18 digits on each side of the point.
