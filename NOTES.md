# Notes

## Open questions about the spec
None.

## Rules that must always hold
1. A marker pattern that appears by chance in the data never gives me a lock.
2. No value that I read is put together from pieces on opposite sides of a slip.
3. Every bit that was received is counted once: as framed, skipped or still pending.
4. Each value has its own sampling time, and a slip doesn't shift the times after it. With no counter, that's so for any gap that gains or loses less than half a frame, even by a repeat, and no sample is listed twice.
5. What I read depends only on the bits, and not on how the network cut them up or when I asked.
6. Bits that the server has confirmed survive a crash, and none is recorded twice.
7. Every layout and recording that I saved gives the same replies as before, even if such a layout would now be refused. The one exception is rule 13's `ERR mismatch`.
8. If a new layout is accepted, a long enough flawless stream of it with steady data locks. With a counter, that's data that is steady apart from the counter.
9. With an undamaged counter, a dropout of less than half its cycle, even of whole frames, never shifts a time against earlier ones, and no value spans it or comes from the wrong frame.
10. One damaged counter, with no other damage, never shifts a time or gives a value from the wrong frame.
11. `REREAD` with a recording's own layout gives exactly what `READ` gives.
12. `REREAD` changes nothing. The recording keeps its layout, and every later reply is as it would have been.
13. With undamaged counters, a dropout of less than half the named layout's cycle never shifts a `REREAD`'s times, and no value spans it or comes from the wrong frame. Old bits are never framed again by a new counter, so a layout whose counter isn't the recording's, or its lowest bits, gets `ERR mismatch`.
14. Checking a layout never holds up other connections' requests or feeds.

Rules 1 to 8 hold with a counter too. Rules 1, 2, 4, 9 and 13 hold within the limits that README.md states.

## Other rules
- A layout is refused if a marker repeats itself within half a word, as 0xaaa does, since it could hide a small slip. Markers must all differ.
- A flipped bit in a marker breaks the lock as a slip does, and is mapped as `slip=0`. A flipped bit in the data can't be seen, unless it's in a counter.
- While data imitates the whole cycle of markers, no new lock is made, however long that lasts, and even across a slip or 16 damaged markers in a row.
- A held lock is given up when data imitates the markers, so nothing is read until 16 subframes after the imitation ends. Otherwise one slip could move the lock onto the imitation unseen.
- Data that imitates only part of the cycle stops a lock too, if it has as many markers in a row as README.md gives for a second rhythm.
- A lock or a subframe that's still waiting on a possible second rhythm when its recording is closed is skipped.
- Times come from the layout's bit rate, and never from when the bits arrived. Slips before the first framed subframe, and after the last run, count as time.
- While a repeat is being skipped, `STATUS` says `locked`, and the map calls the gap `end` until a subframe is framed. A repeat that an earlier build took for a loss keeps its times, and later runs go on from those.
- A counter is only read once the markers have put its subframe in a run. So one whose subframe is still waiting for markers vouches for nothing, and is never `miscounted`, even at `CLOSE`.
- With a counter, a gap is `ambiguous` if two rhythms fitted anywhere in it, even before a run of markers that no counters vouched for.
- A measurement's samples all have the same width, and an ordinary one's pieces lie less than a frame on. They may use the same word in different frames, but never the same sent bit. A measurement may share bits with another, or with the counter.
- Markers that can be read out of step are reported after any other mistake on their line, and before any on a later line. So is a counter that can imitate them.
- A unit with an odd character or bad UTF-8 is reported after any other mistake in its `measure` line or its samples, and before any in a later measurement. So one that can't be printed, such as U+200E, gets that reason instead.
- Only a new layout is refused for such markers or such a counter, for having `signed`, `scale` or `offset` as a unit, or for a unit with an odd character or bad UTF-8. One that's already saved can still be repeated, opened, fed, read and named in a `REREAD`, and its `measure pitch signed` is unsigned, with the unit `signed`. A different text under a name that's taken isn't a new layout, so it gets `ERR exists` in place of these refusals.
- Values with the same time are listed in the layout's order. While a value waits for a piece, later ones are held back, so a reader who polls only ever sees values added at the end. A miscount ends that wait, as a slip does.
- Whether a `REREAD` gets `ERR mismatch` depends only on the two layouts, and never on the names, the bits or the range of time.
- A listing describes the recording as it was when the request arrived.
- A layout can't be replaced. Repeating a `LAYOUT`, `OPEN` or `CLOSE` exactly is harmless.
- A layout takes its name when its check ends, so of two different texts under one name, the later to finish gets `ERR exists`. A check goes on if its sender disconnects, but one that outlasts a shutdown's few seconds gets no reply, and nothing is saved.
- A recording stays open when its bench disconnects. If two benches feed it at once, the one that falls behind gets `ERR offset`.
- The connection is closed after any `FEED`, after a line that isn't a command, and after five minutes of silence. It's also closed after `ERR long` (a line over 4,096 bytes or a layout over 1 MiB), `ERR busy` (too many connections), `ERR full` (no room) and `ERR down` (the disk failed, and a write may or may not have been saved).
- The server holds up to 10,000 layouts of 100,000 pieces a frame, and 100,000 recordings of 1 TiB. Toward the pieces, a slow sample's line counts once for each frame that it lists. A scale is at most 1,000,000,000, and numbers have up to 18 digits on each side of the point.
