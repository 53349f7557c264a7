# Notes

## Open questions about the spec
- **What about a slip that leaves every marker in its place?** Three bits dropped and three added within one subframe, or the loss of exactly whole frames, can't be seen from markers, which are all that the spec's layouts have. Nor can two slips that cancel out around one marker, if data passes for it. If data passes for the two markers just before a slip, or the two just after it, only the real ones beside them show it. So it's missed if they take more than a subframe to resume, or if there's other damage within a lock's length. Rule 2 can't hold there. Chance does this mostly with short words: for 8-bit markers 0xa5 and 0x5a, and a slip in every ten subframes, about one slip in 10,000 gives a wrong value. A check word in each subframe and a frame counter would catch these, but the benches would have to send them.
- **When one of two rhythms stops, is the other one real?** If data imitates the markers and the real ones are then ruined for a long time, the bits are the same as when an imitation ends. Never locking again would lose the rest of a good recording, so the lock goes to a rhythm that has run alone for 16 subframes. Data can also get it wherever an imitation or the search begins, if two or more of the next few real markers are damaged, so that too few in a row lie beside it. It keeps the lock only until the real markers run for a lock's length again. Rule 1 can't hold there without a check word.
- **Should a held lock be given up when data begins to imitate the markers?** It is, so nothing is read until 16 subframes after the imitation ends. Keeping the lock would save that data, but one slip could then move it onto the imitation unseen, and every later value would be wrong.
- **Should markers that are shifted copies of each other be refused?** With five or more, such as 1 2 4 8 16, four in a row can be read one bit out of step. That's a second rhythm, so steady data can keep such a layout from ever locking. It's accepted, since it does lock on other data. Steady data can't do this to a layout of up to four markers.
- **How much good data may be given up to be sure?** One marker after a subframe could be there by chance, so a subframe is trusted only if two markers lead into it and two follow it. A slip then costs about three subframes, or about twenty if data makes its two sides overlap as two rhythms. Every recording loses its first subframe and its last two, or a few more if its last bits could be the start of a second rhythm.
- **Whose clock gives the sampling time?** A bench may send faster or slower than it records, so arrival time isn't used. Times are seconds since a recording's first bit, at the layout's bit rate.
- **Who may do what, and for how long is data kept?** The spec names no accounts and no removal, so anyone who can connect may do everything, and nothing is ever deleted.

## Rules that must always hold
1. A marker pattern that appears by chance in the data never gives me a lock.
2. No value that I read is put together from pieces on opposite sides of a slip.
3. Every bit that was received is counted once: as framed, skipped or still pending.
4. Each value has its own sampling time, and a slip doesn't shift the times after it.
5. What I read depends only on the bits, and not on how the network cut them up or when I asked.
6. Bits that the server has confirmed survive a crash, and none is recorded twice.

## Other rules
- A layout is refused if a marker repeats itself within half a word, as 0xaaa does, since it could hide a small slip. Markers must all differ.
- A flipped bit in a marker breaks the lock as a slip does, and is mapped as `slip=0`. A flipped bit in the data can't be seen.
- While data imitates the whole cycle of markers, no new lock is made, however long that lasts, and even across a slip or 16 damaged markers in a row. The open questions say where that has to stop.
- Data that imitates only part of the cycle stops a lock too, if it has as many markers in a row as README.md gives for a second rhythm.
- A lock or a subframe that's still waiting on a possible second rhythm when its recording is closed is skipped.
- A gap that gains or loses half a frame or more may shift later times by whole frames. Slips before the first lock, and after the last run, count as time.
- A measurement's samples all have the same width and share no bit, and their pieces lie less than a frame on. Two measurements may share bits.
- The word after a measurement's name is always its unit, so `measure pitch signed` is unsigned, with the unit `signed`.
- Values with the same time are listed in the layout's order. While a value waits for a piece, later ones are held back, so a reader who polls only ever sees values added at the end.
- A listing describes the recording as it was when the request arrived.
- A layout can't be replaced. Repeating a `LAYOUT`, `OPEN` or `CLOSE` exactly is harmless.
- A recording stays open when its bench disconnects. If two benches feed it at once, the one that falls behind gets `ERR offset`.
- The connection is closed after any `FEED`, after a line that isn't a command, and after five minutes of silence. It's also closed after `ERR long` (a line over 4,096 bytes or a layout over 1 MiB), `ERR busy` (too many connections), `ERR full` (no room) and `ERR down` (the disk failed, and a write may or may not have been saved).
- A `READ` of the largest layouts takes up to 20 MB. If memory is short, its connection is reset before the `OK`.
- The server holds up to 10,000 layouts of 100,000 pieces a frame, and 100,000 recordings of 1 TiB. A scale is at most 1,000,000,000, and numbers have up to 18 digits on each side of the point.
