# Finding the Recorder's Rhythm

This server collects the raw bits that a flight recorder's test bench sends over TCP, and turns them into measurements. You describe the stream in a *layout*. The server finds the repeating frames, and finds them again after a *slip*, where the bench drops or adds bits. You can then read each value in real units with its own sampling time, and see which stretches couldn't be trusted.

## A first recording
Build the server and start it. It keeps everything in the folder `data`, and never deletes anything.

    stet build
    tmp/main --listen 127.0.0.1:9000 --data data

In another terminal, in the same folder, save a layout and open a recording. A stream is made of *subframes*, and each begins with a *marker* word. One subframe for each marker makes a *frame*. Here a subframe is just a marker and an altitude, and it lasts a second.

```sh
send() { python3 demo/send.py 127.0.0.1 9000; }

send <<EOF
LAYOUT simple
word_bits 16
subframe_words 2
bits_per_second 32
markers 0x91b7 0x7311
measure altitude ft scale 10
  sample * from 2
END
OPEN flight simple
EOF
```
```text
OK
OK
```

Make a file of bits, and feed it to the recording. This one has 16 subframes, and the ninth has lost a byte.

```sh
python3 -c 'import sys; sys.stdout.buffer.write(bytes.fromhex(sys.stdin.read()))' > tmp/flight.bits <<EOF
91b7 0064  7311 0065  91b7 0066  7311 0067  91b7 0068  7311 0069  91b7 006a  7311 006b
91b7 00    7311 006d  91b7 006e  7311 006f  91b7 0070  7311 0071  91b7 0072  7311 0073
EOF

{ echo 'FEED flight 0'; cat tmp/flight.bits; } | send
```
```text
OK 63
```

Read the altitudes from five seconds on, and then the map of gaps. The values around the slip are left out, and the later ones still have their true times.

```sh
echo 'READ flight altitude 5' | send
echo 'GAPS flight' | send
```
```text
5.5 altitude 1050 ft
6.5 altitude 1060 ft
10.5 altitude 1100 ft
11.5 altitude 1110 ft
12.5 altitude 1120 ft
13.5 altitude 1130 ft
OK 6
0 1 0 32 start
7 10 224 312 slip=-8
14 16 440 504 pending
OK 3
```

For a larger example, `python3 demo/bench.py 127.0.0.1 9000` records a climb with demo/climb.layout.

## What you can rely on
It's proved that data isn't mistaken for the markers while the real ones keep coming, that no value is put together across a slip that puts them out of step, and that every bit is counted as framed, skipped or still pending. Reading requests, printing replies and surviving crashes are only tested. The last section gives the conditions of each proof. Read "Limits" too, since some damage can't be seen at all.

## Requests
A request is a line of words, and **every request needs its newline**, or it gets no reply. A reply ends with a line that begins with `OK` or `ERR`, and src/rejection.stet explains the reasons. A name is 1 to 64 letters, digits, `_` and `-`. Times are seconds since the recording's first bit, and a value's time is when the first of its bits was sent.

| Request | What it does |
|-|-|
| `LAYOUT name` | Saves the lines that follow as a layout, which can never be replaced. They end at `END`, which **must be alone on its line**, without even a comment. |
| `OPEN recording layout` | Begins a recording. |
| `FEED recording offset` | Records the rest of the connection as raw bytes, highest bit first. `offset` is how many bytes the recording already has. When the bench closes its sending side, it gets `OK bytes`, and they're all on disk. After a lost connection, resume from the `bytes` in `STATUS`, or from `ERR offset bytes`. |
| `CLOSE recording` | Ends a recording, so that its pending bits become skipped. It replies as `STATUS` does. |
| `STATUS recording` | Gives `searching`, `locked` or `closed`, the bytes saved, and the bits that are framed, skipped and still pending. |
| `READ recording names [from [to]]` | Lists `time name value unit` in time order, from `from` up to but not including `to`. `names` is `*` or a list such as `load,altitude`. |
| `REREAD recording layout names [from [to]]` | Replies as `READ` does, but with another layout's measurements. See "Correcting a layout". |
| `GAPS recording` | Lists `from to first_bit end_bit cause` for each stretch that isn't framed. The cause is `start`, `end`, `pending`, or `slip=` and the bits gained or lost. `ambiguous` follows if two rhythms fitted there, and then `miscounted` if it holds a counter that isn't one up on the last in the same run of markers. |

NOTES.md has the finer rules, and the largest sizes that the server takes.

## Layouts
The first four lines come in this order, and `#` begins a comment.

    word_bits 12                       # 8 to 32
    subframe_words 8                   # 2 to 8192, counting the marker, which is word 1
    bits_per_second 96                 # 1 to 1000000000
    markers 0x247 0x5b8 0xa47 0xdb8    # one for each of a frame's 2 to 64 subframes

    measure altitude ft signed scale 0.5 offset -1000
      sample 2,4 from 8[3:0] +1:4

A measurement needs a name and a unit. `signed` (two's complement), `scale` and `offset` are optional, and those three words are never units. A value is exactly `count × scale + offset`.

Each `sample` line gives one value in each subframe that it lists, or in all of them for `*`. Its pieces come most significant first, and add up to at most 32 bits. `8[3:0]` is the lowest four bits of word 8, `5[0]` is one bit, and `+1:4` is all of word 4 in the next subframe.

A unit is UTF-8, such as `µs` or `°C`. Pasted text can hide odd characters, so a new layout is refused if a unit isn't UTF-8, or holds U+00A0, U+00AD, U+1680, U+180E, U+2000 to U+200F, U+2028 to U+202F, U+205F to U+206F, U+3000, U+FEFF or U+FFFD. If that happens, retype the line. A comment may hold anything.

### Choosing markers
For 16-bit words, take as many as you need from the start of this list, row by row, and put them on the one `markers` line. They follow no pattern.

    0x91b7 0x7311 0xa6ce 0xcd44 0x1a2b 0x75a8 0x6a8a 0x8e73
    0xa46d 0x552b 0xab99 0x4da9 0x966b 0xaa2c 0xc69d 0xd92a
    0xa5ac 0xe8e5 0x6239 0x6d14 0x9cc9 0x3ac7 0x2d5d 0xee52
    0x154e 0x4b63 0x7467 0xeacc 0x334d 0xac95 0x56ce 0xaca9
    0x2b71 0xd754 0x4a8d 0xe323 0x8d19 0x14ed 0xe592 0xca35
    0x9638 0x1a53 0x8cda 0xe9d4 0x3716 0xc725 0xa4ba 0x3a38
    0x8b52 0x66da 0xbaaa 0xc71a 0xd251 0x1b5c 0x8d8e 0x2366
    0x46e3 0x16d8 0x39c9 0xa745 0x65b1 0x4ba4 0xd5d8 0xb96c

If you choose your own, avoid these three kinds.
- **Markers that count, such as `1 2 3 4`,** are accepted, but data that counts imitates them, and nothing is framed while it does. With the markers 1 to 64, one word that holds the seconds of the minute costs a whole flawless recording.
- **Markers that are shifted copies of each other, such as `1 2 4 8 16`,** make a second rhythm when they're read a bit late. A new layout gets `these markers can be read out of step` just when that could happen with *steady* data, which is the same in every subframe. It takes four markers in a row (five with 10-bit words, and six with 8 or 9) that turn into another such row when each is shifted the same way, with the same bits shifted in. A row may run from the last marker on to the first. Up to four markers are always safe from this, and changing their order can also do.
- **Markers that differ in only a bit or two, such as `1 2`,** can be imitated by a counter. A new layout gets `this counter can imitate the markers` just when some flawless stream, steady apart from its counter, would never lock.

### Counters and slow measurements
If the frames are numbered, the server keeps time across long dropouts, and can read a measurement that comes only in some frames. A layout may have one `counter` line, right after `markers`.

    counter 1 from 7[3:0]

    measure weight kg
      sample 4 in 0,4 of 8 from 2 +5:2

The counter has one subframe, and pieces as a sample has, but with no `+`. They make an unsigned number of 2 to 16 bits, with none used twice. It numbers its whole frame, goes up by one each frame and wraps to 0. Once around is its *cycle*.

`in 0,4 of 8` gives a value only in frames whose counter, divided by 8, leaves 0 or 4. The *period* after `of` is 2, 4, 8, 16, 32 or 64, and no longer than the cycle. The listed frames are all different, and less than the period. Such a sample's pieces may lie less than a period on, up to `+63`. A measurement may mix periods and ordinary samples.

### Correcting a layout
Save the correction under a new name, and use it in a `REREAD` of any recording, open or closed. The values come from the stretches that the recording has already framed, with its times, and everything else goes by the named layout.

The reply is `ERR mismatch` in two cases, which depend only on the two layouts.
- The layouts differ in one of their first four settings, if only in the markers' order.
- The named layout has a counter that isn't the recording's, or its lowest bits. They have to be the same sent bits in the same order, however they're written. So a recording with `counter 1 from 7[3:0]` can be read with `7[3:2] 7[1:0]`, with `7[1:0]` or with no counter, but not with `7[7:0]`. A `REREAD` can't add, move or widen a counter.

A request with several mistakes gets the first of `ERR args`, `ERR missing recording`, `ERR missing layout`, `ERR mismatch` and `ERR missing measurement`.

## How it decides
- **A lock** takes markers in the layout's order, exactly one subframe apart. There have to be at least six, and at least 64 bits of them.
- **A second rhythm** takes two markers fewer, and may begin before the lock's or end after them. If it has a marker between the lock's, the lock is refused, since one of the two must be data. There's then no lock for 16 subframes. If one seems to be beginning, the bits stay pending until that's known.
- **A subframe is framed** if the marker before its own, its own and the next two are in place, and no second rhythm as long as a lock begins in the next subframe. Otherwise the search starts again. While such a rhythm may be beginning, the subframe stays pending. Framed subframes with no gap between them make a *run*.
- **Across a gap,** time moves by the whole number of subframes that fits the markers' order and is nearest to the gap's length, or the larger on a tie. That may be negative, as when a bench sends a few subframes again. Those that would come before the end of the last run are then skipped, as part of the gap.

With a counter, the search and `locked` still follow the markers alone, but less is framed.
- **Counters vouch for subframes.** Within a run of markers, three or more counters in a row, each one up on the last, vouch for the subframes strictly between the first counter's and the last's. Only those are framed. A subframe stays pending while later counters could still vouch for it.
- **Across a gap,** the number of subframes has to fit the counter too. It's never negative, so nothing is skipped as a repeat.

## Limits
**There's no sign-in,** so listen only where you trust every caller. Anyone who can connect can `CLOSE` a recording that's being fed, and it can't be opened again.

A layout has no check word, so some damage gives wrong values or times.
- **A slip that leaves every marker in place isn't seen,** and a value may be put together across it. That's so for three bits dropped and three added in one subframe, for whole frames lost with no counter, and for two slips that cancel out around a marker that data passes for. If data passes for the two markers just before a slip or just after it, the slip is missed when the real ones take more than a subframe to resume, or there's other damage within a lock's length. Short words suffer most. With the 8-bit markers 0xa5 and 0x5a, and a slip in every ten subframes, about one slip in 10,000 gives a wrong value.
- **A gap that gains half a frame or more, or loses more than half,** may shift later times by whole frames. A loss may then be taken for a repeat, which skips up to half a frame of good subframes too. A repeat may be taken for a loss, which lists its samples twice. With a counter, it takes half a cycle, and times shift by whole cycles. All of a gap's slips count together, and slips are in one gap unless counters vouch for something between them.
- **With a counter, frames that are sent again can make later times a cycle late,** since they look like a dropout. A counter that restarts can also make them late, by up to a cycle.
- **The loss of one or more whole cycles can't be seen.** Later times are then early, and a value may be put together across the loss.
- **A damaged counter next to a dropout may hide where it was,** and up to a frame of wrong values is then read. Three damaged counters in a row that still count up are believed, which can shift times and give values from the wrong frames.
- **An imitation of the markers can get the lock** once it has run alone for 16 subframes. It can also get it where it or the search begins, if two or more of the next few real markers are damaged. It loses the lock once the real markers run for a lock's length again.

Some good data is skipped.
- Every recording loses its first subframe and its last two, or a few more if its last bits could begin a second rhythm. A slip costs about three subframes, or about twenty if data makes its two sides overlap as two rhythms.
- With a counter, a slip costs one or two frames and a subframe, or up to three frames with two markers. A damaged counter costs two frames and a subframe, and each end of a recording loses up to a frame more. Nothing is read from a stretch with fewer than three counters.
- **An accepted counter can still cost most of a flawless recording.** With `markers 1 2` in 16-bit words and `counter 1 from 3[4:0]`, an 8 in word 3 of every second subframe leaves only about 4% framed.

Some work is costly.
- **Benches that send a few bytes at a time cause heavy writing to disk.** Fifty benches that sent 5.7 MB in all, three bytes at a time, caused 10 GB of writes. That costs wear rather than room, so send larger chunks if you can.
- Checking a counter that can imitate the markers in many ways has no time limit, and its `LAYOUT` waits for that. The slowest that's known takes about 16 seconds.
- A `READ` or `REREAD` of the largest layouts takes about 25 MB. If memory is short, its connection is reset before the `OK`.
- A recording's time can't pass 2^56 bits' worth, and a feed that would take it there ends with no `OK`. That takes hundreds of gigabytes in which a 16-bit counter keeps going back.

## What's proved, and what's only tested
The proofs cover the way from a recording's bytes to its values and gaps. They're about each chunk of bytes, given what the last chunk left.

**These rules about locks are proved.**
- Words are read from the right bits, and a run begins only at a lock.
- No data gets a lock beside the bench's own markers, if at most one of those is damaged. Nor does it at a slip, if the real markers resume within a lock's length and each side has enough for a second rhythm. Other damage, and slips in the first subframes, are only tested.
- The search misses no lock that the rules allow. Enough real markers make one, unless four in a row can also be read out of step with them. Once they've come, the search waits only while a second rhythm may be beginning.
- A lock is kept while its markers are in place, unless a second rhythm as long as a lock appears.
- In a layout that's accepted as new, any 12 flawless subframes with the same data hold a lock (up to 18, with words of 10 bits or fewer). The search takes it, unless a second rhythm came in the 16 subframes before. A counter's bits do change, so with a counter it's only tested that a flawless stream locks.
- Whether a position has a lock or a second rhythm doesn't depend on how the bytes were cut up. For whole replies, that's only tested.

**These rules about values and times are proved.**
- A value is built only from the bits of one run. A run has no skipped bit inside it, and each of its subframes has its four markers in place.
- A subframe isn't framed if a slip in it puts the real markers out of step, whatever the data is. The real markers have to resume within it or the next, and then run for one more than a lock takes, or to the last bit received.
- A value is its sample's pieces in the layout's order, converted exactly, with the time of its first bit. In the subframes that are read, every sample that lies wholly in the run gives a value, and a slow one does so just in the frames that it lists.
- A run's values are in time order, and it never begins before the last run ended. Bits that are sent at different moments get different times, even when rounded to nanoseconds.
- With no counter, a run has its true time, measured from the last run, if the gap gained or lost less than half a frame. After a repeat, just the subframes from before the end of that run are left out. With a counter, the time is true up to half a cycle, if both runs have their true frame numbers and the bench didn't go back.

**These rules about counters and `REREAD` are proved.**
- Only subframes that counters vouch for are framed, and they take their frame numbers from those counters. That all such subframes get framed is only tested.
- One damaged counter gives no frame the wrong number, if no frames were lost around it. No run spans a loss of whole frames between two undamaged counters, if it's less than a cycle. A dropout inside a counter's own bits is only tested.
- The check for `ERR mismatch` passes a layout only if it has the recording's first four settings, and only if any counter it has is no wider than the recording's and numbers the frames alike. For each slow sample of that layout, the two counters pick the same frames, whatever bits are sent.
- With those settings, the check always passes the recording's own counter, or none. That it passes the counter's lowest bits is only tested.
- `READ` and `REREAD` make no change to the store.

**These rules about the counts and the map are proved.**
- Framed, skipped and pending bits add up to the bits received, and the first two counts never fall. With no counter, the framed count grows by just the bits that are added to runs.
- Fewer than 9 subframes are pending (13, with words of 10 bits or fewer), or up to two frames more with a counter.
- Each received bit is in exactly one gap or one run, and the gaps add up to the skipped and pending counts. This relies on the check of `GAPS` below.

**These are checked as the server runs.**
- On every change, the store checks that no saved bit, run or layout is rewritten, and that the counts of received and framed bits match what's saved.
- Every feed checks that it takes up the last run, or the counters, where they were left.
- Every `GAPS` checks that the saved runs are in order, end with the recording's last run and add up to its framed count. If they don't, the connection ends with no `OK`.

**The rest is only tested.**
- Tests cover reading layouts and requests, and printing replies. That includes which layouts count as new, that no markers or counter are refused without cause, that the recommended markers keep their lock, and that a sample needs a piece in its own subframe, which the proof of time order relies on.
- They cover which values a listing has: its names and range of time, what's held back, the order of ties, and that none comes twice. They also cover the map's times and causes.
- They cover that a `REREAD` checks the layout that it reads with, the order of its errors, and that it equals `READ` with the recording's own layout.
- They cover saving and fetching, crashes, data that earlier builds saved, and that checking a layout holds up no other connection.

The tests compare the server's replies with a plain model's, on random layouts and damaged streams, and run the built program on long streams and the largest layouts. To check everything, run `stet prove --thorough` and then `stet test --thorough --scripts`.
