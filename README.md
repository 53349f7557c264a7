# Finding the Recorder's Rhythm

This server collects the raw bits that a flight recorder's test bench sends over TCP, and turns them into measurements. You describe the stream in a *layout*. The server finds the repeating frames, and finds them again after a *slip*, where the bench drops or adds bits. You can then read each value in real units with its own sampling time, and see which stretches couldn't be trusted.

## A first recording
Build the server and start it. It keeps everything in the folder `data`, and never deletes anything.

    stet build
    tmp/main --listen 127.0.0.1:9000 --data data

In another terminal, in the same folder, save a layout and open a recording. A stream is made of *subframes*, and each begins with a *marker* word. One subframe for each marker makes a *frame*. Here a subframe is just a marker and an altitude, and it lasts a second.

```sh
send() { python3 demo/send.py 127.0.0.1 9000; }

send <<EOF
LAYOUT simple
word_bits 16
subframe_words 2
bits_per_second 32
markers 0x91b7 0x7311
measure altitude ft scale 10
  sample * from 2
END
OPEN flight simple
EOF
```
```text
OK
OK
```

Make a file of bits, and feed it to the recording. This one has 16 subframes, and the ninth has lost a byte.

```sh
python3 -c 'import sys; sys.stdout.buffer.write(bytes.fromhex(sys.stdin.read()))' > tmp/flight.bits <<EOF
91b7 0064  7311 0065  91b7 0066  7311 0067  91b7 0068  7311 0069  91b7 006a  7311 006b
91b7 00    7311 006d  91b7 006e  7311 006f  91b7 0070  7311 0071  91b7 0072  7311 0073
EOF

{ echo 'FEED flight 0'; cat tmp/flight.bits; } | send
```
```text
OK 63
```

Read the altitudes from five seconds on, and then the map of gaps. The values around the slip are left out, and the later ones still have their true times.

```sh
echo 'READ flight altitude 5' | send
echo 'GAPS flight' | send
```
```text
5.5 altitude 1050 ft
6.5 altitude 1060 ft
10.5 altitude 1100 ft
11.5 altitude 1110 ft
12.5 altitude 1120 ft
13.5 altitude 1130 ft
OK 6
0 1 0 32 start
7 10 224 312 slip=-8
14 16 440 504 pending
OK 3
```

For a larger example, `python3 demo/bench.py 127.0.0.1 9000` records a climb with demo/climb.layout.

## The protocol
A request is a line of words. Its reply ends with a line that begins with `OK` or `ERR` (src/rejection.stet explains the reasons). A name is 1 to 64 letters, digits, `_` and `-`.

| Request | What it does |
|-|-|
| `LAYOUT name` | Saves the lines that follow, up to `END`, as a layout. |
| `OPEN recording layout` | Begins a recording. |
| `FEED recording offset` | Records the rest of the connection as raw bytes, highest bit first. `offset` is how many bytes the recording already has. When the bench closes its sending side, it gets `OK bytes`, and they're all on disk. After a lost connection, resume from the `bytes` in `STATUS`, or from `ERR offset bytes`. |
| `CLOSE recording` | Ends a recording, so that its pending bits become skipped. Replies as `STATUS` does. |
| `STATUS recording` | Gives `searching`, `locked` or `closed`, the bytes saved, and the bits framed, skipped and pending. |
| `READ recording names [from [to]]` | Lists `time name value unit` in time order, from `from` up to but not including `to`. `names` is `*` or a list such as `load,altitude`. |
| `REREAD recording layout names [from [to]]` | Replies as `READ` does, but with the named layout's measurements (see "Correcting a layout"). |
| `GAPS recording` | Lists `from to first_bit end_bit cause` for each stretch that isn't framed. The cause is `start`, `slip=` and the bits gained or lost, `end` or `pending`. `ambiguous` follows if two rhythms fitted there, and then `miscounted` if it holds a counter that isn't one up on the one before it in the same run of markers. |

Times are seconds since the recording's first bit. A value's time is when the first of its bits was sent.

## Layouts
demo/climb.layout is a whole one. The first four lines come in this order, and `#` begins a comment.

    word_bits 12                       # 8 to 32
    subframe_words 8                   # 2 to 8192, counting the marker, which is word 1
    bits_per_second 96                 # 1 to 1000000000
    markers 0x247 0x5b8 0xa47 0xdb8    # one for each of a frame's 2 to 64 subframes

    measure altitude ft signed scale 0.5 offset -1000
      sample 2,4 from 8[3:0] +1:4

A measurement needs a name and a unit. `signed` (two's complement), `scale` and `offset` are optional, and those three words are never units. A value is exactly `count × scale + offset`. Each `sample` line gives one value in each listed subframe, or in all for `*`, so more lines or subframes make a higher rate. Its pieces are listed most significant first, and add up to at most 32 bits. `8[3:0]` is the lowest four bits of word 8, `5[0]` is one bit, and `+1:4` is all of word 4 in the next subframe.

A unit is UTF-8, such as `µs` or `°C`. Pasted text may have a space that doesn't part words, or a character that doesn't show, so a new layout is refused if a unit isn't UTF-8, or holds any of U+00A0, U+00AD, U+1680, U+180E, U+2000 to U+200F, U+2028 to U+202F, U+205F to U+206F, U+3000, U+FEFF or U+FFFD. Retype that line. A comment may hold anything.

**Don't use markers that are shifted copies of each other.** Read one bit late, the 16-bit markers `1 2 4 8` are `2 4 8 16`. So with `markers 1 2 4 8 16`, data of all zeros holds a second rhythm, and never locks. A new layout is refused with `these markers can be read out of step` just when *steady* data, which is any that's the same in every subframe, could make a second rhythm. That takes four markers in a row (five with 10-bit words, and six with 8 or 9) that turn into another such row when each is shifted the same way, with the same bits shifted in. A row may run from the last marker on to the first. To avoid it, use at most four markers, or those below. Changing their order, as in `1 2 4 16 8`, can also do.

**Don't use markers that count, such as `1 2 3 4`.** They're accepted, but data that counts imitates them, as a clock or a subframe's number does, and nothing is framed while it does. With the markers 1 to 64, one word that holds the seconds of the minute costs a whole flawless recording, and its map says `start ambiguous`.

For 2 to 64 markers in 16-bit words, take as many as you need from the start of this list, row by row, and put them on the one `markers` line. They follow no pattern, so a count doesn't run through them.

    0x91b7 0x7311 0xa6ce 0xcd44 0x1a2b 0x75a8 0x6a8a 0x8e73
    0xa46d 0x552b 0xab99 0x4da9 0x966b 0xaa2c 0xc69d 0xd92a
    0xa5ac 0xe8e5 0x6239 0x6d14 0x9cc9 0x3ac7 0x2d5d 0xee52
    0x154e 0x4b63 0x7467 0xeacc 0x334d 0xac95 0x56ce 0xaca9
    0x2b71 0xd754 0x4a8d 0xe323 0x8d19 0x14ed 0xe592 0xca35
    0x9638 0x1a53 0x8cda 0xe9d4 0x3716 0xc725 0xa4ba 0x3a38
    0x8b52 0x66da 0xbaaa 0xc71a 0xd251 0x1b5c 0x8d8e 0x2366
    0x46e3 0x16d8 0x39c9 0xa745 0x65b1 0x4ba4 0xd5d8 0xb96c

### Counters and slow measurements
A layout may have one `counter` line, right after `markers`.

    counter 1 from 7[3:0]

    measure weight kg
      sample 4 in 0,4 of 8 from 2 +5:2

The counter has one subframe, and pieces as a sample has, but with no `+`. They make an unsigned number of 2 to 16 bits, none used twice. It goes up by one each frame and wraps to 0, and once around is its *cycle*. It numbers its whole frame, from subframe 1.

`in 0,4 of 8` gives a value only in frames whose counter, divided by 8, leaves 0 or 4. The *period* after `of` is 2, 4, 8, 16, 32 or 64, and no longer than the cycle. The listed frames are all different, and less than the period. Such a sample's pieces may lie less than a period on, up to `+63`. A measurement may mix periods and ordinary samples.

**With a counter, don't use markers that differ in only a bit or two.** The counter's bits aren't steady, so they can complete a second rhythm in some frames. With `markers 1 2` in 16-bit words and `counter 1 from 3[3:0]`, that happens so often that other data of all 4s never locks. A new layout is refused with `this counter can imitate the markers` just when some flawless stream, steady apart from its counter, would never lock.

### Correcting a layout
Save the correction under a new name, and use it in a `REREAD` of any recording, open or closed. The values come from the stretches that the recording has already framed, with its times. Names, the order of ties and holding back go by the named layout. The recording itself doesn't change.

The reply is `ERR mismatch` in two cases, whatever names are asked for:
- **The layout describes another stream.** Its `word_bits`, `subframe_words`, `bits_per_second` or `markers` differ from the recording's, if only in the markers' order.
- **The layout has a counter that isn't the recording's, or its lowest bits.** They have to be the same sent bits in the same order, however they're written. So a recording with `counter 1 from 7[3:0]` can be read with `counter 1 from 7[3:2] 7[1:0]`, with `counter 1 from 7[1:0]` or with no counter, but not with `counter 1 from 7[7:0]`. One with no counter can only be read with none. A `REREAD` can't add, move or widen a counter, since the old bits aren't framed again.

A request with several mistakes gets the first of `ERR args`, `ERR missing recording`, `ERR missing layout`, `ERR mismatch` and `ERR missing measurement`.

## How it decides
- **A lock** takes markers in the layout's order, exactly one subframe apart: at least six, and at least 64 bits of them.
- **A second rhythm** takes two markers fewer, and may begin before the lock's or end after them. If it has a marker between the lock's, the lock is refused, since one of the two must be data. There's then no lock for 16 subframes, in case it's the real markers that stop. If a second rhythm seems to be beginning, the bits stay pending until that's known.
- **A subframe is framed** if the marker before its own, its own and the next two are all in place, and no second rhythm as long as a lock begins in the next subframe. Otherwise the search starts again. If such a rhythm seems to be beginning, the subframe stays pending for up to a lock's length more. Framed subframes with no gap between them make a *run*, and a value's pieces all come from one run.
- **Across a gap,** time moves on by whole subframes: the number that fits the markers' order and is nearest to the gap's length, or the larger on a tie. It may be negative, as when a bench sends a few subframes again. Subframes whose time would come before the end of the last run are then skipped, as part of that gap, though the lock is held through them.

With a counter, the search and `locked` still follow the markers alone, but less is framed:
- **Counters vouch for subframes.** Within one of the runs above, three or more counters in a row, each one up on the last, vouch for the subframes strictly between the first counter's and the last's. Only those are framed, and they make the runs that values come from. A subframe stays pending while later counters could still vouch for it.
- **Across a gap,** the number of subframes has to fit the counter too. It's never negative, so nothing is skipped as a repeat. Until the first framed subframe, every bit counts as time.

## Limits
A layout has no check word, so these can't be helped:
- **A slip that leaves every marker in place isn't seen,** and a value may be put together across it. That's so for three bits dropped and three added within one subframe, the loss of whole frames if there's no counter, or two slips that cancel out around a marker that data passes for. If data passes for the two markers just before a slip or just after it, the slip is missed when the real ones take more than a subframe to resume, or there's other damage within a lock's length. Short words suffer most: with 8-bit markers 0xa5 and 0x5a, and a slip in every ten subframes, about one slip in 10,000 gives a wrong value.
- **A gap that gains half a frame or more, or loses more than half,** may shift later times by whole frames. A loss may then be taken for a repeat, so that up to half a frame of good subframes is skipped too. A repeat that long may be taken for a loss, so that its samples are listed twice. With a counter, it takes half a cycle, and times shift by whole cycles. That counts all of a gap's slips together, and slips are in one gap unless counters vouch for something between them.
- **A whole cycle that's lost can't be seen,** and nor can several. Later times are then early, and a value may be put together across the loss.
- **A counter that restarts or goes back looks like a dropout,** and can make later times late by up to a cycle. Three counters in a row that are damaged so that they still count up are believed, which can shift times and give values from the wrong frames.
- **An imitation of the markers can get the lock** once it has run alone for 16 subframes, since ruined markers look the same as an imitation that has ended. It can also get it where it or the search begins, if two or more of the next few real markers are damaged. It keeps the lock only until the real markers run for a lock's length again.

There are also these costs:
- A slip costs about three subframes, or about twenty if data makes its two sides overlap as two rhythms. Every recording loses its first subframe and its last two, or a few more if its last bits could be the start of a second rhythm.
- With a counter, a slip costs everything from the counter before those subframes to the one after, with both of theirs. That's one or two frames and a subframe, or up to three frames with two markers. A damaged counter costs two frames and a subframe, and each end of a recording loses up to a frame more. Nothing is read from a stretch with fewer than three counters, and a value may stay pending for up to two frames longer.
- A recording's time can't pass 2^56 bits' worth, and a feed that would take it there ends with no `OK`. That takes hundreds of gigabytes in which a 16-bit counter keeps going back.
- Checking a counter whose bits can imitate the markers in many ways has no time limit, and its `LAYOUT` waits for that. The slowest that's known takes about 16 seconds. Such checks take short turns on the spare cores, so other connections' requests and feeds go on.
- A `READ` or `REREAD` of the largest layouts takes about 25 MB. If memory is short, its connection is reset before the `OK`.

## What's proved
The proofs go from a recording's bytes to the runs, values and gaps that are made from them. They don't cover saving and fetching those, or the text of a reply. Bytes are taken in a chunk at a time, and what's proved is each chunk's step, given what the last one left.

**Locks**
- A word is read from the right bits of the bytes.
- A run begins only at a lock, as described above. Data of any kind gets no lock beside the bench's own markers if they're unbroken, or if just one of them is damaged. Nor does it at a slip, if the real markers resume within a lock's length, and those on each side are enough for a second rhythm. Other damage, and slips in a recording's first subframes, are only tested.
- The search passes over no lock that the rules above allow. Once enough bits have come, real markers make a lock, unless four markers in a row can also be read out of step with them, from the data or from the markers' own shifted bits.
- If a layout passes the checks for a new one, any 12 flawless subframes in a row that have the same data, in any counter's bits too, hold a lock (up to 18, with words of 10 bits or fewer). A search takes it, unless a second rhythm came in the 16 subframes before.
- A lock is kept for as long as its markers are in place and no second rhythm as long as a lock appears.
- Once a lock's markers have come, the search waits only while a second rhythm may be beginning, and not once one is complete.
- Whether the search finds a lock or a second rhythm at a position doesn't depend on how the bytes were cut up. For whole replies, that's only tested.

**Values**
- Each framed subframe has its four markers in place, and a run has no skipped bit inside it. A value is built only from bits of one run.
- Whatever the data is, a subframe isn't framed if a slip in it puts the real markers out of step. They have to resume within it or the next, and then run for one marker more than a lock takes, or to the last bit received.
- A value is its sample's pieces, in the layout's order, converted exactly to its unit, and it has the time of its first bit. In the subframes that are read, every sample that lies wholly in the run gives a value, and a slow one does so just in the frames that it lists, as the run numbers them. A run's values are in time order.
- A run never begins earlier in time than the last one ended. It begins at its true time, measured from that one, if the gap between them gained or lost less than half a frame. With no counter, that holds for a repeat too, and just the subframes from before the end of that run are left out. With a counter, it's half a cycle, given that both runs have their true frame numbers. **With a counter, this doesn't hold if the bench goes back,** and sends again subframes that were already framed. Later times can then be late by a cycle.
- Bits that are sent at different moments get different times, even when rounded to nanoseconds.

**Counters**
- Only subframes that counters vouch for are framed, and they take their frame numbers from those counters. That all such subframes get framed is only tested.
- One damaged counter gives no frame the wrong number, if no frames were lost around it. No run spans a loss of whole frames between two undamaged counters, if it's less than a cycle. **The two together can go unseen:** a damaged counter next to a dropout may hide where it was, and up to a frame of wrong values is then read. A dropout in the middle of a counter's own bits is only tested.

**Reading again**
- The check for `ERR mismatch` passes a layout only if its first four settings are the recording's. It passes a counter only if the recording has one that's at least as wide, and the two pick the same frames of its cycle and of every shorter period, whatever bits are sent. With those four settings the same, it always passes the recording's own counter, and a layout with none. That it passes the lowest bits of the counter is only tested.
- `READ` and `REREAD` make no change to the store.

**Counts and the map**
- Framed, skipped and pending bits always add up to the bits received. The first two counts never fall. Fewer than 9 subframes are pending (13, with words of 10 bits or fewer), or up to two frames more with a counter.
- With no counter, the framed count grows by just the bits that are added to runs. With one, that's left to the store's check below.
- Each received bit is in exactly one gap or one run. The map's pending bits add up to the pending count, and the rest to the skipped count. This relies on the check of `GAPS` below.

## What's checked as it runs
- On every change, the store checks that saved bits, runs and layouts are never rewritten, and that the counts of received and framed bits match what's saved.
- Every feed checks that the last run, or with a counter the counters, are taken up where they were left, in step with the markers.
- Every `GAPS` checks that the saved runs are in order, end with the recording's last run and add up to its framed count. If they don't, the connection ends with no `OK`.

## What's only tested
- Parsing layouts and requests, and printing numbers. That includes refusing a sample with no piece in its own subframe, which the proof of time order relies on, and a slow sample with no counter or a period longer than the cycle, which the proof about `ERR mismatch` does.
- That markers are refused as out of step only if steady data could make a second rhythm, and which layouts count as new.
- That the recommended markers are accepted, and keep their lock beside data that counts.
- That a counter is refused just when it could stop every lock. So with a counter, it's only tested that a flawless stream locks.
- Which values a `READ` or `REREAD` lists: its names and range of time, what's held back, the order of ties, and that none comes twice.
- That a `REREAD` checks the layout that it reads with, the order of its errors, and that it equals `READ` with the recording's own layout.
- The map's times and causes.
- That checking a layout holds up no other connection, which test/checking.py tries on the built program.
- Saving and fetching bits and runs, and surviving crashes.

After each chunk of a feed, the tests compare the replies to `STATUS`, `GAPS`, `READ` and `REREAD` with a plain model's, on random layouts with slips, repeats, flipped bits and imitated markers, and with damaged counters and lost or repeated frames. test/sizes.py runs the built program on long streams, a counted day and the largest layouts.
