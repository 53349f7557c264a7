# Finding the Recorder's Rhythm

A TCP collector for flight recorder benches. It finds the repeating frames in a raw bit stream, confirms the lock and regains it after dropped or added bits. Readers get each measurement in real units with its own sampling time, and a map of the stretches that couldn't be trusted. Everything is kept on disk. There's no sign-in, so listen only where you trust every caller.

    stet build
    tmp/main --listen 127.0.0.1:9000 --data data

In another terminal, `python3 demo/bench.py 127.0.0.1 9000` plays a bench that slips twice, and then a reader. This is part of what it prints:

    > STATUS flight1
    OK locked layout=climb bytes=720 framed=4896 skipped=672 pending=192
    > GAPS flight1
    0 1 0 96 start
    19 22 1824 2109 slip=-3
    39 42 3741 4032 slip=3
    58 60 5568 5760 pending
    OK 4
    > READ flight1 altitude 15 26
    15.958333333 altitude 1100 ft
    17.958333333 altitude 1180 ft
    23.958333333 altitude 1420 ft
    25.958333333 altitude 1500 ft
    OK 4

## The protocol
A request is a line of words. Its reply ends with a line that begins with `OK` or `ERR` (src/rejection.stet explains the reasons). A name is 1 to 64 letters, digits, `_` and `-`.

| Request | What it does |
|-|-|
| `LAYOUT name` | Saves the lines that follow, up to `END`, as a layout. |
| `OPEN recording layout` | Begins a recording. |
| `FEED recording offset` | Records the rest of the connection as raw bytes, highest bit first. `offset` is how many bytes the recording already has. When the bench closes its sending side, it gets `OK bytes`, and they're all on disk. After a lost connection, resume from the `bytes` in `STATUS`, or from `ERR offset bytes`. |
| `CLOSE recording` | Ends a recording, so that its pending bits become skipped. Replies as `STATUS` does. |
| `STATUS recording` | Gives `searching`, `locked` or `closed`, the bytes saved, and the bits framed, skipped and pending. |
| `READ recording names [from [to]]` | Lists `time name value unit` in time order, from `from` up to but not including `to`. `names` is `*` or a list such as `load,altitude`. |
| `GAPS recording` | Lists `from to first_bit end_bit cause` for each stretch that isn't framed. The cause is `start`, `slip=` and the bits gained or lost, `end` or `pending`. `ambiguous` follows if two rhythms fitted there. |

Times are seconds since the recording's first bit. A value's time is when the first of its bits was sent.

## Layouts
demo/climb.layout is a whole one. The first four lines come in this order, and `#` begins a comment.

    word_bits 12                       # 8 to 32
    subframe_words 8                   # 2 to 8192, counting the marker, which is word 1
    bits_per_second 96                 # 1 to 1000000000
    markers 0x247 0x5b8 0xa47 0xdb8    # one for each of a frame's 2 to 64 subframes

    measure altitude ft signed scale 0.5 offset -1000
      sample 2,4 from 8[3:0] +1:4

`signed` (two's complement), `scale` and `offset` are optional. A value is exactly `count × scale + offset`. Each `sample` line gives one value in each listed subframe, or in all for `*`, so more lines or subframes make a higher rate. Its pieces are listed most significant first, and add up to at most 32 bits. `8[3:0]` is the lowest four bits of word 8, `5[0]` is one bit, and `+1:4` is all of word 4 in the next subframe.

## How it decides
- **A lock** takes markers in the layout's order, exactly one subframe apart: at least four, and at least 64 bits of them. It's refused if a second rhythm has a marker between them, since one of the two must be data. A second rhythm takes two markers fewer than a lock, and may begin before the lock or end after it. If one seems to be beginning, the bits stay pending until that's known. After a refusal there's no lock for 16 subframes, in case it's the real markers that have stopped.
- **A subframe is framed** if the marker before its own, its own and the next two are all in place. Otherwise the search starts again. Framed subframes with no gap between them make a *run*, and a value's pieces all come from one run.
- **Across a gap,** time moves on by whole subframes: the number that fits the markers' order and is nearest to the gap's length.

Markers can't show a slip that leaves them all in place, such as three bits dropped and three added within one subframe. NOTES.md has that and the other open questions.

## What's proved
- A run begins only at a lock, as described above. While the bench's own markers run unbroken for as long as a lock takes, no data of any kind gets a lock between the first two of them.
- Each framed subframe has its four markers in place, and a run has no skipped bit inside it. A value is built only from bits of one run.
- Framed, skipped and pending bits always add up to the bits received. The first two counts never fall, and fewer bits are pending than it takes to decide on a lock.
- A run never begins earlier in time than the last one ended. It begins at its true time, measured from that one, if the gap between them gained or lost less than half a frame.
- Bits that are sent at different moments get different times, even when rounded to nanoseconds.

The store checks on every change that saved bits, runs and layouts are never rewritten, and that the counts of received and framed bits match what's saved.

The rest is only tested. That includes reading a word out of the bytes, which the proofs rely on, that the lock is regained, parsing layouts, the values and times that readers get, the map, and surviving crashes. The tests compare the server with a plain model on random layouts and slips, and test/sizes.py runs the built program on long streams and the largest layout.
