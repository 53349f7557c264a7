# Notes

## Open questions about the spec
- **What about a slip that leaves every marker in its place?** Three bits dropped and three added within one subframe, or the loss of exactly whole frames, can't be seen from markers, which are all that the spec's layouts have. Rule 2 can't hold there. A check word in each subframe would catch the first, and a frame counter the second, but the benches would have to send them.
- **How much good data may be given up to be sure?** One marker after a subframe could be there by chance, so a subframe is trusted only if two markers lead into it and two follow it. A slip then costs about three subframes, and every recording loses its first subframe and its last two.
- **Whose clock gives the sampling time?** A bench may send faster or slower than it records, so arrival time isn't used. Times are seconds since a recording's first bit, at the layout's bit rate.
- **Who may do what, and for how long is data kept?** The spec names no accounts and no removal, so anyone who can connect may do everything, and nothing is ever deleted.

## Rules that must always hold
1. A marker pattern that appears by chance in the data never gives me a lock.
2. No value that I read is put together from pieces on opposite sides of a slip.
3. Every bit that was received is counted once: as framed, skipped or still pending.
4. Each value has its own sampling time, and a slip doesn't shift the times after it.
5. What I read depends only on the bits, and not on how the network cut them up or when I asked.
6. Bits that the server has confirmed survive a crash, and none is recorded twice.
