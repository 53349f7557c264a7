# A subframe lasts a second, and four of them make a frame.
word_bits 12
subframe_words 8
bits_per_second 96
markers 0x247 0x5b8 0xa47 0xdb8

# Twice a second.
measure load g signed scale 0.0025
  sample * from 2
  sample * from 6

# Once a second, with its low bits sent before its high ones.
measure airspeed kt scale 0.125
  sample * from 5[11:8] 3[7:0]

# Every two seconds, split between two subframes.
measure altitude ft offset -1000
  sample 2,4 from 8[3:0] +1:4

# Once a frame.
measure gear_down flag
  sample 1 from 5[0]
