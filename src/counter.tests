import ./layout

fn counter_of(text: Str) -> Counter {
  header = "word_bits 12\nsubframe_words 8\nbits_per_second 96\nmarkers 0x247 0x5b8 0xa47 0xdb8"
  layout.parse("{header}\ncounter {text}").counter else panic("the layout has a counter")
}

test "counters agree for as long a period as their lowest bits are shared" {
  own = counter_of("1 from 7[3:0]")
  for (text, longest) in [
    ("1 from 7[3:0]", 64),
    ("1 from 7[3] 7[2:1] 7[0]", 64),
    ("1 from 7", 16),
    ("1 from 7[2:0]", 8),
    ("1 from 6[3:2] 7[1:0]", 4),
    ("1 from 7[1] 7[3:2] 7[0]", 2),
    ("1 from 7[3:1]", 1),
    ("1 from 7[1:0] 7[3:2]", 1),
    ("1 from 6[3:0]", 1),
    ("2 from 7[3:0]", 1),
  ] {
    other = counter_of(text)
    for period in [1, 2, 4, 8, 16, 32, 64] {
      expect own.agrees_with(other, period) == (period <= longest)
      expect other.agrees_with(own, period) == (period <= longest)
    }
  }
}
