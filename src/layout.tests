const header = "word_bits 12\nsubframe_words 8\nbits_per_second 96\n"

fn mistake_in(text: Str) -> Text {
  _ = parse(text) catch e { return "{e.line}: {e.reason}" }
  "none"
}

test "a layout gives its rhythm, whatever its comments and spacing" {
  layout = parse("# A bench.\r\n{header}\n  markers 0x247\t1464  # two subframes\n")
  expect layout.rhythm
    == Rhythm { word_bits: 12, subframe_words: 8, bits_per_second: 96, markers: [0x247, 0x5b8] }
}

test "a mistake in the rhythm is reported with its line" {
  for (text, mistake) in [
    ("", "1: a layout begins with word_bits, subframe_words, bits_per_second and markers"),
    ("word_bits 7\na\nb\nc", "1: a word has 8 to 32 bits"),
    ("word_bits 8\n\nwords 4\nb\nc", "3: expected subframe_words and a number"),
    ("word_bits 8\nsubframe_words 1\nb\nc", "2: a subframe has 2 to 8192 words"),
    (
      "word_bits 8\nsubframe_words 2\nbits_per_second 0\nc",
      "3: the rate is 1 to 1000000000 bits a second",
    ),
  ] {
    expect mistake_in(text) == mistake
  }
}

test "markers that couldn't keep a lock honest are refused" {
  for (markers, reason) in [
    ("0x247", "give 2 to 64 markers"),
    ("0x247 583", "each subframe needs its own marker"),
    ("0x247 4096", "marker 4096 doesn't fit in a word"),
    ("0x247 -1", "a marker has to be a number"),
    ("0x247 0xaaa", "marker 0xaaa repeats itself, so it could hide a small slip"),
  ] {
    expect mistake_in("{header}markers {markers}") == "4: {reason}"
  }
}
