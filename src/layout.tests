import random
import ./bench { bits_of, header, rig, stream, window_of }
import ./tracker { Tracker }
import ./turns { Turns }

with Turns = turns.new()

// The rig's first three lines, for tests that write their own markers.
fn settings(word_bits: Int = 12) -> Text {
  header(Rhythm { ..rig, word_bits }).cut_text("markers").0
}

fn mistake_in(text: Str) -> Text {
  _ = parse(text) catch Mistake(e) { return "{e.line}: {e.reason}" }
  "none"
}

test "a layout gives its rhythm, whatever its comments and spacing" {
  layout = parse("# A bench.\r\n{settings()}\n  markers 0x247\t1464  # two subframes\n")
  expect layout.rhythm
    == Rhythm { word_bits: 12, subframe_words: 8, bits_per_second: 96, markers: [0x247, 0x5b8] }
}

test "a mistake in the rhythm is reported with its line" {
  for (text, mistake) in [
    ("", "1: a layout begins with word_bits, subframe_words, bits_per_second and markers"),
    ("word_bits 7\na\nb\nc", "1: a word has 8 to 32 bits"),
    ("word_bits 8\n\nwords 4\nb\nc", "3: expected subframe_words and a number"),
    ("word_bits 8\nsubframe_words 1\nb\nc", "2: a subframe has 2 to 8192 words"),
    (
      "word_bits 8\nsubframe_words 2\nbits_per_second 0\nc",
      "3: the rate is 1 to 1000000000 bits a second",
    ),
  ] {
    expect mistake_in(text) == mistake
  }
}

test "markers that couldn't keep a lock honest are refused" {
  for (markers, reason) in [
    ("0x247", "give 2 to 64 markers"),
    ("0x247 583", "each subframe needs its own marker"),
    ("0x247 4096", "marker 4096 doesn't fit in a word"),
    ("0x247 -1", "a marker has to be a number"),
    ("0x247 0xaaa", "marker 0xaaa repeats itself, so it could hide a small slip"),
  ] {
    expect mistake_in("{settings()}markers {markers}") == "4: {reason}"
  }
}

// Each marker after the first few is an earlier one, shifted, with the same bits shifted in. Some
// lists have a bit flipped, or are just too short for a second rhythm.
fn random_shifted_markers(edit rng: random.Rng) -> Rhythm {
  word_bits = [8, 9, 10, 11, 12, 16, 31, 32][rng.below(8)]
  shift = rng.between(1, [2, word_bits - 1][rng.below(2)])
  (fill, rest) = (rng.below(1 << shift), word_bits - shift)
  (is_left, step) = (rng.chance(0.5), rng.between(1, 7))
  var markers = List.filled_by(step, _ => rng.below(1 << word_bits))
  for i in 0..rng.between(3, 7) {
    marker = markers[i]
    markers.push(
      if is_left {
        ((marker % (1 << rest)) << shift) | fill
      } else {
        (fill << rest) | (marker >> shift)
      }
    )
  }

  if rng.chance(0.3) {
    markers[rng.below(markers.size)] ^= 1 << rng.below(word_bits)
  }

  if rng.chance(0.5) { markers.reverse() }
  first = rng.below(markers.size)
  Rhythm {
    word_bits,
    subframe_words: rng.between(2, 3),
    bits_per_second: 1,
    markers: markers[first..] + markers[..first],
  }
}

// Returns a flawless stream whose steady data does all that it can to spell this marker at
// `offset`.
fn steady_stream(rhythm: Rhythm, subframes: Int, marker: Int, offset: Int) -> List<Bool> {
  (size, width) = (rhythm.word_bits * rhythm.subframe_words, rhythm.word_bits)
  var bits = stream(rhythm, subframes, (_, _) => 0)
  for i, bit in bits_of(marker, width) {
    place = (offset + i) % size
    if place < width { continue }
    for at in place..bits.size by size { bits[at] = bit }
  }

  bits
}

// Tries every offset and every first marker, with the length of a second rhythm from README.md.
fn can_hold_second_rhythm(rhythm: Rhythm) -> Bool {
  (size, width, markers) =
    (rhythm.word_bits * rhythm.subframe_words, rhythm.word_bits, rhythm.markers)
  length = max(6, 64.ceil_div(width)) - 2
  wanted = markers.map(marker => bits_of(marker, width))
  for phase, marker in markers {
    for offset in 1..size {
      bits = steady_stream(rhythm, markers.size + length, marker, offset)
      for first in offset..markers.size * size by size {
        var count = 0
        while count < length
            and bits[first + count * size..][..width] == wanted[(phase + count) % markers.size] {
          count += 1
        }

        if count == length { return true }
      }
    }
  }

  false
}

const out_of_step = "4: these markers can be read out of step, so steady data could stop a lock"

test "markers are refused just when steady data could hold a second rhythm, and otherwise lock" (
  seed: u32,
) {
  var rng = random.new(seed)
  for _ in 0..10 {
    drawn = random_shifted_markers(edit rng)
    (width, markers) = (drawn.word_bits, drawn.markers)
    mistake = mistake_in(header(drawn))

    if Set.of(markers).size < markers.size
        or markers.any(marker => hides_small_slips(marker, width)) {
      expect mistake.ends_with("its own marker") or mistake.ends_with("hide a small slip")
    } else if can_hold_second_rhythm(drawn) {
      expect mistake == out_of_step
    } else {
      expect mistake == "none"
      size = drawn.subframe_bits()
      bits = steady_stream(drawn, 24, markers[rng.below(markers.size)], rng.below(size))
      var tracker = Tracker(drawn)
      _ = tracker.receive(window_of(bits))
      expect tracker.mode is :locked and tracker.skipped == size
    }
  }
}

// A word that counts up or down by `step`, once in `pace` subframes, and wraps at `limit`.
data Ramp { first: Int, step: Int, pace: Int, limit: Int, shift: Int }

fn random_ramp(edit rng: random.Rng) -> Ramp {
  Ramp {
    first: [0, 1, rng.below(1 << 16)][rng.below(3)],
    step: [0, 1, 1, -1, rng.between(-1_000, 1_000)][rng.below(5)],
    pace: [1, 1, 1, 2, 4][rng.below(5)],
    limit: [rng.between(2, 64), 60, 1 << 16][rng.below(3)],
    shift: [0, rng.below(16)][rng.below(2)],
  }
}

fn Ramp.word_in(self, subframe: Int) -> Int {
  ((@first + @step * (subframe / @pace)).floor_mod(@limit) << @shift) % (1 << 16)
}

test "any number of the recommended markers is accepted, and no data that counts breaks its lock" (
  seed: u32,
) {
  var rng = random.new(seed)
  for count in 2..=64 {
    markers = bench.recommended_markers(count)
    rhythm = parse(header(Rhythm { ..rig, word_bits: 16, markers })).rhythm
    ramps = List.filled_by(9, _ => random_ramp(edit rng))
    var tracker = Tracker(rhythm)
    _ = tracker.receive(
      window_of(stream(rhythm, 80, (subframe, word) => ramps[word].word_in(subframe)))
    )
    expect tracker.mode is :locked and tracker.skipped == rhythm.subframe_bits()
  }
}

test "the other mistakes on a markers line come first, and those on later lines don't" {
  many = List.filled_by(60, i => "{0x8000 + 2 * i}").join(" ")
  for (rest, mistake) in [
    (" 16", "4: each subframe needs its own marker"),
    (" 0xaaaa", "4: marker 0xaaaa repeats itself, so it could hide a small slip"),
    (" {many}", "4: give 2 to 64 markers"),
    ("\nmeasure a", out_of_step),
  ] {
    expect mistake_in("{settings(16)}markers 1 2 4 8 16{rest}") == mistake
  }
}

fn measurement_in(text: Str) -> Measurement {
  parse("{header(rig)}{text}").measurements.values()[0]
}

test "a sample's pieces can lie in any order, and in later subframes" {
  measurement = measurement_in("measure height ft\n sample 2,4 from +1:2[3:0] 8 3[11]")
  pieces: List<Piece> = [
    Piece { start: 116, width: 4 },
    Piece { start: 84, width: 12 },
    Piece { start: 24, width: 1 },
  ]
  expect measurement.samples == [Sample { phase: 1, pieces }, Sample { phase: 3, pieces }]
  expect measurement.width == 17 and measurement.samples[0].first_bit() == 24
}

test "a count is converted to real units exactly" {
  for (options, raw, value) in [
    ("", 4095, "4095"),
    ("signed", 4095, "-1"),
    ("signed", 2048, "-2048"),
    ("signed", 2047, "2047"),
    ("scale 0.1", 3, "0.3"),
    ("signed scale -0.25 offset -1000", 4094, "-999.5"),
  ] {
    measurement = measurement_in("measure a °C {options}\n sample * from 2")
    expect amounts.format(measurement.value_of(raw)) == value
  }
}

// The number after an option, if the option is there.
fn number_after(option: Str, words: [Str]) -> i128? {
  at = try words.find(option)
  amounts.parse(words.get(at + 1) else "") else panic("{option} has no number in {words}")
}

test "whichever words are left out of a measure line, it's refused or its options all take effect" {
  name = each("pitch", "signed", "scale", "offset")
  var words = List<Str>()
  for word in ["deg", "signed", "scale", "0.5", "offset", "-10"] {
    if each(true, false) { words.push(word) }
  }

  measurement = measurement_in("measure {name} {words.join(" ")}\nsample 1 from 2") catch _ {
    expect words != ["deg", "signed", "scale", "0.5", "offset", "-10"]
    return
  }

  expect measurement.is_signed == words.has("signed")
  expect measurement.scale == (number_after("scale", words) else amounts.one)
  expect measurement.offset == (number_after("offset", words) else 0)
}

const odd_unit = "the unit has an odd space, a hidden character or bytes that aren't UTF-8"

// README.md's list, from first to last.
const odd_ranges: List<(Int, Int)> = [
  (0xa0, 0xa0),
  (0xad, 0xad),
  (0x1680, 0x1680),
  (0x180e, 0x180e),
  (0x2000, 0x200f),
  (0x2028, 0x202f),
  (0x205f, 0x206f),
  (0x3000, 0x3000),
  (0xfeff, 0xfeff),
  (0xfffd, 0xfffd),
]

fn odd_characters() -> List<Char> {
  odd_ranges.flat_map(((first, last)) => {
    List.filled_by(last - first + 1, i => Char.of(u32(first + i)) else panic("it's a character"))
  })
}

test "wherever an odd character is pasted into a layout, it's refused or means what it did" {
  text = "{header(rig)}counter 1 from 7\nmeasure a deg signed scale 0.5 offset 1 # b\nsample 1 in 0 of 2 from 2"
  meant = parse(text)
  for odd in odd_characters() {
    for at in 0..=text.size {
      // It goes before a character, or in place of a space.
      for rest in [text[at..], text[at..].trim_prefix(" ")] {
        pasted = parse("{text[..at]}{odd}{rest}") catch _ { continue }
        expect pasted == meant
      }
    }
  }
}

test "the other mistakes on a measure line come before an odd unit, and a later measurement's don't" {
  good = "sample 1 from 2\n"
  for (text, mistake) in [
    ("measure a,b m\u{a0}\n{good}", "5: a name is 1 to 64 letters, digits, _ and -"),
    ("measure a m\u{a0}scale 2\n{good}", "5: expected signed, scale and offset, in that order"),
    ("measure a m\u{a0} scale 1000000001\n{good}", "5: the scale is at most 1000000000"),
    ("measure a m\u{a0}", "5: a sample line has to follow"),
    ("measure a m\u{a0}\n{good}sample 2 from 2[0]", "5: its samples differ in width"),
    ("measure a m\u{a0}\n{good}{good}", "5: its samples use a bit twice"),
    ("measure a m\n{good}measure a m\u{a0}\n{good}", "7: that name is taken"),
    ("measure a m\u{a0}\n{good}measure b", "5: {odd_unit}"),
  ] {
    expect mistake_in("{header(rig)}{text}") == mistake
  }
}

test "a unit may have any other character that can be printed" {
  odd = Set.of(odd_characters())
  for code in 0x80..0x1_1000 {
    character = Char.of(u32(code)) else continue
    expect mistake_in("{header(rig)}measure a m{character}\nsample 1 from 2")
      == if character.is_unsafe_to_print() {
        "5: a unit is at most 64 bytes that can be printed"
      } else if odd.has(character) {
        "5: {odd_unit}"
      } else {
        "none"
      }
  }
}

test "the largest count, scale and offset fit together" {
  measurement = measurement_in(
    "measure a m scale 1000000000 offset 999999999999999999\n sample 1 from 2 3 4[7:0]"
  )
  expect amounts.format(measurement.value_of(0xffff_ffff)) == "5294967294999999999"
}

test "a mistake in a measurement is reported with its line" {
  for (text, mistake) in [
    ("sample 1 from 2", "5: expected measure"),
    ("measure a", "5: expected a name and a unit"),
    ("measure a,b m", "5: a name is 1 to 64 letters, digits, _ and -"),
    ("measure a m\u{1b}", "5: a unit is at most 64 bytes that can be printed"),
    ("measure a m", "5: a sample line has to follow"),
    ("measure a m scale 1e3", "5: the scale has to be a decimal number"),
    ("measure a m scale 1000000001", "5: the scale is at most 1000000000"),
    ("measure a m offset x", "5: the offset has to be a decimal number"),
    ("measure a m offset 1 scale 2", "5: expected signed, scale and offset, in that order"),
    ("measure a m\nsample 1 2", "6: expected sample SUBFRAMES from PIECES"),
    (
      "measure a m\nsample 5 from 2",
      "6: the subframes are * or a list such as 1,3, each at most 4",
    ),
    ("measure a m\nsample 1 from +1:2", "6: a sample needs a piece in its own subframe"),
    ("measure a m\nsample 1 from 2 3 4", "5: a sample has at most 32 bits"),
    ("measure a m\nsample 1 from 2\nsample 2 from 2[0]", "5: its samples differ in width"),
    ("measure a m\nsample 1 from 2[5:0] 2[11:5]", "5: its samples use a bit twice"),
    ("measure a m\nsample 1,4 from 2 +1:2", "5: its samples use a bit twice"),
    ("measure a m\nsample 1 from 2\nmeasure a m\nsample 1 from 3", "7: that name is taken"),
  ] {
    expect mistake_in("{header(rig)}{text}") == mistake
  }
}

test "a piece has to lie in a data word, less than a frame on" {
  piece = each("1", "9", "2[12]", "2[0:1]", "2[3", "2[]", "+4:2", "+1", "-1:2", "x")
  expect mistake_in("{header(rig)}measure a m\nsample 1 from 3 {piece}")
    == "6: piece 2 isn't some bits of a data word"
}

test "a counter has one subframe and some pieces, which measurements may share" {
  layout = parse("{header(rig)}counter 3 from 7[3:0] 2\nmeasure number frames\nsample 3 from 7")
  pieces: List<Piece> = [Piece { start: 80, width: 4 }, Piece { start: 12, width: 12 }]
  expect layout.counter == Counter { phase: 2, pieces, width: 16 }
  expect parse("{header(rig)}counter 1 from 7[1:0]").counter?.cycle() == 4
  expect parse(header(rig)).counter is none
}

test "a mistake in a counter is reported with its line" {
  for (text, mistake) in [
    ("counter 1 from 7[0]", "5: a counter has 2 to 16 bits"),
    ("counter 1 from 6 7", "5: a counter has 2 to 16 bits"),
    ("counter 1 from 6 7[4:0]", "5: a counter has 2 to 16 bits"),
    ("counter 5 from 7", "5: a counter is in one subframe, from 1 to 4"),
    ("counter 1,3 from 7", "5: a counter is in one subframe, from 1 to 4"),
    ("counter * from 7", "5: a counter is in one subframe, from 1 to 4"),
    ("counter 1 from +1:7", "5: a counter's pieces are all in its own subframe, with no +"),
    ("counter 1 from +0:7", "5: a counter's pieces are all in its own subframe, with no +"),
    ("counter 1 from 7[3:0] 7[0]", "5: the counter uses a bit twice"),
    ("counter 1 from 1", "5: piece 1 isn't some bits of a data word"),
    ("counter 1 from", "5: expected counter SUBFRAME from PIECES"),
    ("counter 1 from 7\ncounter 2 from 7", "6: a layout may have one counter, right after markers"),
    (
      "measure a m\nsample 1 from 2\ncounter 1 from 7",
      "7: a layout may have one counter, right after markers",
    ),
  ] {
    expect mistake_in("{header(rig)}{text}") == mistake
  }
}

const counted =
  "{header(rig)}counter 1 from 7[3:0]\nmeasure clock s\nsample 3 from 2\nmeasure fuel kg\n"

test "a mistake in a slow sample is reported with its line" {
  bad_frames = "the frames are a list such as 0,1, all different and less than 4"
  for (sample, reason) in [
    ("2 in 4 of 4 from 2", bad_frames),
    ("2 in 1,1 of 4 from 2", bad_frames),
    ("2 in * of 4 from 2", bad_frames),
    ("2 in 1 of 3 from 2", "a period is 2, 4, 8, 16, 32 or 64"),
    ("2 in 0 of 1 from 2", "a period is 2, 4, 8, 16, 32 or 64"),
    ("2 in 1 of 128 from 2", "a period is 2, 4, 8, 16, 32 or 64"),
    ("2 in 1 of 32 from 2", "the period is longer than the counter's cycle of 16 frames"),
    ("2 in 1 of 4 from 2 +16:3", "piece 2 is more than 15 subframes on"),
    ("2 from 2 +4:3", "piece 2 is more than 3 subframes on"),
    ("2 from x +4", "piece 2 is more than 3 subframes on"),
    ("2 from 2 +4[0]", "piece 2 isn't some bits of a data word"),
    ("2 in 1 of 4 from 2 +1:9", "piece 2 isn't some bits of a data word"),
    ("2 in 1 of 4 from +4:2", "a sample needs a piece in its own subframe"),
    ("2 in 1 from 2", "expected sample SUBFRAMES in FRAMES of PERIOD from PIECES"),
  ] {
    expect mistake_in("{counted}sample {sample}") == "9: {reason}"
  }

  expect mistake_in("{counted.replace("counter 1 from 7[3:0]\n", "")}sample 2 in 1 of 4 from 2")
    == "8: a period needs a counter"
}

test "a slow sample's pieces lie less than a period on, and at most 63 subframes" {
  longer = counted.replace("7[3:0]", "7")
  expect mistake_in("{counted}sample 2 in 1 of 4 from 2 +15:3") == "none"
  expect mistake_in("{longer}sample 2 in 63 of 64 from 2 +63:3") == "none"
  expect mistake_in("{longer}sample 2 in 63 of 64 from 2 +64:3")
    == "9: piece 2 is more than 63 subframes on"
}

test "samples may use the same word in different frames, but never the same sent bit" {
  for (first, second, is_reused) in [
    ("2 in 1 of 4 from 2", "2 in 2 of 8 from 2", false),
    ("2 in 1 of 4 from 2", "2 in 5 of 8 from 2", true),
    ("2 in 1 of 4 from 2", "2 from 2", true),
    ("2 in 1 of 4 from 2", "2 from 3", false),
    ("4 in 3 of 4 from 3 +1:2", "1 in 3 of 4 from 4 2", false),
    ("4 in 3 of 4 from 3 +1:2", "1 in 12 of 16 from 4 2", true),
    ("2 in 0,2 of 4 from 2 +4:2", "3 from 2 3", false),
    ("2 in 0,1 of 4 from 2 +4:2", "3 from 2 3", true),
  ] {
    expect mistake_in("{counted}sample {first}\nsample {second}")
      == if is_reused { "8: its samples use a bit twice" } else { "none" }
  }
}

test "toward the limit on pieces, a line counts once for each frame that it lists" {
  // Each of these has 4 subframes, 50 frames and 20 pieces.
  frames = List.filled_by(50, i => "{i}").join(",")
  pieces = List.filled_by(20, i => "{2 + i / 10}[{i % 10}]").join(" ")
  measures = List.filled_by(25, i => "measure m{i} u\nsample * in {frames} of 64 from {pieces}\n")
  full = "{header(rig)}counter 1 from 7\n{measures.join("")}"
  expect mistake_in(full) == "none"
  expect mistake_in("{full}measure last u\nsample 1 in 0 of 2 from 2")
    == "57: a frame has at most 100000 pieces"
}
