// A slow, plain collector, written from README.md, which sees a whole closed recording at once. It
// calls nothing of the real one's. Its layouts run at one bit a second, so a time is a whole
// number.
import random
import ./rhythm { Rhythm }

data Part { later: Int, word: Int, high: Int, low: Int }
data Signal { subframes: List<Int>, parts: List<Part>, scale: Int, is_signed: Bool }
pub data Design { rhythm: Rhythm, signals: List<Signal> }

// A framed subframe. Those with the same `run` have no gap between them.
data Framed { at: Int, time: Int, phase: Int, run: Int }

pub fn random_design(edit rng: random.Rng) -> Design {
  word_bits = [8, 9, 12, 16, 31, 32][rng.below(6)]
  words = 3 + rng.below(4)

  // A 1 followed by zeros, with a small number at the end, can't hide a slip.
  markers = List.filled_by(2 + rng.below(3), i => (1 << (word_bits - 1)) + 2 * i)
  var signals = List<Signal>()
  for _ in 0..3 {
    var parts = List<Part>()
    for index, word in rng.sample(List.filled_by(words - 1, i => i + 2), 1 + rng.below(2)) {
      low = rng.below(word_bits)
      high = low + rng.below(min(word_bits - low, 16))
      parts.push(Part {
        later: if index == 0 { 0 } else { rng.below(markers.size) },
        word,
        high,
        low,
      })
    }

    rng.shuffle(edit parts)
    subframes = rng.sample(List.filled_by(markers.size, i => i + 1), 1 + rng.below(markers.size))
    signals.push(Signal { subframes, parts, scale: rng.below(9) - 4, is_signed: rng.chance(0.5) })
  }

  Design {
    rhythm: Rhythm { word_bits, subframe_words: words, bits_per_second: 1, markers },
    signals,
  }
}

pub fn Design.text(self) -> Text {
  var text = "word_bits {@rhythm.word_bits}\nsubframe_words {@rhythm.subframe_words}\n"
  text.add("bits_per_second 1\nmarkers {@rhythm.markers.map(marker => "{marker}").join(" ")}\n")
  for index, signal in @signals {
    text.add(
      "measure m{index} u {if signal.is_signed { "signed" } else { "" }} scale {signal.scale}\n"
    )
    subframes = signal.subframes.map(number => "{number}").join(",")
    parts = signal.parts.map(part => "+{part.later}:{part.word}[{part.high}:{part.low}]").join(" ")
    text.add("sample {subframes} from {parts}\n")
  }

  text
}

pub fn Design.size(self) -> Int { @rhythm.word_bits * @rhythm.subframe_words }

fn number_at(bits: [Bool], at: Int, width: Int) -> Int {
  var number = 0
  for bit in bits[at..at + width] {
    number = 2 * number + if bit { 1 } else { 0 }
  }

  number
}

// The phase at `at`, if `count` markers follow each other from there.
fn Design.phase_at(self, bits: [Bool], at: Int, count: Int) -> Int? {
  if at + (count - 1) * @size() + @rhythm.word_bits > bits.size { return none }
  phase = try @rhythm.markers.find(number_at(bits, at, @rhythm.word_bits))
  for i in 1..count {
    marker = @rhythm.markers[(phase + i) % @rhythm.markers.size]
    if number_at(bits, at + i * @size(), @rhythm.word_bits) != marker { return none }
  }

  phase
}

fn Design.is_lock(self, bits: [Bool], at: Int) -> Bool {
  var count = 4
  while count * @rhythm.word_bits < 64 { count += 1 }
  @phase_at(bits, at, count) is not none
    and List
      .filled_by(@size() - 1, i => at + 1 + i)
      .all(other => @phase_at(bits, other, count - 1) is none)
}

// Of the times at which the subframe could have been sent, picks the nearest to where it was found.
fn Design.time_of(self, previous: Framed?, at: Int, phase: Int) -> Int {
  last = previous else return at
  steps = List
    .filled_by((at - last.at) / @size() + 9, i => i + 1)
    .filter(step => (last.phase + step) % @rhythm.markers.size == phase)
  step =
    steps.min_by(each => ((last.at + each * @size() - at).abs(), -each)) else panic("there's one")
  last.time + step * @size()
}

fn Design.framed(self, bits: [Bool]) -> List<Framed> {
  var found = List<Framed>(), at = 0
  while at < bits.size {
    if not @is_lock(bits, at) {
      at += 1
      continue
    }

    run = at
    at += @size()
    while @phase_at(bits, at - @size(), 4) is some(before) {
      phase = (before + 1) % @rhythm.markers.size
      found.push(Framed { at, time: @time_of(found.last(), at, phase), phase, run })
      at += @size()
    }
  }

  found
}

// The reply to reading every measurement.
pub fn Design.values(self, bits: [Bool]) -> Text {
  framed = @framed(bits)
  var values = List<(Int, Int, Int)>()
  for index, subframe in framed {
    for number, signal in @signals {
      if not signal.subframes.has(subframe.phase + 1) { continue }
      if signal.parts.any(part => framed.get(index + part.later)?.run != subframe.run) { continue }

      var value_bits = List<Bool>(), times = List<Int>()
      for part in signal.parts {
        source = framed[index + part.later]
        word_end = part.word * @rhythm.word_bits
        value_bits.extend(
          bits[source.at + word_end - 1 - part.high..source.at + word_end - part.low]
        )
        times.push(source.time + word_end - 1 - part.high)
      }

      var count = number_at(value_bits, 0, value_bits.size)
      if signal.is_signed and value_bits[0] { count -= 2.pow(value_bits.size) }
      values.push((times.sorted()[0], number, count * signal.scale))
    }
  }

  lines = values.sorted().map(((time, number, value)) => "{time} m{number} {value} u\n")
  "{lines.join("")}OK {values.size}"
}

// The ranges of bits that aren't framed.
pub fn Design.gaps(self, bits: [Bool]) -> List<Text> {
  var ranges = List<Text>(), from = 0
  for subframe in @framed(bits) {
    if subframe.at > from { ranges.push("{from} {subframe.at}") }
    from = subframe.at + @size()
  }

  ranges + ["{from} {bits.size}"]
}

pub fn Design.framed_bits(self, bits: [Bool]) -> Int { @framed(bits).size * @size() }
