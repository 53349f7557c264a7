// A slow, plain collector, written from README.md, which sees a whole closed recording at once. It
// calls nothing of the real one's.
import random
import ./rhythm { Rhythm }

// Scales, offsets, values and seconds are all counts of 10^-18.
const unit: i128 = 1_000_000_000_000_000_000

data Part { later: Int, word: Int, high: Int, low: Int }
data SampleLine { subframes: List<Int>, parts: List<Part> }
data Signal { name: Text, lines: List<SampleLine>, is_signed: Bool, scale: i128, offset: i128 }
pub data Design { rhythm: Rhythm, signals: List<Signal> }

// A framed subframe. Those with the same `run` have no gap between them.
data Framed { at: Int, tick: Int, phase: Int, run: Int }

data Reading { tick: Int, name: Text, value: i128 }

// What a reader asks for. No names means all of them.
pub data Query { names: List<Text> = [], times: List<i128> = [] }

// ## Random layouts and queries

pub fn random_design(edit rng: random.Rng) -> Design {
  word_bits = [8, 9, 12, 14, 16, 31, 32][rng.below(7)]
  rhythm = Rhythm {
    word_bits,
    subframe_words: 3 + rng.below(5),
    bits_per_second: [1, 3, 96, 1_000, 44_100, 999_999_937, 1_000_000_000][rng.below(7)],

    // A 1 followed by zeros, with a small number at the end, can't hide a slip.
    markers: List.filled_by(2 + rng.below(3), i => (1 << (word_bits - 1)) + 2 * i),
  }

  // The layout's order isn't that of the names.
  Design {
    rhythm,
    signals: ["yaw", "load", "pitch"].map(name => random_signal(name, rhythm, edit rng)),
  }
}

fn random_signal(name: Str, rhythm: Rhythm, edit rng: random.Rng) -> Signal {
  var words = List.filled_by(rhythm.subframe_words - 1, i => i + 2)
  rng.shuffle(edit words)
  piece_count = 1 + rng.below(min(words.size, 3))
  widths = List.filled_by(piece_count, _ => 1 + rng.below(min(rhythm.word_bits, 32 / piece_count)))

  // Each line has words of its own, so that no bit is used twice.
  var lines = List<SampleLine>()
  for line in 0..1 + rng.below(words.size / piece_count) {
    var parts = List<Part>()
    for index, width in widths {
      low = rng.below(rhythm.word_bits - width + 1)
      later = if index == 0 { 0 } else { rng.below(rhythm.markers.size) }
      parts.push(Part {
        later,
        word: words[line * piece_count + index],
        high: low + width - 1,
        low,
      })
    }

    rng.shuffle(edit parts)
    all_subframes = List.filled_by(rhythm.markers.size, i => i + 1)
    subframes = rng.sample(all_subframes, 1 + rng.below(all_subframes.size))
    lines.push(SampleLine { subframes, parts })
  }

  (scale, offset) = (random_decimal(edit rng), random_decimal(edit rng))
  Signal { name, lines, is_signed: rng.chance(0.5), scale, offset }
}

// Up to three digits, anywhere from the 18th place to the millions.
fn random_decimal(edit rng: random.Rng) -> i128 {
  i128(rng.between(-999, 999)) * 10.pow(rng.below(12)) * 10.pow(rng.below(12))
}

// Its times are mostly at a value's own, or just to one side of it.
pub fn Design.random_query(self, bits: [Bool], edit rng: random.Rng) -> Query {
  readings = @readings(bits)
  var times = List<i128>()
  for _ in 0..rng.below(3) {
    var tick = rng.below(2 * bits.size)
    if rng.chance(0.8) and rng.choice(readings) is some(reading) { tick = reading.tick }
    times.push(max(@seconds(tick) + [0, 0, -1, 1, -1_000_000_000, 1_000_000_000][rng.below(6)], 0))
  }

  if rng.chance(0.9) { times.sort() }
  Query { names: List.filled_by(rng.below(4), _ => @signals[rng.below(3)].name), times }
}

pub fn Query.text(self) -> Text {
  names: Text = if @names.is_empty() { "*" } else { @names.join(",") }
  ([names] + @times.map(time => decimal(time))).join(" ")
}

pub fn Design.text(self) -> Text {
  var text = "word_bits {@rhythm.word_bits}\nsubframe_words {@rhythm.subframe_words}\n"
  text.add("bits_per_second {@rhythm.bits_per_second}\n")
  text.add("markers {@rhythm.markers.map(marker => "{marker}").join(" ")}\n")
  for signal in @signals {
    text.add("measure {signal.name} u {if signal.is_signed { "signed" } else { "" }} ")
    text.add("scale {decimal(signal.scale)} offset {decimal(signal.offset)}\n")
    for line in signal.lines {
      subframes = line.subframes.map(number => "{number}").join(",")
      parts = line.parts.map(part => "+{part.later}:{part.word}[{part.high}:{part.low}]").join(" ")
      text.add("sample {subframes} from {parts}\n")
    }
  }

  text
}

fn decimal(number: i128) -> Text {
  digits = "{number.abs()}".pad_start(19, '0')
  var text = "{digits[..digits.size - 18]}.{digits[digits.size - 18..]}"
  while text.ends_with("0") { _ = text.pop() }
  "{if number < 0 { "-" } else { "" }}{text.trim_suffix(".")}"
}

// Times are rounded down to a nanosecond.
fn Design.seconds(self, tick: Int) -> i128 {
  exact = tick * unit / @rhythm.bits_per_second
  exact - exact % 1_000_000_000
}

// ## Framing

pub fn Design.size(self) -> Int { @rhythm.word_bits * @rhythm.subframe_words }

fn number_at(bits: [Bool], at: Int, width: Int) -> Int {
  var number = 0
  for bit in bits[at..at + width] {
    number = 2 * number + if bit { 1 } else { 0 }
  }

  number
}

// The phase at `at`, if `count` markers follow each other from there.
fn Design.phase_at(self, bits: [Bool], at: Int, count: Int) -> Int? {
  if at + (count - 1) * @size() + @rhythm.word_bits > bits.size { return none }
  phase = try @rhythm.markers.find(number_at(bits, at, @rhythm.word_bits))
  for i in 1..count {
    marker = @rhythm.markers[(phase + i) % @rhythm.markers.size]
    if number_at(bits, at + i * @size(), @rhythm.word_bits) != marker { return none }
  }

  phase
}

fn Design.is_lock(self, bits: [Bool], at: Int) -> Bool {
  var count = 4
  while count * @rhythm.word_bits < 64 { count += 1 }
  @phase_at(bits, at, count) is not none
    and List
      .filled_by(@size() - 1, i => at + 1 + i)
      .all(other => @phase_at(bits, other, count - 1) is none)
}

// Of the times at which the subframe could have been sent, picks the nearest to where it was found.
fn Design.tick_of(self, previous: Framed?, at: Int, phase: Int) -> Int {
  last = previous else return at
  steps = List
    .filled_by((at - last.at) / @size() + 9, i => i + 1)
    .filter(step => (last.phase + step) % @rhythm.markers.size == phase)
  step =
    steps.min_by(each => ((last.at + each * @size() - at).abs(), -each)) else panic("there's one")
  last.tick + step * @size()
}

fn Design.framed(self, bits: [Bool]) -> List<Framed> {
  var found = List<Framed>(), at = 0
  while at < bits.size {
    if not @is_lock(bits, at) {
      at += 1
      continue
    }

    run = at
    at += @size()
    while @phase_at(bits, at - @size(), 4) is some(before) {
      phase = (before + 1) % @rhythm.markers.size
      found.push(Framed { at, tick: @tick_of(found.last(), at, phase), phase, run })
      at += @size()
    }
  }

  found
}

// ## Replies

// The value that this line takes from the framed subframe at `index`, if its pieces are in one run.
fn Design.reading(
  self,
  bits: [Bool],
  framed: [Framed],
  index: Int,
  signal: Signal,
  line: SampleLine,
) -> Reading? {
  var value_bits = List<Bool>(), ticks = List<Int>()
  for part in line.parts {
    source = try framed.get(index + part.later)
    if source.run != framed[index].run { return none }
    word_end = part.word * @rhythm.word_bits
    value_bits.extend(bits[source.at + word_end - 1 - part.high..source.at + word_end - part.low])
    ticks.push(source.tick + word_end - 1 - part.high)
  }

  var count = number_at(value_bits, 0, value_bits.size)
  if signal.is_signed and value_bits[0] { count -= 2.pow(value_bits.size) }
  Reading {
    tick: ticks.sorted()[0],
    name: signal.name,
    value: count * signal.scale + signal.offset,
  }
}

fn Design.readings(self, bits: [Bool]) -> List<Reading> {
  framed = @framed(bits)
  var found = List<Reading>()
  for signal in @signals {
    for line in signal.lines {
      for index, subframe in framed {
        if line.subframes.has(subframe.phase + 1)
            and @reading(bits, framed, index, signal, line) is some(reading) {
          found.push(reading)
        }
      }
    }
  }

  found.sorted_by(reading => reading.tick)
}

// The reply to READ.
pub fn Design.values(self, bits: [Bool], query: Query = Query {}) -> Text {
  var lines = List<Text>()
  for reading in @readings(bits) {
    time = @seconds(reading.tick)
    if query.times.get(0) is some(from) and time < from { continue }
    if query.times.get(1) is some(to) and time >= to { continue }
    if query.names.is_empty() or query.names.has(reading.name) {
      lines.push("{decimal(time)} {reading.name} {decimal(reading.value)} u\n")
    }
  }

  "{lines.join("")}OK {lines.size}"
}

// The ranges of bits that aren't framed.
pub fn Design.gaps(self, bits: [Bool]) -> List<Text> {
  var ranges = List<Text>(), from = 0
  for subframe in @framed(bits) {
    if subframe.at > from { ranges.push("{from} {subframe.at}") }
    from = subframe.at + @size()
  }

  ranges + ["{from} {bits.size}"]
}

pub fn Design.framed_bits(self, bits: [Bool]) -> Int { @framed(bits).size * @size() }
