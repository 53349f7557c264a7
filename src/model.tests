// A slow, plain collector, written from README.md and NOTES.md, which sees all of a recording's
// bits so far at once. It calls nothing of the real one's.
import random
import ./bench { flip, slip, stream }
import ./rhythm { Rhythm }

// Scales, offsets, values and seconds are all counts of 10^-18.
const unit: i128 = 1_000_000_000_000_000_000

data Part { later: Int, word: Int, high: Int, low: Int }

data SampleLine {
  subframes: List<Int>,
  parts: List<Part>,
  frames: List<Int> = [0],
  period: Int = 1,
}

data CounterLine { subframe: Int, parts: List<Part> }
data Signal { name: Text, lines: List<SampleLine>, is_signed: Bool, scale: i128, offset: i128 }
pub data Design { rhythm: Rhythm, counter: CounterLine? = none, signals: List<Signal> }

// A framed subframe. Those with the same `run` have no gap between them.
data Framed { at: Int, phase: Int, run: Int, tick: Int = 0, frame: Int = 0 }

// What's known of a recording's bits. Those from `settled` on are pending.
pub type Analysis {
  design: Design,
  bits: List<Bool>,
  mode: Text = "searching",
  framed: List<Framed> = [],
  ambiguous: List<Int> = [],  // where two rhythms fitted
  miscounts: List<Int> = [],  // the subframes whose counters aren't one up on the last
  settled: Int = 0,
  open_run: Int? = none,  // the run that may still grow
}

type Rival = absent | possible | present

data Reading { tick: Int, name: Text, value: i128 }

// What a reader asks for. No names means all of them.
pub data Query { names: List<Text> = [], times: List<i128> = [] }

// ## Random layouts, queries and streams

pub fn random_design(edit rng: random.Rng) -> Design {
  word_bits = [8, 9, 12, 14, 16, 31, 32][rng.below(7)]
  rhythm = Rhythm {
    word_bits,
    subframe_words: 3 + rng.below(5),
    bits_per_second: [1, 3, 96, 1_000, 44_100, 999_999_937, 1_000_000_000][rng.below(7)],

    // A 1 followed by zeros, with a small number at the end, can't hide a slip.
    markers: List.filled_by(2 + rng.below(3), i => (1 << (word_bits - 1)) + 2 * i),
  }

  // The layout's order isn't that of the names.
  Design {
    rhythm,
    signals: ["yaw", "load", "pitch"].map(name => random_signal(name, rhythm, edit rng)),
  }
}

// The same with so many markers that a repeat can go back into the last run. Some have a counter.
pub fn random_long_design(edit rng: random.Rng) -> Design {
  markers = bench.recommended_markers(rng.between(9, 24))
  rhythm = Rhythm { word_bits: 16, subframe_words: 3, bits_per_second: 96, markers }
  Design {
    rhythm,
    counter: if rng.chance(0.3) { random_counter(rhythm, edit rng) } else { none },
    signals: ["yaw", "load", "pitch"].map(name => random_signal(name, rhythm, edit rng)),
  }
}

// A random design with a counter, and with most of its lines made slow.
pub fn random_counted_design(edit rng: random.Rng) -> Design {
  var design = random_design(edit rng)

  // A counter could imitate two markers that differ in just one bit, and would be refused.
  if design.rhythm.markers.size == 2 { design.rhythm.markers[1] += 60 }

  design.counter = random_counter(design.rhythm, edit rng)
  design.slow_down(edit rng)
  design
}

// Another layout of the same stream. Its counter may be the same, changed in its highest bit, in
// another place or left out.
pub fn Design.random_correction(self, edit rng: random.Rng) -> Design {
  signals = ["pitch", "roll", "yaw"].map(name => random_signal(name, @rhythm, edit rng))
  var design = Design { ..self, signals }
  match rng.below(5) {
    0 => design.counter = none
    1 if @rhythm.markers.size > 2 => design.counter = random_counter(@rhythm, edit rng)
    2 => if edit design.counter is some(counter) {
      edit top = counter.parts[0]
      top.high = rng.between(top.low + 1, min(top.low + 7, @rhythm.word_bits - 1))
    }
    else => {}
  }

  if design.counter is not none { design.slow_down(edit rng) }
  design
}

fn random_counter(rhythm: Rhythm, edit rng: random.Rng) -> CounterLine {
  words = List.filled_by(rhythm.subframe_words - 1, i => i + 2)
  parts = rng.sample(words, 1 + rng.below(2)).map(word => {
    width = [2, 2, 3, 8][rng.below(4)]
    low = rng.below(rhythm.word_bits - width + 1)
    Part { later: 0, word, high: low + width - 1, low }
  })

  CounterLine { subframe: 1 + rng.below(rhythm.markers.size), parts }
}

fn Design.slow_down(edit self, edit rng: random.Rng) {
  (cycle, phases) = (@cycle(), @rhythm.markers.size)
  for edit signal in @signals {
    for edit line in signal.lines {
      if rng.chance(0.3) { continue }
      line.period = min([2, 2, 4, 4, 8, 64][rng.below(6)], cycle)
      line.frames = rng.sample(List.filled_by(line.period, i => i), 1 + rng.below(line.period))
      for edit part in line.parts {
        if part.later > 0 { part.later = rng.below(min(line.period * phases, 64)) }
      }
    }
  }
}

fn random_signal(name: Str, rhythm: Rhythm, edit rng: random.Rng) -> Signal {
  var words = List.filled_by(rhythm.subframe_words - 1, i => i + 2)
  rng.shuffle(edit words)
  piece_count = 1 + rng.below(min(words.size, 3))
  widths = List.filled_by(piece_count, _ => 1 + rng.below(min(rhythm.word_bits, 32 / piece_count)))

  // Each line has words of its own, so that no bit is used twice.
  var lines = List<SampleLine>()
  for line in 0..1 + rng.below(words.size / piece_count) {
    var parts = List<Part>()
    for index, width in widths {
      low = rng.below(rhythm.word_bits - width + 1)
      later = if index == 0 { 0 } else { rng.below(rhythm.markers.size) }
      parts.push(Part {
        later,
        word: words[line * piece_count + index],
        high: low + width - 1,
        low,
      })
    }

    rng.shuffle(edit parts)
    all_subframes = List.filled_by(rhythm.markers.size, i => i + 1)
    subframes = rng.sample(all_subframes, 1 + rng.below(all_subframes.size))
    lines.push(SampleLine { subframes, parts })
  }

  (scale, offset) = (random_decimal(edit rng), random_decimal(edit rng))
  Signal { name, lines, is_signed: rng.chance(0.5), scale, offset }
}

// Up to three digits, anywhere from the 18th place to the millions.
fn random_decimal(edit rng: random.Rng) -> i128 {
  i128(rng.between(-999, 999)) * 10.pow(rng.below(12)) * 10.pow(rng.below(12))
}

// Its times are mostly at a value's own, or just to one side of it.
pub fn Analysis.random_query(self, edit rng: random.Rng) -> Query {
  readings = @readings()
  var times = List<i128>()
  for _ in 0..rng.below(3) {
    var tick = rng.below(2 * @bits.size)
    if rng.chance(0.8) and rng.choice(readings) is some(reading) { tick = reading.tick }
    nudge = [0, 0, -1, 1, -1_000_000_000, 1_000_000_000][rng.below(6)]
    times.push(max(@design.seconds(tick) + nudge, 0))
  }

  if rng.chance(0.9) { times.sort() }
  Query { names: List.filled_by(rng.below(4), _ => @design.signals[rng.below(3)].name), times }
}

// Fifty subframes or so, or more with a counter, in whole bytes, with slips, flipped bits and
// data that looks like markers. With more than four markers, some of it is sent again.
pub fn Design.random_stream(self, edit rng: random.Rng) -> List<Bool> {
  markers = @rhythm.markers
  decoy_chance = [0.0, 0.05, 0.3][rng.below(3)]

  // For a while, word 3 may imitate the whole cycle.
  imitation_start = rng.below(40)
  imitation_end = imitation_start + [0, 0, 4, 12][rng.below(4)]

  // With a counter, six frames may be lost, and the rest of the damage needs over 50 subframes.
  subframes = if @counter is none { 50 } else { max(108, 6 * markers.size + 52) }
  var bits = stream(@rhythm, subframes, (subframe, word) => {
    if word == 3 and imitation_start <= subframe < imitation_end {
      markers[subframe % markers.size]
    } else if rng.chance(decoy_chance) {
      markers[rng.below(markers.size)]
    } else {
      rng.below(1 << @rhythm.word_bits)
    }
  })

  if @counter is some(counter) { @add_counters(edit bits, counter, edit rng) }
  if markers.size > 4 {
    for _ in 0..3 {
      (at, most) = (rng.between(12 * @size(), bits.size), 12 * @size())
      bits = bits[..at] + bits[at - rng.below(most)..]
    }
  }

  for _ in 0..rng.below(3) {
    flip(edit bits, rng.below(50) * @size() + rng.below(2 * @rhythm.word_bits))
  }

  for _ in 0..rng.below(5) {
    most = [3, 40, 3 * @size()][rng.below(3)]
    slip(edit bits, rng.below(bits.size - most), rng.between(-most, most), edit rng)
  }

  bits.truncate(bits.size / 8 * 8)
  bits
}

// Numbers the frames of a stream, and then damages some counters and loses or repeats whole frames.
fn Design.add_counters(self, edit bits: List<Bool>, counter: CounterLine, edit rng: random.Rng) {
  frame_size = @rhythm.markers.size * @size()
  first = [rng.below(@cycle()), @cycle() - 4][rng.below(2)]
  for frame in 0..bits.size / frame_size {
    number = if rng.chance(0.05) { rng.below(@cycle()) } else { first + frame }
    at = frame * frame_size + (counter.subframe - 1) * @size()
    places = counter.parts.flat_map(part => @places(at, part))
    for i, bit in bench.bits_of(number, places.size) { bits[places[i]] = bit }
  }

  for _ in 0..rng.below(3) {
    length = rng.between(1, 3) * frame_size
    at = rng.below(bits.size - length)
    bits = if rng.chance(0.7) {
      bits[..at] + bits[at + length..]
    } else {
      bits[..at + length] + bits[at..]
    }
  }
}

pub fn Query.text(self) -> Text {
  names: Text = if @names.is_empty() { "*" } else { @names.join(",") }
  ([names] + @times.map(time => decimal(time))).join(" ")
}

pub fn Design.text(self) -> Text {
  var text = "word_bits {@rhythm.word_bits}\nsubframe_words {@rhythm.subframe_words}\n"
  text.add("bits_per_second {@rhythm.bits_per_second}\n")
  text.add("markers {@rhythm.markers.map(marker => "{marker}").join(" ")}\n")
  if @counter is some(counter) {
    parts = counter.parts.map(part => "{part.word}[{part.high}:{part.low}]").join(" ")
    text.add("counter {counter.subframe} from {parts}\n")
  }

  for signal in @signals {
    text.add("measure {signal.name} u {if signal.is_signed { "signed" } else { "" }} ")
    text.add("scale {decimal(signal.scale)} offset {decimal(signal.offset)}\n")
    for line in signal.lines {
      subframes = line.subframes.map(number => "{number}").join(",")
      parts = line.parts.map(part => "+{part.later}:{part.word}[{part.high}:{part.low}]").join(" ")
      frames = line.frames.map(number => "{number}").join(",")
      when: Text = if line.period == 1 { "" } else { "in {frames} of {line.period}" }
      text.add("sample {subframes} {when} from {parts}\n")
    }
  }

  text
}

fn decimal(number: i128) -> Text {
  digits = "{number.abs()}".pad_start(19, '0')
  var text = "{digits[..digits.size - 18]}.{digits[digits.size - 18..]}"
  while text.ends_with("0") { _ = text.pop() }
  "{if number < 0 { "-" } else { "" }}{text.trim_suffix(".")}"
}

// Times are rounded down to a nanosecond.
fn Design.seconds(self, tick: Int) -> i128 {
  exact = tick * unit / @rhythm.bits_per_second
  exact - exact % 1_000_000_000
}

// ## Framing

pub fn Design.size(self) -> Int { @rhythm.word_bits * @rhythm.subframe_words }

fn number_at(bits: [Bool], at: Int, width: Int) -> Int {
  var number = 0
  for bit in bits[at..at + width] {
    number = 2 * number + if bit { 1 } else { 0 }
  }

  number
}

// The phase at `at`, if `count` markers follow each other from there.
fn Design.phase_at(self, bits: [Bool], at: Int, count: Int) -> Int? {
  if at + (count - 1) * @size() + @rhythm.word_bits > bits.size { return none }
  phase = try @rhythm.markers.find(number_at(bits, at, @rhythm.word_bits))
  for i in 1..count {
    marker = @rhythm.markers[(phase + i) % @rhythm.markers.size]
    if number_at(bits, at + i * @size(), @rhythm.word_bits) != marker { return none }
  }

  phase
}

fn Design.markers_to_lock(self) -> Int {
  var count = 6
  while count * @rhythm.word_bits < 64 { count += 1 }
  count
}

// What the bits show of a second rhythm, with a marker between those of a lock at `at`.
fn Design.rival(self, bits: [Bool], at: Int) -> Rival {
  length = @markers_to_lock() - 2
  last_marker = at + (@markers_to_lock() - 1) * @size()
  var rival: Rival = :absent
  for first in 0..last_marker {
    if first + (length - 1) * @size() < at or (first - at) % @size() == 0 { continue }
    arrived = min((bits.size - first - @rhythm.word_bits) / @size() + 1, length)
    if @phase_at(bits, first, arrived) is none { continue }
    if arrived == length { return :present }
    rival = :possible
  }

  rival
}

// Whether a lock's worth of markers begins inside the subframe at `at`, as far as the bits go.
fn Design.is_challenged(self, bits: [Bool], at: Int) -> Bool {
  for first in at + 1..at + @size() {
    arrived = min((bits.size - first - @rhythm.word_bits) / @size() + 1, @markers_to_lock())
    if @phase_at(bits, first, arrived) is not none { return true }
  }

  false
}

// Of the times at which the subframe could have been sent, picks the nearest to where it was found.
fn Design.tick_of(self, previous: Framed?, at: Int, phase: Int) -> Int {
  last = previous else return at
  phases = @rhythm.markers.size
  steps = List
    .filled_by((at - last.at) / @size() + 2 * phases, i => i - phases)
    .filter(step => (last.phase + step).floor_mod(phases) == phase)
  step =
    steps.min_by(each => ((last.at + each * @size() - at).abs(), -each)) else panic("there's one")
  last.tick + step * @size()
}

pub fn Design.analyze(self, bits: [Bool]) -> Analysis {
  var found = @follow_markers(bits)
  if found.mode == "locked" { found.open_run = found.framed.last()?.run }
  if @counter is some(counter) { found.counted(counter) } else { found.timed() }
}

// Gives the subframes their times, and skips those that would come before the end of the last.
fn Analysis.timed(self) -> Analysis {
  var kept = List<Framed>()
  for subframe in @framed {
    tick = @design.tick_of(kept.last(), subframe.at, subframe.phase)
    if kept.last() is some(last) and tick < last.tick + @design.size() { continue }
    kept.push(Framed { ..subframe, tick })
  }

  Analysis { ..self, framed: kept }
}

fn Design.follow_markers(self, bits: [Bool]) -> Analysis {
  var found = Analysis { design: self, bits }, at = 0
  while at + (@markers_to_lock() - 1) * @size() + @rhythm.word_bits <= bits.size {
    if @phase_at(bits, at, @markers_to_lock()) is none {
      at += 1
      continue
    }

    rival = @rival(bits, at)
    if rival is :possible { break }
    if rival is :present { found.ambiguous.push(at) }
    if found.ambiguous.any(earlier => at - earlier < 16 * @size()) {
      at += 1
      continue
    }

    run = at
    at += @size()
    while @phase_at(bits, at - @size(), 4) is some(before) {
      if @is_challenged(bits, at + @size()) {
        if at + (@markers_to_lock() + 1) * @size() + @rhythm.word_bits <= bits.size { break }
        return Analysis { ..found, mode: "locked", settled: at }
      }

      phase = (before + 1) % @rhythm.markers.size
      found.framed.push(Framed { at, phase, run })
      at += @size()
    }

    if at + 2 * @size() + @rhythm.word_bits > bits.size { found.mode = "locked" }
  }

  found.settled = at
  found
}

pub fn Analysis.closed(self) -> Analysis {
  Analysis { ..self, mode: "closed", settled: @bits.size, open_run: none }
}

// ## Counters

// The positions of a part's bits, in the subframe at `at`.
fn Design.places(self, at: Int, part: Part) -> List<Int> {
  List.filled_by(
    part.high - part.low + 1,
    i => at + part.word * @rhythm.word_bits - 1 - part.high + i,
  )
}

fn Design.cycle(self) -> Int {
  counter = @counter else return 1
  2.pow(counter.parts.sum(part => part.high - part.low + 1))
}

// Each row has the subframes of some counters that are one up on each other, with their numbers.
fn Analysis.rows(self, counter: CounterLine) -> List<List<Framed>> {
  var rows = List<List<Framed>>()
  for subframe in @framed.filter(each => each.phase + 1 == counter.subframe) {
    digits = counter.parts.flat_map(part => @design.places(subframe.at, part)).map(at => @bits[at])
    frame = number_at(digits, 0, digits.size)
    is_one_up = rows.last()?.last() is some(last)
      and last.run == subframe.run
      and (last.frame + 1) % @design.cycle() == frame
    if not is_one_up { rows.push([]) }
    rows[rows.size - 1].push(Framed { ..subframe, frame })
  }

  rows
}

// Keeps what the counters vouch for, out of what the markers framed.
fn Analysis.counted(self, counter: CounterLine) -> Analysis {
  var found = Analysis { ..self, framed: [], open_run: none }
  rows = @rows(counter)
  for index, row in rows {
    (first, last) = (row[0], row[row.size - 1])
    if index > 0 and rows[index - 1][0].run == first.run { found.miscounts.push(first.at) }

    var frame = first.frame
    for subframe in @framed.filter(each => row.size >= 3 and first.at < each.at < last.at) {
      if subframe.phase == 0 { frame = (frame + 1) % @design.cycle() }
      next = Framed { ..subframe, frame, run: first.at }
      found.framed.push(Framed { ..next, tick: @design.counted_tick(found.framed.last(), next) })
    }

    if index == rows.size - 1 and @open_run == first.run {
      found.open_run = first.at
      found.settled = if row.size >= 3 { last.at } else { first.at + @design.size() }
    }
  }

  found
}

// Of the times that fit the markers' order and the counter, picks the nearest to where it was
// found.
fn Design.counted_tick(self, previous: Framed?, next: Framed) -> Int {
  last = previous else return next.at
  (phases, distance) = (@rhythm.markers.size, next.at - last.at)
  var step = (next.frame - last.frame - @cycle()) * phases + next.phase - last.phase
  while step < 1
      or ((step + @cycle() * phases) * @size() - distance).abs()
        <= (step * @size() - distance).abs() {
    step += @cycle() * phases
  }

  last.tick + step * @size()
}

// ## Replies

// The value that this line takes from the framed subframe at `index`, if its pieces are in one run.
fn Analysis.value(self, index: Int, signal: Signal, line: SampleLine) -> i128? {
  var value_bits = List<Bool>()
  for part in line.parts {
    source = try @framed.get(index + part.later)
    if source.run != @framed[index].run { return none }
    word_end = source.at + part.word * @design.rhythm.word_bits
    value_bits.extend(@bits[word_end - 1 - part.high..word_end - part.low])
  }

  var count = number_at(value_bits, 0, value_bits.size)
  if signal.is_signed and value_bits[0] { count -= 2.pow(value_bits.size) }
  count * signal.scale + signal.offset
}

fn Analysis.readings(self, names: [Text] = []) -> List<Reading> {
  var found = List<Reading>(), waiting = List<Int>()
  for signal in @design.signals {
    if not names.is_empty() and not names.has(signal.name) { continue }
    for line in signal.lines {
      starts = line.parts.map(part => {
        part.later * @design.size() + part.word * @design.rhythm.word_bits - 1 - part.high
      })

      for index, subframe in @framed {
        if not line.subframes.has(subframe.phase + 1) { continue }
        if not line.frames.has(subframe.frame % line.period) { continue }
        tick = subframe.tick + starts.sorted()[0]
        if @value(index, signal, line) is some(value) {
          found.push(Reading { tick, name: signal.name, value })
        } else if subframe.run == @open_run {
          waiting.push(tick)
        }
      }
    }
  }

  found.filter(each => waiting.all(tick => each.tick < tick)).sorted_by(each => each.tick)
}

// The reply to READ.
pub fn Analysis.values(self, query: Query = Query {}) -> Text {
  var lines = List<Text>()
  for reading in @readings(query.names) {
    time = @design.seconds(reading.tick)
    if query.times.get(0) is some(from) and time < from { continue }
    if query.times.get(1) is some(to) and time >= to { continue }
    lines.push("{decimal(time)} {reading.name} {decimal(reading.value)} u\n")
  }

  listing(lines)
}

// The same stretches and times, with another layout's measurements.
pub fn Analysis.seen_by(self, design: Design) -> Analysis { Analysis { ..self, design } }

// The reply to REREAD, for a layout of the same stream.
pub fn Analysis.reread(self, design: Design, query: Query = Query {}) -> Text {
  theirs = design.counter_bits()
  if @design.counter_bits().last_items(theirs.size) != theirs { return "ERR mismatch" }
  @seen_by(design).values(query)
}

// The positions in a frame of the counter's bits, from its highest.
fn Design.counter_bits(self) -> List<Int> {
  counter = @counter else return []
  counter.parts.flat_map(part => @places((counter.subframe - 1) * @size(), part))
}

// The reply to GAPS.
pub fn Analysis.map(self) -> Text {
  var lines = List<Text>(), at = 0, tick = 0
  for index, subframe in @framed {
    slip = (subframe.at - at) - (subframe.tick - tick)
    cause: Text = if index == 0 { "start" } else { "slip={slip}" }
    if subframe.at > at {
      lines.push(@map_line(tick, subframe.tick, at, subframe.at, cause))
    }

    at = subframe.at + @design.size()
    tick = subframe.tick + @design.size()
  }

  last_cause = if @framed.is_empty() { "start" } else { "end" }
  for (from, to, cause) in [(at, @settled, last_cause), (@settled, @bits.size, "pending")] {
    if from < to {
      lines.push(@map_line(tick + from - at, tick + to - at, from, to, cause))
    }
  }

  listing(lines)
}

fn Analysis.map_line(self, from_tick: Int, to_tick: Int, from: Int, to: Int, cause: Str) -> Text {
  times = [from_tick, to_tick].map(tick => decimal(@design.seconds(tick))).join(" ")
  note = if @ambiguous.any(at => from <= at < to) { " ambiguous" } else { "" }
  last_note = if @miscounts.any(at => from <= at < to) { " miscounted" } else { "" }
  "{times} {from} {to} {cause}{note}{last_note}\n"
}

fn listing(lines: [Text]) -> Text { "{lines.join("")}OK {lines.size}" }

// The reply to STATUS.
pub fn Analysis.status(self, layout: Str) -> Text {
  framed = @framed.size * @design.size()
  "OK {@mode} layout={layout} bytes={@bits.size / 8} "
    + "framed={framed} skipped={@settled - framed} pending={@bits.size - @settled}"
}
