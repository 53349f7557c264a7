// Reads the text of a layout. README.md describes the format.
import ./amounts
import ./counter { Counter, CounterBits }
import ./imitations
import ./measurements { Measurement, Period, Piece, Sample, Scale }
import ./rhythm { BitRate, Rhythm, SubframeWords, WordBits, hides_small_slips, max_markers }
import ./search { Phase }
import ./window { Width }

pub const max_layout_size = 1 << 20
const max_pieces = 100_000  // in a frame
const max_reach = 63        // how many subframes later a piece may be

// The name of a layout, a recording or a measurement.
pub type Name = Text where is_name(it)

fn is_name(text: Str) -> Bool {
  1 <= text.size <= 64 and text.bytes.all(c => c is 'a'..='z' | 'A'..='Z' | '0'..='9' | '_' | '-')
}

pub type Layout {
  pub readonly rhythm: Rhythm,
  pub readonly counter: Counter?,
  pub readonly measurements: Map<Text, Measurement>,
}
  claim every _, measurement in @measurements {
    every sample in measurement.samples { fits_the_cycle(@counter, sample.period) }
  }

// A slow sample has a counter to go by, whose cycle is a whole number of its periods.
pub spec fn fits_the_cycle(counter: Counter?, period: Int) -> Bool {
  period == 1
    or (counter is some(own) and period is 2 | 4 | 8 | 16 | 32 | 64 and period <= 1 << own.width)
}

// What's wrong with a layout. Lines count from 1.
pub data Mistake { line: Int, reason: Text }

// A line that isn't blank, without its comment.
data Line { number: Int, words: List<Str> }

fn Line.mistake(self, reason: Str) -> Mistake { Mistake { line: @number, reason } }

// ## New layouts and saved ones

// A part of a layout that has just been read with no mistake.
type Finding =
  | markers(read Rhythm)
  | counter(read Rhythm, read Counter)
  | unit(Str)  // before the rest of its `measure` line
  | measurement(read Measurement)

// Reads a new layout. This waits while its counter is checked, so no change to the store can call
// it.
pub fn parse(text: Str) -> Layout {
  // **A flawless stream of a new layout locks,** whatever its steady data is.
  claim if succeeds { search.locks_on_steady_data(result.rhythm) }

  layout = parse_with(text, (line, finding) => {
    if refusal_if_new(finding) is some(reason) { fail line.mistake(reason) }
  })

  proof search.steady_data_locks(layout.rhythm)
  layout
}

// A saved layout can't be replaced, so it's spared the refusals that were added after the first
// ones were saved.
pub fn parse_saved(text: Str) -> Layout fails Mistake {
  parse_with(text, (_, _) => {})
}

// These are all of those refusals.
fn refusal_if_new(finding: Finding) -> Str? {
  match finding {
    :markers(rhythm) if rhythm.can_be_read_out_of_step() =>
      "these markers can be read out of step, so steady data could stop a lock"
    :counter(rhythm, counter) if imitations.can_stop_every_lock(rhythm, counter) =>
      "this counter can imitate the markers, so steady data could stop every lock"
    :unit("signed" | "scale" | "offset") => "expected a name and a unit"
    :measurement(measurement) if measurement.unit.char_list().any(c => is_odd(c)) =>
      "the unit has an odd space, a hidden character or bytes that aren't UTF-8"
    else => none
  }
}

// These look like a space or like nothing, so the words beside one would be taken into the unit.
// U+FFFD is what has become of any bytes that weren't UTF-8.
fn is_odd(character: Char) -> Bool {
  Int(character) is 0xa0 | 0xad | 0x1680 | 0x180e | 0x2000..=0x200f | 0x2028..=0x202f
    | 0x205f..=0x206f | 0x3000 | 0xfeff | 0xfffd
}

// Each finding goes to `review` as it's made, so a refusal comes before any later mistake.
fn parse_with<E>(text: Str, review: fn(Line, Finding) fails E) -> Layout {
  lines = split_lines(text)
  [first, second, third, fourth, ..] = lines else fail Mistake {
    line: text.lines().size + 1,
    reason: "a layout begins with word_bits, subframe_words, bits_per_second and markers",
  }

  rhythm = parse_rhythm(first, second, third, fourth)
  review(fourth, :markers(rhythm))

  var rest = lines[4..], counter: Counter? = none
  if rest is [line, ..] and line.words[0] == "counter" {
    found = parse_counter(rhythm, line)
    review(line, :counter(rhythm, found))
    counter = found
    rest = rest[1..]
  }

  measurements = parse_measurements(rhythm, counter, rest, review)
  Layout { rhythm, counter, measurements }
}

fn split_lines(text: Str) -> List<Line> {
  var lines = List<Line>()
  for index, line in text.lines() {
    words = line.cut('#').0.words().list()
    if not words.is_empty() { lines.push(Line { number: index + 1, words }) }
  }

  lines
}

// ## The rhythm and the counter

fn parse_rhythm(first: Line, second: Line, third: Line, fourth: Line) -> Rhythm {
  word_bits = WordBits.of(parse_setting(first, "word_bits"))
    else fail first.mistake("a word has 8 to 32 bits")
  subframe_words = SubframeWords.of(parse_setting(second, "subframe_words"))
    else fail second.mistake("a subframe has 2 to 8192 words")
  bits_per_second = BitRate.of(parse_setting(third, "bits_per_second"))
    else fail third.mistake("the rate is 1 to 1000000000 bits a second")
  markers = parse_markers(fourth, word_bits)
  if not 2 <= markers.size <= max_markers { fail fourth.mistake("give 2 to 64 markers") }

  Rhythm { word_bits, subframe_words, bits_per_second, markers }
}

fn parse_setting(line: Line, name: Str) -> Int {
  match line.words[..] {
    [key, value] if key == name and parse_number(value) is some(number) => number
    else => fail line.mistake("expected {name} and a number")
  }
}

fn parse_number(word: Str) -> Int? {
  if word.strip_prefix("0x") is some(digits) {
    digits.parse_digits(16)
  } else {
    word.parse_digits(10)
  }
}

fn parse_markers(line: Line, word_bits: WordBits) -> List<Int> {
  if line.words[0] != "markers" { fail line.mistake("expected markers") }

  var markers = Set<Int>()
  for word in line.words[1..] {
    marker = parse_number(word) else fail line.mistake("a marker has to be a number")
    if marker >= 1 << word_bits { fail line.mistake("marker {marker} doesn't fit in a word") }
    if hides_small_slips(marker, word_bits) {
      fail line.mistake("marker 0x{marker.hex(1)} repeats itself, so it could hide a small slip")
    }

    if not markers.add(marker) { fail line.mistake("each subframe needs its own marker") }
  }

  markers.keys()
}

// counter SUBFRAME from PIECE...
fn parse_counter(rhythm: Rhythm, line: Line) -> Counter {
  [_, subframe, "from", _, ..] =
    line.words[..] else fail line.mistake("expected counter SUBFRAME from PIECES")
  phases = parse_phases(rhythm, subframe) else []
  [phase] = phases[..]
    else fail line.mistake("a counter is in one subframe, from 1 to {rhythm.markers.size}")
  if line.words[3..].any(word => word.starts_with("+")) {
    fail line.mistake("a counter's pieces are all in its own subframe, with no +")
  }

  pieces = all_pieces(line, line.words[3..].map(word => parse_piece(rhythm, word, 0)))
  width = CounterBits.of(pieces.sum(piece => piece.width))
    else fail line.mistake("a counter has 2 to 16 bits")
  if reuses_a_bit(rhythm, [Sample { phase, pieces }]) {
    fail line.mistake("the counter uses a bit twice")
  }

  Counter { phase, pieces, width }
}

// ## Measurements

// Each is a `measure` line, and the `sample` lines after it.
fn parse_measurements<E>(
  rhythm: Rhythm,
  counter: Counter?,
  lines: [Line],
  review: fn(Line, Finding) fails E,
) -> Map<Text, Measurement> {
  claim if succeeds {
    every _, measurement in result {
      every sample in measurement.samples { fits_the_cycle(counter, sample.period) }
    }
  }

  var found = Map<Text, Measurement>()
  var at = 0, piece_count = 0
  while at < lines.size {
    heading = lines[at]
    if heading.words[0] == "counter" {
      fail heading.mistake("a layout may have one counter, right after markers")
    }

    if heading.words[0] != "measure" { fail heading.mistake("expected measure") }
    at += 1

    var samples = List<Sample>()
    while lines.get(at) is some(line) and line.words[0] == "sample" {
      invariant every sample in samples { fits_the_cycle(counter, sample.period) }

      more = parse_samples(rhythm, counter, line, max_pieces - piece_count)
      piece_count += more.sum(sample => sample.pieces.size)
      samples += more
      at += 1
    }

    if reuses_a_bit(rhythm, samples) { fail heading.mistake("its samples use a bit twice") }
    measurement = parse_measurement(heading, samples, review)
    if found.has(measurement.name) { fail heading.mistake("that name is taken") }
    review(heading, :measurement(measurement))
    found[measurement.name] = measurement
  }

  found
}

// measure NAME UNIT [signed] [scale NUMBER] [offset NUMBER]
fn parse_measurement<E>(
  line: Line,
  take samples: List<Sample>,
  review: fn(Line, Finding) fails E,
) -> Measurement {
  claim if succeeds { identical(result.samples, old samples) }

  [_, word, unit, ..] = line.words[..] else fail line.mistake("expected a name and a unit")
  review(line, :unit(unit))

  name = Name.of(word) else fail line.mistake("a name is 1 to 64 letters, digits, _ and -")
  if unit.size > 64 or unit.char_list().any(c => c.is_unsafe_to_print()) {
    fail line.mistake("a unit is at most 64 bytes that can be printed")
  }

  var rest = line.words[3..], scale = amounts.one, offset: i128 = 0
  is_signed = rest is ["signed", ..]
  if is_signed { rest = rest[1..] }
  if rest is ["scale", number, ..] {
    scale = amounts.parse(number) else fail line.mistake("the scale has to be a decimal number")
    rest = rest[2..]
  }

  if rest is ["offset", number, ..] {
    offset = amounts.parse(number) else fail line.mistake("the offset has to be a decimal number")
    rest = rest[2..]
  }

  if not rest.is_empty() {
    fail line.mistake("expected signed, scale and offset, in that order")
  }

  Measurement {
    name,
    unit,
    is_signed,
    scale: Scale.of(scale) else fail line.mistake("the scale is at most 1000000000"),
    offset,
    width: common_width(line, samples),
    samples,
  }
}

fn common_width(line: Line, samples: [Sample]) -> Width {
  widths = samples.map(sample => sample.pieces.sum(piece => piece.width))
  width = widths.first() else fail line.mistake("a sample line has to follow")
  if widths.any(other => other != width) { fail line.mistake("its samples differ in width") }
  Width.of(width) else fail line.mistake("a sample has at most 32 bits")
}

// Where a piece is sent: from this bit of a frame, in one frame of each period.
data Span { start: Int, width: Int, period: Period, frame: Int }

// Ruling this out also gives each of a measurement's samples a time of its own.
fn reuses_a_bit(rhythm: Rhythm, samples: [Sample]) -> Bool {
  spans = samples
    .flat_map(sample => sample.pieces.map(piece => {
      start = sample.phase * rhythm.subframe_bits() + piece.start
      Span {
        start: start % rhythm.frame_bits(),
        width: piece.width,
        period: sample.period,
        frame: (sample.frame + start / rhythm.frame_bits()) % sample.period,
      }
    }))
    .sorted_by(span => span.start)

  // Each period divides the longest, so its frames are all that can differ.
  longest = samples.max_by(sample => sample.period) else return false
  for number in 0..longest.period {
    var end = 0
    for span in spans {
      if number % span.period != span.frame { continue }
      if span.start < end { return true }
      end = span.start + span.width
    }
  }

  false
}

// sample SUBFRAMES [in FRAMES of PERIOD] from PIECE...
//
// One line can stand for millions of pieces, so they're counted against `room` before they're made.
fn parse_samples(rhythm: Rhythm, counter: Counter?, line: Line, room: Int) -> List<Sample> {
  claim if succeeds {
    every sample in result { fits_the_cycle(counter, sample.period) }
  }

  (schedule, words) = match line.words[..] {
    [_, _, "from", _, ..] => (Schedule { period: 1, frames: [0] }, line.words[3..])
    [_, _, "in", frames, "of", period, "from", _, ..] =>
      (parse_schedule(counter, line, frames, period), line.words[7..])
    [_, _, "in", ..] if counter is not none =>
      fail line.mistake("expected sample SUBFRAMES in FRAMES of PERIOD from PIECES")
    else => fail line.mistake("expected sample SUBFRAMES from PIECES")
  }

  phases = parse_phases(rhythm, line.words[1]) else fail line.mistake(
    "the subframes are * or a list such as 1,3, each at most {rhythm.markers.size}"
  )

  reach = min(schedule.period * rhythm.markers.size - 1, max_reach)
  parsed = words.map(word => parse_piece(rhythm, word, reach))

  // With no counter, such a piece gets the same reason as any other that's out of place.
  if counter is not none and parsed.find(:out_of_reach) is some(index) {
    fail line.mistake("piece {index + 1} is more than {reach} subframes on")
  }

  pieces = all_pieces(line, parsed)
  if pieces.all(piece => piece.start >= rhythm.subframe_bits()) {
    fail line.mistake("a sample needs a piece in its own subframe")
  }

  if phases.size * schedule.frames.size * pieces.size > room {
    fail line.mistake("a frame has at most 100000 pieces")
  }

  phases.flat_map(phase => {
    schedule.frames.map(number => Sample { phase, pieces, period: schedule.period, frame: number })
  })
}

// The frames of each period in which a line takes its samples.
data Schedule { period: Period, frames: List<Int> }

fn parse_schedule(counter: Counter?, line: Line, frames_text: Str, period_text: Str) -> Schedule {
  cycle = counter?.cycle() else fail line.mistake("a period needs a counter")
  period = match period_text.parse_digits(10) {
    some(number) if number is 2 | 4 | 8 | 16 | 32 | 64 => number
    else => fail line.mistake("a period is 2, 4, 8, 16, 32 or 64")
  }

  if period > cycle {
    fail line.mistake("the period is longer than the counter's cycle of {cycle} frames")
  }

  frames = parse_list(frames_text, 0, period - 1) else fail line.mistake(
    "the frames are a list such as 0,1, all different and less than {period}"
  )
  Schedule { period, frames }
}

fn parse_phases(rhythm: Rhythm, text: Str) -> List<Phase>? {
  if text == "*" {
    return List.filled_by(rhythm.markers.size, phase => Phase(phase))
  }

  (try parse_list(text, 1, rhythm.markers.size)).map(number => Phase(number - 1))
}

// Reads different numbers from `low` to `high`, with commas between them.
fn parse_list(text: Str, low: Int, high: Int) -> List<Int>? {
  var numbers = List<Int>()
  for word in text.split(',') {
    number = try word.parse_digits(10)
    if not low <= number <= high or numbers.has(number) { return none }
    numbers.push(number)
  }

  numbers
}

// ## Pieces

type ParsedPiece = piece(Piece) | out_of_reach | malformed

fn all_pieces(line: Line, parsed: [ParsedPiece]) -> List<Piece> {
  var pieces = List<Piece>()
  for index, each in parsed {
    :piece(piece) = each else fail line.mistake("piece {index + 1} isn't some bits of a data word")
    pieces.push(piece)
  }

  pieces
}

// [+LATER:]BITS, as in 4[11:8] or +1:4[11:8]
fn parse_piece(rhythm: Rhythm, text: Str, reach: Int) -> ParsedPiece {
  var later = 0, bits = text
  if text.strip_prefix("+") is some(rest) {
    (later_text, after) = rest.cut(':')
    later = later_text.parse_digits(10) else return :malformed
    if later > reach { return :out_of_reach }
    bits = after else return :malformed
  }

  :piece(parse_bits(rhythm, bits, later) else return :malformed)
}

// WORD[[HIGH[:LOW]]], as in 4, 4[0] or 4[11:8], in the subframe that's `later` on
fn parse_bits(rhythm: Rhythm, text: Str, later: Int) -> Piece? {
  (word_text, bit_range) = text.cut('[')
  word = try word_text.parse_digits(10)
  var high = rhythm.word_bits - 1, low = 0
  if bit_range is some(range) {
    (high_text, low_text) = (try range.strip_suffix("]")).cut(':')
    high = try high_text.parse_digits(10)
    low = try (low_text else high_text).parse_digits(10)
  }

  if not 2 <= word <= rhythm.subframe_words or not low <= high < rhythm.word_bits { return none }
  Piece {
    start: later * rhythm.subframe_bits() + word * rhythm.word_bits - 1 - high,
    width: high - low + 1,
  }
}
