// Reads the text of a layout. README.md describes the format.
import ./rhythm { BitRate, Rhythm, SubframeWords, WordBits }

pub const max_layout_size = 1 << 20

// The name of a layout, a recording or a measurement.
pub type Name = Text where is_name(it)

fn is_name(text: Str) -> Bool {
  1 <= text.size <= 64 and text.bytes.all(c => c is 'a'..='z' | 'A'..='Z' | '0'..='9' | '_' | '-')
}

pub data Layout { rhythm: Rhythm }

// What's wrong with a layout. Lines count from 1.
pub data Mistake { line: Int, reason: Text }

// A line that isn't blank, without its comment.
data Line { number: Int, words: List<Str> }

fn Line.mistake(self, reason: Str) -> Mistake { Mistake { line: @number, reason } }

pub fn parse(text: Str) -> Layout fails Mistake {
  lines = split_lines(text)
  [first, second, third, fourth, ..] = lines[..] else fail Mistake {
    line: text.lines().size + 1,
    reason: "a layout begins with word_bits, subframe_words, bits_per_second and markers",
  }

  word_bits = WordBits.of(parse_setting(first, "word_bits"))
    else fail first.mistake("a word has 8 to 32 bits")
  subframe_words = SubframeWords.of(parse_setting(second, "subframe_words"))
    else fail second.mistake("a subframe has 2 to 8192 words")
  bits_per_second = BitRate.of(parse_setting(third, "bits_per_second"))
    else fail third.mistake("the rate is 1 to 1000000000 bits a second")
  markers = parse_markers(fourth, word_bits)
  if not 2 <= markers.size <= rhythm.max_markers { fail fourth.mistake("give 2 to 64 markers") }

  if lines.get(4) is some(extra) { fail extra.mistake("expected the end of the layout") }
  Layout { rhythm: Rhythm { word_bits, subframe_words, bits_per_second, markers } }
}

fn split_lines(text: Str) -> List<Line> {
  var lines = List<Line>()
  for index, line in text.lines() {
    words = line.cut('#').0.words().list()
    if not words.is_empty() { lines.push(Line { number: index + 1, words }) }
  }

  lines
}

fn parse_setting(line: Line, name: Str) -> Int {
  match line.words[..] {
    [key, value] if key == name and parse_number(value) is some(number) => number
    else => fail line.mistake("expected {name} and a number")
  }
}

fn parse_number(word: Str) -> Int? {
  if word.strip_prefix("0x") is some(digits) {
    digits.parse_digits(16)
  } else {
    word.parse_digits(10)
  }
}

fn parse_markers(line: Line, word_bits: WordBits) -> List<Int> {
  if line.words[0] != "markers" { fail line.mistake("expected markers") }

  var markers = Set<Int>()
  for word in line.words[1..] {
    marker = parse_number(word) else fail line.mistake("a marker has to be a number")
    if marker >= 1 << word_bits { fail line.mistake("marker {marker} doesn't fit in a word") }
    if rhythm.hides_small_slips(marker, word_bits) {
      fail line.mistake("marker 0x{marker.hex(1)} repeats itself, so it could hide a small slip")
    }

    if not markers.add(marker) { fail line.mistake("each subframe needs its own marker") }
  }

  markers.keys()
}
