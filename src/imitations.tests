import random
import ./bench { bits_of, rig, stream, window_of }
import ./layout
import ./measurements { Piece }
import ./search
import ./tracker { Tracker }
import ./turns { Turns }

with Turns = turns.new()

// A flawless stream from subframe 1 of frame `first`. Each data word is `steady`, apart from the
// counter's bits.
fn counted_stream(
  rhythm: Rhythm,
  counter: Counter,
  steady: Int,
  first: Int,
  subframes: Int,
) -> List<Bool> {
  var bits = stream(rhythm, subframes, (_, _) => steady)
  places = counter.pieces.flat_map(piece => List.filled_by(piece.width, i => piece.start + i))
  for subframe in counter.phase..subframes by rhythm.markers.size {
    for i, bit in bits_of(first + subframe / rhythm.markers.size, counter.width) {
      bits[subframe * rhythm.subframe_bits() + places[i]] = bit
    }
  }

  bits
}

fn text_with(markers: Str, counter: Str) -> Text {
  "word_bits 16\nsubframe_words 3\nbits_per_second 1\nmarkers {markers}\ncounter {counter}"
}

fn parse_with(markers: Str, counter: Str) -> layout.Layout {
  layout.parse(text_with(markers, counter))
}

test "a counter is refused if a flawless stream of steady data would never lock" {
  // In the first, the counter's top three bits are read as marker 1, and the data's as marker 2.
  // In the second, 0x8004 is read one bit late as 9 whenever the counter is odd.
  (markers, counter_text, steady, first) =
    each(("1 2", "1 from 3[3:0]", 4, 2), ("0x2001 0x4002 0x8004 9 18", "3 from 2[0] 2[15]", 0, 1))
  expect parse_with(markers, counter_text) fails layout.Mistake {
    line: 5,
    reason: "this counter can imitate the markers, so steady data could stop every lock",
  }

  saved = layout.parse_saved(text_with(markers, counter_text))
  bits = counted_stream(saved.rhythm, saved.counter else panic("it has one"), steady, first, 400)
  var tracker = Tracker(saved.rhythm)
  expect tracker.receive(window_of(bits)) == [] and tracker.has_seen_ambiguity
}

test "a counter that only imitates the markers now and then, or never, is accepted" {
  markers = each("0x247 0x5b8", "0xeb90 0x146f", "0x247 0x5b8 0xa47 0xdb8", "1 2 3 4")
  _ = parse_with(markers, "1 from 3[{each(1..16)}:0]")
  _ = parse_with("1 2", "1 from 3[{each(4..16)}:0]")
}

test "an imitation in every other frame leaves room for a lock with 12 markers, but not with 11" {
  count = each(11, 12)
  markers = List.filled_by(count, i => [0x2001, 0x4002, 0x8004, 9, 18].get(i) else (0x7100 + 2 * i))
  drawn = Rhythm { ..rig, word_bits: 16, markers }
  counter = Counter { phase: 2, pieces: [31, 16].map(start => Piece { start, width: 1 }), width: 2 }
  expect can_stop_every_lock(drawn, counter) == (count == 11)

  var tracker = Tracker(drawn)
  found = tracker.receive(window_of(counted_stream(drawn, counter, 0, 1, 200)))
  expect found.is_empty() == (count == 11)
}

// Two markers that are mostly zeros and differ in a bit or two, or a few that are each the last one
// with a bit shifted in.
fn random_close_markers(edit rng: random.Rng) -> Rhythm {
  loop {
    word_bits = [8, 8, 10, 11][rng.below(4)]
    var markers = List<Int>()
    if rng.chance(0.6) {
      shift = rng.between(2, word_bits - 4)
      markers = List.filled_by(2, _ => rng.below(4) << shift)
    } else {
      markers.push(rng.below(1 << word_bits))
      for i in 0..rng.between(4, 8) {
        markers.push((2 * markers[i] + if i == 2 { 1 } else { 0 }) % (1 << word_bits))
      }
    }

    drawn = Rhythm { ..rig, word_bits, subframe_words: 2, markers }
    if Set.of(markers).size == markers.size and not drawn.can_be_read_out_of_step() { return drawn }
  }
}

// Its bits are side by side or scattered. With more than two markers, one is where the 1 would be
// shifted in.
fn random_counter(drawn: Rhythm, edit rng: random.Rng) -> Counter {
  (word_bits, width) = (drawn.word_bits, rng.between(2, 5))
  if drawn.markers.size == 2 and rng.chance(0.5) {
    start = word_bits + rng.between(0, word_bits - width)
    return Counter { phase: rng.below(2), pieces: [Piece { start, width }], width }
  }

  var places = rng.sample(List.filled_by(word_bits - 1, i => word_bits + 1 + i), width)
  if drawn.markers.size > 2 { places[[0, width - 1, width - 1][rng.below(3)]] = word_bits }
  phase = if drawn.markers.size > 2 { 2 } else { rng.below(2) }
  Counter { phase, pieces: places.map(start => Piece { start, width: 1 }), width }
}

// Whether the search finds a lock at 16 real markers in a row, so that no doubt can reach the last.
fn has_room_for_a_lock(drawn: Rhythm, counter: Counter, steady: Int) -> Bool {
  end = 8 + counter.cycle() * drawn.markers.size + 16
  window = window_of(counted_stream(drawn, counter, steady, 0, end + 16))
  var locks = 0
  for subframe in 8..end {
    verdict = search.judge(drawn, window, subframe * drawn.subframe_bits())
    locks = if verdict is :lock(_) { locks + 1 } else { 0 }
    if locks == 16 { return true }
  }

  false
}

test "a counter can stop every lock just when some steady data leaves the search none" (seed: u32) {
  var rng = random.new(seed)
  drawn = random_close_markers(edit rng)
  counter = random_counter(drawn, edit rng)
  every_word = List.filled_by(1 << drawn.word_bits, word => word)
  expect can_stop_every_lock(drawn, counter)
    == every_word.any(steady => not has_room_for_a_lock(drawn, counter, steady))
}
