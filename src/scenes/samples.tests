// The layouts and streams that several scenes use, and the listings that they should give.
import ../bench { header, pack, rig, stream }
import ../rhythm { Rhythm }
import ./client { send }

pub const flight_layout = header(rig) + """
  measure height ft scale 0.5 offset -10
    sample 2,4 from 8[3:0] +1:2[3:0]
  measure pitch deg signed
    sample * from 3[3:0]
  measure gear flag
    sample 3 from 5[0]
  """

// Each subframe takes 12 bytes.
pub fn clean_bytes(subframes: Int) -> List<u8> {
  pack(stream(rig, subframes, (subframe, _) => subframe))
}

pub const counted_layout = header(rig) + """
  counter 1 from 7[3:0]
  measure clock s
    sample 3 from 2
  measure fuel kg
    sample 2 in 1 of 4 from 2
  measure weight kg
    sample 4 in 0,4 of 8 from 2 +5:2
  """

pub const fixed_layout = header(rig) + """
  counter 1 from 7[3:0]
  measure clock ms scale 1000
    sample 3 from 2
  measure fuel kg
    sample 2 in 2 of 4 from 2
  measure pair n
    sample 4 from 2 +1:2
  """

// Word 2 holds the second at which its subframe begins, and the counter is in this subframe.
pub fn counted_stream(seconds: Int = 80, counter_subframe: Int = 1) -> List<Bool> {
  stream(rig, seconds, (second, word) => match word {
    2 => second
    7 if second % 4 + 1 == counter_subframe => second / 4 % 16
    else => 0
  })
}

// Loses the bits from `from` up to `to`, which count half seconds.
pub fn losing(bits: [Bool], from: Int, to: Int) -> List<Bool> {
  bits[..48 * from] + bits[48 * to..]
}

// A subframe has 64 bits and lasts a second.
pub fn clocked(markers: Int) -> Rhythm {
  Rhythm {
    word_bits: 16,
    subframe_words: 4,
    bits_per_second: 64,
    markers: List.filled_by(markers, i => 0x8001 + i),
  }
}

pub fn clock_stream(rhythm: Rhythm, seconds: Int) -> List<Bool> {
  stream(rhythm, seconds, (second, word) => if word == 2 { second } else { 0 })
}

// The bench sends 40 subframes, and then goes on from this bit to the end of the 80th.
pub fn going_on_from(bit: Int) -> List<u8> {
  sent = clock_stream(clocked(16), 80)
  pack(sent[..40 * 64] + sent[bit..])
}

pub const long_layout = header(clocked(16)) + """
  measure clock s
    sample * from 2
  measure pair n
    sample 4 from 2 +5:2
  """

// A measurement of a stream in which word 2 holds the second at which its subframe begins.
pub data Series {
  name: Text,
  unit: Text,
  fraction: Text = ".125",  // how far into that second it's sampled
  value_at: fn(Int) -> Int = scaled(_, 1),
}

pub fn scaled(second: Int, scale: Int) -> Int { scale * second }

// The 12-bit word 2 of this second, and then of a later one.
pub fn paired(second: Int, later: Int) -> Int { 4_096 * second + second + later }

// The reply that has just one value in each of these seconds.
pub fn Series.listing(self, seconds: [Int]) -> Text {
  lines = seconds.map(second => "{second}{@fraction} {@name} {@value_at(second)} {@unit}\n")
  "{lines.join("")}OK {seconds.size}"
}

pub fn expect_read(series: Series, seconds: [Int]) {
  expect send("reader", "READ flight {series.name}") == series.listing(seconds)
}

pub const clock = Series { name: "clock", unit: "s" }
pub const fuel = Series { name: "fuel", unit: "kg" }
pub const weight = Series { name: "weight", unit: "kg", value_at: paired(_, 5) }

pub fn every_fourth(first: Int, last: Int) -> List<Int> {
  List.filled_by((last - first) / 4 + 1, i => first + 4 * i)
}
