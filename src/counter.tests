import ./bench { header, rig }
import ./layout

fn counter_of(text: Str) -> Counter {
  layout.parse_saved("{header(rig)}counter {text}").counter else panic("the layout has a counter")
}

test "a counter ends with another just when that has its lowest bits, in the same order" {
  own = counter_of("1 from 7[3:0]")
  for (text, is_its_end, ends_with_it) in [
    ("1 from 7[3:0]", true, true),
    ("1 from 7[3] 7[2:1] 7[0]", true, true),
    ("1 from 7", false, true),
    ("1 from 6 7[3:0]", false, true),
    ("1 from 7[2:0]", true, false),
    ("1 from 6[3:2] 7[1:0]", false, false),
    ("1 from 7[1] 7[3:2] 7[0]", false, false),
    ("1 from 7[3:1]", false, false),
    ("1 from 7[1:0] 7[3:2]", false, false),
    ("1 from 6[3:0]", false, false),
    ("2 from 7[3:0]", false, false),
  ] {
    other = counter_of(text)
    expect own.ends_with(other) == is_its_end and other.ends_with(own) == ends_with_it
  }

  expect not counter_of("1 from 6[11] 6[2:0] 7").ends_with(counter_of("1 from 6[3:0] 7"))
}
