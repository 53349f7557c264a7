test "a number is printed as it was written" {
  text = each("0", "-1", "0.000171661376953125", "-0.5", "999999999999999999.999999999999999999")
  expect parse(text) is some(amount) and format(amount) == text
}

test "what isn't a plain decimal number is refused" {
  expect parse(each("", "-", "--1", "+1", "1.", ".5", "1e3", "1.2.3", "1.-2")) is none
  expect parse(each("0.1234567890123456789", "1234567890123456789")) is none
}

test "a time is rounded down to a nanosecond" {
  expect format(seconds_at(108, 96)) == "1.125"
  expect format(seconds_at(2, 3)) == "0.666666666"
}

test "a printed time leads back to its tick" (tick: u32, rate: BitRate) {
  expect first_tick_from(seconds_at(tick, rate), rate) == tick
  expect first_tick_from(seconds_at(tick, rate) + 1, rate) == Int(tick) + 1
  expect first_tick_from(one * one, rate) == max_tick
}
