import ./bench { header, rig, stream, window_of }
import ./layout

// Speed's low half comes first, and height straddles two subframes, once across the end of a frame.
const layout_text = header(rig) + """
  measure height ft
    sample 2,4 from 8 +1:2
  measure speed kt
    sample * from 6[3:0] 3[3:0]
  measure gear flag
    sample 4 from 5[0]
  """

fn plan_for_all() -> Plan {
  parsed = layout.parse(layout_text) catch _ { panic("the layout is valid") }
  Plan(parsed.rhythm, parsed.measurements.values())
}

// Word 6 of subframe 3 holds 0x036, and so on.
fn numbered_window() -> Window {
  window_of(stream(rig, 8, (subframe, word) => 16 * subframe + word))
}

test "values that are split, interleaved and sampled at different rates each get their own time" {
  plan = plan_for_all()
  run = Run { start: 288, tick: 960 + 288, phase: 3, subframes: 2 }
  expect plan.values(run, numbered_window(), 0, 2).map(value => plan.line(value)) == [
    "13.333333333 speed 99 kt\n",
    "13.614583333 gear 1 flag\n",
    "13.875 height {0x038_042} ft\n",
    "14.333333333 speed 99 kt\n",
  ]
}

test "a value with a piece beyond its run is left out, though the bits are there" {
  plan = plan_for_all()
  run = Run { start: 192, tick: 192, phase: 2, subframes: 2 }
  expect plan.values(run, numbered_window(), 0, 2).map(value => value.measurement) == [1, 1, 2]
  expect plan.first_unfinished_tick(run) == 288 + 84
  expect plan.first_unfinished_tick(Run { ..run, subframes: 3 }) is none
}
