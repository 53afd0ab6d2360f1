import ./runs { Run }
import ./samples { finished, trip, under_way }

fn drawn(run: Run, cursor: Size, size: (Int, Int)) -> Frame {
  shown = profile.best_known(run)
  raw = run.raw_counts()
  chart = Chart { shown, raw, cursor, crowded_load: 30, top_load: 40, bar_style: styles.plain }
  var frame = Frame.new(size)
  chart.draw(edit frame)
  frame
}

fn text_in(frame: Frame, style: Style) -> List<Text> {
  frame.runs().flat_map(row => row.filter(run => run.style == style).map(run => run.text))
}

test "a profile shows its trips, loads, crowding, missed boardings and counts" {
  run = under_way(trip("out", [(15, 0), (25, 0), (0, 10)]) + trip("back", [(1, 26), (0, 7)]))
  expect drawn(run, 3, (25, 9)).text().lines() == [
    "    ▏out        ▏back",
    "         40",
    "        ███  30",
    " 30 ┄15┄███┄███┄┄┄┄┄┄┄┄┄┄",
    "    ▄▄▄ ███ ███   5   !",
    "    ███ ███ ███ ▄▄▄   0",
    "  0 ────════════──▲──────",
    " on  15  25   0   1   0",
    "off   0   0  10  26   7",
  ]
}

test "crowded bars and changed counts have their own colors" {
  frame = drawn(finished(trip("out", [(29, 0), (2, 0), (0, 29)])), 0, (17, 6))
  expect text_in(frame, styles.crowded) == ["31", "▇▇▇", "════"]
  expect text_in(frame, styles.changed) == ["31"]
}

test "changed boardings and changed exits are both marked" {
  run = finished(trip("out", [(20, 0), (0, 22), (20, 0), (0, 18)]))
  expect text_in(drawn(run, 0, (25, 6)), styles.changed) == ["22", "20"]
}

test "a long run scrolls to keep the cursor in view" {
  cursor = each(0, 50, 99)
  text = drawn(under_way(trip("out", List.filled(100, (1, 1)))), cursor, (40, 9)).text()
  expect text.contains("▲")
  expect text.contains("«") == (cursor > 0) and text.contains("»") == (cursor < 99)
}

test "numbers that would run together are left out" {
  run = under_way(trip("out", [(9, 0), (9, 0), (0, 9), (0, 9)]))
  expect drawn(run, 0, (17, 9)).text().contains("18")
  expect not drawn(run, 0, (16, 9)).text().contains("18")
}
