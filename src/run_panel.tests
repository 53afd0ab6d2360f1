// A run's figures and chart, the cursor, and the line on crowding.
import ./inputs { down, left, right }
import ./samples { Few, receive, two_buses }
import ./screens { NameSize, Screen }

// Each stop's name has this many letters before its number, and the bus leaves with 48 to 51.
type Ride = List<(NameSize, Few)> where 1 <= it.size <= 12
type Columns = Int where 40 <= it <= 160

// The numbers that are drawn in this style, row by row.
fn Screen.numbers_in(edit self, style: Style) -> List<Int> {
  @frame().runs().flat_map(row => row.filter_map(run => if run.style == style {
    run.text.trim().to_int()
  } else {
    none
  }))
}

// The panel's line on crowding.
fn Screen.crowding_after(edit self, keys: Str) -> Text {
  line = @press(keys).lines().first_where(each => each.contains("│Crowded")).map(each => copy each)
  (line else panic("nothing is crowded")).split_text("│").list()[3].trim()
}

test "a provisional profile is corrected and redrawn when the bus empties" {
  var screen = Screen.new("7,out,Depot,19,0,\n7,out,Market,0,21,")
  before = screen.press("")
  expect before.contains("Provisional")
  expect before.contains("▲ Market: 0 on, 21 off, 0 aboard, too many off")

  receive(edit screen.app, "7,out,Quay,0,0,yes")
  after = screen.press(left)
  expect after.contains("Corrected: 21 riders") and after.contains("changed by 2 (5.0%)")
  expect after.contains("▲ Market: 0 on, 21 off, 0 aboard ")
  expect screen.press(left).contains("▲ Depot: 19→21 on, 0 off, 21 aboard")
  expect screen.press("r").contains("▲ Depot: 19 on, 0 off, 19 aboard")
}

test "the chart draws the corrected loads, or the raw ones after r" {
  var screen = Screen.new("7,out,Depot,19,0,\n7,out,Market,0,9,")
  expect screen.numbers_in(styles.provisional) == [19, 10]

  receive(edit screen.app, "7,out,Quay,0,12,yes")
  expect screen.numbers_in(styles.corrected) == [21, 12, 0]
  expect screen.numbers_in(styles.changed) == [21] and not screen.press("").contains("!")

  expect screen.press("r").contains("!")
  expect screen.numbers_in(styles.provisional) == [19, 10, 0]
  expect screen.numbers_in(styles.changed).is_empty()
}

test "a rejected run is drawn from its raw counts, and never seems within the limit" {
  var screen = Screen { app: App.new(3, 5000), session: ui.Session.new((80, 24)) }
  receive(edit screen.app, "7,out,Depot,1029,0,\n7,out,Quay,0,969,yes")
  expect screen.numbers_in(styles.rejected) == [1029, 60]

  text = screen.press("")
  expect text.contains("Rejected: over 3%") and text.contains("would change by 60 (3.1%)")
}

test "the chart and the list turn red at the crowded load" {
  var screen = Screen { app: App.new(10, 30), session: ui.Session.new((80, 24)) }
  receive(edit screen.app, "7,out,Depot,29,0,\n7,out,Market,1,0,\n8,out,Depot,29,0,")
  expect screen.numbers_in(styles.crowded) == [30]
  expect screen.numbers_in(styles.provisional) == [29]

  receive(edit screen.app, "8,out,Market,1,0,")
  expect screen.numbers_in(styles.crowded) == [30, 30]
}

test "the cursor moves both ways through stops, trips and runs, and stops at the ends" {
  var screen = Screen.new("{two_buses}7,late,Mill,4,0,")
  expect screen.press("[[{left}").contains("▲ Depot: 32→34 on")
  expect screen.press("{right}{right}").contains("Trip out: 61 boarded ")
  expect screen.press(right).contains("Trip back: 6 boarded")
  expect screen.press("{right}{right}").contains("▲ Depot: 0 on, 19 off, 0 aboard")
  expect screen.press("]]").contains("▲ Mill: 4 on")
}

test "a rejected run can be studied while counts arrive, until f is pressed" {
  var screen = Screen.new(two_buses)
  _ = screen.press("{down}[")
  receive(edit screen.app, "12,down,Bridge,1 0,0 0,")
  text = screen.press("")
  expect text.contains("Rejected: over 10%, raw counts kept")
    and text.contains("▲ Mill: 20 on, 0 off")
  expect text.contains("Counted 20 on, 5 off; would change by 15 (60.0%)") and text.contains("✗ ○")
  expect screen.press("f").contains("▲ Bridge: 1 on, 0 off, 10 aboard")
}

test "a real stop's name leaves room for its load" {
  var screen = Screen.new("7,out,Massachusetts Ave @ Marlborough St,45,0,")
  expect screen.press("").contains(": 45 on, 0 off, 45 aboard")
}

test "a linked trip says who stayed aboard, and a crowded stretch is named" {
  var screen = Screen.new(two_buses)
  text = screen.press("")
  expect text.contains("Trip back: 6 boarded, 13 already aboard")
  expect text.contains("Crowded: Market to Quay (58)")

  receive(edit screen.app, "7,out,Depot,50,0,")
  expect screen.press("").contains("Crowded: Depot onward (50)")
}

test "crowded stretches are named in full if they fit together" {
  var screen = Screen.new("7,a,Mill,50,0,\n7,a,Royal Hospital,0,1,\n7,a,Quay,1,0,")
  expect screen.press("").contains("Crowded: Mill to Royal Hospital (50), Quay onward (50)")
}

test "stretches that don't fit together are shown one at a time, by the chosen stop" {
  to_second_run = "{down}{down}[[[]"
  var screen = Screen.new(samples.morning)
  expect screen.press(to_second_run).contains("Bus 205, run 2 of")
  for stop in 0..screen.app.fleet.vehicles[2].runs[1].calls.size {
    expect screen.crowding_after(if stop == 0 { "" } else { right })
      == if stop < 4 {
        "Crowded 1 of 2: College to Town Hall (63)"
      } else {
        "Crowded 2 of 2: Town Hall to Orchard (61)"
      }
  }

  var wide = Screen.new(samples.morning, (120, 24))
  expect wide.crowding_after(to_second_run)
    == "Crowded: College to Town Hall (63), Town Hall to Orchard (61)"
}

test "at any width, the crowded stretch at the chosen stop or the next one shows its peak" (
  ride: Ride,
  columns: Columns,
  is_wide: Bool,
) {
  letter = if is_wide { "駅" } else { "n" }
  stops = List.filled_by(ride.size, at => "{letter.repeat(ride[at].0 / 3)}{at}")
  var screen = Screen.new("", (columns, 24)), load = 0
  for at, name in stops {
    receive(edit screen.app, "7,out,{name},{48 + ride[at].1},{load},")
    load = 48 + ride[at].1
  }

  stretches = profile.provisional(screen.app.fleet.vehicles[0].runs[0]).crowded_stretches(50)
  if stretches.is_empty() { return }

  whole = stretches.map(stretch => {
    until = if stops.get(stretch.end) is some(name) { "to {name}" } else { "onward" }
    "{stops[stretch.first]} {until} ({stretch.peak})"
  })

  fits = tui.display_width("Crowded: " + whole.join(", ")) <= columns - 25
  for stop in reverse 0..stops.size {
    line = screen.crowding_after(if stop == stops.size - 1 { "" } else { left })
    at = min(stretches.count(stretch => stretch.end <= stop), stretches.size - 1)
    heading = if stretches.size == 1 {
      "Crowded: "
    } else {
      "Crowded {at + 1} of {stretches.size}: "
    }

    if fits {
      expect line == "Crowded: " + whole.join(", ")
    } else if tui.display_width(heading + whole[at]) <= columns - 25 {
      expect line == heading + whole[at]
    } else {
      expect line.ends_with(" ({stretches[at].peak})")
      if columns >= 64 {
        expect line.starts_with(heading) and line.contains("{stretches[at].first} ")
      }
    }
  }
}
