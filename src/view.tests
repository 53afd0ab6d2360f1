// The keys and the lines that the two views share.
import ./inputs { down, right }
import ./samples { two_buses }
import ./screens { Screen }

test "bad lines are reported, and the rest are still read" {
  var screen = Screen.new("nonsense\n7,out,Depot,-1,0,\n{two_buses}")
  text = screen.press("")
  expect text.contains("2 lines skipped. Line 2: expected a count") and text.contains("Riders: 67")
}

test "any keys work at any size, and no load is negative" (
  choices: List<u8>,
  columns: u8,
  rows: u8,
) {
  var screen = Screen.new("{two_buses}12,down,Bridge,0,40,", (columns % 120, rows % 40))
  _ = screen.frame()
  for choice in choices.first_items(30) {
    events = screen.session.active_events()
    screen.session.send_event(events[choice % events.size])
    expect not screen.frame().text().contains("-")
  }
}

test "the bus view's keys all fit in 80 columns" {
  var screen = Screen.new(two_buses)
  expect screen.press("").lines().last()
    == "↑↓←→ move [ ] run f follow r raw x exclude Tab routes w write Space pause q quit"
}

test "the bus view's keys do nothing among the routes, and each view keeps its place" {
  var screen = Screen.new(samples.morning)
  buses = screen.press("{down}[{right}")
  routes = screen.press("\t{down}{down}{right}{right}")
  expect screen.press(each("x", "r", "f", "[", "]")) == routes
  expect screen.press("\t") == buses and screen.press("\t") == routes
  expect screen.press(" ").contains("Paused")
}
