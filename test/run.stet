// Types into the built program, PROGRAM, on a terminal of its own, and checks what it draws.
//
// Keep this to starting, a key or two and quitting. Test whole screens with a ui.Session.
import exec
import io
import net
import tasks
import extra/tui
import ./driver { wait_for }

// 1,000 buses make 20 runs of 30 stops, on 100 routes. Each run counts 78 on and 76 off, so it has
// 78 riders, and it leaves its first stop crowded.
fn city_day() -> Text {
  var feed = ""
  for run in 0..20 {
    for stop in 0..30 {
      counts = match stop {
        0 => "50,0,"
        29 => "0,48,yes"
        else => "1,1,"
      }

      for bus in 1000..2000 {
        feed.add("{bus},Route {(bus + run) % 100} {run}:00,Stop {stop},{counts}\n")
      }
    }
  }

  feed
}

// One loop whose short trips each add a stop, and one whose second trip keeps passing namesakes
// that it has used. Merging either in quadratic time would take far longer than a quit is given.
fn long_routes() -> Text {
  var feed = "1,L,A,1,1,\n1,L,B,1,1,\n1,L,A,1,1,yes\n"
  for trip in 0..100_000 { feed.add("1,L,B,1,1,\n1,L,X{trip},1,1,\n1,L,A,1,1,yes\n") }
  for stop in 0..100_000 { feed.add("2,M,X{stop},1,1,\n") }
  feed.add("2,M,A,1,1,\n".repeat(100_000) + "2,M,End,1,1,yes\n")
  for stop in 0..100_000 { feed.add("3,M,X{stop},1,1,\n3,M,A,1,1,\n") }
  feed + "3,M,End,1,1,yes\n"
}

// Starts the program, lets `use` drive it, and then quits it.
fn with_program<E>(folder: Str, use: fn(net.Conn, edit tui.Pane) fails E) {
  child = driver.start(folder)
  terminal = Exec.stream(child, :input) else panic("it has no terminal")
  var screen = tui.Pane.new(80, 24, 0)
  use(terminal, edit screen)
  terminal.add("q".bytes)

  // Read to the end, since it can't end while the terminal's buffer is full.
  while tasks.limit_waits(10s, () => terminal.next()) is not none {}
  if not exec.wait_for_end(child) is :exited(0) { panic("it didn't end cleanly") }
}

// Switches views while the feed grows. It goes by the median, since any one key may meet a busy
// machine.
fn check_key_speed(terminal: net.Conn, edit screen: tui.Pane) {
  var times = List<Duration>()
  for press in 0..20 {
    io.append_lines("feed.csv", "1000,Route 0 23:00,Stop 0,1,1,yes\n")
    _ = tasks.sleep(70ms)

    start = Clock.monotonic()
    terminal.add("\t".bytes)
    wait_for(terminal, edit screen, if press % 2 == 0 { "Routes" } else { "Fleet" })
    times.push(Clock.monotonic() - start)
  }

  if times.sorted()[times.size / 2] > 200ms { panic("keys took {times}") }
}

fn rows_in(sheet: Path) -> Int { io.read_text(sheet).count("\n") - 1 }

fn main() {
  io.save("feed.csv", "7,out,Depot,21,0,\n")
  with_program("out", (terminal, edit screen) => {
    wait_for(terminal, edit screen, "line 1")
    io.append_lines("feed.csv", "7,out,Quay,0,19,yes\n")
    wait_for(terminal, edit screen, "Riders: 21")
    terminal.add("x".bytes)
    io.append_lines("feed.csv", city_day())
    wait_for(terminal, edit screen, "Riders: 1,560,000")
    check_key_speed(terminal, edit screen)
    wait_for(terminal, edit screen, "Riders: 1,560,020")
  })

  saved = io.read_text("out/totals.json")
  if not saved.contains(`"riders": 1560020,`) { panic("it didn't save") }
  if not saved.contains(`"crowded_trips": 20000,`) { panic("the crowded trips are wrong") }
  if rows_in("out/routes.csv") != 3000 { panic("routes.csv doesn't have every stop") }
  if rows_in("out/calls.csv") != 600_020 { panic("calls.csv doesn't have every call") }

  // A feed this long is read again in many batches.
  with_program("out", (terminal, edit screen) => wait_for(terminal, edit screen, "line 600022"))
  if io.read_text("out/totals.json") != saved { panic("a restart changed the totals") }

  io.save("feed.csv", long_routes())
  with_program("long", (terminal, edit screen) => wait_for(terminal, edit screen, "line 700005"))
  if rows_in("long/routes.csv") != 300_004 { panic("the long routes have the wrong stops") }
}
