// Starting on a folder that already has totals.
import codec
import sha256
import server/scenarios { read_file, write_file }
import /test/columns { crowded_column }
import ./counts { Count }
import ./feed { Report }
import ./fleet { Totals }
import ./inputs { WayOut, down, up }
import ./machine {
  expect_start_to_save, leave, quit, saved, saved_crowded_trips, sheet, shows, start, with_feed,
}
import ./runs { Call }
import ./samples { last_stop, run_lines, two_buses }

// This was saved when a correction met in the middle, and two people weren't always allowed.
const earlier_totals = """
  \{"totals": \{"riders": 24, "corrected_runs": 1, "rejected_runs": 1},
   "included": [
     \{"vehicle": "1", "totals": \{"riders": 24, "corrected_runs": 1, "rejected_runs": 0}},
     \{"vehicle": "3", "totals": \{"riders": 0, "corrected_runs": 0, "rejected_runs": 1}}],
   "excluded": ["2"],
   "max_correction_percent": 25,
   "skipped_lines": 0,
   "feed": \{"bytes": 110,
     "sha256": "429e8a7a335f1ef07f49e901c0d8f586c5a5fc0cd19438868280bb7352f72a0f"},
   "rejected": [\{"vehicle": "3", "run": 1, "stops": [
     \{"trip": "out", "name": "Depot", "doors": [\{"on": 2, "off": 0}]},
     \{"trip": "out", "name": "Quay", "doors": [\{"on": 0, "off": 1}]}]}]}
  """

// This was saved before crowded trips were counted.
const earlier_morning_totals: Str = embed "../test/earlier_morning_totals.json"

fn is_refused(reason: Str) -> Bool {
  process = start()
  process.wait_for_exit(3s) == 1 and process.stderr().contains(reason)
}

// Half of these give the program no time to save.
type BeforeRestart = WayOut where it is :q | :sigterm | :sigkill | :power_loss

type Bus = Int where 0 <= it <= 1
type SmallLoad = Int where 1 <= it <= 300
type Mishap = removed | emptied | rolled_back

type Step =
  | call(Bus, on: u8, off: u8, ends_empty: Bool)
  | bad_line
  | toggle(Bus)
  | restart(BeforeRestart, max_correction: Percent?, crowded_load: SmallLoad?)
  | lose_totals(Mishap)

type Steps = List<Step> where it.size <= 10

fn option(name: Str, value: Int?) -> Text {
  if value is some(given) { "{name} {given} " } else { "" }
}

test "a second monitor can't overwrite the first one's totals" with scenarios {
  with_feed(() => {
    first = start()
    expect shows(first, "Riders: 67 ")
    expect is_refused("another monitor")
    expect quit(first) == 0 and saved().totals.riders == 67
  })
}

test "totals from a different feed are left alone" with scenarios {
  other_feed = each("", two_buses.replace("30 2", "31 2"))
  with_feed(() => {
    first = start()
    expect shows(first, "Riders: 67 ") and quit(first) == 0
    write_file("feed.csv", other_feed)
    expect is_refused("a different feed") and saved().totals.riders == 67
  })
}

test "damaged totals are left alone" with scenarios {
  with_feed(() => {
    write_file("out/totals.json", "notes")
    expect is_refused("is damaged") and read_file("out/totals.json") == "notes"
  })
}

test "totals that exclude an unknown vehicle are left alone" with scenarios {
  with_feed(() => {
    first = start()
    expect shows(first, "Riders: 67 ") and quit(first) == 0
    write_file("out/totals.json", json.encode(Snapshot { ..saved(), excluded: ["8"] }))
    expect is_refused("excludes 8") and saved().excluded == ["8"]
  })
}

test "after a power cut, exclusions are remembered and nothing is counted twice" with scenarios {
  with_feed(() => {
    first = start()
    expect shows(first, "Riders: 67 ")
    first.type_text("x")
    scenarios.wait(2s)
    scenarios.power_loss()
    expect saved().totals.riders == 0 and saved().excluded == ["7"]

    second = start()
    expect shows(second, "Excluded: 1")
    write_file("feed.csv", two_buses + last_stop)
    expect shows(second, "Riders: 9 ")
    second.type_text("x")
    expect quit(second) == 0
    expect saved().totals.riders == 76 and saved().excluded.is_empty()
  })
}

test "whatever fails during a start or a save, the next start loses nothing" with scenarios {
  with_feed(() => {
    first = start()
    expect shows(first, "Riders: 67 ")
    first.type_text("x")
    expect quit(first) == 0
    write_file("feed.csv", two_buses + last_stop)

    simulate(() => {
      second = start()
      scenarios.wait(1200ms)
      _ = leave(second, :sigkill)
    })

    third = start()
    expect shows(third, "Riders: 9 ") and quit(third) == 0
    expect saved().totals == Totals { riders: 9, corrected_runs: 1, rejected_runs: 1 }
    expect saved().excluded == ["7"] and saved().rejected.size == 1
  })
}

test "a start with no options leaves totals.json as it was, whatever saved it" (
  limit: Percent,
  on: u8,
  off: u8,
  excludes: Bool,
  way_out: BeforeRestart,
) with scenarios {
  set_time_limit(120s)
  with_feed(() => {
    write_file("feed.csv", two_buses + run_lines("8", "{on}", "{off}"))
    first = start("--max-correction {limit} --crowded 5")
    expect shows(first, "line 10")
    if excludes { first.type_text("x") }
    scenarios.wait(1200ms)
    expect leave(first, way_out) is not none
    before = read_file("out/totals.json") else panic("nothing was saved")

    second = start()
    scenarios.wait(1200ms)
    expect quit(second) == 0 and read_file("out/totals.json") == before
  })
}

test "however often it restarts, it saves what one reading of the feed gives" (steps: Steps)
    with scenarios {
  set_time_limit(120s)
  with_feed(() => {
    var process = start()
    var feed: Text = two_buses
    var model = samples.fleet_from(two_buses)
    var skipped = 0
    var crowded_load: SmallLoad = 50
    expect shows(process, "Riders: 67 ")
    scenarios.wait(1200ms)
    first_totals = read_file("out/totals.json") else panic("nothing was saved")
    for step in steps {
      match step {
        :call(bus, on, off, ends_empty) => {
          vehicle = copy model.vehicles[bus].id
          feed.add("{vehicle},out,Quay,{on},{off},{if ends_empty { "yes" } else { "no" }}\n")
          call = Call { trip: "out", stop: "Quay", doors: [Count { on, off }] }
          model.record(Report { vehicle, call, ends_empty })
        }
        :bad_line => {
          feed.add("nonsense\n")
          skipped += 1
        }
        :toggle(bus) => {
          process.type_text(if bus == 0 { "{up}x" } else { "{down}x" })
          model.set_excluded(bus, not model.vehicles[bus].is_excluded)
        }
        :restart(way_out, given_limit, given_load) => {
          expect leave(process, way_out) is not none
          process = start(option("--max-correction", given_limit) + option("--crowded", given_load))
          crowded_load = given_load else crowded_load
          limit = given_limit else model.max_correction
          before = replace(edit model, samples.fleet_from(feed.replace("nonsense\n", ""), limit))
          for bus, vehicle in before.vehicles { model.set_excluded(bus, vehicle.is_excluded) }
        }
        :lose_totals(:removed) => scenarios.remove_file("out/totals.json")
        :lose_totals(:emptied) => write_file("out/totals.json", "")
        :lose_totals(:rolled_back) => write_file("out/totals.json", first_totals)
      }

      write_file("feed.csv", feed)
      scenarios.wait(1200ms)
      whole_feed = Bookmark { bytes: feed.size, sha256: codec.hex(sha256.sha256(feed)) }
      expect saved() == Snapshot.new(model, crowded_load, whole_feed, skipped)
    }

    expect quit(process) == 0
  })
}

test "an earlier version's folder keeps its exclusions, and is judged again" with scenarios {
  feed = run_lines("1", "30", "20") + run_lines("2", "9", "9") + run_lines("3", "2", "1")
  with_feed(() => {
    write_file("feed.csv", feed)
    write_file("out/totals.json", earlier_totals)
    expect_start_to_save("", 25, Totals { riders: 32, corrected_runs: 2 })
    expect saved().excluded == ["2"] and saved().crowded_load == 50
  })
}

test "an earlier version's folder gains its crowded trips" with scenarios {
  with_feed(() => {
    write_file("feed.csv", samples.morning)
    write_file("out/totals.json", earlier_morning_totals)
    expect quit(start()) == 0 and saved().totals.riders == 974
    expect saved().included.map(each => each.vehicle) == ["101", "102", "205", "206"]
    expect saved_crowded_trips() == [6, 2, 2, 2, 0] and crowded_column(sheet("routes")).sum() == 18
    expect sheet("routes").lines().has("7 out,6,Station,4,37,37,57.0,67,3")
  })
}
