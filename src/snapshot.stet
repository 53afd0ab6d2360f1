// What's saved in totals.json.
import json { Json }
import ./fleet { Fleet, Totals }
import ./follower { Bookmark }
import ./runs { Percent, Stop }

// Only `excluded` and `feed` are used at the next start. The rest is worked out again from the
// feed.
pub data Snapshot {
  totals: Totals,
  included: List<VehicleTotals>,
  excluded: List<Text>,
  max_correction_percent: Percent,
  skipped_lines: Int,
  feed: Bookmark,
  rejected: List<RejectedRun>,
}

pub data VehicleTotals { vehicle: Text, totals: Totals }

// `run` counts the vehicle's runs from 1.
pub data RejectedRun { vehicle: Text, run: Int, stops: List<Stop> }

pub Snapshot is Json { is_saved = true }

pub fn Snapshot.new(buses: Fleet, take feed: Bookmark, skipped_lines: Int) -> Snapshot {
  claim result.totals.riders == buses.included_riders()
  claim result.included.sum(each => each.totals.riders) == result.totals.riders

  var included = List<VehicleTotals>(), excluded = List<Text>()
  for vehicle in buses.vehicles {
    if vehicle.is_excluded {
      excluded.push(vehicle.id)
    } else {
      included.push(VehicleTotals { vehicle: vehicle.id, totals: vehicle.totals() })
    }
  }

  Snapshot {
    totals: buses.totals(),
    included,
    excluded,
    max_correction_percent: buses.max_correction,
    skipped_lines,
    feed,
    rejected: rejected_runs(buses),
  }
}

// An excluded vehicle's are kept too, since they're the evidence against it.
fn rejected_runs(buses: Fleet) -> List<RejectedRun> {
  var rejected = List<RejectedRun>()
  for vehicle in buses.vehicles {
    for at, run in vehicle.runs {
      if run.status is :rejected(_) {
        rejected.push(RejectedRun { vehicle: vehicle.id, run: at + 1, stops: run.stops })
      }
    }
  }

  rejected
}
