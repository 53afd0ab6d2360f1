// What's saved in totals.json.
import json { Json }
import ./fleet { Fleet, Totals, Vehicle }
import ./follower { Bookmark }
import ./profile { CrowdedLoad }
import ./runs { Call, Percent }

// Only `excluded`, `max_correction_percent`, `crowded_load` and `feed` are used at the next start.
// The rest is worked out again from the feed.
pub data Snapshot {
  totals: Totals,
  included: List<VehicleTotals>,
  excluded: List<Text>,
  max_correction_percent: Percent,
  crowded_load: CrowdedLoad?,  // Earlier versions didn't save this.
  skipped_lines: Int,
  feed: Bookmark,
  rejected: List<RejectedRun>,
}

pub data VehicleTotals { vehicle: Text, totals: Totals }

// `run` counts the vehicle's runs from 1.
pub data RejectedRun { vehicle: Text, run: Int, calls: List<Call> }

pub RejectedRun is Json { calls as "stops" }

pub Snapshot is Json { is_saved = true }

pub fn Snapshot.new(
  buses: Fleet,
  crowded_load: CrowdedLoad,
  take feed: Bookmark,
  skipped_lines: Int,
) -> Snapshot {
  claim result.describes(buses, crowded_load)
  claim result.feed == old feed and result.skipped_lines == skipped_lines
  claim result.included.sum(each => each.totals.riders) == result.totals.riders
  claim result.included.sum(each => each.totals.crowded_trips) == result.totals.crowded_trips

  var included = List<VehicleTotals>(), excluded = List<Text>()
  for vehicle in buses.vehicles {
    if vehicle.is_excluded {
      excluded.push(vehicle.id)
    } else {
      included.push(VehicleTotals { vehicle: vehicle.id, totals: vehicle.totals(crowded_load) })
    }
  }

  Snapshot {
    totals: buses.totals(crowded_load),
    included,
    excluded,
    max_correction_percent: buses.max_correction,
    crowded_load,
    skipped_lines,
    feed,
    rejected: rejected_runs(buses),
  }
}

// An excluded vehicle's are kept too, since they're the evidence against it.
fn rejected_runs(buses: Fleet) -> List<RejectedRun> {
  claim are_rejected_runs_of(result, buses)

  var rejected = List<RejectedRun>()
  for vehicle in buses.vehicles {
    for at, run in vehicle.runs {
      if run.status is :rejected(_) {
        rejected.push(RejectedRun { vehicle: vehicle.id, run: at + 1, calls: run.calls })
      }
    }
  }

  rejected
}

pub spec fn Snapshot.describes(self, buses: Fleet, crowded_load: CrowdedLoad) -> Bool {
  @has_totals_of(buses, crowded_load)
    and are_rejected_runs_of(@rejected, buses)
    and @max_correction_percent == buses.max_correction
    and @crowded_load == crowded_load
}

// Each vehicle is listed once, either with its own totals or as excluded.
spec fn Snapshot.has_totals_of(self, buses: Fleet, crowded_load: Int) -> Bool {
  buses.has_totals(@totals, crowded_load)
    and @excluded
      == buses.vehicles.filter(vehicle => vehicle.is_excluded).map(vehicle => vehicle.id)
    and @included.size == buses.included().size
    and every at, vehicle in buses.included() {
      @included[at].vehicle == vehicle.id and vehicle.has_totals(@included[at].totals, crowded_load)
    }
}

// Every rejected run is listed with its raw counts, and there's no room for anything else.
spec fn are_rejected_runs_of(listed: [RejectedRun], buses: Fleet) -> Bool {
  listed.size == buses.vehicles.sum(vehicle => vehicle.rejected_runs())
    and every vehicle in buses.vehicles {
      every at, run in vehicle.runs {
        if run.status is :rejected(_) { has_run(listed, vehicle, at) }
      }
    }
}

spec fn has_run(listed: [RejectedRun], vehicle: Vehicle, at: Int) -> Bool {
  require 0 <= at < vehicle.runs.size

  any kept in listed {
    kept.vehicle == vehicle.id and kept.run == at + 1 and kept.calls == vehicle.runs[at].calls
  }
}
