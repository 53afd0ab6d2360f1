// Every vehicle that has reported, with its runs.
import ./counts { People }
import ./feed { Report }
import ./profile { CrowdedLoad }
import ./proofs/crowded_trips
import ./runs { Call, Percent, Run }
import ./trips { FinishedTrip }

// Its runs are in the order that they were made. The finished ones' trips are kept beside them, so
// that gathering the routes needn't read every call.
pub type Vehicle {
  pub readonly id: Text,
  pub readonly runs: List<Run>,
  pub readonly trips: List<FinishedTrip> = [],
  pub readonly is_excluded: Bool = false,
}
  claim @runs.size > 0
  claim every at in 0..@runs.size - 1 { @runs[at].status is not :under_way }
  claim @trips.sum(trip => trip.riders) == @runs.sum(run => corrected_boardings(run))
  claim every trip in @trips { trip.run < @runs.size and trip.is_part_of(@runs[trip.run]) }
  claim every load: Int {
    @trips.count(trip => trip.peak_load >= load) == crowded_trips_in(@runs, load)
  }

pub type Fleet { pub readonly max_correction: Percent, pub readonly vehicles: List<Vehicle> = [] }
  // The vehicles are in the order of their ids, so none is listed twice.
  claim every later in 0..@vehicles.size {
    every at in 0..later { comes_before(@vehicles[at].id, @vehicles[later].id) }
  }
  // Every finished run was corrected or rejected by its own raw counts, and by the one limit.
  claim every vehicle in @vehicles {
    every run in vehicle.runs {
      run.status is :under_way or run.is_judged_by(@max_correction)
    }
  }

// A crowded trip is a corrected one that left at least one of its stops crowded.
pub data Totals {
  riders: People = 0,
  crowded_trips: Int = 0,
  corrected_runs: Int = 0,
  rejected_runs: Int = 0,
}

pub fn Fleet.new(max_correction: Percent) -> Fleet { Fleet { max_correction } }

pub fn Fleet.record(edit self, take report: Report) {
  spec line = old report
  claim is_recorded(line, (old self).runs_of(line.vehicle), @runs_of(line.vehicle))
  claim every other: Text {
    other == line.vehicle or @runs_of(other) == (old self).runs_of(other)
  }

  claim every each: Text { @excludes(each) == (old self).excludes(each) }
  claim @max_correction == old @max_correction

  Report { vehicle: id, call, ends_empty } = take report
  at = @position_for(id)
  if at < @vehicles.size and @vehicles[at].id == id {
    @vehicles[at].add(call)
  } else {
    @vehicles.insert(at, Vehicle { id, runs: [Run.new(call)] })
  }

  if ends_empty { @vehicles[at].finish_run(@max_correction) }
}

// The finished runs are as they were. The call is added to the run under way, or else starts a new
// one, and that run ends just if the bus is empty.
spec fn is_recorded(report: Report, before: [Run], after: [Run]) -> Bool {
  latest = after.last() else return false
  earlier = after[..after.size - 1]
  if (latest.status is :under_way) == report.ends_empty { return false }

  if before.last() is some(current) and current.status is :under_way {
    earlier == before[..before.size - 1] and latest.calls == current.calls + [report.call]
  } else {
    earlier == before and latest.calls == [report.call]
  }
}

spec fn Fleet.runs_of(self, id: Str) -> [Run] {
  if @vehicles.first_where(vehicle => vehicle.id == id) is some(found) { found.runs } else { [] }
}

pub spec fn Fleet.excludes(self, id: Str) -> Bool {
  any vehicle in @vehicles { vehicle.id == id and vehicle.is_excluded }
}

pub fn Fleet.find(self, id: Str) -> Size? {
  claim match result {
    some(at) => at < @vehicles.size and @vehicles[at].id == id
    none => every vehicle in @vehicles { vehicle.id != id }
  }

  at = @position_for(id)
  if at < @vehicles.size and @vehicles[at].id == id { at } else { none }
}

fn Fleet.position_for(self, id: Str) -> Size {
  claim result <= @vehicles.size
  claim every at, vehicle in @vehicles { comes_before(vehicle.id, id) == (at < result) }

  @vehicles.partition_point(vehicle => comes_before(vehicle.id, id))
}

// Shorter ids come first, so that numbers are in their usual order.
fn comes_before(id: Str, other: Str) -> Bool { (id.size, id) < (other.size, other) }

pub fn Fleet.set_excluded(edit self, at: Size, is_excluded: Bool) {
  require at < @vehicles.size
  claim @only_differs_by_exclusion(old self, at, is_excluded)

  @vehicles[at].is_excluded = is_excluded
}

pub spec fn Fleet.only_differs_by_exclusion(
  self,
  before: Fleet,
  at: Int,
  is_excluded: Bool,
) -> Bool {
  @vehicles.size == before.vehicles.size
    and @max_correction == before.max_correction
    and every each, vehicle in before.vehicles {
      @vehicles[each] == if each == at { Vehicle { ..vehicle, is_excluded } } else { vehicle }
    }
}

pub fn Fleet.totals(self, crowded_load: CrowdedLoad) -> Totals {
  claim @has_totals(result, crowded_load)

  var sum = Totals {}
  for at, vehicle in @vehicles {
    invariant are_totals_of(sum, @vehicles[..at].filter(each => not each.is_excluded), crowded_load)

    if vehicle.is_excluded { continue }
    own = vehicle.totals(crowded_load)
    sum.riders += own.riders
    sum.crowded_trips += own.crowded_trips
    sum.corrected_runs += own.corrected_runs
    sum.rejected_runs += own.rejected_runs
  }

  sum
}

pub fn Vehicle.totals(self, crowded_load: CrowdedLoad) -> Totals {
  claim @has_totals(result, crowded_load)

  var sum = Totals { crowded_trips: @trips.count(trip => trip.is_crowded(crowded_load)) }
  for run in @runs {
    sum.riders += run.riders()
    match run.status {
      :corrected(_, _) => sum.corrected_runs += 1
      :rejected(_) => sum.rejected_runs += 1
      :under_way => {}
    }
  }

  sum
}

pub spec fn Fleet.included(self) -> [Vehicle] {
  @vehicles.filter(vehicle => not vehicle.is_excluded)
}

pub spec fn Fleet.riders(self) -> Int { @included().sum(vehicle => vehicle.riders()) }

pub spec fn Fleet.has_totals(self, totals: Totals, crowded_load: Int) -> Bool {
  are_totals_of(totals, @included(), crowded_load)
}

spec fn are_totals_of(totals: Totals, vehicles: [Vehicle], crowded_load: Int) -> Bool {
  totals.riders == vehicles.sum(vehicle => vehicle.riders())
    and totals.crowded_trips
      == vehicles.sum(vehicle => crowded_trips_in(vehicle.runs, crowded_load))
    and totals.corrected_runs == vehicles.sum(vehicle => vehicle.corrected_runs())
    and totals.rejected_runs == vehicles.sum(vehicle => vehicle.rejected_runs())
}

pub spec fn Vehicle.has_totals(self, totals: Totals, crowded_load: Int) -> Bool {
  totals.riders == @riders()
    and totals.crowded_trips == crowded_trips_in(@runs, crowded_load)
    and totals.corrected_runs == @corrected_runs()
    and totals.rejected_runs == @rejected_runs()
}

pub spec fn Vehicle.riders(self) -> Int { @runs.sum(run => corrected_boardings(run)) }

spec fn crowded_trips_in(made: [Run], crowded_load: Int) -> Int {
  made.sum(run => if run.status is :under_way {
    0
  } else {
    crowded_trips.count_in(run, crowded_load)
  })
}

spec fn Vehicle.corrected_runs(self) -> Int { @runs.count(run => run.status is :corrected(_, _)) }

pub spec fn Vehicle.rejected_runs(self) -> Int { @runs.count(run => run.status is :rejected(_)) }

pub spec fn corrected_boardings(run: Run) -> Int {
  if run.status is :corrected(fixed, _) { fixed.sum(count => count.on) } else { 0 }
}

pub fn Vehicle.latest_run(self) -> read Run { @runs[@runs.size - 1] }

fn Vehicle.add(edit self, take call: Call) {
  if @latest_run().status is :under_way {
    @runs[@runs.size - 1].add(call)
  } else {
    @runs.push(Run.new(call))
  }
}

fn Vehicle.finish_run(edit self, max_correction: Percent) {
  require @latest_run().status is :under_way

  latest = @runs.size - 1
  @runs[latest].finish(max_correction)
  @trips.append(trips.of_run(@runs[latest], latest))
}
