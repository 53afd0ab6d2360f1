// A run is all that a bus does from one time that it's known to be empty until the next. It may be
// several linked trips.
import json { Json }
import ./correction
import ./counts {
  Count, People, adds_up, distance, invents_nobody, is_spread, least_change, only_drops_strays,
}

pub type Percent = Int where 0 <= it <= 100

// On a quiet run, even sound counters soon miss more than the limit's share.
const small_change = 2

// One call at a stop, with what each door counted there, from the front of the bus to the back.
pub data Call { trip: Text, stop: Text, doors: List<Count> }

// totals.json has each rejected run's calls, and its readers know the stop as `name`.
pub Call is Json { stop as "name" }

// `change` is the number of boardings and exits that the correction has to add or remove.
pub type Status =
  | under_way
  | corrected(counts: List<Count>, change: People)
  | rejected(change: People)

// `calls` always has the raw counts.
pub type Run { pub readonly calls: List<Call>, pub readonly status: Status }
  claim @calls.size > 0
  claim if @status is :corrected(fixed, _) { fixed.size == @calls.size and adds_up(fixed) }

pub fn Run.new(take first: Call) -> Run { Run { calls: [first], status: :under_way } }

pub fn Run.add(edit self, take call: Call) {
  require @status is :under_way
  claim @calls == old @calls + [old call] and @status is :under_way

  @calls.push(call)
}

// Call this once the bus is known to be empty.
pub fn Run.finish(edit self, max_correction: Percent) {
  claim @calls == old @calls
  claim @status is not :under_way
  claim @status == judge(@raw_counts(), max_correction)
  claim @is_judged_by(max_correction)

  @status = judge(@raw_counts(), max_correction)
}

pub spec fn Run.is_judged_by(self, max_correction: Int) -> Bool {
  is_right_verdict(@status, @raw_counts(), max_correction)
}

pub fn Run.raw_counts(self) -> List<Count> {
  claim result.size == @calls.size
  claim every at, call in @calls {
    result[at].on == call.doors.sum(door => door.on)
      and result[at].off == call.doors.sum(door => door.off)
  }

  @calls.map(call => counts.total(call.doors))
}

// Each rider is counted where they boarded, however many trips they then stayed for.
pub fn Run.riders(self) -> People {
  claim match @status {
    :corrected(fixed, _) => result == fixed.sum(count => count.on) == fixed.sum(count => count.off)
    :under_way | :rejected(_) => result == 0
  }

  if @status is :corrected(fixed, _) { counts.total(fixed).on } else { 0 }
}

fn judge(raw: [Count], max_correction: Percent) -> Status {
  claim if adds_up(raw) { result is :corrected(fixed, _) and fixed == raw }
  claim is_right_verdict(result, raw, max_correction)

  fixed = correction.correct(raw)
  change = change_between(raw, fixed)
  counted = counts.total(raw)
  if not is_allowed(change, counted, max_correction) { return :rejected(change) }
  :corrected(fixed, change)
}

fn is_allowed(change: People, counted: Count, max_correction: Percent) -> Bool {
  if change <= small_change and max_correction > 0 { return true }
  change * 100 <= max_correction * (counted.on + counted.off)
}

// A run is rejected just if no correction at all is within the limit, which is at least two people
// unless it's 0. `share` and `allowed` are in hundredths of a person.
spec fn is_right_verdict(status: Status, raw: [Count], max_correction: Int) -> Bool {
  share = max_correction * (raw.sum(count => count.on) + raw.sum(count => count.off))
  allowed = if max_correction == 0 { 0 } else { max(share, 200) }
  match status {
    :corrected(fixed, change) => adds_up(fixed)
      and invents_nobody(raw, fixed)
      and only_drops_strays(raw, fixed)
      and is_spread(raw, fixed)
      and change == distance(raw, fixed) == least_change(raw)
      and change * 100 <= allowed
    :rejected(change) => change == least_change(raw) and change * 100 > allowed
    :under_way => false
  }
}

fn change_between(raw: [Count], fixed: [Count]) -> People {
  require raw.size == fixed.size
  claim result == distance(raw, fixed)
  claim if raw == fixed { result == 0 }

  var change: People = 0
  for at, count in raw {
    change += (count.on - fixed[at].on).abs() + (count.off - fixed[at].off).abs()
  }

  change
}
