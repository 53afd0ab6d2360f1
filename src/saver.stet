// Writes totals.json. With many rejected runs that's slow, so it can be done beside the screen.
import cores
import io
import json
import queue
import tasks
import ./snapshot { Snapshot }

pub const totals_name = "totals.json"

pub type Outcome = saved(Snapshot, io.Stat?) | failed(io.Error)

pub shared port Jobs = queue.Queue<Snapshot> { handle }
pub shared port Outcomes = queue.Queue<Outcome> { handle }

fn jobs(take request: queue.Request<Snapshot>) -> queue.Response<Snapshot> { Jobs.handle(request) }

fn outcomes(take request: queue.Request<Outcome>) -> queue.Response<Outcome> {
  Outcomes.handle(request)
}

// Runs `work`, which may start saves. None is under way once this returns.
pub fn beside<R: Owned, E>(folder: io.Folder, work: fn() -> R fails E) -> R {
  (answer, _) = tasks.all(
    () => {
      done = work()
      queue.close(jobs)
      done
    },
    () => save_each(folder),
  )
  answer
}

fn save_each(folder: io.Folder) {
  while take queue.pop(jobs) is :ok(totals) {
    if not queue.put(outcomes, attempt(folder, totals)) { return }
  }
}

// Take its outcome before starting another, or calling `write_totals`.
pub fn start(take totals: Snapshot) {
  if not queue.try_put(jobs, totals) { panic("only one save is under way at a time") }
}

// Returns none if the save is still under way.
pub fn outcome() -> Outcome? {
  if take queue.try_pop(outcomes) is :ok(ended) { ended } else { none }
}

// Returns none if the program is told to stop meanwhile.
pub fn wait_for_outcome() -> Outcome? {
  if take queue.pop(outcomes) is :ok(ended) { ended } else { none }
}

fn attempt(folder: io.Folder, take totals: Snapshot) -> Outcome {
  claim if result is :saved(kept, _) { write_totals(totals: kept) returned _ }

  write_totals(folder, totals) catch e { return :failed(e) }
  :saved(totals, stat_of_totals(folder))
}

// A file that can't be looked at is written again, and that reports what's wrong.
pub fn stat_of_totals(folder: io.Folder) -> io.Stat? {
  folder.stat(totals_name) catch _ { none }
}

pub fn write_totals(folder: io.Folder, totals: Snapshot) {
  claim if succeeds { io.Folder.save returned _ }

  // If the task has been canceled, it's the save that says so.
  text = cores.compute(() => to_json(totals)) else to_json(totals)
  folder.save(totals_name, text.value)
}

fn to_json(totals: Snapshot) -> Frozen<Text> { Frozen.of(json.pretty(json.encode(totals)) + "\n") }
