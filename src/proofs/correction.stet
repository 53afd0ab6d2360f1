// Why the correction is the smallest that makes the counts add up.
part of correction

// No counts that add up are closer to the raw ones than `least_change`.
proof fn none_is_closer(raw: [Count], other: [Count]) {
  require raw.size == other.size and adds_up(other)
  claim distance(raw, other) >= least_change(raw)

  prove every stops in 0..=raw.size {
    distance(raw, other) >= aboard(raw) - 2 * aboard(raw[..stops])
  } by {
    distance_of_parts(raw, other, stops)
    covers_the_gap(raw[..stops], other[..stops])
    covers_the_gap(raw[stops..], other[stops..])
  }
}

proof fn distance_of_parts(raw: [Count], fixed: [Count], split: Int) {
  require raw.size == fixed.size and 0 <= split <= raw.size
  claim distance(raw, fixed)
    == distance(raw[..split], fixed[..split]) + distance(raw[split..], fixed[split..])
}

proof fn covers_the_gap(raw: [Count], fixed: [Count]) {
  require raw.size == fixed.size
  claim distance(raw, fixed) >= (aboard(raw) - aboard(fixed)).abs()
}

proof fn lightening_adds_up(from: [Count], to: [Count]) {
  require only_lightens(from, to)
  claim distance(from, to) == distance(to, from) == aboard(from) - aboard(to)
}

proof fn gap_only_grows(from: [Count], to: [Count], early: Int, late: Int) {
  require only_lightens(from, to) and 0 <= early <= late <= from.size
  claim aboard(from[..early]) - aboard(to[..early]) <= aboard(from[..late]) - aboard(to[..late])
}

proof fn one_way_is_least(raw: [Count], fixed: [Count]) {
  require only_lightens(raw, fixed) or only_lightens(fixed, raw)
  require adds_up(fixed)
  claim distance(raw, fixed) == least_change(raw)

  if only_lightens(raw, fixed) {
    lightening_adds_up(raw, fixed)
  } else {
    lightening_adds_up(fixed, raw)
  }

  none_is_closer(raw, fixed)
}

// Where the balanced load is lowest, the raw load is never lower on one side or the other. So the
// part on that side has no dip of its own to fill.
proof fn splitting_costs_nothing(raw: [Count], balanced: [Count], split: Int) {
  require only_lightens(raw, balanced) or only_lightens(balanced, raw)
  require 0 <= split <= raw.size and aboard(balanced[..split]) == lowest_load(balanced)
  claim least_change(raw[..split]) + least_change(raw[split..]) == least_change(raw)

  if only_lightens(raw, balanced) {
    prove every stops in 0..=raw.size - split { aboard(raw[split..][..stops]) >= 0 } by {
      gap_only_grows(raw, balanced, split, split + stops)
    }

    // Too many were counted on, so it's the later part that has no dip.
    prove lowest_load(raw[split..]) == 0
  } else {
    prove every stops in 0..=split { aboard(raw[..split][..stops]) >= aboard(raw[..split]) } by {
      gap_only_grows(balanced, raw, stops, split)
    }

    // Too many were counted off, so the earlier part is lowest at its end.
    prove lowest_load(raw[..split]) == aboard(raw[..split])
  }

  lowest_load_of_parts(raw, split)
}

proof fn lowest_load_of_parts(raw: [Count], split: Int) {
  require 0 <= split <= raw.size
  claim lowest_load(raw)
    == min(lowest_load(raw[..split]), aboard(raw[..split]) + lowest_load(raw[split..]))

  if split < raw.size { lowest_load_of_parts(raw[..raw.size - 1], split) }
}

proof fn parts_add_up(fixed: [Count], split: Int) {
  require 0 <= split <= fixed.size and adds_up(fixed[..split]) and adds_up(fixed[split..])
  claim adds_up(fixed)
}
