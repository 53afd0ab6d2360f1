// Why the correction is the smallest that makes the counts add up.
part of correction

// No counts that add up are closer to the raw ones than `least_change`.
proof fn none_is_closer(raw: [Count], other: [Count]) {
  require raw.size == other.size and adds_up(other)
  claim distance(raw, other) >= least_change(raw)

  prove every stops in 0..=raw.size {
    distance(raw, other) >= aboard(raw) - 2 * aboard(raw[..stops])
  } by {
    distance_of_parts(raw, other, stops)
    covers_the_gap(raw[..stops], other[..stops])
    covers_the_gap(raw[stops..], other[stops..])
  }
}

proof fn distance_of_parts(raw: [Count], fixed: [Count], split: Int) {
  require raw.size == fixed.size and 0 <= split <= raw.size
  claim distance(raw, fixed)
    == distance(raw[..split], fixed[..split]) + distance(raw[split..], fixed[split..])
}

proof fn covers_the_gap(raw: [Count], fixed: [Count]) {
  require raw.size == fixed.size
  claim distance(raw, fixed) >= (aboard(raw) - aboard(fixed)).abs()
}

proof fn lightening_adds_up(from: [Count], to: [Count]) {
  require only_lightens(from, to)
  claim distance(from, to) == distance(to, from) == aboard(from) - aboard(to)
}

proof fn one_way_is_least(raw: [Count], fixed: [Count]) {
  require only_lightens(raw, fixed) or only_lightens(fixed, raw)
  require adds_up(fixed)
  claim distance(raw, fixed) == least_change(raw)

  if only_lightens(raw, fixed) {
    lightening_adds_up(raw, fixed)
  } else {
    lightening_adds_up(fixed, raw)
  }

  none_is_closer(raw, fixed)
}

proof fn shares_are_scaled(
  raw: [Count],
  fixed: [Count],
  ons: [People],
  offs: [People],
  riders: Int,
) {
  require raw.size == fixed.size == ons.size == offs.size and ons.sum() == riders
  require every at, count in fixed { count.on == ons[at] and count.off == offs[at] }
  require are_running_shares(ons, riders, raw.map(count => count.on))
  require are_running_shares(offs, riders, raw.map(count => count.off))
  claim is_scaled_from(fixed, raw)

  prove boardings(fixed) == riders
  prove every made in 0..=raw.size { boardings(fixed[..made]) == ons[..made].sum() }
  prove every made in 0..=raw.size { exits(fixed[..made]) == offs[..made].sum() }
  prove every made in 0..=raw.size {
    boardings(raw[..made]) == raw.map(count => count.on)[..made].sum()
  }

  prove every made in 0..=raw.size {
    exits(raw[..made]) == raw.map(count => count.off)[..made].sum()
  }
}

// Boardings and exits are rounded in the same way, so whichever is ahead stays ahead.
proof fn rounding_makes_no_dip(raw: [Count], fixed: [Count]) {
  require is_scaled_from(fixed, raw)
  require every made in 0..=raw.size { scaled_load(raw, made) >= 0 }
  claim never_negative(fixed)

  prove every made in 0..=raw.size { aboard(fixed[..made]) >= 0 } by {
    rounding_keeps_order(
      boardings(fixed),
      boardings(fixed[..made]),
      boardings(raw[..made]),
      boardings(raw),
      exits(fixed[..made]),
      exits(raw[..made]),
      exits(raw),
    )
  }
}

proof fn rounding_keeps_order(
  riders: Int,
  on: Int,
  raw_on: Int,
  all_on: Int,
  off: Int,
  raw_off: Int,
  all_off: Int,
) {
  require riders >= 0 and raw_on * all_off >= raw_off * all_on
  require is_nearest(on, riders, raw_on, all_on) and is_nearest(off, riders, raw_off, all_off)
  claim on >= off

  // Together, these three say that `2 * on + 1 > 2 * off - 1`.
  if riders > 0 {
    prove (2 * on + 1) * all_on * all_off > 2 * riders * raw_on * all_off
    prove riders * raw_on * all_off >= riders * raw_off * all_on
    prove 2 * riders * raw_off * all_on >= (2 * off - 1) * all_on * all_off
  }
}

// Where the scaled load is lowest, the raw load is never lower on one side or the other. So the
// part on that side has no dip of its own to fill.
proof fn splitting_costs_nothing(raw: [Count], split: Int) {
  require 0 <= split <= raw.size and scaled_load(raw, split) < 0
  require every made in 0..=raw.size { scaled_load(raw, made) >= scaled_load(raw, split) }
  claim least_change(raw[..split]) + least_change(raw[split..]) == least_change(raw)

  if aboard(raw) >= 0 {
    prove every stops in 0..=raw.size - split { aboard(raw[split..][..stops]) >= 0 } by {
      raw_load_follows(raw, split, split + stops)
    }

    // Too many were counted on, so it's the later part that has no dip.
    prove lowest_load(raw[split..]) == 0
  } else {
    prove every stops in 0..=split { aboard(raw[..split][..stops]) >= aboard(raw[..split]) } by {
      raw_load_follows(raw, stops, split)
    }

    // Too many were counted off, so the earlier part is lowest at its end.
    prove lowest_load(raw[..split]) == aboard(raw[..split])
  }

  lowest_load_of_parts(raw, split)
}

// The scaled load only reaches its lowest by an exit, and can only leave it by a boarding.
proof fn splitting_makes_no_strays(raw: [Count], split: Int) {
  require has_no_strays(raw)
  require 0 <= split <= raw.size and scaled_load(raw, split) < 0
  require every made in 0..=raw.size { scaled_load(raw, made) >= scaled_load(raw, split) }
  claim has_no_strays(raw[..split]) and has_no_strays(raw[split..])

  prove boardings(raw) > 0 and exits(raw) > 0
  prove every made in 0..=split {
    exits(raw[..split][made..]) > 0 or boardings(raw[..split][made..]) == 0
  } by {
    prove scaled_load(raw, made) >= scaled_load(raw, split)
  }

  prove every made in 0..=raw.size - split {
    boardings(raw[split..][..made]) > 0 or exits(raw[split..][..made]) == 0
  } by {
    prove scaled_load(raw, split + made) >= scaled_load(raw, split)
  }
}

// Scaling favors the side that fell short, so if that side still loses ground, it did before.
proof fn raw_load_follows(raw: [Count], early: Int, late: Int) {
  require 0 <= early <= late <= raw.size and boardings(raw) > 0
  claim if aboard(raw) >= 0 and scaled_load(raw, late) >= scaled_load(raw, early) {
    aboard(raw[..late]) >= aboard(raw[..early])
  }

  claim if aboard(raw) < 0 and scaled_load(raw, late) <= scaled_load(raw, early) {
    aboard(raw[..late]) <= aboard(raw[..early])
  }

  prove boardings(raw[..late]) >= boardings(raw[..early])
}

proof fn lowest_load_of_parts(raw: [Count], split: Int) {
  require 0 <= split <= raw.size
  claim lowest_load(raw)
    == min(lowest_load(raw[..split]), aboard(raw[..split]) + lowest_load(raw[split..]))

  if split < raw.size { lowest_load_of_parts(raw[..raw.size - 1], split) }
}

proof fn parts_add_up(fixed: [Count], split: Int) {
  require 0 <= split <= fixed.size and adds_up(fixed[..split]) and adds_up(fixed[split..])
  claim adds_up(fixed)
}

// Nobody boards before `first` or leaves from `end` on, and `fixed` has nobody at those stops.
spec fn has_ends_dropped(raw: [Count], fixed: [Count], first: Int, end: Int) -> Bool {
  0 <= first <= end <= raw.size
    and raw.size == fixed.size
    and has_no_strays(raw[first..end])
    and (every at in 0..first { raw[at].on == 0 and fixed[at] == Count {} })
    and (every at in end..raw.size { raw[at].off == 0 and fixed[at] == Count {} })
}

proof fn dropping_is_least(raw: [Count], fixed: [Count], first: Int, end: Int) {
  require has_ends_dropped(raw, fixed, first, end) and adds_up(fixed[first..end])
  require distance(raw[first..end], fixed[first..end]) == least_change(raw[first..end])
  claim adds_up(fixed) and distance(raw, fixed) == least_change(raw)

  parts_add_up(fixed[..end], first)
  parts_add_up(fixed, end)
  distance_of_parts(raw[..end], fixed[..end], first)
  distance_of_parts(raw, fixed, end)
  lightening_adds_up(fixed[..first], raw[..first])
  lightening_adds_up(raw[end..], fixed[end..])
  lowest_load_of_parts(raw[..end], first)
  lowest_load_of_parts(raw, end)
  none_is_closer(raw, fixed)
}

proof fn only_the_ends_are_strays(raw: [Count], fixed: [Count], first: Int, end: Int) {
  require has_ends_dropped(raw, fixed, first, end)
  require lowers_nothing(raw[first..end], fixed[first..end])
  require first == end or (raw[first].on > 0 and raw[end - 1].off > 0)
  claim only_drops_strays(raw, fixed)
}

proof fn dropping_keeps_the_spread(raw: [Count], fixed: [Count], first: Int, end: Int) {
  require has_ends_dropped(raw, fixed, first, end) and aboard(fixed) == 0
  require is_spread(raw[first..end], fixed[first..end])
  claim is_spread(raw, fixed)

  // Beside a stop that was left out, the bus is empty on the way.
  prove aboard(fixed[..first]) == 0
  prove aboard(fixed[..end]) == 0
  prove if first == end { is_in_proportion(raw, fixed) }
}

proof fn no_distance_is_no_change(raw: [Count], fixed: [Count]) {
  require raw.size == fixed.size
  claim if distance(raw, fixed) == 0 { fixed == raw }
}
