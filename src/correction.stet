// Corrects the counts of a run that is known to start and end empty.
part proofs/correction

import ./counts {
  Count, People, aboard, adds_up, boardings, distance, exits, invents_nobody, is_fair_share,
  is_in_proportion, is_spread, least_change, lowest_load, never_negative, only_drops_strays,
}

// Counters only miss people, so counts are only raised. The exceptions are the strays, which are
// exits before the first boarding and boardings after the last exit. They're dropped, since to
// match them would put someone where none was counted.
pub fn correct(raw: [Count]) -> List<Count> {
  claim result.size == raw.size
  claim adds_up(result)
  claim if adds_up(raw) { result == raw }
  claim invents_nobody(raw, result)
  claim only_drops_strays(raw, result)
  claim is_spread(raw, result)
  claim distance(raw, result) == least_change(raw)
  claim every other: List<Count> {
    if other.size == raw.size and adds_up(other) { distance(raw, result) <= distance(raw, other) }
  } by {
    none_is_closer(raw, other)
  }

  claim terminates

  first = raw.find_where(count => count.on > 0) else raw.size
  end = max(first, raw.find_last_where(count => count.off > 0).map(last => last + 1) else 0)
  raised = raise(raw[first..end])
  fixed = List.filled(first, Count {}) + raised + List.filled(raw.size - end, Count {})
  proof dropping_is_least(raw, fixed, first, end)
  proof only_the_ends_are_strays(raw, fixed, first, end)
  proof dropping_keeps_the_spread(raw, fixed, first, end)
  proof no_distance_is_no_change(raw, fixed)
  fixed
}

// Spreads the discrepancy over all of these stops. If the load would still dip below zero, the bus
// is taken to have been empty at the lowest point, and the parts on each side are corrected
// separately.
fn raise(raw: [Count]) -> List<Count> {
  proved require has_no_strays(raw)
  claim result.size == raw.size
  claim adds_up(result)
  claim invents_nobody(raw, result)
  claim lowers_nothing(raw, result)
  claim is_spread(raw, result)
  claim distance(raw, result) == least_change(raw)
  claim terminates
  decreases raw.size

  split = lowest_dip(raw) else {
    balanced = spread_discrepancy(raw)
    proof rounding_makes_no_dip(raw, balanced)
    proof one_way_is_least(raw, balanced)
    return balanced
  }

  proof splitting_makes_no_strays(raw, split)
  fixed = raise(raw[..split]) + raise(raw[split..])

  // Without this step, the proof that they add up needs a long search.
  proof parts_add_up(fixed, split)
  proof splitting_costs_nothing(raw, split)
  proof distance_of_parts(raw, fixed, split)
  fixed
}

// Brings the smaller side up to the larger, raising each of its counts by about the same fraction.
fn spread_discrepancy(raw: [Count]) -> List<Count> {
  proved require (boardings(raw) == 0) == (exits(raw) == 0)
  claim result.size == raw.size and aboard(result) == 0
  claim if aboard(raw) == 0 { result == raw }
  claim invents_nobody(raw, result)
  claim lowers_nothing(raw, result)
  claim only_lightens(raw, result) or only_lightens(result, raw)
  claim is_in_proportion(raw, result)
  claim is_scaled_from(result, raw)

  counted = counts.total(raw)
  if counted.on == counted.off { return raw }

  riders = max(counted.on, counted.off)
  ons = share_out(riders, raw.map(count => count.on))
  offs = share_out(riders, raw.map(count => count.off))
  fixed = List.filled_by(raw.size, stop => Count { on: ons[stop], off: offs[stop] })
  proof shares_are_scaled(raw, fixed, ons, offs, riders)
  fixed
}

// Splits `people` in proportion to the weights. What each rounding leaves over is carried to the
// next share, so that rounding errors can't pile up in the load.
fn share_out(people: People, weights: [People]) -> List<People> {
  proved require people == 0 or weights.sum() > 0
  claim result.size == weights.size and result.sum() == people
  claim every at in 0..weights.size {
    is_fair_share(result[at], people, weights[at], weights.sum())
  }

  claim are_running_shares(result, people, weights)
  claim if people <= weights.sum() {
    every at in 0..weights.size { result[at] <= weights[at] }
  }

  claim if people >= weights.sum() {
    every at in 0..weights.size { result[at] >= weights[at] }
  }

  if people == 0 { return List.filled(weights.size, 0) }

  whole = weights.sum()
  var shares = List<People>(), carry = i128(whole / 2)
  for at, weight in weights {
    invariant shares.size == at and 0 <= carry < whole
    invariant shares.sum() * whole + carry == people * weights[..at].sum() + whole / 2
    invariant every made in 0..=at {
      is_nearest(shares[..made].sum(), people, weights[..made].sum(), whole)
    }

    due = i128(people) * weight + carry
    shares.push(Int(due / whole))
    carry = due % whole
  }

  shares
}

// A share is `people * weight / whole` to the nearest person, and a half is rounded up.
spec fn is_nearest(share: Int, people: Int, weight: Int, whole: Int) -> Bool {
  if people == 0 { share == 0 } else { -whole < 2 * (share * whole - people * weight) <= whole }
}

spec fn are_running_shares(shares: [People], people: Int, weights: [People]) -> Bool {
  shares.size == weights.size and every made in 0..=weights.size {
    is_nearest(shares[..made].sum(), people, weights[..made].sum(), weights.sum())
  }
}

// Up to any stop, `fixed` has had the same share of its boardings, and of its exits, as `raw` has.
spec fn is_scaled_from(fixed: [Count], raw: [Count]) -> Bool {
  fixed.size == raw.size and every made in 0..=raw.size {
    is_nearest(boardings(fixed[..made]), boardings(fixed), boardings(raw[..made]), boardings(raw))
      and is_nearest(exits(fixed[..made]), boardings(fixed), exits(raw[..made]), exits(raw))
  }
}

// The number of stops after which the scaled load is furthest below zero, if it ever is below.
// It isn't rounded, since rounding makes many stops tie for lowest, and splitting a long run at
// each in turn takes quadratic time.
fn lowest_dip(raw: [Count]) -> Size? {
  claim if result is some(split) { 0 < split < raw.size and scaled_load(raw, split) < 0 }
  claim every made in 0..=raw.size { scaled_load(raw, made) >= scaled_load(raw, result else 0) }

  counted = counts.total(raw)
  var load: i128 = 0, lowest: i128 = 0
  var dip: Size? = none
  for at, count in raw {
    invariant load == scaled_load(raw, at)
    invariant if dip is some(split) {
      0 < split <= at and scaled_load(raw, split) == lowest < 0
    } else {
      lowest == 0
    }

    invariant every made in 0..=at { scaled_load(raw, made) >= lowest }

    load += i128(count.on) * counted.off - i128(count.off) * counted.on
    if load < lowest { (lowest, dip) = (load, at + 1) }
  }

  dip
}

// The load after `made` stops, if boardings and exits are each scaled to the product of the two.
spec fn scaled_load(raw: [Count], made: Int) -> Int {
  require 0 <= made <= raw.size

  boardings(raw[..made]) * exits(raw) - exits(raw[..made]) * boardings(raw)
}

spec fn has_no_strays(raw: [Count]) -> Bool {
  every made in 0..=raw.size {
    (boardings(raw[..made]) > 0 or exits(raw[..made]) == 0)
      and (exits(raw[made..]) > 0 or boardings(raw[made..]) == 0)
  }
}

spec fn lowers_nothing(raw: [Count], fixed: [Count]) -> Bool {
  raw.size == fixed.size
    and every at in 0..raw.size { fixed[at].on >= raw[at].on and fixed[at].off >= raw[at].off }
}

// No boarding is added and no exit is removed, so no change cancels another.
spec fn only_lightens(from: [Count], to: [Count]) -> Bool {
  from.size == to.size
    and every at in 0..from.size { to[at].on <= from[at].on and to[at].off >= from[at].off }
}
