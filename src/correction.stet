// Corrects the counts of a run that is known to start and end empty.
part proofs/correction

import ./counts {
  Count, People, aboard, adds_up, distance, invents_nobody, least_change, lowest_load,
  never_negative,
}

// Spreads the discrepancy over the whole run. If the load still dips below zero, the bus is taken
// to have been empty at the lowest point, and the parts on each side are corrected separately.
pub fn correct(raw: [Count]) -> List<Count> {
  claim result.size == raw.size
  claim adds_up(result)
  claim if adds_up(raw) { result == raw }
  claim invents_nobody(raw, result)
  claim distance(raw, result) == least_change(raw)
  claim every other: List<Count> {
    if other.size == raw.size and adds_up(other) { distance(raw, result) <= distance(raw, other) }
  } by {
    none_is_closer(raw, other)
  }

  claim terminates
  decreases raw.size

  balanced = spread_discrepancy(raw)
  split = lowest_dip(balanced) else {
    proof one_way_is_least(raw, balanced)
    return balanced
  }

  fixed = correct(raw[..split]) + correct(raw[split..])

  // Without this step, the proof that they add up needs a long search.
  proof parts_add_up(fixed, split)
  proof splitting_costs_nothing(raw, balanced, split)
  proof distance_of_parts(raw, fixed, split)
  fixed
}

// Brings boardings and exits to one total, with every count moving by about the same fraction.
fn spread_discrepancy(raw: [Count]) -> List<Count> {
  claim result.size == raw.size and aboard(result) == 0
  claim if aboard(raw) == 0 { result == raw }
  claim invents_nobody(raw, result)
  claim only_lightens(raw, result) or only_lightens(result, raw)

  counted = counts.total(raw)
  if counted.on == counted.off { return raw }

  riders = harmonic_mean(counted.on, counted.off)
  ons = share_out(riders, raw.map(count => count.on))
  offs = share_out(riders, raw.map(count => count.off))
  List.filled_by(raw.size, stop => Count { on: ons[stop], off: offs[stop] })
}

// The number that's the same fraction away from each of the two, to the nearest person.
fn harmonic_mean(a: People, b: People) -> People {
  require a > 0 or b > 0
  claim if a == 0 or b == 0 { result == 0 }
  claim min(a, b) <= result <= max(a, b)

  both = i128(a) + b
  Int((2 * i128(a) * b + both / 2) / both)
}

// Splits `people` in proportion to the weights. What each rounding leaves over is carried to the
// next share, so that rounding errors can't pile up in the load.
fn share_out(people: People, weights: [People]) -> List<People> {
  proved require people == 0 or weights.sum() > 0
  claim result.size == weights.size and result.sum() == people
  claim every at in 0..weights.size {
    is_fair_share(result[at], people, weights[at], weights.sum())
  }

  claim if people <= weights.sum() {
    every at in 0..weights.size { result[at] <= weights[at] }
  }

  claim if people >= weights.sum() {
    every at in 0..weights.size { result[at] >= weights[at] }
  }

  if people == 0 { return List.filled(weights.size, 0) }

  whole = weights.sum()
  var shares = List<People>(), carry = i128(whole / 2)
  for at, weight in weights {
    invariant shares.size == at and 0 <= carry < whole
    invariant shares.sum() * whole + carry == people * weights[..at].sum() + whole / 2

    due = i128(people) * weight + carry
    shares.push(Int(due / whole))
    carry = due % whole
  }

  shares
}

// A share is less than one person away from `people * weight / whole`.
spec fn is_fair_share(share: Int, people: Int, weight: Int, whole: Int) -> Bool {
  if weight == 0 { share == 0 } else { (share * whole - people * weight).abs() < whole }
}

// The number of stops after which the load is furthest below zero, if it ever is below.
fn lowest_dip(stops: [Count]) -> Size? {
  claim if result is none { never_negative(stops) }
  claim if result is some(made) { 0 < made <= stops.size and aboard(stops[..made]) < 0 }
  claim if result is some(made) { aboard(stops[..made]) == lowest_load(stops) }

  var load = 0, lowest = 0
  var dip: Size? = none
  for at, count in stops {
    invariant load == aboard(stops[..at]) and lowest <= 0
    invariant lowest == lowest_load(stops[..at])
    invariant if dip is none {
      lowest == 0 and every made in 0..=at { aboard(stops[..made]) >= 0 }
    }

    invariant if dip is some(made) { 0 < made <= at and aboard(stops[..made]) == lowest < 0 }

    load += count.on - count.off
    if load < lowest { (lowest, dip) = (load, at + 1) }
  }

  dip
}

// No boarding is added and no exit is removed, so no change cancels another.
spec fn only_lightens(from: [Count], to: [Count]) -> Bool {
  from.size == to.size
    and every at in 0..from.size { to[at].on <= from[at].on and to[at].off >= from[at].off }
}
