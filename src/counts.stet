// Boardings and exits, and what it means for a run of them to add up.

pub type People = Int where it >= 0

pub data Count { on: People = 0, off: People = 0 }

// A count for each door, over a whole run.
pub type Doors = List<Count>

pub type Side = boardings | exits

pub fn Side.part_of(self, counted: Count) -> People {
  match self {
    :boardings => counted.on
    :exits => counted.off
  }
}

pub fn total(counts: [Count]) -> Count {
  Count { on: counts.sum(count => count.on), off: counts.sum(count => count.off) }
}

pub spec fn boardings(counts: [Count]) -> Int { counts.sum(count => count.on) }

pub spec fn exits(counts: [Count]) -> Int { counts.sum(count => count.off) }

// How many are left on a bus that starts empty and makes these stops.
pub spec fn aboard(counts: [Count]) -> Int { boardings(counts) - exits(counts) }

pub spec fn never_negative(counts: [Count]) -> Bool {
  every stops in 0..=counts.size { aboard(counts[..stops]) >= 0 }
}

// These could be the true counts of a run that starts and ends empty.
pub spec fn adds_up(counts: [Count]) -> Bool { never_negative(counts) and aboard(counts) == 0 }

// No stop has a boarding, or an exit, unless one was counted there.
pub spec fn invents_nobody(raw: [Count], fixed: [Count]) -> Bool {
  raw.size == fixed.size and every at in 0..raw.size {
    (raw[at].on > 0 or fixed[at].on == 0) and (raw[at].off > 0 or fixed[at].off == 0)
  }
}

// Exits before the first boarding, and boardings after the last exit, are dropped. No other count
// is lowered.
pub spec fn only_drops_strays(raw: [Count], fixed: [Count]) -> Bool {
  raw.size == fixed.size and every at, count in fixed {
    (if boardings(raw[..at + 1]) == 0 { count.off == 0 } else { count.off >= raw[at].off })
      and (if exits(raw[at..]) == 0 { count.on == 0 } else { count.on >= raw[at].on })
  }
}

// Unless the corrected bus is empty somewhere on the way, each stop has the same share of the
// boardings, and of the exits, as it had of the raw ones.
pub spec fn is_spread(raw: [Count], fixed: [Count]) -> Bool {
  is_ever_empty = any stops in 1..fixed.size { aboard(fixed[..stops]) == 0 }
  is_ever_empty or is_in_proportion(raw, fixed)
}

pub spec fn is_in_proportion(raw: [Count], fixed: [Count]) -> Bool {
  raw.size == fixed.size and every at in 0..raw.size {
    is_fair_share(fixed[at].on, boardings(fixed), raw[at].on, boardings(raw))
      and is_fair_share(fixed[at].off, exits(fixed), raw[at].off, exits(raw))
  }
}

// A share is less than one person away from `people * weight / whole`.
pub spec fn is_fair_share(share: Int, people: Int, weight: Int, whole: Int) -> Bool {
  if weight == 0 { share == 0 } else { (share * whole - people * weight).abs() < whole }
}

// The number of boardings and exits that were added or removed.
pub spec fn distance(raw: [Count], fixed: [Count]) -> Int {
  require raw.size == fixed.size

  range_list(0, raw.size).sum(at => {
    (raw[at].on - fixed[at].on).abs() + (raw[at].off - fixed[at].off).abs()
  })
}

// The lowest that the load ever is, counting the empty bus at the start.
pub spec fn lowest_load(counts: [Count]) -> Int {
  claim every stops in 0..=counts.size { result <= aboard(counts[..stops]) }
  claim any stops in 0..=counts.size { result == aboard(counts[..stops]) }

  if counts.is_empty() { return 0 }
  min(lowest_load(counts[..counts.size - 1]), aboard(counts))
}

// Any correction has to fill the deepest dip below zero, and then bring the last load to zero.
pub spec fn least_change(raw: [Count]) -> Int { aboard(raw) - 2 * lowest_load(raw) }
