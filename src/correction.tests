import tasks

fn corrected(raw: [(People, People)]) -> List<(People, People)> {
  correct(raw.map(((on, off)) => Count { on, off })).map(count => (count.on, count.off))
}

test "counts that add up are left alone" {
  expect corrected([(5, 0), (3, 2), (0, 6)]) == [(5, 0), (3, 2), (0, 6)]
  expect corrected([(0, 0)]) == [(0, 0)]
  expect corrected([]).is_empty()
}

test "the discrepancy is spread in proportion to the counts" {
  // 120 got on and 80 got off, so every count moves by a fifth.
  expect corrected([(80, 0), (40, 20), (0, 60)]) == [(64, 0), (32, 24), (0, 72)]
}

test "a dip below zero is corrected even if the totals agree" {
  expect corrected([(10, 0), (0, 14), (14, 0), (0, 10)]) == [(12, 0), (0, 12), (12, 0), (0, 12)]
}

test "an exit before anyone has boarded is dropped" {
  expect corrected([(0, 1), (10, 0), (0, 10)]) == [(0, 0), (10, 0), (0, 10)]
}

test "counts whose product is beyond 64 bits are corrected" {
  expect corrected([(6_000_000_000, 0), (0, 4_000_000_000)])
    == [(4_800_000_000, 0), (0, 4_800_000_000)]
}

test "any counts come to add up, with nobody placed where none was counted" (raw: List<(u8, u8)>) {
  var load = 0
  for stop, (on, off) in corrected(raw.map(((on, off)) => (People(on), People(off)))) {
    load += on - off
    expect load >= 0
    if raw[stop].0 == 0 { expect on == 0 }
    if raw[stop].1 == 0 { expect off == 0 }
  }

  expect load == 0
}

test "each share is within one person of its exact value" (people: u16, drawn: List<u8>) {
  weights = drawn.map(weight => People(weight)) + [1]
  whole = weights.sum()
  for at, share in share_out(people, weights) {
    expect (share * whole - weights[at] * people).abs() < whole
  }
}

// Everyone boards before anyone leaves, so the run is never split.
test "a run with no dip is scaled as a whole" (ons: List<u16>, offs: List<u16>) {
  raw = ons.map(on => Count { on }) + offs.map(off => Count { off })
  fixed = correct(raw)
  counted = counts.total(raw)
  riders = counts.total(fixed).on
  for at, count in raw {
    expect (fixed[at].on * counted.on - count.on * riders).abs() < max(counted.on, 1)
    expect (fixed[at].off * counted.off - count.off * riders).abs() < max(counted.off, 1)
  }
}

test "the riders are rounded to the nearest person" {
  expect corrected([(2, 0), (0, 3)]) == [(2, 0), (0, 2)]  // 2.4
  expect corrected([(2, 0), (0, 4)]) == [(3, 0), (0, 3)]  // 2.67
}

test "a long run of a bus whose exits keep falling short is corrected at once" {
  expect_quick_correction(List.filled(4000, Count { on: 3, off: 1 }) + [Count { on: 2 }])
}

type Few = Int where 0 <= it <= 4
type Pattern = List<(Few, Few)> where it.size <= 3

// Counts that repeat give the most ties between low points, and the most places to split.
test "no pattern of counts makes a long run slow to correct" (
  start: Pattern,
  repeated: Pattern,
  end: Pattern,
) {
  stops = start + List.filled(1000, repeated).flat_map(part => part) + end
  expect_quick_correction(stops.map(((on, off)) => Count { on, off }))
}

// The screen is frozen meanwhile, so the work has to be in step with the number of stops.
fn expect_quick_correction(raw: [Count]) {
  limits = tasks.Limits { cpu: :total(10us * (raw.size + 1)) }
  expect tasks.isolated(limits: limits, () => correct(raw).size) == raw.size
}
