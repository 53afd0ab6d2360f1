import tasks

fn corrected(raw: [(People, People)]) -> List<(People, People)> {
  correct(raw.map(((on, off)) => Count { on, off })).map(count => (count.on, count.off))
}

test "counts that add up are left alone" {
  expect corrected([(5, 0), (3, 2), (0, 6)]) == [(5, 0), (3, 2), (0, 6)]
  expect corrected([(0, 0)]) == [(0, 0)]
  expect corrected([]).is_empty()
}

test "the short side is raised in proportion to its counts" {
  // One side counted 120 and the other 80, so each of the latter's counts rises by half.
  expect corrected([(80, 0), (40, 20), (0, 60)]) == [(80, 0), (40, 30), (0, 90)]
  expect corrected([(60, 0), (20, 40), (0, 80)]) == [(90, 0), (30, 40), (0, 80)]
}

test "a dip below zero is corrected even if the totals agree" {
  expect corrected([(10, 0), (0, 14), (14, 0), (0, 10)]) == [(14, 0), (0, 14), (14, 0), (0, 14)]
  expect corrected([(20, 0), (0, 22), (20, 0), (0, 18)]) == [(22, 0), (0, 22), (20, 0), (0, 20)]
}

test "exits before the first boarding, and boardings after the last exit, are dropped" {
  expect corrected([(0, 1), (10, 0), (0, 10)]) == [(0, 0), (10, 0), (0, 10)]
  expect corrected([(0, 1), (20, 0), (0, 20), (1, 0)]) == [(0, 0), (20, 0), (0, 20), (0, 0)]
  expect corrected([(0, 3), (3, 0)]) == [(0, 0), (0, 0)]
  expect corrected([each((3, 0), (0, 3))]) == [(0, 0)]
}

test "exits at the first boarding's stop, and boardings at the last exit's, are kept" {
  expect corrected([(1, 3), (10, 0), (0, 10)]) == [(3, 3), (10, 0), (0, 10)]
  expect corrected([(10, 0), (0, 10), (3, 1)]) == [(10, 0), (0, 10), (3, 3)]
}

test "counts whose product is beyond 64 bits are corrected" {
  expect corrected([(6_000_000_000, 0), (0, 4_000_000_000)])
    == [(6_000_000_000, 0), (0, 6_000_000_000)]
}

test "any counts come to add up, with nobody placed where none was counted" (raw: List<(u8, u8)>) {
  var load = 0
  for stop, (on, off) in corrected(raw.map(((on, off)) => (People(on), People(off)))) {
    load += on - off
    expect load >= 0
    if raw[stop].0 == 0 { expect on == 0 }
    if raw[stop].1 == 0 { expect off == 0 }
  }

  expect load == 0
}

test "each share is within one person of its exact value" (people: u16, drawn: List<u8>) {
  weights = drawn.map(weight => People(weight)) + [1]
  whole = weights.sum()
  for at, share in share_out(people, weights) {
    expect (share * whole - weights[at] * people).abs() < whole
  }
}

// Everyone boards before anyone leaves, so the run is never split.
test "a run with no dip is scaled as a whole" (ons: List<u16>, offs: List<u16>) {
  raw = ons.map(on => Count { on }) + offs.map(off => Count { off })
  fixed = correct(raw)
  counted = counts.total(raw)
  riders = counts.total(fixed).on
  for at, count in raw {
    expect (fixed[at].on * counted.on - count.on * riders).abs() < max(counted.on, 1)
    expect (fixed[at].off * counted.off - count.off * riders).abs() < max(counted.off, 1)
  }
}

test "strays don't change how the rest of a run is corrected" (
  early: List<u8>,
  middle: List<(TinyCount, TinyCount)>,
  late: List<u8>,
) {
  ridden = [Count { on: 1 }] + middle.map(((on, off)) => Count { on, off }) + [Count { off: 1 }]
  raw = early.map(off => Count { off }) + ridden + late.map(on => Count { on })
  expect correct(raw) == early.map(_ => Count {}) + correct(ridden) + late.map(_ => Count {})
}

test "from one empty bus to the next, the riders are the larger side's count" (
  middle: List<(TinyCount, TinyCount)>,
) {
  raw = [Count { on: 1 }] + middle.map(((on, off)) => Count { on, off }) + [Count { off: 1 }]
  fixed = correct(raw)
  var first = 0
  for end in 1..=raw.size {
    riders = counts.total(fixed[first..end])
    if riders.on > riders.off { continue }

    counted = counts.total(raw[first..end])
    expect riders.on == max(counted.on, counted.off)
    first = end
  }
}

test "the raised counts are rounded to the nearest person" {
  expect corrected([(6, 0), (0, 2), (0, 3)]) == [(6, 0), (0, 2), (0, 4)]  // 2.4 and 3.6
  expect corrected([(4, 0), (0, 2), (0, 1)]) == [(4, 0), (0, 3), (0, 1)]  // 2.67 and 1.33
}

test "a long run of a bus whose exits keep falling short is corrected at once" {
  expect_quick_correction(List.filled(4000, Count { on: 3, off: 1 }) + [Count { on: 2 }])
}

type TinyCount = Int where 0 <= it <= 4
type Pattern = List<(TinyCount, TinyCount)> where it.size <= 3

// Counts that repeat give the most ties between low points, and the most places to split.
test "no pattern of counts makes a long run slow to correct" (
  start: Pattern,
  repeated: Pattern,
  end: Pattern,
) {
  stops = start + List.filled(1000, repeated).flat_map(part => part) + end
  expect_quick_correction(stops.map(((on, off)) => Count { on, off }))
}

// The screen is frozen meanwhile, so the work has to be in step with the number of stops.
fn expect_quick_correction(raw: [Count]) {
  limits = tasks.Limits { cpu: :total(10us * (raw.size + 1)) }
  expect tasks.isolated(limits: limits, () => correct(raw).size) == raw.size
}
