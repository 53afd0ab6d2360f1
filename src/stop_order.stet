// The order of a route's stops, which are numbered from 0 as they're made. Placing a stop, or
// comparing two, is quick however long the route is.

// The gap between ranks where there's no limit on it.
const wide_gap = 1 << 24

// Ranks rise along the route.
data Link { previous: Size? = none, rank: Int = 0 }

// The stops are linked backward from `end`.
pub type StopOrder { links: List<Link> = [], end: Link = Link {} }

pub fn StopOrder.new() -> StopOrder { StopOrder {} }

// A stop that's later on the route has a higher rank. Placing one may change the others'.
pub fn StopOrder.rank(self, stop: Size) -> Int { @links[stop].rank }

// Puts a new stop just before `next`, or else at the end.
pub fn StopOrder.place(edit self, stop: Size, next: Size?) {
  @links.grow_to(stop + 1, Link {})
  edit following = if next is some(at) { @links[at] } else { @end }
  next_rank = following.rank
  previous = replace(edit following.previous, stop)
  @links[stop].previous = previous
  @spread(stop, next_rank)
}

// Gives `latest` a rank below `next_rank`. Usually that's halfway from the stop before, and no
// other rank changes.
//
// If there's too little room, it takes in earlier stops, one at a time, until n gaps have n * n
// ranks to share, and then spaces those stops evenly. That's n steps of work, but it leaves every
// one of the gaps n or more wide. So the next time that a gap there runs out, a few neighbors have
// enough to share, and it takes many more new stops before as many have to move again.
//
// Ranks may be negative, so there's always room before the route's first stop.
fn StopOrder.spread(edit self, latest: Size, next_rank: Int) {
  var moved: List<Size> = [latest], gap = wide_gap
  while @links[moved[moved.size - 1]].previous is some(earlier) {
    (room, gaps) = (next_rank - @rank(earlier), moved.size + 1)
    if room >= gaps * gaps {
      gap = room / gaps
      break
    }

    moved.push(earlier)
  }

  for at, stop in moved { @links[stop].rank = next_rank - (at + 1) * gap }
}
