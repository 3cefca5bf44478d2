// Putting off takes logarithmic time, wherever its timer is in the crowd.

import tickless { Period }
import tickless/hardware { Hardware }
import tickless/simulator { Board }
import ./timing { Crowd, Plan, calls_per_round, expect_logarithmic, limits, many, timed }

type Kind = one_shot | repeating | with_slack

fn main() {
  with Hardware = Board.new(limits) {
    for kind in Kind.all {
      expect_logarithmic(kind.name, size => crowd_of(kind, size), time_putting_off)
    }
  }
}

// The deadlines are those below `size`.
fn crowd_of(kind: Kind, size: Size) -> Crowd {
  period: Period? = if kind is :repeating { many } else { none }
  slack = if kind is :with_slack { many } else { 0 }
  Crowd.new(size, 0, deadline => Plan { clock: :wall, deadline, period, slack })
}

// The victims are drawn from all of the crowd, so a search is slow whichever end it starts from.
// Each round moves the same ones again, so that the best doesn't time the cache.
fn time_putting_off(edit crowd: Crowd, round: Int) -> Duration {
  victims = copy crowd.ids[..calls_per_round]
  timed(() => crowd.put_off(victims, crowd.size + round))
}
