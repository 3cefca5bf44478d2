// Canceling takes logarithmic time.

import tickless/hardware { Hardware }
import tickless/simulator { Board }
import ./timing { Crowd, Plan, calls_per_round, expect_logarithmic, limits, timed }

// A search is slow at one end or the other, and only the earliest timer moves the alarm.
type Victims = earliest | middle | latest

fn main() {
  with Hardware = Board.new(limits) {
    for victims in Victims.all {
      expect_logarithmic(
        victims.name,
        size => crowd_without(victims, size),
        (edit crowd, _) => time_canceling(edit crowd, victims),
      )
    }
  }
}

fn Victims.first_deadline(self, size: Size) -> Int { (size - calls_per_round) * Int(self) / 2 }

// The deadlines are those below `size`, and each round starts the victims itself.
fn crowd_without(victims: Victims, size: Size) -> Crowd {
  first = victims.first_deadline(size)
  Crowd.new(size, 0, deadline => {
    if first <= deadline < first + calls_per_round { return none }
    Plan { clock: :steady, deadline }
  })
}

fn time_canceling(edit crowd: Crowd, victims: Victims) -> Duration {
  first = victims.first_deadline(crowd.size)
  ids = crowd.start_round(at => Plan { clock: :steady, deadline: first + at })
  timed(() => crowd.cancel(ids))
}
