// Starting, putting off, canceling and firing take logarithmic time, whatever the slacks.

import tickless { TimerId }
import tickless/hardware { Hardware }
import tickless/simulator { Board }
import ./timing { Crowd, Plan, calls_per_round, expect_logarithmic, limits, timed }

// A search for the first urgent timer would have to pass all of the others in each of these.
type Kind = last_is_urgent_first | none_is_ever_urgent | none_wakes

type Call = start | cancel | fire | put_off

fn main() {
  with Hardware = Board.new(limits) {
    for kind in Kind.all {
      for call in Call.all {
        expect_logarithmic(
          "{kind.name}, {call.name}",
          size => crowd_of(kind, size),
          (edit crowd, _) => time_round(edit crowd, call),
        )
      }
    }
  }
}

// The deadlines are from 1 to `size`.
fn crowd_of(kind: Kind, size: Size) -> Crowd {
  Crowd.new(size, calls_per_round, number => {
    deadline = number + 1
    slack = if kind is :none_is_ever_urgent { Int.max_value() } else { 10 * size - 2 * deadline }
    Plan { clock: :boot, deadline, slack, wakes: kind is not :none_wakes }
  })
}

fn time_round(edit crowd: Crowd, call: Call) -> Duration {
  match call {
    :start => time_starting_and_canceling(edit crowd).0
    :cancel => time_starting_and_canceling(edit crowd).1
    :fire => timed(() => for _ in 0..calls_per_round { fire_one(edit crowd) })
    :put_off => time_putting_off(edit crowd)
  }
}

// Each timer is the last to be due and the first to be urgent, so it moves the alarm.
fn time_starting_and_canceling(edit crowd: Crowd) -> (Duration, Duration) {
  first = crowd.size + 1
  var ids = List<TimerId>()
  starting = timed(() => {
    ids = crowd.start_round(at => {
      Plan { clock: :boot, deadline: first + at, slack: 2 * (calls_per_round - at) }
    })
  })

  ids.reverse()
  (starting, timed(() => crowd.cancel(ids)))
}

// Starts a timer that's due, sleeps while it is, and collects it.
fn fire_one(edit crowd: Crowd) {
  _ = crowd.start(Plan { clock: :boot, deadline: 0, slack: Int.max_value(), wakes: false })
  crowd.timers.sleep(_ => 0) catch _ { panic("an empty sleep is in range") }

  var fired = 0
  crowd.timers.handle_interrupt(_ => fired += 1)
  if fired != 1 { panic("just one timer was due") }
}

// Each timer is the first to be urgent, and goes from the top of the heap to behind the crowd.
fn time_putting_off(edit crowd: Crowd) -> Duration {
  ids = crowd.start_round(at => Plan { clock: :boot, deadline: 0, slack: at + 1 })
  took = timed(() => crowd.put_off(ids, crowd.size + 1))
  crowd.cancel(ids)
  took
}
