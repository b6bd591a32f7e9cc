// Names what a bus did between two of its recorded times. Nothing here looks at an estimate.
import ./runs { Run }
import ./timetable { Mark, is_departure, start_mark }

// A gap closes when its leader loses time, or its follower gains some.
pub type Role = leader | follower

pub table Cause    | title: Str {
  late_pullout     | "late pullout"
  late_inbound     | "late from its last trip"
  late_start       | "late start"
  long_stop        | "long stop"
  slow_run         | "slow running"
  early_pullout    | "early follower from the depot"
  early_follower   | "early follower"
  fast_follower    | "follower making up time"
  early_turnaround | "early turnaround"
  gradual          | "gradual drift"
  unseen_inbound   | "cause not established"  // it left late, and wasn't recorded coming in
  unknown          | "cause not established"
}

// From one recorded time of a run to its next. The first leg has no `from`: it covers whatever
// happened before the bus was first seen on the trip.
pub data Leg {
  run: Size,
  from: Mark?,
  to: Mark,
  role: Role,
  seconds: Int,  // lost by a leader, or gained by a follower
}

// The seconds that a leader lost, or a follower gained, between two recorded marks.
pub fn harm(run: Run, from: Mark?, to: Mark, role: Role) -> Int {
  lost = run.delay(to) - if from is some(start) { run.delay(start) } else { 0 }
  if role is :leader { lost } else { -lost }
}

// Returns the legs up to `to`, since the bus was last within `slack` seconds of how it stood at
// `from`. So time that it had made good before the last leg is left out, but that leg never is.
pub fn legs(day: [Run], run: Size, from: Mark?, to: Mark, role: Role, slack: Int) -> List<Leg> {
  var found = List<Leg>(), previous = from, total = 0
  for mark in (from else 0) + 1..=to {
    if day[run].recorded[mark] is none { continue }

    seconds = harm(day[run], previous, mark, role)
    found.push(Leg { run, from: previous, to: mark, role, seconds })
    total += seconds
    if total <= slack and mark < to { found.clear() }
    previous = mark
  }

  found
}

pub fn cause_of(leg: Leg, day: [Run]) -> Cause {
  require leg.run < day.size, leg.to < day[leg.run].recorded.size

  // A cause is named only where the records have no hole for an estimate to fill.
  claim if result != :unknown {
    day[leg.run].recorded[leg.to] is not none and match leg.from {
      some(from) => from + 1 == leg.to and day[leg.run].recorded[from] is not none
      none => leg.to == start_mark or day[leg.run].starts_at_turn
    }
  }

  // The depot is blamed only for a recorded departure from the first stop that was off its time, by
  // a bus that hadn't come from another trip.
  claim if result is :late_pullout | :early_pullout {
    leg.to == start_mark
      and day[leg.run].previous is none
      and day[leg.run].trip.may_be_pullout
      and day[leg.run].recorded[start_mark] is some(left)
      and day[leg.run].trip.calls.first() is some(first)
      and if result is :late_pullout { left > first.departure } else { left < first.departure }
  }

  // And a leader's late pullout is never put down to anything else.
  claim if leg.from is none
      and leg.to == start_mark
      and leg.role is :leader
      and day[leg.run].previous is none
      and day[leg.run].trip.may_be_pullout
      and day[leg.run].recorded[start_mark] is some(left)
      and day[leg.run].trip.calls.first() is some(first)
      and left > first.departure {
    result is :late_pullout
  }

  // A bus that came from another trip made a late start only if it was recorded coming in.
  claim if result is :late_start and day[leg.run].previous is some(previous) {
    day[previous].recorded[day[previous].trip.final_mark()] is not none
  }

  run = day[leg.run]
  if run.recorded[leg.to] is none { return :unknown }

  from = leg.from else {
    if leg.to == start_mark { return cause_at_start(run, leg.role, day) }
    return if run.starts_at_turn { :early_turnaround } else { :unknown }
  }

  if from + 1 != leg.to or run.recorded[from] is none { return :unknown }
  match leg.role {
    :leader => if is_departure(leg.to) { :long_stop } else { :slow_run }
    :follower => if run.delay(leg.to) < 0 { :early_follower } else { :fast_follower }
  }
}

fn cause_at_start(run: Run, role: Role, day: [Run]) -> Cause {
  delay = run.delay(start_mark)
  if role is :follower {
    if delay >= 0 { return :unknown }
    return if run.is_pullout() { :early_pullout } else { :early_follower }
  }

  if delay <= 0 { return :unknown }
  if run.is_pullout() { return :late_pullout }

  // It was held up by its last trip if that took at least half of the delay.
  previous = run.previous else return :late_start
  overrun = day[previous].last_time() - run.trip.due(start_mark)
  if 2 * overrun >= delay { return :late_inbound }
  if day[previous].ends_short() { :unseen_inbound } else { :late_start }
}
