// Names what a bus did between two of its recorded times. Nothing here looks at an estimate.
import ./doubts { Doubt }
import ./runs { Run }
import ./timetable { Mark, is_departure, start_mark }
import ./verdicts { Verdict }

// Buses wander by this many seconds with nothing wrong.
pub const usual_slack = 60

// A gap closes when its leader loses time, or its follower gains some.
pub type Role = leader | follower

pub type Cause =
  | late_pullout
  | late_inbound
  | late_start
  | long_stop
  | slow_run
  | early_pullout
  | early_follower
  | fast_follower
  | early_turnaround  // it rejoined early, or was held where it turned
  | late_into_turn    // it rejoined late, because it reached the turn late
  | unseen_turn       // it rejoined late, and the turn's records don't say why
  | gradual
  | unknown(Doubt)

pub fn Cause.title(self) -> Str {
  match self {
    :late_pullout => "late pullout"
    :late_inbound => "late from its last trip"
    :late_start => "late start"
    :long_stop => "long stop"
    :slow_run => "slow running"
    :early_pullout => "early follower from the depot"
    :early_follower => "early follower"
    :fast_follower => "follower making up time"
    :early_turnaround | :late_into_turn | :unseen_turn => "early turnaround"
    :gradual => "gradual drift"
    :unknown(_) => doubts.title
  }
}

// The depot's answer for this cause alone, whatever lies behind it.
pub fn Cause.depot(self) -> Verdict {
  match self {
    :late_pullout | :early_pullout => :at_fault
    :late_inbound | :late_start | :long_stop | :slow_run | :gradual => :not_at_fault
    :early_follower | :fast_follower => :not_at_fault
    :early_turnaround | :late_into_turn | :unseen_turn => :not_at_fault
    :unknown(doubt) => doubt.depot
  }
}

// Whether the records show that the bus brought its lateness from its last trip.
pub fn Cause.is_carried_over(self) -> Bool { self is :late_inbound | :late_into_turn }

// Whether it may have, but went unrecorded where that would show.
pub fn Cause.may_be_carried_over(self) -> Bool {
  self is :unseen_turn or (self is :unknown(doubt) and doubt.hides_last_trip)
}

pub fn Cause.is_in_hole(self) -> Bool { self is :unknown(doubt) and doubt.is_in_hole }

// From one recorded time of a run to its next. The first leg has no `from`: it covers whatever
// happened before the bus was first seen on the trip.
pub data Leg {
  run: Size,
  from: Mark?,
  to: Mark,
  role: Role,
  seconds: Int,  // lost by a leader, or gained by a follower
}

// Whether a leg runs between neighbouring records of its run, and has the seconds that they give.
pub spec fn Leg.is_recorded(self, day: [Run]) -> Bool {
  run = day.get(@run) else return false
  after = run.lateness(@to) else return false
  at_from: Int? = if @from is some(from) { run.lateness(from) } else { 0 }
  before = at_from else return false
  (@from else 0) < @to
    and (every mark in (@from else 0) + 1..@to { run.recorded[mark] is none })
    and @seconds == if @role is :leader { after - before } else { before - after }
}

pub data Incident { leg: Leg, cause: Cause }

pub spec fn Incident.is_borne_out(self, day: [Run]) -> Bool {
  opaque
  is_borne_out(@cause, @leg, day)
}

// What the records have to show before a cause is named. A leg fits at most one cause, and it's
// in a hole just when a time is missing that an estimate would have to fill.
pub spec fn is_borne_out(cause: Cause, leg: Leg, day: [Run]) -> Bool {
  if not leg.is_recorded(day) { return false }

  run = day[leg.run]
  late = run.lateness(leg.to) else return false
  from = leg.from else {
    if leg.to == start_mark { return is_start_borne_out(cause, run, late, day) }
    if run.starts_at_turn { return is_turn_borne_out(cause, run, leg.to, day) }
    if run.previous is none and run.trip.pullout is not :ruled_out {
      return late != 0 and cause is :unknown(:unseen_pullout)
    }

    return (late > 0 and cause is :unknown(:unseen_late_start))
      or (late < 0 and cause is :unknown(:unseen_early_start))
  }

  late_before = run.lateness(from) else return false
  if from + 1 < leg.to {
    return (late > late_before and cause is :unknown(:lost_in_hole))
      or (late < late_before and cause is :unknown(:gained_in_hole))
  }

  match cause {
    :long_stop => leg.to % 2 == 1 and late > late_before
    :slow_run => leg.to % 2 == 0 and late > late_before
    :early_follower => late < late_before and late < 0
    :fast_follower => late < late_before and late >= 0
    else => false
  }
}

// The same, for a bus that was recorded leaving its first stop `late` seconds after it was due.
spec fn is_start_borne_out(cause: Cause, run: Run, late: Int, day: [Run]) -> Bool {
  is_from_depot = run.previous is none and run.trip.pullout is not :ruled_out
  match cause {
    :late_pullout => late > 0 and is_from_depot
    :early_pullout => late < 0 and is_from_depot
    :early_follower => late < 0 and not is_from_depot
    :late_inbound => is_held_up_by_last_trip(run, day)
    :late_start => late > 0
      and not is_from_depot
      and not is_held_up_by_last_trip(run, day)
      and not came_in_unseen(run, day)
    :unknown(:unseen_inbound) =>
      late > 0 and not is_held_up_by_last_trip(run, day) and came_in_unseen(run, day)
    else => false
  }
}

// And for one that turned short, and was next recorded at `mark`.
spec fn is_turn_borne_out(cause: Cause, run: Run, mark: Int, day: [Run]) -> Bool {
  late = run.lateness(mark) else return false
  is_held_up = is_held_up_by_last_trip(run, day)
  match cause {
    :late_into_turn => is_held_up
    :early_turnaround =>
      late < 0 or (late > 0 and not is_held_up and rejoins_where_last_seen(run, mark, day))
    :unseen_turn => late > 0 and not is_held_up and not rejoins_where_last_seen(run, mark, day)
    else => false
  }
}

// Whether the bus left late, or rejoined late after a turn, and was recorded on its last trip until
// half of that delay had passed.
pub spec fn is_held_up_by_last_trip(run: Run, day: [Run]) -> Bool {
  index = run.previous else return false
  earlier = day.get(index) else return false
  mark = run.recorded.find_where(time => time is not none) else return false
  joined = run.recorded[mark] else return false
  late = run.lateness(mark) else return false
  due = joined - late
  (mark == start_mark or run.starts_at_turn) and late > 0 and 2 * (earlier.end() - due) >= late
}

spec fn rejoins_where_last_seen(run: Run, mark: Int, day: [Run]) -> Bool {
  index = run.previous else return false
  earlier = day.get(index) else return false
  last = earlier.recorded.find_last_where(time => time is not none) else return false
  run.trip.calls.get(mark / 2) is some(call) and call.stop == earlier.trip.calls[last / 2].stop
}

spec fn came_in_unseen(run: Run, day: [Run]) -> Bool {
  run.previous is some(index)
    and day.get(index) is some(earlier)
    and not earlier.is_recorded_coming_in()
}

// The seconds that a leader lost, or a follower gained, between two recorded marks. With no mark,
// it counts as on time.
pub fn harm(run: Run, from: Mark?, to: Mark?, role: Role) -> Int {
  lost = (to.map(mark => run.delay(mark)) else 0) - (from.map(mark => run.delay(mark)) else 0)
  if role is :leader { lost } else { -lost }
}

// Returns the legs up to `to`, since the bus was last within `slack` seconds of how it stood at
// `from`. So time that it had made good before the last leg is left out, but that leg never is.
pub fn legs(day: [Run], run: Size, from: Mark?, to: Mark, role: Role, slack: Int) -> List<Leg> {
  claim every leg in result {
    leg.is_recorded(day) and leg.run == run and leg.role == role and leg.to <= to
  }

  // A leader that's followed from its start had made none of this time good before the last leg.
  claim if from is none and role is :leader {
    every leg in result {
      every mark in leg.to..to {
        if day[run].lateness(mark) is some(late) { late > slack }
      }
    }
  }

  var found = List<Leg>(), previous = from, total = 0
  for mark in (from else 0) + 1..=to {
    invariant (previous else 0) < mark
    invariant every between in (previous else 0) + 1..mark { day[run].recorded[between] is none }
    invariant every leg in found {
      leg.is_recorded(day) and leg.run == run and leg.role == role and leg.to <= to
    }

    invariant if from is none and role is :leader {
      (if previous is some(last) { day[run].lateness(last) == total } else { total == 0 })
        and every leg in found {
          leg.to < mark and every since in leg.to..min(mark, to) {
            if day[run].lateness(since) is some(late) { late > slack }
          }
        }
    }

    if day[run].recorded[mark] is none { continue }

    seconds = harm(day[run], previous, mark, role)
    found.push(Leg { run, from: previous, to: mark, role, seconds })
    total += seconds
    if total <= slack and mark < to { found.clear() }
    previous = mark
  }

  found
}

pub fn incident_on(leg: Leg, day: [Run]) -> Incident {
  proved require leg.is_recorded(day), leg.seconds > 0

  claim result.leg == leg and result.is_borne_out(day)

  Incident { leg, cause: cause_of(leg, day) }
}

// Time that a bus lost or gained gets the one cause that its records show.
pub fn cause_of(leg: Leg, day: [Run]) -> Cause {
  proved require leg.is_recorded(day), leg.seconds > 0

  claim is_borne_out(result, leg, day)

  run = day[leg.run]
  from = leg.from else {
    if leg.to == start_mark { return cause_at_start(run, leg.role, day) }
    if run.starts_at_turn { return cause_at_turn(run, leg.to, day) }
    if run.is_pullout() { return :unknown(:unseen_pullout) }
    return :unknown(if run.delay(leg.to) > 0 { :unseen_late_start } else { :unseen_early_start })
  }

  if from + 1 < leg.to {
    return :unknown(if leg.role is :leader { :lost_in_hole } else { :gained_in_hole })
  }

  match leg.role {
    :leader => if is_departure(leg.to) { :long_stop } else { :slow_run }
    :follower => if run.delay(leg.to) < 0 { :early_follower } else { :fast_follower }
  }
}

fn cause_at_start(run: Run, role: Role, day: [Run]) -> Cause {
  if role is :follower {
    return if run.is_pullout() { :early_pullout } else { :early_follower }
  }

  if run.is_pullout() { return :late_pullout }

  previous = run.previous else return :late_start
  if is_late_from(day[previous], run, start_mark) { return :late_inbound }
  if day[previous].ends_short() { :unknown(:unseen_inbound) } else { :late_start }
}

// `mark` is the bus's first record after the turn.
fn cause_at_turn(run: Run, mark: Mark, day: [Run]) -> Cause {
  if run.delay(mark) <= 0 { return :early_turnaround }

  earlier = day[run.previous else panic("a bus that turned came from a trip")]
  if is_late_from(earlier, run, mark) { return :late_into_turn }
  if earlier.stop(earlier.last_mark()) == run.stop(mark) { :early_turnaround } else { :unseen_turn }
}

// A late bus was held up by its last trip if that took at least half of its delay at `mark`.
fn is_late_from(earlier: Run, run: Run, mark: Mark) -> Bool {
  2 * (earlier.last_time() - run.trip.due(mark)) >= run.delay(mark)
}
