// Traces a collapsed gap back to the place where it first began closing.
import ./causes { Cause, Incident, Leg, Role, usual_slack }
import ./clock { Time }
import ./duties
import ./earlier_trips { Source }
import ./episodes
import ./gaps { Gap, Pass }
import ./runs { Run }
import ./spots { Spot }
import ./timetable { Mark, start_mark }

pub data Origin {
  began: Incident,
  gap_before: Int,  // seconds between the two buses, on either side of that incident
  gap_after: Int,
  larger: Incident?,     // a later incident that closed the gap by more
  inherited: Incident?,  // if the bus began it by being late from its last trip, what made it late
  // if missing times hide the cause, the other incidents that may be behind it
  suspected: List<Incident>,
  spots: List<Spot>,  // where a cancelled trip may be behind it
}

// Whether an origin says only what the records of these two buses show.
pub spec fn Origin.explains(self, gap: Gap, day: [Run]) -> Bool {
  leads_up_to(@began.leg, gap, day)
    and (@began.cause is :gradual | :unknown(:two_origins) or @began.is_borne_out(day))
    and (if @larger is some(larger) {
      leads_up_to(larger.leg, gap, day) and larger.is_borne_out(day)
    })
    and (if @inherited is some(inherited) {
      @began.cause is :late_inbound | :late_into_turn
        and not (inherited.cause is :late_inbound | :late_into_turn)
        and earlier_trips.is_carried_into(inherited, @began.leg.run, day)
    })
    and @has_fair_spots(gap, day)
    and every suspected in @suspected {
      (@inherited else @began).cause is :unseen_turn | :unknown(_)
        and (suspected.cause is :gradual | :unknown(:two_origins) or suspected.is_borne_out(day))
    }
}

// Whether a cancellation can be named only behind a long stop or drift, and by one of these buses.
pub spec fn Origin.has_fair_spots(self, gap: Gap, day: [Run]) -> Bool {
  every spot in @spots {
    if not spot.is_in_doubt {
      @ends_in_stop_or_drift()
        and if duties.is_linked(day) {
          every run in spot.runs { gap.has_bus_of(run, day) }
        }
    }
  }
}

// Lateness that's carried over, with no one delay behind it, may be from drift.
pub spec fn Origin.ends_in_stop_or_drift(self) -> Bool {
  (@inherited else @began).cause is :long_stop | :gradual | :late_inbound | :late_into_turn
}

// Whether a leg is a recorded one of either bus, that was over when it left the stop with this gap.
pub spec fn leads_up_to(leg: Leg, gap: Gap, day: [Run]) -> Bool {
  leg.is_recorded(day)
    and ((leg.run == gap.leader.run and leg.to / 2 <= gap.leader.call)
      or (leg.run == gap.follower.run and leg.to / 2 <= gap.follower.call))
}

// The records show how much time a bus lost or gained in a hole, but not when.
type Timing = at_start | at_end

// The two buses at a point where either has a recorded time. `a` and `b` are the records that say
// how late each was there, or none for the timetable, which is the first reading of any pair.
data Reading {
  a: Mark?,
  b: Mark?,
  gap: Int,          // how long after a, b came. It's negative if b was ahead
  expected: Int,     // the gap that would count as normal here
  is_passing: Bool,  // false for an arrival at a stop that the buses go on to leave
  is_in_hole: Bool = false,
}

fn Reading.shortfall(self) -> Int { @expected - @gap.abs() }

spec fn Reading.is_no_later_than(self, gap: Gap) -> Bool {
  (@a else 0) / 2 <= gap.leader.call and (@b else 0) / 2 <= gap.follower.call
}

// A leg during which the gap was closing, and by how much it had closed before and on that leg.
// It's over by the reading at `step`.
data Suspect { leg: Leg, step: Size, closed_before: Int, closed: Int }

// `gap` has to be a collapsed one. A cause is established only if it's the same whichever end of a
// hole the time was lost or gained at.
pub fn trace_back(gap: Gap, day: [Run], near: Size) -> Origin {
  require gap.is_recorded()

  claim result.explains(gap, day)

  // No time is estimated on the way.
  claim Run.stamp never called

  one = trace_with(:at_start, gap, day, near)
  other = trace_with(:at_end, gap, day, near)
  if one.began == other.began or (one.began.cause is :gradual and other.began.cause is :gradual) {
    return Origin { ..one, larger: if one.larger == other.larger { one.larger } else { none } }
  }

  if rank(one.began, day) <= rank(other.began, day) {
    one.in_doubt_with(other)
  } else {
    other.in_doubt_with(one)
  }
}

// This origin, when missing times leave it open whether the real one was `rival`.
pub fn Origin.in_doubt_with(self, rival: Origin) -> Origin {
  cause: Cause = if @began.cause.is_in_hole() { @began.cause } else { :unknown(:two_origins) }
  Origin {
    ..self,
    began: Incident { leg: @began.leg, cause },
    inherited: none,
    suspected: @roots() + rival.roots(),
    spots: (@spots + rival.spots).map(spot => spot.in_doubt()),
  }
}

pub fn Origin.with_spots_in_doubt(self) -> Origin {
  Origin { ..self, spots: @spots.map(spot => spot.in_doubt()) }
}

pub fn Origin.departures(self, day: [Run]) -> List<Pass?> {
  @spots.map(spot => spot.departure(day))
}

// Of two possible origins the earlier is shown, except that drift has no times to show, and a hole
// says why there's doubt.
fn rank(incident: Incident, day: [Run]) -> (Bool, Bool, Time) {
  (leg, cause) = (incident.leg, incident.cause)
  (cause is :gradual, not cause.is_in_hole(), day[leg.run].time(leg.to))
}

// The incidents that the bunch may go back to.
fn Origin.roots(self) -> List<Incident> { [@inherited else @began] + @suspected }

fn trace_with(timing: Timing, gap: Gap, day: [Run], near: Size) -> Origin {
  claim result.explains(gap, day) and result.began.cause is not :unknown(:two_origins)

  a = gap.leader.run
  b = gap.follower.run
  limit = gaps.collapse_limit(day[a], day[b], near) else panic("the gap has collapsed")
  slack = min(usual_slack, limit)
  readings = readings_up_to(gap, day, timing)
  closing = since_last_normal(since_last_bunch(readings, limit), slack)

  var suspects = List<Suspect>()
  for step in 1..closing.size {
    invariant every each in suspects {
      leads_up_to(each.leg, gap, day) and each.closed <= each.leg.seconds
    }

    suspects.append(suspects_at(step, closing, a, b, day, slack))
  }

  // The first real incident is the origin, unless the gap had crept more than half shut by then.
  total = closing[closing.size - 1].shortfall()
  incident: Suspect? = match suspects.first_where(each => each.closed > slack) {
    some(found) if 2 * found.closed_before <= total => found
    else => none
  }

  first = incident else suspects[0]
  cause = if incident is none { Cause.gradual } else { causes.cause_of(first.leg, day) }
  largest = suspects.max_by(each => each.closed) else panic("each step has a leg")
  is_larger = largest.closed > max(first.closed, slack)
  began = Incident { leg: first.leg, cause }
  carried = if cause.is_carried_over() {
    earlier_trips.delay_behind(first.leg.run, day)
  } else {
    none
  }

  inherited = carried?.incident()
  hidden = earlier_trips.delays_before_missed_times(inherited else began, day)
  (gap_before, gap_after) = known_gaps_around(readings.size - closing.size + first.step, readings)
  Origin {
    began,
    gap_before,
    gap_after,
    larger: if is_larger { causes.incident_on(largest.leg, day) } else { none },
    inherited,
    suspected: hidden.filter_map(source => source.incident()),
    spots: spots.behind(carried else Source.delay(began), hidden, gap, day),
  }
}

// The nearest gaps on either side of a step that don't depend on a missing time.
fn known_gaps_around(step: Int, readings: [Reading]) -> (Int, Int) {
  before = readings[..step].last_where(each => not each.is_in_hole) else panic("one is timetabled")
  after = readings[step..].first_where(each => not each.is_in_hole) else panic("one is recorded")
  (before.gap.abs(), after.gap.abs())
}

// Returns the timetable's gap, the gap at each record since, and lastly the collapsed one.
fn readings_up_to(gap: Gap, day: [Run], timing: Timing) -> List<Reading> {
  claim every reading in result { reading.is_no_later_than(gap) }

  a = day[gap.leader.run]
  b = day[gap.follower.run]
  last_a = a.trip.passing_mark(gap.leader.call)
  last_b = b.trip.passing_mark(gap.follower.call)

  var marks = List<(Mark, Mark)>()
  for (call_a, call_b) in a.trip.shared_calls(b.trip) {
    arrivals = (timetable.arrival_mark(call_a), timetable.arrival_mark(call_b))
    departures = (timetable.departure_mark(call_a), timetable.departure_mark(call_b))
    for (mark_a, mark_b) in [arrivals, departures] {
      if not (joins_at(a) <= mark_a < last_a and joins_at(b) <= mark_b < last_b) { continue }
      if a.recorded[mark_a] is none and b.recorded[mark_b] is none { continue }

      // Two trips may serve some of their stops in opposite orders.
      if marks.last() is some((_, reached)) and mark_b < reached { continue }
      marks.push((mark_a, mark_b))
    }
  }

  marks.push((last_a, last_b))
  first_due = b.trip.due(marks[0].1) - a.trip.due(marks[0].0)
  var readings: List<Reading> = [
    Reading { a: none, b: none, gap: first_due, expected: first_due.abs(), is_passing: true },
  ]
  for (mark_a, mark_b) in marks {
    record_a = record_for(mark_a, a.recorded[..last_a + 1], timing)
    record_b = record_for(mark_b, b.recorded[..last_b + 1], timing)
    due = b.trip.due(mark_b) - a.trip.due(mark_a)
    readings.push(Reading {
      a: record_a,
      b: record_b,
      gap: due
        - causes.harm(a, none, record_a, :leader)
        - causes.harm(b, none, record_b, :follower),
      expected: due.abs(),
      is_passing: timetable.is_departure(mark_a),
      is_in_hole: record_a != mark_a or record_b != mark_b,
    })
  }

  readings
}

// A bus that turned early wasn't on the route before its first record, so that isn't a hole.
fn joins_at(run: Run) -> Mark {
  if run.starts_at_turn { run.first_mark() } else { start_mark }
}

// Which record says how late a bus was at a mark: its own, or in a hole the one at either end.
fn record_for(mark: Mark, recorded: [Time?], timing: Timing) -> Mark? {
  claim if result is some(found) { found < recorded.size }

  match timing {
    :at_start => mark + try recorded[mark..].find_where(time => time is not none)
    :at_end => recorded[..mark + 1].find_last_where(time => time is not none)
  }
}

// If the buses had bunched and parted before, this bunch began after that. They may never have got
// their whole gap back, so the widest that they did get counts as normal.
fn since_last_bunch(readings: [Reading], limit: Int) -> List<Reading> {
  apart = readings.find_last_where(each => each.is_passing and episodes.has_opened(each.gap, limit))
    else return copy readings
  together = readings[..apart].find_last_where(each => each.is_passing and each.gap.abs() <= limit)
    else return copy readings

  since = readings[together + 1..]
  widest = since.map(each => each.gap.abs()).max() else panic("the buses parted")
  since.map(each => Reading { ..each, expected: min(each.expected, widest) })
}

// Returns the last reading at which the gap was still normal, and those after it.
fn since_last_normal(readings: [Reading], slack: Int) -> List<Reading> {
  normal = readings[..readings.size - 1].find_last_where(each => each.shortfall() <= slack)
    else panic("the timetable's gap, or the widest since a bunch, is normal")
  copy readings[normal..]
}

// From one reading to the next, the gap's closing is put down to the bus that did more of it.
fn suspects_at(
  step: Size,
  readings: [Reading],
  a: Size,
  b: Size,
  day: [Run],
  slack: Int,
) -> List<Suspect> {
  require 0 < step < readings.size

  claim every each in result {
    each.leg.is_recorded(day)
      and each.closed <= each.leg.seconds
      and ((each.leg.run == a and each.leg.to <= (readings[step].a else 0))
        or (each.leg.run == b and each.leg.to <= (readings[step].b else 0)))
  }

  before = readings[step - 1]
  after = readings[step]
  role_a: Role = if before.gap >= 0 { :leader } else { :follower }
  role_b: Role = if before.gap >= 0 { :follower } else { :leader }
  slack_left = slack - before.shortfall()
  legs_a = causes.legs(day, a, before.a, after.a else 0, role_a, slack_left)
  legs_b = causes.legs(day, b, before.b, after.b else 0, role_b, slack_left)
  harm_a = causes.harm(day[a], before.a, after.a, role_a)
  harm_b = causes.harm(day[b], before.b, after.b, role_b)

  // Partway through a hole, a bus has no leg.
  is_a = legs_b.is_empty() or (harm_a >= harm_b and not legs_a.is_empty())
  (legs, harm) = if is_a { (legs_a, harm_a) } else { (legs_b, harm_b) }

  // The legs leave out any drift from while the gap was still normal.
  var closed_before = before.shortfall() + harm - legs.sum(leg => leg.seconds)

  // A delay that both buses met, as at roadworks, closes nothing.
  closed = after.shortfall() - before.shortfall()
  var suspects = List<Suspect>()
  for leg in legs {
    suspects.push(Suspect { leg, step, closed_before, closed: min(leg.seconds, closed) })
    closed_before += leg.seconds
  }

  suspects
}
