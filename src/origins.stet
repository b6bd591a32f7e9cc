// Traces a collapsed gap back to the place where it first began closing.
import ./causes { Cause, Leg, Role }
import ./clock { Time }
import ./duties
import ./episodes
import ./gaps { Gap, Pass }
import ./runs { Run }
import ./spots { Spot }
import ./timetable { Mark, start_mark }

// Buses wander by this many seconds with nothing wrong.
const usual_slack = 60

pub data Incident { leg: Leg, cause: Cause }

pub spec fn Incident.is_borne_out(self, day: [Run]) -> Bool {
  opaque
  causes.is_borne_out(@cause, @leg, day)
}

pub data Origin {
  began: Incident,
  gap_before: Int,  // seconds between the two buses, on either side of that incident
  gap_after: Int,
  larger: Incident?,     // a later incident that closed the gap by more
  inherited: Incident?,  // if the bus began it by being late from its last trip, what made it late
  // if missing times hide the cause, the other incidents that may be behind it
  suspected: List<Incident>,
  spots: List<Spot>,  // where a cancelled trip may be behind it
}

// Whether an origin says only what the records of these two buses show.
pub spec fn Origin.explains(self, gap: Gap, day: [Run]) -> Bool {
  leads_up_to(@began.leg, gap, day)
    and (@began.cause is :gradual | :unknown(:two_origins) or @began.is_borne_out(day))
    and (if @larger is some(larger) {
      leads_up_to(larger.leg, gap, day) and larger.is_borne_out(day)
    })
    and (if @inherited is some(inherited) {
      @began.cause is :late_inbound | :late_into_turn
        and not (inherited.cause is :late_inbound | :late_into_turn)
        and inherited.is_carried_into(@began.leg.run, day)
    })
    and @has_fair_spots(gap, day)
    and every suspected in @suspected {
      (@inherited else @began).cause is :unseen_turn | :unknown(_)
        and (suspected.cause is :gradual | :unknown(:two_origins) or suspected.is_borne_out(day))
    }
}

// Whether a cancellation can be named only behind a long stop or drift, and by one of these buses.
pub spec fn Origin.has_fair_spots(self, gap: Gap, day: [Run]) -> Bool {
  every spot in @spots {
    if not spot.is_in_doubt {
      @ends_in_stop_or_drift()
        and if duties.is_linked(day) {
          every run in spot.runs { gap.has_bus_of(run, day) }
        }
    }
  }
}

// Lateness that's carried over, with no one delay behind it, may be from drift.
pub spec fn Origin.ends_in_stop_or_drift(self) -> Bool {
  (@inherited else @began).cause is :long_stop | :gradual | :late_inbound | :late_into_turn
}

// Whether an incident is on one of the trips before `run`, and its bus was late from there on.
pub spec fn Incident.is_carried_into(self, run: Int, day: [Run]) -> Bool {
  @is_borne_out(day)
    and @leg.role is :leader
    and @leg.seconds > 60
    and day.get(@leg.run) is some(source)
    and stays_late(source, @leg.to)
    and any trips: Count { late_from(run, trips.count, day) == @leg.run }
}

spec data Count { count: Int }

// The run that's so many trips before this one, if the bus was held up by its last trip and stayed
// late on each of those in between.
spec fn late_from(run: Int, trips_between: Int, day: [Run]) -> Int? {
  claim if duties.is_linked(day) and result is some(source) {
    0 <= run < day.size and 0 <= source < day.size and day[source].bus == day[run].bus
  }

  if trips_between <= 0 { return (try day.get(run)).previous }

  index = try late_from(run, trips_between - 1, day)
  between = try day.get(index)
  if causes.is_held_up_by_last_trip(between, day) and stays_late(between, start_mark) {
    between.previous
  } else {
    none
  }
}

spec fn stays_late(run: Run, from: Int) -> Bool {
  every mark in from..run.recorded.size {
    if run.lateness(mark) is some(late) { late > 60 }
  }
}

// Whether a leg is a recorded one of either bus, that was over when it left the stop with this gap.
pub spec fn leads_up_to(leg: Leg, gap: Gap, day: [Run]) -> Bool {
  leg.is_recorded(day)
    and ((leg.run == gap.leader.run and leg.to / 2 <= gap.leader.call)
      or (leg.run == gap.follower.run and leg.to / 2 <= gap.follower.call))
}

// The records show how much time a bus lost or gained in a hole, but not when.
type Timing = at_start | at_end

// The two buses at a point where either has a recorded time. `a` and `b` are the records that say
// how late each was there, or none for the timetable, which is the first reading of any pair.
data Reading {
  a: Mark?,
  b: Mark?,
  gap: Int,          // how long after a, b came. It's negative if b was ahead
  expected: Int,     // the gap that would count as normal here
  is_passing: Bool,  // false for an arrival at a stop that the buses go on to leave
  is_in_hole: Bool = false,
}

fn Reading.shortfall(self) -> Int { @expected - @gap.abs() }

spec fn Reading.is_no_later_than(self, gap: Gap) -> Bool {
  (@a else 0) / 2 <= gap.leader.call and (@b else 0) / 2 <= gap.follower.call
}

// A leg during which the gap was closing, and by how much it had closed before and on that leg.
// It's over by the reading at `step`.
data Suspect { leg: Leg, step: Size, closed_before: Int, closed: Int }

// Where a trace ends.
type Source =
  | delay(Incident)
  // On an earlier trip, no one delay was over a minute, but the bus stayed that late from this leg
  // on.
  | drift(Leg)

fn Source.incident(self) -> Incident? {
  if self is :delay(incident) { incident } else { none }
}

spec fn Source.is_by_bus_of(self, run: Int, day: [Run]) -> Bool {
  leg = match self {
    :delay(incident) => incident.leg
    :drift(first) => first
  }

  day.get(leg.run) is some(source) and day.get(run)?.bus == source.bus
}

fn Source.spot(self, gap: Gap, day: [Run]) -> Spot? {
  match self {
    :delay(incident) => spots.of_delay(incident.cause, incident.leg, gap, day)
    :drift(leg) => spots.at(leg.run, leg.to, day)
  }
}

// `gap` has to be a collapsed one. A cause is established only if it's the same whichever end of a
// hole the time was lost or gained at.
pub fn trace_back(gap: Gap, day: [Run], near: Size) -> Origin {
  require gap.is_recorded()

  claim result.explains(gap, day)

  // No time is estimated on the way.
  claim Run.stamp never called

  one = trace_with(:at_start, gap, day, near)
  other = trace_with(:at_end, gap, day, near)
  if one.began == other.began or (one.began.cause is :gradual and other.began.cause is :gradual) {
    return Origin { ..one, larger: if one.larger == other.larger { one.larger } else { none } }
  }

  if one.began.rank(day) <= other.began.rank(day) {
    one.in_doubt_with(other)
  } else {
    other.in_doubt_with(one)
  }
}

// This origin, when missing times leave it open whether the real one was `rival`.
pub fn Origin.in_doubt_with(self, rival: Origin) -> Origin {
  cause: Cause = if @began.cause.is_in_hole() { @began.cause } else { :unknown(:two_origins) }
  Origin {
    ..self,
    began: Incident { leg: @began.leg, cause },
    inherited: none,
    suspected: @roots() + rival.roots(),
    spots: (@spots + rival.spots).map(spot => spot.in_doubt()),
  }
}

pub fn Origin.with_spots_in_doubt(self) -> Origin {
  Origin { ..self, spots: @spots.map(spot => spot.in_doubt()) }
}

pub fn Origin.departures(self, day: [Run]) -> List<Pass?> {
  @spots.map(spot => spot.departure(day))
}

// Of two possible origins the earlier is shown, except that drift has no times to show, and a hole
// says why there's doubt.
fn Incident.rank(self, day: [Run]) -> (Bool, Bool, Time) {
  (@cause is :gradual, not @cause.is_in_hole(), day[@leg.run].time(@leg.to))
}

// The incidents that the bunch may go back to.
fn Origin.roots(self) -> List<Incident> { [@inherited else @began] + @suspected }

fn trace_with(timing: Timing, gap: Gap, day: [Run], near: Size) -> Origin {
  claim result.explains(gap, day) and result.began.cause is not :unknown(:two_origins)

  a = gap.leader.run
  b = gap.follower.run
  limit = gaps.collapse_limit(day[a], day[b], near) else panic("the gap has collapsed")
  slack = min(usual_slack, limit)
  readings = readings_up_to(gap, day, timing)
  closing = since_last_normal(since_last_bunch(readings, limit), slack)

  var suspects = List<Suspect>()
  for step in 1..closing.size {
    invariant every each in suspects {
      leads_up_to(each.leg, gap, day) and each.closed <= each.leg.seconds
    }

    suspects.append(suspects_at(step, closing, a, b, day, slack))
  }

  // The first real incident is the origin, unless the gap had crept more than half shut by then.
  total = closing[closing.size - 1].shortfall()
  incident: Suspect? = match suspects.first_where(each => each.closed > slack) {
    some(found) if 2 * found.closed_before <= total => found
    else => none
  }

  first = incident else suspects[0]
  cause = if incident is none { Cause.gradual } else { causes.cause_of(first.leg, day) }
  largest = suspects.max_by(each => each.closed) else panic("each step has a leg")
  is_larger = largest.closed > max(first.closed, slack)
  began = Incident { leg: first.leg, cause }
  carried = if cause.is_carried_over() { earlier_delay(first.leg.run, day) } else { none }
  inherited = carried?.incident()
  hidden = delays_before_missed_times(inherited else began, day)
  doubtful_spots = hidden.filter_map(source => source.spot(gap, day)?.in_doubt())
  (gap_before, gap_after) = known_gaps_around(readings.size - closing.size + first.step, readings)
  Origin {
    began,
    gap_before,
    gap_after,
    larger: if is_larger { explain(largest.leg, day) } else { none },
    inherited,
    suspected: hidden.filter_map(source => source.incident()),
    spots: match (carried else Source.delay(began)).spot(gap, day) {
      some(spot) => [spot] + doubtful_spots
      none => doubtful_spots
    },
  }
}

// The nearest gaps on either side of a step that don't depend on a missing time.
fn known_gaps_around(step: Int, readings: [Reading]) -> (Int, Int) {
  before = readings[..step].last_where(each => not each.is_in_hole) else panic("one is timetabled")
  after = readings[step..].first_where(each => not each.is_in_hole) else panic("one is recorded")
  (before.gap.abs(), after.gap.abs())
}

// Returns the largest delay that a bus carried into this run, from however many trips back, or else
// the drift that made it late.
fn earlier_delay(run: Size, day: [Run]) -> Source? {
  claim if result is some(:delay(incident)) {
    not incident.cause.is_carried_over() and incident.is_carried_into(run, day)
  }

  claim if duties.is_linked(day) and result is some(source) { source.is_by_bus_of(run, day) }

  var current = run
  spec var trips_between = 0
  loop {
    invariant if day.get(current) is some(later) {
      late_from(run, trips_between, day) == later.previous
    }

    current = day[current].previous else panic("a bus that's late from its last trip had one")
    if day[current].last_delay() <= usual_slack { return none }

    legs = causes.legs(day, current, none, day[current].last_mark(), :leader, usual_slack)
    largest = try legs.max_by(leg => leg.seconds)
    if largest.seconds <= usual_slack { return :drift(legs[0]) }

    incident = explain(largest, day)
    prove stays_late(day[current], largest.to)
    if not incident.cause.is_carried_over() { return :delay(incident) }

    spec trips_between += 1
  }
}

// If missed times at a terminal or a turn hide whether this incident came from an earlier trip,
// returns what had made the bus late when it was last recorded there, and so on back.
fn delays_before_missed_times(incident: Incident, day: [Run]) -> List<Source> {
  claim every source in result {
    incident.cause.may_be_carried_over()
      and if source is :delay(earlier) { earlier.is_borne_out(day) }
  }

  claim if duties.is_linked(day) {
    every source in result { source.is_by_bus_of(incident.leg.run, day) }
  }

  var found = List<Source>(), last = incident
  while last.cause.may_be_carried_over() and day[last.leg.run].previous is not none {
    invariant if duties.is_linked(day) {
      last == incident or Source.delay(last).is_by_bus_of(incident.leg.run, day)
    }

    source = earlier_delay(last.leg.run, day) else break
    found.push(source)
    last = source.incident() else break
  }

  found
}

fn explain(leg: Leg, day: [Run]) -> Incident {
  proved require leg.is_recorded(day), leg.seconds > 0

  claim result.leg == leg and result.is_borne_out(day)

  Incident { leg, cause: causes.cause_of(leg, day) }
}

// Returns the timetable's gap, the gap at each record since, and lastly the collapsed one.
fn readings_up_to(gap: Gap, day: [Run], timing: Timing) -> List<Reading> {
  claim every reading in result { reading.is_no_later_than(gap) }

  a = day[gap.leader.run]
  b = day[gap.follower.run]
  last_a = a.trip.passing_mark(gap.leader.call)
  last_b = b.trip.passing_mark(gap.follower.call)

  var marks = List<(Mark, Mark)>()
  for (call_a, call_b) in a.trip.shared_calls(b.trip) {
    arrivals = (timetable.arrival_mark(call_a), timetable.arrival_mark(call_b))
    departures = (timetable.departure_mark(call_a), timetable.departure_mark(call_b))
    for (mark_a, mark_b) in [arrivals, departures] {
      if not (joins_at(a) <= mark_a < last_a and joins_at(b) <= mark_b < last_b) { continue }
      if a.recorded[mark_a] is none and b.recorded[mark_b] is none { continue }

      // Two trips may serve some of their stops in opposite orders.
      if marks.last() is some((_, reached)) and mark_b < reached { continue }
      marks.push((mark_a, mark_b))
    }
  }

  marks.push((last_a, last_b))
  first_due = b.trip.due(marks[0].1) - a.trip.due(marks[0].0)
  var readings: List<Reading> = [
    Reading { a: none, b: none, gap: first_due, expected: first_due.abs(), is_passing: true },
  ]
  for (mark_a, mark_b) in marks {
    record_a = record_for(mark_a, a.recorded[..last_a + 1], timing)
    record_b = record_for(mark_b, b.recorded[..last_b + 1], timing)
    due = b.trip.due(mark_b) - a.trip.due(mark_a)
    readings.push(Reading {
      a: record_a,
      b: record_b,
      gap: due
        - causes.harm(a, none, record_a, :leader)
        - causes.harm(b, none, record_b, :follower),
      expected: due.abs(),
      is_passing: timetable.is_departure(mark_a),
      is_in_hole: record_a != mark_a or record_b != mark_b,
    })
  }

  readings
}

// A bus that turned early wasn't on the route before its first record, so that isn't a hole.
fn joins_at(run: Run) -> Mark {
  if run.starts_at_turn { run.first_mark() } else { start_mark }
}

// Which record says how late a bus was at a mark: its own, or in a hole the one at either end.
fn record_for(mark: Mark, recorded: [Time?], timing: Timing) -> Mark? {
  claim if result is some(found) { found < recorded.size }

  match timing {
    :at_start => mark + try recorded[mark..].find_where(time => time is not none)
    :at_end => recorded[..mark + 1].find_last_where(time => time is not none)
  }
}

// If the buses had bunched and parted before, this bunch began after that. They may never have got
// their whole gap back, so the widest that they did get counts as normal.
fn since_last_bunch(readings: [Reading], limit: Int) -> List<Reading> {
  apart = readings.find_last_where(each => each.is_passing and episodes.has_opened(each.gap, limit))
    else return copy readings
  together = readings[..apart].find_last_where(each => each.is_passing and each.gap.abs() <= limit)
    else return copy readings

  since = readings[together + 1..]
  widest = since.map(each => each.gap.abs()).max() else panic("the buses parted")
  since.map(each => Reading { ..each, expected: min(each.expected, widest) })
}

// Returns the last reading at which the gap was still normal, and those after it.
fn since_last_normal(readings: [Reading], slack: Int) -> List<Reading> {
  normal = readings[..readings.size - 1].find_last_where(each => each.shortfall() <= slack)
    else panic("the timetable's gap, or the widest since a bunch, is normal")
  copy readings[normal..]
}

// From one reading to the next, the gap's closing is put down to the bus that did more of it.
fn suspects_at(
  step: Size,
  readings: [Reading],
  a: Size,
  b: Size,
  day: [Run],
  slack: Int,
) -> List<Suspect> {
  require 0 < step < readings.size

  claim every each in result {
    each.leg.is_recorded(day)
      and each.closed <= each.leg.seconds
      and ((each.leg.run == a and each.leg.to <= (readings[step].a else 0))
        or (each.leg.run == b and each.leg.to <= (readings[step].b else 0)))
  }

  before = readings[step - 1]
  after = readings[step]
  role_a: Role = if before.gap >= 0 { :leader } else { :follower }
  role_b: Role = if before.gap >= 0 { :follower } else { :leader }
  slack_left = slack - before.shortfall()
  legs_a = causes.legs(day, a, before.a, after.a else 0, role_a, slack_left)
  legs_b = causes.legs(day, b, before.b, after.b else 0, role_b, slack_left)
  harm_a = causes.harm(day[a], before.a, after.a, role_a)
  harm_b = causes.harm(day[b], before.b, after.b, role_b)

  // Partway through a hole, a bus has no leg.
  is_a = legs_b.is_empty() or (harm_a >= harm_b and not legs_a.is_empty())
  (legs, harm) = if is_a { (legs_a, harm_a) } else { (legs_b, harm_b) }

  // The legs leave out any drift from while the gap was still normal.
  var closed_before = before.shortfall() + harm - legs.sum(leg => leg.seconds)

  // A delay that both buses met, as at roadworks, closes nothing.
  closed = after.shortfall() - before.shortfall()
  var suspects = List<Suspect>()
  for leg in legs {
    suspects.push(Suspect { leg, step, closed_before, closed: min(leg.seconds, closed) })
    closed_before += leg.seconds
  }

  suspects
}
