// Finds the incident that began closing a gap, on the two buses' own trips.
import ./causes { Cause, Incident, Leg, Role, usual_slack }
import ./clock { Time }
import ./gaps { Gap }
import ./runs { Run }
import ./timetable { Mark, start_mark }

pub data Closing {
  began: Incident,
  gap_before: Int,  // seconds between the two buses, on either side of that incident
  gap_after: Int,
  larger: Incident?,  // a later incident that closed the gap by more
}

// The records show how much time a bus lost or gained in a hole, but not when.
pub type Timing = at_start | at_end

// The two buses at a point where either has a recorded time. `a` and `b` are the records that say
// how late each was there, or none for the timetable, which is the first sample of any pair.
data Sample {
  a: Mark?,
  b: Mark?,
  gap: Int,          // how long after a, b came. It's negative if b was ahead
  expected: Int,     // the gap that would count as normal here
  is_passing: Bool,  // false for an arrival at a stop that the buses go on to leave
  is_in_hole: Bool = false,
}

fn Sample.shortfall(self) -> Int { @expected - @gap.abs() }

spec fn Sample.is_no_later_than(self, gap: Gap) -> Bool {
  (@a else 0) / 2 <= gap.leader.call and (@b else 0) / 2 <= gap.follower.call
}

// A leg during which the gap was closing, and by how much it had closed before and on that leg.
// It's over by the sample at `step`.
data Suspect { leg: Leg, step: Size, closed_before: Int, closed: Int }

// Whether a leg is a recorded one of either bus, that was over when it left the stop with this gap.
pub spec fn leads_up_to(leg: Leg, gap: Gap, day: [Run]) -> Bool {
  leg.is_recorded(day)
    and ((leg.run == gap.leader.run and leg.to / 2 <= gap.leader.call)
      or (leg.run == gap.follower.run and leg.to / 2 <= gap.follower.call))
}

// `gap` has to be a collapsed one, with both buses recorded.
pub fn find(timing: Timing, gap: Gap, day: [Run], near: Size) -> Closing {
  claim leads_up_to(result.began.leg, gap, day)
  claim result.began.cause is :gradual or result.began.is_borne_out(day)
  claim result.began.cause is not :unknown(:two_origins)
  claim if result.larger is some(larger) {
    leads_up_to(larger.leg, gap, day) and larger.is_borne_out(day)
  }

  a = gap.leader.run
  b = gap.follower.run
  limit = gaps.collapse_limit(day[a], day[b], near) else panic("the gap has collapsed")
  slack = min(usual_slack, limit)
  samples = samples_up_to(gap, day, timing)
  since_normal = since_last_normal(since_last_bunch(samples, limit), slack)

  var suspects = List<Suspect>()
  for step in 1..since_normal.size {
    invariant every each in suspects {
      leads_up_to(each.leg, gap, day) and each.closed <= each.leg.seconds
    }

    suspects.append(suspects_at(step, since_normal, a, b, day, slack))
  }

  // The first real incident is the origin, unless the gap had crept more than half shut by then.
  total = since_normal[since_normal.size - 1].shortfall()
  incident: Suspect? = match suspects.first_where(each => each.closed > slack) {
    some(found) if 2 * found.closed_before <= total => found
    else => none
  }

  first = incident else suspects[0]
  cause = if incident is none { Cause.gradual } else { causes.cause_of(first.leg, day) }
  largest = suspects.max_by(each => each.closed) else panic("each step has a leg")
  is_larger = largest.closed > max(first.closed, slack)
  (gap_before, gap_after) =
    known_gaps_around(samples.size - since_normal.size + first.step, samples)
  Closing {
    began: Incident { leg: first.leg, cause },
    gap_before,
    gap_after,
    larger: if is_larger { causes.incident_on(largest.leg, day) } else { none },
  }
}

// The nearest gaps on either side of a step that don't depend on a missing time.
fn known_gaps_around(step: Int, samples: [Sample]) -> (Int, Int) {
  before = samples[..step].last_where(each => not each.is_in_hole) else panic("one is timetabled")
  after = samples[step..].first_where(each => not each.is_in_hole) else panic("one is recorded")
  (before.gap.abs(), after.gap.abs())
}

// Returns the timetable's gap, the gap at each record since, and lastly the collapsed one.
fn samples_up_to(gap: Gap, day: [Run], timing: Timing) -> List<Sample> {
  claim every sample in result { sample.is_no_later_than(gap) }

  a = day[gap.leader.run]
  b = day[gap.follower.run]
  last_a = a.trip.passing_mark(gap.leader.call)
  last_b = b.trip.passing_mark(gap.follower.call)

  var marks = List<(Mark, Mark)>()
  for (call_a, call_b) in a.trip.shared_calls(b.trip) {
    arrivals = (timetable.arrival_mark(call_a), timetable.arrival_mark(call_b))
    departures = (timetable.departure_mark(call_a), timetable.departure_mark(call_b))
    for (mark_a, mark_b) in [arrivals, departures] {
      if not (joins_at(a) <= mark_a < last_a and joins_at(b) <= mark_b < last_b) { continue }
      if a.recorded[mark_a] is none and b.recorded[mark_b] is none { continue }

      // Two trips may serve some of their stops in opposite orders.
      if marks.last() is some((_, reached)) and mark_b < reached { continue }
      marks.push((mark_a, mark_b))
    }
  }

  marks.push((last_a, last_b))
  first_due = b.trip.due(marks[0].1) - a.trip.due(marks[0].0)
  var samples: List<Sample> = [
    Sample { a: none, b: none, gap: first_due, expected: first_due.abs(), is_passing: true },
  ]
  for (mark_a, mark_b) in marks {
    record_a = record_for(mark_a, a.recorded[..last_a + 1], timing)
    record_b = record_for(mark_b, b.recorded[..last_b + 1], timing)
    due = b.trip.due(mark_b) - a.trip.due(mark_a)
    samples.push(Sample {
      a: record_a,
      b: record_b,
      gap: due
        - causes.harm(a, none, record_a, :leader)
        - causes.harm(b, none, record_b, :follower),
      expected: due.abs(),
      is_passing: timetable.is_departure(mark_a),
      is_in_hole: record_a != mark_a or record_b != mark_b,
    })
  }

  samples
}

// A bus that turned early wasn't on the route before its first record, so that isn't a hole.
fn joins_at(run: Run) -> Mark {
  if run.starts_at_turn { run.first_mark() } else { start_mark }
}

// Which record says how late a bus was at a mark: its own, or in a hole the one at either end.
fn record_for(mark: Mark, recorded: [Time?], timing: Timing) -> Mark? {
  claim if result is some(found) { found < recorded.size }

  match timing {
    :at_start => mark + try recorded[mark..].find_where(time => time is not none)
    :at_end => recorded[..mark + 1].find_last_where(time => time is not none)
  }
}

// If the buses had bunched and parted before, this bunch began after that. They may never have got
// their whole gap back, so the widest that they did get counts as normal.
fn since_last_bunch(samples: [Sample], limit: Int) -> List<Sample> {
  apart = samples.find_last_where(each => each.is_passing and gaps.has_opened(each.gap, limit))
    else return copy samples
  together = samples[..apart].find_last_where(each => each.is_passing and each.gap.abs() <= limit)
    else return copy samples

  since = samples[together + 1..]
  widest = since.map(each => each.gap.abs()).max() else panic("the buses parted")
  since.map(each => Sample { ..each, expected: min(each.expected, widest) })
}

// Returns the last sample at which the gap was still normal, and those after it.
fn since_last_normal(samples: [Sample], slack: Int) -> List<Sample> {
  normal = samples[..samples.size - 1].find_last_where(each => each.shortfall() <= slack)
    else panic("the timetable's gap, or the widest since a bunch, is normal")
  copy samples[normal..]
}

// From one sample to the next, the gap's closing is put down to the bus that did more of it.
fn suspects_at(
  step: Size,
  samples: [Sample],
  a: Size,
  b: Size,
  day: [Run],
  slack: Int,
) -> List<Suspect> {
  require 0 < step < samples.size

  claim every each in result {
    each.leg.is_recorded(day)
      and each.closed <= each.leg.seconds
      and ((each.leg.run == a and each.leg.to <= (samples[step].a else 0))
        or (each.leg.run == b and each.leg.to <= (samples[step].b else 0)))
  }

  before = samples[step - 1]
  after = samples[step]
  role_a: Role = if before.gap >= 0 { :leader } else { :follower }
  role_b: Role = if before.gap >= 0 { :follower } else { :leader }
  slack_left = slack - before.shortfall()
  legs_a = causes.legs(day, a, before.a, after.a else 0, role_a, slack_left)
  legs_b = causes.legs(day, b, before.b, after.b else 0, role_b, slack_left)
  harm_a = causes.harm(day[a], before.a, after.a, role_a)
  harm_b = causes.harm(day[b], before.b, after.b, role_b)

  // Partway through a hole, a bus has no leg.
  is_a = legs_b.is_empty() or (harm_a >= harm_b and not legs_a.is_empty())
  (legs, harm) = if is_a { (legs_a, harm_a) } else { (legs_b, harm_b) }

  // The legs leave out any drift from while the gap was still normal.
  var closed_before = before.shortfall() + harm - legs.sum(leg => leg.seconds)

  // A delay that both buses met, as at roadworks, closes nothing.
  closed = after.shortfall() - before.shortfall()
  var suspects = List<Suspect>()
  for leg in legs {
    suspects.push(Suspect { leg, step, closed_before, closed: min(leg.seconds, closed) })
    closed_before += leg.seconds
  }

  suspects
}
