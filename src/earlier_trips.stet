// Traces a bus's lateness back through the trips that it worked before.
import ./causes { Incident, Leg, usual_slack }
import ./duties
import ./runs { Run }
import ./timetable { start_mark }

// Where a trace ends.
pub type Source =
  | delay(Incident)
  // On an earlier trip, no one delay was over a minute, but the bus stayed that late from this leg
  // on.
  | drift(Leg)

pub fn Source.incident(self) -> Incident? {
  if self is :delay(incident) { incident } else { none }
}

pub spec fn Source.is_by_bus_of(self, run: Int, day: [Run]) -> Bool {
  leg = match self {
    :delay(incident) => incident.leg
    :drift(first) => first
  }

  day.get(leg.run) is some(source) and day.get(run)?.bus == source.bus
}

// Whether an incident is on one of the trips before `run`, and its bus was late from there on.
pub spec fn is_carried_into(incident: Incident, run: Int, day: [Run]) -> Bool {
  incident.is_borne_out(day)
    and incident.leg.role is :leader
    and incident.leg.seconds > 60
    and day.get(incident.leg.run) is some(source)
    and stays_late(source, incident.leg.to)
    and any trips: Count { late_from(run, trips.count, day) == incident.leg.run }
}

spec data Count { count: Int }

// The run that's so many trips before this one, if the bus was held up by its last trip and stayed
// late on each of those in between.
spec fn late_from(run: Int, trips_between: Int, day: [Run]) -> Int? {
  claim if duties.is_linked(day) and result is some(source) {
    0 <= run < day.size and 0 <= source < day.size and day[source].bus == day[run].bus
  }

  if trips_between <= 0 { return (try day.get(run)).previous }

  index = try late_from(run, trips_between - 1, day)
  between = try day.get(index)
  if causes.is_held_up_by_last_trip(between, day) and stays_late(between, start_mark) {
    between.previous
  } else {
    none
  }
}

spec fn stays_late(run: Run, from: Int) -> Bool {
  every mark in from..run.recorded.size {
    if run.lateness(mark) is some(late) { late > 60 }
  }
}

// Returns the largest delay that a bus carried into this run, from however many trips back, or else
// the drift that made it late.
pub fn delay_behind(run: Size, day: [Run]) -> Source? {
  claim if result is some(:delay(incident)) {
    not incident.cause.is_carried_over() and is_carried_into(incident, run, day)
  }

  claim if duties.is_linked(day) and result is some(source) { source.is_by_bus_of(run, day) }

  var current = run
  spec var trips_between = 0
  loop {
    invariant if day.get(current) is some(later) {
      late_from(run, trips_between, day) == later.previous
    }

    current = day[current].previous else panic("a bus that's late from its last trip had one")
    if day[current].last_delay() <= usual_slack { return none }

    legs = causes.legs(day, current, none, day[current].last_mark(), :leader, usual_slack)
    largest = try legs.max_by(leg => leg.seconds)
    if largest.seconds <= usual_slack { return :drift(legs[0]) }

    incident = causes.incident_on(largest, day)
    prove stays_late(day[current], largest.to)
    if not incident.cause.is_carried_over() { return :delay(incident) }

    spec trips_between += 1
  }
}

// If missed times at a terminal or a turn hide whether this incident came from an earlier trip,
// returns what had made the bus late when it was last recorded there, and so on back.
pub fn delays_before_missed_times(incident: Incident, day: [Run]) -> List<Source> {
  claim every source in result {
    incident.cause.may_be_carried_over()
      and if source is :delay(earlier) { earlier.is_borne_out(day) }
  }

  claim if duties.is_linked(day) {
    every source in result { source.is_by_bus_of(incident.leg.run, day) }
  }

  var found = List<Source>(), last = incident
  while last.cause.may_be_carried_over() and day[last.leg.run].previous is not none {
    invariant if duties.is_linked(day) {
      last == incident or Source.delay(last).is_by_bus_of(incident.leg.run, day)
    }

    source = delay_behind(last.leg.run, day) else break
    found.push(source)
    last = source.incident() else break
  }

  found
}
