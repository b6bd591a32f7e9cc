// Traces a collapsed gap back to its origin: what began closing it, and what lies behind that.
import ./causes { Cause, Incident }
import ./clock { Time }
import ./closings { Timing, leads_up_to }
import ./duties
import ./earlier_trips { Source }
import ./gaps { Gap, Pass }
import ./runs { Run }
import ./spots { Spot }

pub data Origin {
  began: Incident,
  gap_before: Int,  // seconds between the two buses, on either side of that incident
  gap_after: Int,
  larger: Incident?,     // a later incident that closed the gap by more
  inherited: Incident?,  // if the bus began it by being late from its last trip, what made it late
  // if missing times hide the cause, the other incidents that may be behind it
  suspected: List<Incident>,
  spots: List<Spot>,  // where a cancelled trip may be behind it
}

// Whether an origin says only what the records of these two buses show.
pub spec fn Origin.explains(self, gap: Gap, day: [Run]) -> Bool {
  leads_up_to(@began.leg, gap, day)
    and (@began.cause is :gradual | :unknown(:two_origins) or @began.is_borne_out(day))
    and (if @larger is some(larger) {
      leads_up_to(larger.leg, gap, day) and larger.is_borne_out(day)
    })
    and (if @inherited is some(inherited) {
      @began.cause is :late_inbound | :late_into_turn
        and not (inherited.cause is :late_inbound | :late_into_turn)
        and earlier_trips.is_carried_into(inherited, @began.leg.run, day)
    })
    and @has_fair_spots(gap, day)
    and every suspected in @suspected {
      (@inherited else @began).cause is :unseen_turn | :unknown(_)
        and (suspected.cause is :gradual | :unknown(:two_origins) or suspected.is_borne_out(day))
    }
}

// Whether a cancellation can be named only behind a long stop or drift, and by one of these buses.
pub spec fn Origin.has_fair_spots(self, gap: Gap, day: [Run]) -> Bool {
  every spot in @spots {
    if not spot.is_in_doubt {
      @ends_in_stop_or_drift()
        and if duties.is_linked(day) {
          every run in spot.runs { gap.has_bus_of(run, day) }
        }
    }
  }
}

// Lateness that's carried over, with no one delay behind it, may be from drift.
pub spec fn Origin.ends_in_stop_or_drift(self) -> Bool {
  (@inherited else @began).cause is :long_stop | :gradual | :late_inbound | :late_into_turn
}

// `gap` has to be a collapsed one. A cause is established only if it's the same whichever end of a
// hole the time was lost or gained at.
pub fn trace_back(gap: Gap, day: [Run], near: Size) -> Origin {
  require gap.is_recorded()

  claim result.explains(gap, day)

  // No time is estimated on the way.
  claim Run.stamp never called

  one = trace_with(:at_start, gap, day, near)
  other = trace_with(:at_end, gap, day, near)
  if one.began == other.began or (one.began.cause is :gradual and other.began.cause is :gradual) {
    return Origin { ..one, larger: if one.larger == other.larger { one.larger } else { none } }
  }

  if rank(one.began, day) <= rank(other.began, day) {
    one.in_doubt_with(other)
  } else {
    other.in_doubt_with(one)
  }
}

// This origin, when missing times leave it open whether the real one was `rival`.
pub fn Origin.in_doubt_with(self, rival: Origin) -> Origin {
  cause: Cause = if @began.cause.is_in_hole() { @began.cause } else { :unknown(:two_origins) }
  Origin {
    ..self,
    began: Incident { leg: @began.leg, cause },
    inherited: none,
    suspected: @roots() + rival.roots(),
    spots: (@spots + rival.spots).map(spot => spot.in_doubt()),
  }
}

pub fn Origin.with_spots_in_doubt(self) -> Origin {
  Origin { ..self, spots: @spots.map(spot => spot.in_doubt()) }
}

pub fn Origin.departures(self, day: [Run]) -> List<Pass?> {
  @spots.map(spot => spot.departure(day))
}

// Of two possible origins the earlier is shown, except that drift has no times to show, and a hole
// says why there's doubt.
fn rank(incident: Incident, day: [Run]) -> (Bool, Bool, Time) {
  (leg, cause) = (incident.leg, incident.cause)
  (cause is :gradual, not cause.is_in_hole(), day[leg.run].time(leg.to))
}

// The incidents that the bunch may go back to.
fn Origin.roots(self) -> List<Incident> { [@inherited else @began] + @suspected }

fn trace_with(timing: Timing, gap: Gap, day: [Run], near: Size) -> Origin {
  claim result.explains(gap, day) and result.began.cause is not :unknown(:two_origins)

  closing = closings.find(timing, gap, day, near)
  began = closing.began
  carried = if began.cause.is_carried_over() {
    earlier_trips.delay_behind(began.leg.run, day)
  } else {
    none
  }

  inherited = carried?.incident()
  hidden = earlier_trips.delays_before_missed_times(inherited else began, day)
  Origin {
    began,
    gap_before: closing.gap_before,
    gap_after: closing.gap_after,
    larger: closing.larger,
    inherited,
    suspected: hidden.filter_map(source => source.incident()),
    spots: spots.behind(carried else Source.delay(began), hidden, gap, day),
  }
}
