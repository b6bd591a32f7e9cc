// Says where a delay may have come from picking up a cancelled trip's passengers.
import ./causes { Incident }
import ./earlier_trips { Source }
import ./gaps { Gap, Pass }
import ./runs { Run }
import ./timetable { Mark, Place }

// Where to look for a cancelled trip: at whichever of these runs left the place first.
pub data Spot { place: Place, runs: List<Size>, is_in_doubt: Bool = false }

pub fn Spot.in_doubt(self) -> Spot { Spot { ..self, is_in_doubt: true } }

pub fn Spot.departure(self, day: [Run]) -> Pass? {
  claim if result is some(pass) { @runs.has(pass.run) and pass.leaves(@place, day) }

  var left = List<Pass>()
  for run in @runs {
    invariant every pass in left { @runs.has(pass.run) and pass.leaves(@place, day) }

    if gaps.departure_from(day, run, @place) is some(pass) { left.push(pass) }
  }

  left.min_by(pass => pass.order())
}

// The spots behind `gap`, whose trace ended at `source`. Missed times may hide the other sources,
// so their spots are in doubt.
pub fn behind(source: Source, hidden: [Source], gap: Gap, day: [Run]) -> List<Spot> {
  in_doubt = hidden.filter_map(each => of_source(each, gap, day)?.in_doubt())
  if of_source(source, gap, day) is some(spot) { [spot] + in_doubt } else { in_doubt }
}

fn of_source(source: Source, gap: Gap, day: [Run]) -> Spot? {
  match source {
    :delay(incident) => of_delay(incident, gap, day)
    :drift(leg) => at(leg.run, leg.to, day)
  }
}

fn of_delay(incident: Incident, gap: Gap, day: [Run]) -> Spot? {
  leg = incident.leg
  spot = at(leg.run, leg.from else leg.to, day)
  match incident.cause {
    :long_stop => spot
    :unknown(doubt) if doubt.hides_cover => spot.in_doubt()
    :gradual => Spot { place: spot.place, runs: [gap.leader.run, gap.follower.run] }
    else => none
  }
}

fn at(run: Size, mark: Mark, day: [Run]) -> Spot {
  Spot { place: day[run].trip.places[timetable.call_of(mark)], runs: [run] }
}
