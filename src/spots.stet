// Says where a delay may have come from picking up a cancelled trip's passengers.
import ./causes { Cause, Leg }
import ./gaps { Gap, Pass }
import ./runs { Run }
import ./timetable { Mark, Place }

// Where to look for a cancelled trip: at whichever of these runs left the place first.
pub data Spot { place: Place, runs: List<Size>, is_in_doubt: Bool = false }

pub fn Spot.in_doubt(self) -> Spot { Spot { ..self, is_in_doubt: true } }

pub fn Spot.departure(self, day: [Run]) -> Pass? {
  claim if result is some(pass) { @runs.has(pass.run) and pass.leaves(@place, day) }

  var left = List<Pass>()
  for run in @runs {
    invariant every pass in left { @runs.has(pass.run) and pass.leaves(@place, day) }

    if gaps.departure_from(day, run, @place) is some(pass) { left.push(pass) }
  }

  left.min_by(pass => pass.order())
}

// The spot for a delay that `gap` was traced back to.
pub fn of_delay(cause: Cause, leg: Leg, gap: Gap, day: [Run]) -> Spot? {
  spot = at(leg.run, leg.from else leg.to, day)
  match cause {
    :long_stop => spot
    :unknown(doubt) if doubt.hides_cover => spot.in_doubt()
    :gradual => Spot { place: spot.place, runs: [gap.leader.run, gap.follower.run] }
    else => none
  }
}

pub fn at(run: Size, mark: Mark, day: [Run]) -> Spot {
  Spot { place: day[run].trip.places[timetable.call_of(mark)], runs: [run] }
}
