// Finds the cancelled trip that a bus covered at a stop, by being the next to leave.
import ./cancellations { Cancelled }
import ./clock { WrittenTime }
import ./gaps { Pass }
import ./runs { Run }
import ./timetable { Place, Timetable }
import ./verdicts { Verdict }

// A departure that a cancelled trip didn't make, and what the list says of the depot.
pub data Missed { trip: Text, due: WrittenTime, depot: Verdict }

spec fn Missed.is_listed(self, place: Place, cancelled: Cancelled, trips: Timetable) -> Bool {
  cancelled.get(@trip) == @depot
    and trips.get(@trip) is some(trip)
    and trip.call_at.get(place) is some(call)
    and call + 1 < trip.calls.size
    and trip.calls[call].departure == @due
}

pub data Cover { missed: Missed, departure: Pass, is_in_doubt: Bool }

// Whether a trip that's listed and unrecorded was due to leave the place, and this bus was the next
// to. Unless there's doubt, it was recorded leaving, and so was the bus ahead.
pub spec fn Cover.is_borne_out(
  self,
  cancelled: Cancelled,
  trips: Timetable,
  day: [Run],
  near: Int,
) -> Bool {
  opaque

  run = day.get(@departure.run) else return false
  place = run.trip.places.get(@departure.call) else return false
  @missed.is_listed(place, cancelled, trips)
    and (every each in day { each.trip.name != @missed.trip })
    and @departure.leaves(place, day)
    and @departure.time > @missed.due + near
    and (every other: Pass {
      if other.leaves(place, day) { not (@missed.due - near <= other.time < @departure.time) }
    })
    and if not @is_in_doubt {
      run.recorded[2 * @departure.call + 1] == @departure.time
        and follows_record(@departure, place, day)
    }
}

// Whether the last bus to leave before this one, if any did, was recorded leaving.
spec fn follows_record(departure: Pass, place: Place, day: [Run]) -> Bool {
  every other: Pass {
    if other.leaves(place, day) and other.time < departure.time {
      any seen: Pass {
        seen.leaves(place, day) and seen.is_recorded and other.time <= seen.time < departure.time
      }
    }
  }
}

pub fn Cover.depot(self) -> Verdict {
  if @is_in_doubt and @missed.depot is :at_fault { :unclear } else { @missed.depot }
}

// What went by each place, and what should have left it and didn't.
pub type Service {
  pub readonly cancelled: read Cancelled,
  pub readonly trips: read Timetable,
  pub readonly day: [Run],
  passes: Map<Place, List<Pass>>,
  missed: Map<Place, List<Missed>>,  // in the order listed
  // when trips were due that aren't cancelled, but have no departure, recorded or estimated
  unseen: Map<Place, List<WrittenTime>>,
}
  claim cancellations.are_unrecorded(@cancelled, @day)
  claim every place, here in @passes {
    every pass in here { pass.is_at(place, @day) }
  }
  claim every place: Place {
    every pass: Pass {
      if pass.is_at(place, @day) { @passes.get(place) is some(here) and here.has(pass) }
    }
  }
  claim every place, here in @missed {
    every each in here { each.is_listed(place, @cancelled, @trips) }
  }

pub fn Service.new(cancelled: Cancelled, trips: Timetable, day: [Run]) -> Service {
  proved require cancellations.are_unrecorded(cancelled, day)

  claim identical(result.cancelled, cancelled) and identical(result.trips, trips)
  claim identical(result.day, day)

  Service {
    cancelled,
    trips,
    day,
    passes: gaps.passes_by_place(day),
    missed: missed_by_place(cancelled, trips),
    unseen: unseen_by_place(cancelled, trips, day),
  }
}

fn missed_by_place(cancelled: Cancelled, trips: Timetable) -> Map<Place, List<Missed>> {
  claim every place, here in result {
    every each in here { each.is_listed(place, cancelled, trips) }
  }

  var missed = Map<Place, List<Missed>>()
  for name, depot in cancelled {
    trip = trips[name]
    for call in 0..trip.calls.size - 1 {
      due = trip.calls[call].departure
      missed.get_or_insert(trip.places[call], []).push(Missed { trip: name, due, depot })
    }
  }

  missed
}

fn unseen_by_place(
  cancelled: Cancelled,
  trips: Timetable,
  day: [Run],
) -> Map<Place, List<WrittenTime>> {
  var runs_on = Map<Text, List<Size>>(), unseen = Map<Place, List<WrittenTime>>()
  for index, run in day { runs_on.get_or_insert(run.trip.name, []).push(index) }
  for name, trip in trips {
    if cancelled.has(name) { continue }

    worked_by = runs_on.get_or_insert(name, [])
    for call in 0..trip.calls.size - 1 {
      if worked_by.all(run => gaps.pass_at(day, run, call) is none) {
        unseen.get_or_insert(trip.places[call], []).push(trip.calls[call].departure)
      }
    }
  }

  unseen
}

// Of the trips that this departure covers, returns the one that decides the depot's answer.
// `is_in_doubt` is for any doubt that it's the right departure to look at.
pub fn Service.cover(self, departure: Pass, is_in_doubt: Bool, near: Size) -> Cover? {
  proved require any place: Place { departure.leaves(place, @day) }

  claim if result is some(cover) {
    cover.departure == departure
      and cover.is_borne_out(@cancelled, @trips, @day, near)
      and if is_in_doubt { cover.is_in_doubt }
  }

  place = @day[departure.run].trip.places[departure.call]
  missed_here = try @missed.get(place)
  ahead = @passes[place]
    .filter(pass => pass.order() < departure.order() and pass.is_departure(@day))
    .max_by(pass => pass.order())
  is_estimated = not departure.is_recorded or ahead?.is_recorded == false
  last_unseen = @last_unseen(place, departure.time)

  var found = List<Cover>()
  prove departure.leaves(place, @day)
  prove every other: Pass {
    if other.leaves(place, @day) and other.time < departure.time {
      ahead is some(pass) and other.time <= pass.time
    }
  }

  prove if ahead is some(pass) { pass.leaves(place, @day) }
  for missed in missed_here {
    invariant every each in found {
      each.departure == departure
        and each.is_borne_out(@cancelled, @trips, @day, near)
        and if is_in_doubt { each.is_in_doubt }
    }

    if departure.time - missed.due <= near { continue }
    if ahead is some(pass) and missed.due - pass.time <= near { continue }

    may_not_be_next = last_unseen is some(due) and due >= missed.due
    found.push(Cover {
      missed,
      departure,
      is_in_doubt: is_in_doubt or is_estimated or may_not_be_next,
    })
  }

  found.max_by(each => (each.depot().blame, each.missed.due))
}

fn Service.last_unseen(self, place: Place, until: Int) -> WrittenTime? {
  (try @unseen.get(place)).filter(due => due <= until).max()
}
