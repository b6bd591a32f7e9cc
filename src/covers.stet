// Finds the cancelled trip that a bus covered at a stop, by being the next to leave.
import ./cancellations { Cancelled }
import ./clock { WrittenTime }
import ./gaps { Pass }
import ./runs { Run }
import ./timetable { Place, Timetable }
import ./verdicts { Verdict }

// A departure that a cancelled trip didn't make, and what the list says of the depot.
pub data Missed { trip: Text, due: WrittenTime, depot: Verdict }

pub data Cover { missed: Missed, departure: Pass, is_in_doubt: Bool }

pub fn Cover.depot(self) -> Verdict {
  if @is_in_doubt and @missed.depot is :at_fault { :unclear } else { @missed.depot }
}

// What went by each place, and what should have left it and didn't.
pub type Service {
  passes: Map<Place, List<Pass>>,
  missed: Map<Place, List<Missed>>,  // in the order listed
  // when trips were due that aren't cancelled, but have no departure, recorded or estimated
  unseen: Map<Place, List<WrittenTime>>,
}

pub fn Service.new(cancelled: Cancelled, trips: Timetable, day: [Run]) -> Service {
  Service {
    passes: gaps.passes_by_place(day),
    missed: missed_by_place(cancelled, trips),
    unseen: unseen_by_place(cancelled, trips, day),
  }
}

fn missed_by_place(cancelled: Cancelled, trips: Timetable) -> Map<Place, List<Missed>> {
  var missed = Map<Place, List<Missed>>()
  for name, depot in cancelled {
    trip = trips[name]
    for call in 0..trip.calls.size - 1 {
      due = trip.calls[call].departure
      missed.get_or_insert(trip.places[call], []).push(Missed { trip: name, due, depot })
    }
  }

  missed
}

fn unseen_by_place(
  cancelled: Cancelled,
  trips: Timetable,
  day: [Run],
) -> Map<Place, List<WrittenTime>> {
  var runs_on = Map<Text, List<Size>>(), unseen = Map<Place, List<WrittenTime>>()
  for index, run in day { runs_on.get_or_insert(run.trip.name, []).push(index) }
  for name, trip in trips {
    if cancelled.has(name) { continue }

    worked_by = runs_on.get_or_insert(name, [])
    for call in 0..trip.calls.size - 1 {
      if worked_by.all(run => gaps.pass_at(day, run, call) is none) {
        unseen.get_or_insert(trip.places[call], []).push(trip.calls[call].departure)
      }
    }
  }

  unseen
}

// Of the trips that this departure covers, returns the one that decides the depot's answer.
// `is_in_doubt` is for any doubt that it's the right departure to look at.
pub fn Service.cover(self, departure: Pass, is_in_doubt: Bool, day: [Run], near: Size) -> Cover? {
  place = day[departure.run].trip.places[departure.call]
  missed_here = try @missed.get(place)
  ahead = @passes[place]
    .filter(pass => pass.order() < departure.order() and pass.is_departure(day))
    .max_by(pass => pass.order())
  is_estimated = not departure.is_recorded or ahead?.is_recorded == false
  last_unseen = @last_unseen(place, departure.time)

  var found = List<Cover>()
  for missed in missed_here {
    if departure.time - missed.due <= near { continue }
    if ahead is some(pass) and missed.due - pass.time <= near { continue }

    may_not_be_next = last_unseen is some(due) and due >= missed.due
    found.push(Cover {
      missed,
      departure,
      is_in_doubt: is_in_doubt or is_estimated or may_not_be_next,
    })
  }

  found.max_by(each => (each.depot().blame, each.missed.due))
}

fn Service.last_unseen(self, place: Place, until: Int) -> WrittenTime? {
  (try @unseen.get(place)).filter(due => due <= until).max()
}
