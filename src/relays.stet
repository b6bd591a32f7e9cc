// Follows each trip from one bus to the next, where a bus is replaced on the road.
import ./runs { Run }
import ./timetable { call_of }

// A run, and then each that took its trip over from the one before, by index in the day's runs.
pub type Relay = List<Size>

pub fn last_run(relay: [Size], day: [Run]) -> read Run { day[relay[relay.size - 1]] }

// Returns the relay that begins with each run.
pub fn find(day: [Run]) -> List<Relay> {
  var by_trip = Map<Text, List<Size>>()
  for index, run in day { by_trip.get_or_insert(run.trip.name, []).push(index) }

  replaced_by = day.map(run => replacement(run, by_trip[run.trip.name], day))
  List.filled_by(day.size, first => {
    var relay: Relay = [first]
    while replaced_by[relay[relay.size - 1]] is some(next) { relay.push(next) }
    relay
  })
}

// Of the runs on a trip that replace this one, returns the first to be recorded.
fn replacement(run: Run, on_trip: [Size], day: [Run]) -> Size? {
  if not run.ends_short() { return none }

  on_trip
    .filter(other => replaces(day[other], run))
    .min_by(other => (day[other].first_time(), day[other].first_mark()))
}

fn replaces(later: Run, earlier: Run) -> Bool {
  later.first_time() >= earlier.last_time()
    and call_of(later.first_mark()) >= call_of(earlier.last_mark())
    and later.last_mark() > earlier.last_mark()
}
