// The timetable: each trip's stops, and when it's due at them.
import ./clock { WrittenTime }
import ./sheet { Sheet }

// Buses are only compared within one direction of one route.
pub data Line { route: Text, direction: Text }

pub fn Line.title(self) -> Text {
  if @direction.is_empty() { @route } else { "{@route} {@direction}" }
}

// Numbers a point on a line. A stop that the line serves twice, as on a loop, is two places.
pub type Place = Size

pub data Call { stop: Text, arrival: WrittenTime, departure: WrittenTime }

pub data Trip {
  name: Text,
  line: Line,
  may_be_pullout: Bool,  // false if the timetable marks its pullouts, and this isn't one
  calls: List<Call>,
  places: List<Place> = [],           // the place of each call
  call_at: Map<Place, Size> = Map(),  // the reverse of `places`
}

// Numbers a trip's arrivals and departures in order: 0 and 1 are those of its first call.
pub type Mark = Size

pub fn arrival_mark(call: Size) -> Mark { 2 * call }
pub fn departure_mark(call: Size) -> Mark { 2 * call + 1 }
pub fn call_of(mark: Mark) -> Size { mark / 2 }
pub fn is_departure(mark: Mark) -> Bool { mark % 2 == 1 }

// A trip is in service from its first departure to its last arrival.
pub const start_mark: Mark = 1
pub fn Trip.final_mark(self) -> Mark { arrival_mark(@calls.size - 1) }

pub fn Trip.due(self, mark: Mark) -> WrittenTime {
  call = @calls[call_of(mark)]
  if is_departure(mark) { call.departure } else { call.arrival }
}

// A bus passes a stop when it leaves it, or at the end of the trip, when it arrives.
pub fn Trip.passing_mark(self, call: Size) -> Mark { min(departure_mark(call), @final_mark()) }

// Pairs this trip's calls with the other's at the same places, in this trip's order.
pub fn Trip.shared_calls(self, other: Trip) -> List<(Size, Size)> {
  var pairs = List<(Size, Size)>()
  for call, place in @places {
    if other.call_at.get(place) is some(other_call) { pairs.push((call, other_call)) }
  }

  pairs
}

pub type Timetable = Map<Text, Frozen<Trip>>

pub fn parse(text: Str) -> Timetable {
  var rows = Sheet(text, ["route", "trip", "stop", "arrival", "departure"])
  var trips = Map<Text, Trip>()
  while rows.next() {
    name = rows.name("trip")
    line = Line { route: rows.name("route"), direction: rows.text("direction") }
    call = read_call(rows)
    may_be_pullout = not rows.has("pullout") or rows.is_yes("pullout")
    edit trip = trips.get_or_insert_by(name, () => Trip { name, line, may_be_pullout, calls: [] })
    if trip.line != line {
      fail rows.error("trip {name} changes its route or direction")
    }

    if trip.calls.last() is some(previous) and call.arrival < previous.departure {
      fail rows.error(
        "trip {name} goes back in time. List its stops in order, and {after_midnight}"
      )
    }

    trip.calls.push(call)
  }

  number_places(edit trips)
  var timetable = Timetable()
  for name, trip in trips { timetable[name] = Frozen.of(trip) }
  timetable
}

const after_midnight = "write ten past midnight as 24:10"

fn read_call(rows: Sheet) -> Call {
  written_departure = rows.time("departure")
  arrival = rows.time("arrival") else written_departure else fail rows.error("the stop has no time")
  departure = written_departure else arrival
  if departure < arrival { fail rows.error("the departure is before the arrival") }
  Call { stop: rows.name("stop"), arrival, departure }
}

// Where a line serves a stop twice, the visits are told apart by the stop that follows. Counting
// them wouldn't do, since a trip that starts halfway makes only the second one.
fn number_places(edit trips: Map<Text, Trip>) {
  var served_twice = Set<(Line, Text)>()
  for _, trip in trips {
    var seen = Set<Text>()
    for call in trip.calls {
      if not seen.add(call.stop) { served_twice.add((trip.line, call.stop)) }
    }
  }

  var places = Map<(Line, Text, Text, Int), Place>()
  for _, edit trip in trips {
    var laps = Map<(Text, Text), Int>()
    for index, call in trip.calls {
      var next_stop = ""
      if served_twice.has((trip.line, call.stop)) and trip.calls.get(index + 1) is some(next) {
        next_stop = next.stop
      }

      laps.increment((call.stop, next_stop))
      key = (trip.line, call.stop, next_stop, laps[(call.stop, next_stop)])
      place = places.get_or_insert(key, places.size)
      trip.places.push(place)
      trip.call_at[place] = index
    }
  }
}
