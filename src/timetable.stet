// The timetable: each trip's stops, and when it's due at them.
import ./clock { WrittenTime }
import ./sheet { Sheet }

// Buses are only compared within one direction of one route.
pub data Line { route: Text, direction: Text }

pub fn Line.title(self) -> Text {
  if @direction.is_empty() { @route } else { "{@route} {@direction}" }
}

// Numbers a point on a line. A stop that the line serves twice, as on a loop, is two places.
pub type Place = Size

pub data Call { stop: Text, arrival: WrittenTime, departure: WrittenTime }

// How a trip comes to a stop. Two trips that come to it in the same way can meet there, even if
// it's two places because they go on to different stops.
pub data Approach {
  line: Line,
  stop: Text,
  from_stop: Text?,  // none at the start of a trip
  earlier_visits: Int,
}

// What the timetable says of whether a trip starts from the depot.
pub type Pullout =
  | marked
  | ruled_out  // it marks its pullouts, and this isn't one
  | unstated   // it has no column for them

pub type Trip {
  pub readonly name: Text,
  pub readonly line: Line,
  pub readonly pullout: Pullout,
  pub readonly calls: List<Call>,
  pub readonly places: List<Place>,              // the place of each call
  pub readonly call_at: Map<Place, Size>,        // the reverse of `places`
  pub readonly approaches: Map<Approach, Size>,  // its calls at stops that the line serves twice
}
  claim run_forward(@calls) and @places.size == @calls.size
  claim are_inverse(@places, @call_at)
  claim every _, call in @approaches { call < @calls.size }

spec fn run_forward(calls: [Call]) -> Bool {
  calls.size > 0 and every j, call in calls {
    call.arrival <= call.departure and every i in 0..j { calls[i].departure <= call.arrival }
  }
}

spec fn are_inverse(places: [Place], call_at: Map<Place, Size>) -> Bool {
  (every call, place in places { call_at.get(place) == call })
    and every place, call in call_at { places.get(call) == place }
}

pub fn Trip.serves(self, stop: Str) -> Bool { @calls.any(call => call.stop == stop) }

// Numbers a trip's arrivals and departures in order: 0 and 1 are those of its first call.
pub type Mark = Size

pub fn arrival_mark(call: Size) -> Mark { 2 * call }
pub fn departure_mark(call: Size) -> Mark { 2 * call + 1 }
pub fn call_of(mark: Mark) -> Size { mark / 2 }
pub fn is_departure(mark: Mark) -> Bool { mark % 2 == 1 }

// A trip is in service from its first departure to its last arrival.
pub const start_mark: Mark = 1
pub fn Trip.final_mark(self) -> Mark { arrival_mark(@calls.size - 1) }

pub fn Trip.due(self, mark: Mark) -> WrittenTime {
  require mark < 2 * @calls.size

  call = @calls[call_of(mark)]
  if is_departure(mark) { call.departure } else { call.arrival }
}

// A bus passes a stop when it leaves it, or at the end of the trip, when it arrives.
pub fn Trip.passing_mark(self, call: Size) -> Mark { min(departure_mark(call), @final_mark()) }

// When the timetable has a trip pass a call, for claims.
pub spec fn Trip.due_to_pass(self, call: Int) -> Int {
  due = @calls.get(call) else return 0
  if call == @calls.size - 1 { due.arrival } else { due.departure }
}

// Pairs this trip's calls with the other's at the same places, in this trip's order.
pub fn Trip.shared_calls(self, other: Trip) -> List<(Size, Size)> {
  claim every pair in result {
    pair.0 < @places.size and other.places.get(pair.1) == @places[pair.0]
  }

  claim every i, place in @places {
    every j, other_place in other.places {
      if place == other_place {
        any pair in result { pair.0 == i and pair.1 == j }
      }
    }
  }

  var pairs = List<(Size, Size)>()
  for call, place in @places {
    if other.call_at.get(place) is some(other_call) { pairs.push((call, other_call)) }
  }

  pairs
}

// Whether a call of each trip is at the same place, or comes to the same stop in the same way.
pub spec fn Trip.could_meet(self, call: Int, other: Trip, other_call: Int) -> Bool {
  (@places.get(call) is some(place) and other.places.get(other_call) == place)
    or any approach: Approach {
      @approaches.get(approach) == call and other.approaches.get(approach) == other_call
    }
}

// Pairs the calls at which two trips could meet. A pair may come twice.
pub fn Trip.meeting_calls(self, other: Trip) -> List<(Size, Size)> {
  claim every pair in result {
    pair.0 < @calls.size and pair.1 < other.calls.size and @could_meet(pair.0, other, pair.1)
  }

  claim every i in 0..@calls.size {
    every j in 0..other.calls.size {
      if @could_meet(i, other, j) {
        any pair in result { pair.0 == i and pair.1 == j }
      }
    }
  }

  var pairs = List<(Size, Size)>()
  for approach, call in @approaches {
    if other.approaches.get(approach) is some(other_call) { pairs.push((call, other_call)) }
  }

  prove every approach, call in @approaches {
    if other.approaches.get(approach) is some(other_call) { pairs.has((call, other_call)) }
  }

  @shared_calls(other) + pairs
}

pub type Timetable = Map<Text, Frozen<Trip>>

// A trip as it's written, before its places are numbered.
data Draft { line: Line, pullout: Pullout, calls: List<Call> }

pub fn parse(text: Str) -> Timetable {
  var rows = Sheet(text, ["route", "trip", "stop", "arrival", "departure"])
  var drafts = Map<Text, Draft>()
  while rows.next() {
    invariant every _, draft in drafts { run_forward(draft.calls) }

    name = rows.name("trip")
    line = Line { route: rows.name("route"), direction: rows.text("direction") }
    call = read_call(rows)
    pullout = read_pullout(rows)
    edit draft = drafts.get_or_insert_by(name, () => Draft { line, pullout, calls: [] })
    if draft.line != line {
      fail rows.error("trip {name} changes its route or direction")
    }

    if draft.calls.last() is some(previous) and call.arrival < previous.departure {
      fail rows.error(
        "trip {name} goes back in time. List its stops in order, and {after_midnight}"
      )
    }

    draft.calls.push(call)
  }

  var numbering = Numbering { served_twice: served_twice(drafts) }, timetable = Timetable()
  for name, draft in drafts { timetable[name] = Frozen.of(numbering.trip(name, draft)) }
  timetable
}

const after_midnight = "write ten past midnight as 24:10"

fn read_call(rows: Sheet) -> Call {
  written_departure = rows.time("departure")
  arrival = rows.time("arrival") else written_departure else fail rows.error("the stop has no time")
  departure = written_departure else arrival
  if departure < arrival { fail rows.error("the departure is before the arrival") }
  Call { stop: rows.name("stop"), arrival, departure }
}

fn read_pullout(rows: Sheet) -> Pullout {
  if not rows.has("pullout") { return :unstated }
  if rows.is_yes("pullout") { :marked } else { :ruled_out }
}

fn served_twice(drafts: Map<Text, Draft>) -> Set<(Line, Text)> {
  var found = Set<(Line, Text)>()
  for _, draft in drafts {
    var seen = Set<Text>()
    for call in draft.calls {
      if not seen.add(call.stop) { found.add((draft.line, call.stop)) }
    }
  }

  found
}

// Where a line serves a stop twice, the visits are told apart by the stop that follows. Counting
// them wouldn't do, since a trip that starts halfway makes only the second one.
data Visit { line: Line, stop: Text, next_stop: Text, lap: Int }

type Numbering { served_twice: Set<(Line, Text)>, places: Map<Visit, Place> = Map() }
  claim every visit, place in @places {
    place < @places.size
      and every other, other_place in @places { place != other_place or visit == other }
  }

fn Numbering.trip(edit self, name: Str, draft: Draft) -> Trip {
  proved require run_forward(draft.calls)

  var places = List<Place>(), call_at = Map<Place, Size>(), laps = Map<(Text, Text), Int>()
  for index, call in draft.calls {
    invariant places.size == index and are_inverse(places, call_at)
    invariant every _, count in laps { 0 <= count <= index }
    invariant every place, _ in call_at { place < @places.size }

    // No place comes twice in a trip, since each that it has had is of a lap that's been counted.
    invariant every visit, place in @places {
      if call_at.has(place) {
        visit.lap <= (laps.get((visit.stop, visit.next_stop)) else 0)
      }
    }

    var next_stop = ""
    if @served_twice.has((draft.line, call.stop)) and draft.calls.get(index + 1) is some(next) {
      next_stop = next.stop
    }

    laps.increment((call.stop, next_stop))
    visit = Visit {
      line: draft.line,
      stop: call.stop,
      next_stop,
      lap: laps[(call.stop, next_stop)],
    }

    place = @places.get_or_insert(visit, @places.size)
    places.push(place)
    call_at[place] = index
  }

  Trip {
    name,
    line: draft.line,
    pullout: draft.pullout,
    calls: draft.calls,
    places,
    call_at,
    approaches: approaches(draft, @served_twice),
  }
}

fn approaches(draft: Draft, repeated: Set<(Line, Text)>) -> Map<Approach, Size> {
  var found = Map<Approach, Size>()
  for index, call in draft.calls {
    if not repeated.has((draft.line, call.stop)) { continue }

    earlier = draft.calls[..index]
    earlier_visits = earlier.count(each => each.stop == call.stop)
    from_stop = earlier.last()?.stop
    found[Approach { line: draft.line, stop: call.stop, from_stop, earlier_visits }] = index
  }

  found
}
