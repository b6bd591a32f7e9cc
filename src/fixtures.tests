// Builds small mornings for the tests.
import random
import ./clock { Time }
import ./records
import ./runs { Run }
import ./timetable { Timetable }

pub const stop_count = 8

// One bus on one trip. It serves S0 to S7 outbound, or S7 to S0 inbound, five minutes apart, and
// has no waiting in its timetable.
pub data Bus {
  name: Text,
  due: Int,  // seconds after 07:00 at which the trip is due to start
  route: Text = "7",
  is_inbound: Bool = false,
  delays: List<(Int, Int)> = [],  // seconds lost on the way to a mark, and carried from there on
  missing: List<Int> = [],        // marks that aren't recorded
  stands_in_for: Text? = none,    // the bus that this trip is named after, if that's another
}

pub fn bus(name: Str, minute: Int) -> Bus { Bus { name, due: minute * 60 } }

pub fn Bus.inbound(self) -> Bus { Bus { ..self, is_inbound: true } }
pub fn Bus.starts_late(self, seconds: Int) -> Bus { @loses(0, seconds) }
pub fn Bus.waits_at(self, call: Int, seconds: Int) -> Bus { @loses(2 * call + 1, seconds) }
pub fn Bus.slow_to(self, call: Int, seconds: Int) -> Bus { @loses(2 * call, seconds) }

pub fn Bus.loses(self, mark: Int, seconds: Int) -> Bus {
  Bus { ..self, delays: @delays + [(mark, seconds)] }
}

// The bus loses this much on the way to each mark, from this one to the end of its trip.
pub fn Bus.creeps_from(self, first_mark: Int, seconds: Int) -> Bus {
  var slowed = copy self
  for mark in first_mark..2 * stop_count - 1 { slowed = slowed.loses(mark, seconds) }
  slowed
}

pub fn Bus.unseen_at(self, first_call: Int, last_call: Int) -> Bus {
  var missing = copy @missing
  for mark in 2 * first_call..2 * last_call + 2 { missing.push(mark) }
  Bus { ..self, missing }
}

pub fn Bus.unseen(self) -> Bus { @unseen_at(0, stop_count - 1) }

pub fn Bus.seen_from(self, first_mark: Int) -> Bus {
  Bus { ..self, missing: @missing + List.filled_by(first_mark, mark => mark) }
}

pub fn Bus.seen_until(self, last_mark: Int) -> Bus {
  Bus {
    ..self,
    missing: @missing + List.filled_by(2 * stop_count - 1 - last_mark, i => last_mark + 1 + i),
  }
}

// The same bus's next trip, which is due five minutes after this one should end.
pub fn Bus.trip_back(self) -> Bus {
  Bus { name: @name, due: @due + 40 * 60, is_inbound: not @is_inbound }
}

pub fn Bus.due_at(self, mark: Int) -> Time { 7 * 3600 + @due + mark / 2 * 300 }

pub fn Bus.time_at(self, mark: Int) -> Time {
  @due_at(mark) + @delays.sum(((from, seconds)) => if from <= mark { seconds } else { 0 })
}

pub fn Bus.late_at(self, mark: Int) -> Int { @time_at(mark) - @due_at(mark) }

pub fn Bus.trip(self) -> Text { "{@stands_in_for else @name}{@due / 60}" }

// The same trip, with the same times, but recorded by another bus.
pub fn Bus.worked_by(self, name: Str) -> Bus {
  Bus { ..self, name, stands_in_for: @stands_in_for else @name }
}

pub fn Bus.stop(self, call: Int) -> Text {
  "S{if @is_inbound { stop_count - 1 - call } else { call }}"
}

fn Bus.cell(self, mark: Int) -> Text {
  if @missing.has(mark) { "" } else { clock.show(@time_at(mark)) }
}

pub fn timetable_rows(buses: [Bus]) -> Text {
  var text = "", listed = Set<Text>()
  for each in buses {
    if not listed.add(each.trip()) { continue }

    direction = if each.is_inbound { "inbound" } else { "outbound" }
    for call in 0..stop_count {
      due = clock.show(each.due_at(2 * call))
      text.add("{each.route},{direction},{each.trip()},{each.stop(call)},{due},{due}\n")
    }
  }

  text
}

pub fn record_rows(buses: [Bus]) -> Text {
  var text = ""
  for each in buses {
    for call in 0..stop_count {
      times = "{each.cell(2 * call)},{each.cell(2 * call + 1)}"
      text.add("{each.trip()},{each.name},{each.stop(call)},{times}\n")
    }
  }

  text
}

// Rows for either file, from `minute` past 07:00. Each letter of `stops` is a stop, and they're
// `spacing` minutes apart. The bus starts `late` seconds late, and stands at its first few stops
// for the seconds in `waits`.
pub fn rows_along(
  first_cells: Str,
  stops: Str,
  minute: Int,
  spacing: Int = 5,
  late: Int = 0,
  waits: [Int] = [],
) -> Text {
  var rows = "", time = 7 * 3600 + minute * 60 + late
  for call, stop in stops.char_list() {
    wait = waits.get(call) else 0
    rows.add("{first_cells},{stop},{clock.show(time)},{clock.show(time + wait)}\n")
    time += wait + spacing * 60
  }

  rows
}

// Trips a1 and b1 of route 1, which are due to start at 07:00 and 07:10.
pub fn two_trips(stops: Str, spacing: Int = 5) -> Text {
  rows_along("1,out,a1", stops, 0, spacing) + rows_along("1,out,b1", stops, 10, spacing)
}

// Bus A goes out, in and out again, and bus B is due ten minutes behind it.
pub fn three_trips_each(route_of_b2: Str = "1") -> Text {
  rows_along("1,out,a1", "PQR", 0)
    + rows_along("1,in,a2", "RQP", 12)
    + rows_along("1,out,a3", "PQR", 24)
    + rows_along("1,out,b1", "PQR", 10)
    + rows_along("{route_of_b2},in,b2", "RQP", 22)
    + rows_along("1,out,b3", "PQR", 34)
}

// The records of one of those trips for each bus, with A nine minutes late.
pub fn close_on(trip: Int) -> (Text, Text) {
  (stops, minute) = (if trip == 2 { "RQP" } else { "PQR" }, 12 * (trip - 1))
  (rows_along("a{trip},A", stops, minute + 9), rows_along("b{trip},B", stops, minute + 10))
}

pub fn timetable_csv(rows: Str, has_pullouts: Bool = false) -> Text {
  "route,direction,trip,stop,arrival,departure{if has_pullouts { ",pullout" } else { "" }}\n{rows}"
}

pub fn records_csv(rows: Str) -> Text { "trip,bus,stop,arrival,departure\n{rows}" }

pub fn day_from(trips: Timetable, seen: Str) -> records.Day {
  records.parse(records_csv(seen), trips)
}

// `seen` has the records' rows, with no header.
pub fn runs_from(timetable_text: Str, seen: Str) -> List<Run> {
  day = day_from(timetable.parse(timetable_text), seen)
  if not day.set_aside.is_empty() { panic("a fixture's records should all fit") }
  day.runs
}

pub fn runs_of(buses: [Bus]) -> List<Run> {
  runs_from(timetable_csv(timetable_rows(buses)), record_rows(buses))
}

pub fn trips_of(buses: [Bus]) -> Timetable { timetable.parse(timetable_csv(timetable_rows(buses))) }

// A morning on which up to six buses are disturbed in sizes that often make them meet.
pub fn busy_morning(seed: u32) -> List<Bus> {
  var rng = random.new(seed), buses = List<Bus>(), minute = 0
  for index in 0..rng.between(2, 6) {
    var next = bus("b{index}", minute)
    if rng.chance(0.5) { next = next.starts_late(rng.between(-4, 20) * 30) }
    next = next.disturbed(edit rng)
    if rng.chance(0.2) { next = next.unseen_at(0, rng.between(0, 2)) }
    if rng.chance(0.2) { next = next.unseen_at(rng.between(5, 7), 7) }
    buses.push(next)
    minute += [0, 2, 3, 4, 5, 6, 8, 10][rng.below(8)]
  }

  buses
}

// A morning on which most buses are scheduled together with the next, and some are disturbed.
pub fn frequent_morning(seed: u32) -> List<Bus> {
  var rng = random.new(seed), buses = List<Bus>(), minute = 0
  for index in 0..rng.between(6, 14) {
    var next = bus("b{index.zero_pad(2)}", minute)
    if rng.chance(0.3) {
      next = next.starts_late(rng.between(-10, 10) * 30 + rng.below(2))
    }

    buses.push(if rng.chance(0.2) { next.disturbed(edit rng) } else { next })
    minute += [0, 1, 1, 1, 2, 2, 2, 2, 3][rng.below(9)]
  }

  buses
}

fn Bus.disturbed(self, edit rng: random.Rng) -> Bus {
  var next = copy self
  for mark in 2..2 * stop_count {
    if rng.chance(0.2) { next = next.loses(mark, rng.between(0, 12) * 20) }
    if mark % 2 == 0 and rng.chance(0.15) { next = next.loses(mark, rng.between(-10, 0) * 20) }
  }

  next
}

// A busy morning on which each bus works up to three trips, with holes in the middle of their
// records. At a terminal a bus may turn early, or its tracker may be silent.
pub fn busy_day(seed: u32) -> List<Bus> {
  var rng = random.new(seed), trips = List<Bus>()
  for first in busy_morning(seed) {
    var trip = copy first
    for _ in 0..[0, 1, 1, 2, 2][rng.below(5)] {
      var back = trip.trip_back().disturbed(edit rng)
      if rng.chance(0.25) {
        call = rng.between(4, 6)
        joins = 2 * (stop_count - 1 - call) + 1
        trip = trip.seen_until(2 * call)
        back = back.seen_from(joins).starts_late(trip.time_at(2 * call) + 60 - back.time_at(joins))
      } else {
        back = back.starts_late(max(trip.time_at(14) + rng.below(3) * 30 - back.due_at(1), 0))
        if rng.chance(0.2) { back = back.seen_from(2 * rng.between(1, 3) + 1) }
      }

      trips.push(trip.ending_on_arrival().with_holes(edit rng))
      trip = back
    }

    trips.push(trip.with_holes(edit rng))
  }

  trips
}

// A busy day on which spare buses take trips over. One may begin at the same stop or further on,
// sooner or later, or overlap the other. Either of the two goes on to the next trip.
pub fn day_with_spares(seed: u32) -> List<Bus> {
  var rng = random.new(seed), trips = busy_day(seed)
  for number in 0..rng.between(1, 8) {
    index = rng.below(trips.size)
    whole = copy trips[index]
    marks = whole.marks()
    last = rng.below(marks.size)
    first_mark = marks.get(last + rng.between(-2, 3)) else continue
    wait = [-1, 0, 0, 0, 60, 400][rng.below(6)]
    spare = whole.worked_by("s{number}").seen_from(first_mark).starts_late(wait)

    // Only a bus that ends on an arrival goes on, since a turn would cost it a last departure.
    if marks[last] % 2 == 1 or rng.chance(0.3) {
      trips = handed_over(trips, whole, spare.name, wait)
    }

    trips[index] = whole.seen_until(marks[last])
    trips.push(spare)
  }

  trips
}

// Gives a spare the trips that a bus has after this one, to run `wait` seconds later.
pub fn handed_over(trips: [Bus], after: Bus, spare: Str, wait: Int) -> List<Bus> {
  trips.map(trip => {
    is_later = trip.name == after.name and trip.due > after.due
    if is_later { trip.worked_by(spare).starts_late(wait) } else { trip }
  })
}

// The marks at which the bus was recorded in service.
pub fn Bus.marks(self) -> List<Int> {
  List.filled_by(2 * stop_count - 2, i => i + 1).filter(mark => not @missing.has(mark))
}

pub fn Bus.first_mark(self) -> Int { @marks().first() else panic("it's recorded") }
pub fn Bus.last_mark(self) -> Int { @marks().last() else panic("it's recorded") }

// A bus that seems to turn after a departure loses that record, which a model would have to know.
fn Bus.ending_on_arrival(self) -> Bus { @seen_until(@last_mark() / 2 * 2) }

fn Bus.with_holes(self, edit rng: random.Rng) -> Bus {
  marks = @marks()
  var holed = copy self, is_silent = false
  for i in 1..marks.size - 1 {
    is_silent = rng.chance(if is_silent { 0.7 } else { 0.15 })
    if is_silent { holed.missing.push(marks[i]) }
  }

  holed
}
