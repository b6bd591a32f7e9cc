// Reads the stop records, and matches each time in them to its place in a trip.
import ./chain
import ./clock { Time, WrittenTime }
import ./duties { Stand }
import ./runs { Run }
import ./sheet { BadLine, Sheet }
import ./timetable { Mark, Timetable, Trip }

pub data Day { runs: List<Run>, set_aside: List<BadLine> }

// A time as it's written, and the marks that it could belong to. There are several only on a loop.
data Entry { line: Int, written: WrittenTime, marks: List<Mark> }

// The same, once its day has been chosen.
data Reading { line: Int, time: Time, marks: List<Mark> }

// A bus's time at each mark of a trip, and the readings that had no sure place.
data Placing { recorded: List<Time?>, misfits: List<BadLine> }

// A malformed file fails. A record that's well formed but doesn't fit is set aside.
pub fn parse(text: Str, trips: Timetable) -> Day {
  claim if succeeds { duties.is_linked(result.runs) }

  var rows = Sheet(text, ["trip", "bus", "stop", "arrival", "departure"])
  var entries = Map<(Text, Text), List<Entry>>(), set_aside = List<BadLine>()
  var date: Text? = none
  while rows.next() {
    if date is none { date = rows.text("date") }
    if date != rows.text("date") { fail rows.error("the date changes. Give one day at a time") }

    name = rows.name("trip")
    bus = rows.name("bus")
    stop = rows.name("stop")
    arrival = rows.time("arrival")
    departure = rows.time("departure")
    trip = trips.get(name) else {
      set_aside.push(rows.error("set aside: trip {name} isn't in the timetable"))
      continue
    }

    calls = calls_at(trip, stop)
    if calls.is_empty() {
      set_aside.push(rows.error("set aside: trip {name} doesn't call at {stop}"))
      continue
    }

    edit found = entries.get_or_insert((name, bus), [])
    if arrival is some(written) {
      found.push(Entry { line: rows.line(), written, marks: calls.map(timetable.arrival_mark) })
    }

    if departure is some(written) {
      found.push(Entry { line: rows.line(), written, marks: calls.map(timetable.departure_mark) })
    }
  }

  var all_runs = List<Run>(), on_stand = duties.StandTimes()
  for (name, bus), found in entries {
    trip = trips[name]
    placing = place_on_their_days(trip, found)
    set_aside.extend(placing.misfits)
    var recorded = placing.recorded

    // Time on the stand before and after the trip isn't time in service.
    stand = Stand { reached: recorded[0].take(), left: recorded[recorded.size - 1].take() }
    if stand != Stand {} { on_stand.get_or_insert(bus, Map())[name] = stand }
    if recorded.any(time => time is not none) { all_runs.push(Run { trip, bus, recorded }) }
  }

  // Sorted, so that the report doesn't depend on the order of the rows.
  all_runs.sort_by(run => (run.trip.due(timetable.start_mark), run.trip.name[..], run.bus[..]))
  duties.link(edit all_runs, on_stand)
  set_aside.sort_by(problem => problem.line)
  Day { runs: all_runs, set_aside }
}

fn calls_at(trip: Trip, stop: Str) -> List<Size> {
  var calls = List<Size>()
  for index, call in trip.calls {
    if call.stop == stop { calls.push(index) }
  }

  calls
}

fn Entry.at(self, time: Time) -> Reading { Reading { line: @line, time, marks: @marks } }

// The entry's time if it's of its stop's first visit, and if it's of the last. On a long loop,
// those may be on different days.
fn Entry.times_by_visit(self, trip: Trip) -> (Time, Time) {
  (
    clock.on_nearest_day(@written, trip.due(@marks[0])),
    clock.on_nearest_day(@written, trip.due(@marks[@marks.size - 1])),
  )
}

fn place_on_their_days(trip: Trip, found: [Entry]) -> Placing {
  if found.all(each => each.times_by_visit(trip).0 == each.times_by_visit(trip).1) {
    return place_readings(trip, found.map(each => each.at(each.times_by_visit(trip).0)))
  }

  // A trip's two ends may be minutes apart by the clock. The bus's delay at the stops in between
  // tells them apart.
  delays = found
    .filter(each => each.marks.all(mark => timetable.start_mark < mark < trip.final_mark()))
    .map(each => each.on_nearer_day(trip, 0, 0))
    .sorted_by(each => (each.time, each.marks[0]))
    .map(each => delay_at_nearest(each.marks, trip, each.time))
  (at_start, at_end) = (delays.first() else 0, delays.last() else 0)
  nearer = place_readings(trip, found.map(each => each.on_nearer_day(trip, at_start, at_end)))
  if found.all(each => each.written < clock.day) { return nearer }

  // A tracker that counts on past midnight says which day it means, however late the bus is.
  as_written = place_readings(trip, found.map(each => each.as_written(trip)))
  if as_written.misfits.size <= nearer.misfits.size { as_written } else { nearer }
}

// Takes the day that puts it nearer to a visit, for a bus with these delays at the trip's two ends.
fn Entry.on_nearer_day(self, trip: Trip, at_start: Int, at_end: Int) -> Reading {
  (if_first, if_last) = @times_by_visit(trip)
  is_first_nearer = delay_at_nearest(@marks, trip, if_first - at_start).abs()
    <= delay_at_nearest(@marks, trip, if_last - at_end).abs()
  @at(if is_first_nearer { if_first } else { if_last })
}

// How late a bus would be at this time, at whichever of the marks is due nearest to it.
fn delay_at_nearest(marks: [Mark], trip: Trip, time: Int) -> Int {
  marks.map(mark => time - trip.due(mark)).min_by(delay => delay.abs())
    else panic("a reading has a mark")
}

fn Entry.as_written(self, trip: Trip) -> Reading {
  (if_first, if_last) = @times_by_visit(trip)
  @at(Int(@written).clamp(if_first, if_last))
}

// In order of time, a trip's marks have to rise. That one rule finds a wrong clock, finds two
// records that disagree, and tells a loop's visits apart.
fn place_readings(trip: Trip, found: [Reading]) -> Placing {
  var readings = found.sorted_by(each => (each.time, each.marks[0]))
  readings.dedup_by(each => (each.time, each.marks[0]))

  // On a loop, equal times may be in several orders. Working from the start tries the one with the
  // earliest marks, and from the end the one with the latest.
  var marks = sure_marks(readings, direction: 1)
  if readings.any(each => each.marks.size > 1) {
    for index, latest in sure_marks(readings.reversed(), direction: -1).reversed() {
      if marks[index] != latest { marks[index] = none }
    }
  }

  var recorded = List<Time?>.filled(2 * trip.calls.size, none), misfits = List<BadLine>()
  for index, each in readings {
    if marks[index] is some(mark) { recorded[mark] = each.time } else { misfits.push(misfit(each)) }
  }

  Placing { recorded, misfits }
}

// Returns each reading's mark, if it's sure. `direction` is -1 if the readings go back in time, so
// that a position, which is a mark times that, rises either way.
fn sure_marks(readings: [Reading], direction: Int) -> List<Mark?> {
  // A reading's positions are offered in falling order, so that at most one of them is taken.
  var owners = List<Int>(), positions = List<Int>()
  for index in with_ties_in_order(readings, direction) {
    for mark in readings[index].marks.sorted_by(each => -direction * each) {
      owners.push(index)
      positions.push(direction * mark)
    }
  }

  var marks = List<Mark?>.filled(readings.size, none)
  for offer, is_taken in chain.surely_in_order(positions) {
    if is_taken { marks[owners[offer]] = positions[offer].abs() }
  }

  marks
}

// Returns the readings' indexes, with equal times in the order that the bus would next come to
// them.
fn with_ties_in_order(readings: [Reading], direction: Int) -> List<Int> {
  var order = List<(Int, Int)>()  // each reading's next position, and its index
  for tied in readings.chunks_by(each => each.time) {
    start = order.size
    reached = order.last()?.0
    for each in tied {
      order.push((each.next_position(reached, direction), order.size))
    }

    order[start..].sort()
  }

  order.map(((_, index)) => index)
}

// Its first position after `reached`, or if there's none, its first of all.
fn Reading.next_position(self, reached: Int?, direction: Int) -> Int {
  mark = @marks.min_by(
    each => (reached is some(passed) and direction * each <= passed, direction * each)
  ) else panic("a reading has a mark")
  direction * mark
}

fn misfit(rejected: Reading) -> BadLine {
  event = if timetable.is_departure(rejected.marks[0]) { "departure" } else { "arrival" }
  time = clock.show(rejected.time)
  message = "set aside: the {event} at {time} has no sure place among its trip's other times"
  BadLine { line: rejected.line, message }
}
