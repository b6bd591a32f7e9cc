import random
import ./fixtures { Bus, bus, stop_count }

// What the bus on this trip covered at a stop, as in "b10 yes" or "b10 no, in doubt".
fn covered(
  trip: Str,
  stop: Str,
  trips: Timetable,
  day: [Run],
  rows: Str,
  near: Size = 120,
) -> Text? {
  cancelled = cancellations.parse("trip,depot\n{rows}", trips, day).cancelled
  run = try day.find_where(each => each.trip.name == trip)
  call = trips[trip].calls.find_where(each => each.stop == stop) else panic("it calls there")
  departure = try gaps.departure_from(day, run, trips[trip].places[call])
  cover = try Service(cancelled, trips, day).cover(departure, is_in_doubt: false, near)
  "{cover.missed.trip} {cover.depot().answer}{if cover.is_in_doubt { ", in doubt" } else { "" }}"
}

// Trip b10 has no records, and is due to leave S3 ten minutes before c20.
fn covered_by_c(others: [Bus], rows: Str = "b10,yes", c: Bus = bus("c", 20)) -> Text? {
  buses = others + [bus("b", 10).unseen(), c]
  covered("c20", "S3", fixtures.trips_of(buses), fixtures.runs_of(buses), rows)
}

test "only the next bus to leave covers a trip, whichever was due to" {
  expect covered_by_c([]) == "b10 yes"
  expect covered_by_c([bus("a", 0), bus("d", 30)]) == "b10 yes"
  expect covered_by_c([bus("a", 0).starts_late(900)]) is none
  expect covered_by_c([bus("a", 15).starts_late(301)]) == "b10 yes"
}

test "of two that leave in the same second, it's the one that was due to start first" {
  expect covered_by_c([bus("a", 15).starts_late(300)]) is none
  expect covered_by_c([bus("d", 25).starts_late(-300)]) == "b10 yes"
}

test "nobody covers a trip if a bus left within --gap of its time, even by an estimate" {
  a = each(bus("a", 0), bus("a", 0).unseen_at(3, 3))
  expect covered_by_c([a.starts_late(480)]) is none
  expect covered_by_c([a.starts_late(479)]) is not none
  expect covered_by_c([], c: bus("c", 20).starts_late(-480)) is none
  expect covered_by_c([], c: bus("c", 20).starts_late(-479)) == "b10 yes"
}

test "an estimate for this bus or the one just ahead puts the cover in doubt" {
  expect covered_by_c([], c: bus("c", 20).unseen_at(3, 3)) == "b10 can't tell, in doubt"
  expect covered_by_c([bus("a", 0).unseen_at(3, 3)], "b10,no") == "b10 no, in doubt"
  expect covered_by_c([bus("a", 0), bus("z", each(-10, 30)).unseen_at(3, 3)]) == "b10 yes"
}

test "so does a trip with no departure that was due in between, unless it's cancelled" {
  expect covered_by_c([bus("x", each(10, 15, 20)).unseen()]) == "b10 can't tell, in doubt"
  expect covered_by_c([bus("x", 15).seen_until(6)]) == "b10 can't tell, in doubt"
  expect covered_by_c([Bus { name: "x", due: each(599, 1201) }.unseen()]) == "b10 yes"
  expect covered_by_c([bus("x", 15).unseen()], "b10,yes\nx15,no") == "b10 yes"
}

test "of several, the worst for the depot is taken, then the latest, then the first listed" {
  others = [bus("x", 5).unseen(), bus("y", 10).unseen()]
  expect covered_by_c(others, "b10,\nx5,yes\ny10,no") == "x5 yes"
  expect covered_by_c(others, "b10,no\nx5,\ny10,no") == "x5 can't tell"
  expect covered_by_c(others, "x5,yes\nb10,yes\ny10,yes") == "b10 yes"
  expect covered_by_c(others, "x5,yes\ny10,yes\nb10,yes") == "y10 yes"

  // The doubt is applied before they're compared.
  expect covered_by_c(others + [bus("z", 7).unseen()], "x5,yes\nb10,\ny10,no") == "b10 can't tell"
}

// Trips a, b and c are due at Q at 7:14, 7:15 and 7:25. Each goes on to R, unless it's `short`.
fn covered_at_q(short: Str, line_of_a: Str = "7,out") -> Text? {
  var trips = "route,direction,trip,stop,arrival,departure\n"
  for (line, name, minute) in [(line_of_a, "a", 14), ("7,out", "b", 15), ("7,out", "c", 25)] {
    trips.add("{line},{name},P,,7:{minute - 4}\n{line},{name},Q,,7:{minute}\n")
    if not short.contains(name) { trips.add("{line},{name},R,,7:{minute + 4}\n") }
  }

  seen = "a,1,Q,7:14,7:14\nc,3,Q,7:25,7:25\n"
  covered("c", "Q", timetable.parse(trips), fixtures.runs_from(trips, seen), "b,yes")
}

test "no trip leaves its last stop, and other routes and directions don't count" {
  expect covered_at_q(short: "a") == "b yes"
  expect covered_at_q(short: each("", "ab", "ac")) is none
  expect covered_at_q(short: "", line_of_a: each("8,out", "7,in")) == "b yes"
}

// A slow model of which trip a bus covers at a call, taking one cancelled trip at a time.
fn model(
  trip: Bus,
  call: Size,
  buses: [Bus],
  listed: [(Bus, Text)],
  day: [Run],
  near: Size,
) -> Text? {
  if call == stop_count - 1 { return none }

  mark = 2 * call + 1
  left = day
    .filter_map(run => run.stamp(mark).map(stamp => (run.trip.name, stamp)))
    .sorted_by(((_, stamp)) => stamp.time)
  for wanted in ["yes", "can't tell", "no"] {
    for (gone, depot) in listed.sorted_by(((each, _)) => -each.due) {
      due = gone.due_at(mark)
      next = left.find_where(((_, stamp)) => stamp.time > due) else continue
      if left[next].0 != trip.trip() { continue }
      if left.any(((_, stamp)) => (stamp.time - due).abs() <= near) { continue }

      is_in_doubt = left[..next + 1].last_items(2).any(((_, stamp)) => not stamp.is_recorded)
        or buses.any(other => {
          due <= other.due_at(mark) <= left[next].1.time
            and not listed.any(((each, _)) => each == other)
            and not left.any(((name, _)) => name == other.trip())
        })

      answer = if depot == "" or (depot == "yes" and is_in_doubt) { "can't tell" } else { depot }
      if answer == wanted {
        return "{gone.trip()} {answer}{if is_in_doubt { ", in doubt" } else { "" }}"
      }
    }
  }

  none
}

test "covers match a slow model, on mornings with missed stops and unrecorded trips" (seed: u32) {
  var rng = random.new(seed), buses = fixtures.busy_morning(seed), listed = List<(Bus, Text)>()
  for edit each in buses { each.missing.push(rng.below(2 * stop_count)) }
  for number in 0..rng.between(1, 5) {
    gone = bus("x{number}-", rng.between(-2, 12) * 2).unseen()
    buses.push(gone)
    if rng.chance(0.8) { listed.push((gone, ["yes", "yes", "no", ""][rng.below(4)])) }
  }

  near = [0, 60, 120][rng.below(3)]
  rows = listed.map(((gone, depot)) => "{gone.trip()},{depot}").join("\n")
  (trips, day) = (fixtures.trips_of(buses), fixtures.runs_of(buses))
  for each in buses {
    for call in 0..stop_count {
      expect covered(each.trip(), each.stop(call), trips, day, rows, near)
        == model(each, call, buses, listed, day, near)
    }
  }
}
