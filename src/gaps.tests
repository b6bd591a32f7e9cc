import random
import ./clock
import ./fixtures { Bus, bus, runs_of }

// The gaps at one stop, such as "a 600 b open".
fn gaps_at(buses: [Bus], place: Place) -> List<Text> {
  day = runs_of(buses)
  measure(day)[place].map(gap => {
    between = "{day[gap.leader.run].bus} {gap.seconds()} {day[gap.follower.run].bus}"
    "{between} {gap.closeness(day, 120).name}"
  })
}

test "after an overtake, gaps follow the new order" {
  buses = [bus("a", 0).waits_at(2, 660), bus("b", 10), bus("c", 20)]
  expect gaps_at(buses, 1) == ["a 600 b open", "b 600 c open"]
  expect gaps_at(buses, 2) == ["b 60 a collapsed", "a 540 c open"]
}

test "a bus that missed a stop still counts there, and one that left the route doesn't" {
  buses = [bus("a", 0), bus("b", 10).unseen_at(2, 2).unseen_at(5, 7), bus("c", 20)]
  expect gaps_at(buses, 2) == ["a 600 b open", "b 600 c open"]
  expect gaps_at(buses, 5) == ["a 1200 c open"]
}

test "a gap collapses at two minutes, or a quarter of a short headway" {
  expect gaps_at([bus("a", 0).starts_late(3480), bus("b", 60)], 0) == ["a 120 b collapsed"]
  expect gaps_at([bus("a", 0).starts_late(3479), bus("b", 60)], 0) == ["a 121 b open"]
  expect gaps_at([bus("a", 0).starts_late(180), bus("b", 4)], 0) == ["a 60 b collapsed"]
  expect gaps_at([bus("a", 0).starts_late(179), bus("b", 4)], 0) == ["a 61 b open"]
}

test "buses that are scheduled together aren't bunched, even side by side" {
  expect gaps_at([bus("a", 0).starts_late(120), bus("b", 2)], 0) == ["a 0 b planned"]
}

test "a bus isn't bunched with itself" {
  expect gaps_at([bus("a", 0).starts_late(600), bus("a", 10)], 0) == ["a 0 a planned"]
}

test "a meeting or an overtake that's in the timetable lets a pair off at every stop" {
  expect limit_for([600, 360, 120], 120) is none
  expect limit_for([600, 200, -200], 120) is none
  expect limit_for([-600, -200], 120) == 50
}

// A stop, and the minutes after 07:00 at which a trip is due to arrive and leave.
type Due = (Text, Int, Int)

// The collapse limit of two trips of one line.
fn limit_between(a: [Due], b: [Due]) -> Int? {
  var trips = "route,trip,stop,arrival,departure\n", seen = ""
  for name, calls in [a, b] {
    for (stop, arrival, departure) in calls {
      row =
        "{name},{stop},{clock.show(25200 + 60 * arrival)},{clock.show(25200 + 60 * departure)}\n"
      trips.add("7,{row}")
      seen.add("{name},{row}")
    }
  }

  day = fixtures.runs_from(trips, seen)
  collapse_limit(day[0], day[1], 120)
}

test "an express that leaves a loop's hub beside the stopping bus, or passes it, is let off" {
  leaves = each(0, 3)
  stopping: List<Due> = [("Hub", 0, 0), ("Mill", 6, 6), ("Park", 12, 12), ("Hub", 20, 20)]
  expect limit_between(stopping, [("Hub", leaves, leaves), ("Park", 7, 7), ("Hub", 15, 15)]) is none
}

test "so are two buses that are due to arrive together, though one of them waits" {
  expect limit_between(
    [("Hub", 0, 0), ("Mill", 10, 10), ("Park", 15, 15)],
    [("Hub", 4, 4), ("Mill", 10, 15), ("Park", 20, 20)],
  ) is none
}

test "but not a bus that ends a loop as the next one begins it" {
  expect limit_between(
    [("Hub", 0, 0), ("Mill", 5, 5), ("Hub", 10, 10)],
    [("Hub", 10, 10), ("Mill", 15, 15), ("Hub", 20, 20)],
  ) == 120
}

// When a trip is due at each point round a loop that it calls at.
fn drawn_loop(is_whole: Bool, edit rng: random.Rng) -> Map<Int, Due> {
  var calls = Map<Int, Due>(), minute = rng.below(16)
  for point, stop in ["Hub", "Mill", "Park", "Pier", "Hub"] {
    is_needed = stop == "Park" or (stop == "Hub" and is_whole) or (point == 4 and calls.size < 2)
    if is_needed or rng.chance(0.7) {
      wait = if point < 3 and rng.chance(0.3) { rng.below(5) } else { 0 }
      calls[point] = (stop, minute, minute + wait)
      minute += wait
    }

    minute += rng.between(2, 4)
  }

  calls
}

test "two trips are let off just when they're due to meet or pass, anywhere round a loop" (
  seed: u32,
) {
  var rng = random.new(seed), apart = List<Int>()
  (a, b) = (drawn_loop(true, edit rng), drawn_loop(false, edit rng))
  for point, call in a {
    other = b.get(point) else continue
    apart.push((if point == b.keys().last() { other.1 } else { other.2 }) - call.2)
    if point != b.keys().first() { apart.push(other.1 - call.1) }
  }

  expect (limit_between(a.values(), b.values()) is not none)
    == (apart.all(minutes => minutes > 2) or apart.all(minutes => minutes < -2))
}
