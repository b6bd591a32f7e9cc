import random
import ./episodes
import ./fixtures { Bus, bus, runs_of }

// For each episode, who began it, how, and at which call, as in "a long_stop 3".
fn origins(buses: [Bus]) -> List<Text> {
  day = runs_of(buses)
  episodes.find(day, 120).map(episode => {
    origin = trace_back(episode.first_gap(), day, 120)
    later = if origin.larger is some(larger) { ", then {label(larger, day)}" } else { "" }
    "{label(origin.began, day)}{later}"
  })
}

fn label(incident: Incident, day: [Run]) -> Text {
  "{day[incident.leg.run].bus} {incident.cause} {incident.leg.to / 2}"
}

test "one incident that closes the whole gap" {
  (a, b) = (bus("a", 0), bus("b", 10))
  expect origins([a.starts_late(540), b]) == ["a late_pullout 0"]
  expect origins([a.waits_at(3, 540), b]) == ["a long_stop 3"]
  expect origins([a.slow_to(7, 540), b]) == ["a slow_run 7"]
  expect origins([a, b.starts_late(-540)]) == ["b early_pullout 0"]
  expect origins([a, b.slow_to(2, -250).slow_to(3, -250)]) == ["b early_follower 2"]
}

test "the origin is where the gap began closing, and not where it collapsed" {
  b = bus("b", 10)
  expect origins([bus("a", 0).starts_late(120).creeps_from(2, 40), b]) == ["a late_pullout 0"]
  expect origins([bus("a", 0).starts_late(120).waits_at(5, 400), b])
    == ["a late_pullout 0, then a long_stop 5"]
}

test "a late pullout that was made good, or is within a minute, isn't the origin" {
  b = bus("b", 10)
  expect origins([bus("a", 0).starts_late(200).slow_to(2, -200).waits_at(5, 540), b])
    == ["a long_stop 5"]
  expect origins([bus("a", 0).starts_late(60).waits_at(5, 500), b]) == ["a long_stop 5"]
  expect origins([bus("a", 0).starts_late(200).waits_at(5, 540), b.starts_late(200)])
    == ["a long_stop 5"]
}

test "a little drift doesn't hide an incident, but a lot is the origin" {
  b = bus("b", 10)
  expect origins([bus("a", 0).creeps_from(2, 15).waits_at(5, 400), b]) == ["a long_stop 5"]
  expect origins([bus("a", 0).creeps_from(2, 45), b]) == ["a gradual 1"]
  expect origins([bus("a", 0).creeps_from(2, 40).waits_at(6, 100), b])
    == ["a gradual 1, then a long_stop 6"]
}

test "drift is the origin once it has closed more than half of what closed" {
  b = bus("b", 10)
  var a = bus("a", 0).starts_late(60)
  for call in 1..5 { a = a.slow_to(call, 60) }
  expect origins([a.waits_at(5, 300), b]) == ["a long_stop 5"]
  expect origins([a.waits_at(5, 299), b]) == ["a gradual 1, then a long_stop 5"]
  expect origins([a.waits_at(5, 200).slow_to(5, 30), b.unseen_at(0, 5)])
    == ["a gradual 1, then a long_stop 5"]
}

test "on a short headway, a delay stands out once it's over the collapse limit" {
  b = bus("b", 3)
  expect origins([bus("a", 0).starts_late(45).waits_at(5, 100), b]) == ["a long_stop 5"]
  expect origins([bus("a", 0).starts_late(46).waits_at(5, 100), b])
    == ["a late_pullout 0, then a long_stop 5"]
}

test "the bus that did more of the closing is named, or in a tie the one ahead" {
  expect origins([bus("a", 0).starts_late(270), bus("b", 10).starts_late(-271)])
    == ["b early_pullout 0"]
  expect origins([bus("a", 0).starts_late(270), bus("b", 10).starts_late(-270)])
    == ["a late_pullout 0"]
}

test "a delay that both buses met isn't the origin" {
  a = bus("a", 0).creeps_from(2, 20).slow_to(3, 600).waits_at(5, 350)
  expect origins([a, bus("b", 10).slow_to(3, 600)]) == ["a long_stop 5"]
}

test "the bus that was overtaken is still the one that closed the gap" {
  expect origins([bus("a", 0).waits_at(3, 660), bus("b", 10)]) == ["a long_stop 3"]
  expect origins([bus("a", 0).starts_late(1140), bus("b", 10), bus("c", 20)])
    == ["a late_pullout 0"]
}

test "a second bunch of the same buses has its own origin" {
  a = bus("a", 0).starts_late(540).waits_at(5, 240)
  expect origins([a, bus("b", 10).waits_at(2, 240)]) == ["a late_pullout 0", "a long_stop 5"]
}

test "a gap that reopened past the timetable's is normal until it's back under that" {
  a = bus("a", 0).starts_late(540).waits_at(2, 300).waits_at(5, 600)
  expect origins([a, bus("b", 10).waits_at(1, 900)]) == ["a late_pullout 0", "a long_stop 5"]
}

test "buses that arrive together but leave apart haven't had an earlier bunch" {
  a = bus("a", 0).starts_late(300).slow_to(3, 200).waits_at(5, 250)
  expect origins([a, bus("b", 10).waits_at(3, 200)]) == ["a late_pullout 0"]
}

test "a bus that turned early and came in just ahead of another" {
  turned = [bus("t", -25).inbound().unseen_at(5, 7), bus("t", 15).unseen_at(0, 2).starts_late(-960)]
  expect origins(turned + [bus("a", 0)]) == ["t early_turnaround 3"]
}

test "a hole in the delayed bus's records hides the cause, and one in the other's doesn't" {
  (a, b) = (bus("a", 0), bus("b", 10))
  expect origins([a.starts_late(540).unseen_at(0, 0), b]) == ["a unknown(unseen_pullout) 1"]
  expect origins([a.starts_late(200).unseen_at(0, 0).waits_at(4, 340), b])
    == ["a unknown(unseen_pullout) 1, then a long_stop 4"]
  expect origins([a.waits_at(3, 540).unseen_at(3, 3), b]) == ["a unknown(lost_in_hole) 4"]
  expect origins([a.starts_late(540), b.unseen_at(0, 2)]) == ["a late_pullout 0"]
}

test "a second delay isn't the origin when drift came before the first" {
  var a = bus("a", 0).starts_late(60)
  for mark in 2..6 { a = a.loses(mark, 60) }
  a = a.slow_to(3, 170).waits_at(4, 100).slow_to(5, 100).waits_at(5, 100).slow_to(6, 60)
  expect origins([a, bus("b", 10).waits_at(3, 300)]) == ["a gradual 1, then a slow_run 3"]
}

// The trip's rows for S1 to S6 are taken out of a file.
fn as_express(file: Str, express: Bus) -> Text {
  file.lines().filter(row => not (any call in 1..7 { is_row_of(row, express, call) })).join("\n")
}

fn is_row_of(row: Str, each: Bus, call: Int) -> Bool {
  row.contains("{each.trip()},") and row.contains(",{each.stop(call)},")
}

fn origin_beside_express(stopping: Bus, express: Bus) -> Origin {
  buses = [stopping, express]
  day = fixtures.runs_from(
    as_express(fixtures.timetable_csv(fixtures.timetable_rows(buses)), express),
    as_express(fixtures.record_rows(buses), express),
  )
  trace_back(episodes.find(day, 120)[0].first_gap(), day, 120)
}

test "all of the drift counts, where the other bus doesn't call" {
  var a = bus("a", 0)
  for call in 1..6 { a = a.slow_to(call, 60) }
  expect origin_beside_express(a.waits_at(5, 240), bus("b", 10)).began.cause is :gradual
}

// Bus a loses time, makes some up but never all of it, and is nine minutes late at the last stop.
test "the origin is the first delay to stand out, or drift if half had gone by then" (seed: u32) {
  var rng = random.new(seed), first_delay: Int? = none
  var a = bus("a", 0).starts_late(rng.between(-120, 60))
  for mark in 2..=14 {
    late = a.late_at(mark - 1)
    var lost = [rng.between(0, 60), 60, 60, 60, rng.between(61, 200)][rng.below(5)]
    if first_delay is not none and mark % 2 == 0 and rng.chance(0.5) {
      lost = -min(rng.between(0, 300), late - 61)
    }

    lost = if mark == 14 { 540 - late } else { min(lost, 479 - late) }
    a = a.loses(mark, lost)
    if lost > 60 and late + lost > 60 and first_delay is none { first_delay = mark }
  }

  stood_out = first_delay else panic("the last leg loses over a minute")
  day = runs_of([a, bus("b", 10)])
  beside_stopping = trace_back(episodes.find(day, 120)[0].first_gap(), day, 120)
  for origin in [beside_stopping, origin_beside_express(a, bus("b", 10))] {
    expect (origin.began.cause is :gradual) == (a.late_at(stood_out - 1) > 270)
    expect origin.began.cause is :gradual or origin.began.leg.to == stood_out
    if origin.larger is some(larger) { expect larger.leg.to > origin.began.leg.to }
  }
}

test "where two trips serve stops in opposite orders, an older record doesn't undo a delay" {
  trips = "route,trip,stop,arrival,departure\n"
    + "7,a,P,,7:00\n7,a,Q,,7:03\n7,a,R,,7:06\n7,a,S,,7:09\n"
    + "7,b,P,,7:20\n7,b,R,,7:23\n7,b,Q,,7:26\n7,b,S,,7:29\n"
  seen = "a,a,P,,7:00\na,a,Q,7:03,7:03\na,a,R,7:06,7:06\na,a,S,7:26,\n"
    + "b,b,P,,7:20\nb,b,R,7:23,7:23\nb,b,Q,7:24,7:24\nb,b,S,7:27,\n"
  day = fixtures.runs_from(trips, seen)
  origin = trace_back(episodes.find(day, 120)[0].first_gap(), day, 120)
  expect label(origin.began, day) == "b early_follower 2"
}
