import ./fixtures { Bus, bus, runs_of, stop_count }
import ./verdicts { Verdict }

// Trips with no records are listed as the depot's fault. Returns each meeting's answer and the trip
// that it names, as in "yes x-10".
pub fn with_list(buses: [Bus]) -> List<Text> {
  (trips, day) = (fixtures.trips_of(buses), runs_of(buses))
  cancelled =
    Map.of(buses.filter(each => each.marks().is_empty()), each => (each.trip(), Verdict.at_fault))
  service = Service(cancelled, trips, day)
  findings.investigate(day, 120)
    .flat_map(finding => with_covers(finding, service, 120).meetings())
    .map(each => match each.named_cover() {
      some(cover) => "{depot.verdict_on(each).answer} {cover.missed.trip}"
      none => "{depot.verdict_on(each).answer}"
    })
}

// A cancelled trip that's due ten minutes ahead of `trip`. Two other buses keep to its times,
// before and after this call, so it can be covered only there.
pub fn cancelled_ahead(trip: Bus, call: Int) -> List<Bus> {
  gone = Bus { name: "x", due: trip.due - 600, is_inbound: trip.is_inbound }
  extra = Bus { ..gone, name: "y", due: gone.due - 60 }
  [gone.unseen(), extra.seen_until(2 * call), extra.worked_by("z").seen_from(2 * call + 2)]
}

// The calls at which a trip that's cancelled ahead of `trip` changes a lone "no", and to what.
fn calls_looked_at(trip: Bus, others: [Bus]) -> List<Text> {
  expect with_list([trip] + others) == ["no"]
  List.filled_by(stop_count, call => call).filter_map(call => {
    changed = with_list(cancelled_ahead(trip, call) + [trip] + others).join(", ")
    if changed == "no" { none } else { "{call}: {changed}" }
  })
}

test "a long stop goes back to a trip that the bus covered at that stop" {
  (a, b) = (bus("a", 0), bus("b", 10))
  expect calls_looked_at(a.waits_at(3, 540), [b]) == ["3: yes x-10"]
  expect calls_looked_at(a.waits_at(2, 100).waits_at(4, 440), [b]) == ["2: yes x-10"]
}

test "other causes don't, and nor does a larger delay that came later" {
  (a, b) = (bus("a", 0), bus("b", 10))
  expect calls_looked_at(a.slow_to(3, 540), [b]).is_empty()
  expect calls_looked_at(a.slow_to(2, 100).waits_at(4, 440), [b]).is_empty()
  expect calls_looked_at(a.starts_late(540), [bus("a", -40).inbound(), b]).is_empty()
  expect with_list([bus("x", -10).unseen(), a.starts_late(540), b]) == ["yes"]
}

test "time that's lost in a hole is looked at where the hole begins, and time that's gained isn't" {
  (a, b) = (bus("a", 0).waits_at(3, 540), bus("b", 10))
  expect calls_looked_at(a.unseen_at(3, 3), [b]) == ["2: can't tell"]
  expect calls_looked_at(Bus { ..a, missing: [7] }, [b]) == ["3: can't tell"]

  fast = b.slow_to(2, -250).slow_to(3, -250).unseen_at(2, 2)
  expect with_list([bus("a", 0), bus("x", 5).unseen(), fast]) == ["no"]
}

test "drift is looked at from the first stop that it names, at the bus that left first" {
  (a, b) = (bus("a", 0), bus("b", 10))
  expect calls_looked_at(a.creeps_from(each(2, 3), 45), [b]) == ["1: yes x-10"]
  expect calls_looked_at(a.creeps_from(4, 45), [b]) == ["2: yes x-10"]

  // It's the bus ahead that's looked at, even if the one behind did the drifting.
  var gaining = bus("b", 6)
  for call in 1..stop_count { gaining = gaining.slow_to(call, -45) }
  expect calls_looked_at(a, [gaining]) == ["1: yes x-10"]
  expect with_list([a, bus("x", 3).unseen(), gaining]) == ["no"]
}

test "a delay on an earlier trip is looked at there, through a terminal or a turn" {
  came = bus("a", -40).inbound()
  last = [bus("a", 0).starts_late(540), bus("b", 10)]
  expect calls_looked_at(came.waits_at(3, 840), last) == ["3: yes x-50"]
  expect calls_looked_at(came.waits_at(3, 840).unseen_at(3, 3), last) == ["2: can't tell"]

  turned = [last[0].seen_from(3), last[1]]
  expect calls_looked_at(came.waits_at(3, 1400).seen_until(12), turned) == ["3: yes x-50"]
  expect calls_looked_at(came.waits_at(3, 1100).seen_until(12), turned).is_empty()
}

test "across a missed arrival or an unseen turn, a cancellation only leaves the depot in doubt" {
  came = bus("a", -40).inbound().seen_until(12)
  (a, b) = (bus("a", 0).starts_late(540), bus("b", 10))
  expect calls_looked_at(came.waits_at(3, 300), [a, b]) == ["3: can't tell"]
  expect calls_looked_at(came.waits_at(3, 1200), [a.seen_from(5), b]) == ["3: can't tell"]
}

test "and so does one that's behind either of two possible origins" {
  b = bus("b", 10).waits_at(2, 200).unseen_at(1, 3)
  expect calls_looked_at(bus("a", 0).waits_at(1, 200).slow_to(3, 540), [b]) == ["1: can't tell"]
  expect calls_looked_at(bus("a", 0).slow_to(1, 200).waits_at(3, 540), [b]) == ["3: can't tell"]
}

test "drift on an earlier trip is looked at where the bus became a minute late for good" {
  came = bus("a", -40).inbound()
  last = [bus("a", 0).starts_late(540), bus("b", 10)]
  expect calls_looked_at(came.creeps_from(2, 60), last) == ["1: yes x-50"]
  expect calls_looked_at(came.creeps_from(3, 60), last) == ["2: yes x-50"]
  expect calls_looked_at(came.starts_late(90).slow_to(2, -90).creeps_from(5, 60), last)
    == ["3: yes x-50"]

  // That record may be an arrival, with the departure only estimated.
  expect calls_looked_at(Bus { ..came.creeps_from(3, 60), missing: [5] }, last) == ["2: can't tell"]
  expect calls_looked_at(came.creeps_from(3, 60).seen_until(10), last) == ["2: can't tell"]
}

test "it may be several trips back, but it can't have been made good" {
  first = bus("a", -70).creeps_from(3, 45)
  later = [bus("a", -35).inbound().starts_late(540), bus("a", 0).starts_late(540), bus("b", 10)]
  expect calls_looked_at(first, later) == ["2: yes x-80"]

  came = bus("a", -30).inbound().creeps_from(3, 20)
  expect calls_looked_at(came.slow_to(7, -179), later[1..]) == ["3: yes x-40"]
  expect calls_looked_at(came.slow_to(7, -180), later[1..]).is_empty()
}

// Bus b gains on both a and z from the same stop, but only a covers the cancelled trip.
test "an estimate doesn't blame a cancellation by choosing which two buses met first" {
  var b = bus("b", 8)
  for call in 1..6 { b = b.slow_to(call, -40) }
  others = [bus("z", 0).creeps_from(5, 35), Bus { name: "x", due: 150 }.unseen(), b]
  expect with_list(others + [bus("a", 5)])[0] == "yes x2"
  expect with_list(others + [bus("a", 5).unseen_at(4, 4)])[0] == "can't tell"
}
