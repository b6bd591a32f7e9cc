import random
import ./cover_search { cancelled_ahead, with_list }
import ./findings { investigate }
import ./fixtures { Bus, bus, runs_of, stop_count }

fn verdicts_on(buses: [Bus]) -> List<Verdict> {
  investigate(runs_of(buses), 120).map(finding => verdict_on(finding.first))
}

test "the depot is blamed, cleared, or left in doubt" {
  (a, b) = (bus("a", 0), bus("b", 10))
  expect verdicts_on([a.starts_late(540), b]) == [:at_fault]
  expect verdicts_on([a, b.starts_late(-540)]) == [:at_fault]
  expect verdicts_on([a.waits_at(3, 540), b]) == [:not_at_fault]
  expect verdicts_on([a.waits_at(3, 540).unseen_at(3, 3), b]) == [:not_at_fault]
  expect verdicts_on([a.starts_late(540).unseen_at(0, 0), b]) == [:unclear]
}

test "a late start is followed back through the bus's earlier trips" {
  (first, second) = (bus("a", -80), bus("a", -40).inbound().starts_late(840))
  last = [second, bus("a", 0).starts_late(540), bus("b", 10)]
  expect verdicts_on([first.starts_late(1140)] + last) == [:at_fault]
  expect verdicts_on([first.waits_at(2, 1140)] + last) == [:not_at_fault]
  expect verdicts_on([first.starts_late(1140).unseen_at(0, 0)] + last) == [:unclear]
  expect verdicts_on([first] + last) == [:not_at_fault]
}

test "a late pullout that was down to a minute when the trip ended isn't passed on" {
  last = [bus("a", 0).starts_late(540), bus("b", 10)]

  // This trip is due to end five minutes into the next, so even on time it holds the bus up.
  came = bus("a", -30).inbound().starts_late(200)
  call = each(6, 7)
  expect verdicts_on([came.slow_to(call, -139)] + last) == [:at_fault]
  expect verdicts_on([came.slow_to(call, -140)] + last) == [:not_at_fault]

  unseen = Bus { ..bus("a", -40).inbound().starts_late(200), missing: [13, 14, 15] }
  expect verdicts_on([unseen.slow_to(call - 1, -139)] + last) == [:unclear]
  expect verdicts_on([unseen.slow_to(call - 1, -140)] + last) == [:not_at_fault]
}

test "a bus that wasn't recorded coming in leaves only the doubt that its lateness did" {
  (came, b) = (bus("a", -40).inbound().unseen_at(7, 7), bus("b", 10))
  last = [bus("a", 0).starts_late(540), b]
  expect verdicts_on([came.starts_late(300)] + last) == [:unclear]
  expect verdicts_on([came.starts_late(300).unseen_at(0, 0)] + last) == [:unclear]
  expect verdicts_on([came.starts_late(120).waits_at(3, 300)] + last) == [:not_at_fault]
  expect verdicts_on([came.starts_late(each(-120, 0, 60))] + last) == [:not_at_fault]

  // A late pullout that was made good, even at the last recorded moment, left no lateness.
  expect verdicts_on([came.starts_late(200).slow_to(3, -200)] + last) == [:not_at_fault]
  just_arrived = Bus { ..came.starts_late(200).slow_to(6, -200), missing: [13, 14, 15] }
  expect verdicts_on([just_arrived] + last) == [:not_at_fault]
}

test "a bus that joins without being recorded coming in has no cause established" {
  came = bus("a", -40).inbound().starts_late(600).unseen_at(7, 7)
  buses = [came, bus("a", 0).starts_late(1230), bus("b", 10).starts_late(540), bus("c", 20)]
  found = investigate(runs_of(buses), 120)
  expect found.size == 1 and found[0].buses == ["b", "c", "a"]
  join = found[0].joins[0]
  expect join.origin()?.began.cause == :unknown(:unseen_inbound) and verdict_on(join) is :unclear
}

// Bus a is delayed once, on its first trip, and never has time to spare again. It makes up five
// minutes at each terminal, and starts its last trip nine minutes late, just ahead of bus b.
test "records that stop short never clear a late pullout, or blame one on time" (seed: u32) {
  var rng = random.new(seed), trips = List<Bus>()
  earlier_trips = rng.between(1, 4)
  is_late_pullout = rng.chance(0.5)
  var is_each_handover_shown = true
  for trips_left in reverse 1..=earlier_trips {
    late = 540 + 300 * trips_left
    is_delayed_on_road = trips.is_empty() and not is_late_pullout
    delayed_at = if is_delayed_on_road { rng.between(2, 14) } else { 0 }
    var trip = bus("a", -40 * trips_left).loses(delayed_at, late)
    trip.is_inbound = trips_left % 2 == 1

    last_seen = if rng.chance(0.4) { 14 } else { rng.between(8, 13) }
    for mark in last_seen + 1..2 * stop_count { trip.missing.push(mark) }
    overrun = trip.time_at(last_seen) - (trip.due_at(0) + 40 * 60)
    if 2 * overrun < late - 300 { is_each_handover_shown = false }
    trips.push(trip)
  }

  found = investigate(runs_of(trips + [bus("a", 0).starts_late(540), bus("b", 10)]), 120)
  expect found.size == 1
  expect verdict_on(found[0].first) == match (is_late_pullout, is_each_handover_shown) {
    (true, true) => :at_fault
    (true, false) => :unclear
    (false, _) => :not_at_fault
  }

  origin = found[0].first.origin() else panic("the bunch is recorded")
  expect origin.began.cause != :late_start and origin.inherited?.cause != :late_start
}

// Bus a is delayed once, and makes up five minutes at each terminal after that. Any of its trips
// may have its first stop missed. It starts the last one nine minutes late, just ahead of bus b.
test "a missed first stop leaves the depot in doubt just when it may be behind the delay" (
  seed: u32,
) {
  var rng = random.new(seed), trips = List<Bus>()
  count = rng.between(1, 4)
  (delayed, delayed_at) = (rng.below(count), [0, 0, 7, 8][rng.below(4)])
  var is_start_missed = false  // on any trip that it started late
  for index in 0..count {
    trips_left = count - 1 - index
    var trip = Bus { ..bus("a", -40 * trips_left), is_inbound: trips_left % 2 == 1 }
    if index >= delayed {
      trip = trip.loses(if index == delayed { delayed_at } else { 0 }, 540 + 300 * trips_left)
    }

    if rng.chance(0.6) {
      trip = trip.seen_from(rng.between(2, 5))
      if trip.late_at(1) > 0 { is_start_missed = true }
    }

    trips.push(trip)
  }

  // A trip that's cancelled may be ahead of any one of them, at its first recorded stop.
  behind = trips[rng.below(count)]
  has_cancellation = behind.first_mark() > 1 and behind.late_at(1) > 0 and rng.chance(0.5)
  ahead = if has_cancellation { cancelled_ahead(behind, behind.first_mark() / 2) } else { [] }

  is_late_pullout = delayed == 0 and delayed_at == 0
  expect with_list(ahead + trips + [bus("b", 10)]) == [
    match (is_late_pullout, is_start_missed) {
      (true, false) => "yes"
      (true, true) => "can't tell"
      (false, _) => if has_cancellation { "can't tell" } else { "no" }
    },
  ]
}

test "a bus that's early at its first record leaves the depot in doubt only as a pullout" {
  (a, early) = (bus("a", 0), bus("b", 10).starts_late(-540).seen_from(each(2, 3)))
  expect with_list([a, early]) == ["can't tell"]

  came = bus("b", -40).inbound().starts_late(300)
  expect with_list([came, a, bus("x", -10).unseen(), early]) == ["no"]
}

test "a bus that joins with its first stop missed is judged in the same way" {
  (late, answer) = each((0, "no"), (300, "can't tell"))
  came = bus("a", -40).inbound().starts_late(late)
  joining = bus("a", 0).starts_late(1230).seen_from(3)
  expect with_list([came, joining, bus("b", 10).starts_late(540), bus("c", 20)]) == ["yes", answer]
}

test "a first trip that the timetable doesn't start from the depot isn't the depot's fault" {
  trips = "route,trip,stop,arrival,departure,pullout\n7,a,P,,7:00,no\n7,a,Q,7:05,,\n"
    + "7,b,P,,7:10,yes\n7,b,Q,7:15,,\n"
  seen = "a,1,P,,7:09\nb,2,P,,7:10\n"
  first = investigate(fixtures.runs_from(trips, seen), 120)[0].first
  expect first.origin()?.began.cause == :late_start and verdict_on(first) is :not_at_fault
}

test "a hole in the other bus's records doesn't blame the depot" {
  // Both pull out five minutes late, which closes no gap.
  (a, b) = (bus("a", 0).starts_late(300).waits_at(2, 540), bus("b", 10).starts_late(300))
  expect verdicts_on([a, b]) == [:not_at_fault]
  expect verdicts_on([a, b.unseen_at(0, 2)]) == [:unclear]
}

test "nor does it clear the depot" {
  (a, b) = (bus("a", 0).starts_late(240), bus("b", 10).slow_to(1, -270))
  expect verdicts_on([a, b]) == [:at_fault]
  expect verdicts_on([a.unseen_at(0, 0), b]) == [:unclear]
}

// Two buses lose and gain time, and bunch only at the last stop. One of them also has a hole, in
// which it loses or gains time once, or if `is_steady` not at all. Returns how they met, by whole
// records and then with the hole.
fn with_and_without_hole(edit rng: random.Rng, is_steady: Bool) -> (Meeting, Meeting) {
  var buses = [bus("a", 0), bus("b", 20)]
  holed = rng.below(2)
  first = if rng.chance(0.5) { 1 } else { rng.between(2, 11) }
  last = rng.between(first, 12)
  changes_at = if is_steady { 0 } else { rng.between(first, last + 1) }
  largest = [3, 12][rng.below(2)]
  for mark in 1..14 {
    for index in 0..2 {
      is_hidden = index == holed and first <= mark <= last + 1
      if not (if is_hidden { mark == changes_at } else { rng.chance(0.6) }) { continue }

      closing = 20 * rng.between(if rng.chance(0.3) { -largest } else { 1 }, largest)
      lost = [closing, -closing][index]
      is_possible = lost >= 0 or mark == 1 or mark % 2 == 0
      if is_possible and buses[1].time_at(mark) - buses[0].time_at(mark) - closing > 400 {
        buses[index] = buses[index].loses(if mark == 1 { 0 } else { mark }, lost)
      }
    }
  }

  buses[0] = buses[0].slow_to(7, buses[1].time_at(14) - buses[0].time_at(14) - 60)
  whole = only_meeting(buses)
  for mark in first..=last { buses[holed].missing.push(mark) }
  (whole, only_meeting(buses))
}

fn only_meeting(buses: [Bus]) -> Meeting {
  found = investigate(runs_of(buses), 120)
  expect found.size == 1
  found[0].first
}

test "a hole may leave the depot in doubt, but never reverses the answer" (seed: u32) {
  var rng = random.new(seed)
  for _ in 0..10 {
    (whole, holed) = with_and_without_hole(edit rng, is_steady: false)
    expect verdict_on(holed) == verdict_on(whole) or verdict_on(holed) is :unclear
  }
}

test "a hole in which a bus lost and gained nothing changes no origin" (seed: u32) {
  var rng = random.new(seed)
  for _ in 0..10 {
    (whole, holed) = with_and_without_hole(edit rng, is_steady: true)
    expect holed.origin()?.began == whole.origin()?.began and verdict_on(holed) == verdict_on(whole)
    expect holed.origin()?.larger == whole.origin()?.larger
  }
}

test "an estimate doesn't blame the depot by choosing which two buses met first" {
  a = bus("a", 0).starts_late(440).waits_at(5, 200)
  behind = [bus("b", 10), bus("c", 20).slow_to(3, -250).slow_to(4, -250)]
  expect verdicts_on([a] + behind) == [:not_at_fault]
  expect verdicts_on([a.unseen_at(1, 5)] + behind) == [:unclear]
}

test "it doesn't matter which met first, if one delay brought both pairs together" {
  a = bus("a", 0).starts_late(1140)
  b = Bus { ..bus("b", 10).starts_late(60).slow_to(1, 450), missing: [3, 5, 7] }
  found = investigate(runs_of([a, b, bus("c", 20).starts_late(90).slow_to(3, -90)]), 120)
  expect found.size == 1 and not found[0].first.gap.is_recorded()
  expect verdict_on(found[0].first) is :at_fault
}

test "a bus that's recorded standing at the terminal didn't come from the depot" {
  // It comes in at 06:05, and stands until 07:09.
  stood = bus("a", 0).starts_late(-55 * 60).waits_at(0, 64 * 60)
  expect verdicts_on([bus("a", -90).inbound(), stood, bus("b", 10)]) == [:not_at_fault]
}

test "a bus that joins a bunch is traced through its turn, unless it rejoined early" {
  came = bus("t", -40).inbound().starts_late(3300).seen_until(8)
  ahead = [bus("a", 10).waits_at(1, 540), bus("b", 20)]
  (minute, verdict) = each((0, Verdict.at_fault), (30, Verdict.not_at_fault))
  joined = bus("t", minute).seen_from(7).starts_late((21 - minute) * 60)
  found = investigate(runs_of([came, joined] + ahead), 120)
  expect found.size == 1 and found[0].buses == ["a", "b", "t"]
  expect verdict_on(found[0].first) is :not_at_fault and verdict_on(found[0].joins[0]) == verdict
}
