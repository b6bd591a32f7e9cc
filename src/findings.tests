import random
import ./cover_search
import ./covers { Service }
import ./depot
import ./fixtures { Bus, bus, busy_morning, runs_of, stop_count }
import ./verdicts { Verdict }

fn answers(buses: [Bus]) -> List<Verdict> {
  investigate(runs_of(buses), 120).map(finding => depot.verdict_on(finding.first))
}

test "the depot is blamed, cleared, or left in doubt" {
  (a, b) = (bus("a", 0), bus("b", 10))
  expect answers([a.starts_late(540), b]) == [:at_fault]
  expect answers([a, b.starts_late(-540)]) == [:at_fault]
  expect answers([a.waits_at(3, 540), b]) == [:not_at_fault]
  expect answers([a.waits_at(3, 540).unseen_at(3, 3), b]) == [:not_at_fault]
  expect answers([a.starts_late(540).unseen_at(0, 0), b]) == [:unclear]
}

test "a late start is followed back through the bus's earlier trips" {
  (first, second) = (bus("a", -80), bus("a", -40).inbound().starts_late(840))
  last = [second, bus("a", 0).starts_late(540), bus("b", 10)]
  expect answers([first.starts_late(1140)] + last) == [:at_fault]
  expect answers([first.waits_at(2, 1140)] + last) == [:not_at_fault]
  expect answers([first.starts_late(1140).unseen_at(0, 0)] + last) == [:unclear]
  expect answers([first] + last) == [:not_at_fault]
}

test "a late pullout that was down to a minute when the trip ended isn't passed on" {
  last = [bus("a", 0).starts_late(540), bus("b", 10)]

  // This trip is due to end five minutes into the next, so even on time it holds the bus up.
  came = bus("a", -30).inbound().starts_late(200)
  call = each(6, 7)
  expect answers([came.slow_to(call, -139)] + last) == [:at_fault]
  expect answers([came.slow_to(call, -140)] + last) == [:not_at_fault]

  unseen = Bus { ..bus("a", -40).inbound().starts_late(200), missing: [13, 14, 15] }
  expect answers([unseen.slow_to(call - 1, -139)] + last) == [:unclear]
  expect answers([unseen.slow_to(call - 1, -140)] + last) == [:not_at_fault]
}

test "a bus that wasn't recorded coming in leaves only the doubt that its lateness did" {
  (came, b) = (bus("a", -40).inbound().unseen_at(7, 7), bus("b", 10))
  last = [bus("a", 0).starts_late(540), b]
  expect answers([came.starts_late(300)] + last) == [:unclear]
  expect answers([came.starts_late(300).unseen_at(0, 0)] + last) == [:unclear]
  expect answers([came.starts_late(120).waits_at(3, 300)] + last) == [:not_at_fault]
  expect answers([came.starts_late(each(-120, 0, 60))] + last) == [:not_at_fault]

  // A late pullout that was made good, even at the last recorded moment, left no lateness.
  expect answers([came.starts_late(200).slow_to(3, -200)] + last) == [:not_at_fault]
  just_arrived = Bus { ..came.starts_late(200).slow_to(6, -200), missing: [13, 14, 15] }
  expect answers([just_arrived] + last) == [:not_at_fault]
}

test "a bus that joins without being recorded coming in has no cause established" {
  came = bus("a", -40).inbound().starts_late(600).unseen_at(7, 7)
  buses = [came, bus("a", 0).starts_late(1230), bus("b", 10).starts_late(540), bus("c", 20)]
  found = investigate(runs_of(buses), 120)
  expect found.size == 1 and found[0].buses == ["b", "c", "a"]
  join = found[0].joins[0]
  expect join.origin()?.began.cause == :unknown(:unseen_inbound)
    and depot.verdict_on(join) is :unclear
}

// Bus a is delayed once, on its first trip, and never has time to spare again. It makes up five
// minutes at each terminal, and starts its last trip nine minutes late, just ahead of bus b.
test "records that stop short never clear a late pullout, or blame one on time" (seed: u32) {
  var rng = random.new(seed), trips = List<Bus>()
  earlier_trips = rng.between(1, 4)
  is_late_pullout = rng.chance(0.5)
  var is_each_handover_shown = true
  for trips_left in reverse 1..=earlier_trips {
    late = 540 + 300 * trips_left
    is_delayed_on_road = trips.is_empty() and not is_late_pullout
    delayed_at = if is_delayed_on_road { rng.between(2, 14) } else { 0 }
    var trip = bus("a", -40 * trips_left).loses(delayed_at, late)
    trip.is_inbound = trips_left % 2 == 1

    last_seen = if rng.chance(0.4) { 14 } else { rng.between(8, 13) }
    for mark in last_seen + 1..2 * stop_count { trip.missing.push(mark) }
    overrun = trip.time_at(last_seen) - (trip.due_at(0) + 40 * 60)
    if 2 * overrun < late - 300 { is_each_handover_shown = false }
    trips.push(trip)
  }

  found = investigate(runs_of(trips + [bus("a", 0).starts_late(540), bus("b", 10)]), 120)
  expect found.size == 1
  expect depot.verdict_on(found[0].first) == match (is_late_pullout, is_each_handover_shown) {
    (true, true) => :at_fault
    (true, false) => :unclear
    (false, _) => :not_at_fault
  }

  origin = found[0].first.origin() else panic("the bunch is recorded")
  expect origin.began.cause != :late_start and origin.inherited?.cause != :late_start
}

// Bus a is delayed once, and makes up five minutes at each terminal after that. Any of its trips
// may have its first stop missed. It starts the last one nine minutes late, just ahead of bus b.
test "a missed first stop leaves the depot in doubt just when it may be behind the delay" (
  seed: u32,
) {
  var rng = random.new(seed), trips = List<Bus>()
  count = rng.between(1, 4)
  (delayed, delayed_at) = (rng.below(count), [0, 0, 7, 8][rng.below(4)])
  var is_start_missed = false  // on any trip that it started late
  for index in 0..count {
    trips_left = count - 1 - index
    var trip = Bus { ..bus("a", -40 * trips_left), is_inbound: trips_left % 2 == 1 }
    if index >= delayed {
      trip = trip.loses(if index == delayed { delayed_at } else { 0 }, 540 + 300 * trips_left)
    }

    if rng.chance(0.6) {
      trip = trip.seen_from(rng.between(2, 5))
      if trip.late_at(1) > 0 { is_start_missed = true }
    }

    trips.push(trip)
  }

  // A trip that's cancelled may be ahead of any one of them, at its first recorded stop.
  behind = trips[rng.below(count)]
  has_cancellation = behind.first_mark() > 1 and behind.late_at(1) > 0 and rng.chance(0.5)
  ahead = if has_cancellation { cancelled_ahead(behind, behind.first_mark() / 2) } else { [] }

  is_late_pullout = delayed == 0 and delayed_at == 0
  expect with_list(ahead + trips + [bus("b", 10)]) == [
    match (is_late_pullout, is_start_missed) {
      (true, false) => "yes"
      (true, true) => "can't tell"
      (false, _) => if has_cancellation { "can't tell" } else { "no" }
    },
  ]
}

test "a bus that's early at its first record leaves the depot in doubt only as a pullout" {
  (a, early) = (bus("a", 0), bus("b", 10).starts_late(-540).seen_from(each(2, 3)))
  expect with_list([a, early]) == ["can't tell"]

  came = bus("b", -40).inbound().starts_late(300)
  expect with_list([came, a, bus("x", -10).unseen(), early]) == ["no"]
}

test "a bus that joins with its first stop missed is judged in the same way" {
  (late, answer) = each((0, "no"), (300, "can't tell"))
  came = bus("a", -40).inbound().starts_late(late)
  joining = bus("a", 0).starts_late(1230).seen_from(3)
  expect with_list([came, joining, bus("b", 10).starts_late(540), bus("c", 20)]) == ["yes", answer]
}

test "a bunch that's seen only in estimates has no origin" {
  a = bus("a", 0).starts_late(300).waits_at(3, 600).unseen_at(1, 6)
  found = investigate(runs_of([a, bus("b", 10)]), 120)
  expect found.size == 1 and found[0].first.trace is :unknown(:only_estimated)
  expect depot.verdict_on(found[0].first) is :unclear
}

test "one that's estimated at first gets its origin from where it's recorded" {
  first =
    investigate(runs_of([bus("a", 0).waits_at(3, 540), bus("b", 10).unseen_at(3, 3)]), 120)[0].first
  expect not first.gap.is_recorded() and first.origin()?.began.cause == :long_stop
}

// Bus a pulls out late and is caught at S1, where its departure is missed. It gets its gap back,
// and then loses it by a long stop at S2.
fn caught_again() -> List<Bus> {
  a = bus("a", 0).starts_late(420).slow_to(1, 120).waits_at(2, 540)
  [Bus { ..a, missing: [3] }, bus("b", 10).slow_to(2, 540)]
}

test "a delay that came after an estimated bunch isn't its origin, nor that of a bus that joins" {
  pair = caught_again()
  found = investigate(runs_of(pair), 120)
  expect found.size == 1
    and found[0].first.trace is :unknown(:delay_came_after)
    and depot.verdict_on(found[0].first) is :unclear

  // Bus c has been with b from the start.
  c = bus("c", 20).starts_late(-540).slow_to(2, 540)
  joined = investigate(runs_of(pair + [c]), 120)[0]
  expect joined.buses == ["b", "c", "a"] and depot.verdict_on(joined.first) is :at_fault
  expect joined.joins[0].trace is :unknown(:delay_came_after)
    and depot.verdict_on(joined.joins[0]) is :unclear
}

test "nor does it clear the depot when an estimate has another pair meet first" {
  // Bus z is estimated to catch y at S1, but they aren't recorded together until all four are, at
  // S7.
  y = bus("y", -20).slow_to(1, 780).slow_to(7, 1380)
  z = bus("z", -10).slow_to(7, 1620).unseen_at(1, 6)
  found = investigate(runs_of([y, z] + caught_again()), 120)
  expect found.size == 1 and found[0].buses.first_items(2) == ["y", "z"]
  expect found[0].first.trace is :unknown(:delay_came_after)
    and depot.verdict_on(found[0].first) is :unclear
}

test "whatever is missing, no origin lies beyond a stop where its two buses had bunched" (
  seed: u32,
) {
  var rng = random.new(seed)
  for _ in 0..10 {
    day = runs_of(fixtures.busy_day(u32(rng.below(1 << 32))))
    for finding in investigate(day, 120) {
      for each in finding.meetings() {
        leg = each.origin()?.began.leg else continue
        for gap in finding.episode.gaps().filter(gap => is_same_pair(gap, each.gap)) {
          expect (leg.from else 0) / 2 < gap.leader.call or (leg.from else 0) == 2 * gap.leader.call
        }
      }
    }
  }
}

test "a bus that a bunch catches up with has a cause of its own" {
  buses = [bus("z", 0).waits_at(5, 1080), bus("a", 10).starts_late(540), bus("b", 20)]
  found = investigate(runs_of(buses), 120)
  expect found.size == 1 and found[0].buses == ["a", "b", "z"] and found[0].joins.size == 1
}

test "a third bus has a cause of its own" {
  c = bus("c", 20).slow_to(5, -270).slow_to(6, -270)
  found = investigate(runs_of([bus("a", 0).starts_late(540), bus("b", 10), c]), 120)
  expect found.size == 1 and found[0].buses == ["a", "b", "c"]
  expect found[0].first.origin()?.began.cause == :late_pullout
  expect found[0].joins.size == 1 and found[0].joins[0].origin()?.began.cause == :early_follower
}

test "whatever is missing, a cause that's named really happened there, and was recorded" (
  seed: u32,
) {
  var rng = random.new(seed), buses = busy_morning(seed)
  for edit each in buses {
    for mark in 0..2 * stop_count {
      if rng.chance(0.15) { each.missing.push(mark) }
    }
  }

  day = runs_of(buses)
  for finding in investigate(day, 120) {
    for origin in finding.meetings().filter_map(each => each.origin()) {
      if origin.began.cause is :unknown(
        :lost_in_hole | :gained_in_hole | :unseen_pullout | :two_origins
      ) | :gradual {
        continue
      }

      mark = origin.began.leg.to
      culprit =
        buses.first_where(each => each.name == day[origin.began.leg.run].bus) else panic("it ran")
      is_start = mark == 1
      lost = culprit.delays.sum(((at, seconds)) => if at == (if is_start { 0 } else { mark }) {
        seconds
      } else {
        0
      })

      expect not culprit.missing.has(mark) and (is_start or not culprit.missing.has(mark - 1))
      expect match origin.began.cause {
        :late_pullout => is_start and lost > 30
        :early_pullout => is_start and lost < -30
        :long_stop => not is_start and mark % 2 == 1 and lost > 30
        :slow_run => mark % 2 == 0 and lost > 30
        :early_follower | :fast_follower => not is_start and lost < -30
        else => false
      }
    }
  }
}

test "buses that keep to the timetable make no episode, whatever is missing" (seed: u32) {
  var rng = random.new(seed)
  buses =
    busy_morning(seed).map(each => Bus { ..each, delays: [] }.unseen_at(rng.below(8), rng.below(8)))
  expect investigate(runs_of(buses), 120).is_empty()
}

test "a first trip that the timetable doesn't start from the depot isn't the depot's fault" {
  trips = "route,trip,stop,arrival,departure,pullout\n7,a,P,,7:00,no\n7,a,Q,7:05,,\n"
    + "7,b,P,,7:10,yes\n7,b,Q,7:15,,\n"
  seen = "a,1,P,,7:09\nb,2,P,,7:10\n"
  first = investigate(fixtures.runs_from(trips, seen), 120)[0].first
  expect first.origin()?.began.cause == :late_start and depot.verdict_on(first) is :not_at_fault
}

// Bus t is due well behind bus a, but comes in beside it, partway along the route.
test "a bus that really turned early is the origin, and one that went round unseen isn't said to" (
  seed: u32,
) {
  var rng = random.new(seed)
  call = rng.between(4, 6)
  joins = 2 * (stop_count - 1 - call) + 1
  went_round = rng.chance(0.5)
  a = bus("a", 0)
  back = bus("t", 5 * rng.between(2, 6)).seen_from(joins - rng.below(2))
  joined = back.starts_late(rng.between(-120, 120) - back.due)

  away = if went_round { 2 * (stop_count - 1 - call) * 300 } else { rng.below(300) }
  came = bus("t", -40).inbound().seen_until(2 * call + rng.below(2))
  left = came.starts_late(joined.time_at(joins) - away - came.time_at(2 * call))

  found = investigate(runs_of([left, joined, a]), 120)
  expect found.size == 1 and found[0].buses.size == 2
  began = found[0].first.origin()?.began else panic("the bunch is recorded")
  expect began.cause == if went_round { :unknown(:unseen_early_start) } else { :early_turnaround }
  expect began.leg.to / 2 == joins / 2
  expect depot.verdict_on(found[0].first) is :not_at_fault
}

test "a hole in the other bus's records doesn't blame the depot" {
  // Both pull out five minutes late, which closes no gap.
  (a, b) = (bus("a", 0).starts_late(300).waits_at(2, 540), bus("b", 10).starts_late(300))
  expect answers([a, b]) == [:not_at_fault]
  expect answers([a, b.unseen_at(0, 2)]) == [:unclear]
}

test "nor does it clear the depot" {
  (a, b) = (bus("a", 0).starts_late(240), bus("b", 10).slow_to(1, -270))
  expect answers([a, b]) == [:at_fault]
  expect answers([a.unseen_at(0, 0), b]) == [:unclear]
}

// Two buses lose and gain time, and bunch only at the last stop. One of them also has a hole, in
// which it loses or gains time once, or if `is_steady` not at all. Returns how they met, by whole
// records and then with the hole.
fn with_and_without_hole(edit rng: random.Rng, is_steady: Bool) -> (Meeting, Meeting) {
  var buses = [bus("a", 0), bus("b", 20)]
  holed = rng.below(2)
  first = if rng.chance(0.5) { 1 } else { rng.between(2, 11) }
  last = rng.between(first, 12)
  changes_at = if is_steady { 0 } else { rng.between(first, last + 1) }
  largest = [3, 12][rng.below(2)]
  for mark in 1..14 {
    for index in 0..2 {
      is_hidden = index == holed and first <= mark <= last + 1
      if not (if is_hidden { mark == changes_at } else { rng.chance(0.6) }) { continue }

      closing = 20 * rng.between(if rng.chance(0.3) { -largest } else { 1 }, largest)
      lost = [closing, -closing][index]
      is_possible = lost >= 0 or mark == 1 or mark % 2 == 0
      if is_possible and buses[1].time_at(mark) - buses[0].time_at(mark) - closing > 400 {
        buses[index] = buses[index].loses(if mark == 1 { 0 } else { mark }, lost)
      }
    }
  }

  buses[0] = buses[0].slow_to(7, buses[1].time_at(14) - buses[0].time_at(14) - 60)
  whole = only_meeting(buses)
  for mark in first..=last { buses[holed].missing.push(mark) }
  (whole, only_meeting(buses))
}

fn only_meeting(buses: [Bus]) -> Meeting {
  found = investigate(runs_of(buses), 120)
  expect found.size == 1
  found[0].first
}

test "a hole may leave the depot in doubt, but never reverses the answer" (seed: u32) {
  var rng = random.new(seed)
  for _ in 0..10 {
    (whole, holed) = with_and_without_hole(edit rng, is_steady: false)
    expect depot.verdict_on(holed) == depot.verdict_on(whole) or depot.verdict_on(holed) is :unclear
  }
}

test "a hole in which a bus lost and gained nothing changes no origin" (seed: u32) {
  var rng = random.new(seed)
  for _ in 0..10 {
    (whole, holed) = with_and_without_hole(edit rng, is_steady: true)
    expect holed.origin()?.began == whole.origin()?.began
      and depot.verdict_on(holed) == depot.verdict_on(whole)
    expect holed.origin()?.larger == whole.origin()?.larger
  }
}

test "an estimate doesn't blame the depot by choosing which two buses met first" {
  a = bus("a", 0).starts_late(440).waits_at(5, 200)
  behind = [bus("b", 10), bus("c", 20).slow_to(3, -250).slow_to(4, -250)]
  expect answers([a] + behind) == [:not_at_fault]
  expect answers([a.unseen_at(1, 5)] + behind) == [:unclear]
}

test "it doesn't matter which met first, if one delay brought both pairs together" {
  a = bus("a", 0).starts_late(1140)
  b = Bus { ..bus("b", 10).starts_late(60).slow_to(1, 450), missing: [3, 5, 7] }
  found = investigate(runs_of([a, b, bus("c", 20).starts_late(90).slow_to(3, -90)]), 120)
  expect found.size == 1 and not found[0].first.gap.is_recorded()
  expect depot.verdict_on(found[0].first) is :at_fault
}

test "a bus that's recorded standing at the terminal didn't come from the depot" {
  // It comes in at 06:05, and stands until 07:09.
  stood = bus("a", 0).starts_late(-55 * 60).waits_at(0, 64 * 60)
  expect answers([bus("a", -90).inbound(), stood, bus("b", 10)]) == [:not_at_fault]
}

test "a bus that joins a bunch is traced through its turn, unless it rejoined early" {
  came = bus("t", -40).inbound().starts_late(3300).seen_until(8)
  ahead = [bus("a", 10).waits_at(1, 540), bus("b", 20)]
  (minute, verdict) = each((0, Verdict.at_fault), (30, Verdict.not_at_fault))
  joined = bus("t", minute).seen_from(7).starts_late((21 - minute) * 60)
  found = investigate(runs_of([came, joined] + ahead), 120)
  expect found.size == 1 and found[0].buses == ["a", "b", "t"]
  expect depot.verdict_on(found[0].first) is :not_at_fault
    and depot.verdict_on(found[0].joins[0]) == verdict
}

// Trips with no records are listed as the depot's fault. Returns each meeting's answer and the trip
// that it names, as in "yes x-10".
fn with_list(buses: [Bus]) -> List<Text> {
  (trips, day) = (fixtures.trips_of(buses), runs_of(buses))
  cancelled =
    Map.of(buses.filter(each => each.marks().is_empty()), each => (each.trip(), Verdict.at_fault))
  service = Service(cancelled, trips, day)
  investigate(day, 120)
    .flat_map(finding => cover_search.with_covers(finding, service, 120).meetings())
    .map(each => match each.named_cover() {
      some(cover) => "{depot.verdict_on(each).answer} {cover.missed.trip}"
      none => "{depot.verdict_on(each).answer}"
    })
}

// A cancelled trip that's due ten minutes ahead of `trip`. Two other buses keep to its times,
// before and after this call, so it can be covered only there.
fn cancelled_ahead(trip: Bus, call: Int) -> List<Bus> {
  gone = Bus { name: "x", due: trip.due - 600, is_inbound: trip.is_inbound }
  extra = Bus { ..gone, name: "y", due: gone.due - 60 }
  [gone.unseen(), extra.seen_until(2 * call), extra.worked_by("z").seen_from(2 * call + 2)]
}

// The calls at which a trip that's cancelled ahead of `trip` changes a lone "no", and to what.
fn calls_looked_at(trip: Bus, others: [Bus]) -> List<Text> {
  expect with_list([trip] + others) == ["no"]
  List.filled_by(stop_count, call => call).filter_map(call => {
    changed = with_list(cancelled_ahead(trip, call) + [trip] + others).join(", ")
    if changed == "no" { none } else { "{call}: {changed}" }
  })
}

test "a long stop goes back to a trip that the bus covered at that stop" {
  (a, b) = (bus("a", 0), bus("b", 10))
  expect calls_looked_at(a.waits_at(3, 540), [b]) == ["3: yes x-10"]
  expect calls_looked_at(a.waits_at(2, 100).waits_at(4, 440), [b]) == ["2: yes x-10"]
}

test "other causes don't, and nor does a larger delay that came later" {
  (a, b) = (bus("a", 0), bus("b", 10))
  expect calls_looked_at(a.slow_to(3, 540), [b]).is_empty()
  expect calls_looked_at(a.slow_to(2, 100).waits_at(4, 440), [b]).is_empty()
  expect calls_looked_at(a.starts_late(540), [bus("a", -40).inbound(), b]).is_empty()
  expect with_list([bus("x", -10).unseen(), a.starts_late(540), b]) == ["yes"]
}

test "time that's lost in a hole is looked at where the hole begins, and time that's gained isn't" {
  (a, b) = (bus("a", 0).waits_at(3, 540), bus("b", 10))
  expect calls_looked_at(a.unseen_at(3, 3), [b]) == ["2: can't tell"]
  expect calls_looked_at(Bus { ..a, missing: [7] }, [b]) == ["3: can't tell"]

  fast = b.slow_to(2, -250).slow_to(3, -250).unseen_at(2, 2)
  expect with_list([bus("a", 0), bus("x", 5).unseen(), fast]) == ["no"]
}

test "drift is looked at from the first stop that it names, at the bus that left first" {
  (a, b) = (bus("a", 0), bus("b", 10))
  expect calls_looked_at(a.creeps_from(each(2, 3), 45), [b]) == ["1: yes x-10"]
  expect calls_looked_at(a.creeps_from(4, 45), [b]) == ["2: yes x-10"]

  // It's the bus ahead that's looked at, even if the one behind did the drifting.
  var gaining = bus("b", 6)
  for call in 1..stop_count { gaining = gaining.slow_to(call, -45) }
  expect calls_looked_at(a, [gaining]) == ["1: yes x-10"]
  expect with_list([a, bus("x", 3).unseen(), gaining]) == ["no"]
}

test "a delay on an earlier trip is looked at there, through a terminal or a turn" {
  came = bus("a", -40).inbound()
  last = [bus("a", 0).starts_late(540), bus("b", 10)]
  expect calls_looked_at(came.waits_at(3, 840), last) == ["3: yes x-50"]
  expect calls_looked_at(came.waits_at(3, 840).unseen_at(3, 3), last) == ["2: can't tell"]

  turned = [last[0].seen_from(3), last[1]]
  expect calls_looked_at(came.waits_at(3, 1400).seen_until(12), turned) == ["3: yes x-50"]
  expect calls_looked_at(came.waits_at(3, 1100).seen_until(12), turned).is_empty()
}

test "across a missed arrival or an unseen turn, a cancellation only leaves the depot in doubt" {
  came = bus("a", -40).inbound().seen_until(12)
  (a, b) = (bus("a", 0).starts_late(540), bus("b", 10))
  expect calls_looked_at(came.waits_at(3, 300), [a, b]) == ["3: can't tell"]
  expect calls_looked_at(came.waits_at(3, 1200), [a.seen_from(5), b]) == ["3: can't tell"]
}

test "and so does one that's behind either of two possible origins" {
  b = bus("b", 10).waits_at(2, 200).unseen_at(1, 3)
  expect calls_looked_at(bus("a", 0).waits_at(1, 200).slow_to(3, 540), [b]) == ["1: can't tell"]
  expect calls_looked_at(bus("a", 0).slow_to(1, 200).waits_at(3, 540), [b]) == ["3: can't tell"]
}

test "drift on an earlier trip is looked at where the bus became a minute late for good" {
  came = bus("a", -40).inbound()
  last = [bus("a", 0).starts_late(540), bus("b", 10)]
  expect calls_looked_at(came.creeps_from(2, 60), last) == ["1: yes x-50"]
  expect calls_looked_at(came.creeps_from(3, 60), last) == ["2: yes x-50"]
  expect calls_looked_at(came.starts_late(90).slow_to(2, -90).creeps_from(5, 60), last)
    == ["3: yes x-50"]

  // That record may be an arrival, with the departure only estimated.
  expect calls_looked_at(Bus { ..came.creeps_from(3, 60), missing: [5] }, last) == ["2: can't tell"]
  expect calls_looked_at(came.creeps_from(3, 60).seen_until(10), last) == ["2: can't tell"]
}

test "it may be several trips back, but it can't have been made good" {
  first = bus("a", -70).creeps_from(3, 45)
  later = [bus("a", -35).inbound().starts_late(540), bus("a", 0).starts_late(540), bus("b", 10)]
  expect calls_looked_at(first, later) == ["2: yes x-80"]

  came = bus("a", -30).inbound().creeps_from(3, 20)
  expect calls_looked_at(came.slow_to(7, -179), later[1..]) == ["3: yes x-40"]
  expect calls_looked_at(came.slow_to(7, -180), later[1..]).is_empty()
}

// Bus b gains on both a and z from the same stop, but only a covers the cancelled trip.
test "an estimate doesn't blame a cancellation by choosing which two buses met first" {
  var b = bus("b", 8)
  for call in 1..6 { b = b.slow_to(call, -40) }
  others = [bus("z", 0).creeps_from(5, 35), Bus { name: "x", due: 150 }.unseen(), b]
  expect with_list(others + [bus("a", 5)])[0] == "yes x2"
  expect with_list(others + [bus("a", 5).unseen_at(4, 4)])[0] == "can't tell"
}
