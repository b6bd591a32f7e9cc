import random
import ./depot
import ./fixtures { Bus, bus, busy_morning, runs_of, stop_count }

test "a bunch that's seen only in estimates has no origin" {
  a = bus("a", 0).starts_late(300).waits_at(3, 600).unseen_at(1, 6)
  found = investigate(runs_of([a, bus("b", 10)]), 120)
  expect found.size == 1 and found[0].first.trace is :unknown(:only_estimated)
  expect depot.verdict_on(found[0].first) is :unclear
}

test "one that's estimated at first gets its origin from where it's recorded" {
  first =
    investigate(runs_of([bus("a", 0).waits_at(3, 540), bus("b", 10).unseen_at(3, 3)]), 120)[0].first
  expect not first.gap.is_recorded() and first.origin()?.began.cause == :long_stop
}

// Bus a pulls out late and is caught at S1, where its departure is missed. It gets its gap back,
// and then loses it by a long stop at S2.
fn caught_again() -> List<Bus> {
  a = bus("a", 0).starts_late(420).slow_to(1, 120).waits_at(2, 540)
  [Bus { ..a, missing: [3] }, bus("b", 10).slow_to(2, 540)]
}

test "a delay that came after an estimated bunch isn't its origin, nor that of a bus that joins" {
  pair = caught_again()
  found = investigate(runs_of(pair), 120)
  expect found.size == 1
    and found[0].first.trace is :unknown(:delay_came_after)
    and depot.verdict_on(found[0].first) is :unclear

  // Bus c has been with b from the start.
  c = bus("c", 20).starts_late(-540).slow_to(2, 540)
  joined = investigate(runs_of(pair + [c]), 120)[0]
  expect joined.buses == ["b", "c", "a"] and depot.verdict_on(joined.first) is :at_fault
  expect joined.joins[0].trace is :unknown(:delay_came_after)
    and depot.verdict_on(joined.joins[0]) is :unclear
}

test "nor does it clear the depot when an estimate has another pair meet first" {
  // Bus z is estimated to catch y at S1, but they aren't recorded together until all four are, at
  // S7.
  y = bus("y", -20).slow_to(1, 780).slow_to(7, 1380)
  z = bus("z", -10).slow_to(7, 1620).unseen_at(1, 6)
  found = investigate(runs_of([y, z] + caught_again()), 120)
  expect found.size == 1 and found[0].buses.first_items(2) == ["y", "z"]
  expect found[0].first.trace is :unknown(:delay_came_after)
    and depot.verdict_on(found[0].first) is :unclear
}

test "whatever is missing, no origin lies beyond a stop where its two buses had bunched" (
  seed: u32,
) {
  var rng = random.new(seed)
  for _ in 0..10 {
    day = runs_of(fixtures.busy_day(u32(rng.below(1 << 32))))
    for finding in investigate(day, 120) {
      for each in finding.meetings() {
        leg = each.origin()?.began.leg else continue
        for gap in finding.episode.gaps().filter(gap => is_same_pair(gap, each.gap)) {
          expect (leg.from else 0) / 2 < gap.leader.call or (leg.from else 0) == 2 * gap.leader.call
        }
      }
    }
  }
}

test "a bus that a bunch catches up with has a cause of its own" {
  buses = [bus("z", 0).waits_at(5, 1080), bus("a", 10).starts_late(540), bus("b", 20)]
  found = investigate(runs_of(buses), 120)
  expect found.size == 1 and found[0].buses == ["a", "b", "z"] and found[0].joins.size == 1
}

test "a third bus has a cause of its own" {
  c = bus("c", 20).slow_to(5, -270).slow_to(6, -270)
  found = investigate(runs_of([bus("a", 0).starts_late(540), bus("b", 10), c]), 120)
  expect found.size == 1 and found[0].buses == ["a", "b", "c"]
  expect found[0].first.origin()?.began.cause == :late_pullout
  expect found[0].joins.size == 1 and found[0].joins[0].origin()?.began.cause == :early_follower
}

test "whatever is missing, a cause that's named really happened there, and was recorded" (
  seed: u32,
) {
  var rng = random.new(seed), buses = busy_morning(seed)
  for edit each in buses {
    for mark in 0..2 * stop_count {
      if rng.chance(0.15) { each.missing.push(mark) }
    }
  }

  day = runs_of(buses)
  for finding in investigate(day, 120) {
    for origin in finding.meetings().filter_map(each => each.origin()) {
      if origin.began.cause is :unknown(
        :lost_in_hole | :gained_in_hole | :unseen_pullout | :two_origins
      ) | :gradual {
        continue
      }

      mark = origin.began.leg.to
      culprit =
        buses.first_where(each => each.name == day[origin.began.leg.run].bus) else panic("it ran")
      is_start = mark == 1
      lost = culprit.delays.sum(((at, seconds)) => if at == (if is_start { 0 } else { mark }) {
        seconds
      } else {
        0
      })

      expect not culprit.missing.has(mark) and (is_start or not culprit.missing.has(mark - 1))
      expect match origin.began.cause {
        :late_pullout => is_start and lost > 30
        :early_pullout => is_start and lost < -30
        :long_stop => not is_start and mark % 2 == 1 and lost > 30
        :slow_run => mark % 2 == 0 and lost > 30
        :early_follower | :fast_follower => not is_start and lost < -30
        else => false
      }
    }
  }
}

test "buses that keep to the timetable make no episode, whatever is missing" (seed: u32) {
  var rng = random.new(seed)
  buses =
    busy_morning(seed).map(each => Bus { ..each, delays: [] }.unseen_at(rng.below(8), rng.below(8)))
  expect investigate(runs_of(buses), 120).is_empty()
}

// Bus t is due well behind bus a, but comes in beside it, partway along the route.
test "a bus that really turned early is the origin, and one that went round unseen isn't said to" (
  seed: u32,
) {
  var rng = random.new(seed)
  call = rng.between(4, 6)
  joins = 2 * (stop_count - 1 - call) + 1
  went_round = rng.chance(0.5)
  a = bus("a", 0)
  back = bus("t", 5 * rng.between(2, 6)).seen_from(joins - rng.below(2))
  joined = back.starts_late(rng.between(-120, 120) - back.due)

  away = if went_round { 2 * (stop_count - 1 - call) * 300 } else { rng.below(300) }
  came = bus("t", -40).inbound().seen_until(2 * call + rng.below(2))
  left = came.starts_late(joined.time_at(joins) - away - came.time_at(2 * call))

  found = investigate(runs_of([left, joined, a]), 120)
  expect found.size == 1 and found[0].buses.size == 2
  began = found[0].first.origin()?.began else panic("the bunch is recorded")
  expect began.cause == if went_round { :unknown(:unseen_early_start) } else { :early_turnaround }
  expect began.leg.to / 2 == joins / 2
  expect depot.verdict_on(found[0].first) is :not_at_fault
}
