// Follows each bus from one trip to its next, to tell pullouts and early turnarounds from other
// starts.
import ./clock { Time }
import ./runs { Run }
import ./timetable { Mark, is_departure, start_mark }

// A bus that's out of sight for longer than this is taken to have gone back to the depot.
const longest_layover = 3600

// A bus's times on the stands at either end of a trip.
pub data Stand {
  reached: Time? = none,  // its arrival at the first stop
  left: Time? = none,     // its departure from the last
}

// By bus, and then by trip. That may be a trip on which it has no time in service, and so no run.
pub type StandTimes = Map<Text, Map<Text, Stand>>

fn stand_of(run: Run, on_stand: StandTimes) -> Stand {
  on_stand.get(run.bus)?.get(run.trip.name) else Stand {}
}

// What the rest of the program relies on. A bus comes only from a trip of its own, and from none
// only if it had been out of sight. It turned early only if its records stop short and resume
// partway.
pub spec fn is_linked(day: [Run]) -> Bool {
  every run in day {
    match run.previous {
      some(earlier) => earlier < day.size
        and day[earlier].bus == run.bus
        and if run.starts_at_turn { is_cut_short(day[earlier], run) }
      none => not run.starts_at_turn
        and if run.recorded[start_mark] is some(left) {
          is_unseen_in_hour_before(run.bus, left, day)
        }
    }
  }
}

spec fn is_cut_short(earlier: Run, later: Run) -> Bool {
  earlier.ends_at_turn
    and not earlier.is_recorded_coming_in()
    and later.recorded[start_mark] is none
}

pub spec fn is_unseen_in_hour_before(bus: Str, time: Int, day: [Run]) -> Bool {
  every run in day {
    every each in run.recorded {
      if run.bus == bus and each is some(seen) { not (time - 3600 <= seen < time) }
    }
  }
}

pub fn link(edit all_runs: [Run], on_stand: StandTimes) {
  proved require every run in all_runs {
    run.previous is none and not run.starts_at_turn and not run.ends_at_turn
  }

  claim is_linked(all_runs)
  claim every index, run in all_runs {
    match run.previous {
      some(earlier) => came_from(old all_runs, on_stand, earlier, index)
      none => is_back_from_break((old all_runs)[index], old all_runs)
    }
  }

  claim every index, run in all_runs { has_records_of(run, (old all_runs)[index]) }

  pairs = handovers(all_runs, on_stand)
  for done, (earlier, later) in pairs {
    invariant all_runs.size == (old all_runs).size
    invariant every index, run in all_runs { has_records_of(run, (old all_runs)[index]) }
    invariant every index, run in all_runs {
      match run.previous {
        some(from) => came_from(old all_runs, on_stand, from, index)
          and if run.starts_at_turn { is_cut_short(all_runs[from], run) }
        none => not run.starts_at_turn
      }
    }

    invariant every i in 0..done { all_runs[pairs[i].1].previous is not none }
    invariant every i in done..pairs.size { not all_runs[pairs[i].1].starts_at_turn }

    all_runs[earlier].next = later
    all_runs[later].previous = earlier
    if is_early_turnaround(all_runs[earlier], all_runs[later], on_stand) {
      end_at_turn(edit all_runs[earlier])
      start_at_turn(edit all_runs[later])
    }
  }

  prove every index, run in all_runs {
    if run.previous is none { is_back_from_break((old all_runs)[index], old all_runs) }
  }

  prove every index, run in all_runs {
    if run.previous is none and run.recorded[start_mark] is some(left) {
      is_unseen_in_hour_before(run.bus, left, all_runs)
    }
  } by {
    unfold (old all_runs)[index].start()
    prove run.recorded[start_mark] == (old all_runs)[index].start()
  }
}

// No time is added or changed. Where a bus turns, only the departure that ends one run, or the
// arrival that begins the other, may be dropped.
spec fn has_records_of(run: Run, original: Run) -> Bool {
  run.bus == original.bus
    and identical(run.trip, original.trip)
    and run.recorded.size == original.recorded.size
    and every mark, time in run.recorded {
      time == original.recorded[mark] or (time is none and is_across_turn(run, mark))
    }
}

spec fn is_across_turn(run: Run, mark: Int) -> Bool {
  if mark % 2 == 1 {
    run.ends_at_turn
      and run.recorded.get(mark - 1) is some(some(_))
      and every later, time in run.recorded { later < mark or time is none }
  } else {
    run.starts_at_turn
      and run.recorded.get(mark + 1) is some(some(_))
      and every earlier, time in run.recorded { earlier > mark or time is none }
  }
}

spec fn is_back_from_break(run: Run, day: [Run]) -> Bool {
  every other in day {
    if other.bus == run.bus and other.start() < run.start() { other.end() + 3600 < run.start() }
  }
}

spec fn came_from(day: [Run], on_stand: StandTimes, earlier: Int, later: Int) -> Bool {
  0 <= earlier < day.size
    and 0 <= later < day.size
    and earlier != later
    and day[earlier].bus == day[later].bus
    and day[earlier].start() <= day[later].start()
    and (day[later].start() <= day[earlier].end() + 3600
      or is_seen_hourly(
        day[later].bus,
        on_stand.get(day[earlier].bus)?.get(day[earlier].trip.name)?.left else day[earlier].end(),
        on_stand.get(day[later].bus)?.get(day[later].trip.name)?.reached else day[later].start(),
        on_stand,
      ))
    and every other in day {
      if other.bus == day[later].bus and other.start() < day[later].start() {
        other.end() <= day[earlier].end()
      }
    }
}

// Whether a bus that was seen at both of two times never went over an hour unseen in between.
spec fn is_seen_hourly(bus: Str, from: Int, until: Int, on_stand: StandTimes) -> Bool {
  every moment in from..until - 3600 {
    on_stand.get(bus) is some(stands) and any _, stand in stands {
      (stand.reached is some(reached) and moment < reached <= moment + 3600)
        or (stand.left is some(left) and moment < left <= moment + 3600)
    }
  }
}

// Pairs each run with the one that its bus came from, which comes first in the pair. That's the one
// that was recorded last, and not the one that started last, since a stray record makes a short run
// in the middle of another.
fn handovers(all_runs: [Run], on_stand: StandTimes) -> List<(Size, Size)> {
  claim every pair in result { came_from(all_runs, on_stand, pair.0, pair.1) }
  claim every j in 0..result.size {
    every i in 0..j { result[i].1 != result[j].1 }
  }

  claim every index, run in all_runs {
    is_back_from_break(run, all_runs) or any pair in result { pair.1 == index }
  }

  order = by_bus_and_start(all_runs)
  var found = List<(Size, Size)>(), latest: Size? = none
  for done, later in order {
    invariant (latest is none) == (done == 0)
    invariant if latest is some(earlier) {
      (any i in 0..done { order[i] == earlier })
        and all_runs[earlier].bus == all_runs[order[done - 1]].bus
        and every i in 0..done {
          if all_runs[order[i]].bus == all_runs[earlier].bus {
            all_runs[order[i]].end() <= all_runs[earlier].end()
          }
        }
    }

    invariant every pair in found {
      every i in done..order.size { pair.1 != order[i] }
    }

    invariant every i in 0..done {
      is_back_from_break(all_runs[order[i]], all_runs) or any pair in found { pair.1 == order[i] }
    }

    prove every index, other in all_runs {
      if other.bus == all_runs[later].bus and other.start() < all_runs[later].start() {
        any i in 0..done { order[i] == index }
      }
    }

    if latest is some(earlier) and all_runs[earlier].bus == all_runs[later].bus {
      if is_layover(all_runs[earlier], all_runs[later], on_stand) { found.push((earlier, later)) }
      if all_runs[later].last_time() < all_runs[earlier].last_time() { continue }
    }

    latest = later
  }

  found
}

// A bus on a terminal's stand is still in sight. But if the timetable marks a pullout, that stand
// may be the depot's own.
fn is_layover(earlier: Run, later: Run, on_stand: StandTimes) -> Bool {
  if later.first_time() - earlier.last_time() <= longest_layover { return true }

  from = stand_of(earlier, on_stand).left else earlier.last_time()
  until = stand_of(later, on_stand).reached else later.first_time()
  later.trip.pullout is not :marked and stays_in_sight(later.bus, from, until, on_stand)
}

fn stays_in_sight(bus: Str, from: Time, until: Time, on_stand: StandTimes) -> Bool {
  claim result == is_seen_hourly(bus, from, until, on_stand)

  var seen = from
  while until - seen > longest_layover {
    invariant seen >= from and is_seen_hourly(bus, from, seen + 3600, on_stand)

    times = times_on_stands(bus, on_stand)
    seen = times.filter(time => seen < time <= seen + longest_layover).max() else return false
  }

  true
}

fn times_on_stands(bus: Str, on_stand: StandTimes) -> List<Time> {
  stands = on_stand.get(bus) else return []
  stands.filter_map((_, stand) => stand.reached) + stands.filter_map((_, stand) => stand.left)
}

// Returns each run's index once, with each bus's together and in the order that it started them.
fn by_bus_and_start(all_runs: [Run]) -> List<Size> {
  claim every index in result { index < all_runs.size }
  claim every index in 0..all_runs.size {
    any i in 0..result.size { result[i] == index }
  }

  claim every j in 0..result.size {
    every i in 0..j {
      result[i] != result[j]
        and if all_runs[result[i]].bus == all_runs[result[j]].bus {
          all_runs[result[i]].start() <= all_runs[result[j]].start()
            and all_runs[result[j - 1]].bus == all_runs[result[j]].bus
        }
    }
  }

  keys = all_runs.map(run => (run.bus[..], run.first_time()))
  var order = List.filled_by(all_runs.size, index => Size(index))
  order.sort_by(index => keys[index])
  order
}

// Records that stop short and resume partway may just be a silent tracker. It was a turnaround if
// the bus was back well before it could have run the part that's missing.
fn is_early_turnaround(earlier: Run, later: Run, on_stand: StandTimes) -> Bool {
  if not earlier.ends_short() or not later.starts_short() { return false }
  if stand_of(earlier, on_stand).left is not none or stand_of(later, on_stand).reached is not none {
    return false
  }

  rest_of_trip = earlier.trip.due(earlier.trip.final_mark()) - earlier.trip.due(earlier.last_mark())
  start_of_trip = later.trip.due(later.first_mark()) - later.trip.due(start_mark)
  away = later.first_time() - earlier.last_time()

  // Its wait at the turn may be logged under both trips, but nothing else can be.
  earlier.time(last_mark_before_turn(earlier)) <= later.time(first_mark_after_turn(later))
    and 4 * away < 3 * (rest_of_trip + start_of_trip)
}

// Where a bus turns, it arrives on one trip and leaves on the other.
fn last_mark_before_turn(run: Run) -> Mark {
  last = run.last_mark()
  if is_departure(last) and run.recorded[last - 1] is not none { last - 1 } else { last }
}

fn first_mark_after_turn(run: Run) -> Mark {
  first = run.first_mark()
  if not is_departure(first) and run.recorded[first + 1] is not none { first + 1 } else { first }
}

fn end_at_turn(edit run: Run) {
  claim has_records_of(run, old run)
  claim identical(run, Run { ..old run, recorded: run.recorded, ends_at_turn: true })

  run.ends_at_turn = true
  last = run.last_mark()
  if last_mark_before_turn(run) < last { run.recorded[last] = none }
}

fn start_at_turn(edit run: Run) {
  claim has_records_of(run, old run)
  claim identical(run, Run { ..old run, recorded: run.recorded, starts_at_turn: true })

  run.starts_at_turn = true
  first = run.first_mark()
  if first_mark_after_turn(run) > first { run.recorded[first] = none }
}
