// Follows each bus from one trip to its next, to tell pullouts and early turnarounds from other
// starts.
import ./runs { Run }
import ./timetable { is_departure }

// A bus that's out of sight for longer than this is taken to have gone back to the depot.
const longest_layover = 3600

pub fn link(edit all_runs: [Run]) {
  for (earlier, later) in handovers(all_runs) {
    all_runs[earlier].next = later
    all_runs[later].previous = earlier
    if is_early_turnaround(all_runs[earlier], all_runs[later]) {
      end_at_turn(edit all_runs[earlier])
      start_at_turn(edit all_runs[later])
    }
  }
}

// Pairs each run with the one that its bus came from, which comes first in the pair. That's the one
// that was recorded last, and not the one that started last, since a stray record makes a short run
// in the middle of another.
fn handovers(all_runs: [Run]) -> List<(Size, Size)> {
  var order = List.filled_by(all_runs.size, index => Size(index))
  order.sort_by(index => (all_runs[index].bus[..], all_runs[index].first_time()))

  var found = List<(Size, Size)>(), latest: Size? = none
  for later in order {
    if latest is some(earlier) and all_runs[earlier].bus == all_runs[later].bus {
      last_seen = all_runs[earlier].last_time()
      if all_runs[later].first_time() - last_seen <= longest_layover {
        found.push((earlier, later))
      }

      if all_runs[later].last_time() < last_seen { continue }
    }

    latest = later
  }

  found
}

// Records that stop short and resume partway may just be a silent tracker. It was a turnaround if
// the bus was back well before it could have run the part that's missing.
fn is_early_turnaround(earlier: Run, later: Run) -> Bool {
  if not earlier.ends_short() or not later.starts_short() { return false }

  rest_of_trip = earlier.trip.due(earlier.trip.final_mark()) - earlier.trip.due(earlier.last_mark())
  start_of_trip = later.trip.due(later.first_mark()) - later.trip.due(timetable.start_mark)
  away = later.first_time() - earlier.last_time()
  away >= 0 and 4 * away < 3 * (rest_of_trip + start_of_trip)
}

// Where a bus turns, it leaves in the other direction, so that departure isn't part of this run.
fn end_at_turn(edit run: Run) {
  run.ends_at_turn = true
  last = run.last_mark()
  if is_departure(last) and run.recorded[last - 1] is not none { run.recorded[last] = none }
}

fn start_at_turn(edit run: Run) {
  run.starts_at_turn = true
  first = run.first_mark()
  if not is_departure(first) and run.recorded[first + 1] is not none { run.recorded[first] = none }
}
