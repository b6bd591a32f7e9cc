// Finds the trips on which two buses next run together. They needn't be the next trip of each,
// since one may have a stray record, go unrecorded for a trip, or work one on another line.
import ./episodes { has_opened }
import ./relays { Relay }
import ./runs { Run }
import ./timetable

// A trip of each bus, by its position among those that are ahead of that bus.
data Pairing {
  a: Size,
  b: Size,
  is_close: Bool,  // at the first stop where both are recorded
  overlap: Int,    // for how long both were being recorded, or if negative, the time in between
}

// Returns the runs that two buses next share after these relays, whether or not they're close then.
pub fn next_shared(
  a: [Size],
  b: [Size],
  relay_from: [Relay],
  day: [Run],
  near: Size,
  can_bunch: fn(Size, Size) -> Bool,
) -> (Size, Size)? {
  ahead_a = runs_ahead(a, b, relay_from, day)
  ahead_b = runs_ahead(b, a, relay_from, day)
  var pairings = List<Pairing>()
  for i, run_a in ahead_a {
    for j, run_b in ahead_b {
      (one, other) = (day[run_a], day[run_b])
      if one.trip.line != other.trip.line { continue }

      // Trips that are scheduled together can't carry a bunch on, but may show that it's over.
      seconds = recorded_gaps(relay_from[run_a], relay_from[run_b], day)
      if not (can_bunch(run_a, run_b) or seconds.any(gap => has_opened(gap, near))) { continue }

      // Usually each bus's next trip is the one, and the rest needn't be looked at.
      is_close = seconds.first() is some(gap) and not has_opened(gap, near)
      if i == 0 and j == 0 and is_close and not may_be_stray(one) and not may_be_stray(other) {
        return (run_a, run_b)
      }

      pairings.push(Pairing {
        a: i,
        b: j,
        is_close,
        overlap: min(one.last_time(), other.last_time())
          - max(one.first_time(), other.first_time()),
      })
    }
  }

  // On a circular route any two trips can be compared, so the best match is settled first, and then
  // the best that comes before it for both buses.
  pairings.sort_by(each => (not each.is_close, -each.overlap))
  var first = try pairings.first()
  for each in pairings {
    if each.a < first.a and each.b < first.b { first = each }
  }

  (ahead_a[first.a], ahead_b[first.b])
}

// A bus's next two runs, or three if one of those may be a stray record.
fn runs_ahead(relay: [Size], beside: [Size], relay_from: [Relay], day: [Run]) -> List<Size> {
  last = relays.last_run(relay, day)
  var ahead = List<Size>(), next = last.next
  while next is some(index) {
    ahead.push(index)
    if ahead.size == 3 or ahead.count(each => not may_be_stray(day[each])) == 2 { break }

    // The bus that really works a stray record's trip would seem to replace this one.
    next = relays.last_run(relay_from[index], day).next
    if may_be_stray(day[index]) and day[index].next is some(own) { next = own }
  }

  // If it was only a stray record that ran beside this trip, the real one is still to come.
  if may_be_stray(relays.last_run(beside, day)) and not may_be_stray(last) {
    ahead.insert(0, relay[0])
  }

  ahead
}

fn may_be_stray(run: Run) -> Bool {
  timetable.call_of(run.first_mark()) == timetable.call_of(run.last_mark())
}

// The seconds between two relays at each stop where both were recorded passing.
fn recorded_gaps(a: [Size], b: [Size], day: [Run]) -> List<Int> {
  day[a[0]].trip.shared_calls(day[b[0]].trip).filter_map(((call_a, call_b)) => {
    try recorded_passing(b, call_b, day) - try recorded_passing(a, call_a, day)
  })
}

fn recorded_passing(relay: [Size], call: Size, day: [Run]) -> Int? {
  mark = day[relay[0]].trip.passing_mark(call)
  run = try relay.first_where(each => day[each].recorded[mark] is not none)
  day[run].time(mark)
}
