// Finds the trips on which two buses next run together. They needn't be the next trip of each,
// since one may have a stray record, go unrecorded for a trip, or work one on another line.
import ./episodes { has_opened }
import ./gaps { Gap, Pass }
import ./relays { Relay }
import ./runs { Run }
import ./timetable { Place }

// A trip of each bus, by its position among those that are ahead of that bus.
data Pairing {
  a: Size,
  b: Size,
  is_close: Bool,  // as they start
  overlap: Int,    // for how long both were being recorded, or if negative, the time in between
}

// Returns the runs that two buses next share after these relays, whether or not they're close then.
pub fn next_shared(
  a: [Size],
  b: [Size],
  relay_from: [Relay],
  day: [Run],
  near: Size,
  can_bunch: fn(Size, Size) -> Bool,
) -> (Size, Size)? {
  ahead_a = runs_ahead(a, b, relay_from, day, near)
  ahead_b = runs_ahead(b, a, relay_from, day, near)
  var pairings = List<Pairing>()
  for i, run_a in ahead_a {
    for j, run_b in ahead_b {
      (one, other) = (day[run_a], day[run_b])
      if one.trip.line != other.trip.line { continue }

      // Trips that are scheduled together can't carry a bunch on, but may show that it's over.
      (relay_a, relay_b) = (relay_from[run_a][..], relay_from[run_b][..])
      if not (can_bunch(run_a, run_b) or are_recorded_apart(relay_a, relay_b, day, near)) {
        continue
      }

      // Usually each bus's next trip is the one, and the rest needn't be looked at.
      is_close = start_close(relay_a, relay_b, day, near)
      if i == 0 and j == 0 and is_close and not may_be_stray(one) and not may_be_stray(other) {
        return (run_a, run_b)
      }

      pairings.push(Pairing {
        a: i,
        b: j,
        is_close,
        overlap: min(one.last_time(), other.last_time())
          - max(one.first_time(), other.first_time()),
      })
    }
  }

  // On a circular route any two trips can be compared, so the best match is settled first, and then
  // the best that comes before it for both buses.
  pairings.sort_by(each => (not each.is_close, -each.overlap))
  var first = try pairings.first()
  for each in pairings {
    if each.a < first.a and each.b < first.b { first = each }
  }

  (ahead_a[first.a], ahead_b[first.b])
}

// A bus's next two runs, or three if one of those may be a stray record.
fn runs_ahead(
  relay: [Size],
  beside: [Size],
  relay_from: [Relay],
  day: [Run],
  near: Size,
) -> List<Size> {
  last = relays.last_run(relay, day)
  var ahead = List<Size>(), next = last.next
  while next is some(index) {
    ahead.push(index)
    if ahead.size == 3 or ahead.count(each => not may_be_stray(day[each])) == 2 { break }

    // The bus that really works a stray record's trip would seem to replace this one.
    next = relays.last_run(relay_from[index], day).next
    if may_be_stray(day[index]) and day[index].next is some(own) { next = own }
  }

  // If only a stray record was beside this trip, the other bus's real one begins well before its
  // end.
  other = relays.last_run(beside, day)
  if may_be_stray(other)
      and other.next is some(real)
      and last.last_time() - day[real].first_time() > 2 * near {
    ahead.insert(0, relay[0])
  }

  ahead
}

fn may_be_stray(run: Run) -> Bool {
  timetable.call_of(run.first_mark()) == timetable.call_of(run.last_mark())
}

// Whether they're close at the first stop where both are recorded, or by an estimate before that.
fn start_close(a: [Size], b: [Size], day: [Run], near: Size) -> Bool {
  for place in day[a[0]].trip.places {
    gap = gap_at(place, a, b, day) else continue
    if not has_opened(gap.seconds(), near) { return true }
    if gap.is_recorded() { break }
  }

  false
}

fn are_recorded_apart(a: [Size], b: [Size], day: [Run], near: Size) -> Bool {
  day[a[0]].trip.places.any(place => {
    gap_at(place, a, b, day) is some(gap) and gap.is_recorded() and has_opened(gap.seconds(), near)
  })
}

// Its seconds are negative if b was ahead.
fn gap_at(place: Place, a: [Size], b: [Size], day: [Run]) -> Gap? {
  Gap { leader: try first_pass(a, place, day), follower: try first_pass(b, place, day) }
}

fn first_pass(relay: [Size], place: Place, day: [Run]) -> Pass? {
  call = try day[relay[0]].trip.call_at.get(place)
  relay.filter_map(run => gaps.pass_at(day, run, call)).first()
}
