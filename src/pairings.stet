// Follows two buses side by side, along their trips and on to the next that they share.
import ./gaps { Gap, has_opened }
import ./relays { Relay }
import ./runs { Run }
import ./timetable

// Two buses on a trip each, as the relays that work those trips.
pub data Pair { a: [Size], b: [Size] }

// Goes along the stops that both passed, from a call of a's trip, and returns the gap at which
// `is_end` stops it. A gap's seconds are negative if b was ahead. Where a bus and its replacement
// both passed, `is_end` sees each of their gaps, and its answer for the last stands.
// It's inline because it's called for every two buses of every bunch.
pub inline fn Pair.walk(self, from_call: Size, day: [Run], is_end: fn(Gap) -> Bool) -> Gap? {
  places = day[@a[0]].trip.places
  for call in from_call..places.size {
    other_call = day[@b[0]].trip.call_at.get(places[call]) else continue
    var end: Gap? = none
    for run in @a {
      leader = gaps.pass_at(day, run, call) else continue
      for other_run in @b {
        follower = gaps.pass_at(day, other_run, other_call) else continue
        gap = Gap { leader, follower }
        end = if is_end(gap) { gap } else { none }
      }
    }

    if end is not none { return end }
  }

  none
}

// The relays are reversed, so that the bus that was on the trip first has the last word.
fn Pair.first_gap_where(self, day: [Run], is_wanted: fn(Gap) -> Bool) -> Gap? {
  Pair { a: @a.reversed(), b: @b.reversed() }.walk(0, day, is_wanted)
}

// A bunch is followed along a trip by its pair's own limit. But the next two functions choose among
// trips, some of which are scheduled together and have no limit. So they measure them all by
// `near`, which is the most that a limit can be.

// Whether they're close at the first stop where both are recorded, or by an estimate before that.
fn Pair.starts_close(self, day: [Run], near: Size) -> Bool {
  first = @first_gap_where(day, gap => gap.is_recorded() or not has_opened(gap.seconds(), near))
  first is some(gap) and not has_opened(gap.seconds(), near)
}

fn Pair.is_recorded_apart(self, day: [Run], near: Size) -> Bool {
  @first_gap_where(day, gap => gap.is_recorded() and has_opened(gap.seconds(), near)) is not none
}

// A trip of each bus, by its position among that bus's runs to try.
data Candidate {
  a: Size,
  b: Size,
  is_close: Bool,  // as they start
  overlap: Int,    // for how long both were being recorded, or if negative, the time in between
}

// Returns the runs that the two buses next share, whether or not they're close then. They needn't
// be the next of each, since one may have a stray record, go unrecorded for a trip, or work one on
// another line.
pub fn Pair.next_shared(
  self,
  relay_from: [Relay],
  day: [Run],
  near: Size,
  can_bunch: fn(Size, Size) -> Bool,
) -> (Size, Size)? {
  runs_a = runs_to_try(@a, @b, relay_from, day, near)
  runs_b = runs_to_try(@b, @a, relay_from, day, near)
  var candidates = List<Candidate>()
  for i, run_a in runs_a {
    for j, run_b in runs_b {
      (one, other) = (day[run_a], day[run_b])
      if one.trip.line != other.trip.line { continue }

      // Trips that are scheduled together can't carry a bunch on, but may show that it's over.
      next = Pair { a: relay_from[run_a], b: relay_from[run_b] }
      if not (can_bunch(run_a, run_b) or next.is_recorded_apart(day, near)) { continue }

      // Usually each bus's next trip is the one, and the rest needn't be looked at.
      is_close = next.starts_close(day, near)
      if i == 0 and j == 0 and is_close and not may_be_stray(one) and not may_be_stray(other) {
        return (run_a, run_b)
      }

      candidates.push(Candidate {
        a: i,
        b: j,
        is_close,
        overlap: min(one.last_time(), other.last_time())
          - max(one.first_time(), other.first_time()),
      })
    }
  }

  // On a circular route any two trips can be compared, so the best match is settled first, and then
  // the best that comes before it for both buses.
  candidates.sort_by(each => (not each.is_close, -each.overlap))
  var first = try candidates.first()
  for each in candidates {
    if each.a < first.a and each.b < first.b { first = each }
  }

  (runs_a[first.a], runs_b[first.b])
}

// The runs on which the bus of `relay` may next be with that of `beside`, in order.
fn runs_to_try(
  relay: [Size],
  beside: [Size],
  relay_from: [Relay],
  day: [Run],
  near: Size,
) -> List<Size> {
  last = relays.last_run(relay, day)
  ahead = runs_after(last, relay_from, day)
  if is_yet_to_be_shared(last, relays.last_run(beside, day), day, near) {
    [relay[0]] + ahead
  } else {
    ahead
  }
}

// A bus's next two runs, or three if one of those may be a stray record.
fn runs_after(run: Run, relay_from: [Relay], day: [Run]) -> List<Size> {
  var ahead = List<Size>(), next = run.next
  while next is some(index) {
    ahead.push(index)
    if ahead.size == 3 or ahead.count(each => not may_be_stray(day[each])) == 2 { break }

    next = next_run(index, relay_from, day)
  }

  ahead
}

// A bunch goes on with a bus's replacement. But the bus that really works a stray record's trip
// would seem to be one, so there it goes on with the same bus.
fn next_run(run: Size, relay_from: [Relay], day: [Run]) -> Size? {
  if may_be_stray(day[run]) and day[run].next is some(own) { return own }
  relays.last_run(relay_from[run], day).next
}

// Whether only a stray record was beside this run, and that bus's real one began well before its
// end.
fn is_yet_to_be_shared(run: Run, beside: Run, day: [Run], near: Size) -> Bool {
  may_be_stray(beside)
    and beside.next is some(real)
    and run.last_time() - day[real].first_time() > 2 * near
}

// A run with records at only one stop may be a record that was logged under the wrong trip.
fn may_be_stray(run: Run) -> Bool {
  timetable.call_of(run.first_mark()) == timetable.call_of(run.last_mark())
}
