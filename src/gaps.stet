// Measures the gaps between successive buses at each place, and says which have collapsed.
import ./clock { Time }
import ./runs { Run }
import ./timetable { Place, Trip }

// A bus going by one place. `run` is an index in the day's runs, and `call` one in its trip.
pub data Pass { run: Size, call: Size, time: Time, is_recorded: Bool }

// Buses that pass in the same second are in the order of the day's runs.
pub fn Pass.order(self) -> (Time, Size) { (@time, @run) }

// A bus passes its last stop too, but doesn't leave it.
pub fn Pass.is_departure(self, day: [Run]) -> Bool { @call < day[@run].trip.calls.size - 1 }

pub data Gap { leader: Pass, follower: Pass }

pub fn Gap.seconds(self) -> Int { @follower.time - @leader.time }
pub fn Gap.is_recorded(self) -> Bool { @leader.is_recorded and @follower.is_recorded }
pub fn Gap.stop(self, day: [Run]) -> Str { day[@leader.run].trip.calls[@leader.call].stop }

pub spec fn Gap.has_bus_of(self, run: Int, day: [Run]) -> Bool {
  bus = day.get(run)?.bus else return false
  day.get(@leader.run)?.bus == bus or day.get(@follower.run)?.bus == bus
}

pub fn pass_at(day: [Run], run: Size, call: Size) -> Pass? {
  require run < day.size, call < day[run].trip.calls.size
  claim never panics
  claim if result is some(pass) {
    pass.run == run and pass.call == call and pass.fits_records(day)
  }

  // A bus passes each stop from its first record to its last, and no other.
  claim (result is not none) == day[run].is_in_service_at(day[run].trip.passing_mark(call))

  stamp = try day[run].stamp(day[run].trip.passing_mark(call))
  Pass { run, call, time: stamp.time, is_recorded: stamp.is_recorded }
}

pub fn departure_from(day: [Run], run: Size, place: Place) -> Pass? {
  claim if result is some(pass) { pass.run == run and pass.leaves(place, day) }

  pass = try pass_at(day, run, try day[run].trip.call_at.get(place))
  if pass.is_departure(day) { pass } else { none }
}

// Whether a pass is called recorded just if its departure was, or at the last stop its arrival, and
// then has that time. An estimate doesn't put a punctual bus off its time.
pub spec fn Pass.fits_records(self, day: [Run]) -> Bool {
  run = day.get(@run) else return false
  if @call >= run.trip.calls.size { return false }

  recorded = run.recorded[if @call == run.trip.calls.size - 1 { 2 * @call } else { 2 * @call + 1 }]
  (if @is_recorded { recorded == @time } else { recorded is none })
    and if run.keeps_to_timetable() { @time == run.trip.due_to_pass(@call) }
}

// Whether this is how one of the day's buses went by that place.
pub spec fn Pass.is_at(self, place: Place, day: [Run]) -> Bool {
  @run < day.size
    and day[@run].trip.places.get(@call) == place
    and pass_at(day, @run, @call) == self
}

// And whether it went on from there.
pub spec fn Pass.leaves(self, place: Place, day: [Run]) -> Bool {
  day.get(@run) is some(run) and @call + 1 < run.trip.calls.size and @is_at(place, day)
}

pub spec fn Pass.is_at_stop(self, stop: Str, day: [Run]) -> Bool {
  day.get(@run) is some(run) and run.trip.calls.get(@call) is some(call) and call.stop == stop
}

// Whether two buses went by a place in this order, and none of the day's went by in between.
pub spec fn Gap.is_measured_at(self, place: Place, day: [Run]) -> Bool {
  @leader.is_at(place, day)
    and @follower.is_at(place, day)
    and @leader.time <= @follower.time
    and every other: Pass {
      if other.is_at(place, day) { not (@leader.time < other.time < @follower.time) }
    }
}

// Returns each place's gaps, in order of time.
pub fn measure(day: [Run]) -> Map<Place, List<Gap>> {
  claim every place, here in result {
    every gap in here { gap.is_measured_at(place, day) }
  }

  // Wherever two buses went by, each is in a gap, and the gaps run from one bus to the next.
  claim every place: Place {
    every pass: Pass {
      every other: Pass {
        if pass.is_at(place, day) and other.is_at(place, day) and pass != other {
          result.get(place) is some(here)
            and any gap in here { gap.leader == pass or gap.follower == pass }
        }
      }
    }
  }

  claim every _, here in result {
    every i in 1..here.size { here[i].leader == here[i - 1].follower }
  }

  var gaps = Map<Place, List<Gap>>()
  passes = passes_by_place(day)
  for place, here in passes { gaps[place] = between_successive(here) }
  prove every place, here in passes {
    gaps.get(place) is some(found)
      and if here.size > 1 {
        every pass in here {
          any gap in found { gap.leader == pass or gap.follower == pass }
        }
      }
  }

  gaps
}

pub fn passes_by_place(day: [Run]) -> Map<Place, List<Pass>> {
  claim every place, here in result {
    every pass in here { pass.is_at(place, day) }
  }

  claim every place: Place {
    every pass: Pass {
      if pass.is_at(place, day) { result.get(place) is some(here) and here.has(pass) }
    }
  }

  var passes = Map<Place, List<Pass>>()
  for index, run in day {
    for call, place in run.trip.places {
      invariant every where_at: Place {
        every pass: Pass {
          if pass.is_at(where_at, day)
              and (pass.run < index or (pass.run == index and pass.call < call)) {
            passes.get(where_at) is some(here) and here.has(pass)
          }
        }
      }

      if pass_at(day, index, call) is some(pass) { passes.get_or_insert(place, []).push(pass) }
    }
  }

  passes
}

fn between_successive(passes: [Pass]) -> List<Gap> {
  // The gaps run from bus to bus, and leave none out.
  claim result.size == max(passes.size - 1, 0)
  claim every i in 1..result.size { result[i].leader == result[i - 1].follower }
  claim every gap in result { passes.has(gap.leader) and passes.has(gap.follower) }
  claim if passes.size > 1 {
    every pass in passes {
      any gap in result { gap.leader == pass or gap.follower == pass }
    }
  }

  // The leader really passed first, and no other bus passed in between.
  claim every gap in result {
    gap.leader.time <= gap.follower.time
      and every pass in passes { not (gap.leader.time < pass.time < gap.follower.time) }
  }

  order = passes.sorted_by(pass => pass.time)
  List.filled_by(max(order.size - 1, 0), i => Gap { leader: order[i], follower: order[i + 1] })
}

// Whether the timetable has the same trip ahead, by over `margin`, wherever they could meet. Two
// trips of which that isn't so are scheduled to run together.
pub spec fn are_due_apart(a: Trip, b: Trip, margin: Int) -> Bool {
  is_due_ahead(a, b, margin) or is_due_ahead(b, a, margin)
}

spec fn is_due_ahead(a: Trip, b: Trip, margin: Int) -> Bool {
  every i in 0..a.calls.size {
    every j in 0..b.calls.size {
      if a.could_meet(i, b, j) {
        b.due_to_pass(j) - a.due_to_pass(i) > margin
          and if i > 0 and j > 0 { b.calls[j].arrival - a.calls[i].arrival > margin }
      }
    }
  }
}

// How long after `a` the timetable has `b` arrive at and pass each stop where they could meet.
fn timetabled_gaps(a: Trip, b: Trip) -> List<Int> {
  claim every gap in result {
    any i in 0..a.calls.size {
      any j in 0..b.calls.size {
        a.could_meet(i, b, j)
          and (gap == b.due_to_pass(j) - a.due_to_pass(i)
            or (i > 0 and j > 0 and gap == b.calls[j].arrival - a.calls[i].arrival))
      }
    }
  }

  claim every i in 0..a.calls.size {
    every j in 0..b.calls.size {
      if a.could_meet(i, b, j) {
        result.has(b.due_to_pass(j) - a.due_to_pass(i))
          and if i > 0 and j > 0 { result.has(b.calls[j].arrival - a.calls[i].arrival) }
      }
    }
  }

  calls = a.meeting_calls(b)
  arriving = calls.filter(((i, j)) => i > 0 and j > 0)
  calls.map(((i, j)) => b.due(b.passing_mark(j)) - a.due(a.passing_mark(i)))
    + arriving.map(((i, j)) => b.calls[j].arrival - a.calls[i].arrival)
}

// Returns the widest gap at which two buses count as bunched, or none if they never can. `near` is
// how many seconds apart buses may be and still be nose to tail.
pub fn collapse_limit(a: Run, b: Run, near: Size) -> Int? {
  claim if result is some(limit) { are_due_apart(a.trip, b.trip, max(near, 4 * limit - 1)) }

  prove every i in 0..a.trip.calls.size {
    every j in 0..b.trip.calls.size {
      b.trip.could_meet(j, a.trip, i) == a.trip.could_meet(i, b.trip, j)
    }
  }

  // A tracker that's signed on to two trips is still one bus.
  if a.bus == b.bus { return none }
  limit_for(timetabled_gaps(a.trip, b.trip), near)
}

fn limit_for(timetabled: [Int], near: Size) -> Int? {
  // There's a limit just when the timetable keeps the same bus ahead by more than `near`
  // throughout.
  claim (result is not none)
    == (timetabled.size > 0
      and (timetabled.all(gap => gap > near) or timetabled.all(gap => gap < -near)))

  // It's `near` or a quarter of the least timetabled gap, whichever is less.
  claim if result is some(limit) {
    0 <= limit <= near
      and (every gap in timetabled { 4 * limit <= gap.abs() })
      and (limit == near or any gap in timetabled { 4 * (limit + 1) > gap.abs() })
  }

  // Buses that keep to the timetable, or to half of the gap that it gives them, are never bunched.
  claim if result is some(limit) {
    every gap in timetabled { 2 * limit < gap.abs() }
  }

  closest = max(try timetabled.min(), -(try timetabled.max()))
  if closest > near { min(near, closest / 4) } else { none }
}

// A gap has to open well past its limit to end a bunch, or one that hovers would count many times.
pub fn has_opened(seconds: Int, limit: Int) -> Bool { seconds.abs() > 2 * limit }

pub type Closeness =
  | open
  | planned  // nose to tail, but meant to be
  | collapsed

// Whether two buses are nose to tail, and have lost three quarters of the least gap that the
// timetable gives them.
pub spec fn Gap.is_collapsed(self, day: [Run], near: Int) -> Bool {
  a = day.get(@leader.run) else return false
  b = day.get(@follower.run) else return false
  seconds = @follower.time - @leader.time
  a.bus != b.bus and seconds <= near and are_due_apart(a.trip, b.trip, max(near, 4 * seconds - 1))
}

// Whether this is a real gap of the day's, that has collapsed.
pub spec fn Gap.is_bunch(self, day: [Run], near: Int) -> Bool {
  opaque
  @is_collapsed(day, near) and any place: Place { @is_measured_at(place, day) }
}

// Whatever the thresholds are, a bunch needs a bus that was recorded off its time.
pub proof fn punctual_buses_never_bunch(gap: Gap, day: [Run], near: Size) {
  require gap.is_bunch(day, near)
  claim not (day[gap.leader.run].keeps_to_timetable()
    and day[gap.follower.run].keeps_to_timetable())
}

pub fn Gap.closeness(self, day: [Run], near: Size) -> Closeness {
  require @leader.run < day.size, @follower.run < day.size

  // Buses that the timetable brings together anywhere have no limit, so they're never bunched.
  claim (result is :collapsed)
    == (collapse_limit(day[@leader.run], day[@follower.run], near) is some(limit)
      and @seconds() <= limit)

  // The same, in the timetable's own terms.
  claim if day[@leader.run].trip.places.get(@leader.call) is some(place)
      and day[@follower.run].trip.places.get(@follower.call) == place {
    (result is :collapsed) == @is_collapsed(day, near)
  }

  if @seconds() > near { return :open }
  limit = collapse_limit(day[@leader.run], day[@follower.run], near) else return :planned
  if @seconds() <= limit { :collapsed } else { :open }
}
