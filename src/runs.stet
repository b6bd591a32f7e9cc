// What each bus did on each of its trips.
import ./clock { Time }
import ./timetable { Mark, Trip }

// A run's times, by mark. They never go back, and those on the stand at either end are left out.
pub type Times = List<Time?>
  where it.size >= 2, it[0] is none, it[it.size - 1] is none, is_in_order(it)

fn is_in_order(times: [Time?]) -> Bool {
  claim result == never_go_back(times)

  var reached: Time? = none
  for done, time in times {
    invariant every i in 0..done {
      if times[i] is some(earlier) { reached is some(latest) and earlier <= latest }
    }

    known = time else continue
    if reached is some(latest) and known < latest { return false }
    reached = known
  }

  true
}

spec fn never_go_back(times: [Time?]) -> Bool {
  every j in 0..times.size {
    every i in 0..j {
      if times[i] is some(earlier) and times[j] is some(later) { earlier <= later }
    }
  }
}

// One bus working one trip. If a bus is replaced on the road, the trip has two runs.
pub data Run {
  trip: Frozen<Trip>,
  bus: Text,
  recorded: Times,         // not all none
  previous: Size? = none,  // the run that this bus came from, by its index in the day's runs
  next: Size? = none,
  starts_at_turn: Bool = false,  // the bus turned early, and joined this trip partway
  ends_at_turn: Bool = false,
} where recorded.size == 2 * trip.calls.size

pub spec fn Run.is_recorded_coming_in(self) -> Bool { @recorded[@recorded.size - 2] is not none }

pub fn Run.is_pullout(self) -> Bool { @previous is none and @trip.pullout is not :ruled_out }

pub fn Run.first_mark(self) -> Mark {
  @recorded.find_where(time => time is not none) else panic("a run has a recorded time")
}

pub fn Run.last_mark(self) -> Mark {
  @recorded.find_last_where(time => time is not none) else panic("a run has a recorded time")
}

// The times of a run's first and last records, for claims.
pub spec fn Run.start(self) -> Int {
  opaque

  claim every each in @recorded {
    if each is some(time) { result <= time }
  }

  mark = @recorded.find_where(time => time is not none) else return 0
  @recorded[mark] else 0
}

pub spec fn Run.end(self) -> Int {
  opaque

  claim every each in @recorded {
    if each is some(time) { time <= result }
  }

  mark = @recorded.find_last_where(time => time is not none) else return 0
  @recorded[mark] else 0
}

pub fn Run.first_time(self) -> Time {
  claim result == @start()

  @time(@first_mark())
}

pub fn Run.last_time(self) -> Time {
  claim result == @end()

  @time(@last_mark())
}

pub fn Run.last_delay(self) -> Int { @delay(@last_mark()) }
pub fn Run.starts_short(self) -> Bool { @first_mark() > timetable.start_mark }
pub fn Run.ends_short(self) -> Bool { @recorded[@trip.final_mark()] is none }

// How late the bus was recorded at a mark, for claims. It reads the records and the timetable
// itself, so that it shares no slip with the code.
pub spec fn Run.lateness(self, mark: Int) -> Int? {
  time = try try @recorded.get(mark)
  call = try @trip.calls.get(mark / 2)
  time - if mark % 2 == 1 { call.departure } else { call.arrival }
}

pub spec fn Run.is_in_service_at(self, mark: Int) -> Bool {
  (any i, time in @recorded { i <= mark and time is not none })
    and any i, time in @recorded { i >= mark and time is not none }
}

pub spec fn Run.keeps_to_timetable(self) -> Bool {
  every mark in 0..@recorded.size { (@lateness(mark) else 0) == 0 }
}

pub data Stamp { time: Time, is_recorded: Bool }

// Returns the recorded time, or an estimate if the bus was seen both before and after. Outside its
// records a bus may have been off the route, so there it has no time at all.
pub fn Run.stamp(self, mark: Mark) -> Stamp? {
  require mark < @recorded.size
  claim never panics

  // A recorded time is given as it is, and nothing else passes for one.
  claim if @recorded[mark] is some(time) { result == Stamp { time, is_recorded: true } }
  claim if result is some(stamp) and stamp.is_recorded { @recorded[mark] == stamp.time }

  // A bus that was on time at each record is on time between them.
  claim if @keeps_to_timetable() and result is some(stamp) { stamp.time == @trip.due(mark) }

  // Every stop between two records has a time, and no other does.
  claim (result is not none)
    == ((any i in 0..=mark { @recorded[i] is not none })
      and (any i in mark..@recorded.size { @recorded[i] is not none }))

  // An estimate lies between the records on either side of it.
  claim if result is some(stamp) and not stamp.is_recorded {
    every i in 0..mark {
      every j in mark + 1..@recorded.size {
        if @recorded[i] is some(from) and @recorded[j] is some(to) and is_blind(@recorded, i, j) {
          min(from, to) <= stamp.time <= max(from, to)
        }
      }
    }
  }

  if @recorded[mark] is some(time) { return Stamp { time, is_recorded: true } }

  before = try @recorded[..mark].find_last_where(time => time is not none)
  after = mark + try @recorded[mark..].find_where(time => time is not none)

  // The delay is shared out by running time, or evenly if the timetable allows none.
  part = @trip.due(mark) - @trip.due(before)
  whole = @trip.due(after) - @trip.due(before)
  time = if whole == 0 {
    interpolate(@time(before), @time(after), mark - before, after - before)
  } else {
    interpolate(@time(before), @time(after), part, whole)
  }

  Stamp { time, is_recorded: false }
}

spec fn is_blind(recorded: [Time?], from: Int, to: Int) -> Bool {
  every mark, time in recorded {
    if from < mark < to { time is none }
  }
}

fn interpolate(from: Time, to: Time, part: Int, whole: Int) -> Time {
  require 0 <= part <= whole, whole > 0
  claim min(from, to) <= result <= max(from, to)
  claim if to - from == whole { result == from + part }

  from + Int(i128(to - from) * part / whole)
}

// The time at a mark that's known to be recorded.
pub fn Run.time(self, mark: Mark) -> Time {
  require mark < @recorded.size, @recorded[mark] is not none

  @recorded[mark] else panic("the mark is recorded")
}

// How many seconds late the bus was at a mark that's known to be recorded.
pub fn Run.delay(self, mark: Mark) -> Int { @time(mark) - @trip.due(mark) }

pub fn Run.stop(self, mark: Mark) -> Str { @trip.calls[timetable.call_of(mark)].stop }
