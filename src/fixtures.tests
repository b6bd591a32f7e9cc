// Builds small mornings for the tests. Every trip serves S0 to S7, five minutes apart, outbound,
// or S7 to S0 inbound, and has no waiting in its timetable.
import random
import ./clock { Time }
import ./records
import ./runs { Run }
import ./timetable

pub const stop_count = 8

pub data Bus {
  name: Text,
  due: Int,  // seconds after 07:00 at which the trip is due to start
  is_inbound: Bool = false,
  delays: List<(Int, Int)> = [],  // seconds lost on the way to a mark, and carried from there on
  missing: List<Int> = [],        // marks that aren't recorded
}

pub fn bus(name: Str, minute: Int) -> Bus { Bus { name, due: minute * 60 } }

pub fn Bus.inbound(self) -> Bus { Bus { ..self, is_inbound: true } }
pub fn Bus.starts_late(self, seconds: Int) -> Bus { @loses(0, seconds) }
pub fn Bus.waits_at(self, call: Int, seconds: Int) -> Bus { @loses(2 * call + 1, seconds) }
pub fn Bus.slow_to(self, call: Int, seconds: Int) -> Bus { @loses(2 * call, seconds) }

pub fn Bus.loses(self, mark: Int, seconds: Int) -> Bus {
  Bus { ..self, delays: @delays + [(mark, seconds)] }
}

pub fn Bus.unseen_at(self, first_call: Int, last_call: Int) -> Bus {
  var missing = copy @missing
  for mark in 2 * first_call..2 * last_call + 2 { missing.push(mark) }
  Bus { ..self, missing }
}

pub fn Bus.due_at(self, mark: Int) -> Time { 7 * 3600 + @due + mark / 2 * 300 }

pub fn Bus.time_at(self, mark: Int) -> Time {
  @due_at(mark) + @delays.sum(((from, seconds)) => if from <= mark { seconds } else { 0 })
}

fn Bus.trip(self) -> Text { "{@name}{@due / 60}" }

fn Bus.stop(self, call: Int) -> Text { "S{if @is_inbound { stop_count - 1 - call } else { call }}" }

fn Bus.cell(self, mark: Int) -> Text {
  if @missing.has(mark) { "" } else { clock.show(@time_at(mark)) }
}

pub fn timetable_csv(buses: [Bus]) -> Text {
  var text = "route,direction,trip,stop,arrival,departure\n"
  for each in buses {
    direction = if each.is_inbound { "inbound" } else { "outbound" }
    for call in 0..stop_count {
      due = clock.show(each.due_at(2 * call))
      text.add("7,{direction},{each.trip()},{each.stop(call)},{due},{due}\n")
    }
  }

  text
}

pub fn records_csv(buses: [Bus]) -> Text {
  var text = "trip,bus,stop,arrival,departure\n"
  for each in buses {
    for call in 0..stop_count {
      times = "{each.cell(2 * call)},{each.cell(2 * call + 1)}"
      text.add("{each.trip()},{each.name},{each.stop(call)},{times}\n")
    }
  }

  text
}

pub fn runs_from(timetable_text: Str, records_text: Str) -> List<Run> {
  day = records.parse(records_text, timetable.parse(timetable_text))
  if not day.set_aside.is_empty() { panic("a fixture's records should all fit") }
  day.runs
}

pub fn runs_of(buses: [Bus]) -> List<Run> { runs_from(timetable_csv(buses), records_csv(buses)) }

// A morning on which up to six buses are disturbed in sizes that often make them meet.
pub fn busy_morning(seed: u32) -> List<Bus> {
  var rng = random.new(seed), buses = List<Bus>(), minute = 0
  for index in 0..rng.between(2, 6) {
    var next = bus("b{index}", minute)
    if rng.chance(0.5) { next = next.starts_late(rng.between(-4, 20) * 30) }
    for mark in 2..2 * stop_count {
      if rng.chance(0.2) { next = next.loses(mark, rng.between(0, 12) * 20) }
      if mark % 2 == 0 and rng.chance(0.15) { next = next.loses(mark, rng.between(-10, 0) * 20) }
    }

    if rng.chance(0.2) { next = next.unseen_at(0, rng.between(0, 2)) }
    if rng.chance(0.2) { next = next.unseen_at(rng.between(5, 7), 7) }
    buses.push(next)
    minute += [0, 2, 3, 4, 5, 6, 8, 10][rng.below(8)]
  }

  buses
}
