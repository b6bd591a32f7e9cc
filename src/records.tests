import random
import ./fixtures { day_from }

// Trip a runs straight, trip o goes out along a spur and back, and trip n runs past midnight.
const timetable_text = """
  route,trip,stop,arrival,departure
  7,a,Hub,,7:00
  7,a,Mill,,7:05
  7,a,Park,,7:10
  7,a,Pier,,7:15
  8,o,Hub,,7:00
  8,o,Mill,,7:05
  8,o,Park,,7:07
  8,o,Mill,,7:09
  8,o,Hub,,7:14
  9,n,Hub,,23:55
  9,n,Mill,,24:05
  """

fn read(rows: [Str]) -> Day { day_from(timetable.parse(timetable_text), rows.join("\n")) }

// The first run's times, from its first departure to its last arrival.
fn Day.times(self) -> Text {
  recorded = @runs[0].recorded
  recorded[1..recorded.size - 1]
    .map(time => if time is some(known) { "{clock.show(known).first_bytes(5)}" } else { "-" })
    .join(" ")
}

fn Day.lines_set_aside(self) -> List<Int> { @set_aside.map(problem => problem.line) }

test "rows may come in any order, or twice" {
  day = read([
    "a,1,Pier,7:16,7:30", "a,1,Hub,6:50,7:01", "a,1,Mill,7:06,7:06", "a,1,Mill,7:06,7:06",
  ])
  expect day.times() == "07:01 07:06 07:06 - - 07:16" and day.set_aside.is_empty()
}

test "one wild time is set aside, and the rest are kept" {
  day = read(["a,1,Hub,,7:00", "a,1,Mill,,8:05", "a,1,Park,,7:10", "a,1,Pier,7:15,"])
  expect day.times() == "07:00 - - - 07:10 07:15" and day.lines_set_aside() == [3]
}

test "when either of two times could be the wrong one, neither is believed" {
  day = read(["a,1,Hub,,7:00", "a,1,Mill,,7:05", "a,1,Mill,,7:08", "a,1,Pier,7:15,"])
  expect day.times() == "07:00 - - - - 07:15" and day.lines_set_aside() == [3, 4]
}

test "a late bus on a loop isn't taken for an early one on its way back" {
  day = read(["o,1,Hub,,7:08", "o,1,Mill,7:13,7:13", "o,1,Park,7:15,7:15", "o,1,Hub,7:22,"])
  expect day.times() == "07:08 07:13 07:13 07:15 07:15 - - 07:22" and day.set_aside.is_empty()
}

test "a time that could be either visit is set aside" {
  day = read(["o,1,Hub,,7:00", "o,1,Mill,7:07,", "o,1,Hub,7:14,"])
  expect day.times() == "07:00 - - - - - - 07:14" and day.lines_set_aside() == [3]
}

test "a clock that wraps at midnight is understood" {
  expect read(["n,1,Hub,,23:56", "n,1,Mill,0:07,"]).times() == "23:56 24:07"
}

test "a replacement bus has a run of its own" {
  expect read(["a,2,Park,,7:30", "a,1,Hub,,7:00"]).runs.map(run => run.bus) == ["1", "2"]
}

test "an unknown trip or stop is set aside" {
  day = read(["z,1,Hub,,7:00", "a,1,Moon,,7:00"])
  expect day.runs.is_empty() and day.lines_set_aside() == [2, 3]
}

test "two days' records are refused" {
  text = "date," + fixtures.records_csv("Mon,a,1,Hub,,7:00\nTue,a,2,Hub,,7:00\n")
  expect parse(text, timetable.parse(timetable_text)) fails BadLine { line: 3, .. }
}

test "a late bus on a loop keeps records that are in the same minute" {
  day = read([
    "o,1,Hub,,7:08", "o,1,Mill,7:13,7:13", "o,1,Park,7:13,7:13", "o,1,Mill,7:15,7:15",
    "o,1,Hub,7:22,",
  ])
  expect day.times() == "07:08 07:13 07:13 07:13 07:13 07:15 07:15 07:22"
    and day.set_aside.is_empty()
}

test "a time in the same minute as the end of a spur could be either visit" {
  day = read(["o,1,Hub,,7:00", "o,1,Mill,7:07,", "o,1,Park,7:07,", "o,1,Hub,7:14,"])
  expect day.times() == "07:00 - - 07:07 - - - 07:14" and day.lines_set_aside() == [3]
}

// A time that was recorded at a mark of a trip.
data Logged { mark: Int, minute: Int }

// Every way of giving each of these a mark of its own, of the same stop and kind, in order of time.
fn placements(logged: [Logged], stops: [Int]) -> List<List<Int>> {
  last = logged.last() else return [[]]
  var found = List<List<Int>>()
  for marks in placements(logged[..logged.size - 1], stops) {
    for call, stop in stops {
      mark = 2 * call + last.mark % 2
      is_in_order = every i, other in marks {
        other != mark and (mark - other) * (last.minute - logged[i].minute) >= 0
      }

      if stop == stops[last.mark / 2] and is_in_order { found.push(marks + [mark]) }
    }
  }

  found
}

test "a true record is kept, at its own visit, just when it could be no other" (seed: u32) {
  var rng = random.new(seed), logged = List<Logged>()
  var trips = "route,trip,stop,arrival,departure\n", rows = List<Text>()
  stops = List.filled_by(rng.between(3, 7), _ => rng.below(4))
  for call, stop in stops { trips.add("7,a,{stop},7:{10 + 2 * call},\n") }

  var minute = rng.between(10, 25)
  for mark in 1..2 * stops.size - 1 {
    minute += rng.below(2)
    row = "a,1,{stops[mark / 2]},{["7:{minute},", ",7:{minute}"][mark % 2]}"
    if rng.chance(0.15) or rows.has(row) { continue }

    rows.push(row)
    logged.push(Logged { mark, minute })
  }

  day = day_from(timetable.parse(trips), rows.join("\n"))
  ways = placements(logged, stops)
  for i, each in logged {
    is_sure = ways.all(marks => marks[i] == each.mark)
    expect day.lines_set_aside().has(i + 2) == not is_sure
    if is_sure {
      expect day.runs[0].recorded[each.mark] == 25200 + 60 * each.minute
    }
  }
}

// A shuttle is one trip for up to a minute short of 24 hours. Its delay changes once, halfway, and
// its tracker may wrap at midnight.
test "on any trip of under 24 hours, each time is kept on its own day and lap" (seed: u32) {
  var rng = random.new(seed), trips = "route,trip,stop,arrival,departure\n", rows = List<Text>()
  minutes = [1439, rng.between(1380, 1439), rng.between(700, 1439)][rng.below(3)]
  (lap, calls, start) = (rng.between(2, 4), rng.between(13, 70), rng.between(1, 23) * 3600)
  does_wrap = rng.chance(0.5)

  // Round the clock, and with no time past 24:00, a very late bus has the records of an early one.
  may_hide_day = minutes > 1320 and (does_wrap or start + minutes * 60 < 25 * 3600)
  most = if may_hide_day { 9 } else { 60 }
  early_delay = rng.between(-most, most) * 60
  late_delay = (early_delay + rng.between(-9, 9) * 60).clamp(-most * 60, most * 60) + 1

  var times = List<Int?>()
  for call in 0..calls {
    due = start + minutes * call / (calls - 1) * 60
    time = due + if call < calls / 2 { early_delay } else { late_delay }
    written = clock.show(if does_wrap { time % 86400 } else { time })
    trips.add("7,a,{call % lap},{clock.show(due)},\n")
    rows.push("a,1,{call % lap},{written},{written}")
    times.append([time, time])
  }

  rng.shuffle(edit rows)
  day = day_from(timetable.parse(trips), rows.join("\n"))
  expect day.set_aside.is_empty()
  expect day.runs[0].recorded[1..times.size - 1].map(time => time.map(known => Int(known)))
    == times[1..times.size - 1]
}

test "a long loop's clock may wrap in some of its rows, and not in others" {
  var trips = "route,trip,stop,arrival,departure\n", rows = ""
  wrapped = each(24..28)
  for hour in 10..28 {
    trips.add("7,a,{hour % 2},{hour}:00,\n")
    written = if hour == wrapped { hour - 24 } else { hour }
    rows.add("a,1,{hour % 2},{written}:05,{written}:05\n")
  }

  day = day_from(timetable.parse(trips), rows)
  expect day.set_aside.is_empty() and every mark in 1..35 { day.runs[0].delay(mark) == 300 }
}

test "a late bus's last time isn't taken for its first, though its clock wraps" {
  var trips = "route,trip,stop,arrival,departure\n", rows = ""
  for call in 0..47 {
    due = 7200 + 1422 * call / 46 * 60
    written = clock.show((due + if call < 23 { 300 } else { 541 }) % 86400)
    trips.add("7,a,{call % 2},{clock.show(due)},\n")
    rows.add("a,1,{call % 2},{written},{written}\n")
  }

  day = day_from(timetable.parse(trips), rows)
  expect day.set_aside.is_empty() and day.runs[0].delay(1) == 300 and day.runs[0].delay(92) == 541
}
