// Trip a runs straight, trip o goes out along a spur and back, and trip n runs past midnight.
const timetable_text = """
  route,trip,stop,arrival,departure
  7,a,Hub,,7:00
  7,a,Mill,,7:05
  7,a,Park,,7:10
  7,a,Pier,,7:15
  8,o,Hub,,7:00
  8,o,Mill,,7:05
  8,o,Park,,7:07
  8,o,Mill,,7:09
  8,o,Hub,,7:14
  9,n,Hub,,23:55
  9,n,Mill,,24:05
  """

fn read(rows: [Str]) -> Day {
  parse("trip,bus,stop,arrival,departure\n" + rows.join("\n"), timetable.parse(timetable_text))
}

// The first run's times, from its first departure to its last arrival.
fn Day.times(self) -> Text {
  recorded = @runs[0].recorded
  recorded[1..recorded.size - 1]
    .map(time => if time is some(known) { "{clock.show(known).first_bytes(5)}" } else { "-" })
    .join(" ")
}

fn Day.lines_set_aside(self) -> List<Int> { @set_aside.map(problem => problem.line) }

test "rows may come in any order, or twice" {
  day = read([
    "a,1,Pier,7:16,7:30", "a,1,Hub,6:50,7:01", "a,1,Mill,7:06,7:06", "a,1,Mill,7:06,7:06",
  ])
  expect day.times() == "07:01 07:06 07:06 - - 07:16" and day.set_aside.is_empty()
}

test "one wild time is set aside, and the rest are kept" {
  day = read(["a,1,Hub,,7:00", "a,1,Mill,,8:05", "a,1,Park,,7:10", "a,1,Pier,7:15,"])
  expect day.times() == "07:00 - - - 07:10 07:15" and day.lines_set_aside() == [3]
}

test "when either of two times could be the wrong one, neither is believed" {
  day = read(["a,1,Hub,,7:00", "a,1,Mill,,7:05", "a,1,Mill,,7:08", "a,1,Pier,7:15,"])
  expect day.times() == "07:00 - - - - 07:15" and day.lines_set_aside() == [3, 4]
}

test "a late bus on a loop isn't taken for an early one on its way back" {
  day = read(["o,1,Hub,,7:08", "o,1,Mill,7:13,7:13", "o,1,Park,7:15,7:15", "o,1,Hub,7:22,"])
  expect day.times() == "07:08 07:13 07:13 07:15 07:15 - - 07:22" and day.set_aside.is_empty()
}

test "a time that could be either visit is set aside" {
  day = read(["o,1,Hub,,7:00", "o,1,Mill,7:07,", "o,1,Hub,7:14,"])
  expect day.times() == "07:00 - - - - - - 07:14" and day.lines_set_aside() == [3]
}

test "a clock that wraps at midnight is understood" {
  expect read(["n,1,Hub,,23:56", "n,1,Mill,0:07,"]).times() == "23:56 24:07"
}

test "a replacement bus has a run of its own" {
  expect read(["a,2,Park,,7:30", "a,1,Hub,,7:00"]).runs.map(run => run.bus) == ["1", "2"]
}

test "an unknown trip or stop is set aside" {
  day = read(["z,1,Hub,,7:00", "a,1,Moon,,7:00"])
  expect day.runs.is_empty() and day.lines_set_aside() == [2, 3]
}

test "two days' records are refused" {
  text = "date,trip,bus,stop,arrival,departure\nMon,a,1,Hub,,7:00\nTue,a,2,Hub,,7:00\n"
  expect parse(text, timetable.parse(timetable_text)) fails BadLine { line: 3, .. }
}

test "a late bus on a loop keeps records that are in the same minute" {
  day = read([
    "o,1,Hub,,7:08", "o,1,Mill,7:13,7:13", "o,1,Park,7:13,7:13", "o,1,Mill,7:15,7:15",
    "o,1,Hub,7:22,",
  ])
  expect day.times() == "07:08 07:13 07:13 07:13 07:13 07:15 07:15 07:22"
    and day.set_aside.is_empty()
}

test "a time in the same minute as the end of a spur could be either visit" {
  day = read(["o,1,Hub,,7:00", "o,1,Mill,7:07,", "o,1,Park,7:07,", "o,1,Hub,7:14,"])
  expect day.times() == "07:00 - - 07:07 - - - 07:14" and day.lines_set_aside() == [3]
}
