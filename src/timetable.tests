import ./sheet { BadLine }

const header = "route,direction,trip,stop,arrival,departure\n"

fn refusal(text: Str) -> Text {
  _ = parse(text) catch BadLine(e) { return "{e.line}: {e.message}" }
  "accepted"
}

test "columns are found by name, and one time stands for both" {
  trips = parse("Stop, Trip ,route,departure,arrival,note\nMill,t1,7,7:00,,x\nPark,t1,7,,7:05,\n")
  expect trips["t1"].line == Line { route: "7", direction: "" }
  expect trips["t1"].calls == [
    Call { stop: "Mill", arrival: 25200, departure: 25200 },
    Call { stop: "Park", arrival: 25500, departure: 25500 },
  ]
}

test "a stop is a different place in each direction" {
  trips = parse(header + "7,in,a,Mill,7:00,\n7,in,b,Mill,7:10,\n7,out,c,Mill,7:00,\n")
  expect trips["a"].places == [0] and trips["b"].places == [0] and trips["c"].places == [1]
}

test "a trip that starts halfway round a loop ends where the others end" {
  whole = "7,,a,Hub,7:00,\n7,,a,Mill,7:05,\n7,,a,Park,7:10,\n7,,a,Hub,7:15,\n"
  trips = parse(header + whole + "7,,b,Park,7:20,\n7,,b,Hub,7:25,\n")
  expect trips["a"].places == [0, 1, 2, 3]
  expect trips["b"].places == [2, 3]
}

test "each lap of a loop has its own places" {
  trips = parse(header + "7,,a,Hub,7:00,\n7,,a,Mill,7:05,\n" + "7,,a,Hub,7:10,\n7,,a,Mill,7:15,\n")
  expect trips["a"].places == [0, 1, 2, 3]
}

type Stop = hub | mill | park | pier
type Stops = List<Stop> where 1 <= it.size <= 6
data Working { is_route_7: Bool, is_inbound: Bool, stops: Stops }
type Workings = List<Working> where it.size <= 5

fn Working.is_on_line_of(self, other: Working) -> Bool {
  @is_route_7 == other.is_route_7 and @is_inbound == other.is_inbound
}

test "trips share a place just where they serve the same stop of one line" (workings: Workings) {
  var text = copy header
  for name, working in workings {
    for stop in working.stops {
      text.add("{working.is_route_7},{working.is_inbound},{name},{stop.name},7:00,\n")
    }
  }

  trips = parse(text)
  for name, a in workings {
    for other_name, b in workings {
      shared = trips["{name}"].shared_calls(trips["{other_name}"])
      for i, stop in a.stops {
        is_served_twice = workings.any(working => {
          working.is_on_line_of(a) and working.stops.count(served => served == stop) > 1
        })

        for j, other_stop in b.stops {
          is_same_visit = a.stops.get(i + 1) == b.stops.get(j + 1) and a.lap(i) == b.lap(j)
          expect shared.has((i, j))
            == (a.is_on_line_of(b)
              and stop == other_stop
              and (not is_served_twice or is_same_visit))
        }
      }
    }
  }
}

// How often it had already gone from this call's stop to the same next one.
fn Working.lap(self, call: Int) -> Int {
  List
    .filled_by(call, i => i)
    .count(i => @stops[i] == @stops[call] and @stops.get(i + 1) == @stops.get(call + 1))
}

test "a faulty timetable is refused at its line" {
  expect refusal("route,trip,stop,arrival\n") == "1: there's no column named departure"
  expect refusal(header + "7,,a,,7:00,\n") == "2: the stop is blank"
  expect refusal(header + "7,,a,Mill,,\n") == "2: the stop has no time"
  expect refusal(header + "7,,a,Mill,7h,\n") == "2: the arrival \"7h\" isn't a time like 07:05:30"
  expect refusal(header + "7,,a,Mill,7:01,7:00\n") == "2: the departure is before the arrival"
  expect refusal(header + "7,,a,Mill,7:00,\n8,,a,Park,7:05,\n")
    == "3: trip a changes its route or direction"
  expect refusal(header + "7,,a,Mill,23:58,\n7,,a,Park,0:02,\n").starts_with("3: trip a goes back")
  expect refusal("route,trip,stop,arrival,departure,pullout\n7,a,Mill,7:00,,maybe\n")
    == "2: the pullout should be yes, no or blank"
  expect refusal(header + "7,,a\n").starts_with("2: ")
}
