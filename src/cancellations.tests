import ./fixtures

// Trips a, b and c run from P to Q, and have the records in `seen`.
fn listed(rows: Str, seen: Str = "") -> Listing {
  trips = timetable.parse(
    "route,trip,stop,arrival,departure\n7,a,P,,7:00\n7,a,Q,7:05,\n"
      + "7,b,P,,7:10\n7,b,Q,7:15,\n7,c,P,,7:20\n7,c,Q,7:25,\n"
  )
  day = fixtures.day_from(trips, seen)
  parse("trip,depot\n{rows}", trips, day.runs)
}

test "an answer is yes or no in any case, or blank, and a repeat is ignored" {
  listing = listed("c,YES\n,\na, No \nb,\nc,yes\nb, \n")
  expect listing.cancelled.keys() == ["c", "a", "b"] and listing.set_aside.is_empty()
  expect listing.cancelled.values() == [:at_fault, :not_at_fault, :unclear]
}

test "any other answer, a blank trip or a missing column refuses the file" {
  expect listed("a,no\nb,maybe\n") fails BadLine {
    line: 3,
    message: "the depot should be yes, no or blank",
  }

  expect listed(",yes\n") fails BadLine { line: 2, message: "the trip is blank" }
  expect parse("trip\na\n", Map(), []) fails BadLine {
    line: 1,
    message: "there's no column named depot",
  }
}

test "so do two different answers, even if one is blank or the trip is set aside" {
  rows = "a,yes\nb,no\na,{each("no", "")}\n"
  expect listed(rows, seen: each("", "a,1,P,,7:00\n")) fails BadLine {
    line: 4,
    message: "trip a has two different answers",
  }

  expect listed("z,\nz,no\n") fails BadLine { line: 3, .. }
}

test "a trip that's unknown, or has a time in service, is set aside once" {
  listing = listed("z,no\na,yes\nb,yes\nz,no\na,yes\n", seen: each("a,1,P,,7:00", "a,1,Q,7:05,"))
  expect listing.cancelled.keys() == ["b"]
  expect listing.set_aside == [
    BadLine { line: 2, message: "set aside: trip z isn't in the timetable" },
    BadLine { line: 3, message: "set aside: trip a was recorded in service" },
  ]
}

test "a time on the stand doesn't count, and nor does one that wasn't kept" {
  on_stand = "a,1,P,6:55,\na,1,Q,,7:09\n"
  out_of_order = "a,1,P,,7:09\na,1,Q,7:05,\n"
  listing = listed("a,yes\n", seen: each(on_stand, out_of_order, "a,1,P,,\n", "a,1,X,,7:00\n"))
  expect listing.cancelled.keys() == ["a"] and listing.set_aside.is_empty()
}
