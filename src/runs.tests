import ./fixtures { bus, runs_from, runs_of }

fn Run.shown(self, mark: Mark) -> Text {
  stamp = @stamp(mark) else return "-"
  "{if stamp.is_recorded { "" } else { "~" }}{clock.show(stamp.time)}"
}

test "missed stops share the delay between the records around them" {
  run = runs_of([bus("a", 0).slow_to(3, 180).unseen_at(2, 3)])[0]
  expect [3, 5, 7, 8].map(mark => run.shown(mark))
    == ["07:05:00", "~07:11:00", "~07:17:00", "07:23:00"]
}

test "a bus has no time before its first record or after its last" {
  run = runs_of([bus("a", 0).unseen_at(0, 1).unseen_at(6, 7)])[0]
  expect [3, 4, 11, 12].map(mark => run.shown(mark)) == ["-", "07:10:00", "07:25:00", "-"]
}

test "an estimate follows the timetable's running times and waits" {
  trip = "route,trip,stop,arrival,departure\n7,a,P,,7:00\n7,a,Q,7:01,7:04\n7,a,R,7:10,\n"
  run = runs_from(trip, "a,1,P,,7:00\na,1,R,7:20,\n")[0]
  expect run.shown(2) == "~07:02:00" and run.shown(3) == "~07:08:00"
}

test "stops that are due in the same minute are spread evenly" {
  trip = "route,trip,stop,arrival,departure\n7,a,P,,7:00\n7,a,Q,,7:00\n7,a,R,7:00,\n"
  run = runs_from(trip, "a,1,P,,7:00\na,1,R,7:03,\n")[0]
  expect run.shown(2) == "~07:01:00" and run.shown(3) == "~07:02:00"
}
