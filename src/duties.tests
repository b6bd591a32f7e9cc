import ./fixtures { bus, runs_from, runs_of }

test "a bus's first trip is a pullout, and so is one after a long break" {
  day = runs_of([bus("a", 0), bus("a", 40).inbound(), bus("a", 200), bus("b", 210)])
  expect day.map(run => run.is_pullout()) == [true, false, true, true]
  expect day[0].next == 1 and day[1].previous == 0 and day[1].next is none
}

test "a break of an hour is a layover, and a second more is a visit to the depot" {
  is_from_depot = each(false, true)
  back = bus("a", 95).inbound().starts_late(if is_from_depot { 1 } else { 0 })
  expect runs_of([bus("a", 0), back])[1].is_pullout() == is_from_depot
}

test "a stray record on another trip doesn't hide the trip that the bus came from" {
  stray = bus("a", 1).unseen_at(1, 7)
  day = runs_of([bus("a", 0), stray, bus("a", each(40, 70)).inbound()])
  expect day.map(run => run.is_pullout()) == [true, false, false]
  expect day[2].previous == 0 and day[0].next == 2
}

test "a timetable that marks its pullouts rules out the other trips" {
  trips = "route,trip,stop,arrival,departure,pullout\n7,a,P,,7:00,Yes\n7,a,Q,7:05,,\n"
    + "7,b,P,,7:10,\n7,b,Q,7:15,,\n"
  day = runs_from(trips, "trip,bus,stop,arrival,departure\na,1,P,,7:00\nb,2,P,,7:10\n")
  expect day.map(run => run.is_pullout()) == [true, false]
}

test "a bus that's back too soon to have finished its trip turned early" {
  back = bus("a", 40).inbound().unseen_at(0, 1).starts_late(-20 * 60)
  day = runs_of([bus("a", 0).unseen_at(6, 7), back])
  expect day[0].ends_at_turn and day[1].starts_at_turn

  // It arrived at S5 on one trip, and left S5 on the other.
  expect day[0].last_mark() == 10 and day[1].first_mark() == 5
}

test "a tracker that's silent round the terminal isn't a turnaround" {
  day = runs_of([bus("a", 0).unseen_at(6, 7), bus("a", 35).inbound().unseen_at(0, 1)])
  expect not day[0].ends_at_turn and not day[1].starts_at_turn
}
