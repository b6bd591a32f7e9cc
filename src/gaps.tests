import ./fixtures { Bus, bus, runs_of }

// The gaps at one stop, such as "a 600 b open".
fn gaps_at(buses: [Bus], place: Place) -> List<Text> {
  day = runs_of(buses)
  measure(day)[place].map(gap => {
    between = "{day[gap.leader.run].bus} {gap.seconds()} {day[gap.follower.run].bus}"
    "{between} {gap.closeness(day, 120).name}"
  })
}

test "after an overtake, gaps follow the new order" {
  buses = [bus("a", 0).waits_at(2, 660), bus("b", 10), bus("c", 20)]
  expect gaps_at(buses, 1) == ["a 600 b open", "b 600 c open"]
  expect gaps_at(buses, 2) == ["b 60 a collapsed", "a 540 c open"]
}

test "a bus that missed a stop still counts there, and one that left the route doesn't" {
  buses = [bus("a", 0), bus("b", 10).unseen_at(2, 2).unseen_at(5, 7), bus("c", 20)]
  expect gaps_at(buses, 2) == ["a 600 b open", "b 600 c open"]
  expect gaps_at(buses, 5) == ["a 1200 c open"]
}

test "a gap collapses at two minutes, or a quarter of a short headway" {
  expect gaps_at([bus("a", 0).starts_late(3480), bus("b", 60)], 0) == ["a 120 b collapsed"]
  expect gaps_at([bus("a", 0).starts_late(3479), bus("b", 60)], 0) == ["a 121 b open"]
  expect gaps_at([bus("a", 0).starts_late(180), bus("b", 4)], 0) == ["a 60 b collapsed"]
  expect gaps_at([bus("a", 0).starts_late(179), bus("b", 4)], 0) == ["a 61 b open"]
}

test "buses that are scheduled together aren't bunched, even side by side" {
  expect gaps_at([bus("a", 0).starts_late(120), bus("b", 2)], 0) == ["a 0 b planned"]
}

test "a bus isn't bunched with itself" {
  expect gaps_at([bus("a", 0).starts_late(600), bus("a", 10)], 0) == ["a 0 a planned"]
}

test "a meeting or an overtake that's in the timetable lets a pair off at every stop" {
  expect limit_for([600, 360, 120], 120) is none
  expect limit_for([600, 200, -200], 120) is none
  expect limit_for([-600, -200], 120) == 50
}
