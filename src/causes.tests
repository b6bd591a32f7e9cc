import ./fixtures { Bus, bus, runs_of }

// What cost the last bus more than a minute on its trip, in that role.
fn findings(buses: [Bus], role: Role) -> List<Cause> {
  day = runs_of(buses)
  run = day.size - 1
  legs(day, run, none, day[run].last_mark(), role, 60)
    .filter(leg => leg.seconds > 60)
    .map(leg => cause_of(leg, day))
}

test "a leader's delays are told apart" {
  expect findings([bus("a", 0).starts_late(90).waits_at(2, 90).slow_to(4, 90)], :leader)
    == [:late_pullout, :long_stop, :slow_run]
}

test "a follower is early only once it's ahead of its time" {
  expect findings([bus("a", 0).starts_late(-90).slow_to(3, -90)], :follower)
    == [:early_pullout, :early_follower]
  expect findings([bus("a", 0).starts_late(100).slow_to(2, -90).slow_to(3, -90)], :follower)
    == [:early_follower]

  day = runs_of([bus("a", 0).starts_late(300).slow_to(2, -200)])
  expect legs(day, 0, 3, 4, :follower, 60).map(leg => cause_of(leg, day)) == [:fast_follower]
}

test "a delay that was made good is forgotten" {
  expect findings([bus("a", 0).starts_late(200).slow_to(2, -200).waits_at(4, 90)], :leader)
    == [:long_stop]
}

test "a bus that came from another trip doesn't pull out" {
  back = bus("a", 40).inbound()
  expect findings([bus("a", 0), back.starts_late(300)], :leader) == [:late_start]
  expect findings([bus("a", 0).waits_at(3, 500), back.starts_late(300)], :leader) == [:late_inbound]
  expect findings([bus("a", 0), back.starts_late(-200)], :follower) == [:early_follower]
  expect findings([bus("a", 0).unseen_at(6, 7), back.unseen_at(0, 1).starts_late(-1200)], :follower)
    == [:early_turnaround]
}

test "a delay in a hole in the records has no cause" {
  expect findings([bus("a", 0).starts_late(300).unseen_at(0, 0)], :leader)
    == [:unknown(:unseen_pullout)]
  expect findings([bus("a", 0).waits_at(3, 300).unseen_at(3, 3)], :leader)
    == [:unknown(:lost_in_hole)]
  expect findings([Bus { ..bus("a", 0).waits_at(3, 300), missing: [6] }], :leader)
    == [:unknown(:lost_in_hole)]
  expect findings([Bus { ..bus("a", 0).waits_at(3, 300), missing: [7] }], :leader)
    == [:unknown(:lost_in_hole)]
}

test "each other hole has a doubt of its own" {
  expect findings([bus("a", 0).slow_to(3, -200).unseen_at(3, 3)], :follower)
    == [:unknown(:gained_in_hole)]

  (came, back) = (bus("a", 0), bus("a", 40).inbound().unseen_at(0, 0))
  expect findings([came, back.starts_late(200)], :leader) == [:unknown(:unseen_late_start)]
  expect findings([came, back.starts_late(-200)], :follower) == [:unknown(:unseen_early_start)]
}
