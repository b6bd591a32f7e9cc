import ./fixtures { Bus, bus, runs_of }

// The remarks on the first episode, with each bus under its own name.
fn remarks_on(buses: [Bus]) -> List<Text> {
  day = runs_of(buses)
  finding = findings.investigate(day, 120)[0]
  members = finding.episode.gaps().flat_map(gap => [gap.leader.run, gap.follower.run])
  names = Map.of(members, run => (run, day[run].bus))
  collect(finding, names, day)
    .map((place, remarks) => "{place}: {remarks.keys().join("; ")}")
    .sorted()
}

test "drawing level isn't an overtake, and going on from there is" {
  expect remarks_on([bus("a", 0).waits_at(2, 600).waits_at(4, 30), bus("b", 10)])
    == ["2: ORIGIN a: long stop", "4: b passes a"]
}

test "an overtake that's only estimated says so" {
  a = bus("a", 0).starts_late(580).waits_at(3, 100)
  expect remarks_on([a.unseen_at(2, 3), bus("b", 10)])
    == ["0: ORIGIN a: late pullout", "2: b probably passes a"]
}

test "a turnaround is told from records that just stop" {
  turned = [
    bus("a", 0).starts_late(540).unseen_at(5, 7),
    bus("a", 45).inbound().unseen_at(0, 2).starts_late(-1800),
  ]
  expect remarks_on(turned + [bus("b", 10).unseen_at(0, 0).unseen_at(7, 7)]) == [
    "0: ORIGIN a: late pullout",
    "1: b is first recorded",
    "4: a turns early",
    "6: b is last recorded",
  ]
}
