import ./clock
import ./fixtures { Bus, bus, runs_of }

// Each sighting's episode number, time and count of buses.
fn outline(stop: Str, buses: [Bus]) -> List<Text> {
  day = runs_of(buses)
  at_stop(stop, findings.investigate(day, 120), day, 120, _ => true).sightings
    .map(each => "#{each.finding + 1} {clock.show(each.gap.follower.time)} x{each.bus_count}")
}

test "a sighting has the buses that were together at that stop, and the second one's time" {
  buses = [bus("a", 0).waits_at(2, 540), bus("b", 10), bus("c", 15).slow_to(5, -240)]
  expect outline("S1", buses).is_empty()
  expect outline("S4", buses) == ["#1 07:30:00 x2"]
  expect outline("S5", buses) == ["#1 07:35:00 x3"]
}

test "an estimated gap is sighted, but not one that has eased while its episode goes on" {
  late = bus("a", 0).waits_at(3, 540)
  expect outline("S4", [late, bus("b", 10).unseen_at(4, 4)]) == ["#1 07:30:00 x2"]
  expect outline("S4", [late.waits_at(6, 180), bus("b", 10).waits_at(4, 180)]).is_empty()
}

test "a planned string joins two collapsed gaps, but its other buses aren't counted" {
  string = [bus("p", 10), bus("q", 11), bus("r", 12)]
  (late, early) = (bus("a", 0).starts_late(540), bus("z", 20).starts_late(-420))
  expect outline("S3", string + [early]) == ["#1 07:28:00 x2"]
  expect outline("S3", string + [late, early]) == ["#1 07:25:00 x4"]
}

test "a bus that's recorded on two trips is counted once" {
  buses = [bus("a", 0).starts_late(540), bus("b", 10), bus("a", 20).starts_late(-540)]
  expect outline("S3", buses) == ["#1 07:25:00 x2"]
}

test "two bunches that merge further on are two sightings of one episode" {
  ahead = [bus("a", 0).starts_late(540), bus("b", 10)].map(each => each.waits_at(5, 1080))
  buses = ahead + [bus("c", 20).starts_late(540), bus("d", 30)]
  expect outline("S3", buses) == ["#1 07:25:00 x2", "#1 07:45:00 x2"]
  expect outline("S6", buses) == ["#1 07:58:00 x4"]
}

test "an episode keeps its number when it comes back, after another has passed" {
  (a, b) = (bus("a", 0).starts_late(540), bus("b", 10))
  others = [bus("c", 20).starts_late(540), bus("d", 30)]
  expect outline("S4", [a, b, a.trip_back().starts_late(540), b.trip_back()] + others)
    == ["#1 07:30:00 x2", "#2 07:50:00 x2", "#1 08:05:00 x2"]
}

test "sightings that tie are in the order that their episodes began" {
  outbound = [bus("a", 0).waits_at(3, 540), bus("b", 10)]
  day = runs_of(outbound + [bus("c", 5).inbound().starts_late(540), bus("d", 15).inbound()])
  expect at_stop("S4", findings.investigate(day, 120), day, 120, _ => true).sightings
      .map(each => "{day[each.gap.follower.run].bus} {clock.show(each.gap.follower.time)}")
    == ["d 07:30:00", "b 07:30:00"]
}

test "each visit on a loop is a sighting, however soon the buses come round" {
  var trips = "route,trip,stop,arrival,departure\n", seen = ""
  for call, stop in ["P", "Q", "P", "R"] {
    trips.add("7,a,{stop},7:{10 + call},\n7,b,{stop},7:{20 + call},\n")
    seen.add("a,1,{stop},,7:{19 + call}\nb,2,{stop},,7:{20 + call}\n")
  }

  day = fixtures.runs_from(trips, seen)
  shown = at_stop("P", findings.investigate(day, 120), day, 120, _ => true)
  expect shown.sightings.map(each => each.gap.leader.call) == [0, 2] and shown.found.size == 1
}
