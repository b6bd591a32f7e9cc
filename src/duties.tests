import random
import ./clock
import ./fixtures { Bus, bus, runs_from, runs_of }

test "a bus's first trip is a pullout, and so is one after a long break" {
  day = runs_of([bus("a", 0), bus("a", 40).inbound(), bus("a", 200), bus("b", 210)])
  expect day.map(run => run.is_pullout()) == [true, false, true, true]
  expect day[0].next == 1 and day[1].previous == 0 and day[1].next is none
}

test "a break of an hour is a layover, and a second more is a visit to the depot" {
  is_from_depot = each(false, true)
  back = bus("a", 95).inbound().starts_late(if is_from_depot { 1 } else { 0 })
  expect runs_of([bus("a", 0), back])[1].is_pullout() == is_from_depot
}

test "a stray record on another trip doesn't hide the trip that the bus came from" {
  stray = bus("a", 1).unseen_at(1, 7)
  day = runs_of([bus("a", 0), stray, bus("a", each(40, 70)).inbound()])
  expect day.map(run => run.is_pullout()) == [true, false, false]
  expect day[2].previous == 0 and day[0].next == 2
}

test "a timetable that marks its pullouts rules out the other trips" {
  trips = "route,trip,stop,arrival,departure,pullout\n7,a,P,,7:00,Yes\n7,a,Q,7:05,,\n"
    + "7,b,P,,7:10,\n7,b,Q,7:15,,\n"
  day = runs_from(trips, "a,1,P,,7:00\nb,2,P,,7:10\n")
  expect day.map(run => run.is_pullout()) == [true, false]
}

test "a bus that's back too soon to have finished its trip turned early" {
  back = bus("a", 40).inbound().unseen_at(0, 1).starts_late(-20 * 60)
  day = runs_of([bus("a", 0).unseen_at(6, 7), back])
  expect day[0].ends_at_turn and day[1].starts_at_turn

  // It arrived at S5 on one trip, and left S5 on the other.
  expect day[0].last_mark() == 10 and day[1].first_mark() == 5
}

test "a tracker that's silent round the terminal isn't a turnaround" {
  day = runs_of([bus("a", 0).unseen_at(6, 7), bus("a", 35).inbound().unseen_at(0, 1)])
  expect not day[0].ends_at_turn and not day[1].starts_at_turn
}

// What a bus really did between two trips. Its tracker may be silent on either side of the
// terminal.
type Handover = went_round | turned_early | went_to_depot

data Worked { trip: Bus, began: Handover, ended: Handover }

// One bus's day. The times between its trips are often at the edge of what each handover allows.
fn drawn_duty(name: Str, edit rng: random.Rng) -> List<Worked> {
  var duty = List<Worked>(), trip = bus(name, rng.below(3) * 5), began = Handover.went_to_depot
  for _ in 0..4 {
    ended = Handover.all[rng.below(3)]
    is_turn = ended is :turned_early
    last = if is_turn or rng.chance(0.6) { rng.between(9, 13) } else { 14 }
    first = if is_turn or rng.chance(0.6) { rng.between(2, 6) } else { 1 }
    skipped = (7 - last / 2 + first / 2) * 300
    is_partway = last < 14 and first > 1
    (least, most) = match ended {
      :turned_early => (0, skipped * 3 / 4 - 1)
      :went_round => (if is_partway { skipped * 3 / 4 } else { 0 }, 3600)
      :went_to_depot => (3601, 5000)
    }

    trip = trip.seen_until(last)
    away = [least, most, rng.between(least, most)][rng.below(3)]
    back = trip.trip_back().seen_from(first)
    var next = back.starts_late(trip.time_at(last) + away - back.time_at(first))

    // Its wait at the turn may be logged under both trips.
    if is_turn and last % 2 == 1 and rng.chance(0.5) {
      stood = away + rng.between(1, 300)
      trip = trip.loses(last, stood)
      next = next.loses(first / 2 * 2 + 1, stood - away)
    }

    duty.push(Worked { trip, began, ended })
    trip = next
    began = ended
  }

  duty + [Worked { trip, began, ended: :went_to_depot }]
}

// A bus that turns arrives on one trip, and leaves on the other.
fn Worked.marks_in_service(self) -> List<Int> {
  var marks = @trip.marks()
  if @began is :turned_early and marks[0] % 2 == 0 { marks.remove(0) }
  if @ended is :turned_early and marks[marks.size - 1] % 2 == 1 { _ = marks.pop() }
  marks
}

test "each bus is followed through the turnarounds and breaks that it really made" (seed: u32) {
  var rng = random.new(seed)
  duties = [drawn_duty("a", edit rng), drawn_duty("b", edit rng)]
  day = runs_of((duties[0] + duties[1]).map(worked => worked.trip))
  for duty in duties {
    indexes = duty.map(worked => {
      day.find_where(run => run.trip.name == worked.trip.trip()) else panic("it was recorded")
    })

    for position, worked in duty {
      run = day[indexes[position]]
      expect run.is_pullout() == (worked.began is :went_to_depot)
      expect run.previous
        == if worked.began is :went_to_depot { none } else { indexes[position - 1] }
      expect run.next == if worked.ended is :went_to_depot { none } else { indexes[position + 1] }
      expect run.starts_at_turn == (worked.began is :turned_early)
      expect run.ends_at_turn == (worked.ended is :turned_early)
      expect run.recorded.filter_map(time => time)
        == worked.marks_in_service().map(mark => worked.trip.time_at(mark))
    }
  }
}

test "records that overlap in time are no turnaround" {
  back = bus("a", 40).inbound().unseen_at(0, 1).starts_late(-25 * 60 - 1)
  day = runs_of([bus("a", 0).unseen_at(6, 7), back])
  expect day[1].previous == 0 and not day[0].ends_at_turn and not day[1].starts_at_turn
}

test "a turning bus's stand may be logged under both trips" {
  came = bus("a", 0).waits_at(5, 60).unseen_at(6, 7)
  back = bus("a", 40).inbound().unseen_at(0, 1).starts_late(-25 * 60).waits_at(2, 60)
  day = runs_of([came, back])
  expect day[0].ends_at_turn and day[1].starts_at_turn
  expect day[0].last_mark() == 10 and day[1].first_mark() == 5
}

test "a bus that's recorded on the terminal's stand didn't turn early, however quick it was" {
  is_seen_leaving = each(false, true)
  came = Bus {
    ..bus("a", 0).slow_to(7, -200),
    missing: if is_seen_leaving { [14] } else { [14, 15] },
  }

  back = Bus {
    ..bus("a", 35).inbound().starts_late(-200),
    missing: if is_seen_leaving { [0, 1] } else { [1] },
  }

  expect not runs_of([came, back])[1].starts_at_turn
}

// Between two trips, a bus stands at the end of one, is out of sight, and stands for the next.
test "a bus comes from the depot just when it was out of sight for over an hour" {
  (after, unseen, before) = (each(0, 1800, 4000), each(0, 3000, 3600, 3601), each(0, 1800, 4000))
  came = bus("a", 0).waits_at(7, after)
  back = bus("a", 35).inbound().starts_late(after + unseen).waits_at(0, before)
  expect runs_of([came, back])[1].is_pullout() == (unseen > 3600)
}

test "a pullout that's marked in the timetable may follow a long stand at the depot's own stop" {
  trips = "route,trip,stop,arrival,departure,pullout\n7,a,Q,,9:00,\n7,a,Gate,9:05,,\n"
    + "8,b,Gate,,15:00,yes\n8,b,Q,15:05,,\n"
  day = runs_from(trips, "a,1,Gate,9:05,\nb,1,Gate,9:05,15:09\n")
  expect day[1].is_pullout()
}

// Between two trips, a bus is recorded on the stands of up to three others, and of the two
// themselves. One record is often just an hour after the last, or a second more.
test "a bus is followed through whichever stands it's seen on, unless its pullout is marked" (
  seed: u32,
) {
  var rng = random.new(seed), time = 7 * 3600, longest = 0
  (has_worked, is_marked) = (rng.chance(0.8), rng.chance(0.2))
  var trips = "route,trip,stop,arrival,departure,pullout\n", rows = List<Text>()
  for name in ["first", "x", "y", "z", "last"] {
    trips.add("7,{name},P,,12:00,{if is_marked and name == "last" { "yes" } else { "" }}\n")
    trips.add("7,{name},Q,12:30,,\n")
    if name == "first" and has_worked { rows.push("first,1,Q,7:00,") }

    // Another bus's times are no help.
    if rng.chance(0.3) { rows.push("{name},2,P,{clock.show(time + 1800)},") }
    for (stop, is_arrival) in [("P", true), ("Q", false)] {
      if rng.chance(0.6) or (name, stop) is ("first", "P") | ("last", "Q") { continue }

      step = [600, 1500, 3600, 3600, 3601][rng.below(5)]
      time += step
      longest = max(longest, step)
      when = clock.show(time)
      rows.push("{name},1,{stop},{if is_arrival { "{when}," } else { ",{when}" }}")

      // However long it stands at either of the two trips' own terminals, it's in sight.
      if name == "first" { longest = 0 }
    }
  }

  step = [600, 3600, 3601][rng.below(3)]
  if not rows.any(row => row.starts_with("last,1")) { longest = max(longest, step) }
  rows.push("last,1,P,,{clock.show(time + step)}")
  rng.shuffle(edit rows)

  day = runs_from(trips, rows.join("\n"))
  last = day.first_where(run => run.trip.name == "last") else panic("it was recorded")
  is_in_sight = time + step <= 8 * 3600 or (longest <= 3600 and not is_marked)
  expect last.previous.map(run => day[run].trip.name[..])
    == if has_worked and is_in_sight { "first" } else { none }
}
