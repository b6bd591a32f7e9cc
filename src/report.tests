// Runs everything from the files to the report: on networks that no planner would draw, and on
// mornings whose delays are known.
import random
import ./cancellations
import ./chart
import ./cover_search
import ./covers { Service }
import ./fixtures { Bus, bus, runs_of }
import ./gaps
import ./timetable

data Files { timetable: Text, records: List<Text> }

// Trips wander among five stops, so they loop, skip and cross. Buses are shared between trips, and
// some records are missing, doubled or wild.
fn tangled(seed: u32) -> Files {
  var rng = random.new(seed), rows = List<Text>()
  var trips = "route,trip,stop,arrival,departure\n"
  step = [1, 30, 60][rng.below(3)]
  for trip in 0..rng.between(2, 9) {
    route = rng.below(5) / 4
    var due = 25200 + trip * 300 + rng.below(3) * 60, stop = rng.below(2)
    var seen = due + rng.between(-300, 600) / step * step, bus = rng.below(7)
    for _ in 0..rng.between(1, 7) {
      wait = if rng.chance(0.2) { rng.below(5) * 60 } else { 0 }
      trips.add("{route},{trip},{stop},{clock.show(due)},{clock.show(due + wait)}\n")
      stood = if rng.chance(0.3) { rng.below(400) / step * step } else { 0 }
      for _ in 0..[0, 1, 1, 1, 1, 1, 1, 2][rng.below(8)] {
        if rng.chance(0.03) { bus = rng.below(7) }
        rows.push("{trip},{bus},{stop},{cell(seen, edit rng)},{cell(seen + stood, edit rng)}")
      }

      due += wait + rng.below(4) * 60
      seen += stood + rng.below(240) / step * step
      stop = if rng.chance(0.8) { (stop + 1) % 5 } else { rng.below(5) }
    }
  }

  Files { timetable: trips, records: rows }
}

fn cell(time: Int, edit rng: random.Rng) -> Text {
  if rng.chance(0.1) {
    ""
  } else {
    clock.show(if rng.chance(0.02) { rng.below(99 * 3600) } else { time })
  }
}

fn files_of(buses: [Bus]) -> Files {
  Files {
    timetable: fixtures.timetable_csv(fixtures.timetable_rows(buses)),
    records: fixtures.record_rows(buses).lines().map(row => "{row}"),
  }
}

fn whole_report(files: Files, near: Size) -> Text {
  trips = timetable.parse(files.timetable)
  day = fixtures.day_from(trips, files.records.join("\n")).runs
  found = findings.investigate(day, near)

  // Every collapsed gap is in exactly one episode.
  measured = gaps.measure(day)
  collapsed =
    measured.values().flat_map(here => here.filter(gap => gap.closeness(day, near) is :collapsed))
  reported = found.flat_map(finding => finding.episode.gaps())
  expect reported.size == collapsed.size and Set.of(reported) == Set.of(collapsed)

  var text = summary(sightings.anywhere(found), day, 0, trips.size)
  for finding in found {
    text.add(account(1, finding, day) + chart.draw(finding, day, measured))
  }

  text
}

test "any day gets a report, and the order of its records doesn't matter" (seed: u32) {
  var rng = random.new(seed)
  for _ in 0..20 {
    var files = tangled(u32(rng.below(1 << 32)))
    near = [0, 30, 120, 120, 240][rng.below(5)]
    in_order = whole_report(files, near)
    rng.shuffle(edit files.records)
    expect whole_report(files, near) == in_order
  }
}

test "so does a day on which buses are replaced" (seed: u32) {
  var rng = random.new(seed), files = files_of(fixtures.day_with_spares(seed))
  in_order = whole_report(files, 120)
  rng.shuffle(edit files.records)
  expect whole_report(files, 120) == in_order
}

test "a damaged file is read or refused" (seed: u32, position: u16, byte: u8) {
  var files = tangled(seed)
  var text = files.timetable.into_bytes()
  text[Int(position) % text.size] = byte
  files.timetable = text.utf8_lossy()
  _ = whole_report(files, 120) catch problem {
    expect problem.line >= 1 and not problem.message.is_empty()
  }
}

// Lists most of the added trips and a few others, which mostly lose their records. Checks what must
// hold whatever the rule is, and returns how many cancellations the accounts name.
fn check_with_list(files: Files, edit rng: random.Rng) -> Int {
  trips = timetable.parse(files.timetable)
  var seen = copy files.records, answers = Map<Text, Text>()
  for name, _ in trips {
    if rng.chance(if name.starts_with("x") { 0.1 } else { 0.8 }) { continue }

    answers[name] = ["yes", "no", ""][rng.below(3)]
    if rng.chance(0.8) { seen.retain(row => not row.starts_with("{name},")) }
  }

  day = fixtures.day_from(trips, seen.join("\n")).runs
  rows = answers.map((name, answer) => "{name},{answer}\n").join("")
  service = Service(cancellations.parse("trip,depot\n{rows}", trips, day).cancelled, trips, day)
  measured = gaps.measure(day)
  var named = 0
  for plain in findings.investigate(day, 120) {
    finding = cover_search.with_covers(plain, service, 120)
    expect chart.draw(finding, day, measured) == chart.draw(plain, day, measured)

    text = account(1, finding, day)
    for name in trips.keys().filter(each => text.contains("after trip {each} was cancelled")) {
      expect answers.has(name) and day.all(run => run.trip.name != name)
      named += 1
    }

    for index, meeting in finding.meetings() {
      (before, after) =
        (depot.verdict_on(plain.meetings()[index]).answer, depot.verdict_on(meeting).answer)
      if after == before { continue }

      expect after != "no" and before != "yes"
      origin = headline(meeting, finding.episode, day)
      expect (after == "yes")
        == answers.any((name, answer) => answer == "yes" and origin.contains("trip {name} was"))
    }
  }

  named
}

// Gives some trips a copy that's due a little earlier, and has no records.
fn with_trips_ahead(files: Files, edit rng: random.Rng) -> Files {
  var more = copy files
  has_direction = files.timetable.starts_with("route,direction")
  for name, trip in timetable.parse(files.timetable) {
    if rng.chance(0.4) { continue }

    line = if has_direction { "{trip.line.route},{trip.line.direction}" } else { trip.line.route }
    lead = rng.between(3, 10) * 60
    for call in trip.calls {
      more.timetable.add("{line},x{name},{call.stop},,{clock.show(call.departure - lead)}\n")
    }
  }

  more
}

fn check_drawn_lists(seed: u32) -> Int {
  var rng = random.new(seed), named = 0
  long_stops = fixtures.busy_morning(seed)
    .map(each => Bus { ..each, delays: each.delays.filter(((mark, _)) => mark % 2 == 1) })
  for files in [tangled(seed), files_of(fixtures.day_with_spares(seed)), files_of(long_stops)] {
    named += check_with_list(with_trips_ahead(files, edit rng), edit rng)
  }

  named
}

test "a list names only trips that didn't run, and never clears the depot" (seed: u32) {
  _ = check_drawn_lists(seed)
}

test "the drawn lists often get a cancellation named" {
  var named = 0
  for seed in 0..300 { named += check_drawn_lists(u32(seed)) }
  expect named >= 30
}

// The summary and the account of a morning that has one episode.
fn only_episode(buses: [Bus]) -> Text {
  day = runs_of(buses)
  found = findings.investigate(day, 120)
  expect found.size == 1
  summary(sightings.anywhere(found), day, 0, 0) + account(1, found[0], day)
}

fn expect_answer(text: Str, is_depot: Bool, origin: Str) {
  expect text.contains(
    if is_depot { "The depot started 1.\n" } else { "The depot started none.\n" }
  )
  expect text.contains("  {if is_depot { "yes" } else { "no " }}     {origin}\n")
  expect text.contains("  Origin    {origin}\n")
  expect text.ends_with("  Depot?    {if is_depot { "yes" } else { "no" }}\n")
}

// What to call the time that a bus lost on the way to a mark, on its first trip.
fn planted(trip: Bus, mark: Int) -> Text {
  stop = trip.stop(mark / 2)
  if mark == 1 { return "late pullout at {stop}" }
  if mark % 2 == 1 {
    "long stop at {stop}"
  } else {
    "slow running between {trip.stop(mark / 2 - 1)} and {stop}"
  }
}

test "on the trip that bunches, the first delay is blamed, and a larger one is named" (seed: u32) {
  var rng = random.new(seed)
  first = if rng.chance(0.3) { 1 } else { rng.between(2, 13) }
  second = rng.between(first + 1, 14)
  lost = [61, 270, rng.between(61, 479)][rng.below(3)]
  a = bus("a", 0).loses(first, lost).loses(second, 540 - lost)

  text = only_episode([a, bus("b", 10)])
  expect_answer(text, is_depot: first == 1, origin: planted(a, first))
  expect text.contains("More was lost later: {planted(a, second)}.") == (lost < 270)
}

// A delay as the report words it, and the depot's answer if a bunch goes back to it.
data ModelDelay { headline: Text, answer: Text = "no" }

// The delay behind a bus's lateness at the end of these trips, by NOTES.md's rules.
fn model_inherited(trips: [Bus]) -> ModelDelay? {
  trip = try trips.last()
  marks = trip.marks()
  made_good = marks.last_where(mark => trip.late_at(mark) <= 60) else 0
  losses = marks
    .filter(mark => mark > made_good)
    .map(
      mark => (
        trip.late_at(mark) - if mark == marks[0] { 0 } else { trip.late_at(mark - 1) },
        -mark,
      )
    )
  (lost, at) = try losses.max()
  if lost <= 60 { return none }
  if -at > marks[0] { return ModelDelay { headline: planted(trip, -at) } }
  if trips.size == 1 {
    return ModelDelay { headline: planted(trip, 1), answer: "yes" }
  }

  earlier = trips[..trips.size - 1]
  if is_held_up(trip, earlier[earlier.size - 1]) {
    model_inherited(earlier)
  } else {
    model_start(trip, earlier)
  }
}

// Why a bus was late at its first record of a trip, when it had worked the `earlier` ones.
fn model_start(trip: Bus, earlier: [Bus]) -> ModelDelay {
  came = earlier[earlier.size - 1]
  stop = trip.stop(trip.first_mark() / 2)
  traced = model_inherited(earlier)?.answer else "no"
  if trip.first_mark() == 1 {
    if not is_held_up(trip, came) { return ModelDelay { headline: "late start at {stop}" } }
    return ModelDelay { headline: "late from its last trip at {stop}", answer: traced }
  }

  turn = "early turnaround at {stop}"
  if is_held_up(trip, came) { return ModelDelay { headline: turn, answer: traced } }

  was_held_there = came.stop(came.last_mark() / 2) == stop
  ModelDelay {
    headline: turn,
    answer: if was_held_there or traced == "no" { "no" } else { "can't tell" },
  }
}

fn is_held_up(trip: Bus, earlier: Bus) -> Bool {
  first = trip.first_mark()
  2 * (earlier.time_at(earlier.last_mark()) - trip.due_at(first)) >= trip.late_at(first)
}

// Bus a loses and makes up time on up to three trips, and leaves on its next just ahead of bus b.
test "through earlier trips, the largest delay that wasn't made good is blamed" (seed: u32) {
  var rng = random.new(seed), trips = List<Bus>()
  var trip = bus("a", 0).starts_late([0, 300, 600, 1200][rng.below(4)])
  for _ in 0..rng.between(1, 3) {
    for _ in 0..rng.below(4) {
      trip = trip.loses(rng.between(2, 14), rng.between(1, 10) * 60)
    }

    for call in 1..8 {
      if rng.chance(0.15) { trip = trip.slow_to(call, -rng.between(1, 4) * 60) }
    }

    trips.push(trip)
    back = trip.trip_back()
    trip =
      back.starts_late(max(trip.time_at(14) - back.due_at(1), 0) + [0, 0, 0, 300][rng.below(4)])
  }

  last = trip.starts_late(max(180 - trip.late_at(1), 0))
  b = Bus { name: "b", due: last.due + last.late_at(1) + 30, is_inbound: last.is_inbound }
  text = only_episode(trips + [last, b])

  is_inherited = is_held_up(last, trips[trips.size - 1])
  behind = if is_inherited { model_inherited(trips)?.headline } else { none }
  origin = "{if is_inherited { "late from its last trip" } else { "late start" }} at {last.stop(0)}"
  expect_answer(text, is_depot: behind == "late pullout at S0", origin)
  expect if behind is some(delay) {
    text.contains("Behind that: {delay}.")
  } else {
    not text.contains("Behind that")
  }
}

// Two to four trips of one bus, which is often very late. It mostly turns short, and is next
// recorded at the same stop or the one after. It's three minutes late or more on the last trip.
fn duty_with_turns(edit rng: random.Rng) -> List<Bus> {
  loop {
    var trips = List<Bus>(), trip = bus("a", 0).starts_late(rng.below(14) * 300)
    for _ in 0..rng.between(1, 3) {
      for _ in 0..[0, 0, 0, 1, 2][rng.below(5)] {
        trip = trip.loses(rng.between(8, 10), rng.between(1, 25) * 60)
      }

      if rng.chance(0.2) { trip = trip.slow_to(5, -rng.between(1, 4) * 60) }

      var back = trip.trip_back()
      if rng.chance(0.7) {
        call = rng.between(5, 6)
        trip = trip.seen_until(2 * call)
        back = back.seen_from(2 * (7 - call + rng.below(2)) + 1)
      }

      // Where it can, it's often on the old trip for just half of its delay, or a second less.
      overrun = trip.time_at(trip.last_mark()) - back.due_at(back.first_mark())
      is_borderline = 0 <= overrun <= 420 and rng.chance(0.7)
      away = if is_borderline { overrun + rng.below(2) } else { [0, 60, 420, 420][rng.below(4)] }
      trips.push(trip)
      trip = back.starts_late(overrun + away)
    }

    // A very late bus is always late from its old trip, so fewer of those are kept.
    if trip.late_at(1) >= 180 and (trip.late_at(1) <= 900 or rng.chance(0.2)) {
      return trips + [trip]
    }
  }
}

test "lateness is traced through a turn just as far as the records show it" (seed: u32) {
  var rng = random.new(seed)
  for _ in 0..5 {
    duty = duty_with_turns(edit rng)
    (earlier, last) = (duty[..duty.size - 1], duty[duty.size - 1])
    b = Bus { name: "b", due: last.due + last.late_at(1) + 30, is_inbound: last.is_inbound }
    text = only_episode(duty + [b.seen_from(last.first_mark())])

    origin = model_start(last, earlier)
    expect text.contains("  Origin    {origin.headline}\n")
    expect text.ends_with("  Depot?    {origin.answer}\n")
    expect if is_held_up(last, earlier[earlier.size - 1])
        and model_inherited(earlier) is some(delay) {
      text.contains("Behind that: {delay.headline}.")
    } else {
      not text.contains("Behind that")
    }

    // Whatever the rule, the depot isn't blamed for a bus that got back to within a minute.
    if text.ends_with("yes\n") {
      expect duty.all(trip => trip.marks().all(mark => trip.late_at(mark) > 60))
    }
  }
}

test "the drawn turns often get each answer" {
  var rng = random.new(0), answers = Map<Text, Int>()
  for _ in 0..500 {
    duty = duty_with_turns(edit rng)
    origin = model_start(duty[duty.size - 1], duty[..duty.size - 1])
    if origin.headline.starts_with("early turnaround") { answers.increment(origin.answer) }
  }

  for answer in ["yes", "no", "can't tell"] { expect answers[answer] >= 20 }
}

test "the account gives the gap as it was recorded, and not as it was due" {
  text = only_episode([bus("a", 0).starts_late(30).waits_at(3, 510), bus("b", 10)])
  expect text.contains("The gap went from 9m30s to 1m00s.")
}

test "nor as it might have been in a hole" {
  a = bus("a", 0).slow_to(2, 30).waits_at(3, 480).slow_to(4, 30)
  expect only_episode([a, bus("b", 10).unseen_at(2, 4)]).contains("went from 10m00s to 1m00s.")
}

test "two pullouts in one bunch are one plain yes" {
  text = only_episode([bus("a", 0).starts_late(540), bus("b", 10), bus("c", 20).starts_late(-540)])
  expect_answer(text, is_depot: true, origin: "late pullout at S0")
}

test "a bunch that's recorded on its next trip wasn't seen only in estimates" {
  a = bus("a", 0).starts_late(440).slow_to(6, 100).unseen_at(5, 5)
  b = bus("b", 10).slow_to(7, 100).unseen_at(6, 6)
  expect only_episode([a, b]).contains("cause not established (seen only in estimated times)")
  expect only_episode([a, b, a.trip_back().starts_late(540), b.trip_back()])
    .contains("cause not established (first seen in estimated times)")
}

test "an episode is said to be seen only in estimates just when it was" (seed: u32) {
  var rng = random.new(seed)
  for _ in 0..10 {
    day = runs_of(fixtures.busy_day(u32(rng.below(1 << 32))))
    for finding in findings.investigate(day, 120) {
      is_estimated = finding.episode.gaps().all(gap => not gap.is_recorded())
      expect summary(sightings.anywhere([finding]), day, 0, 0).contains("seen only in")
        == is_estimated
      expect account(1, finding, day).contains("seen only in") == is_estimated
    }
  }
}

// A slow model of a row at one stop. `episode` is an index in the day's findings.
data ModelRow { episode: Int, collapsed: List<Gap> }

fn model_rows(stop: Str, found: [Finding], day: [Run], near: Size) -> List<ModelRow> {
  by_place = gaps.measure(day).values()
  var rows = List<ModelRow>()
  for episode, finding in found {
    for gap in finding.episode.gaps() {
      if day[gap.follower.run].trip.calls[gap.follower.call].stop != stop { continue }

      here = by_place.first_where(each => each.has(gap)) else panic("the gap was measured")
      collapsed = model_bunch(gap, here, day, near)
      if collapsed[0] == gap { rows.push(ModelRow { episode, collapsed }) }
    }
  }

  rows.sorted_by(row => (row.collapsed[0].follower.time, row.episode))
}

// The collapsed gaps that went by with this one, of those at its place.
fn model_bunch(gap: Gap, here: [Gap], day: [Run], near: Size) -> List<Gap> {
  var bunch = List<Gap>(), has_opened = false
  for next in here {
    closeness = next.closeness(day, near)
    if closeness is :open { has_opened = true }
    if closeness is not :collapsed { continue }

    if has_opened or (bunch.last() is some(last) and next.leader.time - last.follower.time > near) {
      if bunch.has(gap) { break }
      bunch.clear()
    }

    bunch.push(next)
    has_opened = false
  }

  bunch
}

// The rows of a summary's list, with one space between words.
fn listed_rows(text: Str) -> List<Text> {
  if text.starts_with("No bunching") { return [] }
  text.lines()[4..].map(line => line.words().list().join(" "))
}

// Compares a stop's summary with the model's rows, and with what's said of their episodes when no
// stop is chosen. Returns whether any episode has several rows.
fn check_stop(stop: Str, day: [Run], near: Size) -> Bool {
  found = findings.investigate(day, near)
  whole = listed_rows(summary(sightings.anywhere(found), day, 0, 0))
  var numbers = Map<Int, Int>(), expected = List<Text>()
  for row in model_rows(stop, found, day, near) {
    number = numbers.get_or_insert(row.episode, numbers.size + 1)
    passes = Set.of(row.collapsed.flat_map(gap => [gap.leader, gap.follower])).keys()
    second = passes.sorted_by(pass => pass.time)[1]
    route = day[second.run].trip.line.title()
    buses = Set.of(passes.map(pass => day[pass.run].bus)).size
    words = whole[row.episode].words().list()
    bunched = words.find_where(word => word.contains(":")) else panic("a row has a time")
    rest = words[bunched + 2..].join(" ")
    expected.push("{number} {route} {clock.show(second.time)} {buses} {rest}")
  }

  shown = sightings.at_stop(stop, found, day, near, _ => true)
  text = summary(shown, day, 0, 0)
  expect listed_rows(text) == expected

  each_once = numbers.keys().map(episode => found[episode])
  expect shown.found == each_once
  expect text.replace(" at {stop} (", " (").lines().first_items(2)
    == summary(sightings.anywhere(each_once), day, 0, 0).lines().first_items(2)
  expected.size > each_once.size
}

fn check_drawn_stops(seed: u32) -> Int {
  var rng = random.new(seed), repeated = 0
  drawn = [fixtures.day_with_spares(seed), fixtures.frequent_morning(seed)]
  for files in drawn.map(buses => files_of(buses)) + [tangled(seed)] {
    trips = timetable.parse(files.timetable)
    day = fixtures.day_from(trips, files.records.join("\n")).runs
    near = [30, 120, 120, 240][rng.below(4)]
    for stop in Set.of(trips.values().flat_map(trip => trip.calls.map(call => call.stop))) {
      if check_stop(stop, day, near) { repeated += 1 }
    }
  }

  repeated
}

test "each stop lists the model's rows, and says the same of their episodes" (seed: u32) {
  _ = check_drawn_stops(seed)
}

test "the drawn episodes often pass a stop more than once" {
  var repeated = 0
  for seed in 0..150 { repeated += check_drawn_stops(u32(seed)) }
  expect repeated >= 20
}
