import random
import ./fixtures { Bus, bus, busy_day, busy_morning, runs_of, stop_count }

// Each episode's collapsed gaps, as in "ab2 ab3" for a ahead of b at calls 2 and 3.
fn outline(buses: [Bus]) -> List<Text> {
  day = runs_of(buses)
  find(day, 120).map(episode => {
    episode.stretches.map(stretch => stretch.gaps.map(gap => label(day, gap)).join(" ")).join(" / ")
  })
}

fn label(day: [Run], gap: Gap) -> Text {
  "{day[gap.leader.run].bus}{day[gap.follower.run].bus}{gap.leader.call}"
}

test "a bunch over many stops is one episode, through an overtake" {
  expect outline([bus("a", 0).waits_at(4, 540).waits_at(6, 90), bus("b", 10)])
    == ["ab4 ab5 ba6 ba7"]
}

test "a gap that hovers round the limit is one episode, and one that opens ends it" {
  late = bus("a", 0).waits_at(3, 540)
  expect outline([late.waits_at(6, 180), bus("b", 10).waits_at(4, 180)]) == ["ab3 ab6 ab7"]
  expect outline([late.waits_at(6, 180), bus("b", 10).waits_at(4, 181)]) == ["ab3", "ab6 ab7"]
}

test "an estimate that puts the buses apart doesn't end an episode" {
  unseen = bus("b", 10).waits_at(6, 600).unseen_at(5, 6)
  expect outline([bus("a", 0).waits_at(4, 540).slow_to(7, 600), unseen]) == ["ab4 ab7"]
}

test "the bunch goes on when the middle bus leaves the route" {
  middle = bus("b", 10).waits_at(4, 570).unseen_at(6, 7)
  expect outline([bus("a", 0).waits_at(4, 1140), middle, bus("c", 20)])
    == ["ab4 bc4 ab5 bc5 ac6 ac7"]
}

test "a bus that drops from one bunch back to the next bus starts another" {
  expect outline([bus("a", 0).waits_at(5, 540), bus("b", 10).waits_at(6, 540), bus("c", 20)])
    == ["ab5", "bc6 bc7"]
}

test "a planned pair is no episode, and doesn't tie two others together or split one" {
  pair = [bus("p", 10), bus("q", 11)]
  expect outline(pair).is_empty()

  brief = bus("a", 0).starts_late(540).slow_to(1, -280)
  expect outline([brief, bus("z", 21).slow_to(6, -270).slow_to(7, -270)] + pair) == ["ap0", "qz7"]

  early = bus("z", 21).slow_to(6, -270).slow_to(7, -270)
  expect outline([bus("a", 0).slow_to(7, 540), early] + pair) == ["ap7 qz7"]
}

test "a bunch that goes round the terminal is one episode, unless the layover parts it" {
  outbound = [bus("a", 0).waits_at(6, 540), bus("b", 10)]
  back = bus("b", 50).inbound().waits_at(2, 400)
  expect outline(outbound + [bus("a", 40).inbound().starts_late(540), back])
    == ["ab6 ab7 / ab0 ab1"]
  expect outline(outbound + [bus("a", 40).inbound().waits_at(1, 540), back]) == ["ab6 ab7", "ab1"]
}

test "a bunch follows a replacement that starts further on, until the two are recorded apart" {
  (a, b) = (bus("a", 0).starts_late(540), bus("b", 10))
  spare = a.worked_by("s").seen_from(11)
  expect outline([a.seen_until(3), spare, b]) == ["ab0 ab1 sb5 sb6 sb7"]
  expect outline([a.seen_until(3), spare.starts_late(301), b.waits_at(6, 301)])
    == ["ab0 ab1", "sb6 sb7"]
}

test "where a bus and its replacement both leave a stop, the new one says if the bunch goes on" {
  (a, b) = (bus("a", 0).waits_at(4, 540), bus("b", 10))
  spare = a.worked_by("s").seen_from(11).starts_late(400)
  expect outline([a.seen_until(11), spare, b.waits_at(5, 400)]) == ["ab4 sb5 sb6 sb7"]
  expect outline([a.seen_until(11), spare, b.waits_at(6, 400)]) == ["ab4 ab5", "sb6 sb7"]
}

test "buses whose records on a trip overlap stay separate" {
  (a, b) = (bus("a", 0).waits_at(4, 540), bus("b", 10))
  a_second_sooner = a.worked_by("s").seen_from(11).starts_late(-1)
  expect outline([a.seen_until(10), a_second_sooner, b]) == ["ab4", "sb5 sb6 sb7"]

  a_stop_back = a.worked_by("s").seen_from(9).starts_late(300)
  expect outline([a.seen_until(10), a_stop_back, b.waits_at(5, 300)]) == ["ab4", "sb5 sb6 sb7"]
}

test "round the terminal, a bunch follows the replacement, and not the bus that it replaced" {
  (a, b) = (bus("a", 0).waits_at(5, 540), bus("b", 10))
  rest = [a.seen_until(12), a.worked_by("s").seen_from(13), b, b.trip_back().waits_at(1, 400)]
  back = a.trip_back().starts_late(540)
  expect outline(rest + [back.worked_by("s")]) == ["ab5 sb6 sb7 / sb0"]
  expect outline(rest + [back]) == ["ab5 sb6 sb7", "ab0"]
}

test "two buses that turn short together are still one bunch if a spare finishes a trip" {
  (a, b) = (bus("a", 0).waits_at(4, 540), bus("b", 10))
  back = [a, b].map(
    each => each.trip_back().seen_from(5).seen_until(7).starts_late(each.late_at(10) - 1440)
  )
  expect outline([a.seen_until(10), b.seen_until(10), a.worked_by("s").seen_from(11)] + back)
    == ["ab4 / ab2 ab3"]
}

test "two buses that swap their trips, or each move on to the next, are still one bunch" {
  (a, b) = (bus("a", 0).waits_at(4, 540), bus("b", 10))
  rest = [a.seen_until(10), b.seen_until(10), b.worked_by("a").seen_from(13)]
  taken = each(a, bus("c", 20).starts_late(-660))
  expect outline(rest + [taken.worked_by("b").seen_from(each(11, 13))]).size == 1
}

test "stray records that lead from a bus back to itself don't keep a bunch going for ever" {
  var trips = "route,trip,stop,arrival,departure\n", seen = ""
  for (n, minute) in [(1, 10), (2, 20)] {
    for trip in ["x", "y", "z"] {
      for call, stop in ["P", "Q", "R", "S"] {
        trips.add("{trip},{trip}{n},{stop},7:{minute + 10 * call},\n")
      }
    }

    // Bus s turns from x to z, and replaces a. While it waits it strays onto y, which a came from.
    seen.add("x{n},s{n},Q,7:00,\nz{n},s{n},R,7:01,7:{30 + 3 * n}\ny{n},s{n},Q,7:05,\n")
    seen.add("y{n},a{n},R,7:10,\nz{n},a{n},Q,,7:15\n")
  }

  expect find(fixtures.runs_from(trips, seen), 120).size == 1
}

// What keeps two buses from being compared on one of their trips.
type Break = unrecorded | other_route | two_other_routes | due_together

// Buses a and b run a minute apart for five trips, out and back or round a circle. Returns their
// trips, and a stray record or a break or both. If `do_part`, they're apart for the trip after
// that.
fn pair_with_break(edit rng: random.Rng, do_part: Bool) -> List<Bus> {
  (is_circle, cycle, late) = (rng.chance(0.5), rng.between(42, 45), [540, 660][rng.below(2)])
  var pairs = List.filled_by(5, trip => {
    both = [bus("a", trip * cycle).starts_late(late), bus("b", trip * cycle + 10)]
    both.map(each => Bus { ..each, is_inbound: not is_circle and trip % 2 == 1 })
  })

  (at, one, has_break) = (rng.between(1, 2), rng.below(2), rng.chance(0.6))
  after = if has_break { at + 1 } else { at }
  if do_part { pairs[after][1] = pairs[after][1].starts_late(400) }

  var others = List<Bus>()
  if not has_break or rng.chance(0.3) {
    (before, strayer) = (rng.between(at, after), rng.below(2))
    others = stray_between(pairs[before - 1][strayer], pairs[before][strayer], edit rng)

    // Where a trip is missing too, a stray record on its line would be taken for it.
    if has_break or rng.chance(0.3) {
      for edit each in others { each.route = "9" }
    }
  }

  // The trip after may be recorded only at its first stop.
  if others.is_empty() and rng.chance(0.3) {
    for edit each in pairs[after] { each = each.seen_until(1) }
  }

  if has_break {
    edit pair = pairs[at]
    match Break.all[rng.below(4)] {
      :unrecorded => pair[one] = pair[one].unseen()
      :other_route => pair[one].route = "8"
      :two_other_routes => for edit each in pair { each.route = each.name }
      :due_together => pair[1] = Bus { ..pair[1], due: pair[0].due + 60 }.starts_late(540)
    }
  }

  pairs.flat_map(pair => pair) + others
}

// One record by a bus between two of its trips, under a trip that bus c may go on to work.
fn stray_between(earlier: Bus, later: Bus, edit rng: random.Rng) -> List<Bus> {
  other = Bus { name: "c", due: later.due + 20 * 60, is_inbound: rng.chance(0.5) }
  mark = [1, 14, rng.between(1, 14)][rng.below(3)]
  time = rng.between(earlier.time_at(14), later.time_at(1))
  stray = other.worked_by(later.name).seen_from(mark).seen_until(mark)
  [stray.starts_late(time - stray.time_at(mark))] + if rng.chance(0.5) { [other] } else { [] }
}

test "across a stray record or a trip that isn't shared, only parting ends a bunch" (seed: u32) {
  var rng = random.new(seed)
  for _ in 0..10 {
    expect outline(pair_with_break(edit rng, do_part: false)).size == 1
    expect outline(pair_with_break(edit rng, do_part: true)).size == 2
  }
}

test "a gap that only a stray record closed is part of the bunch before it" {
  (a, b) = (bus("a", 0).starts_late(540), bus("b", 10))
  c = bus("c", 60).inbound()
  stray = c.worked_by("b").seen_until(1).starts_late(-750)
  expect outline([a, b, stray, c, a.trip_back().starts_late(540), b.trip_back().starts_late(400)])
    == ["ab0 ab1 ab2 ab3 ab4 ab5 ab6 ab7 / ba0"]
}

test "a trip with one record isn't taken for a stray when the other bus's next is unrecorded" {
  first = [bus("a", 0).starts_late(540).seen_from(12).seen_until(13), bus("b", 10)]
  next = bus("a", each(35, 40)).starts_late(540)
  expect outline(first[..] + [next, bus("a", 80).starts_late(540), bus("b", 90)]).size == 1
}

test "on a circle, trips that are together only in estimates aren't matched a lap apart" {
  first = [bus("a", 0).starts_late(540), bus("b", 10)]

  // Bus a is so slow that it's recorded for longer beside b's next trip than beside this one.
  slow = Bus { ..bus("a", 40).starts_late(540).slow_to(7, 1500), missing: [1, 3, 5] }
  later = [slow.seen_from(2), bus("b", 50).seen_until(5), bus("b", 85).starts_late(-900)]
  expect outline(first[..] + later).size == 1
}

// The rest is a slow model of NOTES.md's rules, which works from the buses and not from their runs.

data ModelPass { time: Int, is_recorded: Bool }

fn model_pass(each: Bus, stop: Int) -> ModelPass? {
  mark = if stop == stop_count - 1 { 2 * stop } else { 2 * stop + 1 }
  marks = each.marks()
  if marks.has(mark) {
    return ModelPass { time: each.time_at(mark), is_recorded: true }
  }

  before = try marks.last_where(other => other < mark)
  after = try marks.first_where(other => other > mark)
  share =
    (each.time_at(after) - each.time_at(before)) * (stop - before / 2) / (after / 2 - before / 2)
  ModelPass { time: each.time_at(before) + share, is_recorded: false }
}

fn model_limit(a: Bus, b: Bus) -> Int? {
  headway = (a.due - b.due).abs()
  if a.name == b.name or a.is_inbound != b.is_inbound or headway <= 120 { return none }
  min(120, headway / 4)
}

fn model_next(each: Bus, buses: [Bus]) -> Bus? {
  later = buses.filter(other => other.name == each.name and other.due > each.due)
  next = try later.min_by(other => other.due)
  if seconds_between(each, next) <= 3600 { next } else { none }
}

fn seconds_between(earlier: Bus, later: Bus) -> Int {
  later.time_at(later.first_mark()) - earlier.time_at(earlier.last_mark())
}

fn model_turns(each: Bus, buses: [Bus]) -> Bool {
  next = model_next(each, buses) else return false
  skipped = (stop_count - 1 - each.last_mark() / 2 + next.first_mark() / 2) * 300
  each.last_mark() < 14
    and next.first_mark() > 1
    and 0 <= 4 * seconds_between(each, next) < 3 * skipped
}

// A bus, and then each that took its trip over.
fn model_relay(each: Bus, buses: [Bus]) -> List<Bus> {
  candidates = buses.filter(other => {
    other.trip() == each.trip()
      and seconds_between(each, other) >= 0
      and other.first_mark() / 2 >= each.last_mark() / 2
      and other.last_mark() > each.last_mark()
  })

  next = candidates.min_by(
    other => (seconds_between(each, other), other.first_mark(), other.name[..])
  ) else return [each]
  [each] + model_relay(next, buses)
}

data ModelBunch { stop: Int, buses: List<Bus>, labels: List<Text> }

fn model_bunches(buses: [Bus], stop: Int) -> List<ModelBunch> {
  order = buses
    .filter_map(each => model_pass(each, stop).map(pass => (pass.time, each)))
    .sorted_by(((time, each)) => (time, each.due, each.trip(), each.name[..]))
  times = order.map(((time, _)) => time)
  passing = order.map(((_, each)) => each)
  positions = List.filled_by(order.size, i => i)

  // Each bunch's collapsed gaps, by the position of the bus that begins them.
  var groups = List<List<Int>>()
  for i in 0..order.size - 1 {
    limit = model_limit(passing[i], passing[i + 1]) else continue
    if times[i + 1] - times[i] > limit { continue }

    match groups.find_where(group => group.any(gap => are_near(gap + 1, i, times, passing))) {
      some(joined) => groups[joined].push(i)
      none => groups.push([i])
    }
  }

  // A bus is in the first bunch that it's near to.
  owners = positions.map(i => groups.first_where(group => {
    group.any(gap => are_near(i, gap, times, passing) or are_near(i, gap + 1, times, passing))
  }))

  groups.map(group => ModelBunch {
    stop,
    buses: positions.filter(i => owners[i] == group).map(i => passing[i]),
    labels: group.map(gap => "{passing[gap].trip()} {passing[gap + 1].trip()} {stop}"),
  })
}

// Whether the buses at two positions passed within two minutes, with no open gap between them.
fn are_near(i: Int, j: Int, times: [Int], passing: [Bus]) -> Bool {
  (times[i] - times[j]).abs() <= 120 and every k in min(i, j)..max(i, j) {
    times[k + 1] - times[k] <= (model_limit(passing[k], passing[k + 1]) else 120)
  }
}

// The bunches, by index, that the buses of two trips carry theirs on into from `stop`. Given no
// `buses`, it doesn't follow them round the terminal.
fn model_carried_on(a: [Bus], b: [Bus], stop: Int, all: [ModelBunch], buses: [Bus]) -> List<Int> {
  limit = model_limit(a[0], b[0]) else return []
  if stop == stop_count {
    var next_a = model_next(a[a.size - 1], buses) else return []
    var next_b = model_next(b[b.size - 1], buses) else return []

    // These buses go out and back, so if one's trip is unrecorded, its next is the other way.
    if next_a.is_inbound != next_b.is_inbound {
      edit unshared = if next_a.due < next_b.due { next_a } else { next_b }
      unshared = model_next(unshared, buses) else return []
    }

    return model_carried_on(model_relay(next_a, buses), model_relay(next_b, buses), 0, all, buses)
  }

  var here = List<Int>(), have_parted = false
  for (one, two) in a.flat_map(one => b.map(two => (one, two))) {
    pass = model_pass(one, stop) else continue
    other = model_pass(two, stop) else continue
    bunch = all.find_where(each => each.stop == stop and each.buses.has(one))
    other_bunch = all.find_where(each => each.stop == stop and each.buses.has(two))
    are_close =
      (pass.time - other.time).abs() <= 2 * limit or (bunch is not none and bunch == other_bunch)
    if are_close {
      here.append([bunch, other_bunch].filter_map(index => index.map(found => Int(found))))
    }

    have_parted = not are_close and pass.is_recorded and other.is_recorded
  }

  if have_parted { here } else { here + model_carried_on(a, b, stop + 1, all, buses) }
}

// The collapsed gaps of each episode, or if terminals part them, of each stretch.
fn model_groups(buses: [Bus], do_terminals_part: Bool) -> List<List<Text>> {
  var all = List<ModelBunch>()
  for is_inbound in [false, true] {
    for stop in 0..stop_count {
      all.append(model_bunches(buses.filter(each => each.is_inbound == is_inbound), stop))
    }
  }

  followed = if do_terminals_part { buses[..0] } else { buses }
  var group_of = List.filled_by(all.size, index => index)
  for index, bunch in all {
    for position, a in bunch.buses {
      for b in bunch.buses[..position] {
        (relay_a, relay_b) = (model_relay(a, buses), model_relay(b, buses))
        var carried = model_carried_on(relay_a, relay_b, bunch.stop, all, followed)
        if (model_turns(a, buses) and model_turns(b, buses))
            or relay_a.last()?.name == relay_b.last()?.name {
          carried.append(model_carried_on([a], [b], bunch.stop, all, followed))
        }

        for later in carried {
          group_of =
            group_of.map(group => if group == group_of[later] { group_of[index] } else { group })
        }
      }
    }
  }

  var groups = Map<Int, List<Text>>()
  for index, bunch in all {
    groups.get_or_insert(group_of[index], []).extend(bunch.labels)
  }

  groups.map((_, labels) => labels.sorted()).sorted()
}

fn model_labels(collapsed: [Gap], day: [Run]) -> List<Text> {
  collapsed
    .map(
      gap => "{day[gap.leader.run].trip.name} {day[gap.follower.run].trip.name} {gap.leader.call}"
    )
    .sorted()
}

fn expect_model_agrees(buses: [Bus]) {
  day = runs_of(buses)
  found = find(day, 120)
  expect found.map(episode => model_labels(episode.gaps(), day)).sorted()
    == model_groups(buses, do_terminals_part: false)

  stretches = found.flat_map(episode => episode.stretches)
  expect stretches.map(stretch => model_labels(stretch.gaps, day)).sorted()
    == model_groups(buses, do_terminals_part: true)
}

test "episodes agree with the model" (seed: u32) { expect_model_agrees(busy_morning(seed)) }

test "they agree through missed stops, terminals and turnarounds too" (seed: u32) {
  expect_model_agrees(busy_day(seed))
}

test "the drawn episodes often have estimates, terminals and turnarounds" {
  var estimated = 0, round_terminal = 0, turned = 0
  for seed in 0..100 {
    day = runs_of(busy_day(u32(seed)))
    for episode in find(day, 120) {
      if episode.gaps().any(gap => not gap.is_recorded()) { estimated += 1 }
      if episode.stretches.size > 1 { round_terminal += 1 }
      if episode.gaps().any(gap => day[gap.leader.run].starts_at_turn) { turned += 1 }
    }
  }

  expect estimated >= 50 and round_terminal >= 10 and turned >= 10
}

test "they agree when some buses go unrecorded for their second trip" (seed: u32) {
  var rng = random.new(seed), buses = busy_day(seed)
  buses.retain(each => not each.is_inbound or rng.chance(0.6))
  expect_model_agrees(buses)
}

test "on a very frequent route, they agree about who is caught in each bunch" (seed: u32) {
  buses = fixtures.frequent_morning(seed)
  expect_model_agrees(buses)

  day = runs_of(buses)
  for stop, here in gaps.measure(day) {
    expect bunches_among(here, day, 120).map(bunch => bunch.passes.map(pass => day[pass.run].bus))
      == model_bunches(buses, stop).map(bunch => bunch.buses.map(each => each.name))
  }
}

test "two delays half an hour apart never share an episode, however frequent the route" {
  headway = each(1, 2)
  buses = List.filled_by(40 / headway, index => bus("b{index}-", index * headway))
  var delayed = copy buses
  for index in [0, 30 / headway] { delayed[index] = buses[index].waits_at(each(0, 3, 6), 210) }
  expect outline(delayed).size == 2
}

test "they agree when buses are replaced on the road" (seed: u32) {
  expect_model_agrees(fixtures.day_with_spares(seed))
}

// Each episode's stretches, with their gaps named by trip and not by bus.
fn episodes_by_trip(buses: [Bus]) -> List<List<List<Text>>> {
  day = runs_of(buses)
  find(day, 120).map(episode => episode.stretches.map(stretch => model_labels(stretch.gaps, day)))
}

test "a spare that carries on a bus's work, to the second, changes no episode" (seed: u32) {
  var rng = random.new(seed), trips = busy_day(seed)
  before = episodes_by_trip(trips)
  for number in 0..8 {
    index = rng.below(trips.size)
    whole = copy trips[index]
    mark = rng.between(1, 13)
    if whole.missing.has(mark) or whole.missing.has(mark + 1) { continue }

    trips = fixtures.handed_over(trips, whole, "s{number}", wait: 0)
    trips[index] = whole.seen_until(mark)
    trips.push(whole.worked_by("s{number}").seen_from(mark + 1))
  }

  expect episodes_by_trip(trips) == before
}
