import ./fixtures { Bus, bus, busy_day, busy_morning, runs_of, stop_count }

// Each episode's collapsed gaps, as in "ab2 ab3" for a ahead of b at calls 2 and 3.
fn outline(buses: [Bus]) -> List<Text> {
  day = runs_of(buses)
  find(day, 120).map(episode => {
    episode.stretches.map(stretch => stretch.gaps.map(gap => label(day, gap)).join(" ")).join(" / ")
  })
}

fn label(day: [Run], gap: Gap) -> Text {
  "{day[gap.leader.run].bus}{day[gap.follower.run].bus}{gap.leader.call}"
}

test "a bunch over many stops is one episode, through an overtake" {
  expect outline([bus("a", 0).waits_at(4, 540).waits_at(6, 90), bus("b", 10)])
    == ["ab4 ab5 ba6 ba7"]
}

test "a gap that hovers round the limit is one episode, and one that opens ends it" {
  late = bus("a", 0).waits_at(3, 540)
  expect outline([late.waits_at(6, 180), bus("b", 10).waits_at(4, 180)]) == ["ab3 ab6 ab7"]
  expect outline([late.waits_at(6, 180), bus("b", 10).waits_at(4, 181)]) == ["ab3", "ab6 ab7"]
}

test "an estimate that puts the buses apart doesn't end an episode" {
  unseen = bus("b", 10).waits_at(6, 600).unseen_at(5, 6)
  expect outline([bus("a", 0).waits_at(4, 540).slow_to(7, 600), unseen]) == ["ab4 ab7"]
}

test "the bunch goes on when the middle bus leaves the route" {
  middle = bus("b", 10).waits_at(4, 570).unseen_at(6, 7)
  expect outline([bus("a", 0).waits_at(4, 1140), middle, bus("c", 20)])
    == ["ab4 bc4 ab5 bc5 ac6 ac7"]
}

test "a bus that drops from one bunch back to the next bus starts another" {
  expect outline([bus("a", 0).waits_at(5, 540), bus("b", 10).waits_at(6, 540), bus("c", 20)])
    == ["ab5", "bc6 bc7"]
}

test "a planned pair is no episode, and doesn't tie two others together or split one" {
  pair = [bus("p", 10), bus("q", 11)]
  expect outline(pair).is_empty()

  brief = bus("a", 0).starts_late(540).slow_to(1, -280)
  expect outline([brief, bus("z", 21).slow_to(6, -270).slow_to(7, -270)] + pair) == ["ap0", "qz7"]

  early = bus("z", 21).slow_to(6, -270).slow_to(7, -270)
  expect outline([bus("a", 0).slow_to(7, 540), early] + pair) == ["ap7 qz7"]
}

test "a bunch that goes round the terminal is one episode, unless the layover parts it" {
  outbound = [bus("a", 0).waits_at(6, 540), bus("b", 10)]
  back = bus("b", 50).inbound().waits_at(2, 400)
  expect outline(outbound + [bus("a", 40).inbound().starts_late(540), back])
    == ["ab6 ab7 / ab0 ab1"]
  expect outline(outbound + [bus("a", 40).inbound().waits_at(1, 540), back]) == ["ab6 ab7", "ab1"]
}

// The rest is a slow model of NOTES.md's rules, which works from the buses and not from their runs.

data ModelPass { time: Int, is_recorded: Bool }

fn model_pass(each: Bus, stop: Int) -> ModelPass? {
  mark = if stop == stop_count - 1 { 2 * stop } else { 2 * stop + 1 }
  marks = each.marks()
  if marks.has(mark) {
    return ModelPass { time: each.time_at(mark), is_recorded: true }
  }

  before = try marks.last_where(other => other < mark)
  after = try marks.first_where(other => other > mark)
  share =
    (each.time_at(after) - each.time_at(before)) * (stop - before / 2) / (after / 2 - before / 2)
  ModelPass { time: each.time_at(before) + share, is_recorded: false }
}

fn model_limit(a: Bus, b: Bus) -> Int? {
  headway = (a.due - b.due).abs()
  if a.name == b.name or a.is_inbound != b.is_inbound or headway <= 120 { return none }
  min(120, headway / 4)
}

fn model_next(each: Bus, buses: [Bus]) -> Bus? {
  buses.filter(other => other.name == each.name and other.due > each.due).min_by(other => other.due)
}

data ModelBunch { stop: Int, buses: List<Bus>, labels: List<Text> }

fn model_bunches(buses: [Bus], stop: Int) -> List<ModelBunch> {
  order = buses
    .filter_map(each => model_pass(each, stop).map(pass => (pass.time, each)))
    .sorted_by(((time, each)) => (time, each.due, each.name[..]))
  times = order.map(((time, _)) => time)
  passing = order.map(((_, each)) => each)
  positions = List.filled_by(order.size, i => i)

  // Each bunch's collapsed gaps, by the position of the bus that begins them.
  var groups = List<List<Int>>()
  for i in 0..order.size - 1 {
    limit = model_limit(passing[i], passing[i + 1]) else continue
    if times[i + 1] - times[i] > limit { continue }

    match groups.find_where(group => group.any(gap => are_near(gap + 1, i, times, passing))) {
      some(joined) => groups[joined].push(i)
      none => groups.push([i])
    }
  }

  // A bus is in the first bunch that it's near to.
  owners = positions.map(i => groups.first_where(group => {
    group.any(gap => are_near(i, gap, times, passing) or are_near(i, gap + 1, times, passing))
  }))

  groups.map(group => ModelBunch {
    stop,
    buses: positions.filter(i => owners[i] == group).map(i => passing[i]),
    labels: group.map(gap => "{passing[gap].trip()} {passing[gap + 1].trip()} {stop}"),
  })
}

// Whether the buses at two positions passed within two minutes, with no open gap between them.
fn are_near(i: Int, j: Int, times: [Int], passing: [Bus]) -> Bool {
  (times[i] - times[j]).abs() <= 120 and every k in min(i, j)..max(i, j) {
    times[k + 1] - times[k] <= (model_limit(passing[k], passing[k + 1]) else 120)
  }
}

// The bunches, by index, that two buses carry theirs on into after `stop`. Given no `buses`, it
// doesn't follow them round the terminal.
fn model_carried_on(a: Bus, b: Bus, stop: Int, all: [ModelBunch], buses: [Bus]) -> List<Int> {
  limit = model_limit(a, b) else return []
  if stop == stop_count - 1 {
    next_a = model_next(a, buses) else return []
    next_b = model_next(b, buses) else return []
    return model_carried_on(next_a, next_b, -1, all, buses)
  }

  later = model_carried_on(a, b, stop + 1, all, buses)
  pass = model_pass(a, stop + 1) else return later
  other = model_pass(b, stop + 1) else return later
  bunch = all.find_where(each => each.stop == stop + 1 and each.buses.has(a))
  other_bunch = all.find_where(each => each.stop == stop + 1 and each.buses.has(b))
  if (pass.time - other.time).abs() <= 2 * limit or (bunch is not none and bunch == other_bunch) {
    return later + [bunch, other_bunch].filter_map(index => index.map(found => Int(found)))
  }

  if pass.is_recorded and other.is_recorded { [] } else { later }
}

// The collapsed gaps of each episode, or if terminals part them, of each stretch.
fn model_groups(buses: [Bus], do_terminals_part: Bool) -> List<List<Text>> {
  var all = List<ModelBunch>()
  for is_inbound in [false, true] {
    for stop in 0..stop_count {
      all.append(model_bunches(buses.filter(each => each.is_inbound == is_inbound), stop))
    }
  }

  followed = if do_terminals_part { buses[..0] } else { buses }
  var group_of = List.filled_by(all.size, index => index)
  for index, bunch in all {
    for position, a in bunch.buses {
      for b in bunch.buses[..position] {
        for later in model_carried_on(a, b, bunch.stop, all, followed) {
          group_of =
            group_of.map(group => if group == group_of[later] { group_of[index] } else { group })
        }
      }
    }
  }

  var groups = Map<Int, List<Text>>()
  for index, bunch in all {
    groups.get_or_insert(group_of[index], []).extend(bunch.labels)
  }

  groups.map((_, labels) => labels.sorted()).sorted()
}

fn model_labels(collapsed: [Gap], day: [Run]) -> List<Text> {
  collapsed
    .map(
      gap => "{day[gap.leader.run].trip.name} {day[gap.follower.run].trip.name} {gap.leader.call}"
    )
    .sorted()
}

fn expect_model_agrees(buses: [Bus]) {
  day = runs_of(buses)
  found = find(day, 120)
  expect found.map(episode => model_labels(episode.gaps(), day)).sorted()
    == model_groups(buses, do_terminals_part: false)

  stretches = found.flat_map(episode => episode.stretches)
  expect stretches.map(stretch => model_labels(stretch.gaps, day)).sorted()
    == model_groups(buses, do_terminals_part: true)
}

test "episodes agree with the model" (seed: u32) { expect_model_agrees(busy_morning(seed)) }

test "they agree through missed stops, terminals and turnarounds too" (seed: u32) {
  expect_model_agrees(busy_day(seed))
}

test "the drawn days often have those" {
  var estimated = 0, round_terminal = 0, turned = 0
  for seed in 0..100 {
    day = runs_of(busy_day(u32(seed)))
    for episode in find(day, 120) {
      if episode.gaps().any(gap => not gap.is_recorded()) { estimated += 1 }
      if episode.stretches.size > 1 { round_terminal += 1 }
      if episode.gaps().any(gap => day[gap.leader.run].starts_at_turn) { turned += 1 }
    }
  }

  expect estimated >= 50 and round_terminal >= 10 and turned >= 10
}

test "on a very frequent route, they agree about who is caught in each bunch" (seed: u32) {
  buses = fixtures.frequent_morning(seed)
  expect_model_agrees(buses)

  day = runs_of(buses)
  for stop, here in gaps.measure(day) {
    expect bunches_among(here, day, 120).map(bunch => bunch.passes.map(pass => day[pass.run].bus))
      == model_bunches(buses, stop).map(bunch => bunch.buses.map(each => each.name))
  }
}

test "two delays half an hour apart never share an episode, however frequent the route" {
  headway = each(1, 2)
  buses = List.filled_by(40 / headway, index => bus("b{index}-", index * headway))
  var delayed = copy buses
  for index in [0, 30 / headway] { delayed[index] = buses[index].waits_at(each(0, 3, 6), 210) }
  expect outline(delayed).size == 2
}
