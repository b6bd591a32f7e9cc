import ./fixtures { Bus, bus, busy_morning, runs_of, stop_count }

// Each episode's collapsed gaps, as in "ab2 ab3" for a ahead of b at calls 2 and 3.
fn outline(buses: [Bus]) -> List<Text> {
  day = runs_of(buses)
  find(day, 120).map(episode => {
    episode.stretches.map(stretch => stretch.gaps.map(gap => label(day, gap)).join(" ")).join(" / ")
  })
}

fn label(day: [Run], gap: Gap) -> Text {
  "{day[gap.leader.run].bus}{day[gap.follower.run].bus}{gap.leader.call}"
}

test "a bunch over many stops is one episode, through an overtake" {
  expect outline([bus("a", 0).waits_at(4, 540).waits_at(6, 90), bus("b", 10)])
    == ["ab4 ab5 ba6 ba7"]
}

test "a gap that hovers round the limit is one episode, and one that opens ends it" {
  late = bus("a", 0).waits_at(3, 540)
  expect outline([late.waits_at(6, 180), bus("b", 10).waits_at(4, 180)]) == ["ab3 ab6 ab7"]
  expect outline([late.waits_at(6, 180), bus("b", 10).waits_at(4, 181)]) == ["ab3", "ab6 ab7"]
}

test "an estimate that puts the buses apart doesn't end an episode" {
  unseen = bus("b", 10).waits_at(6, 600).unseen_at(5, 6)
  expect outline([bus("a", 0).waits_at(4, 540).slow_to(7, 600), unseen]) == ["ab4 ab7"]
}

test "the bunch goes on when the middle bus leaves the route" {
  middle = bus("b", 10).waits_at(4, 570).unseen_at(6, 7)
  expect outline([bus("a", 0).waits_at(4, 1140), middle, bus("c", 20)])
    == ["ab4 bc4 ab5 bc5 ac6 ac7"]
}

test "a bus that drops from one bunch back to the next bus starts another" {
  expect outline([bus("a", 0).waits_at(5, 540), bus("b", 10).waits_at(6, 540), bus("c", 20)])
    == ["ab5", "bc6 bc7"]
}

test "a planned pair is no episode, and doesn't tie two others together or split one" {
  pair = [bus("p", 10), bus("q", 11)]
  expect outline(pair).is_empty()

  brief = bus("a", 0).starts_late(540).slow_to(1, -280)
  expect outline([brief, bus("z", 21).slow_to(6, -270).slow_to(7, -270)] + pair) == ["ap0", "qz7"]

  early = bus("z", 21).slow_to(6, -270).slow_to(7, -270)
  expect outline([bus("a", 0).slow_to(7, 540), early] + pair) == ["ap7 qz7"]
}

test "a bunch that goes round the terminal is one episode, unless the layover parts it" {
  outbound = [bus("a", 0).waits_at(6, 540), bus("b", 10)]
  back = bus("b", 50).inbound().waits_at(2, 400)
  expect outline(outbound + [bus("a", 40).inbound().starts_late(540), back])
    == ["ab6 ab7 / ab0 ab1"]
  expect outline(outbound + [bus("a", 40).inbound().waits_at(1, 540), back]) == ["ab6 ab7", "ab1"]
}

// The rest is a slow model of NOTES.md's rules, which works from the buses and not from their runs.

fn model_time(each: Bus, stop: Int) -> Int? {
  mark = if stop == stop_count - 1 { 2 * stop } else { 2 * stop + 1 }
  if each.missing.has(mark) { none } else { each.time_at(mark) }
}

fn model_limit(a: Bus, b: Bus) -> Int? {
  headway = (a.due - b.due).abs()
  if headway <= 120 { none } else { min(120, headway / 4) }
}

data ModelBunch { stop: Int, buses: List<Bus>, labels: List<Text> }

fn model_bunches(buses: [Bus], stop: Int) -> List<ModelBunch> {
  order = buses
    .filter_map(each => model_time(each, stop).map(time => (time, each)))
    .sorted_by(pass => pass.0)
  var found = List<ModelBunch>()
  for i, (time, each) in order {
    if i > 0 {
      (time_ahead, ahead) = order[i - 1]
      limit = model_limit(ahead, each)
      if time - time_ahead <= (limit else 120) {
        edit bunch = found[found.size - 1]
        bunch.buses.push(each)
        if limit is not none { bunch.labels.push("{ahead.name}{each.name}{stop}") }
        continue
      }
    }

    found.push(ModelBunch { stop, buses: [each], labels: [] })
  }

  found.filter(bunch => bunch.labels.size > 0)
}

fn model_carries_on(earlier: ModelBunch, later: ModelBunch, all: [ModelBunch]) -> Bool {
  earlier.stop < later.stop
    and later.buses.any(
      a => earlier.buses.has(a) and earlier.buses.any(b => {
        limit = model_limit(a, b) else return false
        for stop in earlier.stop + 1..=later.stop {
          gap = (model_time(a, stop) else return false) - (model_time(b, stop) else return false)
          is_bunched =
            all.any(bunch => bunch.stop == stop and bunch.buses.has(a) and bunch.buses.has(b))
          if gap.abs() > 2 * limit and not is_bunched { return false }
        }

        true
      })
    )
}

fn model_episodes(buses: [Bus]) -> List<List<Text>> {
  all = List.filled_by(stop_count, stop => stop).flat_map(stop => model_bunches(buses, stop))
  var groups = List<List<ModelBunch>>()
  for bunch in all {
    var merged: List<ModelBunch> = [bunch], others = List<List<ModelBunch>>()
    for group in groups {
      is_same = group.any(earlier => model_carries_on(earlier, bunch, all))
      if is_same { merged.extend(group) } else { others.push(group) }
    }

    groups = others + [merged]
  }

  groups.map(group => group.flat_map(bunch => bunch.labels).sorted()).sorted()
}

test "episodes agree with the model" (seed: u32) {
  buses = busy_morning(seed)
  day = runs_of(buses)
  found = find(day, 120).map(episode => episode.gaps().map(gap => label(day, gap)).sorted())
  expect found.sorted() == model_episodes(buses)
}
