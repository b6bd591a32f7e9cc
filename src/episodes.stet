// Groups collapsed gaps into episodes, so that one bunch counts once.
import graph
import ./gaps { Gap, Pass, has_opened }
import ./pairings { Pair }
import ./relays { Relay }
import ./runs { Run }
import ./timetable { Place }

// The part of an episode that the buses spent on one trip each. Its gaps are in order of time.
pub data Stretch { gaps: List<Gap> } where gaps.size > 0

// An episode has several stretches if its buses stayed together round a terminal.
pub data Episode { stretches: List<Stretch> } where stretches.size > 0

pub fn Episode.first_gap(self) -> Gap { @stretches[0].gaps[0] }

pub fn Episode.gaps(self) -> List<Gap> {
  claim every gap in result { @has(gap) }
  claim every gap: Gap {
    if @has(gap) { result.has(gap) }
  }

  @stretches.flat_map(stretch => stretch.gaps)
}

pub spec fn Episode.has(self, gap: Gap) -> Bool {
  any stretch in @stretches { stretch.gaps.has(gap) }
}

pub spec fn Episode.has_only_bunches(self, day: [Run], near: Int) -> Bool {
  every stretch in @stretches {
    every gap in stretch.gaps { gap.is_bunch(day, near) }
  }
}

// Buses that went by one place nose to tail, and the collapsed gaps among them.
data Bunch { passes: List<Pass> = [], collapsed: List<Gap> = [] }

// Returns the episodes in the order that they began.
pub fn find(day: [Run], near: Size) -> List<Episode> {
  claim every episode in result { episode.has_only_bunches(day, near) }

  var bunches = List<Bunch>()
  for place, here in gaps.measure(day) {
    invariant every bunch in bunches {
      every gap in bunch.collapsed { gap.is_bunch(day, near) }
    }

    prove every gap in here { gap.is_measured_at(place, day) }
    bunches.append(bunches_among(here, day, near))
  }

  relay_from = relays.find(day)
  var links = Links(bunches, relay_from, near)
  for index, bunch in bunches {
    for position, first in bunch.passes {
      for second in bunch.passes[position + 1..] { links.follow(day, index, first, second) }
    }
  }

  var in_time_order = List<(Size, Gap)>()
  for index, bunch in bunches {
    for gap in bunch.collapsed { in_time_order.push((index, gap)) }
  }

  prove every entry in in_time_order { entry.1.is_bunch(day, near) }
  in_time_order.sort_by(
    ((_, gap)) => (gap.follower.time, gap.leader.time, gap.leader.run, gap.leader.call)
  )
  var grouped = Map<Size, Map<Size, List<Gap>>>()
  for (bunch, gap) in in_time_order {
    invariant every _, by_stretch in grouped {
      every _, found in by_stretch {
        every each in found { each.is_bunch(day, near) }
      }
    }

    edit stretches = grouped.get_or_insert(links.episodes.find(bunch), Map())
    stretches.get_or_insert(links.stretches.find(bunch), []).push(gap)
  }

  grouped.map((_, stretches) => Episode {
    stretches: stretches.map((_, found) => Stretch { gaps: found }),
  })
}

// Returns the collapsed gaps of each bunch that passed a stop on any line, keyed by the first of
// them. A bunch is all in one episode.
pub fn bunches_at(stop: Str, day: [Run], near: Size) -> Map<Gap, List<Gap>> {
  claim every first, _ in result { first.leader.is_at_stop(stop, day) }

  var found = Map<Gap, List<Gap>>()
  for place, here in gaps.measure(day) {
    invariant every first, _ in found { first.leader.is_at_stop(stop, day) }

    at_stop = here.filter(gap => gap.stop(day) == stop)
    prove every gap in at_stop { gap.is_measured_at(place, day) }
    prove every gap in at_stop { gap.leader.is_at_stop(stop, day) }
    for bunch in bunches_among(at_stop, day, near) {
      invariant every first, _ in found { first.leader.is_at_stop(stop, day) }

      found[bunch.collapsed[0]] = bunch.collapsed
    }
  }

  found
}

// A string of planned pairs makes no bunch by itself. A bunch reaches along it for `near` seconds
// from each of its collapsed gaps, and a bus that two could reach goes with the one ahead.
fn bunches_among(successive: [Gap], day: [Run], near: Size) -> List<Bunch> {
  proved require every gap in successive {
    any place: Place { gap.is_measured_at(place, day) }
  }

  claim every bunch in result {
    every gap in bunch.collapsed { gap.is_bunch(day, near) and successive.has(gap) }
  }

  var bunches = List<Bunch>()
  var loose = List<Pass>()  // the buses that are in no bunch, since the last bunch or open gap
  var reach: Int? = none    // the last bunch catches buses until this time
  for gap in successive {
    if not is_caught(gap.leader, reach) { loose.push(gap.leader) }
    match gap.closeness(day, near) {
      :open => {
        loose.clear()
        reach = none
      }
      :planned => if is_caught(gap.follower, reach) {
        bunches[bunches.size - 1].passes.push(gap.follower)
      }
      :collapsed => {
        if not is_caught(gap.leader, reach) {
          bunches.push(Bunch { passes: loose.filter(pass => gap.leader.time - pass.time <= near) })
          loose.clear()
        }

        edit bunch = bunches[bunches.size - 1]
        bunch.passes.push(gap.follower)
        bunch.collapsed.push(gap)
        reach = gap.follower.time + near
      }
    }
  }

  bunches
}

fn is_caught(pass: Pass, reach: Int?) -> Bool { reach is some(time) and pass.time <= time }

// Which bunches, by index, have been found to be the same one at different places.
type Links {
  near: Size,
  relay_from: [Relay],                      // by run
  bunch_at: Map<(Size, Size), Size>,        // by run and call
  limits: Map<(Size, Size), Int?> = Map(),  // remembered for each pair of runs
  stretches: graph.UnionFind = graph.UnionFind.new(),
  episodes: graph.UnionFind = graph.UnionFind.new(),
}

fn Links.new(bunches: [Bunch], relay_from: [Relay], near: Size) -> Links {
  var bunch_at = Map<(Size, Size), Size>()
  for index, bunch in bunches {
    for pass in bunch.passes { bunch_at[(pass.run, pass.call)] = index }
  }

  Links { near, relay_from, bunch_at }
}

// Follows two buses on from a bunch, and then those that replace them.
fn Links.follow(edit self, day: [Run], from: Size, first: Pass, second: Pass) {
  pair = Pair { a: @relay_from[first.run], b: @relay_from[second.run] }
  @follow_pair(day, from, pair, first.call)

  // The two may take the bunch with them if both turn short, or one takes over the other's trip.
  do_both_turn = day[first.run].ends_at_turn and day[second.run].ends_at_turn
  if do_both_turn or relays.last_run(pair.a, day).bus == relays.last_run(pair.b, day).bus {
    @follow_pair(day, from, Pair { a: [first.run], b: [second.run] }, first.call)
  }
}

// Until the two are recorded apart, any bunch that either is in while the other is close by is
// still the same one. It stops at the next bunch that has both, since they're followed on from
// there.
fn Links.follow_pair(edit self, day: [Run], from: Size, first: Pair, from_call: Size) {
  relay_from = @relay_from
  var pair = first

  // The trips are counted because stray records can make a circle of replacements and next trips.
  for trips_since in 0..day.size {
    limit = @limit(day, pair.a[0], pair.b[0]) else return
    is_same_trip = trips_since == 0

    // Where a bus and its replacement both passed, it's the new one that decides.
    start = if is_same_trip { from_call } else { 0 }
    end = pair.walk(start, day, gap => not @join_if_close(from, gap, limit, is_same_trip))
    if end is not none { return }

    (next_a, next_b) = pair.next_shared(relay_from, day, @near, (one, other) => {
      @limit(day, one, other) is not none
    }) else return

    pair = Pair { a: relay_from[next_a], b: relay_from[next_b] }
  }
}

fn Links.limit(edit self, day: [Run], a: Size, b: Size) -> Int? {
  @limits.get_or_insert_by((a, b), () => gaps.collapse_limit(day[a], day[b], @near))
}

// Returns whether the two have to be followed any further.
fn Links.join_if_close(edit self, from: Size, gap: Gap, limit: Int, is_same_trip: Bool) -> Bool {
  bunch: Size? = @bunch_at.get((gap.leader.run, gap.leader.call))
  other_bunch: Size? = @bunch_at.get((gap.follower.run, gap.follower.call))
  is_shared = bunch is not none and bunch == other_bunch
  if is_shared and bunch == from { return true }
  if not is_shared and has_opened(gap.seconds(), limit) { return not gap.is_recorded() }

  @join(from, bunch, is_same_trip)
  if is_shared { return false }

  @join(from, other_bunch, is_same_trip)
  true
}

fn Links.join(edit self, from: Size, bunch: Size?, is_same_trip: Bool) {
  to = bunch else return
  _ = @episodes.union(from, to)
  if is_same_trip { _ = @stretches.union(from, to) }
}
