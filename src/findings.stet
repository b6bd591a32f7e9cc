// Gives each episode its origin, and a cause for each bus that joins it.
import ./causes { Cause, Leg }
import ./closings
import ./covers { Cover }
import ./doubts { Doubt }
import ./episodes { Episode }
import ./gaps { Gap }
import ./origins { Origin }
import ./runs { Run }
import ./timetable

// What a collapsed gap was traced back to.
pub type Trace = found(Origin) | unknown(Doubt)

// How two buses came together.
pub data Meeting {
  gap: Gap,
  trace: Trace,
  cover: Cover? = none,  // the cancelled trip that's behind the origin, or may be
}

pub fn Meeting.origin(self) -> read Origin? {
  if @trace is :found(origin) { origin } else { none }
}

// A cover that's in doubt can affect the answer, but isn't named.
pub fn Meeting.named_cover(self) -> Cover? {
  claim if result is some(cover) { @cover == cover and not cover.is_in_doubt }

  cover = try @cover
  if cover.is_in_doubt { none } else { cover }
}

pub data Finding {
  episode: Episode,
  buses: List<Text>,     // in the order that they came into it
  first: Meeting,        // its origin is the episode's
  joins: List<Meeting>,  // each brought in another bus
}

pub fn Finding.meetings(self) -> List<Meeting> { [@first] + @joins }

// Whether a finding's gaps are all real bunches, and its origins say only what the records show.
pub spec fn Finding.is_borne_out(self, day: [Run], near: Int) -> Bool {
  @episode.has_only_bunches(day, near)
    and @first.is_borne_out(@episode, day)
    and @first.may_stand_for(@episode, day)
    and every join in @joins { join.is_borne_out(@episode, day) }
}

// Whatever the estimates say, a delay that's named as an episode's cause is one by the first two
// buses that were recorded in it.
spec fn Meeting.may_stand_for(self, episode: Episode, day: [Run]) -> Bool {
  if @trace is :found(origin) and is_one_sure_delay(origin.began.cause) {
    any seen: Gap {
      is_first_recorded(seen, episode) and closings.leads_up_to(origin.began.leg, seen, day)
    }
  }
}

spec fn is_one_sure_delay(cause: Cause) -> Bool {
  match cause {
    :gradual => false
    :unknown(doubt) => doubt is :unseen_inbound
    else => true
  }
}

spec fn is_first_recorded(seen: Gap, episode: Episode) -> Bool {
  episode.has(seen) and seen.is_recorded() and every other: Gap {
    if episode.has(other) and other.is_recorded() { seen.follower.time <= other.follower.time }
  }
}

pub spec fn Meeting.is_borne_out(self, episode: Episode, day: [Run]) -> Bool {
  episode.has(@gap)
    and if @trace is :found(origin) {
      any seen: Gap {
        episode.has(seen) and is_record_of_pair(seen, @gap) and origin.explains(seen, day)
      }
    }
    and if @trace is :found(origin) { begins_no_later_than(origin.began.leg, @gap) }
}

// Whether a leg is by one of these two buses, and began before that bus left the stop with the gap.
spec fn begins_no_later_than(leg: Leg, gap: Gap) -> Bool {
  (leg.run == gap.leader.run or leg.run == gap.follower.run)
    and every pass in [gap.leader, gap.follower] {
      if pass.run == leg.run { (leg.from else 0) <= 2 * pass.call }
    }
}

// Whether `seen` is between the same two runs as `gap`, in either order, and has no estimate.
spec fn is_record_of_pair(seen: Gap, gap: Gap) -> Bool {
  seen.leader.is_recorded
    and seen.follower.is_recorded
    and min(seen.leader.run, seen.follower.run) == min(gap.leader.run, gap.follower.run)
    and max(seen.leader.run, seen.follower.run) == max(gap.leader.run, gap.follower.run)
}

spec fn Finding.has_no_covers(self) -> Bool {
  @first.cover is none and every join in @joins { join.cover is none }
}

pub fn investigate(day: [Run], near: Size) -> List<Finding> {
  claim every finding in result { finding.is_borne_out(day, near) }
  claim every finding in result { finding.has_no_covers() }

  episodes.find(day, near).map(episode => finding_for(episode, day, near))
}

fn finding_for(episode: Episode, day: [Run], near: Size) -> Finding {
  claim result.episode == episode
  claim result.has_no_covers()
  claim result.first.is_borne_out(episode, day)
  claim result.first.may_stand_for(episode, day)
  claim every join in result.joins { join.is_borne_out(episode, day) }

  collapsed = episode.gaps()
  var buses = Set<Text>(), meetings = List<Meeting>()
  for index, gap in collapsed {
    invariant every each in meetings { each.is_borne_out(episode, day) }

    is_new_leader = buses.add(day[gap.leader.run].bus)
    is_new_follower = buses.add(day[gap.follower.run].bus)
    if is_new_leader or is_new_follower {
      meetings.push(meeting(gap, collapsed[index..], day, near))
    }
  }

  first = as_start_of(episode, meetings.remove(0), day, near)
  Finding { episode, buses: buses.keys(), first, joins: meetings }
}

// It may be only an estimate that has these buses meet first. So their origin is in doubt, unless
// the episode's first recorded gap has the same one.
fn as_start_of(episode: Episode, first: Meeting, day: [Run], near: Size) -> Meeting {
  proved require first.is_borne_out(episode, day)

  claim result.is_borne_out(episode, day) and result.may_stand_for(episode, day)
  claim if first.cover is none { result.cover is none }

  origin = first.origin() else return first
  seen = episode.gaps().filter(gap => gap.is_recorded()).min_by(gap => gap.follower.time)
    else panic("an origin is traced from a recorded gap")
  rival = origins.trace_back(seen, day, near)
  if rival.began != origin.began or rival.suspected != origin.suspected {
    // If the other pair had bunched before that delay, nothing is known of how they met.
    if episode.gaps().any(gap => is_same_pair(gap, seen) and comes_after(rival, gap)) {
      return Meeting { gap: first.gap, trace: :unknown(:delay_came_after) }
    }

    return Meeting { gap: first.gap, trace: :found(origin.in_doubt_with(rival)) }
  }

  // Two pairs can have the same drift, and yet a different bus ahead to cover a cancelled trip.
  if rival.departures(day) == origin.departures(day) { return first }
  Meeting { gap: first.gap, trace: :found(origin.with_spots_in_doubt()) }
}

fn meeting(gap: Gap, collapsed: [Gap], day: [Run], near: Size) -> Meeting {
  claim result.gap == gap
  claim result.cover is none

  // Estimated times alone give no origin, and nor does a recorded gap between other buses.
  claim if result.trace is :found(origin) {
    begins_no_later_than(origin.began.leg, gap)
      and any each in collapsed { is_record_of_pair(each, gap) and origin.explains(each, day) }
  }

  // A pair with a recorded gap gets one, unless what that's traced to came too late.
  claim (result.trace is :unknown(:only_estimated))
    == not any each in collapsed { is_record_of_pair(each, gap) }
  claim if result.trace is :unknown(doubt) and doubt is not :only_estimated {
    doubt is :delay_came_after and any each in collapsed {
      is_record_of_pair(each, gap)
        and not begins_no_later_than(origins.trace_back(each, day, near).began.leg, gap)
    }
  }

  recorded = collapsed.first_where(each => each.is_recorded() and is_same_pair(each, gap))
    else return Meeting { gap, trace: :unknown(:only_estimated) }
  origin = origins.trace_back(recorded, day, near)
  Meeting {
    gap,
    trace: if comes_after(origin, gap) { :unknown(:delay_came_after) } else { :found(origin) },
  }
}

// Whether an origin began only once its bus had left the stop with this gap.
fn comes_after(origin: Origin, gap: Gap) -> Bool {
  leg = origin.began.leg
  from = leg.from else return false
  [gap.leader, gap.follower].any(
    pass => pass.run == leg.run and from >= timetable.departure_mark(pass.call)
  )
}

fn is_same_pair(a: Gap, b: Gap) -> Bool {
  pair = (a.leader.run, a.follower.run)
  pair == (b.leader.run, b.follower.run) or pair == (b.follower.run, b.leader.run)
}
