// Gives each episode its origin, and answers whether the depot was at fault.
import ./covers { Cover, Service }
import ./duties
import ./episodes { Episode }
import ./gaps { Gap }
import ./origins { Incident, Origin }
import ./runs { Run }
import ./verdicts { Verdict }

// How two buses came together. There's no origin if their gap collapsed only on estimated times.
pub data Meeting {
  gap: Gap,
  origin: Origin?,
  cover: Cover? = none,  // the cancelled trip that's behind the origin, or may be
}

pub data Finding {
  episode: Episode,
  buses: List<Text>,     // in the order that they came into it
  first: Meeting,        // its origin is the episode's
  joins: List<Meeting>,  // each brought in another bus
}

pub fn Finding.meetings(self) -> List<Meeting> { [@first] + @joins }

// Whether a finding's gaps are all real bunches, and its origins say only what the records show.
pub spec fn Finding.is_borne_out(self, day: [Run], near: Int) -> Bool {
  @episode.has_only_bunches(day, near)
    and @first.is_borne_out(@episode, day)
    and @first.may_stand_for(@episode, day)
    and every join in @joins { join.is_borne_out(@episode, day) }
}

// Whatever the estimates say, a delay that's named as an episode's cause is one by the first two
// buses that were recorded in it.
spec fn Meeting.may_stand_for(self, episode: Episode, day: [Run]) -> Bool {
  if @origin is some(origin) and origin.began.cause is not :unknown | :in_doubt | :gradual {
    any seen: Gap {
      is_first_recorded(seen, episode) and origins.leads_up_to(origin.began.leg, seen, day)
    }
  }
}

spec fn is_first_recorded(seen: Gap, episode: Episode) -> Bool {
  episode.has(seen) and seen.is_recorded() and every other: Gap {
    if episode.has(other) and other.is_recorded() { seen.follower.time <= other.follower.time }
  }
}

spec fn Meeting.is_borne_out(self, episode: Episode, day: [Run]) -> Bool {
  episode.has(@gap)
    and if @origin is some(origin) {
      any seen: Gap {
        episode.has(seen) and is_record_of_pair(seen, @gap) and origin.explains(seen, day)
      }
    }
}

// Whether `seen` is between the same two runs as `gap`, in either order, and has no estimate.
spec fn is_record_of_pair(seen: Gap, gap: Gap) -> Bool {
  seen.leader.is_recorded
    and seen.follower.is_recorded
    and min(seen.leader.run, seen.follower.run) == min(gap.leader.run, gap.follower.run)
    and max(seen.leader.run, seen.follower.run) == max(gap.leader.run, gap.follower.run)
}

pub fn investigate(day: [Run], near: Size) -> List<Finding> {
  claim every finding in result { finding.is_borne_out(day, near) }
  claim if duties.is_linked(day) {
    every finding in result { finding.is_fair_to_depot(day) }
  }

  episodes.find(day, near).map(episode => explain(episode, day, near))
}

fn explain(episode: Episode, day: [Run], near: Size) -> Finding {
  claim result.episode == episode
  claim result.first.is_borne_out(episode, day)
  claim result.first.may_stand_for(episode, day)
  claim every join in result.joins { join.is_borne_out(episode, day) }

  collapsed = episode.gaps()
  var buses = Set<Text>(), meetings = List<Meeting>()
  for index, gap in collapsed {
    invariant every each in meetings { each.is_borne_out(episode, day) }

    is_new_leader = buses.add(day[gap.leader.run].bus)
    is_new_follower = buses.add(day[gap.follower.run].bus)
    if is_new_leader or is_new_follower {
      meetings.push(meeting(gap, collapsed[index..], day, near))
    }
  }

  first = as_start_of(episode, meetings.remove(0), day, near)
  Finding { episode, buses: buses.keys(), first, joins: meetings }
}

// It may be only an estimate that has these buses meet first. So their origin is in doubt, unless
// the episode's first recorded gap has the same one.
fn as_start_of(episode: Episode, first: Meeting, day: [Run], near: Size) -> Meeting {
  proved require first.is_borne_out(episode, day)

  claim result.is_borne_out(episode, day) and result.may_stand_for(episode, day)

  origin = first.origin else return first
  seen = episode.gaps().filter(gap => gap.is_recorded()).min_by(gap => gap.follower.time)
    else panic("an origin is traced from a recorded gap")
  rival = origins.trace_back(seen, day, near)
  if rival.began != origin.began or rival.suspected != origin.suspected {
    return Meeting { gap: first.gap, origin: origin.in_doubt_with(rival) }
  }

  // Two pairs can have the same drift, and yet a different bus ahead to cover a cancelled trip.
  if rival.departures(day) == origin.departures(day) { return first }
  doubted = Origin { ..origin, spots: origin.spots.map(spot => spot.in_doubt()) }
  Meeting { gap: first.gap, origin: doubted }
}

fn meeting(gap: Gap, collapsed: [Gap], day: [Run], near: Size) -> Meeting {
  claim result.gap == gap

  // Estimated times alone give no origin, and nor does a recorded gap between other buses.
  claim (result.origin is not none) == any each in collapsed { is_record_of_pair(each, gap) }
  claim if result.origin is some(origin) {
    any each in collapsed { is_record_of_pair(each, gap) and origin.explains(each, day) }
  }

  recorded = collapsed.first_where(each => each.is_recorded() and is_same_pair(each, gap))
    else return Meeting { gap, origin: none }
  Meeting { gap, origin: origins.trace_back(recorded, day, near) }
}

fn is_same_pair(a: Gap, b: Gap) -> Bool {
  pair = (a.leader.run, a.follower.run)
  pair == (b.leader.run, b.follower.run) or pair == (b.follower.run, b.leader.run)
}

// Looks for a cancelled trip behind each of a finding's origins.
pub fn Finding.with_covers(self, service: Service, day: [Run], near: Size) -> Finding {
  Finding {
    ..self,
    first: @first.with_cover(service, day, near),
    joins: @joins.map(join => join.with_cover(service, day, near)),
  }
}

fn Meeting.with_cover(self, service: Service, day: [Run], near: Size) -> Meeting {
  origin = @origin else return self
  found = origin.spots.filter_map(
    spot => service.cover(try spot.departure(day), spot.is_in_doubt, day, near)
  )
  Meeting { ..self, cover: found.max_by(cover => cover.depot().blame) }
}

// A cover that's in doubt can affect the answer, but isn't named.
pub fn Meeting.named_cover(self) -> Cover? {
  cover = try @cover
  if cover.is_in_doubt { none } else { cover }
}

pub fn Meeting.depot(self) -> Verdict {
  verdict = @depot_by_pullout()
  if @cover is some(cover) and cover.depot().blame > verdict.blame {
    cover.depot()
  } else {
    verdict
  }
}

// The answer if no trip is known to have been cancelled.
pub fn Meeting.depot_by_pullout(self) -> Verdict {
  // The depot is blamed only for a pullout, and never across an arrival that hides the cause.
  claim (result is :at_fault)
    == (@origin is some(traced)
      and (traced.inherited else traced.began).cause is :late_pullout | :early_pullout)

  origin = @origin else return :unclear
  verdict = depot_part(origin.inherited else origin.began)

  // What missing times may be hiding can only leave the depot in doubt.
  is_suspected = origin.suspected.any(incident => depot_part(incident) is not :not_at_fault)
  if verdict is :not_at_fault and is_suspected { :unclear } else { verdict }
}

pub spec fn Finding.is_fair_to_depot(self, day: [Run]) -> Bool {
  @first.is_fair_to_depot(day) and every join in @joins { join.is_fair_to_depot(day) }
}

// The harm to rule out is a "yes" that the depot could disprove from the records. So whatever the
// trace did, one of the two buses was recorded leaving a first stop off its time, on a trip that
// may start from the depot, after an hour in which it was recorded nowhere.
spec fn Meeting.is_fair_to_depot(self, day: [Run]) -> Bool {
  if @origin is some(origin)
      and (origin.inherited else origin.began).cause is :late_pullout | :early_pullout {
    any run in day {
      (day.get(@gap.leader.run)?.bus == run.bus or day.get(@gap.follower.run)?.bus == run.bus)
        and run.trip.may_be_pullout
        and run.recorded[1] is some(left)
        and left != run.trip.calls[0].departure
        and duties.is_unseen_in_hour_before(run.bus, left, day)
    }
  }
}

proof fn borne_out_is_fair(meeting: Meeting, episode: Episode, day: [Run]) {
  about meeting.is_borne_out(episode, day)

  require duties.is_linked(day), meeting.is_borne_out(episode, day)

  claim meeting.is_fair_to_depot(day)
}

fn depot_part(incident: Incident) -> Verdict {
  match incident.cause {
    :late_pullout | :early_pullout => :at_fault
    :unknown => if incident.leg.from is none { :unclear } else { :not_at_fault }
    :late_inbound | :late_start | :long_stop | :slow_run | :gradual | :in_doubt => :not_at_fault
    :early_follower | :fast_follower | :unseen_inbound => :not_at_fault
    :early_turnaround | :late_into_turn | :unseen_turn => :not_at_fault
  }
}
