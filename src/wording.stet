// Puts an incident into words.
import ./causes { Incident }
import ./clock
import ./covers { Cover }
import ./doubts
import ./runs { Run }
import ./timetable { call_of }

// Such as "long stop at Mill Road".
pub fn headline(incident: Incident, day: [Run]) -> Text {
  run = day[incident.leg.run]
  to = incident.leg.to
  place = match incident.leg.from {
    some(from) if call_of(from) != call_of(to) => "between {run.stop(from)} and {run.stop(to)}"
    some(_) => "at {run.stop(to)}"
    none if to == timetable.start_mark or run.starts_at_turn => "at {run.stop(to)}"
    none => "before {run.stop(to)}"
  }

  match incident.cause {
    :unknown(_) => not_established(place)
    :gradual => "{incident.cause.title()}, beginning {place}"
    else => "{incident.cause.title()} {place}"
  }
}

pub fn not_established(detail: Str) -> Text { "{doubts.title} ({detail})" }

// Sentences that give the recorded times behind the headline.
pub fn evidence(incident: Incident, day: [Run]) -> List<Text> {
  what_happened = recorded_times(incident, day)
  if incident.cause is :unknown(:two_origins) {
    return [what_happened, "Times are missing that would show whether that began it."]
  }

  if incident.cause is not :unknown(:unseen_inbound) { return [what_happened] }

  previous = day[incident.leg.run].previous else panic("the bus came in from a trip")
  run = day[previous]
  when = "{clock.show(run.last_time())}, {lateness(run.last_delay())}"
  last_seen = "{run.stop(run.last_mark())} on trip {run.trip.name}, at {when}"
  [what_happened, "It wasn't recorded coming in.", "It was last recorded at {last_seen}."]
}

fn recorded_times(incident: Incident, day: [Run]) -> Text {
  if incident.cause is :gradual { return "No one delay stood out until the gap was half gone." }

  leg = incident.leg
  run = day[leg.run]
  who = "Bus {run.bus} on trip {run.trip.name}"
  end = clock.show(run.time(leg.to))
  from = leg.from else {
    when = "{end}, {lateness(run.delay(leg.to))}"
    if leg.to == timetable.start_mark { return "{who} left at {when}." }
    if run.starts_at_turn {
      return "{who} had turned short, and joined the route at {when}."
    }

    return "{who} wasn't recorded until {when}."
  }

  start = clock.show(run.time(from))
  lost = run.delay(leg.to) - run.delay(from)
  amount = clock.show_length(lost.abs())
  if call_of(from) == call_of(leg.to) {
    comparison = if lost >= 0 { "longer" } else { "less" }
    return "{who} stood from {start} to {end}, {amount} {comparison} than timetabled."
  }

  change = "{who} {if lost >= 0 { "lost" } else { "gained" }} {amount} from {start} to {end}"
  if incident.cause.is_in_hole() {
    "{change}, and times are missing in between."
  } else {
    "{change}."
  }
}

pub fn next_to_leave(cover: Cover, day: [Run]) -> Text {
  run = day[cover.departure.run]
  stop = run.trip.calls[cover.departure.call].stop
  "Trip {cover.missed.trip} was due to leave {stop} at {clock.show(cover.missed.due)}, "
    + "and bus {run.bus} was the next to leave, at {clock.show(cover.departure.time)}."
}

fn lateness(delay: Int) -> Text {
  if delay == 0 { return "on time" }
  "{clock.show_length(delay.abs())} {if delay < 0 { "early" } else { "late" }}"
}
