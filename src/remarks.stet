// The remarks beside a chart's rows: origins, overtakes, and buses that come or go.
import ./findings { Finding }
import ./gaps
import ./runs { Run }
import ./timetable { Mark, Place }

pub type Remarks = Map<Place, Set<Text>>

// `names` has the letter of each run that's on the chart.
pub fn collect(finding: Finding, names: Map<Size, Text>, day: [Run]) -> Remarks {
  var remarks = Remarks()
  for index, meeting in finding.meetings() {
    began = meeting.origin()?.began else continue
    name = names.get(began.leg.run) else continue
    heading = if index == 0 { "ORIGIN " } else { "" }
    add(edit remarks, day[began.leg.run], began.leg.to, "{heading}{name}: {began.cause.title()}")
  }

  for index, name in names {
    run = day[index]
    if run.starts_short() {
      what = if run.starts_at_turn { "joins after turning early" } else { "is first recorded" }
      add(edit remarks, run, run.first_mark(), "{name} {what}")
    }

    if run.ends_short() {
      what = if run.ends_at_turn { "turns early" } else { "is last recorded" }
      add(edit remarks, run, run.last_mark(), "{name} {what}")
    }

    for other, other_name in names {
      if other == index { continue }
      for call, is_recorded in overtakes(index, other, day) {
        verb = if is_recorded { "passes" } else { "probably passes" }
        add(edit remarks, run, run.trip.passing_mark(call), "{name} {verb} {other_name}")
      }
    }
  }

  remarks
}

fn add(edit remarks: Remarks, run: Run, mark: Mark, remark: Text) {
  remarks.get_or_insert(run.trip.places[timetable.call_of(mark)], Set()).add(remark)
}

// The calls at which `run` is newly ahead of `other`, and whether both were recorded there.
fn overtakes(run: Size, other: Size, day: [Run]) -> Map<Size, Bool> {
  var found = Map<Size, Bool>(), was_behind = false
  for (call, other_call) in day[run].trip.shared_calls(day[other].trip) {
    pass = gaps.pass_at(day, run, call) else continue
    other_pass = gaps.pass_at(day, other, other_call) else continue
    if was_behind and pass.time < other_pass.time {
      found[call] = pass.is_recorded and other_pass.is_recorded
    }

    if pass.time != other_pass.time { was_behind = pass.time > other_pass.time }
  }

  found
}
