// How a station is getting on, in the one word that the chief sees.
import ./outlook { Outlook }
import ./posts { Evaluator }
import ./state { State }
import ./station { Station }

// A stalled station won't finish until the chief steps in.
pub table Pace          | is_stalled: Bool {
  finished              | false
  all_away              | false
  running               | false
  waiting               | false
  stranded_crew         | true
  overdue_crew          | true
  closed                | true
  no_evaluator          | true
  short_handed          | true
  needs_other_evaluator | true
}

// A station's pace is the first of these that fits. `standstill` is the station's, by
// `outlook.standstill`, and `disabled` has the ids of the evaluators who can't sign in.
pub fn at(
  state: State,
  id: Str,
  station: Station,
  standstill: Outlook?,
  staff: [Evaluator],
  disabled: Set<Text>,
  now: Moment,
) -> Pace {
  claim if has_overdue_crew(state, id, station, now) { result is :overdue_crew | :stranded_crew }

  // A crew that ties up its trainees comes first, whatever else is going on. Nobody can report on a
  // stranded one, so the chief has to hand it over or call it off.
  out = state.crews.all_with_key(it => it.out_at_station, id).values()
  if out.any(crew => disabled.has(crew.evaluator)) { return :stranded_crew }
  if out.any(crew => crew.overdue_at(station) is some(time) and time <= now) {
    return :overdue_crew
  }

  if standstill is some(reason) { return pace_for(reason) }
  if staff.any(evaluator => evaluator.has_crew) { return :running }

  best = outlook.best_of(state, id, station, staff.map(it => it.id), now) else return :no_evaluator
  pace_for(best)
}

table pace_for(reason: Outlook) -> Pace {
  :ready or :full        => :running
  :waiting               => :waiting
  :closed                => :closed
  :short_handed          => :short_handed
  :needs_other_evaluator => :needs_other_evaluator
  :all_away              => :all_away
  :finished              => :finished
}

pub spec fn has_overdue_crew(state: State, station_id: Str, station: Station, now: Moment) -> Bool {
  any id: Text {
    state.crews.row(id) is some(crew)
      and crew.is_out()
      and crew.station == station_id
      and now - crew.called_at >= 2m * station.run_minutes + 5m
  }
}
