// What the chief sees of each trainee: where they are, and which skills they have left.
import json { Json }
import ./station { Station }
import ./trainee { Trainee }
import ./turns { Skill, Turns }

pub type Activity = in_crew | away | resting | ready

// A trainee who has run out of tries in one role has `failed`, but is still tested in the others.
pub type Standing = in_progress | passed | failed

pub data SkillView { station: Text, role: Text, tries_left: Int, is_retest: Bool }

pub data Progress {
  id: Text,
  name: Text,
  is_present: Bool,
  activity: Activity,
  crew: Text?,
  rest_ends: Moment?,  // only while they're resting
  standing: Standing,
  remaining: List<SkillView>,
  out_of_tries: List<SkillView>,
}

pub Progress is Json

pub fn of(
  id: Str,
  trainee: Trainee,
  turns: Turns,
  stations: [(Text, Station)],
  now: Moment,
) -> Progress {
  var remaining = List<SkillView>(), out_of_tries = List<SkillView>()
  for (station_id, station) in stations {
    for position, role in station.roles {
      skill = Skill { station: station_id, role: position }
      if not role.is_graded() or turns.has_passed(id, skill) { continue }

      tries_left = station.tries - turns.tries_used(id, skill)
      is_retest = 0 < tries_left < station.tries
      view = SkillView { station: station.name, role: role.name, tries_left, is_retest }
      if tries_left > 0 { remaining.push(view) } else { out_of_tries.push(view) }
    }
  }

  standing: Standing = if not out_of_tries.is_empty() {
    :failed
  } else if remaining.is_empty() and turns.pass_count(id) > 0 {
    :passed
  } else {
    :in_progress
  }

  Progress {
    id,
    name: trainee.name,
    is_present: trainee.is_present,
    activity: activity(id, trainee, turns, now),
    crew: turns.current_crew(id),
    rest_ends: if not turns.is_busy(id) and turns.rest_ends(id) is some(end) and now < end {
      end
    } else {
      none
    },
    standing,
    remaining,
    out_of_tries,
  }
}

fn activity(id: Str, trainee: Trainee, turns: Turns, now: Moment) -> Activity {
  if turns.is_busy(id) { return :in_crew }
  if not trainee.is_present { return :away }
  if turns.is_rested(id, now) { :ready } else { :resting }
}
