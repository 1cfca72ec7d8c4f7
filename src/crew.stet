// A crew that an evaluator has called. What each trainee did in it is in their own record.

pub type Status = out

pub data Crew {
  station: Text,
  evaluator: Text,
  evaluator_name: Text,
  called_at: Moment,
  trainees: List<Text>,  // one for each of the station's roles, in order
  status: Status = :out,
}

pub fn Crew.is_out(self) -> Bool { @status is :out }
