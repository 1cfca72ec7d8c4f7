// A crew that an evaluator has called. What each trainee did in it is in their own record.
import ./grading { Mark }
import ./names { Name }
import ./station { Station }

// The checklist that was reported for one role. `partner` is the role whose mistake spoiled a step.
pub data Sheet { role: Name, marks: List<Mark>, partner: Name? = none }

pub type Status = out | reported(List<Sheet>) | called_off

pub data Crew {
  station: Text,
  evaluator: Text,
  evaluator_name: Text,
  called_at: Moment,
  trainees: List<Text>,  // one for each of the station's roles, in order
  status: Status = :out,
}

pub fn Crew.is_out(self) -> Bool { @status is :out }

// When it is or will be overdue, or none once it has ended.
pub fn Crew.overdue_at(self, station: Station) -> Moment? {
  if @is_out() { @called_at + 1m * (2 * station.run_minutes + 5) } else { none }
}

pub fn Crew.sheet_for(self, role: Str) -> Sheet? {
  :reported(sheets) = @status else return none
  sheets.first_where(sheet => sheet.role == role)
}
