// The changes that run the exam. A crew is called, may be handed over, and then ends, and each of
// those has a part in exam/. So does removing a station, since it depends on that station's crews.
//
// Each change refuses a bad request with its own error. `State.rules` then judges what it did.
part exam/calling, exam/hand_over, exam/ending, exam/removal

import error
import server/members { Member }
import server/saved_state { Tx }
import ./crew { Crew, Sheet }
import ./grading
import ./posts
import ./queue { Lane }
import ./state { chief_role, State }
import ./station { Role, Station }
import ./turns { Duty, Finish, Skill, Turn }

fn crew_still_out(state: State, id: Str) -> Crew {
  crew = error.found(state.crews.get(id))
  if not crew.is_out() {
    fail error.conflict("that crew has already ended", code: "crew_ended")
  }

  crew
}
