// What is examined: a station, the roles in its crew, and the checklist for each graded role.
import json { Json }
import unicode
import ./names { Name }

pub const max_crew_size = 6

pub type RunMinutes = Int where 1 <= it <= 1_440
pub type RestMinutes = Int where 0 <= it <= 1_440
pub type Tries = Int where 1 <= it <= 5
pub type MaxCrews = Int where 0 <= it <= 20
pub type StepText = Text where 1 <= it.size <= 200
pub type Checklist = List<Step> where it.size <= 40, "can have at most 40 steps"

// Missing a critical step fails the attempt, however well the rest went.
pub data Step { text: StepText, is_critical: Bool = false }

// A role with no checklist has to be filled, but isn't graded.
pub data Role { name: Name, checklist: Checklist = [], allowed_misses: Size = 0 }
  where allowed_misses == 0 or allowed_misses < checklist.size,
    "must allow fewer misses than it has steps"

pub fn Role.is_graded(self) -> Bool { not @checklist.is_empty() }

pub type Roles = List<Role>
  where 1 <= it.size <= max_crew_size, "must have 1 to 6 roles",
    it.any(role => role.is_graded()), "must have a role with a checklist",
    has_distinct_names(it), "must have different names"

// This is the looser test that every release has made, which ignores little but case. Saved
// stations are read through it, so it can't be tightened. A new station also has to pass
// `names.are_distinct`, which compares what a reader sees. Both give the same message, since to the
// chief it's one rule.
fn has_distinct_names(roles: [Role]) -> Bool {
  Set.of(roles.map(role => unicode.name_key(role.name))).size == roles.size
}

pub data Station {
  name: Name,
  run_minutes: RunMinutes,  // how long one crew is expected to take
  rest_minutes: RestMinutes,
  tries: Tries,  // for each graded role, counting the first
  roles: Roles,
  max_crews: MaxCrews? = none,  // how many crews it has room for at once, if there's a limit
}

pub Station is Json

pub fn Station.role_names(self) -> List<Text> { @roles.map(role => copy role.name) }

pub fn Station.is_closed(self) -> Bool { @max_crews == 0 }
