// The stations that the tests use, and checklists to report for them.
import ./station { MaxCrews, Role, Roles, Station, Step }

// A role with one critical step.
pub fn graded(name: Str) -> Role {
  Role { name, checklist: [Step { text: "Lifts", is_critical: true }] }
}

// The butt may miss one step, unless it's the first.
pub fn butt_role() -> Role {
  overhead = Step { text: "Checks overhead", is_critical: true }
  checklist = [overhead, Step { text: "Heels" }, Step { text: "Calls commands" }]
  Role { name: "butt", checklist, allowed_misses: 1 }
}

// The butt and the tip are graded, and the spotter isn't.
pub fn ladder_station(
  name: Str = "Ladder",
  run_minutes: Int = 5,
  rest_minutes: Int = 0,
) -> Station {
  tip = Role { name: "tip", checklist: [Step { text: "Locks the pawls" }] }
  roles: Roles = [butt_role(), tip, Role { name: "spotter" }]
  Station { name, run_minutes, rest_minutes, tries: 2, roles }
}

pub const butt_passes = `{"role":"butt","marks":["done","missed","done"]}`
pub const butt_fails = `{"role":"butt","marks":["missed","done","done"]}`
pub const butt_is_spoiled = `{"role":"butt","marks":["spoiled","done","done"],"partner":"tip"}`
pub const tip_passes = `{"role":"tip","marks":["done"]}`
pub const tip_fails = `{"role":"tip","marks":["missed"]}`
pub const tip_is_spoiled = `{"role":"tip","marks":["spoiled"],"partner":"butt"}`
pub const both_pass: [Str] = [butt_passes, tip_passes]

pub fn knots_station(run_minutes: Int = 4, max_crews: MaxCrews? = none) -> Station {
  Station {
    name: "Knots",
    run_minutes,
    rest_minutes: 0,
    tries: 2,
    roles: [graded("tier")],
    max_crews,
  }
}

pub const tier_passes = `{"role":"tier","marks":["done"]}`

pub fn hose_station(max_crews: MaxCrews? = none) -> Station {
  roles: Roles = [graded("nozzle"), graded("backup")]
  Station { name: "Hose", run_minutes: 8, rest_minutes: 0, tries: 2, roles, max_crews }
}

pub fn drag_station() -> Station {
  roles: Roles = [graded("rescuer"), Role { name: "victim" }]
  Station { name: "Drag", run_minutes: 6, rest_minutes: 0, tries: 2, roles }
}

pub fn maze_station() -> Station {
  Station { name: "Maze", run_minutes: 5, rest_minutes: 120, tries: 2, roles: [graded("crawler")] }
}

// As many stations as an exam may have, which differ only in their names.
pub fn thirty_of(station: Station) -> [Station; 30] {
  var stations: [Station; 30] = [station; 30]
  for i in 0..30 { stations[i].name = "{station.name} {i}" }
  stations
}
