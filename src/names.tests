// Which names are the same, and which are refused.
import json
import server/scenarios { TestClient }
import ./scenes { log_in, with_server }

// A station's body, with names that the program's own types may not allow.
fn station_body(name: Str, roles: [Str] = ["tier"]) -> Text {
  graded = roles.map(role => `{"name":` + json.quote(role) + `,"checklist":[{"text":"Lifts"}]}`)
  `{"name":`
    + json.quote(name)
    + `,"run_minutes":5,"rest_minutes":0,"tries":2,"roles":[`
    + graded.join(",")
    + "]}"
}

// Adds a trainee and a station of this name, and returns the status that both get.
fn add_both(chief: TestClient, name: Str) -> Int {
  trainee = chief.post("/trainees", json.object().put("name", name).finish())
  station = chief.post("/stations", station_body(name))
  expect trainee.status() == station.status()
  for reply in [copy trainee, station] {
    if reply.status() == 201 { expect reply.text_at("name") == name }
    if reply.status() == 409 { expect reply.text_at("error") == "taken" }
  }

  trainee.status()
}

test "a name can't be added again with other spaces, or with an invisible character"
    with scenarios {
  with_server(() => {
    chief = log_in("chief")
    expect add_both(chief, "Ann Lee") == 201
    for name in ["ann  lee", "Ann\u{a0}Lee", "Ann Lee\u{200b}"] {
      expect add_both(chief, name) == 409
    }

    // The last begins with a Cyrillic letter.
    for name in ["AnnLee", "Ann Lée", "Cy  Orr", "\u{410}nn Lee"] {
      expect add_both(chief, name) == 201
    }

    expect add_both(chief, "Cy Orr") == 409
    expect chief.post("/stations", station_body("Ladder", ["tip man", "tip  man"])).status() == 400
  })
}

test "a name with nothing visible, or with a control character, is refused" with scenarios {
  with_server(() => {
    chief = log_in("chief")
    for name in ["\u{200b}", " \u{200b} ", "Di\nFox", "Di\tFox"] {
      expect add_both(chief, name) == 400
      refused = chief.post("/stations", station_body("Ladder", ["butt", name]))
      expect refused.status() == 400 and refused.text_at("field") == "roles[1].name"
    }
  })
}
