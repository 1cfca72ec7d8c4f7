// Data that earlier releases saved. Each folder under test/ is named for what sets its release
// apart.
import json
import server/scenarios { anonymous, becomes_true, kill, move_clock, start, stored_rows }
import ./main
import ./scenes {
  ask_among, ask_anywhere, ask_at, class_of, enroll, id_of, log_in, outcomes, record_of, refusal,
  report, seats, sent_to, set_access, set_limit, set_password, set_presence, settings_for_chief,
  staffing, start_with_chief,
}

// This is from the last release that kept turns in a trainee's own row. At a station with no rest,
// Ruiz failed Ann at the butt and called off 100 crews, after which that release refused him. Shaw
// then called Di, Ed and Flo, who are still out.
const data_before_turn_rows: [(Str, [u8])] = embed "../test/data_before_turn_rows/"

// This is from the last release that had no limits. Its stations are Ladder, Knots and Hose, and
// Ruiz has passed Ann at Knots.
const data_before_limits: [(Str, [u8])] = embed "../test/data_before_limits/"

// This is from the last release that had no hand-overs. Tate has passed Ann at Knots, and Ruiz is
// out there with Bo.
const data_before_hand_overs: [(Str, [u8])] = embed "../test/data_before_hand_overs/"

// This is from the last release that allowed such names, and that couldn't shut out a chief. It has
// the trainees and stations of the test below, a called-off crew of Ruiz's at Knots, and a second
// chief named deputy. The built server wrote it, so none of its passwords works in a scene.
const data_with_odd_names: [(Str, [u8])] = embed "../test/data_with_odd_names/"

// The scene begins at least a minute after that data was written, and before the server has been
// started.
fn with_old_data(files: [(Str, [u8])], scene: fn()) {
  scenarios.run(main.main, autostart: false, settings: settings_for_chief("chief"), () => {
    for (name, bytes) in files { scenarios.write_file("data/{name}", bytes) }
    move_clock(1m)
    scene()
  })
}

test "old data keeps its turns, tries, retests and open crews" with scenarios {
  with_old_data(data_before_turn_rows, () => {
    start([])
    (chief, ruiz, shaw) = (log_in("chief"), log_in("ruiz"), log_in("shaw"))
    ann = record_of(chief, "Ann")
    expect ann.int_at("turns.size") == 101 and ann.text_at("turns.0.outcome") == "retest"
    expect every i in 1..=100 { ann.text_at("turns.{i}.outcome") == "called_off" }
    expect ann.json_at("remaining.0")
      == `{"station":"Ladder","role":"butt","tries_left":1,"is_retest":true}`

    called = ask_at(ruiz, chief.get("/stations").text_at("stations.0.id"))
    expect called.status() == 201
    expect seats(called) == ["Cy assessed", "Ann assessed", "Bo helper"]

    expect record_of(chief, "Di").text_at("activity") == "in_crew"
    passes = `{"checklists":[{"role":"butt","marks":["done"]},{"role":"tip","marks":["done"]}]}`
    reported = shaw.post("/crews/{shaw.get("/crews").text_at("crews.0.id")}/report", passes)
    expect outcomes(reported) == ["passed", "passed", "helped"]

    kill()
    start([])
    expect record_of(chief, "Ann").int_at("turns.size") == 102
  })
}

// This runs many times, with a crash, a power loss or a bad disk at each write in turn.
test "whatever fails during the upgrade, no turn is lost" with scenarios {
  set_time_limit(120s)
  with_old_data(data_before_turn_rows, () => {
    simulate(() => start([]))

    // A start whose tasks are resumed late may not be listening yet.
    expect becomes_true(10s, () => anonymous().get("/healthz").end is :status(200))
    chief = log_in("chief")
    expect class_of(6).map(name => record_of(chief, name).int_at("turns.size"))
      == [101, 101, 101, 1, 1, 1]
    expect stored_rows("trainees").is_empty()
  })
}

test "data from before there were limits has none, and keeps Ruiz at his station" with scenarios {
  with_old_data(data_before_limits, () => {
    start([])
    (chief, ruiz) = (log_in("chief"), log_in("ruiz"))
    stations = chief.get("/stations")
    expect stations.int_at("stations.size") == 3 and not stations.contains("max_crews")

    hose = stations.text_at("stations.2.id")
    expect ask_among(ruiz, []).status() == 400
    expect ruiz.post("/crews", `{"stations":null}`).status() == 400
    expect ask_among(ruiz, [hose, "nowhere"]).status() == 404
    expect staffing(chief)
      == ["Hose no_evaluator []", `Knots running ["ruiz"]`, "Ladder no_evaluator []"]

    expect sent_to(ask_anywhere(ruiz)) == "Knots: Bo"
    expect refusal(ask_anywhere(ruiz)) == "409 crew_out"

    expect set_limit(ruiz, hose, "1").status() == 403
    expect ["-1", "21"].all(limit => set_limit(chief, hose, limit).status() == 400)
    expect set_limit(chief, "nowhere", "1").status() == 404
  })
}

test "a crew from before there were hand-overs can be handed over" with scenarios {
  with_old_data(data_before_hand_overs, () => {
    start([])
    chief = log_in("chief")
    crew = "/crews/{log_in("ruiz").get("/crews").text_at("crews.0.id")}"
    to_shaw = json.object().put("evaluator", id_of(chief, "shaw")).finish()
    expect chief.post("{crew}/hand-over", to_shaw).status() == 200
    passes = `{"checklists":[{"role":"tier","marks":["done"]}]}`
    expect outcomes(log_in("shaw").post("{crew}/report", passes)) == ["passed"]

    expect class_of(2).map(name => record_of(chief, name).text_at("turns.0.evaluator"))
      == ["tate", "shaw"]
    expect sent_to(ask_anywhere(log_in("tate"))) == "Knots: Cy"
  })
}

test "names that would now be refused go on working" with scenarios {
  with_old_data(data_with_odd_names, () => {
    boss = start_with_chief("boss")
    for place, name in ["Ann Lee", "Ann  Lee", "\u{200b}"] {
      expect record_of(boss, name).text_at("id")
        == boss.get("/trainees").text_at("trainees.{place}.id")
      for is_present in [false, true] { set_presence(boss, name, is_present) }
    }

    listed = boss.get("/stations")
    expect ["name", "roles.0.name", "roles.1.name"].map(it => listed.text_at("stations.0.{it}"))
      == ["Roof\nladder", "tip man", "tip  man"]
    roof = listed.text_at("stations.0.id")
    expect set_limit(boss, roof, "1").status() == 200
    checklists = [`{"role":"tip  man","marks":["missed"]}`, `{"role":"tip man","marks":["done"]}`]
    expect outcomes(report(boss, ask_at(boss, roof), checklists)) == ["passed", "retest"]

    expect refusal(enroll(boss, "ANN LEE")) == "409 taken"
    expect enroll(boss, "Bo").status() == 201
    expect boss.delete("/stations/{listed.text_at("stations.1.id")}").status() == 204
    expect record_of(boss, "Ann Lee").text_at("turns.0.station") == "Knots"
  })
}

test "a new chief can shut out those of an earlier release, who stay equals" with scenarios {
  with_old_data(data_with_odd_names, () => {
    boss = start_with_chief("boss")
    for name in ["chief", "deputy"] {
      expect set_password(boss, id_of(boss, name), "{name} password").status() == 204
    }

    for (by, other) in [("chief", "deputy"), ("deputy", "chief"), ("deputy", "boss")] {
      expect set_access(log_in(by), id_of(boss, other), is_enabled: false).status() == 403
    }

    for name in ["chief", "deputy"] {
      expect set_access(boss, id_of(boss, name), is_enabled: false).status() == 200
    }
  })
}
