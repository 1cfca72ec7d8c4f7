import server/scenarios { anonymous, kill, start }
import ./scenes { chief_settings, ladder, log_in }

fn with_server(scene: fn()) { scenarios.run(main, settings: chief_settings, scene) }

test "the chief adds a station, which survives a crash" with scenarios {
  with_server(() => {
    chief = log_in("chief")
    expect anonymous().post("/stations", ladder).status() == 401
    id = chief.post("/stations", ladder).text_at("id")
    expect chief.post("/stations", ladder.replace("Ladder", "LADDER")).text_at("error") == "taken"

    kill()
    start([])
    listed = chief.get("/stations")
    expect listed.int_at("stations.size") == 1 and listed.text_at("stations.0.id") == id
    expect listed.text_at("stations.0.roles.1.checklist.0.text") == "Locks the pawls"
  })
}

test "a station that makes no sense is refused" with scenarios {
  with_server(() => {
    chief = log_in("chief")
    for body in [
      ladder.replace("Ladder raise", " "),
      ladder.replace(`"tries":2`, `"tries":0`),
      ladder.replace(`"rest_minutes":10`, `"rest_minutes":-1`),
      ladder.replace(`"allowed_misses":1`, `"allowed_misses":3`),
      ladder.replace("spotter", "Tip"),
      `{"name":"a","run_minutes":5,"rest_minutes":0,"tries":2,"roles":[{"name":"ungraded"}]}`,
    ] {
      expect chief.post("/stations", body).status() == 400
    }
  })
}

test "an exam has at most 30 stations" with scenarios {
  with_server(() => {
    chief = log_in("chief")
    for i in 1..=31 {
      reply = chief.post("/stations", ladder.replace("raise", "{i}"))
      expect reply.status() == if i <= 30 { 201 } else { 409 }
    }
  })
}
