// The room at a station.
import server/scenarios { kill, start }
import ./scenes { Day, ask_at, knots_station, ladder, set_limit, set_up_day, with_server }

test "a limit is given at setup, changed at any time, and outlasts a restart" with scenarios {
  with_server(() => {
    Day { chief, ruiz, knots, .. } = set_up_day(second: knots_station(max_crews: 1))
    listed = ruiz.get("/stations")
    expect listed.int_at("stations.1.max_crews") == 1
    expect not listed.json_at("stations.0").contains("max_crews")

    expect ask_at(ruiz, knots).status() == 201
    changed = set_limit(chief, knots, "20")
    expect changed.status() == 200
    expect changed.body == listed.json_at("stations.1").replace(`"max_crews":1`, `"max_crews":20`)

    kill()
    start([])
    expect ruiz.get("/stations").json_at("stations.1") == changed.body
    expect set_limit(chief, knots, "null").body == changed.body.replace(`,"max_crews":20`, "")
    expect not ruiz.get("/stations").contains("max_crews")
  })
}

test "only the chief sets a limit, which is 0 to 20, and nothing else can be set" with scenarios {
  with_server(() => {
    Day { chief, ruiz, knots, .. } = set_up_day(second: knots_station(max_crews: 1))
    expect set_limit(ruiz, knots, "2").status() == 403
    expect set_limit(chief, "nowhere", "2").status() == 404
    for limit in ["-1", "21", "1.5"] {
      expect set_limit(chief, knots, limit).status() == 400
      station = ladder.replace(`"tries":2`, `"tries":2,"max_crews":` + limit)
      expect chief.post("/stations", station).status() == 400
    }

    for body in [`{}`, `{"max_crews":2,"tries":5}`] {
      expect chief.put("/stations/{knots}/capacity", body).status() == 400
    }

    expect chief.get("/stations").int_at("stations.1.max_crews") == 1
  })
}
