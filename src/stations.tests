// Setting up a station, the room that it has, and removing it.
import json
import tasks
import server/scenarios { anonymous, kill, start, wait }
import ./samples { drag_station, hose_station, knots_station, ladder_station, thirty_of }
import ./scenes {
  Day, add_station, ask_among, ask_anywhere, ask_at, call_off, class_of, crew_path, holdup_lines,
  id_of, log_in, mark_all, outcomes, post_station, record_of, refusal, report, seats, sent_to,
  set_access, set_limit, set_up_day, staffing, time_at, with_server,
}
import ./station { Station }

// --- Setting up

test "the chief adds a station, which survives a crash" with scenarios {
  with_server(() => {
    chief = log_in("chief")
    expect post_station(anonymous(), ladder_station()).status() == 401
    id = add_station(chief, ladder_station())
    expect post_station(chief, ladder_station("LADDER")).text_at("error") == "taken"

    kill()
    start([])
    listed = chief.get("/stations")
    expect listed.int_at("stations.size") == 1 and listed.text_at("stations.0.id") == id
    expect listed.text_at("stations.0.roles.1.checklist.0.text") == "Locks the pawls"
  })
}

// The other scenes encode a `Station`, so they wouldn't notice if a field were renamed or required.
test "a station's body may leave out the fields that have defaults" with scenarios {
  with_server(() => {
    added = log_in("chief").post(
      "/stations",
      `
        {"name":"Ladder","run_minutes":5,"rest_minutes":10,"tries":2,"roles":[
          {"name":"butt","allowed_misses":1,"checklist":[
            {"text":"Checks overhead","is_critical":true},{"text":"Heels"},{"text":"Calls commands"}]},
          {"name":"tip","checklist":[{"text":"Locks the pawls"}]},
          {"name":"spotter"}]}
        `,
    )
    expect added.status() == 201
    expect json.decode<Station>(added.body) == ladder_station(rest_minutes: 10)
  })
}

test "a station that makes no sense is refused" with scenarios {
  with_server(() => {
    chief = log_in("chief")
    faults: List<(Text, Text)> = [
      ("name", `" "`),
      ("tries", "0"),
      ("rest_minutes", "-1"),
      ("roles.0.allowed_misses", "3"),
      ("roles.2.name", `"Tip"`),
      ("roles", `[{"name":"ungraded"}]`),
    ]

    for fault in faults {
      expect post_station(chief, ladder_station(), [fault]).status() == 400
    }
  })
}

test "an exam has at most 30 stations" with scenarios {
  with_server(() => {
    chief = log_in("chief")
    for i in 1..=31 {
      reply = post_station(chief, ladder_station("Ladder {i}"))
      expect reply.status() == if i <= 30 { 201 } else { 409 }
    }
  })
}

// --- Room

test "a limit is given at setup, changed at any time, and outlasts a restart" with scenarios {
  with_server(() => {
    Day { chief, ruiz, stations: [_, knots, _], .. } =
      set_up_day([ladder_station(), knots_station(max_crews: 1), hose_station()], trainees: 4)
    listed = ruiz.get("/stations")
    expect listed.int_at("stations.1.max_crews") == 1
    expect not listed.json_at("stations.0").contains("max_crews")

    expect ask_at(ruiz, knots).status() == 201
    changed = set_limit(chief, knots, "20")
    expect changed.status() == 200
    expect changed.body == listed.json_at("stations.1").replace(`"max_crews":1`, `"max_crews":20`)

    kill()
    start([])
    expect ruiz.get("/stations").json_at("stations.1") == changed.body
    expect set_limit(chief, knots, "null").body == changed.body.replace(`,"max_crews":20`, "")
    expect not ruiz.get("/stations").contains("max_crews")
  })
}

test "only the chief sets a limit, which is 0 to 20, and nothing else can be set" with scenarios {
  with_server(() => {
    Day { chief, ruiz, stations: [_, knots, _], .. } =
      set_up_day([ladder_station(), knots_station(max_crews: 1), hose_station()], trainees: 4)
    expect set_limit(ruiz, knots, "2").status() == 403
    expect set_limit(chief, "nowhere", "2").status() == 404
    for limit in ["-1", "21", "1.5"] {
      expect set_limit(chief, knots, limit).status() == 400
      expect post_station(chief, drag_station(), [("max_crews", limit)]).status() == 400
    }

    for body in [`{}`, `{"max_crews":2,"tries":5}`] {
      expect chief.put("/stations/{knots}/capacity", body).status() == 400
    }

    expect chief.get("/stations").int_at("stations.1.max_crews") == 1
  })
}

test "every crew that's out takes room, and a lower limit ends none" with scenarios {
  with_server(() => {
    Day { chief, ruiz, shaw, stations: [_, knots, _], .. } =
      set_up_day([ladder_station(), knots_station(max_crews: 1), hose_station()], trainees: 4)
    askers = [ruiz, shaw]
    replies = simulate(only: [], () => tasks.map_index(2, i => ask_at(askers[i], knots)))
    (won, lost) = if replies[0].status() == 201 { (0, 1) } else { (1, 0) }
    expect seats(replies[won]) == ["Ann assessed"]
    expect replies[lost].status() == 200 and replies[lost].body == `{"reason":"full"}`
    expect staffing(chief)[1] == `Knots running ["ruiz","shaw"]`
    expect holdup_lines(chief)[2] == "Knots running 16"
    expect chief.get("/holdups").int_at("stations.2.max_crews") == 1

    _ = set_limit(chief, knots, "2")
    expect holdup_lines(chief)[2] == "Knots running 8"
    second = ask_at(askers[lost], knots)
    expect seats(second) == ["Bo assessed"]

    _ = set_limit(chief, knots, "0")
    expect chief.get("/crews").int_at("crews.size") == 2
    expect holdup_lines(chief)[2] == "Knots! closed 16"

    _ = set_limit(chief, knots, "1")
    mark_all(ruiz, if won == 0 { replies[0] } else { second }, "done")
    expect ask_at(ruiz, knots).body == `{"reason":"full"}`
    mark_all(shaw, if won == 0 { second } else { replies[1] }, "done")
    expect seats(ask_at(ruiz, knots)) == ["Cy assessed"]
  })
}

test "an overdue or a stranded crew still takes room, and is shown before `closed`" with scenarios {
  with_server(() => {
    Day { chief, ruiz, shaw, stations: [_, _, hose], .. } =
      set_up_day([ladder_station(), knots_station(), hose_station(max_crews: 1)], trainees: 4)
    expect ask_at(ruiz, hose).status() == 201
    wait(21m)
    for (is_enabled, pace) in [(true, "overdue_crew"), (false, "stranded_crew")] {
      _ = set_access(chief, id_of(chief, "ruiz"), is_enabled)
      expect ask_at(shaw, hose).body == `{"reason":"full"}`
      _ = set_limit(chief, hose, "0")
      expect holdup_lines(chief)[0] == "Hose! {pace} 32"
      _ = set_limit(chief, hose, "1")
    }
  })
}

// --- Removing

test "a station can be removed before its first crew, but not during it" with scenarios {
  with_server(() => {
    Day { chief, stations: [ladder, typo], .. } =
      set_up_day([ladder_station(), ladder_station("Lader")], trainees: 3)
    _ = ask_at(chief, ladder)
    expect [typo, typo, ladder].map(id => chief.delete("/stations/{id}").status())
      == [204, 404, 409]
  })
}

test "a station whose only crew was called off can be removed, and its turns are kept"
    with scenarios {
  with_server(() => {
    Day { chief, ruiz, stations: [knots], .. } =
      set_up_day([knots_station(run_minutes: 8)], trainees: 2)
    for _ in 0..2 { mark_all(ruiz, ask_at(ruiz, knots), "done") }
    mistake = Station { ..hose_station(), rest_minutes: 10 }
    hose = add_station(chief, mistake)
    called = ask_anywhere(ruiz)
    expect sent_to(called) == "Hose: Ann, Bo"
    expect refusal(chief.delete("/stations/{hose}")) == "409 in_use"

    wait(1m)
    ended = call_off(ruiz, called)
    (nine, rest_ends) = (time_at(called, "crew.called_at"), time_at(ended, "seats.0.rest_ends"))
    expect nine + 11m <= rest_ends < nine + 11m + 1s
    expect chief.delete("/stations/{hose}").status() == 204

    start([])
    for name in class_of(2) {
      record = record_of(chief, name)
      expect record.text_at("standing") == "passed" and time_at(record, "rest_ends") == rest_ends
      expect record.int_at("turns.size") == 2 and record.text_at("turns.1.station") == "Hose"
      expect record.text_at("turns.1.outcome") == "called_off"
    }

    expect ruiz.get(crew_path(called)).body == ended.body
    expect refusal(report(ruiz, called, [])) == "409 crew_ended"
    expect ruiz.get("/stations").int_at("stations.size") == 1
    expect holdup_lines(chief) == ["Knots finished 0"]
    for reply in [
      ask_at(ruiz, hose),
      ask_among(ruiz, [hose]),
      set_limit(chief, hose, "1"),
      chief.delete("/stations/{hose}"),
    ] {
      expect reply.status() == 404
    }

    expect ask_anywhere(ruiz).text_at("reason") == "finished"

    wait(1m)
    answer = ask_at(ruiz, add_station(chief, mistake))
    expect answer.text_at("reason") == "waiting" and time_at(answer, "ready_at") == rest_ends
    expect refusal(chief.delete("/stations/{knots}")) == "409 in_use"
  })
}

test "a station whose only report voided the attempt can't be removed" with scenarios {
  with_server(() => {
    Day { chief, ruiz, stations: [drag], .. } = set_up_day([drag_station()], trainees: 2)
    spoiled = `{"role":"rescuer","marks":["spoiled"],"partner":"victim"}`
    expect outcomes(report(ruiz, ask_at(ruiz, drag), [spoiled])) == ["voided", "helped"]
    _ = call_off(ruiz, ask_at(ruiz, drag))
    expect refusal(chief.delete("/stations/{drag}")) == "409 in_use"
  })
}

test "a removed station frees its place among the 30" with scenarios {
  with_server(() => {
    Day { chief, ruiz, stations, .. } = set_up_day(thirty_of(knots_station()), trainees: 2)
    _ = call_off(ruiz, ask_at(ruiz, stations[0]))
    expect chief.delete("/stations/{stations[0]}").status() == 204
    expect [hose_station(), drag_station()].map(it => post_station(chief, it).status())
      == [201, 409]
  })
}

test "when a removal and a request for a crew race, just one of them works" with scenarios {
  with_server(() => {
    Day { chief, ruiz, stations: [knots], .. } = set_up_day([knots_station()], trainees: 2)
    _ = call_off(ruiz, ask_at(ruiz, knots))
    statuses = simulate(only: [], () => tasks.map_index(2, i => {
      (if i == 0 { ask_at(ruiz, knots) } else { chief.delete("/stations/{knots}") }).status()
    }))

    expect statuses is [201, 409] | [404, 204]
  })
}
