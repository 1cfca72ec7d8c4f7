// Asking at several stations. The random days in exam.tests do so too.
import tasks
import server/scenarios { kill, start, wait }
import ./samples { hose_station, knots_station, ladder_station, maze_station }
import ./scenes {
  Day, ask_among, ask_anywhere, ask_at, call_off, holdup_lines, id_of, log_in, mark_all, reasons,
  refusal, report, seats, sent_to, set_access, set_limit, set_presence, set_up_day, staffing,
  time_at, wait_until, with_server,
}

test "an evaluator is sent to the station with the most time left" with scenarios {
  with_server(() => {
    Day { chief, ruiz, shaw, .. } =
      set_up_day([ladder_station(), knots_station(), hose_station()], trainees: 4)
    expect holdup_lines(chief)
      == ["Hose! no_evaluator 32", "Ladder! no_evaluator 20", "Knots! no_evaluator 16"]
    expect sent_to(ask_anywhere(ruiz)) == "Hose: Ann, Bo"
    expect sent_to(ask_anywhere(shaw)) == "Hose: Cy, Di"
  })
}

test "nobody is sent to a station that's full" with scenarios {
  with_server(() => {
    Day { ruiz, shaw, .. } =
      set_up_day([ladder_station(), knots_station(), hose_station(max_crews: 1)], trainees: 4)
    expect sent_to(ask_anywhere(ruiz)) == "Hose: Ann, Bo"
    expect sent_to(ask_anywhere(shaw)) == "Knots: Cy"
  })
}

test "a tie goes to the station that was set up first" with scenarios {
  with_server(() => {
    Day { ruiz, shaw, stations: [_, knots, hose], .. } =
      set_up_day([ladder_station(), knots_station(run_minutes: 8), hose_station()], trainees: 4)
    expect sent_to(ask_anywhere(ruiz)) == "Knots: Ann"
    expect sent_to(ask_among(shaw, [hose, knots])) == "Knots: Bo"
  })
}

test "an evaluator stays where their last crew was, if they still ask there" with scenarios {
  with_server(() => {
    Day { chief, ruiz, stations: [ladder, knots, hose], .. } =
      set_up_day([ladder_station(), knots_station(), hose_station()], trainees: 4)
    mark_all(ruiz, ask_at(ruiz, knots), "done")
    kill()
    start([])
    called = ask_anywhere(ruiz)
    expect sent_to(called) == "Knots: Bo"

    _ = call_off(chief, called)
    expect sent_to(ask_among(ruiz, [ladder, hose, ladder])) == "Hose: Cy, Di"
    expect staffing(chief)
      == [`Hose running ["ruiz"]`, "Knots no_evaluator []", "Ladder no_evaluator []"]
  })
}

test "a retest comes first, but only once it's in the crew that a station would give"
    with scenarios {
  is_shaw_early = each(true, false)
  with_server(() => {
    Day { ruiz, shaw, stations: [_, knots, _], .. } =
      set_up_day([ladder_station(), knots_station(), hose_station()], trainees: 4)
    mark_all(ruiz, ask_at(ruiz, knots), "missed")
    if is_shaw_early {
      expect sent_to(ask_anywhere(shaw)) == "Hose: Bo, Cy"
      return
    }

    for _ in 0..3 { mark_all(ruiz, ask_at(ruiz, knots), "done") }
    called = ask_anywhere(ruiz)
    expect sent_to(called) == "Hose: Ann, Bo"
    mark_all(ruiz, called, "done")
    expect sent_to(ask_anywhere(shaw)) == "Knots: Ann"
  })
}

test "an evaluator moves on when the next crew would need a helper in a graded role"
    with scenarios {
  is_knots_asked = each(true, false)
  with_server(() => {
    Day { chief, ruiz, stations: [ladder, _, hose], .. } =
      set_up_day([ladder_station(), knots_station(), hose_station()], trainees: 4)
    for name in ["Cy", "Di"] { set_presence(chief, name, is_present: false) }
    backup_is_spoiled = `{"role":"backup","marks":["spoiled"],"partner":"nozzle"}`
    _ = report(ruiz, ask_at(ruiz, hose), [`{"role":"nozzle","marks":["done"]}`, backup_is_spoiled])
    swapped = ask_anywhere(ruiz)
    expect sent_to(swapped) == "Hose: Bo, Ann"
    mark_all(ruiz, swapped, "done")

    if is_knots_asked {
      expect ask_anywhere(ruiz).text_at("crew.station.name") == "Knots"
    } else {
      called = ask_among(ruiz, [hose, ladder])
      expect sent_to(called) == "Hose: Ann, Bo" and seats(called) == ["Ann helper", "Bo assessed"]
    }
  })
}

// Without Ann's rest, Knots would have 12 minutes left to Maze's 10.
test "asking anywhere goes by the rests that are under way" with scenarios {
  with_server(() => {
    Day { chief, ruiz, shaw, stations: [knots, maze], .. } =
      set_up_day([knots_station(run_minutes: 12), maze_station()], trainees: 2)
    mark_all(ruiz, ask_at(ruiz, knots), "done")
    set_presence(chief, "Bo", is_present: false)
    mark_all(ruiz, ask_at(ruiz, maze), "missed")
    set_presence(chief, "Bo", is_present: true)
    expect sent_to(ask_anywhere(shaw)) == "Maze: Bo"
  })
}

// With Shaw counted there, Hose has 16 minutes left to Ladder's 20.
test "an evaluator who has been disabled doesn't shorten a station's time left" with scenarios {
  is_shaw_enabled = each(true, false)
  with_server(() => {
    Day { chief, ruiz, shaw, stations: [_, _, hose], .. } =
      set_up_day([ladder_station(), knots_station(), hose_station()], trainees: 4)
    _ = call_off(chief, ask_at(chief, hose))
    _ = call_off(shaw, ask_at(shaw, hose))
    _ = set_access(chief, id_of(chief, "shaw"), is_shaw_enabled)
    expect ask_anywhere(ruiz).text_at("crew.station.name")
      == if is_shaw_enabled { "Ladder" } else { "Hose" }
  })
}

test "an evaluator who gets no crew waits at every station that they asked at" with scenarios {
  with_server(() => {
    Day { chief, ruiz, stations: [ladder, _, hose], .. } = set_up_day(
      [ladder_station(rest_minutes: 10), knots_station(), hose_station(max_crews: 0)],
      trainees: 4,
    )
    set_presence(chief, "Di", is_present: false)
    called = ask_at(ruiz, ladder)
    nine = time_at(called, "crew.called_at")
    wait(5m)
    mark_all(ruiz, called, "done")
    wait(1m)
    answer = ask_anywhere(ruiz)
    expect reasons(answer) == ["waiting", "Ladder waiting", "Knots waiting", "Hose closed"]
    ready_at = time_at(answer, "ready_at")
    expect nine + 15m <= ready_at < nine + 15m + 1s
    expect [0, 1].all(i => time_at(answer, "stations.{i}.ready_at") == ready_at)
    expect answer.json_at("stations.2") == `{"id":"` + hose + `","name":"Hose","reason":"closed"}`

    kill()
    start([])
    expect staffing(chief)
      == [`Hose closed ["ruiz"]`, `Knots waiting ["ruiz"]`, `Ladder waiting ["ruiz"]`]
    expect holdup_lines(chief)[0] == "Hose! closed 25"

    wait_until(ready_at)
    expect ask_anywhere(ruiz).text_at("crew.station.name") == "Ladder"
    expect staffing(chief) == ["Hose closed []", "Knots no_evaluator []", `Ladder running ["ruiz"]`]
  })
}

test "a closed station that nobody needs is finished, and another can be reopened" with scenarios {
  with_server(() => {
    Day { chief, ruiz, stations: [ladder, knots, hose], .. } =
      set_up_day([ladder_station(), knots_station(), hose_station()], trainees: 4)
    for _ in 0..4 { mark_all(ruiz, ask_at(ruiz, knots), "done") }
    for station in [ladder, knots, hose] { _ = set_limit(chief, station, "0") }
    expect holdup_lines(chief) == ["Hose! closed 32", "Ladder! closed 20", "Knots finished 0"]
    expect reasons(ask_anywhere(ruiz))
      == ["closed", "Ladder closed", "Knots finished", "Hose closed"]
    expect reasons(ask_among(ruiz, [knots])) == ["finished", "Knots finished"]

    expect not set_limit(chief, ladder, "null").contains("max_crews")
    expect ask_anywhere(ruiz).text_at("crew.station.name") == "Ladder"
  })
}

test "a bad list or an unknown station is refused before a crew that's out" with scenarios {
  with_server(() => {
    Day { ruiz, stations: [knots], .. } = set_up_day([knots_station()], trainees: 2)
    expect sent_to(ask_at(ruiz, knots)) == "Knots: Ann"
    expect ask_at(ruiz, "nowhere").status() == 404
    expect ask_among(ruiz, [knots, "nowhere"]).status() == 404
    expect ask_among(ruiz, []).status() == 400
    expect refusal(ask_anywhere(ruiz)) == "409 crew_out"
  })
}

test "an exam with no stations is finished" with scenarios {
  with_server(() => {
    expect ask_anywhere(log_in("chief")).body == `{"reason":"finished","stations":[]}`
  })
}

test "evaluators who ask at the same moment never overfill a station, or share a trainee"
    with scenarios {
  with_server(() => {
    Day { chief, ruiz, shaw, stations: [_, knots, hose], .. } = set_up_day(
      [ladder_station(), knots_station(max_crews: 1), hose_station(max_crews: 1)],
      trainees: 4,
    )
    askers = [ruiz, shaw, chief]
    replies =
      simulate(only: [], () => { tasks.map_index(3, i => ask_among(askers[i], [knots, hose])) })

    expect replies.filter(reply => reply.status() == 201).map(sent_to).sorted()
      == ["Hose: Ann, Bo", "Knots: Cy"]
    expect replies.filter(reply => reply.status() == 200).map(reasons)
      == [["full", "Knots full", "Hose full"]]
  })
}
