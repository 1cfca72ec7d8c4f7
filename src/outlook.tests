// The reason that an evaluator is given when there is no crew for them.
import server/scenarios { wait }
import ./samples {
  both_pass, butt_fails, butt_passes, drag_station, hose_station, knots_station, ladder_station,
  tip_is_spoiled, tip_passes,
}
import ./scenes {
  Day, add_station, ask_anywhere, ask_at, class_of, enroll, holdup_lines, mark_all, outcomes,
  reasons, record_of, report, seats, sent_to, set_limit, set_presence, set_up_day, with_server,
}
import ./station { Station }

test "an evaluator who gets no crew is told why, and when to come back" with scenarios {
  with_server(() => {
    Day { chief, ruiz, shaw, stations: [ladder], .. } =
      set_up_day([ladder_station(rest_minutes: 10)], trainees: 2)
    expect ask_at(ruiz, ladder).text_at("reason") == "short_handed"

    _ = enroll(chief, "Cy")
    first = ask_at(ruiz, ladder)
    expect ask_at(shaw, ladder).body == `{"reason":"waiting"}`
    rest_ends = report(ruiz, first, both_pass).text_at("seats.0.rest_ends")
    expect ask_at(shaw, ladder).text_at("ready_at") == rest_ends

    for butt in [butt_passes, butt_fails] {
      wait(10m)
      expect report(ruiz, ask_at(ruiz, ladder), [butt, tip_passes]).status() == 200
    }

    expect ask_at(ruiz, ladder).text_at("reason") == "needs_other_evaluator"
    wait(10m)
    expect report(shaw, ask_at(shaw, ladder), [butt_passes]).status() == 200
    expect ask_at(ruiz, ladder).text_at("reason") == "finished"
  })
}

test "a station that any other evaluator could run isn't called short-handed" with scenarios {
  with_server(() => {
    Day { chief, ruiz, shaw, stations: [ladder], .. } =
      set_up_day([ladder_station(rest_minutes: 10)], trainees: 3)
    for _ in 0..3 {
      expect report(ruiz, ask_at(ruiz, ladder), [butt_fails, tip_is_spoiled]).status() == 200
      wait(10m)
    }

    // Ruiz could assess any of them at the tip, but none of them may take the butt for Ruiz.
    expect ask_at(ruiz, ladder).text_at("reason") == "needs_other_evaluator"
    expect chief.get("/holdups").text_at("stations.0.pace") == "needs_other_evaluator"
    expect ask_at(shaw, ladder).status() == 201
  })
}

test "the only trainee who may fill one role can't be assessed in another" with scenarios {
  with_server(() => {
    Day { chief, ruiz, shaw, stations: [hose], .. } =
      set_up_day([Station { ..hose_station(), tries: 1 }], trainees: 2)
    mark_all(ruiz, ask_at(ruiz, hose), "done")
    swapped = ask_at(ruiz, hose)
    expect sent_to(swapped) == "Hose: Bo, Ann"
    checklists = [
      `{"role":"nozzle","marks":["missed"]}`,
      `{"role":"backup","marks":["spoiled"],"partner":"nozzle"}`,
    ]

    expect outcomes(report(ruiz, swapped, checklists)) == ["out_of_tries", "voided"]
    for by in [ruiz, shaw] { expect ask_at(by, hose).text_at("reason") == "short_handed" }
    expect holdup_lines(chief) == ["Hose! short_handed 8"]
    expect class_of(2).map(name => record_of(chief, name).text_at("standing"))
      == ["in_progress", "failed"]

    _ = enroll(chief, "Cy")
    expect seats(ask_at(ruiz, hose)) == ["Cy assessed", "Ann assessed"]
  })
}

test "another evaluator is sent for only if they could make a crew" with scenarios {
  with_server(() => {
    Day { chief, ruiz, shaw, stations: [drag], .. } = set_up_day([drag_station()], trainees: 2)
    first = ask_at(ruiz, drag)
    expect seats(first) == ["Ann assessed", "Bo helper"]
    mark_all(ruiz, first, "missed")
    set_presence(chief, "Bo", is_present: false)
    expect ask_at(ruiz, drag).body == `{"reason":"short_handed"}`
    expect holdup_lines(chief) == ["Drag! short_handed 6"]
    expect chief.get("/holdups").int_at("stations.0.blocked_retests") == 1

    set_presence(chief, "Bo", is_present: true)
    second = ask_at(ruiz, drag)
    expect seats(second) == ["Bo assessed", "Ann helper"]
    mark_all(ruiz, second, "done")
    expect ask_at(ruiz, drag).body == `{"reason":"needs_other_evaluator"}`
    expect holdup_lines(chief) == ["Drag! needs_other_evaluator 6"]
    expect sent_to(ask_at(shaw, drag)) == "Drag: Ann, Bo"
  })
}

test "the evaluator and the chief are both told when all who need a station are away"
    with scenarios {
  with_server(() => {
    Day { chief, ruiz, stations: [knots], .. } =
      set_up_day([knots_station(run_minutes: 8)], trainees: 2)
    mark_all(ruiz, ask_at(ruiz, knots), "done")
    set_presence(chief, "Bo", is_present: false)
    for limit in ["null", "0", "null"] {
      _ = set_limit(chief, knots, limit)
      expect ask_at(ruiz, knots).body == `{"reason":"all_away"}`
      expect reasons(ask_anywhere(ruiz)) == ["all_away", "Knots all_away"]
      expect holdup_lines(chief) == ["Knots all_away 0"]
      expect chief.get("/holdups").int_at("stations.0.trainees_away") == 1
    }

    _ = add_station(chief, drag_station())
    expect reasons(ask_anywhere(ruiz)) == ["short_handed", "Knots all_away", "Drag short_handed"]

    set_presence(chief, "Bo", is_present: true)
    mark_all(ruiz, ask_at(ruiz, knots), "done")
    for is_present in [true, false] {
      set_presence(chief, "Bo", is_present)
      expect ask_at(ruiz, knots).body == `{"reason":"finished"}`
      expect holdup_lines(chief)[1] == "Knots finished 0"
    }
  })
}

test "a station without room gives the first reason that fits" with scenarios {
  with_server(() => {
    Day { chief, ruiz, shaw, stations: [ladder, knots, hose], .. } =
      set_up_day([ladder_station(), knots_station(max_crews: 1), hose_station()], trainees: 4)
    for name in ["Cy", "Di"] { set_presence(chief, name, is_present: false) }
    expect ask_at(ruiz, ladder).body == `{"reason":"short_handed"}`
    _ = set_limit(chief, ladder, "0")
    expect ask_at(ruiz, ladder).body == `{"reason":"closed"}`

    for _ in 0..2 { mark_all(ruiz, ask_at(ruiz, knots), "missed") }
    _ = ask_at(shaw, knots)
    expect ask_at(ruiz, knots).body == `{"reason":"needs_other_evaluator"}`
    expect ask_at(chief, knots).body == `{"reason":"full"}`
  })
}
