// The reasons that are given while a trainee is away.
import server/scenarios
import ./samples { drag_station, knots_station }
import ./scenes {
  Day, add_station, ask_anywhere, ask_at, holdup_lines, mark_all, reasons, seats, sent_to,
  set_limit, set_presence, set_up_day, with_server,
}

test "another evaluator is sent for only if they could make a crew" with scenarios {
  with_server(() => {
    Day { chief, ruiz, shaw, stations: [drag], .. } = set_up_day([drag_station()], trainees: 2)
    first = ask_at(ruiz, drag)
    expect seats(first) == ["Ann assessed", "Bo helper"]
    mark_all(ruiz, first, "missed")
    set_presence(chief, "Bo", is_present: false)
    expect ask_at(ruiz, drag).body == `{"reason":"short_handed"}`
    expect holdup_lines(chief) == ["Drag! short_handed 6"]
    expect chief.get("/holdups").int_at("stations.0.blocked_retests") == 1

    set_presence(chief, "Bo", is_present: true)
    second = ask_at(ruiz, drag)
    expect seats(second) == ["Bo assessed", "Ann helper"]
    mark_all(ruiz, second, "done")
    expect ask_at(ruiz, drag).body == `{"reason":"needs_other_evaluator"}`
    expect holdup_lines(chief) == ["Drag! needs_other_evaluator 6"]
    expect sent_to(ask_at(shaw, drag)) == "Drag: Ann, Bo"
  })
}

test "the evaluator and the chief are both told when all who need a station are away"
    with scenarios {
  with_server(() => {
    Day { chief, ruiz, stations: [knots], .. } =
      set_up_day([knots_station(run_minutes: 8)], trainees: 2)
    mark_all(ruiz, ask_at(ruiz, knots), "done")
    set_presence(chief, "Bo", is_present: false)
    for limit in ["null", "0", "null"] {
      _ = set_limit(chief, knots, limit)
      expect ask_at(ruiz, knots).body == `{"reason":"all_away"}`
      expect reasons(ask_anywhere(ruiz)) == ["all_away", "Knots all_away"]
      expect holdup_lines(chief) == ["Knots all_away 0"]
      expect chief.get("/holdups").int_at("stations.0.trainees_away") == 1
    }

    _ = add_station(chief, drag_station())
    expect reasons(ask_anywhere(ruiz)) == ["short_handed", "Knots all_away", "Drag short_handed"]

    set_presence(chief, "Bo", is_present: true)
    mark_all(ruiz, ask_at(ruiz, knots), "done")
    for is_present in [true, false] {
      set_presence(chief, "Bo", is_present)
      expect ask_at(ruiz, knots).body == `{"reason":"finished"}`
      expect holdup_lines(chief)[1] == "Knots finished 0"
    }
  })
}
