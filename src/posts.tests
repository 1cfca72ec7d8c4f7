// Where an evaluator counts as being, and for how long.
import server/scenarios { TestClient, kill, start, wait }
import ./samples { both_pass, drag_station, hose_station, knots_station, ladder_station }
import ./scenes {
  Day, add_station, ask_among, ask_at, id_of, mark_all, reasons, report, set_access, set_presence,
  set_up_day, staffing, time_at, wait_until, with_server,
}

test "each request that gets no crew moves the evaluator to just the stations that it names"
    with scenarios {
  with_server(() => {
    Day { chief, ruiz, stations: [knots, drag], .. } =
      set_up_day([knots_station(max_crews: 0), drag_station()], trainees: 1)
    expect reasons(ask_among(ruiz, [drag, knots, drag]))
      == ["closed", "Knots closed", "Drag short_handed"]
    expect staffing(chief) == [`Drag short_handed ["ruiz"]`, `Knots closed ["ruiz"]`]

    expect ask_at(ruiz, drag).body == `{"reason":"short_handed"}`
    expect staffing(chief) == [`Drag short_handed ["ruiz"]`, "Knots closed []"]

    expect reasons(ask_among(ruiz, [knots])) == ["closed", "Knots closed"]
    expect staffing(chief) == ["Drag no_evaluator []", `Knots closed ["ruiz"]`]
  })
}

// Ruiz reports two passes at 9:05 and asks again at 9:06. Returns the `ready_at` that he's given.
fn ask_during_rest(ruiz: TestClient, ladder: Str) -> Moment {
  called = ask_at(ruiz, ladder)
  wait(5m)
  rest_ends = time_at(report(ruiz, called, both_pass), "seats.0.rest_ends")
  wait(1m)
  answer = ask_at(ruiz, ladder)
  expect answer.text_at("reason") == "waiting" and time_at(answer, "ready_at") == rest_ends
  rest_ends
}

test "an evaluator who waits out a long rest stays listed, even after a restart" with scenarios {
  with_server(() => {
    Day { chief, ruiz, stations: [ladder], .. } =
      set_up_day([ladder_station(rest_minutes: 45)], trainees: 3)
    ready_at = ask_during_rest(ruiz, ladder)
    kill()
    start([])
    wait_until(ready_at - 10m)
    expect staffing(chief) == [`Ladder waiting ["ruiz"]`]
    wait_until(ready_at + 4m)
    expect staffing(chief) == [`Ladder running ["ruiz"]`]
    wait_until(ready_at + 5m)
    expect staffing(chief) == ["Ladder no_evaluator []"]
  })
}

test "an evaluator waits only where they last asked, and not once disabled" with scenarios {
  with_server(() => {
    Day { chief, ruiz, stations: [ladder], .. } =
      set_up_day([ladder_station(rest_minutes: 45)], trainees: 3)
    ready_at = ask_during_rest(ruiz, ladder)
    wait(4m)
    _ = ask_at(ruiz, add_station(chief, ladder_station("Hose", rest_minutes: 45)))
    expect staffing(chief) == [`Hose waiting ["ruiz"]`, "Ladder no_evaluator []"]

    wait_until(ready_at + 4m)
    unstaffed: List<Text> = ["Hose no_evaluator []", "Ladder no_evaluator []"]
    _ = set_access(chief, id_of(chief, "ruiz"), is_enabled: false)
    expect staffing(chief) == unstaffed
    _ = set_access(chief, id_of(chief, "ruiz"), is_enabled: true)
    expect staffing(chief) == [`Hose running ["ruiz"]`, "Ladder no_evaluator []"]
    wait_until(ready_at + 5m)
    expect staffing(chief) == unstaffed
  })
}

test "a short rest doesn't cut an evaluator's 30 minutes short" with scenarios {
  with_server(() => {
    Day { chief, ruiz, stations: [ladder], .. } =
      set_up_day([ladder_station(rest_minutes: 10)], trainees: 3)
    _ = ask_during_rest(ruiz, ladder)
    wait(29m)
    expect staffing(chief) == [`Ladder running ["ruiz"]`]
    wait(1m)
    expect staffing(chief) == ["Ladder no_evaluator []"]
  })
}

test "a long wait goes by the answer's `ready_at`, and a refused request doesn't end it"
    with scenarios {
  with_server(() => {
    Day { chief, ruiz, stations: [ladder, knots, hose], .. } = set_up_day(
      [ladder_station(rest_minutes: 45), knots_station(), hose_station(max_crews: 0)],
      trainees: 4,
    )
    set_presence(chief, "Di", is_present: false)
    mark_all(ruiz, ask_at(ruiz, ladder), "done")
    ready_at = time_at(ask_among(ruiz, [hose, knots]), "ready_at")
    expect ask_at(ruiz, "nowhere").status() == 404 and ask_among(ruiz, ["nowhere"]).status() == 404

    wait_until(ready_at + 4m)
    expect staffing(chief)
      == [`Hose closed ["ruiz"]`, `Knots running ["ruiz"]`, "Ladder no_evaluator []"]
    wait_until(ready_at + 5m)
    expect staffing(chief) == ["Hose closed []", "Knots no_evaluator []", "Ladder no_evaluator []"]
  })
}
