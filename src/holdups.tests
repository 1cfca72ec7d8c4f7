// What the chief sees of each station. posts.tests has which evaluators are listed there.
import server/scenarios { TestClient, wait }
import ./samples {
  both_pass, butt_fails, butt_passes, hose_station, knots_station, ladder_station, maze_station,
  tip_passes,
}
import ./scenes {
  Day, ask_at, call_off, class_of, crew_path, holdup_lines, id_of, mark_all, outcomes, report,
  sent_to, set_access, set_presence, set_up_day, time_at, wait_until, with_server,
}
import ./station { Station }

// --- The pace

test "the day is held up by the slowest station, and by any that has no evaluator" with scenarios {
  with_server(() => {
    slow = ladder_station("Hose", run_minutes: 20, rest_minutes: 10)
    Day { chief, ruiz, shaw, stations: [ladder, hose], .. } =
      set_up_day([ladder_station(rest_minutes: 10), slow], trainees: 9)
    _ = ask_at(ruiz, hose)
    expect holdup_lines(chief) == ["Ladder! no_evaluator 45", "Hose! running 180"]

    at_ladder = ask_at(shaw, ladder)
    expect holdup_lines(chief) == ["Hose! running 180", "Ladder running 45"]
    _ = ask_at(chief, hose)
    expect holdup_lines(chief) == ["Hose! running 100", "Ladder running 45"]

    wait(1h)
    _ = report(shaw, at_ladder, both_pass)
    expect holdup_lines(chief) == ["Hose! overdue_crew 100", "Ladder waiting 40"]
    wait(30m)
    expect holdup_lines(chief) == ["Hose! overdue_crew 100", "Ladder! no_evaluator 40"]
  })
}

test "the chief sees a station that's stuck on a retest, or short of trainees" with scenarios {
  with_server(() => {
    Day { chief, ruiz, stations: [ladder], .. } =
      set_up_day([ladder_station(rest_minutes: 10)], trainees: 3)
    for butt in [butt_passes, butt_passes, butt_fails] {
      expect report(ruiz, ask_at(ruiz, ladder), [butt, tip_passes]).status() == 200
      wait(10m)
    }

    expect holdup_lines(chief) == ["Ladder! needs_other_evaluator 5"]
    expect chief.get("/holdups").int_at("stations.0.blocked_retests") == 1

    set_presence(chief, "Ann", is_present: false)
    _ = ask_at(chief, ladder)
    expect holdup_lines(chief) == ["Ladder! short_handed 5"]

    set_presence(chief, "Ann", is_present: true)
    expect report(chief, ask_at(chief, ladder), [butt_passes]).status() == 200
    expect holdup_lines(chief) == ["Ladder finished 0"]
  })
}

test "an evaluator who has been disabled doesn't keep a station running" with scenarios {
  with_server(() => {
    Day { chief, ruiz, stations: [ladder], .. } =
      set_up_day([ladder_station(rest_minutes: 10)], trainees: 3)
    called = ask_at(ruiz, ladder)
    _ = set_access(chief, id_of(chief, "ruiz"), is_enabled: false)
    expect holdup_lines(chief) == ["Ladder! stranded_crew 35"]

    _ = set_access(chief, id_of(chief, "ruiz"), is_enabled: true)
    expect holdup_lines(chief) == ["Ladder! running 35"]

    _ = set_access(chief, id_of(chief, "ruiz"), is_enabled: false)
    _ = call_off(chief, called)
    expect holdup_lines(chief) == ["Ladder! no_evaluator 35"]
    expect chief.get("/holdups").json_at("stations.0.evaluators") == "[]"
  })
}

test "an overdue crew holds up the day, and can still be reported" with scenarios {
  with_server(() => {
    Day { chief, ruiz, stations: [ladder], .. } =
      set_up_day([ladder_station(rest_minutes: 10)], trainees: 3)
    called = ask_at(ruiz, ladder)
    (nine, crew) = (time_at(called, "crew.called_at"), crew_path(called))
    expect time_at(called, "crew.overdue_at") == nine + 15m

    wait_until(nine + 15m - 1s)
    expect holdup_lines(chief) == ["Ladder! running 35"]
    wait_until(nine + 15m)
    expect holdup_lines(chief) == ["Ladder! overdue_crew 35"]
    expect time_at(chief.get(crew), "overdue_at") == nine + 15m
    expect time_at(chief.get("/crews"), "crews.0.overdue_at") == nine + 15m

    wait_until(nine + 40m)
    roster = chief.get("/trainees")
    expect [0, 1, 2].all(i => roster.text_at("trainees.{i}.activity") == "in_crew")
    reported = report(ruiz, called, both_pass)
    expect outcomes(reported) == ["passed", "passed", "helped"]
    expect not reported.contains("overdue_at") and not chief.get(crew).contains("overdue_at")
    expect nine + 50m <= time_at(reported, "seats.0.rest_ends") < nine + 50m + 1s
    expect holdup_lines(chief) == ["Ladder! waiting 30"]
  })
}

test "one overdue crew stalls a station, and only a stranded crew comes first" with scenarios {
  with_server(() => {
    Day { chief, ruiz, shaw, stations: [ladder], .. } =
      set_up_day([ladder_station(rest_minutes: 10)], trainees: 6)
    called = ask_at(ruiz, ladder)
    wait(10m)
    expect ask_at(shaw, ladder).status() == 201
    wait(6m)
    expect holdup_lines(chief) == ["Ladder! overdue_crew 35"]

    _ = set_access(chief, id_of(chief, "ruiz"), is_enabled: false)
    expect holdup_lines(chief) == ["Ladder! stranded_crew 35"]
    expect not call_off(chief, called).contains("overdue_at")
    expect holdup_lines(chief) == ["Ladder! running 35"]
  })
}

test "an overdue crew holds up the day even if everyone has been marked away" with scenarios {
  with_server(() => {
    Day { chief, stations: [ladder], .. } =
      set_up_day([ladder_station(rest_minutes: 10)], trainees: 3)
    _ = ask_at(chief, ladder)
    for name in class_of(3) { set_presence(chief, name, is_present: false) }
    expect holdup_lines(chief) == ["Ladder all_away 0"]
    wait(15m)
    expect holdup_lines(chief) == ["Ladder! overdue_crew 0"]
  })
}

// --- The work and the time that are left

// The first station's `trainees_left`, `trainees_away` and `crews_left`.
fn counts_left(chief: TestClient) -> List<Int> {
  reply = chief.get("/holdups")
  ["trainees_left", "trainees_away", "crews_left"].map(name => reply.int_at("stations.0.{name}"))
}

test "the chief sees how many trainees and crews a station has left" with scenarios {
  with_server(() => {
    Day { chief, stations: [ladder], .. } =
      set_up_day([ladder_station(rest_minutes: 10)], trainees: 4)
    expect counts_left(chief) == [4, 0, 4]
    set_presence(chief, "Di", is_present: false)
    expect counts_left(chief) == [3, 1, 3]

    // A crew that's out still counts. Ann and Bo then pass one role each, and Cy helps.
    called = ask_at(chief, ladder)
    expect counts_left(chief) == [3, 1, 3]
    _ = report(chief, called, both_pass)
    expect counts_left(chief) == [3, 1, 2]

    for _ in 0..2 {
      wait(10m)
      _ = report(chief, ask_at(chief, ladder), both_pass)
    }

    // Ann has finished, so it doesn't count that she's away. Di needs a crew for each role.
    set_presence(chief, "Ann", is_present: false)
    expect counts_left(chief) == [0, 1, 0]
    set_presence(chief, "Di", is_present: true)
    expect counts_left(chief) == [1, 0, 2]
  })
}

// Six trainees make two crews, so the ladder takes three rounds, with an hour's rest between them.
test "the slowest station can be one whose crews keep waiting for rested trainees" with scenarios {
  with_server(() => {
    slow = ladder_station("Hose", run_minutes: 15, rest_minutes: 10)
    Day { chief, ruiz, shaw, stations: [ladder, hose], .. } =
      set_up_day([ladder_station(rest_minutes: 60), slow], trainees: 6)
    _ = ask_at(ruiz, ladder)
    _ = ask_at(shaw, hose)
    expect holdup_lines(chief) == ["Ladder! running 135", "Hose running 90"]
  })
}

test "a station whose retest is waiting for a long rest holds up the day" with scenarios {
  with_server(() => {
    Day { chief, ruiz, shaw, tate, stations: [knots, maze] } =
      set_up_day([knots_station(run_minutes: 8), maze_station()], trainees: 2)
    mark_all(ruiz, ask_at(ruiz, knots), "done")
    at_knots = ask_at(shaw, knots)
    expect sent_to(at_knots) == "Knots: Bo"
    mark_all(ruiz, ask_at(ruiz, maze), "missed")
    eleven = time_at(ask_at(tate, maze), "ready_at")
    expect holdup_lines(chief) == ["Maze! waiting 125", "Knots running 8"]

    set_presence(chief, "Ann", is_present: false)
    expect holdup_lines(chief) == ["Knots! running 8", "Maze waiting 5"]
    set_presence(chief, "Ann", is_present: true)

    wait_until(eleven - 115m)
    mark_all(shaw, at_knots, "done")
    wait_until(eleven - 89m - 30s)
    expect holdup_lines(chief) == ["Maze! running 95", "Knots finished 0"]
    wait_until(eleven)
    expect holdup_lines(chief) == ["Maze! running 10", "Knots finished 0"]
  })
}

test "a rest counts at every station that the trainee needs" with scenarios {
  with_server(() => {
    Day { chief, ruiz, shaw, tate, stations: [maze, knots] } =
      set_up_day([maze_station(), knots_station(run_minutes: 8)], trainees: 2)
    mark_all(ruiz, ask_at(ruiz, maze), "missed")
    expect sent_to(ask_at(shaw, knots)) == "Knots: Bo"
    _ = ask_at(tate, maze)
    expect holdup_lines(chief) == ["Knots! running 128", "Maze waiting 125"]
  })
}

test "a rest comes before all of a trainee's runs, and the rests between them" with scenarios {
  with_server(() => {
    Day { chief, ruiz, stations: [hose], .. } =
      set_up_day([Station { ..hose_station(), rest_minutes: 10 }], trainees: 2)
    called = ask_at(ruiz, hose)
    expect holdup_lines(chief) == ["Hose! running 26"]
    rest_ends = time_at(call_off(ruiz, called), "seats.0.rest_ends")
    expect holdup_lines(chief) == ["Hose! waiting 36"]
    wait_until(rest_ends - 6m)
    expect holdup_lines(chief) == ["Hose! waiting 32"]
    wait_until(rest_ends)
    expect holdup_lines(chief) == ["Hose! running 26"]
  })
}
