// A rest that's under way, in the time that a station has left.
import server/scenarios
import ./samples { hose_station, knots_station, maze_station }
import ./scenes {
  Day, ask_anywhere, ask_at, call_off, holdup_lines, mark_all, sent_to, set_presence, set_up_day,
  time_at, wait_until, with_server,
}

test "a station whose retest is waiting for a long rest holds up the day" with scenarios {
  with_server(() => {
    Day { chief, ruiz, shaw, tate, stations: [knots, maze] } =
      set_up_day([knots_station(run_minutes: 8), maze_station()], trainees: 2)
    mark_all(ruiz, ask_at(ruiz, knots), "done")
    at_knots = ask_at(shaw, knots)
    expect sent_to(at_knots) == "Knots: Bo"
    mark_all(ruiz, ask_at(ruiz, maze), "missed")
    eleven = time_at(ask_at(tate, maze), "ready_at")
    expect holdup_lines(chief) == ["Maze! waiting 125", "Knots running 8"]

    set_presence(chief, "Ann", is_present: false)
    expect holdup_lines(chief) == ["Knots! running 8", "Maze waiting 5"]
    set_presence(chief, "Ann", is_present: true)

    wait_until(eleven - 115m)
    mark_all(shaw, at_knots, "done")
    wait_until(eleven - 89m - 30s)
    expect holdup_lines(chief) == ["Maze! running 95", "Knots finished 0"]
    wait_until(eleven)
    expect holdup_lines(chief) == ["Maze! running 10", "Knots finished 0"]
  })
}

test "a rest counts at every station that the trainee needs" with scenarios {
  with_server(() => {
    Day { chief, ruiz, shaw, tate, stations: [maze, knots] } =
      set_up_day([maze_station(), knots_station(run_minutes: 8)], trainees: 2)
    mark_all(ruiz, ask_at(ruiz, maze), "missed")
    expect sent_to(ask_at(shaw, knots)) == "Knots: Bo"
    _ = ask_at(tate, maze)
    expect holdup_lines(chief) == ["Knots! running 128", "Maze waiting 125"]
  })
}

test "a rest comes before all of a trainee's runs, and the rests between them" with scenarios {
  with_server(() => {
    Day { chief, ruiz, stations: [hose], .. } =
      set_up_day([Station { ..hose_station(), rest_minutes: 10 }], trainees: 2)
    called = ask_at(ruiz, hose)
    expect holdup_lines(chief) == ["Hose! running 26"]
    rest_ends = time_at(call_off(ruiz, called), "seats.0.rest_ends")
    expect holdup_lines(chief) == ["Hose! waiting 36"]
    wait_until(rest_ends - 6m)
    expect holdup_lines(chief) == ["Hose! waiting 32"]
    wait_until(rest_ends)
    expect holdup_lines(chief) == ["Hose! running 26"]
  })
}

// Without Ann's rest, Knots would have 12 minutes left to Maze's 10.
test "asking anywhere goes by the rests that are under way" with scenarios {
  with_server(() => {
    Day { chief, ruiz, shaw, stations: [knots, maze], .. } =
      set_up_day([knots_station(run_minutes: 12), maze_station()], trainees: 2)
    mark_all(ruiz, ask_at(ruiz, knots), "done")
    set_presence(chief, "Bo", is_present: false)
    mark_all(ruiz, ask_at(ruiz, maze), "missed")
    set_presence(chief, "Bo", is_present: true)
    expect sent_to(ask_anywhere(shaw)) == "Maze: Bo"
  })
}
