// A rest that's under way, in the time that a station has left.
import server/scenarios
import ./scenes {
  SmallDay, ask_anywhere, ask_at, call_off, holdup_lines, hose_station, knots_station, mark_all,
  maze_station, sent_to, set_presence, set_up_small_day, time_at, wait_until, with_server,
}

test "a station whose retest is waiting for a long rest holds up the day" with scenarios {
  with_server(() => {
    day = set_up_small_day([knots_station(run_minutes: 8), maze_station()])
    SmallDay { chief, ruiz, shaw, tate, ann, .. } = day
    (knots, maze) = (day.stations[0], day.stations[1])
    mark_all(ruiz, ask_at(ruiz, knots), "done")
    at_knots = ask_at(shaw, knots)
    expect sent_to(at_knots) == "Knots: Bo"
    mark_all(ruiz, ask_at(ruiz, maze), "missed")
    eleven = time_at(ask_at(tate, maze), "ready_at")
    expect holdup_lines(chief) == ["Maze! waiting 125", "Knots running 8"]

    set_presence(chief, ann, is_present: false)
    expect holdup_lines(chief) == ["Knots! running 8", "Maze waiting 5"]
    set_presence(chief, ann, is_present: true)

    wait_until(eleven - 115m)
    mark_all(shaw, at_knots, "done")
    wait_until(eleven - 89m - 30s)
    expect holdup_lines(chief) == ["Maze! running 95", "Knots finished 0"]
    wait_until(eleven)
    expect holdup_lines(chief) == ["Maze! running 10", "Knots finished 0"]
  })
}

test "a rest counts at every station that the trainee needs" with scenarios {
  with_server(() => {
    SmallDay { chief, ruiz, shaw, tate, stations, .. } =
      set_up_small_day([maze_station(), knots_station(run_minutes: 8)])
    mark_all(ruiz, ask_at(ruiz, stations[0]), "missed")
    expect sent_to(ask_at(shaw, stations[1])) == "Knots: Bo"
    _ = ask_at(tate, stations[0])
    expect holdup_lines(chief) == ["Knots! running 128", "Maze waiting 125"]
  })
}

test "a rest comes before all of a trainee's runs, and the rests between them" with scenarios {
  with_server(() => {
    SmallDay { chief, ruiz, stations, .. } =
      set_up_small_day([Station { ..hose_station(), rest_minutes: 10 }])
    called = ask_at(ruiz, stations[0])
    expect holdup_lines(chief) == ["Hose! running 26"]
    rest_ends = time_at(call_off(ruiz, called), "seats.0.rest_ends")
    expect holdup_lines(chief) == ["Hose! waiting 36"]
    wait_until(rest_ends - 6m)
    expect holdup_lines(chief) == ["Hose! waiting 32"]
    wait_until(rest_ends)
    expect holdup_lines(chief) == ["Hose! running 26"]
  })
}

// Without Ann's rest, Knots would have 12 minutes left to Maze's 10.
test "asking anywhere goes by the rests that are under way" with scenarios {
  with_server(() => {
    SmallDay { chief, ruiz, shaw, bo, stations, .. } =
      set_up_small_day([knots_station(run_minutes: 12), maze_station()])
    mark_all(ruiz, ask_at(ruiz, stations[0]), "done")
    set_presence(chief, bo, is_present: false)
    mark_all(ruiz, ask_at(ruiz, stations[1]), "missed")
    set_presence(chief, bo, is_present: true)
    expect sent_to(ask_anywhere(shaw)) == "Maze: Bo"
  })
}
