import arrays
import json
import random
import tasks
import server/access_test { Customer }
import server/request_search
import server/scenarios { Reply, TestClient, anonymous, kill, power_loss, start, stored_rows, wait }
import server/two_worlds
import ./samples {
  both_pass, butt_fails, butt_is_spoiled, butt_passes, ladder_station, tip_fails, tip_is_spoiled,
  tip_passes,
}
import ./scenes {
  Day, add_evaluator, add_station, ask_among, ask_anywhere, ask_at, call_off, class_of, crew_path,
  enroll, hand_over, holdup_lines, id_of, log_in, outcomes, post_station, record_of, report, seats,
  set_access, set_limit, set_password, set_presence, set_up_day, staffing, time_at, trainee_path,
  try_login, wait_until, with_server,
}
import ./station { Station }

test "the chief adds a station, which survives a crash" with scenarios {
  with_server(() => {
    chief = log_in("chief")
    expect post_station(anonymous(), ladder_station()).status() == 401
    id = add_station(chief, ladder_station())
    expect post_station(chief, ladder_station("LADDER")).text_at("error") == "taken"

    kill()
    start([])
    listed = chief.get("/stations")
    expect listed.int_at("stations.size") == 1 and listed.text_at("stations.0.id") == id
    expect listed.text_at("stations.0.roles.1.checklist.0.text") == "Locks the pawls"
  })
}

// The other scenes encode a `Station`, so they wouldn't notice if a field were renamed or required.
test "a station's body may leave out the fields that have defaults" with scenarios {
  with_server(() => {
    added = log_in("chief").post(
      "/stations",
      `
        {"name":"Ladder","run_minutes":5,"rest_minutes":10,"tries":2,"roles":[
          {"name":"butt","allowed_misses":1,"checklist":[
            {"text":"Checks overhead","is_critical":true},{"text":"Heels"},{"text":"Calls commands"}]},
          {"name":"tip","checklist":[{"text":"Locks the pawls"}]},
          {"name":"spotter"}]}
        `,
    )
    expect added.status() == 201
    expect json.decode<Station>(added.body) == ladder_station(rest_minutes: 10)
  })
}

test "a station that makes no sense is refused" with scenarios {
  with_server(() => {
    chief = log_in("chief")
    faults: List<(Text, Text)> = [
      ("name", `" "`),
      ("tries", "0"),
      ("rest_minutes", "-1"),
      ("roles.0.allowed_misses", "3"),
      ("roles.2.name", `"Tip"`),
      ("roles", `[{"name":"ungraded"}]`),
    ]

    for fault in faults {
      expect post_station(chief, ladder_station(), [fault]).status() == 400
    }
  })
}

test "an exam has at most 30 stations" with scenarios {
  with_server(() => {
    chief = log_in("chief")
    for i in 1..=31 {
      reply = post_station(chief, ladder_station("Ladder {i}"))
      expect reply.status() == if i <= 30 { 201 } else { 409 }
    }
  })
}

test "an evaluator can read the stations, but can't set up the exam" with scenarios {
  with_server(() => {
    _ = add_evaluator(log_in("chief"), "ruiz")
    ruiz = log_in("ruiz")
    expect ruiz.get("/stations").status() == 200
    expect post_station(ruiz, ladder_station()).status() == 403
    expect ruiz.post("/evaluators", `{"name":"twin","password":"twin password"}`).status() == 403
  })
}

test "the chief can shut an evaluator out, and let them back in" with scenarios {
  with_server(() => {
    chief = log_in("chief")
    id = add_evaluator(chief, "ruiz")
    ruiz = log_in("ruiz")
    expect set_access(chief, id, is_enabled: false).status() == 200
    expect ruiz.get("/stations").status() == 401
    expect chief.get("/evaluators").contains(`"is_enabled":false`)

    expect set_access(chief, id, is_enabled: true).status() == 200
    expect log_in("ruiz").get("/stations").status() == 200
    expect set_access(chief, "nobody", is_enabled: true).status() == 404
  })
}

test "an evaluator changes their password, and the chief can reset it" with scenarios {
  with_server(() => {
    chief = log_in("chief")
    id = add_evaluator(chief, "ruiz")
    change = `{"old_password":"ruiz password","password":"one of my own"}`
    expect log_in("ruiz").put("/me/password", change).status() == 200
    expect try_login("ruiz", "ruiz password").status() == 401

    expect set_password(chief, id, "ruiz password").status() == 204
    expect log_in("ruiz").get("/stations").status() == 200
  })
}

test "the chief enrolls a trainee, and marks them away" with scenarios {
  with_server(() => {
    chief = log_in("chief")
    _ = enroll(chief, "Ann")
    expect enroll(chief, " ann").text_at("error") == "taken"
    expect chief.get("/trainees").json_at("trainees.0.is_present") == "true"

    set_presence(chief, "Ann", is_present: false)
    expect chief.get("/trainees").json_at("trainees.0.is_present") == "false"
    expect chief.put("/trainees/nobody/presence", `{"is_present":false}`).status() == 404
  })
}

test "an evaluator gets one crew at a time, which only they and the chief can see" with scenarios {
  with_server(() => {
    Day { chief, ruiz, shaw, stations: [ladder], .. } =
      set_up_day([ladder_station(rest_minutes: 10)], trainees: 4)
    called = ask_at(ruiz, ladder)
    expect called.status() == 201 and seats(called) == ["Ann assessed", "Bo assessed", "Cy helper"]
    expect called.text_at("crew.seats.1.checklist.0.text") == "Locks the pawls"
    expect ask_at(ruiz, ladder).text_at("error") == "crew_out"
    expect ask_at(shaw, ladder).text_at("reason") == "waiting"
    expect ask_at(shaw, "nowhere").status() == 404

    crew = crew_path(called)
    expect [ruiz, chief, shaw].map(client => client.get(crew).status()) == [200, 200, 404]
    expect [ruiz, chief, shaw].map(client => client.get("/crews").int_at("crews.size")) == [1, 1, 0]
  })
}

// Ann fails in both worlds. That she needs a retest can't be hidden from whoever gives it.
test "the evaluator of a retest can't tell which steps were missed before" with scenarios {
  set_time_limit(5m)
  two_worlds.run(with_server, worlds => {
    Day { ruiz, shaw, stations: [ladder], .. } =
      set_up_day([ladder_station(rest_minutes: 10)], trainees: 3)
    called = ask_at(ruiz, ladder)
    other_misses = `{"role":"butt","marks":["spoiled","missed","missed"],"partner":"tip"}`
    _ = worlds.secretly_either(
      owner: ruiz,
      outsiders: [shaw, anonymous()],
      () => report(ruiz, called, [butt_fails, tip_passes]),
      () => report(ruiz, called, [other_misses, tip_passes]),
    )

    // Every answer that Shaw gets is compared, with a crew or without, however he asks.
    expect ask_anywhere(shaw).text_at("reason") == "waiting"

    // The others have their first tries at the butt before Ann has her second.
    for _ in 0..2 {
      wait(10m)
      _ = report(shaw, ask_at(shaw, ladder), both_pass)
    }

    wait(10m)
    retest = ask_anywhere(shaw)
    expect seats(retest)[0] == "Ann assessed"
    _ = call_off(shaw, retest)
    wait(10m)
    expect seats(ask_at(shaw, ladder))[0] == "Ann assessed"
  })
}

test "a trainee who is away isn't called" with scenarios {
  with_server(() => {
    Day { chief, stations: [ladder], .. } =
      set_up_day([ladder_station(rest_minutes: 10)], trainees: 4)
    set_presence(chief, "Ann", is_present: false)
    expect seats(ask_at(chief, ladder)) == ["Bo assessed", "Cy assessed", "Di helper"]
  })
}

test "evaluators who ask at the same moment never get the same trainee" with scenarios {
  with_server(() => {
    Day { chief, ruiz, shaw, stations: [ladder, hose], .. } = set_up_day(
      [ladder_station(rest_minutes: 10), ladder_station("Hose", rest_minutes: 10)],
      trainees: 7,
    )
    evaluators = [chief, ruiz, shaw]
    replies = simulate(only: [], () => {
      tasks.map_index(3, i => ask_at(evaluators[i], if i == 0 { hose } else { ladder }))
    })

    expect replies.map(reply => reply.status()).sorted() == [200, 201, 201]
    called = replies.filter(reply => reply.status() == 201).flat_map(seats)
    expect Set.of(called.map(seat => copy seat.cut(' ').0)).size == 6
  })
}

test "a crew rests, rotates, and has its retest with another evaluator" with scenarios {
  with_server(() => {
    Day { ruiz, shaw, stations: [ladder], .. } =
      set_up_day([ladder_station(rest_minutes: 10)], trainees: 3)
    first = ask_at(ruiz, ladder)
    wait(5m)
    reported = report(ruiz, first, [butt_fails, tip_is_spoiled])
    expect outcomes(reported) == ["retest", "voided", "helped"]
    expect reported.text_at("seats.1.partner") == "butt"

    wait(10m - 5s)
    expect ask_at(shaw, ladder).text_at("reason") == "waiting"
    wait(5s)
    second = ask_at(ruiz, ladder)
    expect seats(second) == ["Bo assessed", "Cy assessed", "Ann helper"]
    expect outcomes(report(ruiz, second, both_pass)) == ["passed", "passed", "helped"]

    wait(10m)
    third = ask_at(shaw, ladder)
    expect seats(third) == ["Ann assessed", "Bo assessed", "Cy helper"]
    expect outcomes(report(shaw, third, [tip_passes, butt_fails]))
      == ["out_of_tries", "passed", "helped"]
  })
}

test "a crew, a rest and a failure still count after a power loss" with scenarios {
  with_server(() => {
    Day { chief, ruiz, shaw, stations: [ladder], .. } =
      set_up_day([ladder_station(rest_minutes: 10)], trainees: 3)
    called = ask_at(ruiz, ladder)
    power_loss()
    start([])
    expect ask_at(shaw, ladder).body == `{"reason":"waiting"}`
    expect ask_at(ruiz, ladder).text_at("error") == "crew_out"

    reported = report(ruiz, called, [butt_fails, tip_passes])
    expect reported.json_at("seats.0.marks") == `["missed","done","done"]`
    expect reported.text_at("status") == "reported" and reported.text_at("evaluator.name") == "ruiz"
    power_loss()
    start([])
    expect ruiz.get(crew_path(called)).body == reported.body
    expect ask_at(shaw, ladder).text_at("ready_at") == reported.text_at("seats.0.rest_ends")

    for _ in 0..2 {
      wait(10m)
      _ = report(ruiz, ask_at(ruiz, ladder), both_pass)
    }

    wait(10m)
    expect ask_at(ruiz, ladder).text_at("reason") == "needs_other_evaluator"
    record = record_of(chief, "Ann")
    expect [0, 1, 2].map(i => {
      ["role", "duty", "outcome"].map(field => record.text_at("turns.{i}.{field}")).join(" ")
    }) == ["butt assessed retest", "tip assessed passed", "spotter helper helped"]
  })
}

test "a report has to fit the crew, comes from its evaluator, and is final" with scenarios {
  with_server(() => {
    Day { chief, ruiz, shaw, stations: [ladder], .. } =
      set_up_day([ladder_station(rest_minutes: 10)], trainees: 3)
    called = ask_at(ruiz, ladder)
    for (tip, code) in [
      (butt_passes, "missing_checklist"),
      (`{"role":"tip","marks":[]}`, "wrong_mark_count"),
      (`{"role":"tip","marks":["spoiled"]}`, "bad_partner"),
      (`{"role":"tip","marks":["spoiled"],"partner":"tip"}`, "bad_partner"),
      (`{"role":"tip","marks":["spoiled"],"partner":"wind"}`, "bad_partner"),
      (`{"role":"tip","marks":["missed"],"partner":"butt"}`, "bad_partner"),
    ] {
      expect report(ruiz, called, [butt_passes, tip]).text_at("error") == code
    }

    for extra in [tip_passes, `{"role":"spotter","marks":[]}`] {
      expect report(ruiz, called, [butt_passes, tip_passes, extra]).text_at("error")
        == "extra_checklist"
    }

    expect [shaw, chief, ruiz, ruiz].map(by => report(by, called, both_pass).status())
      == [404, 403, 200, 409]
  })
}

test "a crew that's called off rests, and then tries again" with scenarios {
  with_server(() => {
    Day { chief, ruiz, shaw, stations: [ladder], .. } =
      set_up_day([ladder_station(rest_minutes: 10)], trainees: 3)
    for by in [chief, ruiz, ruiz] {
      called = ask_at(ruiz, ladder)
      expect seats(called) == ["Ann assessed", "Bo assessed", "Cy helper"]
      expect call_off(shaw, called).status() == 404
      expect outcomes(call_off(by, called)) == ["called_off", "called_off", "called_off"]
      expect report(ruiz, called, both_pass).text_at("error") == "crew_ended"
      expect ask_at(ruiz, ladder).text_at("reason") == "waiting"
      wait(10m)
    }
  })
}

test "an evaluator gets a crew however many were called off or spoiled before it" with scenarios {
  set_time_limit(120s)
  with_server(() => {
    Day { chief, ruiz, stations: [ladder], .. } = set_up_day([ladder_station()], trainees: 3)
    for i in 0..150 {
      called = ask_at(ruiz, ladder)
      expect called.status() == 201
      ended = match i {
        0..=49 => call_off(ruiz, called)
        50..=99 => call_off(chief, called)
        else => report(ruiz, called, [butt_is_spoiled, tip_is_spoiled])
      }

      expect ended.status() == 200
    }

    expect ask_at(ruiz, ladder).status() == 201
  })
}

// Calls off the crew, or reports each of its checklists with a random mark.
fn end_somehow(chief: TestClient, by: TestClient, called: Reply, edit rng: random.Rng) -> Reply {
  if rng.below(4) == 0 {
    return call_off(if rng.below(2) == 0 { chief } else { by }, called)
  }

  var checklists = List<Str>()
  for i, choices in [
    [butt_passes, butt_fails, butt_is_spoiled],
    [tip_passes, tip_fails, tip_is_spoiled],
  ] {
    if called.text_at("crew.seats.{i}.duty") == "helper" { continue }
    checklists.push(choices[rng.below(3)])
  }

  report(by, called, checklists)
}

// A change writes the whole of each row that it touches, so no row may grow with a record.
test "however crews end, the last one writes no more than the first" (seed: u64) with scenarios {
  set_time_limit(120s)
  with_server(() => {
    thirty: [Station; 30] = arrays.filled_by(i => ladder_station("Ladder {i}"))
    Day { chief, ruiz, shaw, stations, .. } = set_up_day(thirty, trainees: 3)
    evaluators = [ruiz, shaw]
    var rng = random.new(seed), sizes = List<Int>()
    for ladder in stations {
      by = evaluators[rng.below(2)]
      before = Set.of(stored_rows().map(row => (copy row.key, copy row.value)))
      expect end_somehow(chief, by, ask_at(by, ladder), edit rng).status() == 200
      written = stored_rows().filter(row => not before.has((copy row.key, copy row.value)))
      sizes.push(written.sum(row => row.key.size + row.value.size))
    }

    // Checklists make some crews a little larger than others.
    expect sizes.all(size => 0 < size < sizes[0] * 3 / 2)
  })
}

test "an evaluator who gets no crew is told why, and when to come back" with scenarios {
  with_server(() => {
    Day { chief, ruiz, shaw, stations: [ladder], .. } =
      set_up_day([ladder_station(rest_minutes: 10)], trainees: 2)
    expect ask_at(ruiz, ladder).text_at("reason") == "short_handed"

    _ = enroll(chief, "Cy")
    first = ask_at(ruiz, ladder)
    expect ask_at(shaw, ladder).body == `{"reason":"waiting"}`
    rest_ends = report(ruiz, first, both_pass).text_at("seats.0.rest_ends")
    expect ask_at(shaw, ladder).text_at("ready_at") == rest_ends

    for butt in [butt_passes, butt_fails] {
      wait(10m)
      expect report(ruiz, ask_at(ruiz, ladder), [butt, tip_passes]).status() == 200
    }

    expect ask_at(ruiz, ladder).text_at("reason") == "needs_other_evaluator"
    wait(10m)
    expect report(shaw, ask_at(shaw, ladder), [butt_passes]).status() == 200
    expect ask_at(ruiz, ladder).text_at("reason") == "finished"
  })
}

test "a station that any other evaluator could run isn't called short-handed" with scenarios {
  with_server(() => {
    Day { chief, ruiz, shaw, stations: [ladder], .. } =
      set_up_day([ladder_station(rest_minutes: 10)], trainees: 3)
    for _ in 0..3 {
      expect report(ruiz, ask_at(ruiz, ladder), [butt_fails, tip_is_spoiled]).status() == 200
      wait(10m)
    }

    // Ruiz could assess any of them at the tip, but none of them may take the butt for Ruiz.
    expect ask_at(ruiz, ladder).text_at("reason") == "needs_other_evaluator"
    expect chief.get("/holdups").text_at("stations.0.pace") == "needs_other_evaluator"
    expect ask_at(shaw, ladder).status() == 201
  })
}

test "nobody has passed while there's nothing to pass" with scenarios {
  with_server(() => {
    chief = log_in("chief")
    _ = enroll(chief, "Ann")
    expect record_of(chief, "Ann").text_at("standing") == "in_progress"
  })
}

test "the chief sees each trainee's remaining skills, and their turns" with scenarios {
  with_server(() => {
    Day { chief, ruiz, shaw, stations: [ladder], .. } =
      set_up_day([ladder_station(rest_minutes: 10)], trainees: 3)
    ann = trainee_path(chief, "Ann")
    first = ask_at(ruiz, ladder)
    expect chief.get(ann).text_at("activity") == "in_crew"
    _ = report(ruiz, first, [butt_fails, tip_passes])
    listed = chief.get("/trainees")
    expect listed.text_at("trainees.0.activity") == "resting"
    expect listed.json_at("trainees.0.remaining.0")
      == `{"station":"Ladder","role":"butt","tries_left":1,"is_retest":true}`
    expect [0, 1, 2].map(i => listed.int_at("trainees.{i}.remaining.size")) == [2, 1, 2]

    for butt in [butt_passes, butt_fails] {
      wait(10m)
      expect report(shaw, ask_at(shaw, ladder), [butt, tip_passes]).status() == 200
    }

    // Ann passes her retest, and Bo fails his.
    for (by, butt) in [(shaw, butt_passes), (ruiz, butt_fails)] {
      wait(10m)
      expect report(by, ask_at(by, ladder), [butt]).status() == 200
    }

    expect chief.get("/trainees").text_at("trainees.1.standing") == "failed"
    expect chief.get("/trainees").text_at("trainees.1.out_of_tries.0.role") == "butt"
    record = chief.get(ann)
    expect record.text_at("standing") == "passed" and record.int_at("remaining.size") == 0
    expect record.text_at("turns.0.evaluator") == "ruiz"
    expect record.text_at("turns.0.outcome") == "retest"
    expect ruiz.get(ann).status() == 403
  })
}

test "the day is held up by the slowest station, and by any that has no evaluator" with scenarios {
  with_server(() => {
    slow = ladder_station("Hose", run_minutes: 20, rest_minutes: 10)
    Day { chief, ruiz, shaw, stations: [ladder, hose], .. } =
      set_up_day([ladder_station(rest_minutes: 10), slow], trainees: 9)
    _ = ask_at(ruiz, hose)
    expect holdup_lines(chief) == ["Ladder! no_evaluator 45", "Hose! running 180"]

    at_ladder = ask_at(shaw, ladder)
    expect holdup_lines(chief) == ["Hose! running 180", "Ladder running 45"]
    _ = ask_at(chief, hose)
    expect holdup_lines(chief) == ["Hose! running 100", "Ladder running 45"]

    wait(1h)
    _ = report(shaw, at_ladder, both_pass)
    expect holdup_lines(chief) == ["Hose! overdue_crew 100", "Ladder waiting 40"]
    wait(30m)
    expect holdup_lines(chief) == ["Hose! overdue_crew 100", "Ladder! no_evaluator 40"]
  })
}

// Six trainees make two crews, so the ladder takes three rounds, with an hour's rest between them.
test "the slowest station can be one whose crews keep waiting for rested trainees" with scenarios {
  with_server(() => {
    slow = ladder_station("Hose", run_minutes: 15, rest_minutes: 10)
    Day { chief, ruiz, shaw, stations: [ladder, hose], .. } =
      set_up_day([ladder_station(rest_minutes: 60), slow], trainees: 6)
    _ = ask_at(ruiz, ladder)
    _ = ask_at(shaw, hose)
    expect holdup_lines(chief) == ["Ladder! running 135", "Hose running 90"]
  })
}

test "the chief sees a station that's stuck on a retest, or short of trainees" with scenarios {
  with_server(() => {
    Day { chief, ruiz, stations: [ladder], .. } =
      set_up_day([ladder_station(rest_minutes: 10)], trainees: 3)
    for butt in [butt_passes, butt_passes, butt_fails] {
      expect report(ruiz, ask_at(ruiz, ladder), [butt, tip_passes]).status() == 200
      wait(10m)
    }

    expect holdup_lines(chief) == ["Ladder! needs_other_evaluator 5"]
    expect chief.get("/holdups").int_at("stations.0.blocked_retests") == 1

    set_presence(chief, "Ann", is_present: false)
    _ = ask_at(chief, ladder)
    expect holdup_lines(chief) == ["Ladder! short_handed 5"]

    set_presence(chief, "Ann", is_present: true)
    expect report(chief, ask_at(chief, ladder), [butt_passes]).status() == 200
    expect holdup_lines(chief) == ["Ladder finished 0"]
  })
}

test "an evaluator who has been disabled doesn't keep a station running" with scenarios {
  with_server(() => {
    Day { chief, ruiz, stations: [ladder], .. } =
      set_up_day([ladder_station(rest_minutes: 10)], trainees: 3)
    called = ask_at(ruiz, ladder)
    _ = set_access(chief, id_of(chief, "ruiz"), is_enabled: false)
    expect holdup_lines(chief) == ["Ladder! stranded_crew 35"]

    _ = set_access(chief, id_of(chief, "ruiz"), is_enabled: true)
    expect holdup_lines(chief) == ["Ladder! running 35"]

    _ = set_access(chief, id_of(chief, "ruiz"), is_enabled: false)
    _ = call_off(chief, called)
    expect holdup_lines(chief) == ["Ladder! no_evaluator 35"]
    expect chief.get("/holdups").json_at("stations.0.evaluators") == "[]"
  })
}

test "an overdue crew holds up the day, and can still be reported" with scenarios {
  with_server(() => {
    Day { chief, ruiz, stations: [ladder], .. } =
      set_up_day([ladder_station(rest_minutes: 10)], trainees: 3)
    called = ask_at(ruiz, ladder)
    (nine, crew) = (time_at(called, "crew.called_at"), crew_path(called))
    expect time_at(called, "crew.overdue_at") == nine + 15m

    wait_until(nine + 15m - 1s)
    expect holdup_lines(chief) == ["Ladder! running 35"]
    wait_until(nine + 15m)
    expect holdup_lines(chief) == ["Ladder! overdue_crew 35"]
    expect time_at(chief.get(crew), "overdue_at") == nine + 15m
    expect time_at(chief.get("/crews"), "crews.0.overdue_at") == nine + 15m

    wait_until(nine + 40m)
    roster = chief.get("/trainees")
    expect [0, 1, 2].all(i => roster.text_at("trainees.{i}.activity") == "in_crew")
    reported = report(ruiz, called, both_pass)
    expect outcomes(reported) == ["passed", "passed", "helped"]
    expect not reported.contains("overdue_at") and not chief.get(crew).contains("overdue_at")
    expect nine + 50m <= time_at(reported, "seats.0.rest_ends") < nine + 50m + 1s
    expect holdup_lines(chief) == ["Ladder! waiting 30"]
  })
}

test "one overdue crew stalls a station, and only a stranded crew comes first" with scenarios {
  with_server(() => {
    Day { chief, ruiz, shaw, stations: [ladder], .. } =
      set_up_day([ladder_station(rest_minutes: 10)], trainees: 6)
    called = ask_at(ruiz, ladder)
    wait(10m)
    expect ask_at(shaw, ladder).status() == 201
    wait(6m)
    expect holdup_lines(chief) == ["Ladder! overdue_crew 35"]

    _ = set_access(chief, id_of(chief, "ruiz"), is_enabled: false)
    expect holdup_lines(chief) == ["Ladder! stranded_crew 35"]
    expect not call_off(chief, called).contains("overdue_at")
    expect holdup_lines(chief) == ["Ladder! running 35"]
  })
}

test "an overdue crew holds up the day even if everyone has been marked away" with scenarios {
  with_server(() => {
    Day { chief, stations: [ladder], .. } =
      set_up_day([ladder_station(rest_minutes: 10)], trainees: 3)
    _ = ask_at(chief, ladder)
    for name in class_of(3) { set_presence(chief, name, is_present: false) }
    expect holdup_lines(chief) == ["Ladder all_away 0"]
    wait(15m)
    expect holdup_lines(chief) == ["Ladder! overdue_crew 0"]
  })
}

// Ruiz reports two passes at 9:05 and asks again at 9:06. Returns the `ready_at` that he's given.
fn ask_during_rest(ruiz: TestClient, ladder: Str) -> Moment {
  called = ask_at(ruiz, ladder)
  wait(5m)
  rest_ends = time_at(report(ruiz, called, both_pass), "seats.0.rest_ends")
  wait(1m)
  answer = ask_at(ruiz, ladder)
  expect answer.text_at("reason") == "waiting" and time_at(answer, "ready_at") == rest_ends
  rest_ends
}

test "an evaluator who waits out a long rest stays listed, even after a restart" with scenarios {
  with_server(() => {
    Day { chief, ruiz, stations: [ladder], .. } =
      set_up_day([ladder_station(rest_minutes: 45)], trainees: 3)
    ready_at = ask_during_rest(ruiz, ladder)
    kill()
    start([])
    wait_until(ready_at - 10m)
    expect staffing(chief) == [`Ladder waiting ["ruiz"]`]
    wait_until(ready_at + 4m)
    expect staffing(chief) == [`Ladder running ["ruiz"]`]
    wait_until(ready_at + 5m)
    expect staffing(chief) == ["Ladder no_evaluator []"]
  })
}

test "an evaluator waits only where they last asked, and not once disabled" with scenarios {
  with_server(() => {
    Day { chief, ruiz, stations: [ladder], .. } =
      set_up_day([ladder_station(rest_minutes: 45)], trainees: 3)
    ready_at = ask_during_rest(ruiz, ladder)
    wait(4m)
    _ = ask_at(ruiz, add_station(chief, ladder_station("Hose", rest_minutes: 45)))
    expect staffing(chief) == [`Hose waiting ["ruiz"]`, "Ladder no_evaluator []"]

    wait_until(ready_at + 4m)
    unstaffed: List<Text> = ["Hose no_evaluator []", "Ladder no_evaluator []"]
    _ = set_access(chief, id_of(chief, "ruiz"), is_enabled: false)
    expect staffing(chief) == unstaffed
    _ = set_access(chief, id_of(chief, "ruiz"), is_enabled: true)
    expect staffing(chief) == [`Hose running ["ruiz"]`, "Ladder no_evaluator []"]
    wait_until(ready_at + 5m)
    expect staffing(chief) == unstaffed
  })
}

test "a short rest doesn't cut an evaluator's 30 minutes short" with scenarios {
  with_server(() => {
    Day { chief, ruiz, stations: [ladder], .. } =
      set_up_day([ladder_station(rest_minutes: 10)], trainees: 3)
    _ = ask_during_rest(ruiz, ladder)
    wait(29m)
    expect staffing(chief) == [`Ladder running ["ruiz"]`]
    wait(1m)
    expect staffing(chief) == ["Ladder no_evaluator []"]
  })
}

// The first station's `trainees_left`, `trainees_away` and `crews_left`.
fn counts_left(chief: TestClient) -> List<Int> {
  reply = chief.get("/holdups")
  ["trainees_left", "trainees_away", "crews_left"].map(name => reply.int_at("stations.0.{name}"))
}

test "the chief sees how many trainees and crews a station has left" with scenarios {
  with_server(() => {
    Day { chief, stations: [ladder], .. } =
      set_up_day([ladder_station(rest_minutes: 10)], trainees: 4)
    expect counts_left(chief) == [4, 0, 4]
    set_presence(chief, "Di", is_present: false)
    expect counts_left(chief) == [3, 1, 3]

    // A crew that's out still counts. Ann and Bo then pass one role each, and Cy helps.
    called = ask_at(chief, ladder)
    expect counts_left(chief) == [3, 1, 3]
    _ = report(chief, called, both_pass)
    expect counts_left(chief) == [3, 1, 2]

    for _ in 0..2 {
      wait(10m)
      _ = report(chief, ask_at(chief, ladder), both_pass)
    }

    // Ann has finished, so it doesn't count that she's away. Di needs a crew for each role.
    set_presence(chief, "Ann", is_present: false)
    expect counts_left(chief) == [0, 1, 0]
    set_presence(chief, "Di", is_present: true)
    expect counts_left(chief) == [1, 0, 2]
  })
}

test "a station or a trainee can be removed before their first crew, but not during it"
    with scenarios {
  with_server(() => {
    Day { chief, stations: [ladder, spare], .. } =
      set_up_day([ladder_station(rest_minutes: 10), ladder_station("Lader")], trainees: 3)
    _ = enroll(chief, "Anm")
    (ann, typo) = (trainee_path(chief, "Ann"), trainee_path(chief, "Anm"))
    _ = ask_at(chief, ladder)
    expect [typo, typo, ann].map(path => chief.delete(path).status()) == [204, 404, 409]
    expect [spare, spare, ladder].map(id => chief.delete("/stations/{id}").status())
      == [204, 404, 409]
  })
}

test "when a report and a call-off race, just one of them ends the crew" with scenarios {
  with_server(() => {
    Day { chief, ruiz, stations: [ladder], .. } =
      set_up_day([ladder_station(rest_minutes: 10)], trainees: 3)
    called = ask_at(ruiz, ladder)
    statuses = simulate(only: [], () => tasks.map_index(2, i => {
      if i == 0 {
        return report(ruiz, called, [butt_fails, tip_passes]).status()
      }

      call_off(chief, called).status()
    }))

    expect statuses.sorted() == [200, 409]
    tries_left = chief.get("/trainees").int_at("trainees.0.remaining.0.tries_left")
    expect tries_left == if statuses[0] == 200 { 1 } else { 2 }
  })
}

// This runs many times, with a crash, a power loss or a bad disk at each write in turn.
test "whatever fails, a retry calls one crew, and its report uses one try" with scenarios {
  set_time_limit(120s)
  with_server(() => {
    Day { chief, stations: [ladder], .. } =
      set_up_day([ladder_station(rest_minutes: 10)], trainees: 6)
    asker = chief.with_header("idempotency-key", "ask")
    reporter = chief.with_header("idempotency-key", "report")
    first = simulate(() => {
      reply = ask_at(asker, ladder)
      if reply.end is :status(201) { _ = report(reporter, reply, [butt_fails, tip_passes]) }
      reply
    })

    called = ask_at(asker, ladder)
    if first.end is :status(201) { expect called.body == first.body }
    expect outcomes(report(reporter, called, [butt_fails, tip_passes]))
      == ["retest", "passed", "helped"]

    listed = chief.get("/trainees")
    expect listed.int_at("trainees.0.remaining.0.tries_left") == 1
    expect listed.text_at("trainees.3.activity") == "ready"
  })
}

// To the next two tests, an evaluator is a customer and the chief is staff. They find each route by
// themselves, and start from the requests that are sent here.
fn set_up_evaluator(name: Str, rest_minutes: Int) -> Customer {
  chief = log_in("chief")
  _ = add_evaluator(chief, name)
  (person, spare_id) = (log_in(name), add_evaluator(chief, "{name}-spare"))
  _ = set_password(chief, spare_id, "a new password")
  _ = set_access(chief, spare_id, is_enabled: false)

  // Stations and trainees are every evaluator's, so their names have nothing of this one's.
  number = chief.get("/stations").int_at("stations.size")
  ladder = add_station(chief, ladder_station("Ladder {number}", rest_minutes: rest_minutes))
  _ = set_limit(chief, ladder, "2")
  for i in 0..9 { _ = enroll(chief, "Trainee {number} {i}") }
  _ = report(person, ask_at(person, ladder), [butt_fails, tip_is_spoiled])
  _ = call_off(person, ask_among(person, [ladder]))
  called = ask_at(person, ladder)
  _ = hand_over(chief, called, id_of(chief, "chief"))
  _ = hand_over(chief, called, called.text_at("crew.evaluator.id"))
  Customer {
    people: [person],
    staff: [chief],
    staff_only: [
      "/evaluators/*",
      "/trainees/*",
      "/holdups",
      "POST /stations",
      "PUT /stations/:id/capacity",
      "DELETE /stations/:id",
      "POST /crews/:id/hand-over",
    ],
  }
}

// With no rest, each request for a crew gets one. With a rest they run out, so both answers are
// checked.
test "each route keeps evaluators apart, and out of the chief's business" with scenarios {
  set_time_limit(5m)
  rest_minutes = each(0, 10)
  access_test.run(with_server, name => set_up_evaluator(name, rest_minutes), [
    :shared_reply("GET /stations"),
    :shared_input("POST /stations/:id/crews", "id"),
    :shared_input("POST /crews", ""),  // The items of `stations` have no name.
    :shared_table("roster"),
  ])
}

test "no sequence of requests breaks a rule" (seed: request_search.Seed) with scenarios {
  set_time_limit(5m)
  request_search.run(with_server, seed, name => set_up_evaluator(name, rest_minutes: 10))
}
