import random
import tasks
import server/access_test { Customer }
import server/request_search
import server/scenarios { Reply, TestClient, anonymous, kill, power_loss, start, stored_rows, wait }
import server/two_worlds
import ./scenes {
  add_evaluator, add_station, ask_among, ask_anywhere, butt_fails, butt_passes, call_off, enroll,
  evaluator, hand_over, holdup_lines, id_of, ladder_json, log_in, outcomes, report, seats,
  set_up_ladder, short_ladder, staffing, time_at, tip_is_spoiled, tip_passes, wait_until,
  with_server,
}

test "the chief adds a station, which survives a crash" with scenarios {
  with_server(() => {
    chief = log_in("chief")
    expect anonymous().post("/stations", ladder_json).status() == 401
    id = chief.post("/stations", ladder_json).text_at("id")
    expect chief.post("/stations", ladder_json.replace("Ladder", "LADDER")).text_at("error")
      == "taken"

    kill()
    start([])
    listed = chief.get("/stations")
    expect listed.int_at("stations.size") == 1 and listed.text_at("stations.0.id") == id
    expect listed.text_at("stations.0.roles.1.checklist.0.text") == "Locks the pawls"
  })
}

test "a station that makes no sense is refused" with scenarios {
  with_server(() => {
    chief = log_in("chief")
    for body in [
      ladder_json.replace("Ladder raise", " "),
      ladder_json.replace(`"tries":2`, `"tries":0`),
      ladder_json.replace(`"rest_minutes":10`, `"rest_minutes":-1`),
      ladder_json.replace(`"allowed_misses":1`, `"allowed_misses":3`),
      ladder_json.replace("spotter", "Tip"),
      `{"name":"a","run_minutes":5,"rest_minutes":0,"tries":2,"roles":[{"name":"ungraded"}]}`,
    ] {
      expect chief.post("/stations", body).status() == 400
    }
  })
}

test "an exam has at most 30 stations" with scenarios {
  with_server(() => {
    chief = log_in("chief")
    for i in 1..=31 {
      reply = chief.post("/stations", ladder_json.replace("raise", "{i}"))
      expect reply.status() == if i <= 30 { 201 } else { 409 }
    }
  })
}

test "an evaluator can read the stations, but can't set up the exam" with scenarios {
  with_server(() => {
    ruiz = evaluator(log_in("chief"), "ruiz")
    expect ruiz.get("/stations").status() == 200
    expect ruiz.post("/stations", ladder_json).status() == 403
    expect ruiz.post("/evaluators", `{"name":"twin","password":"twin password"}`).status() == 403
  })
}

test "the chief can shut an evaluator out, and let them back in" with scenarios {
  with_server(() => {
    chief = log_in("chief")
    id = add_evaluator(chief, "ruiz")
    ruiz = log_in("ruiz")
    expect chief.put("/evaluators/{id}/access", `{"is_enabled":false}`).status() == 200
    expect ruiz.get("/stations").status() == 401
    expect chief.get("/evaluators").contains(`"is_enabled":false`)

    expect chief.put("/evaluators/{id}/access", `{"is_enabled":true}`).status() == 200
    expect log_in("ruiz").get("/stations").status() == 200
    expect chief.put("/evaluators/nobody/access", `{"is_enabled":true}`).status() == 404
  })
}

test "an evaluator changes their password, and the chief can reset it" with scenarios {
  with_server(() => {
    chief = log_in("chief")
    id = add_evaluator(chief, "ruiz")
    change = `{"old_password":"ruiz password","password":"one of my own"}`
    expect log_in("ruiz").put("/me/password", change).status() == 200
    expect anonymous().post("/login", "name=ruiz&password=ruiz+password", :form).status() == 401

    expect chief.put("/evaluators/{id}/password", `{"password":"ruiz password"}`).status() == 204
    expect log_in("ruiz").get("/stations").status() == 200
  })
}

test "the chief enrolls a trainee, and marks them away" with scenarios {
  with_server(() => {
    chief = log_in("chief")
    ann = enroll(chief, "Ann")
    expect chief.post("/trainees", `{"name":" ann"}`).text_at("error") == "taken"
    expect chief.get("/trainees").json_at("trainees.0.is_present") == "true"

    expect chief.put("/trainees/{ann}/presence", `{"is_present":false}`).status() == 200
    expect chief.get("/trainees").json_at("trainees.0.is_present") == "false"
    expect chief.put("/trainees/nobody/presence", `{"is_present":false}`).status() == 404
  })
}

test "an evaluator gets one crew at a time, which only they and the chief can see" with scenarios {
  with_server(() => {
    chief = log_in("chief")
    (ruiz, shaw) = (evaluator(chief, "ruiz"), evaluator(chief, "shaw"))
    next = set_up_ladder(chief, ["Ann", "Bo", "Cy", "Di"])
    called = ruiz.post(next, "")
    expect called.status() == 201 and seats(called) == ["Ann assessed", "Bo assessed", "Cy helper"]
    expect called.text_at("crew.seats.1.checklist.0.text") == "Locks the pawls"
    expect ruiz.post(next, "").text_at("error") == "crew_out"
    expect shaw.post(next, "").text_at("reason") == "waiting"
    expect shaw.post("/stations/nowhere/crews", "").status() == 404

    crew = "/crews/{called.text_at("crew.id")}"
    expect [ruiz, chief, shaw].map(client => client.get(crew).status()) == [200, 200, 404]
    expect [ruiz, chief, shaw].map(client => client.get("/crews").int_at("crews.size")) == [1, 1, 0]
  })
}

// Ann fails in both worlds. That she needs a retest can't be hidden from whoever gives it.
test "the evaluator of a retest can't tell which steps were missed before" with scenarios {
  set_time_limit(5m)
  two_worlds.run(with_server, worlds => {
    chief = log_in("chief")
    (ruiz, shaw) = (evaluator(chief, "ruiz"), evaluator(chief, "shaw"))
    next = set_up_ladder(chief, ["Ann", "Bo", "Cy"])
    called = ruiz.post(next, "")
    other_misses = `{"role":"butt","marks":["spoiled","missed","missed"],"partner":"tip"}`
    _ = worlds.secretly_either(
      owner: ruiz,
      outsiders: [shaw, anonymous()],
      () => report(ruiz, called, [butt_fails, tip_passes]),
      () => report(ruiz, called, [other_misses, tip_passes]),
    )

    // Every answer that Shaw gets is compared, with a crew or without, however he asks.
    expect ask_anywhere(shaw).text_at("reason") == "waiting"

    // The others have their first tries at the butt before Ann has her second.
    for _ in 0..2 {
      wait(10m)
      _ = report(shaw, shaw.post(next, ""), [butt_passes, tip_passes])
    }

    wait(10m)
    retest = ask_anywhere(shaw)
    expect seats(retest)[0] == "Ann assessed"
    _ = call_off(shaw, retest)
    wait(10m)
    expect seats(shaw.post(next, ""))[0] == "Ann assessed"
  })
}

test "a trainee who is away isn't called" with scenarios {
  with_server(() => {
    chief = log_in("chief")
    _ = chief.put("/trainees/{enroll(chief, "Ann")}/presence", `{"is_present":false}`)
    next = set_up_ladder(chief, ["Bo", "Cy", "Di"])
    expect seats(chief.post(next, "")) == ["Bo assessed", "Cy assessed", "Di helper"]
  })
}

test "evaluators who ask at the same moment never get the same trainee" with scenarios {
  with_server(() => {
    chief = log_in("chief")
    evaluators = [chief, evaluator(chief, "ruiz"), evaluator(chief, "shaw")]
    next = set_up_ladder(chief, ["Ann", "Bo", "Cy", "Di", "Ed", "Flo", "Gus"])
    hose = "/stations/{chief.post("/stations", ladder_json.replace("Ladder", "Hose")).text_at("id")}/crews"
    replies = simulate(only: [], () => {
      tasks.map_index(3, i => evaluators[i].post(if i == 0 { hose } else { next }, ""))
    })

    expect replies.map(reply => reply.status()).sorted() == [200, 201, 201]
    called = replies.filter(reply => reply.status() == 201).flat_map(seats)
    expect Set.of(called.map(seat => copy seat.cut(' ').0)).size == 6
  })
}

test "a crew rests, rotates, and has its retest with another evaluator" with scenarios {
  with_server(() => {
    chief = log_in("chief")
    (ruiz, shaw) = (evaluator(chief, "ruiz"), evaluator(chief, "shaw"))
    next = set_up_ladder(chief, ["Ann", "Bo", "Cy"])
    first = ruiz.post(next, "")
    wait(5m)
    reported = report(ruiz, first, [butt_fails, tip_is_spoiled])
    expect outcomes(reported) == ["retest", "voided", "helped"]
    expect reported.text_at("seats.1.partner") == "butt"

    wait(10m - 5s)
    expect shaw.post(next, "").text_at("reason") == "waiting"
    wait(5s)
    second = ruiz.post(next, "")
    expect seats(second) == ["Bo assessed", "Cy assessed", "Ann helper"]
    expect outcomes(report(ruiz, second, [butt_passes, tip_passes]))
      == ["passed", "passed", "helped"]

    wait(10m)
    third = shaw.post(next, "")
    expect seats(third) == ["Ann assessed", "Bo assessed", "Cy helper"]
    expect outcomes(report(shaw, third, [tip_passes, butt_fails]))
      == ["out_of_tries", "passed", "helped"]
  })
}

test "a crew, a rest and a failure still count after a power loss" with scenarios {
  with_server(() => {
    chief = log_in("chief")
    (ruiz, shaw) = (evaluator(chief, "ruiz"), evaluator(chief, "shaw"))
    ann = "/trainees/{enroll(chief, "Ann")}"
    next = set_up_ladder(chief, ["Bo", "Cy"])
    called = ruiz.post(next, "")
    power_loss()
    start([])
    expect shaw.post(next, "").body == `{"reason":"waiting"}`
    expect ruiz.post(next, "").text_at("error") == "crew_out"

    reported = report(ruiz, called, [butt_fails, tip_passes])
    expect reported.json_at("seats.0.marks") == `["missed","done","done"]`
    expect reported.text_at("status") == "reported" and reported.text_at("evaluator.name") == "ruiz"
    power_loss()
    start([])
    expect ruiz.get("/crews/{called.text_at("crew.id")}").body == reported.body
    expect shaw.post(next, "").text_at("ready_at") == reported.text_at("seats.0.rest_ends")

    for _ in 0..2 {
      wait(10m)
      _ = report(ruiz, ruiz.post(next, ""), [butt_passes, tip_passes])
    }

    wait(10m)
    expect ruiz.post(next, "").text_at("reason") == "needs_other_evaluator"
    record = chief.get(ann)
    expect [0, 1, 2].map(i => {
      ["role", "duty", "outcome"].map(field => record.text_at("turns.{i}.{field}")).join(" ")
    }) == ["butt assessed retest", "tip assessed passed", "spotter helper helped"]
  })
}

test "a report has to fit the crew, comes from its evaluator, and is final" with scenarios {
  with_server(() => {
    chief = log_in("chief")
    (ruiz, shaw) = (evaluator(chief, "ruiz"), evaluator(chief, "shaw"))
    called = ruiz.post(set_up_ladder(chief, ["Ann", "Bo", "Cy"]), "")
    for (tip, code) in [
      (butt_passes, "missing_checklist"),
      (`{"role":"tip","marks":[]}`, "wrong_mark_count"),
      (`{"role":"tip","marks":["spoiled"]}`, "bad_partner"),
      (`{"role":"tip","marks":["spoiled"],"partner":"tip"}`, "bad_partner"),
      (`{"role":"tip","marks":["spoiled"],"partner":"wind"}`, "bad_partner"),
      (`{"role":"tip","marks":["missed"],"partner":"butt"}`, "bad_partner"),
    ] {
      expect report(ruiz, called, [butt_passes, tip]).text_at("error") == code
    }

    for extra in [tip_passes, `{"role":"spotter","marks":[]}`] {
      expect report(ruiz, called, [butt_passes, tip_passes, extra]).text_at("error")
        == "extra_checklist"
    }

    expect [shaw, chief, ruiz, ruiz].map(
      by => report(by, called, [butt_passes, tip_passes]).status()
    ) == [404, 403, 200, 409]
  })
}

test "a crew that's called off rests, and then tries again" with scenarios {
  with_server(() => {
    chief = log_in("chief")
    (ruiz, shaw) = (evaluator(chief, "ruiz"), evaluator(chief, "shaw"))
    next = set_up_ladder(chief, ["Ann", "Bo", "Cy"])
    for by in [chief, ruiz, ruiz] {
      called = ruiz.post(next, "")
      expect seats(called) == ["Ann assessed", "Bo assessed", "Cy helper"]
      path = "/crews/{called.text_at("crew.id")}/call-off"
      expect shaw.post(path, "").status() == 404
      expect outcomes(by.post(path, "")) == ["called_off", "called_off", "called_off"]
      expect report(ruiz, called, [butt_passes, tip_passes]).text_at("error") == "crew_ended"
      expect ruiz.post(next, "").text_at("reason") == "waiting"
      wait(10m)
    }
  })
}

test "an evaluator gets a crew however many were called off or spoiled before it" with scenarios {
  set_time_limit(120s)
  with_server(() => {
    chief = log_in("chief")
    ruiz = evaluator(chief, "ruiz")
    for name in ["Ann", "Bo", "Cy"] { _ = enroll(chief, name) }
    next = add_station(chief, short_ladder("Ladder", rest_minutes: 0))
    butt_is_spoiled = `{"role":"butt","marks":["spoiled"],"partner":"tip"}`
    for i in 0..150 {
      called = ruiz.post(next, "")
      expect called.status() == 201
      ended = match i {
        0..=49 => call_off(ruiz, called)
        50..=99 => call_off(chief, called)
        else => report(ruiz, called, [butt_is_spoiled, tip_is_spoiled])
      }

      expect ended.status() == 200
    }

    expect ruiz.post(next, "").status() == 201
  })
}

// Calls off the crew, or reports each of its checklists with a random mark.
fn end_somehow(chief: TestClient, by: TestClient, called: Reply, edit rng: random.Rng) -> Reply {
  if rng.below(4) == 0 {
    return call_off(if rng.below(2) == 0 { chief } else { by }, called)
  }

  var checklists = List<Text>()
  for i, role in ["butt", "tip"] {
    if called.text_at("crew.seats.{i}.duty") == "helper" { continue }
    marks = [`["done"]`, `["missed"]`, `["spoiled"],"partner":"spotter"`][rng.below(3)]
    checklists.push(`{"role":"` + role + `","marks":` + marks + "}")
  }

  report(by, called, checklists.map(checklist => checklist[..]))
}

// A change writes the whole of each row that it touches, so no row may grow with a record.
test "however crews end, the last one writes no more than the first" (seed: u64) with scenarios {
  set_time_limit(120s)
  with_server(() => {
    chief = log_in("chief")
    evaluators = [evaluator(chief, "ruiz"), evaluator(chief, "shaw")]
    for name in ["Ann", "Bo", "Cy"] { _ = enroll(chief, name) }
    var rng = random.new(seed), sizes = List<Int>()
    for i in 0..30 {
      next = add_station(chief, short_ladder("Ladder {i}", rest_minutes: 0))
      by = evaluators[rng.below(2)]
      before = Set.of(stored_rows().map(row => (copy row.key, copy row.value)))
      expect end_somehow(chief, by, by.post(next, ""), edit rng).status() == 200
      written = stored_rows().filter(row => not before.has((copy row.key, copy row.value)))
      sizes.push(written.sum(row => row.key.size + row.value.size))
    }

    // Checklists make some crews a little larger than others.
    expect sizes.all(size => 0 < size < sizes[0] * 3 / 2)
  })
}

test "an evaluator who gets no crew is told why, and when to come back" with scenarios {
  with_server(() => {
    chief = log_in("chief")
    (ruiz, shaw) = (evaluator(chief, "ruiz"), evaluator(chief, "shaw"))
    next = set_up_ladder(chief, ["Ann", "Bo"])
    expect ruiz.post(next, "").text_at("reason") == "short_handed"

    _ = enroll(chief, "Cy")
    first = ruiz.post(next, "")
    expect shaw.post(next, "").body == `{"reason":"waiting"}`
    rest_ends = report(ruiz, first, [butt_passes, tip_passes]).text_at("seats.0.rest_ends")
    expect shaw.post(next, "").text_at("ready_at") == rest_ends

    for butt in [butt_passes, butt_fails] {
      wait(10m)
      expect report(ruiz, ruiz.post(next, ""), [butt, tip_passes]).status() == 200
    }

    expect ruiz.post(next, "").text_at("reason") == "needs_other_evaluator"
    wait(10m)
    expect report(shaw, shaw.post(next, ""), [butt_passes]).status() == 200
    expect ruiz.post(next, "").text_at("reason") == "finished"
  })
}

test "a station that any other evaluator could run isn't called short-handed" with scenarios {
  with_server(() => {
    chief = log_in("chief")
    (ruiz, shaw) = (evaluator(chief, "ruiz"), evaluator(chief, "shaw"))
    next = set_up_ladder(chief, ["Ann", "Bo", "Cy"])
    for _ in 0..3 {
      expect report(ruiz, ruiz.post(next, ""), [butt_fails, tip_is_spoiled]).status() == 200
      wait(10m)
    }

    // Ruiz could assess any of them at the tip, but none of them may take the butt for Ruiz.
    expect ruiz.post(next, "").text_at("reason") == "needs_other_evaluator"
    expect chief.get("/holdups").text_at("stations.0.pace") == "needs_other_evaluator"
    expect shaw.post(next, "").status() == 201
  })
}

test "the chief sees each trainee's remaining skills, and their turns" with scenarios {
  with_server(() => {
    chief = log_in("chief")
    (ruiz, shaw) = (evaluator(chief, "ruiz"), evaluator(chief, "shaw"))
    ann = "/trainees/{enroll(chief, "Ann")}"
    expect chief.get(ann).text_at("standing") == "in_progress"  // There's nothing to pass yet.

    next = set_up_ladder(chief, ["Bo", "Cy"])
    first = ruiz.post(next, "")
    expect chief.get(ann).text_at("activity") == "in_crew"
    _ = report(ruiz, first, [butt_fails, tip_passes])
    listed = chief.get("/trainees")
    expect listed.text_at("trainees.0.activity") == "resting"
    expect listed.json_at("trainees.0.remaining.0")
      == `{"station":"Ladder raise","role":"butt","tries_left":1,"is_retest":true}`
    expect [0, 1, 2].map(i => listed.int_at("trainees.{i}.remaining.size")) == [2, 1, 2]

    for butt in [butt_passes, butt_fails] {
      wait(10m)
      expect report(shaw, shaw.post(next, ""), [butt, tip_passes]).status() == 200
    }

    // Ann passes her retest, and Bo fails his.
    for (by, butt) in [(shaw, butt_passes), (ruiz, butt_fails)] {
      wait(10m)
      expect report(by, by.post(next, ""), [butt]).status() == 200
    }

    expect chief.get("/trainees").text_at("trainees.1.standing") == "failed"
    expect chief.get("/trainees").text_at("trainees.1.out_of_tries.0.role") == "butt"
    record = chief.get(ann)
    expect record.text_at("standing") == "passed" and record.int_at("remaining.size") == 0
    expect record.text_at("turns.0.evaluator") == "ruiz"
    expect record.text_at("turns.0.outcome") == "retest"
    expect ruiz.get(ann).status() == 403
  })
}

test "the day is held up by the slowest station, and by any that has no evaluator" with scenarios {
  with_server(() => {
    chief = log_in("chief")
    (ruiz, shaw) = (evaluator(chief, "ruiz"), evaluator(chief, "shaw"))
    next = set_up_ladder(chief, ["Ann", "Bo", "Cy", "Di", "Ed", "Flo", "Gus", "Hal", "Ida"])
    slow =
      ladder_json.replace("Ladder raise", "Hose").replace(`"run_minutes":5`, `"run_minutes":20`)
    hose = "/stations/{chief.post("/stations", slow).text_at("id")}/crews"
    _ = ruiz.post(hose, "")
    expect holdup_lines(chief) == ["Ladder raise! no_evaluator 45", "Hose! running 180"]

    at_ladder = shaw.post(next, "")
    expect holdup_lines(chief) == ["Hose! running 180", "Ladder raise running 45"]
    _ = chief.post(hose, "")
    expect holdup_lines(chief) == ["Hose! running 100", "Ladder raise running 45"]

    wait(1h)
    _ = report(shaw, at_ladder, [butt_passes, tip_passes])
    expect holdup_lines(chief) == ["Hose! overdue_crew 100", "Ladder raise waiting 40"]
    wait(30m)
    expect holdup_lines(chief) == ["Hose! overdue_crew 100", "Ladder raise! no_evaluator 40"]
  })
}

// Six trainees make two crews, so the ladder takes three rounds, with an hour's rest between them.
test "the slowest station can be one whose crews keep waiting for rested trainees" with scenarios {
  with_server(() => {
    chief = log_in("chief")
    for name in ["Ann", "Bo", "Cy", "Di", "Ed", "Flo"] { _ = enroll(chief, name) }
    heavy = ladder_json.replace(`"rest_minutes":10`, `"rest_minutes":60`)
    slow =
      ladder_json.replace("Ladder raise", "Hose").replace(`"run_minutes":5`, `"run_minutes":15`)
    for (by, station) in [(evaluator(chief, "ruiz"), heavy), (evaluator(chief, "shaw"), slow)] {
      _ = by.post("/stations/{chief.post("/stations", station).text_at("id")}/crews", "")
    }

    expect holdup_lines(chief) == ["Ladder raise! running 135", "Hose running 90"]
  })
}

test "the chief sees a station that's stuck on a retest, or short of trainees" with scenarios {
  with_server(() => {
    chief = log_in("chief")
    ruiz = evaluator(chief, "ruiz")
    ann = "/trainees/{enroll(chief, "Ann")}/presence"
    next = set_up_ladder(chief, ["Bo", "Cy"])
    for butt in [butt_passes, butt_passes, butt_fails] {
      expect report(ruiz, ruiz.post(next, ""), [butt, tip_passes]).status() == 200
      wait(10m)
    }

    expect holdup_lines(chief) == ["Ladder raise! needs_other_evaluator 5"]
    expect chief.get("/holdups").int_at("stations.0.blocked_retests") == 1

    _ = chief.put(ann, `{"is_present":false}`)
    _ = chief.post(next, "")
    expect holdup_lines(chief) == ["Ladder raise! short_handed 5"]

    _ = chief.put(ann, `{"is_present":true}`)
    expect report(chief, chief.post(next, ""), [butt_passes]).status() == 200
    expect holdup_lines(chief) == ["Ladder raise finished 0"]
  })
}

test "an evaluator who has been disabled doesn't keep a station running" with scenarios {
  with_server(() => {
    chief = log_in("chief")
    access = "/evaluators/{add_evaluator(chief, "ruiz")}/access"
    called = log_in("ruiz").post(set_up_ladder(chief, ["Ann", "Bo", "Cy"]), "")
    _ = chief.put(access, `{"is_enabled":false}`)
    expect holdup_lines(chief) == ["Ladder raise! stranded_crew 35"]

    _ = chief.put(access, `{"is_enabled":true}`)
    expect holdup_lines(chief) == ["Ladder raise! running 35"]

    _ = chief.put(access, `{"is_enabled":false}`)
    _ = chief.post("/crews/{called.text_at("crew.id")}/call-off", "")
    expect holdup_lines(chief) == ["Ladder raise! no_evaluator 35"]
    expect chief.get("/holdups").json_at("stations.0.evaluators") == "[]"
  })
}

const both_pass: [Str] = [`{"role":"butt","marks":["done"]}`, tip_passes]

test "an overdue crew holds up the day, and can still be reported" with scenarios {
  with_server(() => {
    chief = log_in("chief")
    ruiz = evaluator(chief, "ruiz")
    for name in ["Ann", "Bo", "Cy"] { _ = enroll(chief, name) }
    called = ruiz.post(add_station(chief, short_ladder("Ladder", rest_minutes: 10)), "")
    (nine, crew) = (time_at(called, "crew.called_at"), "/crews/{called.text_at("crew.id")}")
    expect time_at(called, "crew.overdue_at") == nine + 15m

    wait_until(nine + 15m - 1s)
    expect holdup_lines(chief) == ["Ladder! running 35"]
    wait_until(nine + 15m)
    expect holdup_lines(chief) == ["Ladder! overdue_crew 35"]
    expect time_at(chief.get(crew), "overdue_at") == nine + 15m
    expect time_at(chief.get("/crews"), "crews.0.overdue_at") == nine + 15m

    wait_until(nine + 40m)
    roster = chief.get("/trainees")
    expect [0, 1, 2].all(i => roster.text_at("trainees.{i}.activity") == "in_crew")
    reported = report(ruiz, called, both_pass)
    expect outcomes(reported) == ["passed", "passed", "helped"]
    expect not reported.contains("overdue_at") and not chief.get(crew).contains("overdue_at")
    expect nine + 50m <= time_at(reported, "seats.0.rest_ends") < nine + 50m + 1s
    expect holdup_lines(chief) == ["Ladder! waiting 30"]
  })
}

test "one overdue crew stalls a station, and only a stranded crew comes first" with scenarios {
  with_server(() => {
    chief = log_in("chief")
    access = "/evaluators/{add_evaluator(chief, "ruiz")}/access"
    (ruiz, shaw) = (log_in("ruiz"), evaluator(chief, "shaw"))
    for name in ["Ann", "Bo", "Cy", "Di", "Ed", "Flo"] { _ = enroll(chief, name) }
    next = add_station(chief, short_ladder("Ladder", rest_minutes: 10))
    called = ruiz.post(next, "")
    wait(10m)
    expect shaw.post(next, "").status() == 201
    wait(6m)
    expect holdup_lines(chief) == ["Ladder! overdue_crew 35"]

    _ = chief.put(access, `{"is_enabled":false}`)
    expect holdup_lines(chief) == ["Ladder! stranded_crew 35"]
    expect not call_off(chief, called).contains("overdue_at")
    expect holdup_lines(chief) == ["Ladder! running 35"]
  })
}

test "an overdue crew holds up the day even if everyone has been marked away" with scenarios {
  with_server(() => {
    chief = log_in("chief")
    paths = ["Ann", "Bo", "Cy"].map(name => "/trainees/{enroll(chief, name)}/presence")
    _ = chief.post(set_up_ladder(chief, []), "")
    for path in paths { _ = chief.put(path, `{"is_present":false}`) }
    expect holdup_lines(chief) == ["Ladder raise all_away 0"]
    wait(15m)
    expect holdup_lines(chief) == ["Ladder raise! overdue_crew 0"]
  })
}

// Ruiz reports two passes at 9:05 and asks again at 9:06. Returns the `ready_at` that he's given.
fn ask_during_rest(chief: TestClient, ruiz: TestClient, rest_minutes: Int) -> Moment {
  for name in ["Ann", "Bo", "Cy"] { _ = enroll(chief, name) }
  next = add_station(chief, short_ladder("Ladder", rest_minutes))
  called = ruiz.post(next, "")
  wait(5m)
  rest_ends = time_at(report(ruiz, called, both_pass), "seats.0.rest_ends")
  wait(1m)
  answer = ruiz.post(next, "")
  expect answer.text_at("reason") == "waiting" and time_at(answer, "ready_at") == rest_ends
  rest_ends
}

test "an evaluator who waits out a long rest stays listed, even after a restart" with scenarios {
  with_server(() => {
    chief = log_in("chief")
    ready_at = ask_during_rest(chief, evaluator(chief, "ruiz"), rest_minutes: 45)
    kill()
    start([])
    wait_until(ready_at - 10m)
    expect staffing(chief) == [`Ladder waiting ["ruiz"]`]
    wait_until(ready_at + 4m)
    expect staffing(chief) == [`Ladder running ["ruiz"]`]
    wait_until(ready_at + 5m)
    expect staffing(chief) == ["Ladder no_evaluator []"]
  })
}

test "an evaluator waits only where they last asked, and not once disabled" with scenarios {
  with_server(() => {
    chief = log_in("chief")
    access = "/evaluators/{add_evaluator(chief, "ruiz")}/access"
    ruiz = log_in("ruiz")
    ready_at = ask_during_rest(chief, ruiz, rest_minutes: 45)
    wait(4m)
    _ = ruiz.post(add_station(chief, short_ladder("Hose", rest_minutes: 45)), "")
    expect staffing(chief) == [`Hose waiting ["ruiz"]`, "Ladder no_evaluator []"]

    wait_until(ready_at + 4m)
    unstaffed: List<Text> = ["Hose no_evaluator []", "Ladder no_evaluator []"]
    _ = chief.put(access, `{"is_enabled":false}`)
    expect staffing(chief) == unstaffed
    _ = chief.put(access, `{"is_enabled":true}`)
    expect staffing(chief) == [`Hose running ["ruiz"]`, "Ladder no_evaluator []"]
    wait_until(ready_at + 5m)
    expect staffing(chief) == unstaffed
  })
}

test "a short rest doesn't cut an evaluator's 30 minutes short" with scenarios {
  with_server(() => {
    chief = log_in("chief")
    _ = ask_during_rest(chief, evaluator(chief, "ruiz"), rest_minutes: 10)
    wait(29m)
    expect staffing(chief) == [`Ladder running ["ruiz"]`]
    wait(1m)
    expect staffing(chief) == ["Ladder no_evaluator []"]
  })
}

// The first station's `trainees_left`, `trainees_away` and `crews_left`.
fn counts_left(chief: TestClient) -> List<Int> {
  reply = chief.get("/holdups")
  ["trainees_left", "trainees_away", "crews_left"].map(name => reply.int_at("stations.0.{name}"))
}

test "the chief sees how many trainees and crews a station has left" with scenarios {
  with_server(() => {
    chief = log_in("chief")
    paths = ["Ann", "Bo", "Cy", "Di"].map(name => "/trainees/{enroll(chief, name)}/presence")
    next = set_up_ladder(chief, [])
    expect counts_left(chief) == [4, 0, 4]
    _ = chief.put(paths[3], `{"is_present":false}`)
    expect counts_left(chief) == [3, 1, 3]

    // A crew that's out still counts. Ann and Bo then pass one role each, and Cy helps.
    called = chief.post(next, "")
    expect counts_left(chief) == [3, 1, 3]
    _ = report(chief, called, [butt_passes, tip_passes])
    expect counts_left(chief) == [3, 1, 2]

    for _ in 0..2 {
      wait(10m)
      _ = report(chief, chief.post(next, ""), [butt_passes, tip_passes])
    }

    // Ann has finished, so it doesn't count that she's away. Di needs a crew for each role.
    _ = chief.put(paths[0], `{"is_present":false}`)
    expect counts_left(chief) == [0, 1, 0]
    _ = chief.put(paths[3], `{"is_present":true}`)
    expect counts_left(chief) == [1, 0, 2]
  })
}

test "a station or a trainee can be removed before their first crew, but not during it"
    with scenarios {
  with_server(() => {
    chief = log_in("chief")
    ann = "/trainees/{enroll(chief, "Ann")}"
    next = set_up_ladder(chief, ["Bo", "Cy"])
    typo = "/trainees/{enroll(chief, "Anm")}"
    spare =
      "/stations/{chief.post("/stations", ladder_json.replace("raise", "rase")).text_at("id")}"
    _ = chief.post(next, "")
    expect [typo, typo, ann].map(path => chief.delete(path).status()) == [204, 404, 409]
    expect [spare, spare].map(path => chief.delete(path).status()) == [204, 404]
    expect chief.delete(next.trim_suffix("/crews")).status() == 409
  })
}

test "when a report and a call-off race, just one of them ends the crew" with scenarios {
  with_server(() => {
    chief = log_in("chief")
    ruiz = evaluator(chief, "ruiz")
    called = ruiz.post(set_up_ladder(chief, ["Ann", "Bo", "Cy"]), "")
    statuses = simulate(only: [], () => tasks.map_index(2, i => {
      if i == 0 {
        return report(ruiz, called, [butt_fails, tip_passes]).status()
      }

      chief.post("/crews/{called.text_at("crew.id")}/call-off", "").status()
    }))

    expect statuses.sorted() == [200, 409]
    tries_left = chief.get("/trainees").int_at("trainees.0.remaining.0.tries_left")
    expect tries_left == if statuses[0] == 200 { 1 } else { 2 }
  })
}

// This runs many times, with a crash, a power loss or a bad disk at each write in turn.
test "whatever fails, a retry calls one crew, and its report uses one try" with scenarios {
  set_time_limit(120s)
  with_server(() => {
    chief = log_in("chief")
    next = set_up_ladder(chief, ["Ann", "Bo", "Cy", "Di", "Ed", "Flo"])
    asker = chief.with_header("idempotency-key", "ask")
    reporter = chief.with_header("idempotency-key", "report")
    first = simulate(() => {
      reply = asker.post(next, "")
      if reply.end is :status(201) { _ = report(reporter, reply, [butt_fails, tip_passes]) }
      reply
    })

    called = asker.post(next, "")
    if first.end is :status(201) { expect called.body == first.body }
    expect outcomes(report(reporter, called, [butt_fails, tip_passes]))
      == ["retest", "passed", "helped"]

    listed = chief.get("/trainees")
    expect listed.int_at("trainees.0.remaining.0.tries_left") == 1
    expect listed.text_at("trainees.3.activity") == "ready"
  })
}

// To the next two tests, an evaluator is a customer and the chief is staff. They find each route by
// themselves, and start from the requests that are sent here.
fn set_up_evaluator(name: Str, rest_minutes: Int) -> Customer {
  chief = log_in("chief")
  (person, spare_id) = (evaluator(chief, name), add_evaluator(chief, "{name}-spare"))
  _ = chief.put("/evaluators/{spare_id}/password", `{"password":"a new password"}`)
  _ = chief.put("/evaluators/{spare_id}/access", `{"is_enabled":false}`)

  // Stations and trainees are every evaluator's, so their names have nothing of this one's.
  number = chief.get("/stations").int_at("stations.size")
  body =
    ladder_json.replace("raise", "{number}").replace(`minutes":10`, `minutes":` + "{rest_minutes}")
  station = chief.post("/stations", body).text_at("id")
  _ = chief.put("/stations/{station}/capacity", `{"max_crews":2}`)
  for i in 0..9 { _ = enroll(chief, "Trainee {number} {i}") }
  next = "/stations/{station}/crews"
  _ = report(person, person.post(next, ""), [butt_fails, tip_is_spoiled])
  _ = call_off(person, ask_among(person, [station]))
  called = person.post(next, "")
  _ = hand_over(chief, called, id_of(chief, "chief"))
  _ = hand_over(chief, called, called.text_at("crew.evaluator.id"))
  Customer {
    people: [person],
    staff: [chief],
    staff_only: [
      "/evaluators/*",
      "/trainees/*",
      "/holdups",
      "POST /stations",
      "PUT /stations/:id/capacity",
      "DELETE /stations/:id",
      "POST /crews/:id/hand-over",
    ],
  }
}

// With no rest, each request for a crew gets one. With a rest they run out, so both answers are
// checked.
test "each route keeps evaluators apart, and out of the chief's business" with scenarios {
  set_time_limit(5m)
  rest_minutes = each(0, 10)
  access_test.run(with_server, name => set_up_evaluator(name, rest_minutes), [
    :shared_reply("GET /stations"),
    :shared_input("POST /stations/:id/crews", "id"),
    :shared_input("POST /crews", ""),  // The items of `stations` have no name.
    :shared_table("roster"),
  ])
}

test "no sequence of requests breaks a rule" (seed: request_search.Seed) with scenarios {
  set_time_limit(5m)
  request_search.run(with_server, seed, name => set_up_evaluator(name, rest_minutes: 10))
}
