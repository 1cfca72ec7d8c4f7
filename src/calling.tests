// Calling crews at one station. queue.tests has which trainees are chosen.
import tasks
import server/scenarios { power_loss, start, wait }
import ./samples {
  both_pass, butt_fails, butt_is_spoiled, ladder_station, tip_is_spoiled, tip_passes,
}
import ./scenes {
  Day, ask_at, call_off, crew_path, outcomes, record_of, report, seats, set_presence, set_up_day,
  with_server,
}

test "an evaluator gets one crew at a time, which only they and the chief can see" with scenarios {
  with_server(() => {
    Day { chief, ruiz, shaw, stations: [ladder], .. } =
      set_up_day([ladder_station(rest_minutes: 10)], trainees: 4)
    called = ask_at(ruiz, ladder)
    expect called.status() == 201 and seats(called) == ["Ann assessed", "Bo assessed", "Cy helper"]
    expect called.text_at("crew.seats.1.checklist.0.text") == "Locks the pawls"
    expect ask_at(ruiz, ladder).text_at("error") == "crew_out"
    expect ask_at(shaw, ladder).text_at("reason") == "waiting"
    expect ask_at(shaw, "nowhere").status() == 404

    crew = crew_path(called)
    expect [ruiz, chief, shaw].map(client => client.get(crew).status()) == [200, 200, 404]
    expect [ruiz, chief, shaw].map(client => client.get("/crews").int_at("crews.size")) == [1, 1, 0]
  })
}

test "a trainee who is away isn't called" with scenarios {
  with_server(() => {
    Day { chief, stations: [ladder], .. } =
      set_up_day([ladder_station(rest_minutes: 10)], trainees: 4)
    set_presence(chief, "Ann", is_present: false)
    expect seats(ask_at(chief, ladder)) == ["Bo assessed", "Cy assessed", "Di helper"]
  })
}

test "evaluators who ask at the same moment never get the same trainee" with scenarios {
  with_server(() => {
    Day { chief, ruiz, shaw, stations: [ladder, hose], .. } = set_up_day(
      [ladder_station(rest_minutes: 10), ladder_station("Hose", rest_minutes: 10)],
      trainees: 7,
    )
    evaluators = [chief, ruiz, shaw]
    replies = simulate(only: [], () => {
      tasks.map_index(3, i => ask_at(evaluators[i], if i == 0 { hose } else { ladder }))
    })

    expect replies.map(reply => reply.status()).sorted() == [200, 201, 201]
    called = replies.filter(reply => reply.status() == 201).flat_map(seats)
    expect Set.of(called.map(seat => copy seat.cut(' ').0)).size == 6
  })
}

test "a crew rests, rotates, and has its retest with another evaluator" with scenarios {
  with_server(() => {
    Day { ruiz, shaw, stations: [ladder], .. } =
      set_up_day([ladder_station(rest_minutes: 10)], trainees: 3)
    first = ask_at(ruiz, ladder)
    wait(5m)
    reported = report(ruiz, first, [butt_fails, tip_is_spoiled])
    expect outcomes(reported) == ["retest", "voided", "helped"]
    expect reported.text_at("seats.1.partner") == "butt"

    wait(10m - 5s)
    expect ask_at(shaw, ladder).text_at("reason") == "waiting"
    wait(5s)
    second = ask_at(ruiz, ladder)
    expect seats(second) == ["Bo assessed", "Cy assessed", "Ann helper"]
    expect outcomes(report(ruiz, second, both_pass)) == ["passed", "passed", "helped"]

    wait(10m)
    third = ask_at(shaw, ladder)
    expect seats(third) == ["Ann assessed", "Bo assessed", "Cy helper"]
    expect outcomes(report(shaw, third, [tip_passes, butt_fails]))
      == ["out_of_tries", "passed", "helped"]
  })
}

test "a crew, a rest and a failure still count after a power loss" with scenarios {
  with_server(() => {
    Day { chief, ruiz, shaw, stations: [ladder], .. } =
      set_up_day([ladder_station(rest_minutes: 10)], trainees: 3)
    called = ask_at(ruiz, ladder)
    power_loss()
    start([])
    expect ask_at(shaw, ladder).body == `{"reason":"waiting"}`
    expect ask_at(ruiz, ladder).text_at("error") == "crew_out"

    reported = report(ruiz, called, [butt_fails, tip_passes])
    expect reported.json_at("seats.0.marks") == `["missed","done","done"]`
    expect reported.text_at("status") == "reported" and reported.text_at("evaluator.name") == "ruiz"
    power_loss()
    start([])
    expect ruiz.get(crew_path(called)).body == reported.body
    expect ask_at(shaw, ladder).text_at("ready_at") == reported.text_at("seats.0.rest_ends")

    for _ in 0..2 {
      wait(10m)
      _ = report(ruiz, ask_at(ruiz, ladder), both_pass)
    }

    wait(10m)
    expect ask_at(ruiz, ladder).text_at("reason") == "needs_other_evaluator"
    record = record_of(chief, "Ann")
    expect [0, 1, 2].map(i => {
      ["role", "duty", "outcome"].map(field => record.text_at("turns.{i}.{field}")).join(" ")
    }) == ["butt assessed retest", "tip assessed passed", "spotter helper helped"]
  })
}

test "an evaluator gets a crew however many were called off or spoiled before it" with scenarios {
  set_time_limit(120s)
  with_server(() => {
    Day { chief, ruiz, stations: [ladder], .. } = set_up_day([ladder_station()], trainees: 3)
    for i in 0..150 {
      called = ask_at(ruiz, ladder)
      expect called.status() == 201
      ended = match i {
        0..=49 => call_off(ruiz, called)
        50..=99 => call_off(chief, called)
        else => report(ruiz, called, [butt_is_spoiled, tip_is_spoiled])
      }

      expect ended.status() == 200
    }

    expect ask_at(ruiz, ladder).status() == 201
  })
}

// This runs many times, with a crash, a power loss or a bad disk at each write in turn.
test "whatever fails, a retry calls one crew, and its report uses one try" with scenarios {
  set_time_limit(120s)
  with_server(() => {
    Day { chief, stations: [ladder], .. } =
      set_up_day([ladder_station(rest_minutes: 10)], trainees: 6)
    asker = chief.with_header("idempotency-key", "ask")
    reporter = chief.with_header("idempotency-key", "report")
    first = simulate(() => {
      reply = ask_at(asker, ladder)
      if reply.end is :status(201) { _ = report(reporter, reply, [butt_fails, tip_passes]) }
      reply
    })

    called = ask_at(asker, ladder)
    if first.end is :status(201) { expect called.body == first.body }
    expect outcomes(report(reporter, called, [butt_fails, tip_passes]))
      == ["retest", "passed", "helped"]

    listed = chief.get("/trainees")
    expect listed.int_at("trainees.0.remaining.0.tries_left") == 1
    expect listed.text_at("trainees.3.activity") == "ready"
  })
}
