// Who may use each route, and what they may learn from it.
import server/access_test { Customer }
import server/request_search
import server/scenarios { anonymous, wait }
import server/two_worlds
import ./samples { both_pass, butt_fails, ladder_station, tip_is_spoiled, tip_passes }
import ./scenes {
  Day, add_evaluator, add_station, ask_among, ask_anywhere, ask_at, call_off, enroll, hand_over,
  id_of, log_in, post_station, report, seats, set_access, set_limit, set_password, set_up_day,
  with_server,
}

test "an evaluator can read the stations, but can't set up the exam" with scenarios {
  with_server(() => {
    _ = add_evaluator(log_in("chief"), "ruiz")
    ruiz = log_in("ruiz")
    expect ruiz.get("/stations").status() == 200
    expect post_station(ruiz, ladder_station()).status() == 403
    expect ruiz.post("/evaluators", `{"name":"twin","password":"twin password"}`).status() == 403
  })
}

// Ann fails in both worlds. That she needs a retest can't be hidden from whoever gives it.
test "the evaluator of a retest can't tell which steps were missed before" with scenarios {
  set_time_limit(5m)
  two_worlds.run(with_server, worlds => {
    Day { ruiz, shaw, stations: [ladder], .. } =
      set_up_day([ladder_station(rest_minutes: 10)], trainees: 3)
    called = ask_at(ruiz, ladder)
    other_misses = `{"role":"butt","marks":["spoiled","missed","missed"],"partner":"tip"}`
    _ = worlds.secretly_either(
      owner: ruiz,
      outsiders: [shaw, anonymous()],
      () => report(ruiz, called, [butt_fails, tip_passes]),
      () => report(ruiz, called, [other_misses, tip_passes]),
    )

    // Every answer that Shaw gets is compared, with a crew or without, however he asks.
    expect ask_anywhere(shaw).text_at("reason") == "waiting"

    // The others have their first tries at the butt before Ann has her second.
    for _ in 0..2 {
      wait(10m)
      _ = report(shaw, ask_at(shaw, ladder), both_pass)
    }

    wait(10m)
    retest = ask_anywhere(shaw)
    expect seats(retest)[0] == "Ann assessed"
    _ = call_off(shaw, retest)
    wait(10m)
    expect seats(ask_at(shaw, ladder))[0] == "Ann assessed"
  })
}

// Ann fails in both worlds.
test "a crew's old evaluator can't tell what its new one marked" with scenarios {
  set_time_limit(5m)
  two_worlds.run(with_server, worlds => {
    Day { chief, ruiz, shaw, stations: [ladder], .. } =
      set_up_day([ladder_station(rest_minutes: 10)], trainees: 3)
    called = ask_at(ruiz, ladder)
    _ = hand_over(chief, called, id_of(chief, "shaw"))
    _ = worlds.secretly_either(
      owner: shaw,
      outsiders: [ruiz],
      () => report(shaw, called, [butt_fails, tip_passes]),
      () => report(shaw, called, [
        `{"role":"butt","marks":["done","missed","missed"]}`,
        tip_passes,
      ]),
    )

    expect call_off(ruiz, called).status() == 404
    expect report(ruiz, called, [butt_fails, tip_passes]).status() == 404
  })
}

// To the next two tests, an evaluator is a customer and the chief is staff. They find each route by
// themselves, and start from the requests that are sent here.
fn set_up_evaluator(name: Str, rest_minutes: Int) -> Customer {
  chief = log_in("chief")
  _ = add_evaluator(chief, name)
  (person, spare_id) = (log_in(name), add_evaluator(chief, "{name}-spare"))
  _ = set_password(chief, spare_id, "a new password")
  _ = set_access(chief, spare_id, is_enabled: false)

  // Stations and trainees are every evaluator's, so their names have nothing of this one's.
  number = chief.get("/stations").int_at("stations.size")
  ladder = add_station(chief, ladder_station("Ladder {number}", rest_minutes: rest_minutes))
  _ = set_limit(chief, ladder, "2")
  for i in 0..9 { _ = enroll(chief, "Trainee {number} {i}") }
  _ = report(person, ask_at(person, ladder), [butt_fails, tip_is_spoiled])
  _ = call_off(person, ask_among(person, [ladder]))
  called = ask_at(person, ladder)
  _ = hand_over(chief, called, id_of(chief, "chief"))
  _ = hand_over(chief, called, called.text_at("crew.evaluator.id"))
  Customer {
    people: [person],
    staff: [chief],
    staff_only: [
      "/evaluators/*",
      "/trainees/*",
      "/holdups",
      "POST /stations",
      "PUT /stations/:id/capacity",
      "DELETE /stations/:id",
      "POST /crews/:id/hand-over",
    ],
  }
}

// With no rest, each request for a crew gets one. With a rest they run out, so both answers are
// checked.
test "each route keeps evaluators apart, and out of the chief's business" with scenarios {
  set_time_limit(5m)
  rest_minutes = each(0, 10)
  access_test.run(with_server, name => set_up_evaluator(name, rest_minutes), [
    :shared_reply("GET /stations"),
    :shared_input("POST /stations/:id/crews", "id"),
    :shared_input("POST /crews", ""),  // The items of `stations` have no name.
    :shared_table("roster"),
  ])
}

test "no sequence of requests breaks a rule" (seed: request_search.Seed) with scenarios {
  set_time_limit(5m)
  request_search.run(with_server, seed, name => set_up_evaluator(name, rest_minutes: 10))
}
