// Handing a crew to another evaluator.
import json
import tasks
import server/scenarios { TestClient, kill, start, stored_rows, wait }
import ./samples { both_pass, knots_station, ladder_station, tier_passes }
import ./scenes {
  Day, ask_anywhere, ask_at, call_off, class_of, crew_path, hand_over, holdup_lines, id_of, log_in,
  mark_all, record_of, refusal, report, sent_to, set_access, set_limit, set_up_day, staffing,
  time_at, wait_until, with_server,
}

// This field of Ann, Bo and Cy.
fn first_three(chief: TestClient, field: Str) -> List<Text> {
  class_of(3).map(name => record_of(chief, name).text_at(field))
}

test "a crew that's handed over is the same crew, and is its new evaluator's alone" with scenarios {
  with_server(() => {
    Day { chief, ruiz, shaw, stations: [ladder, _], .. } =
      set_up_day([ladder_station(rest_minutes: 10), knots_station()], trainees: 4)
    called = ask_at(ruiz, ladder)
    expect sent_to(called) == "Ladder: Ann, Bo, Cy"
    (nine, crew) = (time_at(called, "crew.called_at"), crew_path(called))
    wait_until(nine + 2m)
    handed = hand_over(chief, called, id_of(chief, "shaw"))
    expect handed.status() == 200
    for field in ["id", "station", "status", "seats"] {
      expect handed.json_at(field) == called.json_at("crew.{field}")
    }

    expect handed.text_at("evaluator.name") == "shaw"
    expect handed.text_at("evaluator.id") == id_of(chief, "shaw")
    expect (time_at(handed, "called_at"), time_at(handed, "overdue_at")) == (nine, nine + 15m)
    expect first_three(chief, "activity") == ["in_crew", "in_crew", "in_crew"]

    kill()
    start([])
    expect ruiz.get("/crews").json_at("crews") == "[]"
    for reply in [ruiz.get(crew), report(ruiz, called, both_pass), call_off(ruiz, called)] {
      expect reply.status() == 404
    }

    expect shaw.get("/crews").json_at("crews") == "[{handed.body}]"
    expect refusal(ask_at(shaw, ladder)) == "409 crew_out"

    wait_until(nine + 6m)
    expect report(shaw, called, both_pass).status() == 200
    expect every name in class_of(3) {
      nine + 16m <= time_at(record_of(chief, name), "rest_ends") < nine + 16m + 1s
    }

    expect record_of(chief, "Ann").int_at("turns.size") == 1
    expect first_three(chief, "turns.0.evaluator") == ["shaw", "shaw", "shaw"]
    expect ruiz.get(crew).status() == 404
  })
}

test "a hand-over takes no room, and frees none" with scenarios {
  with_server(() => {
    Day { chief, ruiz, shaw, stations: [_, knots], .. } =
      set_up_day([ladder_station(), knots_station(max_crews: 1)], trainees: 4)
    called = ask_at(ruiz, knots)
    expect sent_to(called) == "Knots: Ann"
    _ = set_limit(chief, knots, "0")
    expect hand_over(chief, called, id_of(chief, "shaw")).status() == 200

    _ = set_limit(chief, knots, "1")
    expect ask_at(ruiz, knots).text_at("reason") == "full"
    mark_all(shaw, called, "done")
    expect sent_to(ask_at(ruiz, knots)) == "Knots: Bo"
  })
}

test "a hand-over that can't be allowed says why, and changes nothing" with scenarios {
  with_server(() => {
    Day { chief, ruiz, shaw, stations: [_, knots], .. } =
      set_up_day([ladder_station(), knots_station()], trainees: 4)
    called = ask_at(ruiz, knots)
    expect sent_to(called) == "Knots: Ann" and sent_to(ask_at(shaw, knots)) == "Knots: Bo"
    expect set_access(chief, id_of(chief, "tate"), is_enabled: false).status() == 200
    saved = stored_rows()

    expect hand_over(ruiz, called, id_of(chief, "chief")).status() == 403
    to_tate = json.object().put("evaluator", id_of(chief, "tate")).finish()
    expect chief.post("/crews/nothing/hand-over", to_tate).status() == 404
    for unknown in ["nobody", "", "shaw", "a".repeat(60_000)] {
      expect hand_over(chief, called, unknown).status() == 404
    }

    for body in [`{}`, `{"evaluator":null}`] {
      expect chief.post("{crew_path(called)}/hand-over", body).status() == 400
    }

    names = ["ruiz", "shaw", "tate"]
    expect names.map(name => refusal(hand_over(chief, called, id_of(chief, name))))
      == ["409 crew_out", "409 crew_out", "409 disabled"]
    expect stored_rows() == saved

    expect set_access(chief, id_of(chief, "shaw"), is_enabled: false).status() == 200
    expect refusal(hand_over(chief, called, id_of(chief, "shaw"))) == "409 disabled"

    mark_all(ruiz, called, "done")
    expect names.all(
      name => refusal(hand_over(chief, called, id_of(chief, name))) == "409 crew_ended"
    )
    expect hand_over(chief, called, "nobody").status() == 404
  })
}

test "a retest isn't handed to whoever reported the failure, but may be to whoever called that crew"
    with scenarios {
  with_server(() => {
    Day { chief, ruiz, shaw, tate, stations: [ladder, knots] } =
      set_up_day([ladder_station(), knots_station()], trainees: 4)
    first = ask_at(ruiz, knots)
    _ = hand_over(chief, first, id_of(chief, "shaw"))
    mark_all(shaw, first, "missed")
    for _ in 0..3 { mark_all(shaw, ask_at(shaw, knots), "done") }
    expect ask_at(shaw, knots).text_at("reason") == "needs_other_evaluator"

    retest = ask_at(tate, knots)
    expect sent_to(retest) == "Knots: Ann"
    saved = stored_rows()
    expect refusal(hand_over(chief, retest, id_of(chief, "shaw"))) == "409 needs_other_evaluator"
    expect stored_rows() == saved

    _ = ask_at(shaw, ladder)
    expect refusal(hand_over(chief, retest, id_of(chief, "shaw"))) == "409 crew_out"
    expect hand_over(chief, retest, id_of(chief, "ruiz")).status() == 200
    mark_all(ruiz, retest, "missed")
    expect record_of(chief, "Ann").text_at("turns.1.outcome") == "out_of_tries"
  })
}

test "an evaluator may be handed someone whom they failed in another role" with scenarios {
  with_server(() => {
    Day { chief, ruiz, shaw, stations: [ladder, _], .. } =
      set_up_day([ladder_station(), knots_station()], trainees: 4)
    mark_all(shaw, ask_at(shaw, ladder), "missed")  // Ann is the butt, and Bo the tip.
    for pair in ["Di, Cy", "Bo, Ann", "Cy, Di"] {
      called = ask_at(ruiz, ladder)
      expect sent_to(called).starts_with("Ladder: {pair}")
      expect hand_over(chief, called, id_of(chief, "shaw")).status() == 200
      mark_all(shaw, called, "done")
    }

    retests = ask_at(ruiz, ladder)
    expect sent_to(retests).starts_with("Ladder: Ann, Bo")
    expect refusal(hand_over(chief, retests, id_of(chief, "shaw"))) == "409 needs_other_evaluator"
  })
}

test "a stranded crew runs again under its new evaluator, and no try is used" with scenarios {
  with_server(() => {
    Day { chief, ruiz, shaw, stations: [ladder, _], .. } =
      set_up_day([ladder_station(), knots_station()], trainees: 4)
    called = ask_at(ruiz, ladder)
    expect set_access(chief, id_of(chief, "ruiz"), is_enabled: false).status() == 200
    expect staffing(chief) == ["Knots no_evaluator []", "Ladder stranded_crew []"]
    _ = hand_over(chief, called, id_of(chief, "shaw"))
    expect staffing(chief) == ["Knots no_evaluator []", `Ladder running ["shaw"]`]

    expect call_off(shaw, called).status() == 200
    ann = record_of(chief, "Ann")
    expect [0, 1, 2].map(i => ann.int_at("remaining.{i}.tries_left")) == [2, 2, 2]
  })
}

test "an overdue crew stays overdue, and the chief may take it" with scenarios {
  with_server(() => {
    Day { chief, ruiz, shaw, stations: [ladder, _], .. } =
      set_up_day([ladder_station(), knots_station()], trainees: 4)
    called = ask_at(ruiz, ladder)
    nine = time_at(called, "crew.called_at")
    wait_until(nine + 16m)
    _ = hand_over(chief, called, id_of(chief, "shaw"))
    expect staffing(chief)[1] == `Ladder overdue_crew ["ruiz","shaw"]`
    wait_until(nine + 31m)
    expect staffing(chief)[1] == `Ladder overdue_crew ["shaw"]`

    expect hand_over(chief, called, id_of(chief, "chief")).status() == 200
    expect report(chief, called, both_pass).text_at("evaluator.name") == "chief"
    expect shaw.get(crew_path(called)).status() == 404
  })
}

// That's how long they would if they had called it off.
test "a chief who hands over their own crew is listed for 30 minutes more" with scenarios {
  with_server(() => {
    Day { chief, stations: [ladder, _], .. } =
      set_up_day([ladder_station(), knots_station()], trainees: 4)
    called = ask_at(chief, ladder)
    wait(1h)
    _ = hand_over(chief, called, id_of(chief, "shaw"))
    expect refusal(report(chief, called, both_pass)) == "403 not_yours"
    wait(29m)
    expect staffing(chief)[1] == `Ladder overdue_crew ["chief","shaw"]`
    wait(1m)
    expect staffing(chief)[1] == `Ladder overdue_crew ["shaw"]`
  })
}

test "it's the last crew of both evaluators, until they get another" with scenarios {
  asker = each("ruiz", "shaw", "tate")
  with_server(() => {
    Day { chief, ruiz, shaw, stations: [ladder, knots], .. } =
      set_up_day([ladder_station(), knots_station()], trainees: 4)
    called = ask_at(ruiz, knots)
    at_ladder = ask_at(shaw, ladder)
    expect sent_to(called) == "Knots: Ann" and sent_to(at_ladder) == "Ladder: Bo, Cy, Di"
    mark_all(shaw, at_ladder, "done")
    _ = hand_over(chief, called, id_of(chief, "shaw"))
    expect staffing(chief) == [`Knots running ["ruiz","shaw"]`, "Ladder no_evaluator []"]

    mark_all(shaw, called, "done")
    kill()
    start([])
    expect holdup_lines(chief) == ["Ladder! no_evaluator 15", "Knots running 8"]
    by = log_in(asker)
    next = ask_anywhere(by)
    expect next.text_at("crew.station.name") == if asker == "tate" { "Ladder" } else { "Knots" }

    _ = call_off(by, next)
    _ = call_off(by, ask_at(by, ladder))
    expect ask_anywhere(by).text_at("crew.station.name") == "Ladder"
  })
}

test "when a report and a hand-over race, just one of them works" with scenarios {
  with_server(() => {
    Day { chief, ruiz, shaw, stations: [_, knots], .. } =
      set_up_day([ladder_station(), knots_station()], trainees: 4)
    (called, to) = (ask_at(ruiz, knots), id_of(chief, "shaw"))
    replies = simulate(only: [], () => tasks.map_index(2, i => {
      if i == 0 { report(ruiz, called, [tier_passes]) } else { hand_over(chief, called, to) }
    }))

    ann = record_of(chief, "Ann")
    if replies[0].status() == 200 {
      expect refusal(replies[1]) == "409 crew_ended"
      expect (ann.text_at("turns.0.evaluator"), ann.text_at("turns.0.outcome"))
        == ("ruiz", "passed")
    } else {
      expect replies.map(reply => reply.status()) == [404, 200]
      expect (ann.text_at("turns.0.evaluator"), ann.text_at("activity")) == ("shaw", "in_crew")
      expect shaw.get(crew_path(called)).text_at("status") == "out"
    }
  })
}

test "an evaluator who asks just as they're handed a crew ends up with one" with scenarios {
  with_server(() => {
    Day { chief, ruiz, shaw, stations: [_, knots], .. } =
      set_up_day([ladder_station(), knots_station()], trainees: 4)
    (called, to) = (ask_at(ruiz, knots), id_of(chief, "shaw"))
    replies = simulate(only: [], () => tasks.map_index(2, i => {
      if i == 0 { ask_at(shaw, knots) } else { hand_over(chief, called, to) }
    }))

    expect replies.map(reply => reply.status()) is [201, 409] | [409, 200]
    expect replies.filter(reply => reply.status() == 409).map(refusal) == ["409 crew_out"]
    expect shaw.get("/crews").int_at("crews.size") == 1
  })
}

// This runs many times, with a crash, a power loss or a bad disk at each write in turn.
test "whatever fails, a retry hands over the crew and all of its turns" with scenarios {
  set_time_limit(120s)
  with_server(() => {
    Day { chief, ruiz, shaw, stations: [ladder, _], .. } =
      set_up_day([ladder_station(), knots_station()], trainees: 4)
    (called, to) = (ask_at(ruiz, ladder), id_of(chief, "shaw"))
    sender = chief.with_header("idempotency-key", "hand over")
    _ = simulate(() => hand_over(sender, called, to))

    expect hand_over(sender, called, to).status() == 200
    expect report(ruiz, called, both_pass).status() == 404
    expect report(shaw, called, both_pass).status() == 200
    expect first_three(chief, "turns.0.evaluator") == ["shaw", "shaw", "shaw"]
  })
}
