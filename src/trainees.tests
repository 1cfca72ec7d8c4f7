// Enrolling and removing trainees, and what the chief sees of their progress.
import server/scenarios { wait }
import ./samples { butt_fails, butt_passes, knots_station, ladder_station, tip_passes }
import ./scenes {
  Day, ask_at, call_off, enroll, log_in, record_of, refusal, report, set_presence, set_up_day,
  trainee_path, with_server,
}

test "the chief enrolls a trainee, and marks them away" with scenarios {
  with_server(() => {
    chief = log_in("chief")
    _ = enroll(chief, "Ann")
    expect enroll(chief, " ann").text_at("error") == "taken"
    expect chief.get("/trainees").json_at("trainees.0.is_present") == "true"

    set_presence(chief, "Ann", is_present: false)
    expect chief.get("/trainees").json_at("trainees.0.is_present") == "false"
    expect chief.put("/trainees/nobody/presence", `{"is_present":false}`).status() == 404
  })
}

test "a trainee can be removed before their first crew, but not during it" with scenarios {
  with_server(() => {
    Day { chief, stations: [ladder], .. } = set_up_day([ladder_station()], trainees: 3)
    _ = enroll(chief, "Anm")
    (ann, typo) = (trainee_path(chief, "Ann"), trainee_path(chief, "Anm"))
    _ = ask_at(chief, ladder)
    expect [typo, typo, ann].map(path => chief.delete(path).status()) == [204, 404, 409]
  })
}

test "even a crew that's called off keeps a trainee enrolled, and a removal frees the name"
    with scenarios {
  with_server(() => {
    Day { chief, ruiz, stations: [knots], .. } = set_up_day([knots_station()], trainees: 2)
    expect call_off(chief, ask_at(ruiz, knots)).status() == 200
    expect refusal(chief.delete(trainee_path(chief, "Ann"))) == "409 in_use"
    expect chief.delete(trainee_path(chief, "Bo")).status() == 204
    expect enroll(chief, "BO").status() == 201
  })
}

test "nobody has passed while there's nothing to pass" with scenarios {
  with_server(() => {
    chief = log_in("chief")
    _ = enroll(chief, "Ann")
    expect record_of(chief, "Ann").text_at("standing") == "in_progress"
  })
}

test "the chief sees each trainee's remaining skills, and their turns" with scenarios {
  with_server(() => {
    Day { chief, ruiz, shaw, stations: [ladder], .. } =
      set_up_day([ladder_station(rest_minutes: 10)], trainees: 3)
    ann = trainee_path(chief, "Ann")
    first = ask_at(ruiz, ladder)
    expect chief.get(ann).text_at("activity") == "in_crew"
    _ = report(ruiz, first, [butt_fails, tip_passes])
    listed = chief.get("/trainees")
    expect listed.text_at("trainees.0.activity") == "resting"
    expect listed.json_at("trainees.0.remaining.0")
      == `{"station":"Ladder","role":"butt","tries_left":1,"is_retest":true}`
    expect [0, 1, 2].map(i => listed.int_at("trainees.{i}.remaining.size")) == [2, 1, 2]

    for butt in [butt_passes, butt_fails] {
      wait(10m)
      expect report(shaw, ask_at(shaw, ladder), [butt, tip_passes]).status() == 200
    }

    // Ann passes her retest, and Bo fails his.
    for (by, butt) in [(shaw, butt_passes), (ruiz, butt_fails)] {
      wait(10m)
      expect report(by, ask_at(by, ladder), [butt]).status() == 200
    }

    expect chief.get("/trainees").text_at("trainees.1.standing") == "failed"
    expect chief.get("/trainees").text_at("trainees.1.out_of_tries.0.role") == "butt"
    record = chief.get(ann)
    expect record.text_at("standing") == "passed" and record.int_at("remaining.size") == 0
    expect record.text_at("turns.0.evaluator") == "ruiz"
    expect record.text_at("turns.0.outcome") == "retest"
    expect ruiz.get(ann).status() == 403
  })
}
