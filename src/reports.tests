// Ending a crew, by a report or a call-off. grading.tests has what each checklist earns.
import random
import tasks
import server/scenarios { Reply, TestClient, stored_rows, wait }
import ./samples {
  both_pass, butt_fails, butt_is_spoiled, butt_passes, knots_station, ladder_station, thirty_of,
  tip_fails, tip_is_spoiled, tip_passes,
}
import ./scenes {
  Day, ask_at, call_off, outcomes, record_of, refusal, report, seats, set_presence, set_up_day,
  with_server,
}

test "a report has to fit the crew, comes from its evaluator, and is final" with scenarios {
  with_server(() => {
    Day { chief, ruiz, shaw, stations: [ladder], .. } =
      set_up_day([ladder_station(rest_minutes: 10)], trainees: 3)
    called = ask_at(ruiz, ladder)
    for (tip, code) in [
      (butt_passes, "missing_checklist"),
      (`{"role":"tip","marks":[]}`, "wrong_mark_count"),
      (`{"role":"tip","marks":["spoiled"]}`, "bad_partner"),
      (`{"role":"tip","marks":["spoiled"],"partner":"tip"}`, "bad_partner"),
      (`{"role":"tip","marks":["spoiled"],"partner":"wind"}`, "bad_partner"),
      (`{"role":"tip","marks":["missed"],"partner":"butt"}`, "bad_partner"),
    ] {
      expect report(ruiz, called, [butt_passes, tip]).text_at("error") == code
    }

    for extra in [tip_passes, `{"role":"spotter","marks":[]}`] {
      expect report(ruiz, called, [butt_passes, tip_passes, extra]).text_at("error")
        == "extra_checklist"
    }

    expect [shaw, chief, ruiz, ruiz].map(by => report(by, called, both_pass).status())
      == [404, 403, 200, 409]
  })
}

test "a role has to be spelled as its station spells it" with scenarios {
  with_server(() => {
    Day { ruiz, stations: [knots], .. } = set_up_day([knots_station()], trainees: 2)
    expect refusal(report(ruiz, ask_at(ruiz, knots), [`{"role":"Tier","marks":["missed"]}`]))
      == "400 missing_checklist"
  })
}

test "a trainee who is marked away while in a crew is still graded" with scenarios {
  with_server(() => {
    Day { chief, ruiz, stations: [knots], .. } = set_up_day([knots_station()], trainees: 2)
    called = ask_at(ruiz, knots)
    set_presence(chief, "Ann", is_present: false)
    expect record_of(chief, "Ann").text_at("activity") == "in_crew"
    expect outcomes(report(ruiz, called, [`{"role":"tier","marks":["missed"]}`])) == ["retest"]
    ann = record_of(chief, "Ann")
    expect ann.text_at("activity") == "away" and ann.int_at("remaining.0.tries_left") == 1
  })
}

test "a crew that's called off rests, and then tries again" with scenarios {
  with_server(() => {
    Day { chief, ruiz, shaw, stations: [ladder], .. } =
      set_up_day([ladder_station(rest_minutes: 10)], trainees: 3)
    for by in [chief, ruiz, ruiz] {
      called = ask_at(ruiz, ladder)
      expect seats(called) == ["Ann assessed", "Bo assessed", "Cy helper"]
      expect call_off(shaw, called).status() == 404
      expect outcomes(call_off(by, called)) == ["called_off", "called_off", "called_off"]
      expect report(ruiz, called, both_pass).text_at("error") == "crew_ended"
      expect ask_at(ruiz, ladder).text_at("reason") == "waiting"
      wait(10m)
    }
  })
}

test "when a report and a call-off race, just one of them ends the crew" with scenarios {
  with_server(() => {
    Day { chief, ruiz, stations: [ladder], .. } =
      set_up_day([ladder_station(rest_minutes: 10)], trainees: 3)
    called = ask_at(ruiz, ladder)
    statuses = simulate(only: [], () => tasks.map_index(2, i => {
      if i == 0 {
        return report(ruiz, called, [butt_fails, tip_passes]).status()
      }

      call_off(chief, called).status()
    }))

    expect statuses.sorted() == [200, 409]
    tries_left = chief.get("/trainees").int_at("trainees.0.remaining.0.tries_left")
    expect tries_left == if statuses[0] == 200 { 1 } else { 2 }
  })
}

// Calls off the crew, or reports each of its checklists with a random mark.
fn end_somehow(chief: TestClient, by: TestClient, called: Reply, edit rng: random.Rng) -> Reply {
  if rng.below(4) == 0 {
    return call_off(if rng.below(2) == 0 { chief } else { by }, called)
  }

  var checklists = List<Str>()
  for i, choices in [
    [butt_passes, butt_fails, butt_is_spoiled],
    [tip_passes, tip_fails, tip_is_spoiled],
  ] {
    if called.text_at("crew.seats.{i}.duty") == "helper" { continue }
    checklists.push(choices[rng.below(3)])
  }

  report(by, called, checklists)
}

// A change writes the whole of each row that it touches, so no row may grow with a record.
test "however crews end, the last one writes no more than the first" (seed: u64) with scenarios {
  set_time_limit(120s)
  with_server(() => {
    Day { chief, ruiz, shaw, stations, .. } = set_up_day(thirty_of(ladder_station()), trainees: 3)
    evaluators = [ruiz, shaw]
    var rng = random.new(seed), sizes = List<Int>()
    for ladder in stations {
      by = evaluators[rng.below(2)]
      before = Set.of(stored_rows().map(row => (copy row.key, copy row.value)))
      expect end_somehow(chief, by, ask_at(by, ladder), edit rng).status() == 200
      written = stored_rows().filter(row => not before.has((copy row.key, copy row.value)))
      sizes.push(written.sum(row => row.key.size + row.value.size))
    }

    // Checklists make some crews a little larger than others.
    expect sizes.all(size => 0 < size < sizes[0] * 3 / 2)
  })
}
