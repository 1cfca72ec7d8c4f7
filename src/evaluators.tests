// Logging in and out, and what a chief may do to an evaluator's account or to another chief's.
import random
import server/scenarios { as_user, start }
import ./samples { knots_station, tier_passes }
import ./scenes {
  Day, add_evaluator, ask_at, call_off, crew_path, hand_over, holdup_lines, id_of, log_in, mark_all,
  outcomes, refusal, report, seats, sent_to, set_access, set_password, set_up_day,
  settings_for_chief, staffing, start_with_chief, try_login, with_server,
}

test "the chief can shut an evaluator out, and let them back in" with scenarios {
  with_server(() => {
    chief = log_in("chief")
    id = add_evaluator(chief, "ruiz")
    ruiz = log_in("ruiz")
    expect set_access(chief, id, is_enabled: false).status() == 200
    expect ruiz.get("/stations").status() == 401
    expect chief.get("/evaluators").contains(`"is_enabled":false`)

    expect set_access(chief, id, is_enabled: true).status() == 200
    expect log_in("ruiz").get("/stations").status() == 200
    expect set_access(chief, "nobody", is_enabled: true).status() == 404
  })
}

test "an evaluator changes their password, and the chief can reset it" with scenarios {
  with_server(() => {
    chief = log_in("chief")
    id = add_evaluator(chief, "ruiz")
    change = `{"old_password":"ruiz password","password":"one of my own"}`
    expect log_in("ruiz").put("/me/password", change).status() == 200
    expect try_login("ruiz", "ruiz password").status() == 401

    expect set_password(chief, id, "ruiz password").status() == 204
    expect log_in("ruiz").get("/stations").status() == 200
  })
}

test "logging out ends just that token, and leaves the evaluator's crew out" with scenarios {
  with_server(() => {
    Day { chief, ruiz, stations: [knots], .. } = set_up_day([knots_station()], trainees: 2)
    second_login = log_in("ruiz")
    called = ask_at(ruiz, knots)
    expect sent_to(called) == "Knots: Ann"
    expect ruiz.post("/logout", "").status() == 204
    expect ruiz.get("/crews").status() == 401
    expect staffing(chief) == [`Knots running ["ruiz"]`]
    expect outcomes(report(second_login, called, [tier_passes])) == ["passed"]
  })
}

test "a new chief can shut out the old one, and take the account back" with scenarios {
  with_server(() => {
    Day { chief, stations: [knots], .. } = set_up_day([knots_station()], trainees: 2)
    called = ask_at(chief, knots)
    expect sent_to(called) == "Knots: Ann"

    boss = start_with_chief("boss")
    (chief_id, boss_id) = (id_of(boss, "chief"), id_of(boss, "boss"))
    for by in [chief, boss] {
      expect set_access(by, boss_id, is_enabled: false).status() == 403
      expect set_password(by, boss_id, "a stolen account").status() == 403
    }

    expect set_access(boss, chief_id, is_enabled: false).status() == 200
    expect chief.get("/holdups").status() == 401
    expect try_login("chief", "chief password").status() == 403
    expect holdup_lines(boss) == ["Knots! stranded_crew 8"]
    expect hand_over(boss, called, id_of(boss, "ruiz")).status() == 200

    start(settings_for_chief("chief"))
    expect try_login("chief", "chief password").status() == 403
    expect set_password(boss, chief_id, "a new password").status() == 204
    expect set_access(boss, chief_id, is_enabled: true).status() == 200
    expect try_login("chief", "chief password").status() == 401
    restored = as_user("chief").with_login(try_login("chief", "a new password"))
    expect restored.get("/holdups").status() == 200
    expect set_access(restored, boss_id, is_enabled: false).status() == 403

    third = start_with_chief("third")
    for id in [chief_id, boss_id] {
      expect set_access(third, id, is_enabled: false).status() == 200
    }
  })
}

test "a new chief oversees every crew, and counts as another evaluator at a retest" with scenarios {
  with_server(() => {
    Day { chief, ruiz, stations: [knots], .. } = set_up_day([knots_station()], trainees: 1)
    mark_all(chief, ask_at(chief, knots), "missed")
    expect ask_at(chief, knots).text_at("reason") == "needs_other_evaluator"
    called = ask_at(ruiz, knots)
    expect sent_to(called) == "Knots: Ann"

    boss = start_with_chief("boss")
    expect boss.get(crew_path(called)).body == called.json_at("crew")
    expect boss.get("/crews").json_at("crews") == "[{called.json_at("crew")}]"
    expect refusal(report(boss, called, [tier_passes])) == "403 not_yours"
    expect call_off(boss, called).status() == 200
    expect seats(ask_at(boss, knots)) == ["Ann assessed"]
  })
}

// Ruiz is an evaluator, even if the server is started with his name.
const names: List<Text> = ["ruiz", "chief", "boss", "aide", "zed"]

test "whatever the starts, a chief can manage each earlier account, and no other" (seed: u64)
    with scenarios {
  set_time_limit(120s)
  with_server(() => {
    var rng = random.new(seed), added: List<Text> = ["ruiz", "chief"], disabled = Set<Text>()
    _ = add_evaluator(log_in("chief"), "ruiz")
    for _ in 0..8 {
      name = names[rng.below(names.size)]
      start(settings_for_chief(name))
      _ = added.push_unique(name)

      for place, by in added {
        if disabled.has(by) {
          expect try_login(by, "{by} password").status() == 403
          continue
        }

        (client, newest) = (log_in(by), log_in(added[added.size - 1]))
        other_place = rng.below(added.size)
        (other, may) = (added[other_place], other_place < place)
        (id, enables) = (id_of(newest, other), rng.below(2) == 0)
        expect set_password(client, id, "{other} password").status() == if may { 204 } else { 403 }
        expect set_access(client, id, enables).status() == if may { 200 } else { 403 }
        if may and enables { _ = disabled.swap_remove(other) }
        if may and not enables { disabled.add(other) }
      }
    }
  })
}
