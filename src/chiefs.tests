// What one chief may do to another's account.
import json
import server/scenarios { Reply, TestClient, anonymous, as_user, start }
import ./scenes {
  SmallDay, ask_at, hand_over, holdup_lines, id_of, knots_station, log_in, sent_to, set_access,
  set_password, set_up_small_day, start_with_chief, with_server,
}

fn try_login(name: Str, password: Str) -> Reply {
  anonymous().post("/login", json.object().put("name", name).put("password", password).finish())
}

test "a new chief can shut out the old one, and take the account back" with scenarios {
  with_server(() => {
    SmallDay { chief, stations, .. } = set_up_small_day([knots_station()])
    called = ask_at(chief, stations[0])
    expect sent_to(called) == "Knots: Ann"

    boss = start_with_chief("boss")
    (chief_id, boss_id) = (id_of(boss, "chief"), id_of(boss, "boss"))
    for by in [chief, boss] {
      expect set_access(by, boss_id, is_enabled: false).status() == 403
      expect set_password(by, boss_id, "a stolen account").status() == 403
    }

    expect set_access(boss, chief_id, is_enabled: false).status() == 200
    expect chief.get("/holdups").status() == 401
    expect try_login("chief", "chief password").status() == 403
    expect holdup_lines(boss) == ["Knots! stranded_crew 8"]
    expect hand_over(boss, called, id_of(boss, "ruiz")).status() == 200

    start(scenes.chief_settings)
    expect try_login("chief", "chief password").status() == 403
    expect set_password(boss, chief_id, "a new password").status() == 204
    expect set_access(boss, chief_id, is_enabled: true).status() == 200
    expect try_login("chief", "chief password").status() == 401
    restored = as_user("chief").with_login(try_login("chief", "a new password"))
    expect restored.get("/holdups").status() == 200
    expect set_access(restored, boss_id, is_enabled: false).status() == 403

    third = start_with_chief("third")
    for id in [chief_id, boss_id] {
      expect set_access(third, id, is_enabled: false).status() == 200
    }
  })
}
