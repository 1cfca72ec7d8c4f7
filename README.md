# Skills Day Stations

An HTTP service that runs the queue for a fire academy's practical exam. Evaluators ask for their next crew, at one station or wherever they're needed, and it fills the roles from who still needs what. Their checklists become passes, retests or voided attempts. The chief sees what each trainee has left and which stations are holding up the day, and can hand a crew to another evaluator.

## Running it

    stet build
    CHIEF_NAME=chief CHIEF_PASSWORD='a long password' tmp/main

It listens on `HOST` and `PORT` (127.0.0.1:8080), and keeps its data in the folder `DATA` (data). The chief's account is made at the first start.

To replace a chief, or take back a stolen account, start the server with a new `CHIEF_NAME`. That adds a chief who may disable, enable and reset the password of any earlier chief, just as for an evaluator. Doing so to oneself or to a later chief gets 403. Until they're disabled, earlier chiefs keep all their other rights. Starting with a name that has been used, even by an evaluator, changes nothing. After a theft, also reset or disable any evaluator's account that the old chief may have added or reset.

Data from a release that had no `max_crews` is upgraded as the server starts, and its stations have no limits. That release won't open it afterward, so copy the folder first if you may need to go back. Data from a release that had no hand-overs opens as it is, but that release may refuse it once a crew has been handed over. In the same way, an earlier release refuses data from which a station with a called-off crew has been removed. Chiefs who were added by a release that couldn't shut one out are equals, and get 403 for managing each other.

This logs in, sets up a station and three trainees, calls a crew and reports on it. The chief may evaluate too.

    api() { curl -s "127.0.0.1:8080$1" -H "Authorization: Bearer $TOKEN" ${2:+--json} ${2:+"$2"}; }
    first() { grep -o "\"$1\":\"[^\"]*" | head -1 | cut -d'"' -f4; }

    TOKEN=$(curl -s 127.0.0.1:8080/login --json '{"name":"chief","password":"a long password"}' | first token)
    for name in Ann Bo Cy; do api /trainees "{\"name\":\"$name\"}"; done
    STATION=$(api /stations '{"name":"Ladder raise","run_minutes":5,"rest_minutes":10,"tries":2,"roles":[
      {"name":"butt","allowed_misses":1,"checklist":[{"text":"Checks overhead","is_critical":true},{"text":"Calls commands"}]},
      {"name":"tip","checklist":[{"text":"Locks the pawls"}]},
      {"name":"spotter"}]}' | first id)

    CREW=$(api /stations/$STATION/crews '{}' | first id)
    api /crews/$CREW/report '{"checklists":[
      {"role":"butt","marks":["missed","done"]},
      {"role":"tip","marks":["spoiled"],"partner":"butt"}]}'
    api /trainees
    api /holdups

Ann gets a `retest`, Bo's attempt is `voided`, and Cy `helped`. All three then rest for ten minutes.

## What to know before the day

- **A report is final.** A second one gets 409, so a wrong mark on the last try fails a trainee for good.
- **A trainee who has failed nothing can be left with no way to finish.** Neither an instructor nor a trainee who is out of tries may stand in for a graded role. Suppose that Ann has passed the nozzle and still needs backup, while Bo is out of tries at the nozzle. Only Ann may hold the nozzle, so she can't be assessed as backup. The station stays `short_handed`, and she stays `in_progress`, until someone else is enrolled or comes back. The same happens if everyone present is out of tries in one role.
- **A trainee who is marked away while in a crew is still graded** by that crew's report.
- **A voided attempt can get the same partner again and again,** because helpers are chosen without regard to who spoiled it. The only cure is to mark that partner away.
- **The evaluator who watched a failed attempt may give its retest,** if the crew was handed over before the report. A failure belongs only to the evaluator who reported it.
- **The chief can give the retest of their own failure under another account.** They set and can reset each evaluator's password, and so could sign in as that evaluator, whom the record would then name. Each chief's account also counts as a different evaluator.
- **Don't set the server's clock during the day.** Rests go by it, so setting it forward cuts them short. Setting it back stretches them, even across a restart, and the chief can't release a trainee early.
- **Idempotency keys take up room.** The answer to a request that has one is kept for a day, even if it called no crew. With ten stations, asking once a second for eight hours added 44 MB on disk, and about as much in memory.

## Routes

Bodies are JSON, and an error is `{"error": code, "message": text}`. Send an `idempotency-key` header to make a write safe to repeat.

| For evaluators and the chief | |
|-|-|
| `POST /login`, `POST /logout` | `{name, password}` gets a bearer `token` |
| `PUT /me/password` | `{old_password, password}` |
| `GET /stations` | The stations, with their checklists and any `max_crews` |
| `POST /stations/:id/crews` | 201 with your next `crew`, or 200 with the `reason` that there's none. 409 if your last crew is still out |
| `POST /crews` | The same, but `{}` asks at every station, and `{stations: [ids]}` at just those. An empty list or a null gets 400, and an unknown station 404 |
| `GET /crews`, `GET /crews/:id` | The crews that are out, or any one crew. One that's out has an `overdue_at`, which is twice its station's `run_minutes` plus five minutes after it was called. Evaluators see only their own |
| `POST /crews/:id/report` | `{checklists: [{role, marks, partner}]}`, with one for each assessed role, spelled exactly as its station spells it. Only the crew's own evaluator may send it |
| `POST /crews/:id/call-off` | Ends a crew with no results. The chief may do this to any crew |

| For the chief | |
|-|-|
| `POST /evaluators`, `GET /evaluators` | `{name, password}` |
| `PUT /evaluators/:id/password`, `PUT /evaluators/:id/access` | `{password}`, `{is_enabled}`. The id may be an earlier chief's |
| `POST /stations`, `DELETE /stations/:id` | As above. A role with no `checklist` isn't graded, and `tries` counts the first. `max_crews` is optional |
| `PUT /stations/:id/capacity` | `{max_crews}` is how many crews it has room for at once. 0 closes it, and `null` lifts the limit. No crew that's out is ended |
| `POST /crews/:id/hand-over` | `{evaluator}` is the id of whoever takes over a crew that's out. The answer is the crew |
| `POST /trainees`, `DELETE /trainees/:id` | `{name}` |
| `PUT /trainees/:id/presence` | `{is_present}` |
| `GET /trainees`, `GET /trainees/:id` | Each trainee's `activity`, `standing` and `remaining` skills. The second adds their `turns` |
| `GET /holdups` | The stations, worst first, with `is_holding_up`, `pace`, `minutes_left`, `blocked_retests` and any `max_crews` |

**Marks.** Each step is `done`, `missed`, or `spoiled` by the role that `partner` names. A checklist passes if every critical step is done, and at most `allowed_misses` others aren't. It fails if the `missed` steps alone would fail it, and otherwise it's voided. A failure's outcome is `retest`, or on the last try `out_of_tries`.

**Reasons.** `waiting` is for trainees who are resting or in other crews, and comes with `ready_at` if rest alone will end it. `needs_other_evaluator` means that retests of your own failures keep a crew from forming, and that an evaluator who had failed nobody could make one of those present, once they're free and rested. `short_handed` means that no evaluator could. `all_away` means that somebody needs the station and all who do are away, and `finished` that nobody needs it. A station without room gives the first that fits of `finished`, `all_away`, `closed`, `short_handed` or `needs_other_evaluator`, and `full`, with no `ready_at`. A station's `pace` is one of those but `full`, or `running` or `no_evaluator`. Neither `finished` nor `all_away` holds up the day. Two others come before all of those. `stranded_crew` is for a crew whose evaluator has been disabled, and that the chief has to hand over or call off. Failing that, `overdue_crew` is for one that has reached its `overdue_at`.

**Asking at several stations.** Of the crews that asking at each would give, you get one with a retest if there is one. Ties go to the fewest helpers in graded roles, then to the station of your last crew, then to the most `minutes_left`, and then to the station that was set up first. If there's no crew, the answer's `stations` has the `id`, `name`, `reason` and any `ready_at` of each, in the order of setup, and you count as being at them all. Its own `reason` is the first of `waiting`, `full`, `closed`, `short_handed`, `needs_other_evaluator`, `all_away` and `finished` that any has, and its own `ready_at` is the earliest.

**Hand-overs.** The crew keeps its id, seats, duties, `called_at` and `overdue_at`, and needs no more room. It and its turns now name the new evaluator, who may be the chief, and who counts as being at that station alone. To the old evaluator it's someone else's crew, and they count as if the chief had called it off. For asking at several stations, it's the last crew of both. An unknown crew or evaluator gets 404. A 409 has the first code that fits of `crew_ended`, `disabled`, `crew_out` for an evaluator who has any crew out, and `needs_other_evaluator` for one who has failed a trainee in the role that this crew assesses them in.

**Removing a station** gets 409 `in_use` if one of its crews is out or has been reported, even with a voided attempt. Otherwise it leaves every list and everyone's `remaining`, its id gets 404, and its name and its place among the 30 are free. Its called-off crews and their turns read as before, and their rests go on.

**Holdups.** Of those who still need a station, `trainees_left` are present and `trainees_away` aren't. `crews_left` is the longest line for one role, or the most roles that one trainee has left if that's more. `minutes_left` is a best case. For each present trainee who needs the station, it's at least what's left of their rest, rounded up to whole minutes, plus one run for each role that they need there, with the station's rest between each two. `blocked_retests` are those that none of the station's `evaluators` may take. An evaluator who was given a `ready_at` is listed until at least five minutes after it.

**Names** of trainees, of stations and of one station's roles are the same if they differ only in case, in invisible characters, or in the kind and number of spaces. A repeat gets 409 `taken`, or 400 for a role. Look-alike letters of different alphabets, such as a Latin and a Cyrillic A, still differ, and so do accents. A name with nothing visible, or with a line break, a tab or another control character, gets 400. Others are kept as they were sent. Names that an earlier release saved go on working, even if they'd now be refused.

**Limits.** Only a station's `max_crews` can be changed. An exam has up to 300 trainees, 200 accounts and 30 stations. A station has up to 6 roles, 40 steps for each, and 5 tries, and its `max_crews` is 0 to 20.

## What's proved, and what isn't

A *turn* is one trainee's part in one crew, whether they're assessed or help.

**Proved of every write,** including those of routes that are added later:
- No turn begins until all of that trainee's earlier turns have ended and their rest is over. So nobody is called early, or to two stations at once.
- An evaluator who has reported a trainee's failure in a role never assesses them in it again, even by being handed a crew.
- A turn begins only when its crew is called, and only for a trainee who is present. It has that crew's evaluator and station, that station's rest, and the time of the request.
- A trainee is assessed only in a graded role that they haven't passed and have a try left for, and helps in a graded role only after passing it.
- A trainee is busy for just as long as their crew is out.
- A turn ends at the time of the report or the call-off, with the outcome that it earned. A checklist is passed, failed or voided just as "Marks" says, and a failure is `out_of_tries` only on the station's last try, and always then.
- A try is used only by a pass or a failure, and only in the role that was assessed. Helping, a voided attempt and a call-off use none.
- A turn is never lost. It changes only by ending or by being handed over with its crew, and not at all once it has ended.
- A crew is out when it's first saved and ends once. It has one evaluator at a time, and only that evaluator reports on it.
- Only the chief hands a crew over, and only while it's out. Its trainees' turns go with it, and nothing about it or them changes but the evaluator.
- When old data is upgraded, each trainee keeps every turn as it was, and gains none.
- No crew is called to a station that's closed, or that already has its `max_crews` out.
- Nothing about a station changes but its `max_crews`, and it's never removed while one of its crews is out or once one has been reported. If it's removed after a crew was called off, it's kept as it was for that crew's record.

**Proved of the functions that the routes call:**
- An evaluator with no crew out gets one at the station they ask for whenever it has room and a crew there could assess somebody, and no other crew would assess more.
- One who asks at several stations that all exist gets a crew whenever one of them has room and a crew that could assess somebody. It's never at a station that they didn't ask at.
- A report is taken, and saved as it came, exactly when the crew is out, it's from the crew's evaluator, and it has one proper checklist for each assessed role. A call-off is taken exactly when the crew is out and it's from that evaluator or the chief.
- A hand-over is taken exactly when it's from the chief, the crew is out, and the new evaluator is enabled, has no crew out and would get no retest of their own failure. The crew is then that evaluator's. It uses no try, starts no rest and changes no result, and one that's refused changes nothing.
- A station is removed exactly when none of its crews is out or has been reported. That changes no crew and no turn, so it loses no result and shortens no rest.
- Once a crew has been out for twice its station's `run_minutes` plus five minutes, that station is listed as holding up the day, with the pace `overdue_crew` or `stranded_crew`.
- A station's `minutes_left` in the holdups is longer than what's left of the rest of anyone present who needs it. The exact figure is only tested.
- `GET /crews/:id` never shows an evaluator, other than the chief, the marks on someone else's checklist, even by the way that it refuses. That it hides the rest of that crew, such as who passed or failed, is only tested. The duties in their own crews do show which roles those trainees have passed.

**Where the proofs stop:**
- They take the server's clock, its sign-in and its store on trust. To them an evaluator is an account, so one person with two accounts could retest their own failure.
- They don't rule out a request that runs too long or panics. Such a request fails, and saves nothing.
- Two rules are proved only for an exam that began under this release: that a trainee is busy while their crew is out, and that a turn ends at the right time with the outcome that it earned. On older data, they're checked on every write instead. Turns from an older release are kept as they were, and aren't judged again.
- The server library can refuse a request before these rules see it, as when the disk or memory is full, or a caller has sent 100,000 idempotency keys in a day.
- The routes around those functions are only tested: that each lets the right callers through, passes on what was sent, and replies with what was saved. So is the rule that `{}` means every station.

**Checked on every write, and not proved:** no evaluator has two crews out, only the chief sets up stations or changes their `max_crews`, a new name is readable and isn't taken, and there are at most 300 trainees and 30 stations.

**Only tested:**
- Which of several stations an evaluator is sent to, who goes first, which helper is borrowed, the `reason` for no crew and its `ready_at`, each trainee's progress, and the rest of the holdups, including who counts as being at a station. Random days at stations of one to six roles, with changing limits and both ways of asking, are compared with a model that tries every crew, and `minutes_left` with best cases that are played to their end.
- Which code a refused hand-over gets, where its two evaluators then count as being, and that it's the last crew of both. The random days have hand-overs too.
- That lowering a limit ends no crew, and that limits and evaluators' whereabouts outlast a restart.
- That a removed station is in no list, and that its crews and turns read as before. The random days have removals too.
- The `overdue_at` that's shown, and that a station isn't called overdue too early.
- That the data grows only in proportion to the crews, and that a trainee's `turns` are listed oldest first. A script calls off 3,000 crews in the built server.
- Which names count as the same or as unreadable. That's tried on random spellings.
- That old data opens, and that an upgrade which is cut short carries on at the next start.
- That no other route shows an evaluator the marks on someone else's checklist. That includes the answers to `POST /crews`, with a crew or without, and a crew that they had before a hand-over.
- That a new chief can shut out every earlier one, and that none of them can shut out the new one. That's tried over random series of starts.
- Who may use each route, requests that race, and retries after a crash or a disk fault.
