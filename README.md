# Skills Day Stations

This is an HTTP service that runs the queue on testing day at a fire academy. Many skills take a team: raising a ladder takes three trainees, though only two of them are being graded. Whenever an evaluator is free, they ask the service whom to test next. It picks rested trainees and rotates them, so that everyone is tested in every job on the team. The chief sees what each trainee has left to pass, and which exercises are holding up the day.

## The words it uses

- The **chief** sets up the exam and watches over it. An **evaluator** grades trainees, and the chief may do that too. Both have accounts, and trainees don't.
- A **station** is one exercise, such as raising a ladder.
- A **role** is one job at a station, such as holding the ladder's butt. A role is **graded** if it has a checklist of steps. Each trainee has to pass every graded role of every station.
- A **crew** is a group of trainees, one for each role, who are called to a station together for one evaluator. It's **out** until that evaluator reports on it, or until it's called off.
- A **turn** is one trainee's part in one crew. They're either **assessed** or a helper, and afterward they **rest** for as long as the station says.
- A **helper** fills a role so that the others can be assessed, and isn't graded. They take a role that has no checklist, or one that they have already passed.
- A **try** is an assessed turn that ends in a pass or a failure. A station allows each trainee so many tries at each role, and a try after a failure is a **retest**.
- An attempt is **voided** if a partner's mistake is what kept it from passing. It doesn't count as a try.

## Running an exam day

Build the server and start it. The chief's account is made at the first start.

    stet build
    CHIEF_NAME=chief CHIEF_PASSWORD='a long password' tmp/main

It listens on 127.0.0.1:8080 and keeps its data in the folder `data`. To change those, set `HOST`, `PORT` and `DATA`. One folder holds one class's exam, so begin the example with none.

Run the rest in a second terminal, which needs `curl` and `jq`. These two functions send a request with someone's token, and log in to get one.

```sh
api() { curl -s "127.0.0.1:8080$2" -H "Authorization: Bearer $1" ${3:+--json} ${3:+"$3"}; }
log_in() { curl -s 127.0.0.1:8080/login --json "{\"name\":\"$1\",\"password\":\"$2\"}" | jq -r .token; }
```

**1. The chief adds the evaluators, the trainees and the stations.** At this station, the butt and the tip are graded, and the spotter isn't.

```sh
CHIEF=$(log_in chief 'a long password')
api "$CHIEF" /evaluators '{"name":"ruiz","password":"the password of ruiz"}' | jq -r .name
for name in Ann Bo Cy; do api "$CHIEF" /trainees "{\"name\":\"$name\"}" | jq -r .name; done
api "$CHIEF" /stations '{"name":"Ladder raise","run_minutes":5,"rest_minutes":10,"tries":2,"roles":[
  {"name":"butt","allowed_misses":1,"checklist":[
    {"text":"Checks overhead","is_critical":true},{"text":"Calls commands"}]},
  {"name":"tip","checklist":[{"text":"Locks the pawls"}]},
  {"name":"spotter"}]}' | jq -r .name
```
```text
ruiz
Ann
Bo
Cy
Ladder raise
```

**2. An evaluator asks for a crew,** and is sent to the station where they're needed most.

```sh
RUIZ=$(log_in ruiz 'the password of ruiz')
CREW=$(api "$RUIZ" /crews '{}' | jq -r .crew.id)
api "$RUIZ" "/crews/$CREW" | jq -r '.station.name, (.seats[] | "\(.role): \(.trainee.name), \(.duty)")'
```
```text
Ladder raise
butt: Ann, assessed
tip: Bo, assessed
spotter: Cy, helper
```

**3. The evaluator reports a mark for each step.** Ann misses a critical step, and her mistake spoils Bo's.

```sh
api "$RUIZ" "/crews/$CREW/report" '{"checklists":[
  {"role":"butt","marks":["missed","done"]},
  {"role":"tip","marks":["spoiled"],"partner":"butt"}]}' |
  jq -r '.seats[] | "\(.trainee.name): \(.outcome)"'
```
```text
Ann: retest
Bo: voided
Cy: helped
```

**4. The evaluator asks again.** All three trainees are resting for ten minutes, so there's no crew yet. The answer also has a `ready_at`, which is the time to come back.

```sh
api "$RUIZ" /crews '{}' | jq -r .reason
```
```text
waiting
```

**5. The chief follows the day.** Only Ann has used a try. Her retest will need an evaluator other than Ruiz.

```sh
api "$CHIEF" /trainees |
  jq -c '.trainees[] | {name, activity, tries_left: (.remaining | map({(.role): .tries_left}) | add)}'
api "$CHIEF" /holdups | jq -c '.stations[] | {name, is_holding_up, pace, minutes_left, blocked_retests}'
```
```text
{"name":"Ann","activity":"resting","tries_left":{"butt":1,"tip":2}}
{"name":"Bo","activity":"resting","tries_left":{"butt":2,"tip":2}}
{"name":"Cy","activity":"resting","tries_left":{"butt":2,"tip":2}}
{"name":"Ladder raise","is_holding_up":true,"pace":"waiting","minutes_left":35,"blocked_retests":1}
```

The evaluators go on asking and reporting until the reason is `finished`. Each trainee's `standing` is then `passed` or `failed`.

## What to know before the day

- **A report is final.** A second one gets 409, so a wrong mark on the last try fails a trainee for good.
- **A trainee who has failed nothing can be left with no way to finish.** Neither an instructor nor a trainee who is out of tries may stand in for a graded role. Suppose that Ann has passed the nozzle and still needs backup, while Bo is out of tries at the nozzle. Only Ann may hold the nozzle, so she can't be assessed as backup. The station stays `short_handed`, and she stays `in_progress`, until someone else is enrolled or comes back. The same happens if everyone present is out of tries in one role.
- **A trainee who is marked away while in a crew is still graded** by that crew's report.
- **A voided attempt can get the same partner again and again,** because helpers are chosen without regard to who spoiled it. The only cure is to mark that partner away.
- **The evaluator who watched a failed attempt may give its retest,** if the crew was handed over before the report. A failure belongs only to the evaluator who reported it.
- **The chief can give the retest of their own failure under another account.** They set and can reset each evaluator's password, and so could sign in as that evaluator, whom the record would then name. Each chief's account also counts as a different evaluator.
- **Don't set the server's clock during the day.** Rests go by it, so setting it forward cuts them short. Setting it back stretches them, even across a restart, and the chief can't release a trainee early.
- **Idempotency keys take up room.** The answer to a request that has one is kept for a day, even if it called no crew. With ten stations, asking once a second for eight hours added 44 MB on disk, and about as much in memory.

## Routes

Bodies are JSON, and an error is `{"error": code, "message": text}`. Send an `idempotency-key` header to make a write safe to repeat.

| For evaluators and the chief | What it does |
|-|-|
| `POST /login`, `POST /logout` | Send `{name, password}` to get a bearer `token`. Logging out ends that token. |
| `PUT /me/password` | Send `{old_password, password}` to change your password. |
| `GET /stations` | This lists the stations, with their checklists and any `max_crews`. |
| `POST /crews` | Send `{}` to ask at every station, or `{stations: [ids]}` to ask at just those. You get 201 with your next `crew`, or 200 with the `reason` that there's none. An empty list or a null gets 400, and an unknown station gets 404. If your last crew is still out, you get 409. |
| `POST /stations/:id/crews` | This asks in the same way at one station. |
| `GET /crews`, `GET /crews/:id` | These show the crews that are out, or any one crew. Evaluators see only their own. A crew that's out has an `overdue_at`, which is twice its station's `run_minutes` plus five minutes after it was called. |
| `POST /crews/:id/report` | Send `{checklists: [{role, marks, partner}]}`, with one for each assessed role, spelled exactly as its station spells it. Only the crew's own evaluator may report. |
| `POST /crews/:id/call-off` | This ends a crew with no results. The chief may call off any crew. |

| For the chief | What it does |
|-|-|
| `POST /evaluators`, `GET /evaluators` | Send `{name, password}` to add an evaluator. The list includes the chiefs. |
| `PUT /evaluators/:id/password`, `PUT /evaluators/:id/access` | Send `{password}` to reset a password, or `{is_enabled}` to disable or enable an account. The id may be an earlier chief's. |
| `POST /stations`, `DELETE /stations/:id` | These add a station, as in the example, and remove one. Its `run_minutes` is how long one crew should take, its `tries` counts the first, and its `max_crews` is optional. |
| `PUT /stations/:id/capacity` | Send `{max_crews}` to say how many crews it has room for at once. A 0 closes it, and a `null` lifts the limit. No crew that's out is ended. |
| `POST /crews/:id/hand-over` | Send `{evaluator}`, with the id of whoever takes over a crew that's out. The answer is the crew. |
| `POST /trainees`, `DELETE /trainees/:id` | Send `{name}` to enroll a trainee. One who has had no turn can be removed. |
| `PUT /trainees/:id/presence` | Send `{is_present}` to mark a trainee away or back. Nobody is called while they're away. |
| `GET /trainees`, `GET /trainees/:id` | These show each trainee's `activity`, `standing` and `remaining` skills. The second adds their `turns`. |
| `GET /holdups` | This lists the stations, worst first, with `is_holding_up`, `pace`, `minutes_left`, `blocked_retests` and any `max_crews`. |

### Marks
Each step is `done`, `missed`, or `spoiled` by the role that `partner` names. A checklist passes if every critical step is done, and at most `allowed_misses` others aren't. It fails if the `missed` steps alone would fail it, and otherwise it's voided. A failure's outcome is `retest`, or on the last try `out_of_tries`.

### Why there's no crew
- `waiting` means that trainees are resting or in other crews. It comes with `ready_at` if rest alone will end the wait.
- `full` means that the station has its `max_crews` out, and `closed` means that its `max_crews` is 0.
- `needs_other_evaluator` means that retests of your own failures keep a crew from forming. An evaluator who had failed nobody could make a crew of those present, once they're free and rested.
- `short_handed` means that no evaluator could make a crew of those present.
- `all_away` means that somebody needs the station, but all who do are away.
- `finished` means that nobody needs the station.

A station without room gives the first that fits of `finished`, `all_away`, `closed`, `short_handed` or `needs_other_evaluator`, and `full`, with no `ready_at`.

### Asking at several stations
Of the crews that asking at each would give, you get one with a retest if there is one. Ties go to the fewest helpers in graded roles, then to the station of your last crew, then to the most `minutes_left`, and then to the station that was set up first. If there's no crew, the answer's `stations` has the `id`, `name`, `reason` and any `ready_at` of each, in the order of setup, and you count as being at them all. Its own `reason` is the first of `waiting`, `full`, `closed`, `short_handed`, `needs_other_evaluator`, `all_away` and `finished` that any has, and its own `ready_at` is the earliest.

### Holdups
A station's `pace` is the first of these that fits:
1. It's `stranded_crew` if a crew's evaluator has been disabled. The chief has to hand that crew over or call it off.
2. It's `overdue_crew` if a crew has reached its `overdue_at`.
3. It's `finished`, `all_away` or `closed` just when an evaluator would be told so. A station that's `finished` or `all_away` doesn't hold up the day.
4. It's `running` if a crew is out, or if one of the station's `evaluators` could have one.
5. It's `no_evaluator` if no evaluator is there.
6. Otherwise it's `waiting`, `short_handed` or `needs_other_evaluator`, by the most hopeful answer that one of its evaluators would get.

Of those who still need a station, `trainees_left` are present and `trainees_away` aren't. `crews_left` is the longest line for one role, or the most roles that one trainee has left if that's more. `minutes_left` is a best case. For each present trainee who needs the station, it's at least what's left of their rest, rounded up to whole minutes, plus one run for each role that they need there, with the station's rest between each two. `blocked_retests` are those that none of the station's `evaluators` may take. An evaluator who was given a `ready_at` is listed until at least five minutes after it.

### Hand-overs
The chief can hand a crew that's out to another evaluator. The crew keeps its id, seats, duties, `called_at` and `overdue_at`, and needs no more room. It and its turns now name the new evaluator, who may be the chief, and who counts as being at that station alone. To the old evaluator it's someone else's crew, and they count as if the chief had called it off. For asking at several stations, it's the last crew of both. An unknown crew or evaluator gets 404. A 409 has the first code that fits of `crew_ended`, `disabled`, `crew_out` for an evaluator who has any crew out, and `needs_other_evaluator` for one who has failed a trainee in the role that this crew assesses them in.

### Removing a station
Removing a station gets 409 `in_use` if one of its crews is out or has been reported, even with a voided attempt. Otherwise it leaves every list and everyone's `remaining`, its id gets 404, and its name and its place among the 30 are free. Its called-off crews and their turns read as before, and their rests go on.

### Names
The names of trainees, of stations and of one station's roles are the same if they differ only in case, in invisible characters, or in the kind and number of spaces. A repeat gets 409 `taken`, or 400 for a role. Look-alike letters of different alphabets, such as a Latin and a Cyrillic A, still differ, and so do accents. A name with nothing visible, or with a line break, a tab or another control character, gets 400. Others are kept as they were sent. Names that an earlier release saved go on working, even if they'd now be refused.

### Limits
Only a station's `max_crews` can be changed. An exam has up to 300 trainees, 200 accounts and 30 stations. A station has up to 6 roles, 40 steps for each, and 5 tries, and its `max_crews` is 0 to 20.

## Replacing a chief

To replace a chief, or take back a stolen account, start the server with a new `CHIEF_NAME`. That adds a chief who may disable, enable and reset the password of any earlier chief, just as for an evaluator. Doing so to oneself or to a later chief gets 403. Until they're disabled, earlier chiefs keep all their other rights. Starting with a name that has been used, even by an evaluator, changes nothing. After a theft, also reset or disable any evaluator's account that the old chief may have added or reset.

## Data from earlier releases

The server opens the data of every earlier release, but you can't always go back afterward, so copy the folder first if you may need to.
- Data from a release that had no `max_crews` is upgraded as the server starts, and its stations have no limits. That release won't open it afterward.
- A release that had no hand-overs may refuse the data once a crew has been handed over.
- A release that couldn't remove a station with a called-off crew refuses the data once one has been removed.
- Chiefs who were added by a release that couldn't shut one out are equals, and get 403 for managing each other.

## What's proved, and what's only tested

Something is *proved* if `stet prove` shows that it holds for every input, within the limits under "Where the proofs stop". It's *tested* if it has been tried on examples or on random days.

### The three promises
SPEC.md makes three promises, and each is proved.
1. **Nobody is called before their required rest has ended, or to two stations at once.** No turn begins until all of that trainee's earlier turns have ended and their rest is over. This is proved of every write, including those of routes that are added later.
2. **A retest always goes to a different evaluator.** An evaluator who has reported a trainee's failure in a role never assesses them in it again, even by being handed a crew. This is proved of every write too. To the proof, an evaluator is an account.
3. **A helper's turn or a voided attempt never uses up a try.** A try is used only by a pass or a failure, and only in the role that was assessed, so a call-off uses none either. This is proved of the only function that routes can use to end a turn. That each turn gets the outcome that it earned is the last rule of the next section.

### Also proved of every write
- A turn begins only when its crew is called, and only for a trainee who is present. It has that crew's evaluator and station, that station's rest, and the time of the request.
- A trainee is assessed only in a graded role that they haven't passed and have a try left for, and helps in a graded role only after passing it.
- A turn is never lost. It changes only by ending or by being handed over with its crew, and not at all once it has ended.
- A crew is out when it's first saved and ends once. It has one evaluator at a time, and only that evaluator reports on it.
- Only the chief hands a crew over, and only while it's out. Its trainees' turns go with it, and nothing about it or them changes but the evaluator.
- When old data is upgraded, each trainee keeps every turn as it was, and gains none.
- No crew is called to a station that's closed, or that already has its `max_crews` out.
- Only the chief sets up, changes or removes a station.
- Nothing about a station changes but its `max_crews`, and it's never removed while one of its crews is out or once one has been reported. If it's removed after a crew was called off, it's kept as it was for that crew's record.

Two more rules are proved of every write to an exam that began under this release. On older data, they're checked on every write instead.
- A trainee is busy for just as long as their crew is out.
- A turn ends at the time of the report or the call-off, with the outcome that it earned. A checklist is passed, failed or voided just as "Marks" says, and a failure is `out_of_tries` only on the station's last try, and always then.

### Proved of the functions that the routes call
- An evaluator with no crew out gets one at the station they ask for whenever it has room and a crew there could assess somebody, and no other crew would assess more.
- One who asks at several stations that all exist gets a crew whenever one of them has room and a crew that could assess somebody. It's never at a station that they didn't ask at, and no other crew at that station would assess more.
- A report is taken, and saved as it came, exactly when the crew is out, it's from the crew's evaluator, and it has one proper checklist for each assessed role. A call-off is taken exactly when the crew is out and it's from that evaluator or the chief.
- A hand-over is taken exactly when it's from the chief, the crew is out, and the new evaluator is enabled, has no crew out and would get no retest of their own failure. The crew is then that evaluator's. It uses no try, starts no rest and changes no result, and one that's refused changes nothing.
- A station is removed exactly when none of its crews is out or has been reported. That changes no crew and no turn, so it loses no result and shortens no rest.
- Once a crew has been out for twice its station's `run_minutes` plus five minutes, that station is listed as holding up the day, with the pace `overdue_crew` or `stranded_crew`.
- A station's `minutes_left` in the holdups is longer than what's left of the rest of anyone present who needs it. The exact figure is only tested.
- `GET /crews/:id` never shows an evaluator, other than the chief, the marks on someone else's checklist, even by the way that it refuses. That it hides the rest of that crew, such as who passed or failed, is only tested. The duties in their own crews do show which roles those trainees have passed.

### Where the proofs stop
- They take the server's clock, its sign-in and its store on trust. To them an evaluator is an account, so one person with two accounts could retest their own failure.
- They don't rule out a request that runs too long or panics. Such a request fails, and saves nothing.
- Turns from an older release are kept as they were, and aren't judged again.
- The server library can refuse a request before these rules see it, as when the disk or memory is full, or a caller has sent 100,000 idempotency keys in a day.
- The routes around those functions are only tested: that each lets the right callers through, passes on what was sent, and replies with what was saved. So is the rule that `{}` means every station.

### Checked on every write, and not proved
A write is refused if it would give an evaluator two crews at once, add a name that's unreadable or taken, or make more than 300 trainees or 30 stations.

### Only tested
- The tests check which of several stations an evaluator is sent to, who goes first, which helper is borrowed, the `reason` for no crew and its `ready_at`, each trainee's progress, and the rest of the holdups, including who counts as being at a station. They play random days at stations of one to six roles, with changing limits and both ways of asking, and compare them with a model that tries every crew. They compare `minutes_left` with best cases that are played to their end.
- They check which code a refused hand-over gets, where its two evaluators then count as being, and that it's the last crew of both. The random days have hand-overs too.
- They check that lowering a limit ends no crew, and that limits and evaluators' whereabouts outlast a restart.
- They check that a removed station is in no list, and that its crews and turns read as before. The random days have removals too.
- They check the `overdue_at` that's shown, and that a station isn't called overdue too early.
- They check that the data grows only in proportion to the crews, and that a trainee's `turns` are listed oldest first. A script calls off 3,000 crews in the built server.
- They try random spellings, to check which names count as the same or as unreadable.
- They check that old data opens, and that an upgrade which is cut short carries on at the next start.
- They check that no route shows an evaluator the marks on someone else's checklist, which is proved only of `GET /crews/:id`. That includes the answers to `POST /crews`, with a crew or without, and a crew that they had before a hand-over.
- They try random series of starts, to check that a new chief can shut out every earlier one, and that none of them can shut out the new one.
- They check who may use each route, requests that race, and retries after a crash or a disk fault.

## Working on it

AGENTS.md says where things are in the code, and NOTES.md has the rules that must always hold. To check a change, run `stet prove --thorough` and then `stet test --thorough --scripts`.
