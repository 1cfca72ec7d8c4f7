# Reviews

## 2027-01-09, after hand-overs (e5b3764)

**No bug was found.**

### What was tried
All of it was on the built server, except the clock's edges, which used a simulated clock.
- 453 random days of 150 steps, against a new model of the rules: both ways of asking, reports, call-offs, 1,214 hand-overs and 20,743 refused ones, absences, limits, disabled evaluators and 685 kills. The crews, reasons, outcomes, paces, lists of evaluators and trainees' records all agreed.
- 200 races of a hand-over, a report and the new evaluator's own request. Each ended as if they had come one at a time.
- Strangers, old and disabled evaluators, repeated and reused idempotency keys, malformed bodies and reports, odd names, a removed station that an evaluator was waiting at, and README.md's example.
- The edges of `overdue_at`, the 30 minutes and the five minutes after `ready_at`, across hand-overs and a restart. On the real clock, a trainee was called at the very millisecond that their rest ended, and not before. The 156,649 requests that waited for that left the data under 3 MB.
- The three folders of old data, and a second server on one folder, which is refused. A data file that's cut short is refused after a clean stop. After a kill, the server logs the torn line and goes on with what's left.
- 300 trainees and 30 stations of six roles, played almost to the end. Asking anywhere and the holdups each took up to about 0.3 s. When 153 evaluators asked anywhere at the same moment, all got an answer, but the last waited 21 s.

### For the owner to decide
Each of these was seen, and follows from a rule in NOTES.md or README.md. Those that could hurt most come first.
1. **A trainee who has failed nothing can be left with no way to finish.** Hose has the graded roles nozzle and backup, and one try. Ann passes nozzle, and Bo fails it. Ann still needs backup, but only she may hold the nozzle. Every evaluator gets `short_handed`, and she stays `in_progress` unless someone else is enrolled or comes back. NOTES.md names only the case in which nobody has passed the role. May an instructor or a failed trainee stand in?
2. **A station that was set up by mistake keeps everyone from passing, once it has had one crew.** That's so even if the crew was called off. Removing it gets 409 `in_use`, and its checklist can't be corrected. If it's closed, it stays in everyone's `remaining` and holds up the day, and those who had `passed` stay `in_progress`. Should the chief be able to retire a station?
3. **A mistaken report can't be put right.** A second one gets 409. So a wrong mark on the last try fails a trainee for good.
4. **A chief's account can't be shut out.** After a start with a new `CHIEF_NAME`, the old chief's token still works, and the new chief gets 403 for disabling them or resetting their password. A new `CHIEF_PASSWORD` for the same name is ignored. So a password that's leaked, and then changed by the thief, can't be taken back.
5. **The chief can give the retest of their own failure, under another account.** They can reset Ruiz's password and sign in as him, and the record then names Ruiz. A second chief's account works too.
6. **The evaluator who watched a failed attempt may give its retest.** Ruiz calls Ann, the crew is handed to Shaw, and Shaw reports a failure. Ruiz then gets her retest. Should everyone who had the crew be ruled out? The open question in NOTES.md is related: handing that retest to Shaw gets 409 `needs_other_evaluator`, which fits SPEC.md.
7. **A trainee who is marked away while in a crew is still graded** by that crew's report.
8. **Trainees can have names that look the same.** `Ann Lee` is accepted again with two spaces in the middle, and again with a zero-width space at the end. A zero-width space alone is a name too.
