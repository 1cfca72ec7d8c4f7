# Reviews

## 2027-01-09, after hand-overs (e5b3764)

**No bug was found.**

### What was tried
All of it was on the built server, except the clock's edges, which used a simulated clock.
- 453 random days of 150 steps, against a new model of the rules: both ways of asking, reports, call-offs, 1,214 hand-overs and 20,743 refused ones, absences, limits, disabled evaluators and 685 kills. The crews, reasons, outcomes, paces, lists of evaluators and trainees' records all agreed.
- 200 races of a hand-over, a report and the new evaluator's own request. Each ended as if they had come one at a time.
- Strangers, old and disabled evaluators, repeated and reused idempotency keys, malformed bodies and reports, odd names, a removed station that an evaluator was waiting at, and README.md's example.
- The edges of `overdue_at`, the 30 minutes and the five minutes after `ready_at`, across hand-overs and a restart. On the real clock, a trainee was called at the very millisecond that their rest ended, and not before. The 156,649 requests that waited for that left the data under 3 MB.
- The three folders of old data, and a second server on one folder, which is refused. A data file that's cut short is refused after a clean stop. After a kill, the server logs the torn line and goes on with what's left.
- 300 trainees and 30 stations of six roles, played almost to the end. Asking anywhere and the holdups each took up to about 0.3 s. When 153 evaluators asked anywhere at the same moment, all got an answer, but the last waited 21 s.

### For the owner to decide
Each of these was seen, and follows from a rule in NOTES.md or README.md. Those that could hurt most come first.
1. **A trainee who has failed nothing can be left with no way to finish.** Hose has the graded roles nozzle and backup, and one try. Ann passes nozzle, and Bo fails it. Ann still needs backup, but only she may hold the nozzle. Every evaluator gets `short_handed`, and she stays `in_progress` unless someone else is enrolled or comes back. NOTES.md names only the case in which nobody has passed the role. May an instructor or a failed trainee stand in?
2. **A station that was set up by mistake keeps everyone from passing, once it has had one crew.** That's so even if the crew was called off. Removing it gets 409 `in_use`, and its checklist can't be corrected. If it's closed, it stays in everyone's `remaining` and holds up the day, and those who had `passed` stay `in_progress`. Should the chief be able to retire a station?
3. **A mistaken report can't be put right.** A second one gets 409. So a wrong mark on the last try fails a trainee for good.
4. **A chief's account can't be shut out.** After a start with a new `CHIEF_NAME`, the old chief's token still works, and the new chief gets 403 for disabling them or resetting their password. A new `CHIEF_PASSWORD` for the same name is ignored. So a password that's leaked, and then changed by the thief, can't be taken back.
5. **The chief can give the retest of their own failure, under another account.** They can reset Ruiz's password and sign in as him, and the record then names Ruiz. A second chief's account works too.
6. **The evaluator who watched a failed attempt may give its retest.** Ruiz calls Ann, the crew is handed to Shaw, and Shaw reports a failure. Ruiz then gets her retest. Should everyone who had the crew be ruled out? The open question in NOTES.md is related: handing that retest to Shaw gets 409 `needs_other_evaluator`, which fits SPEC.md.
7. **A trainee who is marked away while in a crew is still graded** by that crew's report.
8. **Trainees can have names that look the same.** `Ann Lee` is accepted again with two spaces in the middle, and again with a zero-width space at the end. A zero-width space alone is a name too.

## 2027-01-09, a second review of the same code (95c8ca9)

**No bug was found.**

### What was tried
This review looked where the first didn't. All of it was on the built server, except the clock's jumps, the long waits and one whole day with real rests, which used a simulated clock.
- Four earlier releases were built, and 45 random exams were carried through every chain of them, with crews out and with kills. All 96 upgrades kept the records, crews, stations, tokens and idempotency keys. An old release that's started on the new data does it no harm.
- Ten evaluators at once, who retried under idempotency keys through 107 kills and SIGTERMs, and 551 writes that the disk refused. None of the 3,952 crews or their reports was lost or doubled, and nobody was in two crews at once.
- The data folder reached through a link, copied while in use, and replaced while in use. The last makes writes get 503, and nothing that was answered is lost.
- The clock set forward and back, a rest of a whole day, and a crew that's reported after a month.
- Misspelled and repeated fields, wrong content types, the largest station under an idempotency key, one key from two callers, and names in other scripts.
- The 200th and 201st accounts, old tokens after a reset or a disabling, and a `CHIEF_NAME` that's already an evaluator's, which doesn't make them a chief.
- Whole exams of 24 and 40 trainees, for fairness. Everyone finished, with no wasted crew.
- The largest exam at two hard moments: with only one trainee left, who is resting, and with everyone on their fifth try (208,800 turns). Asking anywhere took up to 0.4 s, of the second or so that a write is allowed. The holdups took up to 2.4 s, and a start 0.6 s.

### For the owner to decide
Each of these was seen, and follows from a rule or a gap in NOTES.md or README.md. They're numbered on from the first review's, and those that could hurt most come first.

9. **Correcting the server's clock can cut a rest short.** Ladder's rest is 10, and the clock is an hour slow when Ruiz reports at 9:05. It's then put right, and Ann is called again at once. If the clock was five hours fast instead, she rests until 14:10, even across a restart, and the chief can't release her. README.md says that the clock is taken on trust, but not what that can cost. Will the server run on a machine whose clock may be set during the day?
10. **The station that will really finish last may not be shown as holding up the day.** Maze runs 5 minutes with a rest of 120, and Knots runs 8. The trainees are Ann and Bo. Ruiz fails Ann at Maze, Shaw gets Bo at Knots, and Tate asks at Maze and is told to come back in two hours. The holdups then give Maze 5 `minutes_left` and don't flag it, but flag Knots, with 16. Should a rest that's under way count?
11. **A voided attempt can get the same partner again and again.** Hose has one graded role and one that isn't. Only Ann still needs it, and of the three helpers Cy has passed the most. Cy spoiled Ann's attempt ten times running, and was borrowed for each, while Bo and Di stood ready. The chief's only cure is to mark Cy away. Should another helper come first after a void?
12. **Asking for a crew under idempotency keys grows the data, though no crew is called.** With ten stations, 28,800 such requests, or one a second for eight hours, added 44 MB on disk and about as much in memory. Rule 10 in NOTES.md makes no exception for that. It isn't counted as a bug, since it's what makes a repeat safe, and a key is dropped after a day. Reports still worked after 200,000 keys on a server with 256 MB. Should the rule say so?
13. **A trainee who leaves for good can't be withdrawn once they've had a turn,** even one that was called off. If they're marked away, a station that everyone else has passed never tells an evaluator `finished`. It says `short_handed`, while the chief sees `finished`.
14. **`needs_other_evaluator` can send for an evaluator who can't help.** Hose takes two trainees. Ruiz fails Ann, and Bo is marked away. Ruiz and the chief are told `needs_other_evaluator`. Only when Shaw comes and asks does that become `short_handed`.

## The owner's answers
Questions 2, 4, 8, 10, 13 and 14 became the ticket "Five faults", though of 13 it changes only the reason that's given. The others are settled as they stand, and so is the hand-over that question 6 mentions.
