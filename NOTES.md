# Notes

## Open questions
None.

## Rules that must always hold
They hold however a crew was asked for, and however long a trainee's record is.

1. Nobody is called before their required rest has ended, even if the station that set it has been removed.
2. Nobody is called to two stations at once.
3. A retest always goes to a different evaluator, even by a hand-over.
4. A helper's turn or a voided attempt never uses up one of a trainee's tries.
5. A trainee is assessed only in a role that they still need and have a try left for, and helps in a graded role only after passing it.
6. An evaluator is never turned away while a crew could be formed for them at a station that they asked at and that has room.
7. No crew is ever called to a station that has no room for it.
8. A turn has its crew's evaluator and station and that station's rest. It lasts just as long as the crew is out, and ends with the outcome that its checklist earns.
9. No turn is ever lost, and no result is ever lost or changed, even by a hand-over or by removing a station.
10. A crew has one evaluator at a time, and only that evaluator can report on it.
11. Only the chief hands a crew over, and only while it's out. That uses no try and starts no rest.
12. An evaluator never sees the marks on another evaluator's checklist, unless they're the chief.
13. Apart from the answers that are kept for idempotency keys, the data grows only in proportion to the crews that have been called, however they end.
14. A station with an overdue crew is always shown as holding up the day.
15. No station is shown as finishing before someone present who needs it has finished resting.
16. A newly added chief can shut out every earlier one, and none of them can shut out the new one.
17. No trainee, station or role of one station is added under another's name, or under one that can't be read. That never stops a name that's already saved from working.

## Other rules
- An exam may run over several days.
- A role that isn't graded may go to any rested trainee.
- A retest never goes to anyone who has failed that trainee in that role, so a third try needs a third evaluator. A voided attempt may be repeated with the same evaluator.
- Being named as the partner who spoiled a step doesn't count against a trainee's own checklist.
- The best crew is the one that assesses the most trainees. Among those, it takes whoever has waited longest since their rest ended, and then whoever has been graded least. If those at the front can't go together, it takes the ones whose places in that queue add up to the least. An evaluator isn't kept waiting for a fuller crew.
- Helpers who have passed the whole station are borrowed first, then those with the most passes, and then those who have rested longest.
- Every crew that's out takes room at its station, even an overdue or a stranded one.
- A rest runs from the report. It also follows a call-off, since the work may have begun.
- A crew stays out until it's reported or called off, even if it's overdue, or its evaluator is disabled or has logged out.
- A station that's added later has to be passed too, even by those who had finished. A trainee who is out of tries in one role has failed, but is still tested in the others, as long as someone may fill that role.
- A turn in a crew that was called off still keeps a trainee from being removed.
- In a name, marks that set the direction of text count as invisible characters, and not as control characters. The blank braille pattern counts as a space.
- An evaluator's account is disabled and never removed.
- A new chief is added even if there are 200 accounts already, and the `role` in their login's answer is higher than every earlier chief's.
- A capacity body with no `max_crews` gets 400.
- A request that gets an error changes nothing, and isn't an evaluator's latest.
- An evaluator counts as being at the station where they last got a crew, or, if their latest request got none, at every station that it asked at. Being handed a crew counts as a request that got it. That lasts while their crew is out and for 30 minutes after they last asked, or themselves reported, called off or handed over a crew of their own. If their latest answer had a `ready_at` of its own, they also count until five minutes after that. A disabled evaluator doesn't count.
- A station holds up the day if it would finish last, or if it's closed, has no evaluator, is short-handed or needs another evaluator. Only trainees who are present count toward that. It also does while it has a stranded or an overdue crew, even if nobody who needs it is present.
- `minutes_left` supposes that everyone passes and no other station wants them. It counts no more evaluators than `max_crews`, but at least one. It allows for the rests between crews, helpers' too, but not for the time that a crew has already been out. A rest that's under way counts only for someone who needs the station, and one that will follow a crew at another station counts only once it has begun. It and the reasons for a wait go by the results that have been reported so far.
