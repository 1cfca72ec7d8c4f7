# Notes

## Open questions
- **Who may fill an ungraded role?** The spec borrows "helpers who have already passed", but nobody has passed when the day begins. So a helper in a graded role must have passed that role, while an ungraded role goes to someone who has passed the whole station if one is free, and otherwise to any rested trainee.
- **Different from which evaluator?** A retest goes to someone who has never failed that trainee in that role, so a third try needs a third evaluator. A voided attempt isn't a failure, and may be repeated with the same evaluator.
- **What if both the trainee and a partner made mistakes?** A trainee whose own misses fail the checklist has used a try, whatever the partner did. The partner isn't penalized by the other's checklist.
- **Can a report be corrected or appealed?** The spec doesn't say, so a report is final.
- **Is there more than one exam?** One data folder holds one class's exam, which may run over several days.

## Rules that must always hold
1. Nobody is called before their required rest has ended.
2. Nobody is called to two stations at once.
3. A retest always goes to a different evaluator.
4. A helper's turn or a voided attempt never uses up one of a trainee's tries.
5. A trainee is assessed only in a role that they still need and have a try left for, and helps in a graded role only after passing it.
6. An evaluator isn't turned away while a crew could be formed for them.
7. A result comes only from the evaluator who called the crew, and is never changed or lost.
