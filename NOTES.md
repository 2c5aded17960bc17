# Notes

## Open questions
SPEC.md is silent on these. Each has the answer that the package gives today.

- **Is a canceled key lost, even if its allowance hasn't run out?** Yes. A cancel ends all of the key's attempts, so it has no time left until it starts again. It keeps the steps that it had reached, and the report shows canceled keys apart from expired ones. The alternative is to keep it pending until its deadline.
- **Does an event exactly at the deadline count?** Yes, so a key is still pending at that instant.
- **Where is a key shown if it got far, expired and started again?** It's pending, at the furthest step that it ever reached, although its new attempt may be further back. That way each step's numbers add up.
- **How long did a key take, if it started several times?** From the latest start that led to its first finish. Nothing that it does afterward counts.
- **Is the time order for each key, or for the whole feed?** For the whole feed. So one event with a mistaken date far in the future makes the funnel refuse the events after it, if that event is a step or a cancel. The only report left is then at that date, where every pending key has expired, and the only cure is to feed a new funnel. The alternatives are an order for each key, or a declared limit on how far one event may jump ahead.
- **Should an unknown event be refused?** No, it's ignored, so that a feed needn't be filtered. But a misspelled step then looks like a step that nobody reaches. The alternative is to declare the events to ignore, and refuse the rest.
- **Should a funnel be saved, or forget old keys?** It does neither. So a restart means feeding every event again, and memory grows with the number of keys. A forgotten key could count twice.

## What must always hold
1. No step's count exceeds the one before it.
2. Each key counts at most once per step.
3. A key counts for a step exactly when one of its attempts did all the steps up to that one, in order, within the allowance and with no cancel in between. So a later start can succeed after an earlier one has expired.
4. A key with time still left is pending, and never lost.
5. Nobody goes missing: a key that reached a step either reached the next, is pending there or was lost there.
6. A step or a cancel that's out of time order is refused, and changes nothing. Any other event is never refused and changes nothing, `latest` included, so adding or removing those, anywhere and with any dates, changes no answer.
7. For each key, the funnel keeps at most one timestamp per step, however many events it's fed.
8. A report's finish times are each finisher's own, once, from the fastest to the slowest.
9. A pending key's deadline comes from its newest attempt.
10. A lost key's step and its reason describe the same attempt: the one that did the most steps, and of several such, the one that began last. It's canceled if a cancel came while that attempt had time, its deadline included, and otherwise expired.
11. No feed makes a call panic, and a program under `must not panic` can use every call.
12. A program that makes no claim is released without proving any of the package's.
