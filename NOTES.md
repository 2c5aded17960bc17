# Notes

## Open questions
SPEC.md is silent on these. Each has the answer that the package gives today.

- **Is a canceled key lost, even if its allowance hasn't run out?** Yes. A cancel ends all of the key's attempts, so it has no time left until it starts again. It keeps the steps that it had reached, and the report shows canceled keys apart from expired ones.
- **Does an event exactly at the deadline count?** Yes, so a key is still pending at that instant.
- **Where is a key shown if it got far, expired and started again?** It's pending, at the furthest step that it ever reached, although its new attempt may be further back. That way each step's numbers add up.
- **How long did a key take, if it started several times?** From the latest start that led to its first finish. Nothing that it does afterward counts.
- **Is the time order for each key, or for the whole feed?** For the whole feed. So one event with a mistaken date far in the future makes the funnel refuse the events after it.

## What must always hold
1. No step's count exceeds the one before it.
2. Each key counts at most once per step.
3. A key counts for a step exactly when one of its attempts did all the steps up to that one, in order, within the allowance and with no cancel in between. So a later start can succeed after an earlier one has expired.
4. A key with time still left is pending, and never lost.
5. Nobody goes missing: a key that reached a step either reached the next, is pending there or was lost there.
6. An event that's out of time order is refused, and changes nothing.
7. For each key, the funnel keeps at most one timestamp per step, however many events it's fed.
8. A report's finish times are each finisher's own, once, from the fastest to the slowest.
9. A pending key's deadline, and whether a lost key expired or was canceled, come from its newest attempt.
10. No feed makes a call panic.
