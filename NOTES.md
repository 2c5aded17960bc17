# Notes

## Open questions
None.

## What must always hold
1. No step's count exceeds the one before it.
2. Each key counts at most once per step.
3. A key counts for a step exactly when one of its attempts did all the steps up to that one, in order, within the allowance and with no cancel in between. So a later start can succeed after an earlier one has expired.
4. A key with time still left is pending, and never lost.
5. Nobody goes missing: a key that reached a step either reached the next, is pending there or was lost there.
6. A step or a cancel that's out of time order is refused, and changes nothing. Any other event is never refused and changes nothing, `latest` included, so adding or removing those, anywhere and with any dates, changes no answer.
7. For each key, the funnel keeps at most one timestamp per step, its entry time included, however many events it's fed.
8. A report's finish times are each finisher's own, once, from the fastest to the slowest.
9. A pending key's deadline comes from its newest attempt.
10. A lost key's step and its reason describe the same attempt: the one that did the most steps, and of several such, the one that began last. It's canceled if a cancel came while that attempt had time, its deadline included, and otherwise expired.
11. No feed makes a call panic, and a program under `must not panic` can use every call.
12. A program that makes no claim is released without proving any of the package's.
13. A key's entry time and segment are those of the event by which it first did the first step. They never change, even when it starts again.
14. A selection picks keys by their entry alone, and all of a selected key's events count. The rules of a report hold for a selection's, and for each part of a breakdown.
15. Each selected key is in exactly one part of a breakdown, and no part is empty. So the parts' counts and finish times together are exactly those of the selection's report.
16. Unless narrowed, a list has exactly the keys that the selection's report counts, once each, in the order that their entries were fed, and with the standing that each has when asked about alone.
17. A question changes nothing, and is refused at a time before `latest`.
18. A period's report is exactly the report on the selected keys that entered in that period. A listed period includes its beginning and runs up to but not including the next, and the last has no end.
19. Selected keys that entered before the first listed beginning have one extra part, which comes first and is shown as beginning at the first Moment.
20. A program may rely on whatever README.md calls proved about any of the three breakdowns, and still be released, with any of the five types of key that README.md names.
21. README.md's limits on memory, and its example for a server, are checked, so that they stay true.

## Other rules
- A breakdown by period whose time and length, or time and beginnings, are both wrong is refused as out of time order.
