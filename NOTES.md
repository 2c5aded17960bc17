# Notes

## Open questions
None.

## What must always hold
1. A key counts once for a step if one of its attempts did all the steps up to that one, in order, within the allowance and with no cancel in between, and otherwise not at all. So no step's count exceeds the one before it, and a later start can succeed after an earlier one has expired.
2. Nobody goes missing: a key that reached a step either reached the next, is pending there or was lost there. A key with time still left is pending, and never lost, and its deadline comes from its newest attempt.
3. A lost key's step and its reason describe the same attempt: the one that did the most steps, and of several such, the one that began last. It's canceled if a cancel came while that attempt had time, its deadline included, and otherwise expired.
4. A report's finish times are each finisher's own, once, from the fastest to the slowest.
5. A step, a cancel or a question that's dated before `latest` is refused. A refused event changes nothing, and nor does any question. Any other event is never refused and changes nothing, `latest` included, so adding or removing those, anywhere and with any dates, changes no answer.
6. A key's entry time and segment are those of the event by which it first did the first step. They never change, even when it starts again.
7. A selection picks keys by their entry alone, and all of a selected key's events count. A breakdown puts each selected key in exactly one part, that of its segment or of the period in which it entered, and no part is empty. The selection's report and each part's are exactly the reports on their keys, so they keep the rules of a report, and the parts add up to the selection's counts and finish times. A listed period includes its beginning and runs up to but not including the next, and the last has no end. The time before them all is one extra period, which comes first and is shown as beginning at the first Moment.
8. Unless narrowed, a list has exactly the keys that the selection's report counts, once each, in the order that their entries were fed, and with the standing that each has when asked about alone.
9. For each key, the funnel keeps at most one timestamp per step, its entry time included, however many events it's fed.
10. No feed makes a call panic, and a program under `must not panic` can use every call.
11. A program that makes no claim is released without proving any of the package's. One that relies on whatever README.md calls proved about the three breakdowns is released too, with any of the five types of key that README.md names.
12. README.md's limits on memory, and its example for a server, are checked, so that they stay true.

## Other rules
- A breakdown by period whose time and length, or time and beginnings, are both wrong is refused as out of time order.
- A declaration with several faults is refused for having no steps, or else for its allowance, or else for the first of its steps that's also a cancel. A cancel may be given twice.
