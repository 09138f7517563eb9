# Notes

## Open questions
None.

## Rules that must always hold
| Who | May see | May do |
|-|-|-|
| A visitor, who isn't signed in | Every counter and its curves | Join |
| A member | That, and their own waits, timer and latest deletion | Report or time a wait, correct or delete their own, and undo their latest deletion |
| A coordinator | That, and the list of accounts, as they're made | That, and list, edit and retire counters, and invite or disable members |
| An admin | The same | That, and give out roles |

The points under a rule are its details as they are today.

1. Only the member who reported a wait can correct or delete it, and only they are offered its undo or can use it. Nobody can report or time a wait in someone else's name. That goes for coordinators and admins too.
2. Nobody is shown who reported someone else's wait, its date and clock times, when it was saved, how near its member is to the daily limit, or who is in line now. Ranges, verdicts and a timer's line tell no more than the curves do. What the curves tell is the accepted limit of this rule, in any role:
   - At one look, they tell how many waits of each length and ending a counter has in its mornings and in its afternoons, for all time, the last 90 days and the last 30. They tell nothing else about a wait or a timer.
   - Those counts change as soon as a wait is reported, corrected, deleted or brought back, and at the counter's midnight when one leaves a period.
   - So a watcher can work out the day of a wait that's under 90 days old. If they guess that it was timed, they also have its clock times. None of that names the member, though a coordinator might guess from who has just joined.
3. Giving up never counts as being served, but as having waited at least that long, by the Kaplan-Meier method. A curve falls only at a minute when someone was served.
4. The typical wait is the first minute at which the curve is at or below half, and it lies within its likely range. A curve that never falls to half has no typical wait, and its range has no high end.
5. A verdict never contradicts the typical waits beside it, and swapping the two curves swaps it.
6. Nobody leaves a line before they've joined it, or has a wait saved that hasn't ended by the server's clock.
7. No wait is counted twice: one member's waits at one counter never overlap.
   - A member may rejoin a line in the minute that they left it, and their waits at different counters may overlap.
   - A wait of 0 minutes can touch either end of another, but can't be inside one or be reported twice.
8. Only a coordinator or an admin can list or change a counter, and none is ever removed, so no wait loses its counter. A retired counter takes no new waits.
   - So it refuses a report, a timer, a wait that's moved there and an undo, even if it was retired before the deletion.
   - It keeps its curves, and its waits can still be corrected or deleted.
9. A counter's time zone can't change while it has waits, since that would change their clock times.
   - A deleted wait doesn't hold the zone fixed. Its offer still gives the time that the member's list showed, but it can't come back while the zone differs.
10. Nobody but a coordinator or an admin gains a wait while 20 of theirs were first saved in the last 24 hours, by any route, even from two devices at once. This daily limit never stops a member from correcting or deleting a wait, and nobody else's reports use up their 20.
    - Reported and timed waits count together, at all counters, whatever dates they give. Each counts for exactly 24 hours, through corrections and restarts. A deleted wait no longer counts, and one that's brought back counts for what's left of its 24 hours. One that was saved before there was a limit never counts.
    - At the limit, reporting a wait, starting or finishing a timer, and undoing the deletion of a wait of any age are each refused with "You've added 20 waits in 24 hours. Try again later." A request that would be refused anyway gets its other reason instead.
    - The role that matters is the one held when asking. So if a coordinator is made a member, what they saved in the last 24 hours counts.
11. A wait that comes back is exactly the one that was deleted, even if it's now too old to report, and it comes back only once. An undo is refused while it would break any of rules 6 to 10.
12. A screen that shows an older timer can't stop a newer one. A timer is just a counter and a joining minute.
    - So one that's restarted at the same counter within that minute is the same timer, and no edit to the counter's name, address, hours or zone stops a member from finishing or discarding it, even from a screen that hasn't shown the edit.
13. Nobody gains an account or a role by an invitation whose sender has since been disabled or demoted, unless it was sent before senders were recorded.
    - An invitation belongs to whoever sent it last, even if someone else then changes its role. One from before senders were recorded belongs to nobody until it's sent again, so it can only be withdrawn by hand.
    - Disabling its sender, or lowering their role at all, withdraws one that hasn't been accepted: it leaves "People", its link is refused and its address is free. Restoring them doesn't bring it back.
14. Nothing is done in a user's name by a page that isn't the app's own, and no such page can read what's private to them. A page on another port of the same host isn't the app's own.

## Other rules

### Waits and their times
- Waits are in whole minutes on the counter's clock, by the server's time zone data. Being served at once is a wait of 0 minutes, and a leaving time that's before the joining time means the next day.
- A wait lasts less than 12 hours, and can be reported for up to 365 days. After that its member can still delete it, or correct how it ended.
- A time that the clocks skipped is refused for that reason. For a leaving time, that's only if they jumped less than 12 hours after the member joined. Otherwise it's refused as too early or too late.
- In a new report, a time that the clock shows twice means the earliest that fits. So when New York's clocks go back, 01:50 to 02:10 is 80 minutes.
- In a correction, such a time keeps the offset from UTC that it had, if that fits, even when the date changes. So at a Dublin counter, 00:16 to 00:16 on 29 March 2026, corrected to 01:55 to 02:05 on 25 October 2026, is 10 minutes. A wait that's moved to a counter in another time zone is read afresh.

### Timers
- A member has one timer at most, and it counts only once it's finished. If finishing it is refused, it runs on and can be discarded. One that has run for 12 hours can't be finished.
- A timer ends when the server hears of it. If a member has no connection it runs on, and they can correct the wait afterward.

### Undoing a deletion
- "My waits" offers to undo a member's latest deletion, above the list, where it stays in view as they scroll. It names the wait by its counter, date and joining time. The offer lasts 10 minutes by the server's clock, on all of their devices and through a restart. Then the deleted wait is forgotten.
- Another deletion replaces the offer, and undoing that one doesn't bring the earlier offer back. Corrections and discarded timers get no undo, and leave the offer as it is.
- From the moment that the 10 minutes are up, an undo gets "It's too late to undo that." Before then, one from a screen that's out of date is told that the wait is already back, or that only the latest deletion can be undone.
- A refusal gives its reason and changes nothing, so the member can try again while the offer lasts.

### Counters
- The first screen lists counters by name, with those that have no reports last.
- In a counter's name, its address and a search for it, a run of spaces of any kind counts as one, and the characters that Unicode says to ignore by default, such as a zero-width space, count as none. No two counters have the same name by that count, whatever its case. A person is also found by their name as it's shown.
- A counter can only be given "UTC", or a zone whose name has a slash and doesn't begin with "Etc/". Any other is refused with "Choose a time zone from the list." A counter that already has another keeps it, through any edit to the rest, but can't go back to it once it's changed.
- The list of zones matches what's typed from the start of a word, which is after any "/", "_" or "-". A new counter starts in the device's zone, or blank if that one isn't offered.

### Curves
- A wait belongs to the morning if the member joined before noon on the counter's clock. Any other belongs to the afternoon, even one in the evening.
- The first screen's curves cover all time. A counter's own screen can narrow them to the last 30 or 90 days, including today. Both screens show ranges and a verdict for the period that they cover.
- If one person is served in the minute that another gives up, both count as in line for that minute.
- A curve shows from its first wait. It says "Too few to rely on" while it has fewer than five waits, or has a typical wait and fewer than five who were served, at any minute.
- A curve ends at the longest wait that was reported, and says nothing about later minutes unless it has reached 0.
- A percentage is never rounded to 0%, 50% or 100%. It reads "just over 50%", for example.

### Ranges, verdicts and how much longer
All three use exact shares, never rounded ones. The share before minute 0 is 1, and "in line" is as in the table of minutes.
- A curve with five or more waits has a likely range, even if it has no typical wait. Each minute up to its longest wait has a margin, which is the square root of (the share before that minute ÷ the number in line in it).
- The low end is the first minute whose share minus its margin is at or below half, or else the minute after the longest wait. The high end is the first whose share plus its margin is, and there may be none. A range reads "Likely 5 to 48 min", "Likely 20 min or more" or "Likely 10 min".
- The large chart marks each range on a line of its own, and its axis reaches each low end. An open range ends in an arrow. With "First hour only", a range that goes past the hour runs off the edge.
- A period with no reports gets no verdict, even if the counter has older ones. Any other has one, which is "Too few waits to compare" if either curve has fewer than five waits. It's a plain line of text, in the color of the part of the day that it names, if it names one.
- "Mornings are quicker" needs the log-rank test to favor mornings with a chi-square over 3.84, using the usual variance for ties and no continuity correction. Mornings must also have a typical wait, at which minute the afternoon curve hasn't ended and is above half. In the minute of its longest wait, a curve hasn't yet ended. "Afternoons are quicker" is the reverse, and anything else is "No clear difference".
- A running timer has a line on every screen. It uses its counter's all-time curve, for the part of the day in which the member joined.
- When the timer shows E minutes, and fewer than five were in line in minute E, the line is "Too few have waited this long to say". Otherwise T is the first minute from E on whose share is at most half of the share before E. The line gives T − E, as "Typically 14 min more" or "Any minute now". With no such minute it's "Too many gave up to say".
