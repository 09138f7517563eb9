# Notes

## Open questions
- **Should a coordinator be able to strike out a false report?** The brief lets members correct only their own waits, so nobody else can touch one, and a coordinator can't see who made it. A member who invents waits can therefore bend a curve. If that happens, `anyone_may_join` in share/joining.stet makes the app invitation-only.
- **Should a curve be hidden until it has several waits?** Someone who watched a neighbor leave a quiet line could guess which wait is theirs. The brief asks for no minimum, so a curve is shown from its first wait, with a warning while it has fewer than five.
- **Should rule 3 also hide what can be worked out by watching?** Nobody is shown a wait's date or times, but someone who keeps watching a curve can work out its day, and a timed wait's clock times (see "What a visitor can learn"). The brief only hides who reported, so curves stay live. Hiding those too would mean adding waits in batches, and dropping the 30-day and 90-day views.
- **Should a coordinator see accounts as soon as they're made?** People lists a new account within seconds, and its id tells when it joined. Someone who joins in order to report is then likely to own the next wait on a curve, and while there's one member, every wait is theirs. The brief hides reporters only from visitors. The alternative is to show the list only to admins.
- **Should there be a limit on one member's reports?** There's none. A script with one account added 26,000 waits in eight minutes, which nobody else can remove, and the first screen's query went from 4 ms to 40. A limit such as 20 a day would bound both, but would also stop someone who types in a notebook of old waits.
- **Can a member be in two lines at once?** Waits at different counters may overlap, as with a numbered ticket for each. So someone who picks the wrong counter, and reports again without deleting the first, is counted at both. The alternative is to apply rule 8 across counters.
- **Should a time that the clock shows twice mean the shorter wait?** In a new report it means the earliest, so on the night that New York's clocks go back, 01:50 to 02:10 is 80 minutes and not 20. Either may be true. The form could also ask.

## Rules that must always hold
| Who | May see | May do |
|-|-|-|
| A visitor, who isn't signed in | Every counter and its curves | Join |
| A member | That, and their own waits and timer | Report or time a wait, and correct or delete their own |
| A coordinator | That, and the list of accounts | That, and list, edit and retire counters, and invite or disable members |
| An admin | The same | That, and give out roles |

1. Only the member who reported a wait can correct or delete it. Not even an admin can.
2. Nobody can report or time a wait in someone else's name.
3. Nobody is shown who reported someone else's wait, or its date and clock times, or who is in line now.
4. Giving up never counts as being served. A curve falls only at a minute when someone was served.
5. Someone who gave up counts as having waited at least that long, by the Kaplan-Meier method.
6. The typical wait is the first minute at which the curve is at or below half. If the curve never falls to half, no typical wait is stated.
7. Nobody leaves a line before they've joined it, or reports a wait that hasn't ended yet.
8. No wait is counted twice: one member's waits at one counter never overlap.
9. Only a coordinator or an admin can list or change a counter.
10. A counter is never removed, so no wait loses its counter. A retired counter takes no new waits.
11. A counter's time zone can't change while it has waits, since that would change their clock times.

### What a visitor can learn
This says exactly how far rule 3 goes. Signing in, in any role, shows no more about other people's waits.
- **At one look:** the counters, and how many waits of each length and ending each has in its mornings and in its afternoons, for all time, the last 90 days and the last 30. Nothing else about a wait or a timer.
- **By looking again:** when those counts change. They do so as soon as a wait is reported, corrected or deleted, and at the counter's midnight when one leaves a period.
- **So a watcher can work out** the day of a wait that's under 90 days old. If they guess that a wait was timed, they also have its clock times, since it ended as it appeared. None of that names the member, though a coordinator might guess from who has just joined.

## Other rules
- A wait belongs to the morning if the member joined before noon on the counter's clock. Any other belongs to the afternoon, even one in the evening.
- Waits are in whole minutes on the clock. Being served at once is a wait of 0 minutes.
- A member may rejoin a line in the minute that they left it. A wait of 0 minutes can touch either end of another, but can't be inside one or be reported twice.
- If one person is served in the minute that another gives up, both count as in line for that minute.
- A curve ends at the longest wait that was reported, and says nothing about later minutes unless it has reached 0.
- A percentage is never rounded to 0%, 50% or 100%. It reads "just over 50%", for example.
- The first screen lists counters by name, with those that have no reports last. Its curves cover all time. A counter's own screen can narrow them to the last 30 or 90 days, including today.
- Times are those on the counter's clock. A leaving time that's before the joining time means the next day, and a time that the clock shows twice means the earliest that fits.
- In a correction, such a time stays on the side of the clock change that it was on, if it fits there. A wait that's moved to a counter in another time zone is read afresh.
- A wait lasts less than 12 hours, and can be reported for up to 365 days. After that its member can still delete it, or correct how it ended.
- A retired counter keeps its curves, and its waits can still be corrected or deleted.
- No two counters have the same name, whatever its case, its invisible characters or the spaces between its words.
- A disabled member's waits still count.
- A member has one timer at most, and it counts only once it's finished. One that has run for 12 hours, whose counter has been retired, or that overlaps a wait that they've reported there, can only be discarded.
- A timer ends when the server hears of it. If a member has no connection it runs on, and they can correct the wait afterward.
