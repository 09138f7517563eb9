# Reviews

## 8 January 2027, at 265ccc3
I found one small bug, and none in the curves, the privacy of waits or the undo.

### Bug: two counters can have names that look the same
- **Input:** list "Post office". Then, in "List a counter", enter "Post office" followed by U+FFFC, the placeholder that pasted text can have where a picture was.
- **Right answer:** "Another counter already has that name." NOTES.md says that no two counters have the same name, whatever its invisible characters. Members pick a counter by name, so two would split its reports.
- **What it did:** it listed both, and Chromium draws them exactly alike. It also accepted "Post office" followed by U+2800, the blank Braille cell, and a name that's only U+2800, which shows as an empty link.

### For the owner to decide
I saw each of these happen. The first four follow the rules as they're written.
1. **An undo is offered that can't work, and the wait is then lost.** Delete a wait at a retired counter, or an old one while at the daily limit. "Undo" is offered, and is refused when it's pressed. The question before deleting gives no warning. These are the two open questions in NOTES.md.
2. **Making room for an undo loses the wait.** Delete 09:00 to 09:30, and report 09:10 to 09:20 on that day. The undo is refused as an overlap. Deleting the new wait replaces the offer, so the first is gone for good. Deleting a wait to get under the daily limit does the same. Correcting the overlapping wait would keep the offer, but nothing says so.
3. **One account can set a counter's typical wait for good.** With ten real waits of 30 minutes, a new member's 20 invented ones made it 1 minute. It stayed so after they were disabled, and nobody can remove those waits.
4. **A timed wait gives away its clock times.** It showed on a visitor's open screen within a second of ending, with its length. The server's log also has the account behind each start and finish.
5. **A running timer goes by the device's clock.** On one that's 10 minutes fast, a new timer reads "10 min" and "Typically 28 min more", where it should read "0 min" and 38. There's no warning. The saved wait goes by the server's clock.
6. **A very long word in a counter's name runs off a phone's screen** in the timer and in "Delete this wait?". At 320 pixels, a word of 29 letters fits in the timer, and one of 42 makes every screen scroll sideways while it runs. The offer to undo still shows whole.

### What I tried
I used the built server, over HTTP and in Chromium, and scenes for the clock and the network.
- **Figures:** 120 counters with random waits in five zones, including ties, waits of 0 minutes and both sides of noon. Their curves, ranges and verdicts for all three periods, the first screen's summaries, and 60 timers' lines all matched a separate model in exact fractions.
- **Undo:** 100 rounds of three devices deleting and undoing at once, while a coordinator, an admin and a visitor tried too. Also double clicks, lost and repeated requests, a killed server, an offline or hidden tab, the only row on a list's last page, and widths from 320 to 1,200 pixels.
- **Forms and accounts:** the first and last dates and times, odd names and zones, changes from another device while a form or a question is open, Back after signing out, a coordinator changing an admin's invitation, and a disabled member's undo. I also read what a visitor's open screen is sent.
- **Size and damage:** with 18,000 waits of one coordinator's at 30 counters, the first screen and "My waits" each opened in about a second, an undo took 27 ms, and a restart lost nothing. With its data file cut in half, the server refused to start, and said why.
