# Reviews

## 8 January 2027, at 265ccc3
I found one small bug, and none in the curves, the privacy of waits or the undo.

### Bug: two counters can have names that look the same
- **Input:** list "Post office". Then, in "List a counter", enter "Post office" followed by U+FFFC, the placeholder that pasted text can have where a picture was.
- **Right answer:** "Another counter already has that name." NOTES.md says that no two counters have the same name, whatever its invisible characters. Members pick a counter by name, so two would split its reports.
- **What it did:** it listed both, and Chromium draws them exactly alike. It also accepted "Post office" followed by U+2800, the blank Braille cell, and a name that's only U+2800, which shows as an empty link.

### For the owner to decide
I saw each of these happen. The first four follow the rules as they're written.
1. **An undo is offered that can't work, and the wait is then lost.** Delete a wait at a retired counter, or an old one while at the daily limit. "Undo" is offered, and is refused when it's pressed. The question before deleting gives no warning. These are the two open questions in NOTES.md.
2. **Making room for an undo loses the wait.** Delete 09:00 to 09:30, and report 09:10 to 09:20 on that day. The undo is refused as an overlap. Deleting the new wait replaces the offer, so the first is gone for good. Deleting a wait to get under the daily limit does the same. Correcting the overlapping wait would keep the offer, but nothing says so.
3. **One account can set a counter's typical wait for good.** With ten real waits of 30 minutes, a new member's 20 invented ones made it 1 minute. It stayed so after they were disabled, and nobody can remove those waits.
4. **A timed wait gives away its clock times.** It showed on a visitor's open screen within a second of ending, with its length. The server's log also has the account behind each start and finish.
5. **A running timer goes by the device's clock.** On one that's 10 minutes fast, a new timer reads "10 min" and "Typically 28 min more", where it should read "0 min" and 38. There's no warning. The saved wait goes by the server's clock.
6. **A very long word in a counter's name runs off a phone's screen** in the timer and in "Delete this wait?". At 320 pixels, a word of 29 letters fits in the timer, and one of 42 makes every screen scroll sideways while it runs. The offer to undo still shows whole.

### What I tried
I used the built server, over HTTP and in Chromium, and scenes for the clock and the network.
- **Figures:** 120 counters with random waits in five zones, including ties, waits of 0 minutes and both sides of noon. Their curves, ranges and verdicts for all three periods, the first screen's summaries, and 60 timers' lines all matched a separate model in exact fractions.
- **Undo:** 100 rounds of three devices deleting and undoing at once, while a coordinator, an admin and a visitor tried too. Also double clicks, lost and repeated requests, a killed server, an offline or hidden tab, the only row on a list's last page, and widths from 320 to 1,200 pixels.
- **Forms and accounts:** the first and last dates and times, odd names and zones, changes from another device while a form or a question is open, Back after signing out, a coordinator changing an admin's invitation, and a disabled member's undo. I also read what a visitor's open screen is sent.
- **Size and damage:** with 18,000 waits of one coordinator's at 30 counters, the first screen and "My waits" each opened in about a second, an undo took 27 ms, and a restart lost nothing. With its data file cut in half, the server refused to start, and said why.

## 8 January 2027, at 583263a
This review looked where the one above didn't, at the same code. I found one serious bug that needs a particular way of hosting, and two small ones. None loses a wait or makes a curve wrong.

### Bug: with README.md's settings for a local network, another page on that machine can act as a user
- **Input:** start the server with `HOSTS=nas.lan` and `STET_BEHIND_PROXY=none`, as README.md suggests. Eve joins, and reads her own id from the `stet-owner` header of any screen. An admin signs in at http://nas.lan:18431, and then opens a page of Eve's at http://nas.lan:18432, such as a file that the same machine serves. Its script is:

      fetch("http://nas.lan:18431/_calls/people/set_role", { method: "POST", mode: "no-cors",
        credentials: "include", body: JSON.stringify({ id: EVES_ID, role: "admin" }) })

- **Right answer:** a refusal. By NOTES.md only an admin gives out roles, nobody reports in someone else's name, and only a coordinator or an admin lists a counter.
- **What it did:** in Chromium, Eve became an admin, and the admin pressed nothing. The same page added a wait in the admin's name, and listed a counter. `HOSTS=nas.lan:18431` made no difference.
- **How far it goes:** a page on another host or a subdomain was refused, and so was one on another port when HOSTS wasn't set. I didn't try https. `stet doc CROSS-SITE` warns of this, but README.md doesn't.

### Bug: searching for a counter's name, as it's shown, may not find it
- **Input:** list "Post&nbsp;&nbsp;office", with two spaces. The first screen shows it with one. Type "Post office" in "Find a counter".
- **Right answer:** that counter. NOTES.md treats the two as the same name, and a visitor can't see the second space.
- **What it did:** "No counter matches “Post office”."

### Bug: a timer and its saved wait can give joining times that are an hour apart
- **Input:** at a counter in America/Havana, press "I'm in line now" at 13:50 UTC on 8 January 2027, in Chromium 156. Finish, and open "My waits".
- **Right answer:** one time in both places. NOTES.md says that times are those on the counter's clock.
- **What it did:** the timer said "since 08:50", and the list said "09:50 to 09:50". The browser and the server disagree about Cuba's clocks, and I couldn't check which is right. The other 596 zone names agreed that day.

### For the owner to decide
I saw each of these happen.
1. **Renaming a counter stops "It's my turn" once for someone in its line.** A coordinator mended a typo in minute 1, and the member's open screen showed the new name for 20 minutes. Their press then got "That wasn't saved, because this has changed since you opened it", and the timer ran on. Pressing again 15 minutes later saved a wait of 21 minutes as 36.
2. **A disabled admin's invitations still work.** One invited another address as an admin, and was then disabled. The link still made a working admin. So whoever removes an admin has to withdraw their invitations too, and nothing says so.
3. **"EST" is offered as a time zone, and has no summer time.** A coordinator in New York who types it gets it with no warning. A wait that was timed from 12:30 there on 21 March went into the mornings. Once a member has reported a wait, the zone can't be corrected.

### What I tried
I used the built server, over HTTP and in Chromium, and scenes for the clock.
- **Accounts:** joining with a wrong code, a weak password, or a taken or invited address. Also two admins disabling or demoting each other at once, a reset link after a change of password, ADMIN_EMAIL set to an address that's in use, and someone else signing in over a half-typed report.
- **Mail:** invitations while the relay was down, then a killed server, with one address refused and one hanging. The others all arrived, and their links worked.
- **Data:** eight kills during a stream of reports lost none of the 808 that were acknowledged. Also a disk that refuses writes and recovers, a second server on the same folder, a linked or missing folder, and an upgrade from 75e9b83 under an open page with a running timer, and back again.
- **Screens:** counters added or retired under an open form, a reload and Back while typing, each sort of "My waits", the table's pages and the slider across periods, markup and control characters in names, odd addresses, dark mode, and a phone held sideways.
- **Size:** with 400 counters whose curves all run to 719 minutes, the first screen opened in under 4 seconds and stayed live. Its reply was 26 MB before compression.
- **Not tried:** backups, since this copy of Stet can't make out/backup.
