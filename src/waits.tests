import tasks
import test_tabs { BrowserTab, css, open_tab }
import server/saved_state
import server/scenarios { TestClient, anonymous, becomes_true, kill, start }
import ../share/samples { many }
import ./counters { Details }
import ./curves
import ./helpers {
  clock_changes, counter_now, invited, joined, limit_message, listed, made_up, own_waits,
  report_waits, retire, rows, sign_in_by_form, signed_in, started, told,
}
import ./main { play }
import ./manage
import ./people
import ./timer

with scenarios

test "nobody else can see, correct or delete a member's wait, not even an admin" {
  play(() => {
    (post, ann) = (listed("Post office"), joined("ann"))
    report = told(post, "09:00", "09:20", outcome: :gave_up)
    ann.send(Server.waits.add(report))
    id = copy own_waits(ann)[0].id
    correcting = Server.waits.correct(id, Edit.of(report, told(post, "09:00", "09:05")))

    for other in [joined("bo"), signed_in("admin")] {
      expect own_waits(other).is_empty()
      expect other.send(correcting) fails e and e.kind is :not_found
      expect other.send(Server.waits.delete(id, Seen.of(report))) fails e and e.kind is :not_found
    }

    expect anonymous().send(correcting) fails e and e.kind is :signed_out
    expect anonymous().send(Server.waits.add(report)) fails e and e.kind is :signed_out
    expect own_waits(ann) == [OwnWait { id, counter_name: "Post office", report, minutes: 20 }]
  })
}

test "a wait that's sent twice at once is counted once, beside someone else's" {
  play(() => {
    (post, ann, bo) = (listed("Post office"), joined("ann"), joined("bo"))
    (senders, adding) =
      ([copy ann, copy ann, copy bo], Server.waits.add(told(post, "09:00", "09:20")))
    replies = tasks.map_index(3, i => senders[i].post_call(adding))
    expect replies.count(reply => reply.contains("already reported a wait")) == 1
    expect own_waits(ann).size == 1 and own_waits(bo).size == 1
  })
}

test "a correction can't overlap another wait, or come from a screen that's out of date" {
  play(() => {
    (post, ann) = (listed("Post office"), joined("ann"))
    first = told(post, "10:00", "10:20")
    for report in [told(post, "09:00", "09:20"), copy first] { ann.send(Server.waits.add(report)) }
    id = copy own_waits(ann)[0].id
    expect ann.send(Server.waits.correct(id, Edit.of(first, told(post, "09:19", "10:20")))) fails e
      and e.message.contains("already reported a wait")

    _ = ann.send(Server.waits.correct(id, Edit.of(first, told(post, "10:00", "10:25"))))
    expect ann.send(Server.waits.correct(id, Edit.of(first, told(post, "10:00", "10:30")))) fails e
      and e.code == "changed_elsewhere"
    expect ann.send(Server.waits.delete(id, Seen.of(first))) fails e
      and e.code == "changed_elsewhere"
    expect own_waits(ann).map(own => own.minutes) == [25, 20]
  })
}

test "a retired counter takes no new waits, but its old ones can be corrected and deleted" {
  play(() => {
    (post, bank, ann) = (listed("Post office"), listed("Bank"), joined("ann"))
    (at_post, at_bank) = (told(post, "11:00", "11:20"), told(bank, "09:00", "09:20"))
    for report in [copy at_post, copy at_bank] { ann.send(Server.waits.add(report)) }
    retire(post)

    (ids, later) = (own_waits(ann).map(own => copy own.id), told(post, "14:00", "14:05"))
    expect ann.send(Server.waits.add(later)) fails e and e.message.contains("retired")
    expect ann.send(Server.waits.correct(ids[1], Edit.of(at_bank, later))) fails e
      and e.message.contains("retired")
    expect ann.send(Server.waits.correct(ids[0], Edit.of(at_post, later))) == later
    ann.send(Server.waits.delete(ids[0], Seen.of(later)))
    expect own_waits(ann).map(own => copy own.counter_name) == ["Bank"]
  })
}

test "a counter's time zone is fixed once it has a wait" {
  play(() => {
    post = listed("Post office")
    joined("ann").send(Server.waits.add(told(post, "09:00", "09:20")))
    details = counter_now(post).details
    moving = Server.manage.update(post, Edit.of(details, Details { ..details, zone: "Asia/Tokyo" }))
    expect signed_in("admin").send(moving) fails e and e.message.contains("time zone can't change")
  })
}

test "a wait is saved once, even if the server crashes or its disk fails" {
  play(() => {
    (post, ann) = (listed("Post office"), joined("ann"))
    (same_call, report) = (ann.with_header("idempotency-key", "k1"), told(post, "09:00", "09:20"))
    _ = simulate(() => same_call.post_call(Server.waits.add(report)))
    same_call.send(Server.waits.add(report))
    kill()
    start([])
    expect own_waits(ann).map(own => copy own.report) == [report]
  })
}

test "once a wait is over a year old, only its ending can be corrected" {
  play(() => {
    (post, ann) = (listed("Post office"), joined("ann"))
    report = told(post, "09:30", "09:50", date: "2026-03-01")
    ann.send(Server.waits.add(report))
    scenarios.wait(1h)

    id = copy own_waits(ann)[0].id
    (shorter, gave_up) =
      (Report { ..report, left: report.joined }, Report { ..report, outcome: :gave_up })
    expect ann.send(Server.waits.correct(id, Edit.of(report, shorter))) fails e
      and e.message == "That's more than a year ago."
    expect ann.send(Server.waits.correct(id, Edit.of(report, gave_up))) == gave_up
  })
}

// On April 4, Sydney's clocks go back from 03:00 to 02:00. Ann joins at the second 02:30.
test "correcting a wait that was timed in the repeated hour doesn't add an hour" {
  play(() => {
    post = listed("Post office", zone: "Australia/Sydney")
    scenarios.wait(24h * 33 + 7h + 30m)
    ann = joined("ann")
    seen = started(ann, post)
    scenarios.wait(40m)
    expect ann.send(Server.timer.finish(seen, :served)) == 40

    timed = told(post, "02:30", "03:10", date: "2027-04-04")
    shorter = told(post, "02:30", "03:05", date: "2027-04-04")
    _ = ann.send(Server.waits.correct(own_waits(ann)[0].id, Edit.of(timed, shorter)))
    expect own_waits(ann)[0].minutes == 35
  })
}

// Dublin is at UTC until 01:00 on March 29, and again from the second 01:00 on October 25.
test "a correction keeps a repeated time's offset from UTC, even when the date changes" {
  play(() => {
    (post, ann) = (listed("Post office", zone: "Europe/Dublin"), joined("ann"))
    spring = told(post, "00:16", "00:16", date: "2026-03-29")
    ann.send(Server.waits.add(spring))
    autumn = told(post, "01:55", "02:05", date: "2026-10-25")
    _ = ann.send(Server.waits.correct(own_waits(ann)[0].id, Edit.of(spring, autumn)))
    expect own_waits(ann).map(own => own.minutes) == [10]
  })
}

// Both ends are in minutes after the clocks changed.
fn wait_around(change: Moment, from: Int, to: Int) -> Wait {
  Wait { counter_id: "post", joined: change + 1m * from, minutes: to - from, outcome: :served }
}

test "around every clock change, a correction moves each time by just as much as was typed" {
  set_time_limit(2m)

  // Where an end was, and where it's moved to, which is on the same side of the change.
  moves = [
    (-130, -130), (-130, -20), (-20, -20), (-1, -29), (0, 29), (20, 20), (130, 25), (130, 135),
  ]
  for (name, change) in clock_changes() {
    var tx = saved_state.fake_tx("ann", change + 48h)
    for (from, new_from) in moves {
      for (to, new_to) in moves {
        if to < from or new_to < new_from { continue }
        (saved, meant) = (wait_around(change, from, to), wait_around(change, new_from, new_to))
        var db = state.with_one_wait(saved, name)
        clock = db.counter("post").clock()
        _ = correct(edit db, edit tx, "1", Edit.of(Report(saved, clock), Report(meant, clock)))
        expect db.own_wait(tx, "1") == meant
      }
    }
  }
}

// ## Through the page

fn fill_in(tab: BrowserTab, joined_at: Str, left_at: Str, ending: Str) {
  tab.type("Joined the line", joined_at)
  tab.type("Left the line", left_at)
  tab.click(ending)
}

test "a visitor signs in to report a wait, and then corrects and deletes it" with test_tabs {
  play(() => {
    (post, _, _) = (listed("Post office"), listed("Bank"), joined("ann"))
    tab = open_tab("/report?counter={post}")
    sign_in_by_form(tab, "ann", "a-password")
    fill_in(tab, "08:10", "08:35", "I gave up")
    tab.click("Report it")
    expect rows(tab, 5)
      == ["Post office | Mar 1, 2027 | 8:10 AM to 8:35 AM | at least 25 min | Gave up"]

    tab.click("Correct Post office, Mar 1, 8:10 AM")
    tab.click("I was served")
    tab.click("Save")
    expect rows(tab, 5) == ["Post office | Mar 1, 2027 | 8:10 AM to 8:35 AM | 25 min | Served"]

    tab.click("Correct Post office, Mar 1, 8:10 AM")
    tab.type("Counter", "Bank")
    tab.type("Day", "2027-02-27")
    fill_in(tab, "13:00", "14:05", "I gave up")
    tab.click("Save")
    expect rows(tab, 5) == ["Bank | Feb 27, 2027 | 1:00 PM to 2:05 PM | at least 65 min | Gave up"]

    tab.click("Delete Bank, Feb 27, 1:00 PM")
    tab.click("Delete")
    expect tab.is_visible("You haven't reported a wait yet.")
  })
}

test "README.md's example gives the figures that it says" with test_tabs {
  play(() => {
    tab = open_tab("/")
    tab.click("Sign in or join")
    sign_in_by_form(tab, "admin", "a-password")
    tab.click("Manage")
    tab.click("List a counter")
    tab.type("Name", "Post office")
    tab.click("List it")
    for (joined_at, left_at, ending) in [
      ("08:00", "08:05", "I was served"),
      ("08:30", "08:38", "I gave up"),
      ("09:00", "09:12", "I was served"),
      ("10:00", "10:20", "I was served"),
      ("11:00", "11:30", "I was served"),
    ] {
      tab.click("My waits")
      tab.click("Report a wait")
      tab.type("Counter", "Post office")
      tab.type("Day", "2027-02-28")
      fill_in(tab, joined_at, left_at, ending)
      tab.click("Report it")
    }

    tab.click("Counters")
    expect tab.texts(css(".morning :is(.headline, .basis, .warning)"))
      == ["20 min", "4 served, 1 gave up", "Too few to rely on"]
    tab.click("Post office")
    expect tab.texts(css("td:last-child")) == ["80%", "80%", "53%", "27%", "0%"]
  })
}

test "correcting only the times of a wait that was given up doesn't make it served" with test_tabs {
  play(() => {
    (post, ann) = (listed("Post office"), joined("ann"))
    ann.send(Server.waits.add(told(post, "09:00", "09:20", outcome: :gave_up)))
    tab = ann.open_tab("/waits")
    tab.click("Correct Post office, Feb 26, 9:00 AM")
    tab.type("Left the line", "09:25")
    tab.click("Save")
    expect own_waits(ann)[0].report == told(post, "09:00", "09:25", outcome: :gave_up)
  })
}

test "a wait that's moved to a counter in another time zone keeps its clock times" with test_tabs {
  play(() => {
    (post, bank, ann) = (listed("Post office"), listed("Bank", zone: "Asia/Tokyo"), joined("ann"))
    ann.send(Server.waits.add(told(post, "09:00", "09:20")))
    tab = ann.open_tab("/waits")
    tab.click("Correct Post office, Feb 26, 9:00 AM")
    tab.type("Counter", "Bank")
    expect tab.is_visible("Use the counter's own clock (Asia/Tokyo).")
    tab.click("Save")
    expect rows(tab, 5) == ["Bank | Feb 26, 2027 | 9:00 AM to 9:20 AM | 20 min | Served"]

    tab.visit("/counters/{bank}")
    expect tab.texts(css(".headline")) == ["20 min", "No reports"]
    tab.visit("/counters/{post}")
    expect tab.texts(css(".headline")) == ["No reports", "No reports"]
  })
}

test "a report needs an ending and sensible times, and what was typed stays" with test_tabs {
  play(() => {
    (post, ann) = (listed("Post office"), joined("ann"))
    tab = ann.open_tab("/report?counter={post}")
    tab.type("Joined the line", "08:30")
    tab.type("Left the line", "08:40")
    tab.click("Report it")
    expect tab.count(css(".field-error")) == 1

    fill_in(tab, "08:30", "08:10", "I was served")
    tab.click("Report it")
    expect tab.is_visible("This has to be after you joined, by less than 12 hours.")
    tab.type("Left the line", "09:30")
    tab.click("Report it")
    expect tab.is_visible("That time hasn't come yet.") and tab.value("Joined the line") == "08:30"
    expect own_waits(ann).is_empty()
  })
}

// On March 8, 2026, New York's clocks went from 02:00 to 03:00.
test "a leaving time that the clocks skipped is refused for that reason" with test_tabs {
  play(() => {
    (post, ann) = (listed("Post office", zone: "America/New_York"), joined("ann"))
    (date, joined_at) = each(("2026-03-08", "01:50"), ("2026-03-07", "23:50"))
    tab = ann.open_tab("/report?counter={post}")
    tab.type("Day", date)
    fill_in(tab, joined_at, "02:30", "I was served")
    tab.click("Report it")
    expect tab.texts(css(".field-error"))
      == ["The clocks skipped that time when they went forward."]
    expect tab.attribute("Left the line", "aria-invalid") == "true"

    ann.send(Server.waits.add(told(post, "01:50", "03:10", date: "2026-03-08")))
    ann.send(Server.waits.add(told(post, "23:50", "02:30", date: "2026-03-08")))
    expect own_waits(ann).map(own => own.minutes) == [160, 20]
  })
}

test "a member's 21st wait in 24 hours is refused, and nobody else's is" with test_tabs {
  play(() => {
    (post, permits, ann) = (listed("Post office"), listed("Permit desk"), joined("ann"))
    scenarios.wait(1h)
    report_waits(ann, post, :morning, many(12, 10))
    report_waits(ann, permits, :afternoon, many(8, 10))
    pictures = anonymous().send(Server.curves.overview())

    tab = ann.open_tab("/report?counter={post}")
    fill_in(tab, "08:10", "08:35", "I was served")
    tab.click("Report it")
    expect tab.has_text(css("main"), limit_message) and tab.value("Left the line") == "08:35"
    tab.visit("/counters/{permits}")
    expect not tab.is_visible(limit_message)
    tab.click("I'm in line now")
    expect tab.is_visible(limit_message) and ann.send(Server.timer.current()) is none
    expect anonymous().send(Server.curves.overview()) == pictures

    joined("bo").send(Server.waits.add(made_up(post, 1)))
    for staff in [invited("cy", :coordinator).0, signed_in("admin")] {
      report_waits(staff, post, :morning, many(25, 10))
      expect staff.send(Server.timer.finish(started(staff, post), :served)) == 0
    }
  })
}

test "a list of over 25 waits has a pager, even once a larger page holds them all" with test_tabs {
  play(() => {
    (post, admin) = (listed("Post office"), signed_in("admin"))
    report_waits(admin, post, :morning, many(25, 10))
    tab = admin.open_tab("/waits")
    expect rows(tab, 1).size == 25 and not tab.is_visible("Rows per page")

    admin.send(Server.waits.add(made_up(post, 26)))
    expect becomes_true(5s, () => tab.is_visible("Rows per page")) and rows(tab, 1).size == 25
    tab.type("Rows per page", "50")
    expect rows(tab, 1).size == 26 and tab.is_visible("Rows per page")
  })
}

test "a wait is reported once, whatever the network does" with test_tabs {
  play(() => {
    (post, ann) = (listed("Post office"), joined("ann"))
    tab = ann.open_tab("/report?counter={post}")
    fill_in(tab, "08:10", "08:35", "I was served")
    tab.set_network(each(:lost_request(1), :lost_reply(1), :repeat(5s)))
    tab.click("Report it")
    scenarios.wait(45s)
    expect own_waits(ann).size == 1 and tab.address() == "/waits"
  })
}

test "a correction doesn't silently overwrite one from another device" with test_tabs {
  play(() => {
    (post, ann) = (listed("Post office"), joined("ann"))
    ann.send(Server.waits.add(told(post, "09:00", "09:20")))
    (laptop, phone) = (ann.open_tab("/waits"), ann.open_tab("/waits", browser: "phone"))
    laptop.click("Correct Post office, Feb 26, 9:00 AM")
    phone.click("Correct Post office, Feb 26, 9:00 AM")
    laptop.type("Left the line", "09:25")
    phone.type("Left the line", "09:30")
    laptop.click("Save")
    phone.click("Save")
    expect own_waits(ann)[0].minutes == 25

    phone.click("Keep mine")
    phone.click("Save")
    expect own_waits(ann)[0].minutes == 30
  })
}

test "a disabled member's open list is hidden, and their waits still count" with test_tabs {
  play(() => {
    (post, (ann, ann_id)) = (listed("Post office"), invited("ann"))
    ann.send(Server.waits.add(told(post, "09:00", "09:20")))
    tab = ann.open_tab("/waits")
    expect tab.is_visible("20 min")

    signed_in("admin").send(Server.people.set_disabled(ann_id, true))
    expect becomes_true(45s, () => not tab.is_visible("20 min") and tab.is_visible("Sign in"))
    expect anonymous().send(Server.curves.overview())[0].morning.typical == 20
  })
}

test "the form doesn't offer a retired counter" with test_tabs {
  play(() => {
    (_, depot) = (listed("Post office"), listed("Old depot"))
    retire(depot)
    tab = joined("ann").open_tab("/report?counter={depot}")
    expect tab.texts(css("option")) == ["Choose a counter", "Post office"]
    expect tab.value("Counter") == ""
  })
}
