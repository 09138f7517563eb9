import tasks
import test_tabs { BrowserTab, css, open_tab }
import server/scenarios { TestClient, anonymous, becomes_true, kill, wait }
import ../share/samples { many }
import ./counters
import ./curves
import ./earlier_releases { before_invitation_senders, play_after_upgrade }
import ./helpers {
  at, edit_counter, january_1, joined, listed, named, own_waits, report_waits, retire, rows,
  signed_in, started, told, wait_until,
}
import ./main { play }
import ./waits

with scenarios

test "a member times a wait, and it's saved as it ended" with test_tabs {
  play(() => {
    (button, outcome, notice) = each(
      ("It's my turn", Outcome.served, "Counted as a wait of 3 min."),
      ("I'm giving up", Outcome.gave_up, "Counted as a wait of at least 3 min."),
    )
    (post, ann) = (listed("Post office", zone: "Asia/Tokyo"), joined("ann"))
    tab = ann.open_tab("/counters/{post}")
    tab.click("I'm in line now")
    wait(190s)
    expect tab.texts(css(".elapsed")) == ["3 min"] and not tab.is_visible("I'm in line now")
    expect tab.is_visible("In line at Post office since 6:00 PM")
    expect tab.count(css(".basis")) == 0

    tab.click(button)
    expect tab.is_visible(notice) and tab.count(css(".elapsed")) == 0
    expect tab.count(css(".afternoon .basis")) == 1
    expect own_waits(ann)[0].report
      == told(post, "18:00", "18:03", outcome: outcome, date: "2027-03-01")
  })
}

test "a timer that's discarded leaves no wait, and a visitor can't start one" with test_tabs {
  play(() => {
    (post, ann) = (listed("Post office"), joined("ann"))
    expect not open_tab("/counters/{post}").is_visible("I'm in line now")
    expect started(anonymous(), post) fails e and e.kind is :signed_out

    (_, tab) = (started(ann, post), ann.open_tab("/waits"))
    tab.click("Discard")
    tab.click("Discard it")
    expect tab.count(css(".elapsed")) == 0 and own_waits(ann).is_empty()
  })
}

test "a timer lasts through a restart, and two devices can't both finish it" {
  play(() => {
    (post, ann) = (listed("Post office"), joined("ann"))
    seen = started(ann, post)
    kill()
    scenarios.start([])
    wait(20m)
    replies = tasks.map_index(2, i => ann.post_call(Server.timer.finish(seen, Outcome.all[i])))
    expect replies.count(reply => reply.contains("already been stopped")) == 1
    expect own_waits(ann).map(own => own.minutes) == [20]
  })
}

test "a timer lasts through an upgrade" {
  play_after_upgrade(before_invitation_senders, () => {
    ann = signed_in("ann")
    running = ann.send(Server.timer.current()) else panic("it was left running")

    // A scene numbers its calls from the start, and the saved files remember Ann's first few.
    fresh_call = ann.with_header("idempotency-key", "the-first-call-after-the-upgrade")
    expect fresh_call.send(Server.timer.finish(Seen.of(running), :served)) == 10
  })
}

test "a wait that's timed and reported at once is counted once" {
  play(() => {
    (post, ann) = (listed("Post office"), joined("ann"))
    (seen, report) = (started(ann, post), told(post, "09:05", "09:15", date: "2027-03-01"))
    wait(20m)
    finisher = each(0, 1)
    replies = tasks.map_index(2, i => {
      if i == finisher {
        ann.post_call(Server.timer.finish(seen, :served))
      } else {
        ann.post_call(Server.waits.add(report))
      }
    })

    expect replies.count(reply => reply.contains("already reported a wait")) == 1
    expect own_waits(ann).size == 1
  })
}

test "a screen that's out of date can't replace or stop a newer timer" {
  play(() => {
    (post, ann) = (listed("Post office"), joined("ann"))
    first = started(ann, post)
    ann.send(Server.timer.discard(first))
    wait(5m)
    _ = started(ann, post)
    expect started(ann, post) fails e
      and e.message == "You're already timing a wait at Post office."
    expect ann.send(Server.timer.finish(first, :served)) fails e and e.code == "changed_elsewhere"
    expect ann.send(Server.timer.discard(first)) fails e and e.code == "changed_elsewhere"
  })
}

test "a press on a screen that shows an older timer leaves the newer one running" with test_tabs {
  play(() => {
    (post, bank, ann) = (listed("Post office"), listed("Bank"), joined("ann"))
    (first, tab) = (started(ann, post), ann.open_tab("/waits"))
    (pause, counter_id) = each((5m, copy post), (0m, copy bank))
    tab.set_network(:offline)
    ann.send(Server.timer.discard(first))
    wait(pause)
    newer = started(ann, counter_id)

    button = each("It's my turn", "Discard")
    tab.click(button)
    if button == "Discard" { tab.click("Discard it") }
    tab.set_network(:ok)
    wait(20s)
    expect ann.send(Server.timer.current()) == newer.value and own_waits(ann).is_empty()
  })
}

test "a timer that was forgotten, or whose counter is retired, can only be discarded" {
  play(() => {
    (post, ann) = (listed("Post office"), joined("ann"))
    seen = started(ann, post)
    retire(post)
    expect ann.send(Server.timer.finish(seen, :served)) fails e and e.message.contains("retired")
    wait(12h)
    expect ann.send(Server.timer.finish(seen, :served)) fails e and e.message.contains("12 hours")
    ann.send(Server.timer.discard(seen))
    expect started(ann, post) fails e and e.message.contains("retired")
  })
}

test "a timer can be finished in the last minute of its 12 hours" with test_tabs {
  play(() => {
    (post, ann) = (listed("Post office"), joined("ann"))
    _ = started(ann, post)
    wait_until(at("2027-03-01T20:59:30Z"))
    tab = ann.open_tab("/waits")
    tab.click("I'm giving up")
    expect tab.is_visible("Counted as a wait of at least 719 min.")
    expect rows(tab, 3) == ["Post office | Mar 1, 2027 | 9:00 AM to 8:59 PM"]
  })
}

test "a timer that has run for 12 hours saves nothing, and stays" with test_tabs {
  play(() => {
    (post, ann) = (listed("Post office"), joined("ann"))
    seen = started(ann, post)
    wait_until(at("2027-03-01T21:00:10Z"))
    tab = ann.open_tab("/waits")
    tab.click("I'm giving up")
    expect tab.is_visible("This timer has run for 12 hours. Discard it, and report the wait.")
    expect own_waits(ann).is_empty() and ann.send(Server.timer.current()) == seen.value
  })
}

test "a timer can't be finished while the server's clock is before its start" with test_tabs {
  play(() => {
    (post, ann) = (listed("Post office"), joined("ann"))
    (seen, tab) = (started(ann, post), ann.open_tab("/waits"))
    scenarios.move_clock(-5m)
    tab.click("It's my turn")
    expect tab.is_visible("The server's clock was set back. Try again shortly.")
    expect own_waits(ann).is_empty() and ann.send(Server.timer.current()) == seen.value

    wait_until(at("2027-03-01T09:03:10Z"))
    tab.click("It's my turn")
    expect own_waits(ann).map(own => own.minutes) == [3]
  })
}

// ## A counter that's edited while someone is in its line

test "the first press works after the counter is renamed, whichever name shows" with test_tabs {
  play(() => {
    (button, saved) = each(
      ("It's my turn", some((21, Outcome.served))),
      ("I'm giving up", some((21, Outcome.gave_up))),
      ("Discard", none),
    )
    (post, ann, shown) = (listed("Post ofice"), joined("ann"), each("Post office", "Post ofice"))
    tab = ann.open_tab("/counters/{post}")
    wait(10s)
    tab.click("I'm in line now")
    if shown == "Post ofice" { tab.set_network(:offline) }
    wait(50s)
    edit_counter(post, named("Post office"))
    wait(20m + 30s)
    expect tab.is_visible("In line at {shown} since 9:00 AM")

    tab.click(button)
    if button == "Discard" { tab.click("Discard it") }
    tab.set_network(:ok)
    expect becomes_true(20s, () => tab.count(css(".elapsed")) == 0)
    waits = own_waits(ann).map(own => (own.minutes, own.report.outcome))
    expect waits.size <= 1 and waits.first() == saved
  })
}

// The page has a check of its own, which the claims don't cover.
test "no edit to a counter stops its timer's buttons, even while Discard is asking" with test_tabs {
  play(() => {
    (post, ann, was) = (listed("Post office"), joined("ann"), named("Post office"))
    (_, tab) = (started(ann, post), ann.open_tab("/waits"))
    is_discarding = each(false, true)
    if is_discarding { tab.click("Discard") }
    edit_counter(
      post,
      each(
        counters.Details { ..was, name: "Mail" },
        counters.Details { ..was, address: "1 Main Street" },
        counters.Details { ..was, hours: "9 to 5" },
        counters.Details { ..was, zone: "Asia/Tokyo" },
      ),
    )

    wait(5m)
    tab.click(if is_discarding { "Discard it" } else { "It's my turn" })
    expect ann.send(Server.timer.current()) is none
    expect own_waits(ann).map(own => own.minutes) == if is_discarding { [] } else { [5] }
  })
}

// ## How much longer

// Its mornings are too old for the 30-day view, and everyone gave up in its afternoons.
fn new_york_counter() -> Text {
  (post, admin) = (listed("Post office", zone: "America/New_York"), signed_in("admin"))
  report_waits(admin, post, :morning, many(3, 5) + many(3, 20) + many(3, 40), first_day: january_1)
  report_waits(admin, post, :afternoon, [], gave_up: many(9, 30))
  post
}

// A scene starts just after 04:00 in New York. This is 10 seconds into a later minute there.
fn in_new_york(time_of_day: Str) -> Moment { at("2027-03-01T{time_of_day}:10-05:00") }

fn timer_shows(tab: BrowserTab) -> List<Text> { tab.texts(css(".elapsed, .remaining")) }

test "a timer says how much longer, by the all-time curve for when the member joined"
    with test_tabs {
  play(() => {
    (post, ann) = (new_york_counter(), joined("ann"))
    wait_until(in_new_york("11:55"))
    tab = ann.open_tab("/counters/{post}")
    tab.click("30 days")
    tab.click("I'm in line now")
    for (minute, elapsed, line) in [
      ("11:55", "0 min", "Typically 20 min more"),
      ("12:00", "5 min", "Typically 15 min more"),
      ("12:01", "6 min", "Typically 14 min more"),
      ("12:05", "10 min", "Typically 10 min more"),
      ("12:15", "20 min", "Any minute now"),
      ("12:16", "21 min", "Too few have waited this long to say"),
    ] {
      if minute != "11:55" { wait_until(in_new_york(minute)) }
      expect timer_shows(tab) == [elapsed, line]
    }

    report_waits(signed_in("admin"), post, :morning, [40, 40])
    expect becomes_true(5s, () => timer_shows(tab) == ["21 min", "Typically 19 min more"])
    for screen in ["Counters", "My waits", "How it works"] {
      tab.click(screen)
      expect timer_shows(tab) == ["21 min", "Typically 19 min more"]
    }
  })
}

test "a timer says when too many gave up, and changes nothing for a visitor" with test_tabs {
  play(() => {
    (post, bo) = (new_york_counter(), joined("bo"))
    wait_until(in_new_york("12:00"))
    visitor = open_tab("/counters/{post}", browser: "visitor")
    (screen, figures) = (visitor.screen(), anonymous().send(Server.curves.overview()))
    (_, tab) = (started(bo, post), bo.open_tab("/"))
    expect timer_shows(tab) == ["0 min", "Too many gave up to say"]
    wait_until(in_new_york("12:30"))
    expect timer_shows(tab) == ["30 min", "Too many gave up to say"]
    wait_until(in_new_york("12:31"))
    expect timer_shows(tab) == ["31 min", "Too few have waited this long to say"]

    expect visitor.screen() == screen and anonymous().send(Server.curves.overview()) == figures
    visitor.reload()
    expect visitor.screen() == screen
  })
}

// At the start of a scene it's morning in UTC, and evening in Tokyo.
test "the line follows a timer that another device replaces in the same minute" with test_tabs {
  play(() => {
    (post, bank, ann) = (listed("Post office"), listed("Bank", zone: "Asia/Tokyo"), joined("ann"))
    report_waits(signed_in("admin"), post, :morning, many(5, 10))
    report_waits(signed_in("admin"), bank, :afternoon, many(5, 25))
    (first, tab) = (started(ann, post), ann.open_tab("/waits"))
    expect timer_shows(tab) == ["0 min", "Typically 10 min more"]

    ann.send(Server.timer.discard(first))
    expect started(ann, bank).value.joined == first.value.joined
    expect becomes_true(5s, () => timer_shows(tab) == ["0 min", "Typically 25 min more"])
  })
}
