import calls { Edit, Seen }
import tasks
import test_tabs { BrowserTab, css, open_tab }
import server/saved_state
import server/scenarios { TestClient, anonymous, becomes_true, kill, start, stored_rows }
import ../share/period { Period }
import ../share/samples { each_of }
import ./curves
import ./helpers {
  at, bring_back, counter_now, deleted, edit_counter, expect_undo_refused, invited, joined, listed,
  named, offered, own_waits, report_waits, retire, rows, saved_rows, server_time, sign_in_by_form,
  signed_in, started, told, wait_until,
}
import ./main { play }
import ./manage
import ./report { Report }
import ./timer
import ./wait { Wait }
import ./waits

with scenarios

test "a deletion is offered for 10 minutes, through a restart, and is then forgotten" {
  play(() => {
    (post, ann) = (listed("Post office", zone: "Asia/Tokyo"), joined("ann"))
    report_waits(ann, post, :morning, [12], first_day: 12)
    expect offered(ann) is none

    began = server_time()
    made = deleted(ann, 12)
    expect "{made.counter_name} {made.date} {made.joined}" == "Post office 2027-02-12 09:00:00"
    expect began <= made.expires - 10m <= server_time()
    kill()
    start([])
    wait_until(made.expires - 1s)
    expect offered(ann) == made and stored_rows("deletions").size == 1
    scenarios.wait(2s)
    expect offered(ann) is none and stored_rows("deletions").is_empty()
  })
}

test "a second deletion replaces the offer, and gets its own 10 minutes" {
  play(() => {
    (post, ann) = (listed("Post office"), joined("ann"))
    report_waits(ann, post, :morning, [10, 20])
    _ = deleted(ann, 10)
    scenarios.wait(9m)
    second = deleted(ann, 20)
    scenarios.wait(9m)
    expect offered(ann) == second and second.date.day == 2
  })
}

test "a correction or a discarded timer makes no offer, and leaves one as it is" {
  play(() => {
    (post, ann) = (listed("Post office"), joined("ann"))
    report_waits(ann, post, :morning, [10, 20])
    earlier: Offer? = if each(true, false) { deleted(ann, 10) } else { none }
    own = copy own_waits(ann)[0]
    gave_up = Report { ..own.report, outcome: :gave_up }
    _ = ann.send(Server.waits.correct(own.id, Edit.of(own.report, gave_up)))
    ann.send(Server.timer.discard(started(ann, post)))
    expect offered(ann) == earlier
  })
}

// ## Undoing

fn lengths(member: TestClient) -> List<Int> { own_waits(member).map(own => own.minutes).sorted() }

const too_late = "It's too late to undo that."
const not_latest = "Only your latest deletion can be undone."
const already_back = "That wait is already back in your list."
const retired = "That counter has been retired, so it takes no new waits."
const zone_has_changed = "That counter's time zone has changed, so the wait's times would be wrong."

test "an undo leaves every row as it was before the deletion, even through a crash" {
  play(() => {
    (post, ann) = (listed("Post office"), joined("ann"))
    report_waits(ann, post, :morning, [], gave_up: [12])
    earlier = saved_rows()
    scenarios.wait(1h)
    made = deleted(ann, 12)
    same_call = ann.with_header("idempotency-key", "k1")
    _ = simulate(() => same_call.post_call(Server.undo.accept(made.wait_id, made.expires)))
    bring_back(same_call, made)
    kill()
    start([])
    expect saved_rows() == earlier and earlier.size == 3
  })
}

test "an undo is too late from the very moment that the 10 minutes are up" {
  wait = Wait { counter_id: "post", joined: Moment.epoch(), minutes: 5, outcome: :served }
  (deleted_at, expires) = (at("2027-03-01T09:00:00Z"), at("2027-03-01T09:10:00Z"))
  var db = state.with_one_wait(wait, "UTC")
  db.delete_wait(saved_state.fake_tx("ann", deleted_at), "1")

  var late = saved_state.fake_tx("ann", expires)
  var in_time = saved_state.fake_tx("ann", expires - 1ms)
  expect accept(edit db, edit late, "1", expires) fails calls.CallError(e) and e.message == too_late
  expect accept(edit db, edit late, "1", expires + 1h) fails calls.CallError(e)
    and e.message == not_latest
  accept(edit db, edit in_time, "1", expires)
  expect db.own_wait(in_time, "1") == wait
}

test "an undo from two devices at once brings the wait back once" {
  play(() => {
    (post, ann) = (listed("Post office"), joined("ann"))
    report_waits(ann, post, :morning, [12])
    made = deleted(ann, 12)
    undoing = Server.undo.accept(made.wait_id, made.expires)
    requests = [ann.new_call(undoing), signed_in("ann").new_call(undoing)]
    replies = simulate(only: [], () => tasks.map_index(2, i => requests[i].send()))
    expect replies.count(reply => reply.status() == 200) == 1
    expect replies.count(reply => reply.contains(already_back)) == 1
    expect lengths(ann) == [12]
    expect anonymous().send(Server.curves.overview())[0].morning.count() == 1
  })
}

test "an offer that's been used can't undo a later deletion of the same wait" {
  play(() => {
    (post, ann) = (listed("Post office"), joined("ann"))
    report_waits(ann, post, :morning, [12])
    first = deleted(ann, 12)
    bring_back(ann, first)
    expect_undo_refused(ann, first, already_back)
    scenarios.wait(1s)
    second = deleted(ann, 12)
    expect_undo_refused(ann, first, not_latest)
    bring_back(ann, second)
    expect lengths(ann) == [12]
  })
}

// New York's clocks go back at 06:00 UTC. Read afresh, 01:50 to 02:10 would be 80 minutes.
test "a wait from the repeated hour comes back as it was, even when it's too old to report" {
  set_time_limit(2m)
  play(() => {
    (post, _) = (listed("Post office", zone: "America/New_York"), joined("ann"))
    wait_until(at("2027-11-07T06:50:00Z"))
    timing = started(signed_in("ann"), post)
    scenarios.wait(20m)
    expect signed_in("ann").send(Server.timer.finish(timing, :served)) == 20

    for (days, counts) in [(0, [1, 1, 1]), (400, [1, 0, 0])] {
      scenarios.wait(24h * days)
      (ann, earlier) = (signed_in("ann"), saved_rows())
      bring_back(ann, deleted(ann, 20))
      expect lengths(ann) == [20] and saved_rows() == earlier
      expect own_waits(ann)[0].report == told(post, "01:50", "02:10", date: "2027-11-07")
      expect Period.all.map(period => ann.send(Server.curves.one(post, period)).morning.count())
        == counts
    }
  })
}

test "nobody else is offered a member's deletion, or can undo it" with test_tabs {
  play(() => {
    (post, ann, bo) = (listed("Post office"), joined("ann"), joined("bo"))
    report_waits(ann, post, :morning, [12], first_day: 12)
    report_waits(bo, post, :morning, [20], first_day: 2)
    anns = deleted(ann, 12)
    for other in [copy bo, invited("cy", :coordinator).0, signed_in("admin")] {
      expect offered(other) is none and offers(other.open_tab("/waits")).is_empty()
      expect_undo_refused(other, anns, not_latest)
    }

    expect offered(anonymous()) fails e and e.kind is :signed_out
    expect bring_back(anonymous(), anns) fails e and e.kind is :signed_out

    bos = deleted(bo, 20)
    expect_undo_refused(bo, anns, not_latest)
    expect_undo_refused(ann, bos, not_latest)
    for (member, day, minutes) in [(ann, 12, 12), (bo, 2, 20)] {
      tab = member.open_tab("/waits")
      expect offers(tab) == offer_for(day)
      tab.click("Undo")
      expect lengths(member) == [minutes]
    }
  })
}

// ## Where another rule outranks an undo

test "an undo is refused while it would overlap another of the member's waits" {
  play(() => {
    (post, ann) = (listed("Post office"), joined("ann"))
    report_waits(ann, post, :morning, [12, 20])
    made = deleted(ann, 12)
    other = copy own_waits(ann)[0]
    moved = told(post, "09:11", "09:31", date: "2027-02-01")
    _ = ann.send(Server.waits.correct(other.id, Edit.of(other.report, moved)))
    expect_undo_refused(
      ann,
      made,
      "You've already reported a wait at this counter during that time.",
    )

    _ = ann.send(Server.waits.correct(other.id, Edit.of(moved, other.report)))
    bring_back(ann, made)
    expect lengths(ann) == [12, 20]
  })
}

test "an undo is refused while its counter is retired" {
  play(() => {
    (post, ann) = (listed("Post office"), joined("ann"))
    report_waits(ann, post, :morning, [12])
    if each(true, false) { retire(post) }
    made = deleted(ann, 12)
    retire(post)
    expect_undo_refused(ann, made, retired)

    signed_in("admin").send(Server.manage.set_retired(Seen.of(counter_now(post)), false))
    bring_back(ann, made)
    expect lengths(ann) == [12]
  })
}

test "an undo is refused while its counter is in another time zone" {
  play(() => {
    (post, ann) = (listed("Post office"), joined("ann"))
    report_waits(ann, post, :morning, [12])
    (mine, made) = (own_waits(ann), deleted(ann, 12))
    edit_counter(post, named("Post office", "Asia/Tokyo"))
    expect offered(ann) == made
    expect_undo_refused(ann, made, zone_has_changed)

    edit_counter(post, named("Post office", "UTC"))
    bring_back(ann, made)
    expect own_waits(ann) == mine
  })
}

test "an undo is refused while the server's clock says that the wait hasn't ended" {
  play(() => {
    (post, ann) = (listed("Post office"), joined("ann"))
    ann.send(Server.waits.add(told(post, "08:48", "09:00", date: "2027-03-01")))
    made = deleted(ann, 12)
    scenarios.move_clock(-5m)  // The store hides a step back of up to a minute.
    expect_undo_refused(ann, made, "The server's clock was set back. Try again shortly.")
    scenarios.wait(5m)
    bring_back(ann, made)
    expect lengths(ann) == [12]
  })
}

test "where several rules refuse an undo, the reason is the counter's before the clock's" {
  play(() => {
    (post, ann) = (listed("Post office"), joined("ann"))
    ann.send(Server.waits.add(told(post, "08:48", "09:00", date: "2027-03-01")))
    made = deleted(ann, 12)
    scenarios.move_clock(-5m)
    edit_counter(post, named("Post office", "Asia/Tokyo"))
    expect_undo_refused(ann, made, zone_has_changed)
    retire(post)
    expect_undo_refused(ann, made, retired)
  })
}

// ## Through the page

fn offers(tab: BrowserTab) -> List<Text> { tab.texts(css(".offer p")) }

fn offer_for(day: Int) -> List<Text> {
  ["Deleted your wait at Post office on Feb {day}, 2027, 9:00 AM."]
}

fn delete_on(tab: BrowserTab, day: Int) {
  tab.click("Delete Post office, Feb {day}, 9:00 AM")
  tab.click("Delete")
}

fn morning(tab: BrowserTab) -> List<Text> {
  tab.texts(css(".summary.morning :is(.headline, .likely, .basis)"))
}

test "a deletion leaves a visitor's open screen, and an undo brings it back" with test_tabs {
  play(() => {
    (post, ann) = (listed("Post office"), joined("ann"))
    report_waits(ann, post, :morning, [5, 10, 15, 20], gave_up: [12], first_day: 8)
    (visitor, tab) =
      (open_tab(if each(true, false) { "/" } else { "/counters/{post}" }), ann.open_tab("/waits"))
    (picture, list) = (visitor.screen(), rows(tab, 5))
    expect morning(visitor) == ["15 min", "Likely 5 min or more", "4 served, 1 gave up"]
    expect offers(tab).is_empty()

    delete_on(tab, 12)
    expect offers(tab) == offer_for(12) and rows(tab, 5).size == 4
    expect becomes_true(5s, () => morning(visitor) == ["10 min", "4 served, 0 gave up"])

    tab.click("Undo")
    expect offers(tab).is_empty() and rows(tab, 5) == list
    expect becomes_true(5s, () => visitor.screen() == picture)
  })
}

test "an open offer follows its counter's new name, and still works" with test_tabs {
  play(() => {
    (post, ann) = (listed("Post ofice"), joined("ann"))
    ann.send(Server.waits.add(told(post, "09:00", "09:20")))
    (_, tab) = (deleted(ann, 20), ann.open_tab("/waits"))
    expect offers(tab) == ["Deleted your wait at Post ofice on Feb 26, 2027, 9:00 AM."]
    edit_counter(post, named("Post office"))
    expect becomes_true(5s, () => offers(tab) == offer_for(26))
    tab.click("Undo")
    expect rows(tab, 5) == ["Post office | Feb 26, 2027 | 9:00 AM to 9:20 AM | 20 min | Served"]
  })
}

test "after a restart another device can undo, and the wait is like any other" with test_tabs {
  play(() => {
    (post, ann) = (listed("Post office"), joined("ann"))
    report_waits(ann, post, :morning, [12], first_day: 12)
    _ = deleted(ann, 12)
    kill()
    start([])
    wait_until(at("2027-03-01T09:09:50Z"))
    phone = open_tab("/waits", browser: "phone")
    sign_in_by_form(phone, "ann", "a-password")
    phone.reload()
    expect offers(phone) == offer_for(12) and phone.is_visible("You haven't reported a wait yet.")
    phone.click("Undo")
    expect rows(phone, 5) == ["Post office | Feb 12, 2027 | 9:00 AM to 9:12 AM | 12 min | Served"]

    phone.click("Correct Post office, Feb 12, 9:00 AM")
    phone.type("Left the line", "09:15")
    phone.click("Save")
    delete_on(phone, 12)
    scenarios.wait(1m)
    phone.click("Undo")
    expect rows(phone, 5) == ["Post office | Feb 12, 2027 | 9:00 AM to 9:15 AM | 15 min | Served"]
  })
}

test "the offer leaves an open screen after 10 minutes, and a late undo is told so" with test_tabs {
  play(() => {
    (post, ann) = (listed("Post office"), joined("ann"))
    report_waits(ann, post, :morning, [12], first_day: 12)
    (tab, phone) = (ann.open_tab("/waits"), ann.open_tab("/waits", browser: "phone"))
    made = deleted(ann, 12)
    wait_until(made.expires - 1s)
    expect offers(tab) == offer_for(12)
    phone.set_network(:late_request(1500ms), only: "undo/accept")
    phone.click("Undo")

    wait_until(at("2027-03-01T09:10:05Z"))
    expect offers(tab).is_empty() and offers(phone).is_empty() and phone.is_visible(too_late)
    expect_undo_refused(ann, made, too_late)
    expect lengths(ann).is_empty()
  })
}

test "only the latest deletion is offered, and an earlier offer brings back nothing"
    with test_tabs {
  play(() => {
    (post, ann) = (listed("Post office"), joined("ann"))
    report_waits(ann, post, :morning, [10, 20, 30])
    (tab, phone) = (ann.open_tab("/waits"), ann.open_tab("/waits", browser: "phone"))
    delete_on(tab, 1)
    expect becomes_true(5s, () => offers(phone) == offer_for(1))
    phone.set_network(:late_request(2s), only: "undo/accept")
    phone.click("Undo")
    delete_on(tab, 3)
    expect becomes_true(5s, () => phone.is_visible(not_latest))
    expect offers(tab) == offer_for(3) and lengths(ann) == [20]

    tab.click("Undo")
    expect becomes_true(5s, () => offers(phone).is_empty())
    expect offers(tab).is_empty() and lengths(ann) == [20, 30]
  })
}

test "a correction that a deletion closed doesn't reopen when the wait comes back" with test_tabs {
  play(() => {
    (post, ann) = (listed("Post office"), joined("ann"))
    report_waits(ann, post, :morning, [12], first_day: 12)
    tab = ann.open_tab("/waits")
    tab.click("Correct Post office, Feb 12, 9:00 AM")
    _ = deleted(ann, 12)
    expect becomes_true(5s, () => offers(tab) == offer_for(12))
    tab.click("Undo")
    expect rows(tab, 5).size == 1 and not tab.is_visible("Correct your wait")
  })
}

test "an undo happens once, whatever the network does" with test_tabs {
  play(() => {
    (post, ann) = (listed("Post office"), joined("ann"))
    report_waits(ann, post, :morning, [12])
    (_, tab) = (deleted(ann, 12), ann.open_tab("/waits"))
    tab.set_network(each(:lost_request(1), :lost_reply(1), :repeat(5s)))
    tab.click("Undo")
    scenarios.wait(45s)
    expect lengths(ann) == [12] and offers(tab).is_empty() and not tab.is_visible(already_back)
  })
}

test "at 320 pixels the offer shows whole, even from the end of a long list" with test_tabs {
  play(() => {
    name = each(Text("Post office"), "W".repeat(60))
    (post, ann) = (listed(name), joined("ann"))
    report_waits(ann, post, :morning, each_of(21, 28))
    tab = ann.open_tab("/waits")
    tab.resize(320, 640)
    tab.click("Delete {name}, Feb 1, 9:00 AM")
    tab.click("Delete")
    expect not tab.overflows_horizontally(css("html, .offer .card, .offer p, .offer button"))

    (bar, box) = (tab.bounding_box(css(".shell > header")), tab.bounding_box(css(".offer")))
    expect bar.y + bar.height <= box.y and box.y + box.height <= 320.0
    tab.click("Undo")
    expect lengths(ann).size == 8
  })
}
