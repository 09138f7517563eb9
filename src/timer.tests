import tasks
import test_tabs { css, open_tab }
import server/scenarios { TestClient, anonymous, kill, wait }
import ./account { joined }
import ./main { play }
import ./manage { listed, retire }
import ./report { told }
import ./waits { own_waits }

with scenarios

pub fn started(member: TestClient, counter_id: Str) -> Seen<Running> {
  member.send(Server.timer.start(counter_id))
  Seen.of(member.send(Server.timer.current()) else panic("it has just been started"))
}

test "a member times a wait, and it's saved as it ended" with test_tabs {
  play(() => {
    (button, outcome, notice) = each(
      ("It's my turn", Outcome.served, "Counted as a wait of 3 min."),
      ("I'm giving up", Outcome.gave_up, "Counted as a wait of at least 3 min."),
    )
    (post, ann) = (listed("Post office", zone: "Asia/Tokyo"), joined("ann"))
    tab = ann.open_tab("/counters/{post}")
    tab.click("I'm in line now")
    wait(190s)
    expect tab.texts(css(".elapsed")) == ["3 min"] and not tab.is_visible("I'm in line now")
    expect tab.is_visible("In line at Post office since 6:00 PM")
    expect tab.count(css(".basis")) == 0

    tab.click(button)
    expect tab.is_visible(notice) and tab.count(css(".elapsed")) == 0
    expect tab.count(css(".afternoon .basis")) == 1
    expect own_waits(ann)[0].report
      == told(post, "18:00", "18:03", outcome: outcome, date: "2027-03-01")
  })
}

test "a timer that's discarded leaves no wait, and a visitor can't start one" with test_tabs {
  play(() => {
    (post, ann) = (listed("Post office"), joined("ann"))
    expect not open_tab("/counters/{post}").is_visible("I'm in line now")
    expect started(anonymous(), post) fails e and e.kind is :signed_out

    (_, tab) = (started(ann, post), ann.open_tab("/waits"))
    tab.click("Discard")
    tab.click("Discard it")
    expect tab.count(css(".elapsed")) == 0 and own_waits(ann).is_empty()
  })
}

test "a timer lasts through a restart, and two devices can't both finish it" {
  play(() => {
    (post, ann) = (listed("Post office"), joined("ann"))
    seen = started(ann, post)
    kill()
    scenarios.start([])
    wait(20m)
    replies = tasks.map_index(2, i => ann.post_call(Server.timer.finish(seen, Outcome.all[i])))
    expect replies.count(reply => reply.contains("already been stopped")) == 1
    expect own_waits(ann).map(own => own.minutes) == [20]
  })
}

test "a wait that's timed and reported at once is counted once" {
  play(() => {
    (post, ann) = (listed("Post office"), joined("ann"))
    (seen, report) = (started(ann, post), told(post, "09:05", "09:15", date: "2027-03-01"))
    wait(20m)
    finisher = each(0, 1)
    replies = tasks.map_index(2, i => {
      if i == finisher {
        ann.post_call(Server.timer.finish(seen, :served))
      } else {
        ann.post_call(Server.waits.add(report))
      }
    })

    expect replies.count(reply => reply.contains("already reported a wait")) == 1
    expect own_waits(ann).size == 1
  })
}

test "a screen that's out of date can't replace or stop a newer timer" {
  play(() => {
    (post, ann) = (listed("Post office"), joined("ann"))
    first = started(ann, post)
    ann.send(Server.timer.discard(first))
    wait(5m)
    _ = started(ann, post)
    expect started(ann, post) fails e
      and e.message == "You're already timing a wait at Post office."
    expect ann.send(Server.timer.finish(first, :served)) fails e and e.code == "changed_elsewhere"
    expect ann.send(Server.timer.discard(first)) fails e and e.code == "changed_elsewhere"
  })
}

test "a timer that was forgotten, or whose counter is retired, can only be discarded" {
  play(() => {
    (post, ann) = (listed("Post office"), joined("ann"))
    seen = started(ann, post)
    retire(post)
    expect ann.send(Server.timer.finish(seen, :served)) fails e and e.message.contains("retired")
    wait(12h)
    expect ann.send(Server.timer.finish(seen, :served)) fails e and e.message.contains("12 hours")
    ann.send(Server.timer.discard(seen))
    expect started(ann, post) fails e and e.message.contains("retired")
  })
}
