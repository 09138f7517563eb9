// What a visitor can and can't learn by watching the curves, as NOTES.md lists it.
import calls { Seen }
import test_tabs { BrowserTab, open_tab }
import server/scenarios { anonymous, wait }
import ./helpers { joined, listed, own_waits, started, told }
import ./main { play }
import ./timer
import ./waits

with scenarios

// Returns the counter's curves for every period, as they're sent.
fn look_at(counter_id: Str) -> List<Text> {
  Period.all.map(period => anonymous().post_call(Server.curves.one(counter_id, period)).body)
}

fn afternoon_counts(counter_id: Str) -> List<Int> {
  Period.all.map(
    period => anonymous().send(Server.curves.one(counter_id, period)).afternoon.count()
  )
}

fn exports() -> List<Text> {
  scenarios.served_routes()
    .filter_map(((_, path)) => path.strip_prefix("/_calls/").map(name => Text(name)))
}

// Before you add a query to this list, give it a proof in disclosure.stet.
test "a visitor can call only the queries that have a proof, and the ways to get an account" {
  play(() => {
    open = exports()
      .filter(name => name.has('/') and anonymous().post("/_calls/{name}", "\{}").status() != 401)
    expect open.sorted() == [
      "account/join", "account/me", "account/sign_in", "counters/list", "curves/one",
      "curves/overview", "reset/send_link", "reset/set_password",
    ]
  })
}

// The claims in main.stet keep every other file's exports from asking for a curve. They can't tell
// those in curves.stet apart, and a third there could pass `one` a moment that its caller chose. A
// member could then find each wait's date, by seeing when it leaves the last 30 days.
test "curves.stet exports only the two queries that are proved to hide dates" {
  play(() => {
    expect exports().filter(name => name.starts_with("curves/")).sorted()
      == ["curves/one", "curves/overview"]
  })
}

// A scene starts just after 18:00 on March 1 in Tokyo, so these are each period's first day.
test "a wait leaves a period at the counter's midnight, which tells its day but not its time" {
  play(() => {
    (post, ann) = (listed("Post office", zone: "Asia/Tokyo"), joined("ann"))
    for date in ["2026-12-02", "2027-01-31"] {
      for at in ["12:00", "18:30", "21:00", "23:59"] {
        ann.send(Server.waits.add(told(post, at, at, date: date)))
      }
    }

    at_first = look_at(post)
    wait(5h + 58m)
    expect look_at(post) == at_first and afternoon_counts(post) == [8, 8, 4]
    wait(2m)
    expect afternoon_counts(post) == [8, 4, 0]
  })
}

test "a timer doesn't show while it runs or when it's discarded, but does as soon as it's finished" {
  play(() => {
    (post, ann, bo) = (listed("Post office", zone: "Asia/Tokyo"), joined("ann"), joined("bo"))
    at_first = look_at(post)
    (anns, bos) = (started(ann, post), started(bo, post))
    wait(7m)
    expect look_at(post) == at_first
    bo.send(Server.timer.discard(bos))
    expect look_at(post) == at_first
    expect ann.send(Server.timer.finish(anns, :gave_up)) == 7
    expect afternoon_counts(post) == [1, 1, 1]
  })
}

// Returns all that an open screen is sent during a step, and in the next three seconds.
fn overheard(tab: BrowserTab, step: fn()) -> Text {
  earlier = tab.received_text().size
  step()
  wait(3s)
  Text(tab.received_text()[earlier..])
}

test "an open screen hears nothing of a timer, and the same of a wait whoever reports it"
    with test_tabs {
  play(() => {
    (post, ann, bo) = (listed("Post office"), joined("ann"), joined("bo"))
    tab = open_tab(if each(true, false) { "/" } else { "/counters/{post}" })
    wait(1s)
    expect overheard(tab, () => { _ = started(ann, post) }) == ""

    anns = told(post, "09:00", "09:20")
    bos = told(post, "10:15", "10:35", date: "2027-02-25")
    of_anns = overheard(tab, () => ann.send(Server.waits.add(anns)))
    expect of_anns.contains(`"typical":20`)
    ann.send(Server.waits.delete(own_waits(ann)[0].id, Seen.of(anns)))
    wait(3s)
    expect overheard(tab, () => bo.send(Server.waits.add(bos))) == of_anns
  })
}
