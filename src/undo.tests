import calls { Edit, Seen }
import tasks
import server/saved_state
import server/scenarios { TestClient, anonymous, kill, start, stored_rows }
import ./account { joined, signed_in }
import ./main { play }
import ./counters { Details }
import ./manage { counter_now, listed, retire }
import ./report { Report, told }
import ./timer { started }
import ./wait { Wait }
import ./waits { own_waits }
import ./curves

with scenarios

// Reports a morning's wait of up to 28 minutes, on that day of February.
fn report_wait(member: TestClient, counter_id: Str, minutes: Int, is_served: Bool = true) {
  number = minutes.zero_pad(2)
  report = told(counter_id, "09:00", "09:{number}", date: "2027-02-{number}")
  member.send(Server.waits.add(Report {
    ..report,
    outcome: if is_served { :served } else { :gave_up },
  }))
}

fn offered(member: TestClient) -> Offer? { member.send(Server.undo.offer()) }

// Deletes the member's wait of that length, and returns what they're then offered.
pub fn deleted(member: TestClient, minutes: Int) -> Offer {
  own = own_waits(member).first_where(own => own.minutes == minutes) else panic("no such wait")
  member.send(Server.waits.delete(own.id, Seen.of(own.report)))
  offered(member) else panic("it has just been deleted")
}

fn at(text: Str) -> Moment { time.parse(text) else panic("not a moment") }

fn scene_time() -> Moment { at("2027-03-01T09:00:00Z") + 1ms * scenarios.now() }

fn wait_until(moment: Moment) { scenarios.wait(moment - scene_time()) }

test "a deletion is offered for 10 minutes, through a restart, and is then forgotten" {
  play(() => {
    (post, ann) = (listed("Post office", zone: "Asia/Tokyo"), joined("ann"))
    report_wait(ann, post, 12)
    expect offered(ann) is none

    began = scene_time()
    made = deleted(ann, 12)
    expect "{made.counter_name} {made.date} {made.joined}" == "Post office 2027-02-12 09:00:00"
    expect began <= made.expires - 10m <= scene_time()
    kill()
    start([])
    wait_until(made.expires - 1s)
    expect offered(ann) == made and stored_rows("deletions").size == 1
    scenarios.wait(2s)
    expect offered(ann) is none and stored_rows("deletions").is_empty()
  })
}

test "a second deletion replaces the offer, and gets its own 10 minutes" {
  play(() => {
    (post, ann) = (listed("Post office"), joined("ann"))
    for minutes in [10, 20] { report_wait(ann, post, minutes) }
    _ = deleted(ann, 10)
    scenarios.wait(9m)
    second = deleted(ann, 20)
    scenarios.wait(9m)
    expect offered(ann) == second and second.date.day == 20
  })
}

test "a correction or a discarded timer makes no offer, and leaves one as it is" {
  play(() => {
    (post, ann) = (listed("Post office"), joined("ann"))
    for minutes in [10, 20] { report_wait(ann, post, minutes) }
    earlier: Offer? = if each(true, false) { deleted(ann, 10) } else { none }
    own = copy own_waits(ann)[0]
    gave_up = Report { ..own.report, outcome: :gave_up }
    _ = ann.send(Server.waits.correct(own.id, Edit.of(own.report, gave_up)))
    ann.send(Server.timer.discard(started(ann, post)))
    expect offered(ann) == earlier
  })
}

// ## Undoing

pub fn undo(member: TestClient, made: Offer) {
  member.send(Server.undo.accept(made.wait_id, made.expires))
}

fn lengths(member: TestClient) -> List<Int> { own_waits(member).map(own => own.minutes).sorted() }

fn saved_rows() -> List<scenarios.StoredRow> {
  ["waits", "reporters", "first_saved", "deletions"].flat_map(name => stored_rows(name))
}

pub fn expect_refusal(member: TestClient, made: Offer, message: Str) {
  rows = saved_rows()
  expect undo(member, made) fails e and e.message == message
  expect saved_rows() == rows
}

const too_late = "It's too late to undo that."
const not_latest = "Only your latest deletion can be undone."
const already_back = "That wait is already back in your list."

test "an undo leaves every row as it was before the deletion, even through a crash" {
  play(() => {
    (post, ann) = (listed("Post office"), joined("ann"))
    report_wait(ann, post, 12, is_served: false)
    rows = saved_rows()
    scenarios.wait(1h)
    made = deleted(ann, 12)
    same_call = ann.with_header("idempotency-key", "k1")
    _ = simulate(() => same_call.post_call(Server.undo.accept(made.wait_id, made.expires)))
    undo(same_call, made)
    kill()
    start([])
    expect saved_rows() == rows and rows.size == 3
  })
}

test "an undo is too late from the very moment that the 10 minutes are up" {
  wait = Wait { counter_id: "post", joined: Moment.epoch(), minutes: 5, outcome: :served }
  (deleted_at, expires) = (at("2027-03-01T09:00:00Z"), at("2027-03-01T09:10:00Z"))
  var db = state.with_one_wait(wait, "UTC")
  db.delete_wait(saved_state.fake_tx("ann", deleted_at), "1")

  var late = saved_state.fake_tx("ann", expires)
  var in_time = saved_state.fake_tx("ann", expires - 1ms)
  expect accept(edit db, edit late, "1", expires) fails calls.CallError(e) and e.message == too_late
  expect accept(edit db, edit late, "1", expires + 1h) fails calls.CallError(e)
    and e.message == not_latest
  accept(edit db, edit in_time, "1", expires)
  expect db.own_wait(in_time, "1") == wait
}

test "an undo from two devices at once brings the wait back once" {
  play(() => {
    (post, ann) = (listed("Post office"), joined("ann"))
    report_wait(ann, post, 12)
    made = deleted(ann, 12)
    undoing = Server.undo.accept(made.wait_id, made.expires)
    requests = [ann.new_call(undoing), signed_in("ann").new_call(undoing)]
    replies = simulate(only: [], () => tasks.map_index(2, i => requests[i].send()))
    expect replies.count(reply => reply.status() == 200) == 1
    expect replies.count(reply => reply.contains(already_back)) == 1
    expect lengths(ann) == [12]
    expect anonymous().send(Server.curves.overview())[0].morning.count() == 1
  })
}

test "an offer that's been used can't undo a later deletion of the same wait" {
  play(() => {
    (post, ann) = (listed("Post office"), joined("ann"))
    report_wait(ann, post, 12)
    first = deleted(ann, 12)
    undo(ann, first)
    expect_refusal(ann, first, already_back)
    scenarios.wait(1s)
    second = deleted(ann, 12)
    expect_refusal(ann, first, not_latest)
    undo(ann, second)
    expect lengths(ann) == [12]
  })
}

// ## Where another rule outranks an undo

test "an undo is refused while it would overlap another of the member's waits" {
  play(() => {
    (post, ann) = (listed("Post office"), joined("ann"))
    for minutes in [12, 20] { report_wait(ann, post, minutes) }
    made = deleted(ann, 12)
    other = copy own_waits(ann)[0]
    moved = told(post, "09:11", "09:31", date: "2027-02-12")
    _ = ann.send(Server.waits.correct(other.id, Edit.of(other.report, moved)))
    expect_refusal(ann, made, "You've already reported a wait at this counter during that time.")

    _ = ann.send(Server.waits.correct(other.id, Edit.of(moved, other.report)))
    undo(ann, made)
    expect lengths(ann) == [12, 20]
  })
}

test "an undo is refused while its counter is retired" {
  play(() => {
    (post, ann) = (listed("Post office"), joined("ann"))
    report_wait(ann, post, 12)
    if each(true, false) { retire(post) }
    made = deleted(ann, 12)
    retire(post)
    expect_refusal(ann, made, "That counter has been retired, so it takes no new waits.")

    signed_in("admin").send(Server.manage.set_retired(Seen.of(counter_now(post)), false))
    undo(ann, made)
    expect lengths(ann) == [12]
  })
}

fn set_zone(counter_id: Str, zone: Str) {
  details = counter_now(counter_id).details
  _ = signed_in("admin")
    .send(Server.manage.update(counter_id, Edit.of(details, Details { ..details, zone })))
}

test "an undo is refused while its counter is in another time zone" {
  play(() => {
    (post, ann) = (listed("Post office"), joined("ann"))
    report_wait(ann, post, 12)
    (mine, made) = (own_waits(ann), deleted(ann, 12))
    set_zone(post, "Asia/Tokyo")
    expect offered(ann) == made
    expect_refusal(
      ann,
      made,
      "That counter's time zone has changed, so the wait's times would be wrong.",
    )

    set_zone(post, "UTC")
    undo(ann, made)
    expect own_waits(ann) == mine
  })
}

test "an undo is refused while the server's clock says that the wait hasn't ended" {
  play(() => {
    (post, ann) = (listed("Post office"), joined("ann"))
    ann.send(Server.waits.add(told(post, "08:48", "09:00", date: "2027-03-01")))
    made = deleted(ann, 12)
    scenarios.move_clock(-5m)  // The store hides a step back of up to a minute.
    expect_refusal(ann, made, "The server's clock was set back. Try again shortly.")
    scenarios.wait(5m)
    undo(ann, made)
    expect lengths(ann) == [12]
  })
}
