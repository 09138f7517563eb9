import calls { Edit, Seen }
import server/scenarios { TestClient, kill, start, stored_rows }
import ./account { joined }
import ./main { play }
import ./manage { listed }
import ./report { Report, told }
import ./timer { started }
import ./waits { own_waits }

with scenarios

// Reports a morning's wait of up to 28 minutes, on that day of February.
fn report_wait(member: TestClient, counter_id: Str, minutes: Int, is_served: Bool = true) {
  number = minutes.zero_pad(2)
  report = told(counter_id, "09:00", "09:{number}", date: "2027-02-{number}")
  member.send(Server.waits.add(Report {
    ..report,
    outcome: if is_served { :served } else { :gave_up },
  }))
}

fn offered(member: TestClient) -> Offer? { member.send(Server.undo.offer()) }

// Deletes the member's wait of that length, and returns what they're then offered.
pub fn deleted(member: TestClient, minutes: Int) -> Offer {
  own = own_waits(member).first_where(own => own.minutes == minutes) else panic("no such wait")
  member.send(Server.waits.delete(own.id, Seen.of(own.report)))
  offered(member) else panic("it has just been deleted")
}

fn at(text: Str) -> Moment { time.parse(text) else panic("not a moment") }

fn scene_time() -> Moment { at("2027-03-01T09:00:00Z") + 1ms * scenarios.now() }

fn wait_until(moment: Moment) { scenarios.wait(moment - scene_time()) }

test "a deletion is offered for 10 minutes, through a restart, and is then forgotten" {
  play(() => {
    (post, ann) = (listed("Post office", zone: "Asia/Tokyo"), joined("ann"))
    report_wait(ann, post, 12)
    expect offered(ann) is none

    began = scene_time()
    made = deleted(ann, 12)
    expect "{made.counter_name} {made.date} {made.joined}" == "Post office 2027-02-12 09:00:00"
    expect began <= made.expires - 10m <= scene_time()
    kill()
    start([])
    wait_until(made.expires - 1s)
    expect offered(ann) == made and stored_rows("deletions").size == 1
    scenarios.wait(2s)
    expect offered(ann) is none and stored_rows("deletions").is_empty()
  })
}

test "a second deletion replaces the offer, and gets its own 10 minutes" {
  play(() => {
    (post, ann) = (listed("Post office"), joined("ann"))
    for minutes in [10, 20] { report_wait(ann, post, minutes) }
    _ = deleted(ann, 10)
    scenarios.wait(9m)
    second = deleted(ann, 20)
    scenarios.wait(9m)
    expect offered(ann) == second and second.date.day == 20
  })
}

test "a correction or a discarded timer makes no offer, and leaves one as it is" {
  play(() => {
    (post, ann) = (listed("Post office"), joined("ann"))
    for minutes in [10, 20] { report_wait(ann, post, minutes) }
    earlier: Offer? = if each(true, false) { deleted(ann, 10) } else { none }
    own = copy own_waits(ann)[0]
    gave_up = Report { ..own.report, outcome: :gave_up }
    _ = ann.send(Server.waits.correct(own.id, Edit.of(own.report, gave_up)))
    ann.send(Server.timer.discard(started(ann, post)))
    expect offered(ann) == earlier
  })
}
