// What the server's tests share. A helper that only one file needs stays in that file.
//
// `Server.FILE.NAME(…)` makes the call that the page would. A client's `send` sends it and returns
// the result, or fails as it would on the page. `post_call` returns the whole reply.
import calls { Edit, Seen }
import test_tabs { BrowserTab, css }
import time
import tzdata
import zone { Zone }
import server/scenarios {
  Checkpoint, Reply, TestClient, anonymous, as_user, becomes_true, checkpoint, last_as_reply,
  stored_rows,
}
import ../share/day_part { DayPart }
import ../share/joining { anyone_may_join }
import ../share/tally { Minutes, Outcome }
import ./account
import ./counters { Counter, Details }
import ./manage
import ./people
import ./report { Report }
import ./reset
import ./roles { Role }
import ./timer { Running }
import ./undo { Offer }
import ./wait { Wait }
import ./waits { OwnWait }

// ## People

pub fn joined(name: Str) -> TestClient {
  if not anyone_may_join { return invited(name).0 }
  since = checkpoint()
  _ = post_join(name, none)
  as_user(name).with_login(post_join(name, mailed_code(name, since)))
}

pub fn post_join(name: Str, code: Text?) -> Reply {
  anonymous().post_call(Server.account.join(name, "{name}@example.com", "a-password", code))
}

// Returns the code in the newest mail to them, which starts with that or with a link that ends in
// it.
pub fn mailed_code(name: Str, since: Checkpoint) -> Text {
  to_them: Text = "MAIL {name.lower_ascii()}@example.com"
  expect becomes_true(20s, () => not since.outgoing_calls(to_them).is_empty())
  line = copy last_as_reply(since.outgoing_calls(to_them)).body.lines()[0]
  Text(line.cut('#').1 else line)
}

// The settings in `play` add an admin, who is `signed_in("admin")`.
pub fn signed_in(name: Str) -> TestClient {
  signing_in = Server.account.sign_in("{name}@example.com", "a-password")
  as_user(name).with_login(anonymous().post_call(signing_in))
}

// Returns someone whom the admin has invited, and their account's id.
pub fn invited(name: Str, role: Role = :member) -> (TestClient, Text) {
  (admin, since) = (signed_in("admin"), checkpoint())
  admin.send(Server.people.invite(name, "{name}@example.com", role))
  anonymous().send(Server.reset.set_password(mailed_code(name, since), "a-password"))
  (signed_in(name), id_of(admin, name))
}

pub fn id_of(staff: TestClient, name: Str) -> Text {
  everyone = staff.send(Server.people.list())
  copy (everyone.first_where(it => it.email == "{name}@example.com") else panic("not listed")).id
}

pub fn join_by_form(tab: BrowserTab, name: Str) {
  if not anyone_may_join {
    _ = invited(name)
    return sign_in_by_form(tab, name, "a-password")
  }

  tab.click("Create an account")
  tab.type("Email", "{name}@example.com")
  tab.type("Name", name)
  tab.type("Password", "a-password")
  since = checkpoint()
  tab.click("Join")
  tab.type("Code", mailed_code(name, since))
  tab.click("Join")
}

pub fn sign_in_by_form(tab: BrowserTab, name: Str, password: Str) {
  tab.type("Email", "{name}@example.com")
  tab.type("Password", password)
  tab.click("Sign in")
}

// ## Counters

pub fn named(name: Str, zone: Str = "UTC") -> Details {
  Details { name, address: "", hours: "", zone }
}

// Has the admin list a counter, and returns its id.
pub fn listed(name: Str, zone: Str = "UTC") -> Text {
  signed_in("admin").send(Server.manage.add(named(name, zone)))
}

pub fn counter_now(id: Str) -> Counter {
  all = anonymous().send(Server.counters.list())
  all.first_where(counter => counter.id == id) else panic("it isn't listed")
}

pub fn edit_counter(id: Str, details: Details) {
  _ = signed_in("admin").send(Server.manage.update(id, Edit.of(counter_now(id).details, details)))
}

pub fn retire(id: Str) {
  signed_in("admin").send(Server.manage.set_retired(Seen.of(counter_now(id)), true))
}

// ## Waits

// The date's default is the Friday before a scene starts.
pub fn told(
  counter_id: Str,
  joined: Str,
  left: Str,
  outcome: Outcome = :served,
  date: Str = "2027-02-26",
) -> Report {
  Report {
    counter_id,
    date: time.Date.parse(date) else panic("not a date"),
    joined: time.TimeOfDay.parse(joined) else panic("not a time"),
    left: time.TimeOfDay.parse(left) else panic("not a time"),
    outcome,
  }
}

// `day` counts from February 1, which is 1, so 0 is January 31. A wait begins at 09:00 or 21:00, so
// even the longest overlaps none from another day or another part of the day.
pub fn made_up(
  counter_id: Str,
  day: Int,
  part: DayPart = :morning,
  minutes: Minutes = 10,
  outcome: Outcome = :served,
) -> Report {
  joined = at("2027-01-31T09:00:00Z") + 24h * day + 12h * Int(part)
  Report(Wait { counter_id, joined, minutes, outcome }, clock_of("UTC"))
}

pub const january_1 = -30

// Reports made-up waits of these lengths, one a day, with those that were given up last.
pub fn report_waits(
  member: TestClient,
  counter_id: Str,
  part: DayPart,
  served: [Minutes],
  gave_up: [Minutes] = [],
  first_day: Int = 1,
) {
  for i, minutes in served + gave_up {
    outcome: Outcome = if i < served.size { :served } else { :gave_up }
    member.send(Server.waits.add(made_up(counter_id, first_day + i, part, minutes, outcome)))
  }
}

pub fn own_waits(member: TestClient) -> List<OwnWait> { member.send(Server.waits.mine()) }

pub const limit_message = "You've added 20 waits in 24 hours. Try again later."

// Returns the first `count` cells of each row in the screen's table.
pub fn rows(tab: BrowserTab, count: Int) -> List<Text> {
  cells = tab.texts(css("tbody td:nth-child(-n+{count})"))
  cells.chunks(count).map(row => row.join(" | "))
}

// ## Timers and deletions

pub fn started(member: TestClient, counter_id: Str) -> Seen<Running> {
  member.send(Server.timer.start(counter_id))
  Seen.of(member.send(Server.timer.current()) else panic("it has just been started"))
}

pub fn offered(member: TestClient) -> Offer? { member.send(Server.undo.offer()) }

// Deletes the member's wait of that length, and returns what they're then offered.
pub fn deleted(member: TestClient, minutes: Int) -> Offer {
  own = own_waits(member).first_where(own => own.minutes == minutes) else panic("no such wait")
  member.send(Server.waits.delete(own.id, Seen.of(own.report)))
  offered(member) else panic("it has just been deleted")
}

pub fn bring_back(member: TestClient, made: Offer) {
  member.send(Server.undo.accept(made.wait_id, made.expires))
}

pub fn saved_rows() -> List<scenarios.StoredRow> {
  ["waits", "reporters", "first_saved", "deletions"].flat_map(name => stored_rows(name))
}

pub fn expect_undo_refused(member: TestClient, made: Offer, message: Str) {
  earlier = saved_rows()
  expect bring_back(member, made) fails e and e.message == message
  expect saved_rows() == earlier
}

// ## Clocks

pub fn at(text: Str) -> Moment { time.parse(text) else panic("not a moment") }

// A scene starts just after 09:00 UTC on March 1, 2027.
pub fn server_time() -> Moment { Moment.epoch() + 1ms * checkpoint().at }

pub fn wait_until(moment: Moment) { scenarios.wait(moment - server_time()) }

pub fn clock_of(name: Str) -> Zone { tzdata.load(name) else panic("not a zone") }

// Each change in 2027, in one of the zones that make it at that moment and by those offsets.
pub fn clock_changes() -> List<(Text, Moment)> {
  new_year = at("2027-01-01T00:00:00Z")
  var changes = Map<(Moment, Int, Int), (Text, Moment)>()
  for name in tzdata.names() {
    var clock = clock_of(name), last = new_year
    while clock.next_change(last) is some(next) and next < new_year + 24h * 365 {
      changes[(next, clock.offset_at(last).seconds, clock.offset_at(next).seconds)] = (name, next)
      last = next
    }
  }

  changes.values()
}
