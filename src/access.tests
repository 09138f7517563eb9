import calls { Edit, Seen }
import server/access_test { Customer }
import server/scenarios { TestClient, anonymous }
import server/two_worlds
import ../share/samples { many }
import ./helpers {
  invited, joined, listed, made_up, own_waits, report_waits, signed_in, started, told,
}
import ./main { play }
import ./people
import ./timer
import ./undo
import ./waits

// This fails if a user can see or change what's another's, or use what's only for staff. It finds
// each export by itself, so only what's meant for everyone is listed.
test "each route keeps users apart" with scenarios {
  set_time_limit(5m)
  access_test.run(play, set_up_users, [
    :shared("/_calls/account/join"),
    :shared("/_calls/reset/*"),
    :shared("/_calls/counters/list"),
    :shared("/_calls/curves/*"),
    :shared_input("/_calls/waits/*", "counter_id"),
    :shared_input("/_calls/timer/start", "counter_id"),
  ])
}

// The test above lets a `:shared` route send anything. This one plays a scene twice, changing only
// a secret, and fails if any route then sends an outsider something different.
test "only coordinators can tell what a member's email address is" with scenarios {
  set_time_limit(5m)
  two_worlds.run(play, worlds => {
    (admin, (bo, _)) = (signed_in("admin"), invited("bo"))
    _ = worlds.secretly_either(
      owner: admin,
      outsiders: [bo, anonymous()],
      () => admin.post_call(Server.people.invite("Ann", "ann@example.com", :member)),
      () => admin.post_call(Server.people.invite("Ann", "amy@example.com", :member)),
    )

    try_own_waits(bo, listed("Post office"))
  })
}

test "nobody else can tell who reported a wait, or on which day and at what time" with scenarios {
  set_time_limit(5m)
  two_worlds.run(play, worlds => {
    (post, admin) = (listed("Post office"), signed_in("admin"))
    (ann, bo, cy) = (joined("ann"), joined("bo"), invited("cy").0)
    _ = worlds.secretly_either(
      owner: ann,
      outsiders: [cy, admin, anonymous()],
      () => ann.post_call(Server.waits.add(told(post, "09:00", "09:20"))),
      () => bo.post_call(Server.waits.add(told(post, "10:15", "10:35", date: "2027-02-25"))),
    )

    for outsider in [cy, admin] { try_own_waits(outsider, post) }
  })
}

test "nobody else can tell that a member is in line" with scenarios {
  set_time_limit(5m)
  two_worlds.run(play, worlds => {
    (post, admin, ann, (bo, _)) =
      (listed("Post office"), signed_in("admin"), joined("ann"), invited("bo"))
    _ = worlds.secretly(
      owner: ann,
      outsiders: [bo, admin, anonymous()],
      () => ann.post_call(Server.timer.start(post)),
    )

    for outsider in [bo, admin] { try_own_waits(outsider, post) }
  })
}

test "nobody else can tell that a member is at the limit, or when a wait was saved" with scenarios {
  set_time_limit(5m)
  two_worlds.run(play, worlds => {
    (post, admin) = (listed("Post office"), signed_in("admin"))
    (ann, bo, cy) = (joined("ann"), joined("bo"), invited("cy").0)
    report_waits(ann, post, :morning, many(19, 10))
    adding = Server.waits.add(made_up(post, 20))
    _ = worlds.secretly_either(
      owner: ann,
      outsiders: [cy, admin, anonymous()],
      () => {
        scenarios.wait(5m)
        ann.post_call(adding)
      },
      () => bo.post_call(adding),
    )

    for outsider in [cy, admin] { try_own_waits(outsider, post) }
  })
}

test "nobody else can tell that a member has a deletion to undo" with scenarios {
  set_time_limit(5m)
  two_worlds.run(play, worlds => {
    (post, admin, ann, (bo, _)) =
      (listed("Post office"), signed_in("admin"), joined("ann"), invited("bo"))
    _ = worlds.secretly(owner: ann, outsiders: [bo, admin, anonymous()], () => {
      report = told(post, "09:00", "09:20")
      ann.send(Server.waits.add(report))
      ann.post_call(Server.waits.delete(own_waits(ann)[0].id, Seen.of(report)))
    })

    for outsider in [bo, admin] { try_own_waits(outsider, post) }
  })
}

// The tests in this file can't make up arguments for these calls, so their scenes send them.
fn try_own_waits(member: TestClient, counter_id: Str) {
  (first, second) = (told(counter_id, "09:00", "09:20"), told(counter_id, "09:05", "09:20"))
  member.send(Server.waits.add(first))
  id = copy own_waits(member)[0].id
  _ = member.send(Server.waits.correct(id, Edit.of(first, second)))
  member.send(Server.waits.delete(id, Seen.of(second)))
  offer = member.send(Server.undo.offer()) else panic("it has just been deleted")
  member.send(Server.undo.accept(id, offer.expires))
  member.send(Server.waits.delete(id, Seen.of(second)))
  member.send(Server.timer.discard(started(member, counter_id)))
  _ = member.send(Server.timer.finish(started(member, counter_id), :served))
}

// List what a lower role may use after `except`, so that a route that's added later is refused too.
const only_for_admins = """
  /_calls/people/* except /_calls/people/list /_calls/people/invite /_calls/people/withdraw
  /_calls/people/set_disabled
  """

// This is called for each of two users, on one server. If the test can't make an export work, it
// prints a line to add here, and a release waits for that.
fn set_up_users(name: Str) -> Customer {
  (user, signed_out, admin) = (joined(name), joined("old-{name}"), signed_in("admin"))
  expect signed_out.post("/_calls/sign_out", "").status() == 204
  ((clerk, _), (leaver, leaver_id)) =
    (invited("clerk-{name}", :coordinator), invited("left-{name}", :coordinator))
  counter_id = listed("Counter {name}")
  for member in [copy user, copy leaver] {
    try_own_waits(member, counter_id)
    _ = started(member, counter_id)
  }

  Customer {
    people: [user],
    staff: [copy admin, copy clerk],  // They may see every user's data.
    staff_only: ["/_calls/people/*", "/_calls/manage/*"],
    refused: [(signed_out, "/_calls/account/my_name"), (clerk, only_for_admins)],
    leavers: [(leaver, admin.new_call(Server.people.set_disabled(leaver_id, true)))],
  }
}
