import calls { Edit, Seen }
import tasks
import test_tabs { css }
import server/scenarios { Reply, TestClient, anonymous, kill, start }
import ../share/samples { many }
import ./earlier_releases { before_daily_limit, play_after_upgrade }
import ./helpers {
  bring_back, deleted, expect_undo_refused, invited, joined, limit_message, listed, made_up,
  own_waits, report_waits, signed_in, started,
}
import ./main { play }
import ./people
import ./report { Report }
import ./timer
import ./undo
import ./waits

// Any refusal but the limit's fails the test.
fn is_accepted(reply: Reply) -> Bool {
  expect reply.status() < 300 or reply.contains(limit_message)
  reply.status() < 300
}

fn can_report(member: TestClient, counter_id: Str, day: Int) -> Bool {
  is_accepted(member.post_call(Server.waits.add(made_up(counter_id, day))))
}

test "a wait counts for 24 hours from when it was saved, through a correction and a restart"
    with scenarios {
  play(() => {
    (post, ann) = (listed("Post office"), joined("ann"))
    first = made_up(post, 28)
    scenarios.wait(1h)
    ann.send(Server.waits.add(first))
    saved_at = scenarios.now()
    scenarios.wait(5h)
    report_waits(ann, post, :morning, many(19, 10))
    scenarios.wait(1h)
    gave_up = Report { ..first, outcome: :gave_up }
    expect ann.send(Server.waits.correct(own_waits(ann)[0].id, Edit.of(first, gave_up))) == gave_up
    kill()
    start([])

    scenarios.wait(24h - 1s - 1ms * (scenarios.now() - saved_at))
    expect not can_report(ann, post, 21)
    scenarios.wait(1s)
    expect can_report(ann, post, 21)
    expect not can_report(ann, post, 22)
  })
}

test "a wait stops counting after exactly 24 hours, and not if the clock is set back" {
  (saved, wait) = (
    Moment.epoch() + 48h,
    Wait { counter_id: "post", joined: Moment.epoch(), minutes: 1, outcome: :served },
  )
  var db = with_one_wait(wait, "UTC"), tx = saved_state.fake_tx("bo", saved)
  for i in 0..20 {
    db.add_wait(edit tx, Wait { ..wait, joined: wait.joined + 1m * i })
  }

  expect db.check_under_limit(saved_state.fake_tx("bo", saved + 24h)) succeeds
  expect db.check_under_limit(
    saved_state.fake_tx("bo", each(saved + 24h - 1ms, saved - 25h))
  ) fails e and e.message == limit_message
}

test "at the limit a timer runs on, and can be finished once a wait is deleted"
    with scenarios, test_tabs {
  play(() => {
    (post, ann) = (listed("Post office"), joined("ann"))
    report_waits(ann, post, :morning, many(19, 10))
    scenarios.wait(1h)
    _ = started(ann, post)
    expect can_report(ann, post, 20)

    scenarios.wait(7m)
    tab = ann.open_tab("/waits")
    tab.click("It's my turn")
    expect tab.is_visible(limit_message) and tab.texts(css(".elapsed")) == ["7 min"]
    tab.click("Delete Post office, Feb 10, 9:00 AM")
    tab.click("Delete")
    scenarios.wait(1m)
    tab.click("It's my turn")
    expect tab.is_visible("Counted as a wait of 8 min.") and own_waits(ann)[0].minutes == 8
    expect not can_report(ann, post, 21)
  })
}

test "at the limit a timer can be discarded" with scenarios {
  play(() => {
    (post, ann) = (listed("Post office"), joined("ann"))
    seen = started(ann, post)
    report_waits(ann, post, :morning, many(20, 10))
    ann.send(Server.timer.discard(seen))
    expect ann.send(Server.timer.current()) is none
  })
}

test "when several devices send a 20th wait at once, just one is saved" with scenarios {
  play(() => {
    (post, ann) = (listed("Post office"), joined("ann"))
    report_waits(ann, post, :morning, many(19, 10))
    requests = [
      ann.new_call(Server.waits.add(made_up(post, 20))),
      signed_in("ann").new_call(Server.waits.add(made_up(post, 21))),
      signed_in("ann").new_call(Server.timer.finish(started(ann, post), :served)),
    ]
    count = each(2, 3)
    replies = simulate(only: [], () => tasks.map_index(count, i => requests[i].send()))
    expect replies.count(is_accepted) == 1 and own_waits(ann).size == 20
  })
}

test "a 20th wait that's sent again after a lost reply isn't refused" with scenarios {
  play(() => {
    (post, ann) = (listed("Post office"), joined("ann"))
    report_waits(ann, post, :morning, many(19, 10))
    for _ in 0..2 {
      expect can_report(ann.with_header("idempotency-key", "k1"), post, 20)
    }

    expect own_waits(ann).size == 20
  })
}

test "an undo can't take a member past the limit, even beside a report from another device"
    with scenarios {
  play(() => {
    (post, ann) = (listed("Post office"), joined("ann"))
    report_waits(ann, post, :morning, many(20, 10))
    bring_back(ann, deleted(ann, 10))
    expect not can_report(ann, post, 21)

    made = deleted(ann, 10)
    requests = [
      ann.new_call(Server.undo.accept(made.wait_id, made.expires)),
      signed_in("ann").new_call(Server.waits.add(made_up(post, 21))),
    ]
    replies = simulate(only: [], () => tasks.map_index(2, i => requests[i].send()))
    expect replies.count(is_accepted) == 1 and own_waits(ann).size == 20
  })
}

test "at the limit an undo is refused, even of a wait that no longer counts" with scenarios {
  play(() => {
    (post, ann) = (listed("Post office"), joined("ann"))
    ann.send(Server.waits.add(made_up(post, 28)))
    scenarios.wait(5m)
    report_waits(ann, post, :morning, many(19, 10))
    scenarios.wait(24h - 4m)
    expect can_report(ann, post, 20)
    made = deleted(ann, 10)
    expect_undo_refused(ann, made, limit_message)

    scenarios.wait(5m)
    bring_back(ann, made)
    expect own_waits(ann).size == 21
  })
}

// The release before the limit gave these for the waits that it saved.
const old_shares = [
  1000000, 966667, 933334, 900000, 866667, 866667, 832000, 797334, 762667, 728000, 728000, 691600,
  655200, 618800, 582400, 582400, 543574, 504747, 465920, 427094, 427094, 384384, 341675, 298966,
  256256, 256256, 205005, 153754, 102503, 51252, 51252,
]

test "waits from before the limit stay in their curves, and don't count toward it" with scenarios {
  play_after_upgrade(before_daily_limit, () => {
    picture = copy anonymous().send(Server.curves.overview())[0]
    expect picture.morning.shares == old_shares and picture.morning.typical == 18

    (post, ann) = (picture.counter.id, signed_in("ann"))
    old_wait = copy own_waits(ann)[0]
    served = Report { ..old_wait.report, outcome: :served }
    _ = ann.send(Server.waits.correct(old_wait.id, Edit.of(old_wait.report, served)))
    report_waits(ann, post, :morning, many(19, 10))
    bring_back(ann, deleted(ann, old_wait.minutes))
    expect can_report(ann, post, 20)
    ann.send(Server.waits.delete(old_wait.id, Seen.of(served)))
    expect not can_report(ann, post, 21) and own_waits(ann).size == 49
  })
}

// ## Against a plain list

type Member = ann | bo

type Step =
  | flood
  | report_one
  | start_timer
  | finish_timer
  | correct_oldest
  | delete_oldest
  | undo_deletion
  | let_ten_hours_pass
  | swap_role
  | restart

type Steps = List<(Member, Step)> where it.size <= 20

// `ages` has the hours since each of their waits was saved, in the order that they were. `deleted`
// has those of the wait that they could bring back.
data Model { ages: List<Int> = [], deleted: Int? = none, is_coordinator: Bool = false }

fn Model.may_add(self) -> Bool { @is_coordinator or @ages.count(hours => hours < 24) < 20 }

fn Model.check_adding(edit self, reply: Reply) {
  expect is_accepted(reply) == @may_add()
  if @may_add() { @ages.push(0) }
}

fn Model.check_undoing(edit self, reply: Reply) {
  expect is_accepted(reply) == @may_add()
  if @may_add() {
    @ages.insert(0, @deleted.take() else panic("it shouldn't have been offered"))
  }
}

fn check_against_model(steps: [(Member, Step)]) {
  (post, admin, members) =
    (listed("Post office"), signed_in("admin"), [invited("ann"), invited("bo")])
  var models = [Model {}, Model {}]
  for number, (who, step) in steps {
    (at, (member, member_id)) = (Int(who), members[Int(who)])
    oldest = own_waits(member).sorted_by(own => own.id[..]).first()
    match step {
      :flood | :report_one => for i in 0..(if step is :flood { 21 } else { 1 }) {
        // Each step has 11 days of its own, so no two waits overlap.
        report = made_up(post, -11 * number - i / 2, DayPart.all[i % 2])
        models[at].check_adding(member.post_call(Server.waits.add(report)))
      }
      :start_timer => if member.send(Server.timer.current()) is none {
        expect is_accepted(member.post_call(Server.timer.start(post))) == models[at].may_add()
      }
      :finish_timer => if member.send(Server.timer.current()) is some(running) {
        scenarios.wait(1m)
        models[at].check_adding(member.post_call(Server.timer.finish(Seen.of(running), :served)))
      }
      :correct_oldest => if oldest is some(own) {
        _ = member.send(Server.waits.correct(own.id, Edit.of(own.report, Report {
          ..own.report,
          outcome: :gave_up,
        })))
      }
      :delete_oldest => if oldest is some(own) {
        member.send(Server.waits.delete(own.id, Seen.of(own.report)))
        models[at].deleted = models[at].ages.remove(0)
      }
      :undo_deletion => if member.send(Server.undo.offer()) is some(made) {
        reply = member.post_call(Server.undo.accept(made.wait_id, made.expires))
        models[at].check_undoing(reply)
      }
      :let_ten_hours_pass => {
        for (client, _) in members { discard_any_timer(client) }
        scenarios.wait(10h)
        for edit model in models {
          model.ages = model.ages.map(hours => hours + 10)
          model.deleted = none
        }
      }
      :swap_role => {
        models[at].is_coordinator = not models[at].is_coordinator
        role: Role = if models[at].is_coordinator { :coordinator } else { :member }
        admin.send(Server.people.set_role(member_id, role))
      }
      :restart => {
        kill()
        start([])
      }
    }

    expect own_waits(member).size == models[at].ages.size
  }
}

fn discard_any_timer(member: TestClient) {
  if member.send(Server.timer.current()) is some(running) {
    member.send(Server.timer.discard(Seen.of(running)))
  }
}

test "the limit refuses just what a plain list of each member's waits says" (steps: Steps)
    with scenarios {
  set_time_limit(5m)
  play(() => check_against_model(steps))
}

test "the limit goes by the role that a member has when they ask" with scenarios {
  steps: List<Step> = [
    :flood, :swap_role, :flood, :let_ten_hours_pass, :flood, :start_timer, :swap_role,
    :finish_timer, :let_ten_hours_pass, :let_ten_hours_pass, :report_one, :let_ten_hours_pass,
    :flood,
  ]
  play(() => check_against_model(steps.map(step => (Member.ann, step))))
}

test "a wait that's brought back counts for just what's left of its 24 hours" with scenarios {
  steps: List<Step> = [
    :flood, :let_ten_hours_pass, :let_ten_hours_pass, :delete_oldest, :restart, :undo_deletion,
    :report_one, :let_ten_hours_pass, :flood, :delete_oldest, :undo_deletion, :swap_role,
    :undo_deletion,
  ]
  play(() => check_against_model(steps.map(step => (Member.ann, step))))
}
