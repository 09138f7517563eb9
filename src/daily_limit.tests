import calls { Edit, Seen }
import server/scenarios { Reply, TestClient, kill, start }
import ./account { signed_in }
import ./main { play }
import ./manage { listed }
import ./people { invited }
import ./report { Report }
import ./waits { in_january, limit_message, own_waits }
import ./timer

// Any refusal but the limit's fails the test.
fn is_accepted(reply: Reply) -> Bool {
  expect reply.status() < 300 or reply.contains(limit_message)
  reply.status() < 300
}

// ## Against a plain list

type Member = ann | bo

type Step =
  | flood
  | report_one
  | start_timer
  | finish_timer
  | correct_oldest
  | delete_oldest
  | let_ten_hours_pass
  | swap_role
  | restart

type Steps = List<(Member, Step)> where it.size <= 20

// `ages` has the hours since each of their waits was saved, in the order that they were.
data Model { ages: List<Int> = [], is_coordinator: Bool = false }

fn Model.may_add(self) -> Bool { @is_coordinator or @ages.count(hours => hours < 24) < 20 }

fn Model.check_adding(edit self, reply: Reply) {
  expect is_accepted(reply) == @may_add()
  if @may_add() { @ages.push(0) }
}

fn check_against_model(steps: [(Member, Step)]) {
  (post, admin, members) =
    (listed("Post office"), signed_in("admin"), [invited("ann"), invited("bo")])
  var models = [Model {}, Model {}]
  for number, (who, step) in steps {
    (at, (member, member_id)) = (Int(who), members[Int(who)])
    oldest = own_waits(member).sorted_by(own => own.id[..]).first()
    match step {
      :flood | :report_one => for i in 0..(if step is :flood { 21 } else { 1 }) {
        models[at].check_adding(
          member.post_call(Server.waits.add(in_january(post, 21 * number + i)))
        )
      }
      :start_timer => if member.send(Server.timer.current()) is none {
        expect is_accepted(member.post_call(Server.timer.start(post))) == models[at].may_add()
      }
      :finish_timer => if member.send(Server.timer.current()) is some(running) {
        scenarios.wait(1m)
        models[at].check_adding(member.post_call(Server.timer.finish(Seen.of(running), :served)))
      }
      :correct_oldest => if oldest is some(own) {
        _ = member.send(Server.waits.correct(own.id, Edit.of(own.report, Report {
          ..own.report,
          outcome: :gave_up,
        })))
      }
      :delete_oldest => if oldest is some(own) {
        member.send(Server.waits.delete(own.id, Seen.of(own.report)))
        _ = models[at].ages.remove(0)
      }
      :let_ten_hours_pass => {
        for (client, _) in members { discard_any_timer(client) }
        scenarios.wait(10h)
        for edit model in models { model.ages = model.ages.map(hours => hours + 10) }
      }
      :swap_role => {
        models[at].is_coordinator = not models[at].is_coordinator
        role: Role = if models[at].is_coordinator { :coordinator } else { :member }
        admin.send(Server.people.set_role(member_id, role))
      }
      :restart => {
        kill()
        start([])
      }
    }

    expect own_waits(member).size == models[at].ages.size
  }
}

fn discard_any_timer(member: TestClient) {
  if member.send(Server.timer.current()) is some(running) {
    member.send(Server.timer.discard(Seen.of(running)))
  }
}

test "the limit refuses just what a plain list of each member's waits says" (steps: Steps)
    with scenarios {
  set_time_limit(5m)
  play(() => check_against_model(steps))
}

test "the limit goes by the role that a member has when they ask" with scenarios {
  steps: List<Step> = [
    :flood, :swap_role, :flood, :let_ten_hours_pass, :flood, :start_timer, :swap_role,
    :finish_timer, :let_ten_hours_pass, :let_ten_hours_pass, :report_one, :let_ten_hours_pass,
    :flood,
  ]
  play(() => check_against_model(steps.map(step => (Member.ann, step))))
}
