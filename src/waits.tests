import tasks
import server/scenarios { TestClient, anonymous, kill, start }
import ./account { joined, signed_in }
import ./counters { Details }
import ./main { play }
import ./manage { counter_now, listed, retire }
import ./report { told }

with scenarios

pub fn own_waits(member: TestClient) -> List<OwnWait> { member.send(Server.waits.mine()) }

test "nobody else can see, correct or delete a member's wait, not even an admin" {
  play(() => {
    (post, ann) = (listed("Post office"), joined("ann"))
    report = told(post, "09:00", "09:20", outcome: :gave_up)
    ann.send(Server.waits.add(report))
    id = copy own_waits(ann)[0].id
    correcting = Server.waits.correct(id, Edit.of(report, told(post, "09:00", "09:05")))

    for other in [joined("bo"), signed_in("admin")] {
      expect own_waits(other).is_empty()
      expect other.send(correcting) fails e and e.kind is :not_found
      expect other.send(Server.waits.delete(id, Seen.of(report))) fails e and e.kind is :not_found
    }

    expect anonymous().send(correcting) fails e and e.kind is :signed_out
    expect anonymous().send(Server.waits.add(report)) fails e and e.kind is :signed_out
    expect own_waits(ann) == [OwnWait { id, counter_name: "Post office", report, minutes: 20 }]
  })
}

test "a wait that's sent twice at once is counted once, beside someone else's" {
  play(() => {
    (post, ann, bo) = (listed("Post office"), joined("ann"), joined("bo"))
    (senders, adding) =
      ([copy ann, copy ann, copy bo], Server.waits.add(told(post, "09:00", "09:20")))
    replies = tasks.map_index(3, i => senders[i].post_call(adding))
    expect replies.count(reply => reply.contains("already reported a wait")) == 1
    expect own_waits(ann).size == 1 and own_waits(bo).size == 1
  })
}

test "a correction can't overlap another wait, or come from a screen that's out of date" {
  play(() => {
    (post, ann) = (listed("Post office"), joined("ann"))
    first = told(post, "10:00", "10:20")
    for report in [told(post, "09:00", "09:20"), copy first] { ann.send(Server.waits.add(report)) }
    id = copy own_waits(ann)[0].id
    expect ann.send(Server.waits.correct(id, Edit.of(first, told(post, "09:19", "10:20")))) fails e
      and e.message.contains("already reported a wait")

    _ = ann.send(Server.waits.correct(id, Edit.of(first, told(post, "10:00", "10:25"))))
    expect ann.send(Server.waits.correct(id, Edit.of(first, told(post, "10:00", "10:30")))) fails e
      and e.code == "changed_elsewhere"
    expect ann.send(Server.waits.delete(id, Seen.of(first))) fails e
      and e.code == "changed_elsewhere"
    expect own_waits(ann).map(own => own.minutes) == [25, 20]
  })
}

test "a retired counter takes no new waits, but its old ones can be corrected and deleted" {
  play(() => {
    (post, bank, ann) = (listed("Post office"), listed("Bank"), joined("ann"))
    (at_post, at_bank) = (told(post, "11:00", "11:20"), told(bank, "09:00", "09:20"))
    for report in [copy at_post, copy at_bank] { ann.send(Server.waits.add(report)) }
    retire(post)

    (ids, later) = (own_waits(ann).map(own => copy own.id), told(post, "14:00", "14:05"))
    expect ann.send(Server.waits.add(later)) fails e and e.message.contains("retired")
    expect ann.send(Server.waits.correct(ids[1], Edit.of(at_bank, later))) fails e
      and e.message.contains("retired")
    expect ann.send(Server.waits.correct(ids[0], Edit.of(at_post, later))) == later
    ann.send(Server.waits.delete(ids[0], Seen.of(later)))
    expect own_waits(ann).map(own => copy own.counter_name) == ["Bank"]
  })
}

test "a counter's time zone is fixed once it has a wait" {
  play(() => {
    post = listed("Post office")
    joined("ann").send(Server.waits.add(told(post, "09:00", "09:20")))
    details = counter_now(post).details
    moving = Server.manage.update(post, Edit.of(details, Details { ..details, zone: "Asia/Tokyo" }))
    expect signed_in("admin").send(moving) fails e and e.message.contains("time zone can't change")
  })
}

test "a wait is saved once, even if the server crashes or its disk fails" {
  play(() => {
    (post, ann) = (listed("Post office"), joined("ann"))
    (same_call, report) = (ann.with_header("idempotency-key", "k1"), told(post, "09:00", "09:20"))
    _ = simulate(() => same_call.post_call(Server.waits.add(report)))
    same_call.send(Server.waits.add(report))
    kill()
    start([])
    expect own_waits(ann).map(own => copy own.report) == [report]
  })
}
