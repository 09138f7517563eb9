import calls { Edit, Seen }
import server/scenarios { anonymous }
import ./account { joined }
import ./main { play }
import ./manage { listed }
import ./report { told }
import ./waits { own_waits }

with scenarios

fn visitor_sees(counter_id: Str, period: Period = :all_time) -> Picture {
  anonymous().send(Server.curves.one(counter_id, period))
}

fn typical_waits(seen: Picture) -> [Int?; 2] { [seen.morning.typical, seen.afternoon.typical] }

test "a wait goes to its own counter's curve, by whether it began before noon there" {
  play(() => {
    (post, bank, ann) = (listed("Post office", zone: "Asia/Tokyo"), listed("bank"), joined("ann"))
    for report in [
      told(post, "11:59", "12:30"),
      told(post, "12:00", "12:07", date: "2027-02-25"),
      told(bank, "19:00", "19:02"),
    ] {
      ann.send(Server.waits.add(report))
    }

    expect typical_waits(visitor_sees(post)) == [31, 7]
    expect typical_waits(visitor_sees(bank)) == [none, 2]
    expect anonymous().send(Server.curves.overview()) == [visitor_sees(bank), visitor_sees(post)]
    expect visitor_sees("missing") fails e and e.message == "There's no such counter."
  })
}

test "a curve follows a correction and a deletion" {
  play(() => {
    (post, ann) = (listed("Post office"), joined("ann"))
    (first, second) =
      (told(post, "09:00", "09:10"), told(post, "14:00", "14:01", outcome: :gave_up))
    ann.send(Server.waits.add(first))
    id = copy own_waits(ann)[0].id
    _ = ann.send(Server.waits.correct(id, Edit.of(first, second)))
    seen = visitor_sees(post)
    expect seen.morning.shares.is_empty() and seen.afternoon.shares == [1_000_000, 1_000_000]

    ann.send(Server.waits.delete(id, Seen.of(second)))
    expect visitor_sees(post).afternoon.shares.is_empty()
  })
}

// A scene starts on March 1, so 30 days go back to January 31, and 90 to December 2.
test "a period is whole days on the counter's clock, including today" {
  play(() => {
    (post, ann) = (listed("Post office", zone: "Asia/Tokyo"), joined("ann"))
    for (date, at) in [
      ("2027-01-31", "00:00"), ("2027-01-30", "23:59"), ("2026-12-02", "00:00"),
      ("2026-12-01", "23:59"),
    ] {
      ann.send(Server.waits.add(told(post, at, at, date: date)))
    }

    pictures = Period.all.map(period => visitor_sees(post, period: period))
    expect pictures.map(seen => (seen.morning.count(), seen.afternoon.count()))
      == [(2, 2), (2, 1), (1, 0)]
  })
}
