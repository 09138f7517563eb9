import calls { Edit, Seen }
import test_tabs { BrowserTab, css, open_tab }
import server/scenarios { TestClient, anonymous, becomes_true }
import ./helpers { joined, listed, own_waits, report_waits, retire, rows, told }
import ./main { play }
import ./waits

with scenarios

fn visitor_sees(counter_id: Str, period: Period = :all_time) -> Picture {
  anonymous().send(Server.curves.one(counter_id, period))
}

fn typical_waits(seen: Picture) -> [Int?; 2] { [seen.morning.typical, seen.afternoon.typical] }

test "a wait goes to its own counter's curve, by whether it began before noon there" {
  play(() => {
    (post, bank, ann) = (listed("Post office", zone: "Asia/Tokyo"), listed("bank"), joined("ann"))
    for report in [
      told(post, "11:59", "12:30"),
      told(post, "12:00", "12:07", date: "2027-02-25"),
      told(bank, "19:00", "19:02"),
    ] {
      ann.send(Server.waits.add(report))
    }

    expect typical_waits(visitor_sees(post)) == [31, 7]
    expect typical_waits(visitor_sees(bank)) == [none, 2]
    expect anonymous().send(Server.curves.overview()) == [visitor_sees(bank), visitor_sees(post)]
    expect visitor_sees("missing") fails e and e.message == "There's no such counter."
  })
}

test "a curve follows a correction and a deletion" {
  play(() => {
    (post, ann) = (listed("Post office"), joined("ann"))
    (first, second) =
      (told(post, "09:00", "09:10"), told(post, "14:00", "14:01", outcome: :gave_up))
    ann.send(Server.waits.add(first))
    id = copy own_waits(ann)[0].id
    _ = ann.send(Server.waits.correct(id, Edit.of(first, second)))
    seen = visitor_sees(post)
    expect seen.morning.shares.is_empty() and seen.afternoon.shares == [1_000_000, 1_000_000]

    ann.send(Server.waits.delete(id, Seen.of(second)))
    expect visitor_sees(post).afternoon.shares.is_empty()
  })
}

// A scene starts on March 1, so 30 days go back to January 31, and 90 to December 2.
test "a period is whole days on the counter's clock, including today" {
  play(() => {
    (post, ann) = (listed("Post office", zone: "Asia/Tokyo"), joined("ann"))
    for (date, at) in [
      ("2027-01-31", "00:00"), ("2027-01-30", "23:59"), ("2026-12-02", "00:00"),
      ("2026-12-01", "23:59"),
    ] {
      ann.send(Server.waits.add(told(post, at, at, date: date)))
    }

    pictures = Period.all.map(period => visitor_sees(post, period: period))
    expect pictures.map(seen => (seen.morning.count(), seen.afternoon.count()))
      == [(2, 2), (2, 1), (1, 0)]
  })
}

// ## Through the page

// By hand, the morning's share is 5/6 after 2 minutes, 5/9 after 8, 5/18 after 12, and 0 after 16.
// So its typical wait is 12. Dropping those who gave up would give 8, and counting them as served,
// 5. The afternoon's share falls to 2/3 after 10 minutes, and stays there.
fn busy_post_office() -> Text {
  (post, ann) = (listed("Post office"), joined("ann"))
  report_waits(ann, post, :morning, [2, 8, 12, 16], gave_up: [4, 5])
  report_waits(ann, post, :afternoon, [10], gave_up: [15, 20])
  post
}

test "a visitor sees both curves, and a typical wait only for the one that falls to half"
    with test_tabs {
  play(() => {
    tab = open_tab("/counters/{busy_post_office()}")
    expect tab.texts(css(".summary .part")) == ["Mornings", "Afternoons"]
    expect tab.texts(css(".headline")) == ["12 min", "No typical wait"]
    expect tab.texts(css(".basis")) == ["4 served, 2 gave up", "1 served, 2 gave up"]
    expect tab.count(css(".morning .warning")) == 1 and tab.count(css(".afternoon .warning")) == 1

    expect tab.texts(css(".tick")) == ["0", "5", "10", "15", "20 min"]
    expect tab.attribute(css(".morning .line"), "d")
      == "M0 0 H2 V16.7 H8 V44.4 H12 V72.2 H16 V100.0 H16"
    expect tab.attribute(css(".afternoon .line"), "d") == "M0 0 H10 V33.3 H20"
    expect tab.attribute(css(".curve.morning svg"), "viewBox") == "0 0 20 100"
    expect tab.texts(css(".typical")) == ["12 min"] and tab.count(css(".gave-up")) == 4
  })
}

test "the typical wait is marked where its curve crosses half, even on a phone" with test_tabs {
  play(() => {
    tab = open_tab("/counters/{busy_post_office()}")
    tab.resize(360, 800)
    (frame, mark) = (tab.bounding_box(css(".plot")), tab.bounding_box(css(".typical")))
    expect (mark.x + mark.width / 2.0 - (frame.x + frame.width * 12.0 / 20.0)).abs() < 1.0
    expect (mark.y - (frame.y + frame.height / 2.0)).abs() < 1.0
    expect not tab.overflows_horizontally(css("html"))
  })
}

test "the labels, and the marks for giving up, are where their figures say" with test_tabs {
  play(() => {
    tab = open_tab("/counters/{busy_post_office()}")
    expect place_on_chart(tab, css(".level span", text: "75%")).1 == 25
    expect place_on_chart(tab, css(".tick", text: "15")).0 == 75
    expect place_on_chart(tab, css(".afternoon svg + .gave-up")) == (75, 33)
  })
}

// Returns how far across the chart an element's center is, and how far down, in percent.
fn place_on_chart(tab: BrowserTab, target: Str) -> (Int, Int) {
  (frame, box) = (tab.bounding_box(css(".plot")), tab.bounding_box(target))
  across = (box.x + box.width / 2.0 - frame.x) / frame.width * 100.0
  down = (box.y + box.height / 2.0 - frame.y) / frame.height * 100.0
  (across.round().to_int_clamped(-100, 200), down.round().to_int_clamped(-100, 200))
}

test "an open screen follows new reports, the period and the counter's retirement" with test_tabs {
  play(() => {
    (post, bo) = (listed("Post office"), joined("bo"))
    tab = open_tab("/counters/{post}")
    expect tab.texts(css(".headline")) == ["No reports", "No reports"]
    bo.send(Server.waits.add(told(post, "13:00", "13:07", date: "2027-01-04")))
    expect becomes_true(5s, () => tab.texts(css(".headline")) == ["No reports", "7 min"])
    tab.click("30 days")
    expect tab.texts(css(".headline")) == ["No reports", "No reports"]

    expect tab.is_visible("Report a wait")
    retire(post)
    expect becomes_true(5s, () => not tab.is_visible("Report a wait"))
  })
}

test "the first screen has each counter's typical waits, and can be searched" with test_tabs {
  play(() => {
    (post, _) = (busy_post_office(), listed("Bank"))
    retire(listed("Old depot"))
    tab = open_tab("/")
    expect tab.texts(css("article h2")) == ["Post office", "Bank"]
    expect tab.texts(css(".headline")) == ["12 min", "No typical wait", "No reports", "No reports"]
    expect tab.attribute(css(".afternoon .line"), "d") == "M0 0 H10 V33.3 H20"
    expect tab.attribute(css(".morning .line"), "d")
      == "M0 0 H2 V16.7 H8 V44.4 H12 V72.2 H16 V100.0 H16"
    expect tab.texts(css(".retired a")) == ["Old depot"]

    tab.type("Find a counter", "zoo")
    expect tab.is_visible("No counter matches “zoo”.")
    tab.type("Find a counter", "POST")
    expect tab.texts(css("article h2")) == ["Post office"]
    tab.click("Post office")
    expect tab.address() == "/counters/{post}"
  })
}

test "a visitor reads the curves at any minute, and the counts behind them" with test_tabs {
  play(() => {
    tab = open_tab("/counters/{busy_post_office()}")
    tab.type("Minutes in line", "8")
    expect tab.texts(css(".readout > *"))
      == ["After 8 minutes", "Mornings: 56% still waiting", "Afternoons: 100% still waiting"]
    tab.type("Minutes in line", "20")
    expect tab.texts(css(".readout span"))
      == ["Mornings: 0% still waiting", "Afternoons: 67% still waiting"]

    expect rows(tab, 5) == [
      "2 | 6 | 1 | 0 | 83%",
      "4 | 5 | 0 | 1 | 83%",
      "5 | 4 | 0 | 1 | 83%",
      "8 | 3 | 1 | 0 | 56%",
      "12 | 2 | 1 | 0 | 28%",
      "16 | 1 | 1 | 0 | 0%",
    ]
    tab.click("Afternoons")
    expect rows(tab, 5) == ["10 | 3 | 1 | 0 | 67%", "15 | 2 | 0 | 1 | 67%", "20 | 1 | 0 | 1 | 67%"]
  })
}

test "a phone shows the whole of the table of minutes" with test_tabs {
  play(() => {
    post = listed("Post office")
    report_waits(joined("ann"), post, :morning, [20, 35], gave_up: [10])
    tab = open_tab("/counters/{post}")
    for width in [360, 320] {
      tab.resize(width, 800)
      expect tab.texts(css("th")) == ["Minute", "In line", "Served", "Gave up", "Still waiting"]
      expect tab.texts(css("td:last-child")) == ["100%", "50%", "0%"]
      expect not tab.overflows_horizontally(css(":has(table), th, td"))
    }
  })
}

test "nothing is guessed past the longest wait, and a long axis can be zoomed" with test_tabs {
  play(() => {
    post = listed("Post office")
    joined("ann").send(Server.waits.add(told(post, "09:00", "11:05", outcome: :gave_up)))
    tab = open_tab("/counters/{post}")
    tab.type("Minutes in line", "126")
    expect tab.texts(css(".readout span"))
      == ["Mornings: nobody stayed this long", "Afternoons: no reports"]

    tab.click("First hour only")
    expect tab.texts(css(".tick")).last() == "60 min" and tab.count(css(".gave-up")) == 0
    tab.hover(css(".plot"))
    expect tab.is_visible("After 30 minutes")
  })
}

test "the worked example follows who is served and who gives up" with test_tabs {
  play(() => {
    tab = open_tab("/")
    tab.click("How it works")
    expect tab.attribute(css(".line"), "d") == "M0 0 H2 V16.7 H5 V33.3 H14 V66.7 H19 V100.0 H19"
    expect tab.texts(css(".conclusion"))
      == ["The typical wait is 14 min. Without those who gave up, it would seem to be 5."]

    for minutes in [14, 19] { tab.click("Gave up after {minutes} min") }
    expect tab.is_visible("The curve never falls to half, so there's no typical wait.")
    expect tab.count(css(".typical")) == 0
  })
}

test "the range, the verdict and the timer's line are explained" with test_tabs {
  play(() => {
    screen = open_tab("/how-it-works").screen()
    for words in [
      "How sure is it?",
      "When should I go?",
      "How much longer?",
      "The range is for the typical wait, not for one person's",
      "about one range in twenty can miss",
    ] {
      expect screen.contains(words)
    }
  })
}
