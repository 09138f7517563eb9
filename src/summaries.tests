// Scenes for what's said about a counter's curves, on the first screen and on its own.
import calls { Edit, Seen }
import test_tabs { BrowserTab, css, open_tab }
import server/scenarios { becomes_true }
import ../share/day_part { DayPart }
import ../share/samples { each_of, many }
import ./helpers { january_1, joined, listed, made_up, own_waits, report_waits, signed_in, started }
import ./main { play }
import ./waits { OwnWait }

with scenarios

fn mixed_counter() -> Text {
  (post, admin) = (listed("Post office"), signed_in("admin"))
  report_waits(admin, post, :morning, [2, 5, 8, 16, 21, 33, 48], gave_up: [4, 12, 25])
  report_waits(admin, post, :afternoon, [20, 44], gave_up: [10, 35, 40, 50])
  post
}

fn morning_wait_of(minutes: Int) -> OwnWait {
  all = own_waits(signed_in("admin"))
  all.first_where(own => own.minutes == minutes and own.report.joined.hour < 12)
    else panic("no such wait")
}

fn open_each_screen(counter_id: Str) -> BrowserTab {
  open_tab(if each(true, false) { "/" } else { "/counters/{counter_id}" })
}

// Returns a curve's headline, its range and its warning, if it has them.
fn summary(tab: BrowserTab, part: DayPart) -> List<Text> {
  tab.texts(css(".summary.{part.name} :is(.headline, .likely, .warning)"))
}

fn verdicts(tab: BrowserTab) -> List<Text> { tab.texts(css(".verdict")) }

test "a typical wait has a range, and a warning if fewer than five were served" with test_tabs {
  play(() => {
    tab = open_each_screen(mixed_counter())
    expect summary(tab, :morning) == ["21 min", "Likely 5 to 48 min"]
    expect summary(tab, :afternoon) == ["44 min", "Likely 20 min or more", "Too few to rely on"]
    expect verdicts(tab) == ["No clear difference"]
  })
}

test "what's said follows the period" with test_tabs {
  play(() => {
    (post, admin) = (listed("Post office"), signed_in("admin"))
    report_waits(admin, post, :morning, each_of(1, 16))
    report_waits(admin, post, :afternoon, each_of(21, 36), first_day: january_1)
    tab = open_tab("/counters/{post}")
    for period in ["All time", "90 days"] {
      tab.click(period)
      expect summary(tab, :morning) == ["8 min", "Likely 4 to 12 min"]
      expect summary(tab, :afternoon) == ["28 min", "Likely 24 to 32 min"]
      expect verdicts(tab) == ["Mornings are quicker"]
    }

    tab.click("30 days")
    expect summary(tab, :morning) == ["8 min", "Likely 4 to 12 min"]
    expect summary(tab, :afternoon) == ["No reports"]
    expect verdicts(tab) == ["Too few waits to compare"]
  })
}

test "a curve that stays above half has a range, and needs nobody to be served" with test_tabs {
  play(() => {
    (post, admin) = (listed("Post office"), signed_in("admin"))
    report_waits(admin, post, :morning, many(5, 10))
    report_waits(admin, post, :afternoon, [], gave_up: many(9, 30))
    tab = open_each_screen(post)
    expect summary(tab, :morning) == ["10 min", "Likely 10 min"]
    expect summary(tab, :afternoon) == ["No typical wait", "Likely 31 min or more"]
    expect verdicts(tab) == ["Mornings are quicker"]
  })
}

test "an open screen loses a range and a verdict when a curve drops to four waits" with test_tabs {
  play(() => {
    (post, admin) = (listed("Post office"), signed_in("admin"))
    for part in DayPart.all { report_waits(admin, post, part, many(5, 10)) }
    tab = open_each_screen(post)
    expect summary(tab, :morning) == ["10 min", "Likely 10 min"]
    expect verdicts(tab) == ["No clear difference"]

    wait = morning_wait_of(10)
    admin.send(Server.waits.delete(wait.id, Seen.of(wait.report)))
    expect becomes_true(5s, () => summary(tab, :morning) == ["10 min", "Too few to rely on"])
    expect summary(tab, :afternoon) == ["10 min", "Likely 10 min"]
    expect verdicts(tab) == ["Too few waits to compare"]
  })
}

test "a correction changes the verdict on a visitor's open screen" with test_tabs {
  play(() => {
    (post, admin) = (listed("Post office"), signed_in("admin"))
    report_waits(admin, post, :morning, each_of(4, 19))
    report_waits(admin, post, :afternoon, each_of(1, 16))
    tab = open_each_screen(post)
    expect tab.texts(css(".headline")) == ["11 min", "8 min"]
    expect verdicts(tab) == ["No clear difference"]

    (wait, longer) = (morning_wait_of(4), made_up(post, 1, minutes: 20))
    _ = admin.send(Server.waits.correct(wait.id, Edit.of(wait.report, longer)))
    expect becomes_true(5s, () => verdicts(tab) == ["Afternoons are quicker"])
  })
}

test "mornings aren't called quicker unless their typical wait bears it out" with test_tabs {
  play(() => {
    (mornings, served, gave_up, headlines) = each(
      (many(9, 1) + many(11, 20), many(11, 15) + many(9, 90), many(0, 0), "20 min, 15 min"),
      (many(4, 1) + many(6, 40), many(0, 0), many(9, 30), "40 min, No typical wait"),
    )
    (post, admin) = (listed("Post office"), signed_in("admin"))
    report_waits(admin, post, :morning, mornings)
    report_waits(admin, post, :afternoon, served, gave_up: gave_up)
    tab = open_each_screen(post)
    expect tab.texts(css(".headline")).join(", ") == headlines
      and verdicts(tab) == ["No clear difference"]
  })
}

test "with no reports in the period, there's no verdict" with test_tabs {
  play(() => {
    (post, admin) = (listed("Post office"), signed_in("admin"))
    (home, own) = (open_tab("/"), open_tab("/counters/{post}"))
    expect verdicts(home).is_empty() and verdicts(own).is_empty()

    report_waits(admin, post, :morning, [10], first_day: january_1)
    for tab in [copy home, copy own] {
      expect becomes_true(5s, () => verdicts(tab) == ["Too few waits to compare"])
    }

    own.click("30 days")
    expect verdicts(own).is_empty()
  })
}

// These two classes give the summaries and the curves their colors too.
test "a verdict has the color of the part of the day that it names, if any" with test_tabs {
  play(() => {
    (mornings, afternoons, colored) = each(
      (many(5, 10), many(5, 30), ["Mornings are quicker", ""]),
      (many(5, 30), many(5, 10), ["", "Afternoons are quicker"]),
      (many(5, 10), many(5, 10), ["", ""]),
      (many(5, 10), many(4, 30), ["", ""]),
    )
    (post, admin) = (listed("Post office"), signed_in("admin"))
    report_waits(admin, post, :morning, mornings)
    report_waits(admin, post, :afternoon, afternoons)
    tab = open_each_screen(post)
    expect verdicts(tab).size == 1
    for part in DayPart.all {
      expect tab.texts(css(".verdict.{part.name}")).join("") == colored[Int(part)]
    }
  })
}

// ## On the large chart

// Returns the minutes at which a range's bar begins and ends, on an axis that runs to `axis_end`.
fn bar_span(tab: BrowserTab, part: DayPart, axis_end: F64) -> Text {
  (frame, bar) = (tab.bounding_box(css(".plot")), tab.bounding_box(css(".{part.name} .bar")))
  edges = [bar.x, bar.x + bar.width]
  edges.map(x => ((x - frame.x) / frame.width * axis_end).abs().to_fixed(0)).join(" to ")
}

test "the chart marks each range apart from the other, and an open one runs on" with test_tabs {
  play(() => {
    tab = open_tab("/counters/{mixed_counter()}")
    expect tab.texts(css(".range"))
      == ["Mornings: Likely 5 to 48 min", "Afternoons: Likely 20 min or more"]
    expect tab.count(css(".morning .starts.ends:not(.runs-on)")) == 1
    expect tab.count(css(".afternoon .starts.runs-on:not(.ends)")) == 1
    for width in [320, 1280] {
      tab.resize(width, 800)
      expect bar_span(tab, :morning, 50.0) == "5 to 48"
      expect bar_span(tab, :afternoon, 50.0) == "20 to 50"
      expect not tab.bounding_box(css(".range.morning"))
        .overlaps(tab.bounding_box(css(".range.afternoon")))
    }
  })
}

test "the axis reaches a range that begins after the longest wait, unless it's zoomed"
    with test_tabs {
  play(() => {
    (post, admin) = (listed("Post office"), signed_in("admin"))
    report_waits(admin, post, :morning, [10, 20, 30, 40, 80])
    report_waits(admin, post, :afternoon, [], gave_up: many(9, 90))
    tab = open_tab("/counters/{post}")
    expect tab.texts(css(".tick")).last() == "120 min"
    expect bar_span(tab, :morning, 120.0) == "10 to 80"
    expect bar_span(tab, :afternoon, 120.0) == "91 to 120"

    // Neither bar may seem to begin or end at the hour.
    tab.click("First hour only")
    expect bar_span(tab, :morning, 60.0) == "10 to 60"
    expect tab.count(css(".ends, .morning .runs-on, .afternoon .starts")) == 0
    expect tab.texts(css(".range"))
      == ["Mornings: Likely 10 to 80 min", "Afternoons: Likely 91 min or more"]
  })
}

// ## On a phone

fn slowest_counter() -> Text {
  (permits, admin) = (listed("Permit desk"), signed_in("admin"))
  report_waits(admin, permits, :morning, each_of(700, 711), gave_up: many(12, 100))
  report_waits(admin, permits, :afternoon, many(3, 0), gave_up: many(20, 719))
  permits
}

fn are_one_line_each(tab: BrowserTab, selector: Str, line_height: F64) -> Bool {
  tab.bounding_boxes(css(selector)).all(box => box.height < 1.5 * line_height)
}

test "at 320 pixels, each figure and phrase shows whole" with test_tabs {
  set_time_limit(2m)
  play(() => {
    counter_id = if each(true, false) { mixed_counter() } else { slowest_counter() }
    ann = joined("ann")
    (_, tab) = (started(ann, counter_id), ann.open_tab("/"))
    tab.resize(320, 800)
    for address in ["/", "/counters/{counter_id}"] {
      tab.visit(address)
      expect are_one_line_each(tab, ".headline", 32.0)
      expect are_one_line_each(tab, ".likely, .basis, .warning, .range small", 20.0)
      expect are_one_line_each(tab, ".verdict", 23.0)
      expect tab.count(css(".remaining")) == 1
      expect not tab.overflows_horizontally(
        css("html, aside, .card, .summary, .summary > *, .verdict, .range small")
      )
    }
  })
}

test "where two summaries share a row, a line never breaks inside a count" with test_tabs {
  play(() => {
    tab = open_each_screen(slowest_counter())
    tab.resize(360, 800)
    expect tab.texts(css(".morning .basis span")) == ["12 served,", "12 gave up"]
    expect are_one_line_each(tab, ".basis span", 18.0)
  })
}

test "from 320 pixels up, a chart's labels stay apart" with test_tabs {
  set_time_limit(2m)
  play(() => {
    (post, admin) = (listed("Post office"), signed_in("admin"))
    report_waits(admin, post, :morning, [each(30, 180, 719)])
    tab = open_each_screen(post)
    for width in [320, 360, 384, 385, 740, 1280] {
      tab.resize(width, 800)
      labels = tab.bounding_boxes(css(".tick"))
      expect labels.size == 7
      for i in 1..7 {
        expect labels[i].x - (labels[i - 1].x + labels[i - 1].width) >= 4.0
      }
    }
  })
}
