import test_server { TestRequest, TestResponse, text_response }
import test_tabs { css, open_tab }

// There's one for each way that a share can be worded.
const shares = [1_000_000, 999_000, 501_000, 500_000, 499_000, 1_000, 0]

// Sends a curve with a row for every minute, and `count` in each of its three columns of counts.
type BusyCounter { count: Int = 1 }

BusyCounter is Server {
  fn handle(edit self, request: TestRequest) -> TestResponse? {
    if request.path == "/_calls/account/me" { return json_reply("null") }
    if request.path != "/_calls/curves/one" { return none }

    tally = "\{\"in_line\": {@count}, \"served\": {@count}, \"gave_up\": {@count}}"
    tallies = List.filled(720, tally).join(",")
    all_shares = List.filled_by(720, minute => "{shares[minute % shares.size]}").join(",")
    curve = `{"tallies": [` + tallies + `], "shares": [` + all_shares + `]}`
    details = `{"name": "Post office", "address": "", "hours": "", "zone": "UTC"}`
    counter = `{"id": "post", "is_retired": false, "details": ` + details + `}`
    json_reply("\{\"counter\": {counter}, \"morning\": {curve}, \"afternoon\": {curve}}")
  }
}

fn json_reply(body: Str) -> TestResponse {
  TestResponse { ..text_response(200, body), headers: [("content-type", "application/json")] }
}

test "from 320 pixels up, nothing in the table is cut off or has to be scrolled to"
    with test_tabs, Server = BusyCounter {} {
  set_time_limit(2m)
  Server.count = each(1, 888, 888_888)
  tab = open_tab("/counters/post")
  expect tab.is_visible("just under 50%") and tab.count(css("th")) == 5
  for width in [320, 340, 360, 390, 430, 480, 540, 640, 641, 768, 1280] {
    tab.resize(width, 800)
    expect not tab.overflows_horizontally(css("html, :has(> table), table *"))
  }
}
