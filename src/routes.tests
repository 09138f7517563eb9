import server/scenarios { TestClient, anonymous, stored_rows }
import ./account { signed_in }
import ./main { play }
import ./manage { listed, named }
import ./people { invited }
import ./report { told }
import ./waits { own_waits }

with scenarios

const own_origin = "http://nas.lan:18431"

// These are README.md's settings for a local network.
fn serve_at_nas() { scenarios.start(["HOSTS=nas.lan", "STET_BEHIND_PROXY=none"]) }

// Over plain http, this is all that a browser says of the page that's asking.
fn on_page(user: TestClient, origin: Str) -> TestClient {
  user.with_header("host", "nas.lan:18431").with_header("origin", origin)
}

// This is how an open screen asks to be kept up to date.
fn following_waits(page: TestClient) -> TestClient {
  page
    .with_header("prefer", "wait=0")
    .with_header("stet-stamp", "none")
    .with_header("stet-queries", "%2F_calls%2Fwaits%2Fmine %7B%7D {"0".repeat(32)}")
}

test "a page on another port can't act as an admin or read their waits, and the app's own can" {
  play(() => {
    (post, (_, eve_id), admin) = (listed("Post office"), invited("eve"), signed_in("admin"))
    admin.send(Server.waits.add(told(post, "08:00", "08:20")))
    serve_at_nas()
    requests = [
      admin.new_call(Server.people.set_role(eve_id, :admin)),
      admin.new_call(Server.waits.add(told(post, "09:00", "09:20"))),
      admin.new_call(Server.manage.add(named("Bank"))),
      admin.new_call(Server.waits.mine()),
    ]

    (other, rows) = (on_page(admin, each("http://nas.lan:18432", "http://nas.lan")), stored_rows())
    for request in requests {
      expect other.post(request.path, request.body, :text).status() == 403
      expect other.post(request.path, request.body, :json).status() == 403
    }

    expect following_waits(other).post("/_calls/live", "").status() == 403
    expect stored_rows() == rows

    own = on_page(admin, own_origin)
    for request in requests { expect own.post(request.path, request.body).status() == 200 }
    expect following_waits(own).post("/_calls/live", "").contains("Post office")
    expect own_waits(own).size == 2 and own.send(Server.counters.list()).size == 2
    expect signed_in("eve").send(Server.account.is_admin())
  })
}
