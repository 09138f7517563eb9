import server/scenarios { Reply, TestClient, anonymous, served_routes, stored_rows }
import ./account
import ./counters
import ./helpers { id_of, invited, listed, named, own_waits, signed_in, told }
import ./main { play }
import ./manage
import ./people
import ./waits

with scenarios

const own_origin = "http://nas.lan:18431"

// These are README.md's settings for a local network.
fn serve_at_nas() { scenarios.start(["HOSTS=nas.lan", "STET_BEHIND_PROXY=none"]) }

// Over plain http, this is all that a browser says of the page that's asking.
fn on_page(user: TestClient, origin: Str) -> TestClient {
  user.with_header("host", "nas.lan:18431").with_header("origin", origin)
}

// This is how an open screen asks to be kept up to date.
fn follow_waits(page: TestClient, user_id: Str) -> Reply {
  page
    .with_header("stet-owner", user_id)
    .with_header("prefer", "wait=0")
    .with_header("stet-stamp", "none")
    .with_header("stet-queries", "%2F_calls%2Fwaits%2Fmine %7B%7D {"0".repeat(32)}")
    .post("/_calls/live", "")
}

test "a page on another port can't act as an admin or read their waits, and the app's own can" {
  play(() => {
    (post, (_, eve_id), admin) = (listed("Post office"), invited("eve"), signed_in("admin"))
    admin.send(Server.waits.add(told(post, "08:00", "08:20")))
    admin_id = id_of(admin, "admin")
    serve_at_nas()
    requests = [
      admin.new_call(Server.people.set_role(eve_id, :admin)),
      admin.new_call(Server.waits.add(told(post, "09:00", "09:20"))),
      admin.new_call(Server.manage.add(named("Bank"))),
      admin.new_call(Server.waits.mine()),
    ]

    (other, rows) = (on_page(admin, each("http://nas.lan:18432", "http://nas.lan")), stored_rows())
    for request in requests {
      expect other.post(request.path, request.body, :text).status() == 403
      expect other.post(request.path, request.body, :json).status() == 403
    }

    expect follow_waits(other, admin_id).status() == 403
    expect stored_rows() == rows

    own = on_page(admin, own_origin)
    for request in requests { expect own.post(request.path, request.body).status() == 200 }
    expect follow_waits(own, admin_id).contains("Post office")
    expect own_waits(own).size == 2 and own.send(Server.counters.list()).size == 2
    expect signed_in("eve").send(Server.account.is_admin())
  })
}

// ## Every route, from every kind of page

fn posted_paths() -> List<Text> {
  served_routes().filter(((method, _)) => method == "POST").map(((_, path)) => copy path)
}

// This covers the routes that are added later, and those for signing in and out.
test "no route answers a page whose scheme, host or port isn't the one that it's called at" {
  play(() => {
    users = [signed_in("admin"), anonymous()]
    scenarios.start(["HOSTS=nas.lan,nas.fritz.box", "STET_BEHIND_PROXY=none"])
    (rows, host) = (stored_rows(), each("nas.lan:18431", "nas.lan", "192.168.1.5:18431"))
    var origins: List<Text> = ["null"]
    for name in ["nas.lan", "nas.fritz.box", "eve.nas.lan", "192.168.1.5"] {
      for port in ["", ":18431", ":18432", ":1843"] {
        origins.extend(["http://{name}{port}", "https://{name}{port}"])
      }
    }

    for origin in origins {
      for user in users {
        page = user.with_header("host", host).with_header("origin", origin)
        if origin == "http://{host}" {
          expect page.post_call(Server.account.me()).body
            == user.post_call(Server.account.me()).body
          continue
        }

        for path in posted_paths() { expect page.post(path, "\{}", :text).status() == 403 }

        // A browser only lets another page read a screen if this header allows it.
        expect not page.get("/waits").header_text.contains("access-control-allow-origin")
      }
    }

    expect stored_rows() == rows
  })
}

test "behind an https proxy only the app's own page is answered, even if Host is rewritten" {
  play(() => {
    scenarios.start(["HOSTS=nas.lan", "STET_BEHIND_PROXY=https"])
    admin = signed_in("admin")

    // An older browser doesn't say how the page is related to the app.
    for (host, origin, relation, status) in [
      ("nas.lan", "https://nas.lan", some("same-origin"), 200),
      ("127.0.0.1:8090", "https://nas.lan", some("same-origin"), 200),
      ("nas.lan", "https://nas.lan", none, 200),
      ("nas.lan", "https://nas.lan:18432", some("same-site"), 403),
      ("nas.lan", "https://nas.lan:18432", none, 403),
      ("nas.lan", "http://nas.lan", none, 403),
    ] {
      var page = admin.with_header("host", host).with_header("origin", origin)
      if relation is some(said) { page = page.with_header("sec-fetch-site", said) }
      expect page.post_call(Server.waits.mine()).status() == status
    }
  })
}

test "a link from another site still opens a screen" {
  play(() => {
    following_link = signed_in("admin").with_header("sec-fetch-site", "cross-site")
    expect following_link.get("/waits").status() == 200
  })
}
