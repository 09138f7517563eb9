// Refuses every request from a page that isn't the app's own. Stet's own check isn't enough, since
// over plain http it trusts a page on any port of a name in HOSTS.
import error
import server/http

// `scheme` is how browsers reach the app.
pub type OwnPageOnly { scheme: Text }

pub fn OwnPageOnly.new() -> OwnPageOnly {
  is_https = Env.get("STET_BEHIND_PROXY") is some(proxy) and proxy.starts_with("https")
  OwnPageOnly { scheme: if is_https { "https" } else { "http" } }
}

pub OwnPageOnly is http.Order<Text> {
  fn answer(self, edit arrived: http.Arrived<Text>, steps: http.OrderSteps<Text>) -> http.Response {
    if @is_from_elsewhere(arrived.request()) {
      fail error.forbidden("Only this app's own page may do that.")
    }

    arrived.require_path()
    route = arrived.require_route()
    arrived.run(steps, route)
  }
}

// A browser names the page's origin on every POST, and on any GET whose reply another page could
// read. A page can't forge any of these headers.
fn OwnPageOnly.is_from_elsewhere(self, request: http.Request) -> Bool {
  origin = request.header("origin") else return false

  // Over https the browser gives its own verdict, which holds even if a proxy rewrites Host.
  if request.header("sec-fetch-site") is some(site) { return site != "same-origin" }
  host = request.header("host") else return true
  origin != "{@scheme}://{host}"
}
