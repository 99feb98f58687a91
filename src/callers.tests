// Who is let in, whatever else a client sends beside its bearer token.
import server/scenarios { BodyType, TestClient, anonymous }
import ./scene { caller, m1, m1_correction, m1_visit, outcome, token, with_server }

with scenarios

type Cookie = unrelated | managers_token

table Origin | url: Str {
  own        | "http://127.0.0.1:8090"
  other_port | "http://localhost:3000"
  other_site | "https://other.example"
  hidden     | "null"
}

table FetchSite | word: Str {
  same_origin   | "same-origin"
  same_site     | "same-site"
  cross_site    | "cross-site"
}

// The names by which a caller may reach the server, directly or through a tunnel or a proxy.
table Host | header: Str {
  local    | "localhost:8090"
  address  | "[::1]:9000"
  proxied  | "depot.example"
  tunneled | "depot.example:9000"
}

table Label | body_type: BodyType {
  json      | :json
  form      | :form
  text      | :text
}

// What a browser, a web view or a proxy may add to a call.
data Extras { cookie: Cookie?, origin: Origin?, fetch_site: FetchSite?, host: Host?, label: Label }

fn Extras.added_to(self, plain: TestClient) -> TestClient {
  var client = copy plain
  if @cookie is some(cookie) {
    value = if cookie == :managers_token { token("manager-meg") } else { "dark" }
    client = client.with_header("cookie", "session={value}")
  }

  if @origin is some(origin) { client = client.with_header("origin", origin.url) }
  if @fetch_site is some(site) { client = client.with_header("sec-fetch-site", site.word) }
  if @host is some(host) { client = client.with_header("host", host.header) }
  client
}

// Whether the server library takes a POST for a forged form, and ignores its token. The spec has no
// such case, and README.md gives it as a limit.
fn Extras.looks_forged(self) -> Bool {
  is_own_origin = @origin == :own and @host is none
  is_foreign = if @fetch_site is some(site) {
    site != :same_origin
  } else {
    @origin is not none and not is_own_origin
  }

  is_foreign and @cookie is not none and @label != :json
}

// A call to each route, in an order in which all succeed: its caller, route, body and status.
const day: List<(Text, Text, Text, Text, Text)> = [
  ("manager-meg", "POST", "/machines", m1, "201"),
  ("driver-dan", "GET", "/machines", "", "200"),
  ("driver-dan", "GET", "/machines/m1", "", "200"),
  ("driver-dan", "POST", "/machines/m1/visits", m1_visit, "201"),
  ("driver-dan", "GET", "/machines/m1/visits/1", "", "200"),
  ("manager-meg", "POST", "/machines/m1/visits/1/correct", m1_correction, "200"),
  ("manager-meg", "POST", "/machines/m1/driver", `{"driver":"driver-dee"}`, "200"),
  ("manager-meg", "POST", "/machines/m1/reset", m1, "200"),
  ("counter-cat", "GET", "/bags", "", "200"),
  ("counter-cat", "GET", "/bags/S1", "", "200"),
  ("counter-cat", "POST", "/bags/S1/counts", `{"coins":{}}`, "201"),
  ("manager-meg", "POST", "/bags/S1/settle", `{"amount":0,"note":"empty"}`, "200"),
  ("manager-meg", "GET", "/machines/m1/report", "", "200"),
]

test "on every route, the token decides who is let in, unless a POST looks forged" (
  extras: Extras,
) {
  set_time_limit(120s)
  with_server(() => {
    for (name, method, path, body, success) in day {
      for (client, target, expected) in [
        (anonymous(), copy path, "401 unauthorized"),
        (caller("manager-zed"), copy path, "401 unauthorized"),
        (caller(name), "/nowhere", "404 no_route"),
        (caller("guest-gus"), copy path, "403 forbidden"),
        (caller(name), copy path, success),
      ] {
        reply = extras.added_to(client).call(method, target, body, extras.label.body_type)
        if method == "POST" and extras.looks_forged() {
          expect outcome(reply) == "401 unauthorized"
          if client.name == name and target == path {
            expect outcome(client.post(path, body)) == success  // The refused call changed nothing.
          }
        } else {
          expect outcome(reply) == expected
        }
      }
    }
  })
}
