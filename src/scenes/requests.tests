// The requests that scenes make, the times that they name, and ways to read the replies.
import json
import time
import server/scenarios { Reply, TestClient, anonymous, as_user, wait }
import ../access { Role }

// A time in 2027, in UTC, as the server writes one. Scenes begin just after `date(1, "09:00")`, and
// their branches are in Dubai, where it's four hours later.
pub fn date(day: Int, clock: Str = "00:00", month: Int = 3) -> Text {
  "2027-{month.zero_pad(2)}-{day.zero_pad(2)}T{clock}:00.000Z"
}

// The server's clock can be a millisecond behind the scene's, so cards.tests has the exact moments.
pub fn wait_past(text: Str) {
  moment = time.parse(text) else panic("that isn't a time")
  wait(moment - Clock.now() + 1s)
}

// Jumps to that time, without running the server through the months in between.
pub fn set_clock(text: Str) {
  scenarios.move_clock((time.parse(text) else panic("that isn't a time")) - Clock.now())
}

pub fn log_in(name: Str) -> TestClient {
  as_user(name)
    .with_login(anonymous().post("/login", "name={name}&password={name}+password", :form))
}

pub fn add_user(admin: TestClient, name: Str, role: Role, branch: Str? = none) -> Reply {
  var body =
    json.object().put("name", name).put("password", "{name} password").put("role", role.name)
  if branch is some(code) { body = body.put("branch", code) }
  admin.post("/users", body.finish())
}

pub fn put_branch(
  client: TestClient,
  code: Str,
  currency: Str = "AED",
  zone: Str = "Asia/Dubai",
  name: Text? = none,
) -> Reply {
  body = json.object().put("name", name else "Branch {code}").put("currency", currency)
  client.put("/branches/{code}", body.put("time_zone", zone).finish())
}

pub fn set_coin(client: TestClient, currency: Str, coin: Str) -> Reply {
  client.put("/currencies/{currency}", "\{\"smallest_coin\":{coin}}")
}

// Without `starts`, the release starts at once.
pub fn schedule(
  client: TestClient,
  draft: Str,
  starts: Text?,
  ends: Str,
  codes: List<Text> = ["deira"],
  revision: Int = 1,
) -> Reply {
  var plan = json.object().put("draft", draft).put("revision", revision).put("branches", codes)
  if starts is some(start) { plan = plan.put("starts", start) }
  client.post("/releases", plan.put("ends", ends).finish())
}

pub fn extend(client: TestClient, id: Str, ends: Str) -> Reply {
  client.post("/releases/{id}/extend", json.object().put("ends", ends).finish())
}

pub fn withdraw(client: TestClient, id: Str) -> Reply { client.post("/releases/{id}/withdraw", "") }

pub fn ask(client: TestClient, query: Str) -> Reply { client.get("/branches/deira/quote?{query}") }

pub fn ask_at(client: TestClient, at: Str) -> Reply {
  ask(client, "cash=1000&at={at.percent_encode()}")
}

// Returns a slip's text, with a bar after each heading, paragraph and row.
pub fn slip(client: TestClient, query: Str) -> Text {
  reply = client.get("/branches/deira/quote.html?{query}")
  expect reply.status() == 200
  var html = reply.body.replace("</th>", ": ").replace("\n", "").replace("&#39;", "'")
  for tag in ["</h2>", "</p>", "</tr>"] { html = html.replace(tag, " | ") }
  html.split('<').map(piece => Text(piece.cut('>').1 else piece)).join("")
}

// Puts all of one method's answer but its name and working on a line.
pub fn outline(reply: Reply, index: Int) -> Text {
  var parts = List<Text>()
  for field in ["reason", "quote", "nearest", "change", "at_limit"] {
    if not reply.json_at("methods.{index}").contains("\"{field}\":") { continue }
    path = "methods.{index}.{field}"
    parts.push(match field {
      "reason" => reply.text_at(path)
      "quote" | "nearest" =>
        "{field} {reply.json_at("{path}.payment")} for {reply.json_at("{path}.delivers")}"
      else => "{field} {reply.json_at(path)}"
    })
  }

  parts.join(", ")
}

// Returns the parts of a quote that nothing may change later, or the code of its refusal.
pub fn offer_in(reply: Reply) -> Text {
  if reply.status() != 200 { return reply.text_at("error") }
  ["release", "expires_at", "methods", "best"].map(field => reply.json_at(field)).join(" ")
}

pub fn coin_line(coin: Str) -> Text {
  "Payments are taken in multiples of {coin}. A percentage fee is rounded down to such a multiple."
}
