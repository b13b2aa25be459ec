// A scene runs the real server on a simulated network, disk and clock. This file starts it, and has
// the scenes that try every route. The rest are in scenes/, by subject.
import json
import server/access_test { Customer }
import server/request_search
import server/scenarios { TestClient, anonymous }
import server/two_worlds
import ./scenes/office { open_office }
import ./scenes/requests {
  add_user, date, extend, log_in, put_branch, schedule, set_coin, withdraw,
}
import ./scenes/tables { april, march }

with scenarios

pub fn with_server(scene: fn()) {
  scenarios.run(main, settings: ["ADMIN_NAME=root", "ADMIN_PASSWORD=root password"], scene)
}

// Starts the server on the store in an embedded folder. A real password hash matches nothing in a
// scene, so this adds another admin for it.
pub fn with_older_store(folder: [(Str, [u8])], scene: fn(TestClient)) {
  settings = ["ADMIN_NAME=lea", "ADMIN_PASSWORD=lea password"]
  files = [
    ("data/state.0", file_in(folder, "state.0")),
    ("data/state.1", file_in(folder, "state.1")),
  ]
  scenarios.run(main, settings: settings, files: files, () => scene(log_in("lea")))
}

fn file_in(folder: [(Str, [u8])], name: Str) -> [u8] {
  folder.first_where(it => it.0 == name)?.1 else panic("the folder has no such file")
}

test "an agent can't tell that there's a draft, another branch or another branch's release" {
  set_time_limit(5m)
  secret = each("draft", "branch", "release")
  two_worlds.run(with_server, worlds => {
    office = open_office()
    expect schedule(office.manager, office.draft(march), none, date(9)).status() == 201
    draft = office.draft(april)
    made = worlds.secretly(
      owner: office.manager,
      outsiders: [office.agent, anonymous()],
      () => match secret {
        "draft" => office.manager.post("/drafts", april.replace("April", "May"))
        "branch" => put_branch(office.manager, "karama")
        else => schedule(office.manager, draft, none, date(2), ["satwa"])
      },
    )

    id = made.text_at(if secret == "branch" { "code" } else { "id" })
    for outsider in [office.agent, anonymous()] {
      _ = extend(outsider, id, date(12))
      _ = withdraw(outsider, id)
    }

    for code in ["deira", "satwa", "karama"] {
      worlds.also_get(["/branches/{code}/card", "/branches/{code}/card.html"])
      worlds.also_get(["/branches/{code}/quote?cash=500", "/branches/{code}/quote?cash=500.1"])
      worlds.also_get(["/branches/{code}/quote.html?cash=500"])
    }
  })
}

// Everyone works for one company, so a "customer" here is a branch and the people around it.
fn set_up_branch(name: Str) -> Customer {
  (admin, code) = (log_in("root"), name.lower_ascii())
  _ = put_branch(admin, code)
  _ = put_branch(admin, "{code}-kiosk")
  _ = add_user(admin, "{name}-manager", :manager)
  _ = add_user(admin, "{name}-pricer", :pricing)
  _ = add_user(admin, "{name}-agent", :agent, code)
  _ = log_in("{name}-agent").post(
    "/password",
    json.object()
      .put("password", "{name}-agent password")
      .put("new_password", "{name}-agent password")
      .finish(),
  )
  (manager, pricer, agent) =
    (log_in("{name}-manager"), log_in("{name}-pricer"), log_in("{name}-agent"))

  _ = set_coin(manager, "AED", "0.25")
  draft = pricer.post("/drafts", march.replace("March", name)).text_at("id")
  _ = schedule(manager, draft, none, date(5), [code, "{code}-kiosk"])
  _ = withdraw(manager, schedule(manager, draft, date(5), date(9), [code]).text_at("id"))
  _ = extend(manager, schedule(manager, draft, date(10), date(12), [code]).text_at("id"), date(14))
  _ = pricer.put("/drafts/{pricer.post("/drafts", march).text_at("id")}?revision=1", april)

  Customer {
    people: [admin, manager, pricer, agent],
    refused: [
      (manager, "/users/*"),
      (pricer, "/users/*"),
      (pricer, "POST PUT DELETE /* except /drafts/* /login /logout /password"),
      (
        agent,
        "/* except /branches/:code/card /branches/:code/card.html /branches/:code/quote /branches/:code/quote.html /login /logout /password /healthz",
      ),
    ],
  }
}

test "each route refuses the roles below it" {
  set_time_limit(5m)
  access_test.run(with_server, set_up_branch, [:shared("/*")])
}

test "no sequence of requests breaks a rule or panics" (seed: request_search.Seed) {
  request_search.run(with_server, seed, set_up_branch)
}
