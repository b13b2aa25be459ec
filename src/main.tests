// These tests run the real server on a simulated network, disk and clock.
import json
import tasks
import server/access_test { Customer }
import server/request_search
import server/scenarios { Reply, TestClient, anonymous, as_user, kill, start, wait }
import server/two_worlds
import ./scenes/office { Office, office_with, open_office }
import ./scenes/requests {
  add_user, ask, ask_at, coin_line, date, extend, log_in, offer_in, outline, put_branch, schedule,
  set_clock, set_coin, slip, wait_past, withdraw,
}
import ./scenes/tables {
  april, fives_table, march, pair, sample_table, trap, with_coin, with_payout_step,
}

with scenarios

pub fn with_server(scene: fn()) {
  scenarios.run(main, settings: ["ADMIN_NAME=root", "ADMIN_PASSWORD=root password"], scene)
}

// A real password hash matches nothing in a scene, so this adds another admin for it.
fn with_older_store(header: [u8], journal: [u8], scene: fn(TestClient)) {
  settings = ["ADMIN_NAME=lea", "ADMIN_PASSWORD=lea password"]
  files = [("data/state.0", header), ("data/state.1", journal)]
  scenarios.run(main, settings: settings, files: files, () => scene(log_in("lea")))
}

// The last build without coins saved this store, with the fives table in force at Deira until
// 9 March. prices.json is from the card that it served.
const old_header: [u8] = embed "../test/before_coins/state.0"
const old_journal: [u8] = embed "../test/before_coins/state.1"
const old_prices: Str = embed "../test/before_coins/prices.json"

test "a release from before currencies had coins runs on, and can be withdrawn" {
  with_older_store(old_header, old_journal, admin => {
    card = admin.get("/branches/deira/card")
    expect card.json_at("prices") == old_prices.trim()
    expect admin.get("/branches/deira/card.html").contains(coin_line("AED 5"))

    expect admin.get("/currencies").int_at("items.size") == 0
    refusal = schedule(admin, admin.get("/drafts").text_at("items.0.id"), date(9), date(10))
    expect refusal.status() == 409 and refusal.text_at("error") == "no_coin"
    expect withdraw(admin, card.text_at("release")).status() == 200
  })
}

// The last build in which ™ counted saved this store, with a pair named "GCash" and "GCash™" in
// force at Deira until 9 March. prices.json is from the card that it served.
const twice_header: [u8] = embed "../test/before_name_rule/state.0"
const twice_journal: [u8] = embed "../test/before_name_rule/state.1"
const twice_prices: Str = embed "../test/before_name_rule/prices.json"

test "a saved release that lists a method twice runs on, but gets no more branches or time" {
  with_older_store(twice_header, twice_journal, admin => {
    card = admin.get("/branches/deira/card")
    expect card.json_at("prices") == twice_prices.trim()
    expect ask(admin, "cash=1000&method=GCash").int_at("methods.size") == 2

    (id, draft) = (card.text_at("release"), admin.get("/drafts").text_at("items.0.id"))
    for refusal in [
      schedule(admin, draft, none, date(9), ["karama"]),
      extend(admin, id, date(20)),
    ] {
      expect refusal.status() == 400 and refusal.contains("a method twice")
    }

    expect admin.get("/branches/deira/card").text_at("expires_at") == date(9)
    expect withdraw(admin, id).status() == 200
  })
}

// The last build without quotes saved this store. It had the sample table in force at Deira from
// 16:25:05.061 UTC on 8 January 2027, and withdrew it two seconds later.
const unquoted_header: [u8] = embed "../test/before_quotes/state.0"
const unquoted_journal: [u8] = embed "../test/before_quotes/state.1"

test "a release that was withdrawn before there were quotes is found for a past time" {
  with_older_store(unquoted_header, unquoted_journal, admin => {
    for second in ["05.061", "07.063"] {
      reply = ask_at(admin, "2027-01-08T16:25:{second}Z")
      expect reply.text_at("release") == admin.get("/releases").text_at("items.0.id")
      expect reply.text_at("withdrawn_at") == "2027-01-08T16:25:07.064Z"
      expect outline(reply, 1) == "quote 999.750 for 15021.25, change 0.250, at_limit false"
    }

    for second in ["05.060", "07.064"] {
      expect ask_at(admin, "2027-01-08T16:25:{second}Z").text_at("error") == "no_release"
    }
  })
}

test "a release from before currencies had coins is only extended once its coin is set" {
  with_older_store(old_header, old_journal, admin => {
    id = admin.get("/branches/deira/card").text_at("release")
    refusal = extend(admin, id, date(20))
    expect refusal.status() == 409 and refusal.text_at("error") == "no_coin"

    expect set_coin(admin, "AED", "5").status() == 201
    expect extend(admin, id, date(20)).status() == 200
  })
}

test "an agent can't tell that there's a draft, another branch or another branch's release" {
  set_time_limit(5m)
  secret = each("draft", "branch", "release")
  two_worlds.run(with_server, worlds => {
    office = open_office()
    expect schedule(office.manager, office.draft(march), none, date(9)).status() == 201
    draft = office.draft(april)
    made = worlds.secretly(
      owner: office.manager,
      outsiders: [office.agent, anonymous()],
      () => match secret {
        "draft" => office.manager.post("/drafts", april.replace("April", "May"))
        "branch" => put_branch(office.manager, "karama")
        else => schedule(office.manager, draft, none, date(2), ["satwa"])
      },
    )

    id = made.text_at(if secret == "branch" { "code" } else { "id" })
    for outsider in [office.agent, anonymous()] {
      _ = extend(outsider, id, date(12))
      _ = withdraw(outsider, id)
    }

    for code in ["deira", "satwa", "karama"] {
      worlds.also_get(["/branches/{code}/card", "/branches/{code}/card.html"])
      worlds.also_get(["/branches/{code}/quote?cash=500", "/branches/{code}/quote?cash=500.1"])
      worlds.also_get(["/branches/{code}/quote.html?cash=500"])
    }
  })
}

// Everyone works for one company, so a "customer" here is a branch and the people around it.
fn set_up_branch(name: Str) -> Customer {
  (admin, code) = (log_in("root"), name.lower_ascii())
  _ = put_branch(admin, code)
  _ = put_branch(admin, "{code}-kiosk")
  _ = add_user(admin, "{name}-manager", :manager)
  _ = add_user(admin, "{name}-pricer", :pricing)
  _ = add_user(admin, "{name}-agent", :agent, code)
  _ = log_in("{name}-agent").post(
    "/password",
    json.object()
      .put("password", "{name}-agent password")
      .put("new_password", "{name}-agent password")
      .finish(),
  )
  (manager, pricer, agent) =
    (log_in("{name}-manager"), log_in("{name}-pricer"), log_in("{name}-agent"))

  _ = set_coin(manager, "AED", "0.25")
  draft = pricer.post("/drafts", march.replace("March", name)).text_at("id")
  _ = schedule(manager, draft, none, date(5), [code, "{code}-kiosk"])
  _ = withdraw(manager, schedule(manager, draft, date(5), date(9), [code]).text_at("id"))
  _ = extend(manager, schedule(manager, draft, date(10), date(12), [code]).text_at("id"), date(14))
  _ = pricer.put("/drafts/{pricer.post("/drafts", march).text_at("id")}?revision=1", april)

  Customer {
    people: [admin, manager, pricer, agent],
    refused: [
      (manager, "/users/*"),
      (pricer, "/users/*"),
      (pricer, "POST PUT DELETE /* except /drafts/* /login /logout /password"),
      (
        agent,
        "/* except /branches/:code/card /branches/:code/card.html /branches/:code/quote /branches/:code/quote.html /login /logout /password /healthz",
      ),
    ],
  }
}

test "each route refuses the roles below it" {
  set_time_limit(5m)
  access_test.run(with_server, set_up_branch, [:shared("/*")])
}

test "no sequence of requests breaks a rule or panics" (seed: request_search.Seed) {
  request_search.run(with_server, seed, set_up_branch)
}
