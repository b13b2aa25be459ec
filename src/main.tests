// These tests run the real server on a simulated network, disk and clock.
import json
import tasks
import server/access_test { Customer }
import server/request_search
import server/scenarios { Reply, TestClient, anonymous, as_user, kill, start, wait }
import server/two_worlds
import ./scenes/office { Office, office_with, open_office }
import ./scenes/requests {
  add_user, ask, ask_at, coin_line, date, extend, log_in, offer_in, outline, put_branch, schedule,
  set_clock, set_coin, slip, wait_past, withdraw,
}
import ./scenes/tables {
  april, fives_table, march, pair, sample_table, trap, with_coin, with_payout_step,
}

with scenarios

pub fn with_server(scene: fn()) {
  scenarios.run(main, settings: ["ADMIN_NAME=root", "ADMIN_PASSWORD=root password"], scene)
}

type Reach = deira | satwa | both
type Few = Int where 0 <= it <= 2
type Delay = Int where 0 <= it <= 4
type ServerClock = right | fast

type Action =
  | release(Reach, Delay, Few, ServerClock)
  | extend(Few, Few)
  | withdraw(Few)
  | change_coin
  | next_day
  | crash

type Actions = List<Action> where it.size <= 12

// A release as SPEC.md and NOTES.md describe it, with no editions. Its times are days of March.
data Booking {
  id: Text,
  codes: List<Text>,
  starts: Int,
  ends: Int,
  coin: Text,
  is_withdrawn: Bool = false,
}

fn Booking.holds(self, code: Text, day: Int) -> Bool {
  not @is_withdrawn and @codes.has(code) and @starts <= day < @ends
}

fn any_holds(bookings: [Booking], codes: [Text], starts: Int, ends: Int) -> Bool {
  for day in starts..ends {
    if bookings.any(it => codes.any(code => it.holds(code, day))) { return true }
  }

  false
}

// Makes the same changes to the server and to a plain list, and compares every branch's card and
// quote. At the end, it asks for each of those quotes again, as of its own time.
fn check_against_list(actions: [Action]) {
  admin = log_in("root")
  all_codes: List<Text> = ["deira", "satwa"]
  for code in all_codes { expect put_branch(admin, code).status() == 201 }
  var coin = "0.250"
  expect set_coin(admin, "AED", coin).status() == 201
  var draft = admin.post("/drafts", sample_table).text_at("id")

  var bookings = List<Booking>(), today = 1
  var quoted = List<(Text, Text)>()
  for action in actions {
    match action {
      :release(reach, delay, more_days, clock) => {
        codes = all_codes.filter(code => reach is :both or code == reach.name)
        (starts, ends) = (today + delay, today + delay + 1 + more_days)
        is_taken = any_holds(bookings, codes, starts, ends)

        // A fast clock shows the day before the release starts, and is then put right.
        fast_by = if clock is :fast and delay > 0 { 24h * (delay - 1) } else { 0s }
        scenarios.move_clock(fast_by)
        start_time = if delay > 0 { some(date(starts)) } else { none }
        reply = schedule(admin, draft, start_time, date(ends), codes)
        scenarios.move_clock(-fast_by)

        expect reply.status() == if is_taken { 409 } else { 201 }
        if not is_taken {
          bookings.push(Booking { id: reply.text_at("id"), codes, starts, ends, coin })
        }
      }
      :extend(age, more_days) => {
        index = bookings.size - 1 - age
        booking = bookings.get(index) else continue
        ends = booking.ends + more_days
        reply = extend(admin, booking.id, date(ends))
        if booking.is_withdrawn or booking.ends <= today {
          expect reply.text_at("error") == "already_over"
        } else if more_days == 0 {
          expect reply.status() == 400
        } else if any_holds(bookings, booking.codes, booking.ends, ends) {
          expect reply.text_at("error") == "overlap"
        } else if booking.coin != coin {
          expect reply.text_at("error") == "wrong_coin"
        } else {
          expect reply.status() == 200
          bookings[index].ends = ends
        }
      }
      :withdraw(age) => {
        edit booking = bookings.get(bookings.size - 1 - age) else continue
        is_over = booking.is_withdrawn or booking.ends <= today
        expect withdraw(admin, booking.id).status() == if is_over { 409 } else { 200 }
        if not is_over { booking.is_withdrawn = true }
      }
      :change_coin => {
        coin = if coin == "0.250" { "0.500" } else { "0.250" }
        expect set_coin(admin, "AED", coin).status() == 200
        expect schedule(admin, draft, date(30), date(31)).text_at("error") == "wrong_coin"
        draft = admin.post("/drafts", with_coin(sample_table, coin)).text_at("id")
      }
      :next_day => {
        today += 1
        wait_past(date(today))
      }
      :crash => {
        scenarios.power_loss()
        start([])
      }
    }

    // Each quote has an instant of its own, in which no change is being saved.
    wait(1s)
    for code in all_codes {
      card = admin.get("/branches/{code}/card")
      path = "/branches/{code}/quote?pesos=10000"
      quote = admin.get(path)
      quoted.push(("{path}&at={Clock.now()}", offer_in(quote)))
      if bookings.first_where(it => it.holds(code, today)) is some(current) {
        expect card.text_at("release") == current.id and card.text_at("branch.code") == code
        expect card.text_at("expires_at") == date(current.ends)
        expect card.json_at("prices.smallest_coin") == current.coin
        expect quote.text_at("release") == current.id
        expect quote.text_at("expires_at") == card.text_at("expires_at")
        expect quote.json_at("methods.1.quote") == card.json_at("prices.methods.1.examples.2.quote")
      } else {
        expect card.text_at("error") == "no_release" and quote.text_at("error") == "no_release"
      }
    }

    wait(1s)
  }

  for (path, offer) in quoted { expect offer_in(admin.get(path)) == offer }
}

test "the branches' cards agree with a plain list of releases" (actions: Actions) {
  with_server(() => check_against_list(actions))
}

test "a release reaches all of its branches, and a withdrawal clears them all" {
  with_server(() => check_against_list([
    :release(:both, 0, 2, :right),
    :release(:satwa, 1, 0, :right),
    :withdraw(0),
    :crash,
    :release(:satwa, 1, 0, :right),
    :release(:both, 0, 1, :right),
    :release(:both, 2, 0, :right),
    :next_day,
    :next_day,
    :withdraw(1),
  ]))
}

test "an extension fills a gap up to the next release, and holds that time against a new one" {
  with_server(() => check_against_list([
    :release(:both, 0, 0, :right),
    :release(:satwa, 2, 0, :right),
    :extend(1, 2),
    :extend(1, 1),
    :release(:deira, 1, 0, :right),
    :crash,
    :next_day,
    :withdraw(0),
    :extend(0, 1),
    :extend(1, 1),
    :next_day,
    :next_day,
    :extend(1, 1),
  ]))
}

// A real password hash matches nothing in a scene, so this adds another admin for it.
fn with_older_store(header: [u8], journal: [u8], scene: fn(TestClient)) {
  settings = ["ADMIN_NAME=lea", "ADMIN_PASSWORD=lea password"]
  files = [("data/state.0", header), ("data/state.1", journal)]
  scenarios.run(main, settings: settings, files: files, () => scene(log_in("lea")))
}

// The last build without coins saved this store, with the fives table in force at Deira until
// 9 March. prices.json is from the card that it served.
const old_header: [u8] = embed "../test/before_coins/state.0"
const old_journal: [u8] = embed "../test/before_coins/state.1"
const old_prices: Str = embed "../test/before_coins/prices.json"

test "a release from before currencies had coins runs on, and can be withdrawn" {
  with_older_store(old_header, old_journal, admin => {
    card = admin.get("/branches/deira/card")
    expect card.json_at("prices") == old_prices.trim()
    expect admin.get("/branches/deira/card.html").contains(coin_line("AED 5"))

    expect admin.get("/currencies").int_at("items.size") == 0
    refusal = schedule(admin, admin.get("/drafts").text_at("items.0.id"), date(9), date(10))
    expect refusal.status() == 409 and refusal.text_at("error") == "no_coin"
    expect withdraw(admin, card.text_at("release")).status() == 200
  })
}

// The last build in which ™ counted saved this store, with a pair named "GCash" and "GCash™" in
// force at Deira until 9 March. prices.json is from the card that it served.
const twice_header: [u8] = embed "../test/before_name_rule/state.0"
const twice_journal: [u8] = embed "../test/before_name_rule/state.1"
const twice_prices: Str = embed "../test/before_name_rule/prices.json"

test "a saved release that lists a method twice runs on, but gets no more branches or time" {
  with_older_store(twice_header, twice_journal, admin => {
    card = admin.get("/branches/deira/card")
    expect card.json_at("prices") == twice_prices.trim()
    expect ask(admin, "cash=1000&method=GCash").int_at("methods.size") == 2

    (id, draft) = (card.text_at("release"), admin.get("/drafts").text_at("items.0.id"))
    for refusal in [
      schedule(admin, draft, none, date(9), ["karama"]),
      extend(admin, id, date(20)),
    ] {
      expect refusal.status() == 400 and refusal.contains("a method twice")
    }

    expect admin.get("/branches/deira/card").text_at("expires_at") == date(9)
    expect withdraw(admin, id).status() == 200
  })
}

// The last build without quotes saved this store. It had the sample table in force at Deira from
// 16:25:05.061 UTC on 8 January 2027, and withdrew it two seconds later.
const unquoted_header: [u8] = embed "../test/before_quotes/state.0"
const unquoted_journal: [u8] = embed "../test/before_quotes/state.1"

test "a release that was withdrawn before there were quotes is found for a past time" {
  with_older_store(unquoted_header, unquoted_journal, admin => {
    for second in ["05.061", "07.063"] {
      reply = ask_at(admin, "2027-01-08T16:25:{second}Z")
      expect reply.text_at("release") == admin.get("/releases").text_at("items.0.id")
      expect reply.text_at("withdrawn_at") == "2027-01-08T16:25:07.064Z"
      expect outline(reply, 1) == "quote 999.750 for 15021.25, change 0.250, at_limit false"
    }

    for second in ["05.060", "07.064"] {
      expect ask_at(admin, "2027-01-08T16:25:{second}Z").text_at("error") == "no_release"
    }
  })
}

test "a release from before currencies had coins is only extended once its coin is set" {
  with_older_store(old_header, old_journal, admin => {
    id = admin.get("/branches/deira/card").text_at("release")
    refusal = extend(admin, id, date(20))
    expect refusal.status() == 409 and refusal.text_at("error") == "no_coin"

    expect set_coin(admin, "AED", "5").status() == 201
    expect extend(admin, id, date(20)).status() == 200
  })
}

test "an agent can't tell that there's a draft, another branch or another branch's release" {
  set_time_limit(5m)
  secret = each("draft", "branch", "release")
  two_worlds.run(with_server, worlds => {
    office = open_office()
    expect schedule(office.manager, office.draft(march), none, date(9)).status() == 201
    draft = office.draft(april)
    made = worlds.secretly(
      owner: office.manager,
      outsiders: [office.agent, anonymous()],
      () => match secret {
        "draft" => office.manager.post("/drafts", april.replace("April", "May"))
        "branch" => put_branch(office.manager, "karama")
        else => schedule(office.manager, draft, none, date(2), ["satwa"])
      },
    )

    id = made.text_at(if secret == "branch" { "code" } else { "id" })
    for outsider in [office.agent, anonymous()] {
      _ = extend(outsider, id, date(12))
      _ = withdraw(outsider, id)
    }

    for code in ["deira", "satwa", "karama"] {
      worlds.also_get(["/branches/{code}/card", "/branches/{code}/card.html"])
      worlds.also_get(["/branches/{code}/quote?cash=500", "/branches/{code}/quote?cash=500.1"])
      worlds.also_get(["/branches/{code}/quote.html?cash=500"])
    }
  })
}

// Everyone works for one company, so a "customer" here is a branch and the people around it.
fn set_up_branch(name: Str) -> Customer {
  (admin, code) = (log_in("root"), name.lower_ascii())
  _ = put_branch(admin, code)
  _ = put_branch(admin, "{code}-kiosk")
  _ = add_user(admin, "{name}-manager", :manager)
  _ = add_user(admin, "{name}-pricer", :pricing)
  _ = add_user(admin, "{name}-agent", :agent, code)
  _ = log_in("{name}-agent").post(
    "/password",
    json.object()
      .put("password", "{name}-agent password")
      .put("new_password", "{name}-agent password")
      .finish(),
  )
  (manager, pricer, agent) =
    (log_in("{name}-manager"), log_in("{name}-pricer"), log_in("{name}-agent"))

  _ = set_coin(manager, "AED", "0.25")
  draft = pricer.post("/drafts", march.replace("March", name)).text_at("id")
  _ = schedule(manager, draft, none, date(5), [code, "{code}-kiosk"])
  _ = withdraw(manager, schedule(manager, draft, date(5), date(9), [code]).text_at("id"))
  _ = extend(manager, schedule(manager, draft, date(10), date(12), [code]).text_at("id"), date(14))
  _ = pricer.put("/drafts/{pricer.post("/drafts", march).text_at("id")}?revision=1", april)

  Customer {
    people: [admin, manager, pricer, agent],
    refused: [
      (manager, "/users/*"),
      (pricer, "/users/*"),
      (pricer, "POST PUT DELETE /* except /drafts/* /login /logout /password"),
      (
        agent,
        "/* except /branches/:code/card /branches/:code/card.html /branches/:code/quote /branches/:code/quote.html /login /logout /password /healthz",
      ),
    ],
  }
}

test "each route refuses the roles below it" {
  set_time_limit(5m)
  access_test.run(with_server, set_up_branch, [:shared("/*")])
}

test "no sequence of requests breaks a rule or panics" (seed: request_search.Seed) {
  request_search.run(with_server, seed, set_up_branch)
}
