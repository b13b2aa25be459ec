// These tests run the real server on a simulated network, disk and clock.
import json
import tasks
import server/access_test { Customer }
import server/request_search
import server/scenarios { Reply, TestClient, anonymous, as_user, kill, start, wait }
import server/two_worlds
import ./scenes/office { Office, office_with, open_office }
import ./scenes/requests {
  add_user, ask, ask_at, coin_line, date, extend, log_in, offer_in, outline, put_branch, schedule,
  set_clock, set_coin, slip, wait_past, withdraw,
}
import ./scenes/tables {
  april, fives_table, march, pair, sample_table, trap, with_coin, with_payout_step,
}

with scenarios

pub fn with_server(scene: fn()) {
  scenarios.run(main, settings: ["ADMIN_NAME=root", "ADMIN_PASSWORD=root password"], scene)
}

type Reach = deira | satwa | both
type Few = Int where 0 <= it <= 2
type Delay = Int where 0 <= it <= 4
type ServerClock = right | fast

type Action =
  | release(Reach, Delay, Few, ServerClock)
  | extend(Few, Few)
  | withdraw(Few)
  | change_coin
  | next_day
  | crash

type Actions = List<Action> where it.size <= 12

// A release as SPEC.md and NOTES.md describe it, with no editions. Its times are days of March.
data Booking {
  id: Text,
  codes: List<Text>,
  starts: Int,
  ends: Int,
  coin: Text,
  is_withdrawn: Bool = false,
}

fn Booking.holds(self, code: Text, day: Int) -> Bool {
  not @is_withdrawn and @codes.has(code) and @starts <= day < @ends
}

fn any_holds(bookings: [Booking], codes: [Text], starts: Int, ends: Int) -> Bool {
  for day in starts..ends {
    if bookings.any(it => codes.any(code => it.holds(code, day))) { return true }
  }

  false
}

// Makes the same changes to the server and to a plain list, and compares every branch's card and
// quote. At the end, it asks for each of those quotes again, as of its own time.
fn check_against_list(actions: [Action]) {
  admin = log_in("root")
  all_codes: List<Text> = ["deira", "satwa"]
  for code in all_codes { expect put_branch(admin, code).status() == 201 }
  var coin = "0.250"
  expect set_coin(admin, "AED", coin).status() == 201
  var draft = admin.post("/drafts", sample_table).text_at("id")

  var bookings = List<Booking>(), today = 1
  var quoted = List<(Text, Text)>()
  for action in actions {
    match action {
      :release(reach, delay, more_days, clock) => {
        codes = all_codes.filter(code => reach is :both or code == reach.name)
        (starts, ends) = (today + delay, today + delay + 1 + more_days)
        is_taken = any_holds(bookings, codes, starts, ends)

        // A fast clock shows the day before the release starts, and is then put right.
        fast_by = if clock is :fast and delay > 0 { 24h * (delay - 1) } else { 0s }
        scenarios.move_clock(fast_by)
        start_time = if delay > 0 { some(date(starts)) } else { none }
        reply = schedule(admin, draft, start_time, date(ends), codes)
        scenarios.move_clock(-fast_by)

        expect reply.status() == if is_taken { 409 } else { 201 }
        if not is_taken {
          bookings.push(Booking { id: reply.text_at("id"), codes, starts, ends, coin })
        }
      }
      :extend(age, more_days) => {
        index = bookings.size - 1 - age
        booking = bookings.get(index) else continue
        ends = booking.ends + more_days
        reply = extend(admin, booking.id, date(ends))
        if booking.is_withdrawn or booking.ends <= today {
          expect reply.text_at("error") == "already_over"
        } else if more_days == 0 {
          expect reply.status() == 400
        } else if any_holds(bookings, booking.codes, booking.ends, ends) {
          expect reply.text_at("error") == "overlap"
        } else if booking.coin != coin {
          expect reply.text_at("error") == "wrong_coin"
        } else {
          expect reply.status() == 200
          bookings[index].ends = ends
        }
      }
      :withdraw(age) => {
        edit booking = bookings.get(bookings.size - 1 - age) else continue
        is_over = booking.is_withdrawn or booking.ends <= today
        expect withdraw(admin, booking.id).status() == if is_over { 409 } else { 200 }
        if not is_over { booking.is_withdrawn = true }
      }
      :change_coin => {
        coin = if coin == "0.250" { "0.500" } else { "0.250" }
        expect set_coin(admin, "AED", coin).status() == 200
        expect schedule(admin, draft, date(30), date(31)).text_at("error") == "wrong_coin"
        draft = admin.post("/drafts", with_coin(sample_table, coin)).text_at("id")
      }
      :next_day => {
        today += 1
        wait_past(date(today))
      }
      :crash => {
        scenarios.power_loss()
        start([])
      }
    }

    // Each quote has an instant of its own, in which no change is being saved.
    wait(1s)
    for code in all_codes {
      card = admin.get("/branches/{code}/card")
      path = "/branches/{code}/quote?pesos=10000"
      quote = admin.get(path)
      quoted.push(("{path}&at={Clock.now()}", offer_in(quote)))
      if bookings.first_where(it => it.holds(code, today)) is some(current) {
        expect card.text_at("release") == current.id and card.text_at("branch.code") == code
        expect card.text_at("expires_at") == date(current.ends)
        expect card.json_at("prices.smallest_coin") == current.coin
        expect quote.text_at("release") == current.id
        expect quote.text_at("expires_at") == card.text_at("expires_at")
        expect quote.json_at("methods.1.quote") == card.json_at("prices.methods.1.examples.2.quote")
      } else {
        expect card.text_at("error") == "no_release" and quote.text_at("error") == "no_release"
      }
    }

    wait(1s)
  }

  for (path, offer) in quoted { expect offer_in(admin.get(path)) == offer }
}

test "the branches' cards agree with a plain list of releases" (actions: Actions) {
  with_server(() => check_against_list(actions))
}

test "a release reaches all of its branches, and a withdrawal clears them all" {
  with_server(() => check_against_list([
    :release(:both, 0, 2, :right),
    :release(:satwa, 1, 0, :right),
    :withdraw(0),
    :crash,
    :release(:satwa, 1, 0, :right),
    :release(:both, 0, 1, :right),
    :release(:both, 2, 0, :right),
    :next_day,
    :next_day,
    :withdraw(1),
  ]))
}

test "an extension fills a gap up to the next release, and holds that time against a new one" {
  with_server(() => check_against_list([
    :release(:both, 0, 0, :right),
    :release(:satwa, 2, 0, :right),
    :extend(1, 2),
    :extend(1, 1),
    :release(:deira, 1, 0, :right),
    :crash,
    :next_day,
    :withdraw(0),
    :extend(0, 1),
    :extend(1, 1),
    :next_day,
    :next_day,
    :extend(1, 1),
  ]))
}

// A real password hash matches nothing in a scene, so this adds another admin for it.
fn with_older_store(header: [u8], journal: [u8], scene: fn(TestClient)) {
  settings = ["ADMIN_NAME=lea", "ADMIN_PASSWORD=lea password"]
  files = [("data/state.0", header), ("data/state.1", journal)]
  scenarios.run(main, settings: settings, files: files, () => scene(log_in("lea")))
}

// The last build without coins saved this store, with the fives table in force at Deira until
// 9 March. prices.json is from the card that it served.
const old_header: [u8] = embed "../test/before_coins/state.0"
const old_journal: [u8] = embed "../test/before_coins/state.1"
const old_prices: Str = embed "../test/before_coins/prices.json"

test "a release from before currencies had coins runs on, and can be withdrawn" {
  with_older_store(old_header, old_journal, admin => {
    card = admin.get("/branches/deira/card")
    expect card.json_at("prices") == old_prices.trim()
    expect admin.get("/branches/deira/card.html").contains(coin_line("AED 5"))

    expect admin.get("/currencies").int_at("items.size") == 0
    refusal = schedule(admin, admin.get("/drafts").text_at("items.0.id"), date(9), date(10))
    expect refusal.status() == 409 and refusal.text_at("error") == "no_coin"
    expect withdraw(admin, card.text_at("release")).status() == 200
  })
}

test "the README's table prints as a page" {
  with_server(() => {
    office = open_office()
    draft = office.draft(sample_table.replace("Dubai standard", "<i>Dubai"))
    expect schedule(office.manager, draft, none, date(9)).status() == 201
    expect office.agent.get("/branches/satwa/card.html").status() == 403

    html = office.agent.get("/branches/deira/card.html").body
    expect html.contains("Expires 9 Mar 2027 04:00 (UTC+04:00)")
    expect html.contains("<td>₱5,000.00</td><td><b>AED 344.00</b></td>")
    expect html.contains("<td>AED 50.00</td><td>AED 999.75</td>")
    expect html.contains("a bonus of ₱100.00, if you hand over at least AED 500.00")
    expect not html.contains("Pasko") and not html.contains("<i>")
  })
}

test "a printed card shows all of an example's working, and each of a promotion's terms" {
  with_server(() => {
    office = open_office()
    terms = `"fee_off":5,"extra_rate":0.5,"bonus":40,"up_to":10000`
    draft = office.draft(
      march.replace(`"fee_off":15`, terms).replace(`"fee":10`, `"fee":10,"fee_percent":1.5`)
    )
    expect schedule(office.manager, draft, none, date(9)).status() == 201
    wait_past(date(3))

    // (330 - 10) × 15.5 + 40 = 5,000
    html = office.agent.get("/branches/deira/card.html").body
      .replace("\n", "")
      .replace("</td><td>", " | ")
    expect html.contains("₱5,000.00 | <b>AED 330.00</b> | AED 10.00 | 15.5 | ₱40.00 | ₱5,000.00")
    expect html.contains("₱20,000.00 | <b>AED 1,346.00</b> | AED 30.00 | 15.2 | ₱0.00 | ₱20,003.20")
    expect html.contains("AED 1,000.00 | AED 10,000.00 | AED 20.00 | 15.1<")
    expect html.contains("AED 50.00 | AED 50,000.00 | AED 10.00 + 1.5% | 15.2<")
    expect html.contains(
      "up to AED 5.00 off the fee, 0.5 added to the rate, a bonus of ₱40.00, on payments up to AED 10,000.00"
    )
    expect html.contains("₱200,000.00</td><td colspan='5'>Over the limit")
    expect html.contains("Expires 4 Mar 2027 04:00 (UTC+04:00)")
  })
}

// A browser lays out a line as a whole, apart from what's in a <bdi> or a block of its own.
test "a name that runs from right to left doesn't reorder the rest of its line" {
  with_server(() => {
    office = open_office()
    eid = "عيد"
    branch = json.object().put("name", eid).put("currency", "AED").put("time_zone", "Asia/Dubai")
    expect office.manager.put("/branches/deira", branch.finish()).status() == 200

    // Every name in the table begins with the same word.
    table = sample_table.replace(`"name": "`, "\"name\": \"{eid} ")
    expect schedule(office.manager, office.draft(table), none, date(9)).status() == 201

    (_, body) = office.agent.get("/branches/deira/card.html").body.cut_text("</title>")
    html = body else panic("the page has a title")
    expect html.count(eid) == 5
    expect html.count("<bdi>{eid}") + html.count("<h2>{eid}") == 5
  })
}

// The last build in which ™ counted saved this store, with a pair named "GCash" and "GCash™" in
// force at Deira until 9 March. prices.json is from the card that it served.
const twice_header: [u8] = embed "../test/before_name_rule/state.0"
const twice_journal: [u8] = embed "../test/before_name_rule/state.1"
const twice_prices: Str = embed "../test/before_name_rule/prices.json"

test "a saved release that lists a method twice runs on, but gets no more branches or time" {
  with_older_store(twice_header, twice_journal, admin => {
    card = admin.get("/branches/deira/card")
    expect card.json_at("prices") == twice_prices.trim()
    expect ask(admin, "cash=1000&method=GCash").int_at("methods.size") == 2

    (id, draft) = (card.text_at("release"), admin.get("/drafts").text_at("items.0.id"))
    for refusal in [
      schedule(admin, draft, none, date(9), ["karama"]),
      extend(admin, id, date(20)),
    ] {
      expect refusal.status() == 400 and refusal.contains("a method twice")
    }

    expect admin.get("/branches/deira/card").text_at("expires_at") == date(9)
    expect withdraw(admin, id).status() == 200
  })
}

test "a slip shows each method's working and change, and says when its limit is reached" {
  with_server(() => {
    office = office_with(sample_table)
    branch = `{"name":"Deira","currency":"AED","time_zone":"Asia/Dubai"}`
    expect office.manager.put("/branches/deira", branch).status() == 200
    card = office.agent.get("/branches/deira/card")

    text = slip(office.agent, "cash=5000")
    expect text.contains(
      "Deira · Handing over at most AED 5,000.00 | Expires {card.text_at("expires_local")} | Best for you: Bank deposit |"
    )
    expect text.contains(
      "Cash pickup | This method's limit is reached: it takes at most AED 3,000.00. | Hand over: AED 3,000.00 | Fee: AED 20.00 | Pesos per AED: 15.3 | Promotion: Pasalubong | Bonus: ₱100.00 | Arrives: ₱45,694.00 | Your change: AED 2,000.00 |"
    )
    expect text.contains(
      "Bank deposit | Hand over: AED 5,000.00 | Fee: AED 25.00 | Pesos per AED: 15.35 | Arrives: ₱76,366.25 | The fee comes out"
    )
    expect text.contains(
      coin_line("AED 0.25") + "Release {card.text_at("release")}, as of 1 Mar 2027"
    )

    expect office.agent.get("/branches/satwa/quote.html?cash=5000").status() == 403
    expect office.agent.get("/branches/deira/quote.html?cash=500.1").status() == 400
  })
}

test "a slip for one method doesn't call it the best" {
  with_server(() => {
    agent = office_with(sample_table).agent
    worse = slip(agent, "cash=1000&method=Bank+deposit")
    expect worse.contains("AED 999.75") and worse.contains("₱15,021.25")
    expect not worse.contains("Best for you")
    expect not slip(agent, "pesos=10000&method=Cash+pickup").contains("Best for you")

    expect slip(agent, "cash=1000").contains("Best for you: Cash pickup")
    expect ask(agent, "cash=1000&method=Bank+deposit").text_at("best") == "Bank deposit"
  })
}

type Tens = Int where 1 <= it <= 600
type Choice = Int where 0 <= it <= 1

test "a slip only calls a method the best if none on the card is better" (
  questions: [(Bool, Tens, Choice?)],
) {
  with_server(() => {
    agent = office_with(sample_table).agent
    card = agent.get("/branches/deira/card")
    for (is_cash, tens, choice) in questions {
      amount = if is_cash { "cash={10 * tens}" } else { "pesos={150 * tens}" }
      method = choice.map(i => "&method={card.text_at("prices.methods.{i}.name").percent_encode()}")
      praised = slip(agent, amount + (method else "")).cut_text("Best for you: ").1 else continue

      // A quote without `method` is proved to compare them all.
      expect praised.starts_with("{ask(agent, amount).text_at("best")} |")
    }
  })
}

test "a slip says why there's no quote, and gives the nearest one" {
  with_server(() => {
    agent = office_with(sample_table).agent
    small = slip(agent, "cash=40")
    expect small.count(
      "That's too little for this method. The smallest payment that delivers anything is: | Hand over: AED 50.00 |"
    ) == 2
    expect not small.contains("Best") and not small.contains("change")

    large = slip(agent, "pesos=50000&method=cash+pickup")
    expect large.contains("Delivering at least ₱50,000.00") and not large.contains("Bank")
    expect large.contains(
      "This method can't deliver that much within its limit of AED 3,000.00. The nearest is: | Hand over: AED 3,000.00 |"
    )
  })
}

test "a slip says so if a method delivers nothing at all" {
  with_server(() => {
    agent = office_with(with_payout_step(50_000)).agent
    for query in ["cash=3000", "pesos=100"] {
      expect slip(agent, query)
        .contains("Cash pickup | No payment by this method delivers anything. | Bank deposit")
    }
  })
}

test "a slip prints each name as its characters, where it can't reorder a line" {
  with_server(() => {
    office =
      office_with(sample_table.replace("Cash pickup", "<b>Cash").replace("Pasalubong", "<i>Gift"))
    branch = `{"name":"<u>Deira","currency":"AED","time_zone":"Asia/Dubai"}`
    expect office.manager.put("/branches/deira", branch).status() == 200

    html = office.agent.get("/branches/deira/quote.html?cash=1000").body
    expect html.contains("<h2>&lt;b&gt;Cash</h2>") and html.contains("<bdi>&lt;b&gt;Cash</bdi>")
    expect html.contains("<td>&lt;i&gt;Gift</td>") and html.contains("<bdi>&lt;u&gt;Deira</bdi>")
    expect not ["<b>Cash", "<i>", "<u>"].any(tag => html.contains(tag))
  })
}

// The last build without quotes saved this store. It had the sample table in force at Deira from
// 16:25:05.061 UTC on 8 January 2027, and withdrew it two seconds later.
const unquoted_header: [u8] = embed "../test/before_quotes/state.0"
const unquoted_journal: [u8] = embed "../test/before_quotes/state.1"

test "a release that was withdrawn before there were quotes is found for a past time" {
  with_older_store(unquoted_header, unquoted_journal, admin => {
    for second in ["05.061", "07.063"] {
      reply = ask_at(admin, "2027-01-08T16:25:{second}Z")
      expect reply.text_at("release") == admin.get("/releases").text_at("items.0.id")
      expect reply.text_at("withdrawn_at") == "2027-01-08T16:25:07.064Z"
      expect outline(reply, 1) == "quote 999.750 for 15021.25, change 0.250, at_limit false"
    }

    for second in ["05.060", "07.064"] {
      expect ask_at(admin, "2027-01-08T16:25:{second}Z").text_at("error") == "no_release"
    }
  })
}

test "a release from before currencies had coins is only extended once its coin is set" {
  with_older_store(old_header, old_journal, admin => {
    id = admin.get("/branches/deira/card").text_at("release")
    refusal = extend(admin, id, date(20))
    expect refusal.status() == 409 and refusal.text_at("error") == "no_coin"

    expect set_coin(admin, "AED", "5").status() == 201
    expect extend(admin, id, date(20)).status() == 200
  })
}

test "an agent can't tell that there's a draft, another branch or another branch's release" {
  set_time_limit(5m)
  secret = each("draft", "branch", "release")
  two_worlds.run(with_server, worlds => {
    office = open_office()
    expect schedule(office.manager, office.draft(march), none, date(9)).status() == 201
    draft = office.draft(april)
    made = worlds.secretly(
      owner: office.manager,
      outsiders: [office.agent, anonymous()],
      () => match secret {
        "draft" => office.manager.post("/drafts", april.replace("April", "May"))
        "branch" => put_branch(office.manager, "karama")
        else => schedule(office.manager, draft, none, date(2), ["satwa"])
      },
    )

    id = made.text_at(if secret == "branch" { "code" } else { "id" })
    for outsider in [office.agent, anonymous()] {
      _ = extend(outsider, id, date(12))
      _ = withdraw(outsider, id)
    }

    for code in ["deira", "satwa", "karama"] {
      worlds.also_get(["/branches/{code}/card", "/branches/{code}/card.html"])
      worlds.also_get(["/branches/{code}/quote?cash=500", "/branches/{code}/quote?cash=500.1"])
      worlds.also_get(["/branches/{code}/quote.html?cash=500"])
    }
  })
}

// Everyone works for one company, so a "customer" here is a branch and the people around it.
fn set_up_branch(name: Str) -> Customer {
  (admin, code) = (log_in("root"), name.lower_ascii())
  _ = put_branch(admin, code)
  _ = put_branch(admin, "{code}-kiosk")
  _ = add_user(admin, "{name}-manager", :manager)
  _ = add_user(admin, "{name}-pricer", :pricing)
  _ = add_user(admin, "{name}-agent", :agent, code)
  _ = log_in("{name}-agent").post(
    "/password",
    json.object()
      .put("password", "{name}-agent password")
      .put("new_password", "{name}-agent password")
      .finish(),
  )
  (manager, pricer, agent) =
    (log_in("{name}-manager"), log_in("{name}-pricer"), log_in("{name}-agent"))

  _ = set_coin(manager, "AED", "0.25")
  draft = pricer.post("/drafts", march.replace("March", name)).text_at("id")
  _ = schedule(manager, draft, none, date(5), [code, "{code}-kiosk"])
  _ = withdraw(manager, schedule(manager, draft, date(5), date(9), [code]).text_at("id"))
  _ = extend(manager, schedule(manager, draft, date(10), date(12), [code]).text_at("id"), date(14))
  _ = pricer.put("/drafts/{pricer.post("/drafts", march).text_at("id")}?revision=1", april)

  Customer {
    people: [admin, manager, pricer, agent],
    refused: [
      (manager, "/users/*"),
      (pricer, "/users/*"),
      (pricer, "POST PUT DELETE /* except /drafts/* /login /logout /password"),
      (
        agent,
        "/* except /branches/:code/card /branches/:code/card.html /branches/:code/quote /branches/:code/quote.html /login /logout /password /healthz",
      ),
    ],
  }
}

test "each route refuses the roles below it" {
  set_time_limit(5m)
  access_test.run(with_server, set_up_branch, [:shared("/*")])
}

test "no sequence of requests breaks a rule or panics" (seed: request_search.Seed) {
  request_search.run(with_server, seed, set_up_branch)
}
