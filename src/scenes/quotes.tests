// Quotes for a customer's own amount, now and at a past time.
import tasks
import server/scenarios { anonymous, kill, start, wait }
import ../main { with_server }
import ./office { office_with, open_office }
import ./requests {
  add_user, ask, ask_at, date, log_in, offer_in, outline, put_branch, schedule, set_clock, set_coin,
  wait_past, withdraw,
}
import ./tables { april, march, sample_table, with_payout_step }

with scenarios

test "cash is quoted the most pesos that it can deliver, for the smallest payment" {
  with_server(() => {
    agent = office_with(sample_table).agent
    reply = ask(agent, "cash=500")
    expect reply.json_at("methods.0")
      == `{"name":"Cash pickup","quote":{"payment":500.000,"fee":15.000,"rate":15.200000,"bonus":100.00,"delivers":7472.00,"promotion":"Pasalubong"},"change":0.000,"at_limit":false}`
    expect outline(reply, 1) == "quote 499.750 for 7472.50, change 0.250, at_limit false"
    expect reply.json_at("methods.1.quote.fee") == "9.750"
    expect reply.text_at("best") == "Bank deposit"
    expect reply.json_at("cash") == "500.000" and not reply.contains(`"pesos"`)

    card = agent.get("/branches/deira/card")
    for field in ["branch", "release", "expires_at", "expires_local"] {
      expect reply.json_at(field) == card.json_at(field)
    }

    larger = ask(agent, "cash=1000")
    expect outline(larger, 0) == "quote 1000.000 for 15094.00, change 0.000, at_limit false"
    expect outline(larger, 1) == "quote 999.750 for 15021.25, change 0.250, at_limit false"
    expect larger.text_at("best") == "Cash pickup"
  })
}

test "pesos are quoted the smallest payment that delivers them, as an example is" {
  with_server(() => {
    agent = office_with(sample_table).agent
    cases = [
      ("7400", "quote 500.000 for 7472.00", "quote 495.000 for 7400.06", "Bank deposit"),
      ("10000", "quote 666.500 for 10002.00", "quote 667.250 for 10000.18", "Cash pickup"),
      ("100", "quote 50.000 for 532.00", "quote 50.000 for 678.62", "Bank deposit"),
      (
        "50000",
        "out_of_reach, nearest 3000.000 for 45694.00",
        "quote 3282.500 for 50002.62",
        "Bank deposit",
      ),
    ]
    for (pesos, pickup, bank, best) in cases {
      reply = ask(agent, "pesos={pesos}")
      expect outline(reply, 0) == pickup and outline(reply, 1) == bank
      expect reply.text_at("best") == best
      expect reply.json_at("pesos") == "{pesos}.00" and not reply.contains(`"cash"`)
    }

    card = agent.get("/branches/deira/card")
    for i in 0..2 {
      expect ask(agent, "pesos=10000").json_at("methods.{i}.quote")
        == card.json_at("prices.methods.{i}.examples.2.quote")
    }
  })
}

test "a quote says when cash is too little for a method, or over its limit" {
  with_server(() => {
    agent = office_with(sample_table).agent
    small = ask(agent, "cash=40")
    expect outline(small, 0) == "too_little, nearest 50.000 for 532.00"
    expect outline(small, 1) == "too_little, nearest 50.000 for 678.62"
    expect not small.contains(`"best"`)

    expect outline(ask(agent, "cash=3000"), 0)
      == "quote 3000.000 for 45694.00, change 0.000, at_limit false"
    large = ask(agent, "cash=5000")
    expect outline(large, 0) == "quote 3000.000 for 45694.00, change 2000.000, at_limit true"
    expect outline(large, 1) == "quote 5000.000 for 76366.25, change 0.000, at_limit false"
    expect large.text_at("best") == "Bank deposit"
  })
}

test "a payment that delivers nothing is never quoted" {
  with_server(() => {
    office = office_with(with_payout_step(1_000))
    expect outline(ask(office.agent, "cash=60"), 0) == "too_little, nearest 81.000 for 1000.00"
    expect outline(ask(office.agent, "cash=140"), 0)
      == "quote 81.000 for 1000.00, change 59.000, at_limit false"
    expect outline(ask(office.agent, "pesos=50000"), 0)
      == "out_of_reach, nearest 2954.750 for 45000.00"

    useless = office.draft(with_payout_step(50_000))
    expect schedule(office.manager, useless, none, date(9), ["satwa"]).status() == 201
    expect outline(office.pricer.get("/branches/satwa/quote?cash=3000"), 0) == "too_little"
  })
}

test "the most cash at the highest rate is quoted in full" {
  terms = `"max_payment":1000000000,"bands":[{"from":1,"fee":0,"rate":10000}]`
  table = """
    \{"name":"Vast","currency":"AED","smallest_coin":0.25,
     "methods":[\{"name":"A",{terms}},\{"name":"B",{terms}}]}
    """
  with_server(() => {
    agent = office_with(table).agent
    reply = ask(agent, "cash=1000000000")
    for i in 0..2 {
      expect outline(reply, i)
        == "quote 1000000000.000 for 10000000000000.00, change 0.000, at_limit false"
    }

    expect reply.text_at("best") == "A"
    expect ask(agent, "cash=1000000000.25").status() == 400
  })
}

test "a quote takes one amount, within the limits and in the release's own coin" {
  with_server(() => {
    office = office_with(sample_table)
    for query in ["cash=500&pesos=100", "", "cash=500&pesos=", "cash=500&cash=600"] {
      expect ask(office.agent, query).status() == 400
    }

    for cash in ["0", "-500", "500.0001", "many", ""] {
      expect ask(office.agent, "cash={cash}").status() == 400
    }

    for pesos in ["0", "0.001", "1000000000.01"] {
      expect ask(office.agent, "pesos={pesos}").status() == 400
    }

    refusal = ask(office.agent, "cash=500.1")
    expect refusal.status() == 400 and refusal.text_at("field") == "cash"
    expect refusal.text_at("message").contains("0.25")

    expect set_coin(office.manager, "AED", "0.5").status() == 200
    expect ask(office.agent, "cash=500.25").json_at("methods.0.quote.delivers") == "7475.00"
  })
}

test "a quote is for whoever may fetch the card, while there is one" {
  with_server(() => {
    office = office_with(sample_table)
    expect add_user(office.admin, "bo", :agent, "satwa").status() == 201
    expect ask(log_in("bo"), "cash=500").status() == 403
    expect ask(anonymous(), "cash=500").status() == 401

    id = ask(office.pricer, "cash=500").text_at("release")
    expect withdraw(office.manager, id).status() == 200
    refusal = ask(office.agent, "cash=500")
    expect refusal.status() == 404 and refusal.text_at("error") == "no_release"
  })
}

test "pricing staff get the quote that a branch would have given at a past time" {
  with_server(() => {
    set_clock(date(15, "03:00", month: 12))
    office = open_office()
    drafts = [sample_table, sample_table.replace(`"rate": 15.3}`, `"rate": 15.4}`)].map(
      table => office.draft(table)
    )
    new_year = "2028-01-01T00:00:00+04:00"
    first = schedule(office.manager, drafts[0], "2027-12-15T08:00:00+04:00", new_year).text_at("id")

    wait_past(date(16, "06:00", month: 12))
    withdrawn_at = withdraw(office.manager, first).text_at("withdrawn.at")
    second =
      schedule(office.manager, drafts[1], date(16, "07:00", month: 12), new_year).text_at("id")

    wait_past(date(16, "08:00", month: 12))
    expect set_coin(office.manager, "AED", "0.5").status() == 200
    for id in drafts { expect office.pricer.delete("/drafts/{id}").status() == 204 }
    kill()
    start([])

    plain = ask_at(office.pricer, "2027-12-15T09:00:00+04:00")
    expect plain.text_at("release") == first and plain.text_at("withdrawn_at") == withdrawn_at
    expect plain.text_at("issued_at") == "2027-12-15T05:00:00.000Z"
    expect outline(plain, 1) == "quote 999.750 for 15021.25, change 0.250, at_limit false"
    expect plain.text_at("expires_local") == "16 Dec 2027 00:00 (UTC+04:00)"

    pasko = ask_at(office.pricer, date(16, "05:00", month: 12))
    expect pasko.text_at("release") == first
    expect outline(pasko, 1) == "quote 1000.000 for 15300.00, change 0.000, at_limit false"
    expect pasko.text_at("methods.1.quote.promotion") == "Pasko"
    expect pasko.text_at("expires_local") == "26 Dec 2027 00:00 (UTC+04:00)"

    for at in [date(15, "03:59", month: 12), withdrawn_at, date(16, "06:30", month: 12)] {
      refusal = ask_at(office.pricer, at)
      expect refusal.status() == 404 and refusal.text_at("error") == "no_release"
    }

    later = ask_at(office.pricer, date(16, "07:00", month: 12))
    expect later.text_at("release") == second and not later.contains("withdrawn_at")
    expect later.json_at("methods.0.quote.delivers") == "15192.00"

    expect ask_at(office.pricer, date(16, "09:00", month: 12)).status() == 400
    expect ask_at(office.pricer, "").status() == 400
    expect ask_at(office.agent, date(15, "05:00", month: 12)).status() == 403
    expect office.pricer.get("/branches/deira/quote.html?cash=1000&at=2027-12-15T05:00:00Z")
        .status()
      == 400
  })
}

test "a past quote has the branch's name and time zone as they are today" {
  with_server(() => {
    office = office_with(sample_table)
    quote = ask(office.agent, "cash=500")
    expect quote.text_at("expires_local") == "9 Mar 2027 04:00 (UTC+04:00)"
    moved = put_branch(office.manager, "deira", zone: "Asia/Manila", name: "Deira Creek")
    expect moved.status() == 200

    past = ask(office.pricer, "cash=500&at={quote.text_at("issued_at")}")
    for field in ["methods", "expires_at"] { expect past.json_at(field) == quote.json_at(field) }
    expect past.text_at("branch.name") == "Deira Creek"
    expect past.text_at("expires_local") == "9 Mar 2027 08:00 (UTC+08:00)"
  })
}

test "quotes that are asked for while a release is replaced are wholly old or wholly new" {
  with_server(() => {
    office = office_with(march)
    old_quote = ask(office.agent, "cash=1000")
    (old_id, draft) = (old_quote.text_at("release"), office.draft(april))
    wait(1s)

    replies = simulate(only: [], () => tasks.map_index(4, i => {
      if i == 1 { return ask_at(office.pricer, old_quote.text_at("issued_at")) }
      if i > 1 { return ask(office.agent, "cash=1000") }
      expect withdraw(office.manager, old_id).status() == 200
      expect schedule(office.manager, draft, none, date(2)).status() == 201
      ask(office.agent, "cash=1000")
    }))

    new_quote = replies[0]
    expect new_quote.json_at("methods") != old_quote.json_at("methods")
    expect replies[1].text_at("release") == old_id
    for reply in replies[1..] {
      if reply.status() == 404 { continue }  // It came between the two releases.
      whole = if reply.text_at("release") == old_id { old_quote } else { new_quote }
      expect offer_in(reply) == offer_in(whole)
    }
  })
}
