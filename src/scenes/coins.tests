// Each currency's smallest coin, and what it allows of drafts and releases.
import tasks
import server/scenarios { kill, start }
import ../main { with_server }
import ./office { Office, open_office }
import ./requests { coin_line, date, log_in, schedule, set_coin, wait_past }
import ./tables { fives_table, sample_table, with_coin }

with scenarios

test "a manager sets each currency's coin, and pricing staff list them after a restart" {
  with_server(() => {
    Office { admin, manager, pricer, agent } = open_office(has_coin: false)
    expect pricer.get("/currencies").int_at("items.size") == 0
    expect set_coin(pricer, "AED", "0.25").status() == 403
    expect set_coin(manager, "KWD", "0.005").status() == 201
    expect set_coin(admin, "AED", "1").status() == 201

    dirham = `{"code":"AED","smallest_coin":0.250}`
    changed = set_coin(manager, "AED", "0.25")
    expect changed.status() == 200 and changed.body == dirham

    kill()
    start([])
    expect pricer.get("/currencies").json_at("items")
      == "[" + dirham + `,{"code":"KWD","smallest_coin":0.005}]`
    expect agent.get("/currencies").status() == 403

    first = pricer.get("/currencies?limit=1")
    expect first.json_at("items") == "[{dirham}]"
    expect pricer.get("/currencies?from={first.text_at("next")}").text_at("items.0.code") == "KWD"
  })
}

test "a currency has three capital letters, and its coin has the limits of a table's" {
  with_server(() => {
    root = log_in("root")
    for code in ["aed", "AE", "AEDS", "AE1"] { expect set_coin(root, code, "0.25").status() == 404 }
    for coin in ["0", "0.0005", "0.2505", "-1", "1000000.001", "null"] {
      expect set_coin(root, "AED", coin).status() == 400
    }

    expect set_coin(root, "AED", "0.001").status() == 201
    expect set_coin(root, "AED", "1000000").status() == 200
  })
}

test "of two coins that are set at once, one is the first and the other is kept" {
  with_server(() => {
    root = log_in("root")
    coins = ["0.250", "0.500"]
    statuses =
      simulate(only: [], () => tasks.map_index(2, i => set_coin(root, "AED", coins[i]).status()))
    expect statuses.sorted() == [200, 201]
    expect root.get("/currencies").json_at("items.0.smallest_coin")
      == if statuses[0] == 200 { coins[0] } else { coins[1] }
  })
}

test "a table can't hide a backward step by stating a larger coin" {
  with_server(() => {
    office = open_office()
    refusal = office.pricer.post("/drafts", fives_table)
    expect refusal.status() == 409 and refusal.text_at("error") == "wrong_coin"
    expect refusal.text_at("field") == "smallest_coin"
    expect refusal.text_at("message") == "smallest_coin: The currency's smallest coin is 0.250."
    expect office.pricer.get("/drafts").int_at("items.size") == 0

    in_quarters = fives_table.replace(`"smallest_coin": 5`, `"smallest_coin": 0.25`)
    honest = office.pricer.post("/drafts", in_quarters)
    expect honest.status() == 422 and honest.text_at("error") == "backward_steps"

    smaller = office.pricer.post("/drafts", with_coin(sample_table, "0.05"))
    expect smaller.status() == 409 and smaller.text_at("error") == "wrong_coin"
    saved = office.pricer.post("/drafts", with_coin(sample_table, "0.250"))
    expect saved.status() == 201

    id = saved.text_at("id")
    revised = office.pricer.put("/drafts/{id}?revision=1", fives_table)
    expect revised.status() == 409 and revised.text_at("error") == "wrong_coin"
    expect revised.text_at("field") == "smallest_coin"
    expect office.pricer.get("/drafts/{id}").int_at("revision") == 1
  })
}

test "nothing is released until a manager has set its own currency's coin" {
  with_server(() => {
    office = open_office(has_coin: false)
    expect set_coin(office.manager, "USD", "0.25").status() == 201
    draft = office.draft(sample_table)
    refusal = schedule(office.manager, draft, none, date(9))
    expect refusal.status() == 409 and refusal.text_at("error") == "no_coin"
    expect office.agent.get("/branches/deira/card").text_at("error") == "no_release"

    expect set_coin(office.pricer, "AED", "0.25").status() == 403
    expect set_coin(office.manager, "AED", "0.25").status() == 201
    expect set_coin(office.manager, "AED", "0.25").status() == 200
    expect schedule(office.manager, draft, none, date(9)).status() == 201
    card = office.agent.get("/branches/deira/card")
    expect card.json_at("prices.methods.0.examples.0.quote.payment") == "81.000"
    expect office.agent.get("/branches/deira/card.html").contains(coin_line("AED 0.25"))
  })
}

test "a draft with another coin can be read, corrected and deleted, but not released" {
  with_server(() => {
    office = open_office(has_coin: false)
    (draft, spare) = (office.draft(fives_table), office.draft(fives_table))
    expect set_coin(office.manager, "AED", "0.25").status() == 201
    refusal = schedule(office.manager, draft, none, date(9))
    expect refusal.status() == 409 and refusal.text_at("error") == "wrong_coin"
    expect refusal.text_at("message") == "The currency's smallest coin is 0.250."

    expect office.pricer.get("/drafts/{draft}").status() == 200
    expect office.pricer.get("/drafts/{draft}/preview").status() == 200
    expect office.pricer.delete("/drafts/{spare}").status() == 204
    expect office.pricer.put("/drafts/{draft}?revision=1", fives_table).status() == 409
    expect office.pricer.put("/drafts/{draft}?revision=1", sample_table).status() == 200
    expect schedule(office.manager, draft, none, date(9), revision: 2).status() == 201
  })
}

test "a release runs on with its own coin, and the next one needs the new coin" {
  with_server(() => {
    office = open_office()
    draft = office.draft(sample_table)
    expect schedule(office.manager, draft, none, date(2)).status() == 201
    before = office.agent.get("/branches/deira/card")
    expect set_coin(office.manager, "AED", "0.5").status() == 200

    card = office.agent.get("/branches/deira/card")
    expect card.json_at("prices") == before.json_at("prices")
    expect card.json_at("prices.methods.0.examples.3.quote.payment") == "1320.750"
    expect office.agent.get("/branches/deira/card.html").contains(coin_line("AED 0.25"))

    refusal = schedule(office.manager, draft, date(2), date(3))
    expect refusal.status() == 409 and refusal.text_at("error") == "wrong_coin"
    expect office.pricer.put("/drafts/{draft}?revision=1", with_coin(sample_table, "0.5")).status()
      == 200
    expect schedule(office.manager, draft, date(2), date(3), revision: 2).status() == 201

    wait_past(date(2))
    next = office.agent.get("/branches/deira/card")
    expect next.json_at("prices.methods.0.examples.3.quote.payment") == "1321.000"
    expect next.json_at("prices.methods.0.examples.3.quote.delivers") == "20005.00"
    expect office.agent.get("/branches/deira/card.html").contains(coin_line("AED 0.50"))
  })
}

test "a table that's sent while its coin changes is either saved whole or refused" {
  with_server(() => {
    office = open_office()
    draft = office.draft(sample_table)
    replies = simulate(only: [], () => tasks.map_index(3, i => match i {
      0 => set_coin(office.manager, "AED", "0.5")
      1 => schedule(office.manager, draft, none, date(9))
      else => office.pricer.post("/drafts", sample_table)
    }))

    expect replies[0].status() == 200
    for reply in replies[1..] {
      expect reply.status() == 201 or reply.text_at("error") == "wrong_coin"
    }

    saved = office.pricer.get("/releases").int_at("items.size")
      + office.pricer.get("/drafts").int_at("items.size")
    expect saved == 1 + replies.count(reply => reply.status() == 201)
  })
}
