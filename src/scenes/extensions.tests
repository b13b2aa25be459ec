// Putting off a release's end.
import tasks
import server/scenarios { Reply, kill, start, wait }
import ../main { with_server }
import ./office { Office, open_office }
import ./requests {
  ask, ask_at, date, extend, log_in, schedule, set_clock, set_coin, slip, wait_past, withdraw,
}
import ./tables { sample_table }

with scenarios

// Opens the office on 28 February, and releases the sample table to both branches from 1 March.
fn office_in_march(ends: Text = date(8)) -> (Office, Text) {
  set_clock(date(28, "12:00", month: 2))
  office = open_office()
  draft = office.draft(sample_table)
  release = schedule(office.manager, draft, date(1, "08:00"), ends, ["deira", "satwa"])
  (office, release.text_at("id"))
}

test "a manager puts off a release's end, and its cards, quotes and slips run until the new one" {
  with_server(() => {
    (office, id) = office_in_march()
    wait_past(date(7, "10:00"))
    expect office.expiry() == "8 Mar 2027 04:00 (UTC+04:00)"
    before = office.pricer.get("/releases/{id}")
    expect not before.contains("extended")
      and not office.pricer.get("/releases").contains("extended")
    prices = office.agent.get("/branches/deira/card").json_at("prices")

    reply = extend(office.manager, id, "2027-03-10T04:00:00+04:00")
    expect reply.status() == 200 and reply.text_at("ends") == date(10)
    for field in ["id", "starts", "scheduled"] {
      expect reply.json_at(field) == before.json_at(field)
    }

    expect reply.text_at("extended.by") == "mara"
    expect reply.text_at("extended.at").starts_with("2027-03-07T10:00:0")

    new_end = "10 Mar 2027 04:00 (UTC+04:00)"
    expect office.expiry() == new_end
    for code in ["deira", "satwa"] {
      card = office.pricer.get("/branches/{code}/card")
      expect card.text_at("release") == id and card.json_at("prices") == prices
    }

    expect office.pricer.get("/releases").json_at("items") == "[{reply.body}]"
    shown = office.pricer.get("/releases/{id}")
    for field in ["ends", "extended"] { expect shown.json_at(field) == reply.json_at(field) }
    for field in ["branches", "table"] { expect shown.json_at(field) == before.json_at(field) }

    for when in [date(8), date(9, "23:59")] {
      wait_past(when)
      quote = ask(office.agent, "cash=500")
      expect quote.text_at("release") == id and quote.text_at("expires_local") == new_end
      expect quote.json_at("methods.0.quote.delivers") == "7472.00"
      expect slip(office.agent, "cash=500").contains("Expires {new_end}")
    }

    wait_past(date(10))
    expect office.expiry() == "no_release"
    refusal = ask(office.agent, "cash=500")
    expect refusal.status() == 404 and refusal.text_at("error") == "no_release"
  })
}

test "an extension needs a manager, a later end and a release that isn't withdrawn" {
  with_server(() => {
    (office, id) = office_in_march()
    wait_past(date(7, "10:00"))
    (manager, later) = (office.manager, date(10))
    before = manager.get("/releases/{id}").body
    for client in [office.pricer, office.agent] { expect extend(client, id, later).status() == 403 }

    bad_ends = [date(8), date(7, "23:00"), "9999-12-31T23:00:00-04:00", "soon"]
    var refusals = bad_ends.map(ends => extend(manager, id, ends))
    for body in [`{}`, `{"ends":null}`, ""] {
      refusals.push(manager.post("/releases/{id}/extend", body))
    }

    for refusal in refusals {
      expect refusal.status() == 400 and refusal.text_at("field") == "ends"
    }

    expect extend(manager, "unknown", later).status() == 404
    expect manager.get("/releases/{id}").body == before

    expect withdraw(manager, id).status() == 200
    too_late = extend(manager, id, later)
    expect too_late.status() == 409 and too_late.text_at("error") == "already_over"
    expect office.expiry() == "no_release"
  })
}

test "a release can be extended before it starts and again, and then withdrawn" {
  with_server(() => {
    (office, id) = office_in_march()
    expect extend(office.manager, id, date(10)).text_at("extended.by") == "mara"
    expect extend(office.admin, id, date(12)).text_at("extended.by") == "root"
    wait_past(date(1, "07:59"))
    expect office.expiry() == "no_release"

    kill()
    start([])
    wait_past(date(1, "08:00"))
    expect office.expiry() == "12 Mar 2027 04:00 (UTC+04:00)"

    wait_past(date(11, "12:00"))
    withdrawal = withdraw(office.manager, id)
    expect withdrawal.status() == 200 and withdrawal.text_at("extended.by") == "root"
    expect office.expiry() == "no_release"
  })
}

test "an extension that runs into another release at one branch reaches none of them" {
  with_server(() => {
    (office, id) = office_in_march()
    draft = office.draft(sample_table)
    next = schedule(office.manager, draft, date(9), date(11), ["satwa"]).text_at("id")
    wait_past(date(7, "10:00"))
    before = office.pricer.get("/releases/{id}").body
    for ends in [date(9, "00:01"), date(11), date(12)] {
      refusal = extend(office.manager, id, ends)
      expect refusal.status() == 409 and refusal.text_at("error") == "overlap"
      expect refusal.text_at("field") == "branches[1]"
    }

    expect office.pricer.get("/releases/{id}").body == before
    expect office.expiry() == "8 Mar 2027 04:00 (UTC+04:00)"

    // The two may touch, and a withdrawn one is no longer in the way.
    expect extend(office.manager, id, date(9)).status() == 200
    expect withdraw(office.manager, next).status() == 200
    expect extend(office.manager, id, date(12)).status() == 200
    expect schedule(office.manager, draft, date(11), date(13)).text_at("error") == "overlap"
  })
}

test "a release that has ended isn't extended over the time when there was no card" {
  with_server(() => {
    (office, id) = office_in_march()
    wait_past(date(8, "09:00"))
    refusal = extend(office.manager, id, date(10))
    expect refusal.status() == 409 and refusal.text_at("error") == "already_over"
    expect office.expiry() == "no_release"
    expect ask_at(office.pricer, date(8, "08:00")).text_at("error") == "no_release"
  })
}

test "an extended release keeps its prices, whatever becomes of its draft and its coin" {
  with_server(() => {
    (office, id) = office_in_march()
    draft = office.pricer.get("/releases/{id}").text_at("draft")
    wait_past(date(2, "12:00"))
    revised = sample_table.replace(`"rate": 15.3}`, `"rate": 15.4}`)
    expect office.pricer.put("/drafts/{draft}?revision=1", revised).status() == 200
    wait_past(date(3, "12:00"))
    expect office.pricer.delete("/drafts/{draft}").status() == 204

    wait_past(date(7, "12:00"))
    expect extend(office.manager, id, date(10)).status() == 200
    if each(false, true) {
      expect set_coin(office.manager, "AED", "0.5").status() == 200
    }

    wait_past(date(9, "12:00"))
    quote = ask(office.agent, "cash=1000")
    expect quote.json_at("methods.0.quote.delivers") == "15094.00"
    expect quote.json_at("methods.0.quote.rate") == "15.300000"
    expect quote.json_at("methods.1.quote.payment") == "999.750"
  })
}

test "an extended release's promotions keep their own times" {
  with_server(() => {
    (_, id) = office_in_march(date(10, month: 12))
    set_clock(date(9, "12:00", month: 12))
    (manager, agent) = (log_in("mara"), log_in("ana"))
    expect extend(manager, id, date(20, month: 12)).status() == 200
    expect agent.get("/branches/deira/card").text_at("expires_local")
      == "16 Dec 2027 00:00 (UTC+04:00)"

    wait_past(date(17, "12:00", month: 12))
    quote = ask(agent, "cash=1000")
    expect quote.json_at("methods.1.quote.delivers") == "15300.00"
    expect quote.text_at("methods.1.quote.promotion") == "Pasko"
    expect quote.text_at("expires_local") == "20 Dec 2027 04:00 (UTC+04:00)"
  })
}

// AED 500 delivers less than AED 499.75 does, but not less than AED 495.
const coarse_table = """
  \{"name":"Coarse","currency":"AED","smallest_coin":5,"methods":[
    \{"name":"Cash pickup","max_payment":5000,
     "bands":[\{"from":50,"fee":15,"rate":15.2},\{"from":500,"fee":20,"rate":15.2}]}]}
  """

test "a release isn't extended while its currency has another coin, but runs on until withdrawn" {
  with_server(() => {
    office = open_office()
    manager = office.manager
    expect set_coin(manager, "AED", "5").status() == 200
    id = schedule(manager, office.draft(coarse_table), none, date(2), ["deira", "satwa"])
      .text_at("id")
    prices = office.agent.get("/branches/deira/card").json_at("prices")
    expect set_coin(manager, "AED", "0.25").status() == 200

    next_year = "2028-03-02T00:00:00Z"
    refusal = extend(manager, id, next_year)
    expect refusal.status() == 409 and refusal.text_at("error") == "wrong_coin"
    expect not manager.get("/releases/{id}").contains("extended")
    for code in ["deira", "satwa"] {
      card = manager.get("/branches/{code}/card")
      expect card.json_at("prices") == prices and card.text_at("expires_at") == date(2)
    }

    expect set_coin(manager, "AED", "5").status() == 200
    expect extend(manager, id, next_year).status() == 200
    expect set_coin(manager, "AED", "0.25").status() == 200
    expect withdraw(manager, id).status() == 200
  })
}

test "a past quote expires when the card of its moment did, however often the end has moved since" {
  with_server(() => {
    (office, id) = office_in_march()
    var quotes = List<Reply>()
    for (when, ends) in [(date(7, "10:00"), date(10)), (date(9, "10:00"), date(12))] {
      wait_past(when)
      quotes.push(ask(office.agent, "cash=1000"))
      wait(1s)
      expect extend(office.manager, id, ends).status() == 200
      wait(1s)
      quotes.push(ask(office.agent, "cash=1000"))
    }

    expect quotes.map(it => it.text_at("expires_local"))
      == [8, 10, 10, 12].map(day => "{day} Mar 2027 04:00 (UTC+04:00)")

    kill()
    start([])
    for quote in quotes {
      expect ask_at(office.pricer, quote.text_at("issued_at")).body == quote.body
    }
  })
}

test "of an extension and a new release that want the same day at once, only one gets it" {
  with_server(() => {
    office = open_office()
    draft = office.draft(sample_table)
    id = schedule(office.manager, draft, none, date(5), ["deira", "satwa"]).text_at("id")
    statuses = simulate(only: [], () => tasks.map_index(2, i => match i {
      0 => extend(office.manager, id, date(7)).status()
      else => schedule(office.admin, draft, date(6), date(9), ["satwa"]).status()
    }))

    expect statuses == [200, 409] or statuses == [409, 201]
    expect office.expiry() == "{if statuses[0] == 200 { 7 } else { 5 }} Mar 2027 04:00 (UTC+04:00)"
  })
}

test "an extension that's sent while its coin changes is either saved whole or refused" {
  with_server(() => {
    office = open_office()
    id = schedule(office.manager, office.draft(sample_table), none, date(5), ["deira", "satwa"])
      .text_at("id")
    replies = simulate(only: [], () => tasks.map_index(2, i => match i {
      0 => extend(office.manager, id, date(7))
      else => set_coin(office.admin, "AED", "0.5")
    }))

    is_saved = replies[0].status() == 200
    expect replies[1].status() == 200 and (is_saved or replies[0].text_at("error") == "wrong_coin")
    expect office.expiry() == "{if is_saved { 7 } else { 5 }} Mar 2027 04:00 (UTC+04:00)"
  })
}

test "extensions that are sent together never shorten a release, or undo its withdrawal" {
  with_server(() => {
    office = open_office()
    id = schedule(office.manager, office.draft(sample_table), none, date(5), ["deira", "satwa"])
      .text_at("id")
    statuses = simulate(
      only: [],
      () => tasks.map_index(2, i => extend(office.manager, id, date(6 + i)).status()),
    )
    expect statuses == [200, 200] or statuses == [400, 200]
    expect office.expiry() == "7 Mar 2027 04:00 (UTC+04:00)"

    last = simulate(only: [], () => tasks.map_index(2, i => match i {
      0 => extend(office.manager, id, date(8)).status()
      else => withdraw(office.admin, id).status()
    }))

    expect last == [200, 200] or last == [409, 200]
    expect office.expiry() == "no_release"
  })
}

test "whatever fails, a new end reaches both branches or neither, and a retry is answered" {
  set_time_limit(5m)
  with_server(() => {
    office = open_office()
    id = schedule(office.manager, office.draft(sample_table), none, date(20), ["deira", "satwa"])
      .text_at("id")
    wait_past(date(10))  // A clock that jumps back then still finds it started.
    manager = office.manager.with_header("idempotency-key", "longer")
    reply = simulate(() => extend(manager, id, date(25)))

    is_saved = office.pricer.get("/releases/{id}").contains("extended")
    if reply.end is :status(200) { expect is_saved }
    expect office.expiry() == "{if is_saved { 25 } else { 20 }} Mar 2027 04:00 (UTC+04:00)"

    expect extend(manager, id, date(25)).status() == 200
    expect office.expiry() == "25 Mar 2027 04:00 (UTC+04:00)"
  })
}
