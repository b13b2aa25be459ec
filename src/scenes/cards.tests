// Which rate card a branch has, and until when.
import tasks
import server/scenarios { anonymous, kill, start }
import ../main { with_server }
import ./office { office_with, open_office }
import ./requests { date, put_branch, schedule, wait_past, withdraw }
import ./tables { april, march, pair, sample_table }

with scenarios

test "a card follows the calendar, and expires when its prices next change" {
  with_server(() => {
    office = open_office()
    first = schedule(office.manager, office.draft(march), date(2), date(5)).text_at("id")
    second = schedule(office.manager, office.draft(april), date(5), date(6)).text_at("id")
    expect office.agent.get("/branches/deira/card").text_at("error") == "no_release"

    kill()
    start([])
    days = [
      (2, first, "348.500"),
      (3, first, "333.500"),
      (4, first, "348.500"),
      (5, second, "327.500"),
    ]
    for (day, release, payment) in days {
      wait_past(date(day))
      card = office.agent.get("/branches/deira/card")
      expect card.text_at("release") == release
      expect card.json_at("prices.methods.0.examples.0.quote.payment") == payment
      expect card.text_at("expires_at") == date(day + 1)
      expect card.text_at("expires_local") == "{day + 1} Mar 2027 04:00 (UTC+04:00)"
      expect card.header("cache-control").contains("no-store")
    }

    wait_past(date(6))
    expect office.agent.get("/branches/deira/card").text_at("error") == "no_release"
    expect withdraw(office.manager, second).text_at("error") == "already_over"

    third = schedule(office.manager, office.draft(march), none, date(9)).text_at("id")
    expect office.agent.get("/branches/deira/card").text_at("release") == third
  })
}

test "each branch has its own edition, and an agent sees only theirs" {
  with_server(() => {
    office = open_office()
    expect put_branch(office.manager, "deira-2").status() == 201
    draft = office.draft(april)
    expect schedule(office.manager, draft, none, date(9), ["deira-2", "satwa"]).status() == 201
    expect office.agent.get("/branches/deira/card").status() == 404
    expect schedule(office.manager, office.draft(march), none, date(2)).status() == 201

    card = office.agent.get("/branches/deira/card")
    expect card.text_at("prices.name") == "March" and card.text_at("expires_at") == date(2)
    expect office.pricer.get("/branches/satwa/card").text_at("prices.name") == "April"
    expect office.agent.get("/branches/satwa/card").status() == 403
    expect anonymous().get("/branches/deira/card").status() == 401
  })
}

test "an expiry's offset tells apart the hours that look the same when the clocks go back" {
  with_server(() => {
    office = open_office()
    draft = office.draft(pair("Pickup", "Bank"))  // It has no promotions.
    cases = [
      ("camden", "2027-10-31T00:30:59Z", "31 Oct 2027 01:30 (UTC+01:00)"),
      ("soho", "2027-10-31T01:30:00Z", "31 Oct 2027 01:30 (UTC+00:00)"),
    ]
    for (code, ends, local) in cases {
      expect put_branch(office.manager, code, zone: "Europe/London").status() == 201
      expect schedule(office.manager, draft, none, ends, [code]).status() == 201
      for page in ["card", "quote?cash=500"] {
        expect office.pricer.get("/branches/{code}/{page}").text_at("expires_local") == local
      }
    }
  })
}

test "a card ignores a query parameter that it doesn't take" {
  with_server(() => {
    expect office_with(sample_table).agent.get("/branches/deira/card?colour=red").status() == 200
  })
}

// A request that reads the time just before a release ends, and the data just after, sees the same.
test "a branch keeps its card if the clock goes back a little after a release is scheduled" {
  with_server(() => {
    office = open_office()
    first = schedule(office.manager, office.draft(march), none, date(2)).text_at("id")
    wait_past(date(2))
    expect schedule(office.manager, office.draft(april), none, date(9)).status() == 201

    scenarios.move_clock(-each(2s, 59m))
    card = office.agent.get("/branches/deira/card")
    expect card.status() == 200 and card.text_at("release") == first
  })
}

test "a branch keeps its release after a clock that ran ahead is put right" {
  with_server(() => {
    office = open_office()
    first = schedule(office.manager, office.draft(march), none, date(2)).text_at("id")
    scenarios.move_clock(24h)
    expect schedule(office.manager, office.draft(april), date(5), date(9)).status() == 201

    scenarios.move_clock(-24h)
    card = office.agent.get("/branches/deira/card")
    expect card.status() == 200 and card.text_at("release") == first
    expect schedule(office.manager, office.draft(april), none, date(2)).text_at("error")
      == "overlap"
  })
}

test "cards that are fetched while a release is replaced are wholly old or wholly new" {
  with_server(() => {
    office = open_office()
    old_id = schedule(office.manager, office.draft(march), none, date(9)).text_at("id")
    old_card = office.agent.get("/branches/deira/card")
    draft = office.draft(april)

    replies = simulate(only: [], () => tasks.map_index(4, i => {
      if i > 0 { return office.agent.get("/branches/deira/card") }
      expect withdraw(office.manager, old_id).status() == 200
      expect office.agent.get("/branches/deira/card").text_at("error") == "no_release"
      expect schedule(office.manager, draft, none, date(2)).status() == 201
      office.agent.get("/branches/deira/card")
    }))

    new_card = replies[0]
    expect new_card.text_at("prices.name") == "April"
    for reply in replies[1..] {
      if reply.status() == 404 { continue }  // It came between the two releases.
      whole = if reply.text_at("release") == old_id { old_card } else { new_card }
      for field in ["release", "expires_at", "prices"] {
        expect reply.json_at(field) == whole.json_at(field)
      }
    }
  })
}
