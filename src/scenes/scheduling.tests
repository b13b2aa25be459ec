// Scheduling a draft as a release, and listing both.
import tasks
import server/scenarios
import ../main { with_server }
import ./office { open_office }
import ./requests { date, put_branch, schedule, wait_past, withdraw }
import ./tables { april, march }

with scenarios

test "a manager releases the revision that they saw, and later edits don't reach it" {
  with_server(() => {
    office = open_office()
    draft = office.draft(march)
    expect schedule(office.pricer, draft, date(2), date(5)).status() == 403
    id = schedule(office.manager, draft, date(2), date(5)).text_at("id")

    expect office.pricer.put("/drafts/{draft}?revision=1", april).status() == 200
    expect schedule(office.manager, draft, date(5), date(9)).text_at("error") == "draft_changed"
    expect office.pricer.delete("/drafts/{draft}").status() == 204

    release = office.pricer.get("/releases/{id}")
    expect release.text_at("table.name") == "March" and release.text_at("scheduled.by") == "mara"
  })
}

test "a release with a bad time or branch is refused whole" {
  with_server(() => {
    office = open_office()
    (manager, draft) = (office.manager, office.draft(march))
    expect put_branch(manager, "central", "HKD").status() == 201

    expect schedule(manager, draft, date(1), date(5)).status() == 400
    expect schedule(manager, draft, date(5), date(5)).status() == 400
    expect schedule(manager, draft, none, date(1)).status() == 400
    expect schedule(manager, draft, date(2), date(5), []).status() == 400
    expect schedule(manager, draft, date(2), date(5), ["deira", "deira"]).status() == 400
    expect schedule(manager, draft, date(2), date(5), ["deira", "nowhere"]).text_at("field")
      == "branches[1]"
    expect schedule(manager, draft, date(2), date(5), ["deira", "central"]).text_at("error")
      == "wrong_currency"
    expect manager.get("/releases").int_at("items.size") == 0
    expect schedule(manager, draft, date(2), date(5)).status() == 201
  })
}

test "a release has at most 5,000 branches" {
  with_server(() => {
    office = open_office()
    codes = List.filled_by(5_001, i => "b{i}")
    refusal = schedule(office.manager, office.draft(march), none, date(9), codes)
    expect refusal.status() == 400
    expect refusal.text_at("message") == "A release has 1 to 5,000 branches."
  })
}

test "releases may touch but not overlap, until one is withdrawn" {
  with_server(() => {
    office = open_office()
    (manager, draft) = (office.manager, office.draft(march))
    id = schedule(manager, draft, date(10), date(20)).text_at("id")
    for (starts, ends) in [(5, 11), (19, 25), (12, 18), (5, 25), (10, 20)] {
      expect schedule(manager, draft, date(starts), date(ends)).text_at("error") == "overlap"
    }

    expect schedule(manager, draft, date(10), date(20), ["satwa"]).status() == 201
    expect schedule(manager, draft, date(5), date(10)).status() == 201
    expect schedule(manager, draft, date(20), date(25)).status() == 201

    expect withdraw(office.pricer, id).status() == 403
    expect withdraw(manager, id).text_at("withdrawn.by") == "mara"
    expect schedule(manager, draft, date(10), date(20)).status() == 201

    // Withdrawing the first again mustn't take its replacement off the calendar.
    expect withdraw(manager, id).status() == 409
    expect schedule(manager, draft, date(10), date(20)).status() == 409
  })
}

test "a release can end at the last moment that can be written" {
  with_server(() => {
    office = open_office()
    draft = office.draft(march)
    expect schedule(office.manager, draft, none, "9999-12-31T23:59:59Z").status() == 201
    wait_past(date(4))
    expect office.agent.get("/branches/deira/card").text_at("expires_at")
      == "9999-12-31T23:59:59.000Z"
  })
}

test "a time is refused if it couldn't be sent back in RFC 3339" {
  with_server(() => {
    office = open_office()
    draft = office.draft(march)
    too_late = "9999-12-31T23:59:59-05:00"  // In UTC, this is in the year 10000.
    expect schedule(office.manager, draft, none, too_late).status() == 400
    expect office.pricer.get("/drafts/{draft}/preview?at={too_late}").status() == 400

    table = each(
      march.replace("2027-03-04T00:00:00Z", too_late),
      march.replace("2027-03-03T00:00:00Z", "0000-01-01T00:00:00+04:00"),
    )
    expect office.pricer.post("/drafts", table).status() == 400
    expect office.pricer.put("/drafts/{draft}?revision=1", table).status() == 400
  })
}

test "drafts and releases are listed a page at a time, the last that was made first" {
  with_server(() => {
    office = open_office()
    for (name, day) in [("A", 8), ("B", 6), ("C", 4)] {
      draft = office.draft(march.replace("March", name))
      expect schedule(office.manager, draft, date(day), date(day + 1)).status() == 201
    }

    for path in ["/drafts", "/releases"] {
      first = office.pricer.get("{path}?limit=2")
      expect first.int_at("items.size") == 2
      expect first.text_at("items.0.name") == "C" and first.text_at("items.1.name") == "B"

      last = office.pricer.get("{path}?limit=2&from={first.text_at("next")}")
      expect last.int_at("items.size") == 1 and last.text_at("items.0.name") == "A"
      expect last.json_at("next") == "null"

      for limit in [0, 201] {
        refusal = office.pricer.get("{path}?limit={limit}")
        expect refusal.status() == 400 and refusal.text_at("field") == "limit"
      }
    }
  })
}

test "of two overlapping releases that are sent together, only one is scheduled" {
  with_server(() => {
    office = open_office()
    draft = office.draft(march)
    statuses = simulate(
      only: [],
      () => tasks.map_index(
        2,
        i => schedule(office.manager, draft, date(2 + i), date(5 + i)).status(),
      ),
    )
    expect statuses.sorted() == [201, 409]
  })
}

test "whatever fails, an acknowledged release is kept, and a retry doesn't repeat it" {
  set_time_limit(5m)
  with_server(() => {
    office = open_office()
    draft = office.draft(march)
    manager = office.manager.with_header("idempotency-key", "march")
    reply = simulate(() => schedule(manager, draft, none, date(20), ["deira", "satwa"]))
    if reply.end is :status(201) {
      expect office.pricer.get("/releases/{reply.text_at("id")}").status() == 200
    }

    expect schedule(manager, draft, none, date(20), ["deira", "satwa"]).status() == 201
    expect office.pricer.get("/releases").int_at("items.size") == 1
  })
}
