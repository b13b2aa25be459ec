// Saving, revising, previewing and deleting drafts.
import tasks
import server/scenarios { kill, start }
import ../main { with_server }
import ./office { Office, open_office }
import ./requests { date, schedule }
import ./tables { april, march, trap }

with scenarios

test "a draft is saved, revised and deleted by pricing staff, and hidden from agents" {
  with_server(() => {
    Office { pricer, agent, .. } = open_office()
    id = pricer.post("/drafts", march).text_at("id")
    expect agent.get("/drafts/{id}").status() == 403
      and agent.post("/drafts", march).status() == 403

    kill()
    start([])
    table = pricer.get("/drafts/{id}").json_at("table")
    expect pricer.put("/drafts/{id}?revision=1", table.replace("March", "Lent")).int_at("revision")
      == 2
    expect pricer.get("/drafts").text_at("items.0.name") == "Lent"
    expect pricer.delete("/drafts/{id}").status() == 204
    expect pricer.get("/drafts/{id}").status() == 404
  })
}

test "a table with a backward step is refused, and nothing is saved" {
  with_server(() => {
    pricer = open_office().pricer
    refusal = pricer.post("/drafts", trap)
    expect refusal.status() == 422 and refusal.int_at("steps.size") == 1
    expect refusal.text_at("steps.0.method") == "Cash pickup"
    expect refusal.json_at("steps.0.smaller.delivers") == "14771.00"
    expect refusal.json_at("steps.0.larger.delivers") == "14722.00"
    expect pricer.get("/drafts").int_at("items.size") == 0

    id = pricer.post("/drafts", march).text_at("id")
    expect pricer.put("/drafts/{id}?revision=1", trap).status() == 422
    expect pricer.get("/drafts/{id}").int_at("revision") == 1
  })
}

// Returns a JSON list of the items numbered from 1 through `count`.
fn list_of(count: Size, item: fn(Int) -> Text) -> Text {
  "[{List.filled_by(count, i => item(i + 1)).join(",")}]"
}

// Returns a table that has this many of each thing, and nothing else wrong with it.
fn table_with(
  name: Str = "Limits",
  methods: Size = 1,
  examples: Size = 1,
  bands: Size = 1,
  promotions: Size = 0,
) -> Text {
  terms = """
    "max_payment":5000,"bands":{list_of(bands, n => "\{\"from\":{50 * n},\"fee\":5,\"rate\":15}")},
    "promotions":{list_of(promotions, n => "\{\"name\":\"Promotion {n}\"}")}
    """
  """
    \{"name":"{name}","currency":"AED","smallest_coin":0.25,
     "example_pesos":{list_of(examples, n => "{1_000 * n}")},
     "methods":{list_of(methods, n => "\{\"name\":\"Method {n}\",{terms}}")}}
    """
}

test "a table that's outside a limit is refused with that limit, and isn't saved" {
  with_server(() => {
    pricer = open_office().pricer
    cases: List<(Text, Text)> = [
      (table_with(methods: 21), "must have 1 to 20 methods"),
      (table_with(methods: 0), "must have 1 to 20 methods"),
      (table_with(examples: 31), "must have 1 to 30 example_pesos"),
      (table_with(examples: 0), "must have 1 to 30 example_pesos"),
      (table_with(promotions: 21), "methods[0]: can have at most 20 promotions"),
      (table_with(bands: 51), "methods[0]: must have 1 to 50 bands"),
      (table_with(name: "n".repeat(201)), "name: must have 1 to 200 bytes of text"),
      (table_with(name: " "), "name: must have 1 to 200 bytes of text"),
    ]
    for (table, message) in cases {
      refusal = pricer.post("/drafts", table)
      expect refusal.status() == 400 and refusal.text_at("message") == message
    }

    expect pricer.get("/drafts").int_at("items.size") == 0
    largest = table_with("n".repeat(200), methods: 20, examples: 30, bands: 50, promotions: 20)
    expect pricer.post("/drafts", largest).status() == 201
  })
}

test "of two edits to one revision, only one is saved" {
  with_server(() => {
    pricer = open_office().pricer
    id = pricer.post("/drafts", march).text_at("id")
    statuses = simulate(
      only: [],
      () => tasks.map_index(2, _ => pricer.put("/drafts/{id}?revision=1", april).status()),
    )
    expect statuses.sorted() == [200, 409]
  })
}

// The claims on revisions follow a draft from one change to the next, and would allow this.
test "a deleted draft can't come back with other prices under the revision that a manager saw" {
  with_server(() => {
    office = open_office()
    draft = office.draft(march)
    expect office.pricer.delete("/drafts/{draft}").status() == 204
    expect office.pricer.put("/drafts/{draft}?revision={each(0, 1)}", april).status() == 404
    expect office.draft(april) != draft
    expect schedule(office.manager, draft, date(2), date(5)).status() == 404
  })
}

test "pricing staff can't fill the store with drafts, and prices still go out at the limit" {
  set_time_limit(2m)
  with_server(() => {
    office = open_office()
    ids = List.filled_by(1_000, _ => office.draft(march))
    refusal = office.pricer.post("/drafts", march)
    expect refusal.status() == 409 and refusal.text_at("error") == "too_many_drafts"

    // A release has its own copy, so any number of tables can go out through one place.
    expect office.pricer.put("/drafts/{ids[0]}?revision=1", april).status() == 200
    var last = ids[1]
    for code in ["deira", "satwa"] {
      expect schedule(office.manager, last, none, date(9), [code]).status() == 201
      expect office.pricer.delete("/drafts/{last}").status() == 204
      last = office.draft(april)
    }

    expect office.agent.get("/branches/deira/card").text_at("prices.name") == "March"
    expect office.pricer.get("/branches/satwa/card").text_at("prices.name") == "April"
  })
}

test "a preview works out a draft's examples for any moment" {
  with_server(() => {
    pricer = open_office().pricer
    id = pricer.post("/drafts", march).text_at("id")

    today = pricer.get("/drafts/{id}/preview")
    expect today.text_at("changes_at") == "2027-03-03T00:00:00.000Z"
    expect today.int_at("prices.methods.0.promotions.size") == 0
    expect today.json_at("prices.methods.0.examples.0.quote.payment") == "348.500"
    expect today.json_at("prices.methods.0.out_of_reach") == "[200000.00]"
    expect today.int_at("prices.methods.1.examples.size") == 3

    payday = pricer.get("/drafts/{id}/preview?at=2027-03-03T00:00:00Z")
    expect payday.text_at("changes_at") == "2027-03-04T00:00:00.000Z"
    expect payday.json_at("prices.methods.0.examples.0.quote")
      == `{"payment":333.500,"fee":0.000,"rate":15.000000,"bonus":0.00,"delivers":5002.00,"promotion":"Payday"}`
  })
}
