// How drafts and quotes go by the rule for reading method names.
import server/scenarios
import ../main { with_server }
import ./office { office_with, open_office }
import ./requests { ask, log_in }
import ./tables { march, pair, sample_table }

with scenarios

test "a table can't list a method twice by spelling it two ways" {
  with_server(() => {
    pricer = open_office().pricer
    twice = march.replace("Bank", "cash  PICKUP")
    refusal = pricer.post("/drafts", twice)
    expect refusal.status() == 400 and refusal.contains("a method twice")

    id = pricer.post("/drafts", march).text_at("id")
    expect pricer.put("/drafts/{id}?revision=1", twice).status() == 400
    expect pricer.get("/drafts").int_at("items.size") == 1
  })
}

test "a sign, a stretched word or Turkish capitals don't make a second method" {
  (first, second) = each(
    ("GCash", "GCash™"),
    ("GCash", "GCash℠"),
    ("Cash", "Cash ℹ\u{fe0f}"),
    ("Lulu's", "Lulu\u{2bc}s"),
    ("استلام نقدي", "استـــلام نقدي"),
    ("Nakit çekim", "NAKİT ÇEKİM"),
    ("Kapıda ödeme", "KAPIDA ÖDEME"),
    ("Bank, 2-4 days", "Bank 2 – 4 days"),
    ("Cash pickup", "Cash pick-up"),
  )
  with_server(() => {
    refusal = log_in("root").post("/drafts", pair(first, second))
    expect refusal.status() == 400 and refusal.contains("a method twice")
  })
}

test "other numbers, an accent or another word do make a second method" {
  (first, second) = each(
    ("Door to door (2-4 hours)", "Door to door (24 hours)"),
    ("Bank, 1.5 days", "Bank, 15 days"),
    ("Cash ½ day", "Cash 12 day"),
    ("Pera", "Péra"),
    ("Cash & carry", "Cash and carry"),
  )
  with_server(() => {
    expect log_in("root").post("/drafts", pair(first, second)).status() == 201
  })
}

test "a quote can be kept to one method, by any name that reads like it" {
  with_server(() => {
    agent = office_with(sample_table).agent
    reply = ask(agent, "cash=500&method=cash-PICKUP")
    expect reply.int_at("methods.size") == 1 and reply.text_at("methods.0.name") == "Cash pickup"
    expect reply.text_at("best") == "Cash pickup"

    for method in ["GCash", "Cash", ""] {
      refusal = ask(agent, "cash=500&method={method}")
      expect refusal.status() == 404 and refusal.text_at("error") == "no_method"
    }
  })
}

test "a quote finds a method without its sign, or in Turkish small letters" {
  with_server(() => {
    agent = office_with(pair("GCash™", "NAKİT ÇEKİM")).agent
    cases = [(500, "GCash", "GCash™", "7372.00"), (1_000, "Nakit çekim", "NAKİT ÇEKİM", "14820.00")]
    for (cash, typed, name, pesos) in cases {
      reply = ask(agent, "cash={cash}&method={typed.percent_encode()}")
      expect reply.status() == 200 and reply.int_at("methods.size") == 1
      expect reply.text_at("methods.0.name") == name
      expect reply.json_at("methods.0.quote.delivers") == pesos
    }
  })
}

test "a quote doesn't take one method for another with different numbers" {
  with_server(() => {
    agent = office_with(pair("Door to door (2-4 hours)", "Bank")).agent
    refusal = ask(agent, "cash=500&method={"Door to door (24 hours)".percent_encode()}")
    expect refusal.status() == 404 and refusal.text_at("error") == "no_method"
    expect ask(agent, "cash=500&method={"door to door 2–4 hours".percent_encode()}").status() == 200
  })
}
