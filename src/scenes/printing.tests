// The printed pages: rate cards, and then slips.
import server/scenarios { TestClient }
import ../main { with_server }
import ./office { office_with, open_office }
import ./requests {
  ask, coin_line, date, log_in, outline, put_branch, schedule, set_coin, slip, wait_past,
}
import ./tables { march, sample_table, with_payout_step }

with scenarios

test "the README's table prints as a page" {
  with_server(() => {
    office = open_office()
    draft = office.draft(sample_table.replace("Dubai standard", "<i>Dubai"))
    expect schedule(office.manager, draft, none, date(9)).status() == 201
    expect office.agent.get("/branches/satwa/card.html").status() == 403

    html = office.agent.get("/branches/deira/card.html").body
    expect html.contains("Expires 9 Mar 2027 04:00 (UTC+04:00)")
    expect html.contains("<td>₱5,000.00</td><td><b>AED 344.00</b></td>")
    expect html.contains("<td>AED 50.00</td><td>AED 999.75</td>")
    expect html.contains("a bonus of ₱100.00, if you hand over at least AED 500.00")
    expect not html.contains("Pasko") and not html.contains("<i>")
  })
}

test "a printed card shows all of an example's working, and each of a promotion's terms" {
  with_server(() => {
    office = open_office()
    terms = `"fee_off":5,"extra_rate":0.5,"bonus":40,"up_to":10000`
    draft = office.draft(
      march.replace(`"fee_off":15`, terms).replace(`"fee":10`, `"fee":10,"fee_percent":1.5`)
    )
    expect schedule(office.manager, draft, none, date(9)).status() == 201
    wait_past(date(3))

    // (330 - 10) × 15.5 + 40 = 5,000
    html = office.agent.get("/branches/deira/card.html").body
      .replace("\n", "")
      .replace("</td><td>", " | ")
    expect html.contains("₱5,000.00 | <b>AED 330.00</b> | AED 10.00 | 15.5 | ₱40.00 | ₱5,000.00")
    expect html.contains("₱20,000.00 | <b>AED 1,346.00</b> | AED 30.00 | 15.2 | ₱0.00 | ₱20,003.20")
    expect html.contains("AED 1,000.00 | AED 10,000.00 | AED 20.00 | 15.1<")
    expect html.contains("AED 50.00 | AED 50,000.00 | AED 10.00 + 1.5% | 15.2<")
    expect html.contains(
      "up to AED 5.00 off the fee, 0.5 added to the rate, a bonus of ₱40.00, on payments up to AED 10,000.00"
    )
    expect html.contains("₱200,000.00</td><td colspan='5'>Over the limit")
    expect html.contains("Expires 4 Mar 2027 04:00 (UTC+04:00)")
  })
}

test "a promotion that no payment can get is accepted and printed, and changes no quote" {
  with_server(() => {
    malaki = `{"name": "Malaki", "from": 5000, "bonus": 1000}`
    agent = office_with(sample_table.replace(`"bonus": 100}`, `"bonus": 100}, ` + malaki)).agent
    expect agent.get("/branches/deira/card.html").body.contains(
      "<bdi>Malaki</bdi>:</b> a bonus of ₱1,000.00, if you hand over at least AED 5,000.00"
    )

    quote = ask(agent, "cash=5000")
    expect outline(quote, 0) == "quote 3000.000 for 45694.00, change 2000.000, at_limit true"
    expect quote.text_at("methods.0.quote.promotion") == "Pasalubong"
  })
}

// A browser lays out a line as a whole, apart from what's in a <bdi> or a block of its own.
test "a name that runs from right to left doesn't reorder the rest of its line" {
  with_server(() => {
    office = open_office()
    eid = "عيد"
    expect put_branch(office.manager, "deira", name: eid).status() == 200

    // Every name in the table begins with the same word.
    table = sample_table.replace(`"name": "`, "\"name\": \"{eid} ")
    expect schedule(office.manager, office.draft(table), none, date(9)).status() == 201

    (_, body) = office.agent.get("/branches/deira/card.html").body.cut_text("</title>")
    html = body else panic("the page has a title")
    expect html.count(eid) == 5
    expect html.count("<bdi>{eid}") + html.count("<h2>{eid}") == 5
  })
}

test "a slip shows each method's working and change, and says when its limit is reached" {
  with_server(() => {
    office = office_with(sample_table)
    expect put_branch(office.manager, "deira", name: "Deira").status() == 200
    card = office.agent.get("/branches/deira/card")

    text = slip(office.agent, "cash=5000")
    expect text.contains(
      "Deira · Handing over at most AED 5,000.00 | Expires {card.text_at("expires_local")} | Best for you: Bank deposit |"
    )
    expect text.contains(
      "Cash pickup | This method's limit is reached: it takes at most AED 3,000.00. | Hand over: AED 3,000.00 | Fee: AED 20.00 | Pesos per AED: 15.3 | Promotion: Pasalubong | Bonus: ₱100.00 | Arrives: ₱45,694.00 | Your change: AED 2,000.00 |"
    )
    expect text.contains(
      "Bank deposit | Hand over: AED 5,000.00 | Fee: AED 25.00 | Pesos per AED: 15.35 | Arrives: ₱76,366.25 | The fee comes out"
    )
    expect text.contains(
      coin_line("AED 0.25") + "Release {card.text_at("release")}, as of 1 Mar 2027"
    )

    expect office.agent.get("/branches/satwa/quote.html?cash=5000").status() == 403
    expect office.agent.get("/branches/deira/quote.html?cash=500.1").status() == 400
  })
}

// Opens Deira in another currency, with a release of one method that has one band.
fn release_in(currency: Str, coin: Str, band: Str, max_payment: Int) -> TestClient {
  root = log_in("root")
  expect put_branch(root, "deira", currency).status() == 201
  expect set_coin(root, currency, coin).status() == 201
  table = """
    \{"name":"Abroad","currency":"{currency}","smallest_coin":{coin},
     "methods":[\{"name":"Bank","max_payment":{max_payment},"bands":[{band}]}]}
    """
  expect schedule(root, root.post("/drafts", table).text_at("id"), none, date(9)).status() == 201
  root
}

test "a slip in yen has no decimal places" {
  with_server(() => {
    root = release_in("JPY", "1", `{"from":1000,"fee":500,"rate":0.38}`, 100_000)
    text = slip(root, "cash=120000")
    expect text.contains("Handing over at most JPY 120,000 |")
    expect text.contains(
      "it takes at most JPY 100,000. | Hand over: JPY 100,000 | Fee: JPY 500 | Pesos per JPY: 0.38 | Arrives: ₱37,810.00 | Your change: JPY 20,000 |"
    )
    expect text.contains(coin_line("JPY 1"))
  })
}

test "a slip in dinars has three decimal places" {
  with_server(() => {
    root = release_in("KWD", "0.005", `{"from":5,"fee":1.25,"rate":185.5}`, 1_000)
    expect slip(root, "pesos=10000").contains(
      "Hand over: KWD 55.160 | Fee: KWD 1.250 | Pesos per KWD: 185.5 | Arrives: ₱10,000.30 |"
    )
  })
}

test "a slip says why there's no quote, and gives the nearest one" {
  with_server(() => {
    agent = office_with(sample_table).agent
    small = slip(agent, "cash=40")
    expect small.count(
      "That's too little for this method. The smallest payment that delivers anything is: | Hand over: AED 50.00 |"
    ) == 2
    expect not small.contains("Best") and not small.contains("change")

    large = slip(agent, "pesos=50000&method=cash+pickup")
    expect large.contains("Delivering at least ₱50,000.00") and not large.contains("Bank")
    expect large.contains(
      "This method can't deliver that much within its limit of AED 3,000.00. The nearest is: | Hand over: AED 3,000.00 |"
    )
  })
}

test "a slip says so if a method delivers nothing at all" {
  with_server(() => {
    agent = office_with(with_payout_step(50_000)).agent
    for query in ["cash=3000", "pesos=100"] {
      expect slip(agent, query)
        .contains("Cash pickup | No payment by this method delivers anything. | Bank deposit")
    }
  })
}

test "a slip for one method doesn't call it the best" {
  with_server(() => {
    agent = office_with(sample_table).agent
    worse = slip(agent, "cash=1000&method=Bank+deposit")
    expect worse.contains("AED 999.75") and worse.contains("₱15,021.25")
    expect not worse.contains("Best for you")
    expect not slip(agent, "pesos=10000&method=Cash+pickup").contains("Best for you")

    expect slip(agent, "cash=1000").contains("Best for you: Cash pickup")
    expect ask(agent, "cash=1000&method=Bank+deposit").text_at("best") == "Bank deposit"
  })
}

type Tens = Int where 1 <= it <= 600
type Choice = Int where 0 <= it <= 1

test "a slip only calls a method the best if none on the card is better" (
  questions: [(Bool, Tens, Choice?)],
) {
  with_server(() => {
    agent = office_with(sample_table).agent
    card = agent.get("/branches/deira/card")
    for (is_cash, tens, choice) in questions {
      amount = if is_cash { "cash={10 * tens}" } else { "pesos={150 * tens}" }
      method = choice.map(i => "&method={card.text_at("prices.methods.{i}.name").percent_encode()}")
      praised = slip(agent, amount + (method else "")).cut_text("Best for you: ").1 else continue

      // A quote without `method` is proved to compare them all.
      expect praised.starts_with("{ask(agent, amount).text_at("best")} |")
    }
  })
}

test "a slip prints each name as its characters, where it can't reorder a line" {
  with_server(() => {
    office =
      office_with(sample_table.replace("Cash pickup", "<b>Cash").replace("Pasalubong", "<i>Gift"))
    expect put_branch(office.manager, "deira", name: "<u>Deira").status() == 200

    html = office.agent.get("/branches/deira/quote.html?cash=1000").body
    expect html.contains("<h2>&lt;b&gt;Cash</h2>") and html.contains("<bdi>&lt;b&gt;Cash</bdi>")
    expect html.contains("<td>&lt;i&gt;Gift</td>") and html.contains("<bdi>&lt;u&gt;Deira</bdi>")
    expect not ["<b>Cash", "<i>", "<u>"].any(tag => html.contains(tag))
  })
}
