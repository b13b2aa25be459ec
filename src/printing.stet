// The pages to print: a rate card for the counter, and a slip for one customer. A name may run from
// right to left, so one that shares a line goes in a <bdi>, where it can't reorder the figures.
import markup
import ./answers { Answer }
import ./cards { Card }
import ./examples { Example }
import ./money { Coin, Money, Pesos, PesosPerUnit }
import ./prices { Promotion, Quote }
import ./quotations { Quotation }
import ./sheets { Offer }
import ./state { Branch }

const style: Html = embed "card_style.html"

pub fn card_page(branch: Branch, card: Card) -> Html {
  sheet = card.prices
  till = Till { currency: sheet.currency, coin: sheet.smallest_coin }
  sections = sheet.methods.map(offer => card_section(till, offer))
  framed(branch, till, Page {
    title: "Rate card",
    heading: "Send money to the Philippines",
    subject: "<bdi>{sheet.name}</bdi>",
    body: "{sections}",
    release: card.release,
    issued_at: card.issued_at,
    expires_at: card.expires_at,
  })
}

fn card_section(till: Till, offer: Offer) -> Html {
  example_rows = offer.examples.map(example => example_row(till, example))
  missing_rows = offer.out_of_reach.map(amount => out_of_reach_row(amount))
  promotions = offer.promotions.map(promotion => promotion_line(till, promotion))
  """
    <section><h2>{offer.name}</h2>
    <table>
    <tr><th>To deliver</th><th>Hand over</th><th>Fee</th><th>Rate</th><th>Bonus</th><th>Arrives</th></tr>
    {example_rows}{missing_rows}
    </table>
    {promotions}
    <table class="small">
    <tr><th>Payments from</th><th>Up to</th><th>Fee</th><th>Pesos per {till.currency}</th></tr>
    {band_rows(till, offer)}
    </table>
    <p class="small">Paid out in multiples of {pesos(offer.payout_step)}, rounded down.</p></section>
    """
}

fn example_row(till: Till, example: Example) -> Html {
  quote = example.quote
  """
    <tr><td>{pesos(example.pesos)}</td><td><b>{till.cash(quote.payment)}</b></td>
    <td>{till.cash(quote.fee)}</td><td>{rate(quote.rate)}</td><td>{pesos(quote.bonus)}</td>
    <td>{pesos(quote.delivers)}</td></tr>
    """
}

fn out_of_reach_row(amount: Pesos) -> Html {
  "<tr><td>{pesos(amount)}</td><td colspan='5'>Over the limit for this method</td></tr>"
}

fn band_rows(till: Till, offer: Offer) -> List<Html> {
  var rows = List<Html>()
  for i, band in offer.bands {
    up_to = if offer.bands.get(i + 1) is some(next) {
      next.from - till.coin
    } else {
      offer.max_payment
    }

    var fee = till.cash(band.fee)
    if band.fee_percent > 0 {
      fee.add(" + {band.fee_percent.text().without_trailing_zeros()}%")
    }

    rows.push("""
      <tr><td>{till.cash(band.from)}</td><td>{till.cash(up_to)}</td>
      <td>{fee}</td><td>{rate(band.rate)}</td></tr>
      """)
  }

  rows
}

fn promotion_line(till: Till, promotion: Promotion) -> Html {
  var terms = List<Text>()
  if promotion.fee_off > 0 {
    terms.push("up to {till.cash(promotion.fee_off)} off the fee")
  }

  if promotion.extra_rate > 0 { terms.push("{rate(promotion.extra_rate)} added to the rate") }
  if promotion.bonus > 0 { terms.push("a bonus of {pesos(promotion.bonus)}") }
  if promotion.from > 0 {
    terms.push("if you hand over at least {till.cash(promotion.from)}")
  }

  if promotion.up_to is some(last) { terms.push("on payments up to {till.cash(last)}") }
  "<p><b><bdi>{promotion.name}</bdi>:</b> {terms.join(", ")}</p>"
}

pub fn slip_page(branch: Branch, quotation: Quotation) -> Html {
  till = Till { currency: quotation.currency, coin: quotation.smallest_coin }
  asked: Html = match quotation.asked {
    :cash(amount) => "Handing over at most {till.cash(amount)}"
    :pesos(amount) => "Delivering at least {pesos(amount)}"
  }

  // A method that was left out may be better.
  best: Html = if quotation.best is some(name) and not quotation.is_narrowed {
    "<p>Best for you: <b><bdi>{name}</bdi></b></p>"
  } else {
    ""
  }

  sections = quotation.methods.map(answer => slip_section(till, answer))
  framed(branch, till, Page {
    title: "Quote",
    heading: "Your quote for the Philippines",
    subject: asked,
    body: "{best}\n{sections}",
    release: quotation.release,
    issued_at: quotation.issued_at,
    expires_at: quotation.expires_at,
  })
}

fn slip_section(till: Till, answer: Answer) -> Html {
  var parts = List<Html>()
  if remark(till, answer) is some(words) { parts.push("<p>{words}</p>") }
  if (answer.quote else answer.nearest) is some(quote) {
    parts.push(working(till, quote, answer.change))
  }

  "<section><h2>{answer.name}</h2>{parts}</section>"
}

// Says why there's no quote, or why it doesn't use all of the cash.
fn remark(till: Till, answer: Answer) -> Text? {
  limit = till.cash(answer.max_payment)
  if answer.at_limit == true {
    return "This method's limit is reached: it takes at most {limit}."
  }

  reason = try answer.reason
  if answer.nearest is none { return "No payment by this method delivers anything." }
  match reason {
    :too_little =>
      "That's too little for this method. The smallest payment that delivers anything is:"
    :out_of_reach =>
      "This method can't deliver that much within its limit of {limit}. The nearest is:"
  }
}

fn working(till: Till, quote: Quote, change: Money?) -> Html {
  var lines: List<(Text, Text)> = [
    ("Hand over", till.cash(quote.payment)),
    ("Fee", till.cash(quote.fee)),
    ("Pesos per {till.currency}", rate(quote.rate)),
  ]

  if quote.promotion is some(name) { lines.push(("Promotion", name)) }
  if quote.bonus > 0 { lines.push(("Bonus", pesos(quote.bonus))) }
  lines.push(("Arrives", pesos(quote.delivers)))
  if change is some(left) and left > 0 { lines.push(("Your change", till.cash(left))) }

  rows = lines.map(((label, value)) => working_row(label, value))
  "<table class='slip'>{rows}</table>"
}

fn working_row(label: Str, value: Str) -> Html { "<tr><th>{label}</th><td>{value}</td></tr>" }

// What differs between a card and a slip. `subject` goes beside the branch's name.
data Page {
  title: Text,
  heading: Text,
  subject: Html,
  body: Html,
  release: Text,
  issued_at: Moment,
  expires_at: Moment,
}

fn framed(branch: Branch, till: Till, page: Page) -> Html {
  coin = till.cash(till.coin)
  """
    <!doctype html><html lang="en"><meta charset="utf-8"><title>{page.title}: {branch.name}</title>
    {style}
    <h1>{page.heading}</h1>
    <p><bdi>{branch.name}</bdi> · {page.subject}</p>
    <p class="expiry">Expires {branch.local_time(page.expires_at)}</p>
    {page.body}
    <footer>The fee comes out of what you hand over. Promotions don't add up: you get the best one.
    <br>Payments are taken in multiples of {coin}. A percentage fee is rounded down to such a multiple.
    <br>Release {page.release}, as of {branch.local_time(page.issued_at)}</footer></html>
    """
}

// The sender's money, as one release counts it.
data Till { currency: Text, coin: Coin }

// Every amount is a multiple of the smallest coin, so the places that this drops are zeros.
fn Till.cash(self, amount: Money) -> Text {
  zeros = if money.is_whole(@coin, 1) {
    ".000"
  } else if money.is_whole(@coin, 0.01) {
    "0"
  } else {
    ""
  }

  "{@currency} {amount.text().with_commas().trim_suffix(zeros)}"
}

fn pesos(amount: Pesos) -> Text { "₱{amount.text().with_commas()}" }

fn rate(value: PesosPerUnit) -> Text { value.text().without_trailing_zeros() }

test "an amount has as many places as its smallest coin needs" {
  expect Till { currency: "JPY", coin: 1 }.cash(12_000) == "JPY 12,000"
  expect Till { currency: "HKD", coin: 0.1 }.cash(1_200.5) == "HKD 1,200.50"
  expect Till { currency: "KWD", coin: 0.005 }.cash(12.25) == "KWD 12.250"
}
