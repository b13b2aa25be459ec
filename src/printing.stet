// The pages to print: a rate card for the counter, and a slip for one customer. A name may run from
// right to left, so one that shares a line goes in a <bdi>, where it can't reorder the figures.
import markup
import ./answers { Answer }
import ./cards { Card }
import ./examples { Example }
import ./money { Coin, Money, Pesos, PesosPerUnit }
import ./prices { Promotion, Quote }
import ./quotations { Quotation }
import ./sheets { Offer, Sheet }
import ./state { Branch }

const style: Html = embed "card_style.html"

pub fn card_page(branch: Branch, card: Card) -> Html {
  sections = card.prices.methods.map(offer => section(card.prices, offer))
  coin = cash(card.prices, card.prices.smallest_coin)
  """
    <!doctype html><html lang="en"><meta charset="utf-8"><title>Rate card: {branch.name}</title>
    {style}
    <h1>Send money to the Philippines</h1>
    <p><bdi>{branch.name}</bdi> · <bdi>{card.prices.name}</bdi></p>
    <p class="expiry">Expires {branch.local_time(card.expires_at)}</p>
    {sections}
    {footer(branch, coin, card.release, card.issued_at)}</html>
    """
}

fn footer(branch: Branch, coin: Str, release: Str, issued_at: Moment) -> Html {
  """
    <footer>The fee comes out of what you hand over. Promotions don't add up: you get the best one.
    <br>Payments are taken in multiples of {coin}. A percentage fee is rounded down to such a multiple.
    <br>Release {release}, as of {branch.local_time(issued_at)}</footer>
    """
}

fn section(sheet: Sheet, offer: Offer) -> Html {
  example_rows = offer.examples.map(example => example_row(sheet, example))
  missing_rows = offer.out_of_reach.map(amount => out_of_reach_row(amount))
  promotions = offer.promotions.map(promotion => promotion_line(sheet, promotion))
  """
    <section><h2>{offer.name}</h2>
    <table>
    <tr><th>To deliver</th><th>Hand over</th><th>Fee</th><th>Rate</th><th>Bonus</th><th>Arrives</th></tr>
    {example_rows}{missing_rows}
    </table>
    {promotions}
    <table class="small">
    <tr><th>Payments from</th><th>Up to</th><th>Fee</th><th>Pesos per {sheet.currency}</th></tr>
    {band_rows(sheet, offer)}
    </table>
    <p class="small">Paid out in multiples of {pesos(offer.payout_step)}, rounded down.</p></section>
    """
}

fn example_row(sheet: Sheet, example: Example) -> Html {
  quote = example.quote
  """
    <tr><td>{pesos(example.pesos)}</td><td><b>{cash(sheet, quote.payment)}</b></td>
    <td>{cash(sheet, quote.fee)}</td><td>{rate(quote.rate)}</td><td>{pesos(quote.bonus)}</td>
    <td>{pesos(quote.delivers)}</td></tr>
    """
}

fn out_of_reach_row(amount: Pesos) -> Html {
  "<tr><td>{pesos(amount)}</td><td colspan='5'>Over the limit for this method</td></tr>"
}

fn band_rows(sheet: Sheet, offer: Offer) -> List<Html> {
  var rows = List<Html>()
  for i, band in offer.bands {
    up_to = if offer.bands.get(i + 1) is some(next) {
      next.from - sheet.smallest_coin
    } else {
      offer.max_payment
    }

    var fee = cash(sheet, band.fee)
    if band.fee_percent > 0 {
      fee.add(" + {band.fee_percent.text().without_trailing_zeros()}%")
    }

    rows.push("""
      <tr><td>{cash(sheet, band.from)}</td><td>{cash(sheet, up_to)}</td>
      <td>{fee}</td><td>{rate(band.rate)}</td></tr>
      """)
  }

  rows
}

fn promotion_line(sheet: Sheet, promotion: Promotion) -> Html {
  var terms = List<Text>()
  if promotion.fee_off > 0 {
    terms.push("up to {cash(sheet, promotion.fee_off)} off the fee")
  }

  if promotion.extra_rate > 0 { terms.push("{rate(promotion.extra_rate)} added to the rate") }
  if promotion.bonus > 0 { terms.push("a bonus of {pesos(promotion.bonus)}") }
  if promotion.from > 0 {
    terms.push("if you hand over at least {cash(sheet, promotion.from)}")
  }

  if promotion.up_to is some(last) { terms.push("on payments up to {cash(sheet, last)}") }
  "<p><b><bdi>{promotion.name}</bdi>:</b> {terms.join(", ")}</p>"
}

pub fn slip_page(branch: Branch, quotation: Quotation) -> Html {
  asked = match quotation.asked {
    :cash(amount) => "Handing over at most {slip_cash(quotation, amount)}"
    :pesos(amount) => "Delivering at least {pesos(amount)}"
  }

  // A method that was left out may be better.
  best: Html = if quotation.best is some(name) and not quotation.is_narrowed {
    "<p>Best for you: <b><bdi>{name}</bdi></b></p>"
  } else {
    ""
  }

  sections = quotation.methods.map(answer => slip_section(quotation, answer))
  coin = slip_cash(quotation, quotation.smallest_coin)
  """
    <!doctype html><html lang="en"><meta charset="utf-8"><title>Quote: {branch.name}</title>
    {style}
    <h1>Your quote for the Philippines</h1>
    <p><bdi>{branch.name}</bdi> · {asked}</p>
    <p class="expiry">Expires {branch.local_time(quotation.expires_at)}</p>
    {best}
    {sections}
    {footer(branch, coin, quotation.release, quotation.issued_at)}</html>
    """
}

fn slip_section(quotation: Quotation, answer: Answer) -> Html {
  var parts = List<Html>()
  if remark(quotation, answer) is some(words) { parts.push("<p>{words}</p>") }
  if (answer.quote else answer.nearest) is some(quote) {
    parts.push(working(quotation, quote, answer.change))
  }

  "<section><h2>{answer.name}</h2>{parts}</section>"
}

// Says why there's no quote, or why it doesn't use all of the cash.
fn remark(quotation: Quotation, answer: Answer) -> Text? {
  limit = slip_cash(quotation, answer.max_payment)
  if answer.at_limit == true {
    return "This method's limit is reached: it takes at most {limit}."
  }

  reason = try answer.reason
  if answer.nearest is none { return "No payment by this method delivers anything." }
  match reason {
    :too_little =>
      "That's too little for this method. The smallest payment that delivers anything is:"
    :out_of_reach =>
      "This method can't deliver that much within its limit of {limit}. The nearest is:"
  }
}

fn working(quotation: Quotation, quote: Quote, change: Money?) -> Html {
  var lines: List<(Text, Text)> = [
    ("Hand over", slip_cash(quotation, quote.payment)),
    ("Fee", slip_cash(quotation, quote.fee)),
    ("Pesos per {quotation.currency}", rate(quote.rate)),
  ]

  if quote.promotion is some(name) { lines.push(("Promotion", name)) }
  if quote.bonus > 0 { lines.push(("Bonus", pesos(quote.bonus))) }
  lines.push(("Arrives", pesos(quote.delivers)))
  if change is some(left) and left > 0 { lines.push(("Your change", slip_cash(quotation, left))) }

  rows = lines.map(((label, value)) => working_row(label, value))
  "<table class='slip'>{rows}</table>"
}

fn working_row(label: Str, value: Str) -> Html { "<tr><th>{label}</th><td>{value}</td></tr>" }

fn cash(sheet: Sheet, amount: Money) -> Text {
  in_currency(sheet.currency, sheet.smallest_coin, amount)
}

fn slip_cash(quotation: Quotation, amount: Money) -> Text {
  in_currency(quotation.currency, quotation.smallest_coin, amount)
}

// Every amount is a multiple of the smallest coin, so the places that this drops are zeros.
fn in_currency(currency: Str, coin: Coin, amount: Money) -> Text {
  zeros = if money.is_whole(coin, 1) {
    ".000"
  } else if money.is_whole(coin, 0.01) {
    "0"
  } else {
    ""
  }

  "{currency} {amount.text().with_commas().trim_suffix(zeros)}"
}

fn pesos(amount: Pesos) -> Text { "₱{amount.text().with_commas()}" }

fn rate(value: PesosPerUnit) -> Text { value.text().without_trailing_zeros() }

test "an amount has as many places as its smallest coin needs" {
  sheet = Sheet { name: "Test", currency: "JPY", smallest_coin: 1, methods: [] }
  expect cash(sheet, 12_000) == "JPY 12,000"
  expect cash(Sheet { ..sheet, currency: "HKD", smallest_coin: 0.1 }, 1_200.5) == "HKD 1,200.50"
  expect cash(Sheet { ..sheet, currency: "KWD", smallest_coin: 0.005 }, 12.25) == "KWD 12.250"
}
