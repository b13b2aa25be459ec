// A rate card as a page to print for the counter. A name may run from right to left, so one that
// shares a line goes in a <bdi>, where it can't reorder the figures beside it.
import markup
import ./cards { Card }
import ./examples { Example }
import ./money { Money, Pesos, PesosPerUnit }
import ./prices { Promotion }
import ./sheets { Offer, Sheet }
import ./state { Branch }

const style: Html = embed "card_style.html"

pub fn card_page(branch: Branch, card: Card) -> Html {
  sections = card.prices.methods.map(offer => section(card.prices, offer))
  coin = cash(card.prices, card.prices.smallest_coin)
  """
    <!doctype html><html lang="en"><meta charset="utf-8"><title>Rate card: {branch.name}</title>
    {style}
    <h1>Send money to the Philippines</h1>
    <p><bdi>{branch.name}</bdi> · <bdi>{card.prices.name}</bdi></p>
    <p class="expiry">Expires {branch.local_time(card.expires_at)}</p>
    {sections}
    <footer>The fee comes out of what you hand over. Promotions don't add up: you get the best one.
    <br>Payments are taken in multiples of {coin}. A percentage fee is rounded down to such a multiple.
    <br>Release {card.release}, as of {branch.local_time(card.issued_at)}</footer></html>
    """
}

fn section(sheet: Sheet, offer: Offer) -> Html {
  example_rows = offer.examples.map(example => example_row(sheet, example))
  missing_rows = offer.out_of_reach.map(amount => out_of_reach_row(amount))
  promotions = offer.promotions.map(promotion => promotion_line(sheet, promotion))
  """
    <section><h2>{offer.name}</h2>
    <table>
    <tr><th>To deliver</th><th>Hand over</th><th>Fee</th><th>Rate</th><th>Bonus</th><th>Arrives</th></tr>
    {example_rows}{missing_rows}
    </table>
    {promotions}
    <table class="small">
    <tr><th>Payments from</th><th>Up to</th><th>Fee</th><th>Pesos per {sheet.currency}</th></tr>
    {band_rows(sheet, offer)}
    </table>
    <p class="small">Paid out in multiples of {pesos(offer.payout_step)}, rounded down.</p></section>
    """
}

fn example_row(sheet: Sheet, example: Example) -> Html {
  quote = example.quote
  """
    <tr><td>{pesos(example.pesos)}</td><td><b>{cash(sheet, quote.payment)}</b></td>
    <td>{cash(sheet, quote.fee)}</td><td>{rate(quote.rate)}</td><td>{pesos(quote.bonus)}</td>
    <td>{pesos(quote.delivers)}</td></tr>
    """
}

fn out_of_reach_row(amount: Pesos) -> Html {
  "<tr><td>{pesos(amount)}</td><td colspan='5'>Over the limit for this method</td></tr>"
}

fn band_rows(sheet: Sheet, offer: Offer) -> List<Html> {
  var rows = List<Html>()
  for i, band in offer.bands {
    up_to = if offer.bands.get(i + 1) is some(next) {
      next.from - sheet.smallest_coin
    } else {
      offer.max_payment
    }

    var fee = cash(sheet, band.fee)
    if band.fee_percent > 0 {
      fee.add(" + {band.fee_percent.text().without_trailing_zeros()}%")
    }

    rows.push("""
      <tr><td>{cash(sheet, band.from)}</td><td>{cash(sheet, up_to)}</td>
      <td>{fee}</td><td>{rate(band.rate)}</td></tr>
      """)
  }

  rows
}

fn promotion_line(sheet: Sheet, promotion: Promotion) -> Html {
  var terms = List<Text>()
  if promotion.fee_off > 0 {
    terms.push("up to {cash(sheet, promotion.fee_off)} off the fee")
  }

  if promotion.extra_rate > 0 { terms.push("{rate(promotion.extra_rate)} added to the rate") }
  if promotion.bonus > 0 { terms.push("a bonus of {pesos(promotion.bonus)}") }
  if promotion.from > 0 {
    terms.push("if you hand over at least {cash(sheet, promotion.from)}")
  }

  if promotion.up_to is some(last) { terms.push("on payments up to {cash(sheet, last)}") }
  "<p><b><bdi>{promotion.name}</bdi>:</b> {terms.join(", ")}</p>"
}

// Every amount is a multiple of the smallest coin, so the places that this drops are zeros.
fn cash(sheet: Sheet, amount: Money) -> Text {
  coin = sheet.smallest_coin
  zeros = if money.is_whole(coin, 1) {
    ".000"
  } else if money.is_whole(coin, 0.01) {
    "0"
  } else {
    ""
  }

  "{sheet.currency} {amount.text().with_commas().trim_suffix(zeros)}"
}

fn pesos(amount: Pesos) -> Text { "₱{amount.text().with_commas()}" }

fn rate(value: PesosPerUnit) -> Text { value.text().without_trailing_zeros() }

test "an amount has as many places as its smallest coin needs" {
  sheet = Sheet { name: "Test", currency: "JPY", smallest_coin: 1, methods: [] }
  expect cash(sheet, 12_000) == "JPY 12,000"
  expect cash(Sheet { ..sheet, currency: "HKD", smallest_coin: 0.1 }, 1_200.5) == "HKD 1,200.50"
  expect cash(Sheet { ..sheet, currency: "KWD", smallest_coin: 0.005 }, 12.25) == "KWD 12.250"
}
