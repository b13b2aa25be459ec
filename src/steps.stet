// Finds backward steps, where one more coin makes less arrive.
//
// Between two boundaries of its bands and promotions, a method's terms are fixed, and a larger
// payment can't deliver less. So it's enough to compare the payments on each side of each boundary,
// once for each set of promotions that ever run together.
import json { Json }
import ./money { Coin, Money }
import ./prices { Method, PriceTable, Quote }

// `larger` is one coin more than `smaller`, and delivers less. `since` and `until` give the first
// period in which that's so, and are none where that period has no limit.
pub data BackwardStep {
  method: Text,
  smaller: Quote,
  larger: Quote,
  since: Moment?,
  until: Moment?,
}

pub BackwardStep is Json

// No Moment comes before this one.
const earliest = Moment.checked_from_micros(-(1 << 59)) else panic("that is in range")

pub fn in_table(prices: PriceTable) -> List<BackwardStep> {
  prices.methods.flat_map(method => in_method(method, prices.smallest_coin))
}

// Reports each boundary at most once, from the smallest payment up.
fn in_method(method: Method, coin: Coin) -> List<BackwardStep> {
  require method.is_in_whole(coin)

  periods = period_starts(method)
  boundaries(method, coin).filter_map(boundary => {
    at = try periods.first_where(start => steps_back(method, coin, boundary, start))
    BackwardStep {
      method: method.name,
      smaller: method.quote(coin, boundary - coin, at),
      larger: method.quote(coin, boundary, at),
      since: if at == earliest { none } else { at },
      until: method.next_change(at),
    }
  })
}

fn steps_back(method: Method, coin: Coin, payment: Money, at: Moment) -> Bool {
  method.quote(coin, payment, at).delivers < method.quote(coin, payment - coin, at).delivers
}

// Returns the payments whose terms may differ from those for one coin less.
fn boundaries(method: Method, coin: Coin) -> List<Money> {
  var found = List<Money>()
  for band in method.bands { found.push(band.from) }
  for promotion in method.promotions {
    found.push_unique(promotion.from)
    if promotion.up_to is some(last) { found.push_unique(last + coin) }
  }

  found.filter(payment => method.min_payment() < payment <= method.max_payment).sorted()
}

fn period_starts(method: Method) -> List<Moment> {
  var found = method.changes()
  found.push(earliest)
  found.sorted()
}
