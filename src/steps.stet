// Finds backward steps, where one more coin makes less arrive.
//
// Between two boundaries of its bands and promotions, a method's terms are fixed, and a larger
// payment can't deliver less. So it's enough to compare the payments on each side of each boundary,
// once for each set of promotions that ever run together.
part proofs/steps

import json { Json }
import server/store
import ./money { Coin, Money }
import ./prices { Method, PriceTable, Quote }

// `larger` is one coin more than `smaller`, and delivers less. `since` and `until` give the first
// period in which that's so, and are none where that period has no limit. A period ends when one of
// the method's promotions starts or ends, so the step may go on after `until`.
pub data BackwardStep {
  method: Text,
  smaller: Quote,
  larger: Quote,
  since: Moment?,
  until: Moment?,
}

pub BackwardStep is Json

// No Moment comes before this one.
const earliest = Moment.checked_from_micros(-(1 << 59)) else panic("that is in range")

// The promise to senders: at no moment does a larger payment deliver less than a smaller one.
pub spec fn never_steps_back(method: Method, coin: Coin) -> Bool {
  every less: Money, more: Money, at: Moment {
    if method.accepts(coin, less) and method.accepts(coin, more) and less <= more {
      method.centavos_for(coin, less.units, at) <= method.centavos_for(coin, more.units, at)
    }
  }
}

// Says that a sender could really make both payments, and would get what the step shows at any
// moment of its period.
pub spec fn BackwardStep.is_real(self, method: Method, coin: Coin) -> Bool {
  @method == method.name
    and method.accepts(coin, @smaller.payment)
    and method.accepts(coin, @larger.payment)
    and @smaller.payment.units + coin.units == @larger.payment.units
    and @smaller.delivers > @larger.delivers
    and @has_first_period(method, coin)
    and every at: Moment {
      if @covers(at) {
        @smaller.is_right(method, coin, at) and @larger.is_right(method, coin, at)
      }
    }
}

spec fn BackwardStep.covers(self, at: Moment) -> Bool {
  (@since else earliest) <= at and (if @until is some(end) { at < end } else { true })
}

// There's no such step before `since`, and `until` is the next time that a promotion starts or
// ends.
spec fn BackwardStep.has_first_period(self, method: Method, coin: Coin) -> Bool {
  start = @since else earliest
  (every at: Moment {
    if at < start { not drops(method, coin, @larger.payment.units, at) }
  })
    and (if @until is some(end) { start < end and method.changes_at(end) } else { true })
    and every at: Moment {
      if @covers(at) { method.has_same_promotions(start, at) }
    }
}

spec fn drops(method: Method, coin: Coin, paid: Int, at: Moment) -> Bool {
  method.centavos_for(coin, paid, at) < method.centavos_for(coin, paid - coin.units, at)
}

// A table with no backward step. Only these are saved, and each is checked again as it's loaded.
pub type SoundTable { pub readonly table: PriceTable } where in_table(table).is_empty()
  claim every method in @table.methods { never_steps_back(method, @table.smallest_coin) }

pub SoundTable is store.Row

pub type Verdict = sound(SoundTable) | refused(List<BackwardStep>)

pub fn judge(table: PriceTable) -> Verdict {
  claim if result is :sound(passed) { passed.table == table }
  claim if result is :refused(found) {
    not found.is_empty() and every step in found {
      any method in table.methods { step.is_real(method, table.smallest_coin) }
    }
  }

  found = in_table(table)
  if found.is_empty() { :sound(SoundTable { table }) } else { :refused(found) }
}

fn in_table(table: PriceTable) -> List<BackwardStep> {
  claim if result.is_empty() {
    every method in table.methods { never_steps_back(method, table.smallest_coin) }
  }

  claim every step in result {
    any method in table.methods { step.is_real(method, table.smallest_coin) }
  }

  table.methods.flat_map(method => in_method(method, table.smallest_coin))
}

// Reports each boundary at most once, from the smallest payment up.
fn in_method(method: Method, coin: Coin) -> List<BackwardStep> {
  require method.is_in_whole(coin)

  claim if result.is_empty() { never_steps_back(method, coin) }
  claim every step in result { step.is_real(method, coin) }

  (payments, periods) = (boundaries(method, coin), period_starts(method))
  found = payments.filter_map(payment => step_at(method, coin, payment, periods))
  prove if found.is_empty() { never_steps_back(method, coin) } by {
    boundaries_suffice(method, coin, payments, periods)
  }

  found
}

fn step_at(method: Method, coin: Coin, payment: Money, periods: [Moment]) -> BackwardStep? {
  require method.is_in_whole(coin), method.accepts(coin, payment), payment > method.min_payment()
  proved require lists_periods(periods, method), periods.is_sorted()

  claim if result is some(step) {
    step.is_real(method, coin)
  } else {
    every start in periods { not drops(method, coin, payment.units, start) }
  }

  for start in periods {
    smaller = method.quote(coin, payment - coin, start)
    larger = method.quote(coin, payment, start)
    if larger.delivers < smaller.delivers {
      since = if start == earliest { none } else { some(start) }
      proof no_earlier_drop(method, coin, periods, start, payment.units)
      return BackwardStep {
        method: method.name,
        smaller,
        larger,
        since,
        until: method.next_change(start),
      }
    }
  }

  none
}

// Returns the payments whose terms may differ from those for one coin less.
fn boundaries(method: Method, coin: Coin) -> List<Money> {
  require method.is_in_whole(coin)

  claim lists_boundaries(result, method, coin)
  claim every payment in result {
    method.accepts(coin, payment) and payment > method.min_payment()
  }

  edges: List<Money> = method.bands.map(band => Money(band.from))
    + method.promotions.map(promotion => Money(promotion.from))
    + method.promotions.filter_map(promotion => promotion.up_to.map(last => last + coin))

  prove every edge in edges { money.is_whole(edge, coin) }

  // Every boundary is among the edges, and only those outside the method's limits are dropped.
  prove lists_boundaries(edges, method, coin)

  var found = edges.filter(edge => method.min_payment() < edge <= method.max_payment).sorted()
  found.dedup()
  prove every edge in edges { lists(found, method, edge) }  // This keeps the proof quick.
  found
}

fn period_starts(method: Method) -> List<Moment> {
  claim lists_periods(result, method) and result.is_sorted()

  var found = method.changes()
  found.push(earliest)
  found.sorted()
}
