// Why testing the boundaries at the start of each period covers every payment at every moment.
part of steps

spec fn lists_boundaries(found: [Money], method: Method, coin: Coin) -> Bool {
  (every band in method.bands { lists(found, method, band.from) })
    and every promotion in method.promotions {
      lists(found, method, promotion.from)
        and (if promotion.up_to is some(last) { lists(found, method, last + coin) } else { true })
    }
}

spec fn lists(found: [Money], method: Method, payment: Money) -> Bool {
  found.has(payment) or payment <= method.min_payment() or payment > method.max_payment
}

spec fn lists_periods(found: [Moment], method: Method) -> Bool {
  found.has(earliest) and every promotion in method.promotions {
    (if promotion.starts is some(start) { found.has(start) } else { true })
      and (if promotion.ends is some(end) { found.has(end) } else { true })
  }
}

spec fn passes(method: Method, coin: Coin, payments: [Money], periods: [Moment]) -> Bool {
  method.is_in_whole(coin)
    and lists_boundaries(payments, method, coin)
    and lists_periods(periods, method)
    and every payment in payments {
      every start in periods { not drops(method, coin, payment.units, start) }
    }
}

proof fn boundaries_suffice(method: Method, coin: Coin, payments: [Money], periods: [Moment]) {
  require passes(method, coin, payments, periods)

  claim never_steps_back(method, coin)

  prove every less: Money, more: Money, at: Moment {
    if method.accepts(coin, less) and method.accepts(coin, more) and less <= more {
      method.centavos_for(coin, less.units, at) <= method.centavos_for(coin, more.units, at)
    }
  } by {
    coin_by_coin(method, coin, payments, periods, less, more, at)
  }
}

proof fn coin_by_coin(
  method: Method,
  coin: Coin,
  payments: [Money],
  periods: [Moment],
  less: Money,
  more: Money,
  at: Moment,
) {
  require passes(method, coin, payments, periods)
  require method.accepts(coin, less), method.accepts(coin, more), less <= more
  decreases more.units

  claim method.centavos_for(coin, less.units, at) <= method.centavos_for(coin, more.units, at)

  if less < more {
    coin_by_coin(method, coin, payments, periods, less, more - coin, at)
    one_coin(method, coin, payments, periods, more, at)
  }
}

proof fn one_coin(
  method: Method,
  coin: Coin,
  payments: [Money],
  periods: [Moment],
  payment: Money,
  at: Moment,
) {
  require passes(method, coin, payments, periods)
  require method.accepts(coin, payment), payment > method.min_payment()

  claim not drops(method, coin, payment.units, at)

  if payments.has(payment) {
    start = period_of(periods, at)
    prices.same_between_changes(method, coin, payment.units, start, at)

    // The smaller payment also delivers what it did when the two were compared.
    prices.same_between_changes(method, coin, payment.units - coin.units, start, at)
  } else {
    prove every limit: money.Amount {
      if money.is_whole(limit, coin) and limit < payment { limit <= payment - coin }
    }

    prices.rises_on_same_terms(method, coin, payment.units - coin.units, at)
  }
}

proof fn no_earlier_drop(method: Method, coin: Coin, periods: [Moment], first: Moment, paid: Int) {
  require lists_periods(periods, method)
  require every start in periods {
    if start < first { not drops(method, coin, paid, start) }
  }

  claim every at: Moment {
    if at < first { not drops(method, coin, paid, at) }
  } by {
    prices.same_between_changes(method, coin, paid, period_of(periods, at), at)

    // The smaller payment also delivers what it did when that period began.
    prices.same_between_changes(method, coin, paid - coin.units, period_of(periods, at), at)
  }
}

// Returns the latest start that isn't after `at`.
spec fn period_of(periods: [Moment], at: Moment) -> Moment {
  claim result <= at and (result == earliest or periods.has(result))
  claim every start in periods { start <= result or start > at }

  last = periods.last() else return earliest
  other = period_of(periods[..periods.size - 1], at)
  if other < last <= at { last } else { other }
}
