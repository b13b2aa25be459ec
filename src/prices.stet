// A price table, and what a payment delivers under it.
part proofs/prices

import error
import json { Json }
import unicode
import ./method_names
import ./money { Amount, Bonus, Coin, Money, Percent, PesoAmount, Pesos, PesosPerUnit, Rate }
import ./names { Currency, Name }
import ./times

// Prices the payments from `from` up to the next band. The fee comes out of the payment.
pub data Band { from: Amount, fee: Amount, fee_percent: Percent = 0, rate: Rate }
  where rate > 0, "must have a rate above 0",
    from.units * fee_percent.units < (from.units - fee.units) * 100_000,
    "must charge less than its first payment"

// Applies to payments from `from` through `up_to`, from `starts` until just before `ends`. A limit
// that's left out is open.
pub data Promotion {
  name: Name,
  from: Amount = 0,
  up_to: Amount? = none,
  starts: Moment? = none,
  ends: Moment? = none,
  fee_off: Amount = 0,
  extra_rate: Rate = 0,
  bonus: Bonus = 0,
}
  where not (up_to is some(last) and last < from), "can't have up_to below from",
    not (starts is some(start) and ends is some(end) and end <= start), "must end after it starts"

// A way of paying out, such as cash pickup, which pays whole multiples of `payout_step`.
pub data Method {
  name: Name,
  payout_step: PesoAmount = 0.01,
  max_payment: Amount,
  bands: List<Band>,
  promotions: List<Promotion> = [],
}
  where 1 <= bands.size <= 50, "must have 1 to 50 bands",
    every i in 1..bands.size { bands[i - 1].from < bands[i].from },
    "must list its bands in rising order",
    bands.all(band => band.from <= max_payment), "can't have a band above max_payment",
    promotions.size <= 20, "can have at most 20 promotions"

pub data PriceTable {
  name: Name,
  currency: Currency,
  smallest_coin: Coin,
  example_pesos: List<PesoAmount> = [1_000, 5_000, 10_000, 20_000, 50_000],
  methods: List<Method>,
}
  where 1 <= example_pesos.size <= 30, "must have 1 to 30 example_pesos",
    1 <= methods.size <= 20, "must have 1 to 20 methods",
    have_different_names(methods), "can't list a method twice",
    methods.all(method => method.is_in_whole(smallest_coin)),
    "must give every payment limit and fee as a multiple of smallest_coin"

pub PriceTable is Json

// An older and weaker check than `methods_read_apart`. It stays because it's part of the saved
// type, and because a table that fails it is refused with the `where`'s message. It can't be made
// stricter, or a table that's already saved could stop the server from starting.
fn have_different_names(methods: [Method]) -> Bool {
  Set.of(methods.map(method => unicode.name_key(method.name))).size == methods.size
}

// The limits that came after tables were first saved, and so can't go in their `where`. A table has
// to meet them whenever it's drafted, revised, released or extended.
pub fn PriceTable.check_todays_limits(self) {
  error.check(@methods_read_apart(), "A table can't list a method twice.")
  error.check(@has_writable_times(), "A promotion's times must be in the years 0 to 9999, in UTC.")
}

// Says that no two methods' names read alike. Two entries for one method would each be checked
// alone, and could hide a step between them.
pub fn PriceTable.methods_read_apart(self) -> Bool {
  Set.of(@methods.map(method => method_names.as_read(method.name))).size == @methods.size
}

pub fn PriceTable.has_writable_times(self) -> Bool {
  @methods.all(method => method.changes().all(at => times.is_writable(at)))
}

pub fn Method.is_in_whole(self, coin: Coin) -> Bool {
  money.is_whole(@max_payment, coin)
    and @bands.all(band => money.is_whole(band.from, coin) and money.is_whole(band.fee, coin))
    and @promotions.all(promotion => promotion.is_in_whole(coin))
}

fn Promotion.is_in_whole(self, coin: Coin) -> Bool {
  if @up_to is some(last) and not money.is_whole(last, coin) { return false }
  money.is_whole(@from, coin) and money.is_whole(@fee_off, coin)
}

pub fn Method.min_payment(self) -> Amount {
  claim every band in @bands { result <= band.from }
  claim any band in @bands { result == band.from }

  @bands[0].from
}

pub fn Method.accepts(self, coin: Coin, payment: Money) -> Bool {
  @min_payment() <= payment <= @max_payment and money.is_whole(payment, coin)
}

fn Promotion.covers(self, payment: Money) -> Bool {
  @from <= payment and not (@up_to is some(last) and payment > last)
}

pub fn Promotion.is_running(self, at: Moment) -> Bool {
  claim result == in_time(self, at)

  not (@starts is some(start) and at < start) and not (@ends is some(end) and at >= end)
}

// Returns the moments at which a promotion starts or ends.
pub fn Method.changes(self) -> List<Moment> {
  @promotions.filter_map(it => it.starts) + @promotions.filter_map(it => it.ends)
}

pub spec fn Method.changes_at(self, at: Moment) -> Bool {
  any promotion in @promotions { promotion.starts == at or promotion.ends == at }
}

pub fn Method.next_change(self, after: Moment) -> Moment? {
  claim if result is some(change) { change > after and @changes_at(change) }
  claim every later: Moment {
    if after <= later and not (result is some(change) and change <= later) {
      @has_same_promotions(after, later)
    }
  }

  @changes().filter(change => change > after).min()
}

// The working for one payment: (payment - fee) × rate + bonus, rounded down to the payout step.
pub data Quote {
  payment: Amount,
  fee: Money,
  rate: PesosPerUnit,
  bonus: Pesos,
  delivers: Pesos,
  promotion: Text? = none,
}

pub Quote is Json

// The promise to senders: the working shows the terms of the payment's band, and of the promotion
// that it names if any. That promotion applies, and the working adds up to what arrives.
pub spec fn Quote.is_right(self, method: Method, coin: Coin, at: Moment) -> Bool {
  @delivers.units == method.centavos_for(coin, @payment.units, at)
    and @adds_up(method.payout_step)
    and band_at(method.bands, @payment.units) is some(band)
    and if @promotion is some(name) {
      any promotion in method.promotions {
        promotion.name == name
          and in_range(promotion, @payment.units)
          and in_time(promotion, at)
          and @has_terms(band, promotion.perks(), coin)
      }
    } else {
      @has_terms(band, Perks {}, coin)
    }
}

// The sum that a sender could do from the quote alone. The fee never takes the whole payment.
spec fn Quote.adds_up(self, step: PesoAmount) -> Bool {
  total = (@payment.units - @fee.units) * @rate.units / 10_000_000 + @bonus.units
  0 <= @fee < @payment and @delivers.units == total / step.units * step.units
}

spec fn Quote.has_terms(self, band: Band, perks: Perks, coin: Coin) -> Bool {
  share = @payment.units / coin.units * band.fee_percent.units / 100_000 * coin.units
  @fee.units == max(band.fee.units + share - perks.fee_off.units, 0)
    and @rate.units == band.rate.units + perks.extra_rate.units
    and @bonus.units == perks.bonus.units
}

// Promotions don't add up. The sender gets the one that delivers the most, or the first of a tie.
pub fn Method.quote(self, coin: Coin, payment: Amount, at: Moment) -> Quote {
  require @accepts(coin, payment)

  claim result.payment == payment
  claim result.delivers.units == @centavos_for(coin, payment.units, at)
  claim result.is_right(self, coin, at)

  band = @band_for(payment)
  var best = band.quote(coin, @payout_step, payment, Perks {}), chosen: Size? = none
  for index, promotion in @promotions {
    // `best` delivers the most of the plain price and the promotions so far.
    invariant best.delivers.units
      == best_centavos(band, @promotions[..index], coin, @payout_step, payment.units, at)
    invariant best.adds_up(@payout_step) and best.promotion is none
    invariant if chosen is some(i) {
      i < index
        and in_range(@promotions[i], payment.units)
        and in_time(@promotions[i], at)
        and best.has_terms(band, @promotions[i].perks(), coin)
    } else {
      best.has_terms(band, Perks {}, coin)
    }

    if not (promotion.covers(payment) and promotion.is_running(at)) { continue }
    promoted = band.quote(coin, @payout_step, payment, promotion.perks())
    if promoted.delivers > best.delivers {
      best = promoted
      chosen = index
    }
  }

  if chosen is some(index) { best.promotion = @promotions[index].name }
  best
}

fn Method.band_for(self, payment: Amount) -> Band {
  require payment >= @min_payment()

  claim result == band_at(@bands, payment.units)

  @bands.last_where(band => band.from <= payment) else panic("the first band qualifies")
}

data Perks { fee_off: Amount = 0, extra_rate: Rate = 0, bonus: Bonus = 0 }

fn Promotion.perks(self) -> Perks {
  claim result.fee_off == @fee_off and result.extra_rate == @extra_rate and result.bonus == @bonus

  Perks { fee_off: @fee_off, extra_rate: @extra_rate, bonus: @bonus }
}

fn Band.quote(self, coin: Coin, payout_step: PesoAmount, payment: Amount, perks: Perks) -> Quote {
  require payment >= @from

  claim result.payment == payment
  claim result.delivers.units == centavos(self, perks, coin, payout_step, payment.units)
  claim result.has_terms(self, perks, coin) and result.adds_up(payout_step)
  claim result.promotion is none

  // The fee is never negative, and never takes the whole payment.
  claim 0 <= result.fee < payment

  full_fee = @fee + money.percent_of(payment, @fee_percent, coin)
  fee = full_fee - min(perks.fee_off, full_fee)  // A discount can waive the fee, but no more.
  rate = @rate + perks.extra_rate
  delivers = money.round_down(money.exchange(payment - fee, rate) + perks.bonus, payout_step)
  Quote { payment, fee, rate, bonus: perks.bonus, delivers }
}

// What arrives, as the proofs see it. `paid` is in thousandths, and the arithmetic has no limits.
pub spec fn Method.centavos_for(self, coin: Coin, paid: Int, at: Moment) -> Int {
  band = band_at(@bands, paid) else return 0
  best_centavos(band, @promotions, coin, @payout_step, paid, at)
}

spec fn band_at(bands: [Band], paid: Int) -> Band? {
  last = try bands.last()
  if last.from.units <= paid { last } else { band_at(bands[..bands.size - 1], paid) }
}

spec fn best_centavos(
  band: Band,
  promotions: [Promotion],
  coin: Coin,
  step: PesoAmount,
  paid: Int,
  at: Moment,
) -> Int {
  // A promotion never leaves a sender worse off.
  claim result >= centavos(band, Perks {}, coin, step, paid)

  last = promotions.last() else return centavos(band, Perks {}, coin, step, paid)
  others = best_centavos(band, promotions[..promotions.size - 1], coin, step, paid, at)
  if in_range(last, paid) and in_time(last, at) {
    max(others, centavos(band, last.perks(), coin, step, paid))
  } else {
    others
  }
}

spec fn in_range(promotion: Promotion, paid: Int) -> Bool {
  promotion.from.units <= paid
    and (if promotion.up_to is some(last) { paid <= last.units } else { true })
}

spec fn in_time(promotion: Promotion, at: Moment) -> Bool {
  (promotion.starts else at) <= at and (if promotion.ends is some(end) { at < end } else { true })
}

spec fn centavos(band: Band, perks: Perks, coin: Coin, step: PesoAmount, paid: Int) -> Int {
  share = paid / coin.units * band.fee_percent.units / 100_000 * coin.units
  sent = paid - max(band.fee.units + share - perks.fee_off.units, 0)
  total = sent * (band.rate.units + perks.extra_rate.units) / 10_000_000 + perks.bonus.units
  total / step.units * step.units
}
