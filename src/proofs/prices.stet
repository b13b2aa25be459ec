// Lemmas about how what arrives depends on the payment and on the time.
part of prices

// Says that no band or promotion begins or ends between two payments.
pub spec fn Method.has_same_terms(self, low: Int, high: Int) -> Bool {
  (every band in @bands { (band.from.units <= low) == (band.from.units <= high) })
    and every promotion in @promotions { in_range(promotion, low) == in_range(promotion, high) }
}

pub spec fn Method.has_same_promotions(self, at: Moment, other: Moment) -> Bool {
  every promotion in @promotions { in_time(promotion, at) == in_time(promotion, other) }
}

pub proof fn rises_on_same_terms(method: Method, coin: Coin, paid: Int, at: Moment) {
  require method.has_same_terms(paid, paid + coin.units)

  claim method.centavos_for(coin, paid, at) <= method.centavos_for(coin, paid + coin.units, at)

  same_band(method.bands, paid, paid + coin.units)
  if band_at(method.bands, paid) is some(band) {
    best_rises(band, method.promotions, coin, method.payout_step, paid, at)
  }
}

proof fn same_band(bands: [Band], low: Int, high: Int) {
  require every band in bands { (band.from.units <= low) == (band.from.units <= high) }

  claim band_at(bands, low) == band_at(bands, high)
  claim if band_at(bands, low) is some(band) { band.from.units <= low }
}

proof fn best_rises(
  band: Band,
  promotions: [Promotion],
  coin: Coin,
  step: PesoAmount,
  paid: Int,
  at: Moment,
) {
  require paid >= band.from.units
  require every promotion in promotions {
    in_range(promotion, paid) == in_range(promotion, paid + coin.units)
  }

  claim best_centavos(band, promotions, coin, step, paid, at)
    <= best_centavos(band, promotions, coin, step, paid + coin.units, at)

  // The plain price rises with the payment.
  formula_rises(band, Perks {}, coin, step, paid)
  if promotions.last() is some(last) {
    best_rises(band, promotions[..promotions.size - 1], coin, step, paid, at)

    // So does each promotion's, and hence the best of them.
    formula_rises(band, last.perks(), coin, step, paid)
  }
}

// One more coin adds at most one coin to the fee, and rounding down keeps the order.
proof fn formula_rises(band: Band, perks: Perks, coin: Coin, step: PesoAmount, paid: Int) {
  require paid >= band.from.units

  claim centavos(band, perks, coin, step, paid)
    <= centavos(band, perks, coin, step, paid + coin.units)
}

pub proof fn same_between_changes(
  method: Method,
  coin: Coin,
  paid: Int,
  since: Moment,
  at: Moment,
) {
  require method.has_same_promotions(since, at)

  claim method.centavos_for(coin, paid, since) == method.centavos_for(coin, paid, at)

  if band_at(method.bands, paid) is some(band) {
    same_best(band, method.promotions, coin, method.payout_step, paid, since, at)
  }
}

proof fn same_best(
  band: Band,
  promotions: [Promotion],
  coin: Coin,
  step: PesoAmount,
  paid: Int,
  since: Moment,
  at: Moment,
) {
  require every promotion in promotions { in_time(promotion, since) == in_time(promotion, at) }

  claim best_centavos(band, promotions, coin, step, paid, since)
    == best_centavos(band, promotions, coin, step, paid, at)
}
