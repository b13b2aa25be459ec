// Why a sheet stays right until a promotion starts or ends.
part of sheets

pub proof fn stays_right(sheet: Sheet, table: PriceTable, at: Moment, later: Moment) {
  require sheet.is_right(table, at)
  require every method in table.methods { method.has_same_promotions(at, later) }

  claim sheet.is_right(table, later)

  prove every i, offer in sheet.methods {
    offer.is_right(table.methods[i], table.smallest_coin, table.example_pesos, later)
  } by {
    offer_stays_right(offer, table.methods[i], table.smallest_coin, table.example_pesos, at, later)
  }
}

proof fn offer_stays_right(
  offer: Offer,
  method: Method,
  coin: Coin,
  wanted: [PesoAmount],
  at: Moment,
  later: Moment,
) {
  require offer.is_right(method, coin, wanted, at), method.has_same_promotions(at, later)

  claim offer.is_right(method, coin, wanted, later)

  prove every paid: Int {
    method.centavos_for(coin, paid, at) == method.centavos_for(coin, paid, later)
  } by {
    prices.same_between_changes(method, coin, paid, at, later)
  }
}
