// What a table offers at one moment. A draft's preview and a rate card both show a sheet.
part proofs/sheets

import json { Json }
import ./examples { Example }
import ./money { Amount, Coin, PesoAmount }
import ./prices { Band, Method, PriceTable, Promotion }
import ./steps { SoundTable }

pub data Sheet { name: Text, currency: Text, smallest_coin: Coin, methods: List<Offer> }
pub Sheet is Json

// One method's part of a sheet. It leaves out the promotions that aren't running.
pub data Offer {
  name: Text,
  payout_step: PesoAmount,
  max_payment: Amount,
  bands: List<Band>,
  promotions: List<Promotion>,
  examples: List<Example>,
  out_of_reach: List<PesoAmount>,
}

// Says that all of the sheet comes from this table, and is true at this moment.
pub spec fn Sheet.is_right(self, table: PriceTable, at: Moment) -> Bool {
  @name == table.name
    and @currency == table.currency
    and @smallest_coin == table.smallest_coin
    and @methods.size == table.methods.size
    and every i, offer in @methods {
      offer.is_right(table.methods[i], table.smallest_coin, table.example_pesos, at)
    }
}

spec fn Offer.is_right(self, method: Method, coin: Coin, wanted: [PesoAmount], at: Moment) -> Bool {
  @name == method.name
    and @payout_step == method.payout_step
    and @max_payment == method.max_payment
    and @bands == method.bands
    and @promotions == method.promotions.filter(promotion => promotion.is_running(at))
    and (every example in @examples { example.is_exact(method, coin, at) })
    and (every pesos in @out_of_reach { examples.is_out_of_reach(pesos, method, coin, at) })
    and every pesos in wanted {
      @out_of_reach.has(pesos) or any example in @examples { example.pesos == pesos }
    }
}

pub fn Sheet.new(sound: SoundTable, at: Moment) -> Sheet {
  claim result.is_right(sound.table, at)

  table = sound.table
  var methods = List<Offer>()
  for method in table.methods {
    methods.push(Offer(method, table.smallest_coin, table.example_pesos, at))
  }

  Sheet { name: table.name, currency: table.currency, smallest_coin: table.smallest_coin, methods }
}

fn Offer.new(method: Method, coin: Coin, wanted: [PesoAmount], at: Moment) -> Offer {
  proved require method.is_in_whole(coin), steps.never_steps_back(method, coin)

  claim result.is_right(method, coin, wanted, at)

  var worked = List<Example>(), out_of_reach = List<PesoAmount>()
  for pesos in wanted {
    match examples.work_out(pesos, method, coin, at) {
      some(example) => worked.push(example)
      none => out_of_reach.push(pesos)
    }
  }

  Offer {
    name: method.name,
    payout_step: method.payout_step,
    max_payment: method.max_payment,
    bands: method.bands,
    promotions: method.promotions.filter(promotion => promotion.is_running(at)),
    examples: worked,
    out_of_reach,
  }
}

pub spec fn changes_at(table: PriceTable, at: Moment) -> Bool {
  any method in table.methods { method.changes_at(at) }
}

// Returns when a sheet for the moment `at` may stop being right, or none if it never will.
pub fn next_change(table: PriceTable, at: Moment) -> Moment? {
  claim if result is some(change) { change > at and changes_at(table, change) }
  claim every later: Moment {
    if at <= later and not (result is some(change) and change <= later) {
      every method in table.methods { method.has_same_promotions(at, later) }
    }
  }

  table.methods.filter_map(method => method.next_change(at)).min()
}
