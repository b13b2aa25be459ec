// Worked examples: what a sender has to hand over to deliver an amount of pesos.
import json { Json }
import ./money { Amount, Coin, Money, PesoAmount, Pesos }
import ./prices { Method, Quote }
import ./steps

// The quote may deliver a little more than `pesos`, since a coin can't be split.
pub data Example { pesos: PesoAmount, quote: Quote }
pub Example is Json

pub spec fn Example.is_exact(self, method: Method, coin: Coin, at: Moment) -> Bool {
  is_smallest(@quote, @pesos, method, coin, at)
}

// The promise to senders: this payment delivers what's stated, and no smaller one does.
pub spec fn is_smallest(
  quote: Quote,
  pesos: Pesos,
  method: Method,
  coin: Coin,
  at: Moment,
) -> Bool {
  method.accepts(coin, quote.payment)
    and quote.is_right(method, coin, at)
    and quote.delivers >= pesos
    and every less: Money {
      if method.accepts(coin, less) and less < quote.payment {
        method.centavos_for(coin, less.units, at) < pesos.units
      }
    }
}

pub spec fn is_out_of_reach(pesos: Pesos, method: Method, coin: Coin, at: Moment) -> Bool {
  every payment: Money {
    if method.accepts(coin, payment) { method.centavos_for(coin, payment.units, at) < pesos.units }
  }
}

pub fn work_out(pesos: PesoAmount, method: Method, coin: Coin, at: Moment) -> Example? {
  proved require method.is_in_whole(coin), steps.never_steps_back(method, coin)

  claim if result is some(example) {
    example.pesos == pesos and example.is_exact(method, coin, at)
  } else {
    is_out_of_reach(pesos, method, coin, at)
  }

  Example { pesos, quote: try smallest_payment(pesos, method, coin, at) }
}

// Returns none if even the largest payment falls short. It's a binary search over counts of coins,
// which works because the method has no backward step. `pesos` may be more than anyone can ask for,
// since a payment can deliver that much.
pub fn smallest_payment(pesos: Pesos, method: Method, coin: Coin, at: Moment) -> Quote? {
  proved require method.is_in_whole(coin), steps.never_steps_back(method, coin)

  claim if result is some(quote) {
    is_smallest(quote, pesos, method, coin, at)
  } else {
    is_out_of_reach(pesos, method, coin, at)
  }

  if not reaches(pesos, method, coin, method.max_payment, at) { return none }

  fewest = method.min_payment().units / coin.units
  most = method.max_payment.units / coin.units
  var too_few = fewest - 1, enough = most
  while too_few + 1 < enough {
    invariant fewest - 1 <= too_few < enough <= most
    invariant method.centavos_for(coin, coin.units * enough, at) >= pesos.units
    invariant too_few < fewest or method.centavos_for(coin, coin.units * too_few, at) < pesos.units

    middle = (too_few + enough) / 2
    if reaches(pesos, method, coin, coin * middle, at) { enough = middle } else { too_few = middle }
  }

  method.quote(coin, coin * enough, at)
}

fn reaches(pesos: Pesos, method: Method, coin: Coin, payment: Amount, at: Moment) -> Bool {
  require method.accepts(coin, payment)

  method.quote(coin, payment, at).delivers >= pesos
}
