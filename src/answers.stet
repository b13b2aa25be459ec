// What each method can do with a customer's own amount.
import json { Json }
import ./examples
import ./money { Amount, Cash, Coin, Money, PesoAmount, Pesos }
import ./prices { Method, Quote }
import ./steps

// The most that the customer will hand over, or the least that has to arrive.
pub type Asked = cash(Cash) | pesos(PesoAmount)

pub fn Asked.is_in_whole(self, coin: Coin) -> Bool {
  not (self is :cash(cash) and not money.is_whole(cash, coin))
}

pub type Reason = out_of_reach | too_little

// It has either a `quote`, or a `reason` and perhaps the `nearest` one. Only a quote for cash has
// `change` and `at_limit`.
pub data Answer {
  name: Text,
  max_payment: Amount = 0,  // for the slip, which gives the method's limit
  quote: Quote? = none,
  change: Money? = none,
  at_limit: Bool? = none,
  reason: Reason? = none,
  nearest: Quote? = none,
}

// A reply leaves out `max_payment`. A field that's skipped needs a default, but `Answer.new` is
// proved to set it.
pub Answer is Json { skip max_payment }

const one_centavo: Pesos = 0.01

pub spec fn Answer.is_right(self, asked: Asked, method: Method, coin: Coin, at: Moment) -> Bool {
  @name == method.name and @max_payment == method.max_payment and match asked {
    :cash(cash) => @is_right_for_cash(cash, method, coin, at)
    :pesos(pesos) => @is_right_for_pesos(pesos, method, coin, at)
  }
}

spec fn Answer.is_right_for_cash(self, cash: Cash, method: Method, coin: Coin, at: Moment) -> Bool {
  if @quote is some(quote) {
    is_most_within(quote, cash, method, coin, at)
      and (@change is some(change) and quote.payment.units + change.units == cash.units)
      and @at_limit == (cash > method.max_payment)
      and @reason is none
      and @nearest is none
  } else {
    @reason == :too_little
      and delivers_at_most(0, cash, method, coin, at)
      and @change is none
      and @at_limit is none
      and if @nearest is some(nearest) {
        examples.is_smallest(nearest, 0.01, method, coin, at)
      } else {
        examples.is_out_of_reach(0.01, method, coin, at)
      }
  }
}

spec fn Answer.is_right_for_pesos(
  self,
  pesos: PesoAmount,
  method: Method,
  coin: Coin,
  at: Moment,
) -> Bool {
  @change is none
    and @at_limit is none
    and if @quote is some(quote) {
      examples.is_smallest(quote, pesos, method, coin, at) and @reason is none and @nearest is none
    } else {
      @reason == :out_of_reach
        and examples.is_out_of_reach(pesos, method, coin, at)
        and if @nearest is some(nearest) {
          is_most_within(nearest, method.max_payment, method, coin, at)
        } else {
          examples.is_out_of_reach(0.01, method, coin, at)
        }
    }
}

// The promise to customers: something arrives, no payment within their cash delivers more, and no
// smaller payment delivers as much.
spec fn is_most_within(quote: Quote, cash: Money, method: Method, coin: Coin, at: Moment) -> Bool {
  quote.payment <= cash
    and quote.delivers > 0
    and delivers_at_most(quote.delivers, cash, method, coin, at)
    and examples.is_smallest(quote, quote.delivers, method, coin, at)
}

spec fn delivers_at_most(
  pesos: Pesos,
  cash: Money,
  method: Method,
  coin: Coin,
  at: Moment,
) -> Bool {
  every payment: Money {
    if method.accepts(coin, payment) and payment <= cash {
      method.centavos_for(coin, payment.units, at) <= pesos.units
    }
  }
}

pub fn Answer.new(asked: Asked, method: Method, coin: Coin, at: Moment) -> Answer {
  require asked.is_in_whole(coin)
  proved require method.is_in_whole(coin), steps.never_steps_back(method, coin)

  claim result.is_right(asked, method, coin, at)

  var answer = Answer { name: method.name, max_payment: method.max_payment }
  match asked {
    :cash(cash) => if most_within(cash, method, coin, at) is some(quote) {
      answer.quote = quote
      answer.change = cash - quote.payment
      answer.at_limit = cash > method.max_payment
    } else {
      answer.reason = :too_little
      answer.nearest = examples.smallest_payment(one_centavo, method, coin, at)
    }
    :pesos(pesos) => if examples.smallest_payment(pesos, method, coin, at) is some(quote) {
      answer.quote = quote
    } else {
      answer.reason = :out_of_reach
      answer.nearest = most_within(method.max_payment, method, coin, at)
    }
  }

  answer
}

// Returns none if no payment within the cash delivers anything. The method has no backward step, so
// the largest payment delivers the most, though a smaller one may deliver the same.
fn most_within(cash: Amount, method: Method, coin: Coin, at: Moment) -> Quote? {
  require money.is_whole(cash, coin)
  proved require method.is_in_whole(coin), steps.never_steps_back(method, coin)

  claim if result is some(quote) {
    is_most_within(quote, cash, method, coin, at)
  } else {
    delivers_at_most(0, cash, method, coin, at)
  }

  if cash < method.min_payment() { return none }
  most = method.quote(coin, min(cash, method.max_payment), at).delivers
  if most < one_centavo { return none }
  examples.smallest_payment(most, method, coin, at)
}

// Says that this answer has the quote with the lowest rank, and is the first of any tie.
pub spec fn is_best(position: Size?, asked: Asked, answers: [Answer]) -> Bool {
  best = position else return every answer in answers { answer.quote is none }
  best < answers.size and answers[best].quote is some(winner) and every i, answer in answers {
    if answer.quote is some(other) {
      (ours, theirs) = (rank(winner, asked), rank(other, asked))
      ours < theirs or (ours == theirs and best <= i)
    }
  }
}

spec fn rank(quote: Quote, asked: Asked) -> (Int, Int) {
  match asked {
    :cash(_) => (-quote.delivers.units, quote.payment.units)
    :pesos(_) => (quote.payment.units, -quote.delivers.units)
  }
}

pub fn find_best(asked: Asked, answers: [Answer]) -> Size? {
  claim is_best(result, asked, answers)

  var best: Size? = none
  for index, answer in answers {
    // `best` is the best of the answers so far.
    invariant is_best(best, asked, answers[..index])

    quote = answer.quote else continue
    if best is some(i) and answers[i].quote is some(leader) and not beats(quote, leader, asked) {
      continue
    }

    best = index
  }

  best
}

fn beats(one: Quote, other: Quote, asked: Asked) -> Bool {
  (is_more, is_cheaper) = (one.delivers > other.delivers, one.payment < other.payment)
  match asked {
    :cash(_) => if one.delivers == other.delivers { is_cheaper } else { is_more }
    :pesos(_) => if one.payment == other.payment { is_more } else { is_cheaper }
  }
}
