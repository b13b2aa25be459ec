import ./model { coin, hour, Sketch }
import ./prices { Band }
import ./samples { judged_table, sound_table }

fn answer_for(asked: Asked, method: Method) -> Answer {
  prices = sound_table([method], coin)
  Answer(asked, prices.table.methods[0], prices.table.smallest_coin, hour(0))
}

fn outline(quote: Quote?) -> (Money, Pesos)? { quote.map(it => (Money(it.payment), it.delivers)) }

const pickup = Method {
  name: "Pickup",
  payout_step: 1_000,
  max_payment: 2_000,
  bands: [Band { from: 50, fee: 15, rate: 15 }],
}

test "cash over the limit is at the limit, even if a smaller payment delivers the method's most" {
  cash: Cash = each(1_999.75, 2_000, 2_000.25)
  answer = answer_for(:cash(cash), pickup)
  expect outline(answer.quote) == (1_948.5, 29_000) and answer.change == cash - 1_948.5
  expect answer.at_limit == (cash == 2_000.25)
}

test "a method that never delivers anything has no quote, and no nearest one" {
  method = Method { ..pickup, payout_step: 50_000 }
  bare = Answer { name: "Pickup", max_payment: 2_000 }
  expect answer_for(:cash(2_000), method) == Answer { ..bare, reason: :too_little }
  expect answer_for(:pesos(0.01), method) == Answer { ..bare, reason: :out_of_reach }
}

// With the larger payout steps, the first payments deliver nothing, and sometimes all of them do.
test "answers agree with trying every coin" (sketch: Sketch, coarseness: model.Few) {
  var method = sketch.method()
  if coarseness > 0 { method.payout_step = Pesos.units(2_500 * coarseness) }
  prices = judged_table([method], coin) else return

  for n in -1..=model.last_hour {
    useful = model.every_payment(method, hour(n)).filter(it => it.1 > 0)
    for coins in 1..=method.max_payment.units / coin.units + 2 {
      cash = coin * coins
      answer = Answer(:cash(cash), prices.table.methods[0], coin, hour(n))
      expected = useful.filter(it => it.0 <= cash).min_by(it => (-it.1.units, it.0.units))
      expect outline(answer.quote) == expected
      expect answer.change == expected.map(it => cash - it.0)
      expect answer.at_limit == expected.map(_ => cash > method.max_payment)
      expect (answer.reason == :too_little) == (expected is none)
      expect outline(answer.nearest) == if expected is none { useful.first() } else { none }
    }

    most = useful.min_by(it => (-it.1.units, it.0.units))
    for pesos in useful.map(it => it.1) + useful.map(it => it.1 + 0.01) + [one_centavo] {
      answer = Answer(:pesos(pesos), prices.table.methods[0], coin, hour(n))
      expected = useful.first_where(it => it.1 >= pesos)
      expect outline(answer.quote) == expected
      expect (answer.reason == :out_of_reach) == (expected is none)
      expect outline(answer.nearest) == if expected is none { most } else { none }
    }
  }
}

fn paying(payment: Amount, delivers: Pesos) -> Answer {
  Answer { name: "Test", quote: Quote { payment, fee: 0, rate: 1, bonus: 0, delivers } }
}

test "cash goes by the pesos and then the payment, pesos the other way round, and a tie by order" {
  unquoted = Answer { name: "Test", reason: :too_little, nearest: paying(1, 999).quote }
  answers: List<Answer> = [unquoted, paying(30, 90), paying(10, 50), paying(20, 90), paying(10, 60)]
  expect find_best(:cash(30), answers + answers) == 3
  expect find_best(:pesos(50), answers + answers) == 4
  expect find_best(:cash(30), [unquoted]) is none
}
