import ./model { coin, hour, Sketch }
import ./prices { Band }
import ./samples { judged_table, sound_table }

fn example_for(
  pesos: PesoAmount,
  method: Method,
  smallest_coin: Coin,
  at: Moment = hour(0),
) -> Example? {
  prices = sound_table([method], smallest_coin)
  work_out(pesos, prices.table.methods[0], prices.table.smallest_coin, at)
}

const bank = Method {
  name: "Bank",
  max_payment: 2_000,
  bands: [Band { from: 50, fee: 15, rate: 15 }, Band { from: 1_000, fee: 0, rate: 16 }],
}

test "an example is exact to the smallest coin" {
  expect example_for(5_000, bank, 0.001)?.quote.payment == 348.334
  expect example_for(5_000, bank, 0.25)?.quote.payment == 348.5
  expect example_for(5_000, bank, 5)?.quote.payment == 350
}

test "an amount that the prices jump over takes the first payment past the jump" {
  expect example_for(1, bank, coin)?.quote.payment == 50
  expect example_for(15_000, bank, coin)?.quote.delivers == 16_000
}

test "an amount beyond the largest payment has no example" {
  expect example_for(32_000, bank, coin)?.quote.payment == 2_000
  expect example_for(32_000.01, bank, coin) is none
}

test "of payments that deliver the same, the smallest is given" {
  expect example_for(5_001, Method { ..bank, payout_step: 1_000 }, coin)?.quote.payment == 415
}

test "examples agree with trying every coin" (sketch: Sketch) {
  method = sketch.method()
  prices = judged_table([method], coin) else return

  for n in -1..=model.last_hour {
    all = model.every_payment(method, hour(n))
    for (_, delivered) in all {
      for pesos in [delivered, delivered + 0.01] {
        if pesos == 0 { continue }
        expected = all.first_where(it => it.1 >= pesos)
        found = work_out(pesos, prices.table.methods[0], coin, hour(n))
        expect found.map(it => (Money(it.quote.payment), it.quote.delivers)) == expected
      }
    }
  }
}
