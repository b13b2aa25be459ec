import ./model { coin, hour, Sketch }

const cash = Method {
  name: "Cash pickup",
  payout_step: 1,
  max_payment: 5_000,
  bands: [
    Band { from: 50, fee: 15, rate: 15.2 },
    Band { from: 1_000, fee: 5, fee_percent: 1, rate: 15.3 },
  ],
  promotions: [
    Promotion { name: "No fee", up_to: 500, starts: hour(1), ends: hour(2), fee_off: 100 },
    Promotion { name: "Bonus", from: 200, starts: hour(1), bonus: 100 },
  ],
}

test "a payment is priced by its band" {
  expect cash.quote(coin, 999.75, hour(0))
    == Quote { payment: 999.75, fee: 15, rate: 15.2, bonus: 0, delivers: 14_968 }
  expect cash.quote(coin, 1_000, hour(0)).delivers == 15_070
  expect cash.quote(coin, 1_049.75, hour(0)).fee == 15.25
}

test "the best running promotion applies alone, and a discount stops at the fee" {
  expect cash.quote(coin, 500, hour(1))
    == Quote { payment: 500, fee: 0, rate: 15.2, bonus: 0, delivers: 7_600, promotion: "No fee" }
  expect cash.quote(coin, 500.25, hour(1)).promotion == "Bonus"
  expect cash.quote(coin, 500, hour(2)).promotion == "Bonus"
  expect cash.quote(coin, 500, hour(1) - 1us).promotion is none
}

test "a quote names the first of a tie, and no promotion that adds nothing" {
  idle = Promotion { name: "Idle", bonus: 0.01 }
  promotions: List<Promotion> = [
    idle,
    Promotion { name: "Rate", extra_rate: 1 },
    Promotion { name: "Bonus", bonus: 100 },
  ]
  expect Method { ..cash, promotions }.quote(coin, 115, hour(0))
    == Quote { payment: 115, fee: 15, rate: 16.2, bonus: 0, delivers: 1_620, promotion: "Rate" }
  expect Method { ..cash, promotions: [idle] }.quote(coin, 115, hour(0))
    == Quote { payment: 115, fee: 15, rate: 15.2, bonus: 0, delivers: 1_520 }
}

test "quotes agree with the model" (sketch: Sketch) {
  method = sketch.method()
  for n in -1..=model.last_hour {
    for (payment, pesos) in model.every_payment(method, hour(n)) {
      expect method.quote(coin, payment, hour(n)).delivers == pesos
    }
  }
}

const sample = """
  \{"name":"Test","currency":"AED","smallest_coin":0.25,"methods":[
    \{"name":"Bank","max_payment":900,"bands":[\{"from":50,"fee":15,"rate":15.2},\{"from":500,"fee":9,"rate":15.3}]},
    \{"name":"Wallet","max_payment":800,"bands":[\{"from":20,"fee":5,"rate":15}],"promotions":[
      \{"name":"Payday","from":30,"up_to":800,"starts":"2027-03-15T00:00:00Z","ends":"2027-03-16T00:00:00Z"}]}]}
  """

test "a malformed table is refused, with the reason" {
  expect json.decode<PriceTable>(sample).example_pesos.size == 5

  (good, bad, reason) = each(
    (`"from":500`, `"from":50`, "rising order"),
    (`"from":500`, `"from":901`, "above max_payment"),
    (`"from":500`, `"from":500.01`, "multiple of smallest_coin"),
    (`"up_to":800`, `"up_to":799.99`, "multiple of smallest_coin"),
    (`"up_to":800`, `"up_to":29`, "up_to below from"),
    (`"fee":15`, `"fee":50`, "less than its first payment"),
    (`"fee":15`, `"fee":15,"fee_percent":70`, "less than its first payment"),
    (`"fee":15`, `"fee":-1`, "methods[0].bands[0].fee"),
    (`"rate":15.2`, `"rate":0`, "rate above 0"),
    (`"rate":15.2`, `"rate":15.2000001`, "methods[0].bands[0].rate"),
    (`[{"from":20,"fee":5,"rate":15}]`, `[]`, "1 to 50 bands"),
    (`0.25`, `0`, "smallest_coin"),
    (`03-16`, `03-15`, "end after it starts"),
    (`"Wallet"`, `" bank"`, "a method twice"),
  )

  _ = json.decode<PriceTable>(sample.replace(good, bad)) catch e {
    expect "{e}".contains(reason)
    return
  }

  panic("the table was accepted")
}
