import ./model { coin, hour, Sketch }
import ./prices { Band, Promotion }

const flat = Band { from: 50, fee: 15, rate: 15 }

fn steps_of(bands: List<Band>, promotions: List<Promotion> = []) -> List<BackwardStep> {
  in_method(Method { name: "Bank", max_payment: 5_000, bands, promotions }, coin)
}

test "a fee that rises by more than a coin is a step" {
  [step] = steps_of([flat, Band { from: 1_000, fee: 20, rate: 15 }]) else panic("expected one")
  expect step.smaller.payment == 999.75 and step.smaller.delivers == 14_771.25
  expect step.larger.payment == 1_000 and step.larger.delivers == 14_700
  expect step.since is none and step.until is none
}

test "a tie isn't a step, but one centavo is" {
  expect steps_of([flat, Band { from: 1_000, fee: 15.25, rate: 15 }]).is_empty()
  expect steps_of([flat, Band { from: 1_000, fee: 15.25, rate: 14.999999 }]).size == 1
}

test "a better rate can make up for a higher fee" {
  expect steps_of([flat, Band { from: 1_000, fee: 20, rate: 15.1 }]).is_empty()
}

test "a promotion that stops short of the largest payment is a step while it runs" {
  capped = Promotion { name: "Payday", up_to: 4_999.75, starts: hour(1), ends: hour(2), bonus: 50 }
  [step] = steps_of([flat], [capped]) else panic("expected one")
  expect step.larger.payment == 5_000 and step.since == hour(1) and step.until == hour(2)
  expect steps_of([flat], [Promotion { ..capped, up_to: 5_000 }]).is_empty()
}

test "a step that outlasts a promotion is reported for its first period" {
  bands: List<Band> = [flat, Band { from: 1_000, fee: 20, rate: 15 }]
  late = Promotion { name: "Late", starts: hour(3), bonus: 1 }
  early = Promotion { name: "Early", ends: hour(1), fee_off: 20 }
  [step] = steps_of(bands, [late]) else panic("expected one")
  expect step.since is none and step.until == hour(3)

  [hidden_at_first] = steps_of(bands, [late, early]) else panic("expected one")
  expect hidden_at_first.since == hour(1) and hidden_at_first.until == hour(3)
}

test "a step is found in the instant between two promotions that hide it" {
  bands: List<Band> = [flat, Band { from: 1_000, fee: 20, rate: 15 }]
  first = Promotion { name: "First", from: 1_000, ends: hour(1_000_000), fee_off: 5 }
  second = Promotion { name: "Second", from: 1_000, starts: hour(1_000_000), fee_off: 5 }
  expect steps_of(bands, [second, first]).is_empty()
  expect steps_of(bands, [Promotion { ..second, starts: hour(1_000_000) + 1ms }, first]).size == 1
}

test "the boundaries give just the steps that trying every coin does" (sketch: Sketch) {
  method = sketch.method()
  var expected = List<Money>()
  for n in -1..=model.last_hour {
    all = model.every_payment(method, hour(n))
    for i in 1..all.size {
      if all[i].1 < all[i - 1].1 { expected.push_unique(all[i].0) }
    }
  }

  expect in_method(method, coin).map(step => step.larger.payment) == expected.sorted()
}
