import ./model { coin, hour }
import ./prices { Band, Method, PriceTable, Promotion }
import ./state { Edition, Signature }
import ./steps

// Release "a" runs from hour 1 to hour 5, and "b" from there to hour 6. Only the second method has
// a promotion, from hour 2 to hour 3.
fn calendar() -> State {
  bank = Method { name: "Bank", max_payment: 900, bands: [Band { from: 10, fee: 1, rate: 15 }] }
  payday = Promotion { name: "Payday", starts: hour(2), ends: hour(3), bonus: 50 }
  wallet = Method { ..bank, name: "Wallet", promotions: [payday] }
  table = PriceTable { name: "Test", currency: "AED", smallest_coin: coin, methods: [bank, wallet] }
  :sound(sound) = steps.judge(table) else panic("the table has no steps")

  var state = State {}
  for (id, starts, ends) in [("a", hour(1), hour(5)), ("b", hour(5), hour(6))] {
    scheduled = Signature { by: "mara", at: hour(0) }
    state.editions.insert(("deira", ends), Edition { release: id, starts })
    state.releases.insert(id, Release {
      draft: "d",
      revision: 1,
      prices: sound,
      branches: ["deira"],
      starts,
      ends,
      scheduled,
    })
  }

  state
}

fn outline(at: Moment) -> Text {
  card = issue(calendar(), "deira", at) else return "no card"
  promotions = card.prices.methods[1].promotions.map(it => it.name).join(", ")
  "{card.release} [{promotions}] until {card.expires_at}"
}

test "a card changes at the very microsecond that its prices do" {
  changes: List<(Int, Text, Text)> = [
    (1, "no card", "a [] until {hour(2)}"),
    (2, "a [] until {hour(2)}", "a [Payday] until {hour(3)}"),
    (3, "a [Payday] until {hour(3)}", "a [] until {hour(5)}"),
    (5, "a [] until {hour(5)}", "b [] until {hour(6)}"),
    (6, "b [] until {hour(6)}", "no card"),
  ]

  for (n, just_before, from_then) in changes {
    expect outline(hour(n) - 1us) == just_before
    expect outline(hour(n)) == from_then
  }
}
