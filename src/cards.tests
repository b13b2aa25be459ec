import ./model { coin, hour }
import ./prices { Method, Promotion }
import ./samples { bank, release_of, sound_table, state_with_deira }

// Release "a" runs from hour 1 to hour 5, and "b" from there to hour 6. Only the second method has
// a promotion, from hour 2 to hour 3.
fn two_releases() -> State {
  payday = Promotion { name: "Payday", starts: hour(2), ends: hour(3), bonus: 50 }
  wallet = Method { ..bank, name: "Wallet", promotions: [payday] }
  prices = sound_table([bank, wallet], coin)

  var state = state_with_deira()
  calendar.publish(edit state, "a", release_of(1, 5, prices))
  calendar.publish(edit state, "b", release_of(5, 6, prices))
  state
}

fn outline(at: Moment) -> Text {
  card = issue(two_releases(), "deira", at) else return "no card"
  promotions = card.prices.methods[1].promotions.map(it => it.name).join(", ")
  "{card.release} [{promotions}] until {card.expires_at}"
}

test "a card changes at the very microsecond that its prices do" {
  changes: List<(Int, Text, Text)> = [
    (1, "no card", "a [] until {hour(2)}"),
    (2, "a [] until {hour(2)}", "a [Payday] until {hour(3)}"),
    (3, "a [Payday] until {hour(3)}", "a [] until {hour(5)}"),
    (5, "a [] until {hour(5)}", "b [] until {hour(6)}"),
    (6, "b [] until {hour(6)}", "no card"),
  ]

  for (n, just_before, from_then) in changes {
    expect outline(hour(n) - 1us) == just_before
    expect outline(hour(n)) == from_then
  }
}
