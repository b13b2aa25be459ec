// Small tables and releases, for the tests that don't run the server. Their times are in hours.
import ./model { hour }
import ./money { Coin }
import ./prices { Band, Method, PriceTable }
import ./state { Branch, Release, Signature, State }
import ./steps { SoundTable }

pub const bank = Method {
  name: "Bank",
  max_payment: 100,
  bands: [Band { from: 10, fee: 1, rate: 15 }],
}

pub const deira = Branch { name: "Deira", currency: "AED", time_zone: "Asia/Dubai" }

// Returns a table of these methods, or none if one of them has a backward step.
pub fn judged_table(methods: List<Method>, smallest_coin: Coin) -> SoundTable? {
  table = PriceTable { name: "Test", currency: "AED", smallest_coin, methods }
  :sound(prices) = steps.judge(table) else return none
  prices
}

pub fn sound_table(methods: List<Method> = [bank], smallest_coin: Coin = 1) -> SoundTable {
  judged_table(methods, smallest_coin) else panic("a method has a backward step")
}

pub fn signed_at(n: Int) -> Signature { Signature { by: "mara", at: hour(n) } }

// It's for Deira, from the first revision of the draft "d".
pub fn release_of(
  starts: Int,
  ends: Int,
  prices: SoundTable = sound_table(),
  scheduled: Int = 0,
) -> Release {
  Release {
    draft: "d",
    revision: 1,
    prices,
    branches: ["deira"],
    starts: hour(starts),
    ends: hour(ends),
    scheduled: signed_at(scheduled),
  }
}

pub fn state_with_deira() -> State {
  var state = State {}
  state.branches.put("deira", deira)
  state
}
