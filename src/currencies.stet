// Each currency's smallest coin. That's a fact about the money, so pricing staff don't choose it.
import error
import json { Json }
import server/http { Request, Response }
import server/verbs { Verbs }
import ./access { Manager, Pricer }
import ./money { Coin }
import ./names { Currency }
import ./paging { Page, Wanted }
import ./prices { PriceTable }
import ./state { database, State }

pub fn add_routes(edit router: http.Router<Text>) {
  router.read("GET /currencies", list)
  router.write("PUT /currencies/:code", save)
}

data CurrencyReply is Json { code: Text, smallest_coin: Coin }

fn list(_: Pricer, request: Request, wanted: Wanted) -> Page<CurrencyReply> {
  database.read(request, state => {
    Page(state.coins.all()
      .page(wanted.from, wanted.limit, (code, coin) => CurrencyReply { code, smallest_coin: coin }))
  })
}

data CurrencyForm is Json { smallest_coin: Coin }

fn save(manager: Manager, request: Request, code: Currency, form: CurrencyForm) -> Response {
  database.write(request, manager.caller, (state, tx) => {
    access.check_role(tx, :manager)
    is_first = not state.coins.has(code)
    state.coins.put(code, form.smallest_coin)
    reply = CurrencyReply { code, smallest_coin: form.smallest_coin }
    http.json_of(if is_first { 201 } else { 200 }, reply)
  })
}

// While its currency has no coin, a draft may state any.
pub fn check_for_draft(state: State, table: PriceTable) {
  claim fails == (state.coins.row(table.currency) is some(fixed) and fixed != table.smallest_coin)

  if state.coins.get(table.currency) is some(coin) and coin != table.smallest_coin {
    fail error.with_field(wrong_coin(coin), "smallest_coin")
  }
}

pub fn check_for_release(state: State, table: PriceTable) {
  claim succeeds == (state.coins.row(table.currency) == table.smallest_coin)

  coin = state.coins.get(table.currency)
    else fail error.conflict("A manager has to set the currency's coin first.", code: "no_coin")
  if coin != table.smallest_coin { fail wrong_coin(coin) }
}

fn wrong_coin(coin: Coin) -> error.Error {
  error.conflict("The currency's smallest coin is {coin}.", code: "wrong_coin")
}
