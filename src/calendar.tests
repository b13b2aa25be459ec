import ./model { hour }
import ./prices { Band, Method, PriceTable }
import ./state { Branch }
import ./steps

fn signed_at(n: Int) -> Signature { Signature { by: "mara", at: hour(n) } }

fn empty_calendar() -> State {
  var state = State {}
  state.branches.put("deira", Branch { name: "Deira", currency: "AED", time_zone: "Asia/Dubai" })
  state
}

fn release_of(starts: Int, ends: Int, scheduled: Int) -> Release {
  bank = Method { name: "Bank", max_payment: 100, bands: [Band { from: 10, fee: 1, rate: 15 }] }
  table = PriceTable { name: "Test", currency: "AED", smallest_coin: 1, methods: [bank] }
  :sound(prices) = steps.judge(table) else panic("one band has no steps")

  Release {
    draft: "d",
    revision: 1,
    prices,
    branches: ["deira"],
    starts: hour(starts),
    ends: hour(ends),
    scheduled: signed_at(scheduled),
  }
}

fn ids_on(state: State) -> List<Text> { state.editions.all().values().map(it => it.release) }

test "a withdrawal spares a release that took its place after an earlier version cleared it" {
  var state = empty_calendar()
  publish(edit state, "a", release_of(0, 5, 0))
  publish(edit state, "b", release_of(6, 9, 6))
  state.editions.remove(("deira", hour(5)))
  publish(edit state, "c", release_of(1, 5, 1))

  expect withdraw(edit state, "a", signed_at(2)).withdrawn == signed_at(2)
  expect ids_on(state) == ["c", "b"]
}

test "an extension needs all of its time to be free, if an earlier version cleared its edition" {
  var state = empty_calendar()
  publish(edit state, "a", release_of(0, 5, 0))
  state.editions.remove(("deira", hour(5)))
  publish(edit state, "b", release_of(1, each(4, 5), 1))
  expect extend(edit state, "a", hour(9), signed_at(2)) fails error.Error { status: 409, .. }

  _ = withdraw(edit state, "b", signed_at(2))
  expect extend(edit state, "a", hour(9), signed_at(2)).ends == hour(9)
  expect ids_on(state) == ["a"]
}

test "a release can be extended until the very microsecond that it ends" {
  var state = empty_calendar()
  publish(edit state, "a", release_of(0, 5, 0))
  expect extend(edit state, "a", hour(9), signed_at(5)) fails error.Error { status: 409, .. }

  just_before = Signature { by: "mara", at: hour(5) - 1us }
  expect extend(edit state, "a", hour(5) + 1us, just_before).extended == just_before
}

// A change gets about a second, and a release may have 5,000 branches.
test "scheduling changes one row for a branch, however many of its releases have ended" {
  var state = empty_calendar()
  for n in 0..90 { publish(edit state, "r{n}", release_of(n, n + 1, 0)) }

  before = Set.of(ids_on(state))
  publish(edit state, "next", release_of(90, 91, 89))
  after = Set.of(ids_on(state))
  expect after.difference(before).size + before.difference(after).size == 1
}
