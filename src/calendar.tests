import ./model { hour }
import ./prices { Band, Method, PriceTable }
import ./state { Branch }
import ./steps

fn signed_at(n: Int) -> Signature { Signature { by: "mara", at: hour(n) } }

fn empty_calendar() -> State {
  var state = State {}
  state.branches.put("deira", Branch { name: "Deira", currency: "AED", time_zone: "Asia/Dubai" })
  state
}

fn release_of(starts: Int, ends: Int, scheduled: Int) -> Release {
  bank = Method { name: "Bank", max_payment: 100, bands: [Band { from: 10, fee: 1, rate: 15 }] }
  table = PriceTable { name: "Test", currency: "AED", smallest_coin: 1, methods: [bank] }
  :sound(prices) = steps.judge(table) else panic("one band has no steps")

  Release {
    draft: "d",
    revision: 1,
    prices,
    branches: ["deira"],
    starts: hour(starts),
    ends: hour(ends),
    scheduled: signed_at(scheduled),
  }
}

// Each release is scheduled as it starts.
fn calendar_of(releases: List<(Text, Int, Int)>) -> State {
  var state = empty_calendar()
  for (id, starts, ends) in releases { publish(edit state, id, release_of(starts, ends, starts)) }

  state
}

fn ids_on(state: State) -> List<Text> { state.editions.all().values().map(it => it.release) }

test "scheduling clears the editions that have been over for an hour" {
  expect ids_on(calendar_of([("a", 0, 1), ("b", 1, 2), ("c", 2, 3)])) == ["b", "c"]
}

test "if the clock goes back hours, a withdrawal spares the release that has taken its place" {
  var state = calendar_of([("a", 0, 5), ("b", 6, 9), ("c", 1, 5)])
  expect withdraw(edit state, "a", signed_at(2)).withdrawn == signed_at(2)
  expect ids_on(state) == ["c", "b"]
}

// A change gets about a second, and a release may have 5,000 branches.
test "scheduling changes one row for a branch, however many of its releases have ended" {
  var state = empty_calendar()
  for n in 0..90 { publish(edit state, "r{n}", release_of(n, n + 1, 0)) }

  before = Set.of(ids_on(state))
  publish(edit state, "next", release_of(90, 91, 89))
  after = Set.of(ids_on(state))
  expect after.difference(before).size + before.difference(after).size == 1
}
