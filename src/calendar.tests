import ./model { hour }
import ./samples { release_of, signed_at, state_with_deira }

fn ids_on(state: State) -> List<Text> { state.editions.all().values().map(it => it.release) }

test "a withdrawal spares a release that took its place after an earlier version cleared it" {
  var state = state_with_deira()
  publish(edit state, "a", release_of(0, 5))
  publish(edit state, "b", release_of(6, 9, scheduled: 6))
  state.editions.remove(("deira", hour(5)))
  publish(edit state, "c", release_of(1, 5, scheduled: 1))

  expect withdraw(edit state, "a", signed_at(2)).withdrawn == signed_at(2)
  expect ids_on(state) == ["c", "b"]
}

test "an extension needs all of its time to be free, if an earlier version cleared its edition" {
  var state = state_with_deira()
  publish(edit state, "a", release_of(0, 5))
  state.editions.remove(("deira", hour(5)))
  publish(edit state, "b", release_of(1, each(4, 5), scheduled: 1))
  expect extend(edit state, "a", hour(9), signed_at(2)) fails error.Error { status: 409, .. }

  _ = withdraw(edit state, "b", signed_at(2))
  expect extend(edit state, "a", hour(9), signed_at(2)).ends == hour(9)
  expect ids_on(state) == ["a"]
}

test "a release can be extended until the very microsecond that it ends" {
  var state = state_with_deira()
  publish(edit state, "a", release_of(0, 5))
  expect extend(edit state, "a", hour(9), signed_at(5)) fails error.Error { status: 409, .. }

  just_before = Signature { by: "mara", at: hour(5) - 1us }
  expect extend(edit state, "a", hour(5) + 1us, just_before).extended == just_before
}

// A change gets about a second, and a release may have 5,000 branches.
test "scheduling changes one row for a branch, however many of its releases have ended" {
  var state = state_with_deira()
  for n in 0..90 { publish(edit state, "r{n}", release_of(n, n + 1)) }

  before = Set.of(ids_on(state))
  publish(edit state, "next", release_of(90, 91, scheduled: 89))
  after = Set.of(ids_on(state))
  expect after.difference(before).size + before.difference(after).size == 1
}
