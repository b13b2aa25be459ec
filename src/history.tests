import ./model { hour }
import ./samples { release_of, signed_at, state_with_deira }

fn id_at(state: State, at: Moment) -> Text { release_at(state, "deira", at)?.0 else "none" }

test "a release counts from its start until the very microsecond that it ends or is withdrawn" {
  var state = state_with_deira()
  calendar.publish(edit state, "a", release_of(1, 9))
  calendar.publish(edit state, "b", release_of(9, 12))
  _ = calendar.withdraw(edit state, "a", signed_at(3))
  _ = calendar.withdraw(edit state, "b", signed_at(4))  // It never starts.
  calendar.publish(edit state, "c", release_of(5, 10))

  changes = [(1, "none", "a"), (3, "a", "none"), (5, "none", "c"), (9, "c", "c"), (10, "c", "none")]
  for (n, just_before, from_then) in changes {
    expect id_at(state, hour(n) - 1us) == just_before
    expect id_at(state, hour(n)) == from_then
    expect release_at(state, "satwa", hour(n)) is none
  }
}

test "a release is found after an earlier version cleared its edition" {
  var state = state_with_deira()
  calendar.publish(edit state, "a", release_of(1, 2))
  state.editions.remove(("deira", hour(2)))
  expect id_at(state, hour(1)) == "a"
}

test "a release that's scheduled with the clock set back doesn't replace the one that was offered" {
  var state = state_with_deira()
  calendar.publish(edit state, "a", release_of(1, 9))
  _ = calendar.withdraw(edit state, "a", signed_at(5))
  calendar.publish(edit state, "b", release_of(3, 7))
  expect id_at(state, hour(4)) == "a" and id_at(state, hour(5)) == "b"
}

test "a release has each new end from the very microsecond that it's extended" {
  var state = state_with_deira()
  calendar.publish(edit state, "a", release_of(1, 5))
  calendar.publish(edit state, "b", release_of(20, 30))
  for (n, ends) in [(2, 6), (4, 7), (4, 8), (7, 9)] {
    _ = calendar.extend(edit state, "a", hour(ends), signed_at(n))
  }

  _ = calendar.extend(edit state, "b", hour(40), signed_at(8))
  for (n, just_before, from_then) in [(2, 5, 6), (4, 6, 8), (7, 8, 9)] {
    expect end_at(state, "a", hour(n) - 1us) == hour(just_before)
    expect end_at(state, "a", hour(n)) == hour(from_then)
  }
}

test "an extension that's made with the clock set back doesn't replace the end that was offered" {
  var state = state_with_deira()
  calendar.publish(edit state, "a", release_of(1, 5))
  _ = calendar.extend(edit state, "a", hour(7), signed_at(4))
  _ = calendar.extend(edit state, "a", hour(9), signed_at(2))
  expect [1, 3, 4].map(n => end_at(state, "a", hour(n))) == [hour(5), hour(5), hour(9)]
}
