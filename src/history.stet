// Which release a branch had at a past moment. This reads the releases themselves, since a
// withdrawal removes its editions, and earlier versions also removed those that had ended.
import ./calendar
import ./state { Release, State }

// A release counts from its start until just before it ended or was withdrawn.
pub spec fn counts(release: Release, code: Str, at: Moment) -> Bool {
  calendar.lists(release, code)
    and release.starts <= at < release.ends
    and if release.withdrawn is some(signature) { at < signature.at } else { true }
}

pub spec fn was_offered(state: State, id: Text, code: Str, at: Moment) -> Bool {
  state.releases.row(id) is some(release) and counts(release, code, at)
}

// Two releases only count at once if the clock was set back. Ids are in the order that they were
// made, so taking the first keeps a later release from changing the answer.
pub fn release_at(state: State, code: Str, at: Moment) -> (Text, Release)? {
  claim if result is some((id, release)) {
    state.releases.row(id) == release and counts(release, code, at)
  }

  claim every other: Text {
    if was_offered(state, other, code, at) { result is some((id, _)) and id <= other }
  }

  // `read` saves copying each release, which may list thousands of branches.
  for row in state.releases.all() {
    if state.releases.read(row.key(), release => covers(release, code, at)) == true {
      return (row.key(), row.value())
    }
  }

  none
}

fn covers(release: Release, code: Str, at: Moment) -> Bool {
  until = min(release.ends, release.withdrawn?.at else release.ends)
  release.starts <= at < until and release.branches.any(listed => listed == code)
}

// A release's end at a moment is the earliest of its ends that hadn't been put off by then.
pub spec fn is_end_at(state: State, id: Text, at: Moment, ends: Moment) -> Bool {
  still_stood(state, id, at, ends) and every other: Moment {
    if still_stood(state, id, at, other) { ends <= other }
  }
}

spec fn still_stood(state: State, id: Text, at: Moment, ends: Moment) -> Bool {
  state.releases.row(id)?.ends == ends
    or (at < ends and state.earlier_ends.row((id, ends)) is some(put_off) and at < put_off)
}

// Returns the end that the release's cards went by at that moment.
pub fn end_at(state: State, id: Str, at: Moment) -> Moment {
  claim is_end_at(state, id, at, result)

  ends = state.releases.read(id, it => it.ends) else panic("releases are never removed")
  for row in state.earlier_ends.all().under(id).after((id, at)).before((id, ends)) {
    invariant every other: Moment {
      if other < ends and still_stood(state, id, at, other) { _rest.rows_left().has((id, other)) }
    }

    if at < row.value() { return row.key().1 }
  }

  ends
}

// Says that a change made at `now` leaves each branch the same releases at every earlier moment,
// with the same prices and the same end at that moment. `State.rules` has every change meet this.
pub spec fn keeps_past(before: State, after: State, now: Moment) -> Bool {
  every id: Text, code: Text, at: Moment {
    if at < now {
      was_offered(before, id, code, at) == was_offered(after, id, code, at)
        and if before.releases.row(id) is some(was) {
          after.releases.row(id)?.prices == was.prices and every ends: Moment {
            if is_end_at(before, id, at, ends) { is_end_at(after, id, at, ends) }
          }
        } else {
          true
        }
    }
  }
}

// The promise to whoever settles a dispute: a later change doesn't alter what they find.
pub proof fn past_is_fixed(before: State, after: State, now: Moment, code: Text, at: Moment) {
  require keeps_past(before, after, now), at < now

  claim match (release_at(before, code, at), release_at(after, code, at)) {
    (some((old_id, was)), some((id, it))) => id == old_id and it.prices == was.prices
    (none, none) => true
    else => false
  }

  claim every id: Text, old_end: Moment, ends: Moment {
    if was_offered(before, id, code, at)
        and is_end_at(before, id, at, old_end)
        and is_end_at(after, id, at, ends) {
      ends == old_end
    }
  }
}

// What's found for the present is the release in force, which is the card's, unless the clock shows
// a time before some withdrawal. By `past_is_fixed`, it's found for that moment from then on.
pub proof fn starts_as_card(state: State, code: Text, now: Moment) {
  require every id: Text {
    if state.releases.row(id)?.withdrawn is some(signature) { signature.at <= now }
  }

  claim if release_at(state, code, now) is some((id, _)) {
    calendar.is_in_force(state, id, code, now)
  } else {
    every id: Text { not calendar.is_in_force(state, id, code, now) }
  }
}

// Likewise it has the card's end, unless the clock shows a time before some extension.
pub proof fn ends_as_card(state: State, id: Text, release: Release, now: Moment) {
  require state.releases.row(id) == release
  require every ends: Moment {
    if state.earlier_ends.row((id, ends)) is some(put_off) { put_off <= now }
  }

  claim every ends: Moment { is_end_at(state, id, now, ends) == (ends == release.ends) }
}
