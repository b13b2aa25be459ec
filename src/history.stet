// Which release a branch had at a past moment. This reads the releases themselves, since a
// withdrawal removes its editions, and earlier versions also removed those that had ended.
import ./calendar
import ./state { Release, State }

// A release counts from its start until just before it ended or was withdrawn.
pub spec fn counts(release: Release, code: Str, at: Moment) -> Bool {
  calendar.lists(release, code)
    and release.starts <= at < release.ends
    and if release.withdrawn is some(signature) { at < signature.at } else { true }
}

pub spec fn was_offered(state: State, id: Text, code: Str, at: Moment) -> Bool {
  state.releases.row(id) is some(release) and counts(release, code, at)
}

// Two releases only count at once if the clock was set back. Ids are in the order that they were
// made, so taking the first keeps a later release from changing the answer.
pub fn release_at(state: State, code: Str, at: Moment) -> (Text, Release)? {
  claim if result is some((id, release)) {
    state.releases.row(id) == release and counts(release, code, at)
  }

  claim every other: Text {
    if was_offered(state, other, code, at) { result is some((id, _)) and id <= other }
  }

  for row in state.releases.all() {
    release = row.value()
    until = min(release.ends, release.withdrawn?.at else release.ends)
    if release.starts <= at < until and release.branches.any(listed => listed == code) {
      return (row.key(), release)
    }
  }

  none
}
