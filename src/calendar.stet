// Which release each branch has, and when. The editions are an index of the releases, and this
// module keeps the two in step. An edition stays after it ends, since the clock may go back.
import error
import ./state { Edition, Editions, Release, Signature, State }

pub spec fn lists(release: Release, code: Str) -> Bool {
  any listed in release.branches { listed == code }
}

// Says that the release is the branch's at this moment. It doesn't look at the editions.
pub spec fn is_in_force(state: State, id: Text, code: Str, at: Moment) -> Bool {
  state.releases.row(id) is some(release)
    and release.withdrawn is none
    and lists(release, code)
    and release.starts <= at < release.ends
}

// `State.rules` has every change keep this true.
pub spec fn is_valid(state: State) -> Bool {
  has_no_strays(state) and has_no_gaps(state) and never_overlap(state.editions)
}

pub proof fn new_state_is_valid() { claim is_valid(State {}) }

// The promise to agents: a branch never has two releases at once.
pub proof fn one_at_a_time(state: State, one: Text, other: Text, code: Text, at: Moment) {
  require is_valid(state)
  require is_in_force(state, one, code, at), is_in_force(state, other, code, at)

  claim one == other
}

// Each edition is that of a release which lists its branch, and hasn't been withdrawn.
spec fn has_no_strays(state: State) -> Bool {
  every code: Text, ends: Moment {
    if state.editions.row((code, ends)) is some(edition) {
      state.releases.row(edition.release) is some(release)
        and release.withdrawn is none
        and release.starts == edition.starts
        and release.ends == ends
        and lists(release, code)
        and takes_currency(state, code, release)
    }
  }
}

// Unless a release is withdrawn, it has an edition at each of its branches.
spec fn has_no_gaps(state: State) -> Bool {
  every id: Text, code: Text {
    if state.releases.row(id) is some(release)
        and release.withdrawn is none
        and lists(release, code) {
      state.editions.row((code, release.ends))?.release == id
    }
  }
}

spec fn never_overlap(editions: Editions) -> Bool {
  every code: Text, first_end: Moment, later_end: Moment {
    if first_end < later_end
        and editions.row((code, first_end)) is not none
        and editions.row((code, later_end)) is some(later) {
      first_end <= later.starts
    }
  }
}

pub spec fn takes_currency(state: State, code: Str, release: Release) -> Bool {
  state.branches.row(code)?.currency == release.prices.table.currency
}

// Returns the branch's edition that is in force at `at`, or else the next to come, with its end.
pub fn next_edition(editions: Editions, code: Str, at: Moment) -> (Moment, Edition)? {
  claim if result is some((ends, edition)) { at < ends and editions.row((code, ends)) == edition }
  claim every other: Moment {
    if at < other and editions.row((code, other)) is not none {
      result is some((ends, _)) and ends <= other
    }
  }

  ((_, ends), edition) = try editions.all().under(code).after((code, at)).limit(1).to_list().first()
  (ends, edition)
}

// Saves a new release, and gives it to each of its branches.
pub fn publish(edit state: State, id: Str, release: Release) {
  require release.withdrawn is none

  claim if is_valid(old state) { is_valid(state) }
  claim if succeeds { state.releases.row(id) == release }

  // It's never refused without a reason.
  claim if is_valid(old state) and every code in release.branches {
    takes_currency(old state, code, release)
      and not clashes(old state, code, release.starts, release.ends)
  } {
    succeeds
  }

  for index, code in release.branches {
    invariant if is_valid(state) {
      every i in 0..index { has_room(state, release.branches[i], release) }
    }

    check_branch(state, code, release) catch e { fail error.with_field(e, "branches[{index}]") }
  }

  add_editions(edit state.editions, id, release)
  state.releases.insert(id, release)
}

spec fn clashes(state: State, code: Str, from: Moment, until: Moment) -> Bool {
  any id: Text {
    state.releases.row(id) is some(other)
      and other.withdrawn is none
      and lists(other, code)
      and other.starts < until
      and from < other.ends
  }
}

spec fn has_room(state: State, code: Str, release: Release) -> Bool {
  takes_currency(state, code, release)
    and is_free(state.editions, code, release.starts, release.ends)
}

spec fn is_free(editions: Editions, code: Str, from: Moment, until: Moment) -> Bool {
  every ends: Moment {
    if editions.row((code, ends)) is some(other) { ends <= from or until <= other.starts }
  }
}

fn check_branch(state: State, code: Str, release: Release) {
  claim if is_valid(state) { succeeds == has_room(state, code, release) }

  branch = state.branches.get(code) else fail error.bad_request("There's no such branch.")
  if branch.currency != release.prices.table.currency {
    fail error.conflict("That branch takes another currency.", code: "wrong_currency")
  }

  check_free(state, code, release.starts, release.ends)
}

// Taking over from another release would break the expiry time on cards that are already out.
fn check_free(state: State, code: Str, from: Moment, until: Moment) {
  claim if is_valid(state) { succeeds == is_free(state.editions, code, from, until) }

  next = next_edition(state.editions, code, from)

  // Each later edition starts after this one has ended, so only this one has to be tested.
  prove if never_overlap(state.editions) and next is some((ends, _)) {
    every later_end: Moment {
      if ends < later_end and state.editions.row((code, later_end)) is some(later) {
        ends <= later.starts
      }
    }
  }

  if next is some((_, other)) and other.starts < until {
    fail error.conflict("That branch has another release during that time.", code: "overlap")
  }
}

fn add_editions(edit editions: Editions, id: Str, release: Release) {
  claim every code in release.branches { (old editions).row((code, release.ends)) is none }
  claim every code: Text, ends: Moment {
    editions.row((code, ends))
      == if lists(release, code) and ends == release.ends {
        some(Edition { release: id, starts: release.starts })
      } else {
        (old editions).row((code, ends))
      }
  }

  for done, listed in release.branches {
    invariant every code: Text, ends: Moment {
      is_done = any i in 0..done { release.branches[i] == code }
      editions.row((code, ends))
        == if is_done and ends == release.ends {
          some(Edition { release: id, starts: release.starts })
        } else {
          (old editions).row((code, ends))
        }
    }

    editions.insert((listed, release.ends), Edition { release: id, starts: release.starts })
  }
}

// Puts off a release's end at all of its branches, and returns it as it now is.
pub fn extend(edit state: State, id: Str, ends: Moment, signature: Signature) -> Release {
  claim if is_valid(old state) { is_valid(state) }
  claim if fails { identical(state, old state) }
  claim if succeeds {
    (old state).releases.row(id) is some(before)
      and result == Release { ..before, ends, extended: signature }
      and state.releases.row(id) == result
  }

  // It's refused just when there's a reason.
  claim if is_valid(old state) {
    succeeds
      == ((old state).releases.row(id) is some(before)
        and before.withdrawn is none
        and signature.at < before.ends < ends
        and every code in before.branches { not clashes(old state, code, before.ends, ends) })
  }

  // One that has ended would come to count for a time when its branches had no card.
  was = find_unfinished(state, id, signature.at)
  if ends <= was.ends {
    fail error.with_field(error.bad_request("must be later than the release's present end"), "ends")
  }

  for index, code in was.branches {
    invariant if is_valid(state) {
      every i in 0..index { is_free(state.editions, was.branches[i], was.ends, ends) }
    }

    // In data from a version that cleared ended editions, it may have lost the time that it had.
    has_place = state.editions.get((code, was.ends))?.release == id
    check_free(state, code, if has_place { was.ends } else { was.starts }, ends) catch e {
      fail error.with_field(e, "branches[{index}]")
    }
  }

  release = Release { ..was, ends, extended: signature }
  remove_editions(edit state.editions, id, was)
  add_editions(edit state.editions, id, release)
  state.earlier_ends.insert((id, was.ends), signature.at)
  state.releases.put(id, release)
  release
}

// Takes a release off all of its branches' calendars, and returns it as it now is.
pub fn withdraw(edit state: State, id: Str, signature: Signature) -> Release {
  claim if is_valid(old state) { is_valid(state) }
  claim if fails { identical(state, old state) }
  claim succeeds
    == ((old state).releases.row(id) is some(was)
      and was.withdrawn is none
      and signature.at < was.ends)
  claim if succeeds {
    result.withdrawn == signature and state.releases.row(id) == result
  }

  var release = find_unfinished(state, id, signature.at)
  release.withdrawn = signature
  remove_editions(edit state.editions, id, release)
  state.releases.put(id, release)
  release
}

fn find_unfinished(state: State, id: Str, now: Moment) -> Release {
  release = error.found(state.releases.get(id))
  if release.withdrawn is not none or release.ends <= now {
    fail error.conflict("The release is already over.", code: "already_over")
  }

  release
}

fn remove_editions(edit editions: Editions, id: Str, release: Release) {
  claim every code: Text, ends: Moment {
    was = (old editions).row((code, ends))
    editions.row((code, ends))
      == if lists(release, code) and ends == release.ends and was?.release == id {
        none
      } else {
        was
      }
  }

  for done, listed in release.branches {
    invariant every code: Text, ends: Moment {
      was = (old editions).row((code, ends))
      is_done = any i in 0..done { release.branches[i] == code }
      editions.row((code, ends))
        == if is_done and ends == release.ends and was?.release == id { none } else { was }
    }

    // In data from a version that cleared ended editions, another release may have this place.
    place = (Text(listed), release.ends)
    if editions.get(place)?.release == id { editions.remove(place) }
  }
}
