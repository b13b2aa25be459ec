// A rate card: one release's prices as they stand now, and how long they can be relied on.
import ./calendar
import ./sheets { Sheet }
import ./state { Release, State }

// Only `issue` makes one, so no route can put a card together from several reads.
pub type Card {
  pub readonly release: Text,
  pub readonly issued_at: Moment,
  pub readonly expires_at: Moment,
  pub readonly prices: Sheet,
}

// The promise to agents: all of the card is this release's, and is right until it expires. It
// only expires when the release ends, or a promotion starts or ends.
spec fn Card.is_from(self, release: Release) -> Bool {
  release.withdrawn is none
    and release.starts <= @issued_at < @expires_at <= release.ends
    and (@expires_at == release.ends or sheets.changes_at(release.prices.table, @expires_at))
    and every at: Moment {
      if @issued_at <= at < @expires_at { @prices.is_right(release.prices.table, at) }
    }
}

// Returns none if no release is in force at the branch.
pub fn issue(state: State, code: Str, now: Moment) -> Card? {
  claim if result is some(card) {
    card.issued_at == now
      and state.releases.row(card.release) is some(named)
      and card.is_from(named)
      and card.expires_at == expiry(named, now)
  }

  // A card's release was scheduled for this branch, and is in its currency.
  claim if calendar.is_valid(state) and result is some(card) {
    calendar.is_in_force(state, card.release, code, now)
      and state.branches.row(code) is some(branch)
      and card.prices.currency == branch.currency
  }

  // While a release is in force, the branch has its card.
  claim if calendar.is_valid(state) {
    every id: Text {
      if calendar.is_in_force(state, id, code, now) { result?.release == id }
    }
  }

  (id, release) = try release_in_force(state, code, now)
  table = release.prices.table
  prices = Sheet(release.prices, now)
  expires_at = expiry(release, now)

  prove every at: Moment {
    if now <= at < expires_at { prices.is_right(table, at) }
  } by {
    sheets.stays_right(prices, table, now, at)
  }

  Card { release: id, issued_at: now, expires_at, prices }
}

// Returns the release that the branch's cards and quotes come from now, with its id.
pub fn release_in_force(state: State, code: Str, now: Moment) -> (Text, Release)? {
  claim if result is some((id, release)) {
    state.releases.row(id) == release
      and release.withdrawn is none
      and release.starts <= now < release.ends
  }

  claim if calendar.is_valid(state) {
    every id: Text {
      calendar.is_in_force(state, id, code, now) == (result?.0 == id)
    }
  }

  (_, edition) = try calendar.next_edition(state.editions, code, now)

  // Neither panic below is reached with data that the routes saved.
  prove if calendar.is_valid(state) {
    state.releases.row(edition.release) is some(it) and it.withdrawn is none and now < it.ends
  }

  release = state.releases.get(edition.release) else panic("releases are never removed")
  if release.withdrawn is not none or release.ends <= now {
    panic("an edition ends with its release")
  }

  if now < release.starts { return none }
  (edition.release, release)
}

pub fn expiry(release: Release, issued_at: Moment) -> Moment {
  match sheets.next_change(release.prices.table, issued_at) {
    some(change) => min(change, release.ends)
    none => release.ends
  }
}
