// The stored data, and the rules that every change to it follows.
import error
import tzdata
import server/saved_state { Tx }
import server/store
import ./access { Role }
import ./calendar
import ./history
import ./money { Coin }
import ./names { BranchCode, Currency, Name }
import ./steps { SoundTable }
import ./times

pub data Branch { name: Name, currency: Currency, time_zone: Text }

// Dropping the seconds can only make an expiry look earlier. The offset tells apart the two hours
// that look the same when the clocks go back.
pub fn Branch.local_time(self, at: Moment) -> Text {
  zone = tzdata.load(@time_zone) else panic("the zone was checked when the branch was saved")
  zone.format("%-d %b %Y %H:%M (UTC%:z)", at)
}

// Each draft takes memory, and its table is checked again at startup.
pub const max_drafts = 1_000

pub data Draft { revision: Int, prices: SoundTable }

// It has the manager's name and not their id, since it outlives their account.
pub data Signature { by: Text, at: Moment }

// A release has its own copy of the prices, so its draft can go on being edited.
pub data Release {
  draft: Text,
  revision: Int,
  prices: SoundTable,
  branches: List<BranchCode>,
  starts: Moment,
  ends: Moment,
  scheduled: Signature,
  withdrawn: Signature? = none,
  extended: Signature? = none,  // the last time that its end was put off
} where starts < ends

// Whether a change gives the release's table more time: it's new, or has another end.
fn Release.is_offered_anew(self, was: Release?) -> Bool { was?.ends != @ends }

fn Release.has_writable_times(self) -> Bool {
  times.is_writable(@starts) and times.is_writable(@ends) and @prices.table.has_writable_times()
}

// A release's place on one branch's calendar.
pub data Edition { release: Text, starts: Moment }
pub type Editions = store.Table<(Text, Moment), Edition>  // by branch code and the release's end

pub type State {
  pub branches: store.Table<Text, Branch> = store.Table(),  // by code
  pub agent_branches: store.Table<Text, Text> = store.Table(),  // from member id to branch code
  pub coins: store.Table<Text, Coin> = store.Table(),  // each currency's smallest, by its code
  pub drafts: store.Table<Text, Draft> = store.Table(),
  pub releases: store.Table<Text, Release> = store.Table(),
  pub editions: Editions = store.Table(),

  // When each end was put off, by release id and that end. They're kept apart from the release, so
  // that withdrawing it takes no more memory however often it has been extended.
  pub earlier_ends: store.Table<(Text, Moment), Moment> = store.Table(),
}

pub State is store.Tables

pub const database = saved_state.Database<State>.new()

// Fails if the draft has been edited since the caller saw that revision.
pub fn State.draft_as_seen(self, id: Str, revision: Int) -> Draft {
  draft = error.found(@drafts.get(id))
  if draft.revision != revision {
    fail error.conflict("The draft is now at revision {draft.revision}.", code: "draft_changed")
  }

  draft
}

pub State is saved_state.Stored {
  keeps_members = true

  fn rules(before: State, after: State, edit tx: Tx) {
    State { branches, agent_branches, coins, drafts, releases, editions, earlier_ends } = after

    by_manager = branches.all_changes(before.branches, (_, _, _) => tx.role >= access.manager_rank)
    kept_by_manager = tx.keeps_rule("only a manager changes a branch", by_manager)
    proved require kept_by_manager

    // Releases are scheduled for a branch in its currency.
    same_currency = branches.all_changes(before.branches, (_, was, now) => {
      was is none or was?.currency == now?.currency
    })

    kept_same_currency = tx.keeps_rule("a branch keeps its currency", same_currency)
    proved require kept_same_currency

    by_admin =
      agent_branches.all_changes(before.agent_branches, (_, _, _) => tx.role >= Role.admin.rank)
    kept_by_admin = tx.keeps_rule("only an admin assigns an agent to a branch", by_admin)
    proved require kept_by_admin

    is_set_by_manager = coins.all_changes(before.coins, (_, _, _) => tx.role >= access.manager_rank)
    kept_is_set_by_manager = tx.keeps_rule("only a manager sets a coin", is_set_by_manager)
    proved require kept_is_set_by_manager

    // A change leaves either the coins or the releases as they were.
    spares_releases = coins.all_changes(before.coins, (_, _, _) => false)
      or releases.all_changes(before.releases, (_, _, _) => false)
    kept_spares_releases = tx.keeps_rule("setting a coin changes no release", spares_releases)
    proved require kept_spares_releases

    by_pricer = drafts.all_changes(before.drafts, (_, _, _) => tx.role >= access.pricing_rank)
    kept_by_pricer = tx.keeps_rule("an agent never changes a draft", by_pricer)
    proved require kept_by_pricer

    is_revised = drafts.all_changes(before.drafts, (_, was, now) => {
      not (was is some(earlier) and now is some(later) and later.revision <= earlier.revision)
    })

    kept_is_revised = tx.keeps_rule("an edited draft gets a new revision", is_revised)
    proved require kept_is_revised

    // A table's check and its examples only cover the multiples of the coin that it states.
    is_saved_in_coin = drafts.all_changes(before.drafts, (_, _, now) => {
      table = now?.prices.table else return true
      coin = coins.get(table.currency) else return true
      table.smallest_coin == coin
    })

    kept_saved_in_coin =
      tx.keeps_rule("a draft is saved with its currency's coin, if there is one", is_saved_in_coin)
    proved require kept_saved_in_coin

    is_released_in_coin = releases.all_changes(before.releases, (_, was, now) => {
      release = now else return true
      table = release.prices.table
      not release.is_offered_anew(was) or coins.get(table.currency) == table.smallest_coin
    })

    kept_released_in_coin = tx.keeps_rule(
      "a release is scheduled or extended with its currency's coin",
      is_released_in_coin,
    )
    proved require kept_released_in_coin

    // A store that was over the limit before there was one can still shrink.
    are_few = drafts.size() <= max(max_drafts, before.drafts.size())
    kept_are_few = tx.keeps_rule("the drafts never grow past their limit", are_few)
    proved require kept_are_few

    are_distinct = drafts.all_new_values(
      before.drafts,
      it => it.prices,
      it => it.table.has_distinct_methods(),
    )
      and releases.all_changes(before.releases, (_, was, now) => {
        release = now else return true
        not release.is_offered_anew(was) or release.prices.table.has_distinct_methods()
      })

    tx.guard_rule("no new or extended table has two methods that read alike", are_distinct)

    are_writable = drafts.all_new_values(
      before.drafts,
      it => it.prices,
      it => it.table.has_writable_times(),
    )
      and releases.all_changes(before.releases, (_, was, now) => {
        release = now else return true
        not release.is_offered_anew(was) or release.has_writable_times()
      })

    tx.guard_rule("every new time can be written in RFC 3339", are_writable)

    is_manager = tx.role >= access.manager_rank
    is_published_by_manager = releases.all_changes(before.releases, (_, _, _) => is_manager)
      and editions.all_changes(before.editions, (_, _, _) => is_manager)
    kept_is_published_by_manager =
      tx.keeps_rule("only a manager publishes, extends or withdraws", is_published_by_manager)
    proved require kept_is_published_by_manager

    is_as_seen = releases.all_changes(before.releases, (_, was, now) => {
      if was is none and now is some(release) {
        before.drafts.get(release.draft)
          == Draft { revision: release.revision, prices: release.prices }
      } else {
        true
      }
    })

    kept_as_seen =
      tx.keeps_rule("a release has the prices of the revision that it names", is_as_seen)
    proved require kept_as_seen

    is_ahead = releases.all_new_values(before.releases, it => it.starts, starts => starts >= tx.now)
    kept_is_ahead = tx.keeps_rule("a release doesn't start before it's scheduled", is_ahead)
    proved require kept_is_ahead

    is_current = releases.all_changes(before.releases, (_, was, now) => {
      signature = now?.withdrawn else return true
      was?.withdrawn is not none or signature.at == tx.now
    })

    kept_is_current = tx.keeps_rule("a withdrawal is dated when it's made", is_current)
    proved require kept_is_current

    is_fixed = releases.all_changes(before.releases, (_, was, now) => {
      earlier = was else return true
      later = now else return false
      if earlier.ends < later.ends {
        later == Release { ..earlier, ends: later.ends, extended: later.extended }
      } else {
        later == Release { ..earlier, withdrawn: earlier.withdrawn else later.withdrawn }
      }
    })

    kept_fixed = tx.keeps_rule("a release only changes by being extended or withdrawn", is_fixed)
    proved require kept_fixed

    is_in_time = releases.all_changes(before.releases, (_, was, now) => {
      earlier = was else return true
      now?.ends == earlier.ends or (earlier.withdrawn is none and tx.now < earlier.ends)
    })

    kept_is_in_time = tx.keeps_rule("a release that's over isn't extended", is_in_time)
    proved require kept_is_in_time

    is_signed = releases.all_changes(before.releases, (_, was, now) => {
      earlier = was else return true
      now?.ends == earlier.ends or now?.extended?.at == tx.now
    })

    kept_is_signed = tx.keeps_rule("an extension is dated when it's made", is_signed)
    proved require kept_is_signed

    is_recorded = releases.all_changes(before.releases, (id, was, now) => {
      earlier = was else return true
      now?.ends == earlier.ends or earlier_ends.get((id, earlier.ends)) == tx.now
    })

    kept_is_recorded = tx.keeps_rule("an extension records the end that it replaces", is_recorded)
    proved require kept_is_recorded

    are_genuine = earlier_ends.all_changes(before.earlier_ends, ((id, ends), was, _) => {
      was is none
        and before.releases.read(id, it => it.ends) == ends
        and releases.read(id, it => it.ends) != ends
    })

    kept_are_genuine =
      tx.keeps_rule("only an extension records an earlier end, and that's final", are_genuine)
    proved require kept_are_genuine

    all_fit = editions.all_changes(before.editions, ((code, ends), _, now) => {
      edition = now else return true
      after.matches_release(code, ends, edition) and after.is_alone(code, edition.starts, ends)
    })

    tx.guard_rule("an edition matches its release, and overlaps no other", all_fit)

    // A release may list thousands of branches, so each list is made into a set once.
    var listed = Map<Text, Set<Text>>()
    all_listed = editions.all_changes(before.editions, ((code, _), _, now) => {
      id = now?.release else return true
      listed.get_or_insert_by(id, () => after.branches_of(id)).has(code)
    })

    tx.guard_rule("an edition is at a branch that its release lists", all_listed)

    all_reached = releases.all_changes(before.releases, (id, was, now) => {
      release = now else return true
      if was?.ends == release.ends or release.withdrawn is not none { return true }
      release.branches.all(code => editions.get((code, release.ends))?.release == id)
    })

    kept_all_reached =
      tx.keeps_rule("a new release or end reaches every branch that it lists", all_reached)
    proved require kept_all_reached

    none_left = releases.all_changes(before.releases, (id, _, now) => {
      release = now else return true
      release.withdrawn is none
        or release.branches.all(code => editions.get((code, release.ends))?.release != id)
    })

    kept_none_left = tx.keeps_rule("a withdrawal leaves no edition behind", none_left)
    proved require kept_none_left

    // No edition goes by the clock, which may be wrong. And since a change can only touch the
    // editions of the releases that it changes, its work doesn't grow with the calendar.
    all_last = editions.all_changes(before.editions, ((_, ends), was, _) => {
      edition = was else return true
      releases.read(edition.release, it => it.withdrawn is not none or ends < it.ends) == true
    })

    kept_all_last =
      tx.keeps_rule("an edition stays unless its release is extended or withdrawn", all_last)
    proved require kept_all_last

    // This proves what the two guards on editions test, and that it stays true of every row.
    if not tx.skips_proof {
      proved require if calendar.is_valid(before) { calendar.is_valid(after) }

      // And this, that no change alters a quote for an earlier time.
      proved require history.keeps_past(before, after, tx.now)
    }
  }
}

fn State.matches_release(self, code: Str, ends: Moment, edition: Edition) -> Bool {
  branch = @branches.get(code) else return false
  matches = @releases.read(edition.release, release => {
    release.starts == edition.starts
      and release.ends == ends
      and release.withdrawn is none
      and release.prices.table.currency == branch.currency
  })

  matches == true
}

fn State.branches_of(self, id: Str) -> Set<Text> {
  @releases.read(id, release => Set.of(release.branches.map(code => Text(code)))) else Set()
}

// Of the editions that end after `starts`, this one has to come first, and the next start after it.
fn State.is_alone(self, code: Str, starts: Moment, ends: Moment) -> Bool {
  nearest = @editions.all().under(code).after((code, starts)).limit(2).to_list()
  nearest.all(((key, edition)) => key.1 == ends or edition.starts >= ends)
}
