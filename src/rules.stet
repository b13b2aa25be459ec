// The rules that every change to the data has to pass, by subject. `State.rules` calls each group.
//
// All of them are tested at every change, and one that's followed by `proved require` is also
// proved of every route. A change that breaks one saves nothing, and the log names the first.
part of state

fn keep_role_rules(before: State, after: State, edit tx: Tx) {
  is_pricer = tx.role >= access.pricing_rank
  is_manager = tx.role >= access.manager_rank
  is_admin = tx.role >= Role.admin.rank

  drafts_by_pricer = after.drafts.all_changes(before.drafts, (_, _, _) => is_pricer)
  kept_drafts_by_pricer = tx.keeps_rule("an agent never changes a draft", drafts_by_pricer)
  proved require kept_drafts_by_pricer

  branches_by_manager = after.branches.all_changes(before.branches, (_, _, _) => is_manager)
  kept_branches_by_manager = tx.keeps_rule("only a manager changes a branch", branches_by_manager)
  proved require kept_branches_by_manager

  coins_by_manager = after.coins.all_changes(before.coins, (_, _, _) => is_manager)
  kept_coins_by_manager = tx.keeps_rule("only a manager sets a coin", coins_by_manager)
  proved require kept_coins_by_manager

  releases_by_manager = after.releases.all_changes(before.releases, (_, _, _) => is_manager)
    and after.editions.all_changes(before.editions, (_, _, _) => is_manager)
  kept_releases_by_manager =
    tx.keeps_rule("only a manager publishes, extends or withdraws", releases_by_manager)
  proved require kept_releases_by_manager

  agents_by_admin = after.agent_branches.all_changes(before.agent_branches, (_, _, _) => is_admin)
  kept_agents_by_admin =
    tx.keeps_rule("only an admin assigns an agent to a branch", agents_by_admin)
  proved require kept_agents_by_admin
}

fn keep_currency_rules(before: State, after: State, edit tx: Tx) {
  // Releases are scheduled for a branch in its currency.
  same_currency = after.branches.all_changes(before.branches, (_, was, now) => {
    was is none or was?.currency == now?.currency
  })

  kept_same_currency = tx.keeps_rule("a branch keeps its currency", same_currency)
  proved require kept_same_currency

  // A change leaves either the coins or the releases as they were.
  coin_spares_releases = after.coins.all_changes(before.coins, (_, _, _) => false)
    or after.releases.all_changes(before.releases, (_, _, _) => false)
  kept_coin_spares_releases =
    tx.keeps_rule("setting a coin changes no release", coin_spares_releases)
  proved require kept_coin_spares_releases

  // A table's check and its examples only cover the multiples of the coin that it states.
  drafts_in_coin = after.drafts.all_changes(before.drafts, (_, _, now) => {
    table = now?.prices.table else return true
    coin = after.coins.get(table.currency) else return true
    table.smallest_coin == coin
  })

  kept_drafts_in_coin =
    tx.keeps_rule("a draft is saved with its currency's coin, if there is one", drafts_in_coin)
  proved require kept_drafts_in_coin

  releases_in_coin = all_new_or_extended(before, after, (_, release) => {
    table = release.prices.table
    after.coins.get(table.currency) == table.smallest_coin
  })

  kept_releases_in_coin =
    tx.keeps_rule("a release is scheduled or extended with its currency's coin", releases_in_coin)
  proved require kept_releases_in_coin
}

fn keep_draft_rules(before: State, after: State, edit tx: Tx) {
  revision_rises = after.drafts.all_changes(before.drafts, (_, was, now) => {
    not (was is some(earlier) and now is some(later) and later.revision <= earlier.revision)
  })

  kept_revision_rises = tx.keeps_rule("an edited draft gets a new revision", revision_rises)
  proved require kept_revision_rises

  // A store that was over the limit before there was one can still shrink.
  within_limit = after.drafts.size() <= max(max_drafts, before.drafts.size())
  kept_within_limit = tx.keeps_rule("the drafts never grow past their limit", within_limit)
  proved require kept_within_limit
}

// The routes test these with `PriceTable.check_todays_limits`. An older table that breaks one stays
// saved, but can't be released or extended.
fn keep_table_rules(before: State, after: State, edit tx: Tx) {
  names_read_apart = all_newly_drafted(before, after, table => table.methods_read_apart())
    and all_new_or_extended(before, after, (_, it) => it.prices.table.methods_read_apart())
  tx.guard_rule("no new or extended table has two methods that read alike", names_read_apart)

  times_are_writable = all_newly_drafted(before, after, table => table.has_writable_times())
    and all_new_or_extended(before, after, (_, release) => release.has_writable_times())
  tx.guard_rule("every new time can be written in RFC 3339", times_are_writable)
}

fn keep_release_rules(before: State, after: State, edit tx: Tx) {
  prices_as_seen = after.releases.all_changes(before.releases, (_, was, now) => {
    if was is none and now is some(release) {
      before.drafts.get(release.draft)
        == Draft { revision: release.revision, prices: release.prices }
    } else {
      true
    }
  })

  kept_prices_as_seen =
    tx.keeps_rule("a release has the prices of the revision that it names", prices_as_seen)
  proved require kept_prices_as_seen

  start_not_past =
    after.releases.all_new_values(before.releases, it => it.starts, starts => starts >= tx.now)
  kept_start_not_past =
    tx.keeps_rule("a release doesn't start before it's scheduled", start_not_past)
  proved require kept_start_not_past

  withdrawal_dated_now = after.releases.all_changes(before.releases, (_, was, now) => {
    signature = now?.withdrawn else return true
    was?.withdrawn is not none or signature.at == tx.now
  })

  kept_withdrawal_dated_now =
    tx.keeps_rule("a withdrawal is dated when it's made", withdrawal_dated_now)
  proved require kept_withdrawal_dated_now

  no_other_edit = after.releases.all_changes(before.releases, (_, was, now) => {
    earlier = was else return true
    later = now else return false
    if later.has_new_end(was) {
      earlier.ends < later.ends
        and later == Release { ..earlier, ends: later.ends, extended: later.extended }
    } else {
      later == Release { ..earlier, withdrawn: earlier.withdrawn else later.withdrawn }
    }
  })

  kept_no_other_edit =
    tx.keeps_rule("a release only changes by being extended or withdrawn", no_other_edit)
  proved require kept_no_other_edit
}

fn keep_extension_rules(before: State, after: State, edit tx: Tx) {
  not_yet_over = all_extended(before, after, (_, earlier, _) => {
    earlier.withdrawn is none and tx.now < earlier.ends
  })

  kept_not_yet_over = tx.keeps_rule("a release that's over isn't extended", not_yet_over)
  proved require kept_not_yet_over

  dated_now = all_extended(before, after, (_, _, later) => later.extended?.at == tx.now)
  kept_dated_now = tx.keeps_rule("an extension is dated when it's made", dated_now)
  proved require kept_dated_now

  old_end_recorded = all_extended(before, after, (id, earlier, _) => {
    after.earlier_ends.get((id, earlier.ends)) == tx.now
  })

  kept_old_end_recorded =
    tx.keeps_rule("an extension records the end that it replaces", old_end_recorded)
  proved require kept_old_end_recorded

  // Each record is a new one, of an end that its release had until this change.
  no_other_record = after.earlier_ends.all_changes(before.earlier_ends, ((id, ends), was, _) => {
    was is none and before.end_of(id) == ends and after.end_of(id) != ends
  })

  kept_no_other_record =
    tx.keeps_rule("only an extension records an earlier end, and that's final", no_other_record)
  proved require kept_no_other_record
}

// The first two are proved by way of `calendar.is_valid`, in `State.rules`.
fn keep_edition_rules(before: State, after: State, edit tx: Tx) {
  fits_calendar = after.editions.all_changes(before.editions, ((code, ends), _, now) => {
    edition = now else return true
    after.matches_release(code, ends, edition) and after.is_alone(code, edition.starts, ends)
  })

  tx.guard_rule("an edition matches its release, and overlaps no other", fits_calendar)

  // A release may list thousands of branches, so each list is made into a set once.
  var listed = Map<Text, Set<Text>>()
  at_listed_branch = after.editions.all_changes(before.editions, ((code, _), _, now) => {
    id = now?.release else return true
    listed.get_or_insert_by(id, () => after.branches_of(id)).has(code)
  })

  tx.guard_rule("an edition is at a branch that its release lists", at_listed_branch)

  reaches_branches = all_new_or_extended(before, after, (id, release) => {
    release.withdrawn is not none
      or release.branches.all(code => after.editions.get((code, release.ends))?.release == id)
  })

  kept_reaches_branches =
    tx.keeps_rule("a new release or end reaches every branch that it lists", reaches_branches)
  proved require kept_reaches_branches

  withdrawal_clears = after.releases.all_changes(before.releases, (id, _, now) => {
    release = now else return true
    release.withdrawn is none
      or release.branches.all(code => after.editions.get((code, release.ends))?.release != id)
  })

  kept_withdrawal_clears = tx.keeps_rule("a withdrawal leaves no edition behind", withdrawal_clears)
  proved require kept_withdrawal_clears

  // No edition goes by the clock, which may be wrong. And since a change can only touch the
  // editions of the releases that it changes, its work doesn't grow with the calendar.
  others_stay = after.editions.all_changes(before.editions, ((_, ends), was, _) => {
    edition = was else return true
    after.releases.read(edition.release, it => it.withdrawn is not none or ends < it.ends) == true
  })

  kept_others_stay =
    tx.keeps_rule("an edition stays unless its release is extended or withdrawn", others_stay)
  proved require kept_others_stay
}

// Tests each table that the change puts in a draft.
fn all_newly_drafted(before: State, after: State, rule: fn(PriceTable) -> Bool) -> Bool {
  after.drafts.all_new_values(before.drafts, it => it.prices, prices => rule(prices.table))
}

// Tests each release that the change schedules or extends, with its id.
fn all_new_or_extended(before: State, after: State, rule: fn(Text, Release) -> Bool) -> Bool {
  after.releases.all_changes(before.releases, (id, was, now) => {
    release = now else return true
    not release.has_new_end(was) or rule(id, release)
  })
}

// Tests each release that the change extends, with its id, as it was and as it is now.
fn all_extended(before: State, after: State, rule: fn(Text, Release, Release) -> Bool) -> Bool {
  after.releases.all_changes(before.releases, (id, was, now) => {
    earlier = was else return true
    later = now else return true
    not later.has_new_end(was) or rule(id, earlier, later)
  })
}

// A release that didn't exist before has a new end too.
fn Release.has_new_end(self, was: Release?) -> Bool { was?.ends != @ends }

fn Release.has_writable_times(self) -> Bool {
  times.is_writable(@starts) and times.is_writable(@ends) and @prices.table.has_writable_times()
}

fn State.end_of(self, id: Str) -> Moment? { @releases.read(id, it => it.ends) }

fn State.matches_release(self, code: Str, ends: Moment, edition: Edition) -> Bool {
  branch = @branches.get(code) else return false
  matches = @releases.read(edition.release, release => {
    release.starts == edition.starts
      and release.ends == ends
      and release.withdrawn is none
      and release.prices.table.currency == branch.currency
  })

  matches == true
}

fn State.branches_of(self, id: Str) -> Set<Text> {
  @releases.read(id, release => Set.of(release.branches.map(code => Text(code)))) else Set()
}

// Of the editions that end after `starts`, this one has to come first, and the next start after it.
fn State.is_alone(self, code: Str, starts: Moment, ends: Moment) -> Bool {
  nearest = @editions.all().under(code).after((code, starts)).limit(2).to_list()
  nearest.all(((key, edition)) => key.1 == ends or edition.starts >= ends)
}
