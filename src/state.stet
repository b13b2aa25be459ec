// The stored data. rules.stet has the rules that every change to it follows.
part rules

import error
import tzdata
import server/saved_state { Tx }
import server/store
import ./access { Role }
import ./calendar
import ./history
import ./money { Coin }
import ./names { BranchCode, Currency, Name }
import ./prices { PriceTable }
import ./steps { SoundTable }
import ./times

pub data Branch { name: Name, currency: Currency, time_zone: Text }

// Dropping the seconds can only make an expiry look earlier. The offset tells apart the two hours
// that look the same when the clocks go back.
pub fn Branch.local_time(self, at: Moment) -> Text {
  zone = tzdata.load(@time_zone) else panic("the zone was checked when the branch was saved")
  zone.format("%-d %b %Y %H:%M (UTC%:z)", at)
}

// Each draft takes memory, and its table is checked again at startup.
pub const max_drafts = 1_000

pub data Draft { revision: Int, prices: SoundTable }

// It has the manager's name and not their id, since it outlives their account.
pub data Signature { by: Text, at: Moment }

// A release has its own copy of the prices, so its draft can go on being edited.
pub data Release {
  draft: Text,
  revision: Int,
  prices: SoundTable,
  branches: List<BranchCode>,
  starts: Moment,
  ends: Moment,
  scheduled: Signature,
  withdrawn: Signature? = none,
  extended: Signature? = none,  // the last time that its end was put off
} where starts < ends

// A release's place on one branch's calendar.
pub data Edition { release: Text, starts: Moment }
pub type Editions = store.Table<(Text, Moment), Edition>  // by branch code and the release's end

pub type State {
  pub branches: store.Table<Text, Branch> = store.Table(),  // by code
  pub agent_branches: store.Table<Text, Text> = store.Table(),  // from member id to branch code
  pub coins: store.Table<Text, Coin> = store.Table(),  // each currency's smallest, by its code
  pub drafts: store.Table<Text, Draft> = store.Table(),
  pub releases: store.Table<Text, Release> = store.Table(),
  pub editions: Editions = store.Table(),

  // When each end was put off, by release id and that end. They're kept apart from the release, so
  // that withdrawing it takes no more memory however often it has been extended.
  pub earlier_ends: store.Table<(Text, Moment), Moment> = store.Table(),
}

pub State is store.Tables

pub const database = saved_state.Database<State>.new()

// Fails if the draft has been edited since the caller saw that revision.
pub fn State.draft_as_seen(self, id: Str, revision: Int) -> Draft {
  draft = error.found(@drafts.get(id))
  if draft.revision != revision {
    fail error.conflict("The draft is now at revision {draft.revision}.", code: "draft_changed")
  }

  draft
}

pub State is saved_state.Stored {
  keeps_members = true

  fn rules(before: State, after: State, edit tx: Tx) {
    keep_role_rules(before, after, edit tx)
    keep_currency_rules(before, after, edit tx)
    keep_draft_rules(before, after, edit tx)
    keep_table_rules(before, after, edit tx)
    keep_release_rules(before, after, edit tx)
    keep_extension_rules(before, after, edit tx)
    keep_edition_rules(before, after, edit tx)

    // This proves what the two guards on editions test, and that it stays true of every row.
    if not tx.skips_proof {
      proved require if calendar.is_valid(before) { calendar.is_valid(after) }

      // And this, that no change alters a quote for an earlier time.
      proved require history.keeps_past(before, after, tx.now)
    }
  }
}
