// The stored data, and the rules that every change to it follows.
import error
import server/saved_state { Tx }
import server/store
import ./access { Role }
import ./names { Currency, Name }
import ./steps { SoundTable }

pub data Branch { name: Name, currency: Currency, time_zone: Text }
pub data Draft { revision: Int, prices: SoundTable }

pub type State {
  pub branches: store.Table<Text, Branch> = store.Table(),      // by code
  pub agent_branches: store.Table<Text, Text> = store.Table(),  // from member id to branch code
  pub drafts: store.Table<Text, Draft> = store.Table(),
}

pub State is store.Tables

pub const database = saved_state.Database<State>.new()

// Fails if the draft has been edited since the caller saw that revision.
pub fn State.draft_as_seen(self, id: Str, revision: Int) -> Draft {
  draft = error.found(@drafts.get(id))
  if draft.revision != revision {
    fail error.conflict("The draft is now at revision {draft.revision}.", code: "draft_changed")
  }

  draft
}

pub State is saved_state.Stored {
  keeps_members = true

  fn rules(before: State, after: State, edit tx: Tx) {
    State { branches, agent_branches, drafts } = after

    by_manager = branches.all_changes(before.branches, (_, _, _) => tx.role >= access.manager_rank)
    tx.guard_rule("only a manager changes a branch", by_manager)

    // Releases are scheduled for a branch in its currency.
    same_currency = branches.all_changes(before.branches, (_, was, now) => {
      was is none or was?.currency == now?.currency
    })

    tx.guard_rule("a branch keeps its currency", same_currency)

    by_admin =
      agent_branches.all_changes(before.agent_branches, (_, _, _) => tx.role >= Role.admin.rank)
    tx.guard_rule("only an admin assigns an agent to a branch", by_admin)

    by_pricer = drafts.all_changes(before.drafts, (_, _, _) => tx.role >= access.pricing_rank)
    tx.guard_rule("an agent never changes a draft", by_pricer)

    is_revised = drafts.all_changes(before.drafts, (_, was, now) => {
      not (was is some(earlier) and now is some(later) and later.revision <= earlier.revision)
    })

    tx.guard_rule("an edited draft gets a new revision", is_revised)
  }
}
