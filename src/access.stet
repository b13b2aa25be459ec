// Who may do what. A handler's first parameter is one of the callers here.
import error
import server/http
import server/saved_state { Tx }
import server/verbs
import ./state { Branch, State }

pub const pricing_rank = 1
pub const manager_rank = 2

// Each role includes those before it. Accounts are saved with the rank, so a rank mustn't change.
pub table Role | rank: Int {
  agent        | 0
  pricing      | pricing_rank
  manager      | manager_rank
  admin        | 3
}

// The routes and `State.rules` share the ranks, so only this would notice a mistake in one.
claim every role: Role {
  (role.rank >= pricing_rank) == (role is not :agent)
    and (role.rank >= manager_rank) == (role is :manager | :admin)
    and (role.rank >= Role.admin.rank) == (role is :admin)
}

pub type Pricer = verbs.HasRole<Text, pricing_rank>
pub type Manager = verbs.HasRole<Text, manager_rank>
pub type Admin = http.Staff<Text>

// A route admits its caller before the change begins. `State.rules` goes by the role that the
// change itself is made with, so each change tests that first.
pub fn check_role(tx: Tx, least: Role) {
  claim fails == (tx.role < least.rank)

  if tx.role < least.rank { fail error.forbidden() }
}

// An agent sees only their own branch, and everyone else sees them all.
pub fn branch(state: State, caller: http.SignedIn<Text>, code: Str) -> Branch {
  claim succeeds
    == (state.branches.row(code) is not none
      and (caller.role >= pricing_rank or state.agent_branches.row(caller.id) == code))
  claim if succeeds { state.branches.row(code) == result }

  if caller.role < pricing_rank and state.agent_branches.get(caller.id) != code {
    fail error.forbidden("That isn't your branch.")
  }

  error.found(state.branches.get(code))
}

pub fn check_sees_past(caller: http.SignedIn<Text>) {
  claim fails == (caller.role < pricing_rank)

  if caller.role < pricing_rank {
    fail error.forbidden("An agent can't ask about a past time.")
  }
}
