// Scheduling a draft for some branches, and withdrawing it.
import error
import json { Json }
import server/http { Request, Response }
import server/saved_state { Tx }
import server/verbs { Verbs }
import ./access { Manager, Pricer }
import ./names { BranchCode }
import ./paging { Page, Wanted }
import ./prices { PriceTable }
import ./state { database, Edition, Editions, Release, Signature, State }

pub fn add_routes(edit router: http.Router<Text>) {
  router.read("GET /releases", list)
  router.read("GET /releases/:id", show)
  router.write("POST /releases/:id/withdraw", withdraw)
  router.with(http.Options { max_body: 1 << 20 }, group => group.write("POST /releases", schedule))
}

// Only the reply for a single release has its branches and its table.
data ReleaseReply is Json {
  id: Text,
  name: Text,
  draft: Text,
  revision: Int,
  starts: Moment,
  ends: Moment,
  scheduled: Signature,
  withdrawn: Signature?,
  branches: List<BranchCode>? = none,
  table: PriceTable? = none,
}

fn ReleaseReply.new(id: Str, release: Release) -> ReleaseReply {
  Release { draft, revision, prices, starts, ends, scheduled, withdrawn, .. } = release
  ReleaseReply { id, name: prices.table.name, draft, revision, starts, ends, scheduled, withdrawn }
}

fn list(_: Pricer, request: Request, wanted: Wanted) -> Page<ReleaseReply> {
  database.read(request, state => {
    newest_first = state.releases.all().reversed()
    Page(newest_first.page(wanted.from, wanted.limit, (id, release) => ReleaseReply(id, release)))
  })
}

fn show(_: Pricer, id: Str) -> ReleaseReply {
  release = error.found(database.state().releases.get(id))
  ReleaseReply {
    ..ReleaseReply(id, release),
    branches: release.branches,
    table: release.prices.table,
  }
}

// Without `starts`, the release starts at once.
data Plan is Json {
  draft: Text,
  revision: Int,
  branches: List<BranchCode>,
  starts: Moment?,
  ends: Moment,
}

fn schedule(manager: Manager, request: Request, plan: Plan) -> Response {
  error.check(1 <= plan.branches.size <= 5_000, "A release has 1 to 5,000 branches.")
  error.check(Set.of(plan.branches).size == plan.branches.size, "A branch is listed twice.")

  database.write(request, manager.caller, (state, tx) => {
    access.check_role(tx, :manager)
    starts = plan.starts else tx.now
    error.check(starts >= tx.now, "A release can't start in the past.")
    error.check(plan.ends > starts, "A release has to end after it starts.")

    release = Release {
      draft: plan.draft,
      revision: plan.revision,
      prices: state.draft_as_seen(plan.draft, plan.revision).prices,
      branches: plan.branches,
      starts,
      ends: plan.ends,
      scheduled: sign(tx),
    }

    error.check(release.prices.table.has_distinct_methods(), "The draft lists a method twice.")
    for index, code in release.branches {
      check_branch(state, code, release) catch e { fail error.with_field(e, "branches[{index}]") }
    }

    id = tx.new_id()
    add_editions(edit state.editions, id, release, tx.now)
    state.releases.insert(id, release)
    http.json_of(201, ReleaseReply(id, release))
  })
}

fn check_branch(state: State, code: Str, release: Release) {
  branch = state.branches.get(code) else fail error.bad_request("There's no such branch.")
  if branch.currency != release.prices.table.currency {
    fail error.conflict("That branch takes another currency.", code: "wrong_currency")
  }

  // Taking over from another release would break the expiry time on cards that are already out.
  if state.next_edition(code, release.starts) is some(other) and other.starts < release.ends {
    fail error.conflict("That branch has another release during that time.", code: "overlap")
  }
}

// This also clears each branch's expired editions, so that they don't pile up.
fn add_editions(edit editions: Editions, id: Str, release: Release, now: Moment) {
  for code in release.branches {
    for expired in editions.all().under(code).through((code, now)).keys() {
      editions.remove(expired)
    }

    editions.insert((code, release.ends), Edition { release: id, starts: release.starts })
  }
}

fn withdraw(manager: Manager, request: Request, id: Str) -> Response {
  database.write(request, manager.caller, (state, tx) => {
    access.check_role(tx, :manager)
    tx.allow_when_full()  // A wrong rate has to be stoppable even then.

    var release = error.found(state.releases.get(id))
    if release.withdrawn is not none or release.ends <= tx.now {
      fail error.conflict("The release is already over.", code: "already_over")
    }

    release.withdrawn = sign(tx)
    remove_editions(edit state.editions, id, release)
    state.releases.put(id, release)
    http.json_of(200, ReleaseReply(id, release))
  })
}

fn remove_editions(edit editions: Editions, id: Str, release: Release) {
  for code in release.branches {
    // If the clock was set back, this place may have been cleared and given to another release.
    place = (Text(code), release.ends)
    if editions.get(place)?.release == id { editions.remove(place) }
  }
}

fn sign(tx: Tx) -> Signature {
  manager = tx.members.get(tx.user_id) else panic("the store refuses a removed member's write")
  Signature { by: manager.name, at: tx.now }
}
