// Scheduling a draft for some branches, putting off its end, and withdrawing it.
import error
import json { Json }
import server/http { Request, Response }
import server/saved_state { Tx }
import server/verbs { Verbs }
import ./access { Manager, Pricer }
import ./calendar
import ./currencies
import ./names { BranchCode }
import ./paging { Page, Wanted }
import ./prices { PriceTable }
import ./state { database, Release, Signature, State }
import ./times { Time }

pub fn add_routes(edit router: http.Router<Text>) {
  router.read("GET /releases", list)
  router.read("GET /releases/:id", show)
  router.write("POST /releases/:id/extend", extend)
  router.write("POST /releases/:id/withdraw", withdraw)
  router.with(http.Options { max_body: 1 << 20 }, group => group.write("POST /releases", schedule))
}

// Only the reply for a single release has its branches and its table.
data ReleaseReply is Json {
  id: Text,
  name: Text,
  draft: Text,
  revision: Int,
  starts: Moment,
  ends: Moment,
  scheduled: Signature,
  extended: Signature?,
  withdrawn: Signature?,
  branches: List<BranchCode>? = none,
  table: PriceTable? = none,
}

fn ReleaseReply.new(id: Str, release: Release) -> ReleaseReply {
  Release { draft, revision, prices, starts, ends, scheduled, extended, withdrawn, .. } = release
  name = prices.table.name
  ReleaseReply { id, name, draft, revision, starts, ends, scheduled, extended, withdrawn }
}

fn list(_: Pricer, request: Request, wanted: Wanted) -> Page<ReleaseReply> {
  database.read(request, state => {
    newest_first = state.releases.all().reversed()
    Page(newest_first.page(wanted.from, wanted.limit, (id, release) => ReleaseReply(id, release)))
  })
}

fn show(_: Pricer, id: Str) -> ReleaseReply {
  release = error.found(database.state().releases.get(id))
  ReleaseReply {
    ..ReleaseReply(id, release),
    branches: release.branches,
    table: release.prices.table,
  }
}

// Without `starts`, the release starts at once.
data Plan is Json {
  draft: Text,
  revision: Int,
  branches: List<BranchCode>,
  starts: Time?,
  ends: Time,
}

fn schedule(manager: Manager, request: Request, plan: Plan) -> Response {
  error.check(1 <= plan.branches.size <= 5_000, "A release has 1 to 5,000 branches.")
  error.check(Set.of(plan.branches).size == plan.branches.size, "A branch is listed twice.")

  database.write(request, manager.caller, (state, tx) => {
    access.check_role(tx, :manager)
    starts = plan.starts else tx.now
    error.check(starts >= tx.now, "A release can't start in the past.")
    error.check(plan.ends > starts, "A release has to end after it starts.")

    release = Release {
      draft: plan.draft,
      revision: plan.revision,
      prices: state.draft_as_seen(plan.draft, plan.revision).prices,
      branches: plan.branches,
      starts,
      ends: plan.ends,
      scheduled: sign(tx),
    }

    // This comes first, so that a bad table is reported before a bad branch.
    check_releasable(state, release.prices.table)

    id = tx.new_id()
    calendar.publish(edit state, id, release)
    http.json_of(201, ReleaseReply(id, release))
  })
}

// A saved table may be older than its currency's coin, or than one of today's limits.
fn check_releasable(state: State, table: PriceTable) {
  claim if succeeds { state.coins.row(table.currency) == table.smallest_coin }

  table.check_todays_limits()
  currencies.check_for_release(state, table)
}

data Extension is Json { ends: Time }

fn extend(manager: Manager, request: Request, id: Str, body: http.Later<Extension>) -> Response {
  // The library's refusal of an empty body wouldn't name the field.
  if not request.has_body() {
    fail error.with_field(error.bad_request("is needed"), "ends")
  }

  ends = body.read().ends

  database.write(request, manager.caller, (state, tx) => {
    access.check_role(tx, :manager)
    release = calendar.extend(edit state, id, ends, sign(tx))

    // This comes last, so that a release that's missing or over, a bad end or an overlap is
    // reported before a bad table. A refusal here still drops the whole change.
    check_releasable(state, release.prices.table)
    http.json_of(200, ReleaseReply(id, release))
  })
}

fn withdraw(manager: Manager, request: Request, id: Str, body: http.Body) -> Response {
  // No test would miss that call, since a full store also lets a withdrawal through as a removal.
  claim before calendar.withdraw(_, _, _) { Tx.allow_when_full called }

  // It's whole and final, so one that may have been meant to do less mustn't go through.
  query = request.target().cut('?').1 else ""
  error.check(query.is_empty(), "A withdrawal takes no query parameters.")
  error.check(says_nothing(body.bytes), "A withdrawal takes no body but an empty one or \{}.")

  database.write(request, manager.caller, (state, tx) => {
    access.check_role(tx, :manager)
    tx.allow_when_full()  // A wrong rate has to be stoppable even then.

    release = calendar.withdraw(edit state, id, sign(tx))
    http.json_of(200, ReleaseReply(id, release))
  })
}

fn says_nothing(body: [u8]) -> Bool {
  body.is_empty() or body.trim().strip_prefix("\{")?.trim() == "}".bytes
}

fn sign(tx: Tx) -> Signature {
  manager = tx.members.get(tx.user_id) else panic("the store refuses a removed member's write")
  Signature { by: manager.name, at: tx.now }
}
