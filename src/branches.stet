// The branches that releases are published to.
import error
import json { Json }
import tzdata
import server/http { Request, Response, SignedIn }
import server/page
import server/saved_state
import server/verbs { Verbs }
import ./access { Manager, Pricer }
import ./answers { Answer }
import ./cards { Card }
import ./money { Cash, PesoAmount }
import ./names { BranchCode, Currency, Name }
import ./paging { Page, Wanted }
import ./printing
import ./quotations { Question, Quotation }
import ./sheets { Sheet }
import ./state { Branch, database }
import ./times { Time }

pub fn add_routes(edit router: http.Router<Text>) {
  router.read("GET /branches", list)
  router.write("PUT /branches/:code", save)
  router.read("GET /branches/:code/card", show_card)
  router.read("GET /branches/:code/card.html", print_card)
  router.read("GET /branches/:code/quote", show_quote)
  router.read("GET /branches/:code/quote.html", print_quote)
}

data BranchReply is Json { code: Text, name: Text, currency: Text, time_zone: Text }

fn BranchReply.new(code: Str, branch: Branch) -> BranchReply {
  BranchReply { code, name: branch.name, currency: branch.currency, time_zone: branch.time_zone }
}

fn list(_: Pricer, request: Request, wanted: Wanted) -> Page<BranchReply> {
  database.read(request, state => {
    Page(
      state.branches.all()
        .page(wanted.from, wanted.limit, (code, branch) => BranchReply(code, branch))
    )
  })
}

data BranchForm is Json { name: Name, currency: Currency, time_zone: Text }

fn save(manager: Manager, request: Request, code: BranchCode, form: BranchForm) -> Response {
  _ = error.check_field(
    "time_zone",
    tzdata.load(form.time_zone),
    "must be a zone such as Asia/Dubai",
  )
  branch = Branch { name: form.name, currency: form.currency, time_zone: form.time_zone }

  database.write(request, manager.caller, (state, tx) => {
    access.check_role(tx, :manager)
    earlier = state.branches.get(code)
    if earlier is some(saved) and saved.currency != branch.currency {
      fail error.conflict("A branch's currency can't be changed.", code: "currency_is_fixed")
    }

    state.branches.put(code, branch)
    http.json_of(if earlier is none { 201 } else { 200 }, BranchReply(code, branch))
  })
}

data CardReply is Json {
  branch: BranchReply,
  release: Text,
  issued_at: Moment,
  expires_at: Moment,
  expires_local: Text,
  prices: Sheet,
}

// A route that works out today's prices never pauses, as it may in `database.read`. It would hold
// on to the state that it read, so a withdrawal in the meantime would have to copy the editions
// around each one that it removes. On a full store, that leaves no room for the next withdrawal.
fn show_card(caller: SignedIn<Text>, code: BranchCode) -> CardReply {
  claim never uses tasks except [saved_state.Store.state]

  (branch, card) = current_card(caller, code)
  CardReply {
    branch: BranchReply(code, branch),
    release: card.release,
    issued_at: card.issued_at,
    expires_at: card.expires_at,
    expires_local: branch.local_time(card.expires_at),
    prices: card.prices,
  }
}

fn print_card(caller: SignedIn<Text>, code: BranchCode) -> Response {
  claim never uses tasks except [saved_state.Store.state]

  (branch, card) = current_card(caller, code)
  page.html(200, printing.card_page(branch, card))
}

fn current_card(caller: SignedIn<Text>, code: Str) -> (Branch, Card) {
  (now, state) = (Clock.now(), database.state())
  branch = access.branch(state, caller, code)
  card = cards.issue(state, code, now) else fail no_release()
  (branch, card)
}

fn no_release() -> error.Error {
  error.new(404, "No release is in force at this branch.", code: "no_release")
}

data QuoteQuery { cash: Cash?, pesos: PesoAmount?, method: Text?, at: Time? }
QuoteQuery is http.Query { null_is_none = false }

fn QuoteQuery.question(self) -> Question {
  match (@cash, @pesos) {
    (some(cash), none) => Question { asked: :cash(cash), method: @method }
    (none, some(pesos)) => Question { asked: :pesos(pesos), method: @method }
    else => fail error.bad_request("Give exactly one of cash and pesos.")
  }
}

data QuoteReply is Json {
  branch: BranchReply,
  release: Text,
  issued_at: Moment,
  expires_at: Moment,
  expires_local: Text,
  withdrawn_at: Moment?,
  cash: Cash?,
  pesos: PesoAmount?,
  methods: List<Answer>,
  best: Text?,
}

fn show_quote(
  caller: SignedIn<Text>,
  request: Request,
  code: BranchCode,
  query: QuoteQuery,
) -> QuoteReply {
  (branch, quotation) = match query.at {
    some(at) => past_quotation(caller, request, code, query.question(), at)
    none => current_quotation(caller, code, query.question())
  }

  QuoteReply {
    branch: BranchReply(code, branch),
    release: quotation.release,
    issued_at: quotation.issued_at,
    expires_at: quotation.expires_at,
    expires_local: branch.local_time(quotation.expires_at),
    withdrawn_at: quotation.withdrawn_at,
    cash: query.cash,
    pesos: query.pesos,
    methods: quotation.methods,
    best: quotation.best,
  }
}

fn print_quote(caller: SignedIn<Text>, code: BranchCode, query: QuoteQuery) -> Response {
  claim never uses tasks except [saved_state.Store.state]

  // A customer could take a slip with past prices for an offer.
  error.check(query.at is none, "A slip is only for the present.")

  (branch, quotation) = current_quotation(caller, code, query.question())
  page.html(200, printing.slip_page(branch, quotation))
}

fn current_quotation(caller: SignedIn<Text>, code: Str, question: Question) -> (Branch, Quotation) {
  (now, state) = (Clock.now(), database.state())
  branch = access.branch(state, caller, code)
  quotation = quotations.issue(state, code, question, now) else fail no_release()
  (branch, quotation)
}

// This one goes through all of the releases, so it has to let other requests run.
fn past_quotation(
  caller: SignedIn<Text>,
  request: Request,
  code: Str,
  question: Question,
  at: Moment,
) -> (Branch, Quotation) {
  access.check_sees_past(caller)
  if at > Clock.now() {
    fail error.with_field(error.bad_request("can't be in the future"), "at")
  }

  database.read(request, state => {
    branch = access.branch(state, caller, code)
    quotation = quotations.recall(state, code, question, at) else fail no_release()
    (branch, quotation)
  })
}
