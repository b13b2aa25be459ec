// The routes that work out prices: a branch's cards, quotes and slips, and a draft's preview.
//
// Only a quote for a past time may pause, as code in `database.read` does. A route that pauses
// holds on to the state that it read, so a withdrawal in the meantime has to copy the editions
// around each one that it removes. On a full store, that leaves no room for the next withdrawal. So
// the others read `database.state()`, and each claims that it uses tasks for nothing else.
import error
import json { Json }
import server/http { Request, Response, SignedIn }
import server/page
import server/saved_state
import server/verbs { Verbs }
import ./access { Pricer }
import ./answers { Answer }
import ./branches { BranchReply }
import ./cards { Card }
import ./money { Cash, PesoAmount }
import ./names { BranchCode }
import ./printing
import ./quotations { Question, Quotation }
import ./sheets { Sheet }
import ./state { Branch, database }
import ./times { Time }

pub fn add_routes(edit router: http.Router<Text>) {
  router.read("GET /branches/:code/card", show_card)
  router.read("GET /branches/:code/card.html", print_card)
  router.read("GET /branches/:code/quote", show_quote)
  router.read("GET /branches/:code/quote.html", print_quote)
  router.read("GET /drafts/:id/preview", preview)
}

data CardReply is Json {
  branch: BranchReply,
  release: Text,
  issued_at: Moment,
  expires_at: Moment,
  expires_local: Text,
  prices: Sheet,
}

fn show_card(caller: SignedIn<Text>, code: BranchCode) -> CardReply {
  claim never uses tasks except [saved_state.Store.state]  // It never pauses.

  (branch, card) = current_card(caller, code)
  CardReply {
    branch: BranchReply(code, branch),
    release: card.release,
    issued_at: card.issued_at,
    expires_at: card.expires_at,
    expires_local: branch.local_time(card.expires_at),
    prices: card.prices,
  }
}

fn print_card(caller: SignedIn<Text>, code: BranchCode) -> Response {
  claim never uses tasks except [saved_state.Store.state]  // It never pauses.

  (branch, card) = current_card(caller, code)
  page.html(200, printing.card_page(branch, card))
}

fn current_card(caller: SignedIn<Text>, code: Str) -> (Branch, Card) {
  (now, state) = (Clock.now(), database.state())
  branch = access.branch(state, caller, code)
  card = cards.issue(state, code, now) else fail no_release()
  (branch, card)
}

fn no_release() -> error.Error {
  error.new(404, "No release is in force at this branch.", code: "no_release")
}

data QuoteQuery { cash: Cash?, pesos: PesoAmount?, method: Text?, at: Time? }
QuoteQuery is http.Query { null_is_none = false }

fn QuoteQuery.question(self) -> Question {
  match (@cash, @pesos) {
    (some(cash), none) => Question { asked: :cash(cash), method: @method }
    (none, some(pesos)) => Question { asked: :pesos(pesos), method: @method }
    else => fail error.bad_request("Give exactly one of cash and pesos.")
  }
}

data QuoteReply is Json {
  branch: BranchReply,
  release: Text,
  issued_at: Moment,
  expires_at: Moment,
  expires_local: Text,
  withdrawn_at: Moment?,
  cash: Cash?,
  pesos: PesoAmount?,
  methods: List<Answer>,
  best: Text?,
}

// This can't claim that it never pauses, since it does for a past time. For the present it calls
// `current_quotation`, which the claim on `print_quote` covers.
fn show_quote(
  caller: SignedIn<Text>,
  request: Request,
  code: BranchCode,
  query: QuoteQuery,
) -> QuoteReply {
  (branch, quotation) = match query.at {
    some(at) => past_quotation(caller, request, code, query.question(), at)
    none => current_quotation(caller, code, query.question())
  }

  QuoteReply {
    branch: BranchReply(code, branch),
    release: quotation.release,
    issued_at: quotation.issued_at,
    expires_at: quotation.expires_at,
    expires_local: branch.local_time(quotation.expires_at),
    withdrawn_at: quotation.withdrawn_at,
    cash: query.cash,
    pesos: query.pesos,
    methods: quotation.methods,
    best: quotation.best,
  }
}

fn print_quote(caller: SignedIn<Text>, code: BranchCode, query: QuoteQuery) -> Response {
  claim never uses tasks except [saved_state.Store.state]  // It never pauses.

  // A customer could take a slip with past prices for an offer.
  error.check(query.at is none, "A slip is only for the present.")

  (branch, quotation) = current_quotation(caller, code, query.question())
  page.html(200, printing.slip_page(branch, quotation))
}

fn current_quotation(caller: SignedIn<Text>, code: Str, question: Question) -> (Branch, Quotation) {
  (now, state) = (Clock.now(), database.state())
  branch = access.branch(state, caller, code)
  quotation = quotations.issue(state, code, question, now) else fail no_release()
  (branch, quotation)
}

// This one goes through all of the releases, so it has to let other requests run.
fn past_quotation(
  caller: SignedIn<Text>,
  request: Request,
  code: Str,
  question: Question,
  at: Moment,
) -> (Branch, Quotation) {
  access.check_sees_past(caller)
  if at > Clock.now() {
    fail error.with_field(error.bad_request("can't be in the future"), "at")
  }

  database.read(request, state => {
    branch = access.branch(state, caller, code)
    quotation = quotations.recall(state, code, question, at) else fail no_release()
    (branch, quotation)
  })
}

data When is http.Query { at: Time? }
data Preview is Json { revision: Int, at: Moment, changes_at: Moment?, prices: Sheet }

fn preview(_: Pricer, id: Str, when: When) -> Preview {
  claim never uses tasks except [saved_state.Store.state]  // It never pauses.

  at = when.at else Clock.now()
  draft = error.found(database.state().drafts.get(id))
  changes_at = sheets.next_change(draft.prices.table, at)
  Preview { revision: draft.revision, at, changes_at, prices: Sheet(draft.prices, at) }
}
