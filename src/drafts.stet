// The tables that pricing staff are working on. One with a backward step is refused, and not saved.
import error
import json { Json }
import server/http { Request, Response }
import server/verbs { Verbs }
import ./access { Pricer }
import ./currencies
import ./paging { Page, Wanted }
import ./prices { PriceTable }
import ./state { database, Draft, max_drafts }
import ./steps { BackwardStep, SoundTable }

pub fn add_routes(edit router: http.Router<Text>) {
  router.read("GET /drafts", list)
  router.read("GET /drafts/:id", show)
  router.write("DELETE /drafts/:id", delete)

  router.with(http.Options { max_body: 1 << 20 }, group => {
    group.write("POST /drafts", create)
    group.write("PUT /drafts/:id", revise)
  })
}

data DraftSummary is Json { id: Text, revision: Int, name: Text, currency: Text }

fn DraftSummary.new(id: Str, draft: Draft) -> DraftSummary {
  table = draft.prices.table
  DraftSummary { id, revision: draft.revision, name: table.name, currency: table.currency }
}

fn list(_: Pricer, request: Request, wanted: Wanted) -> Page<DraftSummary> {
  database.read(request, state => {
    newest_first = state.drafts.all().reversed()
    Page(newest_first.page(wanted.from, wanted.limit, (id, draft) => DraftSummary(id, draft)))
  })
}

data DraftReply is Json { id: Text, revision: Int, table: PriceTable }

fn show(_: Pricer, id: Str) -> DraftReply {
  draft = error.found(database.state().drafts.get(id))
  DraftReply { id, revision: draft.revision, table: draft.prices.table }
}

fn create(pricer: Pricer, request: Request, table: PriceTable) -> Response {
  if_sound(request, table, prices => {
    database.write(request, pricer.caller, (state, tx) => {
      access.check_role(tx, :pricing)
      if state.drafts.size() >= max_drafts {
        fail error.conflict("There are too many drafts. Delete one first.", code: "too_many_drafts")
      }

      currencies.check_for_draft(state, prices.table)
      (id, draft) = (tx.new_id(), Draft { revision: 1, prices })
      state.drafts.insert(id, draft)
      http.json_of(201, DraftSummary(id, draft))
    })
  })
}

// The revision that the caller last saw, so that they can't undo a colleague's edit unawares.
data Seen is http.Query { revision: Int }

fn revise(pricer: Pricer, request: Request, id: Str, seen: Seen, table: PriceTable) -> Response {
  if_sound(request, table, prices => {
    database.write(request, pricer.caller, (state, tx) => {
      access.check_role(tx, :pricing)
      var draft = state.draft_as_seen(id, seen.revision)
      currencies.check_for_draft(state, prices.table)
      draft.revision += 1
      draft.prices = prices
      state.drafts.put(id, draft)
      http.json_of(200, DraftSummary(id, draft))
    })
  })
}

fn delete(pricer: Pricer, request: Request, id: Str) -> Response {
  database.write(request, pricer.caller, (state, tx) => {
    access.check_role(tx, :pricing)
    if not state.drafts.has(id) { fail error.not_found() }
    state.drafts.remove(id)
    http.empty(204)
  })
}

// This is the server's usual error body, with the steps added.
data Refusal is Json { error: Text, message: Text, steps: List<BackwardStep> }

fn if_sound(
  request: Request,
  table: PriceTable,
  save: fn(SoundTable) -> Response fails error.Error,
) -> Response {
  table.check_todays_limits()
  match request.compute(() => steps.judge(table)) {
    :sound(prices) => save(prices)
    :refused(found) => {
      message = "With this table, paying more can deliver less."
      http.json(422, json.encode(Refusal { error: "backward_steps", message, steps: found }))
    }
  }
}
