// The branches that releases are published to.
import error
import json { Json }
import tzdata
import server/http { Request, Response }
import server/verbs { Verbs }
import ./access { Manager, Pricer }
import ./names { BranchCode, Currency, Name }
import ./paging { Page, Wanted }
import ./state { Branch, database }

pub fn add_routes(edit router: http.Router<Text>) {
  router.read("GET /branches", list)
  router.write("PUT /branches/:code", save)
}

pub data BranchReply is Json { code: Text, name: Text, currency: Text, time_zone: Text }

pub fn BranchReply.new(code: Str, branch: Branch) -> BranchReply {
  BranchReply { code, name: branch.name, currency: branch.currency, time_zone: branch.time_zone }
}

fn list(_: Pricer, request: Request, wanted: Wanted) -> Page<BranchReply> {
  database.read(request, state => {
    Page(
      state.branches.all()
        .page(wanted.from, wanted.limit, (code, branch) => BranchReply(code, branch))
    )
  })
}

data BranchForm is Json { name: Name, currency: Currency, time_zone: Text }

fn save(manager: Manager, request: Request, code: BranchCode, form: BranchForm) -> Response {
  _ = error.check_field(
    "time_zone",
    tzdata.load(form.time_zone),
    "must be a zone such as Asia/Dubai",
  )
  branch = Branch { name: form.name, currency: form.currency, time_zone: form.time_zone }

  database.write(request, manager.caller, (state, tx) => {
    access.check_role(tx, :manager)
    earlier = state.branches.get(code)
    if earlier is some(saved) and saved.currency != branch.currency {
      fail error.conflict("A branch's currency can't be changed.", code: "currency_is_fixed")
    }

    state.branches.put(code, branch)
    http.json_of(if earlier is none { 201 } else { 200 }, BranchReply(code, branch))
  })
}
