// The branches and the staff that most scenes begin with.
import server/scenarios { TestClient }
import ./requests { add_user, date, log_in, put_branch, schedule, set_coin }

pub data Office { admin: TestClient, manager: TestClient, pricer: TestClient, agent: TestClient }

// Opens the branches "deira" and "satwa", with someone in each role. The agent works at Deira.
pub fn open_office(has_coin: Bool = true) -> Office {
  admin = log_in("root")
  if has_coin { expect set_coin(admin, "AED", "0.25").status() == 201 }
  for code in ["deira", "satwa"] { expect put_branch(admin, code).status() == 201 }
  expect add_user(admin, "mara", :manager).status() == 201
  expect add_user(admin, "paolo", :pricing).status() == 201
  expect add_user(admin, "ana", :agent, "deira").status() == 201
  Office { admin, manager: log_in("mara"), pricer: log_in("paolo"), agent: log_in("ana") }
}

// Opens the office with this table in force at Deira.
pub fn office_with(table: Str) -> Office {
  office = open_office()
  expect schedule(office.manager, office.draft(table), none, date(9)).status() == 201
  office
}

pub fn Office.draft(self, table: Str) -> Text { @pricer.post("/drafts", table).text_at("id") }

// Returns when both branches' cards expire, or the code of their refusal.
pub fn Office.expiry(self) -> Text {
  expiries = ["deira", "satwa"].map(code => {
    card = @pricer.get("/branches/{code}/card")
    card.text_at(if card.status() == 200 { "expires_local" } else { "error" })
  })

  expect expiries[0] == expiries[1]
  expiries[0]
}
