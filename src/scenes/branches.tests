// Adding and changing branches.
import server/scenarios { anonymous, kill, start }
import ../main { with_server }
import ./requests { log_in, put_branch }

with scenarios

test "a branch survives a crash, and keeps its currency" {
  with_server(() => {
    root = log_in("root")
    expect put_branch(root, "deira").status() == 201

    kill()
    start([])
    expect put_branch(root, "deira", zone: "Asia/Muscat").status() == 200
    expect put_branch(root, "deira", "USD").text_at("error") == "currency_is_fixed"
  })
}

test "a branch needs a signed-in caller, a currency and a real time zone" {
  with_server(() => {
    root = log_in("root")
    expect put_branch(anonymous(), "deira").status() == 401
    expect put_branch(root, "deira", "dirham").text_at("field") == "currency"
    expect put_branch(root, "deira", zone: "Asia/Atlantis").text_at("field") == "time_zone"
  })
}
