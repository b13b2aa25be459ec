// These tests run the real server on a simulated network, disk and clock.
import json
import server/scenarios { Reply, TestClient, anonymous, as_user, kill, start }

with scenarios

fn with_server(scene: fn()) {
  scenarios.run(main, settings: ["ADMIN_NAME=root", "ADMIN_PASSWORD=root password"], scene)
}

fn log_in(name: Str) -> TestClient {
  as_user(name)
    .with_login(anonymous().post("/login", "name={name}&password={name}+password", :form))
}

fn put_branch(
  client: TestClient,
  code: Str,
  currency: Str = "AED",
  zone: Str = "Asia/Dubai",
) -> Reply {
  body = json.object().put("name", "Branch {code}").put("currency", currency).put("time_zone", zone)
  client.put("/branches/{code}", body.finish())
}

test "a branch survives a crash, and keeps its currency" {
  with_server(() => {
    root = log_in("root")
    expect put_branch(root, "deira").status() == 201

    kill()
    start([])
    expect put_branch(root, "deira", zone: "Asia/Muscat").status() == 200
    expect put_branch(root, "deira", "USD").text_at("error") == "currency_is_fixed"
  })
}

test "a branch needs a signed-in caller, a currency and a real time zone" {
  with_server(() => {
    root = log_in("root")
    expect put_branch(anonymous(), "deira").status() == 401
    expect put_branch(root, "deira", "dirham").text_at("field") == "currency"
    expect put_branch(root, "deira", zone: "Asia/Atlantis").text_at("field") == "time_zone"
  })
}
