// Adding and removing staff, their passwords and their sessions.
import tasks
import server/scenarios { anonymous }
import ../main { with_server }
import ./office { Office, open_office }
import ./requests { add_user, log_in, put_branch }

with scenarios

test "branches and users are kept by the roles that they belong to" {
  with_server(() => {
    Office { admin, manager, pricer, agent } = open_office()
    expect put_branch(manager, "karama").status() == 201
    expect put_branch(pricer, "barsha").status() == 403
    expect agent.get("/branches").status() == 403
    expect add_user(manager, "eve", :manager).status() == 403
    expect manager.get("/users").status() == 403
    expect admin.get("/users").int_at("items.size") == 4

    first = pricer.get("/branches?limit=2")
    expect first.text_at("items.1.code") == "karama"
    expect pricer.get("/branches?from={first.text_at("next")}").text_at("items.0.code") == "satwa"
  })
}

test "an agent needs a real branch, and nobody else has one" {
  with_server(() => {
    admin = open_office().admin
    expect add_user(admin, "bo", :agent).status() == 400
    expect add_user(admin, "bo", :agent, "nowhere").text_at("field") == "branch"
    expect add_user(admin, "bo", :pricing, "deira").status() == 400
    expect add_user(admin, "bo", :agent, "satwa").text_at("branch") == "satwa"
  })
}

test "a removed user is locked out, and an admin can't remove themselves" {
  with_server(() => {
    admin = log_in("root")
    admin_id = admin.get("/users").text_at("items.0.id")
    id = add_user(admin, "mara", :manager).text_at("id")
    mara = log_in("mara")
    expect admin.delete("/users/{id}").status() == 204
    expect mara.get("/branches").status() == 401
    expect admin.delete("/users/{id}").status() == 404
    expect admin.delete("/users/{admin_id}").status() == 403
  })
}

test "an admin who has left can be removed" {
  with_server(() => {
    root = log_in("root")
    id = add_user(root, "lea", :admin).text_at("id")
    lea = log_in("lea")
    expect root.delete("/users/{id}").status() == 204
    expect put_branch(lea, "deira").status() == 401
  })
}

test "any account can be closed, and its owner is then locked out" {
  with_server(() => {
    office = open_office()
    expect add_user(office.admin, "lea", :admin).status() == 201
    expect add_user(office.admin, "noel", :admin).status() == 201
    noel = log_in("noel")

    // There's someone in each role, and the admin whom the server started with.
    users = noel.get("/users")
    i = each(0..users.int_at("items.size"))
    name = users.text_at("items.{i}.name")
    leaver = log_in(name)
    remover = if name == "noel" { office.admin } else { noel }
    expect remover.delete("/users/{users.text_at("items.{i}.id")}").status() == 204

    expect leaver.get("/branches/deira/card").status() == 401
    expect anonymous().post("/login", "name={name}&password={name}+password", :form).status() == 401
  })
}

test "of two admins who remove each other at once, one is left" {
  with_server(() => {
    root = log_in("root")
    root_id = root.get("/users").text_at("items.0.id")
    lea_id = add_user(root, "lea", :admin).text_at("id")
    tries = [(root, lea_id), (log_in("lea"), root_id)]
    statuses = simulate(
      only: [],
      () => tasks.map_index(2, i => tries[i].0.delete("/users/{tries[i].1}").status()),
    )
    expect statuses.sorted() == [204, 401]
    expect tries.count(((admin, _)) => admin.get("/users").status() == 200) == 1
  })
}

test "a user replaces the password that they were given" {
  with_server(() => {
    agent = open_office().agent
    change = `{"password":"ana password","new_password":"only ana knows"}`
    expect agent.post("/password", change).status() == 200
    expect anonymous().post("/login", `{"name":"ana","password":"ana password"}`).status() == 401
    login = anonymous().post("/login", `{"name":"ana","password":"only ana knows"}`)
    expect login.text_at("role") == "agent" and login.text_at("branch") == "deira"
  })
}

test "logging out ends only that session, and the health check needs none" {
  with_server(() => {
    (first, second) = (open_office().agent, log_in("ana"))
    expect first.post("/logout", "").status() == 204
    expect first.get("/branches/deira/card").status() == 401
    expect second.get("/branches/deira/card").status() == 404
    expect anonymous().get("/healthz").status() == 200
  })
}
