// A withdrawal's request, and its retries. plain_list.tests covers what it does to the branches.
import json
import server/scenarios
import ../main { with_server }
import ./office { office_with, open_office }
import ./requests { date, schedule, withdraw }
import ./tables { pair, sample_table }

with scenarios

test "a withdrawal that says nothing is made, however that's written" {
  with_server(() => {
    manager = office_with(sample_table).manager
    id = manager.get("/releases").text_at("items.0.id")
    path = "/releases/{id}/withdraw{each("", "?")}"
    expect manager.post(path, each("", `{}`, " \{ }\n"), each(:json, :form, :text)).status() == 200
  })
}

test "a withdrawal that names a branch or a time is refused, and not made whole and at once" {
  with_server(() => {
    office = open_office()
    (manager, draft) = (office.manager, office.draft(sample_table))
    id = schedule(manager, draft, none, date(9), ["deira", "satwa"]).text_at("id")
    path = "/releases/{id}/withdraw"
    for body in [`{"branches": ["deira"], "at": "2029-01-01T00:00:00Z"}`, `[]`, `{`] {
      expect manager.post(path, body).status() == 400
    }

    expect manager.post("{path}?branches=deira", "").status() == 400
    expect office.expiry() == "9 Mar 2027 04:00 (UTC+04:00)"
    expect not manager.get("/releases/{id}").contains("withdrawn")

    expect manager.post(path, `{}`).status() == 200
    expect office.expiry() == "no_release"
    next = schedule(manager, draft, none, date(9)).text_at("id")
    expect withdraw(manager, next).status() == 200
  })
}

type Carrier = query | query_name | json_field | form_field | json_value | plain_text
type Word = Text where it.size <= 40

test "a withdrawal that says anything more gets 400, and changes nothing" (
  sent: [(Carrier, Word, Word)],
) {
  with_server(() => {
    manager = office_with(sample_table).manager
    id = manager.get("/releases").text_at("items.0.id")
    (path, before) = ("/releases/{id}/withdraw", manager.get("/releases/{id}").body)
    for (carrier, name, value) in sent {
      pair = "{name.percent_encode()}={value.percent_encode()}"
      reply = match carrier {
        :query => manager.post("{path}?{pair}", `{}`)
        :query_name => manager.post("{path}?n{name.percent_encode()}", "")
        :json_field => manager.post(path, json.object().put(name, value).finish())
        :form_field => manager.post(path, pair, :form)
        :json_value => manager.post(path, json.quote(value))
        :plain_text => manager.post(path, "\{}{name}.", :text)
      }

      expect reply.status() == 400
    }

    for body in [`null`, `{"at":null}`, `{}{}`, " "] {
      expect manager.post(path, body).status() == 400
    }

    expect manager.get("/releases/{id}").body == before
    expect manager.get("/branches/deira/card").text_at("release") == id
  })
}

test "a withdrawal whose body is over 64 KiB gets 413, and changes nothing" {
  with_server(() => {
    manager = office_with(sample_table).manager
    id = manager.get("/releases").text_at("items.0.id")
    refusal = manager.post("/releases/{id}/withdraw", "\{{" ".repeat(70_000)}}")
    expect refusal.status() == 413 and refusal.text_at("error") == "too_large"
    expect manager.get("/branches/deira/card").text_at("release") == id
  })
}

test "a withdrawal that's sent again gets the same reply with its key, and 409 without" {
  with_server(() => {
    manager = office_with(sample_table).manager
    id = manager.get("/releases").text_at("items.0.id")
    keyed = manager.with_header("idempotency-key", "wrong-rate")
    (first, again) = (withdraw(keyed, id), withdraw(keyed, id))
    expect first.status() == 200 and again.status() == 200 and again.body == first.body

    refusal = withdraw(manager, id)
    expect refusal.status() == 409 and refusal.text_at("error") == "already_over"
  })
}
