// Opens the stores in test/ that earlier builds saved.
import server/scenarios
import ../main { with_older_store }
import ./requests { ask, ask_at, coin_line, date, extend, outline, schedule, set_coin, withdraw }

with scenarios

// The last build without coins saved this store, with the fives table in force at Deira until
// 9 March. prices.json is from the card that it served.
const before_coins = embed "../../test/before_coins/"
const prices_before_coins: Str = embed "../../test/before_coins/prices.json"

test "a release from before currencies had coins runs on, and can be withdrawn" {
  with_older_store(before_coins, admin => {
    card = admin.get("/branches/deira/card")
    expect card.json_at("prices") == prices_before_coins.trim()
    expect admin.get("/branches/deira/card.html").contains(coin_line("AED 5"))

    expect admin.get("/currencies").int_at("items.size") == 0
    refusal = schedule(admin, admin.get("/drafts").text_at("items.0.id"), date(9), date(10))
    expect refusal.status() == 409 and refusal.text_at("error") == "no_coin"
    expect withdraw(admin, card.text_at("release")).status() == 200
  })
}

test "a release from before currencies had coins is only extended once its coin is set" {
  with_older_store(before_coins, admin => {
    id = admin.get("/branches/deira/card").text_at("release")
    refusal = extend(admin, id, date(20))
    expect refusal.status() == 409 and refusal.text_at("error") == "no_coin"

    expect set_coin(admin, "AED", "5").status() == 201
    expect extend(admin, id, date(20)).status() == 200
  })
}

// The last build without quotes saved this store. It had the sample table in force at Deira from
// 16:25:05.061 UTC on 8 January 2027, and withdrew it two seconds later.
const before_quotes = embed "../../test/before_quotes/"

test "a release that was withdrawn before there were quotes is found for a past time" {
  with_older_store(before_quotes, admin => {
    for second in ["05.061", "07.063"] {
      reply = ask_at(admin, "2027-01-08T16:25:{second}Z")
      expect reply.text_at("release") == admin.get("/releases").text_at("items.0.id")
      expect reply.text_at("withdrawn_at") == "2027-01-08T16:25:07.064Z"
      expect outline(reply, 1) == "quote 999.750 for 15021.25, change 0.250, at_limit false"
    }

    for second in ["05.060", "07.064"] {
      expect ask_at(admin, "2027-01-08T16:25:{second}Z").text_at("error") == "no_release"
    }
  })
}

// The last build in which ™ counted saved this store, with a pair named "GCash" and "GCash™" in
// force at Deira until 9 March. prices.json is from the card that it served.
const before_name_rule = embed "../../test/before_name_rule/"
const prices_before_name_rule: Str = embed "../../test/before_name_rule/prices.json"

test "a saved release that lists a method twice runs on, but gets no more branches or time" {
  with_older_store(before_name_rule, admin => {
    card = admin.get("/branches/deira/card")
    expect card.json_at("prices") == prices_before_name_rule.trim()
    expect ask(admin, "cash=1000&method=GCash").int_at("methods.size") == 2

    (id, draft) = (card.text_at("release"), admin.get("/drafts").text_at("items.0.id"))
    refusals = [schedule(admin, draft, none, date(9), ["karama"]), extend(admin, id, date(20))]
    for refusal in refusals {
      expect refusal.status() == 400 and refusal.contains("a method twice")
    }

    expect admin.get("/branches/deira/card").text_at("expires_at") == date(9)
    expect withdraw(admin, id).status() == 200
  })
}
