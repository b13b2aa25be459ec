// Compares the server with a plain list of releases, which restates the rules on purpose.
import server/scenarios { start, wait }
import ../main { with_server }
import ./requests {
  date, extend, log_in, offer_in, put_branch, schedule, set_coin, wait_past, withdraw,
}
import ./tables { sample_table, with_coin }

with scenarios

type Reach = deira | satwa | both
type Few = Int where 0 <= it <= 2
type Delay = Int where 0 <= it <= 4
type ServerClock = right | fast

type Action =
  | release(Reach, Delay, Few, ServerClock)
  | extend(Few, Few)
  | withdraw(Few)
  | change_coin
  | next_day
  | crash

type Actions = List<Action> where it.size <= 12

// A release as SPEC.md and NOTES.md describe it, with no editions. Its times are days of March.
data Booking {
  id: Text,
  codes: List<Text>,
  starts: Int,
  ends: Int,
  coin: Text,
  is_withdrawn: Bool = false,
}

fn Booking.holds(self, code: Text, day: Int) -> Bool {
  not @is_withdrawn and @codes.has(code) and @starts <= day < @ends
}

fn any_holds(bookings: [Booking], codes: [Text], starts: Int, ends: Int) -> Bool {
  for day in starts..ends {
    if bookings.any(it => codes.any(code => it.holds(code, day))) { return true }
  }

  false
}

// Makes the same changes to the server and to a plain list, and compares every branch's card and
// quote. At the end, it asks for each of those quotes again, as of its own time.
fn check_against_list(actions: [Action]) {
  admin = log_in("root")
  all_codes: List<Text> = ["deira", "satwa"]
  for code in all_codes { expect put_branch(admin, code).status() == 201 }
  var coin = "0.250"
  expect set_coin(admin, "AED", coin).status() == 201
  var draft = admin.post("/drafts", sample_table).text_at("id")

  var bookings = List<Booking>(), today = 1
  var quoted = List<(Text, Text)>()
  for action in actions {
    match action {
      :release(reach, delay, more_days, clock) => {
        codes = all_codes.filter(code => reach is :both or code == reach.name)
        (starts, ends) = (today + delay, today + delay + 1 + more_days)
        is_taken = any_holds(bookings, codes, starts, ends)

        // A fast clock shows the day before the release starts, and is then put right.
        fast_by = if clock is :fast and delay > 0 { 24h * (delay - 1) } else { 0s }
        scenarios.move_clock(fast_by)
        start_time = if delay > 0 { some(date(starts)) } else { none }
        reply = schedule(admin, draft, start_time, date(ends), codes)
        scenarios.move_clock(-fast_by)

        expect reply.status() == if is_taken { 409 } else { 201 }
        if not is_taken {
          bookings.push(Booking { id: reply.text_at("id"), codes, starts, ends, coin })
        }
      }
      :extend(age, more_days) => {
        index = bookings.size - 1 - age
        booking = bookings.get(index) else continue
        ends = booking.ends + more_days
        reply = extend(admin, booking.id, date(ends))
        if booking.is_withdrawn or booking.ends <= today {
          expect reply.text_at("error") == "already_over"
        } else if more_days == 0 {
          expect reply.status() == 400
        } else if any_holds(bookings, booking.codes, booking.ends, ends) {
          expect reply.text_at("error") == "overlap"
        } else if booking.coin != coin {
          expect reply.text_at("error") == "wrong_coin"
        } else {
          expect reply.status() == 200
          bookings[index].ends = ends
        }
      }
      :withdraw(age) => {
        edit booking = bookings.get(bookings.size - 1 - age) else continue
        is_over = booking.is_withdrawn or booking.ends <= today
        expect withdraw(admin, booking.id).status() == if is_over { 409 } else { 200 }
        if not is_over { booking.is_withdrawn = true }
      }
      :change_coin => {
        coin = if coin == "0.250" { "0.500" } else { "0.250" }
        expect set_coin(admin, "AED", coin).status() == 200
        expect schedule(admin, draft, date(30), date(31)).text_at("error") == "wrong_coin"
        draft = admin.post("/drafts", with_coin(sample_table, coin)).text_at("id")
      }
      :next_day => {
        today += 1
        wait_past(date(today))
      }
      :crash => {
        scenarios.power_loss()
        start([])
      }
    }

    // Each quote has an instant of its own, in which no change is being saved.
    wait(1s)
    for code in all_codes {
      card = admin.get("/branches/{code}/card")
      path = "/branches/{code}/quote?pesos=10000"
      quote = admin.get(path)
      quoted.push(("{path}&at={Clock.now()}", offer_in(quote)))
      if bookings.first_where(it => it.holds(code, today)) is some(current) {
        expect card.text_at("release") == current.id and card.text_at("branch.code") == code
        expect card.text_at("expires_at") == date(current.ends)
        expect card.json_at("prices.smallest_coin") == current.coin
        expect quote.text_at("release") == current.id
        expect quote.text_at("expires_at") == card.text_at("expires_at")
        expect quote.json_at("methods.1.quote") == card.json_at("prices.methods.1.examples.2.quote")
      } else {
        expect card.text_at("error") == "no_release" and quote.text_at("error") == "no_release"
      }
    }

    wait(1s)
  }

  for (path, offer) in quoted { expect offer_in(admin.get(path)) == offer }
}

test "the branches' cards agree with a plain list of releases" (actions: Actions) {
  with_server(() => check_against_list(actions))
}

test "a release reaches all of its branches, and a withdrawal clears them all" {
  with_server(() => check_against_list([
    :release(:both, 0, 2, :right),
    :release(:satwa, 1, 0, :right),
    :withdraw(0),
    :crash,
    :release(:satwa, 1, 0, :right),
    :release(:both, 0, 1, :right),
    :release(:both, 2, 0, :right),
    :next_day,
    :next_day,
    :withdraw(1),
  ]))
}

test "an extension fills a gap up to the next release, and holds that time against a new one" {
  with_server(() => check_against_list([
    :release(:both, 0, 0, :right),
    :release(:satwa, 2, 0, :right),
    :extend(1, 2),
    :extend(1, 1),
    :release(:deira, 1, 0, :right),
    :crash,
    :next_day,
    :withdraw(0),
    :extend(0, 1),
    :extend(1, 1),
    :next_day,
    :next_day,
    :extend(1, 1),
  ]))
}
