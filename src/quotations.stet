// A quotation: one release's answers for a customer's own amount, and how long they hold.
import error
import ./answers { Answer, Asked }
import ./calendar
import ./cards
import ./history
import ./money { Coin }
import ./names
import ./prices { Method }
import ./state { Release, State }

pub data Question { asked: Asked, method: Text? = none }

fn Question.keeps(self, method: Method) -> Bool {
  wanted = @method else return true
  names.as_read(wanted) == names.as_read(method.name)
}

// Only this module makes one, so no route can put a quotation together from several reads.
pub type Quotation {
  pub readonly release: Text,
  pub readonly issued_at: Moment,
  pub readonly expires_at: Moment,
  pub readonly withdrawn_at: Moment?,
  pub readonly currency: Text,
  pub readonly smallest_coin: Coin,
  pub readonly asked: Asked,
  pub readonly methods: List<Answer>,
  pub readonly best: Text?,
}

// Returns none if no release is in force at the branch.
pub fn issue(state: State, code: Str, question: Question, now: Moment) -> Quotation? {
  (id, release) = try cards.release_in_force(state, code, now)
  from_release(id, release, question, now)
}

// Returns what the branch would have quoted at a past moment, or none if it had no release then.
pub fn recall(state: State, code: Str, question: Question, at: Moment) -> Quotation? {
  (id, release) = try history.release_at(state, code, at)
  from_release(id, release, question, at)
}

fn from_release(id: Str, release: Release, question: Question, at: Moment) -> Quotation {
  (table, asked) = (release.prices.table, question.asked)
  coin = table.smallest_coin
  if not asked.is_in_whole(coin) {
    fail error.with_field(
      error.bad_request("must be a multiple of the smallest coin, {coin}"),
      "cash",
    )
  }

  kept = table.methods.filter(method => question.keeps(method))
  if kept.is_empty() {
    fail error.new(404, "The release has no such method.", code: "no_method")
  }

  methods = kept.map(method => Answer(asked, method, coin, at))
  best = answers.find_best(asked, methods).map(index => methods[index].name)
  Quotation {
    release: id,
    issued_at: at,
    expires_at: cards.expiry(release, at),
    withdrawn_at: release.withdrawn?.at,
    currency: table.currency,
    smallest_coin: coin,
    asked,
    methods,
    best,
  }
}
