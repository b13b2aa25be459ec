// A quotation: one release's answers for a customer's own amount, and how long they hold.
import error
import ./answers { Answer, Asked }
import ./calendar
import ./cards
import ./history
import ./method_names
import ./money { Coin }
import ./prices { Method }
import ./state { Release, State }

pub data Question { asked: Asked, method: Text? = none }

fn Question.keeps(self, method: Method) -> Bool {
  wanted = @method else return true
  method_names.as_read(wanted) == method_names.as_read(method.name)
}

// Only this module makes one, so no route can put a quotation together from several reads.
pub type Quotation {
  pub readonly release: Text,
  pub readonly issued_at: Moment,
  pub readonly expires_at: Moment,
  pub readonly withdrawn_at: Moment?,
  pub readonly currency: Text,
  pub readonly smallest_coin: Coin,
  pub readonly asked: Asked,
  pub readonly methods: List<Answer>,
  pub readonly best: Text?,        // among `methods`
  pub readonly is_narrowed: Bool,  // A method was asked for, so others may be left out.
}

// The promise to customers: all of the quotation is this release's, and it expires with the card.
spec fn Quotation.is_from(self, release: Release, question: Question) -> Bool {
  table = release.prices.table
  kept = table.methods.filter(method => question.keeps(method))
  @expires_at == cards.expiry(release, @issued_at)
    and @withdrawn_at == release.withdrawn?.at
    and @currency == table.currency
    and @smallest_coin == table.smallest_coin
    and @asked == question.asked
    and @is_narrowed == (question.method is not none)
    and @methods.size == kept.size
    and (every i, answer in @methods {
      answer.is_right(@asked, kept[i], table.smallest_coin, @issued_at)
    })
    and if @best is some(name) {
      any i, answer in @methods { answer.name == name and answers.is_best(i, @asked, @methods) }
    } else {
      answers.is_best(none, @asked, @methods)
    }
}

// Returns none if no release is in force at the branch.
pub fn issue(state: State, code: Str, question: Question, now: Moment) -> Quotation? {
  claim if succeeds and result is some(quotation) {
    quotation.issued_at == now
      and state.releases.row(quotation.release) is some(named)
      and quotation.is_from(named, question)
  }

  // There's a quotation just when there's a card, from the same release and with the same expiry.
  claim if succeeds {
    result?.release == cards.issue(state, code, now)?.release
      and result?.expires_at == cards.issue(state, code, now)?.expires_at
  }

  (id, release) = try cards.release_in_force(state, code, now)
  from_release(id, release, question, now)
}

// Returns what the branch would have quoted at a past moment, or none if it had no release then.
pub fn recall(state: State, code: Str, question: Question, at: Moment) -> Quotation? {
  claim if succeeds { result?.release == history.release_at(state, code, at)?.0 }
  claim if succeeds and result is some(quotation) {
    quotation.issued_at == at
      and state.releases.row(quotation.release) is some(named)
      and quotation.is_from(
        Release { ..named, ends: history.end_at(state, quotation.release, at) },
        question,
      )
  }

  (id, release) = try history.release_at(state, code, at)
  from_release(id, Release { ..release, ends: history.end_at(state, id, at) }, question, at)
}

fn from_release(id: Str, release: Release, question: Question, at: Moment) -> Quotation {
  claim succeeds
    == (question.asked.is_in_whole(release.prices.table.smallest_coin)
      and any method in release.prices.table.methods { question.keeps(method) })
  claim if succeeds {
    result.release == id and result.issued_at == at and result.is_from(release, question)
  }

  (table, asked) = (release.prices.table, question.asked)
  coin = table.smallest_coin
  if not asked.is_in_whole(coin) {
    fail error.with_field(
      error.bad_request("must be a multiple of the smallest coin, {coin}"),
      "cash",
    )
  }

  kept = table.methods.filter(method => question.keeps(method))
  if kept.is_empty() {
    fail error.new(404, "The release has no such method.", code: "no_method")
  }

  methods = kept.map(method => Answer(asked, method, coin, at))
  best = answers.find_best(asked, methods).map(index => methods[index].name)
  Quotation {
    release: id,
    issued_at: at,
    expires_at: cards.expiry(release, at),
    withdrawn_at: release.withdrawn?.at,
    currency: table.currency,
    smallest_coin: coin,
    asked,
    methods,
    best,
    is_narrowed: question.method is not none,
  }
}
