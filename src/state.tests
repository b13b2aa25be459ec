// These tests break each rule in `State.rules` on purpose. The routes never do, so nothing else
// would notice if a rule were weakened or removed.

import ./prices { Band, Method, PriceTable }

const deira = Branch { name: "Deira", currency: "AED", time_zone: "Asia/Dubai" }

fn sample_prices(name: Name) -> SoundTable {
  bank = Method { name: "Bank", max_payment: 100, bands: [Band { from: 10, fee: 1, rate: 15 }] }
  table = PriceTable { name, currency: "AED", smallest_coin: 1, methods: [bank] }
  :sound(passed) = steps.judge(table) else panic("one band has no steps")
  passed
}

fn sample_state() -> State {
  var state = State {}
  state.branches.put("deira", deira)
  state.drafts.put("d", Draft { revision: 1, prices: sample_prices("March") })
  state
}

// Returns the name of the rule that refuses this edit of the sample state, if any does.
fn broken_rule(role: Role, make_edit: fn(edit State)) -> Text? {
  before = sample_state()
  var after = copy before, tx = saved_state.fake_tx("ann", Moment.epoch(), role.rank)
  make_edit(edit after)
  saved_state.run_rules(before, after, edit tx)
  tx.broken_rule.map(rule => "{rule.text()}")
}

test "only a manager changes a branch" {
  expect broken_rule(:manager, state => state.branches.put("satwa", deira)) is none
  expect broken_rule(:pricing, state => state.branches.put("satwa", deira))
    == "only a manager changes a branch"
}

test "a branch keeps its currency" {
  rule = "a branch keeps its currency"
  in_dollars = Branch { ..deira, currency: "USD" }
  expect broken_rule(:manager, state => state.branches.put("deira", in_dollars)) == rule
  expect broken_rule(:manager, state => state.branches.remove("deira")) == rule
}

test "only an admin assigns an agent to a branch" {
  expect broken_rule(:admin, state => state.agent_branches.put("bo", "deira")) is none
  expect broken_rule(:manager, state => state.agent_branches.put("bo", "deira"))
    == "only an admin assigns an agent to a branch"
}

test "an agent never changes a draft" {
  expect broken_rule(:pricing, state => state.drafts.remove("d")) is none
  expect broken_rule(:agent, state => state.drafts.remove("d")) == "an agent never changes a draft"
}

test "an edited draft gets a new revision" {
  edited = Draft { revision: 1, prices: sample_prices("April") }
  expect broken_rule(:pricing, state => state.drafts.put("d", Draft { ..edited, revision: 2 }))
    is none
  expect broken_rule(:pricing, state => state.drafts.put("d", edited))
    == "an edited draft gets a new revision"
}
