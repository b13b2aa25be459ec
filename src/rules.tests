// These tests break each rule on purpose, in the order of rules.stet. The routes never do, so
// nothing else would notice if a rule were weakened or removed.

import ./model { hour }
import ./prices { Method, Promotion }
import ./samples { bank, deira, release_of, signed_at, sound_table, state_with_deira }

// Every change is made at hour 0.
const signature = signed_at(0)

fn other_prices() -> SoundTable { sound_table([Method { ..bank, name: "Wallet" }]) }

// Unlike `calendar.publish`, this checks nothing.
fn add_release(
  edit state: State,
  id: Str,
  starts: Int,
  ends: Int,
  prices: SoundTable = sound_table(),
) {
  state.editions.put(("deira", hour(ends)), Edition { release: id, starts: hour(starts) })
  state.releases.put(id, release_of(starts, ends, prices))
}

fn sample_state() -> State {
  var state = state_with_deira()
  state.coins.put("AED", 1)
  state.drafts.put("d", Draft { revision: 1, prices: sound_table() })
  add_release(edit state, "r", 10, 20)
  state
}

// Withdraws the sample state's release.
fn withdraw(edit state: State) {
  _ = state.releases.update("r", it => { it.withdrawn = signature })
  state.editions.remove(("deira", hour(20)))
}

// Puts off the end of the sample state's release.
fn extend(edit state: State, ends: Int = 30) {
  release = state.releases.get("r") else panic("the sample state has it")
  state.editions.remove(("deira", release.ends))
  state.editions.put(("deira", hour(ends)), Edition { release: "r", starts: release.starts })
  state.earlier_ends.put(("r", release.ends), signature.at)
  state.releases.put("r", Release { ..release, ends: hour(ends), extended: signature })
}

// Returns the name of the rule that refuses this edit of the sample state, if any does.
fn broken_rule(role: Role, make_edit: fn(edit State)) -> Text? {
  broken_rule_from(sample_state(), role, make_edit)
}

fn broken_rule_from(before: State, role: Role, make_edit: fn(edit State)) -> Text? {
  var after = copy before, tx = saved_state.fake_tx("ann", Moment.epoch(), role.rank)
  make_edit(edit after)
  saved_state.run_rules(before, after, edit tx)
  tx.broken_rule.map(rule => "{rule.text()}")
}

test "an agent never changes a draft" {
  expect broken_rule(:pricing, state => state.drafts.remove("d")) is none
  expect broken_rule(:agent, state => state.drafts.remove("d")) == "an agent never changes a draft"
}

test "only a manager changes a branch" {
  expect broken_rule(:manager, state => state.branches.put("satwa", deira)) is none
  expect broken_rule(:pricing, state => state.branches.put("satwa", deira))
    == "only a manager changes a branch"
}

test "only a manager sets a coin" {
  rule = "only a manager sets a coin"
  currency = each("AED", "KWD")
  expect broken_rule(:manager, state => state.coins.put(currency, 0.5)) is none
  expect broken_rule(:pricing, state => state.coins.put(currency, 0.5)) == rule
  expect broken_rule(:pricing, state => state.coins.remove("AED")) == rule
}

test "only a manager publishes, extends or withdraws" {
  expect broken_rule(:manager, state => add_release(edit state, "s", 20, 30)) is none
  expect broken_rule(:manager, state => extend(edit state)) is none

  rule = "only a manager publishes, extends or withdraws"
  expect broken_rule(:pricing, state => add_release(edit state, "s", 20, 30)) == rule
  expect broken_rule(:pricing, state => extend(edit state)) == rule
}

test "only an admin assigns an agent to a branch" {
  expect broken_rule(:admin, state => state.agent_branches.put("bo", "deira")) is none
  expect broken_rule(:manager, state => state.agent_branches.put("bo", "deira"))
    == "only an admin assigns an agent to a branch"
}

test "a branch keeps its currency" {
  rule = "a branch keeps its currency"
  in_dollars = Branch { ..deira, currency: "USD" }
  expect broken_rule(:manager, state => state.branches.put("deira", in_dollars)) == rule
  expect broken_rule(:manager, state => state.branches.remove("deira")) == rule
}

test "setting a coin changes no release" {
  expect broken_rule(:manager, state => {
    state.coins.put("AED", 0.5)
    withdraw(edit state)
  }) == "setting a coin changes no release"
}

test "a draft is saved with its currency's coin, if there is one" {
  draft = Draft { revision: 2, prices: sound_table() }
  id = each("d", "new")
  var before = sample_state()
  expect broken_rule_from(before, :pricing, state => state.drafts.put(id, draft)) is none

  before.coins.put("AED", each(0.25, 5))
  expect broken_rule_from(before, :pricing, state => state.drafts.put(id, draft))
    == "a draft is saved with its currency's coin, if there is one"
  expect broken_rule_from(before, :pricing, state => state.drafts.remove("d")) is none

  before.coins.remove("AED")
  expect broken_rule_from(before, :pricing, state => state.drafts.put(id, draft)) is none
}

test "a release is scheduled or extended with its currency's coin" {
  rule = "a release is scheduled or extended with its currency's coin"
  var before = sample_state()
  before.coins.put("USD", 1)
  before.coins.remove("AED")
  if each(false, true) { before.coins.put("AED", each(0.25, 5)) }

  expect broken_rule_from(before, :manager, state => add_release(edit state, "s", 20, 30)) == rule
  expect broken_rule_from(before, :manager, state => extend(edit state)) == rule
  expect broken_rule_from(before, :manager, state => withdraw(edit state)) is none
}

test "an edited draft gets a new revision" {
  edited = Draft { revision: 1, prices: other_prices() }
  expect broken_rule(:pricing, state => state.drafts.put("d", Draft { ..edited, revision: 2 }))
    is none
  expect broken_rule(:pricing, state => state.drafts.put("d", edited))
    == "an edited draft gets a new revision"
}

test "the drafts never grow past their limit" {
  draft = Draft { revision: 1, prices: sound_table() }
  count = each(999, 1_000, 1_002)
  var before = sample_state()
  for n in 1..count { before.drafts.put("d{n}", draft) }

  expect broken_rule_from(before, :pricing, state => state.drafts.remove("d")) is none
  expect broken_rule_from(before, :pricing, state => state.drafts.put("e", draft))
    == if count < 1_000 { none } else { some("the drafts never grow past their limit") }
}

test "no new or extended table has two methods that read alike" {
  rule = "no new or extended table has two methods that read alike"
  prices = sound_table([bank, Method { ..bank, name: "B ank" }])
  twice = Draft { revision: 1, prices }
  expect broken_rule(:pricing, state => state.drafts.put("e", twice)) == rule

  // One that was saved before this rule can't be released.
  var before = sample_state()
  before.drafts.put("d", twice)
  expect broken_rule_from(before, :manager, state => add_release(edit state, "s", 20, 30, prices))
    == rule

  // If it was released already, it can't be extended, but can still be withdrawn.
  _ = before.releases.update("r", it => { it.prices = prices })
  expect broken_rule_from(before, :manager, state => extend(edit state)) == rule
  expect broken_rule_from(before, :manager, state => withdraw(edit state)) is none
}

test "every new time can be written in RFC 3339" {
  rule = "every new time can be written in RFC 3339"
  too_late = 80_000_000
  expect broken_rule(:manager, state => add_release(edit state, "s", 20, too_late)) == rule
  expect broken_rule(:manager, state => extend(edit state, too_late)) == rule

  promotions: List<Promotion> = [Promotion { name: "Long", ends: hour(too_late) }]
  prices = sound_table([Method { ..bank, promotions }])
  expect broken_rule(:pricing, state => state.drafts.put("e", Draft { revision: 1, prices }))
    == rule

  // One that was saved before this rule can't be released.
  var before = sample_state()
  before.drafts.put("d", Draft { revision: 1, prices })
  expect broken_rule_from(before, :manager, state => add_release(edit state, "s", 20, 30, prices))
    == rule

  // If it was released already, it can't be extended, but can still be withdrawn.
  _ = before.releases.update("r", it => { it.prices = prices })
  expect broken_rule_from(before, :manager, state => extend(edit state)) == rule
  expect broken_rule_from(before, :manager, state => withdraw(edit state)) is none
}

test "a release has the prices of the revision that it names" {
  expect broken_rule(:manager, state => add_release(edit state, "s", 20, 30, other_prices()))
    == "a release has the prices of the revision that it names"
}

test "a release doesn't start before it's scheduled" {
  expect broken_rule(:manager, state => add_release(edit state, "s", 0, 5)) is none
  expect broken_rule(:manager, state => add_release(edit state, "s", -1, 5))
    == "a release doesn't start before it's scheduled"
}

test "a withdrawal is dated when it's made" {
  misdated = Signature { ..signature, at: hour(0) + each(-1us, 1us) }
  expect broken_rule(:manager, state => {
    withdraw(edit state)
    _ = state.releases.update("r", it => { it.withdrawn = misdated })
  }) == "a withdrawal is dated when it's made"
}

test "a release only changes by being extended or withdrawn" {
  rule = "a release only changes by being extended or withdrawn"
  other = other_prices()
  expect broken_rule(:manager, state => withdraw(edit state)) is none
  expect broken_rule(:manager, state => {
    _ = state.releases.update("r", it => { it.prices = other })
  }) == rule

  expect broken_rule(:manager, state => state.releases.remove("r")) == rule

  // An extension only moves the end, and only later.
  expect broken_rule(:manager, state => extend(edit state, 19)) == rule
  expect broken_rule(:manager, state => {
    extend(edit state)
    _ = state.releases.update("r", it => { it.prices = other })
  }) == rule

  // A withdrawal is final.
  var withdrawn = sample_state()
  withdraw(edit withdrawn)
  expect broken_rule_from(withdrawn, :manager, state => add_release(edit state, "r", 10, 20))
    == rule
}

test "a release that's over isn't extended" {
  var before = sample_state()
  if each(false, true) {
    withdraw(edit before)
  } else {
    before.editions.remove(("deira", hour(20)))
    add_release(edit before, "r", -5, 0)  // The change is made at hour 0.
  }

  expect broken_rule_from(before, :manager, state => extend(edit state))
    == "a release that's over isn't extended"
}

test "an extension is dated when it's made" {
  misdated = Signature { ..signature, at: hour(0) + each(-1us, 1us) }
  extended = each(none, some(misdated))
  expect broken_rule(:manager, state => {
    extend(edit state)
    _ = state.releases.update("r", it => { it.extended = extended })
  }) == "an extension is dated when it's made"
}

test "an extension records the end that it replaces" {
  rule = "an extension records the end that it replaces"
  is_misdated = each(false, true)
  expect broken_rule(:manager, state => {
    extend(edit state)
    state.earlier_ends.remove(("r", hour(20)))
    if is_misdated { state.earlier_ends.put(("r", hour(20)), hour(1)) }
  }) == rule
}

test "only an extension records an earlier end, and that's final" {
  rule = "only an extension records an earlier end, and that's final"
  made_up = ("r", hour(each(15, 30)))
  real = ("r", hour(20))
  var before = sample_state()
  extend(edit before)
  expect broken_rule_from(before, :manager, state => state.earlier_ends.put(made_up, hour(0)))
    == rule
  expect broken_rule_from(before, :manager, state => state.earlier_ends.put(real, hour(1))) == rule
  expect broken_rule_from(before, :manager, state => state.earlier_ends.remove(real)) == rule
}

test "an edition matches its release, and overlaps no other" {
  rule = "an edition matches its release, and overlaps no other"
  (starts, ends) = each((5, 11), (19, 25), (12, 18), (5, 25))
  expect broken_rule(:manager, state => add_release(edit state, "s", starts, ends)) == rule

  // An extension can't leave a branch with the old end too.
  expect broken_rule(:manager, state => {
    extend(edit state)
    state.editions.put(("deira", hour(20)), Edition { release: "r", starts: hour(10) })
  }) == rule

  too_late = Edition { release: "r", starts: hour(30) }
  expect broken_rule(:manager, state => state.editions.put(("deira", hour(40)), too_late)) == rule
}

test "an edition needs a branch that takes its release's currency" {
  var before = State {}
  before.coins.put("AED", 1)
  before.drafts.put("d", Draft { revision: 1, prices: sound_table() })
  if each(false, true) {
    before.branches.put("deira", Branch { ..deira, currency: "USD" })
  }

  expect broken_rule_from(before, :manager, state => add_release(edit state, "r", 10, 20))
    == "an edition matches its release, and overlaps no other"
}

test "an edition is at a branch that its release lists" {
  expect broken_rule(:manager, state => {
    state.branches.put("satwa", deira)
    state.editions.put(("satwa", hour(20)), Edition { release: "r", starts: hour(10) })
  }) == "an edition is at a branch that its release lists"
}

test "a new release or end reaches every branch that it lists" {
  expect broken_rule(:manager, state => {
    state.branches.put("satwa", deira)
    add_release(edit state, "s", 20, 30)
    _ = state.releases.update("s", it => { it.branches.push("satwa") })
  }) == "a new release or end reaches every branch that it lists"

  expect broken_rule(:manager, state => {
    extend(edit state)
    state.editions.remove(("deira", hour(30)))
  }) == "a new release or end reaches every branch that it lists"
}

test "a withdrawal leaves no edition behind" {
  expect broken_rule(:manager, state => {
    _ = state.releases.update("r", it => { it.withdrawn = signature })
  }) == "a withdrawal leaves no edition behind"
}

test "an edition stays unless its release is extended or withdrawn" {
  // The change is made at hour 0, so the second of these has ended.
  (starts, ends) = each((20, 30), (-9, -5))
  var before = sample_state()
  add_release(edit before, "s", starts, ends)
  expect broken_rule_from(before, :manager, state => state.editions.remove(("deira", hour(ends))))
    == "an edition stays unless its release is extended or withdrawn"
}
