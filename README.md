# Remittance Fees Without Traps

This is an HTTP service for a company that sends money to the Philippines. Fees and exchange rates
change from one band of payments to the next, so it's easy to write a price table in which a
customer pays a little more and less arrives. That's called a *backward step*. The service refuses
any table that has one, and publishes the others to the company's branches.

- A **draft** is a price table that pricing staff are working on. Customers never see it.
- A **release** is a copy of a draft that a manager has scheduled for some branches, from a start
  until an end. The manager can later put off that end, or withdraw the release.
- A **card** is what a branch's agents fetch to show its prices now. It has worked examples, such as
  what to hand over to deliver ₱5,000, and the time at which it expires.
- A **quote** prices one customer's own amount by each payout method, such as cash pickup.
- A **slip** is a quote as a page to print for that customer.

## Running it

Build and start the server:

    stet build
    ADMIN_NAME=root ADMIN_PASSWORD='a long password' tmp/main

That adds the first admin, listens on `HOST`:`PORT` (127.0.0.1:8080), and keeps its data in `DATA`
(data/). The rest of this example goes in another shell in the same folder, and needs curl and
Python. First sign in. `api` calls the server, and `pick` prints one part of a reply.

    api() { curl -s -w '\n' -H "Authorization: Bearer $TOKEN" "127.0.0.1:8080$@"; }
    pick() { python3 -c "import json, sys; print(json.load(sys.stdin)$1)"; }
    TOKEN=$(curl -s 127.0.0.1:8080/login --json '{"name": "root", "password": "a long password"}' | pick "['token']")

Add a branch, and set the smallest coin of its currency. Each reply shows what was saved.

    api /branches/deira -X PUT --json '{"name": "Deira", "currency": "AED", "time_zone": "Asia/Dubai"}'
    # {"code":"deira","name":"Deira","currency":"AED","time_zone":"Asia/Dubai"}
    api /currencies/AED -X PUT --json '{"smallest_coin": 0.25}'
    # {"code":"AED","smallest_coin":0.250}

Save [sample-table.json](sample-table.json) as a draft, and release it to that branch at once:

    DRAFT=$(api /drafts --json @sample-table.json | pick "['id']")
    api /releases --json '{"draft": "'$DRAFT'", "revision": 1, "branches": ["deira"], "ends": "2030-01-01T00:00:00Z"}' | pick "['name']"
    # Dubai standard

The branch now has a card. Its first example says that delivering ₱1,000 by cash pickup takes a
payment of AED 81, and that ₱1,003 then arrives:

    api /branches/deira/card | pick "['prices']['methods'][0]['examples'][0]"
    # {'pesos': 1000.0, 'quote': {'payment': 81.0, 'fee': 15.0, 'rate': 15.2, 'bonus': 0.0, 'delivers': 1003.0}}

A customer with AED 500 can deliver ₱7,472 that way, with the help of a promotion. Leave off `pick`
to see the other method too, or ask for `card.html` or `quote.html` to get a page to print.

    api '/branches/deira/quote?cash=500' | pick "['methods'][0]['quote']"
    # {'payment': 500.0, 'fee': 15.0, 'rate': 15.2, 'bonus': 100.0, 'delivers': 7472.0, 'promotion': 'Pasalubong'}

Finally, raise one fee. The table is refused with 422, and the reply's `steps` show why: AED 999.75
would deliver ₱15,068, and AED 1,000 only ₱15,017.

    REFUSAL=$(sed 's/"fee": 20/"fee": 25/' sample-table.json | api /drafts --json @-)
    echo "$REFUSAL" | pick "['steps'][0]['smaller']['delivers']"
    # 15068.0
    echo "$REFUSAL" | pick "['steps'][0]['larger']['delivers']"
    # 15017.0

## A price table

A table has payout methods, and each method has bands and promotions. A field is required unless
it has a default here, and a field that isn't listed is refused.

| In | Field | What it is, and its limits | Default |
|-|-|-|-|
| The table | `name` | A name | |
| | `currency` | The sender's currency, as three capital letters | |
| | `smallest_coin` | That currency's smallest coin, from 0.001 to 1,000,000 | |
| | `example_pesos` | 1 to 30 amounts for the card's examples, each at least ₱0.01 | 1,000, 5,000, 10,000, 20,000 and 50,000 |
| | `methods` | 1 to 20 methods, no two of whose [names read alike](#method-names) | |
| A method | `name` | A name | |
| | `payout_step` | What arrives is a multiple of this, which is at least ₱0.01 | 0.01 |
| | `max_payment` | The largest payment, which can't be below any band's `from` | |
| | `bands` | 1 to 50 bands, in rising order of `from` | |
| | `promotions` | Up to 20 promotions | None |
| A band | `from` | Its first payment, which has to be more than the band charges on it | |
| | `fee` | Its fixed fee | |
| | `fee_percent` | A percentage of the payment that's added to the fee | 0 |
| | `rate` | The pesos for one unit of the currency, above 0 | |
| A promotion | `name` | A name | |
| | `from`, `up_to` | The first and last payments that get it. `up_to` can't be below `from` | No limit |
| | `starts`, `ends` | It runs from `starts` until just before `ends`, which has to be later | No limit |
| | `fee_off` | The most that it takes off the fee | 0 |
| | `extra_rate` | What it adds to the rate | 0 |
| | `bonus` | The pesos that it adds | 0 |

A name has 1 to 200 bytes, and can't be blank. Amounts go from 0 to a billion, and rates up to
10,000. The sender's money and percentages have up to three decimal places, pesos two and rates six.
A number that needs more is refused, and never rounded.

### How a payment is priced

A payment is all that the sender hands over. It's a multiple of the table's `smallest_coin`, as
every fee and payment limit has to be. Each method takes payments from its first band's `from`
through its `max_payment`, and a band runs up to the next one.

    fee     = the band's fee + fee_percent of the payment, rounded down to a coin
    arrives = (payment - fee) × rate + bonus, rounded down to the method's payout_step

Promotions don't add up. If several apply, the sender gets the one that delivers the most.

A manager sets each currency's smallest coin, and a table has to state that one. With any other, it
gets 409 `wrong_coin` when it's saved, revised or released. While a currency has no coin, its drafts
may state any, but a release gets 409 `no_coin`.

For each of the table's `example_pesos`, a card gives the smallest payment that delivers at least
that much, and exactly what arrives. An amount that no payment delivers is listed as `out_of_reach`.
The card expires when its release ends or one of the table's promotions starts or ends, whichever
comes first.

## Routes

Each role may also do what those above it in this table may.

| Role | Route | |
|-|-|-|
| anyone | `POST /login` | `name`, `password`. Returns a bearer `token` |
| | `GET /healthz` | |
| `agent` | `GET /branches/:code/card` | An agent may only fetch their own branch's |
| | `GET /branches/:code/card.html` | The same, as a page to print |
| | `GET /branches/:code/quote` | `cash` or `pesos`, and perhaps `method`. For whoever may fetch the card |
| | `GET /branches/:code/quote.html` | The same, as a slip to print. It never takes `at` |
| | `POST /password` | `password`, `new_password` |
| | `POST /logout` | |
| `pricing` | `POST /drafts` | A table. A 422 lists its backward `steps`, and saves nothing |
| | `PUT /drafts/:id?revision=N` | The same. N is the revision that you last saw |
| | `GET /drafts/:id/preview?at=TIME` | Its examples now, or at that time |
| | `GET /drafts`, `GET /drafts/:id`, `DELETE /drafts/:id` | |
| | `GET /branches/:code/quote?at=TIME` | The quote at a past time |
| | `GET /currencies` | Each `code` and its `smallest_coin`, in order of code |
| | `GET /branches`, `GET /releases`, `GET /releases/:id` | |
| `manager` | `PUT /branches/:code` | `name`, `currency`, `time_zone` |
| | `PUT /currencies/:code` | `smallest_coin` |
| | `POST /releases` | `draft`, `revision`, `branches`, `ends`, and `starts` unless it's now |
| | `POST /releases/:id/extend` | `ends`. Puts off its end |
| | `POST /releases/:id/withdraw` | Cancels it, or stops it at once, at all of its branches |
| `admin` | `POST /users` | `name`, `password`, `role`, and an agent's `branch` |
| | `GET /users`, `DELETE /users/:id` | An admin may remove anyone but themselves |

Times are in RFC 3339, and have to fall in the years 0 to 9999 in UTC. A list returns `items` and
`next`, and takes `?from=NEXT&limit=N`, where N is 1 to 200. An error has an `error` code, a
`message`, and often the `field` at fault. A write can be retried safely with an `Idempotency-Key`
header.

### Quotes

`GET /branches/:code/quote` takes exactly one of these:
- `pesos`: each method quotes the smallest payment that delivers at least that much.
- `cash`, which is the most that the customer will hand over, in multiples of the release's coin.
  Each method quotes the smallest payment that delivers the most that this can.

The reply has the card's `branch`, `release`, `issued_at`, `expires_at` and `expires_local`, the
amount that was asked, and the `methods` in the table's order. Each has its `name`, and one of:

| Fields | When |
|-|-|
| `quote` | Pesos were asked for, and a payment delivers them |
| `quote`, `change`, `at_limit` | Cash delivers something. `at_limit` says that it's above `max_payment` |
| `reason`: `out_of_reach`, `nearest` | No payment delivers the pesos. `nearest` is the smallest that delivers the method's most |
| `reason`: `too_little`, `nearest` | The cash delivers nothing. `nearest` is the smallest payment that delivers anything |

A method that never delivers anything has no `nearest`. `best` names a method with a `quote`, if
there is one. For cash the most pesos wins and then the smaller payment, for pesos the smallest
payment and then the more pesos, and a tie goes to the first. `method=NAME` keeps only the methods
whose names read like that, and gets 404 `no_method` if none does. `best` is then only the best
of those, so a slip that's asked for with `method` has no "Best for you" line.

### Putting off a release's end

`POST /releases/:id/extend` makes `ends` the release's end at all of its branches, and changes none
of its prices or its promotions' times. The release is then shown with `extended`, which says who
last did that and when. A refusal changes nothing:

| Reply | When |
|-|-|
| 400, with the `field` `ends` | It's missing, out of range, or no later than the present end |
| 409 `already_over` | The release has been withdrawn, or has ended. Schedule a new one instead |
| 409 `overlap` | A branch has another release before the new end. The `field` is its place in the release's `branches` |
| 409 `wrong_coin` or `no_coin`, or 400 | A new release of its table would get that today, as for a method that's listed twice. It runs on until its end, and can still be withdrawn |

### Withdrawing a release

A withdrawal always covers the whole release, and takes effect at once. So one that has a query
parameter, or any body but an empty one or `{}`, gets 400. A body over 64 KiB gets 413 instead. If
the release has already ended or been withdrawn, the reply is 409 `already_over`. None of those
refusals changes anything.

## Fine points

### Method names

Each method is checked for backward steps by itself, so a table gets 400 if two of its names read
alike. A quote's `method` goes by the same rule:
- Letters, accents, numbers, currency signs and "+" count.
- Spaces, punctuation, other symbols and unseen characters don't. Nor do ™, ℠, ℹ️, the apostrophe ʼ
  (U+02BC) and the Arabic tatweel (U+0640).
- Case and forms such as full-width letters don't count, and i, ı, I and İ are one letter.
- Digits with a space or punctuation between them are separate numbers, whichever it is. So
  "2-4 hours" reads like "2 – 4 hours", and not like "24 hours".

No rule can settle every pair. "&" isn't "and", "10,000" isn't "10000", and "Cash pickup" isn't "Cash
collection". Names that differ by a look-alike letter from another alphabet are different methods
too, and no step between any of these is found. The other way round, "1.5 days" reads like
"1-5 days".

### A past time

Pricing staff and above may add `at=TIME` (write an offset's `+` as `%2B`), and get the quote that
the branch would have given then. A release counts from its start until just before it ended or was
withdrawn, and if it has been withdrawn since, the reply adds `withdrawn_at`. Its expiry goes by the
end that the release had then, even if that has been put off since. The search goes through the
releases in turn, and takes up to 0.2 s with 50,000 of them.

A past quote agrees with the card of that moment, and nothing that's done later changes its prices
or its expiry, within two limits:
- **A clock that's set back.** Changes are dated by the server's clock, so the stretch that it
  repeats is open to change again. A withdrawal then takes away the quotes after its own time, and a
  new release or an extension can fill a gap. If two releases count at once, the one that was
  scheduled first is given, though the branch has offered the other since. The same goes for a fast
  clock that's put right: a release that it withdrew counts, and one that it extended has its old
  end, until the time that it showed. Times before the earliest that the clock goes back to aren't
  affected.
- **The instant in which a change is saved.** A change is dated to the millisecond as it's made, but
  only seen once it's on disk, usually a few milliseconds later. In between, a branch still quotes a
  release that the record will show as withdrawn, has no quote from one that it will show as
  started, or goes by an end that it will show as put off. So the answer for an `at` in that instant
  can change once, when the save ends.

### Memory

Releases are kept for good, so memory and startup time keep growing. A year of daily releases to
5,000 branches takes about 230 MB and 4 s of startup. Every saved table is also checked again at
startup, which takes up to 50 ms for the largest that's allowed.

Once the data takes three quarters of `STET_MEMORY` (by default, all that the machine or container
has), new releases get 507, and extensions may too, but a manager who is signed in can still
withdraw one, even while agents fetch cards. **Give the server at least 512 MB.** When it's full it
stops any request that needs over about 1% of its memory, and withdrawing a release to 5,000
branches takes about 3 MB.

Heavy use of lists and past quotes could still stop a withdrawal on a full store, which then gets
507. Those requests can hold on to an earlier copy of the data while they run. Signing in may also
fail on a full store, and drafts can help to fill one.

### Other limits

- Only a withdrawal refuses a query parameter that it doesn't take. Other routes ignore one, and
  deleting a draft needs no revision.
- A promotion that no payment can get is accepted and printed.
- A disk that loses or refuses a write can lose a withdrawal.

## What's proved, and what's only tested

Something that's *proved* has been shown by the compiler to hold for every input. Something that's
*tested* has only been tried on chosen and generated cases.

It's proved that under an accepted table, paying more never delivers less by the same method, and
that each example and quote gives the smallest payment that delivers its pesos. It's also proved
that a card or a quote comes from one release, that a branch never has two releases at once, and
that only a manager or an admin schedules, extends or withdraws one.

The proofs cover the calculations and the changes to stored data. The work around those is only
tested: reading a request, deciding who may see what, telling whether two method names read alike,
printing a page and recovering from a crash. Nothing proves that a valid request gets through, so a
withdrawal can still fail when memory or the disk is full, and a full disk has never been tried.

### The proofs in full

These hold for every table, payment and moment:
- Under a table that's accepted, paying more never delivers less by the same method. Only such
  tables can be saved or released.
- A table that's refused for backward steps really has one. Each pair of payments that's shown
  delivers what's shown from `since` up to `until`, and doesn't step backward any earlier. `until`
  is when one of the method's promotions next starts or ends.
- What a payment delivers follows the formula above. A promotion never lowers it, and a fee never
  takes the whole payment. The fee, rate and bonus shown beside it add up to what arrives. They're
  those of its band, and of any promotion that's named, which does apply to it.
- An example, or a quote for pesos, has the smallest payment that delivers them. Each amount that
  the table asks for has an example, unless no payment delivers it.
- No payment within a customer's cash delivers more by that method than they're quoted, and no
  smaller payment delivers as much. A payment that delivers nothing is never quoted. `change`,
  `at_limit`, `reason`, `nearest` and `best` are as "Quotes" describes.

These hold for every card and quote:
- All of it comes from the one release that it names. A branch has a card just when a release that
  lists it is in force, and the card is from that release and in the branch's currency.
- A card stays right for its release until it expires. It only expires when a promotion starts or
  ends, or at the release's end as that stood when the card was issued. A quote for the present has
  the card's release and expiry.
- A past quote comes from a release that the branch had at that time, and one is found if it had
  any. Its expiry goes by the end that the release had then. If the release has since been
  withdrawn, finding that end is proved, but working out the expiry from it is only tested.
- Looking up the present as a past time finds the card's release and its end, unless the clock has
  gone back to before a withdrawal or an extension.

These hold for every change to the data, by any route:
- Only a manager or an admin schedules, extends or withdraws a release, sets a coin or changes a
  branch. An agent never changes a draft, and only an admin assigns an agent to a branch.
- A branch keeps its currency, an edited draft gets a new revision, and the drafts never grow past
  1,000.
- A release has the prices of the draft revision that it names, and only changes by being extended
  or withdrawn. An extension makes the end later at all of its branches at once, and changes nothing
  else in it but `extended`. A release that has ended or been withdrawn is never extended.
- A release is only scheduled or extended with the coin that its currency has at that moment. Once
  a currency has a coin, a draft is only saved or revised with that one. Setting a coin changes no
  release, and so no card's prices.
- A release reaches just the branches that it lists, and no branch has two at once. It leaves them
  only by being withdrawn, and then leaves them all. None of that depends on the clock being right.
- No release, extension or withdrawal is backdated. For any earlier time, a branch still has the
  same release, with the same table and the same end. "Earlier" is by the server's clock, as
  "A past time" explains.

These hold for the checks that the routes call:
- A release is only refused a branch that doesn't exist, takes another currency or has another
  release during that time. A table is only refused for its coin if its currency has another, or
  for a release or an extension, has none.
- A withdrawal that has no query or body is only refused if the release doesn't exist or is over,
  and then changes nothing. Its route always asks the store to let it through when full. Refusing a
  query or a body is only tested.
- Apart from the checks on its table, an extension is refused just when the release doesn't exist
  or is over, the end isn't later, or one of its branches has another release in the added time.
  Those refusals change nothing. It's only tested that a refusal for its table changes nothing.
- An agent may see their own branch, and no other. Everyone but an agent may ask about a past time.

### Where the proofs stop

- **A request that passes those checks can still fail.** The store may refuse any change when memory
  or the disk is full, even a withdrawal. That a valid request gets through is only tested.
- **The routes' own work is only tested.** That's passing on the branch, times, amount, coin and
  revision that were sent, checking who may read, naming who made a change, and writing the reply.
- **"Every payment" means every multiple of the table's coin.** A release keeps its coin when its
  currency's is set or changed, until the end that it had then. Payments in between aren't checked,
  and may step backward.
- **Data that an earlier version saved isn't covered** by the proofs about which release a branch
  has, and that isn't checked at startup. Some of those versions took ended releases off their
  branches, so such a release has no card if the clock goes back to it. A past quote still finds it.
- **The server library is trusted** for who the caller is, and for how data is stored.

### What's only tested

The server also checks two things as it runs. At every change, it checks that no table is saved,
released or extended with two methods whose names read alike, or with a time that can't be written
in RFC 3339, and it checks the proved rules about changes too. For every card and every quote for
the present, it checks that the release hasn't ended or been withdrawn.

Tests alone cover the rest:
- They try who may call each route, and that no reply tells an agent of a draft, another branch or
  another branch's release. They also show that any account can be closed, that an admin is always
  left, and that a deleted draft never comes back under a revision that a manager saw.
- They try which method names read alike, and so which ones `method` keeps. They check that a
  refusal lists all of a table's steps, and which promotion is named when several deliver the same.
- They cover reading and writing JSON, local times and the printed pages, including that a slip
  leaves out "Best for you" when it's asked for with `method`.
- They simulate races, crashes and disk failures. Generated schedules, extensions, withdrawals,
  changes of coin, days, fast clocks and power cuts are compared with a plain list of releases. Each
  quote along the way is asked for again at the end, as of its own time.
- They open four stores that earlier builds saved. One from before currencies had coins serves the
  same prices, and a release that was withdrawn before there were quotes is found for a past time.
  A release to 5,000 branches from before there were extensions can be extended
  (test/older_store.py). One whose methods have only since come to read alike runs on, and can't be.
- test/run.py sends the built server the largest table and release that it allows.
- test/full_store.py has a manager withdraw a release when memory is full. The gate doesn't run
  slow/full_store_largest.py, which does so for the largest release, or slow/full_store_busy.py,
  which does so while 32 clients fetch cards, quotes or previews. **A full disk is untried.** The
  store keeps about 1 MB of it in reserve, which the simulated disk never lets it use.
