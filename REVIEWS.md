# Reviews

## 8 January 2027, at daaf361

### Bugs, worst first

**1. On a full store, a withdrawal can get 507 while agents are fetching cards.**
- Input: start with `STET_MEMORY=512M` (this was on 4 cores). As slow/full_store_largest.py does,
  release test/run.py's `largest_table(0)` to 5,000 branches with 64-character codes, a day at a
  time, until a release gets 507. That takes about 330. Then have 32 clients fetch `card.html` over
  and over, while a manager who is signed in withdraws ten of the releases, one after another.
- Right answer: 200 each time. NOTES.md's rule 11 and README.md promise that at 512 MB.
- It did: between one and five of the withdrawals got 507 `memory`, "nothing was saved", in four
  runs out of five. Cards were still being served. Withdrawals usually worked again once the
  fetching stopped, but in one run, where the manager had also made 36 extensions on the full
  store, the next eleven got 507 too. It didn't happen with the sample table, or without the fetching.

**2. An Arabic method name can be listed twice, and hide a backward step.**
- Input: an AED table with a coin of 0.25, and two methods at a rate of 15.2. `استلام نقدي` ("cash
  pickup") takes 50 to 999.75 for a fee of 15. `استـــلام نقدي` takes 1,000 to 3,000 for a fee of
  25. The second name is the first with three tatweels (U+0640), which only stretch a word.
- Right answer: 400, as for "Cash pickup" beside "Cash pick-up". The names have the same letters and
  read alike, and NOTES.md says that forms of a letter don't count.
- It did: saved and released the table. AED 999.75 was quoted ₱14,968.20, and AED 1,000 ₱14,820.00.

**3. Methods whose names have different numbers are taken for one.**
- Input: a table with "Door to door (2-4 hours)" and "Door to door (24 hours)". Or with "Bank, 1.5
  days" and "Bank, 15 days", or "Cash ½ day" and "Cash 12 day".
- Right answer: 201. By NOTES.md, two methods are the same only when their names read alike, and a
  different number is enough. And where a release has only the 2-4 hour method, a quote with
  `method=Door to door (24 hours)` should get 404 `no_method`.
- It did: refused each table with 400, "A table can't list a method twice." The quote got 200, with
  the 2-4 hour method's price.

### For the owner to decide
Each of these was seen, and most are gaps that README.md or NOTES.md names.
- **Should an extension need the currency's present coin?** Take the sample's Cash pickup with a
  first fee of 10, released while AED's coin was 10. After the coin was put right to 0.25, a release
  with a minute left was extended to 2030. At 0.25 that table gets 422, since AED 999.75 delivers
  ₱15,144 and AED 1,000 only ₱15,094. Its agents also get 400 for `cash=999.75` until it ends.
- **Should a manager be able to sign in when the store is full?** In bug 1's store, `POST /login`
  got 507 with as few as four clients fetching cards. So a manager with no token couldn't withdraw.
- **May a quote that a customer was given be missing from the record?** With a release to 5,000
  branches, quotes were still given about 20 ms after its withdrawal's time, and `at=` then got 404
  for them. With the clock set back an hour, a withdrawal took away a quote from an hour later.
  With it set back 30 s just after a change, a release that started "now" had no card for 30 s.
- **Should a withdrawal survive trouble with the disk?** With the journal cut inside a withdrawal that
  had got 200, the server started and served that release's cards again. Only its log mentioned
  the cut. While it couldn't write to its files, a withdrawal got 507 and the cards stayed up.
- **Are look-alike names too easy to slip in?** "Lulu's" and "Luluʼs" (U+02BC) were accepted as two
  methods, with bug 2's step between them. So were "Cash & carry" and "Cash and carry".
- **Should a withdrawal refuse a body?** One that was sent with `branches` naming one of two, and a
  later `at`, got 200 and withdrew the whole release at once, which is final. An extension gets 400
  for a field that it doesn't know.

### Also tried, with nothing wrong
- 2,000 random tables, with coins from 0.001 to 1,000, against a separate model that tries every
  coin: refusals, examples, cash quotes, past quotes, and the figures on printed cards and slips.
- Local expiry times in every zone, around clock changes. They differed from Python's only in a few
  zones, and the program's zone data is the newer.
- Odd numbers, times, queries and names, misspelled and repeated fields, markup in names, and paging.
- A stranger, an agent and a removed manager. Writes repeated under one key. An extension racing a
  new release 200 times.
- A kill and a restart, also when full at 512 MB, and 5,000 open connections when full. A second
  server on the same data, data reached through a link, and a damaged journal, which stops startup.

Not tried: a disk that's really full, and how the pages look in a browser.

## 8 January 2027, a second review, at 2fa1f41
The code is the same as above. This one looked at accounts, older data, query strings, what the
printed pages say, and names in other forms. The bugs above weren't tried again.

### Bugs, worst first
Both do bug 2's harm by another input, and use its table: AED with a coin of 0.25 and a rate of
15.2, where one method takes 50 to 999.75 for a fee of 15, and another 1,000 to 3,000 for a fee of
25. As one method, that gets 422.

**4. A Turkish method name can be listed again in capitals, and hide a backward step.**
- Input: name the methods "Nakit çekim" and "NAKİT ÇEKİM" ("cash withdrawal"). Or "Kapıda ödeme" and
  "KAPIDA ÖDEME" ("payment at the door"). Each second name is the first in Turkish capitals.
- Right answer: 400, as for "Straße" beside "STRASSE". NOTES.md says that case doesn't count. And
  where a release has only "NAKİT ÇEKİM", a quote with `method=Nakit çekim` should find it.
- It did: saved and released both tables. AED 999.75 delivered ₱14,968.20 by the first name, and
  AED 1,000 ₱14,820.00 by the second. The quote got 404 `no_method`.

**5. A trademark sign makes a second method, and hides a backward step.**
- Input: name the methods "GCash" and "GCash™".
- Right answer: 400, as for "GCash" beside "GCash®". They read alike, and by NOTES.md names have to
  differ in a letter, an accent, a number, a currency sign or a "+". And where a release has only
  "GCash™", a quote with `method=GCash` should find it.
- It did: saved and released the table, with the same step as in bug 4. The quote got 404
  `no_method`. "Cash" was also accepted beside "Cash ℹ️", though not beside "Cash 💵".

### For the owner to decide
Each of these was seen.
- **Should a slip for one method say "Best for you"?** With the sample table,
  `quote.html?cash=1000&method=Bank+deposit` prints "Best for you: Bank deposit", which delivers
  ₱15,021.25. Cash pickup delivers ₱15,094, and the slip doesn't say that methods were left out.
  The JSON's `best` is as its ticket asked, but a customer reads the slip.
- **Should a card advertise a promotion that nobody can get?** One with `from` 5,000 was accepted on
  the sample's Cash pickup, which takes at most 3,000. The card printed "a bonus of ₱1,000.00, if
  you hand over at least AED 5,000.00", and `cash=5000` was quoted without it.
- **Should a query parameter that a route doesn't take be refused?** An unknown field in a body is,
  but these all succeeded. `POST /releases?starts=2029-01-01T00:00:00Z` put the prices out at once.
  `card?at=` with a time gave today's card, and a misspelled `quote?cash=500&At=` today's quote. A
  preview also takes a blank `at` for now, where a quote gets 400.
- **Should deleting a draft need its revision?** `DELETE /drafts/:id?revision=1` got 204 when the
  draft was at revision 2, so a colleague's edit was lost. Revising refuses a stale revision.
- **Should an old release that lists a method twice be extended?** One that fb52efd's build saved,
  with "Cash pickup" and "Cash pick-up" and the step above, had an hour left and was extended to
  2030. NOTES.md lets it run until it ends, but its table couldn't be released today.
- **Should one pricing account be able to fill a 512 MB store?** After 365 daily releases to 5,000
  branches, it saved 907 of the largest drafts in 43 s, until they got 507. So did the manager's
  next release, though three more went through from 10 s later. On a new store it took 998 such
  drafts and about 99,000 revisions with long names and `Idempotency-Key`s, and was as brief.

### Also tried, with nothing wrong
- A store from the first finished build (fb52efd), with a cleared edition and times in the year
  10000: cards, past quotes, extensions, withdrawals, tokens and a retry across the upgrade. That
  build then refused to open the upgraded store, and so dropped nothing.
- 21,000 quotes during 20 back-to-back releases with brief promotions, and 1,010 extensions. None
  fell in a gap, and each was asked for again by its `issued_at`. The only difference was the one
  that README.md gives: while an extension was being saved, a quote still had the earlier end.
- 20 kills and shutdowns while large drafts were being revised, with no acknowledged edit lost.
  Startup took 1 s after 1,600 revisions, and 48 s with 999 drafts, nearly all of the largest size.
- 2,500 of the largest cards from 64 clients, beside an extension and a draft. With 600 clients the
  server held some off with 503. Lists of 200 of the largest drafts and releases were quick.
- Accounts: accents in names and passwords, a name that's used again, old tokens after a new
  password, keys reused on logins and logouts, and an `ADMIN_NAME` that an agent already has.
- Times finer than a millisecond, odd zone names, HEAD, and encoded paths and queries from an agent.

Still not tried: a disk that's really full, and the pages in a browser. This machine has no browser.
