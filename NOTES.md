# Notes

## Open questions
None.

## Rules that must always hold
1. I never pay more and have less arrive by the same method, whichever promotions are running.
2. My table is only said to step backward if it really does, and I'm shown two payments that do.
3. An example's payment delivers the pesos that it states, and no smaller payment does.
4. Everything on my rate card comes from one release.
5. My rate card stays right until its expiry time, unless a manager withdraws its release.
6. Only a manager puts prices in front of customers, and they're the prices that the manager saw.
7. My branch has a card whenever a release that lists it is in force, and never one from a release
   that's withdrawn or only for other branches.
8. My branch never has two releases at once.
9. Only a manager or an admin sets a coin, and doing so never changes the cards of a release that's
   already scheduled.
10. A release is only scheduled or extended with a table that could be released at that moment. It
    has the coin that its currency has then, so its check and its examples cover every payment that
    I can hand over.
11. On a server with 512 MB or more, a manager who is signed in can withdraw a release even when the
    store is full and agents are fetching cards.
12. No payment within my cash delivers more than I'm quoted by that method, and no smaller payment
    delivers as much.
13. My quote comes from one release, and agrees with my branch's card for that moment.
14. Nothing that's done later changes the prices quoted for a past time. README.md gives the limits
    of this and of rule 13, for a clock that's set back and the instant in which a change is saved.
15. Only a manager or an admin puts off a release's end, and that never changes its table.
16. A release's new end reaches all of its branches, or nothing changes.
17. A withdrawal that's refused changes nothing.
18. My slip never calls a method the best when another on my branch's card is better.

## Other rules
- A band is chosen by the whole payment that's handed over, and the fee comes out of that.
- Promotions don't add up. A sender gets the one that delivers the most.
- Paying more for the same pesos isn't a backward step.
- A table is checked for all time, even outside any release. So a step that a promotion hides for a
  while is refused, and so is one in a promotion that's already over.
- A refusal lists each boundary once, with the first period in which it steps backward. A period
  ends when any of the method's promotions starts or ends, so the step may go on after its `until`.
- A table has up to 20 methods and 30 example amounts, and a method up to 50 bands and 20
  promotions. Without `example_pesos`, they're 1,000, 5,000, 10,000, 20,000 and 50,000.
- There can be 1,000 drafts at a time, among all staff. One can be deleted or reused as soon as it's
  scheduled, since the release has its own copy.
- Amounts go up to a billion, and rates up to 10,000. The sender's money and percentages have up to
  three places, pesos two and rates six. A number that needs more is refused, and never rounded.
- A time has to fall in the years 0 to 9999 once it's converted to UTC.
- No currency has a coin at first, on older data either. A manager may change one at any time, but
  can't remove it. Releases that are already scheduled run on with their own coin. A saved draft
  with another can still be read, previewed, corrected and deleted.
- A printed card's footer gives its release's coin, and says that a percentage fee is rounded down
  to a multiple of it.
- A band has to charge less than its first payment.
- Between digits in a method's name, signs such as ~, − and × count as punctuation, and those such
  as ®, ™ and ʼ count as nothing. A fraction is apart from the digit before it, so "1½" is "1 1/2".
- A saved draft with two methods that read alike can't be released until it's revised. A release
  that has them runs on until it ends or is withdrawn, and `method` gives both.
- A release has 1 to 5,000 branches, which all take its table's currency. It can't start in the past
  or overlap another at the same branch. To replace one early, withdraw it first.
- A release's end can be put off any number of times, even before it starts, and whatever has become
  of its draft. It can't be brought forward, but an extended release can still be withdrawn.
- A manager may withdraw a release before its cards expire. Nobody tells the agents who have already
  fetched a card, so the manager has to.
- A withdrawal covers all of a release's branches, and is final. A branch with no release in force
  has no card, and never falls back on an older one.
- A cash quote's `change` and `at_limit` go beside `quote`, and not inside it.
- A quote's `cash`, `pesos` or `at` that's sent blank gets 400, and a blank `method` doesn't mean
  all of them.
- A quote for a past time has the branch's name and time zone as they are today.
- Releases are kept for good, since they're the record of what customers were offered. Nothing
  limits how many a manager makes.
- A branch can't be removed or change its currency.
- A manager may release a table that they drafted themselves.
- An admin chooses each person's first password, and nobody has to replace it. To change someone's
  role or branch, or for a forgotten password, remove them and add them again.
- If every admin is lost or can't be trusted, start the server with a new `ADMIN_NAME` to add one.
