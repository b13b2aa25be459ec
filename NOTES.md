# Notes

## Rules that must always hold
1. I never pay more and have less arrive by the same method, whichever promotions are running.
2. My table is only said to step backward if it really does, and I'm shown two payments that do.
3. The payment in my example or my quote delivers the pesos that it states, and no smaller payment
   does. If I ask about my cash, no payment within it delivers more by that method.
4. Everything on my rate card or my quote comes from one release, and my quote agrees with my
   branch's card for that moment.
5. My rate card stays right until its expiry time, unless a manager withdraws its release.
6. My slip never calls a method the best when another on my branch's card is better.
7. Only a manager or an admin puts prices in front of customers, puts off a release's end or sets a
   coin. A release has the prices that they saw, and neither an extension nor a coin changes those.
8. My branch never has two releases at once. It has a card whenever a release that lists it is in
   force, and never one from a release that's withdrawn or only for other branches.
9. A release is only scheduled or extended with a table that could be released at that moment. It
   has the coin that its currency has then, so its check and its examples cover every payment that
   I can hand over.
10. A release's new end reaches all of its branches, or nothing changes. A withdrawal that's refused
    changes nothing either.
11. On a server with 512 MB or more, a manager who is signed in can withdraw a release even when the
    store is full and agents are fetching cards.
12. Nothing that's done later changes the prices quoted for a past time.

README.md gives the limits of rules 4 and 12, under "A past time".

## Other rules

### Tables and drafts
- Paying more for the same pesos isn't a backward step.
- A table is checked for all time, even outside any release. So a step that a promotion hides for a
  while is refused, and so is one in a promotion that's already over.
- A refusal lists each boundary once, with the first period in which it steps backward. The step
  may go on after that period's `until`.
- There can be 1,000 drafts at a time, among all staff. One can be deleted or reused as soon as it's
  scheduled.
- A saved draft that has another coin than its currency's, or two methods that read alike, can still
  be read, previewed, corrected and deleted. It can't be released until it's corrected.
- Between digits in a method's name, signs such as ~, − and × count as punctuation, and those such
  as ®, ™ and ʼ count as nothing. A fraction is apart from the digit before it, so "1½" is "1 1/2".

### Releases
- A release has 1 to 5,000 branches, which all take its table's currency. It can't start in the past
  or overlap another at the same branch. To replace one early, withdraw it first.
- Nothing limits how many releases a manager makes, and they may release a table that they drafted.
- A release's end can be put off any number of times, even before it starts, and whatever has become
  of its draft.
- A withdrawal is final, and the branch never falls back on an older release. Nobody tells the
  agents who have already fetched a card, so the manager has to.

### Cards and quotes
- A printed card's footer gives its release's coin, and says that a percentage fee is rounded down
  to a multiple of it.
- A quote's `cash`, `pesos` or `at` that's sent blank gets 400, and a blank `method` doesn't mean
  all of them.
- If an older release has two methods that read alike, `method` gives both.
- A quote for a past time has the branch's name and time zone as they are today.

### Branches, coins and accounts
- A branch can't be removed.
- No currency has a coin at first. A manager may change one at any time, but can't remove it.
- An admin chooses each person's first password, and nobody has to replace it. To change someone's
  role or branch, or for a forgotten password, remove them and add them again.
- If every admin is lost or can't be trusted, start the server with a new `ADMIN_NAME` to add one.
