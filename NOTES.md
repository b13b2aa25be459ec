# Notes

## Open questions
- **Is a band chosen by the whole payment, or by the amount before its fee?** The spec doesn't say.
  Here it's the whole payment that is handed over, and the fee comes out of that.
- **May a manager end a release before the expiry time on its cards?** Here yes, but only by
  withdrawing it, so that a wrong rate can be stopped. Nobody tells the agents who have already
  fetched a card, so the manager has to.
- **Do promotions add up?** Here they don't. A sender gets the one that delivers the most.
- **When are two methods the same?** Here only when their names read alike, as below. "Cash pickup"
  and "Cash collection" are checked apart, and so are names that differ by a look-alike letter from
  another alphabet. A fixed list of methods would close that.
- **How long must releases be kept?** Here for good, so memory and startup time keep growing. A year
  of daily releases to 5,000 branches takes about 230 MB and 4 s of startup. Every saved table is also
  checked again at startup, which takes up to 50 ms for the largest that's allowed. Nothing limits
  how many releases a manager makes. If prices will change many times a day at that size, old
  releases need archiving.
- **Who says what the smallest coin is?** Here each table does, and nothing compares it with the
  currency. A dirham table that says 5 is checked, and has its examples worked out, only in fives.
  A fixed coin for each currency would close that.
- **Should people have to replace their first password?** Here they don't, so the admin who chose it
  can act in their name until they do.

## Rules that must always hold
1. I never pay more and have less arrive by the same method, whichever promotions are running.
2. My table is only said to step backward if it really does, and I'm shown two payments that do.
3. An example's payment delivers the pesos that it states, and no smaller payment does.
4. Everything on my rate card comes from one release.
5. My rate card stays right until its expiry time, unless a manager withdraws its release.
6. Only a manager puts prices in front of customers, and they're the prices that the manager saw.
7. My branch has a card whenever a release that lists it is in force, and never one from a release
   that's withdrawn or only for other branches.
8. My branch never has two releases at once.

## Other rules
- Paying more for the same pesos isn't a backward step.
- A table is checked for all time, even outside any release. So a step that a promotion hides for a
  while is refused, and so is one in a promotion that's already over.
- A refusal lists each boundary once, with the first period in which it steps backward. A period
  ends when any of the method's promotions starts or ends, so the step may go on after its `until`.
- A table has up to 20 methods and 30 example amounts, and a method up to 50 bands and 20
  promotions. Without `example_pesos`, they're 1,000, 5,000, 10,000, 20,000 and 50,000.
- There can be 1,000 drafts at a time, among all staff. One can be deleted or reused as soon as it's
  scheduled, since the release has its own copy.
- Amounts go up to a billion, and rates up to 10,000. The sender's money and percentages have up to
  three places, pesos two and rates six. A number that needs more is refused, and never rounded.
- A time has to fall in the years 0 to 9999 once it's converted to UTC.
- A band has to charge less than its first payment.
- A table's methods need names that differ in a letter, an accent, a number, a currency sign or a
  "+". Case and forms such as full-width letters don't count. A saved draft that breaks this can't
  be released until it's revised. A release that breaks it runs on until it ends or is withdrawn.
- A release has 1 to 5,000 branches, which all take its table's currency. It can't start in the past
  or overlap another at the same branch. To replace one early, withdraw it first.
- A withdrawal covers all of a release's branches, and is final. A branch with no release in force
  has no card, and never falls back on an older one.
- Releases are kept for good. A branch can't be removed or change its currency.
- A manager may release a table that they drafted themselves.
- An admin chooses each person's first password. To change someone's role or branch, or for a
  forgotten password, remove them and add them again.
- If every admin is lost or can't be trusted, start the server with a new `ADMIN_NAME` to add one.
