# Notes

## Open questions
- **Is a band chosen by the whole payment, or by the amount before its fee?** The spec doesn't say.
  Here it's the whole payment that is handed over, and the fee comes out of that.
- **May a manager end a release before the expiry time on its cards?** Here yes, but only by
  withdrawing it, so that a wrong rate can be stopped. Nobody tells the agents who have already
  fetched a card, so the manager has to.
- **Do promotions add up?** Here they don't. A sender gets the one that delivers the most.

## Rules that must always hold
1. I never pay more and have less arrive by the same method, whichever promotions are running.
2. My table is only said to step backward if it really does, and I'm shown two payments that do.
3. An example's payment delivers the pesos that it states, and no smaller payment does.
4. Everything on my rate card comes from one release.
5. My rate card stays right until its expiry time, unless a manager withdraws its release.
6. Only a manager puts prices in front of customers, and they're the prices that the manager saw.
