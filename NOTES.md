# Notes

## Open questions about the spec
None.

## Rules that must always hold
1. I never get more free than what's left of this contract year's allowance, and I'm not charged
   while some of it is left.
2. A deposit of mine is drawn only after every older one is used up. Earnings are drawn only after every
   deposit that was paid by the day is used up, and are never charged.
3. The free amount, the layer draws and the earnings add up to exactly what I withdraw.
4. Each layer costs me its drawn amount times the rate for its completed years, rounded down to the
   cent.
5. Once a deposit, a void, a withdrawal, a valuation or a surrender is saved, nobody is given, or
   refused, a quote from the history before it.
6. No money is withdrawn twice, and what I was charged never changes afterward.
7. Only staff change a contract or list its history. A key can only ask for quotes.
8. A deposit, a withdrawal, a valuation or a surrender that's retried under its key within a day is
   recorded once, whichever of us retries it, and gets its first reply even if the contract has closed.
9. There's always an admin, and a removed one can do nothing.
10. I never take out more than my account value. A surrender takes exactly all of it, after which my
    contract never changes. One that names a gross takes exactly that, or changes nothing.
11. Once a deposit is voided, any quote that I'm given is just as if it had never been paid. It stays on
    my record, with its number, date, amount and schedule.
12. I'm never quoted or paid from a valuation that a void has put in doubt.
13. No client's key, session token or password is ever logged.

## Other rules
These are the ones that neither SPEC.md nor README.md gives.

### Charges
- A contract year's allowance is `free_rate` times this, rounded down to the cent: the premium paid by
  the day, less what earlier contract years' withdrawals drew from layers. What's left of it is that
  less the year's free amounts, or 0.00 if they're more. What isn't used in a contract year is lost.
- A contract year begins on each anniversary of the issue. In a common year, February 29 has its
  anniversary on March 1, for a contract and for a deposit.
- A quote or a withdrawal draws only the deposits that were paid by its day. Of two on one day, the one
  that was recorded first is the older.
- A loss doesn't shrink the layers, and only what's drawn is charged.

### Surrenders and voids
- A surrender works for 0.00 and for more than 1,000,000,000. An ordinary withdrawal that empties a
  contract leaves it open.
- A surrender's `gross` is 400 if it's null, or if it's too large to read as an amount, as 1e30 is.
  Short of that, one that's more than any contract could hold is `gross_differs`.
- A closed contract's `valued_on` is the one that its surrender rested on.
- A withdrawal from before there were voids doesn't say which of its own day's deposits came before it.
  Of those, a void counts only the ones that were recorded before the deposit that's to be voided. If
  it had more free than today's rule allows, no deposit that was paid by its day can be voided.

### Requests
- An unknown name in the query of a quote or a change is reported ahead of a missing or bad value, and
  ahead of a retry's first reply.
- A closed contract answers `surrendered` whatever the date or the amount. Only a malformed request, a
  retry, a reused key, and a void of an unknown or voided deposit are answered ahead of that.
- `before_last_entry` comes after the other refusals for a date.
- A request with no date is never refused for its date, except just after a move to an earlier zone.
  One that spans midnight may be for either day.
- A retry is the same request if its path and its body's values are, however the JSON is laid out. A
  request that's refused doesn't use up its key.
- A schedule has at most 100 rates, and none is above the one before it.
- A deposit or an ordinary withdrawal is from 0.01 to 1,000,000,000, and a valuation may also be 0.00.
- A contract number is 1 to 64 ASCII letters, digits, hyphens or underscores, and its case matters.

### Staff and keys
- A session lasts 12 hours. If staff forget a password, an admin removes them and adds them again.
- Removing someone waits for their writes that are already being saved.
- A key is shown once, works until it's revoked, and may ask each copy for 6,000 quotes a minute.
- Revoking a key takes its `id` and its own client. Anything else is 404, as is a key that's revoked.
